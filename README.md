# Live Variable Scope

A moving robot can't be halted to inspect its variables. `scope` plots them while the controller
runs, through a slow debug port. It merges nearby reads into bursts, schedules them within the
port's allowance, and discards any value that was caught halfway through an update. The controller
is never paused or written to. It's a simulated one, which drives a six-joint arm that moves parts.

## A first session
Build the program with `stet build -o tmp/scope`. Its `map` command prints the controller's
variables as a watch list, which you cut down to the ones that you want:

```
$ tmp/scope map | grep -E '^(#|angle.0|current.0|gripper)' | tee tmp/my.watch
# name       address  type  hertz  counter
angle[0]     0x1004   f64   50     0x1000   # degrees
current[0]   0x2004   i16   50              # milliamps
gripper      0x4011   u8    50              # 1 if it's closed
```

`plan` shows how they would be read, and warns you if the port is too slow for them:

```
$ tmp/scope plan tmp/my.watch
Hz  words  bursts             variables
50      8  0x1000+3 0x1000+1  angle[0]
50      3  0x2004+1           current[0]
50      3  0x4010+1           gripper

The reads need 700 of the port's 12000 words a second.
```

`plot` watches them for three simulated seconds. It then prints a chart of each, and the rate that
each really got:

```
$ tmp/scope plot tmp/my.watch --height 3
angle[0] = 29.9832  (50 of 50 Hz)
│⣀⣀                                     ⣀⠴⠊⠉⠉⠉⠉⠉⠉⠉⠉⠉⠉⠉⠉⠉⠉⠒⠒⠢⠤⠤⣀⣀⣀│ 62.0454
│  ⠉⠒⠤⢄                              ⢀⠴⠉                         │
│      ⠉⠒⠢⢄⣀⣀⣀⣀⣀⣀⣀⣀⣀⣀⣀⣀⣀⣀⣀⣀⣀⣀⣀⣀⣀⣀⣀⣀⠴⠊⠁                           │ -46.4572
└────────────────────────────────────────────────────────────────┘
current[0] = 777  (50 of 50 Hz)
│          ⢀⡀                     ⡔⠙⢄                            │ 4774
│⡄     ⣀⡠⠔⠊⠁⠸⣀⡀⡠⠤⠤⣄⣀⢄⠤⢄⢄⡤⠤⣀⢄⠤⠤⢄⠤⡠⡜   ⠉⠒⠢⢄⡀   ⡔⠒⢤⣀⡠⠤⠤⣀⣄⢄⡀  ⣀⣀⣀⣀⠤⠤⠒│
│⠈⢆⣠⠒⠉⠉       ⠈                          ⠈⠒⢄⡸          ⠈⠉⠉       │ -3378
└────────────────────────────────────────────────────────────────┘
gripper = 0  (50 of 50 Hz)
│                     ⢸⠉⠉⠉⠉⠉⠉⠉⠉⠉⠉⠉⠉⠉⠉⠉⠉⠉⠉⠉⠉⠉⠉⠉⠉⠉⠉⠉⠉⠉⠉⠉⢱          │ 1
│                     ⢸                               ⢸          │
│⣀⣀⣀⣀⣀⣀⣀⣀⣀⣀⣀⣀⣀⣀⣀⣀⣀⣀⣀⣀⣀⡸                               ⢸⣀⣀⣀⣀⣀⣀⣀⣀⣀⣀│ 0
└────────────────────────────────────────────────────────────────┘
0s                                                              3s
Under each chart: ─ all kept, a gap if any were missed, ! not finite, · not yet

variable    wanted Hz  achieved Hz  kept  missed  discarded
angle[0]           50           50   150       0         24
current[0]         50           50   150       0          0
gripper            50           50   150       0          0

In 3000 ticks, the port carried 2292 of the 36000 words that it allows.
```

Here 24 reads of the angle met an update and were discarded. Each was made again in time, so no
sample was missed. Add `--live` to watch in real time until you press q. `tmp/scope plot --help`
lists the other options, and examples/arm.watch is a longer list to try.

## Watch lists
A watch list is a file, or `-` for standard input, with a line for each variable:

    # name  address  type  hertz  counter
    base    0x1004   f64   50     0x1000
    speed   0x1034   f32   12.5

The types are u8, i8, u16, i16, u32, i32, f32, u64, i64 and f64. Memory is 64 KiB of little-endian
32-bit words. A value that lies in more than one word needs the address of its update counter.
Rates go from 0.001 to 1000 Hz. A line ends with LF, CR LF or a lone CR.

An update counter is a word that the controller adds 1 to before an update, and again after it. A
value is discarded if its counter was odd, or changed during the read.

## Missed samples
Each variable is owed one sample in each period of its rate. A discarded value is read again if
there's room, and a period that ends without a sample is missed. At 1000 Hz there's seldom room:

```
$ echo 'base 0x1004 f64 1000 0x1000' | tmp/scope plot - --for 60ms --width 30 --height 1
base = 29.4078  (833.333 of 1000 Hz)
│⠉⠉⠈⠉⠉⠉⠉⠉⠉⠉⠉⠉⠉⠁⠉⠁⠉⠁⠒⠂⠒⠂⠒⠂⠤⠄⠤⠄⣀⡀│ 29.4078 to 30
└── ────────── ─ ─ ─ ─ ─ ─ ─ ─ ┘
0s                          60ms
…
```

A chart has two columns of dots to a character. The trace has a gap where a column has no sample,
and the line under it has a gap wherever any was missed. If a variable has many samples to a column,
zoom in with `--window 100ms` to see each one. A NaN or an infinity counts as kept, and gets a `!`
on that line instead of a place in the trace.

## The port
A tick is 1 ms. The port carries `--words` words in each (12 by default), and starting a burst takes
`--setup` of them (2 by default). The controller runs on between one word and the next.

A read is never interrupted, so a slower one has to go between the reads that are above 500 Hz. It
can have what they leave of one tick and of the next. **A value that doesn't fit there may lose
samples,** however idle the port is. It's still read once in each period, which can cost the faster
variables a sample, and if it's discarded it's read again only if some of them skip a tick.

With the default setup, an aligned 64-bit value needs those reads to leave 6 words of a tick, or 5
if it's next to its counter. A variable of one word takes 3. So on the default port, any such value
fits beside two 1000 Hz variables of one word, and none fits beside three.

No room is kept for variables at 500 Hz or less. So on a narrow port, a read that takes several
ticks can cost one of those a sample too. `plan` names the long read if the other is at 500 Hz, and
for a slower one says only that some reads don't fit.

## The warnings of `plan`
The warnings are only advice, and `plot` counts what was really missed.
- **"That's too many"** means that the table's reads add up to more words than the port has. Lower
  some rates, starting with the rows where Hz × words is highest, or raise `--words`.
- **"That leaves little room"** means that they add up to more than 1000 × (`--words` − `--setup`)
  words a second. Try the same. After either of these two warnings, the port counts as *crowded*.
- **"That leaves little room to read discarded values again"** means that the port would be crowded
  if each read that has a counter were made twice. Lower those reads' rates, or raise `--words`.
- **"Too long to go between the faster reads"** names the variables whose reads are below 500 Hz,
  and can't be cut in two parts that each fit in what the reads at 500 Hz or more leave of a tick.
  Raise `--words`, watch fewer of the variables that share such a read, or take some of the faster
  ones below 500 Hz. This line comes last, and can follow any of the three above.
- **"Some reads don't fit in their own periods"** means that none of those applies, and yet the
  first 10 s would miss a sample even if no value were discarded. A period is whole ticks, so at
  600 Hz some last only one. Raise `--words`, often by just one, or lower the fastest rates to 500,
  250 or another that divides 1000. A longer run may miss a sample without this warning.

## Triggers
With `--trigger`, `plot` waits for an event, and shows what every variable was doing then:

```
$ printf 'current 0x2004 i16 1000\nbase 0x1004 f64 50 0x1000\n' |
  tmp/scope plot - --trigger 'current>4400' --hold 3 --window 200ms --after 50ms --height 2
current = 3981  (1000 of 1000 Hz)
│                                  ⣀⣀⣀⡠⠤⠤⠤⠔⠔⠒⠒⠒⠓⠋⠉⠉⠉⠉⠉⠉⠉⠉⠉⠉⠊⠙⠓⠒⠒⠂│ 4780
│⣀⣀⣀⣀⣀⣀⣀⣀⣀⣀⣀⣀⣀⣀⣀⣀⣀⣀⣀⣀⣀⣀⣀⣠⡠⠤⠤⠤⠤⠒⠒⠊⠉⠉⠈                             │ -119
└────────────────────────────────────────────────────────────────┘
base = -35.8065  (50 of 50 Hz)
│                                                   ⢀⣀⣀⣀⣀⣀⡸⠉⠉⠉⠉⠉⠉│ -35.8065
│⣀⣀⣀⣀⣀⣀⣀⣀⣀⣀⣀⣀⣀⣀⣀⣀⣀⣀⣀⣀⣀⣀⣀⣀⣀⣀⣀⣀⣀⣀⣀⣀⣀⣀⣀⣀⣀⣀⡠⠤⠤⠤⠤⠤⠤⠒⠒⠒⠒⠒⠒⠊            │ -45.0001
└────────────────────────────────────────────────────────────────┘
                                                ^
1.44s                                                       1.638s
…
Triggered at 1.588s. current was 4373 at 1.587s, with 0 missed between.
current = 4623 at 1.588s
base = -42.2097 at 1.58s
```

**The condition** is a name that's in the list once, one of `>`, `>=`, `<`, `<=`, `=` and `!=`, and
a decimal level such as `-12.5`, with or without spaces. The last sign counts, so `arm->speed>5`
works. An integer is compared exactly. A float is compared unrounded, with the level as the nearest
value of its type. A NaN meets no condition.

**It fires once,** and only kept samples count. One that doesn't meet the condition arms it, so a
condition that's met from the start doesn't fire it. Then it fires when `--hold` periods in a row (1
by default) each have a sample that meets it. A missed period starts that count again, but doesn't
disarm it. The trigger's time is that of the first sample in the row.

**The run ends** `--after` the trigger's time, or with the tick in which it fires, if that's later.
It never lasts longer than `--for`. With a trigger, the defaults are `--for 60s` (with `--live`,
until q), `--window 1s`, and half the window for `--after`, rounded up to a millisecond.

**The summary** has a `^` under the trigger's time, unless that has scrolled off. It gives the last
earlier sample that didn't meet the condition, and the periods that were missed between the two.
Then each variable has its sample from its own period that holds the trigger's time, which may be
dated before or after it. That's `missed` if the period ended without one, and `not yet` if it's
still open. If the trigger never fired, the summary counts the samples that met the condition, those
that didn't and the misses.

## A grid
`--grid` takes the same times as `--for`, and notches the line under each chart at every multiple:

```
$ echo 'current 0x2004 i16 1000' | tmp/scope plot - --for 1s --width 20 --height 2 --grid 250ms
current = -67  (1000 of 1000 Hz)
│⡀     ⣀⣤⠴⠚⠹⣆ ⣀⣤⣀⣀⣀⣀⣀│ 2489
│⠙⢦⣠⠞⠋⠉⠉    ⠈⠉⠁      │ -3443
└┴────┴────┴────┴────┘
0s                  1s
Under each chart: ─ all kept, a gap if any were missed, ! not finite, · not yet
┴ every 250ms, counted from 0s
…
```

A notch is at the character that holds its time, and several times there make one notch. The times
are counted from 0s, or once a trigger has fired, both ways from its time. There's no notch for one
that has scrolled off, nor for the end of the run or later. A notch never covers a gap or a `!`.

## The live screen
With `--live`, the charts are cut to fit the terminal, but each number is shown whole or left out. A
chart that's too wide leaves out its oldest characters, so the present is always on the screen. Its
scale, its notches, the `^` and the axis's times are then those of the part that's shown. A scale
that doesn't fit beside its chart goes after the title. `--live` needs a terminal for its keys too,
so its input can be redirected only to give it the watch list, with `-`.

The screen has a grid's notches, but not the line that gives their step. With a trigger, it has the
`^` too, and its last line says `waiting`, and then when it fired. Both q and Ctrl-C end the run and
print the summary.

## Exit codes
`scope` exits with 0 even if samples were missed, with 1 if a trigger never fired, with 2 for a bad
option or watch list or for a terminal that's missing or fails, and with 3 if its output couldn't be
written.

## Limits
- **Discarding torn values depends on the list naming the right counter.** With a wrong one they're
  kept, and can fire a trigger. If two successive kept samples of a value that lies in more than one
  word have different bytes but the same count, the summary's last line names the variable as one
  that may be torn. That changes nothing else, and a wrong counter that keeps moving goes unnoticed.
- On an overloaded port, the slowest variable can take all of the loss.
- `plan`'s count of words leaves out the setups that a cut read repeats, and those that neighboring
  reads share. So 1000 Hz variables can lose samples under "little room", and a list with "That's
  too many" may miss nothing.
- A read at exactly 500 Hz is never called too long.
- The spare words that `plan` shows may be too scattered for retries.
- The planner and the schedule don't always find the best split or order of the reads, so a port
  with enough words can still miss samples.
- Updates can cost a tenth of the samples on a half-idle port, with no warning.
- A gap hides a `!` as well as a notch.

## What's proved, and what's tested
`stet prove` checks these rules for every input, though not that the program never stops with an
error or hangs. `stet prove --list-claims` gives their exact terms.
- The port, which has no way to write or halt, is used once in each tick and never beyond its
  allowance. The controller's clock moves on by one tick whatever is read.
- A value that's kept is made of its own variable's words, and is dated by the tick that the first
  came in. A value is discarded just if its counter was odd or changed during its read.
- The counts of kept, missed and discarded samples and of words carried are true, and so is the
  achieved rate, rounded down to a thousandth of a hertz.
- The line under a chart has a gap just where a sample was missed, and each column has the lowest
  and highest values of its own periods. The time axis, the notches and the `^` agree with those
  columns, however far the chart has scrolled.
- A trigger fires at the first place where its kept samples call for it, and each value that's given
  for its time is from that time's own period.
- The part of a live chart that's shown has the present in it. If a number is the first thing on its
  line that doesn't fit, the line ends before it.
- The reads that `plan` finds too long, and the samples that mark a variable as torn, are just those
  that are described above.

The rest is only tested, by `stet test --scripts`, much of it on generated lists and ports against
plain models. **That includes how many samples you get:** what's proved is that a loss is counted
and marked. It also includes the code that feeds those rules, which reads the watch list and the
options, turns words into numbers, tells which are finite or meet a trigger's level, and picks the
samples to check for tearing. Putting the output together is only tested too, and so are the other
warnings, the exit codes, and that the controller does just what it would do unwatched. The program
checks as it runs that each read holds all of its variables, and that none gets two samples in a
period.

An hour of examples/arm.watch takes about 2 seconds and 2 MB. Memory grows with the number of
variables and the width of the charts, and not with the length of the run or a trigger's hold.

## The source
All of it is in src/, and each module begins by saying what it's for. `merge` makes reads of the
variables, and `plan` chooses among the results, by asking `fit`, `load` and `rehearsal`. In each
tick, `schedule` fills a packet and `sampler` turns the reply into readings. `scope` gathers those,
and `report` and `live` show them. The tests of whole commands are in src/main.tests and
src/end_to_end/, and NOTES.md has the rules that a change has to keep.
