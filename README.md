# Live Variable Scope

`scope` plots a running robot controller's variables through a slow debug port. It merges nearby
reads into bursts, schedules them within the port's allowance, and discards any value that was
caught halfway through an update. The controller is simulated: a six-joint arm that moves parts.

    stet build -o tmp/scope

    tmp/scope map                               # the controller's variables, as a watch list
    tmp/scope plan examples/arm.watch           # the bursts, and how much of the port they need
    tmp/scope plot examples/arm.watch           # charts and rates for 3 simulated seconds
    tmp/scope plot examples/arm.watch --live    # the same in real time, until you press q

Here a port of only 4 words a tick loses some of a wide variable's samples:

```
$ printf 'base 0x1004 f64 50 0x1000\ncurrent 0x2004 i16 200\n' |
  tmp/scope plot - --words 4 --for 1s --height 3
base = -45.0249  (46 of 50 Hz)
│⠉⠉⠉⠉⠉⠒⠒⠒⠢⠤⠤⢄⣀⣀                                                  │ 30
│              ⠉⠒⠒⠢⠤⣀                                            │
│                    ⠉⠉⠉ ⠒⠒⠢⠤⠤⣀⣀⣀⣀⣀⣀⣀⣀ ⣀⣀⣀⣀⣀⣀⣀⣀⣀⣀⣀⣀⣀ ⣀⣀⣀⣀⣀⣀⣀⣀⣀⣀⡀ │ -46.4615
└─────────────────────── ───────────── ───────────── ──────────  ┘
current = 71  (200 of 200 Hz)
│                         ⣀⣀⡠⠤⠖⠒⠊⠉⠑⢢⣀                            │ 2489
│⠒⠢⢄        ⢀⣀⣀⣀⡠⠤⠤⠤⠤⠦⠒⠒⠋⠉⠈         ⠈⠓⠒⠤⠤⠤⠤⠒⠒⠉⠉⠉⠉⠉⠚⠙⠒⠒⠒⠒⠒⠚⠒⠙⠚⠑⠋⠒⠋│
│   ⠑⠦⣄⣀⣀⠴⠒⠊⠉                                                    │ -3443
└────────────────────────────────────────────────────────────────┘
0s                                                              1s
Under each chart: ─ all kept, a gap if any were missed, ! not finite, · not yet

variable  wanted Hz  achieved Hz  kept  missed  discarded
base             50           46    46       4         73
current         200          200   200       0          0

In 1000 ticks, the port carried 1794 of the 4000 words that it allows.
```

Each variable is owed one sample in each period of its rate. A discarded value is read again if
there's room, and a period that ends without one is missed. The trace has a gap where a column has
no sample, and the line under it has a gap wherever any was missed. If a variable has many samples
to a column, zoom in with `--window 100ms` to see each one. `scope plot --help` lists the options.

With `--live`, the charts are cut to fit the terminal, but each number is shown whole or left out. A
chart that's too wide leaves out its oldest characters, so the present is always on the screen. Its
scale, its notches, the `^` and the axis's times are then those of the part that's shown. A scale
that doesn't fit beside its chart goes after the title. `--live` needs a terminal for its keys too,
so its input can be redirected only to give it the watch list, with `-`.

## A grid
`--grid` takes the same times as `--for`, and notches the line under each chart at every multiple:

```
$ echo 'current 0x2004 i16 1000' | tmp/scope plot - --for 1s --width 20 --height 2 --grid 250ms
current = -67  (1000 of 1000 Hz)
│⡀     ⣀⣤⠴⠚⠹⣆ ⣀⣤⣀⣀⣀⣀⣀│ 2489
│⠙⢦⣠⠞⠋⠉⠉    ⠈⠉⠁      │ -3443
└┴────┴────┴────┴────┘
0s                  1s
Under each chart: ─ all kept, a gap if any were missed, ! not finite, · not yet
┴ every 250ms, counted from 0s
…
```

A notch is at the character that holds its time, and several times there make one notch. The times
are counted from 0s, or once a trigger has fired, both ways from its time. There's no notch for one
that has scrolled off, nor for the end of the run or later. **A notch never covers a gap or a `!`,**
so a chart that has those may lack some of its notches. The live screen has the notches too, but not
the line that gives their step.

## Triggers
With `--trigger`, `plot` waits for an event, and shows what every variable was doing then:

```
$ printf 'current 0x2004 i16 1000\nbase 0x1004 f64 50 0x1000\n' |
  tmp/scope plot - --trigger 'current>4400' --hold 3 --window 200ms --after 50ms --height 2
current = 3981  (1000 of 1000 Hz)
│                                  ⣀⣀⣀⡠⠤⠤⠤⠔⠔⠒⠒⠒⠓⠋⠉⠉⠉⠉⠉⠉⠉⠉⠉⠉⠊⠙⠓⠒⠒⠂│ 4780
│⣀⣀⣀⣀⣀⣀⣀⣀⣀⣀⣀⣀⣀⣀⣀⣀⣀⣀⣀⣀⣀⣀⣀⣠⡠⠤⠤⠤⠤⠒⠒⠊⠉⠉⠈                             │ -119
└────────────────────────────────────────────────────────────────┘
base = -35.8065  (50 of 50 Hz)
│                                                   ⢀⣀⣀⣀⣀⣀⡸⠉⠉⠉⠉⠉⠉│ -35.8065
│⣀⣀⣀⣀⣀⣀⣀⣀⣀⣀⣀⣀⣀⣀⣀⣀⣀⣀⣀⣀⣀⣀⣀⣀⣀⣀⣀⣀⣀⣀⣀⣀⣀⣀⣀⣀⣀⣀⡠⠤⠤⠤⠤⠤⠤⠒⠒⠒⠒⠒⠒⠊            │ -45.0001
└────────────────────────────────────────────────────────────────┘
                                                ^
1.44s                                                       1.638s
…
Triggered at 1.588s. current was 4373 at 1.587s, with 0 missed between.
current = 4623 at 1.588s
base = -42.2097 at 1.58s
```

**The condition** is a name that's in the list once, one of `>`, `>=`, `<`, `<=`, `=` and `!=`, and
a decimal level such as `-12.5`, with or without spaces. The last sign counts, so `arm->speed>5`
works. An integer is compared exactly. A float is compared unrounded, with the level as the nearest
value of its type. A NaN meets no condition.

**It fires once,** and only kept samples count. One that doesn't meet the condition arms it, so a
condition that's met from the start doesn't fire it. Then it fires when `--hold` periods in a row (1
by default) each have a sample that meets it. A missed period starts that count again, but doesn't
disarm it. The trigger's time is that of the first sample in the row.

**The run ends** `--after` the trigger's time, or with the tick in which it fires, if that's later.
It never lasts longer than `--for`. With a trigger, the defaults are `--for 60s` (with `--live`,
until q), `--window 1s`, and half the window for `--after`, rounded up to a millisecond.

**The summary** has a `^` under the trigger's time, unless that has scrolled off. It gives the last
earlier sample that didn't meet the condition, and the periods that were missed between the two.
Then each variable has its sample from its own period that holds the trigger's time, which may be
dated before or after it. That's `missed` if the period ended without one, and `not yet` if it's
still open. If the trigger never fired, the summary counts the samples that met the condition, those
that didn't and the misses.

With `--live`, the screen has the `^` too, and its last line says `waiting`, and then when it fired.

## Watch lists
A watch list is a file, or `-` for standard input, with a line for each variable:

    # name  address  type  hertz  counter
    base    0x1004   f64   50     0x1000
    speed   0x1034   f32   12.5

The types are u8, i8, u16, i16, u32, i32, f32, u64, i64 and f64. Memory is 64 KiB of little-endian
32-bit words. A value that lies in more than one word needs the address of its update counter.
Rates go from 0.001 to 1000 Hz. A line ends with LF, CR LF or a lone CR.

**If the list names the wrong counter, torn values are kept,** and can fire a trigger. So if two
successive kept samples of a value that lies in more than one word have different bytes but the same
count, the summary ends with a line that names every such variable, in the list's order:

    Changed while its counter didn't, so it may be torn: up

That changes neither the samples, the trigger nor the exit code. **A wrong counter that keeps moving
goes unnoticed.**

## The port
A tick is 1 ms. The port carries `--words` words in each (12 by default), and starting a burst takes
`--setup` of them (2 by default). The controller runs on between one word and the next.

A read is never interrupted, so a slower one has to go between the fast reads, which are those above
500 Hz. It can have what they leave of one tick and of the next, and variables are merged only as
far as fits there, if the port has the words to read them apart. **A value that doesn't fit even
alone may lose samples,** however idle the port is. It's still read once in each period, which can
cost the fast variables a sample, and if it's discarded it's read again only if some of them skip a
tick.

With the default setup, an aligned 64-bit value needs the fast reads to leave 6 words of a tick, or
5 if it's next to its counter. A fast variable of one word takes 3. So on the default port, any such
value fits beside two of those, and none fits beside three.

No room is kept for variables at 500 Hz or less. So on a narrow port, a read that takes several
ticks can cost one of those a sample too. `plan` names the long read if the other is at
500 Hz, and for a slower one says only that some reads don't fit.

A variable that's watched alone gets samples on any port that could read it between two updates.

`scope` exits with 0 even if samples were missed, with 1 if a trigger never fired, with 2 for a bad
option or watch list or for a terminal that's missing or fails, and with 3 if its output couldn't be
written.

## The warnings of `plan`
- **That's too many:** the reads need more words than the port has. Lower some rates, starting with
  the rows where Hz × words is highest, or watch fewer variables, or raise `--words`.
- **That leaves little room:** they need more than 1000 × (`--words` − `--setup`) words a second.
  Try the same. After either of these two warnings, the port counts as *crowded*.
- **That leaves little room to read discarded values again:** the port would be crowded if each read
  that has a counter were made twice. Lower the rates of the variables that have counters, since
  those count double, or raise `--words`.
- **Too long to go between the faster reads:** these variables' reads can't be cut in two parts that
  each fit in what the reads at 500 Hz or more leave of a tick. They or the faster ones may lose
  samples, however idle the port is. Raise `--words`, or take some of the faster variables out or
  below 500 Hz. Lowering the named variables' rates doesn't by itself make their reads shorter, but
  watching fewer of those that share a read can. This line comes last, and can follow any of the
  three above.
- **Some reads don't fit in their own periods:** none of those applies, and yet `plot --for 10s`
  would miss a sample even if no value were discarded. A period is whole ticks, so at 600 Hz some
  last only one, and all the reads that are due in it have to fit. Raise `--words`, often by just
  one, or lower the fastest rates to 500, 250 or another that divides 1000, or watch fewer
  variables. Such a port has no room to spare, but the warning is only advice, and changes no read.
  **Only the first 10 s are judged,** so a longer run may still miss a sample.

**A list with no warning can still lose samples to updates,** if a value is discarded each time that
it's read in a period. `plot` counts what was really missed.

## What's proved, and what's tested
The port has no operation that writes or halts, and the controller's memory is private to it.

These rules are proved, though it isn't proved that the program never stops with an error or hangs:
- **The port** is used once in each tick, and never for more than its allowance. The count of words
  carried is the true one.
- **The controller's clock** moves on by exactly one tick, whatever is read in it. That it does the
  same work as if it weren't watched is only tested.
- **Each value that's kept** is made of its own variable's words as the port returned them, and is
  dated by the tick that the first came in. If it has a counter, that was even and the same before
  and after them. A value is discarded only if its counter was odd or changed during its read. This
  holds for reads that are merged, split over ticks or made again. Turning the words into numbers is
  only tested.
- **The counts** of kept and discarded values count each of a variable's values once, and no other
  variable's. The count of misses is the number of periods that ended without a value.
- **The achieved rate** is right to a thousandth of a hertz, rounded down. It equals the wanted rate
  only if none was missed.
- **The variables that `plan` finds too long** are just those whose reads can't be cut in two to fit
  between the reads at 500 Hz or more. They're in the plan's order.
- **The line under a chart** has a gap just where a sample was missed. Each column of the chart has
  the lowest and highest values of its own periods. Telling which values are finite is only tested.
- **The part of a live chart that's shown** has the present in it, and as many characters as fit in
  its frame, or else one. If any older ones are left out, the present is in its last.
- **The time axis** starts at the first tick that hasn't scrolled off the part that's shown. Every
  miss whose period starts between its two times has a gap in that part.
- **A variable is marked as torn** just if two successive samples of it were recorded with different
  bytes and the same count. Taking those from a read, for just the values that lie in more than one
  word, is only tested.
- **A trigger** fires at the first place where its variable's kept samples call for it, and nowhere
  else. It finds the last earlier sample that didn't meet the condition, and the misses between.
  Until it fires, it counts every sample as one that met the condition or didn't. Comparing a value
  with the level is only tested.
- **Each value for the trigger's time** is a kept sample of that variable, from its own period that
  holds that time. If that period has none, it's `missed` if the period has ended, and otherwise
  `not yet`.
- **The column for the `^`** is the one that holds the trigger's time. There's none just if that
  time has scrolled off.
- **A grid's notches** are at just the characters that hold one of its times, from 0s until before
  the run's end, however far the chart has scrolled. A gap or a `!` always shows instead of a notch.
  Choosing the step and the time to count from is only tested.
- **A line of the live screen** has all of its parts up to the first that doesn't fit. If that part
  is a number, the line ends before it. If it's a chart or a name, it's only tested that the line
  stops at the screen's edge, with no part of a number after it. Telling which parts are numbers is
  only tested too.

These rules all leave out the same three jobs, which are only tested:
- **Reading what you ask for:** the watch list, the options and the trigger's condition.
- **Getting the samples:** that every variable is in the plan, that its reads are made, and how many
  samples it loses. What's proved is that a loss is counted and marked.
- **Putting the output together:** drawing the traces and scales, handing each chart its part,
  gaps and notches, placing the `^`, and printing each number, time and warning in the right place.

Checked as it runs, where a failure would stop the program:
- Each planned read has all of its variables' words, between two looks at their counter.
- The simulated port is never asked for more than its own allowance.
- No variable gets two samples in a period.

Only tested, on generated watch lists and ports:
- Every value that's kept was whole, and was in memory in the tick that it's dated by.
- The printed table, titles, scales, gaps and time axis are what a plain model makes of the
  readings.
- A triggered run ends when it should, and prints a plain run's summary for that length, with what a
  plain model of the trigger adds. It stores at most four samples of each variable when it ends.
- With or without a trigger, a grid adds to the summary just the notches and the line that a plain
  model gives.
- Merging never needs more words than reading each variable alone.
- If no value is discarded, and the port has room for every read with the longest to spare, no
  sample is missed. However slow the port is, every variable keeps getting its turn.
- Unless the port is crowded, a period goes unread only if none of its ticks had the idle words for
  the whole read.
- `plan` prints just the warnings that its own table calls for. If there are none, it says that some
  reads don't fit just if `plot` then misses a sample with no value discarded.
- A 1000 Hz variable is read in every tick, if the variables would all fit when read separately, or
  if the slower ones would beside the plan's 1000 Hz reads.
- A lone value of the controller gets a sample within a second, at 10 to 1000 Hz, if its port could
  read it in the shortest time between two updates.
- The summary calls torn just the variables that a plain model does, and never one whose counter is
  the right one.
- On a port with time to spare, a discarded value that fits between the fast reads is read again
  before its period ends, even while slower ones are waiting.
- However busy the port is, a discarded value is given up on only if no later tick of its period had
  the idle words for its read, alone or with a next tick that only the fast variables used. That's
  tried on merged wide values, at 5 to 250 Hz, with retries that are discarded too.

Reading watch lists, the live screen and the exit codes are tested too. That screen is tried with
one list, on 0 to 100 columns and 0 to 30 rows. Each line has to show its own numbers, whole, and
all of them that fit. Each chart has to be the part of the summary's that reaches the present.

An hour of examples/arm.watch takes about 2 seconds and 2 MB. Memory grows with the number of
variables and the width of the charts, and not with the length of the run or a trigger's hold.
