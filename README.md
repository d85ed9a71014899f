# Live Variable Scope

`scope` plots a running robot controller's variables through a slow debug port. It merges nearby
reads into bursts, schedules them within the port's allowance, and discards any value that was
caught halfway through an update. The controller is simulated: a six-joint arm that moves parts.

    stet build -o tmp/scope

    tmp/scope map                               # the controller's variables, as a watch list
    tmp/scope plan examples/arm.watch           # the bursts, and how much of the port they need
    tmp/scope plot examples/arm.watch           # charts and rates for 3 simulated seconds
    tmp/scope plot examples/arm.watch --live    # the same in real time, until you press q

Here a port of only 4 words a tick loses some of a wide variable's samples:

```
$ printf 'base 0x1004 f64 50 0x1000\ncurrent 0x2004 i16 200\n' |
  tmp/scope plot - --words 4 --for 1s --height 3
base = -45.0249  (46 of 50 Hz)
│⠉⠉⠉⠉⠉⠒⠒⠒⠢⠤⠤⢄⣀⣀                                                  │ 30
│              ⠉⠒⠒⠢⠤⣀                                            │
│                    ⠉⠉⠉ ⠒⠒⠢⠤⠤⣀⣀⣀⣀⣀⣀⣀⣀ ⣀⣀⣀⣀⣀⣀⣀⣀⣀⣀⣀⣀⣀ ⣀⣀⣀⣀⣀⣀⣀⣀⣀⣀⡀ │ -46.4615
└─────────────────────── ───────────── ───────────── ──────────  ┘
current = 71  (200 of 200 Hz)
│                         ⣀⣀⡠⠤⠖⠒⠊⠉⠑⢢⣀                            │ 2489
│⠒⠢⢄        ⢀⣀⣀⣀⡠⠤⠤⠤⠤⠦⠒⠒⠋⠉⠈         ⠈⠓⠒⠤⠤⠤⠤⠒⠒⠉⠉⠉⠉⠉⠚⠙⠒⠒⠒⠒⠒⠚⠒⠙⠚⠑⠋⠒⠋│
│   ⠑⠦⣄⣀⣀⠴⠒⠊⠉                                                    │ -3443
└────────────────────────────────────────────────────────────────┘
0s                                                              1s
Under each chart: ─ all kept, a gap if any were missed, ! not finite, · not yet

variable  wanted Hz  achieved Hz  kept  missed  discarded
base             50           46    46       4         73
current         200          200   200       0          0

In 1000 ticks, the port carried 1794 of the 4000 words that it allows.
```

Each variable is owed one sample in each period of its rate. A discarded value is read again if
there's room, and a period that ends without one is missed. The trace has a gap where a column has
no sample, and the line under it has a gap wherever any was missed. If a variable has many samples
to a column, zoom in with `--window 100ms` to see each one. `scope plot --help` lists the options.

With `--live`, the charts are cut to fit the terminal, but each number is shown whole or left out. A
scale that doesn't fit beside its chart goes after the title.

## Watch lists
A watch list is a file, or `-` for standard input, with a line for each variable:

    # name  address  type  hertz  counter
    base    0x1004   f64   50     0x1000
    speed   0x1034   f32   12.5

The types are u8, i8, u16, i16, u32, i32, f32, u64, i64 and f64. Memory is 64 KiB of little-endian
32-bit words. A value that lies in more than one word needs the address of its update counter.
Rates go from 0.001 to 1000 Hz.

## The port
A tick is 1 ms. The port carries `--words` words in each (12 by default), and starting a burst takes
`--setup` of them (2 by default). The controller runs on between one word and the next.

A read is never interrupted, so a slower one has to go between the fast reads, which are those above
500 Hz. It can have what they leave of one tick and of the next, and variables are merged only as
far as fits there. **A value that doesn't fit even alone may lose samples,** however idle the port
is. It's still read once in each period, which can cost the fast variables a sample, and if it's
discarded it's read again only if some of them skip a tick.

With the default setup, an aligned 64-bit value needs the fast reads to leave 6 words of a tick, or
5 if it's next to its counter. A fast variable of one word takes 3. So on the default port, any such
value fits beside two of those, and none fits beside three.

`scope` exits with 0 even if samples were missed, with 2 for a bad option, watch list or terminal,
and with 3 if its output couldn't be written.

## What's proved, and what's tested
The port has no operation that writes or halts, and the controller's memory is private to it.

Proved:
- The port is used once in each of the scope's ticks, and never for more than the allowance that the
  sampler was given.
- Whatever is read in a tick, the controller's clock moves on by exactly that tick. That it does the
  same work as an unwatched twin is only tested.
- A value is discarded just when it has a counter, and the first and last words of its read differ
  or are odd. That those two words are its counter, with all of the value between them, is checked
  on every plan.
- From the count of samples kept, the achieved rate is right to a thousandth of a hertz, rounded
  down. It equals the wanted rate only if none was missed. The counting itself is only tested.
- The line under a chart has a gap just where a column is marked with a miss. Putting misses in the
  right columns is only tested, against a plain model.

Only tested, on generated watch lists and ports:
- Every value that's kept was whole, and was in memory in the tick that it's plotted for.
- Merging never needs more words than reading each variable alone.
- If no value is discarded, and the port has room for every read with the longest to spare, no
  sample is missed. However slow the port is, every variable keeps getting its turn.
- A 1000 Hz variable is read in every tick, if the variables would all fit when read separately.
- On a port with time to spare, a discarded value that fits between the fast reads is read again
  before its period ends, whatever else is waiting.

Reading watch lists, decoding values, drawing the traces and the live screen are tested too. That
screen is tried on 0 to 100 columns, for any number that's only partly shown.

An hour of examples/arm.watch takes about 2 seconds and 2 MB. Memory grows with the number of
variables and the width of the charts, and not with the length of the run.
