# Reviews

## 2027-01-07, of e84c1cc

Tried on the built program:
- About 100,000 generated lists and ports, comparing `plan`'s warnings with what `plot` missed.
- 15,000 generated runs against a separate model of the gaps, the notches, the `^` and the periods of
  the trigger's values. All agreed.
- Odd levels, times and watch lists, and `--live` on a real terminal that was resized, stopped and
  quit.
- Lists of up to 65,536 variables. The slowest took 13 s for a simulated minute.

Nothing panicked, and no number or mark was found wrong while the list named the right counters. The
three bugs are all in which samples are lost. `plot` reports each of those losses truly.

### Bugs
**1. A variable loses half its samples on a port that has room for them all, with no warning.**
Give this list to `plot - --words 8 --for 10s`:

    s0    0x1034 f32 400
    s4    0x1044 f32 400
    c0    0x2004 i16 400
    c5    0x200e i16 400
    parts 0x400c u32 400
    step  0x4010 u8  400

- Right: nothing is missed, by rule 6 of NOTES.md. No value has a counter, the port isn't crowded,
  and no read needs more than a tick. With `s4` at 0x3004 the reads have the same sizes and rates,
  and nothing is missed.
- Seen: `step` gets 200 Hz and misses 2000 of 4000 samples, with none discarded and 20% of the port
  idle. `plan` gives no warning. At 350 Hz it misses 500, with 27% idle.

**2. On the default port, a list with no warning loses a third of some samples, and not to updates.**
Watch the six speeds and the six currents at 600 Hz:

    scope map | grep -E '^(speed|current)' | sed 's/ 50 / 600 /' | scope plot - --for 10s

- Right: nothing is missed (rule 6), or else the user is told beforehand. `plan` says that the reads
  need 7800 of 12000 words, and README.md's warnings give updates as the way that such a list loses
  samples. NOTES.md lets a long read or a retry cost a fast variable a sample, but there's no retry
  here, and each read fits in a tick.
- Seen: `current[4]` and `current[5]` get 400 Hz, and each misses 2000 of 6000 samples, with none
  discarded and 28% of the port idle. At 750 Hz all six currents get 500 Hz, still with no warning.
  With `--words 13` the 600 Hz list misses nothing. Unlike bug 1, I know of no order of these reads
  that loses nothing, and the owner set the present warnings, so this may need the owner's word.

**3. On a port that's too slow, the slowest variable can take all of the loss.** Give this list to
`plot - --for 10s`. It needs 12600 of the 12000 words.

    a 0x1034 f32 1000
    b 0x2004 i16 1000
    c 0x4010 u8  1000
    d 0x1048 f32 800
    e 0x3004 u32 400

- Right: by NOTES.md, "the fastest variables lose samples first". Its exception is only for reads
  that need no more words than the port has.
- Seen: `e` misses 2000 of 4000 samples, and the four faster variables miss none.

### Known gaps, for the owner to decide
- **A wrong counter lets a torn value through, and it can fire a trigger.** With the list
  `up 0x4004 u64 250 0x10`, `--words 3 --trigger 'up>23000000000'` fires at 21.477s on 25763735296,
  which is over 4 s ahead of the true uptime. Nothing is discarded, and nothing says that the
  counter never moved.
- **`plan` doesn't warn that a long read shuts out a variable below 500 Hz.** With `--words 5`,
  `s5 0x1048 f32 400` misses 24% of its samples beside `s0 0x1034 f32 200` and
  `elbow 0x1014 f64 50 0x1000`, with half of the port idle.
- **Updates can cost a tenth of the samples with no warning, on a half-idle default port.** That's
  so for `angle[0]` and `angle[1]` at 200 Hz, beside `current[0]` at 200 Hz, and `angle[3]`,
  `speed[0]`, `speed[5]` and `position[1]` at 100 Hz.
- **A narrow terminal cuts off the newest end of the live charts.** On 40 columns, with the default
  width and window, the last 1.2 s and its gaps are off the screen, and nothing says so.
- **A gap hides both notches and `!`.** With `--words 3 --for 1s --width 30 --grid 250ms`,
  `x 0x2004 f32 1000` misses only one sample in ten beside `y 0x1034 f32 100`. Yet the line under it
  is blank, so it has no grid, and no sign of the values that weren't finite.

## 2027-01-07, of b09cb5d

A second review of the same code, which looked where the first didn't. Tried on the built program:
- 160,000 generated lists, on ports with setups of 0 to 8, looking for variables that get nothing.
  Where a 1000 Hz variable lost samples, the list was run again with variables moved too far apart
  to merge.
- 15,000 generated runs against a separate model of the traces' dots and the scales, fed with the
  readings from a scratch copy. All agreed. Nor was a discarded value given up on while a later tick
  of its period had the idle words for its read.
- `--live` for five minutes, on a terminal that stalled for two, and with 16,384 variables.
- 8,192 wide values that share a counter, and setups of up to 900. None took 2 s.
- Watch lists that were doubled, cut short, linked or not in UTF-8, and `plan` piped into itself.

Nothing panicked, and `plot` reports each of the losses below truly.

### Bugs
**1. On a narrow port, a lone variable at 1 Hz never gets a sample, with no warning.**

    echo 'a1 0x100c f64 1 0x1000' | scope plot - --words 3 --for 60s

- Right: 60 samples. `plan` says that this needs 10 of the port's 3000 words a second. The other
  five angles each get every sample on this port, so it can read such a value between two updates.
  This one does too with `--words 1 --setup 0`. README.md allows for losses to updates, but here no
  try succeeds, whenever it's made.
- Seen: the chart is empty, with 0 kept, 60 missed and 10000 discarded, and the port is full
  throughout. Ten minutes with each of five seeds gave no sample either, so a trigger on it can't
  fire. With `--words 8 --setup 6` the same befalls `angle[2]` and `angle[3]`, and with
  `--words 12 --setup 10`, `angle[2]` to `angle[5]`.

**2. On the default port, merging two slower variables costs two 1000 Hz ones 40% of their
samples.** Give this list to `plot - --for 10s`:

    parts 0x400c u32 1000
    step  0x4010 u8  1000
    c2    0x2008 i16 1000
    c5    0x200e i16 1000
    c1    0x2006 i16 400
    s2    0x103c f32 400
    s5    0x1048 f32 400

- Right: nothing is missed, by rule 8 of NOTES.md. With `s5` at 0x3004, it's read apart from `s2`,
  the reads need the same 11400 words, and nothing is missed. So NOTES.md's exception, for short
  reads that would overload the port, doesn't excuse merging these two.
- Seen: `s2` and `s5` share a read, and `parts` and `step` each miss 4000 of 10000 samples, with
  none discarded. `plan` does call that read too long.

**3. 1000 Hz variables lose samples where NOTES.md says that they lose none.** Give this list to
`plot - --for 10s`:

    s4 0x1044 f32 1000
    c0 0x2004 i16 1000
    a3 0x101c f64 260 0x1000
    z  0x3014 f64 260 0x3000

- Right: "if the reads need no more words than it has, and each fits between the fast ones, the
  1000 Hz variables lose none". `plan` says that they need 11200 of 12000 words, and calls none too
  long. If they really need more than the port has, it should say "That's too many".
- Seen: `s4` and `c0` each miss 400 of 10000 samples, and `plan` says only "That leaves little
  room". With `a3` and `z` at 300 Hz, they each miss 2000.

**4. `plan` says that samples will be missed from a list that misses none, with a third of the port
idle.** Give this list to `plan -`, and then to `plot - --for 10s`:

    s0 0x1034 f32 1000
    s1 0x1038 f32 900
    s2 0x103c f32 800
    s3 0x1040 f32 700
    s4 0x1044 f32 650

- Right: no "That's too many", which by README.md means that the reads need more words than the port
  has, and tells the user to lower rates or drop variables.
- Seen: "The reads need 12150 of the port's 12000 words a second. That's too many, so samples will
  be missed." Yet `plot` misses nothing, and the port carries 7750 words a second.

### Known gaps, for the owner to decide
- **A read at exactly 500 Hz is never called too long.** Beside `s0 0x1034 f32 1000` and
  `c0 0x2004 i16 1000`, `angle[0]` and `angle[5]` at 500 Hz share a read that can't go between them.
  `c0` misses half its samples, and `plan` says only "That leaves little room".
- **`plan` shows spare words that retries can't have.** Beside `speed[4]` and `current[0]` at
  1000 Hz, the six angles at 100 Hz need 11000 of 12000 words by its count. They really fill the
  port, and each loses a quarter of its samples to updates.
