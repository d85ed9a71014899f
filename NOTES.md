# Notes

## Rules that must always hold
1. The controller is never paused or written to. It does just what it would do unwatched.
2. The port's allowance is never exceeded, in any tick.
3. If my list names the right counter, I'm never shown a value that was caught halfway through an
   update, and the variable is never called torn. A value whose counter changed during the read is
   discarded.
4. Every sample that I asked for and didn't get shows as a gap, if its period starts between the two
   times on the axis. Nothing is made up to fill it.
5. The rate that's reported is the rate that I really got.
6. If the port has room to spare, I lose samples only to updates. So if no variable has a counter
   and `plan` gives no warning, 10 s of `plot` misses nothing. A port has no room to spare if `plan`
   says that some reads don't fit. Even then, or on a crowded port, every variable gets its turn.
7. While the port has room for its whole merged read before its period ends, a discarded value is
   read again. A value that can't be read again doesn't hold up one that can.
8. Merging my variables into one read never shuts out a 1000 Hz variable that separate reads would
   have left room for.
9. A lone variable gets samples on any port that could read it between two updates.
10. `plan` names every variable whose read is below 500 Hz and too long, and no other.
11. The trigger fires at the first place where my kept samples call for it, and nowhere else.
12. Each value that's given for the trigger's time is from that time's own period, however the read
    was split, delayed or made again.
13. A trigger changes nothing that's read, and memory doesn't grow with the wait or the hold.
14. A notch is never under the wrong time, however far the chart has scrolled.
15. A number on the screen is never just a part of the true number.
16. The live charts always have the present on the screen, and all that's said of them is true of
    the part that's shown.

## Other rules

### Values
- A variable that fits in a word may name a counter too, and is then checked like a wide one.
- A value is called torn by its own bytes, so two NaNs or the two zeros can differ. Values that were
  discarded and periods that were missed don't part two successive kept samples. Such variables are
  named in the list's order.
- An integer is shown exactly, and a float is rounded to six significant digits.

### The plan
- A read goes straight through a gap of up to `--setup` words, unless it would take more ticks that
  way, from the start of one.
- Variables are merged up to one tick's allowance, and only if they don't have different counters. A
  slower one joins a faster read only at half its rate or less, and only if that's no dearer.
- If that would shut out a variable above 750 Hz, reads are kept short enough to go between those
  above 500 Hz, and no slower variable lengthens one of those. They stay long if the port hasn't the
  words for short ones.
- Values that are too long even alone share a read only if it shuts out no more than the first does.
- If a 1000 Hz variable would still miss samples in the first second, with no value discarded, the
  slower reads are taken apart, or those of them that are too long. That's done only if it saves
  some of those samples and the port has the words, and if either fewer are then missed in all or no
  read shuts out one above 750 Hz.
- `plan` calls a read too long only if there's one at 500 Hz or more. Either of its two parts may be
  empty, and a burst that's cut pays its setup twice. The names are in the table's order.

### The schedule
- On a crowded port, the schedule favors the slower reads, though any variable may take the loss.
  The 1000 Hz reads go first instead if the port has the words for every read, counting the setups
  that cut reads repeat, and none shuts out a read above 750 Hz.
- While a long read waits for the next tick, another read or a retry is made only if it ends in this
  one.
- A read that ends in a later period than its values are from is made again for that period, unless
  the port is crowded.
- Retries take turns with the room that's left over. In the second half of its period, a retry may
  go ahead of a read that's due later, unless the port is crowded. Such retries take at most half of
  the idle words.
- Above about half of the port's capacity, a long read or a retry can cost a much faster variable a
  sample, even if it fits between that variable's reads.
- If the plan's only read is longer than a tick, and is discarded 64 times in a row, it begins as
  late in a tick as it can for the rest of the run. The words before its counter fill that time, and
  count as carried.
- A list that only just loses nothing may lose samples after a change to the schedule, so long as
  rules 6 to 8 hold.

### The summary
- A period that's still open when the run ends isn't missed. The achieved rate is over the periods
  that have ended or have a sample, and is `-` if there are none.
- A read that's unfinished when the run ends gives no sample. So if its period has ended, it's
  missed, both in the table and at a trigger's time.
- A sample is drawn across its own period, and each chart's scale fits the values that it shows.
- A chart scrolls by whole columns. So in a run that's longer than the window, up to a column's
  worth of the window's start may be off its edge, though the table still counts any misses there.
  The left end of the time axis is when the leftmost column begins, rounded up to a millisecond, and
  any time before that has scrolled off.
- The same watch list, port, length, window, trigger and seed give the same summary, live or not.

### Triggers
- A level is digits, with an optional `-` or `+`, and an optional point that has digits on both
  sides. It may be of any length, and needn't be in the variable's range. Beyond a float's range,
  the nearest value is the largest finite one of that sign.
- A NaN doesn't meet even `!=`, so it arms a trigger. An infinity is compared like any other value,
  and the two zeros are equal.
- If q ends a run before its trigger has fired, the exit code is 1. If the summary can't be written,
  it's 3, fired or not.

### The live screen
- A chart that's too wide keeps both sides of its frame, and the screen's last column stays empty.
  So 40 columns show 37 characters. It keeps at least one, which takes 3 columns to show.
- Until such a chart is full, it leaves out the characters that are still to come before any old
  ones. The right end of the time axis is then when its last character ends.
- A name that has a digit is whole or left out, like a number.
- With a trigger, the charts leave a line for the `^` from the start, so they keep their height when
  it fires. On a screen that's too low for them, it's cut off like the time axis.
- There are notches only for times that have passed, as if the run ended with that frame.
- A signal ends the program without a summary, and so does a terminal that can no longer be drawn on
  or read from.
