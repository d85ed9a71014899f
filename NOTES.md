# Notes

## Open questions
None.

## Rules that must always hold
1. The controller is never paused or written to. It does just what it would do unwatched.
2. The port's allowance is never exceeded, in any tick.
3. If my list names the right counter, I'm never shown a value that was caught halfway through an
   update. If its counter changed during the read, it's discarded.
4. Every sample that I asked for and didn't get shows as a gap. Nothing is made up to fill it.
5. The rate that's reported is the rate that I really got.
6. If the port has room to spare, I lose samples only to updates. If it hasn't, every variable still
   gets its turn. A port whose reads `plan` says don't fit in their periods has no room to spare.
7. While the port has room for its whole merged read before its period ends, a discarded value is
   read again. A value that can't be read again doesn't hold up one that can.
8. Merging my variables into one read never shuts out a 1000 Hz variable that separate reads would
   have left room for.
9. A number on the screen is never just a part of the true number.
10. `plan` names every variable whose read is below 500 Hz and too long, and no other.
11. Every missed sample whose period starts between the two times on the axis has a gap.
12. The trigger fires at the first place where my kept samples call for it, and nowhere else.
13. Each value that's given for the trigger's time is from that time's own period, however the read
    was split, delayed or made again.
14. A trigger changes nothing that's read, and memory doesn't grow with the wait or the hold.
15. A notch is never under the wrong time, however far the chart has scrolled.
16. A variable whose counter is the right one is never called torn.
17. The live charts always have the present on the screen, and all that's said of them is true of
    the part that's shown.
18. If no variable has a counter and `plan` gives no warning, 10 s of `plot` misses nothing.
19. A lone variable gets samples on any port that could read it between two updates.

## Other rules
- An update counter is a 32-bit word that the controller adds 1 to before an update and again after
  it. So a value is also discarded when its counter is odd, even if that didn't change.
- A variable that fits in a word may name a counter too, and is then checked like a wide one.
- A value is called torn by its own bytes, so two NaNs or the two zeros can differ. Values that were
  discarded and periods that were missed don't part two successive kept samples.
- A rate above 1000 Hz is refused, since a variable is sampled at most once in a tick.
- A port is crowded if the reads need more than 1000 × (`--words` − `--setup`) words a second. `plan`
  then says "That's too many" or "That leaves little room". Its other warnings are only advice, and
  change neither the reads nor the schedule.
- If the port isn't crowded, but would be with each read that has a counter counted twice, `plan`
  says that there's little room to read discarded values again.
- The room is `--words`, less the words of the reads at 500 Hz or more. If there are any of those, a
  slower read is too long unless it can be cut in two parts that each cost no more than the room. A
  part may be empty, and a burst that's cut pays its setup twice. `plan` names the variables of
  such reads in its last line, in the table's order, whatever else it warns of.
- A read goes straight through a gap of up to `--setup` words, unless it would take more ticks that
  way, from the start of one.
- Variables are merged up to one tick's allowance, and only if they don't have different counters. A
  slower one joins a faster read only at half its rate or less, and only if that's no dearer.
- If that would shut out a variable above 750 Hz, reads are kept short enough to go between the fast
  ones, and no slower variable lengthens a read above 500 Hz. They stay long if short ones would
  overload the port.
- Values that are too long even alone share a read only if it shuts out no more than the first does.
- If a 1000 Hz variable would still miss samples in the first second, with no value discarded, the
  slower reads are taken apart, or those of them that are too long. That's done only if it saves
  some of those samples and doesn't overload the port, and if either fewer are then missed in all
  or each read fits between the fast ones.
- Retries take turns with the room that's left over. In the second half of its period, a retry may
  go ahead of a read that's due later, unless the port is crowded. Such retries take at most
  half of the idle words.
- If the plan's only read is longer than a tick, and is discarded 64 times in a row, it begins as
  late in a tick as it can for the rest of the run. The words before its counter fill that time, and
  count as carried.
- A retry is of the whole read, so it needs room for all of the variables that were merged in it.
- While a long read waits for the next tick, another read or a retry is made only if it ends in this
  one.
- A read that ends in a later period than its values are from is made again for that period, unless
  the port is crowded.
- A list that only just loses nothing may lose samples after a change to the schedule, so long as
  rules 6 to 8 hold.
- A read isn't interrupted once it has begun. So a long read or a retry can cost a very fast
  variable a sample: above about half of the port's capacity, or at any load if it's too long to go
  between that variable's reads.
- On a crowded port, the schedule favors the slower reads, though any variable may take the loss.
  The 1000 Hz reads go first instead if the port has the words for every read, counting the setups
  that cut reads repeat, and none shuts out a read above 750 Hz. `plan`'s count leaves those setups
  out, so it doesn't tell which applies.
- A period that's still open when the run ends isn't missed. The achieved rate is over the periods
  that have ended or have a sample, and is `-` if there are none.
- A sample is drawn across its own period, and never held over a missed one.
- A chart scrolls by whole columns, two to a character. So in a run that's longer than the window,
  up to a column's worth of the window's start may be off its edge. The table still counts any
  misses there. Live or not, the left end of the time axis is when the leftmost column begins,
  rounded up to a millisecond.
- Each chart's scale fits the values that it shows. A NaN or an infinity counts as kept, and is
  marked under the chart instead of being plotted, unless a gap is there.
- An integer is shown exactly, and a float is rounded to six significant digits.
- The same watch list, port, length, window, trigger and seed give the same summary, live or not.
- A live chart that's too wide keeps both sides of its frame, and the screen's last column stays
  empty. So 40 columns show 37 characters. It keeps at least one, which takes 3 columns to show.
- Until such a chart is full, it leaves out the characters that are still to come before any old
  ones. The right end of the time axis is then when its last character ends.
- On the live screen, a name that has a digit is whole or left out, like a number.
- With `--live`, q or Ctrl-C stops and prints the summary. A signal ends the program without one,
  and so does a terminal that can no longer be drawn on or read from.
- A trigger's level is digits, with an optional `-` or `+`, and an optional point that has digits on
  both sides. It may be of any length, and needn't be in the variable's range. Beyond a float's
  range, the nearest value is the largest finite one of that sign.
- A NaN doesn't meet even `!=`, so it arms a trigger. An infinity is compared like any other value,
  and the two zeros are equal.
- A read that's unfinished when the run ends gives no sample. So if its period has ended, it's
  `missed` at the trigger's time, as it is in the table.
- The trigger's time has scrolled off once it's before the left end of the time axis.
- With a trigger, the live charts leave a line for the `^` from the start, so they keep their height
  when it fires. On a screen that's too low for them, it's cut off like the time axis.
- If q ends a run before its trigger has fired, the exit code is 1. If the summary can't be written,
  it's 3, fired or not.
- A notch takes the place of a `─` or a `·`, but never of a gap or a `!`, and isn't moved aside or
  given a line of its own.
- The live screen has notches only for times that have passed, as if the run ended with that frame.
