# Notes

## Open questions
- **What does a gap look like when a column of the chart holds several samples?** Blanking the
  column would hide the samples that were kept, and on a busy port the whole chart. So the trace
  has a gap where a column has no sample, and the line under it has a gap wherever any was missed.
- **What is an update counter?** The spec doesn't say. Here it's a 32-bit word that the controller
  adds 1 to before an update and again after it. So a value is also discarded when its counter is
  odd: it didn't change, but the whole read fell inside one update.
- **What does a burst cost?** The spec doesn't say. Here, starting one takes some words of the
  allowance (`--setup`), which is what makes merging worthwhile.

## Rules that must always hold
1. The controller is never paused or written to. It does just what it would do unwatched.
2. The port's allowance is never exceeded, in any tick.
3. I'm never shown a value that was caught halfway through an update. If its counter changed
   during the read, it's discarded.
4. Every sample that I asked for and didn't get shows as a gap. Nothing is made up to fill it.
5. The rate that's reported is the rate that I really got.
6. If the port has room to spare, I lose samples only to updates. If it hasn't, every variable still
   gets its turn.

## Other rules
- A variable that fits in a word may name a counter too, and is then checked like a wide one.
- The counter is trusted. If the watch list names the wrong word, torn values get through.
- A rate above 1000 Hz is refused, since a variable is sampled at most once in a tick.
- Variables are merged up to one tick's allowance, and only if they don't have different counters. A
  slower one joins a faster read only at half its rate or less, and only if that's no dearer.
- A read isn't interrupted once it has begun. So above about half of the port's capacity, a long
  read or a retry can cost a very fast variable a sample.
- When the port is too slow, the fastest variables lose samples first.
- A period that's still open when the run ends isn't missed. The achieved rate is over the periods
  that have ended or have a sample, and is `-` if there are none.
- A sample is drawn across its own period, and never held over a missed one.
- Each chart's scale fits the values that it shows. A NaN or an infinity counts as kept, and is
  marked under the chart instead of being plotted.
- The same watch list, port, length, window and seed give the same summary, live or not.
- With `--live`, q or Ctrl-C stops and prints the summary. A signal ends the program without one.
