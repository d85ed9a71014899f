# Notes

## Open questions
- **What does a gap look like when a column of the chart holds several samples?** Blanking the
  column would hide the samples that were kept, and on a busy port the whole chart. So the trace
  has a gap where a column has no sample, and the line under it has a gap wherever any was missed.
- **What is an update counter?** The spec doesn't say. Here it's a 32-bit word that the controller
  adds 1 to before an update and again after it. So a value is also discarded when its counter is
  odd: it didn't change, but the whole read fell inside one update.
- **What does a burst cost?** The spec doesn't say. Here, starting one takes some words of the
  allowance (`--setup`), which is what makes merging worthwhile.

## Rules that must always hold
1. The controller is never paused or written to. It does just what it would do unwatched.
2. The port's allowance is never exceeded, in any tick.
3. I'm never shown a value that was caught halfway through an update. If its counter changed
   during the read, it's discarded.
4. Every sample that I asked for and didn't get shows as a gap. Nothing is made up to fill it.
5. The rate that's reported is the rate that I really got.
6. If the port has room, I get every sample. If it hasn't, every variable still gets its turn.
