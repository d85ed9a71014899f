// Decides which warnings a plan gets. They're only advice, and change no read.
import ./debug_port { Link }
import ./fit
import ./load
import ./rate { Tick, ticks_per_second }
import ./read { Read }
import ./rehearsal
import ./watch_list { Variable }

// How much of a run `plan` judges.
pub const judged_ticks = 10 * ticks_per_second

pub type Warning =
  | overloaded
  | crowded
  | crowded_by_retries
  | too_long(names: List<Text>)
  | misses_periods

// Returns at most one warning about the load, and then one of any reads that are too long. If
// neither applies, it rehearses the first `judged` ticks, which can be slow for a long list.
pub fn for_plan(planned: [Read], variables: [Variable], link: Link, judged: Tick) -> List<Warning> {
  proved require every read in planned { read.is_for(variables) }

  var warnings = List<Warning>()
  if for_load(planned, link) is some(warning) { warnings.push(warning) }
  names = fit.too_long(planned, link)
  if not names.is_empty() { warnings.push(:too_long(names)) }
  if warnings.is_empty() and rehearsal.misses(planned, variables, link, judged).total > 0 {
    warnings.push(:misses_periods)
  }

  warnings
}

// Returns the gravest that applies.
fn for_load(planned: [Read], link: Link) -> Warning? {
  if load.is_overloaded(planned, link) { return :overloaded }
  if load.is_crowded(planned, link) { return :crowded }
  if load.is_crowded_by_retries(planned, link) { return :crowded_by_retries }
  none
}
