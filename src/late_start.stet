// Decides when a lone read should begin late in its tick.
//
// A read that's longer than a tick may take longer than the time between two updates, and so be
// discarded every time. If it begins as late in its first tick as it can, it ends no later, and
// leaves less time for an update. That uses up the whole tick, so it's only for a read that has the
// port to itself, and has shown that it needs it. Once it's on, it stays on for the whole run.
import ./debug_port { Link }
import ./read as reads { Read }

// More discards in a row than come of a read's tries drifting through the controller's cycle.
const patience = 64

pub type LateStart = ruled_out | counting(discards_in_a_row: Size) | on

pub fn LateStart.new(planned: [Read], link: Link) -> LateStart {
  is_lone_and_long = planned is [only] and reads.cost(only.words, link.setup) > link.allowance
  if is_lone_and_long { :counting(0) } else { :ruled_out }
}

pub fn LateStart.after_discarded(self) -> LateStart {
  :counting(earlier) = self else return self
  if earlier + 1 >= patience { :on } else { :counting(earlier + 1) }
}

pub fn LateStart.after_kept(self) -> LateStart {
  if self is :counting(_) { :counting(0) } else { self }
}
