// Whether the port can carry a whole plan. Words are counted over a thousand seconds, as rates are.
//
// There are two counts, and both are estimates, since neither knows of the setup that a read saves
// when it follows on from its neighbor. `needed` is the sum of the table that `plan` prints, so a
// user can check the warnings that rest on it. `idle_words` adds the setups that cut reads repeat,
// which the planner and the schedule need, to tell how much is really left.
import ./debug_port { Link }
import ./rate { every_tick }
import ./read as reads { Read }
import ./fit { Reserve }
import ./urgency { is_nonstop, is_urgent }

// Returns the words that the reads take, before any cut or retry.
pub fn needed(planned: [Read], link: Link) -> Size {
  Size(planned.sum(read => read.rate * reads.cost(read.words, link.setup)))
}

// Whether the reads need more words than the port has.
pub fn is_overloaded(planned: [Read], link: Link) -> Bool {
  needed(planned, link) > link.allowance * every_tick
}

// Whether the port may be too slow for the reads. Cutting one can waste a setup in each tick.
pub fn is_crowded(planned: [Read], link: Link) -> Bool {
  needed(planned, link) > (link.allowance - link.setup) * every_tick
}

// Whether the port would be crowded if each read that can be discarded had to be made twice.
pub fn is_crowded_by_retries(planned: [Read], link: Link) -> Bool {
  is_crowded(planned + planned.filter(read => read.has_counter()), link)
}

// Returns the words that the reads leave unused, once they're cut to go between the urgent ones and
// before any retry. It's negative if they need more than the port has.
pub fn idle_words(planned: [Read], link: Link) -> Int {
  reserve = Reserve.new(planned, link)
  link.allowance * every_tick - planned.sum(read => read.rate * reserve.cost_of(read))
}

// Whether the port has the words for all of the reads, once they're cut.
pub fn has_words(planned: [Read], link: Link) -> Bool { idle_words(planned, link) >= 0 }

// Whether the port has those words, and can also make each read without shutting out a steady one.
pub fn has_room(planned: [Read], link: Link) -> Bool {
  reserve = Reserve.new(planned, link)
  has_words(planned, link)
    and planned.all(read => is_urgent(read.rate) or reserve.shut_out_by(read.words) == 0)
    and not (reserve.is_full() and planned.any(read => not is_nonstop(read.rate)))
}
