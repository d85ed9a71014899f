// Decides which variables are read together, by trying ways to merge them.
//
// It begins with the plan that takes the fewest words. If that leaves the urgent reads no room, it
// plans again, and merges only what can go between them, or else nothing. If a nonstop variable
// would still lose samples, it tries taking just the slower reads apart.
import ./debug_port { Link }
import ./load
import ./merge { Merging }
import ./rate { ticks_per_second }
import ./read { Read }
import ./rehearsal
import ./fit { Reserve }
import ./urgency { is_nonstop, is_urgent }
import ./watch_list { Variable }

pub fn plan(variables: [Variable], link: Link) -> List<Read> {
  // A value is never handed to another variable than the one that it was read for.
  claim every read in result { read.is_for(variables) }

  cheapest = merge.whole_list(:freely, variables, link)
  if load.is_overloaded(cheapest, link) { return cheapest }
  spare_the_nonstop(shorten(cheapest, variables, link), variables, link)
}

// Plans all of the variables again, if the cheapest plan leaves the urgent reads no room.
fn shorten(take cheapest: List<Read>, variables: [Variable], link: Link) -> List<Read> {
  proved require every read in cheapest { read.is_for(variables) }
  claim every read in result { read.is_for(variables) }

  if load.has_room(cheapest, link) { return cheapest }

  urgent = merge.whole_list(:freely, variables.filter(variable => is_urgent(variable.rate)), link)
  reserve = Reserve.new(urgent, link)
  if urgent.is_empty() or reserve.is_full() { return cheapest }
  for merging in [Merging.beside(reserve), :not_at_all] {
    shorter = merge.whole_list(merging, variables, link)
    if load.has_words(shorter, link) { return shorter }
  }

  // Shorter reads would overload the port, so they'd leave no room either.
  cheapest
}

// Takes slower reads apart, if that saves samples of a nonstop variable and the port has room. Once
// any read is too long, sums can't tell what a plan loses, so each is rehearsed for a second.
fn spare_the_nonstop(take planned: List<Read>, variables: [Variable], link: Link) -> List<Read> {
  proved require every read in planned { read.is_for(variables) }
  claim every read in result { read.is_for(variables) }

  if not may_shut_out_nonstop(planned, link) { return planned }
  before = rehearsal.misses(planned, variables, link, ticks_per_second)
  var best = planned, fewest = before.nonstop
  for is_kept in [is_urgent, is_nonstop] {
    kept = planned.filter(read => is_kept(read.rate))
    others = planned.filter(read => not is_kept(read.rate)).flat_map(read => read.members)
    for merging in [Merging.sparingly(Reserve.new(kept, link)), :not_at_all] {
      if fewest == 0 { return best }
      shorter =
        kept + merge.part_of_list(others.map(member => member.index), merging, variables, link)
      if not load.has_words(shorter, link) { continue }
      after = rehearsal.misses(shorter, variables, link, ticks_per_second)
      if after.nonstop < fewest and (after.total < before.total or load.has_room(shorter, link)) {
        (best, fewest) = (shorter, after.nonstop)
      }
    }
  }

  best
}

// Whether there's a slower read to take apart, and a nonstop one that isn't sure of its ticks.
fn may_shut_out_nonstop(planned: [Read], link: Link) -> Bool {
  (reserve, slower) =
    (Reserve.new(planned, link), planned.filter(read => not is_nonstop(read.rate)))
  slower.size < planned.size
    and slower.any(read => read.members.size > 1)
    and not (load.has_room(planned, link) and slower.all(read => reserve.fits_ever(read.words)))
}
