// Decides which variables are read together, by trying ways to merge them.
//
// It begins with the plan that takes the fewest words. If that leaves the urgent reads no room, it
// plans again, and merges only what can go between them, or else nothing. If a nonstop variable
// would still lose samples, it tries taking just the slower reads apart. It doesn't try every
// split, so it can miss the best.
import ./debug_port { Link }
import ./fit { Reserve }
import ./load
import ./merge { Merging }
import ./rate { ticks_per_second }
import ./read { Read }
import ./rehearsal
import ./urgency { is_nonstop, is_urgent }
import ./watch_list { Variable }

pub fn plan(variables: [Variable], link: Link) -> List<Read> {
  // A value is never handed to another variable than the one that it was read for.
  claim every read in result { read.is_for(variables) }

  places = List.filled_by(variables.size, index => Size(index))
  cheapest = merge.reads_for(places, :freely, variables, link)
  if load.is_overloaded(cheapest, link) { return cheapest }
  shorter = if load.has_room(cheapest, link) { none } else { shorten(places, variables, link) }
  spare_the_nonstop(shorter else cheapest, variables, link)
}

// Returns the reads that are kept, and new ones for the variables at these places in the watch
// list. It's none if the port hasn't the words for them, since they'd then leave no room either.
fn replan(
  kept: [Read],
  places: [Size],
  merging: Merging,
  variables: [Variable],
  link: Link,
) -> List<Read>? {
  proved require every read in kept { read.is_for(variables) }
  claim if result is some(planned) {
    every read in planned { read.is_for(variables) }
  }

  planned = kept + merge.reads_for(places, merging, variables, link)
  if load.has_words(planned, link) { planned } else { none }
}

// Plans all of the variables again, to leave the urgent reads room. It's none if that can't help.
fn shorten(places: [Size], variables: [Variable], link: Link) -> List<Read>? {
  claim if result is some(planned) {
    every read in planned { read.is_for(variables) }
  }

  urgent = places.filter(index => is_urgent(variables[index].rate))
  reserve = Reserve.new(merge.reads_for(urgent, :freely, variables, link), link)
  if urgent.is_empty() or reserve.is_full() { return none }
  replan([], places, :beside(reserve), variables, link)
    else replan([], places, :not_at_all, variables, link)
}

// Takes slower reads apart, if that saves samples of a nonstop variable. Once any read is too long,
// sums can't tell what a plan loses. So unlike `shorten`, which takes the first that the port has
// the words for, this rehearses each for a second.
fn spare_the_nonstop(take planned: List<Read>, variables: [Variable], link: Link) -> List<Read> {
  proved require every read in planned { read.is_for(variables) }
  claim every read in result { read.is_for(variables) }

  if not may_shut_out_nonstop(planned, link) { return planned }
  before = rehearsal.misses(planned, variables, link, ticks_per_second)
  var best = planned, fewest = before.nonstop
  for is_kept in [is_urgent, is_nonstop] {
    kept = planned.filter(read => is_kept(read.rate))
    others = planned.filter(read => not is_kept(read.rate))
    places = others.flat_map(read => read.members.map(member => member.index))
    for merging in [Merging.sparingly(Reserve.new(kept, link)), :not_at_all] {
      if fewest == 0 { return best }
      shorter = replan(kept, places, merging, variables, link) else continue
      after = rehearsal.misses(shorter, variables, link, ticks_per_second)
      if after.nonstop < fewest and (after.total < before.total or load.has_room(shorter, link)) {
        (best, fewest) = (shorter, after.nonstop)
      }
    }
  }

  best
}

// Whether there's a slower read to take apart, and a nonstop one that isn't sure of its ticks.
fn may_shut_out_nonstop(planned: [Read], link: Link) -> Bool {
  reserve = Reserve.new(planned, link)
  slower = planned.filter(read => not is_nonstop(read.rate))
  slower.size < planned.size
    and slower.any(read => read.members.size > 1)
    and not (load.has_room(planned, link) and slower.all(read => reserve.fits_ever(read.words)))
}
