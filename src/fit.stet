// Does this read fit between the faster ones?
//
// A read is never interrupted. So the longest that can go between the urgent reads starts after
// them in one tick, and spills into the next only as far as leaves them room. There are five
// answers, since those who ask know different things, and risk different things by a no.
//
//     answer          is asked                 the read starts           it has to spare
//     shut_out_by     of a plan                after the urgent reads    the steady reads
//     fits_ever       once for a whole run     after the nonstop reads   the nonstop reads
//     fits_first_try  before a first try       in this packet            all of the urgent reads
//     fits_retry      before a retry           in this packet            those of them that are due
//     too_long        for a warning            after the frequent reads  the frequent reads
//
// src/urgency.stet says which reads those are, and src/load.stet judges a plan as a whole.
import ./debug_port { Link, Packet }
import ./memory { Word }
import ./rate { Rate, Tick, one_hertz, period_end }
import ./read as reads { Read }
import ./urgency { is_frequent, is_nonstop, is_steady, is_urgent }

type Urgent { rate: Rate, cost: Size }

// The words of each tick that a plan's urgent reads need.
pub type Reserve {
  link: Link,
  urgent: List<Urgent> = [],
  pub readonly words: Size = 0,    // the cost of the urgent reads
  nonstop_words: Size = 0,         // the cost of the nonstop ones
  steady_totals: List<Size> = [],  // the running total of the steady reads' costs
}

pub fn Reserve.new(planned: [Read], link: Link) -> Reserve {
  var reserve = Reserve { link }
  for read in planned {
    cost = reads.cost(read.words, link.setup)
    if is_urgent(read.rate) {
      reserve.urgent.push(Urgent { rate: read.rate, cost })
      reserve.words += cost
    }

    if is_nonstop(read.rate) { reserve.nonstop_words += cost }
    if is_steady(read.rate) {
      reserve.steady_totals.push((reserve.steady_totals.last() else 0) + cost)
    }
  }

  reserve
}

// Whether the nonstop reads leave no room to start another.
pub fn Reserve.is_full(self) -> Bool { @nonstop_words + @link.setup >= @link.allowance }

// The least room that a read has when it starts straight after the urgent ones.
fn Reserve.room(self) -> Size { max(@link.allowance - @words, @link.setup + 1) }

// Returns a read's cost, with the setup that it repeats if it's too long to follow the urgent ones.
pub fn Reserve.cost_of(self, read: Read) -> Size {
  if is_urgent(read.rate) { reads.cost(read.words, @link.setup) } else { @cost_after(read.words) }
}

// Returns the cost of these words, if they start straight after the urgent reads.
pub fn Reserve.cost_after(self, words: [Word]) -> Size {
  cut = reads.fitting(words, @room(), @link.setup)
  reads.cost(words[..cut], @link.setup) + reads.cost(words[cut..], @link.setup)
}

// Returns how many steady reads lose the next tick, if these words start after the urgent reads.
// The planner knows of no tick, so it takes one with all of those in it. It needs a count, to
// compare two reads that are both too long.
pub fn Reserve.shut_out_by(self, words: [Word]) -> Size {
  left = @link.allowance - reads.spill(words, @room(), @link.setup)
  @steady_totals.size - @steady_totals.partition_point(total => total <= left)
}

// Whether these words could ever fit in two ticks. A no rules out a read's retries for the whole
// run, so this takes the best case, in which every read that can skip those ticks does.
pub fn Reserve.fits_ever(self, words: [Word]) -> Bool {
  @words == 0 or reads.fits_in_two(words, @link.allowance - @nonstop_words, @link.setup)
}

// Whether a first try of this cost is sure to leave the urgent reads room, if it starts in this
// packet. A no only puts it off until a fresh tick, so this takes the worst case: the cut repeats a
// setup, and all of them are due next.
pub fn Reserve.fits_first_try(self, cost: Size, packet: Packet) -> Bool {
  excess = cost - packet.room()
  excess <= 0 or @absorbs(excess + @link.setup)
}

// Whether the urgent reads lose nothing if a retry of these words starts in this packet. A no may
// cost a sample, so this finds the real cut, and looks at which of them are really due.
pub fn Reserve.fits_retry(self, words: [Word], packet: Packet, tick: Tick) -> Bool {
  spill = reads.spill(words, packet.room(), @link.setup)
  if spill == 0 or @absorbs(spill) { return true }

  // Those that aren't due in the next tick can wait, so long as they all fit in the one after.
  due = @urgent.sum(read => if period_end(read.rate, tick + 1) == tick + 2 { read.cost } else { 0 })
  spill + due <= @link.allowance and @words <= @link.allowance
}

// Whether the urgent reads, if there are any, all fit in a tick that begins with this spill.
fn Reserve.absorbs(self, spill: Int) -> Bool { @words == 0 or spill + @words <= @link.allowance }

spec fn is_too_long(read: Read, planned: [Read], link: Link) -> Bool {
  faster = planned.filter(other => other.rate >= 500 * one_hertz)
  room = link.allowance - faster.sum(other => reads.price(other.words, link.setup))
  read.rate < 500 * one_hertz
    and not faster.is_empty()
    and not reads.has_cut(read.words, room, link.setup)
}

// Returns the names of the variables whose reads aren't frequent, and can't go between those that
// are, even if they're cut in two. A user can work this out from the table that `plan` prints, so
// it counts each frequent read in every tick. It's only advice, and changes no read.
pub fn too_long(planned: [Read], link: Link) -> List<Text> {
  // It names every variable whose read is too long, and no other, in the plan's order.
  claim result == planned
    .filter(read => is_too_long(read, planned, link))
    .flat_map(read => read.members.map(member => member.variable.name))

  frequent = planned.filter(read => is_frequent(read.rate))
  if frequent.is_empty() { return [] }
  room = link.allowance - frequent.sum(read => reads.cost(read.words, link.setup))
  long = planned.filter(
    read => not is_frequent(read.rate) and not reads.fits_in_two(read.words, room, link.setup)
  )
  prove room == link.allowance - frequent.sum(read => reads.price(read.words, link.setup))
  prove long == planned.filter(read => is_too_long(read, planned, link))
  long.flat_map(read => read.members.map(member => member.variable.name))
}
