// What the urgent reads need of every tick, and how the others fit into the rest.
//
// A read is never interrupted. So the longest that can go between the urgent reads starts after
// them in one tick, and spills into the next only as far as leaves them room.
import ./debug_port { Link, Packet }
import ./memory { Word }
import ./rate { Rate, Tick, period_end }
import ./read as reads { Read }
import ./urgency { is_nonstop, is_steady, is_urgent }

type Urgent { rate: Rate, cost: Size }

pub type Reserve {
  link: Link,
  urgent: List<Urgent> = [],
  pub readonly words: Size = 0,    // the cost of the urgent reads
  nonstop_words: Size = 0,         // the cost of the nonstop ones
  steady_totals: List<Size> = [],  // the running total of the steady reads' costs
}

pub fn Reserve.new(planned: [Read], link: Link) -> Reserve {
  var reserve = Reserve { link }
  for read in planned {
    cost = reads.cost(read.words, link.setup)
    if is_urgent(read.rate) {
      reserve.urgent.push(Urgent { rate: read.rate, cost })
      reserve.words += cost
    }

    if is_nonstop(read.rate) { reserve.nonstop_words += cost }
    if is_steady(read.rate) {
      reserve.steady_totals.push((reserve.steady_totals.last() else 0) + cost)
    }
  }

  reserve
}

// Whether the nonstop reads leave no room to start another.
pub fn Reserve.is_full(self) -> Bool { @nonstop_words + @link.setup >= @link.allowance }

// The least room that a read has when it starts straight after the urgent ones.
fn Reserve.room(self) -> Size { max(@link.allowance - @words, @link.setup + 1) }

// Returns how many steady reads lose the next tick, if these words start after the urgent reads.
pub fn Reserve.shut_out_by(self, words: [Word]) -> Size {
  left = @link.allowance - reads.spill(words, @room(), @link.setup)
  @steady_totals.size - @steady_totals.partition_point(total => total <= left)
}

// Whether the urgent reads lose nothing if these words are added to this tick's packet.
pub fn Reserve.admits(self, words: [Word], packet: Packet, tick: Tick) -> Bool {
  spill = reads.spill(words, packet.room(), @link.setup)
  if spill == 0 or @words == 0 or spill + @words <= @link.allowance { return true }

  // Those that aren't due in the next tick can wait, so long as they all fit in the one after.
  due = @urgent.sum(read => if period_end(read.rate, tick + 1) == tick + 2 { read.cost } else { 0 })
  spill + due <= @link.allowance and @words <= @link.allowance
}

// Whether these words fit at all between the nonstop reads.
pub fn Reserve.ever_admits(self, words: [Word]) -> Bool {
  room = @link.allowance - @nonstop_words
  @words == 0 or reads.spill(words, room, @link.setup) <= room
}

// Returns a read's cost, with the setup that it repeats if it's too long to follow the urgent ones.
pub fn Reserve.cost_of(self, read: Read) -> Size {
  if is_urgent(read.rate) { reads.cost(read.words, @link.setup) } else { @cost_after(read.words) }
}

// Returns the cost of these words, if they start straight after the urgent reads.
pub fn Reserve.cost_after(self, words: [Word]) -> Size {
  cut = reads.fitting(words, @room(), @link.setup)
  reads.cost(words[..cut], @link.setup) + reads.cost(words[cut..], @link.setup)
}
