// Tries a plan on a controller that never updates, to see what the schedule alone would lose.
import ./debug_port { Burst, DebugPort, Link }
import ./rate { Tick, period_at }
import ./read { Read }
import ./sampler { Reading, Sampler }
import ./tally { Tally }
import ./urgency { is_nonstop }
import ./watch_list { Variable }

// Its memory is all zeros, so every counter is even and stays the same.
type Still {}

Still is DebugPort {
  fn transfer(self, bursts: [Burst], edit words: List<u32>) {
    for burst in bursts { words.grow_by(burst.count, 0) }
  }
}

// Samples that were missed, in all and by the nonstop variables.
pub data Misses { total: Int, nonstop: Int }

// Returns what a run of this length would miss, even with no value discarded.
pub fn misses(planned: [Read], variables: [Variable], link: Link, length: Tick) -> Misses {
  proved require every read in planned { read.is_for(variables) }

  var sampler = Sampler.new(planned, variables, link), readings = List<Reading>()
  var tallies = variables.map(variable => Tally.new(variable.rate))
  with DebugPort = Still {} {
    for _ in 0..length {
      readings.clear()
      sampler.tick(edit readings)
      for reading in readings {
        level = reading.level else panic("a counter that stands at 0 discards nothing")
        edit tally = tallies[reading.index]
        tally.keep(period_at(tally.rate, reading.tick), level)
      }
    }
  }

  Misses {
    total: tallies.sum(tally => tally.missed(length)),
    nonstop: tallies.sum(tally => if is_nonstop(tally.rate) { tally.missed(length) } else { 0 }),
  }
}
