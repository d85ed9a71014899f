// These tests are about reading a discarded value again. They see only what the port carries and
// the readings that come of it.
import random
import ./crowds { SmallSetup }
import ./debug_port { Burst, DebugPort, Link }
import ./plan
import ./rate { Rate }
import ./read as reads { Read }
import ./sampler { Reading, Sampler }
import ./watch_list { Variable }

// The fast variables are the only ones from this word on.
const fast_words = 2000

// What a tick left of the port's allowance, and whether only the fast variables used it.
type Leftover { idle: Int, is_quiet: Bool }

// A controller whose counters are odd just when the test says.
type Restless { link: Link, odd: List<Int> = [], ticks: List<Leftover> = [] }

Restless is DebugPort {
  fn transfer(edit self, bursts: [Burst], edit words: List<u32>) {
    for burst in bursts {
      for word in burst.first..burst.first + burst.count { words.push(u32(Int(@odd.has(word)))) }
    }

    idle = @link.allowance - bursts.sum(burst => @link.setup + burst.count)
    @ticks.push(Leftover { idle, is_quiet: bursts.all(burst => burst.first >= fast_words) })
  }
}

table Pace | rate: Rate {
  hz_250   | 250_000
  hz_200   | 200_000
  hz_170   | 170_000
  hz_125   | 125_000
  hz_100   | 100_000
  hz_50    | 50_000
  hz_20    | 20_000
}

table FastPace | rate: Rate {
  hz_1000      | 1_000_000
  hz_900       | 900_000
  hz_600       | 600_000
}

// Values that lie side by side and share a counter, so they're merged if there's room.
type Block { paces: Paces, is_far: Bool, is_wide: Bool }
type Paces = List<Pace> where 1 <= it.size <= 4
type Blocks = List<Block> where 1 <= it.size <= 4
type FastPaces = List<FastPace> where it.size <= 3
type Spare = Int where 1 <= it <= 24
type Percent = Int where 10 <= it <= 90

fn counter_of(block: Size) -> Int { 100 * block }

fn variables_for(blocks: [Block], fast: [FastPace]) -> List<Variable> {
  var variables = List<Variable>()
  for at, block in blocks {
    counter = counter_of(at)
    for place, pace in block.paces {
      address = 4 * (counter + if block.is_far { 10 } else { 1 }) + 8 * place
      variables.push(Variable {
        name: "v",
        address,
        kind: if block.is_wide { :u64 } else { :u32 },
        rate: pace.rate,
        counter,
      })
    }
  }

  for at, pace in fast {
    variables.push(Variable {
      name: "f",
      address: 4 * (fast_words + 20 * at),
      kind: :u32,
      rate: pace.rate,
      counter: none,
    })
  }

  variables
}

fn period_of(variable: Variable, tick: Int) -> Int { tick * variable.rate / 1_000_000 }

// Whether a read could have started in a tick that had `idle` words left, and ended in that one or
// in the `next` idle words of the one after.
fn fits(read: Read, idle: Int, next: Int, setup: Size) -> Bool {
  any cut in 1..=read.words.size {
    reads.cost(read.words[..cut], setup) <= idle and reads.cost(read.words[cut..], setup) <= next
  }
}

const ticks = 200

// A reading, and the tick that it came out in.
type Outcome { reading: Reading, came_out: Int }

// Runs the sampler for longer than `ticks`, so that any read that began in them has ended. In each
// tick, each counter is odd by this chance.
fn run(
  variables: [Variable],
  link: Link,
  odds: Percent,
  seed: u64,
) -> (List<Outcome>, List<Leftover>) {
  counters =
    Set.of(variables.filter_map(variable => variable.counter.map(word => Int(word)))).keys()
  var port = Restless { link }, sampler = Sampler.new(variables, link), rng = random.new(seed)
  var outcomes = List<Outcome>()
  for came_out in 0..ticks + 10 {
    port.odd = counters.filter(_ => rng.below(100) < odds)
    var readings = List<Reading>()
    with DebugPort = edit port { sampler.tick(edit readings) }
    for reading in readings { outcomes.push(Outcome { reading, came_out }) }
  }

  (outcomes, port.ticks)
}

// `spare` is the longest burst that fits beside the fast variables.
fn expect_no_room_was_wasted(
  blocks: [Block],
  fast: [FastPace],
  setup: SmallSetup,
  spare: Spare,
  odds: Percent,
  seed: u64,
) {
  variables = variables_for(blocks, fast)
  link = Link { allowance: fast.size * (setup + 1) + setup + spare, setup }
  (outcomes, leftovers) = run(variables, link, odds, seed)
  var last_in_period = Map<(Int, Int), Outcome>()
  for outcome in outcomes {
    index = outcome.reading.index
    last_in_period[(index, period_of(variables[index], outcome.reading.tick))] = outcome
  }

  planned = plan.plan(variables, link)
  for (index, period), last in last_in_period {
    if last.reading.level is not none { continue }
    read = planned.first_where(each => each.members.any(member => member.index == index))
      else panic("every variable is in a read")
    end = min(((period + 1) * 1_000_000).ceil_div(variables[index].rate), ticks)
    for tick in last.came_out + 1..end {
      next = if tick + 1 < end and leftovers[tick + 1].is_quiet { setup + spare } else { 0 }
      expect not fits(read, leftovers[tick].idle, next, setup)
    }
  }
}

test "a discarded value is given up on only if the port had no room left to read it again" (
  blocks: Blocks,
  fast: FastPaces,
  setup: SmallSetup,
  spare: Spare,
  odds: Percent,
  seed: u64,
) {
  expect_no_room_was_wasted(blocks, fast, setup, spare, odds, seed)
}

test "room isn't wasted in a tick that a long read has to let go by" {
  blocks = [
    Block { paces: [:hz_125], is_far: false, is_wide: true },
    Block { paces: [:hz_250, :hz_250], is_far: true, is_wide: true },
    Block { paces: [:hz_50, :hz_200], is_far: true, is_wide: true },
  ]
  expect_no_room_was_wasted(blocks, [:hz_600, :hz_600, :hz_1000], 2, 3, 10, 0)
}
