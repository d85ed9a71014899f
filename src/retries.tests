// These tests are about reading a discarded value again. They see only what the port carries and
// the readings that come of it.
import random
import ./crowds { SmallSetup }
import ./debug_port { Burst, DebugPort, Link }
import ./plan
import ./rate { Rate }
import ./read as reads { Read }
import ./recording { Recording, period_of, record }
import ./sampler { fit_separately }
import ./watch_list { Variable }

// The fast variables are the only ones from this word on.
const fast_words = 2000

// The ticks that are judged, and a run in which any read that began in them has ended.
const ticks = 200
const longer_run = ticks + 10

// What a tick left of the port's allowance, and whether only the fast variables used it.
type Leftover { idle: Int, is_quiet: Bool }

// A controller whose counters are odd just when the test says.
type Restless {
  link: Link,
  odd: List<Int> = [],             // the counters that are odd now
  unlucky: List<Variable> = [],    // their counters are odd at the first look in each period
  looks: Set<(Int, Int)> = Set(),  // each of those counters, and a period that has had that look
  ticks: List<Leftover> = [],
}

fn Restless.look_at(edit self, word: Int) -> u32 {
  var is_odd = @odd.has(word)
  if @unlucky.first_where(variable => variable.counter == word) is some(variable) {
    look = (word, period_of(variable, @ticks.size))
    if not @looks.has(look) { is_odd = true }
    @looks.add(look)
  }

  u32(Int(is_odd))
}

Restless is DebugPort {
  fn transfer(edit self, bursts: [Burst], edit words: List<u32>) {
    for burst in bursts {
      for word in burst.first..burst.first + burst.count { words.push(@look_at(word)) }
    }

    idle = @link.allowance - bursts.sum(burst => @link.setup + burst.count)
    @ticks.push(Leftover { idle, is_quiet: bursts.all(burst => burst.first >= fast_words) })
  }
}

table SlowPace | rate: Rate {
  hz_250       | 250_000
  hz_200       | 200_000
  hz_170       | 170_000
  hz_125       | 125_000
  hz_100       | 100_000
  hz_50        | 50_000
  hz_20        | 20_000
  hz_5         | 5_000
}

table FastPace | rate: Rate {
  hz_1000      | 1_000_000
  hz_900       | 900_000
  hz_600       | 600_000
}

// Values that lie side by side and share a counter, so they're merged if there's room.
type Block { paces: SlowPaces, is_far: Bool, is_wide: Bool }
type SlowPaces = List<SlowPace> where 1 <= it.size <= 4
type Blocks = List<Block> where 1 <= it.size <= 4
type FastPaces = List<FastPace> where it.size <= 3
type Spare = Int where 1 <= it <= 24
type Percent = Int where 10 <= it <= 90

fn counter_of(block: Size) -> Int { 100 * block }

fn variables_of(blocks: [Block], fast: [FastPace]) -> List<Variable> {
  var variables = List<Variable>()
  for at, block in blocks {
    counter = counter_of(at)
    for place, pace in block.paces {
      address = 4 * (counter + if block.is_far { 10 } else { 1 }) + 8 * place
      variables.push(Variable {
        name: "v",
        address,
        kind: if block.is_wide { :u64 } else { :u32 },
        rate: pace.rate,
        counter,
      })
    }
  }

  for at, pace in fast {
    variables.push(Variable {
      name: "f",
      address: 4 * (fast_words + 20 * at),
      kind: :u32,
      rate: pace.rate,
      counter: none,
    })
  }

  variables
}

// Whether a read could have started in a tick that had `idle` words left, and ended in that one or
// in the `next` idle words of the one after.
fn fits(read: Read, idle: Int, next: Int, setup: Size) -> Bool {
  any cut in 1..=read.words.size {
    reads.cost(read.words[..cut], setup) <= idle and reads.cost(read.words[cut..], setup) <= next
  }
}

// In each tick, each counter is odd by this chance.
fn run(
  variables: [Variable],
  link: Link,
  length: Size,
  odds: Percent,
  seed: u64,
) -> (Recording, List<Leftover>) {
  counters =
    Set.of(variables.filter_map(variable => variable.counter.map(word => Int(word)))).keys()
  var port = Restless { link }, recorded = Recording.new(variables, link), rng = random.new(seed)
  for _ in 0..length {
    port.odd = counters.filter(_ => rng.below(100) < odds)
    with DebugPort = edit port { recorded.tick() }
  }

  (recorded, port.ticks)
}

test "retries make up for discarded values" {
  (recorded, _) =
    run(watch_list.parse("a 4 f64 20 0"), Link { allowance: 12, setup: 2 }, 1000, 60, 1)
  expect recorded.readings.count(reading => reading.level is none) > 10
  expect recorded.periods_kept(0).size == 20
}

// `spare` is the longest burst that fits beside the fast variables.
fn expect_no_room_was_wasted(
  blocks: [Block],
  fast: [FastPace],
  setup: SmallSetup,
  spare: Spare,
  odds: Percent,
  seed: u64,
) {
  variables = variables_of(blocks, fast)
  link = Link { allowance: fast.size * (setup + 1) + setup + spare, setup }
  (recorded, leftovers) = run(variables, link, longer_run, odds, seed)
  var last_in_period = Map<(Int, Int), Size>()
  for at, reading in recorded.readings {
    last_in_period[(reading.index, period_of(variables[reading.index], reading.tick))] = at
  }

  planned = plan.plan(variables, link)
  for (index, period), last in last_in_period {
    if recorded.readings[last].level is not none { continue }
    read = planned.first_where(each => each.members.any(member => member.index == index))
      else panic("every variable is in a read")
    end = min(((period + 1) * 1_000_000).ceil_div(variables[index].rate), ticks)
    for tick in recorded.arrivals[last] + 1..end {
      next = if tick + 1 < end and leftovers[tick + 1].is_quiet { setup + spare } else { 0 }
      expect not fits(read, leftovers[tick].idle, next, setup)
    }
  }
}

test "a discarded value is given up on only if the port had no room left to read it again" (
  blocks: Blocks,
  fast: FastPaces,
  setup: SmallSetup,
  spare: Spare,
  odds: Percent,
  seed: u64,
) {
  expect_no_room_was_wasted(blocks, fast, setup, spare, odds, seed)
}

test "room isn't wasted in a tick that a long read has to let go by" {
  blocks = [
    Block { paces: [:hz_125], is_far: false, is_wide: true },
    Block { paces: [:hz_250, :hz_250], is_far: true, is_wide: true },
    Block { paces: [:hz_50, :hz_200], is_far: true, is_wide: true },
  ]
  expect_no_room_was_wasted(blocks, [:hz_600, :hz_600, :hz_1000], 2, 3, 10, 0)
}

test "on a port with room for everything, a value is read again in each tick until it's kept" (
  blocks: Blocks,
  fast: FastPaces,
  setup: SmallSetup,
  odds: Percent,
  seed: u64,
) {
  variables = variables_of(blocks, fast)
  (recorded, _) = run(variables, Link { allowance: 500, setup }, longer_run, odds, seed)
  for index, variable in variables {
    own = recorded.readings_of(index)
    periods = own.chunks_by(reading => period_of(variable, reading.tick)).list()
    for period in 0..period_of(variable, ticks) {
      tries = periods[period]
      last = tries[tries.size - 1]
      expect period_of(variable, last.tick) == period
      expect every at in 1..tries.size {
        tries[at - 1].level is none and tries[at].tick == tries[at - 1].tick + 1
      }

      expect last.level is not none or period_of(variable, last.tick + 1) > period
    }
  }
}

type Count = Int where 1 <= it <= 3
type SlowCount = Int where 0 <= it <= 12
type FastCount = Int where 0 <= it <= 3
type Extra = Int where 0 <= it <= 4

test "merged values that are discarded again and again don't wait for slower ones" (
  pace: SlowPace,
  count: Count,
  is_far: Bool,
  slow_count: SlowCount,
  fast_count: FastCount,
  setup: SmallSetup,
  extra: Extra,
) {
  quick = Block { paces: List.filled(count, pace), is_far, is_wide: true }
  slow = List.filled(slow_count, Block { paces: [:hz_5], is_far: true, is_wide: true })
  variables = variables_of([quick] + slow, List.filled(fast_count, FastPace.hz_1000))

  // The quick values fit in one tick beside the fast ones, with their counter on each side.
  link = Link { allowance: fast_count * (setup + 1) + 3 * setup + 2 + 2 * count + extra, setup }
  expect plan.plan(variables, link)
    .any(read => read.members.count(member => member.index < count) == count)

  // A retry may take two ticks, and has priority only in the second half of its period.
  discards = min(1_000_000 / pace.rate / 4, 3)
  var port = Restless { link }, recorded = Recording.new(variables, link)
  for tick in 0..ticks {
    period = period_of(variables[0], tick)
    tries = recorded.readings.count(
      reading => reading.index == 0 and period_of(variables[0], reading.tick) == period
    )

    // The slow values are discarded for half of their period. If that went on to its end, their
    // retries would be as pressing as any, and would rightly take their turns.
    port.odd = if tick < 100 { List.filled_by(slow_count, at => counter_of(at + 1)) } else { [] }
    if tries < discards { port.odd.push(counter_of(0)) }
    with DebugPort = edit port { recorded.tick() }
  }

  for index in 0..variables.size {
    ended = period_of(variables[index], ticks)
    expect recorded.periods_kept(index).first_items(ended)
      == List.filled_by(ended, period => period)
  }
}

// A checked value, which is either next to its counter or a separate burst away.
type Checked { is_wide: Bool, is_far: Bool }
type FewChecked = List<Checked> where it.size <= 12
type LittleSpare = Int where 1 <= it <= 8

fn Checked.variable(self, counter: Int, rate: Rate) -> Variable {
  address = 4 * (counter + if @is_far { 10 } else { 1 })
  Variable { name: "v", address, kind: if @is_wide { :u64 } else { :u32 }, rate, counter }
}

test "a discarded value that fits between the fast reads is read again in time" (
  quick: Checked,
  slow: FewChecked,
  fast_count: Count,
  setup: SmallSetup,
  spare: LittleSpare,
) {
  link = Link { allowance: fast_count * (setup + 1) + setup + spare, setup }
  fast = List.filled_by(fast_count, at => {
    Variable { name: "f", address: 8000 + 80 * at, kind: :u32, rate: 1_000_000, counter: none }
  })

  // Two tries at each of these take well under half of the ticks.
  var variables = [quick.variable(0, 50_000)] + fast
  for at, checked in slow { variables.push(checked.variable(100 + 100 * at, 5_000)) }

  recorded = with DebugPort = Restless { link, unlucky: variables } { record(variables, link, 400) }
  for index, variable in variables {
    if variable.counter is none or not fit_separately(fast + [variable], link) { continue }
    expect recorded.periods_kept(index)
      == List.filled_by(period_of(variable, 400), period => period)
  }
}

// How many values each variable gets in a second on this port.
fn kept_on(variables: [Variable], take port: Restless) -> List<Int> {
  link = port.link
  recorded = with DebugPort = take port { record(variables, link, 1000) }
  List.filled_by(variables.size, index => recorded.periods_kept(index).size)
}

test "a variable that's always discarded takes no samples from the others" {
  variables = watch_list.parse("hopeless 4 f64 100 0\nfast 400 u32 1000\nslow 800 u32 300")
  port = Restless { link: Link { allowance: 12, setup: 2 }, odd: [0] }
  expect kept_on(variables, port) == [0, 1000, 300]
}

test "a variable that's always discarded leaves the others room for their retries" {
  variables = watch_list.parse("fast 8000 u32 1000\nhopeless 4 f64 250 0\nslow 404 f64 10 400")
  port = Restless { link: Link { allowance: 9, setup: 2 }, odd: [0], unlucky: variables }
  expect kept_on(variables, port) == [1000, 0, 10]
}
