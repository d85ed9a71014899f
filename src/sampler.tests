import random
import ./crowds { SmallAllowance, SmallSetup, Wishes }
import ./debug_port { Burst }
import ./load
import ./plan
import ./read as reads
import ./recording { Recording, period_of, record }

// A controller whose memory at any step can be worked out. Every `cycle` steps, it makes each
// counter odd, changes the other words one in each step, and makes the counters even again. It
// takes up to `stride` steps between two words that are read.
type Clockwork {
  link: Link,
  counters: List<Int>,
  stride: Size,
  rng: random.Rng,
  step: Size = 30,
  steps_at_ticks: List<Int> = [30],
  idle_in_ticks: List<Int> = [],
}

const cycle = 60

fn count_at(step: Int) -> Int {
  2 * (step / cycle) + Int(step % cycle >= 1) + Int(step % cycle >= 25)
}

fn Clockwork.word_at(self, step: Int, word: Int) -> u32 {
  if @counters.has(word) { return u32(count_at(step)) }
  version = step / cycle + Int(step % cycle >= 2 + word % 20)
  u32.wrap((version * 101 + word) *% 0x9e37_79b1)
}

fn Clockwork.level_at(self, step: Int, variable: Variable) -> Level {
  var bits: u64 = 0
  for byte in reverse variable.address..variable.address + variable.kind.bytes {
    bits = (bits << 8) | u64(@word_at(step, byte / 4).le_bytes()[byte % 4])
  }

  variable.kind.level(bits)
}

Clockwork is DebugPort {
  fn transfer(edit self, bursts: [Burst], edit words: List<u32>) {
    idle = @link.allowance - bursts.sum(burst => @link.setup + burst.count)
    if idle < 0 { panic("too many words") }
    @idle_in_ticks.push(idle)
    for burst in bursts {
      for offset in 0..burst.count {
        @step += @rng.below(@stride + 1)
        words.push(@word_at(@step, burst.first + offset))
      }
    }

    @step += @rng.below(@stride + 1)
    @steps_at_ticks.push(@step)
  }
}

fn run(
  variables: [Variable],
  link: Link,
  ticks: Size,
  stride: Size,
  seed: u64 = 1,
) -> (Clockwork, Recording) {
  counters = variables.filter_map(variable => variable.counter.map(word => Int(word)))
  var clockwork = Clockwork { link, counters, stride, rng: random.new(seed) }
  recorded = with DebugPort = edit clockwork { record(variables, link, ticks) }
  (clockwork, recorded)
}

// How many values each variable in a watch list gets in a second, with no updates.
fn kept_in_a_second(list: Str, allowance: debug_port.Allowance) -> List<Int> {
  variables = watch_list.parse(list) catch _ { panic("the list doesn't parse") }
  (_, recorded) = run(variables, Link { allowance, setup: 2 }, 1000, 0)
  List.filled_by(variables.size, index => recorded.periods_kept(index).size)
}

type Stride = Int where 0 <= it <= 12

test "every value was whole and in memory in its tick, and no period gets two" (
  wishes: Wishes,
  payload: SmallAllowance,
  setup: SmallSetup,
  stride: Stride,
  seed: u64,
) {
  variables = crowds.variables_for(wishes)
  (clockwork, recorded) = run(variables, crowds.link_for(payload, setup), 120, stride, seed)
  for reading in recorded.readings {
    variable = variables[reading.index]
    if reading.level is none {
      expect variable.counter is not none and stride > 0
      continue
    }

    expect any step in clockwork.steps_at_ticks[reading.tick]
        ..clockwork.steps_at_ticks[reading.tick + 1] + 1 {
      clockwork.level_at(step, variable) == reading.level
        and (variable.counter is none or count_at(step) % 2 == 0)
    }
  }

  for index in 0..variables.size {
    periods = recorded.periods_kept(index)
    expect every at in 1..periods.size { periods[at - 1] < periods[at] }
  }
}

// The narrowest link that passes the usual test for scheduling by deadlines without preemption: the
// reads' shares of a tick, with room for the longest read in the shortest period.
fn link_with_room(variables: [Variable], setup: SmallSetup) -> Link {
  for payload in 1..1000 - setup {
    link = Link { allowance: payload + setup, setup }
    planned = plan.plan(variables, link)
    costs = planned.map(read => F64(reads.cost(read.words, setup)))
    periods = planned.map(read => F64(1_000_000 / read.rate))
    var needed = (costs.max_by(cost => cost) else 0.0) / (periods.min_by(period => period) else 1.0)
    for at, cost in costs { needed += cost / periods[at] }
    if needed <= F64(payload) { return link }
  }

  panic("a dozen variables fit in the widest link")
}

test "no sample is missed if the port has room and nothing is discarded" (
  wishes: Wishes,
  setup: SmallSetup,
) {
  variables = crowds.variables_for(wishes)
  (_, recorded) = run(variables, link_with_room(variables, setup), 300, 0)
  for index, variable in variables {
    ended = period_of(variable, 300)
    expect recorded.periods_kept(index).first_items(ended)
      == List.filled_by(ended, period => period)
  }
}

fn each_alone(variables: [Variable], link: Link) -> List<Read> {
  variables.flat_map(variable => plan.plan([variable], link))
}

pub fn fit_separately(variables: [Variable], link: Link) -> Bool {
  fit_together(each_alone(variables, link), link)
}

// Whether these reads all fit. Those above 500 Hz have their words in every tick, and each of the
// others goes in what's left of two ticks, where a cut may cost a setup.
fn fit_together(planned: [Read], link: Link) -> Bool {
  var spare: Int = link.allowance, load = 0
  for read in planned {
    load += read.rate * reads.cost(read.words, link.setup)
    if read.rate > 500_000 { spare -= reads.cost(read.words, link.setup) }
  }

  for read in planned.filter(read => read.rate <= 500_000) {
    halves = List.filled_by(read.words.size, cut => {
      max(reads.cost(read.words[..cut], link.setup), reads.cost(read.words[cut..], link.setup))
    })

    if halves.all(longer => longer > spare) { return false }
    if halves[0] > spare { load += read.rate * link.setup }
  }

  spare >= 0 and load <= link.allowance * 1_000_000
}

type Extra = Int where 0 <= it <= 3

// A link that's only `extra` words wider than the variables need if each is read alone.
fn tight_link(variables: [Variable], setup: SmallSetup, extra: Extra) -> Link {
  for allowance in setup + 1..1000 - extra {
    if fit_separately(variables, Link { allowance, setup }) {
      return Link { allowance: allowance + extra, setup }
    }
  }

  panic("these few variables fit in the widest link")
}

test "a 1000 Hz variable is read in every tick, if separate reads would leave room for it" (
  fast: crowds.Wish,
  wishes: Wishes,
  setup: SmallSetup,
  extra: Extra,
  stride: Stride,
) {
  variables = crowds.variables_for([crowds.Wish { ..fast, pace: :hz_1000 }] + wishes)
  (_, recorded) = run(variables, tight_link(variables, setup, extra), 120, stride)
  for index, variable in variables {
    if variable.rate < 1_000_000 { continue }
    ticks = recorded.readings_of(index).map(reading => Int(reading.tick))
    expect ticks == List.filled_by(120, tick => tick)
  }
}

// Variables of one word that are near enough to share a read. A fast cluster is at 1000 Hz, but may
// end with a slower one.
type Cluster { gaps: Gaps, has_slower_end: Bool }
type Gaps = List<SmallSetup> where it.size <= 2
type Clusters = List<Cluster> where 1 <= it.size <= 2

fn Cluster.variables(self, first: Size, is_fast: Bool, slow_hertz: Int) -> List<Variable> {
  List.filled_by(@gaps.size + 1 + Int(is_fast and @has_slower_end), at => {
    word = first + at + @gaps.first_items(at).sum(gap => Int(gap))
    hertz = if is_fast and at <= @gaps.size { 1000 } else { slow_hertz }
    Variable { name: "v", address: 4 * word, kind: :u32, rate: 1000 * hertz, counter: none }
  })
}

// The narrowest link that has room for the plan's 1000 Hz reads, and each other variable alone.
fn link_for_slower_apart(variables: [Variable], setup: SmallSetup) -> Link {
  for allowance in setup + 1..1000 {
    link = Link { allowance, setup }
    planned = plan.plan(variables, link)
    slower = planned.filter(read => read.rate < 1_000_000).flat_map(read => read.members)
    apart = each_alone(slower.map(member => member.variable), link)
    if fit_together(planned.filter(read => read.rate == 1_000_000) + apart, link) { return link }
  }

  panic("these few variables fit in the widest link")
}

test "a 1000 Hz variable is read in every tick, if reading the slower ones apart leaves it room" (
  fast: Clusters,
  slow: Clusters,
) {
  for setup in 1..=3 {
    for hertz in 250..=550 by 50 {
      var variables = List<Variable>()
      for at, cluster in fast + slow {
        variables.append(cluster.variables(100 * at, at < fast.size, hertz))
      }

      (_, recorded) = run(variables, link_for_slower_apart(variables, setup), 60, 0)
      for index, variable in variables {
        if variable.rate < 1_000_000 { continue }
        expect recorded.periods_kept(index).size == 60
      }
    }
  }
}

// A link that isn't crowded, and that's only `extra` words wider than another such.
fn uncrowded_link(variables: [Variable], setup: SmallSetup, extra: Extra) -> Link {
  for allowance in setup + 1..1000 - extra {
    links = [0, extra].map(more => Link { allowance: allowance + more, setup })
    if not links.any(link => load.is_crowded(plan.plan(variables, link), link)) { return links[1] }
  }

  panic("a dozen variables fit in the widest link")
}

test "no period goes by unread if one of its ticks had the idle words for its read" (
  wishes: Wishes,
  setup: SmallSetup,
  extra: Extra,
  stride: Stride,
) {
  variables = crowds.variables_for(wishes)
  link = uncrowded_link(variables, setup, extra)

  // The run is long enough for any period that begins in its first 200 ticks to end.
  (clockwork, recorded) = run(variables, link, 320, stride)
  for read in plan.plan(variables, link) {
    cost = reads.cost(read.words, setup)
    for member in read.members {
      own = recorded.readings_of(member.index)
      tried = Set.of(own.map(reading => period_of(member.variable, reading.tick)))
      for tick, idle in clockwork.idle_in_ticks[..200] {
        expect tried.has(period_of(member.variable, tick)) or idle < cost
      }
    }
  }
}

test "no variable starves, however slow the port" (
  wishes: Wishes,
  payload: SmallAllowance,
  setup: SmallSetup,
) {
  variables = crowds.variables_for(wishes)
  (_, recorded) = run(variables, crowds.link_for(payload, setup), 600, 0)
  late = recorded.readings.filter(reading => reading.tick >= 300)
  expect every index in 0..variables.size { late.any(reading => reading.index == index) }
}

test "a port that's exactly full misses nothing" {
  expect kept_in_a_second("a 0 u32 1000\nb 40 u32 500\nc 80 u32 500", 6) == [1000, 500, 500]
}

test "a read that ends in its next period is made again for that one" {
  expect kept_in_a_second("a 4 u64 750 0\nb 404 f64 100 400", 12) == [750, 100]
}

test "a short read isn't held up by a long one that's waiting for a fresh tick" {
  list = "a 12 f64 800 0\nb 200 i16 100\nc 420 f64 100 400\nd 800 u8 10"
  expect kept_in_a_second(list, 12) == [800, 100, 100, 10]
}

test "1000 Hz variables that overload a port lose equal shares, and leave much slower ones theirs" {
  list = "a 0 u32 1000\nb 40 u32 1000\nc 80 u32 1000\nd 120 u32 50\ne 160 u32 2"
  expect kept_in_a_second(list, 3) == [316, 316, 316, 50, 2]
}
