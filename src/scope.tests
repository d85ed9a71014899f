// These tests watch the simulated controller itself, through its real port.
import ./controller { Controller }
import ./debug_port { DebugPort }
import ./lists { two_fast }
import ./probe { Probe }
import ./recording { record }

const link = Link { allowance: 12, setup: 2 }
const ticks = 400

// The first joint's angle, and the servo's update counter, are at these words.
const counter = 0x400
const angle = 0x401

// Every angle that the controller publishes, found by looking at a twin between all of its stores.
fn published_angles(seed: u64) -> Set<u64> {
  var twin = Controller.new(seed), angles = Set<u64>()
  for micros in 0..=ticks * 1000 by 10 {
    twin.run_until(micros)
    if twin.word(counter) % 2 == 0 {
      bits = (u64(twin.word(angle + 1)) << 32) | u64(twin.word(angle))
      angles.add(F64.from_bits(bits).ordered_bits())
    }
  }

  angles
}

fn readings_of(list: Str, seed: u64) -> List<Reading> {
  with DebugPort = Probe.new(link, seed) { record(watch_list.parse(list), link, ticks).readings }
}

test "only whole values are kept, where without the counter some would be torn" {
  seed = u64(each(1, 2, 3))
  published = published_angles(seed)
  checked = readings_of("a 0x1004 f64 1000 0x1000", seed).filter_map(reading => reading.level)
  expect ticks / 2 < checked.size < ticks
  expect checked.all(level => published.has(level))

  // This "counter" is a word that never changes.
  unchecked = readings_of("a 0x1004 f64 1000 0", seed).filter_map(reading => reading.level)
  expect unchecked.size == ticks and unchecked.any(level => not published.has(level))
}

test "the chart's gaps are just the samples that the tally missed" {
  variables =
    watch_list.parse("a 0x1004 f64 1000 0x1000\nb 0x2004 i16 1000\nc 0x3004 f64 1000 0x3000")
  var scope = Scope.new(variables, link, Axis { window: ticks, columns: ticks })
  with DebugPort = Probe.new(link, 1) { scope.run_until(ticks) }
  for channel in scope.channels {
    marks = channel.strip.columns(ticks)
    expect 0 < channel.tally.missed(ticks) < ticks
    expect marks.count(mark => mark.has_miss) == channel.tally.missed(ticks)
    expect marks.count(mark => mark.levels is not none) == channel.tally.kept
  }
}

// How many samples each variable in a watch list misses in two seconds.
fn missed(list: Str, seed: u64 = 1) -> List<Size> {
  var scope = Scope.new(watch_list.parse(list), link, Axis { window: 1, columns: 1 })
  with DebugPort = Probe.new(link, seed) { scope.run_until(2000) }
  scope.channels.map(channel => channel.tally.missed(scope.now()))
}

// The first values of the block that has its counter at `block`.
fn doubles(block: Int, count: Size, hertz: Int) -> Text {
  List.filled_by(count, index => "v {block + 4 + 8 * index} f64 {hertz} {block}\n").join("")
}

test "slow wide values beside two fast variables miss nothing on a half-idle port" {
  slow = each(
    doubles(0x1000, 3, 10) + "uptime 0x4004 u64 10 0x4000",
    doubles(0x1000, 6, 10),
    doubles(0x3000, 3, 10),
  )
  expect missed(two_fast + slow, u64(each(1..6))).sum() == 0
}

test "a value that can't be read again doesn't hold up one that can" {
  // Beside seven words of fast reads, there's no room for the elbow.
  list = two_fast + "next 0x1038 f32 1000\nelbow 0x1014 f64 10 0x1000\nuptime 0x4004 u64 50 0x4000"
  expect missed(list)[4] == 0
}

test "a discarded value doesn't wait for slower ones until its period is over" {
  expect missed(two_fast + "uptime 0x4004 u64 100 0x4000\n" + doubles(0x1000, 6, 10)).sum() == 0
}

test "a retry that has time to wait doesn't cost another value a sample" {
  list = """
    fast      0x9240  u32  1000
    shoulder  0x100c  f64  125   0x1000
    y         0x300c  f64  100   0x3000
    z         0x3014  f64  100   0x3000
    uptime    0x4004  u64  100   0x4000
    a         0x8028  u32  100
    b         0x8034  u32  100
    speed     0x1048  f32  10
    first     0x2004  i16  10
    last      0x200c  i16  10
    """
  expect missed(list).sum() == 0
}

test "a value is read again if it only just fits between the fast ones" {
  list = two_fast + "next 0x103c f32 1000\nlow 0x1004 u32 10 0x1000"
  expect missed(list).sum() == 0
}

test "a value is read again in a tick that an urgent one can skip" {
  expect missed(two_fast + "parts 0x400c u32 600\nbase 0x1004 f64 10 0x1000")[3] == 0
}

test "a value that's not finite counts as kept, and stays off the scale" {
  variable = watch_list.parse("a 0 f32 1000")[0]
  var channel = copy Scope.new([variable], link, Axis { window: 1, columns: 1 }).channels[0]
  channel.record(Reading { index: 0, tick: 0, level: variable.kind.level(0x7fc0_0000) })
  expect channel.tally.kept == 1 and channel.strip.columns(1) == [Mark { has_non_finite: true }]
}
