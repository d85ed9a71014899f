import ./plan
import ./watch_list

type Bench { planned: List<Read>, schedule: Schedule, packet: Packet, tick: Tick = 0 }

fn Bench.new(list: Str, allowance: debug_port.Allowance) -> Bench {
  link = Link { allowance, setup: 2 }
  planned = plan.plan(watch_list.parse(list), link)
  Bench { schedule: Schedule.new(planned, link), planned, packet: Packet.new(link) }
}

// Shows the next ticks, each as its bursts, and each burst as its first word and its count.
fn Bench.run(edit self, ticks: Size) -> Text {
  var shown = List<Text>(), started = Deque<Size>()
  for _ in 0..ticks {
    @packet.clear()
    _ = @schedule.fill(@tick, @planned, edit @packet, edit started)
    shown.push(@packet.bursts.map(burst => "{burst.first}+{burst.count}").join(" "))
    @tick += 1
  }

  shown.join("|")
}

test "each read is made once in a period, earliest deadline first" {
  var bench = Bench.new("a 40 u32 250\nb 80 u32 500", 5)
  expect bench.run(8) == "20+1|10+1|20+1||20+1|10+1|20+1|"
}

test "a read that's longer than a tick goes on in the next" {
  var bench = Bench.new("a 4 f64 100 0", 4)
  expect bench.run(4) == "0+2|2+1|0+1|"
}

test "a read waits for a fresh tick if it would crowd out an urgent one" {
  list = """
    urgent 400 u32 1000
    p 800 u32 20
    q 900 u32 20
    x 4 f64 10 0
    y 12 f64 10 0
    z 20 f64 10 0
    """
  var bench = Bench.new(list, 12)
  expect bench.run(4) == "100+1 200+1 225+1|100+1 0+7|0+1 100+1|100+1"
}

test "while a read waits for a fresh tick, a retry can have the rest of this one" {
  var bench = Bench.new("u 400 u32 1000\na 40 u32 100\np 800 u32 50\nq 900 u32 50\nx 4 f64 10 0", 9)
  expect bench.run(1) == "100+1 10+1 200+1"
  bench.schedule.note_discarded(1, 10)
  expect bench.run(3) == "100+1 225+1 10+1|100+1 0+3|0+1 100+1"
}

test "a retry waits for the reads that haven't had a turn" {
  var bench = Bench.new("a 40 u32 100\nb 80 u32 50", 3)
  expect bench.run(1) == "10+1"
  bench.schedule.note_discarded(0, 10)
  bench.schedule.note_discarded(0, 10)
  expect bench.run(4) == "20+1|10+1||"
}

test "a retry goes ahead of slower reads once half of its period has gone" {
  slow = List.filled_by(8, at => "s {400 + 40 * at} u32 10\n").join("")
  var bench = Bench.new("a 40 u32 100\n" + slow, 3)
  expect bench.run(1) == "10+1"
  bench.schedule.note_discarded(0, 10)
  expect bench.run(6) == "100+1|110+1|120+1|130+1|10+1|140+1"
}

test "a retry that could never fit isn't queued" {
  var bench = Bench.new("u 400 u32 1000\nv 800 u32 1000\nlong 80 f64 20 0\nshort 4 f64 10 0", 11)
  _ = bench.run(10)
  bench.schedule.note_discarded(2, 50)
  bench.schedule.note_discarded(3, 100)
  expect bench.run(3) == "100+1 200+1 0+3|0+1 100+1 200+1|100+1 200+1"
  expect bench.schedule.retries.is_empty()
}

test "a retry that's waiting for a free tick is passed over" {
  var bench = Bench.new("u 400 u32 1000\nv 800 u32 990\nlong 80 f64 20 0\nshort 4 f64 10 0", 11)
  _ = bench.run(10)
  bench.schedule.note_discarded(2, 50)
  bench.schedule.note_discarded(3, 100)
  expect bench.run(2) == "100+1 200+1 0+3|0+1 100+1 200+1"
  expect bench.schedule.retries == [2]
}

test "once a lone read begins late, each try waits for a fresh tick, and has padding before it" {
  var bench = Bench.new("a 44 u32 10 40", 6)
  expect bench.run(1) == "10+2"
  bench.schedule.note_discarded(0, 100)
  expect bench.run(2) == "10+1 10+1|11+1 10+1"

  for _ in 1..64 { bench.schedule.note_discarded(0, 100) }
  expect bench.run(1) == "8+4"
  bench.schedule.note_discarded(0, 100)
  expect bench.run(3) == "10+1|8+4|10+1"
}

test "a retry that's too late or canceled isn't made" {
  var bench = Bench.new("a 40 u32 100\nb 80 u32 50", 3)
  expect bench.run(1) == "10+1"
  bench.schedule.note_discarded(0, 1)
  expect bench.run(2) == "20+1|"

  bench.schedule.note_discarded(0, 10)
  bench.schedule.note_kept(0)
  expect bench.run(2) == "|"
}
