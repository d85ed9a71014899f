import ./crowds { SmallAllowance, SmallSetup }
import ./debug_port { Packet }
import ./symbols { Task }

const link = Link { allowance: 12, setup: 2 }

test "a watched controller ends up just like one that's left alone" (ticks: List<List<Word>>) {
  var probe = Probe.new(link, 7), alone = Controller.new(7), words = List<u32>()
  for wanted in ticks {
    var packet = Packet.new(link)
    for word in wanted { _ = packet.add(word) }
    with DebugPort = edit probe { DebugPort.transfer(packet.bursts, edit words) }
  }

  alone.run_until(ticks.size * 1000)
  expect every word in 0..memory.size_in_words { probe.controller.word(word) == alone.word(word) }
}

// A word of one of the blocks that the controller keeps changing.
type LiveWord { task: Task, offset: Offset }
type Offset = Int where 0 <= it <= 6
type Packets = List<List<LiveWord>> where it.size <= 20

test "on any port, each word is an unwatched twin's at the moment that it's carried" (
  packets: Packets,
  payload: SmallAllowance,
  setup: SmallSetup,
  seed: u64,
) {
  narrow = crowds.link_for(payload, setup)
  var probe = Probe.new(narrow, seed), twin = Controller.new(seed)
  for tick, wanted in packets {
    var packet = Packet.new(narrow), words = List<u32>(), expected = List<u32>(), slot = 0
    for word in wanted { _ = packet.add(word.task.block / 4 + word.offset) }
    with DebugPort = edit probe { DebugPort.transfer(packet.bursts, edit words) }
    for burst in packet.bursts {
      slot += setup
      for word in burst.first..burst.first + burst.count {
        twin.run_until(1000 * tick + 1000 * slot / narrow.allowance)
        expected.push(twin.word(word))
        slot += 1
      }
    }

    expect words == expected
  }

  // Anything that watching had changed out of sight would show up later.
  later = 1000 * packets.size + 20_000
  probe.controller.run_until(later)
  twin.run_until(later)
  for task in Task.all {
    first = task.block / 4
    expect every word in first..=first + task.words {
      probe.controller.word(word) == twin.word(word)
    }
  }
}

test "the controller runs between one tick's bursts" with DebugPort = Probe.new(link, 1) {
  counter = Burst { first: Task.drives.block / memory.word_bytes, count: 1 }
  var changed = 0, odd = 0
  for _ in 0..200 {
    var words = List<u32>()
    DebugPort.transfer([counter, counter, counter, counter], edit words)
    changed += Int(words[0] != words[3])
    odd += words.count(count => count % 2 == 1)
  }

  expect 0 < changed < 200 and odd > 0
}
