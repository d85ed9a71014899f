import ./debug_port { Packet }
import ./symbols { Task }

const link = Link { allowance: 12, setup: 2 }

test "a watched controller ends up just like one that's left alone" (ticks: List<List<Word>>) {
  var probe = Probe.new(link, 7), alone = Controller.new(7), words = List<u32>()
  for wanted in ticks {
    var packet = Packet.new(link)
    for word in wanted { _ = packet.add(word) }
    with DebugPort = edit probe { DebugPort.transfer(packet.bursts, edit words) }
  }

  alone.run_until(ticks.size * 1000)
  expect every word in 0..memory.size_in_words { probe.controller.word(word) == alone.word(word) }
}

test "the controller runs between one tick's bursts" with DebugPort = Probe.new(link, 1) {
  counter = Burst { first: Task.drives.block / memory.word_bytes, count: 1 }
  var changed = 0, odd = 0
  for _ in 0..200 {
    var words = List<u32>()
    DebugPort.transfer([counter, counter, counter, counter], edit words)
    changed += Int(words[0] != words[3])
    odd += words.count(count => count % 2 == 1)
  }

  expect 0 < changed < 200 and odd > 0
}
