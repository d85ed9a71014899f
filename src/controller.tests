fn Controller.block(self, task: Task) -> List<u32> {
  counter = task.block / word_bytes
  copy @words[counter..counter + 1 + task.words]
}

test "it starts with whole values" {
  controller = Controller.new(1)
  at = Symbol.angle.address(0) / word_bytes
  expect F64.from_bits(u64(controller.word(at + 1)) << 32 | u64(controller.word(at))) == 30.0
  expect Task.all.all(task => controller.block(task)[0] == 2)
}

test "it does the same however often it's looked at" (seed: u64, pauses: List<u16>) {
  var watched = Controller.new(seed), alone = Controller.new(seed)
  for pause in pauses { watched.run_until(watched.micros + pause) }
  alone.run_until(watched.micros)
  expect watched.words == alone.words
}

test "values change only while their counter is odd" {
  task = each(Task.all)
  var controller = Controller.new(1), changes = 0
  for micros in 0..30_000 by 5 {
    before = controller.block(task)
    controller.run_until(micros)
    after = controller.block(task)
    if before[1..] != after[1..] {
      expect before[0] == after[0] and after[0] % 2 == 1
      changes += 1
    }
  }

  expect changes > 0
}

test "no two symbols overlap, and each is inside its task's block" {
  var used = Set<Int>()
  for symbol in Symbol.all {
    expect symbol.offset + symbol.count * symbol.kind.bytes <= symbol.task.words * word_bytes
    for byte in 0..symbol.count * symbol.kind.bytes {
      expect not used.has(symbol.address(0) + byte)
      used.add(symbol.address(0) + byte)
    }
  }
}
