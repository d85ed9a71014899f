test "consecutive words share a burst, until the allowance is used up" {
  var packet = Packet.new(Link { allowance: 8, setup: 2 })
  expect packet.add(7) and packet.add(8) and packet.add(7)
  expect not packet.add(20)
  expect packet.add(8) and not packet.add(9)
  expect packet.bursts == [Burst { first: 7, count: 2 }, Burst { first: 7, count: 2 }]

  packet.clear()
  expect packet.bursts.is_empty() and packet.room() == 8
}

test "padding fills the tick ahead of the first word, as far as memory goes back" {
  var packet = Packet.new(Link { allowance: 9, setup: 2 })
  expect packet.pad_start() == 0
  expect packet.add(7) and packet.add(20) and packet.pad_start() == 3 and packet.room() == 0
  expect packet.bursts == [Burst { first: 4, count: 4 }, Burst { first: 20, count: 1 }]

  packet.clear()
  expect packet.add(1) and packet.pad_start() == 1
  expect packet.bursts == [Burst { first: 0, count: 2 }]
}

type NearWord = Int where 0 <= it <= 4

test "a packet reads just the words that it accepted, in order" (
  link: Link,
  words: List<NearWord>,
) {
  var packet = Packet.new(link), accepted = List<Int>(), reads = List<Int>()
  for word in words {
    if packet.add(word) { accepted.push(word) }
  }

  for burst in packet.bursts {
    for offset in 0..burst.count { reads.push(burst.first + offset) }
  }

  expect reads == accepted
  expect reads.size + packet.bursts.size * link.setup <= link.allowance
}
