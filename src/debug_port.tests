test "consecutive words share a burst, until the allowance is used up" {
  var packet = Packet.new(Link { allowance: 8, setup: 2 })
  expect packet.add(7) and packet.add(8) and packet.add(7)
  expect not packet.add(20)
  expect packet.add(8) and not packet.add(9)
  expect packet.bursts == [Burst { first: 7, count: 2 }, Burst { first: 7, count: 2 }]

  packet.clear()
  expect packet.bursts.is_empty() and packet.room() == 8
}

type NearWord = Int where 0 <= it <= 4

test "a packet reads just the words that it accepted, in order" (
  link: Link,
  words: List<NearWord>,
) {
  var packet = Packet.new(link), accepted = List<Int>(), reads = List<Int>()
  for word in words {
    if packet.add(word) { accepted.push(word) }
  }

  for burst in packet.bursts {
    for offset in 0..burst.count { reads.push(burst.first + offset) }
  }

  expect reads == accepted
  expect reads.size + packet.bursts.size * link.setup <= link.allowance
}
