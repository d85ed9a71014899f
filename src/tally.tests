test "a period isn't missed until it has ended" {
  var tally = Tally.new(10_000)
  expect tally.missed(99) == 0 and tally.achieved(99) is none
  expect tally.missed(100) == 1 and tally.achieved(100) == 0

  tally.keep(1, 7)
  expect tally.missed(150) == 1 and tally.achieved(150) == 5_000
  expect tally.missed(300) == 2 and tally.achieved(300) == 3_333
}

test "a discarded value doesn't count toward the rate" {
  var tally = Tally.new(10_000)
  tally.discard()
  tally.keep(0, 7)
  tally.discard()
  expect tally.discarded == 2 and tally.latest == 7 and tally.achieved(200) == 5_000
}
