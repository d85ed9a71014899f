fn senses(rate: Rate) -> List<Bool> {
  [is_frequent(rate), is_urgent(rate), is_steady(rate), is_nonstop(rate)]
}

test senses {
  499_999   => [false, false, false, false]
  500_000   => [true, false, false, false]
  500_001   => [true, true, false, false]
  750_000   => [true, true, false, false]
  750_001   => [true, true, true, false]
  999_999   => [true, true, true, false]
  1_000_000 => [true, true, true, true]
}
