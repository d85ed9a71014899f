test parse {
  "50"                      => 50_000
  "0.5"                     => 500
  "0.001"                   => 1
  "1000"                    => 1_000_000
  "1000.001"                => none
  "0"                       => none
  "0.0001"                  => none
  "-5"                      => none
  "5."                      => none
  ".5"                      => none
  "1.2.3"                   => none
  "99999999999999999999999" => none
}

test hertz_text {
  0         => "0"
  1         => "0.001"
  12_500    => "12.5"
  1_000_000 => "1000"
}

test "a rate reads back as it was written" (rate: Rate) { expect parse(hertz_text(rate)) == rate }

test "300 Hz has periods of 3 or 4 ticks, and 300 of them in a second" {
  expect [0, 1, 2, 3].map(period => period_start(300_000, period)) == [0, 4, 7, 10]
  expect period_at(300_000, 999) == 299 and period_at(300_000, 1000) == 300
}

test "a tick lies between its period's start and end" (rate: Rate, tick: u32) {
  period = period_at(rate, tick)
  end = period_end(rate, tick)
  expect period_start(rate, period) <= tick < end
  expect period_at(rate, end - 1) == period and period_at(rate, end) == period + 1
}
