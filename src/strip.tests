import ./crowds { Pace }

type Window = Int where 1 <= it <= 300
type Columns = Int where 1 <= it <= 40
type Outcomes = List<u8?> where it.size <= 60

// Shows each column's last level, x for a miss, * for both, and . for neither.
fn Strip.shown(self, now: Tick) -> Text {
  @columns(now)
    .map(mark => match (mark.levels, mark.has_miss) {
      (some(levels), false) => "{levels.last}"
      (some(_), true) => "*"
      (none, true) => "x"
      (none, false) => "."
    })
    .join("")
}

test "a value fills its period, and isn't held over a missed one" {
  var strip = Strip.new(Axis { window: 100, columns: 10 }, 50_000)
  strip.add(0, Mark.of_level(1))
  strip.add(2, Mark.of_level(3))
  expect strip.shown(45) == "11xx3....."
  expect strip.shown(99) == "11xx33xx.."
  expect strip.shown(100) == "11xx33xxxx"
  expect strip.shown(130) == "x33xxxxxx."
}

test "one miss among a thousand samples in a column still shows" {
  var strip = Strip.new(Axis { window: 3000, columns: 3 }, 1_000_000)
  for period in 0..3000 {
    if period != 1500 { strip.add(period, Mark.of_level(7)) }
  }

  expect strip.shown(3000) == "7*7"
}

test "old columns are dropped" {
  var strip = Strip.new(Axis { window: 20, columns: 10 }, 1_000_000)
  for period in 0..5000 by 2 { strip.add(period, Mark.of_level(7)) }
  expect strip.runs.size <= 12
}

// The model keeps every period, and asks of each column which of them belong in it.
test "matches a plain list of periods" (
  outcomes: Outcomes,
  pace: Pace,
  window: Window,
  columns: Columns,
) {
  var strip = Strip.new(Axis { window, columns }, pace.rate), starts: List<Int> = [0], now: Tick = 0
  for period, outcome in outcomes {
    if outcome is some(level) { strip.add(period, Mark.of_level(level)) }
    while now * pace.rate < (period + 1) * 1_000_000 { now += 1 }
    starts.push(now * columns / window)
  }

  first = max((now * columns).ceil_div(window) - columns, 0)
  for offset, mark in strip.columns(now) {
    column = first + offset
    var inside = List<u8?>()
    for period, outcome in outcomes {
      if column == starts[period] or starts[period] < column < starts[period + 1] {
        inside.push(outcome)
      }
    }

    levels = inside.filter_map(outcome => outcome.map(level => u64(level)))
    expect mark.has_miss == inside.has(none)
    expect mark.levels?.low == levels.min() and mark.levels?.high == levels.max()
    expect mark.levels?.last == levels.last()
  }
}
