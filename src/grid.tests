type Span = Int where 1 <= it <= 300
type Time = Int where 0 <= it <= 1000
type Columns = Int where 1 <= it <= 40

fn Grid.shown(self, axis: Axis, now: Tick) -> Text {
  @notches(axis, axis.whole(), now)
    .map(is_notched => Text(if is_notched { "|" } else { "." }))
    .join("")
}

const ten_each = Axis { window: 100, columns: 10 }

test "a time has a notch once it has passed, and until it scrolls off" {
  grid = Grid { step: 30, origin: 0 }
  expect grid.shown(ten_each, 0) == ".........."
  expect grid.shown(ten_each, 60) == "|..|......"
  expect grid.shown(ten_each, 61) == "|..|..|..."
  expect grid.shown(ten_each, 100) == "|..|..|..|"
  expect grid.shown(ten_each, 101) == "..|..|..|."
}

test "times are counted both ways from the origin, even if it has scrolled off" {
  grid = Grid { step: 40, origin: 59 }
  expect grid.shown(ten_each, 100) == ".|...|...|"
  expect grid.shown(ten_each, 200) == "...|...|.."
}

test "a tick that's wider than a column has one notch, where it begins" {
  expect Grid { step: 1, origin: 0 }.shown(Axis { window: 3, columns: 10 }, 3) == "|..|..|..."
}

test "notches haven't drifted after ten years, and a fine grid doesn't visit each of its times" {
  ten_years = 87_600 * 3_600_000
  expect Grid { step: 30, origin: 19 }.shown(ten_each, ten_years) == "..|..|..|."

  widest = Axis { window: ten_years, columns: 20_000 }
  expect Grid { step: 1, origin: 0 }.shown(widest, ten_years) == "|".repeat(20_000)
  expect Grid { step: ten_years, origin: 0 }.shown(widest, ten_years) == "|" + ".".repeat(19_999)
}

test "each time's notch is where a trigger's mark would be, and there are no others" (
  step: Span,
  origin: Time,
  window: Span,
  columns: Columns,
  now: Time,
  left_out: u8,
) {
  axis = Axis { window, columns }
  var expected = List.filled(columns, false)
  for tick in 0..now {
    if (tick - origin) % step == 0 and axis.place_of(axis.whole(), tick, now) is some(offset) {
      expected[offset] = true
    }
  }

  grid = Grid { step, origin }
  expect grid.notches(axis, axis.whole(), now) == expected

  // A part of the chart has its own part of the notches.
  view = View { from: left_out % columns, to: columns }
  expect grid.notches(axis, view, now) == expected[view.from..]
}
