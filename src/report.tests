// These tests compare the printed summary with what the sampler's readings say that it should be.
import ./axis { Axis }
import ./crowds { Pace, SmallAllowance, SmallSetup }
import ./debug_port { DebugPort }
import ./probe { Probe }
import ./recording { record }
import ./sampler { Reading }
import ./watch_list { Variable }

// One of the controller's variables.
type Pick { symbol: Symbol, element: Element, pace: Pace, is_checked: Bool }
type Element = Int where 0 <= it <= 5
type Picks = List<Pick> where 1 <= it.size <= 5
type Ticks = Int where 1 <= it <= 300
type Width = Int where 1 <= it <= 40

fn Pick.variable(self) -> Variable {
  is_checked = @is_checked or @symbol.kind.bytes > 4
  Variable {
    name: "v",
    address: @symbol.address(@element % @symbol.count),
    kind: @symbol.kind,
    rate: @pace.rate,
    counter: if is_checked { @symbol.task.block / 4 } else { none },
  }
}

// A period that has ended or has a value: its first tick, the next one's, and its value.
type Period { start: Int, end: Int, level: u64? }

fn periods_of(readings: [Reading], millihertz: Int, now: Int) -> List<Period> {
  var periods = List<Period>(), start = 0, number = 0
  while start < now {
    var end = start
    while end * millihertz < (number + 1) * 1_000_000 { end += 1 }
    level = readings.filter(each => start <= each.tick < end).filter_map(each => each.level).first()
    if end <= now or level is not none { periods.push(Period { start, end, level }) }
    (start, number) = (end, number + 1)
  }

  periods
}

// The periods that belong in each of the chart's columns.
fn columns_of(periods: [Period], axis: Axis, now: Int) -> List<List<Period>> {
  begun = (now * axis.columns).ceil_div(axis.window)
  List.filled_by(axis.columns, offset => {
    column = max(begun - axis.columns, 0) + offset
    periods.filter(period => {
      (from, to) =
        (period.start * axis.columns / axis.window, period.end * axis.columns / axis.window)
      column < begun and (column == from or from < column < to)
    })
  })
}

fn baseline_for(columns: [List<Period>]) -> Text {
  cells = List.filled_by(columns.size / 2, cell => {
    periods = columns[2 * cell] + columns[2 * cell + 1]
    Text(
      if periods.is_empty() {
        "·"
      } else if periods.any(each => each.level is none) {
        " "
      } else {
        "─"
      }
    )
  })

  "└{cells.join("")}┘"
}

// Puts a notch on a baseline for each multiple of the step in from..now, unless there's a gap.
fn notched(baseline: Str, step: Int, from: Int, now: Int, axis: Axis) -> Text {
  leftmost = max((now * axis.columns).ceil_div(axis.window) - axis.columns, 0)
  var chars = baseline.char_list()
  for tick in from..now {
    at = 1 + (tick * axis.columns / axis.window - leftmost) / 2
    if tick % step == 0 and chars[at] != ' ' { chars[at] = '┴' }
  }

  chars.map(char => "{char}").join("")
}

// Whether each column has a dot, in a trace that's one line high.
fn dotted_columns(line: Str, width: Size) -> List<Bool> {
  cells =
    line.char_list()[1..width + 1].map(char => if char == ' ' { 0 } else { Int(char) - 0x2800 })
  List.filled_by(2 * width, column => (cells[column / 2] & [0x47, 0xb8][column % 2]) != 0)
}

test "each variable's row, title, scale and gaps are those of its own readings" (
  picks: Picks,
  payload: SmallAllowance,
  setup: SmallSetup,
  seed: u64,
  now: Ticks,
  window: Ticks,
  width: Width,
  step: Ticks,
) {
  variables = crowds.numbered(picks.map(pick => pick.variable()))
  (link, axis) = (crowds.link_for(payload, setup), Axis { window, columns: 2 * width })
  recorded = with DebugPort = Probe.new(link, seed) { record(variables, link, now) }

  // The live screen runs the scope in pieces, and so does this.
  var scope = Scope.new(variables, link, axis)
  with DebugPort = Probe.new(link, seed) {
    scope.run_until(now / 3)
    scope.run_until(now)
  }

  printed = summary(scope, 1)
  lines = printed.lines()
  rows = lines[3 * variables.size + 4..]

  // The time axis runs from the first tick that's in a column of the chart.
  leftmost = max((now * axis.columns).ceil_div(window) - axis.columns, 0)
  var from = 0
  while from * axis.columns / window < leftmost { from += 1 }
  expect lines[3 * variables.size].words().list().join(" ")
    == "{Duration.from_ms(from)} {Duration.from_ms(max(now, window))}"

  // A grid adds its notches and its line, and changes nothing else.
  var with_grid = lines.map(line => if line.starts_with("└") {
    notched(line, step, from, now, axis)
  } else {
    Text(line)
  })

  with_grid.insert(3 * variables.size + 2, "┴ every {Duration.from_ms(step)}, counted from 0s")
  expect summary(scope, 1, step) == "{with_grid.join("\n")}\n"

  for index, variable in variables {
    own = recorded.readings_of(index)
    periods = periods_of(own, variable.rate, now)
    levels = periods.filter_map(period => period.level)
    wanted = hertz_text(variable.rate)
    achieved: Text = if periods.is_empty() {
      "-"
    } else {
      hertz_text(variable.rate * levels.size / periods.size)
    }

    counts = "{levels.size} {periods.size - levels.size} {own.size - levels.size}"
    expect rows[index].words().list().join(" ") == "v{index} {wanted} {achieved} {counts}"

    latest = levels.last().map(level => variable.kind.text_of(level)) else "?"
    expect lines[3 * index] == "v{index} = {latest}  ({achieved} of {wanted} Hz)"

    columns = columns_of(periods, axis, now)
    drawn = columns.map(column => column.filter_map(period => period.level))
    expect dotted_columns(lines[3 * index + 1], width) == drawn.map(column => not column.is_empty())
    expect lines[3 * index + 2] == baseline_for(columns)

    ends = drawn.flat_map(column => column).sorted().map(level => variable.kind.text_of(level))
    scale: Text = if ends.is_empty() { "" } else { " {ends[0]} to {ends[ends.size - 1]}" }
    expect lines[3 * index + 1].ends_with("│{scale}")

    // Each miss from then on has a gap under the place where its period starts.
    for period in periods.filter(each => each.level is none and each.start >= from) {
      cell = (period.start * axis.columns / window - leftmost) / 2
      expect lines[3 * index + 2].char_list()[1 + cell] == ' '
    }

    // If the chart shows the whole run, it has a gap just if the table has a miss.
    if now <= window {
      expect lines[3 * index + 2].contains(" ") == (periods.size > levels.size)
    }
  }
}
