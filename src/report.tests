// These tests compare the printed summary with what the sampler's readings say that it should be.
import ./crowds { Pace, SmallAllowance, SmallSetup, Wishes }
import ./debug_port { DebugPort }
import ./probe { Probe }
import ./recording { record }
import ./sampler { Reading }
import ./strip { Axis }

// One of the controller's variables.
type Pick { symbol: Symbol, element: Element, pace: Pace, is_checked: Bool }
type Element = Int where 0 <= it <= 5
type Picks = List<Pick> where 1 <= it.size <= 5
type Ticks = Int where 1 <= it <= 300
type Width = Int where 1 <= it <= 40

fn Pick.variable(self, name: Str) -> Variable {
  is_checked = @is_checked or @symbol.kind.bytes > 4
  Variable {
    name,
    address: @symbol.address(@element % @symbol.count),
    kind: @symbol.kind,
    rate: @pace.rate,
    counter: if is_checked { @symbol.task.block / 4 } else { none },
  }
}

// A period that has ended or has a value: its first tick, the next one's, and its value.
type Period { start: Int, end: Int, level: u64? }

fn periods_of(readings: [Reading], millihertz: Int, now: Int) -> List<Period> {
  var periods = List<Period>(), start = 0, number = 0
  while start < now {
    var end = start
    while end * millihertz < (number + 1) * 1_000_000 { end += 1 }
    level = readings.filter(each => start <= each.tick < end).filter_map(each => each.level).first()
    if end <= now or level is not none { periods.push(Period { start, end, level }) }
    (start, number) = (end, number + 1)
  }

  periods
}

// The periods that belong in each of the chart's columns.
fn columns_of(periods: [Period], axis: Axis, now: Int) -> List<List<Period>> {
  begun = (now * axis.columns).ceil_div(axis.window)
  List.filled_by(axis.columns, offset => {
    column = max(begun - axis.columns, 0) + offset
    periods.filter(period => {
      (from, to) =
        (period.start * axis.columns / axis.window, period.end * axis.columns / axis.window)
      column < begun and (column == from or from < column < to)
    })
  })
}

fn baseline_for(columns: [List<Period>]) -> Text {
  cells = List.filled_by(columns.size / 2, cell => {
    periods = columns[2 * cell] + columns[2 * cell + 1]
    Text(
      if periods.is_empty() {
        "·"
      } else if periods.any(each => each.level is none) {
        " "
      } else {
        "─"
      }
    )
  })

  "└{cells.join("")}┘"
}

// Puts a notch on a baseline for each multiple of the step in from..now, unless there's a gap.
fn notched(baseline: Str, step: Int, from: Int, now: Int, axis: Axis) -> Text {
  leftmost = max((now * axis.columns).ceil_div(axis.window) - axis.columns, 0)
  var chars = baseline.char_list()
  for tick in from..now {
    at = 1 + (tick * axis.columns / axis.window - leftmost) / 2
    if tick % step == 0 and chars[at] != ' ' { chars[at] = '┴' }
  }

  chars.map(char => "{char}").join("")
}

// Whether each column has a dot, in a trace that's one line high.
fn dotted_columns(line: Str, width: Size) -> List<Bool> {
  cells =
    line.char_list()[1..width + 1].map(char => if char == ' ' { 0 } else { Int(char) - 0x2800 })
  List.filled_by(2 * width, column => (cells[column / 2] & [0x47, 0xb8][column % 2]) != 0)
}

test "each variable's row, title, scale and gaps are those of its own readings" (
  picks: Picks,
  payload: SmallAllowance,
  setup: SmallSetup,
  seed: u64,
  now: Ticks,
  window: Ticks,
  width: Width,
  step: Ticks,
) {
  variables = List.filled_by(picks.size, index => picks[index].variable("v{index}"))
  (link, axis) = (crowds.link_for(payload, setup), Axis { window, columns: 2 * width })
  recorded = with DebugPort = Probe.new(link, seed) { record(variables, link, now) }

  // The live screen runs the scope in pieces, and so does this.
  var scope = Scope.new(variables, link, axis)
  with DebugPort = Probe.new(link, seed) {
    scope.run_until(now / 3)
    scope.run_until(now)
  }

  printed = summary(scope, 1)
  lines = printed.lines()
  rows = lines[3 * variables.size + 4..]

  // The time axis runs from the first tick that's in a column of the chart.
  leftmost = max((now * axis.columns).ceil_div(window) - axis.columns, 0)
  var from = 0
  while from * axis.columns / window < leftmost { from += 1 }
  expect lines[3 * variables.size].words().list().join(" ")
    == "{Duration.from_ms(from)} {Duration.from_ms(max(now, window))}"

  // A grid adds its notches and its line, and changes nothing else.
  var with_grid = lines.map(line => if line.starts_with("└") {
    notched(line, step, from, now, axis)
  } else {
    Text(line)
  })

  with_grid.insert(3 * variables.size + 2, "┴ every {Duration.from_ms(step)}, counted from 0s")
  expect summary(scope, 1, step) == "{with_grid.join("\n")}\n"

  for index, variable in variables {
    own = recorded.readings_of(index)
    periods = periods_of(own, variable.rate, now)
    levels = periods.filter_map(period => period.level)
    wanted = hertz_text(variable.rate)
    achieved: Text = if periods.is_empty() {
      "-"
    } else {
      hertz_text(variable.rate * levels.size / periods.size)
    }

    counts = "{levels.size} {periods.size - levels.size} {own.size - levels.size}"
    expect rows[index].words().list().join(" ") == "v{index} {wanted} {achieved} {counts}"

    latest = levels.last().map(level => variable.kind.text_of(level)) else "?"
    expect lines[3 * index] == "v{index} = {latest}  ({achieved} of {wanted} Hz)"

    columns = columns_of(periods, axis, now)
    drawn = columns.map(column => column.filter_map(period => period.level))
    expect dotted_columns(lines[3 * index + 1], width) == drawn.map(column => not column.is_empty())
    expect lines[3 * index + 2] == baseline_for(columns)

    ends = drawn.flat_map(column => column).sorted().map(level => variable.kind.text_of(level))
    scale: Text = if ends.is_empty() { "" } else { " {ends[0]} to {ends[ends.size - 1]}" }
    expect lines[3 * index + 1].ends_with("│{scale}")

    // Each miss from then on has a gap under the place where its period starts.
    for period in periods.filter(each => each.level is none and each.start >= from) {
      cell = (period.start * axis.columns / window - leftmost) / 2
      expect lines[3 * index + 2].char_list()[1 + cell] == ' '
    }

    // If the chart shows the whole run, it has a gap just if the table has a miss.
    if now <= window {
      expect lines[3 * index + 2].contains(" ") == (periods.size > levels.size)
    }
  }
}

// A row of the plan's table: its rate, the size of each burst, and its variables.
type Row { millihertz: Int, bursts: List<Int>, names: List<Text> }

fn row_of(line: Str) -> Row {
  fields = line.words().list()
  Row {
    millihertz: rate.parse(fields[0]) else panic("a row begins with its rate"),
    bursts: fields.filter_map(field => field.cut('+').1?.to_int()),
    names: fields.filter(field => field.starts_with("v")).map(name => Text(name)),
  }
}

fn Row.cost(self, setup: Int) -> Int { @bursts.sum(size => setup + size) }

// Tries every cut: after each word of each burst, and before the first.
fn Row.fits_in_two(self, room: Int, setup: Int) -> Bool {
  for cut in 0..=@bursts.sum() {
    var first = 0, second = 0, left = cut
    for size in @bursts {
      taken = min(size, left)
      if taken > 0 { first += setup + taken }
      if taken < size { second += setup + size - taken }
      left -= taken
    }

    if first <= room and second <= room { return true }
  }

  false
}

// The warnings that should follow these rows. `checked` has the variables that have a counter.
fn warnings_for(rows: [Row], checked: [Text], link: Link) -> List<Text> {
  var needed = 0, again = 0, warnings = List<Text>()
  for row in rows {
    needed += row.millihertz * row.cost(link.setup)
    if row.names.any(name => checked.has(name)) { again += row.millihertz * row.cost(link.setup) }
  }

  if needed > 1_000_000 * link.allowance {
    warnings.push("That's too many, so samples will be missed.")
  } else if needed > 1_000_000 * (link.allowance - link.setup) {
    warnings.push("That leaves little room, so samples may be missed.")
  } else if needed + again > 1_000_000 * (link.allowance - link.setup) {
    warnings.push(
      "That leaves little room to read discarded values again, so samples may be missed."
    )
  }

  faster = rows.filter(row => row.millihertz >= 500_000)
  room = link.allowance - faster.sum(row => row.cost(link.setup))
  long = rows.filter(row => row.millihertz < 500_000 and not row.fits_in_two(room, link.setup))
  if not faster.is_empty() and not long.is_empty() {
    names = long.flat_map(row => row.names).join(" ")
    warnings.push("Too long to go between the faster reads, so samples may be missed: {names}")
  }

  warnings
}

// Whether a run on the real controller misses a sample.
fn has_miss(variables: [Variable], link: Link, length: Tick) -> Bool {
  var scope = Scope.new(variables, link, Axis { window: 1, columns: 2 })
  with DebugPort = Probe.new(link, 1) { scope.run_until(length) }
  scope.channels.any(channel => channel.tally.missed(length) > 0)
}

test "the plan's warnings are those that its own table calls for, or else that a run does" (
  wishes: Wishes,
  setup: SmallSetup,
  judged: Ticks,
) {
  unnamed = crowds.variables_for(wishes)
  variables = List.filled_by(unnamed.size, index => Variable { ..unnamed[index], name: "v{index}" })
  checked = variables.filter(variable => variable.counter is not none).map(each => each.name)
  for payload in 1..=40 {
    link = Link { allowance: payload + setup, setup }
    planned = plan.plan(variables, link)
    printed = plan_table(variables, link, judged)
    lines = printed.lines()
    rows = lines[1..planned.size + 1].map(line => row_of(line))
    var warnings = warnings_for(rows, checked, link)

    // The controller never writes to these variables' words, so none of them is discarded.
    if warnings.is_empty() and has_miss(variables, link, judged) {
      warnings.push("Some reads don't fit in their own periods, so samples may be missed.")
    }

    expect lines[planned.size + 3..].map(line => Text(line)) == warnings
  }
}
