import unicode
import ./axis { Axis }
import ./capture { Request }
import ./condition
import ./debug_port { DebugPort, Link }
import ./probe { Probe }
import ./rate { hertz_text }
import ./scope { Channel }
import ./watch_list

// These have long and short numbers, a name with digits, wide characters and a missed sample.
const list = """
  angle[10]  0x1004  f64  33.333  0x1000
  電流       0x2004  i16  1000
  uptime     0x4004  u64  700     0x4000
  """

const window = 125

type Ticks = Int where 1 <= it <= 300
type ChartWidth = Int where 1 <= it <= 70
type Rows = Int where 0 <= it <= 30

fn has_digit(text: Str) -> Bool { text.bytes.any(byte => byte.is_digit()) }

// The words that have a digit, without any brackets around them.
fn numbers_in(text: Str) -> List<Text> {
  text.words()
    .filter_map(word => if has_digit(word) { Text(word.trim_chars(ascii_set("()"))) } else { none })
}

// As many of a line's parts as fit, from its start.
fn fitting(parts: [Text], room: Int) -> Text {
  for taken in reverse 0..parts.size + 1 {
    if unicode.display_width(parts[..taken].join("")) <= room { return parts[..taken].join("") }
  }

  ""
}

// The characters from..to of a chart that's `width` wide.
type Part { width: Size, from: Size, to: Size }

// As many characters as fit in the chart's frame, or else one. No more of the oldest are left out
// than it takes to reach the present.
fn part_for(now: Tick, width: Size, room: Int) -> Part {
  var part = Part { width, from: 0, to: width }
  while part.size() > 1 and part.size() + 2 > room {
    is_last_to_come = (part.to - 1) * window >= now * width
    if is_last_to_come { part.to -= 1 } else { part.from += 1 }
  }

  part
}

fn Part.size(self) -> Size { @to - @from }

// The chart has scrolled by a whole number of columns, two to a character.
fn Part.first_column(self, now: Tick) -> Int {
  (max(now - window, 0) * 2 * @width).ceil_div(window) + 2 * @from
}

fn Part.left_end(self, now: Tick) -> Int { (@first_column(now) * window).ceil_div(2 * @width) }

fn Part.right_end(self, now: Tick) -> Int { max(now, (@to * window).ceil_div(@width)) }

// What a variable's lines have to say in this much room, with blanks in place of its trace.
fn lines_for(channel: Channel, now: Tick, part: Part, height: Size, room: Int) -> List<Text> {
  width = part.size()
  (variable, tally) = (channel.variable, channel.tally)
  latest = tally.latest.map(level => variable.kind.text_of(level)) else "?"
  achieved = tally.achieved(now).map(millihertz => hertz_text(millihertz)) else "-"
  var title: List<Text> = [
    variable.name,
    " = {latest}",
    "  ({achieved} of {hertz_text(variable.rate)} Hz)",
  ]

  // The last label is the baseline's, which stays empty.
  var labels = List.filled(height + 1, Text(""))
  levels = channel.strip.columns(now)[2 * part.from..2 * part.to].filter_map(mark => mark.levels)
  if levels.map(each => each.low).min() is some(least) {
    low = variable.kind.text_of(least)
    high = variable.kind.text_of(levels.map(each => each.high).max() else least)
    labels[height - 1] = " {low}"
    labels[0] = if height == 1 { " {low} to {high}" } else { " {high}" }
    if labels.any(label => width + 2 + label.size > room) { title.push("  scale {low} to {high}") }
  }

  [fitting(title, room)] + labels.map(label => fitting([" ".repeat(width + 2), label], room))
}

fn time_axis(now: Tick, part: Part, room: Int) -> Text {
  from = "{Duration.from_ms(part.left_end(now))}"
  to = " {part.right_end(now)}ms"
  fitting([from, to.pad_start(max(part.size() + 2 - from.size, 0))], room)
}

fn scope_after(ticks: Ticks, width: ChartWidth, has_trigger: Bool) -> Scope {
  link = Link { allowance: 12, setup: 2 }
  axis = Axis { window, columns: width * chart.dots_across }
  falling = condition.parse("電流<-1000") else panic("it's well formed")
  request = Request { index: 1, threshold: falling.threshold(:i16), hold: 1, after: 300 }
  var scope =
    Scope.new(watch_list.parse(list), link, axis, if has_trigger { request } else { none })
  with DebugPort = Probe.new(link, 1) { scope.run_until(ticks) }
  scope
}

fn lines_of(frame_text: Str) -> List<Text> {
  shown = frame_text.trim_prefix(go_home).trim_suffix(erase_below)
  shown.split_text(erase_line_end + "\r\n").map(line => Text(line))
}

test "on a screen of any size, each line has its own numbers, whole, and all of them that fit" (
  ticks: Ticks,
  width: ChartWidth,
  rows: Rows,
  has_trigger: Bool,
  step: Ticks?,
) {
  scope = scope_after(ticks, width, has_trigger)

  // Three charts of three lines take 17 rows, and of two lines 14. A trigger takes one more.
  for_charts = rows - Int(has_trigger)
  height = if for_charts >= 17 { 3 } else if for_charts >= 14 { 2 } else { 1 }
  time = scope.capture?.time()
  for columns in 0..=100 {
    lines = lines_of(frame(scope, 3, step, columns, rows))

    // A line that wrapped would break a number in two.
    expect lines.all(line => unicode.display_width(line) < max(columns, 1))

    room = columns - 1
    part = part_for(ticks, width, room)
    var expected = scope.channels.flat_map(channel => lines_for(channel, ticks, part, height, room))
    if time is some(tick) and tick >= part.left_end(ticks) { expected.push("^") }
    expected.push(time_axis(ticks, part, room))
    expected.truncate(max(rows - 1, 0))
    expected.push(time.map(tick => fitting(["triggered at {tick}ms"], room)) else "q quits")
    expect lines.map(line => numbers_in(line)) == expected.map(line => numbers_in(line))
  }
}

// Whether each character of a chart's line has a dot.
fn dotted(chars: [Char]) -> List<Bool> { chars.map(char => char != ' ') }

test "on a screen of any width, each chart is the part of the summary's that reaches the present" (
  ticks: Ticks,
  width: ChartWidth,
  has_trigger: Bool,
  step: Ticks?,
) {
  scope = scope_after(ticks, width, has_trigger)
  summary = report.summary(scope, 1, step)
  whole = summary.lines().map(line => line.char_list())

  // Four columns hold a character, its frame, and the one that's left empty.
  for columns in 4..=width + 4 {
    lines = lines_of(frame(scope, 1, step, columns, 30))
    part = part_for(ticks, width, columns - 1)
    for title in 0..9 by 3 {
      baseline = whole[title + 2][1 + part.from..1 + part.to]
      expect lines[title + 2].char_list() == ['└'] + baseline + ['┘']

      trace = whole[title + 1][1 + part.from..1 + part.to]
      expect dotted(lines[title + 1].char_list()[1..1 + part.size()]) == dotted(trace)
    }

    // The ^ is under the same character as in the summary, unless that's left out.
    mark = whole[9].find('^').map(at => at - part.from) else 0
    expect lines[9].find('^') == if mark >= 1 { mark } else { none }
  }
}
