import unicode
import ./capture { Request }
import ./condition
import ./debug_port { DebugPort, Link }
import ./probe { Probe }
import ./rate { hertz_text }
import ./scope { Channel }
import ./strip { Axis }
import ./watch_list

// These have long and short numbers, a name with digits, wide characters and a missed sample.
const list = """
  angle[10]  0x1004  f64  33.333  0x1000
  電流       0x2004  i16  1000
  uptime     0x4004  u64  700     0x4000
  """

const window = 125

type Ticks = Int where 1 <= it <= 300
type ChartWidth = Int where 1 <= it <= 70
type Rows = Int where 0 <= it <= 30

fn has_digit(text: Str) -> Bool { text.bytes.any(byte => byte.is_digit()) }

// The words that have a digit, without any brackets around them.
fn numbers_in(text: Str) -> List<Text> {
  text.words()
    .filter_map(word => if has_digit(word) { Text(word.trim_chars(ascii_set("()"))) } else { none })
}

// As many of a line's parts as fit, from its start.
fn fitting(parts: [Text], room: Int) -> Text {
  for taken in reverse 0..parts.size + 1 {
    if unicode.display_width(parts[..taken].join("")) <= room { return parts[..taken].join("") }
  }

  ""
}

// What a variable's lines have to say in this much room, with blanks in place of its trace.
fn lines_for(channel: Channel, now: Tick, width: Size, height: Size, room: Int) -> List<Text> {
  (variable, tally) = (channel.variable, channel.tally)
  latest = tally.latest.map(level => variable.kind.text_of(level)) else "?"
  achieved = tally.achieved(now).map(millihertz => hertz_text(millihertz)) else "-"
  var title: List<Text> = [
    variable.name,
    " = {latest}",
    "  ({achieved} of {hertz_text(variable.rate)} Hz)",
  ]

  // The last label is the baseline's, which stays empty.
  var labels = List.filled(height + 1, Text(""))
  levels = channel.strip.columns(now).filter_map(mark => mark.levels)
  if levels.map(each => each.low).min() is some(least) {
    low = variable.kind.text_of(least)
    high = variable.kind.text_of(levels.map(each => each.high).max() else least)
    labels[height - 1] = " {low}"
    labels[0] = if height == 1 { " {low} to {high}" } else { " {high}" }
    if labels.any(label => width + 2 + label.size > room) { title.push("  scale {low} to {high}") }
  }

  [fitting(title, room)] + labels.map(label => fitting([" ".repeat(width + 2), label], room))
}

fn left_end(now: Tick, width: Size) -> Int {
  // The chart has scrolled by a whole number of columns, two to a character.
  scrolled = (max(now - window, 0) * 2 * width).ceil_div(window)
  (scrolled * window).ceil_div(2 * width)
}

fn time_axis(now: Tick, width: Size, room: Int) -> Text {
  from = if now > window { "{left_end(now, width)}ms" } else { "0s" }
  to = " {max(now, window)}ms"
  fitting([from, to.pad_start(max(width + 2 - from.size, 0))], room)
}

test "on a screen of any size, each line has its own numbers, whole, and all of them that fit" (
  ticks: Ticks,
  width: ChartWidth,
  rows: Rows,
  has_trigger: Bool,
  step: Ticks?,
) {
  link = Link { allowance: 12, setup: 2 }
  axis = Axis { window, columns: width * chart.dots_across }
  falling = condition.parse("電流<-1000") else panic("it's well formed")
  request = Request { index: 1, threshold: falling.threshold(:i16), hold: 1, after: 300 }
  var scope =
    Scope.new(watch_list.parse(list), link, axis, if has_trigger { request } else { none })
  with DebugPort = Probe.new(link, 1) { scope.run_until(ticks) }

  // Three charts of three lines take 17 rows, and of two lines 14. A trigger takes one more.
  for_charts = rows - Int(has_trigger)
  height = if for_charts >= 17 { 3 } else if for_charts >= 14 { 2 } else { 1 }
  time = scope.capture?.time()
  for columns in 0..=100 {
    shown = frame(scope, 3, step, columns, rows).trim_prefix(go_home).trim_suffix(erase_below)
    lines = shown.split_text(erase_line_end + "\r\n")

    // A line that wrapped would break a number in two.
    expect lines.all(line => unicode.display_width(line) < max(columns, 1))

    room = columns - 1
    var expected =
      scope.channels.flat_map(channel => lines_for(channel, ticks, width, height, room))
    if time is some(tick) and tick >= left_end(ticks, width) { expected.push("^") }
    expected.push(time_axis(ticks, width, room))
    expected.truncate(max(rows - 1, 0))
    expected.push(time.map(tick => fitting(["triggered at {tick}ms"], room)) else "q quits")
    expect lines.map(line => numbers_in(line)) == expected.map(line => numbers_in(line))
  }
}
