import unicode
import ./debug_port { DebugPort, Link }
import ./probe { Probe }
import ./strip { Axis }
import ./watch_list

// These have long and short numbers, a name with digits, wide characters and a missed sample.
const list = """
  angle[10]  0x1004  f64  33.333  0x1000
  電流       0x2004  i16  1000
  uptime     0x4004  u64  700     0x4000
  """

type Ticks = Int where 1 <= it <= 300
type ChartWidth = Int where 1 <= it <= 70
type Rows = Int where 0 <= it <= 30

fn has_digit(text: Str) -> Bool { text.bytes.any(byte => byte.is_digit()) }

// The words that have a digit, without any brackets around them.
fn numbers_in(text: Str) -> List<Text> {
  text.words()
    .filter_map(word => if has_digit(word) { Text(word.trim_chars(ascii_set("()"))) } else { none })
}

test "on a screen of any size, each number is whole or left out" (
  ticks: Ticks,
  width: ChartWidth,
  rows: Rows,
) {
  link = Link { allowance: 12, setup: 2 }
  axis = Axis { window: 125, columns: width * chart.dots_across }
  var scope = Scope.new(watch_list.parse(list), link, axis)
  with DebugPort = Probe.new(link, 1) { scope.run_until(ticks) }
  true_numbers = numbers_in(report.summary(scope, 2).cut_text(report.legend).0)
  for columns in 0..=100 {
    shown = frame(scope, 3, columns, rows).trim_prefix(go_home).trim_suffix(erase_below)
    lines = shown.split_text(erase_line_end + "\r\n")

    // A line that wrapped would break a number in two.
    expect lines.all(line => unicode.display_width(line) < max(columns, 1))
    expect lines.flat_map(line => numbers_in(line)).filter(number => not true_numbers.has(number))
      == []
  }
}
