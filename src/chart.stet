// Draws a strip chart in Braille characters, each of which is 2 dots wide and 4 high.
import ./axis { Axis, View }
import ./line { Line }
import ./rate { Tick }
import ./strip { Mark }
import ./value { Kind, Level }

pub const dots_across = 2
const dots_down = 4

// The bit of each dot in a Braille character, by its column and then its row.
const dot_bits: [[u8; dots_down]; dots_across] = [[1, 2, 4, 64], [8, 16, 32, 128]]

pub type Height = Int where 1 <= it <= 1000, "has to be from 1 to 1000"

// The characters that a chart's frame takes, one on each side.
pub const frame_width = 2

// Returns the part of a chart to show in `room` characters. It leaves out the oldest, except that
// those that are still to come go first, since the present would otherwise be among the oldest.
pub fn view_for(axis: Axis, now: Tick, room: Size) -> View {
  require axis.columns % dots_across == 0

  // It has as many whole characters as fit in the frame, or else one.
  claim result.from % 2 == 0 and result.to <= axis.columns
  claim result.to - result.from == min(2 * max(room - 2, 1), axis.columns)

  // It has the present, which is in its last character if any older ones are left out.
  spec filled = axis.columns_begun(now) - axis.leftmost(now)
  claim filled <= result.to and (result.from == 0 or result.to - 2 < filled)

  width = (room - frame_width).clamp(1, axis.columns / dots_across)
  end = max(axis.columns_filled(now).ceil_div(dots_across), width)
  View { from: (end - width) * dots_across, to: end * dots_across }
}

// Returns `height` lines of trace, with the scale on their right, and then the baseline. Each
// column has a mark, and a flag for whether it asks for a notch.
pub fn draw(marks: [Mark], notches: [Bool], kind: Kind, height: Height) -> List<Line> {
  require marks.size % dots_across == 0 and notches.size == marks.size

  width = marks.size / dots_across
  var cells = List.filled(height, List.filled(width, u8(0))), labels = List<Text>()
  labels.grow_to(height, "")
  if scale_for(marks, kind, height) is some(scale) {
    add_trace(edit cells, marks, scale)
    labels[0] = " {kind.text_of(scale.high)}"
    labels[height - 1] = if height == 1 { " {scale.ends()}" } else { " {kind.text_of(scale.low)}" }
  }

  var lines = List<Line>()
  for row in 0..height {
    lines.push(Line { pieces: [:cuttable("│{braille(cells[row])}│"), :whole(labels[row])] })
  }

  lines.push(Line { pieces: [:cuttable("└{baseline(marks, notches)}┘")] })
  lines
}

// Returns both ends of a chart's scale, as in "0 to 9", or none if it has no levels.
pub fn scale_text(marks: [Mark], kind: Kind) -> Text? { scale_for(marks, kind, 1)?.ends() }

type Scale { kind: Kind, low: Level, high: Level, dots: Size }

// Returns the scale that just fits the marks, or none if they have no levels.
fn scale_for(marks: [Mark], kind: Kind, height: Height) -> Scale? {
  low = try marks.filter_map(mark => mark.levels?.low).min()
  high = try marks.filter_map(mark => mark.levels?.high).max()
  Scale { kind, low, high, dots: height * dots_down }
}

fn Scale.ends(self) -> Text { "{@kind.text_of(@low)} to {@kind.text_of(@high)}" }

// Returns a level's row of dots, counting from the top.
fn Scale.row_of(self, level: Level) -> Int {
  from_top = (1.0 - @kind.fraction(level, @low, @high)) * F64(@dots - 1)
  from_top.round().to_int() else panic("a finite level is on the scale")
}

fn add_trace(edit cells: [List<u8>], marks: [Mark], scale: Scale) {
  for column, mark in marks {
    levels = mark.levels else continue
    var top = scale.row_of(levels.high), bottom = scale.row_of(levels.low)

    // The line is joined to the column before, but never across a sample that isn't drawn.
    if marks.get(column - 1) is some(before) and before.levels is some(earlier) {
      if is_whole(before) and is_whole(mark) {
        top = min(top, scale.row_of(earlier.last) + 1)
        bottom = max(bottom, scale.row_of(earlier.last) - 1)
      }
    }

    for row in top..=bottom {
      cells[row / dots_down][column / dots_across] |= dot_bits[column % dots_across][row
        % dots_down]
    }
  }
}

fn is_whole(mark: Mark) -> Bool { not mark.has_miss and not mark.has_non_finite }

fn braille(cells: [u8]) -> Text {
  var line = ""
  for dots in cells {
    line.push_char(
      if dots == 0 { ' ' } else { Char.of(0x2800 + u32(dots)) else panic("it's Braille") }
    )
  }

  line
}

fn baseline(marks: [Mark], notches: [Bool]) -> Text {
  claim utf8_chars(result).size == marks.size / 2
  claim every cell, char in utf8_chars(result) {
    (char == ' ') == (marks[2 * cell].has_miss or marks[2 * cell + 1].has_miss)
  }

  // It has each notch that was asked for, unless that would hide something, and no others.
  claim every cell, char in utf8_chars(result) {
    (char == '┴') == ((notches[2 * cell] or notches[2 * cell + 1]) and char != ' ' and char != '!')
  }

  // Only a gap hides the sign of a value that isn't finite.
  claim every cell, char in utf8_chars(result) {
    (char == '!')
      == ((marks[2 * cell].has_non_finite or marks[2 * cell + 1].has_non_finite) and char != ' ')
  }

  var line = ""
  for cell in 0..marks.size / dots_across {
    at = cell * dots_across
    line.push_char(baseline_under(marks[at], marks[at + 1], notches[at] or notches[at + 1]))
  }

  line
}

fn baseline_under(left: Mark, right: Mark, is_notched: Bool) -> Char {
  // The baseline has a gap wherever a sample was missed, and nowhere else.
  claim (result == ' ') == (left.has_miss or right.has_miss)

  both = left.followed_by(right)
  if both.has_miss { return ' ' }
  if both.has_non_finite { return '!' }
  if is_notched { return '┴' }
  if both.levels is none { '·' } else { '─' }
}
