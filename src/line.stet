// A line of a chart, in pieces that say where it may be cut to fit a screen.
import unicode

// Anything that holds a number is `whole`, since a part of a number reads as another number.
pub type Piece = cuttable(Text) | whole(Text)

pub data Line { pieces: List<Piece> }

spec fn Piece.text(self) -> [u8] {
  match self {
    :cuttable(part) | :whole(part) => part.bytes
  }
}

spec fn Piece.width(self) -> Int {
  match self {
    :cuttable(part) | :whole(part) => unicode.display_width(part)
  }
}

spec fn joined(pieces: [Piece]) -> [u8] { pieces.flat_map(piece => piece.text()) }

spec fn width_of(pieces: [Piece]) -> Int { pieces.sum(piece => piece.width()) }

// Whether the text is the first `count` pieces in full, where the next one wouldn't fit. It has a
// part of that one only if that's cuttable.
spec fn is_cut_after(text: [u8], pieces: [Piece], count: Int, columns: Int) -> Bool {
  if not 0 <= count <= pieces.size or width_of(pieces[..count]) > columns { return false }
  next = pieces.get(count) else return text == joined(pieces)
  width_of(pieces[..count]) + next.width() > columns
    and if next is :whole(_) {
      text == joined(pieces[..count])
    } else {
      joined(pieces[..count]).is_prefix_of(text)
    }
}

pub fn Line.text(self) -> Text {
  claim result.bytes == joined(@pieces)

  var text = ""
  for piece in @pieces {
    match piece {
      :cuttable(part) | :whole(part) => text.add(part)
    }
  }

  text
}

// Returns as much of the line's start as fits in this many columns.
pub fn Line.cut_to(self, columns: Size) -> Text {
  // A whole piece is shown in full if it fits, and otherwise the line ends before it.
  claim any count in 0..=@pieces.size { is_cut_after(result.bytes, @pieces, count, columns) }

  var text = "", room: Int = columns
  for at, piece in @pieces {
    invariant text.bytes == joined(@pieces[..at]) and room == columns - width_of(@pieces[..at])
    invariant room >= 0

    match piece {
      :cuttable(part) if unicode.display_width(part) > room =>
        return text + unicode.truncate(part, room, "")
      :whole(part) if unicode.display_width(part) > room => return text
      :cuttable(part) | :whole(part) => {
        text.add(part)
        room -= unicode.display_width(part)
      }
    }
  }

  text
}

pub fn Line.fits_in(self, columns: Size) -> Bool { unicode.display_width(@text()) <= columns }
