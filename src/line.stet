// A line of a chart, in pieces that say where it may be cut to fit a screen.
import unicode

// Anything that holds a number is `whole`, since a part of a number reads as another number.
pub type Piece = cuttable(Text) | whole(Text)

pub data Line { pieces: List<Piece> }

pub fn Line.text(self) -> Text {
  var text = ""
  for piece in @pieces {
    match piece {
      :cuttable(part) | :whole(part) => text.add(part)
    }
  }

  text
}

// Returns as much of the line's start as fits in this many columns.
pub fn Line.cut_to(self, columns: Size) -> Text {
  var text = "", room: Int = columns
  for piece in @pieces {
    match piece {
      :cuttable(part) if unicode.display_width(part) > room =>
        return text + unicode.truncate(part, room, "")
      :whole(part) if unicode.display_width(part) > room => return text
      :cuttable(part) | :whole(part) => {
        text.add(part)
        room -= unicode.display_width(part)
      }
    }
  }

  text
}

pub fn Line.fits_in(self, columns: Size) -> Bool { unicode.display_width(@text()) <= columns }
