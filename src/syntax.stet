// What a snippet is made of, once it has been read. It borrows the snippet's source.
import ./transforms { Transform }

// Each blank comes after all the blanks that its default mentions.
pub data Snippet { body: List<Piece>, blanks: Map<Int, Blank> }

// A line break comes with the next line's margin, which is the spaces and tabs that it begins with.
// Inside a default, margins leave out the part that belongs to the slots around it. So a default's
// value has no indentation but its own, and suits a copy on any line.
pub type Piece = text(Str) | line_break(Str) | slot(Slot)

// One appearance of a blank. The offset is where its $ is in the source, and so identifies it.
// The margin goes before each line of the value but the first.
pub data Slot { number: Int, offset: Size, transforms: List<Transform> = [], margin: Str = "" }

pub data Blank {
  home: Size,    // The offset of the slot that's visited. The blank's other slots are its copies.
  parent: Int?,  // The blank in whose default the home is written.
  default: List<Piece> = [],
}
