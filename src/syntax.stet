// What a snippet is made of, once it has been read. It borrows the snippet's source.
import ./transforms { Transform }

// Each blank comes after all the blanks that its default mentions.
pub data Snippet { body: List<Piece>, blanks: Map<Int, Blank> }

pub type Piece = text(Str) | slot(Slot)

// One appearance of a blank. The offset is where its $ is in the source, and so identifies it.
pub data Slot { number: Int, offset: Size, transforms: List<Transform> = [] }

pub data Blank {
  home: Size,    // The offset of the slot that's visited. The blank's other slots are its copies.
  parent: Int?,  // The blank in whose default the home is written.
  default: List<Piece> = [],
}
