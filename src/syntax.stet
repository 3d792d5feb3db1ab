// What a snippet is made of, once it has been read. It borrows the snippet's source.

pub data Snippet { body: List<Piece>, blanks: Map<Int, Blank> }

pub type Piece = text(Str) | slot(Slot)

// One appearance of a blank. The offset is where its $ is in the source, and so identifies it.
pub data Slot { number: Int, offset: Size }

// The home is the offset of the slot that's visited. The blank's other slots are its copies.
pub data Blank { home: Size }
