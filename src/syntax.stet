// What a snippet is made of, once it has been read. It borrows the snippet's source.
import ./transforms { Transform }

pub data Snippet { body: List<Piece>, blanks: Map<Int, Blank> }

// A line break comes with the next line's margin, which is the spaces and tabs that it begins with.
pub type Piece = text(Str) | line_break(Str) | slot(Slot)

// One appearance of a blank. The offset is where its $ is in the source, and so identifies it.
// The margin is that of the line where it's written.
pub data Slot { number: Int, offset: Size, transforms: List<Transform> = [], margin: Str = "" }

// The margin is what the default's lines share, counting the one that it begins on. The blank's
// value leaves that out, so that it has no indentation but its own, and suits a copy on any line.
pub data Blank {
  home: Size,    // The offset of the slot that's visited. The blank's other slots are its copies.
  parent: Int?,  // The blank in whose default the home is written.
  margin: Str,
  default: List<Piece> = [],
}

// The margin that goes before each line of what a slot shows, but the first. That's its line's,
// except that a default gets back just what its value left out, and so comes out as it was written.
pub fn Snippet.margin_of(self, slot: Slot, entered: Map<Int, Text>) -> Str {
  claim result == @due_margin(slot, entered)

  blank = @blanks[slot.number]
  if blank.home == slot.offset and not entered.has(slot.number) {
    blank.margin
  } else {
    slot.margin
  }
}

// The same for claims, which also have to allow for a slot with no blank.
pub spec fn Snippet.due_margin(self, slot: Slot, entered: Map<Int, Text>) -> [u8] {
  if entered.has(slot.number) { return slot.margin }
  blank = @blanks.get(slot.number) else return slot.margin
  if blank.home == slot.offset { blank.margin } else { slot.margin }
}
