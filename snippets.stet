// Expands text snippets with numbered blanks, and keeps every copy of a blank current.
//
// Nothing is kept between calls. Call `expand` again, with all the values so far, whenever one of
// them changes.

pub module

import ./src/errors
import ./src/parser

pub type InvalidSnippet = errors.InvalidSnippet
pub type Problem = errors.Problem
pub type UnknownBlank = errors.UnknownBlank

// Where a blank or a copy is: `text[start..end]`, in bytes.
pub data Place { number: Int, start: Size, end: Size }

pub data Expansion {
  text: Text,
  blanks: List<Place>,  // In the order for visiting them.
  copies: List<Place>,  // In the order of the text.
}

// Returns the blanks' numbers, in the order for visiting them.
pub fn Expansion.order(self) -> List<Int> { @blanks.map(blank => blank.number) }

// Expands a snippet with the values that have been entered so far, by blank number.
pub fn expand(source: Str, entered: Map<Int, Text> = Map()) -> Expansion
    fails errors.InvalidSnippet | errors.UnknownBlank {
  snippet = parser.parse(source)
  for number, _ in entered {
    if not snippet.blanks.has(number) { fail UnknownBlank { number } }
  }

  var text = "", blanks = List<Place>(), copies = List<Place>()
  for piece in snippet.body {
    match piece {
      :text(plain) => text.add(plain)
      :slot(slot) => {
        start = text.size
        text.add(entered.get(slot.number) else "")
        place = Place { number: slot.number, start, end: text.size }
        if snippet.blanks[slot.number].home == slot.offset {
          blanks.push(place)
        } else {
          copies.push(place)
        }
      }
    }
  }

  // Blank 0 is where the cursor ends up.
  blanks.sort_by(blank => (blank.number == 0, blank.number))
  Expansion { text, blanks, copies }
}
