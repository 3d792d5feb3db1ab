// Expands text snippets with numbered blanks, and keeps every copy of a blank current.
//
// Nothing is kept between calls. Call `expand` again, with all the values so far, whenever one of
// them changes.

pub module

import system
import ./src/budget { Budget }
import ./src/errors
import ./src/filling { fill }
import ./src/indenting { indented }
import ./src/layout { lay_out }
import ./src/parser
import ./src/transforms
import ./src/visiting { visited_blanks, visiting_order }

pub type InvalidSnippet = errors.InvalidSnippet
pub type Problem = errors.Problem
pub type TooLarge = errors.TooLarge
pub type UnknownBlank = errors.UnknownBlank
pub type Place = layout.Place
pub type Style = transforms.Style
pub type Transform = transforms.Transform

pub data Expansion {
  text: Text,
  blanks: List<Place>,     // In the order for visiting them.
  copies: List<Place>,     // In the order of the text.
  values: Map<Int, Text>,  // Every blank's current value, whether or not it's still visited.
}

// Returns the blanks' numbers, in the order for visiting them.
pub fn Expansion.order(self) -> List<Int> { @blanks.map(blank => blank.number) }

// Expands a snippet with the values that have been entered so far, by blank number. The indentation
// is that of the line where the text will be inserted, and goes before each later line. It can be
// any text, such as "> " in a quoted reply.
//
// A short snippet can expand to gigabytes, so pass `max_size` for one that you don't trust. It
// limits the total bytes of the text and of the copies that are made on the way to it.
pub fn expand(
  source: Str,
  indentation: Str = "",
  entered: Map<Int, Text> = Map(),
  max_size: Size = system.default_decode_limit,
) -> Expansion fails InvalidSnippet | UnknownBlank | TooLarge {
  snippet = parser.parse(source)
  for number, _ in entered {
    if not snippet.blanks.has(number) { fail UnknownBlank { number } }
  }

  var budget = Budget.new(max_size)
  filled = fill(snippet, entered, edit budget)
  text = indented(filled.body.join(""), indentation, edit budget)
  visited = visited_blanks(snippet.blanks, entered)
  showing_default = visited.filter(number => not entered.has(number))
  places = lay_out(snippet, filled, showing_default, indentation, edit budget)
  Expansion {
    text,
    blanks: visiting_order(visited).map(number => places.homes[number]),
    copies: places.copies.sorted_by(((offset, _)) => offset).map(((_, place)) => place),
    values: filled.values,
  }
}
