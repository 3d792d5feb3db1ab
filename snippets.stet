// Expands text snippets with numbered blanks, and keeps every copy of a blank current.
//
// Nothing is kept between calls. Call `expand` again, with all the values so far, whenever one of
// them changes.

pub module

import ./src/errors
import ./src/filling { fill }
import ./src/indenting { indented }
import ./src/layout { lay_out }
import ./src/parser
import ./src/transforms
import ./src/visiting { visited_blanks, visiting_order }

pub type InvalidSnippet = errors.InvalidSnippet
pub type Problem = errors.Problem
pub type UnknownBlank = errors.UnknownBlank
pub type Place = layout.Place
pub type Style = transforms.Style
pub type Transform = transforms.Transform

pub data Expansion {
  text: Text,
  blanks: List<Place>,     // In the order for visiting them.
  copies: List<Place>,     // In the order of the text.
  values: Map<Int, Text>,  // Every blank's current value, whether or not it's still visited.
}

// Returns the blanks' numbers, in the order for visiting them.
pub fn Expansion.order(self) -> List<Int> { @blanks.map(blank => blank.number) }

// Expands a snippet with the values that have been entered so far, by blank number. The indentation
// is that of the line where the text will be inserted, and goes before each later line. It can be
// any text, such as "> " in a quoted reply.
pub fn expand(source: Str, indentation: Str = "", entered: Map<Int, Text> = Map()) -> Expansion
    fails errors.InvalidSnippet | errors.UnknownBlank {
  snippet = parser.parse(source)
  for number, _ in entered {
    if not snippet.blanks.has(number) { fail UnknownBlank { number } }
  }

  filled = fill(snippet, entered)
  visited = visited_blanks(snippet.blanks, entered)
  places = lay_out(snippet, filled, visited.filter(number => not entered.has(number)), indentation)
  Expansion {
    text: indented(filled.body.join(""), indentation),
    blanks: visiting_order(visited).map(number => places.homes[number]),
    copies: places.copies.sorted_by(((offset, _)) => offset).map(((_, place)) => place),
    values: filled.values,
  }
}
