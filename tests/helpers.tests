// What the tests that give examples share.
import snippets { Expansion, Place, expand }

// Calls `expand` with lists of pairs, which are shorter to write than Maps.
pub fn filled(
  source: Str,
  entered: [(Int, Str)] = [],
  indentation: Str = "",
  supplied: [(Str, Str)] = [],
  max_size: Size = 1_000_000,
  trim_line_ends: Bool = false,
) -> Expansion {
  values = Map.of(entered, ((number, value)) => (number, "{value}"))
  variables = Map.of(supplied, ((name, value)) => ("{name}", "{value}"))
  expand(source, indentation, values, max_size, variables, trim_line_ends)
}

pub fn spans(places: [Place]) -> List<(Int, Int, Int)> {
  places.map(place => (place.number, place.start, place.end))
}

// The text, the blanks and the copies.
pub fn outline(expansion: Expansion) -> Text {
  "{expansion.text} {spans(expansion.blanks)} {spans(expansion.copies)}"
}
