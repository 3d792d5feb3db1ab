// Expands text snippets with numbered blanks, and keeps every copy of a blank current.
//
// Nothing is kept between calls. Call `expand` again, with all the values so far, whenever one of
// them changes.

pub module

import system
import ./src/budget { Budget }
import ./src/dependencies {
  dependency_order, has_circle, is_circle, linked_blanks_mention_each_other,
}
import ./src/errors
import ./src/filling { fill, parts_join }
import ./src/form { Form }
import ./src/indenting { with_indentation }
import ./src/layout { home_shows_default, lay_out, layout_is_reported }
import ./src/parser
import ./src/places {
  PlacedCopy, are_all_copies, are_homes, is_outside_hidden_fallbacks,
  places_are_outside_hidden_fallbacks,
}
import ./src/transforms
import ./src/trimming {
  Span, are_inside, are_variables_before, is_moved, kept_before, only_spaces_go, span_is_kept,
  span_of, trim, variable_spans, without_spaces,
}
import ./src/variables {
  choose_fallbacks, first_mentions, has_chain_and_fallback, is_first_missing, names_of,
}
import ./src/visiting {
  are_visited, blanks_and_copies, blanks_at_home, is_in_visiting_order, is_reached, unvisited,
}

pub type InvalidSnippet = errors.InvalidSnippet
pub type MissingVariable = errors.MissingVariable
pub type Problem = errors.Problem
pub type TooLarge = errors.TooLarge
pub type UnknownBlank = errors.UnknownBlank
pub type Place = places.Place
pub type Style = transforms.Style
pub type Transform = transforms.Transform

pub data Expansion {
  text: Text,
  blanks: List<Place>,     // In the order for visiting them.
  copies: List<Place>,     // In the order of the text.
  values: Map<Int, Text>,  // Every blank's current value, whether or not it's still visited.
}

// Returns the blanks' numbers, in the order for visiting them.
pub fn Expansion.order(self) -> List<Int> { @blanks.map(blank => blank.number) }

// Expands a snippet with the values that have been entered so far, by blank number. The indentation
// is that of the line where the text will be inserted, and goes before each later line. It can be
// any text, such as "> " in a quoted reply.
//
// A short snippet can expand to gigabytes, so pass `max_size` for one that you don't trust. It
// limits the total bytes of the text and of the copies that are made on the way to it.
//
// `variables` has the texts that you already know, by name. They're never read as snippets, and the
// snippet needn't mention them all.
//
// `trim_line_ends` removes the spaces and tabs that end each line but the last. It leaves values as
// they are, and takes an empty blank or copy for text. `max_size` is counted before that.
pub fn expand(
  source: Str,
  indentation: Str = "",
  entered: Map<Int, Text> = Map(),
  max_size: Size = system.default_decode_limit,
  variables: Map<Text, Text> = Map(),
  trim_line_ends: Bool = false,
) -> Expansion fails InvalidSnippet | MissingVariable | UnknownBlank | TooLarge {
  // Every blank and copy is where it's said to be, and shows its blank's current value.
  claim if succeeds {
    every place in result.blanks { place.matches(result.text, result.values) }
  }

  claim if succeeds {
    every place in result.copies { place.matches(result.text, result.values) }
  }

  // The text is the whole snippet, filled in and indented, with a place for each slot. If trimming
  // is asked for, it's what trimming leaves of that.
  claim if succeeds and parser.parse(source) returns parsed {
    form = Form { source, snippet: parsed, indentation, entered, supplied: variables }
    if trim_line_ends {
      any whole: Expansion {
        whole.is_laid_out(form) and any shown: List<Span> {
          are_variables_before(shown, form, whole.values, parsed.body.size)
            and result.is_trimmed_from(whole, shown)
        }
      }
    } else {
      result.is_laid_out(form)
    }
  }

  // Trimming loses nothing but spaces and tabs.
  claim if succeeds and parser.parse(source) returns parsed {
    form = Form { source, snippet: parsed, indentation, entered, supplied: variables }
    without_spaces(result.text)
      == without_spaces(with_indentation(form.filled_in(none, result.values), indentation))
  }

  // Nothing that was entered is lost or changed.
  claim if succeeds {
    every number, value in entered { result.values.get(number) == value }
  }

  // Any other blank's value is its default, filled in with the current values.
  claim if succeeds and parser.parse(source) returns parsed {
    form = Form { source, snippet: parsed, indentation, entered, supplied: variables }
    (every number: Int { result.values.has(number) == parsed.blanks.has(number) })
      and (every number, value in result.values {
        entered.has(number) or value == form.filled_in(number, result.values)
      })
  }

  // Only the snippet's blanks are visited. One with no default is never left showing and unvisited.
  claim if succeeds and parser.parse(source) returns parsed {
    (every number in result.order() { parsed.blanks.has(number) })
      and every place in result.copies {
        parsed.blanks.get(place.number) is some(blank)
          and (blank.has_default or result.order().has(place.number))
      }
  }

  // I'm never sent to a blank that's only written in the fallbacks of variables that show a value.
  claim if succeeds and parser.parse(source) returns parsed {
    every blank in result.blanks { is_outside_hidden_fallbacks(blank.number, parsed, variables) }
  }

  claim if succeeds { is_in_visiting_order(result.order()) }

  claim if succeeds { result.text.size <= max_size }

  // A snippet whose notation can't be read is refused, so the claims above cover every expansion.
  claim if not (parser.parse(source) returns _) { fails InvalidSnippet }

  // A snippet whose notation can be read is invalid exactly when it has a circle, whatever has been
  // entered. The circle that's reported is a real one.
  claim if parser.parse(source) returns parsed {
    (fails InvalidSnippet) == has_circle(parsed.blanks)
      and if fails InvalidSnippet { problem, .. } {
        problem is :circle(circle) and is_circle(parsed.blanks, circle)
      }
  }

  // The variable that's reported as missing is the first that is. If there's one, that's the
  // refusal whatever has been entered, unless choosing the fallbacks has used up `max_size`.
  claim if parser.parse(source) returns parsed {
    form = Form { source, snippet: parsed, indentation, entered, supplied: variables }
    (if fails MissingVariable { name, offset, .. } { is_first_missing(form, name, offset) })
      and if form.lacks_any() and not has_circle(parsed.blanks) {
        fails MissingVariable or (fails TooLarge and has_chain_and_fallback(parsed.variables))
      }
  }

  // A reply never goes out as "Dear ,".
  claim if succeeds and parser.parse(source) returns parsed {
    every variable in parsed.variables {
      if variable.notation == :braced and variable.within is none { variables.has(variable.name) }
    }
  }

  // Values are only refused for a number that was entered, and that the snippet doesn't have.
  claim if parser.parse(source) returns parsed {
    if fails UnknownBlank { number } { entered.has(number) and not parsed.blanks.has(number) }
  }

  // So any other snippet is expanded, unless it's too large.
  claim terminates
  claim never panics

  snippet = parser.parse(source)
  proof linked_blanks_mention_each_other(snippet)
  numbers = dependency_order(source, snippet.blanks)
  form = Form { source, snippet, indentation, entered, supplied: variables }
  var budget = Budget.new(max_size)

  // This comes before anything that depends on what was entered, so that typing can't change it.
  choices = choose_fallbacks(form, edit budget)
  for number, _ in entered {
    if not snippet.blanks.has(number) { fail UnknownBlank { number } }
  }

  prove every number, _ in entered { snippet.blanks.has(number) }
  filled = fill(form, choices, numbers, edit budget)
  prove every number, value in entered { filled.values.get(number) == value }
  proof parts_join(form, none, filled.body, filled.body.size, filled.values)
  prove every number, parts in filled.defaults {
    filled.values[number] == form.filled_in(number, filled.values)
  } by {
    parts_join(form, number, parts, parts.size, filled.values)
  }

  prove every number, value in filled.values {
    entered.has(number) or value == form.filled_in(number, filled.values)
  }

  at_home = blanks_at_home(form, choices, numbers)
  showing_default = at_home.filter(number => not entered.has(number))
  layout = lay_out(form, choices, filled, showing_default, edit budget)
  prove every number in at_home { layout.homes.has(number) } by {
    home_shows_default(layout, form, showing_default, number)
  }

  prove every number: Int { layout.homes.has(number) == at_home.has(number) }
  prove every number, blank in snippet.blanks {
    layout.homes.has(number) == is_reached(blank, layout.homes.keys(), form)
  }

  shown_variables = if trim_line_ends {
    variable_spans(form, filled.body, proof_only(filled.values))
  } else {
    []
  }

  spec laid_out = layout
  in_order = layout.copies.sorted_by(entry => entry.offset)
  proof layout_is_reported(laid_out, form, showing_default, in_order)
  (blanks, copies) = blanks_and_copies(layout.homes, in_order)
  proof places_are_outside_hidden_fallbacks(form, laid_out.homes, in_order, laid_out.values)
  prove every blank in blanks {
    is_outside_hidden_fallbacks(blank.number, snippet, variables)
  }

  expansion = Expansion { text: layout.text, blanks, copies, values: layout.values }
  prove expansion.is_laid_out(form)
  if trim_line_ends { expansion.trimmed(shown_variables) } else { expansion }
}

fn Expansion.trimmed(take self, shown_variables: [Span]) -> Expansion {
  proved require @places_match() and are_inside(shown_variables, @text.size)
  claim result.is_trimmed_from(old self, shown_variables) and result.places_match()
  claim result.order() == (old self).order()
  claim result.copies.map(place => place.number) == (old @copies).map(place => place.number)
  claim result.text.size <= (old @text).size
  claim without_spaces(result.text) == without_spaces(old @text)

  spans = @blanks.map(span_of) + @copies.map(span_of) + shown_variables
  trimmed = trim(@text, spans)
  proof only_spaces_go(@text, spans, @text.size)
  blanks = @blanks.map(place => trimmed.moved(place))
  copies = @copies.map(place => trimmed.moved(place))
  prove every i, place in blanks { place.matches(trimmed.text, @values) } by {
    span_is_kept(@text, spans, span_of(@blanks[i]))
  }

  prove every i, place in copies { place.matches(trimmed.text, @values) } by {
    span_is_kept(@text, spans, span_of(@copies[i]))
  }

  Expansion { text: trimmed.text, blanks, copies, values: @values }
}

spec fn Expansion.places_match(self) -> Bool {
  (every place in @blanks { place.matches(@text, @values) })
    and every place in @copies { place.matches(@text, @values) }
}

// Whether the text is the whole snippet, filled in and indented. Each place is for a slot that the
// snippet has there, and has its transforms and the indentation that's due on its line. No slot in
// the text is left out, or reported twice. A blank is visited at its home, unless an overwritten
// default or an unused fallback has taken that away, and then at the best copy that can stand in
// for it.
spec fn Expansion.is_laid_out(self, form: Form) -> Bool {
  @text == with_indentation(form.filled_in(none, @values), form.indentation)
    and any homes: Map<Int, Place> {
      are_homes(homes, form, @values)
        and (every number, blank in form.snippet.blanks {
          homes.has(number) == is_reached(blank, homes.keys(), form)
        })
        and any copies: List<PlacedCopy> {
          are_all_copies(copies, form, homes, @values)
            and are_visited(@blanks, homes, copies)
            and @copies == unvisited(homes, copies)
        }
    }
}

// Whether this has the same values and places as `whole`, in the same order, with its text trimmed
// around those places and the variables.
spec fn Expansion.is_trimmed_from(self, whole: Expansion, variables: [Span]) -> Bool {
  spans = whole.blanks.map(span_of) + whole.copies.map(span_of) + variables
  @text == kept_before(whole.text, spans, whole.text.size)
    and identical(@values, whole.values)
    and @blanks.size == whole.blanks.size
    and @copies.size == whole.copies.size
    and (every i, place in @blanks { is_moved(place, whole.blanks[i], whole.text, spans) })
    and every i, place in @copies { is_moved(place, whole.copies[i], whole.text, spans) }
}

// Returns the names of the variables that a snippet mentions, so that you only look up those. Each
// is there once, in the order first written, even if it's bare or in a default or a fallback.
pub fn variable_names(source: Str) -> List<Text> fails InvalidSnippet {
  claim if succeeds and parser.parse(source) returns parsed {
    result == first_mentions(parsed.variables)
  }

  // It refuses the same snippets as `expand`.
  claim if parser.parse(source) returns parsed { fails == has_circle(parsed.blanks) } else { fails }
  claim terminates
  claim never panics

  snippet = parser.parse(source)
  proof linked_blanks_mention_each_other(snippet)
  _ = dependency_order(source, snippet.blanks)  // This refuses a circle.
  names_of(snippet.variables)
}
