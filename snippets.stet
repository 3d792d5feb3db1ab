// Expands text snippets with numbered blanks, and keeps every copy of a blank current.
//
// Nothing is kept between calls. Call `expand` again, with all the values so far, whenever one of
// them changes.

pub module

import system
import ./src/budget { Budget }
import ./src/dependencies { dependency_order, has_circle, is_circle }
import ./src/errors
import ./src/filling { fill, refuse_unknown_blanks }
import ./src/form { Form }
import ./src/indenting { with_indentation }
import ./src/layout { lay_out }
import ./src/parser
import ./src/places { is_outside_hidden_fallbacks }
import ./src/reporting { is_laid_out, report }
import ./src/transforms
import ./src/trimming { is_trimmed_from, trimmed, variable_spans, without_spaces }
import ./src/variables {
  choose_fallbacks, first_mentions, has_chain_and_fallback, is_first_missing, names_of,
}
import ./src/visiting { is_in_visiting_order }

pub type Expansion = reporting.Expansion
pub type InvalidSnippet = errors.InvalidSnippet
pub type MissingVariable = errors.MissingVariable
pub type Problem = errors.Problem
pub type TooLarge = errors.TooLarge
pub type UnknownBlank = errors.UnknownBlank
pub type Place = places.Place
pub type Style = transforms.Style
pub type Transform = transforms.Transform

// Expands a snippet with the values that have been entered so far, by blank number. The indentation
// is that of the line where the text will be inserted, and goes before each later line. It can be
// any text, such as "> " in a quoted reply.
//
// A short snippet can expand to gigabytes, so pass `max_size` for one that you don't trust. It
// limits the total bytes of the text and of the copies that are made on the way to it.
//
// `variables` has the texts that you already know, by name. They're never read as snippets, and the
// snippet needn't mention them all.
//
// `trim_line_ends` removes the spaces and tabs that end each line but the last. It leaves values as
// they are, and takes an empty blank or copy for text. `max_size` is counted before that.
pub fn expand(
  source: Str,
  indentation: Str = "",
  entered: Map<Int, Text> = Map(),
  max_size: Size = system.default_decode_limit,
  variables: Map<Text, Text> = Map(),
  trim_line_ends: Bool = false,
) -> Expansion fails InvalidSnippet | MissingVariable | UnknownBlank | TooLarge {
  // Every blank and copy is where it's said to be, and shows its blank's current value.
  claim if succeeds {
    every place in result.blanks { place.matches(result.text, result.values) }
  }

  claim if succeeds {
    every place in result.copies { place.matches(result.text, result.values) }
  }

  // The text is the whole snippet, filled in and indented, with a place for each slot. If trimming
  // is asked for, it's what trimming leaves of that.
  claim if succeeds and parser.parse(source) returns parsed {
    form = Form { source, snippet: parsed, indentation, entered, supplied: variables }
    if trim_line_ends {
      any whole: Expansion {
        is_laid_out(whole, form) and is_trimmed_from(result, whole, form)
      }
    } else {
      is_laid_out(result, form)
    }
  }

  // Trimming loses nothing but spaces and tabs.
  claim if succeeds and parser.parse(source) returns parsed {
    form = Form { source, snippet: parsed, indentation, entered, supplied: variables }
    without_spaces(result.text)
      == without_spaces(with_indentation(form.filled_in(none, result.values), indentation))
  }

  // Nothing that was entered is lost or changed.
  claim if succeeds {
    every number, value in entered { result.values.get(number) == value }
  }

  // Any other blank's value is its default, filled in with the current values.
  claim if succeeds and parser.parse(source) returns parsed {
    form = Form { source, snippet: parsed, indentation, entered, supplied: variables }
    (every number: Int { result.values.has(number) == parsed.blanks.has(number) })
      and (every number, value in result.values {
        entered.has(number) or value == form.filled_in(number, result.values)
      })
  }

  // Only the snippet's blanks are visited. One with no default is never left showing and unvisited.
  claim if succeeds and parser.parse(source) returns parsed {
    (every number in result.order() { parsed.blanks.has(number) })
      and every place in result.copies {
        parsed.blanks.get(place.number) is some(blank)
          and (blank.has_default or result.order().has(place.number))
      }
  }

  // I'm never sent to a blank that's only written in the fallbacks of variables that show a value.
  // This overlaps `is_laid_out` on purpose. That relies on `Form.is_in_use` to say which fallbacks
  // show, and this doesn't, so it would catch a slip there.
  claim if succeeds and parser.parse(source) returns parsed {
    every blank in result.blanks { is_outside_hidden_fallbacks(blank.number, parsed, variables) }
  }

  claim if succeeds { is_in_visiting_order(result.order()) }

  claim if succeeds { result.text.size <= max_size }

  // A snippet whose notation can't be read is refused, so the claims above cover every expansion.
  claim if not (parser.parse(source) returns _) { fails InvalidSnippet }

  // A snippet whose notation can be read is invalid exactly when it has a circle, whatever has been
  // entered. The circle that's reported is a real one.
  claim if parser.parse(source) returns parsed {
    (fails InvalidSnippet) == has_circle(parsed.blanks)
      and if fails InvalidSnippet { problem, .. } {
        problem is :circle(circle) and is_circle(parsed.blanks, circle)
      }
  }

  // The variable that's reported as missing is the first that is. If there's one, that's the
  // refusal whatever has been entered, unless choosing the fallbacks has used up `max_size`.
  claim if parser.parse(source) returns parsed {
    form = Form { source, snippet: parsed, indentation, entered, supplied: variables }
    (if fails MissingVariable { name, offset, .. } { is_first_missing(form, name, offset) })
      and if form.lacks_any() and not has_circle(parsed.blanks) {
        fails MissingVariable or (fails TooLarge and has_chain_and_fallback(parsed.variables))
      }
  }

  // A reply never goes out as "Dear ,".
  claim if succeeds and parser.parse(source) returns parsed {
    every variable in parsed.variables {
      if variable.notation == :braced and variable.within is none { variables.has(variable.name) }
    }
  }

  // Values are only refused for a number that was entered, and that the snippet doesn't have.
  claim if parser.parse(source) returns parsed {
    if fails UnknownBlank { number } { entered.has(number) and not parsed.blanks.has(number) }
  }

  // So any other snippet is expanded, unless it's too large.
  claim terminates
  claim never panics

  snippet = parser.parse(source)
  numbers = dependency_order(source, snippet)
  form = Form { source, snippet, indentation, entered, supplied: variables }
  var budget = Budget.new(max_size)

  // This comes before anything that depends on what was entered, so that typing can't change it.
  choices = choose_fallbacks(form, edit budget)
  refuse_unknown_blanks(form)
  filled = fill(form, choices, numbers, edit budget)
  layout = lay_out(form, choices, numbers, filled, edit budget)

  // This is the last use of the snippet, so a large one is freed before the places are reported.
  shown_variables = if trim_line_ends { variable_spans(form, filled) } else { [] }
  whole = report(layout, proof_only(form))
  if trim_line_ends { trimmed(whole, shown_variables) } else { whole }
}

// Returns the names of the variables that a snippet mentions, so that you only look up those. Each
// is there once, in the order first written, even if it's bare or in a default or a fallback.
pub fn variable_names(source: Str) -> List<Text> fails InvalidSnippet {
  claim if succeeds and parser.parse(source) returns parsed {
    result == first_mentions(parsed.variables)
  }

  // It refuses the same snippets as `expand`.
  claim if parser.parse(source) returns parsed { fails == has_circle(parsed.blanks) } else { fails }
  claim terminates
  claim never panics

  snippet = parser.parse(source)
  _ = dependency_order(source, snippet)  // This refuses a circle.
  names_of(snippet.variables)
}
