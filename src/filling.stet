// Works out every blank's value, and what each piece of a snippet shows.
import ./budget { Budget }
import ./indenting { indented, with_indentation }
import ./syntax { Blank, Piece, Snippet }
import ./transforms { transformed, under }

// `body` has the text of each piece of the snippet's body. `defaults` has the same for each
// default that hasn't been overwritten.
pub data Filled { values: Map<Int, Text>, defaults: Map<Int, List<Text>>, body: List<Text> }

pub fn fill(snippet: Snippet, entered: Map<Int, Text>, edit budget: Budget) -> Filled {
  claim if succeeds { result.is_current(snippet) }
  claim if succeeds {
    every number, _ in snippet.blanks {
      if entered.has(number) {
        result.values.get(number) == entered.get(number)
      } else {
        result.defaults.has(number)
      }
    }
  }

  var values = Map<Int, Text>(), defaults = Map<Int, List<Text>>()
  for number, blank in snippet.blanks {
    invariant every done, _ in values { not _rest.has(done) }
    invariant are_current(defaults, snippet.blanks, values)
    invariant every done, _ in snippet.blanks {
      _rest.has(done)
        or if entered.has(done) {
          values.get(done) == entered.get(done)
        } else {
          defaults.has(done)
        }
    }

    if entered.get(number) is some(value) {
      values[number] = value
    } else {
      parts = fill_pieces(blank.default, values, edit budget)
      values[number] = parts.join("")
      defaults[number] = parts
    }
  }

  body = fill_pieces(snippet.body, values, edit budget)
  Filled { values, defaults, body }
}

fn fill_pieces(pieces: [Piece], values: Map<Int, Text>, edit budget: Budget) -> List<Text> {
  claim if succeeds { all_show(pieces, result, values) }

  var parts = List<Text>()
  for piece in pieces { parts.push(fill_piece(piece, values, edit budget)) }
  parts
}

fn fill_piece(piece: Piece, values: Map<Int, Text>, edit budget: Budget) -> Text {
  claim if succeeds { shows(piece, result, values) }

  match piece {
    :text(text) => text
    :line_break(margin) => "\n{margin}"
    :slot(slot) => {
      shown = transformed(values[slot.number], slot.transforms, edit budget)
      indented(shown, slot.margin, edit budget)
    }
  }
}

// Whether the body and the defaults all show the final values, and none that came before them.
pub spec fn Filled.is_current(self, snippet: Snippet) -> Bool {
  all_show(snippet.body, @body, @values) and are_current(@defaults, snippet.blanks, @values)
}

pub spec fn are_current(
  defaults: Map<Int, List<Text>>,
  blanks: Map<Int, Blank>,
  values: Map<Int, Text>,
) -> Bool {
  every number, parts in defaults {
    blanks.get(number) is some(blank)
      and all_show(blank.default, parts, values)
      and values.get(number) is some(value)
      and value == parts.join("")
  }
}

// Whether a text is what the pieces show, one after another.
pub spec fn is_filled_in(pieces: [Piece], text: [u8], values: Map<Int, Text>) -> Bool {
  any parts: List<Text> { all_show(pieces, parts, values) and text == parts.join("") }
}

pub spec fn all_show(pieces: [Piece], parts: [Text], values: Map<Int, Text>) -> Bool {
  parts.size == pieces.size and every i in 0..pieces.size { shows(pieces[i], parts[i], values) }
}

pub spec fn shows(piece: Piece, part: [u8], values: Map<Int, Text>) -> Bool {
  match piece {
    :text(text) => part == text
    :line_break(margin) => part == "\n" + margin
    :slot(slot) => values.get(slot.number) is some(value)
      and part == with_indentation(under(value, slot.transforms), slot.margin)
  }
}
