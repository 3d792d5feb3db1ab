// Works out every blank's value, and what each piece of a snippet shows.
import ./budget { Budget }
import ./dependencies { is_dependency_order }
import ./indenting { indented, with_indentation, without_margin }
import ./syntax { Piece, Snippet }
import ./transforms { transformed, under }

// A snippet, with the values that have been entered.
pub data Form { snippet: read Snippet, entered: read Map<Int, Text> }

// `body` has the text of each piece of the snippet's body. `defaults` has the same for each
// default that hasn't been overwritten.
pub data Filled { values: Map<Int, Text>, defaults: Map<Int, List<Text>>, body: List<Text> }

pub fn fill(form: Form, numbers: [Int], edit budget: Budget) -> Filled {
  proved require is_dependency_order(form.snippet.blanks, numbers)
  claim if succeeds { result.is_current(form) }
  claim if succeeds {
    every number, _ in form.snippet.blanks {
      if form.entered.has(number) {
        result.values.get(number) == form.entered.get(number)
      } else {
        result.defaults.has(number)
      }
    }
  }

  var values = Map<Int, Text>(), defaults = Map<Int, List<Text>>()
  for index, number in numbers {
    invariant every other: Int { values.has(other) == numbers[..index].has(other) }
    invariant form.are_current(defaults, values)
    invariant every done, value in values {
      if form.entered.has(done) { form.entered.get(done) == value } else { defaults.has(done) }
    }

    if form.entered.get(number) is some(value) {
      values[number] = value
    } else {
      blank = form.snippet.blanks[number]
      parts = form.fill_pieces(blank.default, blank.margin, values, edit budget)
      values[number] = parts.join("")
      defaults[number] = parts
    }
  }

  body = form.fill_pieces(form.snippet.body, "", values, edit budget)
  Filled { values, defaults, body }
}

// From here on, `outer` is the margin of the default that the pieces are in, which they leave out.
fn Form.fill_pieces(
  self,
  pieces: [Piece],
  outer: Str,
  values: Map<Int, Text>,
  edit budget: Budget,
) -> List<Text> {
  claim if succeeds { @all_show(pieces, outer, result, values) }

  var parts = List<Text>()
  for piece in pieces { parts.push(@fill_piece(piece, outer, values, edit budget)) }
  parts
}

fn Form.fill_piece(
  self,
  piece: Piece,
  outer: Str,
  values: Map<Int, Text>,
  edit budget: Budget,
) -> Text {
  claim if succeeds { @shows(piece, outer, result, values) }

  match piece {
    :text(text) => text
    :line_break(margin) => "\n{margin.trim_prefix(outer)}"
    :slot(slot) => {
      shown = transformed(values[slot.number], slot.transforms, edit budget)
      indented(shown, @snippet.margin_of(slot, @entered).trim_prefix(outer), edit budget)
    }
  }
}

// Whether the body and the defaults all show the final values, and none that came before them.
pub spec fn Filled.is_current(self, form: Form) -> Bool {
  form.all_show(form.snippet.body, "", @body, @values) and form.are_current(@defaults, @values)
}

pub spec fn Form.are_current(self, defaults: Map<Int, List<Text>>, values: Map<Int, Text>) -> Bool {
  every number, parts in defaults {
    @snippet.blanks.get(number) is some(blank)
      and @all_show(blank.default, blank.margin, parts, values)
      and values.get(number) is some(value)
      and value == parts.join("")
  }
}

// Whether a text is what the pieces show, one after another.
pub spec fn Form.is_filled_in(
  self,
  pieces: [Piece],
  outer: [u8],
  text: [u8],
  values: Map<Int, Text>,
) -> Bool {
  any parts: List<Text> {
    @all_show(pieces, outer, parts, values) and text == parts.join("")
  }
}

pub spec fn Form.all_show(
  self,
  pieces: [Piece],
  outer: [u8],
  parts: [Text],
  values: Map<Int, Text>,
) -> Bool {
  parts.size == pieces.size
    and every i in 0..pieces.size { @shows(pieces[i], outer, parts[i], values) }
}

pub spec fn Form.shows(
  self,
  piece: Piece,
  outer: [u8],
  part: [u8],
  values: Map<Int, Text>,
) -> Bool {
  match piece {
    :text(text) => part == text
    :line_break(margin) => part == "\n" + without_margin(margin, outer)
    :slot(slot) => values.get(slot.number) is some(value)
      and part == with_indentation(
        under(value, slot.transforms),
        without_margin(@snippet.due_margin(slot, @entered), outer),
      )
  }
}
