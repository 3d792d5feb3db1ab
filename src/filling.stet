// Works out every blank's value, and what each piece of a snippet shows.
import ./budget { Budget }
import ./dependencies { is_dependency_order }
import ./errors { UnknownBlank }
import ./form { Form, margin_is_due }
import ./indenting { indented }
import ./margin_store { Margin }
import ./margins { line_indentation, slot_indentation, variable_indentation }
import ./syntax { Address, Piece }
import ./transforms { transformed }
import ./variables { Choices }

// `body` has the text of each piece of the snippet's body. `defaults` has the same for each
// default that hasn't been overwritten.
pub data Filled { values: Map<Int, Text>, defaults: Map<Int, List<Text>>, body: List<Text> }

pub fn refuse_unknown_blanks(form: Form) fails UnknownBlank {
  claim if succeeds {
    every number, _ in form.entered { form.snippet.blanks.has(number) }
  }

  claim if fails UnknownBlank { number } {
    form.entered.has(number) and not form.snippet.blanks.has(number)
  }

  for number, _ in form.entered {
    if not form.snippet.blanks.has(number) { fail UnknownBlank { number } }
  }
}

// `numbers` has the blanks in an order in which their defaults can be worked out.
pub fn fill(form: Form, choices: Choices, numbers: [Int], edit budget: Budget) -> Filled {
  proved require form.snippet.is_well_formed(form.source) and choices.are_right(form)
  proved require is_dependency_order(form.snippet.blanks, numbers)
  claim budget.left <= old budget.left
  claim if succeeds { result.is_current(form) }
  claim if succeeds {
    every number, _ in result.values { form.snippet.blanks.has(number) }
  }

  claim if succeeds {
    every number, _ in form.snippet.blanks {
      if form.entered.has(number) {
        result.values.get(number) == form.entered.get(number)
      } else {
        result.defaults.has(number)
      }
    }
  }

  claim if succeeds {
    every number, value in result.values {
      form.entered.has(number) or value == form.filled_in(number, result.values)
    }
  }

  var values = Map<Int, Text>(), defaults = Map<Int, List<Text>>()
  for index, number in numbers {
    invariant every other: Int { values.has(other) == numbers[..index].has(other) }
    invariant are_current(form, defaults, values)
    invariant every done, value in values {
      if form.entered.has(done) { form.entered.get(done) == value } else { defaults.has(done) }
    }

    if form.entered.get(number) is some(value) {
      values[number] = value
    } else {
      parts = fill_pieces(form, choices, number, values, edit budget)
      values[number] = parts.join("")
      defaults[number] = parts
    }
  }

  body = fill_pieces(form, choices, none, values, edit budget)
  prove every number, parts in defaults { values[number] == form.filled_in(number, values) } by {
    parts_join(form, number, parts, parts.size, values)
  }

  Filled { values, defaults, body }
}

fn fill_pieces(
  form: Form,
  choices: Choices,
  owner: Int?,
  values: Map<Int, Text>,
  edit budget: Budget,
) -> List<Text> {
  proved require form.snippet.is_well_formed(form.source) and choices.are_right(form)
  proved require if owner is some(number) { form.snippet.blanks.has(number) }
  proved require every index: Int {
    if form.snippet.slot_at(Address { owner, index }) is some(slot) { values.has(slot.number) }
  }

  claim budget.left <= old budget.left
  claim if succeeds { all_show(form, owner, result, values) }

  (pieces, outer) = form.snippet.contents_of(owner)
  var parts = List<Text>()
  for index, piece in pieces {
    invariant parts.size == index and every i in 0..index {
      shows(form, pieces[i], form.bytes_of(outer), parts[i], values)
    }

    proof margin_is_due(form, Address { owner, index })
    parts.push(fill_piece(form, choices, piece, outer, values, edit budget))
  }

  parts
}

// `outer` is the margin of the default that the piece is in, which it leaves out.
fn fill_piece(
  form: Form,
  choices: Choices,
  piece: Piece,
  outer: Margin,
  values: Map<Int, Text>,
  edit budget: Budget,
) -> Text {
  proved require if piece is :slot(slot) {
    values.has(slot.number) and form.can_place(slot, form.bytes_of(outer))
  }

  proved require if piece is :variable(index) {
    form.can_place_variable(index, form.bytes_of(outer))
  }

  proved require choices.are_right(form)
    and form.snippet.shared_margins_are_in(form.snippet.margins)
  proved require form.snippet.margins.has(outer)
  claim budget.left <= old budget.left
  claim if succeeds { shows(form, piece, form.bytes_of(outer), result, values) }

  match piece {
    :text(text, within) => if choices.is_in_use(within) { text } else { "" }
    :line_break(spaces, within) => {
      if not choices.is_in_use(within) { return "" }
      "\n{line_indentation(form, spaces, within, outer, edit budget)}"
    }
    :slot(slot) => {
      if not choices.is_in_use(slot.within) { return "" }
      shown = transformed(values[slot.number], slot.transforms, edit budget)
      indented(shown, slot_indentation(form, slot, outer), edit budget)
    }
    :variable(index) => fill_variable(form, choices, index, outer, edit budget)
  }
}

fn fill_variable(
  form: Form,
  choices: Choices,
  index: Size,
  outer: Margin,
  edit budget: Budget,
) -> Text {
  proved require form.can_place_variable(index, form.bytes_of(outer)) and choices.are_right(form)
  proved require form.snippet.margins.has(outer)
  claim budget.left <= old budget.left
  claim if succeeds { result == form.shown_for(index, form.bytes_of(outer)) }

  variable = form.snippet.variables[index]

  // A fallback that's used is shown by the pieces that follow.
  if not choices.is_in_use(variable.within) or choices.fallbacks.has(index) { return "" }

  // Only a bare name can be needed and not supplied.
  value = form.supplied.get(variable.name) else return "${variable.name}"
  spaces = variable_indentation(form, index, outer)
  if choices.transformed.get(index) is some(shown) { return indented(shown, spaces, edit budget) }
  indented(transformed(value, variable.transforms, edit budget), spaces, edit budget)
}

// Whether the body and the defaults all show the final values, and none that came before them.
pub spec fn Filled.is_current(self, form: Form) -> Bool {
  all_show(form, none, @body, @values) and are_current(form, @defaults, @values)
}

pub spec fn are_current(
  form: Form,
  defaults: Map<Int, List<Text>>,
  values: Map<Int, Text>,
) -> Bool {
  every number, parts in defaults {
    all_show(form, number, parts, values)
      and values.get(number) is some(value)
      and value == parts.join("")
  }
}

pub spec fn all_show(form: Form, owner: Int?, parts: [Text], values: Map<Int, Text>) -> Bool {
  pieces = form.snippet.pieces_of(owner)
  parts.size == pieces.size and every i in 0..pieces.size {
    shows(form, pieces[i], form.snippet.margin_in(owner), parts[i], values)
  }
}

pub spec fn shows(
  form: Form,
  piece: Piece,
  outer: [u8],
  part: [u8],
  values: Map<Int, Text>,
) -> Bool {
  part == form.shown(piece, outer, values) and if piece is :slot(slot) { values.has(slot.number) }
}

pub proof fn parts_join(
  form: Form,
  owner: Int?,
  parts: [Text],
  count: Int,
  values: Map<Int, Text>,
) {
  require all_show(form, owner, parts, values) and 0 <= count <= parts.size
  decreases count
  claim parts[..count].join("") == form.filled_up_to(owner, count, values)

  if count > 0 { parts_join(form, owner, parts, count - 1, values) }
}
