// A snippet with all that its caller supplied, and what its pieces are then meant to show.
import ./indenting { with_indentation, without_margin }
import ./lines { are_spaces, margin_at }
import ./margin_store { Margin }
import ./syntax { Address, Piece, Slot, Snippet, Variable, Within }
import ./transforms { under }

pub data Form {
  source: Str,
  snippet: read Snippet,
  indentation: Str,
  entered: read Map<Int, Text>,
  supplied: read Map<Text, Text>,
}

pub spec fn Form.bytes_of(self, margin: Margin) -> [u8] { @snippet.margins.bytes_of(margin) }

// Whether a slot has a blank and the margin that's written, which begins with `outer` and has no
// line break.
pub spec fn Form.can_place(self, slot: Slot, outer: [u8]) -> Bool {
  @snippet.blanks.has(slot.number)
    and @snippet.shared_margins_are_in(@snippet.margins)
    and @snippet.margins.has(slot.margin)
    and @snippet.margins.bytes_of(slot.margin) == margin_at(@source, slot.offset, slot.openings)
    and outer.is_prefix_of(@due_margin(slot))
    and are_spaces(@due_margin(slot))
}

// The same for a variable, which also has to come after the one whose fallback it's in.
pub spec fn Form.can_place_variable(self, index: Int, outer: [u8]) -> Bool {
  variable = @snippet.variables.get(index) else return false
  margin = margin_at(@source, variable.offset, variable.openings)
  @snippet.margins.has(variable.margin)
    and @snippet.margins.bytes_of(variable.margin) == margin
    and (if variable.within is some(around) { around < index })
    and outer.is_prefix_of(margin)
}

// A slot's whole margin, for claims, which take it from the source and not from the parser.
pub spec fn Form.due_margin(self, slot: Slot) -> [u8] {
  if @snippet.is_home(slot) and not @entered.has(slot.number) {
    @snippet.margin_in(slot.number)
  } else {
    margin_at(@source, slot.offset, slot.openings)
  }
}

// An owner's pieces, filled in with these values.
pub spec fn Form.filled_in(self, owner: Int?, values: Map<Int, Text>) -> [u8] {
  @filled_up_to(owner, @snippet.pieces_of(owner).size, values)
}

pub spec fn Form.filled_up_to(self, owner: Int?, count: Int, values: Map<Int, Text>) -> [u8] {
  decreases max(count, 0)

  piece = @snippet.pieces_of(owner).get(count - 1) else return []
  @filled_up_to(owner, count - 1, values) + @shown(piece, @snippet.margin_in(owner), values)
}

// What a piece shows, in a default whose margin is `outer`.
pub spec fn Form.shown(self, piece: Piece, outer: [u8], values: Map<Int, Text>) -> [u8] {
  match piece {
    :text(text, within) => if @is_in_use(within) { text } else { [] }
    :line_break(spaces, within) => if @is_in_use(within) {
      "\n" + without_margin(@line_margin(spaces, within), outer)
    } else {
      []
    }
    :slot(slot) => {
      if not @is_in_use(slot.within) { return [] }
      value = values.get(slot.number) else return []
      with_indentation(under(value, slot.transforms), without_margin(@due_margin(slot), outer))
    }
    :variable(index) => @shown_for(index, outer)
  }
}

// Whether what's written there is part of its body or default: every fallback around it is used.
pub spec fn Form.is_in_use(self, within: Within) -> Bool {
  decreases if within is some(index) { index + 1 } else { 0 }

  index = within else return true
  variable = @snippet.variables.get(index) else return false
  if variable.within is some(outer) and outer >= index { return false }
  @falls_back(variable) and @is_in_use(variable.within)
}

pub spec fn Form.falls_back(self, variable: Variable) -> Bool {
  variable.notation == :with_fallback
    and if @supplied.get(variable.name) is some(value) {
      under(value, variable.transforms).size == 0
    }
}

// Whether the body or a default needs a variable, which has no fallback and wasn't supplied. It
// doesn't matter what was entered.
pub spec fn Form.lacks(self, variable: Variable) -> Bool {
  variable.notation == :braced and not @supplied.has(variable.name) and @is_in_use(variable.within)
}

pub spec fn Form.lacks_any(self) -> Bool {
  any variable in @snippet.variables { @lacks(variable) }
}

// A fallback's lines of just spaces get the margin that its others share, unless they begin with
// it.
pub spec fn Form.line_margin(self, written: [u8], within: Within) -> [u8] {
  index = within else return written
  variable = @snippet.variables.get(index) else return written
  shared = @snippet.margins.bytes_of(variable.shared_margin)
  if shared.is_prefix_of(written) { written } else { shared }
}

// What a variable's own piece shows. A fallback that's used is shown by the pieces that follow.
pub spec fn Form.shown_for(self, index: Int, outer: [u8]) -> [u8] {
  variable = @snippet.variables.get(index) else return []
  if not @is_in_use(variable.within) or @falls_back(variable) { return [] }
  if @supplied.get(variable.name) is some(value) {
    margin = without_margin(margin_at(@source, variable.offset, variable.openings), outer)
    with_indentation(under(value, variable.transforms), margin)
  } else if variable.notation == :bare {
    "$" + variable.name
  } else {
    []
  }
}

pub proof fn margin_is_due(form: Form, at: Address) {
  require form.snippet.is_well_formed(form.source)
  claim if form.snippet.slot_at(at) is some(slot) {
    form.can_place(slot, form.snippet.margin_in(at.owner))
  }

  claim if form.snippet.variable_at(at) is some(index) {
    form.can_place_variable(index, form.snippet.margin_in(at.owner))
  }
}
