part of syntax

// The conditions that a snippet meets once it has been read, and the lemmas for building one.

pub spec fn Snippet.pieces_of(self, owner: Int?) -> [Piece] {
  number = owner else return @body
  blank = @blanks.get(number) else return []
  blank.default
}

pub spec fn Snippet.margin_in(self, owner: Int?) -> [u8] {
  number = owner else return []
  blank = @blanks.get(number) else return []
  @margins.bytes_of(blank.margin)
}

// Where a piece is in a snippet.
pub spec data Address { owner: Int?, index: Int }

pub spec fn Snippet.slot_at(self, at: Address) -> Slot? {
  if @pieces_of(at.owner).get(at.index) is some(:slot(slot)) { slot } else { none }
}

pub spec fn Snippet.variable_at(self, at: Address) -> Size? {
  if @pieces_of(at.owner).get(at.index) is some(:variable(index)) { index } else { none }
}

pub spec fn Snippet.is_home(self, slot: Slot) -> Bool {
  @blanks.get(slot.number) is some(blank) and blank.home == slot.offset
}

// Whether every slot has a blank and an offset of its own, and every blank's home is in its parent.
pub spec fn Snippet.is_linked(self) -> Bool {
  @slots_have_blanks() and @blanks_have_homes() and @has_distinct_offsets()
}

pub spec fn Snippet.slots_have_blanks(self) -> Bool {
  every at: Address {
    if @slot_at(at) is some(slot) {
      @blanks.get(slot.number) is some(blank)
        and if blank.home == slot.offset {
          blank.parent == at.owner
            and blank.within == slot.within
            and (slot.transforms.is_empty() or blank.default.is_empty())
        }
    }
  }
}

pub spec fn Snippet.blanks_have_homes(self) -> Bool {
  every number, blank in @blanks {
    any at: Address {
      @slot_at(at) is some(slot) and slot.number == number and slot.offset == blank.home
    }
  }
}

pub spec fn Snippet.has_distinct_offsets(self) -> Bool {
  every at: Address {
    every other: Address {
      if @slot_at(at) is some(a) and @slot_at(other) is some(b) and a.offset == b.offset {
        at == other
      }
    }
  }
}

// Whether every blank's and variable's margins can be looked up.
pub spec fn Snippet.holds_margins(self) -> Bool {
  (every _, blank in @blanks { @margins.has(blank.margin) }) and every variable in @variables {
    @margins.has(variable.margin) and @margins.has(variable.fallback_margin)
  }
}

// Whether every slot has the margin that's written in the source. That begins with the margin of
// the default that it's in, and with that of its own default.
pub spec fn Snippet.has_margins_of(self, source: [u8]) -> Bool {
  every at: Address {
    if @slot_at(at) is some(slot) {
      @has_margin_of(slot, at.owner, source)
        and if @is_home(slot) {
          @margin_in(slot.number).is_prefix_of(@margins.bytes_of(slot.margin))
        }
    }
  }
}

// A slot that's in no default or fallback has just its line's margin.
pub spec fn Snippet.has_margin_of(self, slot: Slot, owner: Int?, source: [u8]) -> Bool {
  @margins.has(slot.margin)
    and @margins.bytes_of(slot.margin) == margin_at(source, slot.offset, slot.openings)
    and @margin_in(owner).is_prefix_of(@margins.bytes_of(slot.margin))
    and if owner is none and slot.within is none { slot.openings.is_empty() }
}

// Whether every default's margin begins with that of the default around it, apart from some.
pub spec fn Snippet.has_nested_margins(self, apart_from: [Int]) -> Bool {
  every number, blank in @blanks {
    apart_from.has(number) or @margin_in(blank.parent).is_prefix_of(@margin_in(number))
  }
}

// Whether every variable is in the list, with the margin that's written in the source. That begins
// with the margin of the default that it's in.
pub spec fn Snippet.has_variables_of(self, source: [u8]) -> Bool {
  every at: Address {
    if @variable_at(at) is some(index) {
      @variables.get(index) is some(variable)
        and @margins.bytes_of(variable.margin)
          == margin_at(source, variable.offset, variable.openings)
        and @margin_in(at.owner).is_prefix_of(@margins.bytes_of(variable.margin))
        and if at.owner is none and variable.within is none { variable.openings.is_empty() }
    }
  }
}

// Whether they're in the order of the source, and each comes after the one whose fallback it's in.
pub spec fn are_in_source_order(variables: [Variable]) -> Bool {
  every j, variable in variables {
    (if variable.within is some(outer) { outer < j })
      and every i in 0..j { variables[i].offset < variable.offset }
  }
}

pub spec fn Snippet.is_well_formed(self, source: [u8]) -> Bool {
  @is_linked()
    and @holds_margins()
    and @has_margins_of(source)
    and @has_nested_margins([])
    and @has_variables_of(source)
    and are_in_source_order(@variables)
}

// Whether the numbers are those of blanks, and each comes after its parent.
pub spec fn Snippet.has_parents_first(self, numbers: [Int]) -> Bool {
  every i, number in numbers {
    @blanks.get(number) is some(blank)
      and if blank.parent is some(parent) { numbers[..i].has(parent) }
  }
}

pub spec fn Snippet.can_add(self, owner: Int?, slot: Slot, is_home: Bool) -> Bool {
  (if owner is some(number) { @blanks.has(number) })
    and if is_home {
      @pieces_of(slot.number).is_empty() and owner != slot.number
    } else {
      @blanks.get(slot.number) is some(blank) and blank.home != slot.offset
    }
}

// Whether this is `before` with one more slot, at the end of an owner's pieces.
pub spec fn Snippet.has_added(
  self,
  before: Snippet,
  owner: Int?,
  slot: Slot,
  is_home: Bool,
) -> Bool {
  end = Address { owner, index: before.pieces_of(owner).size }
  identical(@slot_at(end), some(slot))
    and (every at: Address { at == end or identical(@slot_at(at), before.slot_at(at)) })
    and (every at: Address { @variable_at(at) == before.variable_at(at) })
    and identical(@variables, before.variables)
    and identical(@margins, before.margins)
    and every number: Int {
      if is_home and number == slot.number {
        @blanks.get(number) is some(blank)
          and blank.home == slot.offset
          and blank.parent == owner
          and blank.within == slot.within
          and blank.margin == slot.margin
          and blank.default.is_empty()
      } else if before.blanks.get(number) is some(was) {
        @blanks.get(number) is some(blank)
          and identical(blank, Blank { ..was, default: blank.default })
          and (owner == number or blank.default.size == was.default.size)
      } else {
        not @blanks.has(number)
      }
    }
}

pub proof fn added_slot_is_linked(
  before: Snippet,
  after: Snippet,
  owner: Int?,
  slot: Slot,
  is_home: Bool,
) {
  require before.can_add(owner, slot, is_home) and after.has_added(before, owner, slot, is_home)
  require before.is_linked()
  require every at: Address {
    if before.slot_at(at) is some(other) {
      other.offset < slot.offset
        and if before.is_home(other) and owner == other.number { other.transforms.is_empty() }
    }
  }

  claim after.is_linked()
}

pub proof fn added_slot_has_margins(
  before: Snippet,
  after: Snippet,
  owner: Int?,
  slot: Slot,
  is_home: Bool,
  source: [u8],
) {
  require before.can_add(owner, slot, is_home) and after.has_added(before, owner, slot, is_home)
  require before.holds_margins() and before.has_margins_of(source)
  require before.has_variables_of(source) and before.has_margin_of(slot, owner, source)
  require every at: Address {
    if before.slot_at(at) is some(other) { other.offset < slot.offset }
  }

  claim after.holds_margins() and after.has_margins_of(source) and after.has_variables_of(source)
}

// Storing more margins changes none of a snippet's.
pub proof fn margins_are_kept(before: Snippet, after: Snippet, source: [u8]) {
  require identical(after.body, before.body) and identical(after.blanks, before.blanks)
  require identical(after.variables, before.variables) and after.margins.keeps(before.margins)
  require before.holds_margins() and before.has_margins_of(source)
  require before.has_variables_of(source)
  claim every at: Address { identical(after.slot_at(at), before.slot_at(at)) }
  claim every at: Address { after.variable_at(at) == before.variable_at(at) }
  claim every owner: Int? { after.margin_in(owner) == before.margin_in(owner) }
  claim after.holds_margins() and after.has_margins_of(source) and after.has_variables_of(source)
}

// A default's margin and that of the one around it are both part of its slot's.
pub proof fn margins_are_comparable(snippet: Snippet, source: [u8], number: Int) {
  require snippet.is_linked() and snippet.has_margins_of(source) and snippet.blanks.has(number)

  spec inner = snippet.margin_in(number)
  spec outer = snippet.margin_in(snippet.blanks[number].parent)
  claim if inner.size < outer.size { inner.is_prefix_of(outer) } else { outer.is_prefix_of(inner) }
}
