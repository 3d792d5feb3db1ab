part of syntax

// The conditions that a snippet meets once it has been read, and the lemmas for building one.

pub spec fn Snippet.is_well_formed(self, source: [u8]) -> Bool {
  @is_linked()
    and are_in_source_order(@variables)
    and @has_written_margins(source, @margins)
    and @shared_margins_are_in(@margins)
    and @margins_nest((owner, margin) => @margins.starts_with(margin, @shared_margin_of(owner)))
}

pub spec fn Snippet.pieces_of(self, owner: Int?) -> [Piece] {
  number = owner else return @body
  blank = @blanks.get(number) else return []
  blank.default
}

pub spec fn Snippet.shared_margin_of(self, owner: Int?) -> Margin {
  number = owner else return Margin {}
  blank = @blanks.get(number) else return Margin {}
  blank.shared_margin
}

// The spaces and tabs that an owner's text leaves out of its lines.
pub spec fn Snippet.margin_in(self, owner: Int?) -> [u8] {
  @margins.bytes_of(@shared_margin_of(owner))
}

// Where a piece is in a snippet.
pub spec data Address { owner: Int?, index: Int }

pub spec fn Snippet.slot_at(self, at: Address) -> Slot? {
  if @pieces_of(at.owner).get(at.index) is some(:slot(slot)) { slot } else { none }
}

pub spec fn Snippet.variable_at(self, at: Address) -> Size? {
  if @pieces_of(at.owner).get(at.index) is some(:variable(index)) { index } else { none }
}

pub spec fn Snippet.is_home(self, slot: Slot) -> Bool {
  @blanks.get(slot.number) is some(blank) and blank.home == slot.offset
}

// Whether every slot has a blank and an offset of its own, and every blank's home is in its parent.
pub spec fn Snippet.is_linked(self) -> Bool {
  @slots_have_blanks() and @blanks_have_homes() and @has_distinct_offsets()
}

pub spec fn Snippet.slots_have_blanks(self) -> Bool {
  every at: Address {
    if @slot_at(at) is some(slot) {
      @blanks.get(slot.number) is some(blank)
        and if blank.home == slot.offset {
          blank.parent == at.owner
            and blank.within == slot.within
            and (slot.transforms.is_empty() or blank.default.is_empty())
        }
    }
  }
}

pub spec fn Snippet.blanks_have_homes(self) -> Bool {
  every number, blank in @blanks {
    any at: Address {
      @slot_at(at) is some(slot) and slot.number == number and slot.offset == blank.home
    }
  }
}

pub spec fn Snippet.has_distinct_offsets(self) -> Bool {
  every at: Address {
    every other: Address {
      if @slot_at(at) is some(a) and @slot_at(other) is some(b) and a.offset == b.offset {
        at == other
      }
    }
  }
}

pub spec fn Snippet.shared_margins_are_in(self, store: MarginStore) -> Bool {
  (every _, blank in @blanks { store.has(blank.shared_margin) })
    and every variable in @variables { store.has(variable.shared_margin) }
}

// Whether every slot and variable has the margin that the source gives it. One that's in no default
// or fallback has just its line's spaces.
pub spec fn Snippet.has_written_margins(self, source: [u8], store: MarginStore) -> Bool {
  (every at: Address {
    if @slot_at(at) is some(slot) {
      store.holds(slot.margin, margin_at(source, slot.offset, slot.openings))
        and if at.owner is none and slot.within is none { slot.openings.is_empty() }
    }
  })
    and every at: Address {
      if @variable_at(at) is some(index) {
        @variables.get(index) is some(variable)
          and store.holds(variable.margin, margin_at(source, variable.offset, variable.openings))
          and if at.owner is none and variable.within is none { variable.openings.is_empty() }
      }
    }
}

// Whether every margin in a default begins with the default's shared margin, as its home's does.
// The test for that is a parameter, since the reader has to allow for defaults that are still open.
pub spec fn Snippet.margins_nest(self, has_shared: fn(Int?, Margin) -> Bool) -> Bool {
  (every at: Address {
    if @slot_at(at) is some(slot) {
      has_shared(at.owner, slot.margin)
        and if @is_home(slot) { has_shared(slot.number, slot.margin) }
    }
  })
    and (every at: Address {
      if @variable_at(at) is some(index) and @variables.get(index) is some(variable) {
        has_shared(at.owner, variable.margin)
      }
    })
    and every _, blank in @blanks { has_shared(blank.parent, blank.shared_margin) }
}

// Whether they're in the order of the source, and each comes after the one whose fallback it's in.
pub spec fn are_in_source_order(variables: [Variable]) -> Bool {
  every j, variable in variables {
    (if variable.within is some(outer) { outer < j })
      and every i in 0..j { variables[i].offset < variable.offset }
  }
}

// Whether the numbers are those of blanks, and each comes after its parent.
pub spec fn Snippet.has_parents_first(self, numbers: [Int]) -> Bool {
  every i, number in numbers {
    @blanks.get(number) is some(blank)
      and if blank.parent is some(parent) { numbers[..i].has(parent) }
  }
}

pub spec fn Snippet.can_add(self, owner: Int?, slot: Slot, is_home: Bool) -> Bool {
  (if owner is some(number) { @blanks.has(number) })
    and if is_home {
      @pieces_of(slot.number).is_empty() and owner != slot.number
    } else {
      @blanks.get(slot.number) is some(blank) and blank.home != slot.offset
    }
}

// Whether this is `before` with one more slot, at the end of an owner's pieces.
pub spec fn Snippet.has_added(
  self,
  before: Snippet,
  owner: Int?,
  slot: Slot,
  is_home: Bool,
) -> Bool {
  end = Address { owner, index: before.pieces_of(owner).size }
  identical(@slot_at(end), some(slot))
    and (every at: Address { at == end or identical(@slot_at(at), before.slot_at(at)) })
    and (every at: Address { @variable_at(at) == before.variable_at(at) })
    and identical(@variables, before.variables)
    and every number: Int {
      if is_home and number == slot.number {
        @blanks.get(number) is some(blank)
          and blank.home == slot.offset
          and blank.parent == owner
          and blank.within == slot.within
          and blank.shared_margin == slot.margin
          and blank.default.is_empty()
      } else if before.blanks.get(number) is some(was) {
        @blanks.get(number) is some(blank)
          and identical(blank, Blank { ..was, default: blank.default })
          and (owner == number or blank.default.size == was.default.size)
      } else {
        not @blanks.has(number)
      }
    }
}

pub proof fn added_slot_is_linked(
  before: Snippet,
  after: Snippet,
  owner: Int?,
  slot: Slot,
  is_home: Bool,
) {
  require before.can_add(owner, slot, is_home) and after.has_added(before, owner, slot, is_home)
  require before.is_linked()
  require every at: Address {
    if before.slot_at(at) is some(other) {
      other.offset < slot.offset
        and if before.is_home(other) and owner == other.number { other.transforms.is_empty() }
    }
  }

  claim after.is_linked()
}
