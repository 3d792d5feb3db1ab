// Puts the expanded text together, and finds where each blank and each copy is in it.
import ./budget { Budget }
import ./dependencies { is_dependency_order }
import ./filling { Filled, all_show, parts_join }
import ./form { Form, margin_is_due }
import ./indenting { indented, indented_size, indenting_twice, with_indentation }
import ./margins { slot_indentation }
import ./places { PlacedCopy, Place, are_all_copies, are_homes }
import ./syntax { Address, Slot }
import ./transforms { under }
import ./variables { Choices }
import ./visiting { blanks_at_home, is_reached }

// The copies are all the slots in the text but the homes, whether or not they'll be visited.
pub data Layout {
  text: Text,
  values: Map<Int, Text>,
  homes: Map<Int, Place> = Map(),
  copies: List<PlacedCopy> = [],
}

// `numbers` has the blanks in an order in which their defaults can be worked out.
pub fn lay_out(
  form: Form,
  choices: Choices,
  numbers: [Int],
  filled: Filled,
  edit budget: Budget,
) -> Layout {
  proved require form.snippet.is_well_formed(form.source) and filled.is_current(form)
  proved require choices.are_right(form) and is_dependency_order(form.snippet.blanks, numbers)
  proved require every number, _ in form.snippet.blanks {
    form.entered.has(number) or filled.defaults.has(number)
  }

  claim if succeeds {
    result.is_complete(form) and identical(result.values, filled.values)
  }

  claim if succeeds {
    result.text == with_indentation(filled.body.join(""), form.indentation)
  }

  claim if succeeds { result.text.size <= old budget.left }

  at_home = blanks_at_home(form, choices, numbers)
  showing_default = at_home.filter(number => not form.entered.has(number))
  layout = place_slots(form, choices, filled, showing_default, edit budget)
  proof parts_join(form, none, filled.body, filled.body.size, filled.values)
  prove every number in at_home { layout.homes.has(number) } by {
    home_shows_default(layout, form, showing_default, number)
  }

  prove every number: Int { layout.homes.has(number) == at_home.has(number) }
  prove every number: Int {
    layout.showing_default(form).has(number) == showing_default.has(number)
  }

  layout
}

// `showing_default` has the blanks whose defaults are in the text, each after its parent.
fn place_slots(
  form: Form,
  choices: Choices,
  filled: Filled,
  showing_default: [Int],
  edit budget: Budget,
) -> Layout {
  proved require form.snippet.is_well_formed(form.source) and filled.is_current(form)
  proved require choices.are_right(form) and showing_default.all_distinct(number => number)
  proved require every number in showing_default {
    filled.defaults.has(number) and not form.entered.has(number)
  }

  proved require every number in showing_default {
    form.snippet.blanks.get(number) is some(blank) and form.is_in_use(blank.within)
  }

  proved require form.snippet.has_parents_first(showing_default)
  claim if succeeds {
    result.is_right() and identical(result.values, filled.values)
  }

  claim if succeeds {
    result.text == with_indentation(filled.body.join(""), form.indentation)
  }

  claim if succeeds {
    result.follows(form) and result.has_just(form, showing_default)
  }

  claim if succeeds { result.text.size <= old budget.left }

  text = indented(filled.body.join(""), form.indentation, edit budget)
  var layout = Layout { text, values: filled.values }
  layout.add(form, choices, none, filled.body, 0, form.indentation, edit budget)
  for index, number in showing_default {
    invariant layout.is_right() and identical(layout.values, filled.values)
    invariant layout.follows(form)
    invariant layout.has_just(form, showing_default[..index])

    if form.snippet.blanks[number].default.is_empty() { continue }
    proof home_shows_default(layout, form, showing_default[..index], number)
    home = layout.homes[number]
    layout.add(
      form,
      choices,
      number,
      filled.defaults[number],
      home.start,
      home.indentation,
      edit budget,
    )
  }

  layout
}

// Adds the slots among an owner's pieces, whose texts are `parts` before they're indented, and
// begin at `start`.
fn Layout.add(
  edit self,
  form: Form,
  choices: Choices,
  owner: Int?,
  parts: [Text],
  start: Size,
  indentation: Str,
  edit budget: Budget,
) {
  proved require form.snippet.is_well_formed(form.source) and choices.are_right(form)
  proved require @is_right() and all_show(form, owner, parts, @values)
  proved require appears_at(@text, with_indentation(parts.join(""), indentation), start)
  proved require @follows(form) and @start_of(owner) == start
  proved require if owner is some(number) { form.snippet.blanks.has(number) }
  proved require indentation == form.indentation + form.snippet.margin_in(owner)
  proved require every at: Address {
    if form.snippet.slot_at(at) is some(slot) and at.owner == owner { not @has(form, slot) }
  }

  claim @is_right() and @text == old @text and identical(@values, old @values)
  claim @follows(form)
  claim if succeeds {
    every at: Address {
      if form.snippet.slot_at(at) is some(slot) {
        @has(form, slot)
          == ((old self).has(form, slot) or (at.owner == owner and form.is_in_use(slot.within)))
      }
    }
  }

  (pieces, outer) = form.snippet.contents_of(owner)
  var position = start
  for index, piece in pieces {
    invariant @is_right() and @text == old @text and identical(@values, old @values)
    invariant position == start + with_indentation(parts[..index].join(""), indentation).size
    invariant @follows(form) and @start_of(owner) == start
    invariant every at: Address {
      if form.snippet.slot_at(at) is some(slot) {
        @has(form, slot)
          == ((old self).has(form, slot)
            or (at.owner == owner and at.index < index and form.is_in_use(slot.within)))
      }
    }

    proof part_appears(@text, parts, index, indentation, start)
    end = position + indented_size(parts[index], indentation)
    if piece is :slot(slot) and choices.is_in_use(slot.within) {
      spec at = Address { owner, index }
      prove identical(form.snippet.slot_at(at), some(slot))
      proof margin_is_due(form, at)
      spaces = slot_indentation(form, slot, outer)
      budget.spend(indentation.size + spaces.size)
      proof indenting_twice(under(@values[slot.number], slot.transforms), spaces, indentation)
      proof parts_join(form, owner, parts, index, @values)
      place = Place {
        number: slot.number,
        start: position,
        end,
        transforms: slot.transforms,
        indentation: indentation + spaces,
      }

      prove place.matches(@text, @values)
      prove place.is_for(at, start, form, @values)
      @record(form, slot, place, proof_only(at))
    }

    position = end
  }
}

fn Layout.record(edit self, form: Form, slot: Slot, take place: Place, at: ProofOnly<Address>) {
  proved require form.snippet.is_linked() and identical(form.snippet.slot_at(at), some(slot))
  proved require @is_right() and place.matches(@text, @values)
  proved require @follows(form) and @places(place, at, form) and not @has(form, slot)
  claim @is_right() and @text == old @text and identical(@values, old @values)
  claim @follows(form) and @start_of(at.owner) == (old self).start_of(at.owner)
  claim every other: Address {
    if form.snippet.slot_at(other) is some(each) {
      @has(form, each) == ((old self).has(form, each) or other == at)
    }
  }

  blank = form.snippet.blanks[slot.number]
  if blank.home == slot.offset {
    @homes[slot.number] = place
  } else {
    can_stand_in = slot.is_repeat or not blank.has_default
    @copies.push(PlacedCopy { offset: slot.offset, depth: slot.depth, can_stand_in, place })
  }
}

// Whether it has the whole text, and the right place for each slot in that and for no other.
pub spec fn Layout.is_complete(self, form: Form) -> Bool {
  @text == with_indentation(form.filled_in(none, @values), form.indentation)
    and @is_right()
    and @follows(form)
    and @has_just(form, @showing_default(form))
    and every number, blank in form.snippet.blanks {
      @homes.has(number) == is_reached(blank, @homes.keys(), form)
    }
}

spec fn Layout.showing_default(self, form: Form) -> [Int] {
  @homes.keys().filter(number => not form.entered.has(number))
}

// Whether each place is that of a slot in the snippet, and no slot has two.
pub spec fn Layout.follows(self, form: Form) -> Bool {
  (every _, home in @homes {
    any at: Address {
      form.snippet.slot_at(at) is some(slot)
        and form.snippet.is_home(slot)
        and @places(home, at, form)
    }
  })
    and (every entry in @copies {
      any at: Address {
        entry.is_copy_at(at, form) and @places(entry.place, at, form)
      }
    })
    and @copies.all_distinct(entry => entry.offset)
}

pub spec fn Layout.places(self, place: Place, at: Address, form: Form) -> Bool {
  @start_of(at.owner) is some(start) and place.is_for(at, start, form, @values)
}

pub spec fn Layout.start_of(self, owner: Int?) -> Size? {
  if owner is some(number) { @homes.get(number)?.start } else { 0 }
}

// Whether the slots that have places are exactly those in the body and in these blanks' defaults,
// apart from those in unused fallbacks.
pub spec fn Layout.has_just(self, form: Form, numbers: [Int]) -> Bool {
  every at: Address {
    if form.snippet.slot_at(at) is some(slot) {
      @has(form, slot)
        == (form.is_in_use(slot.within) and if at.owner is some(number) { numbers.has(number) })
    }
  }
}

pub spec fn Layout.has(self, form: Form, slot: Slot) -> Bool {
  if form.snippet.is_home(slot) {
    @homes.has(slot.number)
  } else {
    @copies.any(entry => entry.offset == slot.offset)
  }
}

pub spec fn Layout.is_right(self) -> Bool {
  (every number, home in @homes { home.number == number and home.matches(@text, @values) })
    and every entry in @copies { entry.place.matches(@text, @values) }
}

// If some parts are in a text, then each is right after those before it.
pub proof fn part_appears(text: [u8], parts: [Text], index: Int, indentation: [u8], start: Int) {
  require 0 <= index < parts.size
  require appears_at(text, with_indentation(parts.join(""), indentation), start)

  spec before = with_indentation(parts[..index].join(""), indentation)
  spec part = with_indentation(parts[index], indentation)
  claim appears_at(text, part, start + before.size)
  claim with_indentation(parts[..index + 1].join(""), indentation).size == before.size + part.size
}

// Once its parent has been laid out, a blank has a place, which shows its default as it is.
proof fn home_shows_default(layout: Layout, form: Form, done: [Int], number: Int) {
  require form.snippet.is_linked() and layout.is_right() and layout.follows(form)
  require layout.has_just(form, done)
  require form.snippet.blanks.get(number) is some(blank)
    and form.is_in_use(blank.within)
    and if blank.parent is some(parent) { done.has(parent) }
  claim layout.homes.get(number) is some(home)
    and (form.entered.has(number)
      or home.indentation == form.indentation + form.snippet.margin_in(number))
    and (home.transforms.is_empty() or form.snippet.blanks[number].default.is_empty())
}

// What a layout's places come to, once the copies are put in order.
pub proof fn layout_is_reported(layout: Layout, form: Form, copies: [PlacedCopy]) {
  require layout.is_complete(form) and copies == layout.copies.sorted_by(entry => entry.offset)
  claim are_homes(layout.homes, form, layout.values)
  claim are_all_copies(copies, form, layout.homes, layout.values)
}
