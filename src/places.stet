// Where a blank or a copy is in the text, and what it takes for that to be right.
import ./form { Form }
import ./indenting { with_indentation }
import ./syntax { Address, Snippet }
import ./transforms { Transform, under }

// Where a blank or a copy is. `text[start..end]`, in bytes, is the blank's value under the
// transforms, with the indentation after each line break.
pub data Place {
  number: Int,
  start: Size,
  end: Size,
  transforms: List<Transform>,
  indentation: Text,
}

// A copy that's in the text, with what it takes to choose among a blank's copies. It doesn't borrow
// its slot, so that a large snippet can be freed before the copies are reported.
pub data PlacedCopy { offset: Size, depth: Size, can_stand_in: Bool, place: Place }

// Any copy can be visited if its blank has no default. If it has one, only a repeat of that can.
pub spec fn PlacedCopy.is_copy_at(self, at: Address, form: Form) -> Bool {
  slot = form.snippet.slot_at(at) else return false
  blank = form.snippet.blanks.get(slot.number) else return false
  blank.home != slot.offset
    and @offset == slot.offset
    and @depth == slot.depth
    and @can_stand_in == if blank.has_default { slot.is_repeat } else { true }
}

// Whether the text at this place is its blank's value, transformed and indented.
pub spec fn Place.matches(self, text: [u8], values: Map<Int, Text>) -> Bool {
  @start <= @end <= text.size
    and values.get(@number) is some(value)
    and text[@start..@end] == with_indentation(under(value, @transforms), @indentation)
}

// Whether this place has the number, the transforms and the indentation of the slot at an address,
// which is in no unused fallback, and begins right after what's written before that slot. Its
// owner's text begins at `owner_start`.
internal spec fn Place.is_for(
  self,
  at: Address,
  owner_start: Int,
  form: Form,
  values: Map<Int, Text>,
) -> Bool {
  slot = form.snippet.slot_at(at) else return false
  before = form.filled_up_to(at.owner, at.index, values)
  form.is_in_use(slot.within)
    and @number == slot.number
    and @transforms == slot.transforms
    and @indentation == form.indentation + form.due_margin(slot)
    and @start
      == owner_start
        + with_indentation(before, form.indentation + form.snippet.margin_in(at.owner)).size
}

// The same, for a slot that's in the text: in the body, or in the default of a blank whose home
// is, if that hasn't been overwritten.
internal spec fn Place.is_shown_at(
  self,
  at: Address,
  form: Form,
  homes: Map<Int, Place>,
  values: Map<Int, Text>,
) -> Bool {
  number = at.owner else return @is_for(at, 0, form, values)
  not form.entered.has(number)
    and homes.get(number) is some(home)
    and @is_for(at, home.start, form, values)
}

// Whether each place is for its blank's home.
pub spec fn are_homes(homes: Map<Int, Place>, form: Form, values: Map<Int, Text>) -> Bool {
  every number, place in homes {
    place.number == number and any at: Address {
      form.snippet.slot_at(at) is some(slot)
        and form.snippet.is_home(slot)
        and place.is_shown_at(at, form, homes, values)
    }
  }
}

// Whether there's one place for each of the other slots that are in the text, and no more.
// They're in the order in which they're written.
pub spec fn are_all_copies(
  copies: [PlacedCopy],
  form: Form,
  homes: Map<Int, Place>,
  values: Map<Int, Text>,
) -> Bool {
  are_in_written_order(copies)
    and (every entry in copies {
      any at: Address {
        entry.is_copy_at(at, form) and entry.place.is_shown_at(at, form, homes, values)
      }
    })
    and every at: Address {
      if form.snippet.slot_at(at) is some(slot)
          and not form.snippet.is_home(slot)
          and form.is_in_use(slot.within)
          and is_in_text(at.owner, form, homes) {
        copies.any(entry => entry.offset == slot.offset)
      }
    }
}

pub spec fn are_in_written_order(copies: [PlacedCopy]) -> Bool {
  every j in 0..copies.size {
    every i in 0..j { copies[i].offset < copies[j].offset }
  }
}

spec fn is_in_text(owner: Int?, form: Form, homes: Map<Int, Place>) -> Bool {
  number = owner else return true
  not form.entered.has(number) and homes.has(number)
}

// Whether a blank is written somewhere that isn't the fallback of a variable that has a value to
// show. It's for a second check in `expand`, and so mustn't use Form's account of fallbacks.
pub spec fn is_outside_hidden_fallbacks(
  number: Int,
  snippet: Snippet,
  supplied: Map<Text, Text>,
) -> Bool {
  any at: Address {
    snippet.slot_at(at) is some(slot)
      and slot.number == number
      and if slot.within is some(index) {
        snippet.variables.get(index) is some(variable)
          and if supplied.get(variable.name) is some(value) {
            under(value, variable.transforms).size == 0
          }
      }
  }
}

pub proof fn places_are_outside_hidden_fallbacks(
  form: Form,
  homes: Map<Int, Place>,
  copies: [PlacedCopy],
  values: Map<Int, Text>,
) {
  require are_homes(homes, form, values) and are_all_copies(copies, form, homes, values)
  claim every _, home in homes {
    is_outside_hidden_fallbacks(home.number, form.snippet, form.supplied)
  }

  claim every entry in copies {
    is_outside_hidden_fallbacks(entry.place.number, form.snippet, form.supplied)
  }
}
