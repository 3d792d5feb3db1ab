// Where a blank or a copy is in the text, and what it takes for that to be right.
import ./form { Form }
import ./indenting { with_indentation }
import ./syntax { Address }
import ./transforms { Transform, under }

// Where a blank or a copy is. `text[start..end]`, in bytes, is the blank's value under the
// transforms, with the indentation after each line break.
pub data Place {
  number: Int,
  start: Size,
  end: Size,
  transforms: List<Transform>,
  indentation: Text,
}

// Whether the text at this place is its blank's value, transformed and indented.
pub spec fn Place.matches(self, text: [u8], values: Map<Int, Text>) -> Bool {
  @start <= @end <= text.size
    and values.get(@number) is some(value)
    and text[@start..@end] == with_indentation(under(value, @transforms), @indentation)
}

// Whether this place has the number, the transforms and the indentation of the slot at an address,
// and begins right after what's written before that slot. Its owner's text begins at `owner_start`.
internal spec fn Place.is_for(
  self,
  at: Address,
  owner_start: Int,
  form: Form,
  values: Map<Int, Text>,
) -> Bool {
  slot = form.snippet.slot_at(at) else return false
  before = form.filled_up_to(at.owner, at.index, values)
  @number == slot.number
    and @transforms == slot.transforms
    and @indentation == form.indentation + form.due_margin(slot)
    and @start
      == owner_start
        + with_indentation(before, form.indentation + form.snippet.margin_in(at.owner)).size
}

// The same, for a slot that's in the text: in the body, or in the default of one of the blanks that
// are visited, if that hasn't been overwritten.
internal spec fn Place.is_shown_at(
  self,
  at: Address,
  form: Form,
  blanks: [Place],
  values: Map<Int, Text>,
) -> Bool {
  number = at.owner else return @is_for(at, 0, form, values)
  not form.entered.has(number) and any blank in blanks {
    blank.number == number and @is_for(at, blank.start, form, values)
  }
}

// Whether each place is for its blank's home.
pub spec fn are_homes(blanks: [Place], form: Form, values: Map<Int, Text>) -> Bool {
  every place in blanks {
    any at: Address {
      form.snippet.slot_at(at) is some(slot)
        and form.snippet.is_home(slot)
        and place.is_shown_at(at, form, blanks, values)
    }
  }
}

// Whether there's one place for each of the other slots that are in the text, and no more. Each
// comes with its slot's offset, and they're in the order in which they're written.
pub spec fn are_all_copies(
  copies: [(Size, Place)],
  form: Form,
  blanks: [Place],
  values: Map<Int, Text>,
) -> Bool {
  (every i in 1..copies.size { copies[i - 1].0 < copies[i].0 })
    and (every entry in copies {
      any at: Address {
        form.snippet.copy_at(at) == entry.0 and entry.1.is_shown_at(at, form, blanks, values)
      }
    })
    and every at: Address {
      if form.snippet.copy_at(at) is some(offset) and is_in_text(at.owner, form, blanks) {
        copies.any(entry => entry.0 == offset)
      }
    }
}

spec fn is_in_text(owner: Int?, form: Form, blanks: [Place]) -> Bool {
  number = owner else return true
  not form.entered.has(number) and blanks.any(blank => blank.number == number)
}
