// Puts the expanded text together, and finds where each blank and each copy is in it.
import ./budget { Budget }
import ./filling { Filled, all_show }
import ./form { Form }
import ./indenting { indented, indented_size, indenting_twice, with_indentation }
import ./syntax { Address }
import ./transforms { Transform, under }

// Where a blank or a copy is. `text[start..end]`, in bytes, is the blank's value under the
// transforms, with the indentation after each line break.
pub data Place {
  number: Int,
  start: Size,
  end: Size,
  transforms: List<Transform>,
  indentation: Text,
}

// Each copy comes with its offset in the source. That tells the order of two in the text even if
// they're empty.
pub data Layout {
  text: Text,
  values: Map<Int, Text>,
  homes: Map<Int, Place> = Map(),
  copies: List<(Size, Place)> = [],
}

// `showing_default` has the blanks whose defaults are in the text, each after its parent.
pub fn lay_out(form: Form, filled: Filled, showing_default: [Int], edit budget: Budget) -> Layout {
  proved require form.snippet.is_well_formed(form.source) and filled.is_current(form)
  claim if succeeds {
    result.is_right() and identical(result.values, filled.values)
  }

  claim if succeeds {
    result.text == with_indentation(filled.body.join(""), form.indentation)
  }

  text = indented(filled.body.join(""), form.indentation, edit budget)
  var layout = Layout { text, values: filled.values }
  layout.add(form, none, filled.body, 0, form.indentation, edit budget)
  for number in showing_default {
    invariant layout.is_right() and identical(layout.values, filled.values)

    if form.snippet.blanks[number].default.is_empty() { continue }
    home = layout.homes[number]
    if not home.transforms.is_empty() { panic("a slot that has a default has no transforms") }
    layout.add(form, number, filled.defaults[number], home.start, home.indentation, edit budget)
  }

  layout
}

// Adds the slots among an owner's pieces, whose texts are `parts` before they're indented, and
// begin at `start`.
fn Layout.add(
  edit self,
  form: Form,
  owner: Int?,
  parts: [Text],
  start: Size,
  indentation: Str,
  edit budget: Budget,
) {
  proved require form.snippet.is_well_formed(form.source)
  proved require @is_right() and all_show(form, owner, parts, @values)
  proved require appears_at(@text, with_indentation(parts.join(""), indentation), start)
  claim @is_right() and @text == old @text and identical(@values, old @values)

  (pieces, outer) = form.snippet.contents_of(owner)
  var at = start
  for index, piece in pieces {
    invariant at == start + with_indentation(parts[..index].join(""), indentation).size

    proof part_appears(@text, parts, index, indentation, start)
    end = at + indented_size(parts[index], indentation)
    if piece is :slot(slot) {
      prove identical(form.snippet.slot_at(Address { owner, index }), some(slot))
      prove form.margin_of(slot) == form.due_margin(slot)
      margin = form.margin_of(slot).trim_prefix(outer)
      budget.spend(indentation.size + margin.size)
      proof indenting_twice(under(@values[slot.number], slot.transforms), margin, indentation)
      place = Place {
        number: slot.number,
        start: at,
        end,
        transforms: slot.transforms,
        indentation: indentation + margin,
      }

      if form.snippet.blanks[slot.number].home == slot.offset {
        @homes[slot.number] = place
      } else {
        @copies.push((slot.offset, place))
      }
    }

    at = end
  }
}

// Whether the text at this place is its blank's value, transformed and indented.
pub spec fn Place.matches(self, text: [u8], values: Map<Int, Text>) -> Bool {
  @start <= @end <= text.size
    and values.get(@number) is some(value)
    and text[@start..@end] == with_indentation(under(value, @transforms), @indentation)
}

pub spec fn Layout.is_right(self) -> Bool {
  (every number, home in @homes { home.number == number and home.matches(@text, @values) })
    and every entry in @copies { entry.1.matches(@text, @values) }
}

// If some parts are in a text, then each is right after those before it.
proof fn part_appears(text: [u8], parts: [Text], index: Int, indentation: [u8], start: Int) {
  require 0 <= index < parts.size
  require appears_at(text, with_indentation(parts.join(""), indentation), start)

  spec before = with_indentation(parts[..index].join(""), indentation)
  spec part = with_indentation(parts[index], indentation)
  claim appears_at(text, part, start + before.size)
  claim with_indentation(parts[..index + 1].join(""), indentation).size == before.size + part.size
}
