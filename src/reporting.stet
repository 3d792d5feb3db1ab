// Turns a layout into the Expansion that a caller gets, and says what it takes for that to be
// right.
import ./form { Form }
import ./indenting { with_indentation }
import ./layout { Layout, layout_is_reported }
import ./places {
  Place, PlacedCopy, are_all_copies, are_homes, is_outside_hidden_fallbacks,
  places_are_outside_hidden_fallbacks,
}
import ./visiting { are_visited, blanks_and_copies, is_in_visiting_order, is_reached, unvisited }

pub data Expansion {
  text: Text,
  blanks: List<Place>,     // In the order for visiting them.
  copies: List<Place>,     // In the order of the text.
  values: Map<Int, Text>,  // Every blank's current value, whether or not it's still visited.
}

// Returns the blanks' numbers, in the order for visiting them.
pub fn Expansion.order(self) -> List<Int> { @blanks.map(blank => blank.number) }

pub fn report(take layout: Layout, form: ProofOnly<Form>) -> Expansion {
  proved require layout.is_complete(form)
  claim result.text == old layout.text and identical(result.values, old layout.values)
  claim is_laid_out(result, form) and places_match(result) and is_in_visiting_order(result.order())
  claim every number in result.order() { form.snippet.blanks.has(number) }
  claim every place in result.copies {
    form.snippet.blanks.get(place.number) is some(blank)
      and (blank.has_default or result.order().has(place.number))
  }

  claim every blank in result.blanks {
    is_outside_hidden_fallbacks(blank.number, form.snippet, form.supplied)
  }

  spec laid_out = layout
  in_order = layout.copies.sorted_by(entry => entry.offset)
  proof layout_is_reported(laid_out, form, in_order)
  proof places_are_outside_hidden_fallbacks(form, laid_out.homes, in_order, laid_out.values)
  (blanks, copies) = blanks_and_copies(layout.homes, in_order)
  Expansion { text: layout.text, blanks, copies, values: layout.values }
}

pub spec fn places_match(expansion: Expansion) -> Bool {
  (every place in expansion.blanks { place.matches(expansion.text, expansion.values) })
    and every place in expansion.copies { place.matches(expansion.text, expansion.values) }
}

// Whether the text is the whole snippet, filled in and indented. Each place is for a slot that the
// snippet has there, and has its transforms and the indentation that's due on its line. No slot in
// the text is left out, or reported twice. A blank is visited at its home, unless an overwritten
// default or an unused fallback has taken that away, and then at the best copy that can stand in
// for it.
pub spec fn is_laid_out(expansion: Expansion, form: Form) -> Bool {
  expansion.text == with_indentation(form.filled_in(none, expansion.values), form.indentation)
    and any homes: Map<Int, Place> {
      are_homes(homes, form, expansion.values)
        and (every number, blank in form.snippet.blanks {
          homes.has(number) == is_reached(blank, homes.keys(), form)
        })
        and any copies: List<PlacedCopy> {
          are_all_copies(copies, form, homes, expansion.values)
            and are_visited(expansion.blanks, homes, copies)
            and expansion.copies == unvisited(homes, copies)
        }
    }
}
