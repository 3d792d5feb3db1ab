// Finds where each blank and each copy is in the expanded text.
import ./budget { Budget }
import ./filling { Filled }
import ./indenting { indented_size }
import ./syntax { Blank, Piece, Snippet }
import ./transforms { Transform }

// Where a blank or a copy is. `text[start..end]`, in bytes, is the blank's value under the
// transforms, with the indentation after each line break.
pub data Place {
  number: Int,
  start: Size,
  end: Size,
  transforms: List<Transform>,
  indentation: Text,
}

// Each copy comes with its offset in the source. That tells the order of two in the text even if
// they're empty.
pub data Layout { homes: Map<Int, Place> = Map(), copies: List<(Size, Place)> = [] }

// `showing_default` has the blanks whose defaults are in the text, each after its parent.
pub fn lay_out(
  snippet: Snippet,
  filled: Filled,
  showing_default: [Int],
  indentation: Str,
  edit budget: Budget,
) -> Layout {
  var layout = Layout {}
  layout.add(snippet.blanks, snippet.body, filled.body, 0, indentation, edit budget)
  for number in showing_default {
    home = layout.homes[number]
    layout.add(
      snippet.blanks,
      snippet.blanks[number].default,
      filled.defaults[number],
      home.start,
      home.indentation,
      edit budget,
    )
  }

  layout
}

// Adds the slots among some pieces, whose texts are `parts` before they're indented, and begin at
// `start`.
fn Layout.add(
  edit self,
  blanks: Map<Int, Blank>,
  pieces: [Piece],
  parts: [Text],
  start: Size,
  indentation: Str,
  edit budget: Budget,
) {
  var at = start
  for index, piece in pieces {
    end = at + indented_size(parts[index], indentation)
    if piece is :slot(slot) {
      budget.spend(indentation.size + slot.margin.size)
      place = Place {
        number: slot.number,
        start: at,
        end,
        transforms: slot.transforms,
        indentation: indentation + slot.margin,
      }

      if blanks[slot.number].home == slot.offset {
        @homes[slot.number] = place
      } else {
        @copies.push((slot.offset, place))
      }
    }

    at = end
  }
}
