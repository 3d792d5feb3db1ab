// Works out every blank's value, and what each piece of a snippet shows.
import ./budget { Budget }
import ./indenting { indented }
import ./syntax { Piece, Snippet }
import ./transforms { transformed }

// `body` has the text of each piece of the snippet's body. `defaults` has the same for each
// default that hasn't been overwritten.
pub data Filled { values: Map<Int, Text>, defaults: Map<Int, List<Text>>, body: List<Text> }

pub fn fill(snippet: Snippet, entered: Map<Int, Text>, edit budget: Budget) -> Filled {
  var values = Map<Int, Text>(), defaults = Map<Int, List<Text>>()
  for number, blank in snippet.blanks {
    if entered.get(number) is some(value) {
      values[number] = value
    } else {
      parts = fill_pieces(blank.default, values, edit budget)
      values[number] = parts.join("")
      defaults[number] = parts
    }
  }

  body = fill_pieces(snippet.body, values, edit budget)
  Filled { values, defaults, body }
}

fn fill_pieces(pieces: [Piece], values: Map<Int, Text>, edit budget: Budget) -> List<Text> {
  var parts = List<Text>()
  for piece in pieces { parts.push(fill_piece(piece, values, edit budget)) }
  parts
}

fn fill_piece(piece: Piece, values: Map<Int, Text>, edit budget: Budget) -> Text {
  match piece {
    :text(text) => text
    :line_break(margin) => "\n{margin}"
    :slot(slot) => {
      shown = transformed(values[slot.number], slot.transforms, edit budget)
      indented(shown, slot.margin, edit budget)
    }
  }
}
