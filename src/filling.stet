// Works out every blank's value, and what each piece of a snippet shows.
import ./indenting { indented }
import ./syntax { Piece, Snippet }
import ./transforms { transformed }

// `body` has the text of each piece of the snippet's body. `defaults` has the same for each
// default that hasn't been overwritten.
pub data Filled { values: Map<Int, Text>, defaults: Map<Int, List<Text>>, body: List<Text> }

pub fn fill(snippet: Snippet, entered: Map<Int, Text>) -> Filled {
  var values = Map<Int, Text>(), defaults = Map<Int, List<Text>>()
  for number, blank in snippet.blanks {
    if entered.get(number) is some(value) {
      values[number] = value
    } else {
      parts = fill_pieces(blank.default, values)
      values[number] = parts.join("")
      defaults[number] = parts
    }
  }

  body = fill_pieces(snippet.body, values)
  Filled { values, defaults, body }
}

fn fill_pieces(pieces: [Piece], values: Map<Int, Text>) -> List<Text> {
  var parts = List<Text>()
  for piece in pieces {
    match piece {
      :text(text) => parts.push(text)
      :line_break(margin) => parts.push("\n{margin}")
      :slot(slot) =>
        parts.push(indented(transformed(values[slot.number], slot.transforms), slot.margin))
    }
  }

  parts
}
