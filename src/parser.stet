// Reads a snippet, and decides which appearance of each blank is the one to visit.
import scan
import ./syntax { Blank, Piece, Snippet }
import ./tokens { read_token }

pub fn parse(source: Str) -> Snippet {
  var input = scan.new(source), body = List<Piece>(), blanks = Map<Int, Blank>()
  while not input.is_at_end() {
    match read_token(edit input) {
      :text(text) => body.push(:text(text))
      :slot(slot) => {
        if not blanks.has(slot.number) { blanks[slot.number] = Blank { home: slot.offset } }
        body.push(:slot(slot))
      }
    }
  }

  Snippet { body, blanks }
}
