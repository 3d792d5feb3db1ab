// Reads a snippet, and decides which appearance of each blank is the one to visit.
//
// Open defaults are kept in a list and not on the call stack, so they can nest to any depth.
import scan { Scanner }
import ./dependencies { in_dependency_order }
import ./errors { invalid }
import ./syntax { Blank, Piece, Slot, Snippet }
import ./tokens { read_token }

const margin_bytes = ascii_set(" \t")

type Parser {
  input: Scanner,
  line_margin: Str,
  body: List<Piece> = [],
  open: List<OpenDefault> = [],
  blanks: Map<Int, Blank> = Map(),
  home_ranks: Map<Int, HomeRank> = Map(),
  written_defaults: Map<Int, Str> = Map(),  // The source of each closed default, with its brace.
}

// A default whose closing brace is still to come. Its source begins at `start`. Until it's closed,
// its blank's margin is what its own lines so far have in common.
type OpenDefault { number: Int, start: Size }

// A blank's home is the first of its slots with the lowest rank. Depth counts, so that in
// "${1:$2} $2" the default only refers to blank 2, and overwriting it doesn't take that away.
type HomeRank { lacks_default: Bool, is_transformed: Bool, depth: Size }

HomeRank is Ordered

pub fn parse(source: Str) -> Snippet {
  var input = scan.new(source)
  line_margin = input.eat_while(margin_bytes)
  var parser = Parser { input, line_margin, body: [:text(line_margin)] }
  while not parser.input.is_at_end() {
    match read_token(edit parser.input) {
      :text(text) => parser.add(:text(text))
      :line_break => parser.start_line()
      :slot(slot) => parser.add_slot(Slot { ..slot, margin: parser.line_margin })
      :open(slot) => parser.open_default(Slot { ..slot, margin: parser.line_margin })
      :close => parser.close_default()
    }
  }

  if parser.owner() is some(number) { fail invalid(source, parser.blanks[number].home, :unclosed) }
  Snippet { body: parser.body, blanks: in_dependency_order(source, parser.blanks) }
}

// The blank whose default is being read, if any.
fn Parser.owner(self) -> Int? { @open.last()?.number }

fn Parser.add(edit self, take piece: Piece) {
  if @owner() is some(number) { @blanks[number].default.push(piece) } else { @body.push(piece) }
}

fn Parser.start_line(edit self) {
  @line_margin = @input.eat_while(margin_bytes)
  @add(:line_break(@line_margin))

  // Editors strip the margin from an empty line, so that says nothing about the default's.
  is_at_end = @input.rest.bytes.starts_with("\n") or @input.rest.bytes.starts_with("\r\n")
  if not (is_at_end and @line_margin.is_empty()) { @narrow_margin(@line_margin) }
}

fn Parser.narrow_margin(edit self, margin: Str) {
  number = @owner() else return
  @blanks[number].margin = @blanks[number].margin.common_prefix(margin)
}

fn Parser.add_slot(edit self, take slot: Slot) {
  @offer_home(slot, lacks_default: true)
  @add(:slot(slot))
}

fn Parser.offer_home(edit self, slot: Slot, lacks_default: Bool) {
  rank = HomeRank {
    lacks_default,
    is_transformed: not slot.transforms.is_empty(),
    depth: @open.size,
  }

  if @home_ranks.get(slot.number) is some(best) and best <= rank { return }
  @home_ranks[slot.number] = rank
  @blanks[slot.number] = Blank { home: slot.offset, parent: @owner(), margin: @line_margin }
}

fn Parser.open_default(edit self, take slot: Slot) {
  if @home_ranks.get(slot.number) is some(rank) and not rank.lacks_default {
    // Editors' snippets often repeat a default word for word. Of two that differ, one would be
    // lost.
    if @written_defaults.get(slot.number) is some(written) and @input.eat(written) {
      return @add_slot(slot)
    }

    fail invalid(@input.text, slot.offset, :two_defaults(slot.number))
  }

  @offer_home(slot, lacks_default: false)
  number = slot.number
  @add(:slot(slot))
  @open.push(OpenDefault { number, start: @input.offset() })
}

// A brace that has nothing to close is plain text.
fn Parser.close_default(edit self) {
  OpenDefault { number, start } = @open.pop() else return @add(:text(`}`))
  @written_defaults[number] = @input.text_since(start)
  @narrow_margin(@blanks[number].margin)
}
