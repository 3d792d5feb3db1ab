// Reads a snippet, and decides which appearance of each blank is the one to visit.
//
// Open defaults are kept in a list and not on the call stack, so they can nest to any depth.
import scan { Scanner }
import ./errors { invalid }
import ./lines { Line, line_from, margin_bytes }
import ./syntax { Blank, Piece, Slot, Snippet }
import ./tokens { read_token }

type Parser {
  input: Scanner,
  line: Line,  // The line of the latest slot or brace.
  body: List<Piece> = [],
  open: List<OpenDefault> = [],
  blanks: Map<Int, Blank> = Map(),
  home_ranks: Map<Int, HomeRank> = Map(),
  written_defaults: Map<Int, Str> = Map(),  // The source of each closed default, with its brace.
}

// A default whose closing brace is still to come. Its source begins at `start`. Until it's closed,
// its blank's margin is what its own lines so far have in common.
type OpenDefault { number: Int, start: Size }

// A blank's home is the first of its slots with the lowest rank. Depth counts, so that in
// "${1:$2} $2" the default only refers to blank 2, and overwriting it doesn't take that away.
type HomeRank { lacks_default: Bool, is_transformed: Bool, depth: Size }

HomeRank is Ordered

pub fn parse(source: Str) -> Snippet {
  var input = scan.new(source)
  body: List<Piece> = [:text(input.eat_while(margin_bytes))]
  var parser = Parser { input, line: line_from(source, 0), body }
  while not parser.input.is_at_end() { parser.read_next() }
  if parser.owner() is some(number) { fail invalid(source, parser.blanks[number].home, :unclosed) }
  Snippet { body: parser.body, blanks: parser.blanks }
}

fn Parser.read_next(edit self) {
  offset = @input.offset()
  token = read_token(edit @input)
  if token is :slot(_) | :open(_) | :close { @move_to_line_of(offset) }
  match take token {
    :text(text) => @add(:text(text))
    :line_break => @add(:line_break(@input.eat_while(margin_bytes)))
    :slot(slot) => @add_slot(Slot { ..slot, margin: @line.margin })
    :open(slot) => @open_default(Slot { ..slot, margin: @line.margin })
    :close => @close_default()
  }
}

// The blank whose default is being read, if any.
fn Parser.owner(self) -> Int? { @open.last()?.number }

fn Parser.add(edit self, take piece: Piece) {
  if @owner() is some(number) { @blanks[number].default.push(piece) } else { @body.push(piece) }
}

// This goes by the source and not by its tokens, since a line can also begin inside a repeated
// default or a chain of transforms.
fn Parser.move_to_line_of(edit self, offset: Size) {
  while @line.end < offset {
    @line = line_from(@input.text, @line.end + 1)

    // Editors strip the margin from an empty line, so that says nothing about the default's.
    if @line.end < offset and @line.is_empty(@input.text) { continue }
    @narrow_margin(@line.margin)
  }
}

fn Parser.narrow_margin(edit self, margin: Str) {
  number = @owner() else return
  @blanks[number].margin = @blanks[number].margin.common_prefix(margin)
}

fn Parser.add_slot(edit self, take slot: Slot) {
  @offer_home(slot, lacks_default: true)
  @add(:slot(slot))
}

fn Parser.offer_home(edit self, slot: Slot, lacks_default: Bool) {
  rank = HomeRank {
    lacks_default,
    is_transformed: not slot.transforms.is_empty(),
    depth: @open.size,
  }

  if @home_ranks.get(slot.number) is some(best) and best <= rank { return }
  @home_ranks[slot.number] = rank
  @blanks[slot.number] = Blank { home: slot.offset, parent: @owner(), margin: @line.margin }
}

fn Parser.open_default(edit self, take slot: Slot) {
  if @home_ranks.get(slot.number) is some(rank) and not rank.lacks_default {
    // Editors' snippets often repeat a default word for word. Of two that differ, one would be
    // lost.
    if @written_defaults.get(slot.number) is some(written) and @input.eat(written) {
      return @add_slot(slot)
    }

    fail invalid(@input.text, slot.offset, :two_defaults(slot.number))
  }

  @offer_home(slot, lacks_default: false)
  number = slot.number
  @add(:slot(slot))
  @open.push(OpenDefault { number, start: @input.offset() })
}

// A brace that has nothing to close is plain text.
fn Parser.close_default(edit self) {
  OpenDefault { number, start } = @open.pop() else return @add(:text(`}`))
  @written_defaults[number] = @input.text_since(start)
  @narrow_margin(@blanks[number].margin)
}
