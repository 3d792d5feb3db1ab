// Reads a snippet, and decides which appearance of each blank is its home.
//
// Open defaults and fallbacks are kept in a list and not on the call stack, so they can nest to any
// depth.
import scan { Scanner }
import ./errors { invalid }
import ./lines { Opening, line_start }
import ./margin_store { Margin }
import ./margins { Lead, MarginTracker }
import ./syntax {
  Address, Piece, Rank, Slot, Snippet, Variable, Within, added_slot_is_linked, are_in_source_order,
}
import ./tokens { read_token }

type Parser {
  input: Scanner,
  tracker: MarginTracker,
  snippet: Snippet = Snippet { body: [], blanks: Map() },
  open: List<Open> = [],
  home_ranks: Map<Int, Rank> = Map(),
  written_defaults: Map<Int, Str> = Map(),  // The source of each closed default, with its brace.
}

// A default or a fallback whose closing brace is still to come. `owner` and `within` are those of
// what's written directly in it, so only a fallback has a `within`. Its source begins at `start`.
type Open { owner: Int?, within: Within, start: Size }

pub fn parse(source: Str) -> Snippet {
  claim if succeeds { result.is_well_formed(source) }

  var parser = Parser { input: scan.new(source), tracker: MarginTracker.new(source) }
  while not parser.input.is_at_end() {
    decreases parser.input.remaining()
    invariant parser.input.text == source and parser.is_right(parser.input.offset())

    parser.read_next()
  }

  if parser.within() is some(index) {
    fail invalid(source, parser.snippet.variables[index].offset, :unclosed)
  }

  if parser.owner() is some(number) {
    fail invalid(source, parser.snippet.blanks[number].home, :unclosed)
  }

  spec before = parser.snippet
  snippet = Snippet { ..parser.snippet, margins: parser.tracker.store }
  prove every at: Address { identical(snippet.slot_at(at), before.slot_at(at)) }
  prove every at: Address { snippet.variable_at(at) == before.variable_at(at) }
  snippet
}

fn Parser.read_next(edit self) {
  proved require @is_right(@input.offset()) and not @input.is_at_end()
  claim if succeeds { @input.offset() > old @input.offset() }
  claim if succeeds {
    @is_right(@input.offset()) and @input.text == old @input.text
  }

  offset = @input.offset()
  token = read_token(edit @input)
  if token is :slot(_) | :open(_) | :variable(_) | :close { @move_to(offset) }
  within = @within()
  depth = @open.size
  Lead { margin, openings, .. } = @tracker.lead()
  match take token {
    :text(text) => @add_text(:text(text, within))
    :line_break(spaces) => @add_text(:line_break(spaces, within))
    :slot(slot) => @add_slot(Slot { ..slot, margin, openings, within, depth })
    :open(slot) => @open_default(Slot { ..slot, margin, openings, within, depth })
    :variable(variable) => @add_variable(Variable { ..variable, margin, openings, within })

    // A brace that has nothing to close is plain text.
    :close => if @open.is_empty() { @add_text(:text(`}`, none)) } else { @close() }
  }
}

// The blank whose default is being read, if any.
fn Parser.owner(self) -> Int? { @open.last()?.owner }

// The variable whose fallback is being read, unless a default is open inside that.
fn Parser.within(self) -> Within { @open.last()?.within }

fn Parser.move_to(edit self, offset: Size) {
  proved require @is_right(offset) and offset <= @input.text.size
  claim @is_right(offset) and @tracker.line.start == line_start(@input.text, offset)
  claim identical(@input, old @input)

  @tracker.move_to(offset)
}

fn Parser.add_text(edit self, take piece: Piece) {
  proved require @is_right(@input.offset()) and piece is not :slot(_) | :variable(_)
  claim @is_right(@input.offset()) and identical(@input, old @input)

  @snippet.add(@owner(), piece)
}

// A blank's home is the slot that opens its default, or else the first with the lowest rank.
fn Parser.add_slot(edit self, take slot: Slot, opens_default: Bool = false) {
  proved require @is_right(slot.offset) and @is_next(slot)
  proved require if opens_default { slot.transforms.is_empty() and not @has_default(slot.number) }
  claim @is_right(@input.offset()) and identical(@input, old @input)
  claim identical(@open, old @open) and identical(@tracker, old @tracker)
  claim if opens_default {
    @has_default(slot.number)
      and @snippet.blanks[slot.number].parent == @owner()
      and @snippet.blanks[slot.number].shared_margin == @tracker.lead().margin
  }

  rank = Rank(slot.transforms, slot.depth)
  is_beaten = not opens_default and @home_ranks.get(slot.number) is some(best) and best <= rank
  is_home = not is_beaten and not @has_default(slot.number)
  if is_home { @home_ranks[slot.number] = rank }

  spec before = @snippet
  spec added = slot
  prove before.can_add(@owner(), added, is_home)
  prove @has_shared(@owner(), added.margin)
  @snippet.add_slot(@owner(), slot, is_home, opens_default)
  proof added_slot_is_linked(before, @snippet, @owner(), added, is_home)
  prove every number: Int {
    if (old self).has_default(number) {
      @has_default(number) and @snippet.shared_margin_of(number) == before.shared_margin_of(number)
    }
  }

  prove @knows_its_blanks()
  prove @has_marks_before(@input.offset())
  prove @knows_whats_open()
  prove @snippet.has_written_margins(@input.text, @tracker.store)
  prove @margins_nest()
}

fn Parser.has_default(self, number: Int) -> Bool {
  @snippet.blanks.get(number) is some(blank) and blank.has_default
}

fn Parser.open_default(edit self, take slot: Slot) {
  proved require @is_right(slot.offset) and @is_next(slot) and slot.transforms.is_empty()
  claim @input.offset() >= old @input.offset()
  claim if succeeds {
    @is_right(@input.offset()) and @input.text == old @input.text
  }

  number = slot.number
  if not @has_default(number) {
    offset = slot.offset
    @add_slot(slot, opens_default: true)
    @enter(offset, owner: number, within: none)
  } else if @written_defaults.get(number) is some(written) and @input.eat(written) {
    // Editors' snippets often repeat a default word for word.
    @add_slot(Slot { ..slot, is_repeat: true })
  } else {
    // Of two defaults that differ, one would be lost.
    fail invalid(@input.text, slot.offset, :two_defaults(number))
  }
}

fn Parser.add_variable(edit self, take variable: Variable) {
  proved require @is_right(variable.offset) and variable.offset < @input.offset()
  proved require variable.margin == @tracker.lead().margin
  proved require variable.openings == @tracker.lead().openings
  proved require variable.within == @within() and variable.shared_margin == Margin {}
  proved require @tracker.line.start == line_start(@input.text, variable.offset)
  claim @is_right(@input.offset()) and identical(@input, old @input)

  spec before = @snippet
  index = @snippet.variables.size
  Variable { offset, notation, .. } = variable
  prove @has_shared(@owner(), variable.margin)
  @snippet.variables.push(variable)
  @snippet.add(@owner(), :variable(index))
  prove every at: Address { identical(@snippet.slot_at(at), before.slot_at(at)) }
  prove @snippet.is_linked()
  prove @keeps_shared(old self)
  prove @snippet.has_written_margins(@input.text, @tracker.store)
  prove @margins_nest()
  prove @is_right(@input.offset())
  if notation == :with_fallback { @enter(offset, owner: @owner(), within: index) }
}

// Goes inside the default or the fallback whose opening has just been read, from `offset` on.
fn Parser.enter(edit self, offset: Size, owner: Int?, within: Within) {
  proved require @is_right(@input.offset()) and @can_open(owner, within, @owner())
  proved require if within is none { @snippet.shared_margin_of(owner) == @tracker.lead().margin }
  claim @is_right(@input.offset()) and identical(@input, old @input)

  @tracker.open(Opening { start: offset, end: @input.offset() })
  @open.push(Open { owner, within, start: @input.offset() })
  prove @keeps_shared(old self)
}

fn Parser.close(edit self) {
  proved require @is_right(@input.offset()) and not @open.is_empty()
  claim @is_right(@input.offset()) and identical(@input, old @input)

  spec before = @snippet
  Open { owner, within, start } = @open.pop() else panic("something is open")
  shared = @tracker.close()
  if within is some(index) {
    @snippet.variables[index].shared_margin = shared
  } else if owner is some(number) {
    @snippet.set_shared_margin(number, shared)
    @written_defaults[number] = @input.text_since(start)
  }

  prove every at: Address { identical(@snippet.slot_at(at), before.slot_at(at)) }
  prove @knows_whats_open()
  prove @keeps_shared(old self)
  prove @snippet.is_linked()
  prove @margins_nest()
}

// What holds between tokens, when all the slots and variables so far are before the offset.
spec fn Parser.is_right(self, offset: Int) -> Bool {
  @snippet.is_linked()
    and are_in_source_order(@snippet.variables)
    and @has_marks_before(offset)
    and @knows_its_blanks()
    and @knows_whats_open()
    and @tracker.is_right()
    and @tracker.source == @input.text
    and @tracker.line.start <= offset
    and @snippet.has_written_margins(@input.text, @tracker.store)
    and @snippet.shared_margins_are_in(@tracker.store)
    and @margins_nest()
}

spec fn Parser.margins_nest(self) -> Bool {
  @snippet.margins_nest((owner, margin) => @has_shared(owner, margin))
}

spec fn Parser.keeps_shared(self, before: Parser) -> Bool {
  every owner: Int? {
    every margin: Margin {
      if before.has_shared(owner, margin) { @has_shared(owner, margin) }
    }
  }
}

// Whether a margin begins with an owner's shared margin, or is sure to once that has been closed.
spec fn Parser.has_shared(self, owner: Int?, margin: Margin) -> Bool {
  @tracker.store.starts_with(margin, @snippet.shared_margin_of(owner))
    or (owner is not none
      and any i, open in @open { open.owner == owner and @tracker.has_counted(i, margin) })
}

spec fn Parser.has_marks_before(self, offset: Int) -> Bool {
  (every variable in @snippet.variables { variable.offset < offset }) and every at: Address {
    if @snippet.slot_at(at) is some(slot) {
      slot.offset < offset
        and if @has_default(slot.number) and @snippet.blanks[slot.number].home == slot.offset {
          slot.transforms.is_empty()
        }
    }
  }
}

spec fn Parser.knows_its_blanks(self) -> Bool {
  (every number, _ in @home_ranks { @snippet.blanks.has(number) })
    and every number, blank in @snippet.blanks {
      (@has_default(number) or blank.default.is_empty())
        and if blank.parent is some(parent) { @has_default(parent) }
    }
}

// Until a default is closed, its blank's shared margin is just that of its home.
spec fn Parser.knows_whats_open(self) -> Bool {
  @tracker.depth() == @open.size and every i, open in @open {
    @can_open(open.owner, open.within, @open.get(i - 1)?.owner)
      and if open.within is none {
        @tracker.has_counted(i, @snippet.shared_margin_of(open.owner))
      }
  }
}

// Whether these are the owner and the `within` of a default or a fallback that's in `outer`.
spec fn Parser.can_open(self, owner: Int?, within: Within, outer: Int?) -> Bool {
  (if owner is some(number) { @has_default(number) })
    and if within is some(index) {
      index < @snippet.variables.size and owner == outer
    } else {
      owner is some(number) and @snippet.blanks[number].parent == outer
    }
}

// Whether a slot is the one that has just been read.
spec fn Parser.is_next(self, slot: Slot) -> Bool {
  slot.offset < @input.offset()
    and @tracker.line.start == line_start(@input.text, slot.offset)
    and slot.margin == @tracker.lead().margin
    and slot.openings == @tracker.lead().openings
    and slot.within == @within()
}
