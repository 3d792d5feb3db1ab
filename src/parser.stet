// Reads a snippet, and decides which appearance of each blank is its home.
//
// Open defaults and fallbacks are kept in lists and not on the call stack, so they can nest to any
// depth.
import scan { Scanner }
import ./errors { invalid }
import ./lines { Line, Opening, line_from, line_start, space_bytes }
import ./margin_store { Margin, MarginStore }
import ./margins { Lead, lead_inside, lead_of }
import ./syntax {
  Address, Blank, Piece, Rank, Slot, Snippet, Variable, Within, are_in_source_order,
  added_slot_has_margins, added_slot_is_linked, margins_are_comparable, margins_are_kept,
}
import ./tokens { read_token }

type Parser {
  input: Scanner,
  line: Line,       // The line of the latest slot, variable or brace.
  line_lead: Lead,  // Its lead outside any opening.
  snippet: Snippet,
  open: List<OpenDefault> = [],
  fallbacks: List<OpenFallback> = [],
  home_ranks: Map<Int, Rank> = Map(),
  written_defaults: Map<Int, Str> = Map(),  // The source of each closed default, with its brace.
}

// A default whose closing brace is still to come. Its source begins at `start`. Until it's closed,
// its blank's margin is what its own lines so far have in common. The lead is the one inside its
// opening, which only counts on that line.
type OpenDefault { number: Int, start: Size, lead: Lead }

// The same for a fallback, whose margin is what its lines so far have in common.
type OpenFallback { variable: Size, owner: Int?, margin: Margin, lead: Lead }

pub fn parse(source: Str) -> Snippet {
  claim if succeeds { result.is_well_formed(source) }

  var input = scan.new(source), margins = MarginStore.new()
  line = line_from(source, 0)
  line_lead = lead_of(edit margins, source, line)
  snippet = Snippet { body: [:text(input.eat_while(space_bytes), none)], blanks: Map(), margins }
  var parser = Parser { input, line, line_lead, snippet }
  while not parser.input.is_at_end() {
    decreases parser.input.remaining()
    invariant parser.input.text == source and parser.is_right(parser.input.offset())

    parser.read_next()
  }

  if parser.within() is some(index) {
    fail invalid(source, parser.snippet.variables[index].offset, :unclosed)
  }

  if parser.owner() is some(number) {
    fail invalid(source, parser.snippet.blanks[number].home, :unclosed)
  }

  parser.snippet
}

fn Parser.read_next(edit self) {
  proved require @is_right(@input.offset()) and not @input.is_at_end()
  claim if succeeds { @input.offset() > old @input.offset() }
  claim if succeeds {
    @is_right(@input.offset()) and @input.text == old @input.text
  }

  offset = @input.offset()
  token = read_token(edit @input)
  if token is :slot(_) | :open(_) | :variable(_) | :close { @move_to_line_of(offset) }
  within = @within()
  depth = @open.size + @fallbacks.size
  Lead { margin, openings, .. } = @lead()
  match take token {
    :text(text) => @add_text(:text(text, within))
    :line_break => @add_text(:line_break(@input.eat_while(space_bytes), within))
    :slot(slot) => @add_slot(Slot { ..slot, margin, openings, within, depth })
    :open(slot) => @open_default(Slot { ..slot, margin, openings, within, depth })
    :variable(variable) => @add_variable(Variable { ..variable, margin, openings, within })
    :close => if within is none { @close_default() } else { @close_fallback() }
  }
}

// The blank whose default is being read, if any.
fn Parser.owner(self) -> Int? { @open.last()?.number }

// The variable whose fallback is being read, unless a default is open inside that.
fn Parser.within(self) -> Within {
  fallback = try @fallbacks.last()
  if fallback.owner == @owner() { fallback.variable } else { none }
}

// The lead of what's being read, which is inside the innermost opening if that ends on this line.
fn Parser.lead(self) -> Lead {
  claim if @is_right(@input.offset()) {
    @can_use(result, @owner())
      and result.line_start == @line.start
      and if @owner() is none and @within() is none { result.openings.is_empty() }
  }

  if @fallbacks.last() is some(fallback)
      and fallback.owner == @owner()
      and fallback.lead.line_start == @line.start {
    return fallback.lead
  }

  if @open.last() is some(open) and open.lead.line_start == @line.start { return open.lead }
  @line_lead
}

// The lead inside the opening that has just been read, which began at `start`.
fn Parser.lead_inside(edit self, start: Size) -> Lead {
  proved require @is_right(@input.offset())
  claim @is_right(@input.offset()) and result.line_start == @line.start
  claim @can_use(result, @owner())
  claim @snippet.margins.keeps(old @snippet.margins)
  claim @snippet.margins.bytes_of((old self).lead().margin)
    .is_prefix_of(@snippet.margins.bytes_of(result.margin))

  spec before = @snippet
  opening = Opening { start, end: @input.offset() }
  lead = lead_inside(edit @snippet.margins, @input.text, @lead(), opening)
  proof margins_are_kept(before, @snippet, @input.text)
  lead
}

fn Parser.add_text(edit self, take piece: Piece) {
  proved require @is_right(@input.offset()) and piece is not :slot(_) | :variable(_)
  claim @is_right(@input.offset()) and identical(@input, old @input)

  @snippet.add(@owner(), piece)
}

// This goes by the source and not by its tokens, since a line can also begin inside a repeated
// default or a chain of transforms.
fn Parser.move_to_line_of(edit self, offset: Size) {
  proved require @is_right(offset) and offset <= @input.text.size
  claim @is_right(offset) and @line.start == line_start(@input.text, offset)
  claim identical(@input, old @input)

  if offset <= @line.end { return }
  while @line.end < offset {
    invariant @is_right_but_for_line(offset) and identical(@input, old @input)
    invariant @line.is_in(@input.text) and @line.start <= offset
    invariant @line.end < offset or @snippet.margin_in(@owner()).is_prefix_of(@line.spaces)
    invariant every open in @open { open.lead.line_start <= old @line.start }
    invariant @line.start > old @line.start or @line.end < offset
    invariant @line.start >= old @line.start

    @line = line_from(@input.text, @line.end + 1)

    // Nobody sees the spaces on a line that has nothing else, so they say nothing about the
    // default's margin.
    if @line.end < offset and @line.has_only_spaces(@input.text) { continue }
    if edit @fallbacks.last() is some(fallback) {
      fallback.margin = @snippet.margins.shared(fallback.margin, @line.spaces)
    }

    number = @owner() else continue
    shared = @snippet.margins.shared(@snippet.blanks[number].margin, @line.spaces)
    @narrow_margin(number, shared, proof_only(offset))
  }

  spec before = @snippet
  @line_lead = lead_of(edit @snippet.margins, @input.text, @line)
  proof margins_are_kept(before, @snippet, @input.text)
}

// Cuts the margin of an open default down to a first part of it.
fn Parser.narrow_margin(edit self, number: Int, margin: Margin, offset: ProofOnly<Size>) {
  proved require @is_right_but_for_line(offset) and @open.any(open => open.number == number)
  proved require @snippet.margins.has(margin)
  proved require @snippet.margins.bytes_of(margin).is_prefix_of(@snippet.margin_in(number))
  claim @is_right_but_for_line(offset)
  claim @snippet.margin_in(number) == @snippet.margins.bytes_of(margin)
  claim every owner: Int? {
    owner == number or @snippet.margin_in(owner) == (old @snippet).margin_in(owner)
  }

  @snippet.set_margin(number, margin)
  prove @snippet.is_linked()
  prove @snippet.holds_margins()
  prove @snippet.has_variables_of(@input.text)
  prove @snippet.has_margins_of(@input.text)
  prove @snippet.has_nested_margins(@open.map(open => open.number))
  prove @has_leads()
}

// A blank's home is the slot that opens its default, or else the first with the lowest rank.
fn Parser.add_slot(edit self, take slot: Slot, opens_default: Bool = false) {
  proved require @is_right(slot.offset) and @is_next(slot)
  proved require if opens_default { slot.transforms.is_empty() and not @has_default(slot.number) }
  claim @is_right(@input.offset()) and identical(@input, old @input)
  claim identical(@open, old @open)
  claim if opens_default {
    @has_default(slot.number)
      and @snippet.blanks[slot.number].parent == @owner()
      and @snippet.blanks[slot.number].margin == @lead().margin
  }

  rank = Rank(slot.transforms, slot.depth)
  is_beaten = not opens_default and @home_ranks.get(slot.number) is some(best) and best <= rank
  is_home = not is_beaten and not @has_default(slot.number)
  if is_home { @home_ranks[slot.number] = rank }

  spec before = @snippet
  spec added = slot
  prove before.can_add(@owner(), added, is_home)
  prove before.has_margin_of(added, @owner(), @input.text)
  @snippet.add_slot(@owner(), slot, is_home, opens_default)
  proof added_slot_is_linked(before, @snippet, @owner(), added, is_home)
  proof added_slot_has_margins(before, @snippet, @owner(), added, is_home, @input.text)
  prove every number: Int {
    if (old self).has_default(number) {
      @has_default(number) and @snippet.margin_in(number) == before.margin_in(number)
    }
  }

  prove @knows_its_blanks()
  prove @has_slots_before(@input.offset())
  prove @snippet.has_nested_margins(@open.map(open => open.number))
  prove @has_leads()
  prove @has_counted_line()
}

fn Parser.has_default(self, number: Int) -> Bool {
  @snippet.blanks.get(number) is some(blank) and blank.has_default
}

fn Parser.open_default(edit self, take slot: Slot) {
  proved require @is_right(slot.offset) and @is_next(slot) and slot.transforms.is_empty()
  claim @input.offset() >= old @input.offset()
  claim if succeeds {
    @is_right(@input.offset()) and @input.text == old @input.text
  }

  number = slot.number
  if not @has_default(number) {
    offset = slot.offset
    @add_slot(slot, opens_default: true)
    lead = @lead_inside(offset)
    @open.push(OpenDefault { number, start: @input.offset(), lead })
  } else if @written_defaults.get(number) is some(written) and @input.eat(written) {
    // Editors' snippets often repeat a default word for word.
    @add_slot(Slot { ..slot, is_repeat: true })
  } else {
    // Of two defaults that differ, one would be lost.
    fail invalid(@input.text, slot.offset, :two_defaults(number))
  }
}

fn Parser.add_variable(edit self, take variable: Variable) {
  proved require @is_right(variable.offset) and variable.offset < @input.offset()
  proved require variable.margin == @lead().margin and variable.openings == @lead().openings
  proved require variable.within == @within() and variable.fallback_margin == Margin {}
  proved require @line.start == line_start(@input.text, variable.offset)
  claim @is_right(@input.offset()) and identical(@input, old @input)

  spec before = @snippet
  index = @snippet.variables.size
  has_fallback = variable.notation == :with_fallback
  @snippet.variables.push(variable)
  @snippet.add(@owner(), :variable(index))
  prove every at: Address { identical(@snippet.slot_at(at), before.slot_at(at)) }
  prove @snippet.is_linked()
  prove @snippet.has_margins_of(@input.text)
  prove @snippet.has_variables_of(@input.text)
  if has_fallback { @open_fallback(index) }
}

fn Parser.open_fallback(edit self, variable: Size) {
  proved require @is_right(@input.offset()) and variable < @snippet.variables.size
  claim @is_right(@input.offset()) and identical(@input, old @input)

  Variable { offset, margin, .. } = @snippet.variables[variable]
  @fallbacks.push(OpenFallback { variable, owner: @owner(), margin, lead: @lead() })

  // A chain of transforms can take the opening on to later lines, which are the fallback's too.
  @move_to_line_of(@input.offset())
  lead = @lead_inside(offset)
  @fallbacks[@fallbacks.size - 1].lead = lead
}

fn Parser.close_fallback(edit self) {
  proved require @is_right(@input.offset()) and not @fallbacks.is_empty()
  claim @is_right(@input.offset()) and identical(@input, old @input)

  spec before = @snippet
  OpenFallback { variable, margin, .. } = @fallbacks.pop() else panic("a fallback is open")
  @snippet.variables[variable].fallback_margin = margin
  prove every at: Address { identical(@snippet.slot_at(at), before.slot_at(at)) }

  // As with defaults, it and the fallback around it share the shorter of their margins.
  if edit @fallbacks.last() is some(outer) and margin.size < outer.margin.size {
    outer.margin = margin
  }
}

// A brace that has nothing to close is plain text.
fn Parser.close_default(edit self) {
  proved require @is_right(@input.offset())
  claim @is_right(@input.offset()) and identical(@input, old @input)

  OpenDefault { number, start, .. } = @open.last() else return @add_text(:text(`}`, none))
  @written_defaults[number] = @input.text_since(start)

  // Its margin and its parent's are both part of its slot's, so they share the shorter.
  proof margins_are_comparable(@snippet, @input.text, number)
  Blank { margin, parent, .. } = @snippet.blanks[number]
  if parent is some(outer) and margin.size < @snippet.blanks[outer].margin.size {
    @narrow_margin(outer, margin, proof_only(@input.offset()))
  }

  prove @is_right_but_for_line(@input.offset())
  prove @has_counted_line()
  prove @snippet.margin_in(parent).is_prefix_of(@snippet.margin_in(number))
  _ = @open.pop()
  prove @snippet.has_nested_margins(@open.map(open => open.number))
  prove @has_leads()
  prove @has_counted_line()
}

// What holds between tokens, when all the slots and variables so far are before the offset.
spec fn Parser.is_right(self, offset: Int) -> Bool {
  @is_right_but_for_line(offset)
    and @line.is_in(@input.text)
    and @line.start <= offset
    and @line_lead.is_in(@input.text, @snippet.margins)
    and @line_lead.line_start == @line.start
    and @line_lead.openings.is_empty()
    and @has_counted_line()
}

// Whether the line counts in the margin of the innermost default that began on an earlier one.
spec fn Parser.has_counted_line(self) -> Bool {
  every i, open in @open {
    open.lead.line_start == @line.start
      or (@open.get(i + 1) is some(inner) and inner.lead.line_start != @line.start)
      or @snippet.margin_in(open.number).is_prefix_of(@line.spaces)
  }
}

// Whether a lead is that of a line so far, and begins with the margin of the default that it's in.
spec fn Parser.can_use(self, lead: Lead, owner: Int?) -> Bool {
  lead.is_in(@input.text, @snippet.margins)
    and lead.line_start <= @line.start
    and @snippet.margin_in(owner).is_prefix_of(@snippet.margins.bytes_of(lead.margin))
}

spec fn Parser.has_leads(self) -> Bool {
  (every open in @open { @can_use(open.lead, open.number) }) and every fallback in @fallbacks {
    @can_use(fallback.lead, fallback.owner)
      and @snippet.margins.has(fallback.margin)
      and if fallback.owner is some(number) { @has_default(number) }
  }
}

spec fn Parser.is_right_but_for_line(self, offset: Int) -> Bool {
  @snippet.is_linked()
    and @snippet.holds_margins()
    and @has_leads()
    and @snippet.has_margins_of(@input.text)
    and @snippet.has_nested_margins(@open.map(open => open.number))
    and @has_slots_before(offset)
    and @snippet.has_variables_of(@input.text)
    and are_in_source_order(@snippet.variables)
    and (every variable in @snippet.variables { variable.offset < offset })
    and (every fallback in @fallbacks { fallback.variable < @snippet.variables.size })
    and @knows_its_blanks()
}

spec fn Parser.has_slots_before(self, offset: Int) -> Bool {
  every at: Address {
    if @snippet.slot_at(at) is some(slot) {
      slot.offset < offset
        and if @has_default(slot.number) and @snippet.blanks[slot.number].home == slot.offset {
          slot.transforms.is_empty()
        }
    }
  }
}

spec fn Parser.knows_its_blanks(self) -> Bool {
  (every number, _ in @home_ranks { @snippet.blanks.has(number) })
    and (every number, blank in @snippet.blanks {
      (@has_default(number) or blank.default.is_empty())
        and if blank.parent is some(parent) { @has_default(parent) }
    })
    and every i, open in @open {
      @has_default(open.number) and @snippet.blanks[open.number].parent == @open.get(i - 1)?.number
    }
}

// Whether a slot is the one that has just been read.
spec fn Parser.is_next(self, slot: Slot) -> Bool {
  slot.offset < @input.offset()
    and @line.start == line_start(@input.text, slot.offset)
    and slot.margin == @lead().margin
    and slot.openings == @lead().openings
    and slot.within == @within()
}
