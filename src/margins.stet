// How a line gets its indentation.
//
// 1. Each slot and variable has a margin: the spaces and tabs that begin its line. They go on
//    through the opening of each default or fallback that it's inside, and stop at anything else.
// 2. Each default and fallback has a shared margin: what its own margin has in common with the
//    spaces that begin its later lines. A line of just spaces has no say in that, and if it lacks
//    any of it, it comes out with just the shared margin.
// 3. A default's value leaves out its shared margin, so that it suits a copy on any line. A
//    fallback isn't a value, and leaves out nothing.
// 4. Wherever a value is shown, each line break in it is followed by the margin there. A default
//    that's still showing at its home gets its shared margin back instead.
// 5. Last, `lay_out` puts the caller's indentation after every line break in the whole text.
//
// A MarginTracker finds the margins while the snippet is read. The `_indentation` functions after
// it say what follows each line break while the snippet is filled in.
import ./budget { Budget }
import ./form { Form }
import ./indenting { without_margin }
import ./lines {
  Line, Opening, Openings, leading_spaces, line_from, line_start, margin_at, margin_end,
  margin_from,
}
import ./margin_store { Margin, MarginStore }
import ./syntax { Slot, Within }

// Follows the reader through the source. It doesn't tell a default from a fallback.
pub type MarginTracker {
  pub readonly source: Str,
  pub readonly store: MarginStore,
  pub readonly line: Line,
  line_lead: Lead,  // The lead outside any opening.
  levels: List<Level> = [],
}

// A default or a fallback that's still open. `shared` is what its lines so far have in common,
// apart from those in a level that's open inside it. The lead is the one inside its opening.
type Level { shared: Margin, lead: Lead }

// The margin that's due inside some openings on a line, and the offset at which it stops.
pub data Lead { line_start: Size, openings: Openings, margin: Margin, end: Size }

pub fn MarginTracker.new(source: Str) -> MarginTracker {
  claim result.is_right() and result.depth() == 0
  claim result.source == source and result.line.start == 0

  var store = MarginStore.new()
  line = line_from(source, 0)
  line_lead = lead_of(source, line, edit store)
  MarginTracker { source, store, line, line_lead }
}

// Moves on to the line that has an offset. This goes by the source and not by its tokens, since a
// line can also begin inside a repeated default or a chain of transforms.
pub fn MarginTracker.move_to(edit self, offset: Size) {
  proved require @is_right() and @line.start <= offset <= @source.size
  claim @is_right() and @follows(old self) and @depth() == (old self).depth()
  claim @line.start == line_start(@source, offset) and @line.start <= offset

  if offset <= @line.end { return }
  var line = @line
  while line.end < offset {
    invariant @has_levels() and @follows(old self) and @depth() == (old self).depth()
    invariant if line.end >= offset and @levels.last() is some(level) {
      @store.bytes_of(level.shared).is_prefix_of(line.spaces)
    }

    line = line_from(@source, line.end + 1)
    if line.end < offset and line.has_only_spaces(@source) { continue }
    if edit @levels.last() is some(level) {
      level.shared = @store.shared(level.shared, line.spaces)
    }
  }

  @line = line
  @line_lead = lead_of(@source, line, edit @store)
}

// The lead of what's being read, which is inside the innermost opening if that ends on this line.
pub fn MarginTracker.lead(self) -> Lead {
  claim if @is_right() {
    result.is_in(@source, @store)
      and result.line_start == @line.start
      and if @depth() == 0 {
        result.openings.is_empty()
      } else {
        @has_counted(@depth() - 1, result.margin)
      }
  }

  if @levels.last() is some(level) and level.lead.line_start == @line.start { return level.lead }
  @line_lead
}

// Goes inside a default or a fallback, whose opening begins on this line.
pub fn MarginTracker.open(edit self, opening: Opening) {
  proved require @is_right() and @line.start <= opening.end <= @source.size
  claim @is_right() and @follows(old self) and @depth() == (old self).depth() + 1
  claim @line.start <= opening.end and @has_counted(@depth() - 1, (old self).lead().margin)

  outside = @lead()
  @levels.push(Level { shared: outside.margin, lead: outside })
  prove @follows(old self) and @has_counted(@depth() - 1, outside.margin)

  // A chain of transforms can take the opening on to later lines, which are the fallback's too.
  @move_to(opening.end)
  spec moved = self
  inside = lead_inside(@source, @lead(), opening, edit @store)
  @levels[@levels.size - 1].lead = inside
  prove @follows(moved)
  prove @has_levels()
}

// Leaves the innermost default or fallback, whose brace is on this line. Returns its shared margin.
pub fn MarginTracker.close(edit self) -> Margin {
  proved require @is_right() and @depth() > 0
  claim @is_right() and @follows(old self) and @depth() == (old self).depth() - 1
  claim identical(@line, old @line) and @store.has(result)
  claim @depth() == 0 or @has_counted(@depth() - 1, result)
  claim every margin: Margin {
    if (old self).has_counted(@depth(), margin) {
      @store.starts_with(margin, result) and (@depth() == 0 or @has_counted(@depth() - 1, margin))
    }
  }

  Level { shared, .. } = @levels.pop() else panic("a level is open")

  // Its lines are also those of the level around it. Of their two margins, one begins the other.
  if edit @levels.last() is some(outer) and shared.size < outer.shared.size {
    outer.shared = shared
  }

  shared
}

fn lead_of(source: Str, line: Line, edit store: MarginStore) -> Lead {
  proved require line.is_in(source)
  claim store.keeps(old store) and result.is_in(source, store)
  claim result.line_start == line.start and result.openings.is_empty()
  claim store.bytes_of(result.margin) == line.spaces

  margin = store.add(line.spaces)
  Lead { line_start: line.start, openings: proof_only([]), margin, end: line.start + margin.size }
}

// The lead inside an opening, given the one outside it on the line where it ends.
fn lead_inside(source: Str, outside: Lead, opening: Opening, edit store: MarginStore) -> Lead {
  proved require outside.is_in(source, store) and opening.end <= source.size
  claim store.keeps(old store) and result.is_in(source, store)
  claim result.line_start == outside.line_start and store.starts_with(result.margin, outside.margin)

  lead = Lead { ..outside, openings: proof_only(outside.openings + [opening]) }
  if outside.end < opening.start { return lead }
  spaces = leading_spaces(source, opening.end)
  Lead { ..lead, margin: store.extend(outside.margin, spaces), end: opening.end + spaces.size }
}

// The three functions below give the spaces and tabs that follow a line break. Each leaves out
// `outer`, the shared margin of the default that it's in.

// For a line break in what a slot shows. A default at its home gets back just what its value left
// out, and so comes out as it was written.
pub fn slot_indentation(form: Form, slot: Slot, outer: Margin) -> Str {
  proved require form.can_place(slot, form.bytes_of(outer)) and form.snippet.margins.has(outer)
  claim result == without_margin(form.due_margin(slot), form.bytes_of(outer))

  blank = form.snippet.blanks[slot.number]
  shows_default = blank.home == slot.offset and not form.entered.has(slot.number)
  form.snippet.margins.beyond(if shows_default { blank.shared_margin } else { slot.margin }, outer)
}

// For a line break in a variable's value.
pub fn variable_indentation(form: Form, index: Size, outer: Margin) -> Str {
  proved require form.can_place_variable(index, form.bytes_of(outer))
  proved require form.snippet.margins.has(outer)
  spec variable = form.snippet.variables[index]
  claim result == without_margin(
    margin_at(form.source, variable.offset, variable.openings),
    form.bytes_of(outer),
  )

  form.snippet.margins.beyond(form.snippet.variables[index].margin, outer)
}

// For a line break that's written in the snippet, and has these spaces after it there.
//
// Only a line of just spaces can lack its fallback's or its default's shared margin. It's then
// taken as empty. It's given a fallback's margin here, and a default's when the value is indented.
pub fn line_indentation(
  form: Form,
  written: Str,
  within: Within,
  outer: Margin,
  edit budget: Budget,
) -> Str {
  proved require form.snippet.shared_margins_are_in(form.snippet.margins)
    and form.snippet.margins.has(outer)
  proved require if within is some(index) { index < form.snippet.variables.size }
  claim budget.left <= old budget.left
  claim if succeeds {
    result == without_margin(form.line_margin(written, within), form.bytes_of(outer))
  }

  var spaces = written
  if within is some(index) {
    shared = form.snippet.margins.get(form.snippet.variables[index].shared_margin)
    if not written.starts_with(shared) {
      budget.spend(shared.size)
      spaces = shared
    }
  }

  spaces.strip_prefix(form.snippet.margins.get(outer)) else ""
}

pub spec fn MarginTracker.depth(self) -> Int { @levels.size }

// Whether a margin is sure to begin with the shared margin that an open level will close with.
pub spec fn MarginTracker.has_counted(self, level: Int, margin: Margin) -> Bool {
  opaque

  0 <= level and any i in level..@levels.size { @store.starts_with(margin, @levels[i].shared) }
}

// Whether it has all the margins that it had, and the levels that are still open forgot none.
pub spec fn MarginTracker.follows(self, before: MarginTracker) -> Bool {
  @source == before.source and @store.keeps(before.store) and every level in 0..@depth() {
    every margin: Margin {
      if before.has_counted(level, margin) { @has_counted(level, margin) }
    }
  }
}

// What holds between calls. A level has counted this line unless its opening ends here.
pub spec fn MarginTracker.is_right(self) -> Bool {
  opaque

  @line.is_in(@source)
    and @line_lead.is_in(@source, @store)
    and @line_lead.line_start == @line.start
    and @line_lead.openings.is_empty()
    and @has_levels()
    and every i, level in @levels {
      level.lead.line_start == @line.start or @has_counted(i, @line_lead.margin)
    }
}

spec fn MarginTracker.has_levels(self) -> Bool {
  (every level in @levels {
    level.lead.is_in(@source, @store)
      and level.lead.line_start <= @line.start
      and @store.starts_with(level.lead.margin, level.shared)
  })
    and every i in 1..@levels.size {
      (outer, inner) = (@levels[i - 1].shared, @levels[i].shared)
      @store.starts_with(inner, outer) or @store.starts_with(outer, inner)
    }
}

pub spec fn Lead.is_in(self, source: [u8], store: MarginStore) -> Bool {
  store.has(@margin)
    and store.bytes_of(@margin) == margin_from(source, @line_start, @openings)
    and @end == margin_end(source, @line_start, @openings)
}
