// The margin of a blank, a copy or a variable is the spaces and tabs that begin its line. They go
// on through the opening of each default or fallback that it's inside, and stop at anything else.
import ./budget { Budget }
import ./form { Form }
import ./indenting { without_margin }
import ./lines { Line, Opening, Openings, leading_spaces, margin_at, margin_end, margin_from }
import ./margin_store { Margin, MarginStore }
import ./syntax { Slot, Within }

// The margin that's due inside some openings, and the offset in the source at which it stops.
pub data Lead { line_start: Size, openings: Openings, margin: Margin, end: Size }

pub fn lead_of(edit store: MarginStore, source: Str, line: Line) -> Lead {
  proved require line.is_in(source)
  claim store.keeps(old store) and result.is_in(source, store)
  claim result.line_start == line.start and result.openings.is_empty()

  margin = store.add(line.spaces)
  Lead { line_start: line.start, openings: proof_only([]), margin, end: line.start + margin.size }
}

// The lead inside an opening, given the one outside it on the line where it ends.
pub fn lead_inside(edit store: MarginStore, source: Str, outside: Lead, opening: Opening) -> Lead {
  proved require outside.is_in(source, store) and opening.end <= source.size
  claim store.keeps(old store) and result.is_in(source, store)
  claim result.line_start == outside.line_start
  claim store.bytes_of(outside.margin).is_prefix_of(store.bytes_of(result.margin))

  lead = Lead { ..outside, openings: proof_only(outside.openings + [opening]) }
  if outside.end < opening.start { return lead }
  spaces = leading_spaces(source, opening.end)
  Lead { ..lead, margin: store.extend(outside.margin, spaces), end: opening.end + spaces.size }
}

// The three functions below give the spaces and tabs that follow a line break. Each leaves out
// `outer`, the shared margin of the default that it's in.

// For a line break in what a slot shows. That gets the slot's margin, except that a default gets
// back just what its value left out, and so comes out as it was written.
pub fn slot_indentation(form: Form, slot: Slot, outer: Margin) -> Str {
  proved require form.can_place(slot, form.bytes_of(outer)) and form.snippet.margins.has(outer)
  claim result == without_margin(form.due_margin(slot), form.bytes_of(outer))

  blank = form.snippet.blanks[slot.number]
  shows_default = blank.home == slot.offset and not form.entered.has(slot.number)
  form.snippet.margins.beyond(if shows_default { blank.margin } else { slot.margin }, outer)
}

// For a line break in a variable's value.
pub fn variable_indentation(form: Form, index: Size, outer: Margin) -> Str {
  proved require form.can_place_variable(index, form.bytes_of(outer))
  proved require form.snippet.margins.has(outer)
  spec variable = form.snippet.variables[index]
  claim result == without_margin(
    margin_at(form.source, variable.offset, variable.openings),
    form.bytes_of(outer),
  )

  form.snippet.margins.beyond(form.snippet.variables[index].margin, outer)
}

// For a line break that's written in the snippet, and has these spaces after it there.
//
// Only a line of just spaces can lack its fallback's or its default's shared margin. It's then
// taken as empty. It's given a fallback's margin here, and a default's when the value is indented.
pub fn line_indentation(
  form: Form,
  written: Str,
  within: Within,
  outer: Margin,
  edit budget: Budget,
) -> Str {
  proved require form.snippet.holds_margins() and form.snippet.margins.has(outer)
  proved require if within is some(index) { index < form.snippet.variables.size }
  claim budget.left <= old budget.left
  claim if succeeds {
    result == without_margin(form.line_margin(written, within), form.bytes_of(outer))
  }

  var spaces = written
  if within is some(index) {
    shared = form.snippet.margins.get(form.snippet.variables[index].fallback_margin)
    if not written.starts_with(shared) {
      budget.spend(shared.size)
      spaces = shared
    }
  }

  spaces.strip_prefix(form.snippet.margins.get(outer)) else ""
}

pub spec fn Lead.is_in(self, source: [u8], margins: MarginStore) -> Bool {
  margins.has(@margin)
    and margins.bytes_of(@margin) == margin_from(source, @line_start, @openings)
    and @end == margin_end(source, @line_start, @openings)
}
