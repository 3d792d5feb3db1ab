// The margin of a blank, a copy or a variable is the spaces and tabs that begin its line. They go
// on through the opening of each default or fallback that it's inside, and stop at anything else.
import ./lines { Line, Opening, Openings, leading_spaces, margin_end, margin_from }
import ./margin_store { Margin, MarginStore }

// The margin that's due inside some openings, and the offset in the source at which it stops.
pub data Lead { line_start: Size, openings: Openings, margin: Margin, end: Size }

pub fn lead_of(edit store: MarginStore, source: Str, line: Line) -> Lead {
  proved require line.is_in(source)
  claim store.keeps(old store) and result.is_in(source, store)
  claim result.line_start == line.start and result.openings.is_empty()

  margin = store.add(line.spaces)
  Lead { line_start: line.start, openings: proof_only([]), margin, end: line.start + margin.size }
}

// The lead inside an opening, given the one outside it on the line where it ends.
pub fn lead_inside(edit store: MarginStore, source: Str, outside: Lead, opening: Opening) -> Lead {
  proved require outside.is_in(source, store) and opening.end <= source.size
  claim store.keeps(old store) and result.is_in(source, store)
  claim result.line_start == outside.line_start
  claim store.bytes_of(outside.margin).is_prefix_of(store.bytes_of(result.margin))

  lead = Lead { ..outside, openings: proof_only(outside.openings + [opening]) }
  if outside.end < opening.start { return lead }
  spaces = leading_spaces(source, opening.end)
  Lead { ..lead, margin: store.extend(outside.margin, spaces), end: opening.end + spaces.size }
}

pub spec fn Lead.is_in(self, source: [u8], margins: MarginStore) -> Bool {
  margins.has(@margin)
    and margins.bytes_of(@margin) == margin_from(source, @line_start, @openings)
    and @end == margin_end(source, @line_start, @openings)
}
