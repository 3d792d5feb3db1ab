// The margin of a blank, a copy or a variable is the spaces and tabs that begin its line. They go
// on through the opening of each default or fallback that it's inside, and stop at anything else.
import ./lines { Line, are_spaces, leading_spaces, line_start, spaces_at }

// A margin may not be in one piece in the source, so a snippet's are kept together here. Those on
// one line overlap, since a copy for each could take time that `max_size` doesn't limit.
pub type Margins { text: Text = "" }
  claim are_spaces(@text)

// Where one of them is.
pub data Margin { start: Size = 0, size: Size = 0 }

// Where the "${1:" of a default, or the "${NAME|trim:" of a fallback, is in the source.
pub data Opening { start: Size, end: Size }

// The openings that something is inside and that end on its line, outermost first.
pub type Openings = ProofOnly<List<Opening>>

// The margin that's due inside some openings, and the offset in the source at which it stops.
pub data Lead { line_start: Size, openings: Openings, margin: Margin, end: Size }

pub fn Margins.new() -> Margins { Margins {} }

pub fn Margins.get(self, margin: Margin) -> Str {
  proved require @has(margin)
  claim result == @bytes_of(margin)

  @text[margin.start..margin.start + margin.size]
}

// What a margin has in common with a line's.
pub fn Margins.shared(self, margin: Margin, line: Line) -> Margin {
  proved require @has(margin)
  claim @has(result)
  claim @bytes_of(result).is_prefix_of(@bytes_of(margin))
  claim @bytes_of(result).is_prefix_of(line.margin)

  Margin { ..margin, size: @get(margin).common_prefix(line.margin).size }
}

pub fn Margins.lead_of(edit self, source: Str, line: Line) -> Lead {
  proved require line.is_in(source)
  claim @keeps(old self) and result.is_in(source, self)
  claim result.line_start == line.start and result.openings.is_empty()

  margin = @add(Margin { start: @text.size }, line.margin)
  Lead { line_start: line.start, openings: proof_only([]), margin, end: line.start + margin.size }
}

// The lead inside an opening, given the one outside it on the line where it ends.
pub fn Margins.lead_inside(edit self, source: Str, outside: Lead, opening: Opening) -> Lead {
  proved require outside.is_in(source, self) and opening.end <= source.size
  claim @keeps(old self) and result.is_in(source, self)
  claim result.line_start == outside.line_start
  claim @bytes_of(outside.margin).is_prefix_of(@bytes_of(result.margin))

  lead = Lead { ..outside, openings: proof_only(outside.openings + [opening]) }
  if outside.end < opening.start { return lead }
  spaces = leading_spaces(source, opening.end)
  Lead { ..lead, margin: @add(outside.margin, spaces), end: opening.end + spaces.size }
}

// Returns a margin with more spaces after it. The latest margin grows where it is.
fn Margins.add(edit self, margin: Margin, spaces: Str) -> Margin {
  proved require @has(margin) and are_spaces(spaces)
  claim @keeps(old self) and @has(result)
  claim @bytes_of(result) == (old self).bytes_of(margin) + spaces

  if margin.start + margin.size < @text.size { @text.add(copy @get(margin)) }
  start = @text.size - margin.size
  @text.add(spaces)
  Margin { start, size: @text.size - start }
}

pub spec fn Margins.has(self, margin: Margin) -> Bool { margin.start + margin.size <= @text.size }

pub spec fn Margins.bytes_of(self, margin: Margin) -> [u8] {
  opaque

  claim if @has(margin) { result.size == margin.size }

  if @has(margin) { @text.bytes[margin.start..margin.start + margin.size] } else { [] }
}

pub spec fn Margins.keeps(self, before: Margins) -> Bool {
  every margin: Margin {
    if before.has(margin) {
      @has(margin) and @bytes_of(margin) == before.bytes_of(margin)
    }
  }
}

pub spec fn Lead.is_in(self, source: [u8], margins: Margins) -> Bool {
  margins.has(@margin)
    and margins.bytes_of(@margin) == margin_from(source, @line_start, @openings)
    and @end == margin_end(source, @line_start, @openings)
}

// The margin of what's at this offset in the source.
pub spec fn margin_at(source: [u8], offset: Int, openings: [Opening]) -> [u8] {
  margin_from(source, line_start(source, offset), openings)
}

pub spec fn margin_from(source: [u8], start: Int, openings: [Opening]) -> [u8] {
  opaque

  claim are_spaces(result)

  // Being inside a default never takes away any of the line's own indentation.
  claim spaces_at(source, start).is_prefix_of(result)

  innermost = openings.last() else return spaces_at(source, start)
  others = openings[..openings.size - 1]
  is_reached = margin_end(source, start, others) >= innermost.start
  margin_from(source, start, others)
    + if is_reached { spaces_at(source, innermost.end) } else { [] }
}

pub spec fn margin_end(source: [u8], start: Int, openings: [Opening]) -> Int {
  opaque

  innermost = openings.last() else return start + spaces_at(source, start).size
  end = margin_end(source, start, openings[..openings.size - 1])
  if end >= innermost.start { innermost.end + spaces_at(source, innermost.end).size } else { end }
}
