// Finds the lines of a snippet's source, and the spaces and tabs that each begins with. For
// claims, it also says what margin the source gives to each thing that's written in it.

pub const space_bytes = ascii_set(" \t")

// The end is where the line's LF is, or the end of the source.
pub data Line { start: Size, end: Size, spaces: Str }

// Where the "${1:" of a default, or the "${NAME|trim:" of a fallback, is in the source.
pub data Opening { start: Size, end: Size }

// The openings that something is inside and that end on its line, outermost first.
pub type Openings = ProofOnly<List<Opening>>

pub fn line_from(source: Str, start: Size) -> Line {
  proved require start <= source.size and line_start(source, start) == start
  claim result.start == start and result.is_in(source)

  end = start + source[start..].bytes.find_or_end('\n')
  Line { start, end, spaces: leading_spaces(source, start) }
}

pub fn leading_spaces(source: Str, start: Size) -> Str {
  proved require start <= source.size
  claim result == spaces_at(source, start)

  end = source.bytes.skip(start, space_bytes)
  if end == start { "" } else { source[start..end] }
}

// Whether it's empty, or holds nothing but spaces and tabs.
pub fn Line.has_only_spaces(self, source: Str) -> Bool {
  proved require @is_in(source)

  source.bytes[@start + @spaces.size..@end] is [] | ['\r']
}

// The spaces and tabs that come next at an offset.
pub spec fn spaces_at(source: [u8], offset: Int) -> [u8] {
  claim are_spaces(result)

  if not (0 <= offset <= source.size) { return [] }
  rest = source[offset..]
  rest[..rest.find_where(byte => byte is not ' ' | '\t') else rest.size]
}

pub spec fn are_spaces(text: [u8]) -> Bool {
  every byte in text { byte is ' ' | '\t' }
}

pub spec fn line_start(source: [u8], offset: Int) -> Int {
  decreases max(offset, 0)
  claim 0 <= result <= source.size

  if offset <= 0 { return 0 }
  if source.get(offset - 1) == '\n' { offset } else { line_start(source, offset - 1) }
}

pub spec fn Line.is_in(self, source: [u8]) -> Bool {
  @start <= @end <= source.size
    and (@end == source.size or source[@end] == '\n')
    and @spaces == spaces_at(source, @start)
    and every offset in @start..=@end { line_start(source, offset) == @start }
}

// The margin of what's at this offset in the source.
pub spec fn margin_at(source: [u8], offset: Int, openings: [Opening]) -> [u8] {
  margin_from(source, line_start(source, offset), openings)
}

pub spec fn margin_from(source: [u8], start: Int, openings: [Opening]) -> [u8] {
  opaque

  claim are_spaces(result)

  // Being inside a default never takes away any of the line's own indentation.
  claim spaces_at(source, start).is_prefix_of(result)

  innermost = openings.last() else return spaces_at(source, start)
  others = openings[..openings.size - 1]
  is_reached = margin_end(source, start, others) >= innermost.start
  margin_from(source, start, others)
    + if is_reached { spaces_at(source, innermost.end) } else { [] }
}

pub spec fn margin_end(source: [u8], start: Int, openings: [Opening]) -> Int {
  opaque

  innermost = openings.last() else return start + spaces_at(source, start).size
  end = margin_end(source, start, openings[..openings.size - 1])
  if end >= innermost.start { innermost.end + spaces_at(source, innermost.end).size } else { end }
}
