// Finds the lines of a snippet's source, and the spaces and tabs that each begins with.

pub const margin_bytes = ascii_set(" \t")

// The end is where the line's LF is, or the end of the source.
pub data Line { start: Size, end: Size, margin: Str }

pub fn line_from(source: Str, start: Size) -> Line {
  proved require start <= source.size and line_start(source, start) == start
  claim result.start == start and result.is_in(source)

  end = start + source[start..].bytes.find_or_end('\n')
  Line { start, end, margin: leading_spaces(source, start) }
}

pub fn leading_spaces(source: Str, start: Size) -> Str {
  proved require start <= source.size
  claim result == spaces_at(source, start)

  end = source.bytes.skip(start, margin_bytes)
  if end == start { "" } else { source[start..end] }
}

// Whether it holds nothing but spaces and tabs, if even those.
pub fn Line.has_only_spaces(self, source: Str) -> Bool {
  proved require @is_in(source)

  source.bytes[@start + @margin.size..@end] is [] | ['\r']
}

// The spaces and tabs that come next at an offset.
pub spec fn spaces_at(source: [u8], offset: Int) -> [u8] {
  claim are_spaces(result)

  if not (0 <= offset <= source.size) { return [] }
  rest = source[offset..]
  rest[..rest.find_where(byte => byte is not ' ' | '\t') else rest.size]
}

pub spec fn are_spaces(text: [u8]) -> Bool {
  every byte in text { byte is ' ' | '\t' }
}

pub spec fn line_start(source: [u8], offset: Int) -> Int {
  decreases max(offset, 0)
  claim 0 <= result <= source.size

  if offset <= 0 { return 0 }
  if source.get(offset - 1) == '\n' { offset } else { line_start(source, offset - 1) }
}

pub spec fn Line.is_in(self, source: [u8]) -> Bool {
  @start <= @end <= source.size
    and (@end == source.size or source[@end] == '\n')
    and @margin == spaces_at(source, @start)
    and every offset in @start..=@end { line_start(source, offset) == @start }
}
