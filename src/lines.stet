// Finds the lines of a snippet's source, and the spaces and tabs that each begins with.

pub const margin_bytes = ascii_set(" \t")

// The end is where the line's LF is, or the end of the source.
pub data Line { start: Size, end: Size, margin: Str }

pub fn line_from(source: Str, start: Size) -> Line {
  proved require start <= source.size and line_start(source, start) == start
  claim result.start == start and result.is_in(source)

  rest = source[start..]
  margin = rest[..rest.bytes.skip(0, margin_bytes)]
  Line { start, end: start + rest.bytes.find_or_end('\n'), margin }
}

pub fn Line.is_empty(self, source: Str) -> Bool {
  proved require @is_in(source)

  source.bytes[@start..@end] is [] | ['\r']
}

// The spaces and tabs that begin the line which has this offset.
pub spec fn margin_at(source: [u8], offset: Int) -> [u8] {
  claim every byte in result { byte is ' ' | '\t' }

  line = source[line_start(source, offset)..]
  line[..line.find_where(byte => byte is not ' ' | '\t') else line.size]
}

pub spec fn line_start(source: [u8], offset: Int) -> Int {
  decreases max(offset, 0)
  claim 0 <= result <= source.size

  if offset <= 0 { return 0 }
  if source.get(offset - 1) == '\n' { offset } else { line_start(source, offset - 1) }
}

pub spec fn Line.is_in(self, source: [u8]) -> Bool {
  @start <= @end <= source.size
    and (@end == source.size or source[@end] == '\n')
    and every offset in @start..=@end { margin_at(source, offset) == @margin }
}
