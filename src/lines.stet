// Finds the lines of a snippet's source, and the spaces and tabs that each begins with.

pub const margin_bytes = ascii_set(" \t")

// The end is where the line's LF is, or the end of the source.
pub data Line { start: Size, end: Size, margin: Str }

pub fn line_from(source: Str, start: Size) -> Line {
  rest = source[start..]
  margin = rest[..rest.bytes.skip(0, margin_bytes)]
  Line { start, end: start + rest.bytes.find_or_end('\n'), margin }
}

pub fn Line.is_empty(self, source: Str) -> Bool { source.bytes[@start..@end] is [] | ['\r'] }
