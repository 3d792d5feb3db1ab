// Replaces literal text. A line break in the text to find stands for either LF or CR LF.
import ./budget { Budget }

pub fn replaced(text: Str, part: Str, replacement: Str) -> Text {
  claim result == with_replacement(text, part, replacement)

  // Joining lines leaves nothing of their line breaks.
  claim if part == "\n" and not replacement.has('\n') {
    result == with_endings(text, replacement)
  } by {
    joins_lines(text, replacement)
  }

  if not part.has('\n') { return text.replace(part, replacement) }
  var search = Search.new(text, part, replacement), result = ""
  loop {
    decreases search.rest.size
    invariant result + across_lines(search.rest, part, replacement)
      == across_lines(text, part, replacement)

    (kept, found) = search.next() else break
    result.add(kept)
    result.add(search.replacement_for(found))
  }

  result + search.rest
}

// Pays for the text that `replaced` will put in place of the matches.
pub fn pay_for_replacing(text: Str, part: Str, replacement: Str, edit budget: Budget) {
  claim budget.left <= old budget.left
  claim if succeeds {
    with_replacement(text, part, replacement).size <= text.size + old budget.left - budget.left
  }

  if not part.has('\n') {
    return budget.spend(replacement.size, times: text.count(part))
  }

  var search = Search.new(text, part, replacement)
  loop {
    decreases search.rest.size
    invariant across_lines(text, part, replacement).size
        - across_lines(search.rest, part, replacement).size
      <= text.size - search.rest.size + old budget.left - budget.left

    (_, found) = search.next() else break
    budget.spend(search.replacement_for(found).size)
  }
}

// A search for a part that has a line break. It looks in a copy of the text that has only LFs,
// since the library's search takes linear time, and trying each line in turn wouldn't.
type Search {
  rest: Str,
  haystack: Text,
  done: Size = 0,  // Where the rest begins in the haystack.
  needle: Text,
  lf_replacement: Text,
  crlf_replacement: Text,
  part: ProofOnly<Str>,
  replacement: ProofOnly<Str>,
}

fn Search.new(text: Str, part: Str, replacement: Str) -> Search {
  proved require part.has('\n')
  claim result.is_for(part, replacement) and result.rest == text

  lf_replacement = with_lf(replacement)
  proof lf_becomes_crlf(replacement)
  Search {
    rest: text,
    haystack: with_lf(text),
    needle: with_lf(part),
    lf_replacement,
    crlf_replacement: lf_replacement.replace("\n", "\r\n"),
    part: proof_only(part),
    replacement: proof_only(replacement),
  }
}

// Moves past the next match. Returns the text before it, and the match.
fn Search.next(edit self) -> (Str, Str)? {
  proved require @is_for(@part, @replacement)
  claim @is_for(old @part, old @replacement)
  claim if result is some((kept, found)) {
    kept.size + @rest.size < (old @rest).size
      and across_lines(old @rest, @part, @replacement)
        == kept
          + with_endings(@replacement, first_ending(found))
          + across_lines(@rest, @part, @replacement)
  } else {
    @rest == old @rest and across_lines(@rest, @part, @replacement) == @rest
  }

  gap = @haystack[@done..].bytes.find_bytes(@needle) else {
    spec all = with_endings(@rest, "\n").size
    proof unmatched_text_is_kept(@rest, @part, @replacement, all)
    proof steps_cut_both(@rest, all)
    return none
  }

  proof unmatched_text_is_kept(@rest, @part, @replacement, gap)
  proof steps_cut_both(@rest, gap)
  kept = @rest[..size_of_first(@rest, gap)]
  @rest = @rest[kept.size..]
  prove appears_at(with_endings(@rest, "\n"), @needle, 0)
  proof matching_ignores_endings(@rest, @part)
  proof steps_cut_both(@rest, @needle.size)
  found = @rest[..size_of_first(@rest, @needle.size)]
  @rest = @rest[found.size..]
  @done += gap + @needle.size
  (kept, found)
}

fn Search.replacement_for(self, found: Str) -> Str {
  from self

  proved require @is_for(@part, @replacement)
  claim result == with_endings(@replacement, first_ending(found))

  if found.cut('\n').0.ends_with("\r") { @crlf_replacement } else { @lf_replacement }
}

fn with_lf(text: Str) -> Text {
  claim result == with_endings(text, "\n")

  proof crlf_becomes_lf(text)
  text.replace("\r\n", "\n")
}

// The size of a text's first `count` bytes, if a CR LF counts as one.
fn size_of_first(text: [u8], count: Size) -> Size {
  proved require count <= with_endings(text, "\n").size
  claim result == size_of_steps(text, count)

  var size = 0
  for done in 0..count {
    invariant 0 <= size <= text.size
      and size + size_of_steps(text[size..], count - done) == size_of_steps(text, count)
    invariant count - done <= with_endings(text[size..], "\n").size

    size += if text[size..].starts_with("\r\n") { 2 } else { 1 }
  }

  size
}

pub spec fn with_replacement(text: [u8], part: [u8], replacement: [u8]) -> [u8] {
  if part.has('\n') {
    across_lines(text, part, replacement)
  } else {
    text.replace(part, replacement)
  }
}

// Tries the part at each byte or whole line break in turn.
spec fn across_lines(text: [u8], part: [u8], replacement: [u8]) -> [u8] {
  decreases text.size

  if text.is_empty() { return [] }
  if match_size(text, part) is some(size) and size > 0 {
    with_endings(replacement, first_ending(text[..size]))
      + across_lines(text[size..], part, replacement)
  } else {
    text[..step(text)] + across_lines(text[step(text)..], part, replacement)
  }
}

// How much of the start of the text the part matches, if it does.
spec fn match_size(text: [u8], part: [u8]) -> Int? {
  decreases part.size
  claim if result is some(size) { 0 <= size <= text.size }

  if part.is_empty() { return 0 }
  is_alike = if is_at_break(part) {
    is_at_break(text)
  } else {
    not is_at_break(text) and text.first() == part[0]
  }

  if not is_alike { return none }
  step(text) + try match_size(text[step(text)..], part[step(part)..])
}

// The text, with each of its line breaks written as the ending.
spec fn with_endings(text: [u8], ending: [u8]) -> [u8] {
  decreases text.size

  if text.is_empty() { return [] }
  (if is_at_break(text) { ending } else { text[..1] }) + with_endings(text[step(text)..], ending)
}

spec fn first_ending(text: [u8]) -> [u8] {
  if text.cut('\n').0.ends_with("\r") { "\r\n" } else { "\n" }
}

spec fn is_at_break(text: [u8]) -> Bool { text is ['\n', ..] | ['\r', '\n', ..] }

// A step is one byte, or a whole CR LF.
spec fn step(text: [u8]) -> Int {
  if text is ['\r', '\n', ..] { 2 } else { 1 }
}

// The size of the first `count` steps.
spec fn size_of_steps(text: [u8], count: Int) -> Int {
  decreases text.size
  claim 0 <= result <= text.size

  if count <= 0 or text.is_empty() {
    0
  } else {
    step(text) + size_of_steps(text[step(text)..], count - 1)
  }
}

spec fn Search.is_for(self, part: [u8], replacement: [u8]) -> Bool {
  @part == part
    and @replacement == replacement
    and @haystack.is_boundary(@done)
    and @haystack.bytes[@done..] == with_endings(@rest, "\n")
    and @needle == with_endings(part, "\n")
    and @needle.size > 0
    and @lf_replacement == with_endings(replacement, "\n")
    and @crlf_replacement == with_endings(replacement, "\r\n")
}

proof fn crlf_becomes_lf(text: [u8]) {
  decreases text.size
  claim text.replace("\r\n", "\n") == with_endings(text, "\n")

  if text.size > 0 { crlf_becomes_lf(text[step(text)..]) }
}

proof fn lf_becomes_crlf(text: [u8]) {
  decreases text.size
  claim with_endings(text, "\n").replace("\n", "\r\n") == with_endings(text, "\r\n")

  // The last step keeps the search short, as a caller's release needs.
  if text.size > 0 {
    lf_becomes_crlf(text[step(text)..])
    first_byte_is_replaced(with_endings(text, "\n"))
  }
}

proof fn first_byte_is_replaced(text: [u8]) {
  require text.size > 0
  claim text.replace("\n", "\r\n")
    == (if text[0] == '\n' { "\r\n" } else { text[..1] }) + text[1..].replace("\n", "\r\n")
}

// A position in the text with only LFs is the same place as that many steps into the text itself.
proof fn steps_cut_both(text: [u8], count: Int) {
  require 0 <= count <= with_endings(text, "\n").size
  decreases count
  claim with_endings(text[size_of_steps(text, count)..], "\n") == with_endings(text, "\n")[count..]
  claim text.is_boundary(size_of_steps(text, count)) == with_endings(text, "\n").is_boundary(count)

  if count > 0 { steps_cut_both(text[step(text)..], count - 1) }
}

proof fn matching_ignores_endings(text: [u8], part: [u8]) {
  decreases part.size

  spec needle = with_endings(part, "\n")
  claim (match_size(text, part) is not none) == appears_at(with_endings(text, "\n"), needle, 0)
  claim if match_size(text, part) is some(size) { size == size_of_steps(text, needle.size) }

  if text.size > 0 and part.size > 0 {
    matching_ignores_endings(text[step(text)..], part[step(part)..])
  }
}

proof fn unmatched_text_is_kept(text: [u8], part: [u8], replacement: [u8], count: Int) {
  require 0 <= count <= with_endings(text, "\n").size
  require every at in 0..count {
    not appears_at(with_endings(text, "\n"), with_endings(part, "\n"), at)
  }

  decreases count

  spec size = size_of_steps(text, count)
  claim across_lines(text, part, replacement)
    == text[..size] + across_lines(text[size..], part, replacement)

  if count > 0 {
    matching_ignores_endings(text, part)
    prove every at in 0..count - 1 {
      not appears_at(with_endings(text[step(text)..], "\n"), with_endings(part, "\n"), at)
    } by {
      prove not appears_at(with_endings(text, "\n"), with_endings(part, "\n"), at + 1)
    }

    unmatched_text_is_kept(text[step(text)..], part, replacement, count - 1)
  }
}

proof fn joins_lines(text: [u8], separator: [u8]) {
  require not separator.has('\n')
  decreases text.size
  claim across_lines(text, "\n", separator) == with_endings(text, separator)

  if text.size > 0 {
    one_line_has_no_endings(separator, first_ending(text[..step(text)]))
    joins_lines(text[step(text)..], separator)
  }
}

proof fn one_line_has_no_endings(text: [u8], ending: [u8]) {
  require not text.has('\n')
  decreases text.size
  claim with_endings(text, ending) == text

  if text.size > 0 { one_line_has_no_endings(text[1..], ending) }
}
