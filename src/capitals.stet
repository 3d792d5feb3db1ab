// Makes a capital of the first letter of a text, or of each of its words.
import unicode
import ./characters { has_capital, is_letter_or_digit }

// Capitalizes the first letter, unless a digit comes before it, as in "3rd". The rest is left as
// it was typed, so that "mcDonald" becomes "McDonald".
pub fn capitalized(text: Str) -> Text {
  claim result == with_capital(text.char_list())

  var lead = "", rest = text
  loop {
    invariant lead + with_capital(rest.char_list()) == with_capital(text.char_list())

    spec before = rest
    c = rest.next_char() else return lead
    prove before.char_list() == [c] + rest.char_list()
    if is_letter_or_digit(c) {
      proof encoding_undoes_decoding(rest)
      return "{lead}{capital(c)}{rest}"
    }

    lead.push_char(c)
  }
}

pub fn each_word_capitalized(text: Str) -> Text {
  claim result == as_title(text.char_list())

  var result = "", is_due = true
  spec var done: [Char] = []
  for c in text.chars {
    invariant done + _rest.char_list() == text.char_list()
    invariant result == as_title(done) and is_due == is_before_word(done)

    spec done += [c]
    if is_due and is_letter_or_digit(c) { result.add(capital(c)) } else { result.push_char(c) }

    if is_letter_or_digit(c) { is_due = false } else if c.is_space() or c == '-' { is_due = true }
  }

  result
}

// What a character becomes at the start of a word. A few letters have no capital of their own, and
// are spelled out, so that the ligature ﬁ becomes "Fi".
fn capital(c: Char) -> Text {
  // The claims of `capitalize` and `title` call this too.
  claim if unicode.title_char(c) != c or unicode.upper("{c}").char_count() == 1 {
    result == "{unicode.title_char(c)}"
  }

  title = unicode.title_char(c)
  if title != c or not unicode.is_lower(c) { return "{title}" }
  upper = unicode.upper("{c}")
  if upper.char_count() == 1 { return "{c}" }

  // Only the first capital stays one. That isn't always the first part, since ŉ is spelled ʼN, so
  // it takes all the parts so far to tell whether it has come.
  var spelled = ""
  for part in upper.chars {
    spelled.push_char(if has_capital(spelled) { after_capital(part) } else { part })
  }

  spelled
}

// A capital iota there is how `upper` spells a subscript, which title case keeps as it was.
fn after_capital(part: Char) -> Char {
  if part == '\u{399}' { '\u{345}' } else { unicode.lower_char(part) }
}

// Joins words with nothing between them, and capitalizes all but the first few.
pub fn joined(words: [Text], capitals_from: Size) -> Text {
  claim result == run_together(words, capitals_from)

  var result = ""
  for index, word in words {
    result.add(if index < capitals_from { word } else { capitalized(word) })
  }

  result
}

// The characters, with a capital for the first letter or digit.
pub spec fn with_capital(chars: [Char]) -> [u8] {
  first = chars.first() else return []
  if is_alphanumeric(first) {
    capital(first) + encoded(chars[1..])
  } else {
    "{first}" + with_capital(chars[1..])
  }
}

// The characters, with a capital for the first letter or digit of each word.
pub spec fn as_title(chars: [Char]) -> [u8] {
  last = chars.last() else return []
  before = chars[..chars.size - 1]
  is_first = is_alphanumeric(last) and is_before_word(before)
  as_title(before) + if is_first { capital(last) } else { "{last}" }
}

// Whether there's no letter or digit since the last space or hyphen.
spec fn is_before_word(chars: [Char]) -> Bool {
  last = chars.last() else return true
  not is_alphanumeric(last)
    and (last.is_space() or last == '-' or is_before_word(chars[..chars.size - 1]))
}

pub spec fn run_together(words: [Text], capitals_from: Int) -> [u8] {
  last = words.last() else return []
  before = run_together(words[..words.size - 1], capitals_from)

  // As in `under`, only a proof's text can be too long.
  if words.size > capitals_from and last.size <= Size.max_items() {
    before + with_capital(last.chars.remaining())
  } else {
    before + last
  }
}

spec fn is_alphanumeric(c: Char) -> Bool {
  unicode.is_letter(c) or unicode.is_digit(c) or unicode.category(c) == :letter_number
}

spec fn encoded(chars: [Char]) -> [u8] {
  first = chars.first() else return []
  "{first}" + encoded(chars[1..])
}

proof fn encoding_undoes_decoding(text: Str) {
  require text.size <= Size.max_items()
  decreases text.size
  claim encoded(text.char_list()) == text

  if text.size > 0 { encoding_undoes_decoding(text[utf8_width(text[0])..]) }
}
