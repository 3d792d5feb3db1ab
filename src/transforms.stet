// The ways in which a copy can differ from its blank.
import unicode
import ./budget { Budget }
import ./replacing { pay_for_replacing, replaced, with_replacement }

pub type Style =
  | upper
  | lower
  | capitalize
  | title
  | trim
  | first_word
  | snake
  | kebab
  | camel
  | pascal

pub type Transform = style(Style) | replace(Text, Text)

// Applies the transforms from first to last.
pub fn transformed(value: Str, transforms: [Transform], edit budget: Budget) -> Text {
  claim budget.left <= old budget.left
  claim if succeeds { result == under(value, transforms) }

  // A replacement can make text any number of times longer, and all of that is paid for.
  claim if succeeds and transforms.last() is some(:replace(_, _)) {
    result.size <= old budget.left - budget.left
  }

  var text: Text = value
  for transform in transforms {
    // Only a replacement can make text more than a few times longer.
    budget.spend(text.size)
    if transform is :replace(part, replacement) {
      pay_for_replacing(text, part, replacement, edit budget)
    }

    text = applied(text, transform)
  }

  text
}

// A value under a chain of transforms, with no budget.
pub spec fn under(value: Text, transforms: [Transform]) -> Text {
  last = transforms.last() else return value
  before = under(value, transforms[..transforms.size - 1])

  // No real text is this long, but a proof's can be.
  if before.size > Size.max_items() { before } else { applied(before, last) }
}

// `under` calls this too, so it needs a claim of its own, or a slip here would change both.
fn applied(text: Str, transform: Transform) -> Text {
  claim match transform {
    :replace(part, replacement) => result == with_replacement(text, part, replacement)
    :style(:upper) => result == unicode.upper(text)
    :style(:lower) => result == unicode.lower(text)
    :style(:trim) => result == unicode.trim(text)
    :style(:first_word) => result == (unicode.words(text).first() else "")
    :style(:capitalize) => result == with_capital(text.char_list())
    :style(:title) => result == as_title(text.char_list())
    :style(:snake) => result == name_words(text).join("_")
    :style(:kebab) => result == name_words(text).join("-")
    :style(:camel) => result == run_together(name_words(text), capitals_from: 1)
    :style(:pascal) => result == run_together(name_words(text), capitals_from: 0)
  }

  match transform {
    :style(style) => styled(text, style)
    :replace(part, replacement) => replaced(text, part, replacement)
  }
}

fn styled(text: Str, style: Style) -> Text {
  match style {
    :upper => unicode.upper(text)
    :lower => unicode.lower(text)
    :capitalize => capitalized(text)
    :title => each_word_capitalized(text)
    :trim => unicode.trim(text)
    :first_word => unicode.words(text).first() else ""
    :snake => name_words(text).join("_")
    :kebab => name_words(text).join("-")
    :camel => joined(name_words(text), capitals_from: 1)
    :pascal => joined(name_words(text), capitals_from: 0)
  }
}

// Capitalizes the first letter, unless a digit comes before it, as in "3rd". The rest is left as
// it was typed, so that "mcDonald" becomes "McDonald".
fn capitalized(text: Str) -> Text {
  claim result == with_capital(text.char_list())

  var lead = "", rest = text
  loop {
    invariant lead + with_capital(rest.char_list()) == with_capital(text.char_list())

    spec before = rest
    c = rest.next_char() else return lead
    prove before.char_list() == [c] + rest.char_list()
    if is_letter_or_digit(c) {
      proof encoding_undoes_decoding(rest)
      return "{lead}{capital(c)}{rest}"
    }

    lead.push_char(c)
  }
}

fn each_word_capitalized(text: Str) -> Text {
  claim result == as_title(text.char_list())

  var result = "", is_due = true
  spec var done: [Char] = []
  for c in text.chars {
    invariant done + _rest.char_list() == text.char_list()
    invariant result == as_title(done) and is_due == is_before_word(done)

    spec done += [c]
    if is_due and is_letter_or_digit(c) { result.add(capital(c)) } else { result.push_char(c) }
    if is_letter_or_digit(c) { is_due = false } else if c.is_space() or c == '-' { is_due = true }
  }

  result
}

// What a character becomes at the start of a word. A few letters have no capital of their own, and
// are spelled out, so that the ligature ﬁ becomes "Fi".
fn capital(c: Char) -> Text {
  // The claims of `capitalize` and `title` call this too.
  claim if unicode.title_char(c) != c or unicode.upper("{c}").char_count() == 1 {
    result == "{unicode.title_char(c)}"
  }

  title = unicode.title_char(c)
  if title != c or not unicode.is_lower(c) { return "{title}" }
  upper = unicode.upper("{c}")
  if upper.char_count() == 1 { return "{c}" }

  var spelled = ""
  for part in upper.chars {
    spelled.push_char(if is_capital(spelled) { after_capital(part) } else { part })
  }

  spelled
}

// A capital iota there is how `upper` spells a subscript, which title case keeps as it was.
fn after_capital(part: Char) -> Char {
  if part == '\u{399}' { '\u{345}' } else { unicode.lower_char(part) }
}

fn joined(words: [Text], capitals_from: Size) -> Text {
  claim result == run_together(words, capitals_from)

  var result = ""
  for index, word in words {
    result.add(if index < capitals_from { word } else { capitalized(word) })
  }

  result
}

// Splits a name into lowercase words, so that "parseHTTPReply now" has parse, http, reply and now.
fn name_words(text: Str) -> List<Text> {
  var words = List<Text>()
  for stretch in unicode.split_where(text, c => not is_in_name(c)) {
    // A word goes on across an apostrophe that has a letter or digit on each side.
    var word = ""
    for run in unicode.split_where(stretch, is_apostrophe) {
      // Marks at the start belong to a character that was dropped, such as an emoji.
      (marks, kept) = unicode.split_prefix_where(run, is_mark)
      if kept.is_empty() or not marks.is_empty() { end_word(edit word, edit words) }

      // Going by graphemes keeps an accent with its letter.
      letters = unicode.graphemes(kept).list()
      for index, letter in letters {
        if starts_word(letters, index) { end_word(edit word, edit words) }
        word.add(letter)
      }
    }

    end_word(edit word, edit words)
  }

  words
}

fn end_word(edit word: Text, edit words: List<Text>) {
  if not word.is_empty() { words.push(unicode.lower(replace(edit word, ""))) }
}

// A capital starts a new word after anything but a capital, or if a lowercase letter follows it,
// unless that only makes a plural, as in "IDs".
fn starts_word(letters: [Str], index: Size) -> Bool {
  require index < letters.size

  if index == 0 or not is_capital(letters[index]) { return false }
  if not is_capital(letters[index - 1]) { return true }
  next = letters.get(index + 1) else return false
  if next != "s" { return is_small(next) }
  letters.get(index + 2) is some(after) and after.chars.first() is some(c) and is_letter(c)
}

fn is_capital(letter: Str) -> Bool {
  letter.chars.any(c => unicode.is_upper(c) or unicode.category(c) == :titlecase_letter)
}

// The Greek iota subscript is a lowercase mark, even under a capital.
fn is_small(letter: Str) -> Bool {
  letter.chars.any(c => unicode.is_lower(c) and not is_mark(c))
}

// Numerals such as 〇 and Ⅷ count as letters.
fn is_letter(c: Char) -> Bool {
  unicode.is_letter(c) or unicode.category(c) == :letter_number
}

fn is_letter_or_digit(c: Char) -> Bool { is_letter(c) or unicode.is_digit(c) }

fn is_in_name(c: Char) -> Bool { is_letter_or_digit(c) or is_mark(c) or is_apostrophe(c) }

fn is_apostrophe(c: Char) -> Bool { c is '\'' | '’' }

fn is_mark(c: Char) -> Bool {
  unicode.category(c) is :nonspacing_mark | :spacing_mark | :enclosing_mark
}

// The characters, with a capital for the first letter or digit.
spec fn with_capital(chars: [Char]) -> [u8] {
  first = chars.first() else return []
  if is_alphanumeric(first) {
    capital(first) + encoded(chars[1..])
  } else {
    "{first}" + with_capital(chars[1..])
  }
}

// The characters, with a capital for the first letter or digit of each word.
spec fn as_title(chars: [Char]) -> [u8] {
  last = chars.last() else return []
  before = chars[..chars.size - 1]
  is_first = is_alphanumeric(last) and is_before_word(before)
  as_title(before) + if is_first { capital(last) } else { "{last}" }
}

// Whether there's no letter or digit since the last space or hyphen.
spec fn is_before_word(chars: [Char]) -> Bool {
  last = chars.last() else return true
  not is_alphanumeric(last)
    and (last.is_space() or last == '-' or is_before_word(chars[..chars.size - 1]))
}

spec fn run_together(words: [Text], capitals_from: Int) -> [u8] {
  last = words.last() else return []
  before = run_together(words[..words.size - 1], capitals_from)

  // As in `under`, only a proof's text can be too long.
  if words.size > capitals_from and last.size <= Size.max_items() {
    before + with_capital(last.chars.remaining())
  } else {
    before + last
  }
}

spec fn is_alphanumeric(c: Char) -> Bool {
  unicode.is_letter(c) or unicode.is_digit(c) or unicode.category(c) == :letter_number
}

spec fn encoded(chars: [Char]) -> [u8] {
  first = chars.first() else return []
  "{first}" + encoded(chars[1..])
}

proof fn encoding_undoes_decoding(text: Str) {
  require text.size <= Size.max_items()
  decreases text.size
  claim encoded(text.char_list()) == text

  if text.size > 0 { encoding_undoes_decoding(text[utf8_width(text[0])..]) }
}
