// Compares each transformation with a slow model, which is written from README.md and NOTES.md and
// shares only Unicode's tables with the package.
import snippets { Style, Transform, expand }
import unicode

pub fn changed(value: Str, transform: Transform) -> Text {
  match transform {
    :style(style) => restyled(value, style)
    :replace(part, replacement) if part.has('\n') => {
      replaced_across_lines(units(value), units(part), units(replacement))
    }
    :replace(part, replacement) => replaced(value, part, replacement)
  }
}

// How a transformation is written in a snippet.
pub fn written(transform: Transform) -> Text {
  match transform {
    :style(style) => "|{style.name}"
    :replace(part, replacement) => "|replace({quoted(part)}, {quoted(replacement)})"
  }
}

fn quoted(text: Str) -> Text {
  "'" + text.replace(`\`, `\\`).replace("'", `\'`).replace("\n", `\n`) + "'"
}

fn restyled(value: Str, style: Style) -> Text {
  chars = value.char_list()
  match style {
    :upper => unicode.upper(value)
    :lower => unicode.lower(value)
    :capitalize => with_capitals(chars, _ => false)
    :title => with_capitals(chars, c => c.is_space() or c == '-')
    :trim => text_of(without_leading_space(without_leading_space(chars).reversed()).reversed())
    :first_word => {
      rest = without_leading_space(chars)
      text_of(rest[..rest.find_where(c => c.is_space()) else rest.size])
    }
    :snake => words(chars).join("_")
    :kebab => words(chars).join("-")
    :camel => {
      all = words(chars)
      (all.first() else "") + pascal(all.last_items(max(all.size - 1, 0)))
    }
    :pascal => pascal(words(chars))
  }
}

fn replaced(value: Str, part: Str, replacement: Str) -> Text {
  if not part.is_empty() and value.strip_prefix(part) is some(rest) {
    return replacement + replaced(rest, part, replacement)
  }

  var rest = value
  first = rest.next_char() else return ""
  "{first}{replaced(rest, part, replacement)}"
}

// A text's whole line breaks, and its other characters.
fn units(text: Str) -> List<Text> {
  var all = List<Text>()
  for c in text.chars {
    if c == '\n' and all.last() == "\r" { all[all.size - 1].add("\n") } else { all.push("{c}") }
  }

  all
}

fn is_line_break(unit: Str) -> Bool { unit is "\n" | "\r\n" }

fn replaced_across_lines(value: [Text], part: [Text], replacement: [Text]) -> Text {
  if value.size < part.size { return value.join("") }
  for at, unit in part {
    if unit != value[at] and not (is_line_break(unit) and is_line_break(value[at])) {
      return value[0] + replaced_across_lines(value[1..], part, replacement)
    }
  }

  first = value.first_where(unit => is_line_break(unit)) else panic("the match has a line break")
  replacement.map(unit => if is_line_break(unit) { first } else { unit }).join("")
    + replaced_across_lines(value[part.size..], part, replacement)
}

fn without_leading_space(chars: [Char]) -> List<Char> {
  chars[chars.find_where(c => not c.is_space()) else chars.size..]
}

// Makes a capital of each letter that has no letter or digit before it in its word.
fn with_capitals(chars: [Char], ends_word: fn(Char) -> Bool) -> Text {
  List
    .filled_by(chars.size, at => {
      if not is_letter(chars[at]) { return "{chars[at]}" }
      before = chars[..at].last_where(c => is_alphanumeric(c) or ends_word(c)) else ' '
      if is_alphanumeric(before) { "{chars[at]}" } else { capital(chars[at]) }
    })
    .join("")
}

// Of the letters that the model is given, only ß has a capital of more than one character.
fn capital(c: Char) -> Text {
  if c == 'ß' { "Ss" } else { "{unicode.title_char(c)}" }
}

fn pascal(lowercase: [Text]) -> Text {
  lowercase.map(word => with_capitals(word.char_list(), _ => false)).join("")
}

// A name's words, in lowercase. An accent is kept or dropped with the character that it's on.
fn words(chars: [Char]) -> List<Text> {
  var spaced = ""
  for at, c in chars {
    base = chars[..at + 1].last_where(other => not is_accent(other)) else ' '
    before = chars[..at].last_where(other => not is_accent(other)) else ' '
    after = chars[at + 1..].first_where(other => not is_accent(other)) else ' '
    is_plural = after == 's' and is_last_letter(chars[at + 1..])
    begins_word =
      is_capital(c) and (not is_capital(before) or (unicode.is_lower(after) and not is_plural))
    if begins_word and not is_inner_apostrophe(chars, at - 1) { spaced.add(" ") }
    if is_inner_apostrophe(chars, at) { continue }
    spaced.push_char(if is_alphanumeric(base) { c } else { ' ' })
  }

  spaced.words().map(word => unicode.lower(word))
}

fn is_inner_apostrophe(chars: [Char], at: Int) -> Bool {
  chars.get(at) is some('\'' | '’')
    and is_alphanumeric(chars[..at].last_where(c => not is_accent(c)) else ' ')
    and is_alphanumeric(chars.get(at + 1) else ' ')
}

// Whether the first of these that isn't an accent has no accent or letter right after it.
fn is_last_letter(chars: [Char]) -> Bool {
  at = chars.find_where(c => not is_accent(c)) else return false
  next = chars.get(at + 1) else return true
  not is_letter(next) and not is_accent(next)
}

fn is_letter(c: Char) -> Bool { unicode.is_letter(c) or unicode.category(c).label == "Nl" }

fn is_alphanumeric(c: Char) -> Bool { is_letter(c) or unicode.is_digit(c) }

fn is_capital(c: Char) -> Bool { c is 'Ⅰ'..='Ⅿ' or unicode.category(c).label is "Lu" | "Lt" }

fn is_accent(c: Char) -> Bool { unicode.category(c).label.starts_with("M") }

fn text_of(chars: [Char]) -> Text { chars.map(c => "{c}").join("") }

fn shown(value: Str, transforms: [Transform]) -> Text {
  chain = transforms.map(written).join("")
  expand("$\{1{chain}}", "", Map.of_pairs([(1, "{value}")])).text
}

// One or two of each kind of character that some transformation treats in its own way.
const alphabet = "asBÉßǆǅΣ中3٣〇Ⅷⅷ² \n\u{a0}-_'’\u{301}\u{93e}\u{20e3}"

fn spelled(picks: [u8]) -> Text {
  chars = alphabet.char_list()
  text_of(picks.map(pick => chars[Int(pick) % chars.size]))
}

fn all_texts(chars: Str, length: Int) -> List<Text> {
  if length == 0 { return [""] }
  all_texts(chars, length - 1).flat_map(text => chars.char_list().map(c => "{text}{c}"))
}

test "every style agrees with the model on every short value" {
  style = each(Style.all)
  for value in all_texts(alphabet, 1) + all_texts(alphabet, 2) + all_texts("aB3 -\u{301}", 4) {
    expect (value, shown(value, [:style(style)])) == (value, restyled(value, style))
  }
}

test "names agree with the model on every short mix of capitals, plurals and apostrophes" {
  first = each("asB3'\u{301}".char_list())
  for rest in all_texts("asB3'\u{301}", 4) + all_texts("sB'", 6) {
    value = "{first}{rest}"
    expect (value, shown(value, [:style(:snake)])) == (value, restyled(value, :snake))
  }
}

test "a name has a word for each ordinary word that it's made from" (picks: List<u8>) {
  ordinary = "user's DON'T O’Neil l’été 80's rock'n'roll IDs ǄEs URL's PDFs2 As is".words().list()
  chosen = picks.map(pick => ordinary[Int(pick) % ordinary.size])
  expected = chosen.map(word => unicode.lower(word.replace("'", "").replace("’", "")))
  between = each(" ", "_", "' '", "\u{ad}")
  expect shown(chosen.join(between), [:style(:kebab)]) == expected.join("-")
}

test "every style agrees with the model on longer values" (picks: List<u8>) {
  value = spelled(picks)
  for style in Style.all {
    expect shown(value, [:style(style)]) == restyled(value, style)
  }
}

fn all_chars() -> List<Char> {
  List.filled_by(0x110000, code => u32(code)).filter_map(code => Char.of(code))
}

test "a name keeps every letter, digit and letter number in Unicode, and no other sign" {
  set_time_limit(120s)
  chars = all_chars().filter(c => not is_accent(c) and unicode.category(c).label is not "Cn" | "Co")
  for some_chars in chars.chunks(500) {
    name = shown(some_chars.map(c => "{c} ").join(""), [:style(:snake)])
    expect name == some_chars.filter(is_alphanumeric).map(c => unicode.lower("{c}")).join("_")
  }
}

// Every lowercase letter that `upper` changes. Georgian never begins a word with a capital.
fn letters_with_capitals() -> List<Char> {
  all_chars()
    .filter(c => unicode.category(c) == :lowercase_letter and unicode.script(c) != :georgian)
    .filter(c => unicode.upper("{c}") != "{c}")
}

test "whatever its first letter, a capitalized word begins with its only capital" {
  letters = letters_with_capitals()
  expect letters.size > 1000
  for c in letters {
    for style in [Style.capitalize, Style.title, Style.pascal] {
      word = shown("{c}x", [:style(style)])
      cased = word.char_list().filter(part => unicode.category(part).label is "Lu" | "Lt" | "Ll")
      expect (word, cased.find_last_where(part => not unicode.is_lower(part))) == (word, some(0))
      expect unicode.upper(word) == unicode.upper("{c}x")
    }
  }
}

fn accents(text: Str) -> List<Char> { unicode.nfd(text).char_list().filter(is_accent) }

test "whatever its first letter, a capitalized word has the accents and subscripts that it had" {
  for c in letters_with_capitals() {
    for style in [Style.capitalize, Style.title, Style.camel, Style.pascal] {
      word = shown("{if style == :camel { "a " } else { "" }}{c}x", [:style(style)])
      expect (word, accents(word)) == (word, accents("{c}"))
    }
  }
}

test "whatever their first letters, words that camel joins can be split again" {
  for c in letters_with_capitals() {
    name = shown("one {c}x", [:style(:camel)])
    expect (name, shown(name, [:style(:snake)]).count("_")) == (name, 1)
  }
}

test "a name has the same words whether or not its accents are separate characters" {
  for c in letters_with_capitals() {
    name = unicode.nfc("AB{unicode.title_char(c)}D e{unicode.title_char(c)}f")
    (joined, apart) = (shown(name, [:style(:snake)]), shown(unicode.nfd(name), [:style(:snake)]))
    expect (name, apart.count("_")) == (name, joined.count("_"))
  }
}

test "a replacement is literal, goes from left to right and isn't replaced again" {
  part = each("a", "aa", "aA", ".", " ")
  transform: Transform = :replace(part, each("", "a", " aa ", `$1\'`))
  for value in all_texts("aA. ", 3) {
    expect (value, shown(value, [transform])) == (value, changed(value, transform))
  }
}

test "a replacement agrees with the model on every short mix of CRs and LFs" {
  part = each(all_texts("é\r\n", 1) + all_texts("é\r\n", 2) + all_texts("é\r\n", 3))
  transform: Transform = :replace(part, each("", "\n", "\r-\r\n\n"))
  for value in all_texts("é\r\n", 5) {
    expect (value, shown(value, [transform])) == (value, changed(value, transform))
  }
}

fn with_endings(picks: [u8], eol: Str) -> Text {
  picks.map(pick => ["a", "é", eol, eol][Int(pick) % 4]).join("")
}

test "whatever endings the snippet has, replacing line breaks keeps a value's, with no stray CR" (
  value: List<u8>,
  before: u8,
  replacement: List<u8>,
) {
  eol = each("\n", "\r\n")
  expected = with_endings(value, "\n")
    .replace(with_endings([before], "\n") + "\n", with_endings(replacement, "\n"))
  transform: Transform = :replace(with_endings([before], eol) + eol, with_endings(replacement, eol))
  expect shown(with_endings(value, "\n"), [transform]) == expected
  expect shown(with_endings(value, "\r\n"), [transform]) == expected.replace("\n", "\r\n")
}

test "a chain applies each transformation to what the last one gave" (
  picks: List<u8>,
  styles: List<Style>,
) {
  var expected = spelled(picks)
  for style in styles { expected = restyled(expected, style) }
  expect shown(spelled(picks), styles.map(style => :style(style))) == expected
}
