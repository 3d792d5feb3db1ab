// Splits a name into its words, for the styles that join them in another way.
import unicode
import ./characters { has_capital, is_letter, is_letter_or_digit }

// Splits a name into lowercase words, so that "parseHTTPReply now" has parse, http, reply and now.
pub fn name_words(text: Str) -> List<Text> {
  var words = List<Text>()
  for stretch in unicode.split_where(text, c => not is_in_name(c)) {
    // A word goes on across an apostrophe that has a letter or digit on each side.
    var word = ""
    for run in unicode.split_where(stretch, is_apostrophe) {
      // Marks at the start belong to a character that was dropped, such as an emoji.
      (marks, kept) = unicode.split_prefix_where(run, is_mark)
      if kept.is_empty() or not marks.is_empty() { end_word(edit word, edit words) }

      // Going by graphemes keeps an accent with its letter.
      letters = unicode.graphemes(kept).list()
      for index, letter in letters {
        if starts_word(letters, index) { end_word(edit word, edit words) }
        word.add(letter)
      }
    }

    end_word(edit word, edit words)
  }

  words
}

fn end_word(edit word: Text, edit words: List<Text>) {
  if not word.is_empty() { words.push(unicode.lower(replace(edit word, ""))) }
}

// A capital starts a new word after anything but a capital, or if a lowercase letter follows it,
// unless that only makes a plural, as in "IDs". Each letter comes with its accents.
fn starts_word(letters: [Str], index: Size) -> Bool {
  require index < letters.size

  if index == 0 or not has_capital(letters[index]) { return false }
  if not has_capital(letters[index - 1]) { return true }
  next = letters.get(index + 1) else return false
  if next != "s" { return has_small_letter(next) }
  letters.get(index + 2) is some(after) and after.chars.first() is some(c) and is_letter(c)
}

// The Greek iota subscript is a lowercase mark, even under a capital.
fn has_small_letter(text: Str) -> Bool {
  text.chars.any(c => unicode.is_lower(c) and not is_mark(c))
}

fn is_in_name(c: Char) -> Bool { is_letter_or_digit(c) or is_mark(c) or is_apostrophe(c) }

fn is_apostrophe(c: Char) -> Bool { c is '\'' | '’' }

fn is_mark(c: Char) -> Bool {
  unicode.category(c) is :nonspacing_mark | :spacing_mark | :enclosing_mark
}
