// The kinds of character that matter both in making capitals and in splitting names.
import unicode

// Numerals such as 〇 and Ⅷ count as letters.
pub fn is_letter(c: Char) -> Bool {
  unicode.is_letter(c) or unicode.category(c) == :letter_number
}

pub fn is_letter_or_digit(c: Char) -> Bool { is_letter(c) or unicode.is_digit(c) }

pub fn has_capital(text: Str) -> Bool {
  text.chars.any(c => unicode.is_upper(c) or unicode.category(c) == :titlecase_letter)
}
