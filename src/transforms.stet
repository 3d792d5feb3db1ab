// The ways in which a copy can differ from its blank, and how a chain of them is applied.
import unicode
import ./budget { Budget }
import ./capitals {
  as_title, capitalized, each_word_capitalized, joined, run_together, with_capital,
}
import ./names { name_words }
import ./replacing { pay_for_replacing, replaced, with_replacement }

pub type Style =
  | upper
  | lower
  | capitalize
  | title
  | trim
  | first_word
  | snake
  | kebab
  | camel
  | pascal

pub type Transform = style(Style) | replace(Text, Text)

// Applies the transforms from first to last.
pub fn transformed(value: Str, transforms: [Transform], edit budget: Budget) -> Text {
  claim budget.left <= old budget.left
  claim if succeeds { result == under(value, transforms) }

  // A replacement can make text any number of times longer, and all of that is paid for.
  claim if succeeds and transforms.last() is some(:replace(_, _)) {
    result.size <= old budget.left - budget.left
  }

  var text: Text = value
  for transform in transforms {
    // Each step pays for the text that it's given, since it goes through all of that.
    budget.spend(text.size)

    // Only a replacement can make text more than a few times longer, so it pays for that too.
    if transform is :replace(part, replacement) {
      pay_for_replacing(text, part, replacement, edit budget)
    }

    text = applied(text, transform)
  }

  text
}

// A value under a chain of transforms, with no budget.
pub spec fn under(value: Text, transforms: [Transform]) -> Text {
  last = transforms.last() else return value
  before = under(value, transforms[..transforms.size - 1])

  // No real text is this long, but a proof's can be.
  if before.size > Size.max_items() { before } else { applied(before, last) }
}

// `under` calls this too, so it needs a claim of its own, or a slip here would change both.
fn applied(text: Str, transform: Transform) -> Text {
  claim match transform {
    :replace(part, replacement) => result == with_replacement(text, part, replacement)
    :style(:upper) => result == unicode.upper(text)
    :style(:lower) => result == unicode.lower(text)
    :style(:trim) => result == unicode.trim(text)
    :style(:first_word) => result == (unicode.words(text).first() else "")
    :style(:capitalize) => result == with_capital(text.char_list())
    :style(:title) => result == as_title(text.char_list())
    :style(:snake) => result == name_words(text).join("_")
    :style(:kebab) => result == name_words(text).join("-")
    :style(:camel) => result == run_together(name_words(text), capitals_from: 1)
    :style(:pascal) => result == run_together(name_words(text), capitals_from: 0)
  }

  match transform {
    :style(style) => styled(text, style)
    :replace(part, replacement) => replaced(text, part, replacement)
  }
}

fn styled(text: Str, style: Style) -> Text {
  match style {
    :upper => unicode.upper(text)
    :lower => unicode.lower(text)
    :capitalize => capitalized(text)
    :title => each_word_capitalized(text)
    :trim => unicode.trim(text)
    :first_word => unicode.words(text).first() else ""
    :snake => name_words(text).join("_")
    :kebab => name_words(text).join("-")
    :camel => joined(name_words(text), capitals_from: 1)
    :pascal => joined(name_words(text), capitals_from: 0)
  }
}
