# snippets

A Stet package that expands text snippets with numbered blanks, nested defaults and transformed copies. Give it a snippet, the indentation at the insertion point and the values entered so far. It returns the text, where every blank and copy is, and the order for visiting the blanks.

Add it to your project with `stet add PATH_TO_THIS_FOLDER local/snippets`.

```stet
import local/snippets

fn main() {
  reply = `Dear ${1:${2:Dr.} ${3:Who}}, welcome, ${1|upper}! $0`

  first = snippets.expand(reply, "", Map.of_pairs([(3, "Lee")]), max_size: 1_000_000)
  Console.print(first.text)         // Dear Dr. Lee, welcome, DR. LEE!
  Console.print("{first.order()}")  // [1, 2, 3, 0]

  second = snippets.expand(reply, "", Map.of_pairs([(1, "Ann")]), max_size: 1_000_000)
  Console.print(second.text)         // Dear Ann, welcome, ANN!
  Console.print("{second.order()}")  // [1, 0]

  blank = second.blanks[0]
  Console.print(second.text[blank.start..blank.end])  // Ann
}
```

Nothing is kept between calls, so call `expand` again whenever a value changes. To bring a default back, leave its number out. demo/main.stet fills in a multi-line snippet step by step.

## Writing a snippet

| Write | For |
|-|-|
| `$1` or `${1}` | Blank 1, or a copy of it |
| `${1:text}` | Blank 1 with a default, which can hold other blanks and copies |
| `${1\|trim\|upper}` | A copy, with transformations that apply from left to right |
| `$0` | The blank that's visited last. The others are visited by rising number |
| `\$`, `\}`, `\\` | A plain `$`, `}` or `\`. A price has to be written `\$5` |

| Transformation | Turns | Into |
|-|-|-|
| `upper`, `lower` | `Ann Lee` | `ANN LEE`, `ann lee` |
| `capitalize` | `ann mcKay` | `Ann mcKay` |
| `title` | `ann-marie mcKay` | `Ann-Marie McKay` |
| `trim` | `" Ann "` | `"Ann"` |
| `first_word` | `Ann Lee` | `Ann` |
| `snake`, `kebab` | `userID list` | `user_id_list`, `user-id-list` |
| `camel`, `pascal` | `user_id list` | `userIdList`, `UserIdList` |
| `replace('my', 'your')` | `my order` | `your order` |

`replace` changes every occurrence of its literal text, even inside a word. Its texts go in either kind of quotes, and can hold `\n`, `\t`, `\'`, `\"` and `\\`.

After each line break in a value comes the indentation that you passed, and then the spaces and tabs that begin the snippet's line where the blank or copy is written.

## What `expand` returns

| Field | What it holds |
|-|-|
| `text` | The text to insert. Its first line has no indentation added |
| `blanks` | A `Place` for each blank to visit, in order. `order()` gives just their numbers |
| `copies` | A `Place` for each copy, in the order of the text |
| `values` | Every blank's current value, by number, before it's transformed or indented |

A `Place` has the blank's `number`, its `start` and `end` in bytes, its `transforms`, and the `indentation` that follows each line break in it. For an editor that counts in UTF-16, use `text[..place.start].utf16_size()`.

| It fails with | When |
|-|-|
| `InvalidSnippet` | The snippet is malformed, gives a blank two different defaults, or has defaults that depend on each other in a circle. It says what's wrong, and at which line and column |
| `UnknownBlank` | A value is for a number that the snippet doesn't have |
| `TooLarge` | The text, and the copies made on the way to it, come to more than `max_size` bytes. There's no limit unless you pass one. Do so for snippets that you don't trust, since a short one can expand to gigabytes |

## What's proved

These hold whenever `expand` returns an expansion, for the snippet as it was read:
- Every reported position is inside the text. What's there is exactly that blank's current value, under that place's transformations and with that place's indentation.
- A value that was entered is the blank's value. Any other blank's value is its default, filled in with the other blanks' current values.
- A blank is visited exactly when it's in no default, or is in the default of a visited blank that hasn't been overwritten.
- Blanks are visited once each, by rising number, with 0 last.

The proofs rely on two facts about the reader that are checked on every call: a blank with a default has no transformations, and a line's leading space has no line break.

## What's only tested

- Reading a snippet, including which blank is nested in which, and how far each line is indented.
- That circles are refused, and that good snippets aren't.
- What each transformation does.
- That every copy is reported, in order, with the transformations and the indentation that it should have.
- The `max_size` limit.

Besides examples, the tests compare 3,000 random snippets with a separate model, and try damaged ones.
