# snippets

A Stet package that expands text snippets with numbered blanks, nested defaults and transformed copies. Give it a snippet, the indentation at the insertion point and the values entered so far. It returns the text, where every blank and copy is, and the order for visiting the blanks.

Add it to your project with `stet add PATH_TO_THIS_FOLDER local/snippets`.

```stet
import local/snippets

fn main() {
  reply = `Dear ${1:${2:Dr.} ${3:Who}}, welcome, ${1|upper}! $0`

  first = snippets.expand(reply, "", Map.of_pairs([(3, "Lee")]), max_size: 1_000_000)
  Console.print(first.text)         // Dear Dr. Lee, welcome, DR. LEE!
  Console.print("{first.order()}")  // [1, 2, 3, 0]

  second = snippets.expand(reply, "", Map.of_pairs([(1, "Ann")]), max_size: 1_000_000)
  Console.print(second.text)         // Dear Ann, welcome, ANN!
  Console.print("{second.order()}")  // [1, 0]

  blank = second.blanks[0]
  Console.print(second.text[blank.start..blank.end])  // Ann
}
```

Nothing is kept between calls, so call `expand` again whenever a value changes. To bring a default back, leave its number out. demo/main.stet fills in a multi-line snippet step by step.

## Writing a snippet

| Write | For |
|-|-|
| `$1` or `${1}` | Blank 1, or a copy of it |
| `${1:text}` | Blank 1 with a default, which can hold other blanks and copies |
| `${1\|trim\|upper}` | A copy, with transformations that apply from left to right |
| `$0` | The blank that's visited last. The others are visited by rising number |
| `\$`, `\}`, `\\` | A plain `$`, `}` or `\`. A price has to be written `\$5` |

| Transformation | Turns | Into |
|-|-|-|
| `upper`, `lower` | `Ann Lee` | `ANN LEE`, `ann lee` |
| `capitalize` | `ann mcKay` | `Ann mcKay` |
| `title` | `ann-marie mcKay` | `Ann-Marie McKay` |
| `trim` | `" Ann "` | `"Ann"` |
| `first_word` | `Ann Lee` | `Ann` |
| `snake`, `kebab` | `userID list` | `user_id_list`, `user-id-list` |
| `camel`, `pascal` | `user_id list` | `userIdList`, `UserIdList` |
| `replace('my', 'your')` | `my order` | `your order` |

Overwriting a default takes away the blanks in it, unless they still show elsewhere. A blank with no default is then visited at one of its copies, and one with a default at a word-for-word repeat of it. So after I overwrite blank 1 in `${1:int ${2:i} = 0}; ${2:i} < n`, I'm still sent to blank 2.

`snake`, `kebab`, `camel` and `pascal` drop an apostrophe (`'` or `’`) that has a letter or digit on each side, and keep the word whole, so `user's name` becomes `users_name`. Two or more capitals keep an `s` that follows them, so `userIDs` becomes `user_ids`, but only if no letter comes right after the `s`. Nothing can tell `URLsFor` from `URLIsValid`, so `getIDsByName` becomes `get_i_ds_by_name`.

`replace` changes every occurrence of its literal text, even inside a word. Its texts go in either kind of quotes, and can hold `\n`, `\t`, `\'` and `\"`, as well as the three escapes above. `\r` is no escape.

A line break in the text to find, written as `\n` or as itself, matches one whole line break in the value, whether LF or CR LF. The replacement's line breaks are then written like the first one in that match. If the text to find has no line break, the replacement goes in as it's written.

After each line break in a value comes the indentation that you passed, and then the spaces and tabs that begin the snippet's line where the blank or copy is written. A default that's still showing comes out as it was written, even if some of its lines are less indented than its first.

## What `expand` returns

| Field | What it holds |
|-|-|
| `text` | The text to insert. Its first line has no indentation added |
| `blanks` | A `Place` for each blank to visit, in order. `order()` gives just their numbers |
| `copies` | A `Place` for each copy, in the order of the text |
| `values` | Every blank's current value, by number, before it's transformed or indented |

A `Place` has the blank's `number`, its `start` and `end` in bytes, its `transforms`, and the `indentation` that follows each line break in it. For an editor that counts in UTF-16, use `text[..place.start].utf16_size()`.

| It fails with | When |
|-|-|
| `InvalidSnippet` | The snippet is malformed, gives a blank two different defaults, or has defaults that depend on each other in a circle. It says what's wrong, and at which line and column |
| `UnknownBlank` | A value is for a number that the snippet doesn't have |
| `TooLarge` | The text, and the copies made on the way to it, come to more than `max_size` bytes. Each appearance of a blank makes a copy of its value and its indentation, so `${1:hello}` needs 10. There's no limit unless you pass one. Do so for snippets that you don't trust, since a short one can expand to gigabytes |

`max_size` doesn't limit the memory for reading a snippet, so limit an untrusted source's length too. A 4 MB source took 389 MB with `max_size` at 1,000.

## What's proved

The proofs start from the snippet as it was read: its plain text, its blanks and copies, where each is in the source and how deeply it's nested, their transformations and defaults, which copies repeat a default, and which appearance is each blank's own. That the reader gets those right is only tested.

Whenever `expand` returns an expansion:
- `text` is the whole snippet, filled in and indented, and is no larger than `max_size`.
- A value that was entered is the blank's value. Any other blank's value is its default, filled in with the other blanks' current values.
- Every reported position is inside the text. What's there is exactly that blank's current value, under that place's transformations and with that place's indentation.
- Every place is for a blank or a copy that the snippet has there. It begins right after what's written before it, and has the transformations that are written on it.
- A place's indentation is the one that you passed, and then the spaces and tabs that begin its line in the source. A blank's own appearance, if it hasn't been overwritten, may get only the first part of those, and how much is only tested.
- Every blank and copy in the text is reported once, and the copies in the order in which they're written. What's inside a copy, a repeat or an overwritten default isn't reported.
- A blank is visited at its own appearance if that's in the text. If not, it's visited at the best of its copies that can be: untransformed, then least deeply nested, then first. It leaves the order only if none can be, so a blank with no default is visited whenever a copy of it is reported.
- Blanks are visited once each, by rising number, with 0 last.

Of refusals:
- A snippet that the reader refuses fails with `InvalidSnippet`.
- A snippet whose notation can be read fails with `InvalidSnippet` exactly when its defaults depend on each other in a circle, whatever has been entered. The circle that's reported is a real one.
- `UnknownBlank` names a number that was entered and that the snippet doesn't have.
- `expand` always ends and never panics, given enough memory. So any other snippet that can be read is expanded, unless it's refused with `TooLarge`. Indenting a text counts as exactly the size of its result, and a chain that ends in a replacement as at least that, but the total is only tested.

Of transformations, with Stet's `unicode` package saying what a letter, a space and a capital are:
- `upper`, `lower`, `trim` and `first_word` give just what the library's function for that job gives, and so does `replace` if the text to find has no line break.
- If it has one, `replace` finds every match from left to right, with each line break matching a whole LF or CR LF, and writes the replacement's like the first in the match. Joining lines with `replace('\n', ', ')` leaves nothing of their line breaks.
- `capitalize` and `title` change the first letter or digit, of the value or of each word, to its capital, and nothing else. The capital of a letter that has to be spelled out, such as `ß` or the ligature `ﬁ`, is only tested.
- `snake`, `kebab`, `camel` and `pascal` join a name's words in their own ways. Splitting it into lowercase words is only tested.

No rule is left to a check at run time.

## What's only tested

- Reading the notation: that a well-written snippet is accepted and a malformed one isn't, escapes, repeated defaults, and the positions and wording of refusals.
- Which of a blank's appearances is its own, the one that's visited unless it has gone.
- How much leading space a default's lines share, and that a default comes out as it was written.
- That the order in which copies are written is also their order in the text.
- Splitting a name into words, and the capitals that are spelled out.
- That `max_size` also limits the copies made on the way to the text, and that a snippet which fits isn't refused.

Besides examples, the tests compare 5,000 random snippets with a separate model, and try damaged ones. The random ones have repeated defaults, lines that are less indented than their default's first, and all eleven transformations, which have a model of their own. Another 200, crowded with copies, are tried with every choice of defaults overwritten. Capitalizing and splitting are also tried with every letter that has a capital.
