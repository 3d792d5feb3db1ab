# snippets

This is a Stet package for editors and reply tools that offer stock passages, or *snippets*. A snippet has numbered *blanks* for your user to fill in, and a value that's typed once can appear again in *copies*, perhaps capitalized or reworded. You give the package a snippet and the values entered so far. It returns the text, where every blank and copy is, and the order for visiting the blanks.

## Expanding a snippet and filling it in

Add the package to your project with `stet add PATH_TO_THIS_FOLDER local/snippets`. This program expands a reply, first as it is and then with a value entered. Each comment shows what its line prints.

```stet
import local/snippets

fn main() {
  reply = `Dear ${1:${2:Dr.} ${3:Who}}, welcome, ${1|upper}!$0`

  start = snippets.expand(reply)
  Console.print(start.text)         // Dear Dr. Who, welcome, DR. WHO!
  Console.print("{start.order()}")  // [1, 2, 3, 0]

  lee = snippets.expand(reply, "", Map.of_pairs([(3, "Lee")]), max_size: 1_000_000)
  Console.print(lee.text)  // Dear Dr. Lee, welcome, DR. LEE!

  ann = snippets.expand(reply, "", Map.of_pairs([(1, "Ann")]), max_size: 1_000_000)
  Console.print(ann.text)         // Dear Ann, welcome, ANN!
  Console.print("{ann.order()}")  // [1, 0]

  blank = ann.blanks[0]
  Console.print(ann.text[blank.start..blank.end])  // Ann
}
```

The second argument is the indentation at the insertion point, which goes before every line but the first. The third has the values that have been entered, by blank number. Entering blank 1 overwrites its default, so blanks 2 and 3, which were in that, are no longer visited. Pass `max_size` for a snippet that you don't trust, since a short one can expand to gigabytes.

Nothing is kept between calls, so call `expand` again whenever a value changes. To bring a default back, leave its number out. The program in demo/main.stet fills in a multi-line snippet step by step.

## Writing a snippet

| Write | For |
|-|-|
| `$1` or `${1}` | Blank 1, or a copy of it |
| `${1:text}` | Blank 1 with a default, which can hold other blanks and copies |
| `${1:text}` again, word for word | A copy, which is called a repeat |
| `${1\|trim\|upper}` | A copy, with transformations that apply from left to right |
| `$0` | The blank that's visited last. The others are visited by rising number |
| `${NAME}`, `${NAME\|trim\|upper}` | A variable that the caller has to supply, transformed as a copy would be |
| `${NAME:text}`, `${NAME\|first_word:text}` | A variable with a fallback, which shows if it wasn't supplied or is empty once it's transformed |
| `$NAME` | A variable if it was supplied, and otherwise plain text, so a shell's `$HOME` still works |
| `\$`, `\}`, `\\` | A plain `$`, `}` or `\`. A price has to be written `\$5` |

These are the transformations.

| Transformation | Turns | Into |
|-|-|-|
| `upper`, `lower` | `Ann Lee` | `ANN LEE`, `ann lee` |
| `capitalize` | `ann mcKay` | `Ann mcKay` |
| `title` | `ann-marie mcKay` | `Ann-Marie McKay` |
| `trim` | `" Ann "` | `"Ann"` |
| `first_word` | `Ann Lee` | `Ann` |
| `snake`, `kebab` | `userID list` | `user_id_list`, `user-id-list` |
| `camel`, `pascal` | `user_id list` | `userIdList`, `UserIdList` |
| `replace('my', 'your')` | `my order` | `your order` |

A value that has several lines is indented to match the line that it's put on, and so is each copy of it.

## What `expand` returns

It returns an `Expansion`, which has these fields.

| Field | What it holds |
|-|-|
| `text` | The text to insert. Its first line has no indentation added |
| `blanks` | A `Place` for each blank to visit, in order. `order()` gives just their numbers |
| `copies` | A `Place` for each copy, in the order of the text |
| `values` | Every blank's current value, by number, before it's transformed or indented |

A `Place` has the blank's `number`, its `start` and `end` in bytes, its `transforms`, and the `indentation` that follows each line break in it. For an editor that counts in UTF-16, use `text[..place.start].utf16_size()`.

If it can't expand a snippet, it refuses it with one of these failures.

| It fails with | When |
|-|-|
| `InvalidSnippet` | The snippet is malformed, gives a blank two different defaults, or has defaults that depend on each other in a circle. It says what's wrong, and at which line and column. |
| `MissingVariable` | A variable in braces is needed, has no fallback and wasn't supplied. It gives the `name`, `line` and `column` of the first that's written. |
| `UnknownBlank` | A value is for a number that the snippet doesn't have. |
| `TooLarge` | The text, and the copies made on the way to it, come to more than `max_size` bytes. There's no limit unless you pass one. |

## Variables

Pass what you already know as `variables`, by name. The package supplies none itself. A variable's value is never read as a snippet, so it can hold `$` and `}`. A variable is never visited and has no place.

`variable_names` says which ones a snippet mentions, each once and in the order first written, so that you only look up those. It refuses an invalid snippet just as `expand` does. This reply greets a customer:

```stet
reply = `Hi ${NAME|first_word:${1:dear customer}}, $0`
Console.print("{snippets.variable_names(reply)}")  // ["NAME"]

known = snippets.expand(reply, variables: Map.of_pairs([("NAME", "Zoë Lee")]))
Console.print("{known.text}{known.order()}")  // Hi Zoë, [0]

unknown = snippets.expand(reply)
Console.print("{unknown.text}{unknown.order()}")  // Hi dear customer, [1, 0]
```

A variable's value is indented as an entered one would be. So to wrap selected lines, first remove their own indentation, and pass that as the insertion point's:

```stet
wrap = "try \{\n  $\{SELECTION:$1}\n}$0"
selected = "    if ready:\n      send()"

indentation = "    "
selection = selected.split('\n').map(line => line.trim_prefix(indentation)).join("\n")
wrapped = snippets.expand(wrap, indentation, variables: Map.of_pairs([("SELECTION", selection)]))
Console.print(indentation + wrapped.text)
//     try {
//       if ready:
//         send()
//     }
```

A name is an ASCII letter or `_`, and then any ASCII letters, digits and `_`. Case matters. Variables can be written in the body, in defaults and in fallbacks, and it's fine to supply one that the snippet doesn't mention.

A fallback is written like a default, and is never transformed. It may be empty, and can hold blanks, copies and variables. One that isn't used takes its blanks away just as an overwritten default does. They still have values, can be entered, and show in copies elsewhere. A default depends on every blank in its fallbacks, used or not, so a circle is refused whatever you supply.

A variable in braces with no fallback has to be supplied if the body or any default needs it, even a default that's overwritten or gone. An empty value counts as supplied, and what only an unused fallback needs may be missing.

## Trimming the ends of lines

Pass `trim_line_ends: true` to remove the spaces and tabs that end each line, whether they're written in the snippet or come from the indentation. It's off unless you ask.

```stet
letter = "Thanks,\n\nAnn $\{TITLE:}\nSales"
plain = snippets.expand(letter, "> ")
trimmed = snippets.expand(letter, "> ", trim_line_ends: true)
Console.print(plain.text.replace("\n", "|"))    // Thanks,|> |> Ann |> Sales
Console.print(trimmed.text.replace("\n", "|"))  // Thanks,|>|> Ann|> Sales
```

Trimming leaves the last line alone, and never changes a value. [The details of trimming](#the-details-of-trimming) are below.

## Fine points

### Blanks in an overwritten default

Overwriting a default takes away the blanks in it, unless they still show elsewhere. A blank with no default is then visited at one of its copies, and one with a default at a word-for-word repeat of it. So after your user overwrites blank 1 in `${1:int ${2:i} = 0}; ${2:i} < n`, they're still sent to blank 2. A copy that's visited keeps its position and its indentation. If a blank has no copy that can be visited, it leaves the order, but its copies go on showing its value.

### Indentation

After each line break in a value comes the indentation that you passed, and then the spaces and tabs that begin the snippet's line where the blank, copy or variable is written. Those go on through the opening, such as `${1:` or `${NAME:`, of each default or fallback that it's inside, and stop at anything else. So on the line `${1:    ${2:pass}}`, blank 2 gets four spaces and blank 1 gets none.

A default that's still showing comes out as it was written, even if some of its lines are less indented than its first. The leading space that its lines share isn't part of its value, so each copy fits its own line. That space is the blank's indentation until the default is overwritten. The first line counts with the blank's own indentation, and on a later line the space stops at any opening.

A line of just spaces and tabs has no say in the shared space. If it doesn't begin with all of it, it's taken as an empty line, and is indented like the others. A line with a closing brace on it does have its say.

A fallback is indented like a default. Its lines are counted from the one that has its variable's `$`. Whether or not it's used, they're among the lines of the default around it.

Only LF ends a line, so CR LF works and a lone CR doesn't. Empty lines are indented too, before any trimming. A line break inside a repeated default or a chain of transformations begins a line of the snippet, like any other. If that's in a fallback's opening, the line's indentation goes on through the rest of the opening.

### The details of transformations

`snake`, `kebab`, `camel` and `pascal` drop an apostrophe (`'` or `’`) that has a letter or digit on each side, and keep the word whole, so `user's name` becomes `users_name`. Two or more capitals keep an `s` that follows them, so `userIDs` becomes `user_ids`, but only if no letter comes right after the `s`. Nothing can tell `URLsFor` from `URLIsValid`, so `getIDsByName` becomes `get_i_ds_by_name`.

`capitalize` and `title` leave a word that begins with a digit alone. Numerals that Unicode classes as letter numbers, such as `〇` and `Ⅷ`, count as letters in every transformation. Other signs, such as `²` and `½`, don't. When a word's first letter is made a capital, its iota subscript stays a subscript, though `upper` spells it out.

`replace` changes every occurrence of its literal text, even inside a word. Its texts go in either kind of quotes, and can hold `\n`, `\t`, `\'` and `\"`, as well as `\$`, `\}` and `\\`. `\r` is no escape.

A line break in the text to find, written as `\n` or as itself, matches one whole line break in the value, whether LF or CR LF. The replacement's line breaks are then written like the first one in that match. If the text to find has no line break, the replacement goes in as it's written.

### The details of trimming

- A line ends at LF or CR LF, which is kept as it is. A lone CR ends no line, and other kinds of space stay.
- The last line is left alone, since your document's own line goes on after it.
- An empty blank or copy counts as text, so the spaces and tabs before it stay. A variable that shows nothing doesn't.
- **A value is never trimmed,** whether it's entered, a default or supplied for a variable. So `${1:Ann }` keeps its space at the end of a line, and an empty line inside a value keeps its indentation.
- Positions are counted in the trimmed text. `max_size` is counted before trimming, so the option never changes whether a snippet is refused.

### Size and memory

Towards `max_size`, each appearance of a blank makes a copy of its value and its indentation, so `${1:hello}` needs 10. A variable copies the value that it shows, and an empty line in a fallback copies its indentation.

`max_size` doesn't limit the memory for reading a snippet, so limit an untrusted source's length too. With `max_size` at 1,000, the costliest 4 MB source that was measured took about 500 MB.

### Limits

- A `}` in a default has to be escaped even after a `{`, so write `${1:{\}}` for a default of `{}`.
- A backslash just before a blank has to be doubled, so write `C:\Users\\${1:name}`.
- Line endings are never converted, except in a replacement, so a value's LF stays an LF among the snippet's CR LFs.
- `2FA` splits as `2_fa`, since a capital after a digit begins a word.

## What's proved and what's only tested

In short, reading a snippet's notation is only tested, and filling it in is proved. Given what was read, it's proved that every copy shows its blank's current value, that every position matches the text, that an overwritten default's blanks aren't visited there, and that a circle of defaults is refused. It's also proved that `expand` always ends and never panics, given enough memory. Besides the reading, the main things that are only tested are splitting a name into words and adding up `max_size`. The rest of this section gives the full account.

### What's proved

`expand` first reads the snippet's notation, and then fills it in. **The reading is only tested,** and every rule below takes it on trust. It decides what's text, a blank, a variable or a transformation, what's nested in what, which openings on its line something is inside, and which copies repeat a default. It also decides how much leading space the lines of a default or a fallback share, and which appearance is a blank's own: the one with the default, if there is one.

Whenever `expand` returns an expansion, these hold before any trimming:
- `text` is the whole snippet, filled in and indented, and is no larger than `max_size`.
- A value that was entered is the blank's value. Any other blank's value is its default, filled in with the other blanks' current values.
- A variable shows exactly what was supplied, transformed and indented for its line. It shows its fallback instead exactly when it has one and wasn't supplied or is empty once it's transformed. A bare name that wasn't supplied stays as it was written. No variable that's needed is missing.
- Every reported position is inside the text. What's there is exactly that blank's current value, under that place's transformations and with that place's indentation.
- Every place is for a blank or a copy that the snippet has there. It begins right after what's written before it, and has the transformations that are written on it.
- A place's indentation is the one that you passed, and then the spaces and tabs that begin its line in the source, going on through the openings that it's inside and stopping at anything else. Until a value is entered, a blank's own appearance may get only the first part of those, since its default's lines can share less.
- Every blank and copy in the text is reported once, and the copies in the order in which they're written. What's inside a copy, a repeat, an overwritten default or an unused fallback isn't reported, and so is never visited.
- A blank is visited at its own appearance if that's in the text. If that has gone, a blank with no default is visited at one of its reported copies, and one with a default only at a repeat of it. If there's no such copy, the blank isn't visited.
- Of several such copies, an untransformed one is preferred, then the least deeply nested, then the first.
- Blanks are visited once each, by rising number, with 0 last.

These hold with `trim_line_ends`:
- Every line but the last loses the spaces and tabs at its end, and nothing else. An empty blank or copy counts as text, and so do the spaces and tabs inside a default, an entered value or a variable's value. So a line can still end with a space.
- The values are the same, and so are the blanks and the copies, in the same order. Only their positions change, by what was removed before them.
- What's at each position is still exactly that blank's value, transformed and indented, and a variable loses nothing of the value that it shows.

These hold of refusals, with or without trimming:
- A snippet fails with `InvalidSnippet` exactly when its notation can't be read or its defaults depend on each other in a circle, whatever has been entered or supplied. The circle that's reported is a real one.
- `MissingVariable` gives the name and offset of the first variable that's needed and missing. A valid snippet that has one fails that way whatever has been entered, except that it may fail with `TooLarge` if some variable has both transformations and a fallback.
- `UnknownBlank` names a number that was entered and that the snippet doesn't have.
- Any other snippet is expanded, or refused with `TooLarge`. Which of the two it gets is only tested, except that the text is never larger than `max_size`.
- Towards `max_size`, indenting a text counts as exactly the size of its result, and a chain of transformations that ends in `replace` as at least the size of its result. Adding those up is only tested.
- `expand` always ends and never panics, given enough memory.

`variable_names` returns each name that was read once, in the order first written, and refuses just the snippets that `expand` calls invalid.

These hold of transformations, where Stet's `unicode` package says what a letter, a letter number, a space and a capital are:
- `upper`, `lower`, `trim` and `first_word` give just what the library's function for that job gives, and so does `replace` if the text to find has no line break.
- If it has one, `replace` finds every match from left to right, with each line break matching a whole LF or CR LF, and writes the replacement's like the first in the match. Joining lines with `replace('\n', ', ')` leaves nothing of their line breaks.
- `capitalize` and `title` change the first letter, letter number or digit, of the value or of each word, to its capital, and nothing else. For `title`, words are separated by whitespace or `-`, so `ann/bob` is one. The capital of a letter that has to be spelled out, such as `ß`, `ῴ` or the ligature `ﬁ`, is only tested.
- `snake`, `kebab`, `camel` and `pascal` join a name's words in their own ways. Splitting it into lowercase words is only tested.

No rule is left to a check at run time.

### What's only tested

These are tested, and not proved:
- Reading the notation: that a well-written snippet is accepted and a malformed one isn't, escapes, repeated defaults, and the wording, lines and columns of refusals.
- Which of a blank's appearances is its own, the one that's visited unless it has gone.
- How much leading space the lines of a default or a fallback share, that lines of just spaces have no say in it, and that the other lines come out as they were written.
- That a snippet whose only variables are bare ones that weren't supplied expands as plain text would, with the same `max_size`, and that `variable_names` words a refusal as `expand` does.
- That trimming never changes whether a snippet is refused with `TooLarge` or `UnknownBlank`, or which of several refusals is given.
- That the order in which copies are written is also their order in the text.
- Splitting a name into words, and the capitals that are spelled out.
- That `max_size` also limits the copies made on the way to the text, and that a snippet which fits isn't refused.

Besides examples, the tests compare 5,000 random snippets with a separate model, and try damaged ones. The random ones have repeated defaults, spaces just inside defaults and alone on a line, lines that are less indented than their default's first, and all eleven transformations, which have a model of their own. Another 40,000 have variables and fallbacks too. Each that expands is also tried with trimming. A further 400 are crowded with copies, half of them with fallbacks too, and are tried with every choice of defaults overwritten. Capitalizing and splitting are also tried with every letter that has a capital, and `snake` with every letter, numeral and sign.

That a program which imports the package can be released is tested by test/release_callers.sh, on each example above. A program's first release can take about a minute, since it proves the package's claims again.
