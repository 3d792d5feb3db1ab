# Notes

## Rules that must always hold
1. Every copy shows its blank's current value, under that copy's transformations.
2. A blank's value is what I entered, even if that's empty, and otherwise its default with the blanks and variables in it filled in.
3. The text at a reported position is that blank or copy, and nothing else.
4. I'm never sent into a default that I overwrote, or a fallback that isn't showing. I'm sent once to every blank that still shows an appearance that can be visited, and each place is reported just once.
5. A snippet whose defaults depend on each other in a circle is refused, whatever has been entered or supplied. A default depends on every blank in its fallbacks, used or not.
6. Every line of a multi-line value gets the indentation at the insertion point, and that of the snippet's line where its blank, copy or variable is written, which goes on through the openings of the defaults and fallbacks that it's inside. The one exception is a default or a fallback that has a line less indented than its first, which comes out as written. A line of just spaces and tabs doesn't count as one. README.md has the fine points, under "Indentation".
7. Replacing a line break never leaves its CR behind, and `max_size` pays for all that a replacement makes.
8. A variable shows exactly what was supplied, transformed and indented, or else its fallback. If one that's needed is missing, I get no text at all, and typing never changes that. A snippet whose only variables are bare ones that weren't supplied expands as if they were plain text, with the same `max_size`.
9. Unless I ask for `trim_line_ends`, nothing is trimmed. If I do, the text loses nothing but spaces and tabs at the ends of lines, nothing inside a value is trimmed, I visit the same blanks in the same order, and the same snippets are refused.
10. A program that uses the package as README.md says can be released.

## Other rules
- Blanks, defaults and variables are written as in TextMate and the Language Server Protocol, but those editors' regular expressions and choices are refused. So is a numbered blank with both transformations and a default. So are `${1 :x}` and `${A :x}`, since a space can only come before a colon at the end of a chain of transformations.
- A `$` with no digit, name or `{` after it, a `}` with nothing to close, and a backslash that escapes nothing are plain text.
- Entering a value overwrites the default, even if it's the same text. It's never read as a snippet.
- A snippet without `$0` has no blank 0.
- A blank's own appearance is the one with the default, even an empty one, as in `${2:}`. If none has one, an untransformed one is preferred, then the least deeply nested, then the first. A fallback is one level of nesting, used or not. So a blank that only appears transformed is still visited, and its place shows the transformed value.
- Refusals come in this order: an invalid snippet, the first missing variable, an unknown blank, too large. But a needed variable with both transformations and a fallback is transformed before missing ones after it are looked for, and even in an overwritten default. `max_size` pays for that, so it can be refused as too large first.
- If several defaults or fallbacks are never closed, the innermost is reported. Of several circles, any one may be.
- A text to find that has a line break never matches half of a CR LF, even if it ends with a lone CR. One with no line break is found byte for byte, so it can match that CR.
- A letter with no capital of its own is spelled out, so `ﬁle` is capitalized as `File`.
- `snake`, `kebab`, `camel` and `pascal` drop all but letters, digits and their accents. A letter and its accents count as one letter, so `café's` is one word however it's encoded, and `ś` makes no plural. The words on the two sides of an apostrophe are found first and then joined, so `O'NeilSmith` has `oneil` and `smith`.
- Trimming takes a value's own spaces and tabs for text, so those before them stay too. Those before a value that begins with a line break go. A fallback is trimmed like the rest of the snippet, unless it's in a default, where it's part of a value.
- Line ends are found once, before trimming, so a lone CR keeps the spaces before it even if it ends up next to an LF. A CR with an empty blank or copy between it and the LF is a lone one.
