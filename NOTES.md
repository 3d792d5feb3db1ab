# Notes

## Open questions about the spec
- **Which notation?** SPEC.md names none. Blanks and defaults are written as in TextMate and the Language Server Protocol (`$1`, `${1:default}`). Transformations are a chain of names (`${1|trim|upper}`), and "reworded" is taken to mean replacing literal text. Those editors' regular expressions, choices and `${VARIABLES}` are refused.
- **What does a copy show once its blank has gone with an overwritten default?** It goes on showing that blank's value, whether entered or default, though the blank is no longer visited.

## Rules that must always hold
1. Every copy shows its blank's current value, under that copy's transformations.
2. A blank's value is what I entered, even if that's empty, and otherwise its default with the blanks in it filled in.
3. The text at a reported position is that blank or copy, and nothing else.
4. Once I overwrite a default, I'm never sent to a blank that was nested in it. I'm sent to every other blank once.
5. A snippet whose defaults depend on each other in a circle is refused, whatever has been entered.
6. Every line of a multi-line value gets the indentation at the insertion point, and that of the snippet's line where its blank or copy is written.
