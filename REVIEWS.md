# Reviews

## 2027-01-09, at d0f698d

**No bug found.**

### What I tried
All of it went through a built caller, which isn't committed.
- 300,000 random snippets, a fifth of them damaged, against a reader and a model of my own. They mixed nested and repeated defaults, fallbacks, chains that span lines, tabs, CR LF, lone CRs, odd indentations and trimming. The two agreed on every text, place, order and value, on which were refused and as what, and on which variable was missing.
- The same snippets with a small `max_size`, with trimming on and off. The refusals were the same.
- By hand: text that looks like the notation (prices, shell, Windows paths, braces in code, editors' choices and regular expressions), a byte order mark, NULs, the largest blank number, and changes of case and naming style on some 30 awkward values in several scripts.
- About 70 large or hostile inputs of up to 10 MB: deep nesting, a long circle, doubling defaults, long margins, near misses for `replace`, a million accents, and a million lines to trim. Each took under a second. No 4 MB source took more than README.md's 500 MB.
- README.md's examples, from a separate project. They print what it says.

### For the owner to decide
README.md or NOTES.md allows each of these, but a user could be hurt. The likeliest is first.
1. **Trimming leaves spaces inside a default or a value,** though the ticket asks that an empty line stay empty. This is NOTES.md's open question. With `trim_line_ends` on:
   - `def f():<LF>    ${1:a()<LF><LF>    b()}`, with no indentation passed and nothing entered, comes out with four spaces on the line that was written empty.
   - `try {<LF>  ${SEL}<LF>}`, with SEL = `a<LF><LF>b<LF>`, has two lines of just spaces. A selection of whole lines usually ends with a line break.
   - The ticket's signature keeps its space once it's in a default: `${1:Ann ${TITLE:}}<LF>Sales` gives `Ann <LF>Sales`.
2. **A default that has gone can still show where nobody is sent to change it.** `Dear ${NAME:${1:friend}}, bye $1`, with NAME = `Ann`, gives `Dear Ann, bye friend` and no blank to visit. So does a blank inside a repeat: `${A:${1:${2:x}}} ${1:${2:x}}`, with A supplied, shows blank 2's `x` and reports no place for it.
3. **`\r` in `replace` is silently a backslash and an r.** `${1|replace('\n', '\r\n')}` turns `a<LF>b` into `a\r<LF>b`, with those two characters in the text, and `replace('\r\n', ', ')` leaves a CR LF as it is. Should it be refused, or be an escape?
4. **Ordinary text that looks like the notation is lost with no warning,** as it is in editors. `It costs $5.00` gives `It costs .00`, and a shell's `${HOME:-/root}` gives `-/root`.
5. **Line endings can end up mixed.** `a<CR><LF>$1<CR><LF>`, with 1 = `x<LF>y`, keeps the bare LF.
6. **Some everyday names split badly.** `snake` gives `get_i_ds_by_name` for `getIDsByName`, which README.md warns of, and `2_fa_code` for `2FA code` and `i_pv6_address` for `IPv6Address`, which it doesn't.

## 2027-01-09, a second review, at bbeaaf8

**One bug found.** I found no wrong answer from `expand` or `variable_names`.

### Bug: a program that imports the package can't be released
**Input.** Follow README.md in a new project:
1. Run `stet new caller tool`. In it, remove the sample's src/rules.stet, src/main.tests and test scripts.
2. Run `stet add PATH_TO_THIS_FOLDER local/snippets`.
3. Put README.md's first example in src/main.stet, and run `stet release`.

**The right answer** is a release in out/. SPEC.md asks for "a package that other programs import", `stet release` is how a program ships, and this one has no claims of its own.

**What happened.** It exits with 1 after about a minute, and builds nothing:
```
release: FAILED: 3 claims aren't proved (deps/local.snippets/src/replacing.stet:232, deps/local.snippets/src/tokens.stet:121, deps/local.snippets/src/transforms.stet:55).
```
- It failed the same way on every try, with `--no-tests`, and for a program that only prints `snippets.expand("hello").text`. One that only calls `variable_names` fails on tokens.stet:121 alone.
- The caller's `stet prove` fails on the same three, with or without `--thorough`.
- These all pass, so neither the gate nor an ordinary try shows it: `stet release` in this folder, the release of demo/main.stet, and the caller's `stet check`, `stet run`, `stet build` and `stet prove deps`. The release still fails after that last one.
- A caller that's set up in the same way, of a one-function package with a claim, is released.
- It isn't new. Callers of f75ffce, 924ebbe and 1984101 each fail on three claims too.

### What else I tried
All of it went through callers that aren't committed.
- 980,000 sources: every short string of the notation's marks and fragments. A reader of my own agreed on each refusal's kind, offset, line and column, and on `variable_names`.
- The earlier tickets' promises that old answers don't change, against builds from before visited copies, variables and trimming. None changed, on 40,000 to 80,000 random snippets each, and for the last two also with a small `max_size`.
- Pairs that should agree, on 11,000 to 40,000 random snippets each: LF and CR LF, a snippet alone and inside a default or a fallback, a fallback and a default, a variable and an entered value, and a snippet shifted to the right. All did, and `copies` was always in the order of the text.
- Entering a blank's current value. That changes the text only where its default has a less indented line, which the owner has settled.
- All ten styles on each of Unicode 14's 144,762 characters, against Python. Apart from four newer capitals, only item 5 below differed.
- 29 large inputs at two sizes, such as colliding blank numbers, 400,000 entered values and huge graphemes. Time grew about in step with size, and stayed under a second.
- The package as JavaScript and as Wasm: its 150 tests, blank numbers past 2^53 and 200,000 lines. All passed.

### For the owner to decide
README.md or NOTES.md allows each of these, and the first review doesn't list them. The likeliest is first.
1. **Braces in a default look right until it's overwritten.** `${1:{}} end` shows `{} end`, and with 1 = `Q` gives `Q} end`. So does `${SEL:fn() { $1 }} end`, with SEL = `Q`. Editors do the same, and `\}` avoids it.
2. **Indentation that's written just inside a default isn't given to a value's later lines.** `if a:<LF>${1:    ${2:pass}}`, with 2 = `a()<LF>b()`, puts `b()` at the left edge, outside the `if`.
3. **One stray space on a default's blank line misaligns its copies.** In `    ${1:a<LF> <LF>    b}<LF>    $1`, the copy's `b` comes after seven spaces, and not four.
4. **A backslash before a blank silently turns it into text.** `C:\Users\${1:name}` gives `C:\Users${1:name}`, with no blank. And `\\server` gives `\server`.
5. **A few characters are lost or changed in a name or a capital.** `pascal` turns `二〇二四年` (2024) into `二二四年`, since `〇` isn't a letter or a digit. `capitalize` turns the subscript of nine Greek letters into a full iota, so `ῴ` becomes `Ώι`.
