# Reviews

## 2027-01-09, at d0f698d

**No bug found.**

### What I tried
All of it went through a built caller, which isn't committed.
- 300,000 random snippets, a fifth of them damaged, against a reader and a model of my own. They mixed nested and repeated defaults, fallbacks, chains that span lines, tabs, CR LF, lone CRs, odd indentations and trimming. The two agreed on every text, place, order and value, on which were refused and as what, and on which variable was missing.
- The same snippets with a small `max_size`, with trimming on and off. The refusals were the same.
- By hand: text that looks like the notation (prices, shell, Windows paths, braces in code, editors' choices and regular expressions), a byte order mark, NULs, the largest blank number, and changes of case and naming style on some 30 awkward values in several scripts.
- About 70 large or hostile inputs of up to 10 MB: deep nesting, a long circle, doubling defaults, long margins, near misses for `replace`, a million accents, and a million lines to trim. Each took under a second. No 4 MB source took more than README.md's 500 MB.
- README.md's examples, from a separate project. They print what it says.

### For the owner to decide
README.md or NOTES.md allows each of these, but a user could be hurt. The likeliest is first.
1. **Trimming leaves spaces inside a default or a value,** though the ticket asks that an empty line stay empty. This is NOTES.md's open question. With `trim_line_ends` on:
   - `def f():<LF>    ${1:a()<LF><LF>    b()}`, with no indentation passed and nothing entered, comes out with four spaces on the line that was written empty.
   - `try {<LF>  ${SEL}<LF>}`, with SEL = `a<LF><LF>b<LF>`, has two lines of just spaces. A selection of whole lines usually ends with a line break.
   - The ticket's signature keeps its space once it's in a default: `${1:Ann ${TITLE:}}<LF>Sales` gives `Ann <LF>Sales`.
2. **A default that has gone can still show where nobody is sent to change it.** `Dear ${NAME:${1:friend}}, bye $1`, with NAME = `Ann`, gives `Dear Ann, bye friend` and no blank to visit. So does a blank inside a repeat: `${A:${1:${2:x}}} ${1:${2:x}}`, with A supplied, shows blank 2's `x` and reports no place for it.
3. **`\r` in `replace` is silently a backslash and an r.** `${1|replace('\n', '\r\n')}` turns `a<LF>b` into `a\r<LF>b`, with those two characters in the text, and `replace('\r\n', ', ')` leaves a CR LF as it is. Should it be refused, or be an escape?
4. **Ordinary text that looks like the notation is lost with no warning,** as it is in editors. `It costs $5.00` gives `It costs .00`, and a shell's `${HOME:-/root}` gives `-/root`.
5. **Line endings can end up mixed.** `a<CR><LF>$1<CR><LF>`, with 1 = `x<LF>y`, keeps the bare LF.
6. **Some everyday names split badly.** `snake` gives `get_i_ds_by_name` for `getIDsByName`, which README.md warns of, and `2_fa_code` for `2FA code` and `i_pv6_address` for `IPv6Address`, which it doesn't.
