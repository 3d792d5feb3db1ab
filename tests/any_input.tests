// Rules that hold for any source at all, however it's damaged.
import snippets { InvalidSnippet, MissingVariable, TooLarge, expand, variable_names }
import system

const blank_fragments =
  "$~$1~$2~$\{~$\{1:~$\{2:~$\{3:~$\{1|~}~}~\\~|~title~camel~replace(~'é'~,~)~'~é~\n~\n\t~\r\n ~ ~0"

const variable_fragments = "$A~$B~$\{B}~$\{A~$\{B~$\{A:~$\{B:~|trim:~:~}"
const all_fragments = "{blank_fragments}~{variable_fragments}"

fn picked(picks: [u8], choices: [Str]) -> Text {
  picks.map(pick => choices[Int(pick) % choices.size]).join("")
}

fn refusal_of_names(source: Str) -> InvalidSnippet? {
  _ = variable_names(source) catch refusal { return refusal }
  none
}

type Outcome = invalid | missing | too_large | expanded

// Expands a source, and checks that it's refused at a position in it or has positions in its text.
// Asking for its variables' names has to refuse it too, just when it's invalid.
fn checked_outcome(
  source: Str,
  indentation: Str,
  variables: Map<Text, Text>,
  max_size: Size,
) -> Outcome {
  expansion = expand(source, indentation, Map(), max_size, variables) catch e {
    match e {
      InvalidSnippet(refusal) => {
        expect source.is_boundary(refusal.offset) and refusal_of_names(source) == refusal
        return :invalid
      }
      MissingVariable(refusal) => {
        expect source[refusal.offset..].starts_with("$\{{refusal.name}")
        expect not variables.has(refusal.name) and variable_names(source).has(refusal.name)
        return :missing
      }
      TooLarge(_) => {
        expect refusal_of_names(source) is none
        return :too_large
      }
      else => fail e
    }
  }

  expect refusal_of_names(source) is none
  for place in expansion.blanks + expansion.copies {
    shown = expansion.text.slice(place.start, place.end) else panic("a place is in the text")
    if place.transforms.is_empty() {
      expect shown == expansion.values[place.number].replace("\n", "\n" + place.indentation)
    }
  }

  :expanded
}

test "a source is either refused at a position in it, or has positions in its text" (
  picks: List<u8>,
  noise: Text,
  indentation: Text,
  value: Text,
) {
  fragments = each(blank_fragments, all_fragments).split('~').list()
  source = picked(picks, fragments + [noise[..]])
  _ = checked_outcome(source, indentation, Map.of_pairs([("A", value)]), each(4, 10_000_000))
}

// Most long random sources are invalid, so this makes sure that each of the checks is reached.
test "so is every short source, and none is too large unless there's a limit" {
  fragments = all_fragments.split('~').list()
  sources = fragments.flat_map(a => fragments.flat_map(b => fragments.map(c => "{a}{b}{c}")))
  variables: Map<Text, Text> = each(Map(), Map.of_pairs([("A", "a\nb")]))

  limited = sources.map(source => checked_outcome(source, "> ", variables, 4))
  for outcome in Outcome.all { expect limited.count(each => each == outcome) >= 100 }
  for source in sources {
    expect checked_outcome(source, "> ", variables, system.default_decode_limit) != :too_large
  }
}

test "a source that has no blank is never refused as if it had one" (picks: List<u8>) {
  choices =
    all_fragments.split('~').filter(fragment => not fragment.bytes.any(byte => byte.is_digit()))
  source = each("", `${A`, `${A:`, `${A|replace(`) + picked(picks, choices)
  message = "{refusal_of_names(source) else return}"
  expect not message.contains("blank") or message.contains("variable")
}

type Step = open | open_fallback | close | word | line | tab_line | spaced_line

test "untouched defaults and used fallbacks come out as they were written, but for blank lines" (
  steps: List<Step>,
) {
  var source = "", written: List<Text> = [""], opened_on = List<Size>()
  for number, step in steps + List.filled(steps.size, Step.close) {
    match step {
      :open | :open_fallback => {
        source.add(if step == :open { "$\{{number}:" } else { `${A:` })
        opened_on.push(written.size - 1)
      }
      :close => if opened_on.pop() is some(first) {
        source.add(`}`)

        // A line of just a tab gets the longer margin if all the others have that.
        lines = source.lines()
        if lines[first..].all(line => line == "\t" or line.starts_with("\t  ")) {
          for at in first..lines.size {
            if lines[at] == "\t" { written[at] = "\t  " }
          }
        }
      }
      :word => {
        source.add("a")
        written[written.size - 1].add("a")
      }
      :line | :tab_line | :spaced_line => {
        line = if step == :line { "b" } else if step == :tab_line { "\t" } else { "\t  " }
        source.add("\n{line}")
        written.push(line)
      }
    }
  }

  expect expand(source, ">").text == written.join("\n>")
}

test "a value that has only spaces, tabs and openings before it on its line stays lined up" (
  picks: List<u8>,
) {
  var source = "", closing = ""
  for index, pick in picks {
    part = [" ", "\t", "\n", "a\n", "$\{{index + 1}:", `${A:`, `${A | trim :`][Int(pick) % 7]
    source.add(part)
    if part.ends_with(":") { closing.add(`}`) }
  }

  mark = each("$0", "$B", `${0|lower}`)
  entered: Map<Int, Text> = Map.of_pairs([(0, "x\ny")])
  variables: Map<Text, Text> = Map.of_pairs([("B", "x\ny")])
  text = expand("$0\n{source}{mark}{closing}", ">", entered, variables: variables).text
  lines = text.lines().last_items(2)
  expect lines[1] == lines[0].replace("x", "y")
}

test "spaces and tabs on blank lines change no other line, in a default, a fallback or a copy" (
  picks: List<u8>,
) {
  var source = `  ${0:`, closing = ""
  for index, pick in picks {
    part = ["\n@\n  a", "\r\n@\r\n    b", "\n  \tc", "$\{{index + 1}:", `${A:`][Int(pick) % 5]
    source.add(part)
    if part.ends_with(":") { closing.add(`}`) }
  }

  source.add(closing + "}\n\t$0")
  stray = expand(source.replace("@", each(" ", "\t", "  ", " \t", "   ", "     "))).text
  clean = expand(source.replace("@", "")).text
  expect stray.lines().map(line => if line.is_blank() { "" } else { line })
    == clean.lines().map(line => if line.is_blank() { "" } else { line })
}

test "any text can be escaped, and then comes out unchanged" (text: Text) {
  escaped = text.replace(`\`, `\\`).replace("$", `\$`).replace(`}`, `\}`)
  expect expand(escaped).text == text
  expect expand("$\{1:{escaped}}").text == text
}

test "any text can be supplied, and comes out unchanged" (text: Text) {
  source = each("$A", `${A}`, `${A:}`, `${1:${B:$A}}`)
  expect expand(source, variables: Map.of_pairs([("A", text)])).text == text
}

fn without_trailing_spaces(text: Str) -> Text {
  lines = text.split_inclusive('\n').map(line => {
    ending = if line.ends_with("\r\n") { "\r\n" } else { "\n" }
    content = line.strip_suffix(ending) else return "{line}"
    content.trim_end_chars(ascii_set(" \t")) + ending
  })

  lines.join("")
}

const spaces = " ~ ~\t~\n~\n~\r~\r\n~é~\u{a0}"

fn spaced(picks: [u8], others: [Str] = []) -> Text {
  picked(picks, spaces.split('~').list() + others)
}

test "plain text is trimmed line by line, whatever the indentation" (
  picks: List<u8>,
  margin: List<u8>,
) {
  source = spaced(picks)
  indentation = spaced(margin)
  expect expand(source, indentation, trim_line_ends: true).text
    == without_trailing_spaces(expand(source, indentation).text)
}

// The text grows as its copies times the value's lines times the indentation, so thousands of each
// would take gigabytes.
type FewPicks = List<u8> where it.size <= 100

test "trimming changes nothing in a blank or a copy, whatever spaces are in and around it" (
  picks: List<u8>,
  value: FewPicks,
  margin: FewPicks,
) {
  source = "$1" + spaced(picks, ["$1", "$2", `${1|trim}`, "$\{3: $2\n$1 }"])
  entered: Map<Int, Text> = Map.of_pairs([(1, spaced(value))])
  whole = expand(source, spaced(margin), entered)
  trimmed = expand(source, spaced(margin), entered, trim_line_ends: true)
  expect trimmed.order() == whole.order()
  expect (trimmed.blanks + trimmed.copies).map(place => trimmed.text[place.start..place.end])
    == (whole.blanks + whole.copies).map(place => whole.text[place.start..place.end])
}

test "max_size stops many copies of a long value with a long indentation, trimmed or not" {
  entered: Map<Int, Text> = Map.of_pairs([(1, "\n".repeat(5491))])
  trim_line_ends = each(false, true)
  expect expand(
    "$1".repeat(200),
    "é".repeat(5903),
    entered,
    10_000_000,
    Map(),
    trim_line_ends,
  ) fails TooLarge { .. }
}
