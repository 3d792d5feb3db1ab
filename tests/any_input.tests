// Rules that hold for any source at all, however it's damaged.
import snippets { InvalidSnippet, expand }

const fragments =
  "$~$1~$2~$\{~$\{1:~$\{2:~$\{3:~$\{1|~}~}~\\~|~title~camel~replace(~'é'~,~)~'~é~\n~\n\t~\r\n ~ ~0"

test "a source is either refused at a position in it, or has positions in its text" (
  picks: List<u8>,
  noise: Text,
  indentation: Text,
) {
  choices = fragments.split('~').list() + [noise[..]]
  source = picks.map(pick => choices[Int(pick) % choices.size]).join("")
  expansion = expand(source, indentation) catch InvalidSnippet(refusal) {
    expect source.is_boundary(refusal.offset)
    return
  }

  for place in expansion.blanks + expansion.copies {
    shown = try expansion.text.slice(place.start, place.end)
    if place.transforms.is_empty() {
      expect shown == expansion.values[place.number].replace("\n", "\n" + place.indentation)
    }
  }
}

type Step = open | close | word | line | tab_line | spaced_line

test "untouched defaults come out as they were written, whatever their margins" (
  steps: List<Step>,
) {
  var source = "", written = "", depth = 0
  for number, step in steps {
    text = match step {
      :open | :close => ""
      :word => "a"
      :line => "\nb"
      :tab_line => "\n\t"
      :spaced_line => "\n\t  "
    }

    source.add(text)
    written.add(text.replace("\n", "\n>"))
    if step == :open {
      source.add("$\{{number}:")
      depth += 1
    } else if step == :close and depth > 0 {
      source.add(`}`)
      depth -= 1
    }
  }

  expect expand(source + `}`.repeat(depth), ">").text == written
}

test "any text can be escaped, and then comes out unchanged" (text: Text) {
  escaped = text.replace(`\`, `\\`).replace("$", `\$`).replace(`}`, `\}`)
  expect expand(escaped).text == text
  expect expand("$\{1:{escaped}}").text == text
}
