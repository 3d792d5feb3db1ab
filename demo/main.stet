// Fills in a snippet as an editor would, and shows the text after each value. The brackets mark
// where the blanks are.
import snippets { Expansion }

const getter = """
  // Returns the $\{1:value}$\{2: in $\{3:seconds}}.
  fn $\{4:get_$\{1|snake}}() -> $\{1|pascal} \{
    log("$\{4|upper}")
    $0
  }
  """

const indentation = "    "

fn main() {
  var entered = Map<Int, Text>()
  show("Nothing is entered yet", snippets.expand(getter, indentation, entered))
  for (number, value) in [(1, "start time"), (2, ""), (0, "now = clock()\nnow - uptime")] {
    entered[number] = value
    show("Blank {number} is entered", snippets.expand(getter, indentation, entered))
  }
}

fn show(title: Str, expansion: Expansion) {
  Console.print("{title}. The visiting order is {expansion.order()}.")
  Console.print("{indentation}{with_brackets(expansion)}\n")
}

fn with_brackets(expansion: Expansion) -> Text {
  var brackets = List<(Size, Str)>()
  for blank in expansion.blanks { brackets.extend([(blank.start, "["), (blank.end, "]")]) }
  brackets.sort_by(((at, _)) => at)

  // Going backwards leaves the earlier positions where they are.
  var text = expansion.text
  for (at, bracket) in reverse brackets { text.insert(at, bracket) }
  text
}
