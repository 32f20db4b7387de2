// Which text is a placeholder, what takes its place, and where one is refused.
import sentences { SyntaxError }
import unicode
import ../helpers { feature_of, given, passed_steps, plan_of }

fn filled_sentence(sentence: Str, cells: Str) -> Text {
  feature_of("Scenario:\nGiven {sentence}\nExamples:\n|a|b|\n{cells}").scenarios[0].steps[0].text
}

test filled_sentence {
  "<a><b> <a>", "|é|2|"                => "é2 é"
  "< a> <a > <a>", "|1|2|"             => "< a> <a > 1"
  "<a> # <b>", "|1|2|"                 => "1 # 2"
  "<a> <b>", "|<b>|<a>|"               => "<b> <a>"
  "x < <a> > y <> <<b>>", "|1|2|"      => "x < 1 > y <> <2>"
  "<a> <b>", `| x\|y | C:\dir\ |`      => `x|y C:\dir\`
  `"<a>" <b>`, `| a 5" nail | "x y" |` => `"a 5"" nail" "x y"`
  `say "<a>"`, "|||"                   => `say ""`
}

test "an empty cell fills in nothing, so its sentence may go to another template" {
  text = given("I delete <kind> files\nExamples:\n| kind |\n| old |\n| |")
  steps = passed_steps(["I delete files", `I delete {k:word} files`], text)
  expect steps.map(step => step.tag) == [1, 0] and steps[0].text("k") == "old"
}

// These are the pieces that mean something to a table or a placeholder.
table CellPiece | written: Str | value: Str {
  letter        | "é"          | "é"
  spaced        | "x  y"       | "x  y"
  bar           | `\|`         | "|"
  backslash     | `\n`         | `\n`
  hash          | "#"          | "#"
  colon         | ":"          | ":"
  placeholder   | "<c0>"       | "<c0>"
}

test "each cell goes to its own column's placeholder" (cells: List<List<CellPiece>>) {
  var sentence = "x", names = "|x|", row = "|x|", expected = "x"
  for at, cell in cells {
    sentence += ";<c{at}>"
    names += " c{at} |"
    row += " {cell.map(piece => piece.written).join("")} |"
    expected += ";{cell.map(piece => piece.value).join("")}"
  }

  feature =
    feature_of("Scenario:\nGiven {sentence}\nCleanup:\nThen {sentence}\nExamples:\n{names}\n{row}")
  [only] = feature.scenarios else panic("expected one scenario")
  expect (only.steps + only.cleanup).map(each => each.text) == [expected, expected]
}

const greeting = "Scenario Outline: Greeting\nWhen I greet \"<name>\"\nExamples:\n| name |\n| Ann |"

test "a column's placeholder is refused in a sentence that's never filled" {
  heading = each("Background:", "Cleanup:", "Scenario: First")
  text = "{heading}\nGiven a customer \"<name>\"\n{greeting}"
  expect feature_of(text) fails SyntaxError(error)
    and error.line == 2
    and "{error}".contains("<name>")
}

test "text in angle brackets that names no column arrives as it's written" {
  written = each("<b>", "<Name>")
  plan = plan_of([`a customer {who:quoted}`], """
    Background:
      Given a customer "{written}"
    Scenario Outline: Greeting
      When I greet "<name>"
      Examples:
        | name |
        | Ann  |
    """)

  binding = plan.scenarios[0].steps[0].binding
  expect binding is :bound(step) and step.text("who") == written
}

table Name | written: Str {
  lower    | "name"
  capital  | "Name"
  spaced   | "full name"
  accented | "é"
}

type Names = List<Name> where it.size <= 2

// A scenario has a table for each of `columns`. Without one, its sentences hold the other names.
data Written { step: Name, cleanup: Names, columns: Names }
type WrittenList = List<Written> where 1 <= it.size <= 3

data Draft {
  lines: List<Text> = [],
  never_filled: List<(Int, Name)> = [],
  columns: List<Name> = [],
}

// No table has the column `b`, and a title may hold anything.
fn Draft.add_unfilled(edit self, heading: Str, names: [Name]) {
  if not names.is_empty() { @lines.push("{heading}: <name>") }
  for name in names {
    @lines.push("Given a <b> \"<{name.written}>\"")
    @never_filled.push((@lines.size, name))
  }
}

fn Draft.add_scenario(edit self, scenario: Written) {
  if scenario.columns.is_empty() {
    @add_unfilled("Scenario", [scenario.step])
    @add_unfilled("Cleanup", scenario.cleanup)
    return
  }

  @lines.append(["Scenario:", "Given a <own>", "Cleanup:", "Then a <own>"])
  for column in scenario.columns {
    @lines.append(["Examples:", "| own | {column.written} |", "| 1 | b |"])
    @columns.push(column)
  }
}

test "no column's placeholder is left unfilled, and other text in brackets stays" (
  background: Names,
  cleanup: Names,
  scenarios: WrittenList,
) {
  var draft = Draft {}
  is_cleanup_first = each(false, true)
  if is_cleanup_first { draft.add_unfilled("Cleanup", cleanup) }
  draft.add_unfilled("Background", background)
  if not is_cleanup_first { draft.add_unfilled("Cleanup", cleanup) }
  for scenario in scenarios { draft.add_scenario(scenario) }

  text = draft.lines.join("\n")
  if draft.never_filled.first_where(((_, name)) => draft.columns.has(name)) is some((line, name)) {
    expect feature_of(text) fails SyntaxError(error)
      and error.line == line
      and "{error}".contains("<{name.written}>")
    return
  }

  for scenario in feature_of(text).scenarios {
    for sentence in scenario.steps + scenario.cleanup {
      written = draft.lines[sentence.line - 1]
      expect "{sentence.keyword} {sentence.text}" == written.replace("<own>", "1")
    }
  }
}

fn adult_outline(name: Str) -> Text {
  "Scenario Outline:\nGiven the adult flag is \"<{name}>\"\nExamples:\n| {name} |\n| yes |\n| no |"
}

test "a column of examples can't have an angle bracket in its name" {
  name = each("age >= 18", "age < 18", "from->to")
  expect feature_of(adult_outline(name)) fails SyntaxError(error)
    and error.line == 4
    and "{error}".contains(name)
}

test "a column isn't taken for another whose name it starts with" {
  text = "Scenario:\nGiven a \"<age>=18>\"\nExamples:\n| age | age>=18 |\n| 20 | yes |"
  expect feature_of(text) fails SyntaxError(error) and error.line == 4
}

test "a column of examples may have other signs in its name" {
  steps = passed_steps([`the adult flag is {f:quoted}`], adult_outline("age ≥ 18"))
  expect steps.map(step => step.text("f")) == ["yes", "no"]
}

test "a table below a sentence may have an angle bracket in a column's name" {
  text = "Scenario:\nGiven the flags are\n| age >= 18 |\n| yes |"
  steps = passed_steps([`the flags are {t:table age >= 18:text}`], text)
  expect steps[0].rows("t")[0].text("age >= 18") == "yes"
}

// These are the pieces that mean something to a placeholder, a row, a quote or a line.
table NamePiece | written: Str {
  letter        | "é"
  space         | " "
  no_break      | "\u{a0}"
  left          | "<"
  right         | ">"
  bar           | "|"
  backslash     | `\`
  quote         | `"`
  colon         | ":"
  hash          | "#"
}

fn expect_a_placeholder_or_a_refusal(name: Str) {
  in_row = name.replace("|", `\|`)
  text = """
    Scenario: <{name}>
    Given a "<{name}>"
    | c |
    | <{in_row}> |
    Cleanup:
    Then <{name}>
    ```
    <{name}>
    ```
    Examples:
    | {in_row} |
    | yes |
    """

  feature = feature_of(text) catch error {
    expect name.has('<') or name.has('>')
    expect error.line == 11 and "{error}".contains(name)
    return
  }

  [only] = feature.scenarios else panic("expected one scenario")
  expect only.title == "yes" and only.steps[0].text == `a "yes"` and only.cleanup[0].text == "yes"
  expect only.steps[0].below is some(:table(written)) and written.rows[0].cells == ["yes"]
  expect only.cleanup[0].below is some(:block(block)) and block.lines == ["yes"]
}

test "every column of an accepted feature fills a title, a sentence, a cell and a block" (
  pieces: List<NamePiece>,
) {
  // A name with a bracket is refused, so each is tried without its brackets too.
  kept = if each(false, true) {
    pieces.filter(piece => piece is not :left | :right)
  } else {
    pieces
  }

  name = kept.map(piece => piece.written).join("")
  if not unicode.trim(name).is_empty() { expect_a_placeholder_or_a_refusal(unicode.trim(name)) }
}

test "a column that's named with any printable ASCII sign is filled, unless that's a bracket" {
  sign = Char(u8(each(33..127)))
  expect_a_placeholder_or_a_refusal(each("{sign}", "a{sign}b"))
}
