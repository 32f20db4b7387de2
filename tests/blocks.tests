// Follows a block of text from below its sentence to the step.
import sentences { SyntaxProblem }
import unicode
import ./helpers { feature_of, passed_steps, plan_of, refusal }

const mark = `"""`
const mailing = ["a shop", `the mail reads {body:block}`]

// Runs a feature, and returns the block that each step got, or "-" for a step that takes none.
fn bodies(text: Str) -> List<Text> {
  passed_steps(mailing, text).map(step => if step.tag == 1 { step.text("body") } else { "-" })
}

fn mail_lines(opening: Str, closing: Str) -> List<Text> {
  [
    "Scenario: Mail",
    "  Then the mail reads",
    "    {opening}text",
    `    Dear "Ann",`,
    "",
    "      # 1",
    "    Scenario: none",
    "  | a |",
    "    {closing}",
    "  And a shop",
  ]
}

test "every line of a block is text, without the opening line's indentation" {
  either = each(mark, "```")
  text = mail_lines(either, either).join(each("\n", "\r\n"))
  expect plan_of(mailing, text).scenarios.size == 1
  expect bodies(text) == ["Dear \"Ann\",\n\n  # 1\nScenario: none\n| a |", "-"]
}

test "a block that isn't closed by its own mark is refused at its opening line" {
  var lines = mail_lines(mark, "```")
  if each(false, true) { lines.remove(8) }
  expect refusal(lines.join("\n")) == (3, :unclosed_block)
}

fn block_text(below: Str) -> Text { bodies("Scenario:\nThen the mail reads\n{below}")[0] }

test block_text {
  "'''\n'''"                               => ""
  "'''\n\n\n'''"                           => "\n"
  "\n# soon\n\n''' html\n a \n   '''  "    => " a "
  " \t'''\n\t\t\ta\n b\n   \n\u{a0}c\n'''" => "\ta\nb\n \n\u{a0}c"
  "'''\n```\nx'''\n'''"                    => "```\nx\"\"\""
  "```\n'''x\n```"                         => "\"\"\"x"
  "'''\na\rThen b\u{2028}| c |\n'''"       => "a\rThen b\u{2028}| c |"
}

fn block_refusal(below: Str) -> (Int, SyntaxProblem)? {
  refusal("Scenario: A\nGiven a shop\n{below}")
}

test block_refusal {
  "'''\n'''\n'''\n'''"                 => (5, :second_attachment)
  "Cleanup:\n'''\n'''"                 => (4, :misplaced_block)
  "Examples:\n| a |\n| 1 |\n'''\n'''"  => (6, :misplaced_block)
  "''' Dear Ann\n'''"                  => (3, :text_after_mark)
  "'''Hi'''\nAnd a shop\n'''text\n'''" => (3, :text_after_mark)
  "'''\n```\n'''x\n'''"                => (5, :mark_in_block(3))
  "'''\"\n'''"                         => (3, :four_quote_marks)
  "'''\rHi\n'''"                       => (3, :stray_line_break)
  "# one\rAnd a shop\n'''\n'''"        => (3, :stray_line_break)
}

test "a mark in a description is prose, and opens nothing" {
  expect bodies("Feature: f\n{mark}\nScenario:\nGiven a shop") == ["-"]
  expect refusal("Feature: f\n```\nGiven a shop\n```") == (3, :misplaced_sentence)
}

test "a template only fits if it takes what's below the sentence" {
  plan = plan_of(mailing, "Scenario:\nThen the mail reads\nAnd a shop\n{mark}\n{mark}")
  expect plan.problems.map(problem => "{problem}")
    == ["f:2: undefined: the mail reads", "f:3: undefined: a shop"]
}

// Two scenarios with a block each. The arguments are its lines 3 to 5.
fn two_blocks(opening: Str, inside: Str, closing: Str) -> Text {
  "Scenario: one\n  Given a page\n    {opening}\n    {inside}\n    {closing}\n  Then boom\n"
    + "Scenario: two\n  Then the reply is\n    ```json\n    \{}\n    ```"
}

data Boom {}

test "a block ends at its own mark, and the later sentences and scenarios run" {
  (opening, inside, closing) =
    each(("````md", "Hello", "````"), ("````md", "```", "````"), (mark, "```js", mark))
  known = [`a page {b:block}`, "boom", `the reply is {b:block}`]
  var got = List<Text>()
  report = plan_of(known, two_blocks(opening, inside, closing)).run(
    () => 0,
    (edit _, step) => {
      if step.tag == 1 { fail Boom {} }
      got.push(step.text("b"))
    },
  )

  expect got == [Text(inside), `{}`]
  expect report.scenarios.map(scenario => scenario.status) == [:failed, :passed]
}

test "a line that only starts with its block's mark is refused, and names the opening line" {
  (closing, line) = each(("````", 5), ("", 9))
  text = two_blocks("```md", "Hello", closing)
  expect feature_of(text) fails sentences.SyntaxError(error)
    and error.line == line
    and "{error}".contains("line 3")
    and "{error}".contains("close it or use another mark")
}

test "four quote marks open no block, even if a later line could close it" {
  text = two_blocks(`""""`, "Hello", `""""`).replace("```", each("```", mark))
  expect refusal(text) is some((3, _))
}

table Mark | written: Str {
  quotes   | `"""`
  three    | "```"
  four     | "````"
  five     | "`````"
}

table Indent | written: Str {
  nothing    | ""
  spaces     | "  "
  tab        | "\t"
  no_break   | "\u{a0}"
}

// What may follow a mark on a line that's meant as text.
table Rest | written: Str {
  nothing  | ""
  word     | "js"
  words    | " a b"
  quote    | `"`
}

type Line = sentence | heading | marked(Indent, Mark, Rest)

fn Line.written(self) -> Text {
  match self {
    :sentence => "And a shop"
    :heading => "Scenario:"
    :marked(indent, start, rest) => "{indent.written}{start.written}{rest.written}"
  }
}

test "a block has every line up to the first that starts with its mark, and none after" (
  own: Mark,
  lines: List<Line>,
) {
  var text = "Scenario:\nThen the mail reads\n{own.written}{each("", "md")}\n"
  var inside = List<Text>()
  for line in lines {
    content = unicode.trim(line.written())
    if content == own.written { break }
    text += "{line.written()}\n"
    if content.starts_with(own.written) {
      expect refusal("{text}{own.written}") is some((at, _)) and at == inside.size + 4
      return
    }

    inside.push(line.written())
  }

  text += "{own.written}\nAnd a shop\nScenario:\nThen the mail reads\n```md\nb\n```"
  expect bodies(text) == [inside.join("\n"), "-", "b"]
}
