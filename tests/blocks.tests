// Follows a block of text from below its sentence to the step.
import sentences { Phrases, Plan, SyntaxProblem }

const mark = `"""`

fn plan_of(text: Str) -> Plan<Int> {
  var phrases = Phrases<Int>.new()
  phrases.add("a shop", 0)
  phrases.add(`the mail reads {body:block}`, 1)
  sentences.plan(phrases, [sentences.parse("f", text)])
}

// Runs a feature, and returns the block that each step got, or "-" for a step that takes none.
fn bodies(text: Str) -> List<Text> {
  var got = List<Text>()
  report = plan_of(text).run(
    () => 0,
    (edit _, step) => {
      got.push(if step.tag == 1 { step.text("body") } else { "-" })
    },
  )

  sentences.expect_passed(report)
  got
}

fn refusal(text: Str) -> (Int, SyntaxProblem)? {
  _ = sentences.parse("f", text) catch error { return (error.line, error.reason) }
  none
}

fn mail_lines(opening: Str, closing: Str) -> List<Text> {
  [
    "Scenario: Mail",
    "  Then the mail reads",
    "    {opening}text",
    `    Dear "Ann",`,
    "",
    "      # 1",
    "    Scenario: none",
    "  | a |",
    "    {closing}",
    "  And a shop",
  ]
}

test "every line of a block is text, without the opening line's indentation" {
  either = each(mark, "```")
  text = mail_lines(either, either).join(each("\n", "\r\n"))
  expect plan_of(text).scenarios.size == 1
  expect bodies(text) == ["Dear \"Ann\",\n\n  # 1\nScenario: none\n| a |", "-"]
}

test "a block that isn't closed by its own mark is refused at its opening line" {
  var lines = mail_lines(mark, "```")
  if each(false, true) { lines.remove(8) }
  expect refusal(lines.join("\n")) == (3, :unclosed_block)
}

fn body(below: Str) -> Text {
  bodies("Scenario:\nThen the mail reads\n{below.replace("'''", mark)}")[0]
}

test body {
  "'''\n'''"                               => ""
  "'''\n\n\n'''"                           => "\n"
  "\n# soon\n\n''' html\n a \n   '''  "    => " a "
  " \t'''\n\t\t\ta\n b\n   \n\u{a0}c\n'''" => "\ta\nb\n \n\u{a0}c"
  "'''\n```\n'''x\n'''"                    => "```\n\"\"\"x"
  "'''\na\rThen b\u{2028}| c |\n'''"       => "a\rThen b\u{2028}| c |"
}

fn refusal_below(below: Str) -> (Int, SyntaxProblem)? {
  refusal("Scenario: A\nGiven a shop\n{below.replace("'''", mark)}")
}

test refusal_below {
  "'''\n'''\n'''\n'''"                 => (5, :second_attachment)
  "Cleanup:\n'''\n'''"                 => (4, :misplaced_block)
  "Examples:\n| a |\n| 1 |\n'''\n'''"  => (6, :misplaced_block)
  "''' Dear Ann\n'''"                  => (3, :text_after_mark)
  "'''Hi'''\nAnd a shop\n'''text\n'''" => (3, :text_after_mark)
  "'''\rHi\n'''"                       => (3, :stray_line_break)
  "# one\rAnd a shop\n'''\n'''"        => (3, :stray_line_break)
}

test "a mark in a description is prose, and opens nothing" {
  expect bodies("Feature: f\n{mark}\nScenario:\nGiven a shop") == ["-"]
  expect refusal("Feature: f\n```\nGiven a shop\n```") == (3, :misplaced_sentence)
}

test "a template only fits if it takes what's below the sentence" {
  plan = plan_of("Scenario:\nThen the mail reads\nAnd a shop\n{mark}\n{mark}")
  expect plan.problems.map(problem => "{problem}")
    == ["f:2: undefined: the mail reads", "f:3: undefined: a shop"]
}
