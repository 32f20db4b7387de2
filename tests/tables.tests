// Follows a table from below its sentence to the step.
import sentences { SyntaxProblem }

const prices = """
  Scenario: Prices
  Given the prices are
  | unit price | item |
  | 0.25 | red figs |
  # seasonal
  | 3 | a\\|b "c" |
  """

test "a table is part of its sentence, and makes no scenarios" {
  [only] = sentences.parse("f", prices).scenarios else panic("expected one scenario")
  [sentence] = only.steps else panic("expected one step")
  some(:table(written)) = sentence.below else panic("expected a table")
  expect written.header.line == 3 and written.header.cells == ["unit price", "item"]
  expect written.rows.map(row => "{row.line}: {row.cells.join("; ")}")
    == ["4: 0.25; red figs", `6: 3; a|b "c"`]
}

fn refusal(below: Str) -> (Int, SyntaxProblem)? {
  text = "Scenario: A\n{below.replace("'''", `"""`)}"
  _ = sentences.parse("f", text) catch error { return (error.line, error.reason) }
  none
}

test refusal {
  "| a |"                             => (2, :misplaced_row)
  "Given a shop\n| a |"               => none
  "Given a shop\n| a | a |"           => (3, :repeated_column("a"))
  "Given a shop\n| a | |"             => (3, :unnamed_column)
  "Given a shop\n| a | b |\n| 1 |"    => (4, :uneven_row)
  "Given a shop\n| a |\n\n| 1 | 2 |"  => (5, :uneven_row)
  "Given a shop\n| a |\n| 1"          => (4, :unfinished_row)
  "Given a shop\n| a |\n'''\n'''"     => (4, :second_attachment)
  "Given a shop\n'''\n'''\n| a |"     => (5, :second_attachment)
  "Given a shop\n| a |\r| 1 |"        => (3, :stray_line_break)
  "Given a shop\n| a |\n# one\r| 1 |" => (4, :stray_line_break)
}
