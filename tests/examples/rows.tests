// Makes a scenario of each row of examples, and refuses the tables that can't be read.
import sentences { SyntaxProblem }
import ../helpers { feature_of, given, listed, passed_steps, plan_of, problems_of, refusal, run }

test "each row of each table is one scenario, even if it repeats another" {
  feature = feature_of("""
      Background:
        Given a <sale> sign
      Scenario Outline: Selling <count>
        When I sell <count> <fruit name>
        Examples: some
          | count | fruit name |
          | 1     | fig        |
          # | 2   | figs       |
          | 1     | fig        |
        Cleanup:
          Then I refund <count>
        Examples: in another order
          | fruit name | count | note |
          | pears      | 3     |      |
      """)

  expect feature.scenarios.map(scenario => "{scenario.line} {scenario.title}")
    == ["7 Selling 1", "9 Selling 1", "14 Selling 3"]

  expect listed(feature.scenarios[2].steps) == "2 Given a <sale> sign; 4 When I sell 3 pears"
  expect listed(feature.scenarios[2].cleanup) == "11 Then I refund 3"
}

fn examples_refusal(rows: Str) -> (Int, SyntaxProblem)? {
  refusal("Scenario Outline:\nGiven <a>\n{rows}")
}

test examples_refusal {
  ""                                => (1, :no_examples)
  "| a |"                           => (1, :no_examples)
  "Cleanup:\n| a |"                 => (4, :misplaced_row)
  "Examples:"                       => (3, :no_examples)
  "Examples:\n| a |"                => (3, :no_examples)
  "Examples:\n| a |\n| 1"           => (5, :unfinished_row)
  "Examples:\n| a |\n| 1 \\|"       => (5, :unfinished_row)
  "Examples:\n| a |\n|"             => (5, :unfinished_row)
  "Examples:\n| a |\n1 |"           => (5, :unknown_line)
  "Examples:\n| a |\n| 1 | 2 |"     => (5, :uneven_row)
  "Examples:\n| a | a |\n| 1 | 2 |" => (4, :repeated_column("a"))
  "Examples:\n| b |\n| 1 |"         => (2, :unknown_column("a"))
  "Examples:\n| a |\n| |"           => (5, :empty_sentence)
  "Examples:\n| a |\n| 1 |\nThen b" => (6, :misplaced_sentence)
}

expect refusal("Examples:\n| a |\n| 1 |") == (1, :misplaced_heading)

test "a row on a heading's line isn't dropped as its title" {
  expect refusal("Scenario:\nGiven a\nExamples: | try |\n| 1 |\n| 2 |") == (3, :misplaced_row)
  expect refusal("Scenario:\nGiven a\nExamples:\n| try |\n| 1 |\nCleanup: | 2 |\nThen b")
    == (6, :misplaced_row)
}

test "one column of examples may have no name, and fills nothing" {
  outline = "Scenario Outline:\nGiven I sell <n> <>\nExamples:\n"
  text = outline + "| n | |\n| 3 | a note |"
  [step] = passed_steps([`I sell {n:int} {w:word}`], text) else panic("expected one step")
  expect step.int("n") == 3 and step.text("w") == "<>"
  expect refusal(outline + "| n | | |\n| 3 | a note | b |") == (4, :repeated_column(""))
}

test "Markdown's line of dashes is a row of examples" {
  plan = plan_of([`I sell {n:int}`], given("I sell <n>\nExamples:\n| n |\n|---|\n| 3 |"))
  expect run(plan).0 == [:blocked, :passed]
  expect problems_of(plan) == ["f:2: undefined: I sell ---"]
}
