// Follows a table from below its sentence to the step.
import sentences { BlankError, CellError, Plan, Step, SyntaxProblem }
import tasks
import ./helpers { feature_of, passed_steps, phrases_of, plan_of, problems_of, refusal }

type Usd = Decimal(2)

const price_list = `the prices are {prices:table item:text | unit price:decimal}`
const shop = [price_list, "a shop"]

// Runs a feature, and returns the rows that its steps got.
fn rows_of(text: Str) -> List<Text> {
  var got = List<Text>()
  for step in passed_steps(shop, text) {
    if step.tag != 0 { continue }
    for row in step.rows("prices") {
      got.push("{row.line}: {row.text("item")} at {row.decimal<Usd>("unit price")}")
    }
  }

  got
}

const prices = """
  Scenario: Prices
  Given the prices are
  | unit price | item |
  | 0.25 | red figs |
  # seasonal
  | 3 | a\\|b "c" |
  """

test "a table is part of its sentence, and makes no scenarios" {
  [only] = feature_of(prices).scenarios else panic("expected one scenario")
  [sentence] = only.steps else panic("expected one step")
  some(:table(written)) = sentence.below else panic("expected a table")
  expect written.header.line == 3 and written.header.cells == ["unit price", "item"]
  expect written.rows.map(row => "{row.line}: {row.cells.join("; ")}")
    == ["4: 0.25; red figs", `6: 3; a|b "c"`]
}

fn table_refusal(below: Str) -> (Int, SyntaxProblem)? { refusal("Scenario: A\n{below}") }

test table_refusal {
  "| a |"                             => (2, :misplaced_row)
  "Given a shop\n| a |"               => none
  "Given a shop\n| a | a |"           => (3, :repeated_column("a"))
  "Given a shop\n| a | |"             => (3, :unnamed_column)
  "Given a shop\n| a | b |\n| 1 |"    => (4, :uneven_row)
  "Given a shop\n| a |\n\n| 1 | 2 |"  => (5, :uneven_row)
  "Given a shop\n| a |\n| 1"          => (4, :unfinished_row)
  "Given a shop\n| a |\n'''\n'''"     => (4, :second_attachment)
  "Given a shop\n'''\n'''\n| a |"     => (5, :second_attachment)
  "Given a shop\n| a |\r| 1 |"        => (3, :stray_line_break)
  "Given a shop\n| a |\n# one\r| 1 |" => (4, :stray_line_break)
}

test "a step gets its rows in order, and reads their cells by column" {
  as_cleanup = prices.replace("Scenario: Prices", "Cleanup:") + "\nScenario: A\nGiven a shop"
  expect rows_of(each<Text>(prices, as_cleanup)) == ["4: red figs at 0.25", `6: a|b "c" at 3.00`]
  expect rows_of(prices.lines()[..3].join("\n")).is_empty()
}

fn first_step(plan: Plan<Int>) -> Step<Int> {
  :bound(step) = plan.scenarios[0].steps[0].binding else panic("it isn't bound")
  step
}

test "asking a step for the wrong table, or a row for the wrong cell, is a failure" {
  step = first_step(
    plan_of(
      [`{n:int} {t:table b:decimal | a:int}`],
      "Scenario:\nGiven 7\n| a | b |\n| -1 | 0.125 |",
    )
  )
  expect step.rows("n") fails BlankError { reason: :not_a_table, .. }
  expect step.rows("u") fails BlankError { reason: :missing, .. }
  expect step.text("t") fails BlankError { reason: :is_a_table, .. }

  row = step.rows("t")[0]
  expect step.int("n") == 7 and row.int("a") == -1 and row.get("a") == :int(-1)
  expect row.int("b") fails CellError { reason: :not_an_int, .. }
  expect row.text("a") fails CellError { reason: :not_a_text, .. }
  expect row.decimal<Usd>("b") fails CellError { reason: :does_not_fit, .. }
  expect row.int("c") fails CellError(error)
    and "{error}" == "the cell for c on line 4 doesn't exist"
}

fn cell_suits(kind: Str, cell: Str) -> Bool {
  plan_of(["x \{t:table a:{kind}}"], "Scenario:\nGiven x\n| a |\n| {cell} |").scenarios[0]
    .is_bound()
}

test cell_suits {
  "int", "+12"                      => true
  "int", "1.0"                      => false
  "int", "99999999999999999999"     => false
  "int", ""                         => false
  "decimal", "99999999999999999999" => true
  "decimal", "1e3"                  => false
  "decimal", ""                     => false
  "text", ""                        => true
  "text", `"a b`                    => true
}

const bad_prices = """
  Background:
  Given the prices are
  | item | unit price |
  | figs | n/a |
  | nuts | |
  Scenario: A
  Given a shop
  Scenario: B
  Given a shop
  """

test "a table that doesn't suit its template blocks every scenario that has it" {
  plan = plan_of(shop, bad_prices.replace("unit price", each("unit price", "cost")))
  expect plan.suggestions.is_empty() and plan.unused.is_empty()
  var states = 0, steps = 0
  report = plan.run(() => { states += 1 }, (edit _, _) => { steps += 1 })
  expect states == 0 and steps == 0
  expect report.scenarios.map(scenario => scenario.status) == [:blocked, :blocked]
  expect report.outcomes_at("f", 2) == [:mismatched, :mismatched]
}

test "what's below a sentence decides which templates fit, and its columns don't" {
  both = [price_list, "the prices are"]
  expect first_step(plan_of(both, prices)).tag == 0
  expect first_step(plan_of(both, "Scenario:\nGiven the prices are")).tag == 1

  other = each("the prices are", `the prices are {b:block}`)
  expect plan_of([other], prices).scenarios[0].steps[0].binding is :undefined

  rival = `the prices are {p:table code:int}`
  expect plan_of([price_list, rival], prices).problems[0].rivals == [price_list, rival]
}

test "each bad cell is listed once at its row, even if a wider template would take it" {
  wider = `the {what:word} are {p:table item:text | unit price:text}`
  plan = plan_of([price_list, "a shop", each("other", wider)], bad_prices)
  expect problems_of(plan) == [
    "f:4: mismatched: the column `unit price` needs a number, but has `n/a`",
    "f:5: mismatched: the column `unit price` needs a number, but its cell is empty",
  ]

  expect plan.problems[0].flaw
    == sentences.Flaw { line: 4, column: "unit price", reason: :bad_cell("n/a") }
}

test "a report lists missing and unexpected columns at the table's first line" {
  report = plan_of(shop, bad_prices.replace("unit price", "cost")).run(() => 0, (edit _, _) => {})
  expect "{report}" == """
    blocked f:6 A
      mismatched line 2: Given the prices are
      skipped   line 7: Given a shop
    blocked f:8 B
      mismatched line 2: Given the prices are
      skipped   line 9: Given a shop

    Sentences that can't run:
      f:3: mismatched: the column `unit price` is missing
      f:3: mismatched: the column `cost` is unexpected

    2 scenarios: 0 passed, 0 failed, 2 blocked
    """
}

test "a table's problems are listed once, however its sentence is filled in and bound" {
  plan = plan_of(
    [`{a:int} {t:table n:int}`, `b {t:table n:decimal}`],
    "Scenario:\nGiven <a>\n| n | x |\n| one | |\n| 0.5 | |\nExamples:\n| a |\n| 1 |\n| 2 |\n| b |",
  )

  expect problems_of(plan) == [
    "f:3: mismatched: the column `x` is unexpected",
    "f:4: mismatched: the column `n` needs a number, but has `one`",
    "f:5: mismatched: the column `n` needs an int, but has `0.5`",
  ]
}

test "tables below one wording share a suggestion, which passes as it stands" {
  text = """
    Scenario: A
    Given the stock is
    | n | cost: \{USD} | note |
    | 1 | 2 | 3 |
    And the stock is
    | note | n | cost: \{USD} |
    | | 4 | 0.5 |
    """

  [only] = plan_of(shop, text).suggestions else panic("expected one suggestion")
  expect only == `the stock is {rows:table n:int | cost: {{USD}}:decimal | note:text}`

  var total: Usd = 0
  report = plan_of([only], text).run(
    () => 0,
    (edit _, step) => {
      for row in step.rows("rows") { total += row.decimal<Usd>(`cost: {USD}`) * row.int("n") }
    },
  )

  expect report.has_passed() and total == 4
}

test "scenarios that share a table don't each need memory for it" {
  price = each<Text>("1", "n/a".repeat(300))
  rows = "| {"x".repeat(1000)} | {price} |\n".repeat(100)
  text = "Background:\nGiven the prices are\n| item | unit price |\n{rows}"
    + "Scenario:\nGiven a shop\n".repeat(100)
  count = tasks.isolated(
    limits: tasks.Limits { memory: 1 << 21 },
    () => plan_of(shop, text).run(() => 0, (edit _, _) => {}).scenarios.size,
  )

  expect count == 100
}

test "tables on the same line of several features each add their problems and their types" {
  phrases = phrases_of([`x {t:table n:int}`])
  features = [("f", "0.5"), ("g", "0.5"), ("g", "one"), ("g", "0.5")].list()
    .map(((source, cell)) => {
      sentences.parse(source, "Scenario:\nGiven x\n| n |\n| {cell} |")
    })

  expect problems_of(sentences.plan(phrases, features)) == [
    "f:4: mismatched: the column `n` needs an int, but has `0.5`",
    "g:4: mismatched: the column `n` needs an int, but has `0.5`",
    "g:4: mismatched: the column `n` needs a number, but has `one`",
  ]

  expect sentences.plan(phrases_of([]), features).suggestions == [`x {rows:table n:text}`]
}

test "features that have a table on the same line each keep their own" {
  phrases = phrases_of([price_list])
  var got = List<Text>()
  features = [prices, prices.replace("red", "green"), prices].list().map(text => feature_of(text))
  _ = sentences.plan(phrases, features)
    .run(() => 0, (edit _, step) => got.push(step.rows("prices")[0].text("item")))
  expect got == ["red figs", "green figs", "red figs"]
}

test "Markdown's line of dashes is a row of a table" {
  text = "Scenario:\nGiven the items are\n| item |\n|---|\n| figs |"
  steps = passed_steps([`the items are {t:table item:text}`], text)
  expect steps[0].rows("t").map(row => row.text("item")) == ["---", "figs"]
}

test "a row of a table prints as a Row, as a caller's messages may show" {
  expect "{sentences.WrittenRow { line: 4, cells: ["figs"] }}" == `Row { line: 4, cells: ["figs"] }`
}
