// Follows an example's values into the tables and blocks below its sentences.
import sentences { Sentence }
import ../helpers { feature_of, given, passed_steps, plan_of, problems_of, refusal, run }

const shop = [
  `the prices are {prices:table item:text | unit price:decimal}`,
  `the mail reads {body:block}`,
]

const outline = """
  Scenario Outline: O
  Given the prices are
  | item | unit price |
  | "<what>" | <cost> |
  Then the mail reads
  '''
  <b><what></b>
  '''
  Examples:
  | what | cost |
  | 5" \\| x | 2 |
  | figs | free |
  """

// Runs a feature, and returns each row and each block that a step got.
fn arrivals(text: Str) -> List<Text> {
  var got = List<Text>()
  _ = plan_of(shop, text).run(
    () => 0,
    (edit _, step) => {
      if step.tag == 1 {
        got.push(step.text("body"))
        return
      }

      for row in step.rows("prices") {
        got.push("{row.text("item")} at {row.decimal<Whole>("unit price")}")
      }
    },
  )

  got
}

type Whole = Decimal(0)

test "a value goes into a cell and a block as it is, and its type is checked afterward" {
  expect arrivals(outline) == [`"5" | x" at 2`, `<b>5" | x</b>`]

  report = plan_of(shop, outline).run(() => 0, (edit _, _) => {})
  expect report.scenarios.map(scenario => scenario.status) == [:passed, :blocked]
  expect report.problems.map(problem => "{problem}")
    == ["f:4: mismatched: the column `unit price` needs a number, but has `free`"]
}

test "a cell's placeholder with no column is refused at its row" {
  name = each("cots", "item", "b")
  expect refusal(outline.replace("<cost>", "<{name}>")) == (4, :unknown_column(name))
}

test "a block that's never filled can't name a column of the examples, but can name a table's" {
  background = "Background:\nThen the mail reads\n'''\n<item> and <what>\n'''\n"
  expect feature_of(background + outline) fails sentences.SyntaxError(error)
    and error.line == 4
    and "{error}".contains("what")
  expect arrivals(background.replace(" and <what>", "") + outline)[0] == "<item>"
}

test "a cell that's never filled can't name a column of the examples" {
  above =
    "{each("Background:", "Cleanup:", "Scenario:")}\nGiven the prices are\n| item | unit price |\n"
  expect refusal("{above}| a | 1 |\n| <what> | 1 |\n{outline}") == (5, :unfilled_column("what"))
  expect arrivals("{above}| <item> | 1 |\n{outline}").has("<item> at 1")
}

test "an outline's block can't name a column that only other examples have" {
  other = each(
    "\nExamples:\n| what | cost | b |\n| a | 1 | c |",
    "\nScenario:\nGiven a\nExamples:\n| b |\n| 1 |",
  )
  expect refusal(outline + other) == (7, :unknown_column("b"))
}

fn cells_of(sentence: Sentence) -> List<List<Text>> {
  some(:table(written)) = sentence.below else panic("expected a table")
  [written.header.cells].list() + written.rows.map(row => row.cells)
}

test "a column's name is never filled or refused, and a cleanup is filled as a step is" {
  table_text = "| <a> | <c> |\n| <a><b> | <e> <b> |"
  feature = feature_of(
    "Background:\nGiven x\n| <a> |\nScenario:\nGiven x\n{table_text}\nCleanup:\nThen x\n{table_text}\nExamples:\n| a | b | e |\n| <b> | 2 | |"
  )
  [only] = feature.scenarios else panic("expected one scenario")
  expect cells_of(only.steps[0]) == [["<a>"]]
  expect cells_of(only.steps[1]) == [["<a>", "<c>"], ["<b>2", " 2"]]
  expect cells_of(only.cleanup[0]) == cells_of(only.steps[1])
}

type Usd = Decimal(2)

fn fig_prices(prices: [Str]) -> Text {
  rows = prices.map(price => "| {price} |").join("\n")
  given("the prices are\n| item | price |\n| figs | <p> |\nExamples:\n| p |\n{rows}")
}

test "each example's table is checked by itself, and a bad value is listed once" {
  text = fig_prices(["0,25", "1", "0,25", "free", "0.5"])
  plan = plan_of([`the prices are {r:table item:text | price:decimal}`], text)
  (statuses, steps) = run(plan)
  expect statuses == [:blocked, :passed, :blocked, :blocked, :passed]
  expect steps.map(step => step.rows("r")[0].decimal<Usd>("price")) == [1, 0.5]
  expect problems_of(plan) == [
    "f:4: mismatched: the column `price` needs a number, but has `0,25`",
    "f:4: mismatched: the column `price` needs a number, but has `free`",
  ]
}

test "a suggestion's columns are typed by the tables of all the examples" {
  mixed = plan_of([], fig_prices(["0,25", "1", "0,25", "free", "0.5"]))
  expect mixed.problems.size == 1
  expect mixed.suggestions == [`the prices are {rows:table item:text | price:text}`]
  expect plan_of([], fig_prices(["1", "0.5", "1"])).suggestions
    == [`the prices are {rows:table item:text | price:decimal}`]
}

test "in a block, a tag that's named as a column is filled, and a misspelled placeholder stays" {
  block = "```\n<title>Hi</title> <pirce> < title >\n```"
  text = given("a page\n{block}\nExamples:\n| title | price |\n| Dr | 3 |")
  expect passed_steps([`a page {b:block}`], text).map(step => step.text("b"))
    == ["DrHi</title> <pirce> < title >"]
}
