// Times large suites that share a large table, with a mistake and without it, through built code.
import sentences { Phrases, Report }

// The faults that this looks for take a hundred times as long, and a busy machine blurs the times.
const max_slowdown = 8

data TooSlow { name: Text, took: Duration, usual: Duration }

TooSlow is Shown {
  fn text(self) -> Text { "{@name} took {@took}, against {@usual}" }
}

fn price_table(price: Str, row_count: Int) -> Text {
  "| item | price |\n" + List.filled_by(row_count, row => "| fig {row} | {price} |\n").join("")
}

fn mail(line_count: Int) -> Text {
  "And the mail reads\n```\n{"<b>Dear Ann</b>\n".repeat(line_count)}```\n"
}

fn examples(count: Int) -> Text {
  "Examples:\n| n |\n" + List.filled_by(count, n => "| {n} |\n").join("")
}

// Reads, plans and runs some features. The time is the best of three tries.
fn run(texts: [Text]) -> (Report, Duration) {
  var phrases = Phrases<Int>.new(), best = forever, tries = 0
  phrases.add(`the prices are {r:table item:text | price:decimal}`, 0)
  phrases.add(`I sell {n:int}`, 1)
  phrases.add(`the mail reads {b:block}`, 2)
  loop {
    start = Clock.monotonic()
    plan = sentences.plan(phrases, texts.map(text => sentences.parse("f", text)))
    report = plan.run(() => 0, (edit _, _) => {})
    best = min(best, Clock.monotonic() - start)
    tries += 1
    if tries == 3 or best > 5s { return (report, best) }
  }
}

fn expect_about_as_long(name: Str, took: Duration, usual: Duration) {
  Console.print("{name}: {took}, against {usual}")
  if took > usual * max_slowdown { fail TooSlow { name, took, usual } }
}

fn count_blocked(report: Report) -> Int { report.scenarios.count(each => each.status is :blocked) }

// `rest` is all that follows the table.
fn background_table(row_count: Int, rest: Str, scenario_count: Int) {
  text = "Background:\nGiven the prices are\n{price_table("0.25", row_count)}{rest}"
  (correct, usual) = run([text])
  correct.verify()
  sentences.check_equal(correct.scenarios.size, scenario_count)

  (mismatched, with_commas) = run([text.replace("0.25", "0,25")])
  sentences.check_equal(count_blocked(mismatched), scenario_count)
  sentences.check_equal(mismatched.problems.size, row_count)

  (undefined, with_typo) = run([text.replace("prices", "prizes")])
  sentences.check_equal(count_blocked(undefined), scenario_count)
  sentences.check_equal(undefined.problems.size, 1)
  sentences.check_equal(undefined.suggestions, [
    `the prizes are {rows:table item:text | price:decimal}`,
  ])

  expect_about_as_long("a bad cell in each row", with_commas, usual)
  expect_about_as_long("a mistyped sentence", with_typo, usual)
}

// Where a sentence can stand, so that all the examples of an outline share what's below it.
table Place      | before: Str                              | after: Str {
  background     | "Background:\n"                          | "Scenario:\nWhen I sell <n>\n"
  shared_cleanup | "Cleanup:\n"                             | "Scenario:\nWhen I sell <n>\n"
  outline        | "Scenario:\n"                            | "When I sell <n>\n"
  own_cleanup    | "Scenario:\nWhen I sell <n>\nCleanup:\n" | ""
}

// Each is made by replacing some text.
table Mistake     | right: Str  | wrong: Str {
  nothing         | ""          | ""
  bad_cells       | "0.25"      | "0,25"
  wrong_column    | "| price |" | "| cost |"
  undefined       | "prices"    | "prizes"
  undefined_block | "mail"      | "post"
}

// Wherever it is and whatever is wrong with it, what scenarios share is worked on once, and not
// once for each. There are two of each thing, in case only the latest or the first is remembered.
fn shared_anywhere(row_count: Int, example_count: Int) {
  shared = "Given the prices are\n{price_table("0.25", row_count)}{mail(row_count)}"
  var usual: Duration? = none
  for place in Place.all {
    for mistake in Mistake.all {
      text = "{place.before}{shared.replace(mistake.right, mistake.wrong).repeat(2)}{place.after}"
        + examples(example_count)
      (report, took) = run([text, text])
      sentences.check_equal(report.has_passed(), mistake is :nothing)
      expect_about_as_long("{place.name}, {mistake.name}", took, usual else took)
      usual = usual else took
    }
  }
}

fn main() {
  shared_anywhere(5_000, 5_000)
  background_table(10_000, "Scenario Outline:\nWhen I sell <n>\n{examples(100_000)}", 100_000)
  background_table(50_000, mail(50_000) + "Scenario:\nWhen I sell 1\n".repeat(100), 100)
}
