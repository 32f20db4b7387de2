// Runs a suite that's far larger than most, and sentences that are far longer, through built code.
// Mistakes in a shared table are timed by mistakes.stet.
import sentences { Phrases }
import tasks

fn many_rows(template_count: Int, row_count: Int, verb: Str = "add") {
  var phrases = Phrases<Int>.new()
  for n in 0..template_count { phrases.add("I {verb} \{n:int} to counter{n}", n) }

  var text = "Background:\nGiven I add 1 to counter0\nScenario:\nWhen I add <n> to counter<c>\n"
  text += "Cleanup:\nThen I add 2 to counter1\nExamples:\n| n | c |\n"
  for row in 0..row_count { text += "| {row} | {row % template_count} |\n" }

  var total = 0
  plan = sentences.plan(phrases, [sentences.parse("rows", text)])
  report = plan.run(() => 0, (edit _, step) => total += step.int("n"))
  report.verify()
  sentences.check_equal(report.scenarios.size, row_count)
  sentences.check_equal(total, 3 * row_count + row_count * (row_count - 1) / 2)
  sentences.check_equal(report.unused.size, 0)
}

fn many_unknown_sentences(count: Int) {
  var text = ""
  for n in 0..count { text += "Scenario:\nGiven shop{n} has 3 figs\n" }
  plan = sentences.plan(Phrases<Int>.new(), [sentences.parse("unknown", text)])
  report = plan.run(() => 0, (edit _, _) => {})
  sentences.check_equal(report.suggestions.size, count)
  sentences.check_equal("{report}".lines().size, 4 * count + 6)
}

// Asks about every line of a feature, as a caller does to show results beside the text.
fn every_line(scenario_count: Int) {
  var phrases = Phrases<Int>.new()
  phrases.add(`I add {n:int}`, 0)
  text = "Scenario:\n{"Given I add 1\n".repeat(8)}".repeat(scenario_count)
  report = sentences.plan(phrases, [sentences.parse("lines", text)]).run(() => 0, (edit _, _) => {})

  var found = 0
  for line in 1..=text.lines().size { found += report.outcomes_at("lines", line).size }
  sentences.check_equal(found, 8 * scenario_count)
}

// Its steps never wait, so only README's way of asking lets the other task cancel it. The feature
// is also searched from end to end for mistyped lines and unfilled placeholders.
fn canceled_run(count: Int) {
  var phrases = Phrases<Int>.new()
  phrases.add(`I see {tag:word}`, 0)
  text = "Feature:\n{"As a grocer\n".repeat(count)}{"Scenario:\nGiven I see <b>\n".repeat(count)}"
    + "Scenario:\nGiven I see <a>\nExamples:\n| a |\n| 1 |"
  plan = sentences.plan(phrases, [sentences.parse("canceled", text)])
  report = tasks.cancel_when(
    () => plan.run_until(() => not tasks.yield_now(), () => 0, (edit _, _) => keep_busy(1ms)),
    () => { _ = tasks.sleep(10ms) },
  )

  sentences.check_equal(report.scenarios.size, count + 1)
  sentences.check_equal(report.scenarios[count].status, :stopped)
}

fn keep_busy(time: Duration) {
  start = Clock.monotonic()
  while Clock.monotonic() - start < time {}
}

fn long_sentence(piece: Str, count: Int) {
  expect_a_good_suggestion("Scenario:\nGiven {piece.repeat(count)}\nExamples:\n|a|\n|1|")
}

fn expect_a_good_suggestion(text: Str) {
  feature = sentences.parse("long", text)
  var phrases = Phrases<Int>.new()
  for template in sentences.plan(phrases, [feature]).suggestions { phrases.add(template, 0) }
  sentences.check_equal(sentences.plan(phrases, [feature]).problems.size, 0)
}

// The table and the block are in the background, so every scenario has them.
fn long_table(row_count: Int, scenario_count: Int) -> sentences.Feature {
  var text = "Background:\nGiven the prices are\n| item | price |\n"
  for row in 0..row_count { text += "| fig {row} | 0.25 |\n" }
  text += "And the mail reads\n```\n{"<b>Dear Ann</b>\n".repeat(row_count)}```\n"
  sentences.parse("table", text + "Scenario:\nGiven a shop\n".repeat(scenario_count))
}

fn shop_phrases() -> Phrases<Int> {
  var phrases = Phrases<Int>.new()
  phrases.add("a shop", 0)
  phrases.add(`the prices are {rows:table item:text | price:decimal}`, 1)
  phrases.add(`the mail reads {body:block}`, 2)
  phrases
}

fn shared_table(row_count: Int, scenario_count: Int) {
  plan = sentences.plan(shop_phrases(), [long_table(row_count, scenario_count)])
  report = plan.run(
    () => 0,
    (edit _, step) => {
      if step.tag == 1 { sentences.check_equal(step.rows("rows").size, row_count) }
      if step.tag == 2 {
        sentences.check_equal(step.text("body").size, 16 * row_count - 1)
      }
    },
  )

  report.verify()
  :bound(step) = plan.scenarios[0].steps[0].binding else panic("it has run")
  for nth, row in step.rows("rows") {
    sentences.check_equal("{row.line} {row.text("item")}", "{nth + 4} fig {nth}")
  }
}

fn wide_table(column_count: Int) {
  names = List.filled_by(column_count, at => "c{at}").join(" | ")
  expect_a_good_suggestion("Scenario:\nGiven a\n| {names} |\n|{" 1 |".repeat(column_count)}")
}

fn many_spellings(count: Int) {
  var phrases = Phrases<Int>.new()
  phrases.add("a {List.filled_by(count, at => "fig{at}").join("/")}", 0)
  text = "Scenario:\nGiven a fig0\nAnd a fig{count - 1}\nAnd a fig{count}"
  problems = sentences.plan(phrases, [sentences.parse("spellings", text)]).problems
  sentences.check_equal(problems.map(problem => problem.line), [4])
}

fn timed<E>(name: Str, work: fn() fails E) fails E {
  start = Clock.monotonic()
  work()
  Console.print("{name}: {Clock.monotonic() - start}")
}

fn main() {
  timed("100,000 rows and 1,000 templates", () => many_rows(1_000, 100_000))
  timed("the same, with spellings", () => many_rows(1_000, 100_000, verb: "put/add"))
  timed("a word of 100,000 spellings", () => many_spellings(100_000))
  timed("100,000 unknown sentences", () => many_unknown_sentences(100_000))
  timed("every line of 4,000 scenarios", () => every_line(4_000))
  timed("100,000 scenarios, canceled", () => canceled_run(100_000))
  timed("a table and a block of 50,000 lines", () => shared_table(50_000, 1))
  timed("the same in 100 scenarios", () => shared_table(50_000, 100))
  timed("a table of 100,000 columns", () => wide_table(100_000))
  for piece in [
    `7 `,
    `<a> `,
    `"<a>" `,
    `<a>`,
    `("`,
    `5" `,
    `x:"=`,
    `x"<a>"`,
    `"`,
    `<`,
    `{`,
    `a/b `,
    `a/`,
    "a\r",
  ] {
    timed("a sentence of 100,000 times {piece.trim()}", () => long_sentence(piece, 100_000))
  }
}
