// Compares whole runs with a model that's written from the spec, and calls none of the package.
import sentences { Outcome, Phrases, Status, Step }

// What a sentence does. `from_row` works or crashes as its example row says. The last three work,
// and have something below them, but `bad_table` has a cell that doesn't suit its template.
type Act = work | crash | from_row | unknown | tie | table | block | bad_table
type Acts = List<Act> where it.size <= 3
data Written { first: Act, more: Acts, cleanup: Acts, rows: Rows }
type Rows = List<Bool> where it.size <= 3
type WrittenList = List<Written> where 1 <= it.size <= 4
data WrittenFeature { background: Acts, cleanup: Acts, scenarios: WrittenList }
type WrittenFeatures = List<WrittenFeature> where 1 <= it.size <= 3

data Line { number: Int, act: Act }
data Expected { source: Text, line: Int, steps: List<Line>, cleanup: List<Line> }
data Crash {}

// Writes a section, in which each sentence ends with the number of its own line.
fn write(edit lines: List<Text>, heading: Str, acts: [Act], column: Str) -> List<Line> {
  if acts.is_empty() { return [] }
  lines.push(heading)
  var written = List<Line>()
  for act in acts {
    verb = match act {
      :from_row => "<{column}>"
      :work | :crash | :unknown | :tie => act.name
      :table | :block | :bad_table => "work"
    }

    lines.push("Given {verb} {lines.size + 1}")
    written.push(Line { number: lines.size, act })
    if act is :table | :bad_table { lines.append(["| above |", "| {lines.size} |"]) }
    if act is :bad_table { lines.push("| 0.5 |") }
    if act is :block { lines.append(["```", "Given {lines.size}", "```"]) }
  }

  written
}

// A placeholder is only filled in a scenario's own sentences, and only if it has examples.
fn filled(lines: [Line], row_works: Bool) -> List<Line> {
  lines.map(line => {
    if line.act is :from_row {
      Line { ..line, act: if row_works { :work } else { :crash } }
    } else {
      line
    }
  })
}

fn is_blocked(scenario: Expected) -> Bool {
  (scenario.steps + scenario.cleanup).any(
    line => line.act is :unknown | :from_row | :tie | :bad_table
  )
}

// Returns the outcomes of a scenario's sentences, and the lines that it executes.
fn model_run(scenario: Expected, is_stopped: Bool) -> (List<Outcome>, List<Int>) {
  all = scenario.steps + scenario.cleanup
  first_crash = scenario.steps.find_where(line => line.act is :crash) else all.size
  var outcomes = List<Outcome>(), executed = List<Int>()
  for at, line in all {
    outcome: Outcome = match line.act {
      :unknown | :from_row => :undefined
      :tie => :ambiguous
      :bad_table => :mismatched
      _ if is_blocked(scenario) or is_stopped or first_crash < at < scenario.steps.size => :skipped
      :crash => :failed("crash")
      else => :passed
    }

    outcomes.push(outcome)
    if outcome is :passed | :failed(_) { executed.push(line.number) }
  }

  (outcomes, executed)
}

Crash is Shown {
  fn text(self) -> Text { "crash" }
}

// Most generated scenarios have bad wording somewhere, so each is also tried without it.
fn tidied(acts: [Act], is_tidy: Bool) -> List<Act> {
  acts.map(act => if is_tidy and act is :unknown | :tie | :bad_table { Act.work } else { act })
}

// Returns a feature's text, and the scenarios that it stands for.
fn write_feature(source: Str, feature: WrittenFeature, is_tidy: Bool) -> (Text, List<Expected>) {
  var lines = List<Text>(), expected = List<Expected>()

  // A placeholder that's never filled can't name a column, as examples/placeholders.tests shows.
  unfilled = if feature.scenarios.all(one => one.rows.is_empty()) { "verb" } else { "other" }
  before = write(edit lines, "Background:", tidied(feature.background, is_tidy), unfilled)
  after = write(edit lines, "Cleanup:", tidied(feature.cleanup, is_tidy), unfilled)
  for one in feature.scenarios {
    heading_line = lines.size + 1
    column = if one.rows.is_empty() { unfilled } else { "verb" }
    steps = write(edit lines, "Scenario:", tidied([one.first].list() + one.more, is_tidy), column)
    own_cleanup = write(edit lines, "Cleanup:", tidied(one.cleanup, is_tidy), column)
    if one.rows.is_empty() {
      expected.push(Expected {
        source,
        line: heading_line,
        steps: before + steps,
        cleanup: own_cleanup + after,
      })

      continue
    }

    lines.append(["Examples:", "| verb |"])
    for works in one.rows {
      lines.push(if works { "| work |" } else { "| crash |" })
      expected.push(Expected {
        source,
        line: lines.size,
        steps: before + filled(steps, works),
        cleanup: filled(own_cleanup, works) + after,
      })
    }
  }

  (lines.join("\n"), expected)
}

fn model_status(outcomes: [Outcome]) -> Status {
  if outcomes.any(outcome => outcome is :undefined | :ambiguous | :mismatched) { return :blocked }
  if outcomes.all(outcome => outcome is :skipped) { return :stopped }
  if outcomes.all(outcome => outcome is :passed) { :passed } else { :failed }
}

// Each step is noted with the number of steps that its state had seen before it.
fn execute(edit trace: List<(Int, Int)>, edit seen: Int, step: Step<Bool>) {
  trace.push((seen, step.int("line")))
  seen += 1
  line = step.int("line")
  if step.template.contains(":block") { sentences.check_equal(step.text("b"), "Given {line}") }
  if step.template.contains(":table") {
    sentences.check_equal(step.rows("t").map(row => (row.line, row.int("above"))), [
      (line + 2, line),
    ])
  }

  if not step.tag { fail Crash {} }
}

// With `stop_after`, the caller says to stop just once, when that many scenarios have started.
fn expect_the_model(written: [WrittenFeature], is_tidy: Bool, stop_after: Int? = none) {
  var features = List<sentences.Feature>(), expected = List<Expected>()
  for at, feature in written {
    (text, scenarios) = write_feature("f{at}", feature, is_tidy)
    features.push(sentences.parse("f{at}", text))
    expected.append(scenarios)
  }

  var phrases = Phrases<Bool>.new()
  phrases.add(`work {line:int}`, true)
  phrases.add(`work {line:word}`, false)
  phrases.add(`work {line:int} {t:table above:int}`, true)
  phrases.add(`work {line:word} {t:table above:text}`, true)
  phrases.add(`work {line:int} {b:block}`, true)
  phrases.add(`crash {line:int}`, false)
  phrases.add(`tie {line:int}`, true)
  phrases.add(`tie {other:int}`, true)

  var trace = List<(Int, Int)>(), asked = 0
  plan = sentences.plan(phrases, features)
  report = if stop_after is some(count) {
    plan.run_until(
      () => {
        asked += 1
        asked == count + 1
      },
      () => 0,
      (edit seen, step) => execute(edit trace, edit seen, step),
    )
  } else {
    plan.run(() => 0, (edit seen, step) => execute(edit trace, edit seen, step))
  }

  expect report.scenarios.map(result => result.line) == expected.map(scenario => scenario.line)
  var expected_trace = List<(Int, Int)>(), all_passed = true, started = 0
  for at, scenario in expected {
    (outcomes, executed) = model_run(scenario, is_stopped: stop_after == started)
    if not executed.is_empty() { started += 1 }
    result = report.scenarios[at]
    expect (result.steps + result.cleanup).map(each => each.outcome) == outcomes
    expect result.source == scenario.source and result.status == model_status(outcomes)
    expect result.steps.map(each => each.sentence.line) == scenario.steps.map(line => line.number)
    expect result.cleanup.map(each => each.sentence.line)
      == scenario.cleanup.map(line => line.number)
    for seen, line in executed { expected_trace.push((seen, line)) }
    if outcomes.any(outcome => outcome is not :passed) { all_passed = false }
  }

  expect trace == expected_trace and report.has_passed() == all_passed
}

test "a run agrees with the model" (written: WrittenFeatures) {
  expect_the_model(written, is_tidy: each(false, true))
}

type Starts = Int where 0 <= it <= 5

test "a run that's told to stop agrees with the model" (written: WrittenFeatures, starts: Starts) {
  expect_the_model(written, is_tidy: each(false, true), stop_after: starts)
}

// Generated runs are short, so this one has 40 features, whose scenarios end in every way.
test "a long run agrees with the model" {
  scenarios: WrittenList = [
    Written { first: :from_row, more: [:work], cleanup: [:work], rows: [true, false, true] },
    Written { first: :work, more: [], cleanup: [:from_row, :work], rows: [false, true] },
    Written { first: :work, more: [:unknown], cleanup: [], rows: [] },
    Written { first: :work, more: [], cleanup: [:tie], rows: [] },
  ]

  feature = WrittenFeature { background: [:work, :table], cleanup: [:work, :block], scenarios }
  expect_the_model(List.filled(40, feature), is_tidy: false, stop_after: each<Int?>(none, 101))
}
