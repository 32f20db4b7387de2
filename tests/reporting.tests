import sentences { NotPassed, Phrases, Report, Step }
import tasks

type Tag = add | check

fn execute(edit total: Int, step: Step<Tag>) {
  match step.tag {
    :add => total += step.int("n")
    :check => sentences.check_equal(total, step.int("n"))
  }
}

fn report_of(texts: [Str]) -> Report {
  var phrases = Phrases<Tag>.new(), features = List<sentences.Feature>()
  phrases.add(`I add {n:int}`, :add)
  phrases.add(`I put in {n:int}`, :add)
  phrases.add(`I {verb:word} 0`, :add)
  phrases.add(`I have {n:int}`, :check)
  for at, text in texts { features.push(sentences.parse("f{at}", text)) }
  sentences.plan(phrases, features).run(() => 0, execute)
}

const sums = """
  Scenario: Adding <a>
    When I add <a>
    Then I have <sum>
    And I add 1
    Cleanup:
      Then I add -1
    Examples:
      | a | sum |
      | 1 | 1   |
      | 2 | 3   |
  """

const unclear = "Scenario:\nWhen I add 0\nAnd I take 2\nThen I have 1"

test "results are found by their source and line" {
  report = report_of([sums, unclear])
  expect report.outcomes_at("f0", 3) == [:passed, :failed("expected 3, but got 2")]
  expect report.outcomes_at("f0", 6) == [:passed, :passed]
  expect report.outcomes_at("f1", 3) == [:undefined]
  expect report.outcomes_at("f1", 9).is_empty()
  expect report.scenario_at("f0", 10)?.status == :failed
  expect report.scenario_at("f1", 1)?.status == :blocked
  expect report.scenario_at("f0", 1) is none
}

test "a report shows what went wrong, and what to do about it" {
  expect "{report_of([sums, unclear])}" == """
    passed  f0:9 Adding 1
    failed  f0:10 Adding 2
      passed    line 2: When I add 2
      failed    line 3: Then I have 3
                expected 3, but got 2
      skipped   line 4: And I add 1
      passed    line 6: Then I add -1 (cleanup)
    blocked f1:1
      ambiguous line 2: When I add 0
      undefined line 3: And I take 2
      skipped   line 4: Then I have 1

    Sentences that can't run:
      f1:2: ambiguous: I add 0 (fits `I add \{n:int}` and `I \{verb:word} 0`)
      f1:3: undefined: I take 2

    Suggested templates:
      I take \{number:int}

    Unused templates:
      I put in \{n:int}

    3 scenarios: 1 passed, 1 failed, 1 blocked
    """
}

test "verify accepts unused templates, and nothing else that's wrong" {
  expect report_of(["Scenario:\nWhen I add 1"]).verify() succeeds
  expect report_of([each(sums, unclear)]).verify() fails NotPassed { .. }
  expect report_of([]).verify() fails NotPassed { .. }
}

test "verify's failure begins with what went wrong" {
  var message = ""
  report_of([sums]).verify() catch failure { message = "{failure}" }
  expect message.starts_with("failed  f0:10 Adding 2\n") and not message.contains("Adding 1")
  expect message.ends_with("2 scenarios: 1 passed, 1 failed, 0 blocked")
}

// A caller may ask about every line, so copying the report for each would take minutes.
test "a lookup needs no memory for the sentences that it passes over" {
  long = "Given {"x".repeat(1 << 20)}\n"
  report = report_of(["Scenario:\n{long}Cleanup:\n{long}Scenario:\nWhen I add 1"])
  line = each(0..=7)
  found = tasks.isolated(
    limits: tasks.Limits { memory: 1 << 18 },
    () => (report.outcomes_at("f0", line).size, report.scenario_at("f0", line) is not none),
  )

  expect found == (Int(line is 2 | 4 | 6), line is 1 | 5)
}
