import sentences { Outcome, Phrases, Report, ScenarioResult, Status, Step }
import tasks
import ./helpers { plan_with }

type Tag = work | crash | wait
data Broken { number: Int }

fn work_phrases() -> Phrases<Tag> {
  var phrases = Phrases<Tag>.new()
  phrases.add(`work {n:int}`, :work)
  phrases.add(`crash {n:int}`, :crash)
  phrases.add(`wait {n:int}`, :wait)
  phrases.add(`tie {n:int}`, :work)
  phrases.add(`tie {m:int}`, :work)
  phrases
}

fn execute(edit seen: List<Int>, step: Step<Tag>) {
  number = step.int("n")
  seen.push(number)
  if step.tag is :crash { fail Broken { number } }
}

// Returns the report, and a copy of the state after each step that was executed.
fn traced_run(text: Str) -> (Report, List<List<Int>>) {
  var states = List<List<Int>>()
  report = plan_with(work_phrases(), text).run(
    () => List<Int>(),
    (edit seen, step) => {
      execute(edit seen, step) catch failure {
        states.push(seen)
        fail failure
      }

      states.push(seen)
    },
  )

  (report, states)
}

fn outcomes(result: ScenarioResult) -> List<Outcome> {
  (result.steps + result.cleanup).map(each => each.outcome)
}

test "a failure skips the rest, and every cleanup step runs on the state that it left" {
  (report, states) = traced_run("""
    Cleanup:
      Then work 5
    Scenario:
      Given work 1
      When crash 2
      Then work 3
      Cleanup:
        Then crash 4
    Scenario:
      Given work 6
    """)

  expect states == [[1], [1, 2], [1, 2, 4], [1, 2, 4, 5], [6], [6, 5]]
  expect outcomes(report.scenarios[0]) == [
    :passed,
    :failed("Broken \{ number: 2 }"),
    :skipped,
    :failed("Broken \{ number: 4 }"),
    :passed,
  ]

  expect report.scenarios.map(each => each.status) == [:failed, :passed]
  expect not report.has_passed()
}

test "a scenario with bad wording in its cleanup doesn't start" {
  (report, states) = traced_run("Scenario:\nGiven work 1\nCleanup:\nThen tie 2\nThen rest")
  expect states.is_empty() and report.scenarios[0].status == :blocked
  expect outcomes(report.scenarios[0]) == [:skipped, :ambiguous, :undefined]
  expect report.problems.size == 2 and not report.has_passed()
}

test "a run of nothing doesn't pass" {
  expect not sentences.plan(Phrases<Tag>.new(), []).run(() => List<Int>(), execute).has_passed()
}

port Sandbox {
  close()
}

unique type OpenSandbox {} cleanup Sandbox.close()

test "a state with a cleanup of its own is dropped before the next scenario" {
  var closed_before = List<Int>()
  _ = plan_with(work_phrases(), "Scenario:\nGiven crash 1\nScenario:\nGiven work 2").run(
    () => OpenSandbox {},
    (edit _, step) => {
      closed_before.push(Sandbox.close.calls.size)
      if step.tag is :crash { fail Broken { number: 1 } }
    },
  )

  expect closed_before == [0, 1] and Sandbox.close.calls.size == 2
}

test "a cleanup can wait after the run's deadline" {
  plan = plan_with(work_phrases(), "Scenario:\nGiven wait 60\nCleanup:\nThen wait 1")
  report = tasks.limit_waits(
    2s,
    () => plan.run(
      () => 0,
      (edit _, step) => {
        seconds = step.int("n")
        if tasks.sleep(1s * seconds) is not :woke { fail Broken { number: seconds } }
      },
    ),
  )

  expect outcomes(report.scenarios[0]) == [:failed("Broken \{ number: 60 }"), :passed]
}

test "a step reaches the step function with all of its blanks, however many it has" {
  count = each(0, 1, 3, 4, 5, 40)
  numbers = List.filled_by(count, at => at)
  var phrases = Phrases<Tag>.new()
  phrases.add("take {numbers.map(n => "\{n{n}:int}").join(" ")}", :work)
  sentence = "take {numbers.map(n => "{n}").join(" ")}"
  feature = sentences.parse("f", "Scenario:\nGiven {sentence}\nCleanup:\nThen {sentence}")

  var received = List<List<Int>>()
  report = sentences.plan(phrases, [feature])
    .run(() => 0, (edit _, step) => received.push(numbers.map(n => step.int("n{n}"))))

  expect report.has_passed() and received == [numbers, numbers]
}
