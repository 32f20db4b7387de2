import sentences { NotPassed, Phrases, Report, Step }
import tasks
import ./helpers { plan_with }

type Tag = open | wait | close
data CutShort {}

fn account_phrases() -> Phrases<Tag> {
  var phrases = Phrases<Tag>.new()
  phrases.add("an account", :open)
  phrases.add("I wait", :wait)
  phrases.add("the account is closed", :close)
  phrases
}

fn wait(time: Duration) {
  if tasks.sleep(time) is not :woke { fail CutShort {} }
}

fn execute(edit open_accounts: Int, step: Step<Tag>) {
  match step.tag {
    :open => open_accounts += 1
    :wait => wait(1s)
    :close => {
      wait(2s)
      open_accounts -= 1
    }
  }
}

const four_accounts = """
  Scenario Outline:
    Given an account
    When I wait
    Cleanup:
      Then the account is closed
    Examples:
      | try |
      | 1   |
      | 2   |
      | 3   |
      | 4   |
  """

test "a run that's out of time leaves no account open" {
  plan = plan_with(account_phrases(), four_accounts)
  var states = 0, open_accounts = 0
  report = tasks.limit_waits(
    100ms,
    () => plan.run_until(
      () => not tasks.yield_now(),
      () => { states += 1 },
      (edit _, step) => execute(edit open_accounts, step),
    ),
  )

  expect open_accounts == 0 and states == 1
  expect report.outcomes_at("f", 3) == [:failed("CutShort"), :skipped, :skipped, :skipped]
  expect report.outcomes_at("f", 5) == [:passed, :skipped, :skipped, :skipped]
  expect "{report}".ends_with("\n4 scenarios: 0 passed, 1 failed, 0 blocked, 3 stopped")
}

test "another task's cancel stops a run, and the scenario under way gets its cleanup" {
  plan = plan_with(account_phrases(), four_accounts)

  // Each scenario takes three seconds.
  (cancel_after, started) = each((500ms, 1), (2s, 1), (3500ms, 2), (8s, 3), (11s, 4))
  var states = 0, open_accounts = 0
  report = tasks.cancel_when(
    () => plan.run_until(
      () => not tasks.yield_now(),
      () => { states += 1 },
      (edit _, step) => execute(edit open_accounts, step),
    ),
    () => { _ = tasks.sleep(cancel_after) },
  )

  expect open_accounts == 0 and states == started
  expect report.scenarios.count(each => each.status is :stopped) == 4 - started
}

const opening = "Scenario:\nGiven an account\n"

// The caller says to stop just once, when it's asked for the second time.
fn stopped_before_second(text: Str) -> Report {
  var asked = 0
  plan_with(account_phrases(), text).run_until(
    () => {
      asked += 1
      asked == 2
    },
    () => 0,
    execute,
  )
}

test "one wish to stop holds for the rest, and a blocked scenario stays blocked" {
  report = stopped_before_second("{opening}{opening}Scenario:\nGiven a loan\n{opening}")
  expect report.scenarios.map(each => each.status) == [:passed, :stopped, :blocked, :stopped]
  expect "{report}".ends_with("\n4 scenarios: 1 passed, 0 failed, 1 blocked, 2 stopped")
}

test "a run with a stopped scenario doesn't pass, and its failure shows what didn't run" {
  report = stopped_before_second(opening.repeat(2))
  expect report.scenarios.map(each => each.status) == [:passed, :stopped]
  expect not report.has_passed()
  expect report.verify() fails NotPassed { report: text } and text == """
    stopped f:3
      skipped   line 4: Given an account

    Unused templates:
      I wait
      the account is closed

    2 scenarios: 1 passed, 0 failed, 0 blocked, 1 stopped
    """
}

port Desk {
  serve()
}

test "a wish to stop that comes during the last scenario changes nothing" {
  report = plan_with(account_phrases(), opening.repeat(2))
    .run_until(() => Desk.serve.calls.size >= 2, () => 0, (edit _, _) => Desk.serve())

  expect report.verify() succeeds
  expect "{report}".ends_with("\n2 scenarios: 2 passed, 0 failed, 0 blocked")
}
