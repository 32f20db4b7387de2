import sentences { Phrases, Plan, Step }
import tasks

type Tag = open | wait | close
data CutShort {}

fn plan_of(text: Str) -> Plan<Tag> {
  var phrases = Phrases<Tag>.new()
  phrases.add("an account", :open)
  phrases.add("I wait", :wait)
  phrases.add("the account is closed", :close)
  sentences.plan(phrases, [sentences.parse("f", text)])
}

fn wait(time: Duration) {
  if tasks.sleep(time) is not :woke { fail CutShort {} }
}

fn execute(edit open_accounts: Int, step: Step<Tag>) {
  match step.tag {
    :open => open_accounts += 1
    :wait => wait(1s)
    :close => {
      wait(2s)
      open_accounts -= 1
    }
  }
}

const four_accounts = """
  Scenario Outline:
    Given an account
    When I wait
    Cleanup:
      Then the account is closed
    Examples:
      | try |
      | 1   |
      | 2   |
      | 3   |
      | 4   |
  """

test "a run that's out of time leaves no account open" {
  plan = plan_of(four_accounts)
  var states = 0, open_accounts = 0
  report = tasks.limit_waits(
    100ms,
    () => plan.run(() => { states += 1 }, (edit _, step) => execute(edit open_accounts, step)),
  )

  expect open_accounts == 0 and states == 1
  expect report.outcomes_at("f", 3) == [:failed("CutShort \{}"), :skipped, :skipped, :skipped]
  expect report.outcomes_at("f", 5) == [:passed, :skipped, :skipped, :skipped]
  expect "{report}".ends_with("\n4 scenarios: 0 passed, 1 failed, 0 blocked, 3 stopped")
}
