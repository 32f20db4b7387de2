// Runs one scenario.
import ./plans { BoundScenario, BoundSentence }
import ./results { Outcome, ScenarioResult, SentenceResult, Status }
import ./steps { Step }

pub fn run_scenario<Tag: Owned, State, E: Shown>(
  scenario: BoundScenario<Tag>,
  new_state: fn() -> State,
  execute: fn(edit State, Step<Tag>) fails E,
) -> ScenarioResult {
  claim result.line == scenario.line

  // Bad wording anywhere in a scenario keeps all of it from running.
  claim (result.status is :blocked) == not scenario.is_bound()
  claim if not scenario.is_bound() { make_state never called and perform never called }

  claim if scenario.is_bound() { make_state.calls.size == 1 }

  // Nothing but cleanup follows a failure, and every cleanup step runs, whatever has failed.
  claim before run_step { perform never failed and run_cleanup_step never called }
  claim if scenario.is_bound() { run_cleanup_step.calls.size == scenario.cleanup.size }
  claim perform.calls.size == run_step.calls.size + run_cleanup_step.calls.size

  // Each list is run in the order that it's written.
  claim before run_step<Tag, State>(bound) { is_at(scenario.steps, run_step.calls.size, bound) }
  claim before run_cleanup_step<Tag, State>(bound) {
    is_at(scenario.cleanup, run_cleanup_step.calls.size, bound)
  }

  // A scenario passes exactly when nothing fails, and then all of it has run.
  claim (result.status is :passed) == (scenario.is_bound() and perform never failed)
  claim if result.status is :passed { run_step.calls.size == scenario.steps.size }

  // Every sentence has a result, and a step that follows a failed one is reported as skipped.
  claim result.steps.size == scenario.steps.size and result.cleanup.size == scenario.cleanup.size
  claim skips_after_failure(result.steps)

  if not scenario.is_bound() { return blocked(scenario) }
  var state = make_state(new_state)

  var steps = List<SentenceResult>(), has_failed = false
  for bound in scenario.steps {
    invariant skips_after_failure(steps)
    invariant has_failed or every each in steps { each.outcome is :passed }

    outcome: Outcome = if has_failed { :skipped } else { run_step(bound, edit state, execute) }
    if outcome is not :passed { has_failed = true }
    steps.push(SentenceResult { sentence: bound.sentence, outcome })
  }

  var cleanup = List<SentenceResult>()
  for bound in scenario.cleanup {
    outcome = run_cleanup_step(bound, edit state, execute)
    if outcome is not :passed { has_failed = true }
    cleanup.push(SentenceResult { sentence: bound.sentence, outcome })
  }

  result_of(scenario, if has_failed { :failed } else { :passed }, steps, cleanup)
}

spec fn skips_after_failure(steps: [SentenceResult]) -> Bool {
  every later, each in steps {
    every earlier in 0..later {
      if steps[earlier].outcome is :failed(_) { each.outcome is :skipped }
    }
  }
}

spec fn is_at<Tag: Owned>(all: [BoundSentence<Tag>], at: Int, bound: BoundSentence<Tag>) -> Bool {
  0 <= at < all.size and identical(all[at], bound)
}

fn run_step<Tag: Owned, State, E: Shown>(
  bound: BoundSentence<Tag>,
  edit state: State,
  execute: fn(edit State, Step<Tag>) fails E,
) -> Outcome {
  perform(bound, edit state, execute) catch failure { return :failed("{failure}") }
  :passed
}

// A cleanup can still wait and use files if the step failed because its task was canceled.
fn run_cleanup_step<Tag: Owned, State, E: Shown>(
  bound: BoundSentence<Tag>,
  edit state: State,
  execute: fn(edit State, Step<Tag>) fails E,
) -> Outcome {
  as_cleanup(() => perform(bound, edit state, execute)) catch failure {
    return :failed("{failure}")
  }

  :passed
}

// A claim can't name a closure's calls, so every call of the caller's two goes through these.
fn make_state<State>(new_state: fn() -> State) -> State { new_state() }

fn perform<Tag: Owned, State, E>(
  bound: BoundSentence<Tag>,
  edit state: State,
  execute: fn(edit State, Step<Tag>) fails E,
) fails E {
  :bound(step) = bound.binding else panic("a scenario only starts if all of it is bound")
  execute(edit state, step)
}

fn blocked<Tag: Owned>(scenario: BoundScenario<Tag>) -> ScenarioResult {
  result_of(scenario, :blocked, scenario.steps.map(why_not_run), scenario.cleanup.map(why_not_run))
}

fn why_not_run<Tag: Owned>(bound: BoundSentence<Tag>) -> SentenceResult {
  outcome: Outcome = match bound.binding {
    :bound(_) => :skipped
    :undefined => :undefined
    :ambiguous(_) => :ambiguous
  }

  SentenceResult { sentence: bound.sentence, outcome }
}

fn result_of<Tag: Owned>(
  scenario: BoundScenario<Tag>,
  take status: Status,
  take steps: List<SentenceResult>,
  take cleanup: List<SentenceResult>,
) -> ScenarioResult {
  ScenarioResult {
    source: scenario.source,
    title: scenario.title,
    line: scenario.line,
    status,
    steps,
    cleanup,
  }
}
