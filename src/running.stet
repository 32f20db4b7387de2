// Runs one scenario.
import ./plans { BoundScenario, BoundSentence }
import ./results { Outcome, ScenarioResult, SentenceResult, Status }
import ./steps { Step }

pub fn run_scenario<Tag: Owned, State, E: Shown>(
  scenario: BoundScenario<Tag>,
  new_state: fn() -> State,
  execute: fn(edit State, Step<Tag>) fails E,
) -> ScenarioResult {
  // Bad wording anywhere in a scenario keeps all of it from running.
  claim (result.status is :blocked) == not scenario.is_bound()
  claim if not scenario.is_bound() { make_state never called and perform never called }

  claim if scenario.is_bound() { make_state.calls.size == 1 }

  // Nothing but cleanup follows a failure, and every cleanup step runs, whatever has failed.
  claim before run_step { perform never failed and run_cleanup_step never called }
  claim if scenario.is_bound() { run_cleanup_step.calls.size == scenario.cleanup.size }
  claim perform.calls.size == run_step.calls.size + run_cleanup_step.calls.size

  // Each list is run in the order that it's written.
  claim before run_step<Tag, State>(bound) { is_at(scenario.steps, run_step.calls.size, bound) }
  claim before run_cleanup_step<Tag, State>(bound) {
    is_at(scenario.cleanup, run_cleanup_step.calls.size, bound)
  }

  // A scenario passes exactly when nothing fails, and then all of it has run.
  claim (result.status is :passed) == (scenario.is_bound() and perform never failed)
  claim if result.status is :passed { run_step.calls.size == scenario.steps.size }

  // Every sentence has a result, and a step that follows a failed one is reported as skipped.
  claim result.steps.size == scenario.steps.size and result.cleanup.size == scenario.cleanup.size
  claim skips_after_failure(result.steps)
  claim is_result_of(scenario, result)
  claim perform.calls.size == count_run(result)

  if not scenario.is_bound() { return not_started(scenario) }
  var state = make_state(new_state)

  var steps = List<SentenceResult>(), has_failed = false
  for done, bound in scenario.steps {
    invariant skips_after_failure(steps)
    invariant has_failed == not all_passed(steps)
    invariant has_failed == (done > 0 and steps[done - 1].outcome is not :passed)
    invariant lists(scenario.steps[..done], steps) and stops_at_failure(steps)
    invariant has_failed == (perform failed _)
    invariant has_failed or perform.calls.size == done
    invariant perform.calls.size <= done
    invariant every at, each in steps { (each.outcome is :skipped) == (at >= perform.calls.size) }

    outcome: Outcome = if has_failed { :skipped } else { run_step(bound, edit state, execute) }
    if outcome is not :passed { has_failed = true }
    steps.push(SentenceResult { sentence: bound.sentence, outcome })
  }

  spec ran = perform.calls.size
  var cleanup = List<SentenceResult>()
  for done, bound in scenario.cleanup {
    invariant lists(scenario.cleanup[..done], cleanup) and every each in cleanup { has_run(each) }
    invariant has_failed == not (all_passed(steps) and all_passed(cleanup))
    invariant perform.calls.size == ran + done

    outcome = run_cleanup_step(bound, edit state, execute)
    if outcome is not :passed { has_failed = true }
    cleanup.push(SentenceResult { sentence: bound.sentence, outcome })
  }

  result_of(scenario, if has_failed { :failed } else { :passed }, steps, cleanup)
}

// The result names its scenario, has each of its sentences, and has the status that they add up to.
pub spec fn is_result_of<Tag: Owned>(scenario: BoundScenario<Tag>, told: ScenarioResult) -> Bool {
  tells_of(scenario, told)
    and if scenario.is_bound() { is_finished(told) } else { is_blocked(told) }
}

// Only a scenario that could have run is stopped, and then each of its sentences is skipped.
pub spec fn is_stopped_result_of<Tag: Owned>(
  scenario: BoundScenario<Tag>,
  told: ScenarioResult,
) -> Bool {
  tells_of(scenario, told)
    and scenario.is_bound()
    and told.status is :stopped
    and every each in told.steps { each.outcome is :skipped }
    and every each in told.cleanup { each.outcome is :skipped }
}

spec fn tells_of<Tag: Owned>(scenario: BoundScenario<Tag>, told: ScenarioResult) -> Bool {
  told.source == scenario.source
    and told.title == scenario.title
    and told.line == scenario.line
    and lists(scenario.steps, told.steps)
    and lists(scenario.cleanup, told.cleanup)
}

// A sentence is reported as undefined, ambiguous or mismatched exactly when it is.
spec fn lists<Tag: Owned>(all: [BoundSentence<Tag>], told: [SentenceResult]) -> Bool {
  told.size == all.size and every at, each in told {
    each.sentence == all[at].sentence
      and (each.outcome is :undefined) == (all[at].binding is :undefined)
      and (each.outcome is :ambiguous) == (all[at].binding is :ambiguous(_))
      and (each.outcome is :mismatched) == (all[at].binding is :mismatched(_, _))
  }
}

spec fn is_finished(told: ScenarioResult) -> Bool {
  stops_at_failure(told.steps)
    and every each in told.cleanup { has_run(each) }
    and if all_passed(told.steps) and all_passed(told.cleanup) {
      told.status is :passed
    } else {
      told.status is :failed
    }
}

spec fn is_blocked(told: ScenarioResult) -> Bool {
  told.status is :blocked
    and every each in told.steps { not has_run(each) }
    and every each in told.cleanup { not has_run(each) }
}

// A step is skipped exactly when the one before it didn't pass.
spec fn stops_at_failure(steps: [SentenceResult]) -> Bool {
  every at, each in steps {
    (each.outcome is :skipped) == (at > 0 and steps[at - 1].outcome is not :passed)
  }
}

pub spec fn count_run(told: ScenarioResult) -> Int {
  told.steps.count(each => has_run(each)) + told.cleanup.count(each => has_run(each))
}

spec fn has_run(each: SentenceResult) -> Bool { each.outcome is :passed | :failed(_) }

spec fn all_passed(all: [SentenceResult]) -> Bool {
  every each in all { each.outcome is :passed }
}

spec fn skips_after_failure(steps: [SentenceResult]) -> Bool {
  every later, each in steps {
    every earlier in 0..later {
      if steps[earlier].outcome is :failed(_) { each.outcome is :skipped }
    }
  }
}

spec fn is_at<Tag: Owned>(all: [BoundSentence<Tag>], at: Int, bound: BoundSentence<Tag>) -> Bool {
  0 <= at < all.size and identical(all[at], bound)
}

fn run_step<Tag: Owned, State, E: Shown>(
  bound: BoundSentence<Tag>,
  edit state: State,
  execute: fn(edit State, Step<Tag>) fails E,
) -> Outcome {
  claim result is :passed | :failed(_)

  perform(bound, edit state, execute) catch failure { return :failed("{failure}") }
  :passed
}

// A cleanup can still wait and use files if the step failed because its task was canceled.
fn run_cleanup_step<Tag: Owned, State, E: Shown>(
  bound: BoundSentence<Tag>,
  edit state: State,
  execute: fn(edit State, Step<Tag>) fails E,
) -> Outcome {
  claim result is :passed | :failed(_)

  as_cleanup(() => perform(bound, edit state, execute)) catch failure {
    return :failed("{failure}")
  }

  :passed
}

// A claim can't name a closure's calls, so every call of the caller's three goes through these.
pub fn ask_to_stop(should_stop: fn() -> Bool) -> Bool { should_stop() }

fn make_state<State>(new_state: fn() -> State) -> State { new_state() }

fn perform<Tag: Owned, State, E>(
  bound: BoundSentence<Tag>,
  edit state: State,
  execute: fn(edit State, Step<Tag>) fails E,
) fails E {
  :bound(step) = bound.binding else panic("a scenario only starts if all of it is bound")
  execute(edit state, step)
}

pub fn not_started<Tag: Owned>(scenario: BoundScenario<Tag>) -> ScenarioResult {
  status: Status = if scenario.is_bound() { :stopped } else { :blocked }
  result_of(scenario, status, scenario.steps.map(why_not_run), scenario.cleanup.map(why_not_run))
}

fn why_not_run<Tag: Owned>(bound: BoundSentence<Tag>) -> SentenceResult {
  outcome: Outcome = match bound.binding {
    :bound(_) => :skipped
    :undefined => :undefined
    :ambiguous(_) => :ambiguous
    :mismatched(_, _) => :mismatched
  }

  SentenceResult { sentence: bound.sentence, outcome }
}

fn result_of<Tag: Owned>(
  scenario: BoundScenario<Tag>,
  take status: Status,
  take steps: List<SentenceResult>,
  take cleanup: List<SentenceResult>,
) -> ScenarioResult {
  ScenarioResult {
    source: scenario.source,
    title: scenario.title,
    line: scenario.line,
    status,
    steps,
    cleanup,
  }
}
