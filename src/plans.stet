// Makes a plan, in which every sentence of some features is bound, and runs its scenarios. Making
// one runs no step.
import ./attachments { Attachment }
import ./features { Feature, Scenario }
import ./memo { Memo }
import ./phrases { Binding, Phrases }
import ./problems { Problem }
import ./reports { Report }
import ./results { ScenarioResult }
import ./running
import ./steps { Step }
import ./suggestions
import ./syntax { Sentence }
import ./usage

pub type Plan<Tag: Owned> {
  pub readonly scenarios: List<BoundScenario<Tag>>,
  pub readonly problems: List<Problem>,
  pub readonly suggestions: List<Text>,
  pub readonly unused: List<Text>,
}

pub data BoundScenario<Tag: Owned> {
  source: Text,
  title: Text,
  line: Int,
  steps: List<BoundSentence<Tag>>,
  cleanup: List<BoundSentence<Tag>>,
}

pub fn BoundScenario.is_bound(self) -> Bool {
  claim result == every each in @steps + @cleanup {
    each.binding is not :undefined | :ambiguous(_) | :mismatched(_, _)
  }

  @steps.all(step => step.binding is :bound(_)) and @cleanup.all(step => step.binding is :bound(_))
}

pub data BoundSentence<Tag: Owned> { sentence: Sentence, binding: Binding<Tag> }

pub fn make<Tag: Owned + Copy>(known: Phrases<Tag>, all: [Feature]) -> Plan<Tag> {
  claim is_plan_of(known, all, result.scenarios)
  claim problems.are_the_problems(result.scenarios, result.problems)
  claim usage.are_the_unused(known, result.scenarios, result.unused)

  var scenarios = List<BoundScenario<Tag>>()
  for feature in all { scenarios.append(bind_feature(known, feature)) }

  Plan {
    problems: problems.find(scenarios),
    suggestions: suggestions.suggest(scenarios),
    unused: usage.find_unused(known, scenarios),
    scenarios,
  }
}

// Runs the scenarios in order, each on a state that `new_state` makes for it. A step fails if
// `execute` does. A scenario with a sentence that isn't bound isn't started.
//
// `new_state` can't fail, so setup that might belongs in a background step. If it shared `E`, test
// code could infer from it that `execute` can't fail either, and end the test at a failed step.
pub fn Plan.run<Tag: Owned, State, E: Shown>(
  self,
  new_state: fn() -> State,
  execute: fn(edit State, Step<Tag>) fails E,
) -> Report {
  claim not was_told_to_stop()
  claim running.make_state.calls.size == @scenarios.count(each => each.is_bound())

  // Each scenario gets one result, which is the one that its own run gave.
  claim result.scenarios.size == @scenarios.size
  claim every at, told in result.scenarios { running.is_result_of(@scenarios[at], told) }
  claim running.run_scenario.calls.size == @scenarios.size
  claim every at, call in running.run_scenario.calls { call.result == result.scenarios[at] }

  // The sentences that are reported as run are as many as were, and no failure goes unreported.
  claim running.perform.calls.size == result.scenarios.sum(told => running.count_run(told))
  claim (every told in result.scenarios { told.status is :passed })
    == (every each in @scenarios { each.is_bound() } and running.perform never failed)
  claim if every told in result.scenarios { told.status is :passed } {
    running.perform.calls.size == @scenarios.sum(each => each.steps.size + each.cleanup.size)
  }

  claim result.problems == @problems and result.suggestions == @suggestions
  claim result.unused == @unused

  @run_until(() => false, new_state, execute)
}

// Is like `run`, but asks `should_stop` before each scenario that it would start. Once that returns
// true it isn't asked again, and each scenario that's left is stopped, unless it's blocked.
pub fn Plan.run_until<Tag: Owned, State, E: Shown>(
  self,
  should_stop: fn() -> Bool,
  new_state: fn() -> State,
  execute: fn(edit State, Step<Tag>) fails E,
) -> Report {
  // Each scenario gets one result. Up to the stop, that's the one that its own run gave.
  claim result.scenarios.size == @scenarios.size
  claim every at, told in result.scenarios {
    running.is_result_of(@scenarios[at], told) or running.is_stopped_result_of(@scenarios[at], told)
  }

  claim running.run_scenario.calls.size <= @scenarios.size
  claim every at, call in running.run_scenario.calls { call.result == result.scenarios[at] }
  claim every at, told in result.scenarios {
    (told.status is :stopped)
      == (at >= running.run_scenario.calls.size and @scenarios[at].is_bound())
  }

  // Something is stopped exactly when the caller says so.
  claim was_told_to_stop() == (running.run_scenario.calls.size < @scenarios.size)
  claim was_told_to_stop() == any told in result.scenarios { told.status is :stopped }

  // After that, none of the caller's functions is called.
  claim before running.ask_to_stop { not was_told_to_stop() }
  claim before running.make_state { not was_told_to_stop() }
  claim before running.perform { not was_told_to_stop() }

  // The caller is asked once before each scenario that gets a state, and never during one.
  claim before running.make_state {
    running.ask_to_stop.calls.size == running.make_state.calls.size + 1
  }

  claim before running.perform {
    running.ask_to_stop.calls.size == running.make_state.calls.size
  }

  claim running.make_state.calls.size
    == result.scenarios.count(told => told.status is :passed | :failed)
  claim running.ask_to_stop.calls.size == running.make_state.calls.size + Int(was_told_to_stop())
  claim if not was_told_to_stop() {
    running.make_state.calls.size == @scenarios.count(each => each.is_bound())
  }

  claim running.perform.calls.size == result.scenarios.sum(told => running.count_run(told))
  claim (every told in result.scenarios { told.status is :passed })
    == (every each in @scenarios { each.is_bound() }
      and running.perform never failed
      and not was_told_to_stop())
  claim if every told in result.scenarios { told.status is :passed } {
    running.perform.calls.size == @scenarios.sum(each => each.steps.size + each.cleanup.size)
  }

  claim result.problems == @problems and result.suggestions == @suggestions
  claim result.unused == @unused

  var results = List<ScenarioResult>(), is_stopped = false
  for done, scenario in @scenarios {
    invariant is_stopped == was_told_to_stop()
    invariant running.ask_to_stop.calls.size == running.make_state.calls.size + Int(is_stopped)
    invariant running.make_state.calls.size <= @scenarios[..done].count(each => each.is_bound())
    invariant is_stopped
      or running.make_state.calls.size == @scenarios[..done].count(each => each.is_bound())
    invariant if every told in results { told.status is :passed } {
      running.perform.calls.size
        == @scenarios[..done].sum(each => each.steps.size + each.cleanup.size)
    }

    if not is_stopped and scenario.is_bound() { is_stopped = running.ask_to_stop(should_stop) }
    if is_stopped {
      results.push(running.not_started(scenario))
    } else {
      results.push(running.run_scenario(scenario, new_state, execute))
    }
  }

  Report { scenarios: results, problems: @problems, suggestions: @suggestions, unused: @unused }
}

pub spec fn was_told_to_stop() -> Bool { running.ask_to_stop returned true }

fn bind_feature<Tag: Owned + Copy>(
  known: Phrases<Tag>,
  feature: Feature,
) -> List<BoundScenario<Tag>> {
  claim result.size == feature.scenarios.size
  claim every nth, each in result {
    is_bound_from(known, feature.source, feature.scenarios[nth], each)
  }

  var bindings = Bindings<Tag>.new()
  feature.scenarios.map(each => bind_scenario(known, feature.source, each, edit bindings))
}

fn bind_scenario<Tag: Owned + Copy>(
  known: Phrases<Tag>,
  source: Str,
  scenario: Scenario,
  edit bindings: Bindings<Tag>,
) -> BoundScenario<Tag> {
  proved require is_fresh(known, bindings)

  claim is_bound_from(known, source, scenario, result)
  claim is_fresh(known, bindings)

  BoundScenario {
    source,
    title: scenario.title,
    line: scenario.line,
    steps: bind_all(known, scenario.steps, edit bindings),
    cleanup: bind_all(known, scenario.cleanup, edit bindings),
  }
}

// The plan has every scenario of every feature, in order, and no others.
pub spec fn is_plan_of<Tag: Owned + Copy>(
  known: Phrases<Tag>,
  all: [Feature],
  bound: [BoundScenario<Tag>],
) -> Bool {
  bound.size == count_scenarios(all) and every at, feature in all {
    every nth, scenario in feature.scenarios {
      bound.get(count_scenarios(all[..at]) + nth) is some(each)
        and is_bound_from(known, feature.source, scenario, each)
    }
  }
}

spec fn count_scenarios(all: [Feature]) -> Int { all.sum(feature => feature.scenarios.size) }

spec fn is_bound_from<Tag: Owned + Copy>(
  known: Phrases<Tag>,
  source: Str,
  scenario: Scenario,
  bound: BoundScenario<Tag>,
) -> Bool {
  bound.source == source
    and bound.title == scenario.title
    and bound.line == scenario.line
    and are_bound_from(known, scenario.steps, bound.steps)
    and are_bound_from(known, scenario.cleanup, bound.cleanup)
}

spec fn are_bound_from<Tag: Owned + Copy>(
  known: Phrases<Tag>,
  all: [Sentence],
  bound: [BoundSentence<Tag>],
) -> Bool {
  bound.size == all.size and every at, each in bound {
    each.sentence == all[at] and identical(each.binding, known.bind(all[at].text, all[at].below))
  }
}

// Bindings by a sentence's text and what's below it. Scenarios that share a table share its typed
// rows, which would otherwise take up memory again in each of them.
type Bindings<Tag: Owned> = Memo<(Text, Frozen<Attachment>), Binding<Tag>>

spec fn is_fresh<Tag: Owned + Copy>(known: Phrases<Tag>, bindings: Bindings<Tag>) -> Bool {
  every _, entry in bindings.latest {
    identical(entry.output, known.bind(entry.key.input.0, entry.key.input.1))
  }
}

fn bind_all<Tag: Owned + Copy>(
  known: Phrases<Tag>,
  all: [Sentence],
  edit bindings: Bindings<Tag>,
) -> List<BoundSentence<Tag>> {
  proved require is_fresh(known, bindings)

  claim are_bound_from(known, all, result) and is_fresh(known, bindings)

  all.map(sentence => bind_one(known, sentence, edit bindings))
}

fn bind_one<Tag: Owned + Copy>(
  known: Phrases<Tag>,
  sentence: Sentence,
  edit bindings: Bindings<Tag>,
) -> BoundSentence<Tag> {
  proved require is_fresh(known, bindings)

  claim result.sentence == sentence and is_fresh(known, bindings)
  claim identical(result.binding, known.bind(sentence.text, sentence.below))

  binding = if sentence.below is some(below) {
    bindings.once(sentence.line, (sentence.text, below), () => known.bind(sentence.text, below))
  } else {
    known.bind(sentence.text)
  }

  BoundSentence { sentence, binding }
}
