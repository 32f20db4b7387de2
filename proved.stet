// This file is only here for its proofs, and the package's users can't import it.
import ./sentences {
  BoundScenario, BoundSentence, Plan, Report, ScenarioResult, SentenceResult, Step,
}
import ./src/attachments { Form }
import ./src/choice
import ./src/plans
import ./src/running
import ./src/specificity { beats, is_best }
import ./src/templates { Slot, Template }

// A function that takes closures is proved only for the ones that it's given, and can't make claims
// about their calls. So this port stands for the programmer's functions. A step may fail at any
// call, and may change the state in any way. The wish to stop may come and go.
pub port AnySteps {
  should_stop() -> Bool
  new_state() -> Int
  execute(edit state: Int, step: Step<Int>) fails AnyFailure
}

pub data AnyFailure { message: Text }

// What the programmer's functions see of a whole run, and how its report tells of that.
pub fn run_any_steps(plan: Plan<Int>) -> Report {
  claim AnySteps.execute.calls.size == running.perform.calls.size
  claim (AnySteps.execute never failed) == (running.perform never failed)
  claim AnySteps.new_state.calls.size == running.make_state.calls.size
  claim AnySteps.new_state.calls.size == plan.scenarios.count(each => each.is_bound())
  claim AnySteps.execute.calls.size == result.scenarios.sum(each => running.count_run(each))

  // A run passes exactly when all of it is bound and no call fails. Then each sentence had a call.
  claim result.has_passed()
    == (plan.scenarios.size > 0
      and plan.scenarios.all(each => each.is_bound())
      and AnySteps.execute never failed)
  claim if result.has_passed() {
    AnySteps.execute.calls.size == plan.scenarios.sum(each => each.steps.size + each.cleanup.size)
  }

  // No step is made up, and none is taken from a scenario that has bad wording.
  claim before AnySteps.execute(_, step) {
    any scenario in plan.scenarios { scenario.is_bound() and has_step(scenario, step) }
  }

  plan.run(() => AnySteps.new_state(), (edit state, step) => AnySteps.execute(edit state, step))
}

// The same, for a run that can be told to stop.
pub fn run_any_steps_until(plan: Plan<Int>) -> Report {
  spec started = result.scenarios.count(each => each.status is :passed | :failed)

  // So `run_until`'s claims about these calls are about the programmer's functions.
  claim was_told_to_stop() == plans.was_told_to_stop()
  claim (AnySteps.execute never failed) == (running.perform never failed)
  claim AnySteps.should_stop.calls.size == running.ask_to_stop.calls.size
  claim AnySteps.new_state.calls.size == running.make_state.calls.size
  claim AnySteps.execute.calls.size == running.perform.calls.size

  // It asks for each start, and at no other time but the one at which it's told to stop.
  claim AnySteps.should_stop.calls.size == started + Int(was_told_to_stop())
  claim was_told_to_stop() == any each in result.scenarios { each.status is :stopped }

  // Each scenario that got a state has had all of its cleanup.
  claim AnySteps.new_state.calls.size == started
  claim AnySteps.execute.calls.size == result.scenarios.sum(each => running.count_run(each))
  claim every at, each in result.scenarios {
    if each.status is :passed | :failed {
      each.cleanup.size == plan.scenarios[at].cleanup.size
        and every told in each.cleanup { told.outcome is :passed | :failed(_) }
    }
  }

  claim result.has_passed()
    == (plan.scenarios.size > 0
      and plan.scenarios.all(each => each.is_bound())
      and AnySteps.execute never failed
      and not was_told_to_stop())
  claim if result.has_passed() {
    AnySteps.execute.calls.size == plan.scenarios.sum(each => each.steps.size + each.cleanup.size)
  }

  plan.run_until(
    () => AnySteps.should_stop(),
    () => AnySteps.new_state(),
    (edit state, step) => AnySteps.execute(edit state, step),
  )
}

// What the programmer's functions see of one scenario, and how its result tells of that.
pub fn run_any_scenario(scenario: BoundScenario<Int>) -> ScenarioResult {
  // So `run_scenario`'s claims about `perform` are about the programmer's function.
  claim AnySteps.execute.calls.size == running.perform.calls.size

  claim if not scenario.is_bound() {
    AnySteps.new_state never called and AnySteps.execute never called
  }

  // It asks for one state, and its first step gets that one.
  claim if scenario.is_bound() { AnySteps.new_state.calls.size == 1 }
  claim before AnySteps.execute(state, _) {
    AnySteps.execute called or AnySteps.new_state returned state
  }

  // The first calls are its steps, in order, up to the first that fails. The rest are skipped.
  claim if scenario.is_bound() {
    ran = steps_run(scenario)
    0 <= ran <= scenario.steps.size
      and every at in 0..ran { is_call_of(at, scenario.steps[at], result.steps[at]) }
  }

  claim if scenario.is_bound() {
    every at, each in result.steps { (each.outcome is :skipped) == (at >= steps_run(scenario)) }
  }

  claim every at in 0..steps_run(scenario) - 1 { has_returned(at) }
  claim if scenario.is_bound() and steps_run(scenario) < scenario.steps.size {
    steps_run(scenario) > 0 and not has_returned(steps_run(scenario) - 1)
  }

  // The other calls are all of its cleanup, in order, whatever has failed.
  claim if scenario.is_bound() {
    every at, bound in scenario.cleanup {
      is_call_of(steps_run(scenario) + at, bound, result.cleanup[at])
    }
  }

  // It passes exactly when no call fails, and then there was one for each of its sentences.
  claim (result.status is :passed) == (scenario.is_bound() and AnySteps.execute never failed)
  claim if result.status is :passed { steps_run(scenario) == scenario.steps.size }

  running.run_scenario(
    scenario,
    () => AnySteps.new_state(),
    (edit state, step) => AnySteps.execute(edit state, step),
  )
}

spec fn was_told_to_stop() -> Bool { AnySteps.should_stop returned true }

spec fn has_step(scenario: BoundScenario<Int>, step: Step<Int>) -> Bool {
  any each in scenario.steps + scenario.cleanup {
    each.binding is :bound(own) and identical(own, step)
  }
}

spec fn steps_run(scenario: BoundScenario<Int>) -> Int {
  AnySteps.execute.calls.size - scenario.cleanup.size
}

spec fn has_returned(at: Int) -> Bool {
  AnySteps.execute.calls.get(at) is some(call) and call.result is not none
}

// The call at `at` was given this sentence's step, and the sentence's outcome is how it ended.
spec fn is_call_of(at: Int, bound: BoundSentence<Int>, reported: SentenceResult) -> Bool {
  AnySteps.execute.calls.get(at) is some(call)
    and bound.binding is :bound(step)
    and identical(call.args.step, step)
    and if has_returned(at) { reported.outcome is :passed } else { reported.outcome is :failed(_) }
}

// This says what a tie is without the package's own measure: two templates that differ only in the
// names of their blanks, or in how their fixed words are spelled. Neither is ever chosen for a
// sentence that fits the other.
pub proof fn twins_are_never_chosen(
  known: [Template],
  sentence: [Str],
  below: Form,
  a: Size,
  b: Size,
) {
  require a < known.size, b < known.size, a != b
  require are_twins(known[a], known[b]), known[b].fits(sentence, below)

  claim choice.choose(known, sentence, below) != :chosen(a)
}

spec fn are_twins(a: Template, b: Template) -> Bool {
  a.slots.size == b.slots.size and every at, slot in a.slots { is_same_slot(slot, b.slots[at]) }
}

spec fn is_same_slot(a: Slot, b: Slot) -> Bool {
  if a is :blank(ours) and b is :blank(theirs) {
    ours.kind == theirs.kind and ours.prefix == theirs.prefix and ours.suffix == theirs.suffix
  } else {
    a is not :blank(_) and b is not :blank(_)
  }
}

// Whichever of a word's spellings a sentence has, the template reads the same values from it.
pub proof fn spellings_read_alike(template: Template, said: [Str], respelled: [Str]) {
  require said.size == template.slots.size, respelled.size == template.slots.size
  require every at, slot in template.slots {
    said[at] == respelled[at]
      or (slot is :one_of(listed) and lists(listed, said[at]) and lists(listed, respelled[at]))
  }

  claim identical(template.read(said), template.read(respelled))

  templates.only_blanks_give_values(template, said, template, respelled)
}

// However the spellings are ordered or repeated, the same template is chosen, and reads the same
// values.
pub proof fn order_of_spellings_is_ignored(
  known: [Template],
  reordered: [Template],
  sentence: [Str],
  below: Form,
  at: Size,
) {
  require known.size == reordered.size, at < known.size
  require every nth, template in known { is_reordering(template, reordered[nth]) }
  require can_try_all(known, sentence, below), can_try_all(reordered, sentence, below)

  claim (choice.choose(known, sentence, below) == :chosen(at))
    == (choice.choose(reordered, sentence, below) == :chosen(at))
  claim identical(known[at].read(sentence), reordered[at].read(sentence))

  // A reordering can be undone, so the same argument serves in both directions.
  if is_best(known, sentence, below, at) { best_stays_best(known, reordered, sentence, below, at) }
  if is_best(reordered, sentence, below, at) {
    best_stays_best(reordered, known, sentence, below, at)
  }

  // The best template is the one that's chosen.
  best_is_chosen(known, sentence, below, at)

  // So it is in the other list.
  best_is_chosen(reordered, sentence, below, at)
  reordering_reads_alike(known[at], reordered[at], sentence)
}

proof fn best_is_chosen(known: [Template], sentence: [Str], below: Form, at: Size) {
  claim (choice.choose(known, sentence, below) == :chosen(at))
    == is_best(known, sentence, below, at)
}

proof fn best_stays_best(
  known: [Template],
  reordered: [Template],
  sentence: [Str],
  below: Form,
  at: Size,
) {
  require known.size == reordered.size, is_best(known, sentence, below, at)
  require every nth, template in known { is_reordering(template, reordered[nth]) }
  require can_try_all(known, sentence, below), can_try_all(reordered, sentence, below)

  claim is_best(reordered, sentence, below, at)

  prove every other in 0..known.size {
    if other != at and reordered[other].fits(sentence, below) {
      beats(reordered[at], reordered[other])
    }
  } by {
    reordering_reads_alike(known[other], reordered[other], sentence)
    reordering_ranks_alike(known[at], known[other], reordered[at], reordered[other])
  }
}

proof fn reordering_reads_alike(a: Template, b: Template, sentence: [Str]) {
  require is_reordering(a, b)

  claim identical(a.read(sentence), b.read(sentence))
  claim every below: Form { a.fits(sentence, below) == b.fits(sentence, below) }

  if sentence.size == a.slots.size { templates.only_blanks_give_values(a, sentence, b, sentence) }
}

proof fn reordering_ranks_alike(a: Template, b: Template, new_a: Template, new_b: Template) {
  require is_reordering(a, new_a), is_reordering(b, new_b)

  claim beats(a, b) == beats(new_a, new_b)
}

// Trying the templates doesn't panic, as it could if it ran out of memory.
spec fn can_try_all(known: [Template], sentence: [Str], below: Form) -> Bool {
  every template in known { template.fits(sentence, below) returns _ }
}

spec fn is_reordering(a: Template, b: Template) -> Bool {
  identical(a.ending, b.ending) and a.slots.size == b.slots.size and every at, slot in a.slots {
    if slot is :one_of(ours) and b.slots[at] is :one_of(theirs) {
      every spelling in ours { theirs.has(spelling) }
        and every spelling in theirs { ours.has(spelling) }
    } else {
      slot == b.slots[at]
    }
  }
}

spec fn lists(listed: [Text], word: Str) -> Bool {
  any spelling in listed { spelling == word }
}
