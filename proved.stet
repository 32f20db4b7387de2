// This file is only here for its proofs, and the package's users can't import it.
import ./sentences { Plan, Report }
import ./src/choice
import ./src/templates { Slot, Template }

// A function that takes closures is proved only for the ones that it's given. So this runs a plan
// with a step function that may fail at any call, and may change the state in any way.
pub port AnySteps {
  new_state() -> Int
  execute(edit state: Int, tag: Int) fails AnyFailure
}

pub data AnyFailure { message: Text }

pub fn run_any_steps(plan: Plan<Int>) -> Report {
  plan.run(() => AnySteps.new_state(), (edit state, step) => AnySteps.execute(edit state, step.tag))
}

// This says what a tie is without the package's own measure: two templates that differ only in the
// names of their blanks. Neither is ever chosen for a sentence that fits the other.
pub proof fn twins_are_never_chosen(known: [Template], sentence: [Str], a: Size, b: Size) {
  require a < known.size, b < known.size, a != b
  require are_twins(known[a], known[b]), known[b].fits(sentence)

  claim choice.choose(known, sentence) != :chosen(a)
}

spec fn are_twins(a: Template, b: Template) -> Bool {
  a.slots.size == b.slots.size and every at, slot in a.slots { is_same_slot(slot, b.slots[at]) }
}

spec fn is_same_slot(a: Slot, b: Slot) -> Bool {
  if a is :blank(ours) and b is :blank(theirs) {
    ours.kind == theirs.kind and ours.prefix == theirs.prefix and ours.suffix == theirs.suffix
  } else {
    a == b
  }
}
