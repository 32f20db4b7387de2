// What README.md says about which template is more specific. It's only for claims, and shares
// nothing with the code that chooses, so that a slip there can't change both.
import ./attachments { Form }
import ./blanks { Kind }
import ./templates { Slot, Template }

// The template at `at` fits the sentence, and beats every other one that does.
pub spec fn is_best(known: [Template], sentence: [Str], below: Form, at: Int) -> Bool {
  0 <= at < known.size and known[at].fits(sentence, below) and every other in 0..known.size {
    if other != at and known[other].fits(sentence, below) { beats(known[at], known[other]) }
  }
}

pub spec fn are_the_unbeaten(
  known: [Template],
  sentence: [Str],
  below: Form,
  rivals: [Size],
) -> Bool {
  every at in rivals { is_unbeaten(known, sentence, below, at) } and every at in 0..known.size {
    if is_unbeaten(known, sentence, below, at) { rivals.has(at) }
  }
}

// The template at `at` fits the sentence, and no other one that does beats it.
pub spec fn is_unbeaten(known: [Template], sentence: [Str], below: Form, at: Int) -> Bool {
  0 <= at < known.size and known[at].fits(sentence, below) and every other in 0..known.size {
    if known[other].fits(sentence, below) { not beats(known[other], known[at]) }
  }
}

// More fixed words win. With as many, one wins if it's narrower in some word and wider in none.
pub spec fn beats(a: Template, b: Template) -> Bool {
  lead = a.slots.count(is_fixed) - b.slots.count(is_fixed)
  lead > 0 or (lead == 0 and has_narrower_word(a, b) and not has_narrower_word(b, a))
}

// A word with spellings counts as one fixed word, and is as narrow as any other.
spec fn is_fixed(slot: Slot) -> Bool { slot is :fixed(_) | :one_of(_) }

pub spec fn has_narrower_word(a: Template, b: Template) -> Bool {
  any at in 0..min(a.slots.size, b.slots.size) { is_narrower_word(a.slots[at], b.slots[at]) }
}

// A fixed word is narrowest, then the blank with more fixed text around it, and then the blank with
// the narrower type.
pub spec fn is_narrower_word(a: Slot, b: Slot) -> Bool {
  if a is :blank(ours) and b is :blank(theirs) {
    lead = ours.prefix.char_count()
      + ours.suffix.char_count()
      - theirs.prefix.char_count()
      - theirs.suffix.char_count()
    lead > 0 or (lead == 0 and is_narrower_kind(ours.kind, theirs.kind))
  } else {
    is_fixed(a) and b is :blank(_)
  }
}

spec fn is_narrower_kind(a: Kind, b: Kind) -> Bool {
  match a {
    :int => b is :decimal | :word | :quoted
    :decimal => b is :word | :quoted
    :word | :quoted => false
  }
}

// If a sentence fits some template and has no best one, at least two are unbeaten.
pub proof fn a_tie_has_two_rivals(known: [Template], sentence: [Str], below: Form, rivals: [Size]) {
  require any template in known { template.fits(sentence, below) }
  require every at in 0..known.size { not is_best(known, sentence, below, at) }
  require are_the_unbeaten(known, sentence, below, rivals)

  claim rivals.size >= 2

  // Climb to one, and then climb again from a template that it doesn't beat.
  start = known.find_where(template => template.fits(sentence, below)) else return
  first = climb(known, sentence, below, start, known.size)
  prove every other in 0..known.size {
    if other != first
        and known[other].fits(sentence, below)
        and not beats(known[first], known[other]) {
      rivals.size >= 2
    }
  } by {
    second = climb(known, sentence, below, other, known.size)
    prove first != second and rivals.has(first) and rivals.has(second)
  }
}

// Goes from the template at `from` to each of the first `count` that fits and beats the last one.
spec fn climb(known: [Template], sentence: [Str], below: Form, from: Int, count: Int) -> Int {
  require 0 <= from < known.size, known[from].fits(sentence, below), 0 <= count <= known.size
  decreases count

  claim 0 <= result < known.size and known[result].fits(sentence, below)
  claim result == from or beats(known[result], known[from])
  claim every other in 0..count {
    if known[other].fits(sentence, below) { not beats(known[other], known[result]) }
  }

  if count == 0 { return from }
  top = climb(known, sentence, below, from, count - 1)
  next = count - 1
  if not known[next].fits(sentence, below) or not beats(known[next], known[top]) { return top }
  proof beating_is_transitive(known[next], known[top], known[from])
  prove every other in 0..next {
    if known[other].fits(sentence, below) { not beats(known[other], known[next]) }
  } by {
    beating_is_transitive(known[other], known[next], known[top])
  }

  next
}

proof fn beating_is_transitive(a: Template, b: Template, c: Template) {
  require a.slots.size == b.slots.size, b.slots.size == c.slots.size

  claim if beats(a, b) and beats(b, c) { beats(a, c) }
}
