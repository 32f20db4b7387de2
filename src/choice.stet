// Chooses among the templates that fit a sentence.
import ./attachments { Form }
import ./specificity { are_the_unbeaten, beats, has_narrower_word, is_best, is_narrower_word }
import ./templates { Slot, Template }

// The numbers are positions in the list of templates.
pub type Choice = undefined | chosen(Size) | ambiguous(List<Size>)

// Chooses the template that fits and is more specific than every other one that does. If there's
// no such template, it returns the rivals that nothing beats.
pub fn choose(known: [Template], sentence: [Str], below: Form) -> Choice {
  claim (result is :undefined) == every template in known { not template.fits(sentence, below) }
  claim (result is :chosen(_)) == any at in 0..known.size { is_best(known, sentence, below, at) }
  claim if result is :chosen(at) { is_best(known, sentence, below, at) }

  // Whatever counts as specific, no guess is made between two templates that are alike in it.
  claim if result is :chosen(at) {
    every other in 0..known.size {
      if other != at and known[other].fits(sentence, below) { not is_tie(known[at], known[other]) }
    }
  }

  // A tie names at least two templates, which are those that nothing beats.
  claim if result is :ambiguous(rivals) { rivals.size >= 2 }
  claim if result is :ambiguous(rivals) { are_the_unbeaten(known, sentence, below, rivals) }

  fitting = find_fitting(known, sentence, below)
  if fitting.is_empty() { return :undefined }
  for at in fitting {
    if fitting.all(other => other == at or is_more_specific(known[at], known[other])) {
      return :chosen(at)
    }
  }

  rivals = find_unbeaten(known, fitting)
  prove are_the_unbeaten(known, sentence, below, rivals)
  proof specificity.a_tie_has_two_rivals(known, sentence, below, rivals)
  :ambiguous(rivals)
}

fn find_unbeaten(known: [Template], fitting: [Size]) -> List<Size> {
  proved require every at in fitting { at < known.size }

  claim every at in result {
    fitting.has(at) and every other in fitting { not beats(known[other], known[at]) }
  }

  claim every at in fitting {
    result.has(at) or any other in fitting { beats(known[other], known[at]) }
  }

  fitting.filter(at => not fitting.any(other => is_more_specific(known[other], known[at])))
}

fn find_fitting(known: [Template], sentence: [Str], below: Form) -> List<Size> {
  claim every at in result { at < known.size and known[at].fits(sentence, below) }
  claim every at in 0..known.size {
    if known[at].fits(sentence, below) { result.has(at) }
  }

  var fitting = List<Size>()
  for at, template in known {
    if template.fits(sentence, below) { fitting.push(at) }
  }

  fitting
}

spec fn is_tie(a: Template, b: Template) -> Bool { beats(a, b) == beats(b, a) }

// More fixed words win. With as many, `a` has to be narrower in some word and wider in none, since
// trading one word against another would be a guess.
pub fn is_more_specific(a: Template, b: Template) -> Bool {
  claim result == beats(a, b)

  if fixed_words(a) != fixed_words(b) { return fixed_words(a) > fixed_words(b) }
  is_narrower_somewhere(a, b) and not is_narrower_somewhere(b, a)
}

fn fixed_words(template: Template) -> Int { template.slots.count(slot => slot is not :blank(_)) }

fn is_narrower_somewhere(a: Template, b: Template) -> Bool {
  claim result == has_narrower_word(a, b)

  for at, slot in a.slots {
    if b.slots.get(at) is some(other) and is_narrower(slot, other) { return true }
  }

  false
}

// A fixed word is narrowest. Between blanks, the fixed text around them counts before their types.
fn is_narrower(a: Slot, b: Slot) -> Bool {
  claim result == is_narrower_word(a, b)

  :blank(theirs) = b else return false
  :blank(ours) = a else return true
  (ours.fixed_chars(), ours.kind.narrowness) > (theirs.fixed_chars(), theirs.kind.narrowness)
}
