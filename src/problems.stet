// Lists what keeps scenarios from running: undefined and ambiguous sentences, and tables' flaws.
import ./contents { Flaw }
import ./memo { Memo }
import ./plans { BoundScenario, BoundSentence }
import ./syntax { Sentence }

// A sentence that can't run. `rivals` has the templates that it fits equally well, and is empty if
// it fits none. A mismatched sentence has a problem for each `flaw` of its table instead, with that
// flaw's line and description.
pub data Problem { source: Text, line: Int, text: Text, rivals: List<Text>, flaw: Flaw? = none }

Problem is Shown {
  fn text(self) -> Text {
    if @flaw is not none { return "{@source}:{@line}: mismatched: {@text}" }
    if @rivals.is_empty() { return "{@source}:{@line}: undefined: {@text}" }
    listed = @rivals.map(rival => "`{rival}`").join(" and ")
    "{@source}:{@line}: ambiguous: {@text} (fits {listed})"
  }
}

// A sentence that several scenarios share is listed once.
pub fn find<Tag: Owned>(scenarios: [BoundScenario<Tag>]) -> List<Problem> {
  claim are_the_problems(scenarios, result)

  var problems = Set<Problem>(), listed = ListedFlaws.new()
  for done, scenario in scenarios {
    invariant are_listed(listed, problems)
    invariant every problem: Problem {
      problems.has(problem) == has_problem(scenarios[..done], problem)
    }

    add_problems(edit problems, edit listed, scenario.source, scenario.steps)
    add_problems(edit problems, edit listed, scenario.source, scenario.cleanup)
  }

  problems.keys()
}

// The flaws that have been listed, with their source. Scenarios that share a table share its flaws.
type ListedFlaws = Memo<(Text, Frozen<List<Flaw>>), ()>

spec fn are_listed(listed: ListedFlaws, problems: Set<Problem>) -> Bool {
  every _, entry in listed.latest {
    (source, flaws) = entry.key.input
    every problem: Problem {
      if problem.source == source and names_a_flaw(problem, flaws.value) { problems.has(problem) }
    }
  }
}

fn add_problems<Tag: Owned>(
  edit problems: Set<Problem>,
  edit listed: ListedFlaws,
  source: Str,
  all: [BoundSentence<Tag>],
) {
  proved require are_listed(listed, problems)

  claim are_listed(listed, problems)
  claim every problem: Problem {
    problems.has(problem) == ((old problems).has(problem) or tells_of_one(problem, source, all))
  }

  for bound in all {
    rivals: List<Text> = match bound.binding {
      :bound(_) => continue
      :mismatched(_, flaws) => {
        listed.once(bound.sentence.line, (source, flaws), () => {
          add_flaws(edit problems, source, flaws.value)
        })

        continue
      }
      :undefined => []
      :ambiguous(rivals) => rivals
    }

    problems.add(Problem { source, line: bound.sentence.line, text: bound.sentence.text, rivals })
  }
}

fn add_flaws(edit problems: Set<Problem>, source: Str, flaws: [Flaw]) {
  claim every problem: Problem {
    problems.has(problem)
      == ((old problems).has(problem)
        or (problem.source == source and names_a_flaw(problem, flaws)))
  }

  for flaw in flaws {
    problems.add(Problem { source, line: flaw.line, text: flaw.description(), rivals: [], flaw })
  }
}

// Each undefined or ambiguous sentence is listed, and each flaw of a table, and nothing else is.
pub spec fn are_the_problems<Tag: Owned>(
  scenarios: [BoundScenario<Tag>],
  listed: [Problem],
) -> Bool {
  every problem: Problem { listed.has(problem) == has_problem(scenarios, problem) }
}

spec fn has_problem<Tag: Owned>(scenarios: [BoundScenario<Tag>], problem: Problem) -> Bool {
  any scenario in scenarios {
    tells_of_one(problem, scenario.source, scenario.steps)
      or tells_of_one(problem, scenario.source, scenario.cleanup)
  }
}

spec fn tells_of_one<Tag: Owned>(problem: Problem, source: Str, all: [BoundSentence<Tag>]) -> Bool {
  problem.source == source and any each in all {
    match each.binding {
      :bound(_) => false
      :undefined => names_sentence(problem, each.sentence) and problem.rivals.size == 0
      :ambiguous(rivals) => names_sentence(problem, each.sentence) and problem.rivals == rivals
      :mismatched(_, flaws) => names_a_flaw(problem, flaws.value)
    }
  }
}

spec fn names_sentence(problem: Problem, sentence: Sentence) -> Bool {
  problem.line == sentence.line and problem.text == sentence.text and problem.flaw is none
}

spec fn names_a_flaw(problem: Problem, flaws: [Flaw]) -> Bool {
  problem.flaw is some(flaw)
    and flaws.has(flaw)
    and problem.line == flaw.line
    and problem.text == flaw.description()
    and problem.rivals.size == 0
}
