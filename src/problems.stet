// Lists what keeps scenarios from running: undefined and ambiguous sentences, and tables' flaws.
import ./contents { Flaw }
import ./plans { BoundScenario, BoundSentence }
import ./syntax { Sentence }

// A sentence that can't run. `rivals` has the templates that it fits equally well, and is empty if
// it fits none. A mismatched sentence has a problem for each `flaw` of its table instead, with that
// flaw's line and description.
pub data Problem { source: Text, line: Int, text: Text, rivals: List<Text>, flaw: Flaw? = none }

Problem is Shown {
  fn text(self) -> Text {
    if @flaw is not none { return "{@source}:{@line}: mismatched: {@text}" }
    if @rivals.is_empty() { return "{@source}:{@line}: undefined: {@text}" }
    listed = @rivals.map(rival => "`{rival}`").join(" and ")
    "{@source}:{@line}: ambiguous: {@text} (fits {listed})"
  }
}

// A sentence that several scenarios share is listed once.
pub fn find<Tag: Owned>(scenarios: [BoundScenario<Tag>]) -> List<Problem> {
  claim are_the_problems(scenarios, result)

  var problems = Set<Problem>(), latest = LatestFlaws()
  for done, scenario in scenarios {
    invariant are_listed(latest, problems)
    invariant every problem: Problem {
      problems.has(problem) == has_problem(scenarios[..done], problem)
    }

    add_problems(edit problems, edit latest, scenario.source, scenario.steps)
    add_problems(edit problems, edit latest, scenario.source, scenario.cleanup)
  }

  problems.keys()
}

// The latest flaws of the table below the sentence on each line. Scenarios that share a table share
// its flaws. They're kept in a record, since `==` would go through all of a bare Frozen.
type LatestFlaws = Map<Int, TableFlaws>
data TableFlaws { source: Text, flaws: Frozen<List<Flaw>> }

spec fn are_listed(latest: LatestFlaws, problems: Set<Problem>) -> Bool {
  every _, each in latest {
    every problem: Problem {
      if problem.source == each.source and names_a_flaw(problem, each.flaws.value) {
        problems.has(problem)
      }
    }
  }
}

fn add_problems<Tag: Owned>(
  edit problems: Set<Problem>,
  edit latest: LatestFlaws,
  source: Str,
  all: [BoundSentence<Tag>],
) {
  proved require are_listed(latest, problems)

  claim are_listed(latest, problems)
  claim every problem: Problem {
    problems.has(problem) == ((old problems).has(problem) or tells_of_one(problem, source, all))
  }

  for bound in all {
    rivals: List<Text> = match bound.binding {
      :bound(_) => continue
      :mismatched(_, flaws) => {
        found = TableFlaws { source, flaws }
        is_listed = latest.get(bound.sentence.line) is some(earlier) and earlier == found
        if not is_listed { add_flaws(edit problems, source, flaws.value) }

        // Equal flaws are replaced too, or another feature's copy would be gone through each time.
        latest[bound.sentence.line] = found
        continue
      }
      :undefined => []
      :ambiguous(rivals) => rivals
    }

    problems.add(Problem { source, line: bound.sentence.line, text: bound.sentence.text, rivals })
  }
}

fn add_flaws(edit problems: Set<Problem>, source: Str, flaws: [Flaw]) {
  claim every problem: Problem {
    problems.has(problem)
      == ((old problems).has(problem)
        or (problem.source == source and names_a_flaw(problem, flaws)))
  }

  for flaw in flaws {
    problems.add(Problem { source, line: flaw.line, text: flaw.description(), rivals: [], flaw })
  }
}

// Each undefined or ambiguous sentence is listed, and each flaw of a table, and nothing else is.
pub spec fn are_the_problems<Tag: Owned>(
  scenarios: [BoundScenario<Tag>],
  listed: [Problem],
) -> Bool {
  every problem: Problem { listed.has(problem) == has_problem(scenarios, problem) }
}

spec fn has_problem<Tag: Owned>(scenarios: [BoundScenario<Tag>], problem: Problem) -> Bool {
  any scenario in scenarios {
    tells_of_one(problem, scenario.source, scenario.steps)
      or tells_of_one(problem, scenario.source, scenario.cleanup)
  }
}

spec fn tells_of_one<Tag: Owned>(problem: Problem, source: Str, all: [BoundSentence<Tag>]) -> Bool {
  problem.source == source and any each in all {
    match each.binding {
      :bound(_) => false
      :undefined => names_sentence(problem, each.sentence) and problem.rivals.size == 0
      :ambiguous(rivals) => names_sentence(problem, each.sentence) and problem.rivals == rivals
      :mismatched(_, flaws) => names_a_flaw(problem, flaws.value)
    }
  }
}

spec fn names_sentence(problem: Problem, sentence: Sentence) -> Bool {
  problem.line == sentence.line and problem.text == sentence.text and problem.flaw is none
}

spec fn names_a_flaw(problem: Problem, flaws: [Flaw]) -> Bool {
  problem.flaw is some(flaw)
    and flaws.has(flaw)
    and problem.line == flaw.line
    and problem.text == flaw.description()
    and problem.rivals.size == 0
}
