// What the tests of several files share.
import sentences { Feature, Phrases, Plan, Sentence, Status, Step, SyntaxProblem }

// Reads a feature whose source is "f". A block's three quote marks would end a literal, so a test
// may write them as '''.
pub fn feature_of(text: Str) -> Feature { sentences.parse("f", text.replace("'''", `"""`)) }

// Returns the line at which a feature is refused, and why, or none if it's accepted.
pub fn refusal(text: Str) -> (Int, SyntaxProblem)? {
  _ = feature_of(text) catch error { return (error.line, error.reason) }
  none
}

pub fn listed(all: [Sentence]) -> Text {
  all.map(sentence => "{sentence.line} {sentence.keyword} {sentence.text}").join("; ")
}

// Returns a scenario whose first sentence is on line 2. More lines may follow that sentence.
pub fn given(sentence: Str) -> Text { "Scenario:\nGiven {sentence}" }

// Each template's tag is its position.
pub fn phrases_of(templates: [Str]) -> Phrases<Int> {
  var phrases = Phrases<Int>.new()
  for at, template in templates { phrases.add(template, at) }
  phrases
}

pub fn plan_of(templates: [Str], text: Str) -> Plan<Int> { plan_with(phrases_of(templates), text) }

pub fn plan_with<Tag: Owned + Copy>(phrases: Phrases<Tag>, text: Str) -> Plan<Tag> {
  sentences.plan(phrases, [feature_of(text)])
}

pub fn problems_of(plan: Plan<Int>) -> List<Text> { plan.problems.map(problem => "{problem}") }

// Runs a plan with steps that never fail. Returns the scenarios' statuses, and the executed steps.
pub fn run(plan: Plan<Int>) -> (List<Status>, List<Step<Int>>) {
  var executed = List<Step<Int>>()
  report = plan.run(() => 0, (edit _, step) => executed.push(step))
  (report.scenarios.map(scenario => scenario.status), executed)
}

// Runs a feature, which has to pass, and returns each step that was executed.
pub fn passed_steps(templates: [Str], text: Str) -> List<Step<Int>> {
  var executed = List<Step<Int>>()
  report = plan_of(templates, text).run(() => 0, (edit _, step) => executed.push(step))
  sentences.expect_passed(report)
  executed
}
