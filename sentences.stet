// Runs given-when-then scenarios, written as plain sentences, against typed steps.

pub module

import ./src/attachments
import ./src/blanks
import ./src/contents
import ./src/faults
import ./src/features
import ./src/grid
import ./src/phrases
import ./src/plans
import ./src/problems
import ./src/reports
import ./src/results
import ./src/steps
import ./src/syntax
import ./src/templates
import ./src/usage

// The programmer's side: templates, and the steps that they make of sentences.
pub type Phrases<Tag> = phrases.Phrases<Tag>
pub type Binding<Tag> = phrases.Binding<Tag>
pub type Step<Tag> = steps.Step<Tag>
pub type Argument = templates.Argument
pub type Value = blanks.Value
pub type Content = contents.Content
pub type Row = steps.Row
pub type TemplateError = templates.TemplateError
pub type TemplateProblem = templates.TemplateProblem
pub type BlankError = steps.BlankError
pub type BlankProblem = steps.BlankProblem
pub type CellError = steps.CellError
pub type Mismatch = steps.Mismatch

// The analyst's side: features, with their backgrounds and example tables expanded.
pub type Feature = features.Feature
pub type Scenario = features.Scenario
pub type Sentence = syntax.Sentence
pub type Fill = syntax.Fill
pub type Attachment = attachments.Attachment
pub type Table = attachments.Table
pub type WrittenRow = grid.WrittenRow
pub type Block = attachments.Block
pub type SyntaxError = faults.SyntaxError
pub type SyntaxProblem = faults.SyntaxProblem

// The two sides bound together, before anything runs.
pub type Plan<Tag> = plans.Plan<Tag>
pub type BoundScenario<Tag> = plans.BoundScenario<Tag>
pub type BoundSentence<Tag> = plans.BoundSentence<Tag>
pub type Problem = problems.Problem
pub type Flaw = contents.Flaw
pub type FlawReason = contents.FlawReason

// What a run found.
pub type Report = reports.Report
pub type NotPassed = reports.NotPassed
pub type ScenarioResult = results.ScenarioResult
pub type SentenceResult = results.SentenceResult
pub type Status = results.Status
pub type Outcome = results.Outcome

// Reads a feature, and expands it into scenarios. `source` names it in results, as a file name
// does.
pub fn parse(source: Str, text: Str) -> Feature fails SyntaxError {
  claim if succeeds { features.keeps_every_sentence(text, result.scenarios) }
  claim if succeeds { features.expands_every_row(text, result.scenarios) }
  claim if succeeds { features.keeps_what_is_below(text, result.scenarios) }

  features.parse(source, text)
}

// Binds every sentence without running any. Pass all of the features at once, since a template is
// unused only if none of them uses it.
pub fn plan<Tag: Owned + Copy>(known: Phrases<Tag>, all: [Feature]) -> Plan<Tag> {
  claim plans.is_plan_of(known, all, result.scenarios)
  claim problems.are_the_problems(result.scenarios, result.problems)
  claim usage.are_the_unused(known, result.scenarios, result.unused)

  plans.make(known, all)
}

// Fails a step unless two values are equal. An `expect` would end the whole test instead, and the
// scenario's cleanup wouldn't run.
pub fn check_equal<T: Equal + Shown>(actual: T, expected: T) fails Mismatch {
  claim fails == (actual != expected)

  if actual != expected { fail Mismatch { expected: "{expected}", actual: "{actual}" } }
}
