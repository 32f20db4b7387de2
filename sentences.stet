// Runs given-when-then scenarios, written as plain sentences, against typed steps.

pub module

import ./src/blanks
import ./src/phrases
import ./src/steps
import ./src/templates

// The programmer's side: templates, and the steps that they make of sentences.
pub type Phrases<Tag> = phrases.Phrases<Tag>
pub type Binding<Tag> = phrases.Binding<Tag>
pub type Step<Tag> = steps.Step<Tag>
pub type Argument = templates.Argument
pub type Value = blanks.Value
pub type TemplateError = templates.TemplateError
pub type TemplateProblem = templates.TemplateProblem
pub type BlankError = steps.BlankError
pub type BlankProblem = steps.BlankProblem
