// Follows an example's value from its cell, through the quote marks around it, to the step.
import sentences { Phrases }

// Returns what the blank `v` gets from an outline's one sentence, or none if that isn't bound.
fn arrival(template: Str, sentence: Str, header: Str, row: Str) -> Text? {
  var phrases = Phrases<Int>.new()
  phrases.add(template, 0)
  feature = sentences.parse("f", "Scenario:\nGiven {sentence}\nExamples:\n{header}\n{row}")
  :bound(step) = sentences.plan(phrases, [feature]).scenarios[0].steps[0].binding else return none
  step.text("v")
}

test arrival {
  `I order "{v:word}" nails`, `I order "<a>" nails`, "|a|", `|5"|`           => `5"`
  `I see "Dear {v:word}"`, `I see "Dear <a>"`, "|a|", `|O"Neil|`             => `O"Neil`
  `I find from:{v:quoted}`, `I find from:"<a>"`, "|a|", `|a""b|`             => `a""b`
  `I find from:{v:quoted}`, `I find from:"<a>"`, "|a|", `|5"|`               => `5"`
  `I find {v:quoted}`, `I find <sign>"<a>"`, "|sign|a|", `||a""b|`           => `a""b`
  `I cut {n:int} {v:quoted}`, `I cut <w (")> "<a>"`, `|w (")|a|`, `|1|a""b|` => `a""b`
}

test "a title has its cell as it's written" {
  feature = sentences.parse("f", "Scenario: A \"<a>\"\nGiven b\nExamples:\n|a|\n|5\" nail|")
  expect feature.scenarios[0].title == `A "5" nail"`
}
