// The results of a whole run.
import ./problems { Problem }
import ./results { Outcome, ScenarioResult, SentenceResult, Status }

pub data Report {
  scenarios: List<ScenarioResult>,
  problems: List<Problem>,
  suggestions: List<Text>,
  unused: List<Text>,
}

// A run of no scenarios doesn't pass, since it likely means that the features weren't found.
pub fn Report.has_passed(self) -> Bool {
  not @scenarios.is_empty() and @scenarios.all(scenario => scenario.status is :passed)
}

pub data NotPassed { report: Text }

NotPassed is Shown {
  fn text(self) -> Text { @report }
}

// Fails unless the run has passed. Its text leaves out the scenarios that passed, which could bury
// the one that didn't.
pub fn Report.verify(self) fails NotPassed {
  claim succeeds == (@scenarios.size > 0 and every each in @scenarios { each.status is :passed })

  if @has_passed() { return }
  fail NotPassed { report: @text_listing(@scenarios.filter(each => each.status is not :passed)) }
}

// Finds a scenario by the line of its example row, or of its heading if it has no examples.
pub fn Report.scenario_at(self, source: Str, line: Int) -> read ScenarioResult? {
  @scenarios.first_where(scenario => scenario.source == source and scenario.line == line)
}

// Returns what happened to the sentence on a line, once for each scenario that it's part of.
pub fn Report.outcomes_at(self, source: Str, line: Int) -> List<Outcome> {
  claim result == @scenarios
    .filter(scenario => scenario.source == source)
    .flat_map(
      scenario => (scenario.steps + scenario.cleanup)
        .filter(each => each.sentence.line == line)
        .map(each => each.outcome)
    )

  var outcomes = List<Outcome>()
  for scenario in @scenarios {
    if scenario.source != source { continue }
    add_outcomes(edit outcomes, scenario.steps, line)
    add_outcomes(edit outcomes, scenario.cleanup, line)
  }

  outcomes
}

fn add_outcomes(edit outcomes: List<Outcome>, all: [SentenceResult], line: Int) {
  claim outcomes
    == old outcomes + all.filter(each => each.sentence.line == line).map(each => each.outcome)

  for each in all {
    if each.sentence.line == line { outcomes.push(each.outcome) }
  }
}

Report is Shown {
  fn text(self) -> Text { @text_listing(@scenarios) }
}

fn Report.text_listing(self, listed: [ScenarioResult]) -> Text {
  counts = Status.all.filter_map(status => {
    count = @scenarios.count(each => each.status == status)
    if status is :stopped and count == 0 { none } else { "{count} {status.name}" }
  })

  paragraphs: List<Text> = [
    listed.flat_map(scenario_lines).join("\n"),
    titled_list("Sentences that can't run:", @problems.map(problem => "{problem}")),
    titled_list("Suggested templates:", @suggestions),
    titled_list("Unused templates:", @unused),
    "{@scenarios.size.with_noun("scenario", "scenarios")}: {counts.join(", ")}",
  ]

  paragraphs.filter(paragraph => not paragraph.is_empty()).join("\n\n")
}

// A scenario that passed takes one line, and any other shows all of its sentences.
fn scenario_lines(scenario: ScenarioResult) -> List<Text> {
  heading = "{scenario.status.name.pad_end(7)} {scenario.source}:{scenario.line} {scenario.title}"
  var lines: List<Text> = [heading.trim_end()]
  if scenario.status is :passed { return lines }

  for each in scenario.steps { lines.append(sentence_lines(each, "")) }
  for each in scenario.cleanup { lines.append(sentence_lines(each, " (cleanup)")) }
  lines
}

fn sentence_lines(each: SentenceResult, note: Str) -> List<Text> {
  sentence = each.sentence
  label = "{outcome_name(each.outcome).pad_end(9)} line {sentence.line}"
  var lines: List<Text> = ["  {label}: {sentence.keyword} {sentence.text}{note}"]
  if each.outcome is :failed(message) {
    for line in message.lines() { lines.push("            {line}") }
  }

  lines
}

table outcome_name(outcome: Outcome) -> Str {
  :passed     => "passed"
  :failed(_)  => "failed"
  :skipped    => "skipped"
  :undefined  => "undefined"
  :ambiguous  => "ambiguous"
  :mismatched => "mismatched"
}

fn titled_list(title: Str, items: [Text]) -> Text {
  if items.is_empty() { "" } else { "{title}\n  {items.join("\n  ")}" }
}
