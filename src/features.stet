// Turns a feature's text into the scenarios that it stands for.
import ./examples { Example, Filler }
import ./faults { Fault, SyntaxError }
import ./layout { has_line, have_what_is_below }
import ./sections
import ./syntax { Section, Sentence }

pub type Feature {
  pub readonly source: Text,
  pub readonly title: Text,
  pub readonly scenarios: List<Scenario>,
}

// `steps` begins with the feature's background, and `cleanup` ends with the feature's cleanup. In a
// scenario that comes from an example, `line` is that of the example's row.
pub data Scenario { title: Text, line: Int, steps: List<Sentence>, cleanup: List<Sentence> }

// A feature as it's written, before its shared parts are copied into each scenario.
data Document {
  title: Text = "",
  background: List<Sentence> = [],
  cleanup: List<Sentence> = [],
  drafts: List<Draft> = [],
  columns: Set<Text> = Set(),  // Those of all its examples.
}

data Draft { scenario: Scenario, is_outline: Bool, examples: List<Example> = [] }

pub fn parse(source: Str, text: Str) -> Feature fails SyntaxError {
  claim if succeeds { keeps_every_sentence(text, result.scenarios) }
  claim if succeeds { expands_every_row(text, result.scenarios) }
  claim if succeeds { keeps_what_is_below(text, result.scenarios) }

  read_feature(source, text) catch fault {
    fail SyntaxError { source, line: fault.line, reason: fault.reason }
  }
}

fn read_feature(source: Str, text: Str) -> Feature fails Fault {
  claim if succeeds { keeps_every_sentence(text, result.scenarios) }
  claim if succeeds { expands_every_row(text, result.scenarios) }
  claim if succeeds { keeps_what_is_below(text, result.scenarios) }

  all = sections.read(text)
  var document = Document {}
  for at, section in all {
    invariant every line: Int { document.has(line) == layout.has_sentence(all[..at], line) }

    invariant every line: Int {
      count_examples(document.drafts, line) == layout.count_examples(all[..at], line)
    }

    invariant document.keeps_what_is_below(text)
    invariant every draft in document.drafts {
      not layout.is_row_at(text.lines(), draft.scenario.line)
    }

    document.add(section, is_first: at == 0)
  }

  if document.drafts.is_empty() { fail Fault { line: 1, reason: :no_scenarios } }
  scenarios = expand(document)
  refuse_unfilled(document)
  Feature { source, title: document.title, scenarios }
}

// A step would get the placeholder itself for a value. Other text in angle brackets may be meant as
// it's written, such as an HTML tag.
fn refuse_unfilled(document: Document) fails Fault {
  var never_filled = document.background + document.cleanup
  for draft in document.drafts {
    if draft.examples.is_empty() {
      never_filled += draft.scenario.steps + draft.scenario.cleanup
    }
  }

  // The shared cleanup may be above the background.
  never_filled.sort_by(sentence => sentence.line)
  for sentence in never_filled { examples.refuse_columns(sentence, document.columns) }
}

fn Document.add(edit self, section: Section, is_first: Bool) fails Fault {
  proved require layout.is_tidy(section)

  claim if succeeds {
    every line: Int {
      @has(line) == ((old self).has(line) or has_line(section.sentences, line))
    }
  }

  claim if succeeds {
    every line: Int {
      count_examples(@drafts, line)
        == count_examples(old @drafts, line) + layout.count_examples_in(section, line)
    }
  }

  claim every draft in @drafts {
    draft.scenario.line == section.line
      or any before in old @drafts { before.scenario.line == draft.scenario.line }
  }

  claim if succeeds {
    every text: Str {
      if (old self).keeps_what_is_below(text)
          and have_what_is_below(text.lines(), section.sentences) {
        @keeps_what_is_below(text)
      }
    }
  }

  misplaced = Fault { line: section.line, reason: :misplaced_heading }
  match section.heading {
    :feature => {
      if not is_first { fail misplaced }
      @title = section.title
    }
    :background => {
      if not @background.is_empty() or not @drafts.is_empty() { fail misplaced }
      @background = sentences_of(section)
    }
    :scenario | :outline => {
      steps = sentences_of(section)
      scenario = Scenario { title: section.title, line: section.line, steps, cleanup: [] }
      @drafts.push(Draft { scenario, is_outline: section.heading is :outline })
    }
    :examples => {
      edit draft = @drafts.last() else fail misplaced
      draft.examples.append(examples.read(section))
      @columns.extend(section.rows[0].cells)
    }
    :cleanup => {
      edit cleanup = if edit @drafts.last() is some(draft) {
        draft.scenario.cleanup
      } else {
        @cleanup
      }

      if not cleanup.is_empty() { fail misplaced }
      cleanup = sentences_of(section)
    }
  }
}

// An empty scenario would pass without checking anything, and an empty cleanup may have its one
// sentence on the heading's line, where it would never run.
fn sentences_of(section: Section) -> List<Sentence> fails Fault {
  if section.sentences.is_empty() { fail Fault { line: section.line, reason: :empty_section } }
  section.sentences
}

fn expand(document: Document) -> List<Scenario> fails Fault {
  claim if succeeds {
    result.map(scenario => scenario.line)
      == document.drafts.flat_map(draft => scenario_lines(draft))
  }

  claim if succeeds {
    every line: Int {
      if every draft in document.drafts { draft.scenario.line != line } {
        result.count(scenario => scenario.line == line) == count_examples(document.drafts, line)
      }
    }
  }

  claim if succeeds {
    every scenario in result {
      any draft in document.drafts { is_made_from(document, draft.scenario, scenario) }
    }
  }

  claim if succeeds and document.drafts.size > 0 {
    every line: Int { is_in_one(result, line) == document.has(line) }
  }

  claim if succeeds {
    every text: Str {
      if document.keeps_what_is_below(text) { keeps_what_is_below(text, result) }
    }
  }

  var scenarios = List<Scenario>()
  for draft in document.drafts { scenarios.append(expand_draft(document, draft)) }

  scenarios
}

// There's one scenario for each example row, or just the one that's written if there's no table.
spec fn scenario_lines(draft: Draft) -> [Int] {
  if draft.examples.size == 0 {
    [draft.scenario.line]
  } else {
    draft.examples.map(example => example.line)
  }
}

fn expand_draft(document: Document, draft: Draft) -> List<Scenario> fails Fault {
  claim if succeeds {
    result.map(scenario => scenario.line) == scenario_lines(draft)
  }

  claim if succeeds {
    every scenario in result { is_made_from(document, draft.scenario, scenario) }
  }

  claim if succeeds {
    every line: Int {
      is_in_one(result, line) == (document.shares(line) or draft.scenario.has(line))
    }
  }

  claim if succeeds {
    every text: Str {
      if document.shares_what_is_below(text) and draft.scenario.keeps_what_is_below(text) {
        keeps_what_is_below(text, result)
      }
    }
  }

  if draft.examples.is_empty() {
    if draft.is_outline {
      fail Fault { line: draft.scenario.line, reason: :no_examples }
    }

    return [document.with_shared_parts(draft.scenario)]
  }

  var scenarios = List<Scenario>(), filler = Filler.new(document.columns)
  for example in draft.examples {
    filled = fill(draft.scenario, example, edit filler)
    scenarios.push(document.with_shared_parts(filled))
  }

  scenarios
}

// The background comes first and the shared cleanup last, around the scenario's own sentences.
spec fn is_made_from(document: Document, written: Scenario, made: Scenario) -> Bool {
  lines_of(made.steps) == lines_of(document.background) + lines_of(written.steps)
    and lines_of(made.cleanup) == lines_of(written.cleanup) + lines_of(document.cleanup)
}

spec fn lines_of(all: [Sentence]) -> [Int] { all.map(each => each.line) }

fn fill(scenario: Scenario, example: Example, edit filler: Filler) -> Scenario fails Fault {
  claim if succeeds { result.line == example.line }
  claim if succeeds { lines_of(result.steps) == lines_of(scenario.steps) }
  claim if succeeds { lines_of(result.cleanup) == lines_of(scenario.cleanup) }
  claim if succeeds {
    every line: Int { result.has(line) == scenario.has(line) }
  }

  claim if succeeds {
    every text: Str {
      if scenario.keeps_what_is_below(text) { result.keeps_what_is_below(text) }
    }
  }

  Scenario {
    title: example.fill_plain(scenario.title, scenario.line),
    line: example.line,
    steps: scenario.steps.map(sentence => filler.fill(sentence, example)),
    cleanup: scenario.cleanup.map(sentence => filler.fill(sentence, example)),
  }
}

fn Document.with_shared_parts(self, scenario: Scenario) -> Scenario {
  Scenario { ..scenario, steps: @background + scenario.steps, cleanup: scenario.cleanup + @cleanup }
}

// Each sentence of the text is in some scenario, and no other line is taken for one.
pub spec fn keeps_every_sentence(text: Str, scenarios: [Scenario]) -> Bool {
  every line: Int {
    is_in_one(scenarios, line) == layout.is_sentence_at(text.lines(), line)
  }
}

// Each sentence has the rows or the lines of text that are written below it, and no others.
pub spec fn keeps_what_is_below(text: Str, scenarios: [Scenario]) -> Bool {
  every scenario in scenarios { scenario.keeps_what_is_below(text) }
}

spec fn Scenario.keeps_what_is_below(self, text: Str) -> Bool {
  have_what_is_below(text.lines(), @steps) and have_what_is_below(text.lines(), @cleanup)
}

spec fn Document.keeps_what_is_below(self, text: Str) -> Bool {
  @shares_what_is_below(text)
    and every draft in @drafts { draft.scenario.keeps_what_is_below(text) }
}

spec fn Document.shares_what_is_below(self, text: Str) -> Bool {
  have_what_is_below(text.lines(), @background) and have_what_is_below(text.lines(), @cleanup)
}

// Each row of the text is exactly one scenario, unless it names the columns or is below a sentence,
// and then it's none.
pub spec fn expands_every_row(text: Str, scenarios: [Scenario]) -> Bool {
  every line: Int {
    if layout.is_row_at(text.lines(), line) {
      scenarios.count(scenario => scenario.line == line)
        == Int(layout.is_example_at(text.lines(), line))
    }
  }
}

spec fn count_examples(drafts: [Draft], line: Int) -> Int {
  drafts.sum(draft => draft.examples.count(example => example.line == line))
}

spec fn is_in_one(scenarios: [Scenario], line: Int) -> Bool {
  any scenario in scenarios { scenario.has(line) }
}

spec fn Scenario.has(self, line: Int) -> Bool { has_line(@steps, line) or has_line(@cleanup, line) }

spec fn Document.has(self, line: Int) -> Bool {
  @shares(line) or any draft in @drafts { draft.scenario.has(line) }
}

spec fn Document.shares(self, line: Int) -> Bool {
  has_line(@background, line) or has_line(@cleanup, line)
}
