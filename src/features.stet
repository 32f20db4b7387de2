// Turns a feature's text into the scenarios that it stands for.
import ./syntax { Fault, Section, Sentence, SyntaxError }

pub type Feature {
  pub readonly source: Text,
  pub readonly title: Text,
  pub readonly scenarios: List<Scenario>,
}

// `steps` begins with the feature's background, and `cleanup` ends with the feature's cleanup.
pub data Scenario { title: Text, line: Int, steps: List<Sentence>, cleanup: List<Sentence> }

// A feature as it's written, before its shared parts are copied into each scenario.
data Document {
  title: Text = "",
  background: List<Sentence> = [],
  cleanup: List<Sentence> = [],
  drafts: List<Draft> = [],
}

data Draft { title: Text, line: Int, steps: List<Sentence>, cleanup: List<Sentence> = [] }

pub fn parse(source: Str, text: Str) -> Feature fails SyntaxError {
  read_feature(source, text) catch fault {
    fail SyntaxError { source, line: fault.line, reason: fault.reason }
  }
}

fn read_feature(source: Str, text: Str) -> Feature fails Fault {
  var document = Document {}
  for at, section in syntax.read_sections(text) { document.add(section, is_first: at == 0) }
  if document.drafts.is_empty() { fail Fault { line: 1, reason: :no_scenarios } }
  Feature { source, title: document.title, scenarios: expand(document) }
}

fn Document.add(edit self, section: Section, is_first: Bool) fails Fault {
  misplaced = Fault { line: section.line, reason: :misplaced_heading }
  match section.heading {
    :feature => {
      if not is_first { fail misplaced }
      @title = section.title
    }
    :background => {
      if not @background.is_empty() or not @drafts.is_empty() { fail misplaced }
      @background = sentences_of(section)
    }
    :scenario => {
      @drafts.push(Draft { title: section.title, line: section.line, steps: sentences_of(section) })
    }
    :cleanup => {
      edit cleanup = if edit @drafts.last() is some(draft) { draft.cleanup } else { @cleanup }
      if not cleanup.is_empty() { fail misplaced }
      cleanup = sentences_of(section)
    }
  }
}

// An empty scenario would pass without checking anything, and an empty cleanup may have its one
// sentence on the heading's line, where it would never run.
fn sentences_of(section: Section) -> List<Sentence> fails Fault {
  if section.sentences.is_empty() { fail Fault { line: section.line, reason: :empty_section } }
  section.sentences
}

fn expand(document: Document) -> List<Scenario> {
  document.drafts.map(draft => Scenario {
    title: draft.title,
    line: draft.line,
    steps: document.background + draft.steps,
    cleanup: draft.cleanup + document.cleanup,
  })
}
