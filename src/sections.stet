// Splits a feature's text into sections, and refuses any line that would otherwise be lost.
import unicode
import ./attachments
import ./faults { Fault, SyntaxProblem }
import ./grid
import ./layout {
  count_examples, ends_in_row, has_sentence, have_what_is_below, is_example_at, is_row, is_row_at,
  is_sentence_at, is_tidy, taken_after,
}
import ./syntax { Section, Sentence, read_heading, read_sentence, refuse_hidden_line }

pub fn read(text: Str) -> List<Section> fails Fault {
  claim if succeeds {
    every line: Int {
      has_sentence(result, line) == is_sentence_at(text.lines(), line)
    }
  }

  claim if succeeds {
    every section in result { is_tidy(section) }
  }

  claim if succeeds {
    every section in result { not is_row_at(text.lines(), section.line) }
  }

  claim if succeeds {
    every line: Int {
      count_examples(result, line) == Int(is_example_at(text.lines(), line))
    }
  }

  claim if succeeds {
    every section in result { have_what_is_below(text.lines(), section.sentences) }
  }

  lines = text.lines()
  var sections = List<Section>(), unread: Size = 0
  for index, raw in lines {
    invariant every at: Int {
      has_sentence(sections, at) == (at <= index and is_sentence_at(text.lines(), at))
    }

    invariant unread == taken_after(text.lines(), index)
    invariant index >= unread or (sections.last() is some(last) and last.rows.size == 0)
    invariant every section in sections { have_what_is_below(text.lines(), section.sentences) }

    invariant every section in sections { is_tidy(section) }
    invariant every section in sections { not is_row_at(text.lines(), section.line) }
    invariant ends_in_row(text.lines(), index)
      == (sections.last() is some(last) and last.rows.size > 0)
    invariant every at: Int {
      count_examples(sections, at) == Int(at <= index and is_example_at(text.lines(), at))
    }

    if index < unread { continue }
    line = index + 1
    content = unicode.trim(raw)
    prove is_example_at(text.lines(), line)
      == (is_row(content, line) and sections.last() is some(last) and last.rows.size > 0)
    refuse_hidden_line(content, line)
    if content.is_empty() or content.starts_with("#") { continue }

    if read_heading(content, line) is some(section) {
      if hides_sentence(section) { fail Fault { line, reason: :misplaced_sentence } }
      if hides_row(section) { fail Fault { line, reason: :misplaced_row } }
      sections.push(section)
    } else if edit sections.last() is some(section) {
      if read_sentence(content, line) is some(sentence) {
        check_sentence(section, sentence)
        (below, end) = attachments.read_below(lines, index + 1)
        section.sentences.push(Sentence { ..sentence, below })
        unread = end
      } else if section.heading is :examples and content.strip_prefix("|") is some(cells) {
        add_row(edit section, cells, line)
      } else if stray_line_problem(section, content) is some(reason) {
        fail Fault { line, reason }
      }
    } else {
      is_misplaced = read_sentence(content, line) is not none
      fail Fault { line, reason: if is_misplaced { :misplaced_sentence } else { :unknown_line } }
    }
  }

  sections
}

fn check_sentence(section: Section, sentence: Sentence) fails Fault {
  line = sentence.line
  if section.heading is :feature | :examples { fail Fault { line, reason: :misplaced_sentence } }
  if sentence.text.is_empty() { fail Fault { line, reason: :empty_sentence } }
}

fn add_row(edit section: Section, cells: Str, line: Int) fails Fault {
  // The first row names the columns, and each later one is an example.
  claim if succeeds {
    every at: Int {
      layout.count_examples_in(section, at)
        == layout.count_examples_in(old section, at) + Int(old section.rows.size > 0 and at == line)
    }
  }

  section.rows.push(grid.parse(cells, line))
}

// Says what's wrong with a line that its section has no use for, or none if it's a description.
//
// Only a feature may have one. Anywhere else, skipping free text would let a mistyped keyword drop
// a step without anyone noticing.
fn stray_line_problem(section: Section, content: Str) -> SyntaxProblem? {
  is_below_sentence = not section.sentences.is_empty()
  if content.starts_with("|") {
    if is_below_sentence { :second_attachment } else { :misplaced_row }
  } else if section.heading is :feature {
    if starts_like_scenario(content) { :keyword_in_description } else { none }
  } else if attachments.opening_mark(content) is not none {
    if is_below_sentence { :second_attachment } else { :misplaced_block }
  } else {
    :unknown_line
  }
}

// A mistyped first scenario would pass for a description, and be lost. And and But are left out,
// since prose often starts a line with them.
fn starts_like_scenario(content: Str) -> Bool {
  word = unicode.split_prefix_where(content, unicode.is_letter).0.lower_ascii()
  content.starts_with("@")
    or word is "given" | "when" | "then" | "background" | "cleanup"
    or word is "scenario" | "scenarios" | "example" | "examples"
}

// Nothing shows the title of a background or a cleanup, so a step there would be lost unnoticed.
fn hides_sentence(section: Section) -> Bool {
  section.heading is :background | :cleanup
    and read_sentence(section.title, section.line) is not none
}

// A row there would be lost too, and after `Examples:` the next one would be taken for the names.
fn hides_row(section: Section) -> Bool {
  section.heading is :background | :cleanup | :examples and section.title.starts_with("|")
}
