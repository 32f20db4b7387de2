// Splits a feature's text into sections, each of which is a heading and the lines below it.
import unicode
import ./attachments { Attachment }
import ./faults { Fault }
import ./grid { WrittenRow }
import ./layout

const keywords: List<Text> = ["Given", "When", "Then", "And", "But"]
const printable = ascii_set_where(byte => byte is ' '..='~')

pub type Heading = feature | background | scenario | outline | examples | cleanup

// `text` is what follows the keyword, and `fills` is in the order of the text. What's `below` it is
// shared, since a background's sentences are copied into every scenario.
pub data Sentence {
  line: Int,
  keyword: Text,
  text: Text,
  fills: List<Fill> = [],
  below: Frozen<Attachment>? = none,
}

// The bytes of a sentence's text that came from a column of an example.
pub data Fill { column: Text, start: Size, end: Size }

pub data Section {
  heading: Heading,
  title: Text,
  line: Int,
  sentences: List<Sentence> = [],
  rows: List<WrittenRow> = [],
}

pub fn read_sections(text: Str) -> List<Section> fails Fault {
  claim if succeeds {
    every line: Int {
      has_sentence(result, line) == is_sentence_at(text.lines(), line)
    }
  }

  claim if succeeds {
    every section in result { section.is_tidy() }
  }

  claim if succeeds {
    every section in result { not is_row_at(text.lines(), section.line) }
  }

  claim if succeeds {
    every line: Int {
      count_examples(result, line) == Int(is_example_at(text.lines(), line))
    }
  }

  claim if succeeds {
    every section in result { layout.have_what_is_below(text.lines(), section.sentences) }
  }

  lines = text.lines()
  var sections = List<Section>(), unread: Size = 0
  for index, raw in lines {
    invariant every at: Int {
      has_sentence(sections, at) == (at <= index and is_sentence_at(text.lines(), at))
    }

    invariant unread == taken_after(text.lines(), index)
    invariant index >= unread or (sections.last() is some(last) and last.rows.size == 0)
    invariant every section in sections {
      layout.have_what_is_below(text.lines(), section.sentences)
    }

    invariant every section in sections { section.is_tidy() }
    invariant every section in sections { not is_row_at(text.lines(), section.line) }
    invariant ends_in_row(text.lines(), index)
      == (sections.last() is some(last) and last.rows.size > 0)
    invariant every at: Int {
      count_examples(sections, at) == Int(at <= index and is_example_at(text.lines(), at))
    }

    if index < unread { continue }
    line = index + 1
    content = unicode.trim(raw)
    prove is_example_at(text.lines(), line)
      == (is_row(content, line) and sections.last() is some(last) and last.rows.size > 0)
    refuse_hidden_line(content, line)
    if content.is_empty() or content.starts_with("#") { continue }

    if read_heading(content, line) is some(section) {
      if section.hides_sentence() { fail Fault { line, reason: :misplaced_sentence } }
      if section.hides_row() { fail Fault { line, reason: :misplaced_row } }
      sections.push(section)
    } else if edit sections.last() is some(section) {
      if read_sentence(content, line) is some(sentence) {
        section.check_sentence(sentence)
        (below, end) = attachments.read_below(lines, index + 1)
        section.sentences.push(Sentence { ..sentence, below })
        unread = end
      } else {
        section.add(content, line)
      }
    } else {
      is_misplaced = read_sentence(content, line) is not none
      fail Fault { line, reason: if is_misplaced { :misplaced_sentence } else { :unknown_line } }
    }
  }

  sections
}

fn Section.check_sentence(self, sentence: Sentence) fails Fault {
  line = sentence.line
  if @heading is :feature | :examples { fail Fault { line, reason: :misplaced_sentence } }
  if sentence.text.is_empty() { fail Fault { line, reason: :empty_sentence } }
}

// Adds a line that's no sentence, and that no sentence has taken as its own.
//
// Only a feature may have a description. Anywhere else, skipping free text would let a mistyped
// keyword drop a step without anyone noticing.
fn Section.add(edit self, content: Str, line: Int) fails Fault {
  spec is_example = content.starts_with("|") and old @rows.size > 0

  claim if succeeds {
    every at: Int {
      @count_examples(at) == (old self).count_examples(at) + Int(is_example and at == line)
    }
  }

  if content.strip_prefix("|") is some(cells) {
    if not @sentences.is_empty() { fail Fault { line, reason: :second_attachment } }
    if @heading is not :examples { fail Fault { line, reason: :misplaced_row } }
    @rows.push(grid.parse(cells, line))
  } else if @heading is not :feature {
    if attachments.opening_mark(content) is none { fail Fault { line, reason: :unknown_line } }
    fail Fault {
      line,
      reason: if @sentences.is_empty() { :misplaced_block } else { :second_attachment },
    }
  } else if starts_like_scenario(content) {
    fail Fault { line, reason: :keyword_in_description }
  }
}

// A mistyped first scenario would pass for a description, and be lost. And and But are left out,
// since prose often starts a line with them.
fn starts_like_scenario(content: Str) -> Bool {
  word = unicode.split_prefix_where(content, unicode.is_letter).0.lower_ascii()
  content.starts_with("@")
    or word is "given" | "when" | "then" | "background" | "cleanup"
    or word is "scenario" | "scenarios" | "example" | "examples"
}

// Nothing shows the title of a background or a cleanup, so a step there would be lost unnoticed.
fn Section.hides_sentence(self) -> Bool {
  @heading is :background | :cleanup and read_sentence(@title, @line) is not none
}

// A row there would be lost too, and after `Examples:` the next one would be taken for the names.
fn Section.hides_row(self) -> Bool {
  @heading is :background | :cleanup | :examples and @title.starts_with("|")
}

pub fn refuse_hidden_line(content: Str, line: Int) fails Fault {
  if hides_line(content, line) { fail Fault { line, reason: :stray_line_break } }
}

// An editor may start a new line where `lines` doesn't. A sentence, a row or a heading there would
// be lost in the title or the comment before it.
fn hides_line(content: Str, line: Int) -> Bool {
  if content.bytes.skip(0, printable) == content.size { return false }
  var rest = cut_at_break(content).1
  while not rest.is_empty() {
    (piece, after) = cut_at_break(unicode.trim(rest))
    if piece.starts_with("|") { return true }
    if read_sentence(piece, line) is not none or read_heading(piece, line) is not none {
      return true
    }

    rest = after
  }

  false
}

pub fn cut_at_break(text: Str) -> (Str, Str) {
  unicode.split_prefix_where(
    text,
    char => char is not '\r' | '\u{b}' | '\u{c}' | '\u{85}' | '\u{2028}' | '\u{2029}',
  )
}

// Case is ignored, so that a scenario in lower case isn't taken for a feature's description.
fn read_heading(content: Str, line: Int) -> Section? {
  (name, title) = content.cut(':')
  heading = try heading_named(unicode.trim(name).lower_ascii())
  Section { heading, title: unicode.trim(try title), line }
}

table heading_named(name: Str) -> Heading? {
  "feature"                                 => :feature
  "background"                              => :background
  "scenario" or "example"                   => :scenario
  "scenario outline" or "scenario template" => :outline
  "examples" or "scenarios"                 => :examples
  "cleanup"                                 => :cleanup
  else                                      => none
}

fn read_sentence(content: Str, line: Int) -> Sentence? {
  (keyword, rest) = unicode.split_prefix_where(content, char => not char.is_space())
  if not keywords.any(each => each == keyword) { return none }
  Sentence { line, keyword, text: unicode.trim(rest) }
}

// The rest is for claims. Lines count from 1.
pub spec fn is_sentence_at(lines: [Str], line: Int) -> Bool {
  1 <= line <= lines.size
    and not is_taken_at(lines, line)
    and is_sentence(unicode.trim(lines[line - 1]), line)
}

// The line is in the table or the block of a sentence above it, or is a comment around those.
spec fn is_taken_at(lines: [Str], line: Int) -> Bool { line <= taken_after(lines, line - 1) }

// Returns the last line that belongs to a sentence that's among the first `count` lines.
spec fn taken_after(lines: [Str], count: Int) -> Int {
  decreases count

  if count < 1 or count > lines.size { return 0 }
  before = taken_after(lines, count - 1)
  if count > before and is_sentence(unicode.trim(lines[count - 1]), count) {
    layout.end_from(lines, count)
  } else {
    before
  }
}

spec fn is_sentence(content: Str, line: Int) -> Bool {
  content.size > 0
    and not content.starts_with("#")
    and read_heading(content, line) is none
    and read_sentence(content, line) is not none
}

pub spec fn is_row_at(lines: [Str], line: Int) -> Bool {
  1 <= line <= lines.size and is_row(unicode.trim(lines[line - 1]), line)
}

spec fn is_row(content: Str, line: Int) -> Bool {
  content.starts_with("|")
    and read_heading(content, line) is none
    and read_sentence(content, line) is none
}

// A row that no sentence has taken is an example if it's below another such row. Otherwise it names
// the columns.
pub spec fn is_example_at(lines: [Str], line: Int) -> Bool {
  is_row_at(lines, line) and not is_taken_at(lines, line) and ends_in_row(lines, line - 1)
}

// The first `count` lines end with a row that's no sentence's, apart from blank lines and comments.
spec fn ends_in_row(lines: [Str], count: Int) -> Bool {
  decreases count

  if count < 1 or count > lines.size or is_taken_at(lines, count) { return false }
  content = unicode.trim(lines[count - 1])
  if content.size == 0 or content.starts_with("#") {
    ends_in_row(lines, count - 1)
  } else {
    is_row(content, count)
  }
}

pub spec fn count_examples(sections: [Section], line: Int) -> Int {
  sections.sum(section => section.count_examples(line))
}

pub spec fn Section.count_examples(self, line: Int) -> Int {
  if @rows.size == 0 { 0 } else { @rows[1..].count(row => row.line == line) }
}

pub spec fn has_sentence(sections: [Section], line: Int) -> Bool {
  any section in sections { has_line(section.sentences, line) }
}

pub spec fn has_line(all: [Sentence], line: Int) -> Bool {
  any each in all { each.line == line }
}

// It holds nothing that its heading has no use for, and that would be dropped.
pub spec fn Section.is_tidy(self) -> Bool {
  (@sentences.size == 0 or @heading is not :feature | :examples)
    and (@rows.size == 0 or @heading is :examples)
}
