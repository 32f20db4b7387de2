// The parts of a feature as it's written, and how a line is read as a heading or a sentence.
import unicode
import ./attachments { Attachment }
import ./faults { Fault }
import ./grid { WrittenRow }

const keywords: List<Text> = ["Given", "When", "Then", "And", "But"]
const printable = ascii_set_where(byte => byte is ' '..='~')

pub type Heading = feature | background | scenario | outline | examples | cleanup

// `text` is what follows the keyword, and `fills` is in the order of the text. What's `below` it is
// shared, since a background's sentences are copied into every scenario.
pub data Sentence {
  line: Int,
  keyword: Text,
  text: Text,
  fills: List<Fill> = [],
  below: Frozen<Attachment>? = none,
}

// The bytes of a sentence's text that came from a column of an example.
pub data Fill { column: Text, start: Size, end: Size }

// A heading and the lines below it. `rows` are those of examples.
pub data Section {
  heading: Heading,
  title: Text,
  line: Int,
  sentences: List<Sentence> = [],
  rows: List<WrittenRow> = [],
}

// Case is ignored, so that a scenario in lower case isn't taken for a feature's description.
pub fn read_heading(content: Str, line: Int) -> Section? {
  (name, title) = content.cut(':')
  heading = try heading_named(unicode.trim(name).lower_ascii())
  Section { heading, title: unicode.trim(try title), line }
}

table heading_named(name: Str) -> Heading? {
  "feature"                                 => :feature
  "background"                              => :background
  "scenario" or "example"                   => :scenario
  "scenario outline" or "scenario template" => :outline
  "examples" or "scenarios"                 => :examples
  "cleanup"                                 => :cleanup
  else                                      => none
}

pub fn read_sentence(content: Str, line: Int) -> Sentence? {
  (keyword, rest) = unicode.split_prefix_where(content, char => not char.is_space())
  if not keywords.any(each => each == keyword) { return none }
  Sentence { line, keyword, text: unicode.trim(rest) }
}

pub fn refuse_hidden_line(content: Str, line: Int) fails Fault {
  if hides_line(content, line) { fail Fault { line, reason: :stray_line_break } }
}

// An editor may start a new line where `lines` doesn't. A sentence, a row or a heading there would
// be lost in the title or the comment before it.
fn hides_line(content: Str, line: Int) -> Bool {
  if content.bytes.skip(0, printable) == content.size { return false }
  var rest = cut_at_break(content).1
  while not rest.is_empty() {
    (piece, after) = cut_at_break(unicode.trim(rest))
    if piece.starts_with("|") { return true }
    if read_sentence(piece, line) is not none or read_heading(piece, line) is not none {
      return true
    }

    rest = after
  }

  false
}

pub fn cut_at_break(text: Str) -> (Str, Str) {
  unicode.split_prefix_where(
    text,
    char => char is not '\r' | '\u{b}' | '\u{c}' | '\u{85}' | '\u{2028}' | '\u{2029}',
  )
}
