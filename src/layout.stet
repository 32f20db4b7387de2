// Which lines of a feature are sentences or examples, and which belong to the sentence above them.
// It's only for claims. All that it shares with the code that reads a feature is `read_heading` and
// `read_sentence`, which tell what one line is by itself.
//
// A `line` counts from 1. `from` and `at` are indexes, so a sentence's line is the index below it.
import unicode
import ./attachments { Attachment, Table }
import ./grid { WrittenRow }
import ./syntax { Section, Sentence, read_heading, read_sentence }

pub spec fn is_sentence_at(lines: [Str], line: Int) -> Bool {
  1 <= line <= lines.size
    and not is_taken_at(lines, line)
    and is_sentence(unicode.trim(lines[line - 1]), line)
}

// The line is in the table or the block of a sentence above it, or is a comment around those.
spec fn is_taken_at(lines: [Str], line: Int) -> Bool { line <= taken_after(lines, line - 1) }

// Returns the last line that belongs to a sentence that's among the first `count` lines.
pub spec fn taken_after(lines: [Str], count: Int) -> Int {
  decreases count

  if count < 1 or count > lines.size { return 0 }
  before = taken_after(lines, count - 1)
  if count > before and is_sentence(unicode.trim(lines[count - 1]), count) {
    end_from(lines, count)
  } else {
    before
  }
}

spec fn is_sentence(content: Str, line: Int) -> Bool {
  content.size > 0
    and not content.starts_with("#")
    and read_heading(content, line) is none
    and read_sentence(content, line) is not none
}

pub spec fn is_row_at(lines: [Str], line: Int) -> Bool {
  1 <= line <= lines.size and is_row(unicode.trim(lines[line - 1]), line)
}

pub spec fn is_row(content: Str, line: Int) -> Bool {
  content.starts_with("|")
    and read_heading(content, line) is none
    and read_sentence(content, line) is none
}

// A row that no sentence has taken is an example if it's below another such row. Otherwise it names
// the columns.
pub spec fn is_example_at(lines: [Str], line: Int) -> Bool {
  is_row_at(lines, line) and not is_taken_at(lines, line) and ends_in_row(lines, line - 1)
}

// The first `count` lines end with a row that's no sentence's, apart from blank lines and comments.
pub spec fn ends_in_row(lines: [Str], count: Int) -> Bool {
  decreases count

  if count < 1 or count > lines.size or is_taken_at(lines, count) { return false }
  content = unicode.trim(lines[count - 1])
  if content.size == 0 or content.starts_with("#") {
    ends_in_row(lines, count - 1)
  } else {
    is_row(content, count)
  }
}

pub spec fn count_examples(sections: [Section], line: Int) -> Int {
  sections.sum(section => count_examples_in(section, line))
}

pub spec fn count_examples_in(section: Section, line: Int) -> Int {
  if section.rows.size == 0 { 0 } else { section.rows[1..].count(row => row.line == line) }
}

pub spec fn has_sentence(sections: [Section], line: Int) -> Bool {
  any section in sections { has_line(section.sentences, line) }
}

pub spec fn has_line(all: [Sentence], line: Int) -> Bool {
  any each in all { each.line == line }
}

// It holds nothing that its heading has no use for, and that would be dropped.
pub spec fn is_tidy(section: Section) -> Bool {
  (section.sentences.size == 0 or section.heading is not :feature | :examples)
    and (section.rows.size == 0 or section.heading is :examples)
}

pub spec fn have_what_is_below(lines: [Str], all: [Sentence]) -> Bool {
  every each in all { is_written_from(lines, each.line, each.below) }
}

// `below` has just the rows or the lines of text that are written there, in order.
pub spec fn is_written_from(lines: [Str], from: Int, below: Frozen<Attachment>?) -> Bool {
  start = next_content(lines, from)
  match below {
    none => not has_bar(lines, start) and not has_mark(lines, start)
    some(:table(written)) => is_table_at(lines, start, written)
    some(:block(block)) => {
      has_mark(lines, start)
        and block.line == start + 1
        and block.line + block.lines.size == next_marked(lines, start, start + 1)
        and block.line + block.lines.size < lines.size
        and unicode.trim(lines[block.line + block.lines.size]) == mark_at(lines, start)
    }
  }
}

// Both have their rows or their text on the same lines, whatever is filled into those.
pub spec fn have_same_lines(a: Frozen<Attachment>?, b: Frozen<Attachment>?) -> Bool {
  match a {
    none => b is none
    some(:table(ours)) => {
      b is some(:table(theirs))
        and ours.header == theirs.header
        and ours.rows.size == theirs.rows.size
        and every nth, row in ours.rows { row.line == theirs.rows[nth].line }
    }
    some(:block(ours)) => {
      b is some(:block(theirs))
        and ours.line == theirs.line
        and ours.lines.size == theirs.lines.size
    }
  }
}

// Each row is the next thing after the one before it, and no row follows the last.
pub spec fn is_table_at(lines: [Str], start: Int, written: Table) -> Bool {
  has_bar(lines, start)
    and written.header.line == start + 1
    and are_next_rows(lines, start + 1, written.rows)
    and not has_bar(lines, next_content(lines, last_line(start + 1, written.rows)))
}

pub spec fn are_next_rows(lines: [Str], from: Int, rows: [WrittenRow]) -> Bool {
  every nth, row in rows {
    has_bar(lines, row.line - 1)
      and row.line - 1 == next_content(lines, if nth == 0 { from } else { rows[nth - 1].line })
  }
}

pub spec fn last_line(header_line: Int, rows: [WrittenRow]) -> Int {
  if rows.size == 0 { header_line } else { rows[rows.size - 1].line }
}

// Returns the index of the first line that isn't the sentence's. Comments count as its own.
pub spec fn end_from(lines: [Str], from: Int) -> Int {
  claim result >= from

  start = next_content(lines, from)
  if has_bar(lines, start) { return table_end(lines, start) }
  if has_mark(lines, start) { next_marked(lines, start, start + 1) + 1 } else { start }
}

pub spec fn table_end(lines: [Str], at: Int) -> Int {
  decreases lines.size - at

  claim result >= at

  if has_bar(lines, at) { table_end(lines, next_content(lines, at + 1)) } else { at }
}

// Passes over blank lines and comments.
pub spec fn next_content(lines: [Str], from: Int) -> Int {
  decreases lines.size - from

  claim result >= from

  if from < 0 or from >= lines.size { return from }
  content = unicode.trim(lines[from])
  if content.size == 0 or content.starts_with("#") { next_content(lines, from + 1) } else { from }
}

// Finds the next line that starts with the same mark as the line at `opening`.
pub spec fn next_marked(lines: [Str], opening: Int, from: Int) -> Int {
  decreases lines.size - from

  claim result >= from

  if from < 0 or from >= lines.size { return from }
  if starts_with(lines, from, mark_at(lines, opening)) {
    from
  } else {
    next_marked(lines, opening, from + 1)
  }
}

// A mark is three quote marks, or all of the backticks that its line starts with.
pub spec fn mark_at(lines: [Str], at: Int) -> Str {
  if not starts_with(lines, at, "```") { return `"""` }
  content = unicode.trim(lines[at])
  content[..content.bytes.skip(0, "`")]
}

pub spec fn has_bar(lines: [Str], at: Int) -> Bool { starts_with(lines, at, "|") }

pub spec fn has_mark(lines: [Str], at: Int) -> Bool {
  starts_with(lines, at, `"""`) or starts_with(lines, at, "```")
}

spec fn starts_with(lines: [Str], at: Int, start: Str) -> Bool {
  0 <= at < lines.size and unicode.trim(lines[at]).starts_with(start)
}
