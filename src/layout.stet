// Which lines belong to the sentence above them. It's only for claims, and shares nothing with the
// code that reads them. `from` and `at` are indexes, so a sentence's line is the index below it.
import unicode
import ./attachments { Attachment, Table }
import ./grid { WrittenRow }
import ./syntax { Sentence }

pub spec fn have_what_is_below(lines: [Str], all: [Sentence]) -> Bool {
  every each in all { is_written_from(lines, each.line, each.below) }
}

// `below` has just the rows or the lines of text that are written there, in order.
pub spec fn is_written_from(lines: [Str], from: Int, below: Frozen<Attachment>?) -> Bool {
  start = next_content(lines, from)
  match below {
    none => not has_bar(lines, start) and not has_mark(lines, start)
    some(:table(written)) => is_table_at(lines, start, written)
    some(:block(block)) => {
      has_mark(lines, start)
        and block.line == start + 1
        and block.line + block.lines.size == next_marked(lines, start, start + 1)
        and block.line + block.lines.size < lines.size
        and unicode.trim(lines[block.line + block.lines.size]) == mark_at(lines, start)
    }
  }
}

// Both have their rows or their text on the same lines, whatever is filled into those.
pub spec fn have_same_lines(a: Frozen<Attachment>?, b: Frozen<Attachment>?) -> Bool {
  match a {
    none => b is none
    some(:table(ours)) => {
      b is some(:table(theirs))
        and ours.header == theirs.header
        and ours.rows.size == theirs.rows.size
        and every nth, row in ours.rows { row.line == theirs.rows[nth].line }
    }
    some(:block(ours)) => {
      b is some(:block(theirs))
        and ours.line == theirs.line
        and ours.lines.size == theirs.lines.size
    }
  }
}

// Each row is the next thing after the one before it, and no row follows the last.
pub spec fn is_table_at(lines: [Str], start: Int, written: Table) -> Bool {
  has_bar(lines, start)
    and written.header.line == start + 1
    and are_next_rows(lines, start + 1, written.rows)
    and not has_bar(lines, next_content(lines, last_line(start + 1, written.rows)))
}

pub spec fn are_next_rows(lines: [Str], from: Int, rows: [WrittenRow]) -> Bool {
  every nth, row in rows {
    has_bar(lines, row.line - 1)
      and row.line - 1 == next_content(lines, if nth == 0 { from } else { rows[nth - 1].line })
  }
}

pub spec fn last_line(header_line: Int, rows: [WrittenRow]) -> Int {
  if rows.size == 0 { header_line } else { rows[rows.size - 1].line }
}

// Returns the index of the first line that isn't the sentence's. Comments count as its own.
pub spec fn end_from(lines: [Str], from: Int) -> Int {
  claim result >= from

  start = next_content(lines, from)
  if has_bar(lines, start) { return table_end(lines, start) }
  if has_mark(lines, start) { next_marked(lines, start, start + 1) + 1 } else { start }
}

pub spec fn table_end(lines: [Str], at: Int) -> Int {
  decreases lines.size - at

  claim result >= at

  if has_bar(lines, at) { table_end(lines, next_content(lines, at + 1)) } else { at }
}

// Passes over blank lines and comments.
pub spec fn next_content(lines: [Str], from: Int) -> Int {
  decreases lines.size - from

  claim result >= from

  if from < 0 or from >= lines.size { return from }
  content = unicode.trim(lines[from])
  if content.size == 0 or content.starts_with("#") { next_content(lines, from + 1) } else { from }
}

// Finds the next line that starts with the same mark as the line at `opening`.
pub spec fn next_marked(lines: [Str], opening: Int, from: Int) -> Int {
  decreases lines.size - from

  claim result >= from

  if from < 0 or from >= lines.size { return from }
  if starts_with(lines, from, mark_at(lines, opening)) {
    from
  } else {
    next_marked(lines, opening, from + 1)
  }
}

// A mark is three quote marks, or all of the backticks that its line starts with.
pub spec fn mark_at(lines: [Str], at: Int) -> Str {
  if not starts_with(lines, at, "```") { return `"""` }
  content = unicode.trim(lines[at])
  content[..content.bytes.skip(0, "`")]
}

pub spec fn has_bar(lines: [Str], at: Int) -> Bool { starts_with(lines, at, "|") }

pub spec fn has_mark(lines: [Str], at: Int) -> Bool {
  starts_with(lines, at, `"""`) or starts_with(lines, at, "```")
}

spec fn starts_with(lines: [Str], at: Int, start: Str) -> Bool {
  0 <= at < lines.size and unicode.trim(lines[at]).starts_with(start)
}
