// Reads the table or the block of text that may be written below a sentence.
import unicode
import ./faults { Fault }
import ./grid { WrittenRow }
import ./layout
import ./syntax

const indentation = ascii_set(" \t")

pub type Attachment = table(Table) | block(Block)

// `header` names the columns.
pub data Table { header: WrittenRow, rows: List<WrittenRow> }
  where every row in rows { row.cells.size == header.cells.size }

// `line` is that of the opening mark.
pub data Block { line: Int, lines: List<Text> }

pub fn Block.text(self) -> Text { @lines.join("\n") }

pub fn Block.line_of(self, nth: Size) -> Int { @line + 1 + nth }

// What's below a sentence, or what a template takes there.
pub type Form = nothing | table | block

pub fn form_of(below: Frozen<Attachment>?) -> Form {
  claim (result is :nothing) == (below is none)
  claim (result is :block) == (below is some(:block(_)))

  match below {
    none => :nothing
    some(:table(_)) => :table
    some(:block(_)) => :block
  }
}

// Reads what's below a sentence, starting with the line at the index `from`. Also returns the index
// of the first line that it leaves unread.
pub fn read_below(lines: [Str], from: Size) -> (Frozen<Attachment>?, Size) fails Fault {
  require from <= lines.size

  claim if succeeds { layout.is_written_from(lines, from, result.0) }
  claim if succeeds {
    result.1 == layout.end_from(lines, from) and result.1 <= lines.size
  }

  start = skip_comments(lines, from)
  first = unicode.trim(lines.get(start) else return (none, start))
  if first.starts_with("|") {
    (written, end) = read_table(lines, start)
    return (Frozen.of(Attachment.table(written)), end)
  }

  mark = opening_mark(first) else return (none, start)
  (block, end) = read_block(lines, start, mark)
  (Frozen.of(Attachment.block(block)), end)
}

// Returns the index of the next line that's neither blank nor a comment.
fn skip_comments(lines: [Str], from: Size) -> Size fails Fault {
  proved require from <= lines.size

  claim if succeeds {
    result == layout.next_content(lines, from) and result <= lines.size
  }

  for at in from..lines.size {
    content = unicode.trim(lines[at])
    if not content.is_empty() and not content.starts_with("#") { return at }
    syntax.refuse_hidden_line(content, at + 1)
  }

  lines.size
}

fn read_table(lines: [Str], start: Size) -> (Table, Size) fails Fault {
  claim if succeeds { layout.is_table_at(lines, start, result.0) }
  claim if succeeds {
    result.1 == layout.table_end(lines, start) and result.1 <= lines.size
  }

  header = row_at(lines, start) else panic("the table starts with a row")
  if header.cells.has("") { fail Fault { line: header.line, reason: :unnamed_column } }
  grid.refuse_repeated_names(header)

  var rows = List<WrittenRow>(), at = skip_comments(lines, start + 1)
  while row_at(lines, at) is some(row) {
    invariant layout.are_next_rows(lines, start + 1, rows)
    invariant at == layout.next_content(lines, layout.last_line(start + 1, rows))
    invariant layout.table_end(lines, start) == layout.table_end(lines, at)

    grid.refuse_uneven_row(header, row)
    rows.push(row)
    at = skip_comments(lines, at + 1)
  }

  (Table { header, rows }, at)
}

fn row_at(lines: [Str], at: Size) -> WrittenRow? fails Fault {
  claim if succeeds { (result is not none) == layout.has_bar(lines, at) }
  claim if succeeds and result is some(row) { row.line == at + 1 }

  content = unicode.trim(try lines.get(at))
  cells = try content.strip_prefix("|")
  syntax.refuse_hidden_line(content, at + 1)
  grid.parse(cells, at + 1)
}

pub fn opening_mark(content: Str) -> Str? {
  if content.starts_with("```") { return content[..content.bytes.skip(0, "`")] }
  if content.starts_with(`"""`) { `"""` } else { none }
}

fn read_block(lines: [Str], start: Size, mark: Str) -> (Block, Size) fails Fault {
  proved require mark == layout.mark_at(lines, start)

  claim if succeeds { result.1 == layout.next_marked(lines, start, start + 1) + 1 }
  claim if succeeds { result.0.line == start + 1 and result.1 <= lines.size }
  claim if succeeds { result.0.lines.size == result.1 - start - 2 }
  claim if succeeds { unicode.trim(lines[result.1 - 1]) == mark }

  line = start + 1
  check_opening(unicode.trim(lines[start]), mark, line)
  width = lines[start].bytes.skip(0, indentation)

  var texts = List<Text>()
  for at in start + 1..lines.size {
    content = unicode.trim(lines[at])
    if content == mark { return (Block { line, lines: texts }, at + 1) }

    // It may be meant to close this block or to open a later one, so going on could lose sentences.
    if content.starts_with(mark) { fail Fault { line: at + 1, reason: :mark_in_block(line) } }
    texts.push(unindent(lines[at], width))
  }

  fail Fault { line, reason: :unclosed_block }
}

// One word after the mark is ignored, so this refuses what may be meant as the block's text. That's
// more than a word, a whole block on one line, or a word that an editor shows on the next line.
fn check_opening(content: Str, mark: Str, line: Int) fails Fault {
  if content.starts_with(`""""`) { fail Fault { line, reason: :four_quote_marks } }
  after_mark = content.trim_prefix(mark)
  if not syntax.cut_at_break(after_mark).1.is_empty() {
    fail Fault { line, reason: :stray_line_break }
  }

  word = unicode.trim(after_mark)
  if word.chars.any(char => char.is_space()) or word.contains(mark) {
    fail Fault { line, reason: :text_after_mark }
  }
}

fn unindent(text: Str, width: Size) -> Str { text[min(text.bytes.skip(0, indentation), width)..] }
