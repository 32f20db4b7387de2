// The rows of an example table, and how their values take the place of each <column>.
import unicode
import ./attachments { Attachment, Block, Table }
import ./faults { Fault }
import ./grid { WrittenRow }
import ./layout
import ./memo { Memo }
import ./syntax { Fill, Section, Sentence }
import ./words { Span }

const angle_brackets = ascii_set("<>")

pub data Example { line: Int, values: Map<Text, Text> }

// Returns an example for each row below the one that names the columns.
pub fn read(section: Section) -> List<Example> fails Fault {
  claim if succeeds {
    section.rows.size == result.size + 1
      and every at, example in result { example.line == section.rows[at + 1].line }
  }

  if section.rows.size < 2 { fail Fault { line: section.line, reason: :no_examples } }
  header = section.rows[0]
  grid.refuse_repeated_names(header)

  // No placeholder could name such a column, so a step would get the placeholder for its value.
  if header.cells.first_where(name => name.find_in(angle_brackets) is not none) is some(name) {
    fail Fault { line: header.line, reason: :bracket_in_column(name) }
  }

  var examples = List<Example>()
  for row in section.rows[1..] {
    grid.refuse_uneven_row(header, row)
    var values = Map<Text, Text>()
    for at, name in header.cells { values[name] = row.cells[at] }
    examples.push(Example { line: row.line, values })
  }

  examples
}

// Fills examples into sentences and what's below them. `columns` has those of all the examples in
// the feature, which decide what's a placeholder in a block.
pub type Filler { columns: read Set<Text>, varies: Memo<Frozen<Attachment>, Bool> = Memo.new() }

pub fn Filler.new(columns: Set<Text>) -> Filler { Filler { columns } }

// A table or a block with nothing to fill stays shared between the examples.
pub fn Filler.fill(edit self, sentence: Sentence, example: Example) -> Sentence fails Fault {
  claim if succeeds { result.line == sentence.line }
  claim if succeeds { layout.have_same_lines(result.below, sentence.below) }

  (text, fills) = example.fill_wording(sentence.text, sentence.line)
  if unicode.trim(text).is_empty() { fail Fault { line: example.line, reason: :empty_sentence } }
  if sentence.below is some(below)
      and @varies.once(sentence.line, below, () => has_placeholder(below, @columns)) {
    return Sentence { ..sentence, text, fills, below: example.fill_below(below, @columns) }
  }

  Sentence { ..sentence, text, fills }
}

// Between the outline's quote marks, a value's own are written twice, so that they can't end the
// quote. Where those quotes are can depend on the values, so these first go in as they are.
pub fn Example.fill_wording(self, text: Str, line: Int) -> (Text, List<Fill>) fails Fault {
  spans = placeholders(text)
  (draft, fills) = @fill_text(text, spans, line, (_, value) => value)
  if not fills.any(fill => draft[fill.start..fill.end].has('"')) { return (draft, fills) }

  quotes = outline_quotes(draft, fills.map(fill => Span { start: fill.start, end: fill.end }))
  @fill_text(text, spans, line, (nth, value) => {
    if words.is_inside(quotes, fills[nth].start) { words.double_marks(value) } else { value }
  })
}

// Returns the quotes that the outline's own marks make in a sentence that has `values` filled in.
// A value's mark never closes one of these. Outside them it's read as any mark is, so a quote that
// it opens can use up a mark of the outline's, as in `<a> "<b>"` with `"x` for a.
fn outline_quotes(draft: Str, values: [Span]) -> List<Span> {
  claim every quote in result {
    quote.start < quote.end <= draft.size
      and draft[quote.start] == '"'
      and draft[quote.end - 1] == '"'
      and not words.is_inside(values, quote.start)
      and not words.is_inside(values, quote.end - 1)
  }

  all = words.find_quotes(draft, (start, at) => {
    words.is_inside(values, start) or not words.is_inside(values, at)
  })

  all.filter(quote => not words.is_inside(values, quote.start))
}

fn Example.fill_below(self, below: Frozen<Attachment>, columns: Set<Text>) -> Frozen<Attachment>
    fails Fault {
  claim if succeeds { layout.have_same_lines(result, below) }

  match below {
    :table(written) => Frozen.of(Attachment.table(Table {
      ..written,
      rows: written.rows.map(row => @fill_row(row)),
    }))
    :block(block) => Frozen.of(Attachment.block(@fill_block(block, columns)))
  }
}

fn has_placeholder(below: Frozen<Attachment>, columns: Set<Text>) -> Bool {
  match below {
    :table(written) =>
      written.rows.any(row => row.cells.any(cell => not placeholders(cell).is_empty()))
    :block(block) => block.lines.any(text => not block_placeholders(text, columns).is_empty())
  }
}

fn Example.fill_row(self, row: WrittenRow) -> WrittenRow fails Fault {
  claim if succeeds {
    result.line == row.line and result.cells.size == row.cells.size
  }

  WrittenRow { line: row.line, cells: row.cells.map(cell => @fill_plain(cell, row.line)) }
}

fn Example.fill_block(self, block: Block, columns: Set<Text>) -> Block fails Fault {
  claim if succeeds {
    result.line == block.line and result.lines.size == block.lines.size
  }

  var lines = List<Text>()
  for nth, text in block.lines {
    spans = block_placeholders(text, columns)
    lines.push(@fill_text(text, spans, block.line_of(nth), (_, value) => value).0)
  }

  Block { line: block.line, lines }
}

// Fills a title or a cell, where each value goes in as it is.
pub fn Example.fill_plain(self, text: Str, line: Int) -> Text fails Fault {
  @fill_text(text, placeholders(text), line, (_, value) => value).0
}

// `write` gives the text for the nth placeholder's value, which is never searched for more of them.
// An unknown column is refused, since a quoted blank would otherwise take the typo as its value.
fn Example.fill_text(
  self,
  text: Str,
  spans: [Span],
  line: Int,
  write: fn(Size, Str) -> Text,
) -> (Text, List<Fill>) fails Fault {
  var filled = "", fills = List<Fill>(), done = 0
  for nth, span in spans {
    column = name_at(text, span)
    value = @values.get(column) else fail Fault { line, reason: :unknown_column(column) }
    filled += text[done..span.start]
    start = filled.size
    filled += write(nth, value)
    fills.push(Fill { column, start, end: filled.size })
    done = span.end
  }

  (filled + text[done..], fills)
}

// Refuses the first placeholder that names one of `columns`, in a sentence or below it.
pub fn refuse_columns(sentence: Sentence, columns: Set<Text>) fails Fault {
  refuse_columns_in(sentence.text, sentence.line, columns)
  match sentence.below {
    none => {}
    some(:table(written)) => {
      for row in written.rows {
        for cell in row.cells { refuse_columns_in(cell, row.line, columns) }
      }
    }
    some(:block(block)) => {
      for nth, text in block.lines { refuse_columns_in(text, block.line_of(nth), columns) }
    }
  }
}

fn refuse_columns_in(text: Str, line: Int, columns: Set<Text>) fails Fault {
  for span in placeholders(text) {
    name = name_at(text, span)
    if columns.has(name) { fail Fault { line, reason: :unfilled_column(name) } }
  }
}

fn name_at(text: Str, placeholder: Span) -> Str { text[placeholder.start + 1..placeholder.end - 1] }

// A block often holds HTML, so only the name of some column makes a placeholder there.
fn block_placeholders(text: Str, columns: Set<Text>) -> List<Span> {
  placeholders(text).filter(span => columns.has(name_at(text, span)))
}

// A name has no space at either end, so "a < b and c > d" has no placeholder.
fn placeholders(text: Str) -> List<Span> {
  var found = List<Span>()
  for start, byte in text.bytes {
    if byte != '<' { continue }
    (name, _) = text[start + 1..].cut_in(angle_brackets)
    close = start + 1 + name.size
    if text.get(close) == '>' and not name.is_empty() and unicode.trim(name) == name {
      found.push(Span { start, end: close + 1 })
    }
  }

  found
}
