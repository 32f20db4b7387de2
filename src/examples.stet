// The rows of an example table, and how their values take the place of each <column>.
import unicode
import ./syntax { Fault, Fill, Section, Sentence }
import ./words

const angle_brackets = ascii_set("<>")

pub data Example { line: Int, values: Map<Text, Text> }

// Returns an example for each row below the one that names the columns.
pub fn read_table(section: Section) -> List<Example> fails Fault {
  claim if succeeds {
    section.rows.size == result.size + 1
      and every at, example in result { example.line == section.rows[at + 1].line }
  }

  if section.rows.size < 2 { fail Fault { line: section.line, reason: :no_examples } }
  header = section.rows[0]
  syntax.refuse_repeated_names(header)

  var examples = List<Example>()
  for row in section.rows[1..] {
    if row.cells.size != header.cells.size { fail Fault { line: row.line, reason: :uneven_row } }
    var values = Map<Text, Text>()
    for at, name in header.cells { values[name] = row.cells[at] }
    examples.push(Example { line: row.line, values })
  }

  examples
}

// Between quote marks, a value's own marks are written twice, so that they can't end the quote.
pub fn Example.fill(self, sentence: Sentence) -> Sentence fails Fault {
  claim if succeeds { result.line == sentence.line }

  // Whether a mark opens a quote can depend on the value before it, so the quotes are found with
  // the values in place, and without the values' own marks.
  (draft, places) = @fill_text(sentence.text, sentence.line, (_, value) => value.replace(`"`, "'"))
  quotes = words.quoted_spans(draft)
  (text, fills) = @fill_text(sentence.text, sentence.line, (nth, value) => {
    if words.is_inside(quotes, places[nth].start) { words.escape(value) } else { value }
  })

  if unicode.trim(text).is_empty() { fail Fault { line: @line, reason: :empty_sentence } }
  Sentence { ..sentence, text, fills }
}

pub fn Example.fill_title(self, title: Str, line: Int) -> Text fails Fault {
  @fill_text(title, line, (_, value) => value).0
}

// `write` gives the text for the nth placeholder's value, which is never searched for more of them.
// An unknown column is refused, since a quoted blank would otherwise take the typo as its value.
fn Example.fill_text(self, text: Str, line: Int, write: fn(Size, Str) -> Text) -> (Text, List<Fill>)
    fails Fault {
  var filled = "", fills = List<Fill>(), done = 0
  for nth, span in placeholders(text) {
    column = name_at(text, span)
    value = @values.get(column) else fail Fault { line, reason: :unknown_column(column) }
    filled += text[done..span.start]
    start = filled.size
    filled += write(nth, value)
    fills.push(Fill { column, start, end: filled.size })
    done = span.end
  }

  (filled + text[done..], fills)
}

// Returns the name of the first placeholder in `text` that's one of `columns`.
pub fn find_column(text: Str, columns: Set<Text>) -> Str? {
  span = try placeholders(text).first_where(each => columns.has(name_at(text, each)))
  name_at(text, span)
}

fn name_at(text: Str, placeholder: words.Span) -> Str {
  text[placeholder.start + 1..placeholder.end - 1]
}

// A name has no space at either end, so "a < b and c > d" has no placeholder.
fn placeholders(text: Str) -> List<words.Span> {
  var found = List<words.Span>()
  for start, byte in text.bytes {
    if byte != '<' { continue }
    (name, _) = text[start + 1..].cut_in(angle_brackets)
    close = start + 1 + name.size
    if text.get(close) == '>' and not name.is_empty() and unicode.trim(name) == name {
      found.push(words.Span { start, end: close + 1 })
    }
  }

  found
}
