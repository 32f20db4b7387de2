// The end of a template that takes what's below its sentence, such as `{body:block}` or
// `{prices:table item:text | unit price:decimal}`.
import unicode
import ./attachments { Form }
import ./blanks { CellKind }
import ./grid
import ./templates { TemplateProblem }

pub data Ending { name: Text, takes: Takes }

pub type Takes = table(Columns) | block

pub type Columns = Map<Text, CellKind>

pub fn form_of(ending: Frozen<Ending>?) -> Form {
  claim (result is :nothing) == (ending is none)
  claim (result is :block) == (ending is some(end) and end.takes is :block)

  match ending?.takes {
    none => :nothing
    some(:table(_)) => :table
    some(:block) => :block
  }
}

// Returns the template's words, and its ending. That's found before the words are, since a quote
// mark in a column's name could close a quote that one of them opens.
pub fn cut(template: Str) -> (Str, Frozen<Ending>?) fails TemplateProblem {
  if not template.contains(":table") and not template.contains(":block") { return (template, none) }

  var at = 0, starts_word = true
  for char in template.chars {
    if starts_word and char == '{' and parse(template[at + 1..]) is some(ending) {
      return (template[..at], Frozen.of(ending))
    }

    starts_word = char.is_space()
    at += char.utf8_size()
  }

  (template, none)
}

// Reads all that follows an opening brace. Returns none if that brace doesn't open an ending.
fn parse(text: Str) -> Ending? fails TemplateProblem {
  (name, after_name) = cut_name(text)
  (kind, after_kind) = cut_name(try after_name.strip_prefix(":"))
  if name.is_empty() or kind is not "table" | "block" or after_kind.starts_with(":") { return none }

  (inside, brace, rest) = templates.cut_at_brace(after_kind)
  if brace != '}' { fail :stray_brace }
  if not unicode.trim(rest).is_empty() { fail :misplaced_ending }
  if kind == "table" { return Ending { name, takes: :table(parse_columns(inside)) } }
  if not inside.is_empty() { fail :unknown_kind(kind + inside) }
  Ending { name, takes: :block }
}

fn cut_name(text: Str) -> (Str, Str) {
  unicode.split_prefix_where(text, char => not char.is_space() and char is not ':' | '{' | '}')
}

// The columns are written as a row's cells are, and a name ends at the last colon.
fn parse_columns(text: Str) -> Columns fails TemplateProblem {
  if unicode.trim(text).is_empty() { fail :no_columns }
  cells = grid.split_cells("{text} |") else panic("it ends with a bar")
  var columns = Columns()
  for written in cells {
    (before_colon, after_colon) = written.cut_last(':')
    name = unicode.trim(before_colon)
    kind_name = unicode.trim(after_colon else fail :malformed_column(written))
    if name.is_empty() { fail :malformed_column(written) }
    kind = CellKind.from_name(kind_name) else fail :unknown_column_kind(kind_name)
    if columns.has(name) { fail :repeated_column(name) }
    columns[name] = kind
  }

  columns
}

// Returns the text that `cut` reads as this ending.
pub fn write(ending: Ending) -> Text {
  match ending.takes {
    :table(columns) =>
      "\{{ending.name}:table {columns.map((name, kind) => write_column(name, kind)).join(" | ")}}"
    :block => "\{{ending.name}:block}"
  }
}

fn write_column(name: Str, kind: CellKind) -> Text {
  "{templates.double_braces(name).replace("|", `\|`)}:{kind.name}"
}
