// What a step gets of the table or the block below its sentence.
import ./attachments { Attachment, Table }
import ./blanks { CellKind }
import ./endings { Columns, Ending }
import ./grid { WrittenRow }
import ./steps { Row }
import ./templates { Argument }

// A table has its name in the template, as an argument does.
pub type Content = table(Text, List<Row>) | block(Argument)

// A way in which a table doesn't suit its template.
pub data Flaw { line: Int, column: Text, reason: FlawReason }

// `bad_cell` holds the cell's text.
pub type FlawReason = missing_column | unexpected_column | bad_cell(Text)

// The wording doesn't depend on the template, so scenarios that chose different ones share it.
pub fn Flaw.description(self) -> Text {
  match @reason {
    :missing_column => "the column `{@column}` is missing"
    :unexpected_column => "the column `{@column}` is unexpected"
    :bad_cell("") => "the column `{@column}` needs a number, but its cell is empty"
    :bad_cell(cell) => {
      needed = if CellKind.decimal.read(cell) is none { "a number" } else { "an int" }
      "the column `{@column}` needs {needed}, but has `{cell}`"
    }
  }
}

pub data Unsuited { flaws: List<Flaw> }

// Reads what's below a sentence, for a template that fits it.
pub fn read(ending: Frozen<Ending>?, below: Frozen<Attachment>?) -> Frozen<Content>?
    fails Unsuited {
  require endings.form_of(ending) == attachments.form_of(below)

  claim if succeeds { is_read_from(ending, below, result) }
  claim if fails Unsuited(unsuited) { are_the_flaws(ending, below, unsuited.flaws) }

  Ending { name, takes } = (try ending).value
  if below is some(:table(written)) and takes is :table(columns) {
    return Frozen.of(Content.table(name, convert_rows(columns, written)))
  }

  some(:block(block)) = below else panic("the template takes what's below its sentence")
  Frozen.of(Content.block(Argument { name, value: :text(block.text()) }))
}

fn convert_rows(columns: Columns, written: Table) -> List<Row> fails Unsuited {
  claim if succeeds { are_the_rows(columns, written, result) }
  claim if fails Unsuited(unsuited) { lists_the_flaws(columns, written, unsuited.flaws) }

  header = written.header
  var flaws = column_flaws(columns, header), rows = List<Row>()
  for done, row in written.rows {
    invariant every flaw: Flaw {
      flaws.has(flaw)
        == (is_column_flaw(columns, header, flaw)
          or any each in written.rows[..done] { is_cell_flaw(columns, header, each, flaw) })
    }

    rows.push(convert_row(columns, header, row, edit flaws))
  }

  if not flaws.is_empty() { fail Unsuited { flaws } }
  rows
}

// Gives each cell its column's type. Leaves out those that are bad, or whose column is unexpected.
fn convert_row(
  columns: Columns,
  header: WrittenRow,
  row: WrittenRow,
  edit flaws: List<Flaw>,
) -> Row {
  proved require row.cells.size == header.cells.size

  claim flaws.size >= old flaws.size
  claim every flaw: Flaw {
    flaws.has(flaw) == ((old flaws).has(flaw) or is_cell_flaw(columns, header, row, flaw))
  }

  claim if flaws.size == 0 and has_the_columns(columns, header) {
    is_the_row(columns, header, row, result)
  }

  var cells = List<Argument>()
  for at, name in header.cells {
    kind = columns.get(name) else continue
    if kind.read(row.cells[at]) is some(value) {
      cells.push(Argument { name, value })
    } else {
      flaws.push(Flaw { line: row.line, column: name, reason: :bad_cell(row.cells[at]) })
    }
  }

  Row { line: row.line, cells }
}

fn column_flaws(columns: Columns, header: WrittenRow) -> List<Flaw> {
  claim every flaw: Flaw { result.has(flaw) == is_column_flaw(columns, header, flaw) }
  claim result.size > 0 or has_the_columns(columns, header)

  line = header.line
  found = Set.of(header.cells)
  missing = columns.keys().filter(name => not found.has(name))
  unexpected = header.cells.filter(name => not columns.has(name))
  prove every name: Text {
    missing.has(name) == (columns.has(name) and not header.cells.has(name))
  }

  prove every name: Text {
    unexpected.has(name) == (header.cells.has(name) and not columns.has(name))
  }

  missing.map(column => Flaw { line, column, reason: :missing_column })
    + unexpected.map(column => Flaw { line, column, reason: :unexpected_column })
}

// The rest is for claims. The template takes what's below the sentence, and `content` is all of it.
pub spec fn is_read_from(
  ending: Frozen<Ending>?,
  below: Frozen<Attachment>?,
  content: Frozen<Content>?,
) -> Bool {
  match below {
    none => ending is none and content is none
    some(:table(written)) => {
      ending is some(end)
        and end.takes is :table(columns)
        and content is some(:table(name, rows))
        and name == end.name
        and are_the_rows(columns, written, rows)
    }
    some(:block(block)) => {
      ending is some(end)
        and end.takes is :block
        and content is some(:block(argument))
        and argument.name == end.name
        and argument.value is :text(text)
        and text == block.text()
    }
  }
}

spec fn are_the_rows(columns: Columns, written: Table, rows: [Row]) -> Bool {
  has_the_columns(columns, written.header)
    and rows.size == written.rows.size
    and every nth, row in rows { is_the_row(columns, written.header, written.rows[nth], row) }
}

spec fn has_the_columns(columns: Columns, header: WrittenRow) -> Bool {
  every name: Text { columns.has(name) == header.cells.has(name) }
}

// Each cell is named after its column, and has the value that the column's type reads.
spec fn is_the_row(columns: Columns, header: WrittenRow, written: WrittenRow, row: Row) -> Bool {
  row.line == written.line
    and row.cells.size == header.cells.size
    and row.cells.size == written.cells.size
    and every at, cell in row.cells {
      cell.name == header.cells[at]
        and columns.get(cell.name) is some(kind)
        and identical(kind.read(written.cells[at]), some(cell.value))
    }
}

pub spec fn are_the_flaws(
  ending: Frozen<Ending>?,
  below: Frozen<Attachment>?,
  flaws: [Flaw],
) -> Bool {
  below is some(:table(written))
    and ending is some(end)
    and end.takes is :table(columns)
    and lists_the_flaws(columns, written, flaws)
}

// The table has some flaw, and `flaws` has each of them and nothing else.
spec fn lists_the_flaws(columns: Columns, written: Table, flaws: [Flaw]) -> Bool {
  flaws.size > 0 and every flaw: Flaw {
    flaws.has(flaw)
      == (is_column_flaw(columns, written.header, flaw)
        or any row in written.rows { is_cell_flaw(columns, written.header, row, flaw) })
  }
}

spec fn is_column_flaw(columns: Columns, header: WrittenRow, flaw: Flaw) -> Bool {
  flaw.line == header.line and match flaw.reason {
    :missing_column => columns.has(flaw.column) and not header.cells.has(flaw.column)
    :unexpected_column => header.cells.has(flaw.column) and not columns.has(flaw.column)
    :bad_cell(_) => false
  }
}

spec fn is_cell_flaw(columns: Columns, header: WrittenRow, row: WrittenRow, flaw: Flaw) -> Bool {
  flaw.line == row.line
    and flaw.reason is :bad_cell(text)
    and columns.get(flaw.column) is some(kind)
    and kind.read(text) is none
    and any at, name in header.cells {
      name == flaw.column and at < row.cells.size and row.cells[at] == text
    }
}
