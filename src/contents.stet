// What a step gets of the table or the block below its sentence.
import ./attachments { Attachment, Table }
import ./blanks { CellKind }
import ./endings { Column, Ending }
import ./steps { Row }
import ./templates { Argument }

// A table has its name in the template, as an argument does.
pub type Content = table(Text, List<Row>) | block(Argument)

// A way in which a table doesn't suit its template.
pub data Flaw { line: Int, column: Text, reason: FlawReason }

// `bad_cell` holds the cell's text.
pub type FlawReason = missing_column | unexpected_column | bad_cell(Text)

// The wording doesn't depend on the template, so scenarios that chose different ones share it.
pub fn Flaw.description(self) -> Text {
  match @reason {
    :missing_column => "the column `{@column}` is missing"
    :unexpected_column => "the column `{@column}` is unexpected"
    :bad_cell("") => "the column `{@column}` needs a number, but its cell is empty"
    :bad_cell(cell) => {
      needed = if CellKind.decimal.read(cell) is none { "a number" } else { "an int" }
      "the column `{@column}` needs {needed}, but has `{cell}`"
    }
  }
}

pub data Unsuited { flaws: List<Flaw> }

// Reads what's below a sentence, for a template that fits it.
pub fn read(ending: Frozen<Ending>?, below: Frozen<Attachment>?) -> Frozen<Content>?
    fails Unsuited {
  Ending { name, takes } = (try ending).value
  if below is some(:table(written)) and takes is :table(columns) {
    return Frozen.of(Content.table(name, read_rows(columns, written)))
  }

  some(:block(block)) = below else panic("the template takes what's below its sentence")
  Frozen.of(Content.block(Argument { name, value: :text(block.lines.join("\n")) }))
}

fn read_rows(columns: [Column], written: Table) -> List<Row> fails Unsuited {
  names = written.header.cells
  kinds = Map.of(columns, column => (column.name, column.kind))
  var flaws = column_flaws(columns, written), rows = List<Row>()
  for row in written.rows {
    var cells = List<Argument>()
    for at, name in names {
      kind = kinds.get(name) else continue
      if kind.read(row.cells[at]) is some(value) {
        cells.push(Argument { name, value })
      } else {
        flaws.push(Flaw { line: row.line, column: name, reason: :bad_cell(row.cells[at]) })
      }
    }

    rows.push(Row { line: row.line, cells })
  }

  if not flaws.is_empty() { fail Unsuited { flaws } }
  rows
}

fn column_flaws(columns: [Column], written: Table) -> List<Flaw> {
  line = written.header.line
  expected = columns.map(column => column.name)
  found = written.header.cells
  absent(expected, found).map(column => Flaw { line, column, reason: :missing_column })
    + absent(found, expected).map(column => Flaw { line, column, reason: :unexpected_column })
}

// Returns the names that aren't among the others.
fn absent(names: [Text], others: [Text]) -> List<Text> {
  known = Set.of(others)
  names.filter(name => not known.has(name))
}
