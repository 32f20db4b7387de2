// Rows of cells between bars, as in examples, a sentence's table and a template's columns.
import unicode
import ./faults { Fault }

// A row as its feature has it, before any cell has a type. A step gets a `steps.Row` instead.
pub type WrittenRow = Row

// Callers see this name when they print one, so it stays, but code only says WrittenRow.
pub data Row { line: Int, cells: List<Text> }

// Reads what follows a row's first bar.
pub fn parse(text: Str, line: Int) -> WrittenRow fails Fault {
  WrittenRow { line, cells: split_cells(text) else fail Fault { line, reason: :unfinished_row } }
}

// Returns none unless each cell ends with a bar. In a cell, \| stands for a bar.
pub fn split_cells(text: Str) -> List<Text>? {
  var cells = List<Text>(), cell = "", rest = text
  while not rest.is_empty() {
    (piece, after_bar) = rest.cut('|')
    rest = after_bar else break
    if piece.strip_suffix(`\`) is some(before_escape) {
      cell += "{before_escape}|"
    } else {
      cell += piece
      cells.push(unicode.trim(cell))
      cell.clear()
    }
  }

  if not rest.is_empty() or not cell.is_empty() or cells.is_empty() { return none }
  cells
}

pub fn refuse_repeated_names(header: WrittenRow) fails Fault {
  var names = Set<Text>()
  for name in header.cells {
    if not names.add(name) {
      fail Fault { line: header.line, reason: :repeated_column(name) }
    }
  }
}

pub fn refuse_uneven_row(header: WrittenRow, row: WrittenRow) fails Fault {
  claim succeeds == (row.cells.size == header.cells.size)

  if row.cells.size != header.cells.size { fail Fault { line: row.line, reason: :uneven_row } }
}
