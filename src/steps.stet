// A sentence that's bound to a tag, as the programmer's function gets it.
import decimal
import ./blanks { Value }
import ./contents { Content }
import ./templates { Argument }

pub data Step<Tag: Owned> {
  tag: Tag,
  template: Text,
  arguments: List<Argument>,
  content: Frozen<Content>? = none,
}

// A mistake here fails the step and doesn't panic, so that the scenario's cleanup still runs.
pub data BlankError { template: Text, name: Text, reason: BlankProblem }

pub type BlankProblem =
  | missing
  | not_an_int
  | not_a_number
  | not_a_text
  | does_not_fit
  | not_a_table
  | is_a_table

BlankError is Shown {
  fn text(self) -> Text { "the blank {@name} of `{@template}` {problem_text(@reason)}" }
}

table problem_text(reason: BlankProblem) -> Str {
  :missing      => "doesn't exist"
  :not_an_int   => "isn't an int"
  :not_a_number => "isn't an int or a decimal"
  :not_a_text   => "isn't a word or a quoted text"
  :does_not_fit => "has too many digits for the step's Decimal type"
  :not_a_table  => "isn't a table"
  :is_a_table   => "is a table, so read its rows"
}

// Returns none if this step's template has no such blank, which another with its tag may have. A
// block counts as a blank here, but a table doesn't.
pub fn Step.get(self, name: Str) -> read Value? {
  if @content is some(:block(block)) and block.name == name { return block.value }
  @arguments.first_where(argument => argument.name == name)?.value
}

pub fn Step.int(self, name: Str) -> Int fails BlankError {
  as_int(@value(name)) catch BlankProblem(reason) { fail @error(name, reason) }
}

// Reads an int or a decimal blank as the caller's own Decimal type. It never rounds.
pub fn Step.decimal<Tag: Owned, D: Decimal>(self, name: Str) -> D fails BlankError {
  as_decimal<D>(@value(name)) catch BlankProblem(reason) { fail @error(name, reason) }
}

// Reads a word or a quoted blank, or a block.
pub fn Step.text(self, name: Str) -> Text fails BlankError {
  as_text(@value(name)) catch BlankProblem(reason) { fail @error(name, reason) }
}

// Returns a table's rows in order, without the one that names the columns.
pub fn Step.rows(self, name: Str) -> [Row] fails BlankError {
  if @content is some(:table(own, rows)) and own == name { return rows }
  fail @error(name, if @get(name) is none { :missing } else { :not_a_table })
}

fn Step.value(self, name: Str) -> read Value fails BlankError {
  if @content is some(:table(own, _)) and own == name { fail @error(name, :is_a_table) }
  @get(name) else fail @error(name, :missing)
}

fn Step.error(self, name: Str, reason: BlankProblem) -> BlankError {
  BlankError { template: @template, name, reason }
}

// One row of a step's table. Its cells are named after their columns, and are read as blanks are.
pub data Row { line: Int, cells: List<Argument> }

pub data CellError { line: Int, column: Text, reason: BlankProblem }

CellError is Shown {
  fn text(self) -> Text {
    "the cell for {@column} on line {@line} {problem_text(@reason)}"
  }
}

pub fn Row.get(self, column: Str) -> read Value? {
  @cells.first_where(cell => cell.name == column)?.value
}

pub fn Row.int(self, column: Str) -> Int fails CellError {
  as_int(@value(column)) catch BlankProblem(reason) { fail @error(column, reason) }
}

pub fn Row.decimal<D: Decimal>(self, column: Str) -> D fails CellError {
  as_decimal<D>(@value(column)) catch BlankProblem(reason) { fail @error(column, reason) }
}

pub fn Row.text(self, column: Str) -> Text fails CellError {
  as_text(@value(column)) catch BlankProblem(reason) { fail @error(column, reason) }
}

fn Row.value(self, column: Str) -> read Value fails CellError {
  @get(column) else fail @error(column, :missing)
}

fn Row.error(self, column: Str, reason: BlankProblem) -> CellError {
  CellError { line: @line, column, reason }
}

fn as_int(value: Value) -> Int fails BlankProblem {
  :int(number) = value else fail :not_an_int
  number
}

fn as_decimal<D: Decimal>(value: Value) -> D fails BlankProblem {
  exact = match value {
    :int(number) => decimal.Unbounded.of_int(number)
    :decimal(number) => number
    :text(_) => fail :not_a_number
  }

  exact.to<D>() else fail :does_not_fit
}

fn as_text(value: Value) -> Text fails BlankProblem {
  :text(text) = value else fail :not_a_text
  text
}

pub data Mismatch { expected: Text, actual: Text }

Mismatch is Shown {
  fn text(self) -> Text { "expected {@expected}, but got {@actual}" }
}
