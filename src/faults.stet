// The reasons for which a feature is refused, and their wording.

pub data SyntaxError { source: Text, line: Int, reason: SyntaxProblem }

pub type SyntaxProblem =
  | unknown_line
  | misplaced_sentence
  | misplaced_heading
  | empty_sentence
  | empty_section
  | no_scenarios
  | misplaced_row
  | unfinished_row
  | uneven_row
  | no_examples
  | repeated_column(Text)
  | unknown_column(Text)
  | stray_line_break
  | keyword_in_description
  | unfilled_column(Text)
  | misplaced_block
  | unclosed_block
  | text_after_mark
  | second_attachment
  | unnamed_column
  | four_quote_marks
  | mark_in_block(Int)
  | bracket_in_column(Text)

SyntaxError is Shown {
  fn text(self) -> Text {
    reason = match @reason {
      :unknown_line =>
        "expected a heading, or a sentence that starts with Given, When, Then, And or But"
      :misplaced_sentence => "a sentence has to be under Background, Scenario or Cleanup"
      :misplaced_heading => "this heading is repeated or out of order"
      :empty_sentence => "the sentence has nothing after its keyword"
      :empty_section => "there's no sentence under this heading"
      :no_scenarios => "there's no scenario to run"
      :misplaced_row => "a table has to be below a sentence, or under Examples"
      :unfinished_row => "a row has to end with |"
      :uneven_row => "this row doesn't have one cell for each column"
      :no_examples => "this needs an Examples table with a row of names and a row of values"
      :repeated_column(name) => "two columns are named {name}"
      :unknown_column(name) => "the examples have no column for <{name}>"
      :stray_line_break => "this line has a break in it that isn't a plain newline, so retype that"
      :keyword_in_description =>
        "this starts like a heading, a sentence or a tag, so reword the line or make it a comment"
      :unfilled_column(name) =>
        "<{name}> names a column, but is only filled in a scenario that has its own examples"
      :misplaced_block => "a block has to be below a sentence"
      :unclosed_block => "this block needs a line with only the same mark to close it"
      :text_after_mark => "only one word may follow the mark, so start the text on the next line"
      :second_attachment => "a sentence can only have one table or one block below it"
      :unnamed_column => "a column has no name"
      :four_quote_marks => "a block opens with just three quote marks, or three or more backticks"
      :mark_in_block(opening) =>
        "this has the mark of the block opened on line {opening}, so close it or use another mark"
      :bracket_in_column(name) =>
        "the column `{name}` has < or > in its name, which no placeholder can, so rename it"
    }

    "{@source}:{@line}: {reason}"
  }
}

// A SyntaxError that doesn't have its source's name yet.
pub data Fault { line: Int, reason: SyntaxProblem }
