// A sentence that's bound to a tag, as the programmer's function gets it.
import decimal
import ./blanks { Value }
import ./contents { Content }
import ./templates { Argument }

pub data Step<Tag: Owned> {
  tag: Tag,
  template: Text,
  arguments: List<Argument>,
  content: Frozen<Content>? = none,
}

// A mistake here fails the step and doesn't panic, so that the scenario's cleanup still runs.
pub data BlankError { template: Text, name: Text, reason: BlankProblem }

pub type BlankProblem = missing | not_an_int | not_a_number | not_a_text | does_not_fit

BlankError is Shown {
  fn text(self) -> Text {
    reason = match @reason {
      :missing => "doesn't exist"
      :not_an_int => "isn't an int"
      :not_a_number => "isn't an int or a decimal"
      :not_a_text => "isn't a word or a quoted text"
      :does_not_fit => "has too many digits for the step's Decimal type"
    }

    "the blank {@name} of `{@template}` {reason}"
  }
}

// Returns none if this step's template has no such blank, which another with its tag may have.
pub fn Step.get(self, name: Str) -> read Value? {
  if @content is some(:block(block)) and block.name == name { return block.value }
  @arguments.first_where(argument => argument.name == name)?.value
}

pub fn Step.int(self, name: Str) -> Int fails BlankError {
  :int(number) = @value(name) else fail @error(name, :not_an_int)
  number
}

// Reads an int or a decimal blank as the caller's own Decimal type. It never rounds.
pub fn Step.decimal<Tag: Owned, D: Decimal>(self, name: Str) -> D fails BlankError {
  exact = match @value(name) {
    :int(number) => decimal.Unbounded.of_int(number)
    :decimal(number) => number
    :text(_) => fail @error(name, :not_a_number)
  }

  exact.to<D>() else fail @error(name, :does_not_fit)
}

// Reads a word or a quoted blank, or a block.
pub fn Step.text(self, name: Str) -> Text fails BlankError {
  :text(text) = @value(name) else fail @error(name, :not_a_text)
  text
}

fn Step.value(self, name: Str) -> read Value fails BlankError {
  @get(name) else fail @error(name, :missing)
}

fn Step.error(self, name: Str, reason: BlankProblem) -> BlankError {
  BlankError { template: @template, name, reason }
}

pub data Mismatch { expected: Text, actual: Text }

Mismatch is Shown {
  fn text(self) -> Text { "expected {@expected}, but got {@actual}" }
}
