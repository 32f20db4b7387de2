// The types that a blank or a table's column can have, and the values that they read.
import decimal
import ./words

// Where one word fits two kinds, the one with the greater narrowness fits fewer words in all. No
// word fits both `quoted` and another kind.
pub table Kind | narrowness: Int {
  int          | 3
  decimal      | 2
  word         | 1
  quoted       | 1
}

// What a sentence put in a blank. Both `word` and `quoted` give a text.
pub type Value = int(Int) | decimal(decimal.Unbounded) | text(Text)

// Returns none if `text` doesn't fit a blank of this kind.
pub fn Kind.read(self, text: Str) -> Value? {
  claim if result is some(value) {
    match self {
      :int => value is :int(number) and parsed_int(text) == number
      :decimal => value is :decimal(_)
      :word => value is :text(word) and word == text
      :quoted => value is :text(_)
    }
  }

  match self {
    :int => if is_number(text) { :int(try text.to_int()) } else { none }
    :decimal => if is_number(text) { :decimal(try decimal.Unbounded.read(text)) } else { none }
    :word => if is_word(text) { :text(text) } else { none }
    :quoted => :text(try words.unquote(text))
  }
}

// Each of these takes every cell that the ones before it do.
pub type CellKind = int | decimal | text

// Returns none if `cell` doesn't suit a column of this kind.
pub fn CellKind.read(self, cell: Str) -> Value? {
  claim if self is :text { result is some(:text(text)) and text == cell }
  claim if self is :int and result is some(value) {
    value is :int(number) and parsed_int(cell) == number
  }

  match self {
    :int => Kind.int.read(cell)
    :decimal => Kind.decimal.read(cell)
    :text => :text(cell)
  }
}

// Exponents are left out, since in a sentence 12e3 is likelier to be a code than a number.
fn is_number(text: Str) -> Bool {
  unsigned = text.strip_prefix("-") else text.trim_prefix("+")
  (whole, fraction) = unsigned.cut('.')
  is_digits(whole) and is_digits(fraction else "0")
}

fn is_digits(text: Str) -> Bool {
  not text.is_empty() and text.bytes.all(byte => byte.is_digit())
}

fn is_word(text: Str) -> Bool {
  not text.is_empty() and not text.starts_with(`"`) and not text.chars.any(char => char.is_space())
}
