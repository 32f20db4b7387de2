fn number(text: Str) -> Value {
  :decimal(decimal.Unbounded.read(text) else panic("not a number"))
}

test "an int is whole, and may have a sign" {
  expect Kind.int.read("007") == :int(7)
  expect Kind.int.read("+7") == :int(7)
  expect Kind.int.read("-9223372036854775808") == :int(Int.min_value())
  expect Kind.int.read(each("", "-", "-+1", "1.0", "1,000", "1e3", "9223372036854775808")) is none
}

test "a decimal is exact at any size" {
  expect Kind.decimal.read("+1.50") == number("1.5")
  expect Kind.decimal.read("-3") == number("-3")
  expect Kind.decimal.read("9223372036854775808.1") == number("9223372036854775808.1")
  expect Kind.decimal.read(each("", ".5", "5.", "1.2.3", "1e3", "NaN")) is none
}

test "a word has no spaces and isn't quoted" {
  expect Kind.word.read("ann@example.com") == :text("ann@example.com")
  expect Kind.word.read(each("", `"ann"`, `("a b")`)) is none
}

test "a quoted text loses its marks" {
  expect Kind.quoted.read(`"Ann Lee"`) == :text("Ann Lee")
  expect Kind.quoted.read("Ann") is none
}

test "whatever fits a kind fits the wider ones" (n: Int, places: u8, other: Text) {
  text = each("{n}", "{n}.{places}", other)
  expect Kind.int.read(text) is none or Kind.decimal.read(text) is not none
  expect Kind.decimal.read(text) is none or Kind.word.read(text) is not none
  expect Kind.quoted.read(text) is none or Kind.word.read(text) is none
}
