import ./examples { Example }
import ./features
import ./phrases

fn suggested(sentences: [Sentence]) -> List<Text> {
  var suggestions = Suggestions.new()
  for sentence in sentences { suggestions.add(sentence) }
  suggestions.templates()
}

fn plain(text: Str) -> Sentence { Sentence { line: 1, keyword: "Given", text } }

fn filled_by(values: Map<Text, Text>, written: Str) -> Sentence {
  (text, fills) = Example { line: 2, values }.fill_wording(written, 1)
  Sentence { ..plain(text), fills }
}

fn filled(text: Str, a: Str, b: Str) -> Sentence {
  filled_by(Map.of_pairs([("a", a), ("unit: price", b)]), text)
}

fn suggestion(text: Str) -> Text { suggested([plain(text)])[0] }

test suggestion {
  "the  shop opens"            => "the shop opens"
  "I pay $5.00, or (-3%)."     => `I pay ${number:decimal}, or ({number2:int}%).`
  `I tell "Ann 2" ("a ""b""")` => `I tell {text:quoted} ({text2:quoted})`
  "A4 2nd .5 1,000 2027-01-07" => "A4 2nd .5 1,000 2027-01-07"
  "from +3 to -4"              => `from {number:int} to {number2:int}`
  "99999999999999999999"       => `{number:decimal}`
  `{a:int} {4}`                => `{{a:int}} {{{number:int}}}`
  "50 km/h on 7/1/2027"        => `{number:int} {text:word} on {text2:word}`
  `/home a//b 5"/6" "yes/no"`  => `/home a//b 5"/6" {text:quoted}`
}

test "an example's values become blanks that are named after its columns" {
  sentence = `<a> cost <unit: price>p, or "<a>"`
  expect suggested([filled(sentence, "figs", "5"), filled(sentence, "pears", "7")])
    == [`{a:word} cost {unit__price:int}p, or {a2:quoted}`]

  expect suggested([filled("at <a>:<unit: price>", "9", "30")]) == [`at {a:word}`]
  expect suggested([filled("I buy <a>", "red figs", "")]) == ["I buy red figs"]
  expect suggested([filled("I pay <a>/kg", "5", "")]) == [`I pay {a:int}/kg`]
  expect suggested([filled("I drive <a>", "at km/h", "")]) == [`I drive at {text:word}`]
}

test "a value with a quote mark in it stays as it's written" {
  expect suggested([filled("a <a> nail", `x"`, "")]) == [`a x" nail`]
}

test "a blank's name is never one that a column has taken" {
  expect suggested([filled_by(Map.of_pairs([("number2", "1")]), "<number2> 2 3")])
    == [`{number2:int} {number:int} {number3:int}`]
}

test "sentences of one shape share a suggestion" {
  expect suggested([plain("I sell 1"), filled("I sell <a>", "2", ""), plain("I sell out")])
    == [`I sell {number:int}`, "I sell out"]
}

fn expect_a_fit(sentence: Sentence) {
  expect templates.parse(suggested([sentence])[0]).fits(words.split(sentence.text), :nothing)
}

test "any sentence fits its suggestion" (text: Text) { expect_a_fit(plain("x {text}")) }

// These are the pieces that mean something to a sentence or a template.
table Piece   | written: Str {
  space       | " "
  quote       | `"`
  open        | "("
  equals      | "="
  left        | `{`
  right       | `}`
  colon       | ":"
  minus       | "-"
  dot         | "."
  slash       | "/"
  backslash   | `\`
  escape      | `\/`
  digit       | "7"
  letter      | "é"
  placeholder | "<a>"
}

fn joined(pieces: [Piece]) -> Text { pieces.map(piece => piece.written).join("") }

test "an awkward sentence fits its suggestion" (sentence: List<Piece>, value: List<Piece>) {
  expect_a_fit(filled("x {joined(sentence)}", joined(value), ""))
}

fn steps_of(text: Str) -> List<Sentence> {
  feature = features.parse("f", "Scenario:\n{text}")
  feature.scenarios.flat_map(scenario => scenario.steps)
}

// In these features, / stands for a line break.
fn suggested_for(text: Str) -> List<Text> { suggested(steps_of(text.replace(" / ", "\n"))) }

test suggested_for {
  `Given a 1 / """ / """ / And a 2`                                 => [`a {number:int} {body:block}`, `a {number:int}`]
  `Given a / |b|c|d|e| / |1|1|1|1| / |-2|0.5|x|| / |3|3|3|3|`       => [`a {rows:table b:int | c:decimal | d:text | e:text}`]
  `Given a / |b| / And a / """ / """`                               => [`a {rows:table b:text}`, `a {body:block}`]
  `Given a / |b|c|d| / And a / |e|c| / |x|1| / And a / |b| / |0.5|` => [`a {rows:table b:decimal | c:int | d:text}`]
  `Given <rows> / |a\|b| / |<rows>| / Examples: / |rows| / |1|`     => [`{rows:int} {rows2:table a\|b:int}`]
}

// These are the pieces that mean something among a template's columns.
table NamePiece | written: Str {
  bar           | `\|`
  backslash     | `\`
  left          | `{`
  right         | `}`
  colon         | ":"
  slash         | "/"
  quote         | `"`
  kind          | ":int"
  spaces        | "  "
  ending        | ` {b:block}`
  letter        | "é"
}

test "a table suits its suggestion, whatever its columns are called" (
  sentence: List<Piece>,
  names: List<List<NamePiece>>,
) {
  var header = Set.of([Text("a")])
  for name in names {
    written = name.map(piece => piece.written).join("").trim()
    if not written.is_empty() { header.add(written) }
  }

  [step] = steps_of(
    "Given x {joined(sentence)}\n| {header.keys().join(" | ")} |\n|{" 1 |".repeat(header.size)}"
  ) else panic("expected one step")
  var known = phrases.Phrases<Int>.new()
  known.add(suggested([step])[0], 0)
  expect known.bind(step.text, step.below) is :bound(_)
}
