// Follows an example's value from its cell, through the quote marks around it, to the step.
import /src/examples { Example }
import /src/words
import ../helpers { feature_of, given, plan_of }
import ../quoting { Sign, blank_texts }

// Returns what the blank `v` gets from an outline's one sentence, or none if that isn't bound.
fn arrival(template: Str, sentence: Str, header: Str, row: Str) -> Text? {
  plan = plan_of([template], given("{sentence}\nExamples:\n{header}\n{row}"))
  :bound(step) = plan.scenarios[0].steps[0].binding else return none
  step.text("v")
}

test arrival {
  `I order "{v:word}" nails`, `I order "<a>" nails`, "|a|", `|5"|`           => `5"`
  `I see "Dear {v:word}"`, `I see "Dear <a>"`, "|a|", `|O"Neil|`             => `O"Neil`
  `I find from:{v:quoted}`, `I find from:"<a>"`, "|a|", `|a""b|`             => none
  `I find from:{v:quoted}`, `I find from:"<a>"`, "|a|", `|5"|`               => none
  `I find from:"{v:word}"`, `I find from:"<a>"`, "|a|", `|a""b|`             => `a""b`
  `I post {v:word}`, `I post {"to":"<a>"}`, "|a|", `|O\"Neil|`               => `{"to":"O\"Neil"}`
  `I find {v:quoted}`, `I find <sign>"<a>"`, "|sign|a|", `||a""b|`           => `a""b`
  `I cut {n:int} {v:quoted}`, `I cut <w (")> "<a>"`, `|w (")|a|`, `|1|a""b|` => `a""b`
}

test "a quoted placeholder gives back exactly its cell" (value: Text) {
  example = Example { line: 1, values: Map.of_pairs([("a", value)]) }
  (sentence, _) = example.fill_wording(`say "<a>" "twice"`, 1)
  expect words.split(sentence).map(words.unquote) == [none, some(value), some("twice")]
}

test "a value's marks are doubled in the outline's quote, unless an earlier value's takes its mark" {
  rows = [`x`, `5"`, `"x"`, `"x`].map(a => "| {a} | y\"z |").join("\n")
  feature = feature_of(given("say <a> \"<b>\"\nExamples:\n| a | b |\n{rows}"))
  expect feature.scenarios.map(scenario => scenario.steps[0].text)
    == [`say x "y""z"`, `say 5" "y""z"`, `say "x" "y""z"`, `say "x "y"z"`]
}

test "a title has its cell as it's written" {
  feature = feature_of("Scenario: A \"<a>\"\nGiven b\nExamples:\n|a|\n|5\" nail|")
  expect feature.scenarios[0].title == `A "5" nail"`
}

// What may come before the opening mark, as it's written in the outline and as it's filled in.
table Lead   | written: Str | filled: Str | opens_quote: Bool {
  nothing    | ""           | ""          | true
  bracket    | "("          | "("         | true
  equals     | "to="        | "to="       | true
  colon      | "to:"        | "to:"       | false
  json       | `{"to":`     | `{"to":`    | false
  empty_cell | "<empty>"    | ""          | true
  cell       | `<to (")>`   | "to="       | true
}

table Piece | written: Str {
  letter    | "é"
  mark      | `"`
  two_marks | `""`
  bracket   | "("
  spaced    | "x y"
}

test "a cell between any two marks arrives unchanged" (lead: Lead, pieces: List<Piece>) {
  cell = pieces.map(piece => piece.written).join("")
  (left, right) = each(("", ""), ("Mr-", "!"), ("Dear ", " again"))
  quoted = "\"{left}<the cell>{right}\""
  header = `| the cell | empty | to (") |`
  row = "| {cell} | | to= |"
  sentence = "say {lead.written}{quoted},"
  before = "say {lead.filled.replace(`{`, `{{`)}"

  // Where no quote opens, a space ends the word, and a `quoted` blank takes no further marks.
  value = "{left}{cell}{right}"
  is_one_word = lead.opens_quote or not value.has(' ')
  is_quoted = is_one_word and (lead.opens_quote or not value.has('"'))
  expect arrival("{before}\{v:quoted},", sentence, header, row)
    == if is_quoted { some(value) } else { none }

  if is_one_word {
    is_word = not cell.is_empty() and not cell.starts_with(`"`) and not cell.has(' ')
    expect arrival("{before}\"{left}\{v:word}{right}\",", sentence, header, row)
      == if is_word { some(cell) } else { none }
  }

  feature = feature_of("Scenario: {sentence}\nGiven a\nExamples:\n{header}\n{row}")
  expect feature.scenarios[0].title == "say {lead.filled}\"{value}\","
}

fn word_arrival(template: Str, sentence: Str) -> Text? {
  arrival(template, sentence, "|unused|", "||")
}

expect word_arrival(`I post body:{v:word}`, `I post body:{"name":""}`) == `{"name":""}`

test "a word that's outside its template's quotes arrives as it's written" (pieces: List<Piece>) {
  word = "é" + pieces.filter(piece => piece is not :spaced).map(piece => piece.written).join("")
  (prefix, suffix) =
    each(("", ""), ("body:", ""), ("", ","), ("(", ")"), ("", `"`), (`"a"`, ""), (`to:"`, `"`))

  expect word_arrival("say {prefix}\{v:word}{suffix}", "say {prefix}{word}{suffix}") == word
}

test "a value that ends in a sign leaves the next quote whole" {
  sentence = `I send token:"<t>" as "<who>"`
  expect arrival(`I send token:{t:quoted} as {v:quoted}`, sentence, "|t|who|", `|YQ==|O"Neil|`)
    == `O"Neil`
}

// What may come earlier in a quote's word, as it's written in the outline and as it's filled in.
table Earlier  | written: Str   | filled: Str {
  letter       | "é"            | "é"
  mark         | `5"`           | `5"`
  quote        | `="x y"`       | `="x y"`
  token        | `:"YQ=="`      | `:"YQ=="`
  cell_mark    | "<inch>"       | `5"`
  cell_quote   | "=<pair>"      | `="x y"`
  across_cells | "=<from> <to>" | `="x y"`
  half_written | `=<from> y"`   | `="x y"`
}

test "a mark after a sign opens a quote just if its word has an even number before it" (
  earlier: List<Earlier>,
  sign: Sign,
) {
  // After an odd number of marks, a token's last mark would open a quote.
  var written = "", filled = ""
  for piece in earlier {
    if piece is :token and filled.count(`"`) % 2 == 1 { continue }
    written += piece.written
    filled += piece.filled
  }

  opens = filled.count(`"`) % 2 == 0
  before = "say 6\" {filled}{sign.written}"
  sentence = "say 6\" {written}{sign.written}\"<cell>\""
  (header, row) = ("| inch | pair | from | to | cell |", `| 5" | "x y" | "x | y" | a""b |`)

  // The sentence, a template with a blank in the quote, and the filling all have to agree.
  expect blank_texts("{before}\{v:quoted}", "{before}\"Ann Lee\"")
    == if opens { some([Text("Ann Lee")].list()) } else { none }
  expect arrival("{before}\{v:quoted}", sentence, header, row)
    == if opens { some(`a""b`) } else { none }
  expect arrival("{before}\"\{v:word}\"", sentence, header, row) == `a""b`
}
