import /tests/helpers { refusal }
import ./syntax { SyntaxProblem }
import ./words

fn listed(sentences: [Sentence]) -> Text {
  sentences.map(sentence => "{sentence.line} {sentence.keyword} {sentence.text}").join("; ")
}

test "each scenario gets the background first and the shared cleanup last" {
  feature = parse(
    "shop.feature",
    """
      Feature: Shop
        As a grocer, I want: to know what's left.

        Cleanup:
          Then the shop closes
        Background: an open shop
          Given a shop

        # Scenario: commented out
        Scenario: Selling: one fig
          When I sell #1
          Cleanup:
            And I refund it
        Example: Waiting
          But nobody comes
      """,
  )

  expect feature.source == "shop.feature" and feature.title == "Shop"
  [selling, waiting] = feature.scenarios else panic("expected two scenarios")
  expect selling.title == "Selling: one fig" and selling.line == 10
  expect listed(selling.steps) == "7 Given a shop; 11 When I sell #1"
  expect listed(selling.cleanup) == "13 And I refund it; 5 Then the shop closes"
  expect listed(waiting.steps) == "7 Given a shop; 15 But nobody comes"
  expect listed(waiting.cleanup) == "5 Then the shop closes"
}

test "text from a word processor reads the same" {
  feature = parse("f", "\u{feff}SCENARIO : a\r\n\u{a0}\tGiven\u{a0}a shop\u{a0}\r\n")
  expect listed(feature.scenarios[0].steps) == "2 Given a shop"
}

test "Gherkin's other headings are accepted, and a scenario's title may read like a sentence" {
  feature = parse("f", "Scenario Template: When <a>\nGiven <a>\nScenarios:\n|a|\n|1|")
  [only] = feature.scenarios else panic("expected one scenario")
  expect only.title == "When 1" and listed(only.steps) == "2 Given 1"
  expect refusal("Scenario Template:\nGiven a") == (1, :no_examples)
}

test refusal {
  ""                                        => (1, :no_scenarios)
  "Feature: a\nBackground:\nGiven a"        => (1, :no_scenarios)
  "hello"                                   => (1, :unknown_line)
  "Given a"                                 => (1, :misplaced_sentence)
  "Feature: a\nSenario: b\nGiven c"         => (3, :misplaced_sentence)
  "Feature: a\nscenario: b\ngiven c"        => (3, :unknown_line)
  "Scenario: a\nGiven b\nThne c"            => (3, :unknown_line)
  "Scenario: a\nGivens b"                   => (2, :unknown_line)
  "Scenario: a\nGiven "                     => (2, :empty_sentence)
  "Scenario: a\nScenario: b\nGiven c"       => (1, :empty_section)
  "Scenario: a\nGiven b\nCleanup: close it" => (3, :empty_section)
  "Scenario: a\nGiven b\nCleanup: Then c"   => (3, :misplaced_sentence)
  "Background: Given a\nAnd b\nScenario: c\nThen d" => (1, :misplaced_sentence)
  "Scenario: a\nGiven b\nFeature: c"        => (3, :misplaced_heading)
  "Scenario: a\nGiven b\nBackground:\nGiven c" => (3, :misplaced_heading)
  "Background:\nGiven a\nBackground:\nGiven b" => (3, :misplaced_heading)
  "Scenario: a\nGiven b\nCleanup:\nThen c\nCleanup:\nThen d" => (5, :misplaced_heading)
}

test "a feature and its refusal keep the source's name as it's given" (source: Text) {
  name = " {source} "
  expect parse(name, "Scenario:\nGiven a").source == name
  expect parse(name, "") fails SyntaxError { source: reported, .. } and reported == name
}

test "a refusal says where it is" {
  expect "{SyntaxError { source: "shop.feature", line: 3, reason: :empty_section }}"
    == "shop.feature:3: there's no sentence under this heading"
}

test "each row of each table is one scenario, even if it repeats another" {
  feature = parse(
    "f",
    """
      Background:
        Given a <sale> sign
      Scenario Outline: Selling <count>
        When I sell <count> <fruit name>
        Examples: some
          | count | fruit name |
          | 1     | fig        |
          # | 2   | figs       |
          | 1     | fig        |
        Cleanup:
          Then I refund <count>
        Examples: in another order
          | fruit name | count | note |
          | pears      | 3     |      |
      """,
  )

  expect feature.scenarios.map(scenario => "{scenario.line} {scenario.title}")
    == ["7 Selling 1", "9 Selling 1", "14 Selling 3"]

  expect listed(feature.scenarios[2].steps) == "2 Given a <sale> sign; 4 When I sell 3 pears"
  expect listed(feature.scenarios[2].cleanup) == "11 Then I refund 3"
}

fn filled(sentence: Str, cells: Str) -> Text {
  parse("f", "Scenario:\nGiven {sentence}\nExamples:\n|a|b|\n{cells}").scenarios[0].steps[0].text
}

test filled {
  "<a><b> <a>", "|é|2|"                => "é2 é"
  "< a> <a > <a>", "|1|2|"             => "< a> <a > 1"
  "<a> # <b>", "|1|2|"                 => "1 # 2"
  "<a> <b>", "|<b>|<a>|"               => "<b> <a>"
  "x < <a> > y <> <<b>>", "|1|2|"      => "x < 1 > y <> <2>"
  "<a> <b>", `| x\|y | C:\dir\ |`      => `x|y C:\dir\`
  `"<a>" <b>`, `| a 5" nail | "x y" |` => `"a 5"" nail" "x y"`
  `say "<a>"`, "|||"                   => `say ""`
}

// These are the pieces that mean something to a table or a placeholder.
table CellPiece | written: Str | value: Str {
  letter        | "é"          | "é"
  spaced        | "x  y"       | "x  y"
  bar           | `\|`         | "|"
  backslash     | `\n`         | `\n`
  hash          | "#"          | "#"
  colon         | ":"          | ":"
  placeholder   | "<c0>"       | "<c0>"
}

test "each cell goes to its own column's placeholder" (cells: List<List<CellPiece>>) {
  var sentence = "x", names = "|x|", row = "|x|", expected = "x"
  for at, cell in cells {
    sentence += ";<c{at}>"
    names += " c{at} |"
    row += " {cell.map(piece => piece.written).join("")} |"
    expected += ";{cell.map(piece => piece.value).join("")}"
  }

  feature =
    parse("f", "Scenario:\nGiven {sentence}\nCleanup:\nThen {sentence}\nExamples:\n{names}\n{row}")
  [only] = feature.scenarios else panic("expected one scenario")
  expect (only.steps + only.cleanup).map(each => each.text) == [expected, expected]
}

test "a quoted placeholder gives back exactly its cell" (value: Text) {
  example = Example { line: 1, values: Map.of_pairs([("a", value)]) }
  sentence =
    example.fill(Sentence { line: 1, keyword: "Given", text: `say "<a>" "twice"` }, Set(), Set())
  expect words.split(sentence.text).map(words.unquote) == [none, some(value), some("twice")]
}

fn table_refusal(rows: Str) -> (Int, SyntaxProblem)? {
  refusal("Scenario Outline:\nGiven <a>\n{rows}")
}

test table_refusal {
  ""                                => (1, :no_examples)
  "| a |"                           => (1, :no_examples)
  "Cleanup:\n| a |"                 => (4, :misplaced_row)
  "Examples:"                       => (3, :no_examples)
  "Examples:\n| a |"                => (3, :no_examples)
  "Examples:\n| a |\n| 1"           => (5, :unfinished_row)
  "Examples:\n| a |\n| 1 \\|"       => (5, :unfinished_row)
  "Examples:\n| a |\n|"             => (5, :unfinished_row)
  "Examples:\n| a |\n1 |"           => (5, :unknown_line)
  "Examples:\n| a |\n| 1 | 2 |"     => (5, :uneven_row)
  "Examples:\n| a | a |\n| 1 | 2 |" => (4, :repeated_column("a"))
  "Examples:\n| b |\n| 1 |"         => (2, :unknown_column("a"))
  "Examples:\n| a |\n| |"           => (5, :empty_sentence)
  "Examples:\n| a |\n| 1 |\nThen b" => (6, :misplaced_sentence)
}

expect refusal("Examples:\n| a |\n| 1 |") == (1, :misplaced_heading)

test "a row on a heading's line isn't dropped as its title" {
  expect refusal("Scenario:\nGiven a\nExamples: | try |\n| 1 |\n| 2 |") == (3, :misplaced_row)
  expect refusal("Scenario:\nGiven a\nExamples:\n| try |\n| 1 |\nCleanup: | 2 |\nThen b")
    == (6, :misplaced_row)
}

type Piece = scenario | outline | background | cleanup | examples | row | sentence | comment

table piece_text(piece: Piece) -> Str {
  :scenario   => "Scenario:\nGiven a\n"
  :outline    => "Scenario Outline:\nGiven <a>\nExamples:\n|a|\n|1|\n"
  :background => "Background:\nGiven a\n"
  :cleanup    => "Cleanup:\nGiven a\n"
  :examples   => "Examples:\n|a|\n|1|\n|1|\n"
  :row        => "|1|\n"
  :sentence   => "Given a\n"
  :comment    => "# Given a\n"
}

// Returns the lines of the tables that are below sentences.
fn table_lines(scenarios: [Scenario]) -> Set<Int> {
  var lines = Set<Int>()
  for sentence in scenarios.flat_map(each => each.steps + each.cleanup) {
    if sentence.below is some(:table(written)) {
      lines.add(written.header.line)
      lines.extend(written.rows.map(row => row.line))
    }
  }

  lines
}

test "an accepted feature loses no sentence, and has each row once" (pieces: List<Piece>) {
  var text = "Feature: f\n"
  for piece in pieces {
    // A piece that's refused is left out, so that long features get tried.
    longer = text + piece_text(piece)
    if refusal(longer + piece_text(:scenario)) is none { text = longer }
  }

  text += piece_text(:scenario)
  scenarios = parse("f", text).scenarios
  kept = Set.of(scenarios.flat_map(each => (each.steps + each.cleanup).map(step => step.line)))
  var is_in_examples = false
  for index, content in text.lines() {
    expect kept.has(index + 1) == content.starts_with("Given")
    if content.ends_with(":") { is_in_examples = content == "Examples:" }
    if content == "|1|" {
      expect scenarios.count(scenario => scenario.line == index + 1) == Int(is_in_examples)
      expect table_lines(scenarios).has(index + 1) == not is_in_examples
    }

    if content == "|a|" {
      expect not scenarios.any(scenario => scenario.line == index + 1)
    }
  }
}

test "a lost line ending never costs a row of values its scenario" (pieces: List<(Piece, Bool)>) {
  var text: Text = piece_text(:scenario)
  for (piece, is_joined) in pieces {
    (first, rest) = piece_text(piece).cut('\n')
    longer = "{text}{first}{if is_joined { " " } else { "\n" }}{rest else ""}"
    if longer.ends_with("\n") and refusal(longer) is none { text = longer }
  }

  lines = text.lines()
  scenarios = parse("f", text).scenarios
  from_rows = scenarios.count(scenario => lines[scenario.line - 1] == "|1|")
  below_sentences = table_lines(scenarios).count(line => lines[line - 1] == "|1|")
  expect from_rows + below_sentences == text.count("|1|")
}

test "a line can't hide behind a break that only an editor shows" {
  stray = each("\r", "\u{b}", "\u{c}", "\u{85}", "\u{2028}", "\u{2029}")
  hidden = each("Then c", "| 1 |", "Scenario: d")
  expect refusal("Scenario: a{stray}{hidden}\nGiven b") == (1, :stray_line_break)
  expect refusal("Scenario: a\nGiven b\n# one{stray}# two{stray}  {hidden}")
    == (3, :stray_line_break)
  expect refusal("Feature:\nAs a grocer{stray}{hidden}\nScenario:\nGiven b")
    == (2, :stray_line_break)
}

expect refusal("Feature: a\u{2028}As a grocer\r\r\nScenario: b\r\r\n\u{c}Given c\r") is none

fn description_refusal(lines: Str) -> (Int, SyntaxProblem)? {
  refusal("Feature: Shop\n{lines}\nScenario: Open\nGiven a shop")
}

test "a mistyped first scenario isn't skipped as description" {
  mistyped = each(
    "Scenario 1: Empty",
    "Scenario1: Empty",
    "GIVEN a shop",
    "Given: a shop",
    "when it rains",
    "Background",
    "@skip",
  )

  expect description_refusal(mistyped) == (2, :keyword_in_description)
  expect description_refusal("Senario: Empty\ngiven a shop") == (3, :keyword_in_description)
  expect description_refusal("Given a shop") == (2, :misplaced_sentence)
}

test "a refused description says how to keep honest prose" {
  error = SyntaxError { source: "f", line: 2, reason: :keyword_in_description }
  expect "{error}".ends_with("reword the line or make it a comment")
}

test "a description may hold prose that's close to a keyword" {
  feature = parse(
    "f",
    """
      Feature: Shop
        As a grocer I want to know the stock
        and the takings.
        * Examples are below.
        Givens are few.
        Feature flags are off.
        # when it rains
      Scenario: When the shop is empty
        Given a shop
      """,
  )

  [only] = feature.scenarios else panic("expected one scenario")
  expect only.title == "When the shop is empty" and listed(only.steps) == "9 Given a shop"
}

type Casing = as_usual | lower | upper | swapped

fn in_case(word: Str, casing: Casing) -> Text {
  match casing {
    :as_usual => word
    :lower => word.lower_ascii()
    :upper => word.upper_ascii()
    :swapped => word[..1].lower_ascii() + word[1..].upper_ascii()
  }
}

// What may come between a line's first word and the rest.
table Gap | written: Str {
  space   | " "
  colon   | ": "
  number  | " 1: "
  digit   | "1: "
  dash    | "—"
  comma   | ", "
}

table Opening | written: Str {
  given       | "Given"
  when        | "When"
  then        | "Then"
  background  | "Background"
  cleanup     | "Cleanup"
  scenario    | "Scenario"
  outline     | "Scenario Outline"
  scenarios   | "Scenarios"
  example     | "Example"
  examples    | "Examples"
  tag         | "@slow"
}

test "however a first scenario is typed, its lines are used or refused" (
  typed: List<(Opening, Casing, Gap)>,
) {
  var text = "Feature: f\nAs a grocer\n"
  for (opening, casing, gap) in typed {
    line = "{in_case(opening.written, casing)}{gap.written}a shop"
    longer = "{text}  {line}\n"

    // A line that's refused is left out, so that the later ones get tried.
    feature = parse("f", longer + "Given a\nScenario:\nGiven b") catch _ {
      parse("f", longer + "Scenario:\nGiven b") catch _ { continue }
    }

    // It's used if it's a sentence of some scenario, or the heading of the sentence below it.
    number = longer.lines().size
    kept = feature.scenarios.flat_map(each => (each.steps + each.cleanup).map(step => step.line))
    expect kept.has(number) or (kept.has(number + 1) and gap.written.has(':'))
    text = longer
  }
}

test "a word that only begins with a keyword is prose" (casing: Casing, gap: Gap) {
  word = each(Opening.all.filter(opening => opening is not :outline | :tag)).written
  line = "{in_case(word, casing)}{each("ish", "é")}{gap.written}a shop"
  expect description_refusal(line) is none
}

const greeting = "Scenario Outline: Greeting\nWhen I greet \"<name>\"\nExamples:\n| name |\n| Ann |"

test "a column's placeholder is refused in a sentence that's never filled" {
  heading = each("Background:", "Cleanup:", "Scenario: First")
  text = "{heading}\nGiven a customer \"<name>\"\n{greeting}"
  expect parse("f", text) fails SyntaxError(error)
    and error.line == 2
    and "{error}".contains("<name>")
}
