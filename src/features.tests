// Reads headings, sentences and descriptions. The tests of examples are in tests/examples/.
import /tests/helpers { listed, refusal }
import ./faults { SyntaxProblem }

test "each scenario gets the background first and the shared cleanup last" {
  feature = parse(
    "shop.feature",
    """
      Feature: Shop
        As a grocer, I want: to know what's left.

        Cleanup:
          Then the shop closes
        Background: an open shop
          Given a shop

        # Scenario: commented out
        Scenario: Selling: one fig
          When I sell #1
          Cleanup:
            And I refund it
        Example: Waiting
          But nobody comes
      """,
  )

  expect feature.source == "shop.feature" and feature.title == "Shop"
  [selling, waiting] = feature.scenarios else panic("expected two scenarios")
  expect selling.title == "Selling: one fig" and selling.line == 10
  expect listed(selling.steps) == "7 Given a shop; 11 When I sell #1"
  expect listed(selling.cleanup) == "13 And I refund it; 5 Then the shop closes"
  expect listed(waiting.steps) == "7 Given a shop; 15 But nobody comes"
  expect listed(waiting.cleanup) == "5 Then the shop closes"
}

test "a byte order mark, CR LF and no-break spaces don't change how a feature is read" {
  feature = parse("f", "\u{feff}SCENARIO : a\r\n\u{a0}\tGiven\u{a0}a shop\u{a0}\r\n")
  expect listed(feature.scenarios[0].steps) == "2 Given a shop"
}

test "Gherkin's other headings are accepted, and a scenario's title may read like a sentence" {
  feature = parse("f", "Scenario Template: When <a>\nGiven <a>\nScenarios:\n|a|\n|1|")
  [only] = feature.scenarios else panic("expected one scenario")
  expect only.title == "When 1" and listed(only.steps) == "2 Given 1"
  expect refusal("Scenario Template:\nGiven a") == (1, :no_examples)
}

test refusal {
  ""                                        => (1, :no_scenarios)
  "Feature: a\nBackground:\nGiven a"        => (1, :no_scenarios)
  "hello"                                   => (1, :unknown_line)
  "Given a"                                 => (1, :misplaced_sentence)
  "Feature: a\nSenario: b\nGiven c"         => (3, :misplaced_sentence)
  "Feature: a\nscenario: b\ngiven c"        => (3, :unknown_line)
  "Scenario: a\nGiven b\nThne c"            => (3, :unknown_line)
  "Scenario: a\nGivens b"                   => (2, :unknown_line)
  "Scenario: a\nGiven "                     => (2, :empty_sentence)
  "Scenario: a\nScenario: b\nGiven c"       => (1, :empty_section)
  "Scenario: a\nGiven b\nCleanup: close it" => (3, :empty_section)
  "Scenario: a\nGiven b\nCleanup: Then c"   => (3, :misplaced_sentence)
  "Background: Given a\nAnd b\nScenario: c\nThen d" => (1, :misplaced_sentence)
  "Scenario: a\nGiven b\nFeature: c"        => (3, :misplaced_heading)
  "Scenario: a\nGiven b\nBackground:\nGiven c" => (3, :misplaced_heading)
  "Background:\nGiven a\nBackground:\nGiven b" => (3, :misplaced_heading)
  "Scenario: a\nGiven b\nCleanup:\nThen c\nCleanup:\nThen d" => (5, :misplaced_heading)
}

test "a feature and its refusal keep the source's name as it's given" (source: Text) {
  name = " {source} "
  expect parse(name, "Scenario:\nGiven a").source == name
  expect parse(name, "") fails SyntaxError { source: reported, .. } and reported == name
}

test "a refusal says where it is" {
  expect "{SyntaxError { source: "shop.feature", line: 3, reason: :empty_section }}"
    == "shop.feature:3: there's no sentence under this heading"
}

type Piece = scenario | outline | background | cleanup | examples | row | sentence | comment

table piece_text(piece: Piece) -> Str {
  :scenario   => "Scenario:\nGiven a\n"
  :outline    => "Scenario Outline:\nGiven <a>\nExamples:\n|a|\n|1|\n"
  :background => "Background:\nGiven a\n"
  :cleanup    => "Cleanup:\nGiven a\n"
  :examples   => "Examples:\n|a|\n|1|\n|1|\n"
  :row        => "|1|\n"
  :sentence   => "Given a\n"
  :comment    => "# Given a\n"
}

// Returns the lines of the tables that are below sentences.
fn table_lines(scenarios: [Scenario]) -> Set<Int> {
  var lines = Set<Int>()
  for sentence in scenarios.flat_map(each => each.steps + each.cleanup) {
    if sentence.below is some(:table(written)) {
      lines.add(written.header.line)
      lines.extend(written.rows.map(row => row.line))
    }
  }

  lines
}

test "an accepted feature loses no sentence, and has each row once" (pieces: List<Piece>) {
  var text = "Feature: f\n"
  for piece in pieces {
    // A piece that's refused is left out, so that long features get tried.
    longer = text + piece_text(piece)
    if refusal(longer + piece_text(:scenario)) is none { text = longer }
  }

  text += piece_text(:scenario)
  scenarios = parse("f", text).scenarios
  kept = Set.of(scenarios.flat_map(each => (each.steps + each.cleanup).map(step => step.line)))
  var is_in_examples = false
  for index, content in text.lines() {
    expect kept.has(index + 1) == content.starts_with("Given")
    if content.ends_with(":") { is_in_examples = content == "Examples:" }
    if content == "|1|" {
      expect scenarios.count(scenario => scenario.line == index + 1) == Int(is_in_examples)
      expect table_lines(scenarios).has(index + 1) == not is_in_examples
    }

    if content == "|a|" {
      expect not scenarios.any(scenario => scenario.line == index + 1)
    }
  }
}

test "a lost line ending never costs a row of values its scenario" (pieces: List<(Piece, Bool)>) {
  var text: Text = piece_text(:scenario)
  for (piece, is_joined) in pieces {
    (first, rest) = piece_text(piece).cut('\n')
    longer = "{text}{first}{if is_joined { " " } else { "\n" }}{rest else ""}"
    if longer.ends_with("\n") and refusal(longer) is none { text = longer }
  }

  lines = text.lines()
  scenarios = parse("f", text).scenarios
  from_rows = scenarios.count(scenario => lines[scenario.line - 1] == "|1|")
  below_sentences = table_lines(scenarios).count(line => lines[line - 1] == "|1|")
  expect from_rows + below_sentences == text.count("|1|")
}

test "a line can't hide behind a break that only an editor shows" {
  stray = each("\r", "\u{b}", "\u{c}", "\u{85}", "\u{2028}", "\u{2029}")
  hidden = each("Then c", "| 1 |", "Scenario: d")
  expect refusal("Scenario: a{stray}{hidden}\nGiven b") == (1, :stray_line_break)
  expect refusal("Scenario: a\nGiven b\n# one{stray}# two{stray}  {hidden}")
    == (3, :stray_line_break)
  expect refusal("Feature:\nAs a grocer{stray}{hidden}\nScenario:\nGiven b")
    == (2, :stray_line_break)
}

expect refusal("Feature: a\u{2028}As a grocer\r\r\nScenario: b\r\r\n\u{c}Given c\r") is none

fn description_refusal(lines: Str) -> (Int, SyntaxProblem)? {
  refusal("Feature: Shop\n{lines}\nScenario: Open\nGiven a shop")
}

test "a mistyped first scenario isn't skipped as description" {
  mistyped = each(
    "Scenario 1: Empty",
    "Scenario1: Empty",
    "GIVEN a shop",
    "Given: a shop",
    "when it rains",
    "Background",
    "@skip",
  )

  expect description_refusal(mistyped) == (2, :keyword_in_description)
  expect description_refusal("Senario: Empty\ngiven a shop") == (3, :keyword_in_description)
  expect description_refusal("Given a shop") == (2, :misplaced_sentence)
}

test "a refused description says how to keep honest prose" {
  error = SyntaxError { source: "f", line: 2, reason: :keyword_in_description }
  expect "{error}".ends_with("reword the line or make it a comment")
}

test "a description may hold prose that's close to a keyword" {
  feature = parse(
    "f",
    """
      Feature: Shop
        As a grocer I want to know the stock
        and the takings.
        * Examples are below.
        Givens are few.
        Feature flags are off.
        # when it rains
      Scenario: When the shop is empty
        Given a shop
      """,
  )

  [only] = feature.scenarios else panic("expected one scenario")
  expect only.title == "When the shop is empty" and listed(only.steps) == "9 Given a shop"
}

type Casing = as_usual | lower | upper | swapped

fn in_case(word: Str, casing: Casing) -> Text {
  match casing {
    :as_usual => word
    :lower => word.lower_ascii()
    :upper => word.upper_ascii()
    :swapped => word[..1].lower_ascii() + word[1..].upper_ascii()
  }
}

// What may come between a line's first word and the rest.
table Gap | written: Str {
  space   | " "
  colon   | ": "
  number  | " 1: "
  digit   | "1: "
  dash    | "—"
  comma   | ", "
}

table Opening | written: Str {
  given       | "Given"
  when        | "When"
  then        | "Then"
  background  | "Background"
  cleanup     | "Cleanup"
  scenario    | "Scenario"
  outline     | "Scenario Outline"
  scenarios   | "Scenarios"
  example     | "Example"
  examples    | "Examples"
  tag         | "@slow"
}

test "however a first scenario is typed, its lines are used or refused" (
  typed: List<(Opening, Casing, Gap)>,
) {
  var text = "Feature: f\nAs a grocer\n"
  for (opening, casing, gap) in typed {
    line = "{in_case(opening.written, casing)}{gap.written}a shop"
    longer = "{text}  {line}\n"

    // A line that's refused is left out, so that the later ones get tried.
    feature = parse("f", longer + "Given a\nScenario:\nGiven b") catch _ {
      parse("f", longer + "Scenario:\nGiven b") catch _ { continue }
    }

    // It's used if it's a sentence of some scenario, or the heading of the sentence below it.
    number = longer.lines().size
    kept = feature.scenarios.flat_map(each => (each.steps + each.cleanup).map(step => step.line))
    expect kept.has(number) or (kept.has(number + 1) and gap.written.has(':'))
    text = longer
  }
}

test "a word that only begins with a keyword is prose" (casing: Casing, gap: Gap) {
  word = each(Opening.all.filter(opening => opening is not :outline | :tag)).written
  line = "{in_case(word, casing)}{each("ish", "é")}{gap.written}a shop"
  expect description_refusal(line) is none
}
