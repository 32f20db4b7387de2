import ./syntax { SyntaxProblem }

fn listed(sentences: [Sentence]) -> Text {
  sentences.map(sentence => "{sentence.line} {sentence.keyword} {sentence.text}").join("; ")
}

test "each scenario gets the background first and the shared cleanup last" {
  feature = parse(
    "shop.feature",
    """
      Feature: Shop
        As a grocer, I want: to know what's left.

        Cleanup:
          Then the shop closes
        Background: an open shop
          Given a shop

        # Scenario: commented out
        Scenario: Selling: one fig
          When I sell #1
          Cleanup:
            And I refund it
        Example: Waiting
          But nobody comes
      """,
  )

  expect feature.source == "shop.feature" and feature.title == "Shop"
  [selling, waiting] = feature.scenarios else panic("expected two scenarios")
  expect selling.title == "Selling: one fig" and selling.line == 10
  expect listed(selling.steps) == "7 Given a shop; 11 When I sell #1"
  expect listed(selling.cleanup) == "13 And I refund it; 5 Then the shop closes"
  expect listed(waiting.steps) == "7 Given a shop; 15 But nobody comes"
  expect listed(waiting.cleanup) == "5 Then the shop closes"
}

test "text from a word processor reads the same" {
  feature = parse("f", "\u{feff}SCENARIO : a\r\n\u{a0}\tGiven\u{a0}a shop\u{a0}\r\n")
  expect listed(feature.scenarios[0].steps) == "2 Given a shop"
}

fn refusal(text: Str) -> (Int, SyntaxProblem)? {
  _ = parse("f", text) catch error { return (error.line, error.reason) }
  none
}

test refusal {
  ""                                      => (1, :no_scenarios)
  "Feature: a\nBackground:\nGiven a"      => (1, :no_scenarios)
  "hello"                                 => (1, :unknown_line)
  "Given a"                               => (1, :misplaced_sentence)
  "Feature: a\nSenario: b\nGiven c"       => (3, :misplaced_sentence)
  "Feature: a\nscenario: b\ngiven c"      => (3, :unknown_line)
  "Scenario: a\nGiven b\nThne c"          => (3, :unknown_line)
  "Scenario: a\nGivens b"                 => (2, :unknown_line)
  "Scenario: a\nGiven "                   => (2, :empty_sentence)
  "Scenario: a\nScenario: b\nGiven c"     => (1, :empty_section)
  "Scenario: a\nGiven b\nCleanup: Then c" => (3, :empty_section)
  "Scenario: a\nGiven b\nFeature: c"      => (3, :misplaced_heading)
  "Scenario: a\nGiven b\nBackground:\nGiven c" => (3, :misplaced_heading)
  "Background:\nGiven a\nBackground:\nGiven b" => (3, :misplaced_heading)
  "Scenario: a\nGiven b\nCleanup:\nThen c\nCleanup:\nThen d" => (5, :misplaced_heading)
}

test "a refusal says where it is" {
  expect "{SyntaxError { source: "shop.feature", line: 3, reason: :empty_section }}"
    == "shop.feature:3: there's no sentence under this heading"
}
