import sentences { Plan }
import ./helpers { passed_steps, phrases_of, plan_of, problems_of, run }

fn plan_of_two(templates: [Str], first: Str, second: Str) -> Plan<Int> {
  features = [sentences.parse("f0", first), sentences.parse("f1", second)]
  sentences.plan(phrases_of(templates), features)
}

test "each wording problem is listed once, with its line" {
  plan = plan_of([`I pay {a:int}`, `I {verb:word} 5`], """
    Background:
      Given a till
    Scenario:
      When I pay <sum>
      Cleanup:
        Then I leave
      Examples:
        | sum  |
        | 4    |
        | 5    |
        | 5    |
        | nine |
    """)

  expect problems_of(plan) == [
    "f:2: undefined: a till",
    "f:6: undefined: I leave",
    "f:4: ambiguous: I pay 5 (fits `I pay \{a:int}` and `I \{verb:word} 5`)",
    "f:4: undefined: I pay nine",
  ]
}

test "a template is unused only if no feature uses it" {
  plan =
    plan_of_two(["a", "b", "c", "d"], "Scenario:\nGiven a", "Scenario:\nGiven x\nCleanup:\nThen c")
  expect plan.unused == ["b", "d"]
}

test "a template that always loses is unused, but one in a tie isn't" {
  plan = plan_of([`{a:word}`, `{a:int}`, `{b:int}`], "Scenario:\nGiven 1")
  expect plan.unused == [`{a:word}`]
}

test "a template that's registered twice makes its sentences ambiguous" {
  expect plan_of(["a", "a"], "Scenario:\nGiven a").problems[0].rivals == ["a", "a"]
}

test "registering the suggestions binds every sentence" {
  text = """
    Scenario:
      Given a shop called "Fig & Co"
      When I sell <count> <fruit> for $<price>
      Examples:
        | count | fruit | price |
        | 1     | fig   | 0.50  |
        | 2     | pears | 1.25  |
    """

  suggestions = plan_of([], text).suggestions
  expect suggestions
    == [`a shop called {text:quoted}`, `I sell {count:int} {fruit:word} for ${price:decimal}`]

  plan = plan_of(suggestions.map(each => each[..]), text)
  expect plan.problems.is_empty() and plan.suggestions.is_empty() and plan.unused.is_empty()
}

test "an ambiguous sentence gets no suggestion" {
  expect plan_of(["a", "a"], "Scenario:\nGiven a").suggestions.is_empty()
}

test "bad wording is found in every feature, and in a cleanup as in a step" {
  text = "Scenario:\nGiven a\nCleanup:\nThen b"
  plan = plan_of_two([], text, text)
  expect problems_of(plan)
    == ["f0:2: undefined: a", "f0:4: undefined: b", "f1:2: undefined: a", "f1:4: undefined: b"]

  expect plan.suggestions == ["a", "b"]
}

// Sentences that are made of these often share a shape, or fit each other's suggestions.
table Word           | written: Str {
  plain              | "fig"
  int                | "7"
  decimal            | "0.5"
  price              | "$7,"
  quoted             | `"a b"`
  slashed            | "fig/7"
  brace              | `{n:int}`
  placeholder        | "<a>"
  quoted_placeholder | `"<a>"`
}

type Wording = List<Word> where 1 <= it.size <= 3

test "no sentence is undefined once the suggestions are registered" (
  first: Wording,
  more: List<Wording>,
) {
  var text = "Scenario:\n"
  for wording in [first].list() + more {
    text += "Given {wording.map(word => word.written).join(" ")}\n"
  }

  text += "Examples:\n| a |\n| 7 |\n| fig |\n| red figs |\n| 5\" |"

  suggestions = plan_of([], text).suggestions
  plan = plan_of(suggestions.map(each => each[..]), text)
  expect plan.suggestions.is_empty() and plan.problems.all(problem => problem.rivals.size >= 2)
}

test "a suggestion can take sentences from a template that works" {
  (working, suggested) = (`I sell {count:int} {fruit:word}`, `I sell {number:decimal} figs`)
  text = "Scenario:\nGiven I sell 3 figs\nScenario:\nGiven I sell 2.5 figs"
  plan = plan_of([working], text)
  expect run(plan).0 == [:passed, :blocked] and plan.suggestions == [suggested]

  expect passed_steps([working, suggested], text).map(step => step.tag) == [1, 1]
  expect plan_of([working, suggested], text).unused == [working]
}

test "two suggestions can tie with each other" {
  text = "Scenario:\nGiven <who> buys figs\nAnd Ann buys <what>\nExamples:\n|who|what|\n|Ann|figs|"
  suggestions = plan_of([], text).suggestions
  expect suggestions == [`{who:word} buys figs`, `Ann buys {what:word}`]
  expect plan_of(suggestions.map(each => each[..]), text).problems.map(problem => problem.rivals)
    == [suggestions, suggestions]
}
