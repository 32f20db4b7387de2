// Follows a template whose words list spellings, from its sentences to the report.
import random
import sentences { Report }
import ./helpers { given, phrases_of, plan_of }

const figs = `there is/are {n:int} fig/figs`

fn report_of(templates: [Str], text: Str) -> Report {
  plan_of(templates, given(text)).run(() => 0, (edit _, _) => {})
}

// Runs a sentence as a scenario of its own, and says which template took it, or why none did.
fn taker(templates: [Str], sentence: Str) -> Text {
  var ran = List<Text>()
  report =
    plan_of(templates, given(sentence)).run(() => 0, (edit _, step) => ran.push(step.template))
  if report.has_passed() { ran.join(" and ") } else { "{report.scenarios[0].steps[0].outcome}" }
}

test "a word fits any of its spellings, and the step only gets the blanks' values" {
  (sentence, n) = each(("there is 1 fig", 1), ("there are 2 figs", 2), ("there is 3 figs", 3))
  expect taker([figs], sentence) == figs
  :bound(step) = phrases_of([figs]).bind(sentence) else panic("it isn't bound")
  expect step.arguments == [sentences.Argument { name: "n", value: :int(n) }]
}

test "a word fits nothing but its spellings" {
  sentence = each("there were 2 figs", "there are 2 Figs", "there are 2 figs.", "there are 2")
  expect taker([figs], sentence) == "undefined"
}

test "a template is used or unused as a whole, and is shown as it was registered" {
  expect plan_of([figs], given("there is 1 fig")).unused.is_empty()
  expect plan_of([figs], given("there were 2 figs")).unused == [figs]
  expect "{report_of([figs], "there were 2 figs")}".contains(figs)
}

test "a word may have more than two spellings" {
  seeing = `I see a/an/the {what:word}`
  for sentence in ["I see a fig", "I see an owl", "I see the owl"] {
    expect taker([seeing], sentence) == seeing
  }

  expect taker([seeing], each("I see th owl", "I see owl")) == "undefined"
}

test "punctuation belongs to the spelling that it's written in" {
  packing = `{n:int} box,/boxes, packed`
  expect taker([packing], each("1 box, packed", "2 boxes, packed")) == packing
  expect taker([packing], "2 boxes packed") == "undefined"
  expect taker(["a box/boxes,"], "a box,") == "undefined"
}

test "listing a spelling twice does no harm" {
  expect taker(["one fig/fig"], "one fig") == "one fig/fig"
}

test "a word with spellings counts as one fixed word" {
  any_verb = `there {verb:word} {n:int} figs`
  expect taker([figs, any_verb], "there are 2 figs") == figs
  expect taker([figs, any_verb], "there were 2 figs") == any_verb

  any_amount = `there are {n:decimal} figs`
  expect taker([figs, any_amount], "there are 2 figs") == figs
  expect taker([figs, any_amount], "there are 2.5 figs") == any_amount
}

test "a word with spellings is exactly as narrow as any other fixed word" {
  listing = each(figs, `there are/is {n:int} figs/fig`)
  plain = `there are {n:int} figs`
  both = if each(false, true) { [listing, plain] } else { [plain, listing] }
  expect taker(both, "there are 2 figs") == "ambiguous"
  expect plan_of(both, given("there are 2 figs")).problems[0].rivals == both.map(text => Text(text))
  expect taker(both, "there is 1 fig") == listing
}

test "an example's values may be spellings" {
  outline = """
    there <verb> <n> <noun>
    Examples:
      | verb | n | noun |
      | is   | 1 | fig  |
      | are  | 2 | figs |
      | are  | 2 | nuts |
    """

  expect report_of([figs], outline).scenarios.map(result => result.status)
    == [:passed, :passed, :blocked]
}

const prices = `the price/prices is/are {t:table item:text | price/kg:decimal}`

type Usd = Decimal(2)

test "a column's name lists no spellings" {
  text = "the prices are\n| item | price/kg |\n| figs | 2 |"
  expect taker([prices], text) == prices
  :bound(step) =
    plan_of([prices], given(text)).scenarios[0].steps[0].binding else panic("it has run")
  expect step.rows("t").map(row => row.decimal<Usd>("price/kg")) == [2]
}

test "a column that's named with a slash isn't matched by half of its name" {
  text = "the prices are\n| item | price |\n| figs | 2 |"
  expect taker([prices], text) == "mismatched"
  expect plan_of([prices], given(text)).problems.map(problem => problem.text)
    == ["the column `price/kg` is missing", "the column `price` is unexpected"]
}

test "a word with an empty spelling, a blank or a quote mark lists none" {
  known = ["I open /home", `I pay {n:int}/kg`, `I say "yes/no"`]
  for at, sentence in ["I open /home", "I pay 5/kg", `I say "yes/no"`] {
    expect taker(known, sentence) == known[at]
  }

  expect taker(known, each("I open home", "I pay 5", `I say "yes`)) == "undefined"
}

test "a suggestion never lists spellings, even for a singular and its plural" {
  expect plan_of([], given("there is 1 fig\nAnd there are 2 figs")).suggestions
    == [`there is {number:int} fig`, `there are {number:int} figs`]
}

test "a sentence with a slash in it fits its suggestion" {
  sentence = each("I drive 50 km/h", "I add 1/2 cup", "I open src/main.c", `I see {a}/{b}`)
  [suggestion] = plan_of([], given(sentence)).suggestions else panic("expected one suggestion")
  expect taker([suggestion], sentence) == suggestion
}

// There are few of these, so that generated templates often overlap. A quote could open after `=`,
// and `braced` looks like a blank.
table Spelling | said: Str | written: Str {
  fig          | "fig"     | "fig"
  seven        | "7"       | "7"
  open         | "é="      | "é="
  braced       | `{n:int}` | `{{n:int}}`
}

type Spellings = List<Spelling> where 1 <= it.size <= 4
type Word = listed(Spellings) | int | word
type Wording = [Word; 2]

fn template_of(wording: [Word]) -> Text {
  var written = List<Text>()
  for at, word in wording {
    written.push(match word {
      :listed(spellings) => spellings.map(spelling => spelling.written).join("/")
      :int => "\{b{at}:int}"
      :word => "\{b{at}:word}"
    })
  }

  written.join(" ")
}

fn sentence_of(said: [Spelling]) -> Text { said.map(spelling => spelling.said).join(" ") }

// Says what a sentence is bound to, without the templates' text.
fn binding_of(wordings: [Wording], said: [Spelling]) -> Text {
  known = wordings.map(wording => template_of(wording))
  match phrases_of(known.map(text => text[..])).bind(sentence_of(said)) {
    :bound(step) => "step {step.tag} with {step.arguments}"
    :ambiguous(rivals) => "a tie of {known.map(text => rivals.has(text))}"
    :undefined => "undefined"
    :mismatched(_, _) => panic("there's no table")
  }
}

// Tries every sentence against the templates, and again once `rewrite` has changed each word's
// spellings. It's also given the sentence's word in that place.
fn expect_the_same_bindings(wordings: [Wording], rewrite: fn(Spellings, Spelling) -> Spellings) {
  for first in Spelling.all {
    for second in Spelling.all {
      said = [first, second]
      var rewritten = copy wordings
      for edit wording in rewritten {
        for at in 0..2 {
          if wording[at] is :listed(all) { wording[at] = :listed(rewrite(all, said[at])) }
        }
      }

      expect binding_of(rewritten, said) == binding_of(wordings, said)
    }
  }
}

test "a word with spellings binds as the plain word that was said would" (wordings: List<Wording>) {
  expect_the_same_bindings(wordings, (all, said) => [if all.has(said) { said } else { all[0] }])
}

test "the order of the spellings never changes which step runs" (
  wordings: List<Wording>,
  seed: u32,
) {
  var rng = random.new(seed)
  expect_the_same_bindings(wordings, (all, _) => {
    var shuffled = copy all[..]
    rng.shuffle(edit shuffled)
    shuffled
  })
}

test "every spelling gives the same values" (before: Spellings, after: Spellings, n: Int) {
  template = "{template_of([:listed(before)])} \{who:quoted} {template_of([:listed(after), :int])}"
  phrases = phrases_of([template])
  for first in before {
    for second in after {
      :bound(step) =
        phrases.bind("{first.said} \"Ann / Lee\" {second.said} {n}") else panic("it isn't bound")
      expect step.arguments.map(argument => argument.value) == [:text("Ann / Lee"), :int(n)]
    }
  }
}
