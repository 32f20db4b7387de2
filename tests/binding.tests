import sentences { BlankError, Phrases, Step, TemplateError }

type Tag = buy | pay | greet
type Usd = Decimal(2)

fn shop_phrases() -> Phrases<Tag> {
  var phrases = Phrases<Tag>.new()
  phrases.add(`I buy {count:int} {item:word}`, :buy)
  phrases.add(`{item:quoted} is bought {count:int} times`, :buy)
  phrases.add(`I pay ${price:decimal}`, :pay)
  phrases.add(`I greet {who:word}`, :greet)
  phrases.add(`I {verb:word} Ann`, :greet)
  phrases
}

fn step_of(sentence: Str) -> Step<Tag> {
  :bound(step) = shop_phrases().bind(sentence) else panic("it isn't bound")
  step
}

test "two wordings give one tag the same values" {
  step = step_of(each("I buy 3 figs", `"figs" is bought 3 times`))
  expect step.tag == :buy and step.int("count") == 3 and step.text("item") == "figs"
  expect step.get("count") == :int(3) and step.get("price") is none
}

test "a number is read exactly, or not at all" {
  expect step_of("I pay $12.5").decimal<Usd>("price") == 12.50
  expect step_of("I buy 3 figs").decimal<Usd>("count") == 3
  expect step_of(each("I pay $0.125", "I pay $99999999999999999999")).decimal<Usd>(
    "price"
  ) fails BlankError { reason: :does_not_fit, .. }
}

test "asking for the wrong blank is a failure" {
  step = step_of("I buy 3 figs")
  expect step.int("cuont") fails BlankError { reason: :missing, .. }
  expect step.int("item") fails BlankError { reason: :not_an_int, .. }
  expect step.text("count") fails BlankError { reason: :not_a_text, .. }
  expect step.decimal<Usd>("item") fails BlankError { reason: :not_a_number, .. }
}

test "a sentence with no best template isn't bound" {
  expect shop_phrases().bind("I leave") is :undefined
  expect shop_phrases().bind("I greet Ann")
    == :ambiguous([`I greet {who:word}`, `I {verb:word} Ann`])
}

test "a template that's refused isn't registered" {
  var phrases = Phrases<Tag>.new()
  expect phrases.add(`I pay {price}`, :pay) fails TemplateError { .. }
  phrases.add("hello", :greet)
  expect phrases.bind("hello") is :bound(step) and step.tag == :greet
}

test "a blank is found by its whole name, and keeps its sign" {
  var phrases = Phrases<Tag>.new()
  phrases.add(`{count2:int} {count:int}`, :buy)
  :bound(step) = phrases.bind("1 -2") else panic("it isn't bound")
  expect step.int("count") == -2 and step.decimal<Usd>("count") == -2 and step.get("c") is none
}

test "a mistake about a blank names the blank and its template" {
  error = BlankError { template: `I buy {n:int}`, name: "m", reason: :missing }
  expect "{error}" == "the blank m of `I buy \{n:int}` doesn't exist"
}
