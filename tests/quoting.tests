// Follows a quoted text from its sentence to the step. Quotes that an example fills are tested in
// examples/quotes.tests.
import ./helpers { phrases_of }

// Returns what each blank gets, or none if the sentence isn't bound.
pub fn blank_texts(template: Str, sentence: Str) -> List<Text>? {
  :bound(step) = phrases_of([template]).bind(sentence) else return none
  step.arguments.map(argument => step.text(argument.name))
}

test blank_texts {
  `I send token:{t:quoted} as {who:quoted}`, `I send token:"YWJj" as "Ann"`        => ["YWJj", "Ann"]
  `I send token:{t:quoted} as {who:quoted}`, `I send token:"YQ==" as "Ann"`        => ["YQ==", "Ann"]
  `I send token:{t:quoted} as {who:quoted}`, `I send token:"a(" as "Ann Lee"`      => ["a(", "Ann Lee"]
  `I search {q:word} as {who:quoted}`, `I search {"key":"YQ=="} as "Ann"`          => [`{"key":"YQ=="}`, "Ann"]
  `I set to="Ann",cc={who:quoted}`, `I set to="Ann",cc="Bob Lee"`                  => ["Bob Lee"]
  `I send token:"YQ==" as "{who:word}" {n:word}`, `I send token:"YQ==" as "Ann" x` => ["Ann", "x"]
  `I cut 5"={v:quoted}`, `I cut 5"="a""b"`                                         => none
}

pub table Sign | written: Str {
  round        | "("
  square       | "["
  equals       | "="
}

// What may come before an opening mark.
table Lead | written: Str {
  nothing  | ""
  bracket  | "("
  equals   | "to="
  colon    | "to:"
  json     | `{"to":`
}

test "a quoted text that ends in a sign doesn't change how later words are read" (
  quotes: List<(Lead, List<Sign>)>,
) {
  var template = "say", sentence = "say", expected = List<Text>()
  for at, (lead, signs) in quotes {
    value = "é" + signs.map(sign => sign.written).join("")
    template += " {lead.written.replace(`{`, `{{`)}\{v{at}:quoted}"
    sentence += " {lead.written}\"{value}\""
    expected.push(value)
  }

  expect blank_texts("{template} \{last:quoted}", "{sentence} \"Ann Lee\"")
    == expected + ["Ann Lee"]
}

test "curly quotes aren't quote marks" {
  phrases = phrases_of([`I greet {x:quoted}`, `I greet {x:word}`])
  expect phrases.bind("I greet “Ann”") is :bound(step)
    and step.tag == 1
    and step.text("x") == "“Ann”"
  expect phrases.bind("I greet “Ann Lee”") is :undefined
}
