// Follows a slash that lists no spellings, from a template or a suggestion to its sentence.
import sentences { Phrases, Plan, TemplateError }

// Each template's tag is its position.
fn phrases_of(templates: [Str]) -> Phrases<Int> {
  var phrases = Phrases<Int>.new()
  for at, template in templates { phrases.add(template, at) }
  phrases
}

fn plan_of(templates: [Str], sentence: Str) -> Plan<Int> {
  sentences.plan(phrases_of(templates), [sentences.parse("f", "Scenario:\nGiven {sentence}")])
}

fn takes(template: Str, sentence: Str) -> Bool {
  phrases_of([template]).bind(sentence) is :bound(_)
}

test "a word with an escaped slash takes itself, and leaves its halves to other templates" {
  known = [`I pour 1\/2 cup`, `I pour {n:int} cup`]
  expect phrases_of(known).bind("I pour 1/2 cup") is :bound(half) and half.tag == 0
  expect phrases_of(known).bind("I pour 2 cup") is :bound(two) and two.tag == 1
  expect plan_of(known, "I pour 2 cup").unused == [`I pour 1\/2 cup`]
}

test takes {
  `I drive {n:int} km\/h/kph`, "I drive 50 km/h"    => true
  `I drive {n:int} km\/h/kph`, "I drive 50 kph"     => true
  `I drive {n:int} km\/h/kph`, "I drive 50 km"      => false
  `I drive {n:int} km\/h/kph`, "I drive 50 h"       => false
  `I drive {n:int} km\/h/kph`, `I drive 50 km\/h`   => false
  `I pay {n:int}\/kg`, "I pay 5/kg"                 => true
  `I pay kg\/{n:int}`, "I pay kg/5"                 => true
  `I open a\\/b`, `I open a\/b`                     => true
  `I open a\\/b`, "I open a/b"                      => false
  `I open a\b\`, `I open a\b\`                      => true
  `I open /a\/b\`, `I open /a/b\`                   => true
  `I open \/a/b\/`, "I open /a"                     => true
  `I open \/a/b\/`, "I open b/"                     => true
  `I say "yes\/no or/and"`, `I say "yes/no or/and"` => true
}

test "a last spelling can't end in a backslash" {
  expect phrases_of([`I open b/a\`]) fails TemplateError(error) and "{error}".contains("backslash")
}

test "an escaped slash counts as one character when templates are compared" {
  expect phrases_of([`{a:word}\/kg`, `{b:word}/kg`]).bind("5/kg")
    == :ambiguous([`{a:word}\/kg`, `{b:word}/kg`])
}

test "a column's name has no escape for a slash" {
  expect plan_of([`x {t:table a\/b:int}`], "x\n| a\\/b |\n| 1 |").problems.is_empty()
}

// Returns a sentence's suggestion, having checked that it takes the sentence.
fn suggestion(sentence: Str) -> Text {
  [only] = plan_of([], sentence).suggestions else panic("expected one suggestion")
  expect takes(only, sentence)
  only
}

test suggestion {
  "I drive 50 km/h"  => `I drive {number:int} {text:word}`
  `I open a\/b b/a\` => `I open {text:word} {text2:word}`
  "I open /a/b"      => "I open /a/b"
  `I open /a\/b`     => `I open \/a\\/b`
  `I open a\//b`     => `I open a\\/\/b`
  `I pay \/5\/`      => `I pay \\/{number:int}\\/`
}
