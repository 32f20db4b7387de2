// Follows a slash that lists no spellings, from a template or a suggestion to its sentence.
import sentences { TemplateError }
import ./helpers { given, phrases_of, plan_of }

fn template_takes(template: Str, sentence: Str) -> Bool {
  phrases_of([template]).bind(sentence) is :bound(_)
}

test "a word with an escaped slash takes itself, and leaves its halves to other templates" {
  known = [`I pour 1\/2 cup`, `I pour {n:int} cup`]
  expect phrases_of(known).bind("I pour 1/2 cup") is :bound(half) and half.tag == 0
  expect phrases_of(known).bind("I pour 2 cup") is :bound(two) and two.tag == 1
  expect plan_of(known, given("I pour 2 cup")).unused == [`I pour 1\/2 cup`]
}

test template_takes {
  `I drive {n:int} km\/h/kph`, "I drive 50 km/h"    => true
  `I drive {n:int} km\/h/kph`, "I drive 50 kph"     => true
  `I drive {n:int} km\/h/kph`, "I drive 50 km"      => false
  `I drive {n:int} km\/h/kph`, "I drive 50 h"       => false
  `I drive {n:int} km\/h/kph`, `I drive 50 km\/h`   => false
  `I pay {n:int}\/kg`, "I pay 5/kg"                 => true
  `I pay kg\/{n:int}`, "I pay kg/5"                 => true
  `I open a\\/b`, `I open a\/b`                     => true
  `I open a\\/b`, "I open a/b"                      => false
  `I open a\b\`, `I open a\b\`                      => true
  `I open /a\/b\`, `I open /a/b\`                   => true
  `I open \/a/b\/`, "I open /a"                     => true
  `I open \/a/b\/`, "I open b/"                     => true
  `I say "yes\/no or/and"`, `I say "yes/no or/and"` => true
}

test "a last spelling can't end in a backslash" {
  expect phrases_of([`I open b/a\`]) fails TemplateError(error) and "{error}".contains("backslash")
}

test "an escaped slash counts as one character when templates are compared" {
  expect phrases_of([`{a:word}\/kg`, `{b:word}/kg`]).bind("5/kg")
    == :ambiguous([`{a:word}\/kg`, `{b:word}/kg`])
}

test "a column's name has no escape for a slash" {
  expect plan_of([`x {t:table a\/b:int}`], given("x\n| a\\/b |\n| 1 |")).problems.is_empty()
}

// Returns a sentence's suggestion, having checked that it takes the sentence.
fn suggestion(sentence: Str) -> Text {
  [only] = plan_of([], given(sentence)).suggestions else panic("expected one suggestion")
  expect template_takes(only, sentence)
  only
}

test suggestion {
  "I drive 50 km/h"  => `I drive {number:int} {text:word}`
  `I open a\/b b/a\` => `I open {text:word} {text2:word}`
  "I open /a/b"      => "I open /a/b"
  `I open /a\/b`     => `I open \/a\\/b`
  `I open a\//b`     => `I open a\\/\/b`
  `I pay \/5\/`      => `I pay \\/{number:int}\\/`
}

// These are the pieces that mean something in a template's word.
table Piece | said: Str | written: Str {
  letter    | "é"       | "é"
  slash     | "/"       | `\/`
  backslash | `\`       | `\`
  left      | `{`       | `{{`
  right     | `}`       | `}}`
  ending    | "b:block" | "b:block"
  mark      | `"`       | `"`
  quoted    | `="a b"`  | `="a b"`
}

type Word = List<Piece> where it.size >= 1

fn said(word: [Piece]) -> Text { word.map(piece => piece.said).join("") }

fn written(word: [Piece]) -> Text { word.map(piece => piece.written).join("") }

// Returns the words that a wrong reading of `word` would be likeliest to take.
fn near_misses(word: [Piece]) -> List<Text> {
  var found = [written(word), said(word).replace(`\`, ""), said(word).replace(`\/`, "/")].list()
  for at in 0..word.size { found.append([said(word[..at]), said(word[at + 1..])]) }
  found
}

test "any word can be written as a fixed word that takes it, and nothing else" (
  word: Word,
  other: Word,
) {
  template = "x {written(word)}"
  expect template_takes(template, "x {said(word)}")
  for miss in near_misses(word) + [said(other)] {
    expect template_takes(template, "x {miss}") == (miss == said(word))
  }
}

test "any text fits the template that's made by escaping its braces and slashes" (text: Text) {
  template = text.replace(`{`, `{{`).replace(`}`, `}}`).replace("/", `\/`)
  expect template_takes("x {template}", "x {text}")
}

fn without_marks(word: [Piece]) -> List<Piece> {
  word.map(piece => if piece is :mark | :quoted { Piece.slash } else { piece })
}

test "any text around a blank can be written with escaped braces and slashes" (
  before: List<Piece>,
  after: List<Piece>,
) {
  (prefix, suffix) = (without_marks(before), without_marks(after))
  template = "{written(prefix)}\{n:int}{written(suffix)}"
  expect phrases_of([template]).bind("{said(prefix)}7{said(suffix)}") is :bound(step)
    and step.int("n") == 7
}

test "spellings with slashes and backslashes take just themselves, or are refused" (
  first: Word,
  middle: List<Word>,
  last: Word,
) {
  // A backslash at the end of an earlier spelling would escape the slash after it.
  var listed = ([first].list() + middle).map(word => {
    without_marks(if word.last() is some(:backslash) { word + [:letter] } else { word })
  })

  listed.push(without_marks(last))
  ordered = if each(false, true) or last.last() is some(:backslash) {
    listed
  } else {
    listed.reversed()
  }

  template = ordered.map(word => written(word)).join("/")
  if last.last() is some(:backslash) {
    expect phrases_of([template]) fails TemplateError { .. }
    return
  }

  spellings = listed.map(word => said(word))
  phrases = phrases_of([template])
  for word in spellings + listed.flat_map(word => near_misses(word)) {
    expect (phrases.bind(word) is :bound(_)) == spellings.has(word)
  }
}
