import ./words

fn choice(texts: [Str], sentence: Str) -> Choice {
  choose(texts.map(templates.parse), words.split(sentence), :nothing)
}

test choice {
  [], "I pay 5"                                  => :undefined
  ["I pay", `I owe {n:int}`], "I pay 5"          => :undefined
  [`I pay {n:int}`, "I pay 5"], "I pay 5"        => :chosen(1)
  [`I pay {n:int}`, "I pay 5"], "I pay 6"        => :chosen(0)
  [`{n:word}`, `{n:int}`, `{n:decimal}`], "5"    => :chosen(1)
  [`{n:word}`, `{n:int}`, `{n:decimal}`], "5.0"  => :chosen(2)
  [`{n:word}`, `{n:int}`, `{n:decimal}`], "five" => :chosen(0)
  [`{n:word}`, `${n:word}`], "$5"                => :chosen(1)
}

test "more fixed words win, wherever they are" {
  expect choice([`I have 3 {a:word} {b:word}`, `I have {n:int} red figs`], "I have 3 red figs")
    == :chosen(1)
}

test "templates that differ only in their blanks' names are ambiguous" {
  expect choice([`I pay {a:int}`, `I  pay {b:int}`], "I pay 5") == :ambiguous([0, 1])
}

test "templates that are each narrower somewhere are ambiguous" {
  expect choice([`{n:int} euros`, `5 {unit:word}`], "5 euros") == :ambiguous([0, 1])
  expect choice([`{a:int} {b:word}`, `{a:decimal} {b:decimal}`], "1 2") == :ambiguous([0, 1])
  expect choice([`€{a:word}`, `{a:word}%`], "€5%") == :ambiguous([0, 1])
}

test "a tie names only the best templates, and a better one settles it" {
  expect choice([`{a:word} {b:word}`, `{n:int} euros`, `5 {unit:word}`], "5 euros")
    == :ambiguous([1, 2])

  expect choice([`{n:int} euros`, `5 {unit:word}`, "5 euros"], "5 euros") == :chosen(2)
}

// Each of these fits the word 5, and they go from the widest to the narrowest.
type Width = word | decimal | int | fixed
type Shape = (Width, Width, Width)

fn shape_text(shape: Shape) -> Text {
  [(shape.0, "a"), (shape.1, "b"), (shape.2, "c")]
    .map(((width, name)) => if width is :fixed { Text("5") } else { "\{{name}:{width.name}}" })
    .join(" ")
}

fn model_beats(a: Shape, b: Shape) -> Bool {
  ours = [a.0, a.1, a.2]
  theirs = [b.0, b.1, b.2]
  lead = ours.count(width => width is :fixed) - theirs.count(width => width is :fixed)
  lead > 0 or (a != b and [0, 1, 2].all(at => Int(ours[at]) >= Int(theirs[at])))
}

fn model_choice<T>(all: [T], wins: fn(T, T) -> Bool) -> Choice {
  var unbeaten = List<Size>()
  for at, one in all {
    if not all.any(other => wins(other, one)) { unbeaten.push(at) }
  }

  match unbeaten {
    [] => :undefined
    [only] => :chosen(only)
    else => :ambiguous(unbeaten)
  }
}

test "the unbeaten templates are chosen or reported, in any order" (shapes: List<Shape>) {
  expect choose(shapes.map(shape => templates.parse(shape_text(shape))), ["5", "5", "5"], :nothing)
    == model_choice(shapes, model_beats)
}

test "the fixed text around a blank counts before its type" {
  expect choice([`{n:int}`, `-{n:decimal}`], "-5") == :chosen(1)
  expect choice([`{n:int}`, `{n:word}5`], "15") == :chosen(1)
  expect choice([`{a:quoted}`, `"{a:word}"`], `"x"`) == :chosen(1)
}

test "a quoted blank is as wide as a word, with as much fixed text around it" {
  expect choice([`({a:quoted})`, `("{a:word}`], `("x")`) == :ambiguous([0, 1])
  expect choice([`{a:quoted}=123`, `"x"={a:decimal}`], `"x"=123`) == :chosen(1)
}

// Ways to write the word -15, ranked by hand from README.md. The greater rank is narrower.
table Number     | written: Str   | rank: Int {
  word           | `{a:word}`     | 0
  decimal        | `{a:decimal}`  | 1
  int            | `{a:int}`      | 2
  prefix_word    | `-{a:word}`    | 3
  word_suffix    | `{a:word}5`    | 3
  prefix_decimal | `-{a:decimal}` | 4
  prefix_int     | `-{a:int}`     | 5
  int_suffix     | `{a:int}5`     | 5
  enclosed_word  | `-{a:word}5`   | 6
  fixed          | `-15`          | 7
}

// The same for the word ("7").
table Quote     | written: Str   | rank: Int {
  word          | `{b:word}`     | 0
  quoted        | `({b:quoted})` | 1
  prefix_word   | `("{b:word}`   | 1
  enclosed_word | `("{b:word}")` | 2
  enclosed_int  | `("{b:int}")`  | 3
  fixed         | `("7")`        | 4
}

data Pair { number: Number, quote: Quote }

fn Pair.outranks(self, other: Pair) -> Bool {
  lead = Int(@number is :fixed)
    + Int(@quote is :fixed)
    - Int(other.number is :fixed)
    - Int(other.quote is :fixed)
  gains = [@number.rank - other.number.rank, @quote.rank - other.quote.rank]
  lead > 0 or (gains.all(gain => gain >= 0) and gains.any(gain => gain > 0))
}

fn expect_the_ranked_choice(pairs: [Pair]) {
  known = pairs.map(pair => templates.parse("{pair.number.written} {pair.quote.written}"))
  expect choose(known, ["-15", `("7")`], :nothing) == model_choice(pairs, (a, b) => a.outranks(b))
}

test "any two templates with fixed text and quotes are compared by their ranks" {
  pairs = Number.all.flat_map(number => Quote.all.map(quote => Pair { number, quote }))
  for a in pairs {
    for b in pairs { expect_the_ranked_choice([a, b]) }
  }
}

test "several templates are chosen or reported by their ranks" (pairs: List<Pair>) {
  expect_the_ranked_choice(pairs)
}
