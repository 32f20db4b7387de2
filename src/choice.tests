import ./words

fn choice(texts: [Str], sentence: Str) -> Choice {
  choose(texts.map(templates.parse), words.split(sentence))
}

test choice {
  [], "I pay 5"                                  => :undefined
  ["I pay", `I owe {n:int}`], "I pay 5"          => :undefined
  [`I pay {n:int}`, "I pay 5"], "I pay 5"        => :chosen(1)
  [`I pay {n:int}`, "I pay 5"], "I pay 6"        => :chosen(0)
  [`{n:word}`, `{n:int}`, `{n:decimal}`], "5"    => :chosen(1)
  [`{n:word}`, `{n:int}`, `{n:decimal}`], "5.0"  => :chosen(2)
  [`{n:word}`, `{n:int}`, `{n:decimal}`], "five" => :chosen(0)
  [`{n:word}`, `${n:word}`], "$5"                => :chosen(1)
}

test "more fixed words win, wherever they are" {
  expect choice([`I have 3 {a:word} {b:word}`, `I have {n:int} red figs`], "I have 3 red figs")
    == :chosen(1)
}

test "templates that differ only in their blanks' names are ambiguous" {
  expect choice([`I pay {a:int}`, `I  pay {b:int}`], "I pay 5") == :ambiguous([0, 1])
}

test "templates that are each narrower somewhere are ambiguous" {
  expect choice([`{n:int} euros`, `5 {unit:word}`], "5 euros") == :ambiguous([0, 1])
  expect choice([`{a:int} {b:word}`, `{a:decimal} {b:decimal}`], "1 2") == :ambiguous([0, 1])
  expect choice([`€{a:word}`, `{a:word}%`], "€5%") == :ambiguous([0, 1])
}

test "a tie names only the best templates, and a better one settles it" {
  expect choice([`{a:word} {b:word}`, `{n:int} euros`, `5 {unit:word}`], "5 euros")
    == :ambiguous([1, 2])

  expect choice([`{n:int} euros`, `5 {unit:word}`, "5 euros"], "5 euros") == :chosen(2)
}

// Each of these fits the word 5, and they go from the widest to the narrowest.
type Width = word | decimal | int | fixed
type Shape = (Width, Width, Width)

fn shape_text(shape: Shape) -> Text {
  [(shape.0, "a"), (shape.1, "b"), (shape.2, "c")]
    .map(((width, name)) => if width is :fixed { Text("5") } else { "\{{name}:{width.name}}" })
    .join(" ")
}

fn model_beats(a: Shape, b: Shape) -> Bool {
  ours = [a.0, a.1, a.2]
  theirs = [b.0, b.1, b.2]
  lead = ours.count(width => width is :fixed) - theirs.count(width => width is :fixed)
  lead > 0 or (a != b and [0, 1, 2].all(at => Int(ours[at]) >= Int(theirs[at])))
}

test "the unbeaten templates are chosen or reported, in any order" (shapes: List<Shape>) {
  var unbeaten = List<Size>()
  for at, shape in shapes {
    if not shapes.any(other => model_beats(other, shape)) { unbeaten.push(at) }
  }

  expected: Choice = match unbeaten {
    [] => :undefined
    [only] => :chosen(only)
    else => :ambiguous(unbeaten)
  }

  expect choose(shapes.map(shape => templates.parse(shape_text(shape))), ["5", "5", "5"])
    == expected
}
