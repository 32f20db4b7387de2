fn values(template: Str, sentence: Str) -> List<Value>? {
  arguments = try parse(template).read(words.split(sentence))
  arguments.map(argument => argument.value)
}

test values {
  "the shop opens", "the  shop opens"             => []
  "the shop opens", "The shop opens"              => none
  "the shop opens", "the shop"                    => none
  "the shop opens", "the shop opens late"         => none
  `I buy {n:int} {item:word}`, "I buy 3 figs"     => [:int(3), :text("figs")]
  `I buy {n:int} {item:word}`, "I buy three figs" => none
  `I greet {who:quoted}.`, `I greet "Ann Lee".`   => [:text("Ann Lee")]
  `it costs €{n:int},`, "it costs €5,"            => [:int(5)]
  `it costs €{n:int},`, "it costs 5,"             => none
  `a{x:word}a`, "a"                               => none
  `a{x:word}a`, "aa"                              => none
  `a {n:int}" nail`, `a 5" nail`                  => [:int(5)]
  `I see "Dear {who:word}"`, `I see "Dear Ann"`   => [:text("Ann")]
  `I see "{size:word}"`, `I see "5"""`            => [:text(`5"`)]
  `I see {size:word}"`, `I see 5"""`              => [:text(`5""`)]
  `"say {what:quoted}"`, `"say ""hi"""`           => [:text("hi")]
  `a"={what:quoted}a"`, `a"=""a"`                 => [:text("")]
  `{{}} and {{{n:int}}}`, `{} and {4}`            => [:int(4)]
  `{{a}}/{{b}} {n/m:int}`, `{b} 4`                => [:int(4)]
  "is/are", "is/are"                              => none
  "is/are", "is are"                              => none
  "a//b c/", "a//b c/"                            => []
  "a//b", "a"                                     => none
  `a/b{n:int}`, "a/b4"                            => [:int(4)]
  `a/b{n:int}`, "b4"                              => none
  `"a b/c d" e/f`, `"a b/c d" f`                  => []
  `"a b/c d"`, `"a b d"`                          => none
}

fn refusal(template: Str) -> TemplateProblem? {
  _ = parse(template) catch error { return error.reason }
  none
}

test refusal {
  " "                           => :empty
  `a {n:int`                    => :stray_brace
  `a n:int}`                    => :stray_brace
  `{int}`                       => :malformed_blank("int")
  `{:int}`                      => :malformed_blank(":int")
  `{a{b:int}`                   => :malformed_blank(`a{b:int`)
  `{n:float}`                   => :unknown_kind("float")
  `{n:int} {n:word}`            => :repeated_name("n")
  `at {h:int}:{m:int}`          => :two_blanks_in_word(`{h:int}:{m:int}`)
  `{b:block}`                   => :empty
  `I {b:block} say`             => :misplaced_ending
  `x {a:block} {b:block}`       => :misplaced_ending
  `x {b:block}.`                => :misplaced_ending
  `x:{b:block}`                 => :misplaced_ending
  `x {:block}`                  => :malformed_blank(":block")
  `{b:int} {b:block}`           => :repeated_name("b")
  `{t:table a:int}`             => :empty
  `x {t:table a:int} y`         => :misplaced_ending
  `x {t:table a:int} {b:block}` => :misplaced_ending
  `x {t:table}`                 => :no_columns
  `x {t:table a:int`            => :stray_brace
  `x {t:table {a}:int}`         => :stray_brace
  `x {t:table a}`               => :malformed_column("a")
  `x {t:table :int}`            => :malformed_column(":int")
  `x {t:table a:int |}`         => :malformed_column("")
  `x {t:table a:int | a:text}`  => :repeated_column("a")
  `x {t:table a:word}`          => :unknown_column_kind("word")
  `x {t:table:a:int}`           => :unknown_kind("table:a:int")
  `b/a\`                        => :backslash_ends_spellings(`b/a\`)
  `x {b:block a:int}`           => :unknown_kind("block a:int")
}

test "a column's name may hold anything, even the end of a quote" {
  template = parse(`say "x {t:table 5":int|a\|b: {{c}} : text }`)
  some(:table(columns)) = template.ending?.takes else panic("expected a table")
  expect template.slots == [:fixed("say"), :fixed(`"x`)]
  expect columns.map((name, kind) => "{name}={kind.name}") == [`5"=int`, `a|b: {c}=text`]
}

expect parse(`x {{b:block}}`).slots == [:fixed("x"), :fixed(`{b:block}`)]

test "a refusal names the template and says what to write" {
  expect "{TemplateError { template: `I buy {int}`, reason: :malformed_blank("int") }}"
    == "can't use the template `I buy \{int}`: \{int} needs a name and a type, as in \{count:int}"
}

test "two blanks in a quoted text aren't blamed on a missing space" {
  var message = ""
  _ = parse(`I see "{a:int} of {b:int}"`) catch error { message = "{error}" }
  expect message.ends_with(
    `"{a:int} of {b:int}" has two blanks, but a word or a quoted text can only hold one`
  )
}

fn write_slot(slot: Slot) -> Text {
  match slot {
    :fixed(word) => write_fixed(word)
    :one_of(listed) => listed.map(each => double_braces(spellings.escape_slashes(each))).join("/")
    :blank(blank) => write_blank(blank)
  }
}

test "slots that are written out read back the same" (kinds: List<Kind?>, around: List<Bool>) {
  fixed = around.map(is_left => if is_left { `{` } else { `}` }).join("") + each("é", `é\//é`)
  var slots: List<Slot> = [:fixed(fixed), :one_of([fixed, "x", fixed])]
  for at, kind in kinds {
    slots.push(
      if kind is some(blank) {
        :blank(Blank { name: "n{at}", kind: blank, prefix: fixed, suffix: fixed })
      } else {
        :fixed("x")
      }
    )
  }

  expect parse(slots.map(write_slot).join(" ")).slots == slots
}
