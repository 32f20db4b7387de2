// Suggests templates for sentences that fit none.
import unicode
import ./attachments { Attachment, Form, Table }
import ./blanks { CellKind, Kind }
import ./endings { Ending, Takes }
import ./memo { Memo }
import ./plans { BoundScenario, BoundSentence }
import ./spellings
import ./syntax { Fill, Sentence }
import ./templates { Blank }
import ./words { Span }

// One word of a suggestion. Unlike a template's slot, it never lists spellings.
type Word = fixed(Text) | blank(Blank)

// The templates by their shape, which leaves out the blanks' names and a table's columns.
// Suggesting two of one shape would make their sentences ambiguous.
type Suggestions { by_shape: Map<(List<Word>, Form), Suggestion> = Map() }

// `columns` has the first table's names, each with a type once some table has a cell under it.
type Suggestion {
  words: Text = "",
  ending_name: Text = "",
  columns: Map<Text, CellKind?> = Map(),
  added_tables: Memo<Frozen<Attachment>, ()> = Memo.new(),
}

pub fn suggest<Tag: Owned>(scenarios: [BoundScenario<Tag>]) -> List<Text> {
  var found = Suggestions()
  for scenario in scenarios {
    add_suggestions(edit found, scenario.steps)
    add_suggestions(edit found, scenario.cleanup)
  }

  found.templates()
}

fn add_suggestions<Tag: Owned>(edit found: Suggestions, all: [BoundSentence<Tag>]) {
  for bound in all {
    if bound.binding is :undefined { found.add(bound.sentence) }
  }
}

fn Suggestions.new() -> Suggestions { Suggestions {} }

fn Suggestions.add(edit self, sentence: Sentence) {
  wording = words.spans(sentence.text).map(span => word_for(sentence, span))
  form = attachments.form_of(sentence.below)
  edit suggestion = @by_shape.get_or_insert((wording.map(without_name), form), Suggestion {})
  if suggestion.words.is_empty() {
    named = with_distinct_names(wording)
    suggestion.words = named.map(write_word).join(" ")
    suggestion.ending_name = ending_name(form, named)
  }

  if sentence.below is some(below) and below is :table(written) {
    suggestion.added_tables.once(
      sentence.line,
      below,
      () => add_table(edit suggestion.columns, written),
    )
  }
}

fn Suggestions.templates(self) -> List<Text> {
  @by_shape.map((shape, suggestion) => suggestion.template(shape.1))
}

fn add_table(edit columns: Map<Text, CellKind?>, written: Table) {
  if columns.is_empty() {
    for name in written.header.cells { columns[name] = none }
  }

  for at, name in written.header.cells {
    edit kind = columns.get(name) else continue
    for row in written.rows { kind = widened(kind else :int, row.cells[at]) }
  }
}

// Returns the first type from `kind` on that `cell` suits.
fn widened(kind: CellKind, cell: Str) -> CellKind {
  if kind is :int and CellKind.int.read(cell) is not none { return :int }
  if kind is not :text and CellKind.decimal.read(cell) is not none { :decimal } else { :text }
}

fn Suggestion.template(self, form: Form) -> Text {
  takes: Takes = match form {
    :nothing => return @words
    :table => :table(Map.of_pairs(@columns.map((name, kind) => (name, kind else CellKind.text))))
    :block => :block
  }

  "{@words} {endings.write(Ending { name: @ending_name, takes })}"
}

fn write_word(word: Word) -> Text {
  match word {
    :fixed(text) => templates.write_fixed(text)
    :blank(blank) => templates.write_blank(blank)
  }
}

// A blank may have the usual name already, from a column of the examples.
fn ending_name(form: Form, wording: [Word]) -> Text {
  stem = match form {
    :nothing => return ""
    :table => "rows"
    :block => "body"
  }

  taken = Set.of(wording.filter_map(word => if word is :blank(blank) { blank.name } else { none }))
  var name: Text = stem, number = 1
  while taken.has(name) {
    number += 1
    name = "{stem}{number}"
  }

  name
}

// A quoted text, a number, an example's value or a word that lists spellings becomes a blank. It's
// named after the example's column if there is one.
fn word_for(sentence: Sentence, span: Span) -> Word {
  word = sentence.text[span.start..span.end]
  fills = fills_in(sentence.fills, span)
  (kind, part) = find_quoted(word)
    else find_number(word)
    else find_filled(word, fills)
    else find_spellings(word)
    else return :fixed(word)

  name = if fills.first() is some(fill) { name_for(fill.column) } else { default_name(kind) }
  :blank(Blank { name, kind, prefix: word[..part.start], suffix: word[part.end..] })
}

// Returns the fills that lie wholly in a word, with positions from the start of that word.
fn fills_in(fills: [Fill], word: Span) -> List<Fill> {
  later = fills[fills.partition_point(fill => fill.start < word.start)..]
  inside = later[..later.partition_point(fill => fill.end <= word.end)]
  inside.map(fill => Fill { ..fill, start: fill.start - word.start, end: fill.end - word.start })
}

fn find_quoted(word: Str) -> (Kind, Span)? { (:quoted, try words.quoted_spans(word).first()) }

// Finds the number in "$5.00," or "(-3%)", but takes "A4", "2nd" and ".5" as they're written.
fn find_number(word: Str) -> (Kind, Span)? {
  first_digit = try word.bytes.find_where(byte => byte.is_digit())
  end = (try word.bytes.find_last_where(byte => byte.is_digit())) + 1
  start = if word.get(first_digit - 1) is some('-' | '+') { first_digit - 1 } else { first_digit }
  if word.chars.any(unicode.is_letter) or word[..start].ends_with(".") { return none }
  (try narrowest([:int, :decimal], word[start..end]), Span { start, end })
}

fn find_filled(word: Str, fills: [Fill]) -> (Kind, Span)? {
  part = Span { start: (try fills.first()).start, end: (try fills.last()).end }
  value = word[part.start..part.end]

  // Taking a quote mark out could change how the template splits into words.
  if value.has('"') { return none }
  (try narrowest([:int, :decimal, :word], value), part)
}

fn find_spellings(word: Str) -> (Kind, Span)? {
  if spellings.seem_listed_in(word) { (:word, Span { start: 0, end: word.size }) } else { none }
}

fn narrowest(kinds: [Kind], text: Str) -> Kind? {
  kinds.first_where(kind => kind.read(text) is not none)
}

table default_name(kind: Kind) -> Text {
  :int or :decimal => "number"
  :word or :quoted => "text"
}

fn name_for(column: Str) -> Text {
  var name = ""
  for char in column.chars {
    name.push_char(if unicode.is_letter(char) or char.is_digit() { char } else { '_' })
  }

  name
}

fn without_name(word: Word) -> Word {
  if word is :blank(blank) { :blank(Blank { ..blank, name: "" }) } else { word }
}

fn with_distinct_names(take wording: List<Word>) -> List<Word> {
  var named = wording, taken = Set<Text>(), last_numbers = Map<Text, Int>()
  for edit word in named {
    if edit word is :blank(blank) {
      stem = copy blank.name
      edit number = last_numbers.get_or_insert(stem, 1)
      while not taken.add(blank.name) {
        number += 1
        blank.name = "{stem}{number}"
      }
    }
  }

  named
}
