// Phrase templates, such as `I pay ${price:decimal} for {item:quoted}`. A template is matched word
// by word, and a word has at most one blank, so there's only one way for it to read a sentence.
import ./attachments { Form }
import ./blanks { Kind, Value }
import ./endings { Ending }
import ./spellings
import ./words

pub data Template { text: Text, slots: List<Slot>, ending: Frozen<Ending>? = none }

// One word of a template. `one_of` is a fixed word that lists its spellings.
pub type Slot = fixed(Text) | one_of(List<Text>) | blank(Blank)

// `prefix` and `suffix` are the rest of the blank's word, such as a currency sign or a comma.
pub data Blank { name: Text, kind: Kind, prefix: Text, suffix: Text }

pub data Argument { name: Text, value: Value }

pub data TemplateError { template: Text, reason: TemplateProblem }

pub type TemplateProblem =
  | empty
  | stray_brace
  | malformed_blank(Text)
  | unknown_kind(Text)
  | repeated_name(Text)
  | two_blanks_in_word(Text)
  | misplaced_ending
  | no_columns
  | malformed_column(Text)
  | unknown_column_kind(Text)
  | repeated_column(Text)
  | backslash_ends_spellings(Text)

TemplateError is Shown {
  fn text(self) -> Text {
    reason = match @reason {
      :empty => "it has no words"
      :stray_brace => "a brace has no partner (write it twice to mean the brace itself)"
      :malformed_blank(inside) => "\{{inside}} needs a name and a type, as in \{count:int}"
      :unknown_kind(kind) => "the type {kind} isn't int, decimal, word or quoted"
      :repeated_name(name) => "two blanks are named {name}"
      :two_blanks_in_word(word) =>
        "{word} has two blanks, but a word or a quoted text can only hold one"
      :misplaced_ending => "a table or a block has to come last, after a space"
      :no_columns => "a table needs a column, as in \{prices:table item:text | price:decimal}"
      :malformed_column(column) => "the column `{column}` needs a name and a type, as in count:int"
      :unknown_column_kind(kind) => "the column type {kind} isn't int, decimal or text"
      :repeated_column(name) => "two columns are named {name}"
      :backslash_ends_spellings(word) =>
        "{word} lists spellings, and a spelling can't end in a backslash"
    }

    "can't use the template `{@template}`: {reason}"
  }
}

pub fn parse(text: Str) -> Template fails TemplateError {
  parse_parts(text) catch reason { fail TemplateError { template: text, reason } }
}

fn parse_parts(text: Str) -> Template fails TemplateProblem {
  (wording, ending) = endings.cut(text)
  slots = words.split(wording).map(parse_slot)
  if slots.is_empty() { fail :empty }

  var names = Set<Text>()
  for slot in slots {
    if slot is :blank(blank) and not names.add(blank.name) { fail :repeated_name(blank.name) }
  }

  if ending is some(last) and names.has(last.name) { fail :repeated_name(last.name) }
  Template { text, slots, ending }
}

fn parse_slot(word: Str) -> Slot fails TemplateProblem {
  (prefix, from_blank) = cut_at_blank(word)
  rest = from_blank else return fixed_slot(prefix)
  (inside, after_blank) = rest.cut('}')
  (suffix, second_blank) = cut_at_blank(after_blank else fail :stray_brace)
  if second_blank is not none { fail :two_blanks_in_word(word) }

  (name, after_colon) = inside.cut(':')
  kind_name = after_colon else fail :malformed_blank(inside)
  if name.is_empty() or name.has('{') { fail :malformed_blank(inside) }
  if kind_name is "table" | "block" { fail :misplaced_ending }
  kind = Kind.from_name(kind_name) else fail :unknown_kind(kind_name)
  :blank(Blank {
    name,
    kind,
    prefix: spellings.unescape_slashes(prefix),
    suffix: spellings.unescape_slashes(suffix),
  })
}

fn fixed_slot(take word: Text) -> Slot fails TemplateProblem {
  listed = spellings.of(word) else return :fixed(spellings.unescape_slashes(word))

  // In any other order, that backslash would escape the slash after it.
  if word.ends_with(`\`) { fail :backslash_ends_spellings(word) }
  :one_of(listed)
}

// Returns the fixed text before the first blank, and what follows that blank's opening brace.
fn cut_at_blank(word: Str) -> (Text, Str?) fails TemplateProblem {
  (fixed, brace, rest) = cut_at_brace(word)
  if brace == '}' { fail :stray_brace }
  if brace is none { (fixed, none) } else { (fixed, rest) }
}

// Returns the text before the first single brace, that brace, and what follows it. A brace that's
// written twice stands for itself.
pub inline fn cut_at_brace(text: Str) -> (Text, Char?, Str) {
  var fixed = "", rest = text
  while rest.next_char() is some(char) {
    if char is '{' | '}' {
      var ahead = rest
      if ahead.next_char() != char { return (fixed, char, rest) }
      rest = ahead
    }

    fixed.push_char(char)
  }

  (fixed, none, rest)
}

// Returns the word that `parse` reads as this blank.
pub fn write_blank(blank: Blank) -> Text {
  "{write_fixed(blank.prefix)}\{{blank.name}:{blank.kind.name}}{write_fixed(blank.suffix)}"
}

// Returns what `parse` reads as this fixed text. A whole word mustn't look like spellings.
//
// A path such as `/home/ann` needs no escapes. Once one slash does, they all get one, or the others
// could come to list spellings, as in `a\//b`.
pub fn write_fixed(text: Str) -> Text {
  written = double_braces(text)
  if spellings.has_escaped_slash(text) { spellings.escape_slashes(written) } else { written }
}

pub fn double_braces(fixed: Str) -> Text { fixed.replace(`{`, `{{`).replace(`}`, `}}`) }

pub fn Blank.fixed_chars(self) -> Int { @prefix.char_count() + @suffix.char_count() }

fn Blank.read(self, word: Str) -> Value? {
  claim if result is not none {
    any text: Text {
      word == @prefix + text + @suffix and identical(@read_inside(text), result)
    }
  }

  claim every text: Text {
    if word == @prefix + text + @suffix { identical(result, @read_inside(text)) }
  }

  after_prefix = try word.strip_prefix(@prefix)
  @read_inside(try after_prefix.strip_suffix(@suffix))
}

// Reads the text that's in the blank's place. A mark is written twice only where a quote is open.
fn Blank.read_inside(self, text: Str) -> Value? {
  claim text.contains(`""`) or identical(result, @kind.read(text))
  claim if text.contains(`""`) {
    if is_in_quote(@prefix, @suffix) {
      identical(result, @kind.read(text.replace(`""`, `"`)))
    } else if @kind is :quoted and not words.can_open_after(@prefix) and text.count(`"`) > 2 {
      result is none
    } else {
      identical(result, @kind.read(text))
    }
  }

  // Unless its template has a mark on each side of it, a word is never changed or turned away.
  claim if @kind is :word and not (@prefix.has('"') and @suffix.has('"')) {
    identical(result, @kind.read(text))
  }

  if not text.contains(`""`) { return @kind.read(text) }
  if is_in_quote(@prefix, @suffix) { return @kind.read(words.undouble_marks(text)) }

  // No quote opens in from:"a""b", so nothing tells whether its value has one mark or two.
  if @kind is :quoted and not words.can_open_after(@prefix) and text.count(`"`) > 2 { return none }
  @kind.read(text)
}

// Says whether a blank stands between its template's own marks, as in `"Dear {who:word}"`.
fn is_in_quote(prefix: Str, suffix: Str) -> Bool {
  claim if result { prefix.has('"') and suffix.has('"') }

  words.is_inside(words.quoted_spans("{prefix}x{suffix}"), prefix.size)
}

// Returns what a sentence's words put in the blanks, or none if they don't fit.
pub inline fn Template.read(self, sentence: [Str]) -> List<Argument>? {
  claim (result is not none)
    == (sentence.size == @slots.size and every at, slot in @slots { slot.takes(sentence[at]) })
  claim if result is some(arguments) { are_read_from(self, sentence, arguments) }

  if sentence.size != @slots.size { return none }

  // Most templates differ in a fixed word, which is far cheaper to compare than a blank is to read.
  for at, slot in @slots {
    if slot is :fixed(word) and word != sentence[at] { return none }
  }

  // A loop of their own keeps spellings from slowing the one above, where most templates stop.
  for at, slot in @slots {
    if slot is :one_of(listed) and not listed.has(sentence[at]) { return none }
  }

  var arguments = List<Argument>()
  for at, slot in @slots {
    if slot is :blank(blank) {
      arguments.push(Argument { name: blank.name, value: try blank.read(sentence[at]) })
    }
  }

  arguments
}

pub fn Template.fits(self, sentence: [Str], below: Form) -> Bool {
  @read(sentence) is not none and endings.form_of(@ending) == below
}

spec fn Slot.takes(self, word: Str) -> Bool {
  match self {
    :fixed(fixed) => fixed == word
    :one_of(listed) => any spelling in listed { spelling == word }
    :blank(blank) => blank.read(word) is not none
  }
}

// There's an argument for each blank, in order, with the value of the word that's in its place.
pub spec fn are_read_from(template: Template, sentence: [Str], arguments: [Argument]) -> Bool {
  sentence.size == template.slots.size
    and arguments.size == count_blanks(template.slots)
    and every at, slot in template.slots {
      if slot is :blank(blank) {
        arguments.get(count_blanks(template.slots[..at])) is some(argument)
          and argument.name == blank.name
          and identical(blank.read(sentence[at]), some(argument.value))
      }
    }
}

spec fn count_blanks(slots: [Slot]) -> Int { slots.count(slot => slot is :blank(_)) }

// The values depend only on the blanks, and on the words in their places.
pub proof fn only_blanks_give_values(a: Template, said: [Str], b: Template, also_said: [Str]) {
  require have_the_same_blanks(a, said, b, also_said)

  claim if a.read(said) is some(ours) and b.read(also_said) is some(theirs) {
    identical(ours, theirs)
  }

  ours = a.read(said) else return
  theirs = b.read(also_said) else return
  first_values_agree(a, said, ours, b, also_said, theirs, a.slots.size)
}

proof fn first_values_agree(
  a: Template,
  said: [Str],
  ours: [Argument],
  b: Template,
  also_said: [Str],
  theirs: [Argument],
  count: Int,
) {
  require have_the_same_blanks(a, said, b, also_said), 0 <= count <= a.slots.size
  require are_read_from(a, said, ours), are_read_from(b, also_said, theirs)
  decreases count

  claim count_blanks(a.slots[..count]) == count_blanks(b.slots[..count])
  claim every nth in 0..count_blanks(a.slots[..count]) { identical(ours.get(nth), theirs.get(nth)) }

  if count > 0 {
    first_values_agree(a, said, ours, b, also_said, theirs, count - 1)
  }
}

spec fn have_the_same_blanks(a: Template, said: [Str], b: Template, also_said: [Str]) -> Bool {
  a.slots.size == b.slots.size
    and said.size == a.slots.size
    and also_said.size == b.slots.size
    and every at, slot in a.slots {
      if slot is :blank(_) or b.slots[at] is :blank(_) {
        slot == b.slots[at] and said[at] == also_said[at]
      }
    }
}
