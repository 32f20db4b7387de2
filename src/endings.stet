// The end of a template that takes what's below its sentence, such as `{body:block}`.
import unicode
import ./attachments { Form }
import ./templates { TemplateProblem }

pub data Ending { name: Text }

pub fn form_of(ending: Ending?) -> Form {
  if ending is none { :nothing } else { :block }
}

// Returns the template's words, and its ending.
pub fn cut(template: Str) -> (Str, Ending?) fails TemplateProblem {
  var at = 0, starts_word = true
  for char in template.chars {
    if starts_word and char == '{' and parse(template[at + 1..]) is some(ending) {
      return (template[..at], ending)
    }

    starts_word = char.is_space()
    at += char.utf8_size()
  }

  (template, none)
}

// Reads all that follows an opening brace. Returns none if that brace doesn't open an ending.
fn parse(text: Str) -> Ending? fails TemplateProblem {
  (name, after_name) =
    unicode.split_prefix_where(text, char => not char.is_space() and char is not ':' | '{' | '}')
  if name.is_empty() { return none }
  rest = try after_name.strip_prefix(`:block}`)
  if not unicode.trim(rest).is_empty() { fail :misplaced_ending }
  Ending { name }
}
