// Splits sentences and templates into words, and reads and writes quoted text.
//
// Words are separated by spaces, except inside quoted text. There, a quote mark is written twice,
// as in a spreadsheet, so a backslash needs no escaping.

// A range of bytes in a text.
pub data Span { start: Size, end: Size }

// Returns where each quoted text is, including its quote marks. A mark that's never closed is an
// ordinary character.
pub fn quoted_spans(text: Str) -> List<Span> {
  claim every span in result {
    span.start < span.end <= text.size and text[span.start] == '"' and text[span.end - 1] == '"'
  }

  find_quotes(text, (_, _) => true)
}

// Is like `quoted_spans`, but to the quote that opens at `start`, the mark at `at` is an ordinary
// character unless `can_close(start, at)`.
pub fn find_quotes(text: Str, can_close: pure fn(Size, Size) -> Bool) -> List<Span> {
  claim every span in result {
    span.start < span.end <= text.size
      and text[span.start] == '"'
      and text[span.end - 1] == '"'
      and can_close(span.start, span.end - 1)
  }

  // A quote's marks come in pairs, so only the others can leave a word with an odd number.
  var found = List<Span>(), from = 0, is_after_odd = false
  while text[from..].find('"') is some(gap) {
    start = from + gap
    if is_after_odd and text[from..start].chars.any(char => char.is_space()) {
      is_after_odd = false
    }

    if can_open(text[..start], is_after_odd)
        and quote_end(text, start, at => can_close(start, at)) is some(end) {
      found.push(Span { start, end })
      from = end
    } else {
      is_after_odd = not is_after_odd
      from = start + 1
    }
  }

  found
}

// Says whether a mark can open a quote, given all that's before it in its word.
pub fn can_open_after(word: Str) -> Bool { can_open(word, word.count(`"`) % 2 == 1) }

// Only a mark that begins something opens a quote, so the one in `a 5" nail` doesn't. After an odd
// number of marks in its word it ends something instead, as the last one of `token:"YQ=="` does.
fn can_open(text_before: Str, is_after_odd: Bool) -> Bool {
  if is_after_odd { return false }
  var rest = text_before
  previous = rest.next_back() else return true
  previous.is_space() or previous is '(' | '[' | '='
}

// Returns the position just past the mark that closes the quote which opens at `start`.
fn quote_end(text: Str, start: Size, can_close: pure fn(Size) -> Bool) -> Size? {
  claim if result is some(end) {
    start + 2 <= end <= text.size and text[end - 1] == '"' and can_close(end - 1)
  }

  var at = start + 1
  while at < text.size {
    if text[at] != '"' or not can_close(at) {
      at += 1
    } else if text.get(at + 1) == '"' and can_close(at + 1) {
      at += 2
    } else {
      return at + 1
    }
  }

  none
}

// `spans` has to be in order.
pub fn is_inside(spans: [Span], at: Int) -> Bool {
  claim if result {
    any span in spans { span.start <= at < span.end }
  }

  spans.get(spans.partition_point(span => span.end <= at)) is some(span) and span.start <= at
}

// Returns where each word is.
pub fn spans(text: Str) -> List<Span> {
  quotes = quoted_spans(text)
  var found = List<Span>(), start = 0, at = 0
  for char in text.chars {
    if char.is_space() and not is_inside(quotes, at) {
      if start < at { found.push(Span { start, end: at }) }
      start = at + char.utf8_size()
    }

    at += char.utf8_size()
  }

  if start < at { found.push(Span { start, end: at }) }
  found
}

pub fn split(text: Str) -> List<Str> { spans(text).map(span => text[span.start..span.end]) }

// Returns `text` as it's written between quote marks.
pub fn double_marks(text: Str) -> Text { text.replace(`"`, `""`) }

pub fn undouble_marks(text: Str) -> Text { text.replace(`""`, `"`) }

// Returns what a quoted text says, or none if `text` isn't exactly one quoted text.
pub fn unquote(text: Str) -> Text? {
  if not text.starts_with(`"`) or quote_end(text, 0, _ => true) != text.size { return none }
  undouble_marks(text[1..text.size - 1])
}
