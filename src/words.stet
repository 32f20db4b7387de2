// Splits sentences and templates into words, and reads and writes quoted text.
//
// Words are separated by spaces, except inside quoted text. There, a quote mark is written twice,
// as in a spreadsheet, so a backslash needs no escaping.

// A range of bytes in a text.
pub data Span { start: Size, end: Size }

// Returns where each quoted text is, including its quote marks. A mark that's never closed is an
// ordinary character.
pub fn quoted_spans(text: Str) -> List<Span> {
  claim every span in result {
    span.start < span.end <= text.size and text[span.start] == '"' and text[span.end - 1] == '"'
  }

  own_quotes(text, text)
}

// Returns the quotes that a sentence's own marks make, once values are filled into it. `bare` is
// `text` with something else for each mark of those values. Such a mark never closes one of these
// quotes, but outside them it counts as it does in any sentence.
pub fn own_quotes(text: Str, bare: Str) -> List<Span> {
  require bare.size == text.size

  claim every span in result {
    span.start < span.end <= bare.size and bare[span.start] == '"' and bare[span.end - 1] == '"'
  }

  // `unpaired` is where the word's latest mark is, if it has had an odd number of them.
  var spans = List<Span>(), at = 0, unpaired: Size? = none
  while at < text.size {
    if text[at] != '"' {
      at += 1
    } else if unpaired is some(mark) and not text[mark..at].chars.any(char => char.is_space()) {
      unpaired = none
      at += 1
    } else {
      is_own = bare[at] == '"'
      if is_start(text[..at]) and quote_end(if is_own { bare } else { text }, at) is some(end) {
        if is_own { spans.push(Span { start: at, end }) }
        unpaired = none
        at = end
      } else {
        unpaired = at
        at += 1
      }
    }
  }

  spans
}

// Says whether a mark can open a quote, given what's before it in its word. After an odd number of
// marks it ends something, as the last one of `token:"YQ=="` does.
pub fn can_open_after(word: Str) -> Bool { is_start(word) and word.count(`"`) % 2 == 0 }

// Only a mark that begins something opens a quote, so the one in `a 5" nail` doesn't.
fn is_start(text_before: Str) -> Bool {
  var rest = text_before
  previous = rest.next_back() else return true
  previous.is_space() or previous is '(' | '[' | '='
}

// Returns the position just past the mark that closes the quote which opens at `start`.
fn quote_end(text: Str, start: Size) -> Size? {
  claim if result is some(end) { start + 2 <= end <= text.size and text[end - 1] == '"' }

  var at = start + 1
  while at < text.size {
    if text[at] != '"' {
      at += 1
    } else if text.get(at + 1) == '"' {
      at += 2
    } else {
      return at + 1
    }
  }

  none
}

// `spans` has to be in order.
pub fn is_inside(spans: [Span], at: Int) -> Bool {
  claim if result {
    any span in spans { span.start <= at < span.end }
  }

  spans.get(spans.partition_point(span => span.end <= at)) is some(span) and span.start <= at
}

// Returns where each word is.
pub fn spans(text: Str) -> List<Span> {
  quotes = quoted_spans(text)
  var found = List<Span>(), start = 0, at = 0
  for char in text.chars {
    if char.is_space() and not is_inside(quotes, at) {
      if start < at { found.push(Span { start, end: at }) }
      start = at + char.utf8_size()
    }

    at += char.utf8_size()
  }

  if start < at { found.push(Span { start, end: at }) }
  found
}

pub fn split(text: Str) -> List<Str> { spans(text).map(span => text[span.start..span.end]) }

// Returns `text` as it's written between quote marks.
pub fn double_marks(text: Str) -> Text { text.replace(`"`, `""`) }

pub fn undouble_marks(text: Str) -> Text { text.replace(`""`, `"`) }

// Returns what a quoted text says, or none if `text` isn't exactly one quoted text.
pub fn unquote(text: Str) -> Text? {
  if not text.starts_with(`"`) or quote_end(text, 0) != text.size { return none }
  undouble_marks(text[1..text.size - 1])
}
