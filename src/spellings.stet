// The spellings that a template's word may list, as in `is/are`. In a template's word, `\/` is a
// slash that lists nothing, and any other backslash stands for itself.

// Returns none if `word` lists no spellings, and so only stands for itself.
pub fn of(word: Str) -> List<Text>? {
  spec pieces = split(word)

  claim (result is not none)
    == (pieces.size >= 2 and not word.has('"') and every piece in pieces { piece.size > 0 })
  claim if result is some(listed) {
    listed.size == pieces.size
      and every at, spelling in listed { spelling == unescape_slashes(pieces[at]) }
  }

  if not word.has('/') { return none }
  parts = split(word)
  if not are_spellings(word, parts) { return none }
  parts.map(part => unescape_slashes(part))
}

// Says whether a sentence's word looks like spellings, as `km/h` does. A sentence has no escapes,
// so every slash counts, even the one in `a\/b`.
pub fn seem_listed_in(word: Str) -> Bool {
  word.has('/') and are_spellings(word, word.split('/').list())
}

fn are_spellings(word: Str, parts: [Str]) -> Bool {
  parts.size >= 2 and not word.has('"') and parts.all(part => not part.is_empty())
}

// Cuts a word at each slash that isn't escaped, and nowhere else.
fn split(word: Str) -> List<Str> {
  spec cuts = range_list(0, word.size).filter(at => is_cut(word, at))

  claim result.size == cuts.size + 1
  claim every nth, piece in result {
    start = if nth == 0 { 0 } else { cuts[nth - 1] + 1 }
    piece.bytes == word.bytes[start..(cuts.get(nth) else word.size)]
  }

  claim result.size == 1 or word.has('/')

  var pieces = List<Str>(), start = 0
  for at, byte in word.bytes {
    if byte == '/' and word.get(at - 1) != '\\' {
      pieces.push(word[start..at])
      start = at + 1
    }
  }

  pieces.push(word[start..])
  pieces
}

spec fn is_cut(word: Str, at: Int) -> Bool {
  word.get(at) == '/' and not (at > 0 and word.get(at - 1) == '\\')
}

// Returns `text` as it's written where a slash could list spellings.
pub fn escape_slashes(text: Str) -> Text { text.replace("/", `\/`) }

pub fn has_escaped_slash(text: Str) -> Bool { text.has('\\') and text.contains(`\/`) }

// Most words have no escape, and aren't copied.
pub fn unescape_slashes(take text: Text) -> Text {
  if has_escaped_slash(text) { text.replace(`\/`, "/") } else { text }
}
