// The spellings that a template's word may list, as in `is/are`.

// Returns none if `word` lists no spellings, and so only stands for itself.
pub fn of(word: Str) -> List<Text>? {
  spec pieces = word.bytes.parts('/')

  claim (result is not none)
    == (pieces.size >= 2 and not word.has('"') and every piece in pieces { piece.size > 0 })
  claim if result is some(listed) {
    listed.size == pieces.size and every at, spelling in listed { spelling.bytes == pieces[at] }
  }

  if not word.has('/') or word.has('"') { return none }
  parts = word.split('/').map(part => Text(part))
  if parts.any(part => part.is_empty()) { none } else { parts }
}
