// The spellings that a template's word may list, as in `is/are`.

// Returns none if `word` lists no spellings, and so only stands for itself.
pub fn of(word: Str) -> List<Text>? {
  if not word.has('/') or word.has('"') { return none }
  parts = word.split('/').map(part => Text(part))
  if parts.any(part => part.is_empty()) { none } else { parts }
}
