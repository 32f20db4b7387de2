// Lets a table or a block that many scenarios share be worked on once, and not once for each. With
// 10,000 rows and 100,000 examples, that's the difference between a moment and minutes.
//
// Those scenarios hold the very same Frozen, below a sentence on the same line. So a memo keeps the
// latest input for each line, and compares the next one with it. That's only quick because `==`
// skips two Frozens that are the very same, which it does for one that's inside another value, and
// not for a bare one. No answer depends on this, so only test/mistakes.stet would notice its loss.

pub type Memo<Input: Owned, Output: Owned> {
  pub readonly latest: Map<Int, Entry<Input, Output>> = Map(),
}

pub data Entry<Input: Owned, Output: Owned> { key: Key<Input>, output: Output }

// This record keeps an input from being compared bare.
pub data Key<Input: Owned> { input: Input }

pub fn Memo.new() -> Memo<Input, Output> { Memo {} }

// Returns the latest output for `line` if it was for an equal input, and otherwise calls `work`. So
// `input` has to hold all that can change what `work` does, with anything large in a Frozen.
pub fn Memo.once<Input: Owned + Equal, Output: Owned + Copy>(
  edit self,
  line: Int,
  take input: Input,
  work: fn() -> Output,
) -> Output {
  key = Key { input }
  if edit @latest.get(line) is some(entry) and entry.key == key {
    // This may be another feature's equal copy, which would otherwise be gone through each time.
    entry.key = key
    return entry.output
  }

  output = work()
  @latest[line] = Entry { key, output }
  output
}
