test split {
  ""                         => []
  "  two \t words "          => ["two", "words"]
  "no\u{a0}break café"       => ["no", "break", "café"]
  `I say "good  day", twice` => ["I", "say", `"good  day",`, "twice"]
  `"a b" "" "c d"`           => [`"a b"`, `""`, `"c d"`]
  `"say ""hi"" now" please`  => [`"say ""hi"" now"`, "please"]
  `("a b") name="c d"`       => [`("a b")`, `name="c d"`]
  `["a b"] x:"c d"`          => [`["a b"]`, `x:"c`, `d"`]
  `a 5" nail and a 3" screw` => ["a", `5"`, "nail", "and", "a", `3"`, "screw"]
  `x:"a=" 5"=" b"`           => [`x:"a="`, `5"="`, `b"`]
  `5" x="a b"="c d"`         => [`5"`, `x="a b"="c d"`]
  `an "open quote`           => ["an", `"open`, "quote"]
}

test unquote {
  `""`         => ""
  `"C:\temp\"` => `C:\temp\`
  `"""hi"""`   => `"hi"`
  `"`          => none
  `"a""`       => none
  `"a"b"`      => none
  `"a",`       => none
  "a"          => none
}

test "any text can be quoted as one word, and reads back the same" (text: Text) {
  quoted = "\"{double_marks(text)}\""
  expect split("before {quoted} after") == ["before", quoted[..], "after"]
  expect unquote(quoted) == text
}
