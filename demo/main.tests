import system { FakeLog, FakeStdout }

test "the demo shows a failure, a suggestion and an unused template" {
  var stdout = FakeStdout.new()
  code = with Console = edit stdout, Log = FakeLog.new() { main() }
  printed = stdout.out.utf8_lossy()
  expect code == 1
  expect printed.contains("expected 1.25, but got 1.50")
  expect printed.contains(`the loan of {text:quoted} is renewed for {number:int} days`)
  expect printed.contains(`{title:quoted} is lent to {member:word}`)
  expect printed.ends_with("5 scenarios: 3 passed, 1 failed, 1 blocked\n")
}
