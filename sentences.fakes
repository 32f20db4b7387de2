// What a user's tests can call besides sentences.stet. No build includes this file.

// Fails the test unless the run has passed, and prints what went wrong, line by line.
pub fn expect_passed(report: Report) {
  // The test runner escapes a failure's text, and what's printed or logged. It only leaves a traced
  // string literal as it is, and puts a label before its first line.
  report.verify() catch failure { trace("the report:\n{failure}") }
  expect report.has_passed()
}
