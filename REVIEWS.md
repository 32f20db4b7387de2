# Reviews

## 2027-01-07, at 395d0d4
I read all of the code, and called the package from a program of my own. I tried:
- 30,000 features built from a known answer, with backgrounds, cleanups, examples, tables, blocks, failing steps, CR LF and a byte order mark. Every step came in order, with its own values.
- 200,000 sentences with awkward cells between quote marks, beside words with spellings. Every value arrived unchanged.
- 400,000 random outlines and 120,000 damaged inputs. Nothing panicked, and every suggestion could be registered and then fitted its sentence.
- By hand: the edges of `int` and `decimal`, 300 tied templates, time limits, large suites with one thing changed, and the gaps that README.md and NOTES.md name.

### Bugs
**1. A block between lines of four backticks swallows later scenarios, and the run passes.** Register `a page {b:block}`, `the reply is {b:block}` and `boom`, whose step always fails.

`````
Scenario: one
  Given a page
    ````md
    Hello
    ````
  Then boom
Scenario: two
  Then the reply is
    ```json
    {}
    ```
`````

- Right: the block ends at line 5, as it does in Markdown, and `boom` fails. Or else line 3 is refused, as `"""Hi"""` is for the same danger. The writer closed the block with the mark that opened it, and rules 6 and 9 say that no sentence is silently left out, and that no step gets another's lines.
- Seen: `1 scenario: 1 passed, 0 failed, 0 blocked`. The first step's text is lines 4 to 10. `boom` and scenario two never run, and the only hint is two unused templates.

**2. One mistake in a background's table makes planning a large suite take minutes.** Register `the prices are {r:table item:text | price:decimal}` and `I sell {n:int}`. The background is `Given the prices are`, above 10,000 rows such as `| fig 1 | 0.25 |`. An outline, `When I sell <n>`, has 100,000 example rows. README.md names sizes as large for each, though not together.
- Right: about as long as without the mistake, when `sentences.plan` takes 0.13 s. The table is written once, and its problems are listed once.
- Seen: 170 s with the prices written `0,25`, and 61 s with the sentence mistyped as `the prizes are`. The problems that it lists are as many as they should be. With 2,000 rows and 10,000 examples, the times are 3.3 s and 1.6 s.

**3. A quoted value that ends with `=` doesn't fit after other text, if another quote follows.** Register `I send token:{t:quoted} as {who:quoted}`. An outline has `Given I send token:"<t>" as "Ann"`, and the examples `YWJj` and `YQ==`.
- Right: both pass. README.md only limits where a quoted text may stand if it has a space or a mark in it, and `I send token:"YQ=="` does fit `I send token:{t:quoted}`.
- Seen: `YWJj` passes, and `YQ==` is undefined, with the suggestion `I send token:"YQ=={t:quoted}Ann"`. Likewise, `I search {"key":"YQ=="} as "Ann"` doesn't fit `I search {q:word} as {who:quoted}`.

### For the owner to decide
These follow the written rules, but could hurt a user. I saw each of them, and the first five can end in a run that passes.
1. **A slash in a template can run the wrong step.** With `I pour 1/2 cup` and `I pour {n:int} cup`, the sentence `I pour 2 cup` runs the step for half a cup, and `I pour 1/2 cup` is undefined. `the answer is N/A` takes `the answer is A`. This is the open question in NOTES.md.
2. **A block that's never closed** runs on to the end of a later one that opens with a word, such as `json`. Bug 1's feature loses the same sentences with three backticks on line 3, and no line 5.
3. **Sentences are still lost as descriptions and titles.** `Senario: Empty` above `* Given boom` is skipped as a description. `Scenario: Given boom` and `Cleanup: then the shop closes` are titles, if another sentence is below them.
4. **A placeholder can go wrong with no warning.** In a block, `<title>Hi</title>` becomes `DrHi</title>` if the examples have a column `title`, and the misspelled `<pirce>` reaches the step as it's written. An empty cell turns `I delete <kind> files` into `I delete files`, and runs that template's step.
5. **A `Cleanup:` at the end of a file** is only the last scenario's, however it's indented, so the others run without one.
6. **A cleanup can be missed.** A false `expect` in a step ends the run without it. After a time limit, `plan.run` left three of five accounts open when each took 2 s to close, and `run_until` left one that took 6 s.
7. **Suggestions can tie with each other.** `<who> buys figs` and `Ann buys <what>`, filled with `Ann` and `figs`, get a suggestion each. With both registered, both sentences are ambiguous.
8. **Some large suites cost far more than their neighbors.** With 1,000 templates and 100,000 examples, a background of 20 sentences takes planning from 2 s to 56 s. With 10,000 examples, an outline's table of 1,000 rows takes 22 MB, but 2.5 GB if the sentence above it has a placeholder. A block of 1,000 lines takes 22 MB, but 950 MB if it's HTML, even with nothing to fill.

## 2027-01-07, at 6e67fb0
A second look at the same code, so the findings above still stand, and aren't repeated. I read the code, and called the package from projects of my own. I tried:
- Odd names for the examples' columns. In 20,000 outlines with up to three tables of examples each, every value reached its title, sentence, cell, block and cleanup unchanged. Those names had no angle brackets, for which see bug 1.
- The caller's side: states with a `cleanup` of their own, tags that hold values, several types of failure, a plan that's run twice, inside its own step or by four tasks at once, a time limit that ends during a cleanup, the edges of `step.decimal`, and `stet release` of a project that uses the package. I found no bug there.
- Text from elsewhere: Markdown tables, a word processor's quote marks, Persian, a feature inside a block, and two files joined together.
- Other large shapes: 100,000 features, outlines or tables of examples, a scenario of 500,000 sentences, a table of 3,000 columns, and numbers of 2,000,000 digits. Each took about a second or less.

### Bugs
**1. A column whose name has `<` or `>` in it is never filled, and the run can pass.** Register `the adult flag is {f:quoted}`.

```
Scenario Outline: check
  Given the adult flag is "<age >= 18>"
  Examples:
    | age >= 18 |
    | yes       |
    | no        |
```

- Right: the steps get `yes` and `no`, as they do if the column is `age ≥ 18`. Or else the feature is refused. README.md puts a row's values in place of `<column>`, and NOTES.md only rules out a name with a space at either end.
- Seen: both steps get the text `<age >= 18>`, with no problem listed, and the report ends `2 scenarios: 2 passed, 0 failed, 0 blocked`.
- `<age < 18>` is left in the same way in a sentence, a cell and a block, and so is `<from->to>` in a block. In a background, `"<age >= 18>"` isn't refused, though README.md refuses a placeholder there that's named exactly as a column.
- A step can also get another column's value. With `| 20 | yes |` under `| age | age>=18 |`, `"<age>=18>"` arrives as `20=18>`.

**2. A large table or block in an outline makes parsing take up to a minute, even with nothing in it to fill.** Register `the prices are {r:table item:text | price:decimal}` and `I sell {n:int}`. An outline has `Given the prices are`, above 50,000 rows such as `| fig 1 | 0.25 |`, and then `When I sell <n>`, with 100,000 example rows. README.md names each of those sizes, though not together. Unlike the earlier review's bug 2, the feature has no mistake, and the time is spent before planning.
- Right: about 0.18 s, which `sentences.parse` takes for the same scenarios when that sentence and its table are in the background.
- Seen: 59 s, or 11 s with 10,000 rows. A block of 50,000 plain lines in the table's place takes 39 s. The results are right, and with 2,000 rows and 10,000 examples it's only 0.2 s.

### For the owner to decide
These follow the written rules, but could hurt a user. I saw each of them, and the first four can end in a run that passes.
1. **A suggestion can take sentences from a template that works.** With README.md's `I sell {count:int} {fruit:word}`, the sentence `I sell 2.5 figs` gets the suggestion `I sell {number:decimal} figs`. Once that's registered, `I sell 3 figs` runs the new step too. The only hint is an unused template, if no other fruit is sold.
2. **A Markdown table's `|---|---|` line is a row.** Below a sentence with `text` columns, the step gets an extra row of `---`. In examples, such a line makes an extra scenario.
3. **A word processor's quote marks become part of a value.** With `I greet {x:quoted}` and `I greet {x:word}`, `I greet “Ann”` goes to the second, which gets `“Ann”` with its marks.
4. **Text can miss its step with no warning.** A block that opens with `"""Hello`, or with three backticks and then `{"a":1}`, loses that text as its ignored word. `"< left >"` reaches the step as it's written, and nothing says that no placeholder uses the column `left`.
5. **A report can hide why `check_equal` failed.** If two texts differ only in a last newline, it reads `expected a, but got a`. If one has CR LF, both are printed alike too. A block never ends with a newline or has CR LF, so comparing one with a real mail or file meets this.
6. **Some suggestions can't be copied from a failed test.** The runner prints the joiner in the Persian `می‌خواهم` as `\u{200c}`, and likewise the one in some emoji. Pasted between backticks, that suggestion is refused as a blank with no type.
7. **Wide examples and long templates take much memory.** 100,000 examples of 50 one-digit columns, which are 10 MB of text, take 960 MB. With one column, and a template that lists 1,000 or 5,000 spellings, they take 850 MB or 4.3 GB.
