# sentences

This Stet package turns acceptance examples into tests. An analyst writes given-when-then scenarios as plain sentences. A programmer registers templates with typed blanks, each tied to a tag, and writes one function that executes steps. The package binds every sentence to a template before anything runs, runs each scenario from a fresh state, and reports the results by line.

## Run a first feature
Make a project, and add this package to it. It needs no grants.

```sh
stet new shop tool empty
cd shop
stet add PATH_TO_THIS_FOLDER acme/sentences
```

Put this in src/shop.tests, and run `stet test`.

```stet
import acme/sentences { Phrases, Step }

const feature_text = """
  Feature: Selling fruit
    Background:
      Given a shop with 10 figs

    Cleanup:
      Then the shop closes

    Scenario Outline: Selling <sold> figs
      When I sell <sold> figs
      Then <left> figs are left

      Examples:
        | sold | left |
        | 3    | 7    |
        | 10   | 0    |
  """

type Tag = stock | sell | check_left | close
type Shop { stock: Map<Text, Int> = Map() }

fn execute(edit shop: Shop, step: Step<Tag>) {
  match step.tag {
    :stock => shop.stock[step.text("fruit")] = step.int("count")
    :sell => shop.stock.get_or_insert(step.text("fruit"), 0) -= step.int("count")
    :check_left => {
      left = shop.stock.get(step.text("fruit")) else 0
      sentences.check_equal(left, step.int("count"))
    }
    :close => shop.stock.clear()
  }
}

test "the shop's scenarios pass" {
  var phrases = Phrases<Tag>.new()
  phrases.add(`a shop with {count:int} {fruit:word}`, :stock)
  phrases.add(`I sell {count:int} {fruit:word}`, :sell)
  phrases.add(`{count:int} {fruit:word} are left`, :check_left)
  phrases.add(`the shop closes`, :close)

  plan = sentences.plan(phrases, [sentences.parse("shop.feature", feature_text)])
  sentences.expect_passed(plan.run(() => Shop {}, execute))
}
```

The test passes, having run one scenario for each row of the examples. Change the 7 to an 8, and it fails with `expected 8, but got 7`. Add a sentence that fits no template, and it suggests one. `stet test -v` prints a long report in full.

For a whole program, run `stet run demo/main.stet` in this package's folder. Its report shows a failure, a suggestion and an unused template.

## Writing a feature
The format is the core of Gherkin, plus `Cleanup:`. Tags and `Rule:` aren't supported. Outside a block, indentation means nothing, and a line that starts with `#` is a comment. Outside a description, a line that isn't understood is refused.

| Heading | What goes below it |
|-|-|
| `Feature:` | A description, which is skipped. This heading is optional. |
| `Background:` | Sentences that begin every scenario. It goes above the first one. |
| `Scenario:` or `Scenario Outline:` | Sentences, each starting with Given, When, Then, And or But. |
| `Examples:` | A table whose first row names the columns. Write `\|` for a bar in a cell. |
| `Cleanup:` | Sentences that all run at the end, whatever failed. |

Each row of values in the examples makes one scenario, with its values in place of `<column>` in the outline's title, steps and cleanup. The background and the shared cleanup are never filled.

**A cleanup above the first scenario is shared by all of them. Below a scenario, it's that one's alone,** and runs before the shared one.

## Writing templates
A template is matched word by word. Case and punctuation count, but the keyword and the amount of space between words don't. A blank is `{name:type}`, so write templates between backticks.

| Type | It fits | Read it with |
|-|-|-|
| `int` | `7`, `-3` or `+12`, within an Int's range | `step.int("name")` |
| `decimal` | Those and `0.25`, at any size | `step.decimal<Usd>("name")`, which fails rather than round to your Decimal type |
| `word` | Anything that has no spaces and doesn't start with `"` | `step.text("name")` |
| `quoted` | `"Ann Lee"`, with any inner quote mark written twice | `step.text("name")` |

- A word may have one blank with fixed text around it, as in `${price:decimal},`. Write `{{` or `}}` for a brace.
- A quoted text counts as one word if it starts a word, or follows `(`, `[` or `=`.
- A word may list spellings. `there is/are {n:int} fig/figs` takes `there is 1 fig`, `there are 2 figs` and even `there is 3 figs`. **So `km/h` takes `km` or `h`, and not `km/h`.** Write `km\/h` to take that word whole.

If several templates fit, the one with more fixed words wins, and a word with spellings counts as one. With as many, one wins if it's narrower in some word and wider in none. A fixed word is narrowest, then the blank with more fixed text around it, and then `int`, `decimal` and `word`, in that order. `quoted` ranks with `word`. If none beats all the rest, the sentence is ambiguous.

## Running scenarios
| Call | What it does |
|-|-|
| `phrases.add(template, tag)` | Registers a template, or fails with a `TemplateError`. Templates may share a tag. |
| `sentences.parse(source, text)` | Reads a feature, or fails with a `SyntaxError` that has its line. |
| `sentences.plan(phrases, features)` | Binds every sentence and runs nothing. The plan lists `problems`, `suggestions` for undefined sentences, and `unused` templates. |
| `plan.run(new_state, execute)` | Runs the scenarios in order. The report has the plan's lists, and `scenarios`, with each sentence's line and outcome. `"{report}"` prints it. |
| `report.has_passed()` | Says whether there's a scenario and all of them passed. |
| `report.verify()` | Fails unless it passed, with a `NotPassed` whose text says what went wrong. |
| `sentences.expect_passed(report)` | Does that for a test, which would print `verify`'s failure as one escaped line. Only tests can call it. |
| `report.outcomes_at(source, line)`, `report.scenario_at(source, line)` | Find results by a sentence's line, or by a scenario's. An example's scenario has the line of its row. |

A step fails when `execute` fails, with any failure that can be printed. The rest of its scenario is skipped, and the cleanup still runs. **A panic or a false `expect` ends the whole run, with no cleanup steps,** so compare values with `sentences.check_equal`.

`new_state` can't fail, so put setup that might in a background step. The state is dropped after each scenario, which runs its type's own `cleanup` if it has one.

A scenario with an undefined, ambiguous or mismatched sentence is `blocked`, and none of it runs. The others still do. To run all or nothing, first check that `plan.problems` is empty.

## Tables and blocks
A sentence may have one table or one block of text below it. Its template ends with a name for that, and only fits a sentence that has the same kind of thing below it.

```stet
import acme/sentences { Phrases, Step }

const feature_text = """
  Scenario Outline: Mailing a price
    Given the prices are
      | item     | unit price |
      | red figs | <price>    |
      | nuts     | 3          |
    When I ask about "red figs"
    Then the mail reads
      ```html
      Dear customer,
      <b>red figs</b> cost <price>.
      ```

    Examples:
      | price |
      | 0.25  |
      | 1.50  |
  """

type Usd = Decimal(2)
type Tag = set_prices | ask | check_mail
type Shop { prices: Map<Text, Usd> = Map(), mail: Text = "" }
data NotSold { item: Text }

fn execute(edit shop: Shop, step: Step<Tag>) {
  match step.tag {
    :set_prices => {
      for row in step.rows("prices") {
        shop.prices[row.text("item")] = row.decimal<Usd>("unit price")
      }
    }
    :ask => {
      item = step.text("item")
      price = shop.prices.get(item) else fail NotSold { item }
      shop.mail = "Dear customer,\n<b>{item}</b> cost {price}."
    }
    :check_mail => sentences.check_equal(shop.mail, step.text("body"))
  }
}

test "the shop's scenarios pass" {
  var phrases = Phrases<Tag>.new()
  phrases.add(`the prices are {prices:table item:text | unit price:decimal}`, :set_prices)
  phrases.add(`I ask about {item:quoted}`, :ask)
  phrases.add(`the mail reads {body:block}`, :check_mail)

  plan = sentences.plan(phrases, [sentences.parse("shop.feature", feature_text)])
  sentences.expect_passed(plan.run(() => Shop {}, execute))
}
```

**A table's** first row names its columns. In the template, each column is `name:type`, where the type is `int`, `decimal` or `text`. The table has to have exactly those columns, in any order, and each cell has to suit its type. Otherwise the sentence is `mismatched`, and each flaw is one of the plan's `problems`. `step.rows("name")` gives the rows in order, and you read their cells as you do a step's blanks.

**A block** opens with a line that has its mark, which is `"""` or three or more backticks. One word may follow the mark, and is ignored. The block closes at the next line with only the same mark. `step.text("name")` gives the lines between, without the opening line's indentation.

An example's values go into cells and blocks exactly as they are, and types are checked afterward.

## Stopping a run
`plan.run` starts every scenario even after its task is canceled, and all of their cleanups then share 5 seconds. So wherever there's a cancel or a time limit, use `plan.run_until`. With `import tasks`, the first example would end like this:

```stet
  report = tasks.limit_waits(
    30s,
    () => plan.run_until(() => not tasks.yield_now(), () => Shop {}, execute),
  )

  sentences.expect_passed(report)
```

The run calls the first function, `should_stop`, before each scenario that it would start. Once that returns true, each scenario that's left is `stopped`, unless it's blocked, and the run doesn't pass. The scenario under way isn't interrupted, and gets its cleanup. Unlike `tasks.is_canceled`, `tasks.yield_now` notices a cancel even if your steps never wait.

## Limits
**A suggestion can take sentences from a template that works,** so check each one before you register it. Beside `I sell {count:int} {fruit:word}`, the sentence `I sell 2.5 figs` gets the suggestion `I sell {number:decimal} figs`, which then takes `I sell 3 figs` too. Two suggestions can also tie with each other.

Some mistakes in a feature get no warning:
- Nothing warns of a column of examples that no placeholder uses.
- In a block, a misspelled placeholder stays as it's written, and an HTML tag that's named as a column, such as `<title>`, is filled.
- A Markdown `|---|` line is a row, and curly quotes aren't quote marks.
- A block that you forget to close takes the sentences below it, if the next line that starts with its mark has nothing else on it and what's left can be read.
- A first scenario can be skipped as the feature's description if its heading and all of its sentences are mistyped, as with `Senario: Empty` above `* Given a shop`.

A report can be hard to read:
- A plain `stet test` cuts it after about 30 lines in a package, or 55 in a program, and only shows the first failed test's.
- Even with `-v`, the test runner leaves out empty lines and escapes some characters. Those include the joiners in Persian and in some emoji, so a suggestion with one can't be pasted from there.
- `check_equal` prints two texts alike if they differ only in line endings. A block has LF between its lines, and never a newline after the last.

Some large suites cost more than others:
- A table or a block is read once, however many scenarios share it. In an outline, though, it costs time and memory for each example if it, or its sentence, has a placeholder.
- Wide examples, and words with thousands of spellings, take memory for each example.
- `outcomes_at` and `scenario_at` search the whole report, so to go through a very large one, loop over `scenarios`.

NOTES.md has the rarer rules, such as just where a quote opens and which texts are refused.

## What's proved
The proofs suppose that your steps return or fail, and don't panic or reach a false `expect`. They're for the demo's types, and for Int tags and states, where any step may fail or change the state in any way (proved.stet).

**Reading a feature.** These claims follow lines by their numbers, as the parser reads them. So they don't protect a sentence that it takes for a description, a title or a block's text.
- In an accepted feature, each line outside a block that reads as a sentence is in at least one scenario, and no other line is.
- Each row of values in a table of examples makes exactly one scenario, and no other row makes one.
- Each sentence has a row for each row of the table below it, in order, or as many lines as its block has, and no others. A block ends at the next line that starts with its mark.
- A scenario is put together with the background before its own steps, and the shared cleanup after its own.

**Binding.**
- A template fits exactly when it takes what's below the sentence, it has as many words, its fixed text matches, and each blank's type reads what's left.
- The template that beats all the others that fit is chosen. A sentence is undefined exactly when none fits, and is ambiguous when some fit and none beats the rest.
- The step has the chosen template's tag, and a value for each blank from the word in its place. An `int` is the number that's written. A `word` is the text that's written, unless its template has a quote mark on each side of it.
- The sentence is mismatched exactly when its table lacks a column, has an extra one, or has a cell that its type doesn't read. Otherwise the step gets every row in order, or the block's text.
- A template reads the same values whichever spelling a sentence has, and reordering its spellings never changes which template is chosen.
- A plan has every scenario, in order. Its `problems` are exactly the undefined and ambiguous sentences and the tables' flaws. Its `unused` are exactly the templates that no sentence is bound to, mismatched with or tied over.

**Running.**
- No part of a blocked scenario runs.
- Any other scenario that starts gets one new state. Its steps are executed in order until one fails, the later ones are reported as skipped, and then every cleanup step is executed. A cleanup step can still fail, as it may if it waits more than 5 seconds past a cancel.
- A sentence that's executed is reported as passed exactly when its call returned, and otherwise as failed. Each scenario gets one result, in order, and `outcomes_at` returns those results' outcomes for a line.
- A run passes exactly when there's a scenario, none is blocked or stopped, and no step fails. Then `execute` was called as many times as there are sentences.
- `should_stop` is called once before each scenario that would start. Once it returns true, none of your functions is called.

The package isn't proved never to panic. At run time it checks any index or sum that isn't proved, that a chosen template fits, that a table's rows are as wide as its first, and that a step is bound before it's executed.

## What's only tested
Everything else is only tested, including these jobs:
- **Reading a feature:** telling headings, sentences and rows apart, which texts are refused, which heading a sentence or a table of examples belongs to, the order of scenarios and of the sentences under a heading, the text of each line and cell, and filling in values.
- **Binding:** reading a template's text and its spellings, splitting a sentence into words, finding quotes, which texts each type accepts, the values of `decimal` and `quoted`, joining a block's lines, the methods of `Step` and `Row`, suggestions, and listing each problem once.
- **Running:** which step each call gets over several scenarios, passing the state from step to step and dropping it, cleaning up after a cancel, `scenario_at`, and the wording of reports and failures.

Many of the tests generate their inputs, and whole runs and the choice among templates are compared with models. `stet test --scripts` also runs the scripts in test/:
- readme.sh runs this page's examples in a new project.
- large.stet runs large suites. For example, 100,000 examples against 1,000 templates take about 5 seconds and 200 MB.
- mistakes.stet checks that a mistake in a shared table costs little time. With or without one, 100,000 examples that share 10,000 rows take about 0.3 seconds.
