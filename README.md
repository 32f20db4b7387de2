# sentences

A Stet package that runs given-when-then scenarios, written as plain sentences, against typed steps. You register phrase templates, each tied to a tag, and write one function that executes steps. The package expands backgrounds and example tables, binds every sentence before anything runs, and runs each scenario from a fresh state.

## Start here
Add it with `stet add PATH_TO_THIS_FOLDER acme/sentences`, under any scope that you like. It needs no grants. Then put this in a .tests file:

```stet
import acme/sentences { Phrases, Step }

const feature_text = """
  Feature: Selling fruit
    Background:
      Given a shop with 10 figs

    Cleanup:
      Then the shop closes

    Scenario Outline: Selling <sold> figs
      When I sell <sold> figs
      Then <left> figs are left

      Examples:
        | sold | left |
        | 3    | 7    |
        | 10   | 0    |
  """

type Tag = stock | sell | check_left | close
type Shop { stock: Map<Text, Int> = Map() }

fn execute(edit shop: Shop, step: Step<Tag>) {
  match step.tag {
    :stock => shop.stock[step.text("fruit")] = step.int("count")
    :sell => shop.stock.get_or_insert(step.text("fruit"), 0) -= step.int("count")
    :check_left => {
      left = shop.stock.get(step.text("fruit")) else 0
      sentences.check_equal(left, step.int("count"))
    }
    :close => shop.stock.clear()
  }
}

test "the shop's scenarios pass" {
  var phrases = Phrases<Tag>.new()
  phrases.add(`a shop with {count:int} {fruit:word}`, :stock)
  phrases.add(`I sell {count:int} {fruit:word}`, :sell)
  phrases.add(`{count:int} {fruit:word} are left`, :check_left)
  phrases.add(`the shop closes`, :close)

  plan = sentences.plan(phrases, [sentences.parse("shop.feature", feature_text)])
  sentences.expect_passed(plan.run(() => Shop {}, execute))
}
```

If the run doesn't pass, `expect_passed` fails the test and prints what went wrong, line by line, with suggestions that you can copy. **The test runner limits how much of that you see.** A plain `stet test` cuts it after about 30 lines in a package, or 55 in a program, and if several tests fail, it only shows the first one's. `stet test -v` prints all of them in full. Either way, it leaves out empty lines, and escapes characters that could disturb a terminal.

demo/ is a whole program, whose report shows a failure, a suggestion and an unused template. Run it with `stet run demo/main.stet`.

## Calls
| Call | What it does |
|-|-|
| `phrases.add(template, tag)` | Registers a template, or fails with a `TemplateError`. Templates may share a tag. |
| `sentences.parse(source, text)` | Reads and expands a feature, or fails with a `SyntaxError` that has its line. |
| `sentences.plan(phrases, features)` | Binds every sentence and runs nothing. The plan has `problems` (undefined and ambiguous sentences, and the flaws of tables), `suggestions` (templates for the undefined ones) and `unused` templates. |
| `plan.run(new_state, execute)` | Runs the scenarios in order. The report has the plan's three lists, and `scenarios`, with each sentence's line and outcome. |
| `plan.run_until(should_stop, new_state, execute)` | The same, for a run that you may want to stop. See Stopping a run. |
| `report.verify()`, `report.has_passed()` | A run passes if there's a scenario and all of them passed. Otherwise `verify` fails with a `NotPassed`, which a program can catch, and whose text says what went wrong. `"{report}"` is the whole report. |
| `sentences.expect_passed(report)` | Ends a test as above, and only tests can call it. If a test leaves `verify`'s failure uncaught instead, the runner prints it as one escaped line. |
| `report.outcomes_at(source, line)`, `report.scenario_at(source, line)` | Find results by a sentence's line, or by a scenario's. An example's scenario has the line of its row. Each call searches the whole report, so to go through a very large one, loop over `scenarios`. |

A step fails when `execute` fails, with any failure that can be printed. **A panic or a false `expect` isn't a failure:** it ends the whole run, with no cleanup steps, so compare values with `sentences.check_equal`. `new_state` can't fail, so put setup that might in a background step. The state is dropped after each scenario, which runs its type's own `cleanup` if it has one.

A scenario with an undefined, ambiguous or mismatched sentence is `blocked`, and none of it runs. The others still do. To run all or nothing, first check that `plan.problems` is empty.

## Stopping a run
`plan.run` starts every scenario even after its task is canceled, and all of their cleanups then share 5 seconds. So wherever there's a cancel or a time limit, use `run_until`. With `import tasks`, the example above would end like this:

```stet
  report = tasks.limit_waits(
    30s,
    () => plan.run_until(() => not tasks.yield_now(), () => Shop {}, execute),
  )

  sentences.expect_passed(report)
```

`tasks.yield_now` returns false once the task is past its time limit or canceled, so the same function serves for both. Unlike `tasks.is_canceled`, it notices a cancel even if your steps never wait.

The run calls `should_stop` before each scenario that it would start, until it returns true. The scenario under way isn't interrupted by that, and gets its cleanup. Each one that's left is `stopped`, with no state made and every sentence skipped, unless it's blocked. A run with a stopped scenario doesn't pass, and its report's last line gains a count, as in `, 3 stopped`.

## Templates
A blank is `{name:type}`, so write templates between backticks.

| Type | It fits | Read it with |
|-|-|-|
| `int` | `7`, `-3`, `+12`, within an Int's range | `step.int("name")` |
| `decimal` | Those, and `0.25`, at any size | `step.decimal<Usd>("name")`, for your own Decimal type. It fails and never rounds |
| `word` | Anything that has no spaces and doesn't start with `"` | `step.text("name")` |
| `quoted` | `"Ann Lee"`. Write a quote mark inside it twice. If it has a space or a mark in it, it has to be where a quote opens. See below | `step.text("name")` |

- A template is matched word by word. Case and punctuation count. The keyword and the amount of space between words don't.
- A word may have one blank with fixed text around it, as in `${price:decimal},`. A quoted text counts as one word. Write `{{` or `}}` for a brace, and `\/` for a slash that lists no spellings.
- A mark opens a quote at the start of a word. After `(`, `[` or `=`, it opens one only if an even number of marks, or none, come before it in its word. So `to="Ann",cc="Bob Lee"` has two quotes, and neither `token:"YQ=="` nor `5"="a b"` has any. That goes for sentences, templates and filling in values alike, and the marks in an example's value count.
- A word may list two or more spellings, with a slash between each and the next. See Spellings, below.
- A template may end with a table or a block. See Tables and blocks.
- If several templates fit, the one with more fixed words wins. With as many, one wins if it's narrower in some word and wider in none. A fixed word is narrowest, then the blank with more fixed text around it, where `\/` counts as one character, and then `int`, `decimal` and `word`, in that order. `quoted` ranks with `word`. If none beats all the rest, the sentence is ambiguous.

### Spellings
`there is/are {n:int} fig/figs` takes both `there is 1 fig` and `there are 2 figs`. A sentence's word fits if it's any one of the spellings. Each word is matched by itself, so `there is 3 figs` fits too.

- Case and punctuation belong to the spelling that they're written in, as in `box,/boxes,`. The order of the spellings doesn't matter, and listing one twice does no harm.
- A word lists no spellings if one of them would be empty (`/home`), or if it has a blank (`{n:int}/kg`) or a quote mark (`"yes/no"`) in it. Nor does a table's column name. There a plain slash is an ordinary character.
- **Anywhere else, a plain slash lists spellings:** `km/h` takes `km` or `h`, and not `km/h`. To take that word whole, write `km\/h`. A suggestion has a `word` blank in its place, and never lists spellings.
- `\/` is a slash in any of a template's words, as in `km\/h/kph` or `{n:int}\/kg`. Any other backslash stays as it's written, so `a\\/b` takes `a\/b`. To write any word of a sentence as a fixed word, put a backslash before each slash and double each brace. `\/` is no escape in a sentence, or in the name of a blank or a column.
- A spelling can't end in a backslash, so the template `I open b/a\` is refused. Those spellings couldn't be reordered.
- When templates are compared, a word with spellings counts as one fixed word, and is exactly as narrow as any other. So if `there are {n:int} figs` is registered too, `there are 2 figs` is ambiguous.
- The step isn't told which spelling was used. A template is used or unused as a whole, and reports show it as it was registered.

## Features
The format is the core of Gherkin, plus `Cleanup:`. Outside a block, indentation means nothing, and a line that starts with `#` is a comment.

| Heading | Below it |
|-|-|
| `Feature:` (optional) | A description, which is skipped. See below for what it can't hold |
| `Background:` | Sentences that begin every scenario. It goes above the first one |
| `Scenario:` or `Scenario Outline:` | Sentences, each starting with Given, When, Then, And or But. Any sentence may have a table or a block below it |
| `Examples:` | A table whose first row names the columns. Each other row is one scenario, with its values in place of `<column>` in the outline's title, steps and cleanup. Write `\|` for a bar in a cell. A column's name can't have `<` or `>` in it, though it can in a table below a sentence |
| `Cleanup:` | Sentences that all run at the end, whatever failed. **Above the first scenario it's shared by all of them, and below a scenario it's that one's alone.** A scenario's own goes first |

Tags and `Rule:` aren't supported. Outside a description, any line that isn't understood is refused, and never skipped.

The sentences of the background, the shared cleanup and a scenario with no examples are never filled. The first of them with a placeholder that's named exactly as a column of any examples in the feature is refused. Other text in angle brackets there, such as `<b>`, reaches the step as it's written.

So that a mistyped first scenario isn't skipped, a description's line is refused if it starts with `@`, or if the run of letters that it starts with is, in any case, Given, When, Then, Background, Cleanup, Scenario, Scenarios, Example or Examples. So is one that reads as a sentence or a row. If it's honest prose, such as `when it rains`, reword it or make it a comment.

**A first scenario still slips past if none of its lines starts in those ways.** Its heading has to be missing, be misspelled (`Senario: Empty`) or follow something else (`1. Scenario: Empty`), and each of its sentences has to be misspelled (`Gvien a shop`), follow something else (`* Given a shop`), or start with a miscased And or But (`and a till`).

## Tables and blocks
A sentence may have one table or one block of text below it, with blank lines and comments between if you like. Its template ends with a name for that:

```stet
import acme/sentences { Phrases, Step }

const feature_text = """
  Scenario Outline: Mailing a price
    Given the prices are
      | item     | unit price |
      | red figs | <price>    |
      | nuts     | 3          |
    When I ask about "red figs"
    Then the mail reads
      ```html
      Dear customer,
      <b>red figs</b> cost <price>.
      ```

    Examples:
      | price |
      | 0.25  |
      | 1.50  |
  """

type Usd = Decimal(2)
type Tag = set_prices | ask | check_mail
type Shop { prices: Map<Text, Usd> = Map(), mail: Text = "" }
data NotSold { item: Text }

fn execute(edit shop: Shop, step: Step<Tag>) {
  match step.tag {
    :set_prices => {
      for row in step.rows("prices") {
        shop.prices[row.text("item")] = row.decimal<Usd>("unit price")
      }
    }
    :ask => {
      item = step.text("item")
      price = shop.prices.get(item) else fail NotSold { item }
      shop.mail = "Dear customer,\n<b>{item}</b> cost {price}."
    }
    :check_mail => sentences.check_equal(shop.mail, step.text("body"))
  }
}

test "the shop's scenarios pass" {
  var phrases = Phrases<Tag>.new()
  phrases.add(`the prices are {prices:table item:text | unit price:decimal}`, :set_prices)
  phrases.add(`I ask about {item:quoted}`, :ask)
  phrases.add(`the mail reads {body:block}`, :check_mail)

  plan = sentences.plan(phrases, [sentences.parse("shop.feature", feature_text)])
  sentences.expect_passed(plan.run(() => Shop {}, execute))
}
```

A template only fits if it takes what's below the sentence: a table, a block or nothing. Among those, the words choose, and columns play no part.

**A table** is written as in examples, but makes no scenarios. Its first row names the columns, and may stand alone. A blank line or a comment doesn't end it.
- In a template, each column is `name:type`. `int` and `decimal` take what those blanks do, and `text` takes any cell, even an empty one. A name may hold anything. Write `\|` for a bar in it, and `{{` or `}}` for a brace.
- The table has to have exactly those columns, in any order, and each cell has to suit its type. Otherwise the sentence is `mismatched`. Each missing or unexpected column and each bad cell is then one of the plan's `problems`, whose `flaw` has its line, its column and any cell's text.
- `step.rows("name")` gives the rows in order. Each has its `line`, and `int`, `decimal`, `text` and `get` methods that take a column's name. They work as a step's do, but fail with a `CellError`.

**A block** opens with a line that has its mark, where one word may follow and is ignored. The mark is `"""`, or a whole run of three or more backticks, and an opening line that starts with four quote marks is refused. It closes at the next line with only the same mark. Every line between is text, and loses its leading spaces and tabs, up to as many as the opening line has. `step.text("name")` gives them joined by LF, with none at the end.
- Inside a block, a line that starts with its mark, after any indent, and has more on it, is refused. To have such a line as text, use another mark, such as four backticks around lines that start with three.
- **A block that you forget to close can still take the sentences below it,** if the next line that starts with its mark has nothing else on it. That line closes it, and the feature is only refused if what's left can't be read.

**An example's values** go into cells and blocks exactly as they are, wherever they go into the sentence, but never into a column's name. Types are checked afterward. A cell's placeholders are refused as a sentence's are. A block often holds HTML, so there one that can't be filled is only refused if it names a column of any examples in the feature.

**A large table or block** is read once, however many scenarios share it, and whether or not it has a mistake. In an outline, though, it costs time and memory again for each example if it, or the sentence above it, has a placeholder.

**A suggestion** includes the sentence's block or table. Each column gets the first of `int`, `decimal` and `text` that all of its cells suit, or `text` if it has none. Suggestions that would differ only in their columns become one, with the first table's columns, typed by all the tables' cells.

## What's proved
**Reading a feature** (`sentences.parse`)
- If a text is accepted, each line outside a block that reads as a sentence is in at least one scenario, and no other line is.
- Each row of values in a table of examples makes exactly one scenario. No other row makes one.
- In every scenario, a sentence has a table or a block exactly when one is the next thing below it. A table has each row up to the next line that's no row, blank line or comment, in order, and no other. A block has as many lines as there are between its opening line and the next that starts with its mark, and that line has nothing else on it.
- A scenario's steps are the background and then its own, and its cleanup is its own and then the shared one. Only putting those parts together is proved. It's only tested that each part has the sentences under its heading, once each and in the order that you wrote them.

These claims follow sentences and rows by their line numbers, as the parser reads them. So they don't protect a sentence that it takes for a description or a title, or for the text of a block that wasn't closed where you meant. Only tested: telling headings, sentences and rows apart, which texts are refused, which outline a table of examples belongs to, the order of the scenarios, the text of a sentence, a cell or a block's line, and filling in values.

**Binding** (`phrases.add`, `phrases.bind`, `sentences.plan`)
- A template fits exactly when it takes what's below the sentence, the sentence has as many words, the fixed words and the text around the blanks match, and each blank's type reads what's left. A word with spellings matches each of them, and nothing else.
- An `int` blank's value is the number that's written. A `word` blank's is the text that's written, unless its template has a quote mark on each side of it.
- Doubled quote marks are special in two places. Between a template's own marks, as in `"Dear {who:word}"`, each pair is read as one mark. Where no quote opens, as in `from:"a""b"`, they keep a `quoted` blank from fitting.
- A sentence is bound or mismatched exactly when one template that fits it beats all the others that do, by the rule under Templates. The step has the tag that the template was registered with, and a value for each blank from the word in its place.
- Such a sentence is mismatched exactly when its table lacks one of that template's columns, has another, or has a cell that its column's type doesn't read. Its flaws are then exactly those. Otherwise the step has each of the table's rows, in order, with its line and a value from each cell under that cell's column, or else the block's lines joined together.
- A sentence is undefined exactly when no template fits. It's ambiguous when some fit and none beats all the others, and its rivals are the two or more templates that nothing beats. Of two templates that differ only in their blanks' names, or in the spellings that they list, neither is chosen for a sentence that fits both.
- Whichever of a word's spellings a sentence has, that template reads the same values from it, though with another spelling, another template may win or tie. Reordering or repeating the spellings that a word lists never changes which template is chosen, or the values that it reads.
- A plan has every scenario of every feature, in order, with each step and cleanup sentence bound in that way. Its `problems` are exactly the undefined and ambiguous sentences and the mismatched ones' flaws. Its `unused` are exactly the templates that no sentence is bound to, mismatched with or tied over.

Only tested: reading a template's text (and so which spellings its words list), splitting a sentence into words, which marks open and close a quote, which words and cells each type accepts, the values of `decimal` blanks and cells and of `quoted` blanks, what a block's lines are joined with, a flaw's wording, and the methods of `Step` and `Row`.

**Running a scenario**
- If one of its sentences isn't bound, neither of your functions is called, and it's reported as blocked.
- Any other asks for one new state, which its first step gets. `execute` is called with each of its steps, in order, until a call fails. The later steps are reported as skipped. Then it's called with every cleanup step, in order, whatever has failed, and with nothing else.
- A sentence is reported as passed exactly when its call returned, and as failed exactly when that failed. A scenario passes exactly when all of its sentences did.

**A whole run** (`plan.run`)
- Each scenario gets exactly one result, in order, which is the one that running it gave. `outcomes_at` returns those results' outcomes for a line.
- One state is asked for each scenario that isn't blocked. `execute` only gets steps of such scenarios, and is called as many times as there are sentences reported as passed or failed.
- A run passes exactly when there's a scenario, none is blocked and no call of `execute` fails. Then there were as many calls as sentences. `verify` succeeds exactly when it passes.

**A run that can be stopped** (`plan.run_until`)
- `should_stop` is called once before each scenario that would start, and at no other time. Once it returns true, none of your functions is called.
- Each scenario gets exactly one result, in order. Up to the stop, it's the one that running it gave, so `execute` was called with every cleanup step of each scenario that started. After it, a blocked one is blocked, and any other is stopped with every sentence skipped.
- A scenario is stopped exactly when `should_stop` has returned true before it and it isn't blocked. A run passes exactly when `run`'s conditions hold and `should_stop` never returned true.

Only tested: which step each call gets over a run of several scenarios (it's proved for each scenario by itself), a failure's text, and that later steps get the state as the earlier ones left it.

**What these proofs suppose.** Your steps return or fail, and don't panic or reach a false `expect`. A cleanup step is proved to be called, but it can still fail, as it may if it waits more than 5 seconds past a cancel or a time limit, even in `run_until`. The proofs are for the demo's types, and for Int tags and states, where any step may fail or do anything to the state, and `should_stop` may return true at any time (proved.stet).

## What's checked at run time
The package isn't proved never to panic. Its indexes and sums are guarded where they aren't proved, and it checks that a chosen template fits, that a table's rows are as wide as its first, and that a step is bound before it's executed.

## What's only tested
Besides the parts named above: suggestions, listing each problem once, `scenario_at`, the report's text, dropping each state, and stopping and cleaning up after a cancel or a time limit. Generated runs of several features, some of them stopped, are compared with a model, and so is the choice among generated templates. Generated words with spellings have to bind as the plain word that was said would, and generated words with slashes and backslashes, once they're escaped, have to take just themselves. Generated features have to lose no mistyped line and leave no column's placeholder unfilled, examples with generated column names have to be filled or refused, generated sentences have to fit their suggestions, generated cells have to arrive unchanged from between quote marks, whatever marks come earlier in their word, generated tables and blocks have to reach their own steps whole, and tables with generated column names have to suit their suggestions. test/readme.sh runs this page's examples in a project of its own, and reads what their failures print. test/large.stet runs 100,000 example rows against 1,000 templates, which takes about 5 seconds and 200 MB, does so again with spellings in each template, looks up every line of 4,000 scenarios, which takes about 6 seconds, and cancels a run of 100,000 whose steps never wait. It also runs a table and a block of 50,000 lines each, which takes well under a second, even if 100 scenarios share them as their background, and binds a word of 100,000 spellings. test/mistakes.stet has 100,000 examples share a table of 10,000 rows, which takes about 0.3 seconds, and about as long with a bad cell in each row or a mistyped sentence. It times smaller suites with such mistakes in an outline or a cleanup too.
