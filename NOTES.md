# Notes

## Rules that must always hold
1. A sentence that fits two equally specific templates is reported as ambiguous and never run.
2. Undefined or ambiguous wording, and a table that doesn't suit its template, are found before anything runs, and no part of a scenario that holds one runs.
3. After a step fails, the rest of its scenario is skipped. Every scenario that starts gets its cleanup, and none starts after I've told the run to stop.
4. Each example row produces exactly one scenario.
5. Each scenario starts from a fresh state, so none can affect another through it.
6. A run passes only if every sentence that I wrote was run and passed. None is silently left out.
7. A suggested template can be registered as it is, and then fits the sentence that it was suggested for.
8. A step gets every row and every line of text that I wrote below its sentence, in order, and no other's. A block never runs on past a line that starts with its own mark.
9. Whichever of a word's spellings I write, that template reads the same values from my sentence, and the order in which I list them never changes which step runs.
10. If my feature is accepted, every column that its examples name works as a placeholder.
11. Any word that I can write in a sentence, I can write as a template's fixed word that takes it and nothing else.

## Other rules
These are the rules that neither SPEC.md nor README.md gives.

### Reading a feature
- A feature with no scenario, a heading with no sentence below it, and an outline or a table of examples with no row of values are refused, since each would pass without checking anything.
- Headings may be in any case, but a sentence's keyword has to be capitalized. `Example:`, `Scenario Template:` and `Scenarios:` are accepted as in Gherkin, and a plain `Scenario:` may have examples.
- A feature's or a scenario's title is free text, so the sentence in `Scenario: Given a shop` is a title, and doesn't run. Text after `Background:`, `Cleanup:` or `Examples:` is a title too, and is ignored. That's refused if it starts with a bar, or after the first two, with a sentence's keyword.
- So that a mistyped first scenario isn't skipped, a description's line is refused if it starts with `@`, or if the run of letters that it starts with is, in any case, Given, When, Then, Background, Cleanup, Scenario, Scenarios, Example or Examples. So is a row, and a line that reads as a sentence, which is refused as a misplaced one. Any other line there is prose, even `and a till` or a block's mark.
- A line ends with LF or CR LF. It's refused if it holds another break, such as a lone CR or a word processor's, with a sentence, a row or a heading after it. A block's text may hold any break, but its opening line can't have one before its word.
- `\|` is a cell's only escape. Unlike in Gherkin, `\n` and `\\` stay as they're written.

### Tables and blocks
- Blank lines and comments may come between a sentence and its table or block, and they don't end a table. A table makes no scenarios, and its first row may stand alone.
- A block's mark of backticks is the whole run of them. An opening line is refused if it starts with four quote marks, or if its word holds the mark, as in `"""Hi"""`.
- Inside a block, a line that starts with its mark, after any indent, and has more on it, is refused. To have such a line as text, use another mark.
- Each line of a block loses its leading spaces and tabs, up to as many as the opening line has.
- A template's columns play no part in which template is chosen. `int` and `decimal` take the cells that those blanks would, and `text` takes any, even an empty one.
- In a template, a column's name may hold anything, with `\|` for a bar and `{{` or `}}` for a brace. Spaces around its name and its type are ignored.
- A template's table or block can't have the name of one of its blanks. A column can.
- A step's row has its `line`, and its `int`, `decimal` and `text` fail with a `CellError`. A step and a row both have `get`, which returns none for an unknown name.

### Examples
- A column of examples can't have `<` or `>` in its name, though a column of a sentence's table can.
- One column of examples may have no name. Its cells go nowhere, since `<>` is no placeholder. Two such columns are refused.
- A placeholder is `<name>` with no space at either end of the name. In a scenario that has examples, one with no column is refused, unless it's in a block and names no column of any examples. A value is never searched for more placeholders, and a table's column names are never filled.
- In the background, the shared cleanup and a scenario with no examples, the first placeholder that's named exactly as a column of any examples in the feature is refused, whether it's in a sentence, a cell or a block. Other text in angle brackets there, such as `<b>`, stays as it's written, and so does a title.
- An empty cell fills in nothing, so `I delete <kind> files` becomes `I delete files`, which may fit another template. A table's cell isn't trimmed again after it's filled, so `<sign> <n>` with an empty sign starts with a space, and isn't a number.
- A cell's value that's put between quote marks arrives unchanged, even if it has quote marks of its own. That holds for a `quoted` blank, for a `word` blank between a template's own marks, as in `"Dear {who:word}"`, and for a title. A `word` blank that takes in a whole quote, such as `to="Ann"`, gets it as a sentence writes it, with the inner marks doubled.
- A value's mark that stands outside the outline's quotes is read as any other mark is, so it can open a quote. If the outline's next mark closes that, it opens nothing, and the value after it goes in as it is.

### Templates
- Registering a template twice is allowed, and makes its sentences ambiguous.
- A whole number that's too large for an Int may go to a `decimal` or `word` template.
- After `(`, `[` or `=`, a mark opens a quote only if an even number of marks, or none, come before it in its word. So `to="Ann",cc="Bob Lee"` has two quotes, and neither `token:"YQ=="` nor `5"="a b"` has any. That goes for sentences, templates and filling in values alike, and the marks in an example's value count.
- A mark that opens no quote, or is never closed, is an ordinary character. So a `quoted` blank after `:` or `,`, as in `from:{name:quoted}`, only fits a text with no space or quote mark in it.
- Case and punctuation belong to the spelling that they're written in, as in `box,/boxes,`, and listing one twice does no harm. A word with spellings is exactly as narrow as any other fixed word. The step isn't told which spelling was used.
- A word lists no spellings if one of them would be empty (`/home`), or if it has a blank (`{n:int}/kg`) or a quote mark (`"yes/no"`) in it. Nor does a column's name. An apostrophe is no quote mark and a doubled brace is no blank, so `isn't/aren't` and `{{a}}/{{b}}` do list spellings.
- `\/` is a slash in any of a template's words, as in `km\/h/kph` or `{n:int}\/kg`, and counts as one character when templates are compared. Any other backslash stays as it's written, so `a\\/b` takes `a\/b`. `\/` is no escape in a sentence, or in the name of a blank or a column.
- A spelling can't end in a backslash, so the template `I open b/a\` is refused. Those spellings couldn't be reordered.

### Plans and reports
- A template is unused if no sentence is bound to it, even if it fits some and always loses. One that's in a tie, that's chosen for a mismatched sentence, or that's bound in a blocked scenario, counts as used. A template with spellings is used or unused as a whole, and is shown as it was registered. Unused templates don't fail a run.
- A problem is listed once for each source, line and wording, however many scenarios share it. A table's is listed once for each source, line, column and cell's text, however the sentence above it is filled in.
- Each missing or unexpected column and each bad cell is a problem, whose `flaw` has its line, its column and any cell's text. A table with a missing or an unexpected column still has the cells of its other columns checked.
- In a suggestion, quoted texts, numbers and one-word example values become blanks. So does a word that looks like spellings, such as `km/h` or `a\/b`, since a suggestion never lists any. Fixed text has its slashes escaped only if one of them follows a backslash. Two suggestions never differ only in their blanks' names.
- A suggestion includes the sentence's block, as `body`, or its table, as `rows`. Each column gets the first of `int`, `decimal` and `text` that all of its cells suit, or `text` if it has none. Suggestions that would differ only in their columns become one, with the columns of the first table that a run would come to, typed by all the tables' cells.
- A stopped scenario gets no state, and every sentence of it is skipped. A report lists all of those, as it does for a failed or a blocked scenario, and its last line gains a count, as in `, 3 stopped`.
- A panic or a false `expect` in a step leaves no report. Rule 3 covers steps that return or fail.
