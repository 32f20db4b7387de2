# Notes

## Rules that must always hold
1. A sentence that fits two equally specific templates is reported as ambiguous and never run.
2. Undefined or ambiguous wording, and a table that doesn't suit its template, are found before anything runs, and no part of a scenario that holds one runs.
3. After a step fails, the rest of its scenario is skipped. Every scenario that starts gets its cleanup, and none starts after I've told the run to stop.
4. Each example row produces exactly one scenario.
5. Each scenario starts from a fresh state, so none can affect another through it.
6. A run passes only if every sentence that I wrote was run and passed. None is silently left out.
7. A suggested template can be registered as it is, and then fits the sentence that it was suggested for.
8. A step gets every row and every line of text that I wrote below its sentence, in order, and no other's. A block never runs on past a line that starts with its own mark.
9. Whichever of a word's spellings I write, that template reads the same values from my sentence, and the order in which I list them never changes which step runs.
10. If my feature is accepted, every column that its examples name works as a placeholder.
11. Any word that I can write in a sentence, I can write as a template's fixed word that takes it and nothing else.

## Other rules
These are the rules that neither SPEC.md nor README.md gives.

### Reading a feature
- A feature with no scenario, a heading with no sentence below it, and an outline or a table of examples with no row of values are refused, since each would pass without checking anything.
- Headings may be in any case, but a sentence's keyword has to be capitalized. `Example:`, `Scenario Template:` and `Scenarios:` are accepted as in Gherkin, and a plain `Scenario:` may have examples.
- A feature's or a scenario's title is free text, so the sentence in `Scenario: Given a shop` is a title, and doesn't run. Text after `Background:`, `Cleanup:` or `Examples:` is a title too, and is ignored. That's refused if it starts with a bar, or after the first two, with a sentence's keyword.
- In a description, a line that reads as a sentence, such as `When it rains`, is refused as a misplaced sentence. A line of `"""` or of backticks there is prose, and opens no block.
- A line ends with LF or CR LF. It's refused if it holds another break, such as a lone CR or a word processor's, with a sentence, a row or a heading after it. A block's text may hold any break, but its opening line can't have one before its word.
- The word after a block's opening mark can't hold that mark, so `"""Hi"""` is refused.
- `\|` is a cell's only escape. Unlike in Gherkin, `\n` and `\\` stay as they're written.

### Examples
- One column of examples may have no name. Its cells go nowhere, since `<>` is no placeholder. Two such columns are refused.
- A placeholder is `<name>` with no space at either end of the name. In a scenario that has examples, one with no column is refused, unless it's in a block and names no column of any examples. A cell's value is never searched for more placeholders, and a title that isn't filled keeps them as they're written.
- An empty cell fills in nothing, so `I delete <kind> files` becomes `I delete files`, which may fit another template. A table's cell isn't trimmed again after it's filled, so `<sign> <n>` with an empty sign starts with a space, and isn't a number.
- A cell's value that's put between quote marks arrives unchanged, even if it has quote marks of its own. That holds for a `quoted` blank, for a `word` blank between a template's own marks, as in `"Dear {who:word}"`, and for a title. A `word` blank that takes in a whole quote, such as `to="Ann"`, gets it as a sentence writes it, with the inner marks doubled.
- A value's mark that stands outside the outline's quotes is read as any other mark is, so it can open a quote. If the outline's next mark closes that, it opens nothing, and the value after it goes in as it is.

### Templates
- Registering a template twice is allowed, and makes its sentences ambiguous.
- A whole number that's too large for an Int may go to a `decimal` or `word` template.
- A mark that opens no quote, or is never closed, is an ordinary character. So a `quoted` blank after `:` or `,`, as in `from:{name:quoted}`, only fits a text with no space or quote mark in it.
- Only `"` is a quote mark, and a doubled brace is no blank, so `isn't/aren't` and `{{a}}/{{b}}` list spellings.
- A template's column may have spaces around its name and its type, which are ignored.
- A template's table or block can't have the name of one of its blanks. A column can.

### Plans and reports
- A template is unused if no sentence is bound to it, even if it fits some and always loses. One that's in a tie, that's chosen for a mismatched sentence, or that's bound in a blocked scenario, counts as used. Unused templates don't fail a run.
- A problem is listed once for each source, line and wording, however many scenarios share it. A table's is listed once for each source, line, column and cell's text, however the sentence above it is filled in.
- A table with a missing or an unexpected column still has the cells of its other columns checked.
- In a suggestion, quoted texts, numbers and one-word example values become blanks. So does a word that looks like spellings, such as `km/h` or `a\/b`. Fixed text has its slashes escaped only if one of them follows a backslash. Two suggestions never differ only in their blanks' names.
- A suggestion calls its block `body` and its table `rows`. Where several tables share it, the first is the first that a run would come to.
- A report lists all the sentences of a scenario that failed, was blocked or was stopped.
- A panic or a false `expect` in a step leaves no report. Rule 3 covers steps that return or fail.
