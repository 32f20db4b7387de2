// Puts placeholders in every kind of section, and sees which of them are left for a step to get.
import sentences { SyntaxError }

table Name | written: Str {
  lower    | "name"
  capital  | "Name"
  spaced   | "full name"
  accented | "é"
}

type Names = List<Name> where it.size <= 2

// A scenario has a table for each of `columns`. Without one, its sentences hold the other names.
data Written { step: Name, cleanup: Names, columns: Names }
type WrittenList = List<Written> where 1 <= it.size <= 3

data Draft {
  lines: List<Text> = [],
  never_filled: List<(Int, Name)> = [],
  columns: List<Name> = [],
}

// No table has the column `b`, and a title may hold anything.
fn Draft.add_unfilled(edit self, heading: Str, names: [Name]) {
  if not names.is_empty() { @lines.push("{heading}: <name>") }
  for name in names {
    @lines.push("Given a <b> \"<{name.written}>\"")
    @never_filled.push((@lines.size, name))
  }
}

fn Draft.add_scenario(edit self, scenario: Written) {
  if scenario.columns.is_empty() {
    @add_unfilled("Scenario", [scenario.step])
    @add_unfilled("Cleanup", scenario.cleanup)
    return
  }

  @lines.append(["Scenario:", "Given a <own>", "Cleanup:", "Then a <own>"])
  for column in scenario.columns {
    @lines.append(["Examples:", "| own | {column.written} |", "| 1 | b |"])
    @columns.push(column)
  }
}

test "no column's placeholder is left unfilled, and other text in brackets stays" (
  background: Names,
  cleanup: Names,
  scenarios: WrittenList,
) {
  var draft = Draft {}
  is_cleanup_first = each(false, true)
  if is_cleanup_first { draft.add_unfilled("Cleanup", cleanup) }
  draft.add_unfilled("Background", background)
  if not is_cleanup_first { draft.add_unfilled("Cleanup", cleanup) }
  for scenario in scenarios { draft.add_scenario(scenario) }

  text = draft.lines.join("\n")
  if draft.never_filled.first_where(((_, name)) => draft.columns.has(name)) is some((line, name)) {
    expect sentences.parse("f", text) fails SyntaxError(error)
      and error.line == line
      and "{error}".contains("<{name.written}>")
    return
  }

  for scenario in sentences.parse("f", text).scenarios {
    for sentence in scenario.steps + scenario.cleanup {
      written = draft.lines[sentence.line - 1]
      expect "{sentence.keyword} {sentence.text}" == written.replace("<own>", "1")
    }
  }
}
