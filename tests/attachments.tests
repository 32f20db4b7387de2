// Writes tables and blocks below any sentences of a feature, and compares what the steps get with
// what was written.
import ./helpers { plan_of }

// These lines would mean something outside a block. `filled` is how an outline's step gets them.
table BlockLine | written: Str      | filled: Str {
  empty         | ""                | ""
  comment       | "# <v>"           | `# "|"`
  heading       | "Examples:"       | "Examples:"
  sentence      | "  Given step 1 " | "  Given step 1 "
  row           | "\t| a |"         | "\t| a |"
  opening       | `"""text`         | `"""text`
  shorter_mark  | "```text"         | "```text"
  other_mark    | `"""`             | `"""`
  html          | "<b><<v>></b>"    | `<b><"|"></b>`
}

table Cell | written: Str | filled: Str {
  empty    | ""           | ""
  bar      | `a\|b`       | "a|b"
  mark     | "```"        | "```"
  comment  | "# c"        | "# c"
  value    | `"<v>"`      | `""|""`
}

table Gap | lines: Str {
  nothing | ""
  blank   | " \n"
  comment | "# | a |\n\n"
}

type Below = nothing | table(List<(Gap, Cell)>) | block(List<BlockLine>)
type Section = List<(Gap, Below)> where it.size <= 3

// Writes a section, and returns what each of its steps should get. Outside an outline, there's no
// column for <v>, so <w> takes its place and stays as it's written.
fn write(edit text: Text, heading: Str, section: Section, is_filled: Bool) -> List<Text> {
  if section.is_empty() { return [] }
  text += "{heading}\n"
  name = if is_filled { "<v>" } else { "<w>" }
  var expected = List<Text>()
  for (gap, below) in section {
    line = text.count("\n") + 1
    text += "Given step {line}\n{gap.lines}"
    var got = List<Text>()
    match below {
      :nothing => {}
      :table(rows) => {
        text += "| a |\n"
        for (row_gap, cell) in rows {
          written = cell.written.replace("<v>", name)
          text += "{row_gap.lines}| {written} |\n"
          got.push(
            "{text.count("\n")}={if is_filled or cell is not :value { cell.filled } else { written }}"
          )
        }
      }
      :block(lines) => {
        text += "  ````\n"
        for each in lines {
          written = each.written.replace("<v>", name)
          text += "  {written}\n"
          got.push(if is_filled { each.filled } else { written })
        }

        text += "````\n"
      }
    }

    expected.push("{line}: {got.join("\n")}")
  }

  expected
}

test "each step gets all that's below its sentence, in order, and nothing else" (
  background: Section,
  shared_cleanup: Section,
  steps: Section,
  cleanup: Section,
  plain: Section,
) {
  var text = ""
  before = write(edit text, "Background:", background, false)
  after = write(edit text, "Cleanup:", shared_cleanup, false)
  var expected = List<Text>()
  if not steps.is_empty() {
    own = write(edit text, "Scenario:", steps, true) + write(edit text, "Cleanup:", cleanup, true)
    text += "Examples:\n| v |\n| \"\\|\" |\n| \"\\|\" |\n"
    for _ in 0..2 { expected += before + own + after }
  }

  last: Section = if plain.is_empty() { [(:nothing, :nothing)] } else { plain }
  expected += before + write(edit text, "Scenario:", last, false) + after

  known = [`step {line:int}`, `step {line:int} {t:table a:text}`, `step {line:int} {b:block}`]
  var got = List<Text>()
  report = plan_of(known, text.replace("\n", each("\n", "\r\n"))).run(
    () => 0,
    (edit _, step) => {
      content: Text = match step.tag {
        1 => step.rows("t").map(row => "{row.line}={row.text("a")}").join("\n")
        2 => step.text("b")
        else => ""
      }

      got.push("{step.int("line")}: {content}")
    },
  )

  expect report.has_passed() and got == expected
}
