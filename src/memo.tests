test "work is done again exactly when a line's input differs from its latest" (
  calls: List<(Bool, Bool)>,
) {
  var memo = Memo<Frozen<Bool>, Text>.new(), latest = Map<Int, Bool>()
  for (is_second, input) in calls {
    line = 1 + Int(is_second)
    var has_worked = false
    output = memo.once(line, Frozen.of(input), () => {
      has_worked = true
      "{line} {input}"
    })

    expect output == "{line} {input}" and has_worked == (latest.get(line) != input)
    latest[line] = input
  }
}
