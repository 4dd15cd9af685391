test "a cell of ours that has no new answer yet is outdated, and also failed or waiting" {
  rows = [
    Row { number: 2, inputs: ["x"], cell: "4.5", owner: :ours },
    Row { number: 3, inputs: ["y"], cell: "8", owner: :ours },
  ]
  var failures = Map<Inputs, Text>()
  failures[["x"]] = "no route"
  report = Report.of(rows, Memory.new(["quote"], "cost"), failures)
  expect report.lines == [
    `row 2: outdated: "4.5" is an answer for other inputs or another command`,
    "row 2: failed: no route",
    `row 3: outdated: "8" is an answer for other inputs or another command`,
  ]
  expect report.summary(1, 0) == "1 filled, 2 outdated, 1 failed, 1 waiting"
}

test "a refresh gives the old cell as it stood, and is counted apart from the fills" {
  expect filled_line(Fill { row_number: 3, answer: "12.50", replaced: "4.5" })
    == `row 3: refreshed: "4.5" is now "12.50"`
  expect Report { typed: 3 }.summary(1, 2)
    == "1 filled, 2 refreshed, 0 outdated, 0 failed, 3 typed by hand"
}

fn skipped_row(input: Str, cell: Str) -> Row {
  Row { number: 2, inputs: [input], cell, is_skipped: true }
}

test "a skipped row isn't failed, waiting or typed, and is counted unless it's blank" {
  rows = [("x", ""), ("y", ""), ("y", "free"), ("", "free"), ("", "")].map(
    ((input, cell)) => skipped_row(input, cell)
  )
  var failures = Map<Inputs, Text>()
  failures[["x"]] = "no route"
  report = Report.of(rows, Memory.new(["quote"], "cost"), failures)
  expect report == Report { skipped: 4 }
  expect not report.needs_attention()
}

test "a stale answer of ours in a skipped row is still outdated" {
  stale = Row { ..skipped_row("x", "8"), owner: :ours }
  expect Report.of([stale], Memory.new(["quote"], "cost"), Map()) == Report {
    lines: [`row 2: outdated: "8" is an answer for other inputs or another command`],
    outdated: 1,
    skipped: 1,
  }
}

test "the summary ends with the skipped rows" {
  expect Report { typed: 1, waiting: 4, skipped: 3 }.summary(2, 0)
    == "2 filled, 0 outdated, 0 failed, 1 typed by hand, 4 waiting, 3 skipped"
}
