test "a cell of ours that has no new answer yet is outdated, and also failed or waiting" {
  rows = [
    Row { number: 2, inputs: ["x"], cell: "4.5", owner: :ours },
    Row { number: 3, inputs: ["y"], cell: "8", owner: :ours },
  ]
  var failures = Map<Inputs, Text>()
  failures[["x"]] = "no route"
  report = Report.of(rows, Memory.new(["quote"], "cost"), failures)
  expect report.lines == [
    `row 2: outdated: "4.5" is an answer for other inputs or another command`,
    "row 2: failed: no route",
    `row 3: outdated: "8" is an answer for other inputs or another command`,
  ]
  expect report.summary(1, 0) == "1 filled, 2 outdated, 1 failed, 1 waiting"
}

test "a refresh gives the old cell as it stood, and is counted apart from the fills" {
  expect filled_line(Fill { row_number: 3, answer: "12.50", replaced: "4.5" })
    == `row 3: refreshed: "4.5" is now "12.50"`
  expect Report { typed: 3 }.summary(1, 2)
    == "1 filled, 2 refreshed, 0 outdated, 0 failed, 3 typed by hand"
}
