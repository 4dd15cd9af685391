import ./memory { Answer, Entry, Renaming, Use }

fn answer(inputs: Inputs, value: Str, command: Str = "quote", column: Str = "cost") -> Answer {
  Answer { command: [command], inputs, column, value }
}

fn knowing(answers: [Answer]) -> Memory {
  var known = Memory.new(["quote"], "cost")
  for saved in answers { known.learn(:answer(saved)) }
  known
}

fn row(inputs: Inputs, cell: Str = "", number: Size = 2) -> Row { Row { number, inputs, cell } }

test "only exactly the same inputs match" {
  known = knowing([answer(["a", "1.0"], "5")])
  expect status(row(["a", "1.0"]), known) == :fillable("5")

  others: List<Inputs> = [
    ["A", "1.0"],
    ["a ", "1.0"],
    ["a", "1"],
    ["1.0", "a"],
    ["a1.0", ""],
    ["a"],
  ]
  for inputs in others { expect status(row(inputs), known) == :unanswered }
}

test "another command's answer is never used, and is outdated if it was for this column" {
  known = knowing([answer(["a"], "5", "old"), answer(["a"], "6", "days", column: "days")])
  expect status(row(["a"]), known) == :unanswered
  expect status(row(["a"], "5"), known) == :outdated
  expect status(row(["a"], "6"), known) == :typed
}

test "once a command has been used for this column, all of its answers are outdated here" {
  use = each(
    Entry.used(Use { command: ["old"], column: "cost" }),
    :answer(answer(["c"], "7", "old")),
  )
  var known = knowing([answer(["a"], "5.50", "old", column: "days")])
  known.learn(:used(Use { command: ["old"], column: "tax" }))
  expect status(row(["a"], "5.5"), known) == :typed

  known.learn(use)
  known.learn(:answer(answer(["b"], "6", "old", column: "days")))
  expect status(row(["a"], each("5.5", "6")), known) == :outdated
}

test "a command's answers are used, and can be outdated, whichever column they were for" {
  known = knowing([answer(["a"], "5", column: "price")])
  expect status(row(["a"]), known) == :fillable("5")
  expect status(row(["b"], "5"), known) == :outdated
}

test "answers and typed cells outlast a new name for their column" {
  var known = knowing([answer(["a"], "5", "old", column: "price")])
  known.learn(:typed(TypedCell { column: "price", inputs: ["c"], value: "5" }))
  expect status(row(["b"], "5"), known) == :typed

  known.learn(:renamed(Renaming { from: "price", to: "cost" }))
  expect status(row(["b"], "5"), known) == :outdated
  expect status(row(["c"], "5"), known) == :typed
}

test "a cell that isn't empty is current, outdated or the client's" {
  known = knowing([answer(["a"], "5"), answer(["b"], "6")])
  expect status(row(["a"], "5"), known) == :current
  expect status(row(["b"], "5"), known) == :outdated
  expect status(row(["c"], "5"), known) == :outdated
  expect status(row(["a"], "free"), known) == :typed
  expect status(row(["a"], " "), known) == :typed
}

test "an answer is recognized after a spreadsheet drops its trailing zeros" {
  known = knowing([answer(["a"], "12.50"), answer(["b"], "100")])
  expect status(row(["a"], "12.5"), known) == :current
  expect status(row(["c"], "12.5"), known) == :outdated
  expect status(row(["b"], "1"), known) == :typed
}

test "zeros only count for nothing in a number" {
  expect status(row(["a"], "v1.1"), knowing([answer(["a"], "v1.10")])) == :typed
}

test "what was typed in another column doesn't hide an outdated answer in this one" {
  var known = knowing([answer(["a"], "5")])
  known.learn(:typed(TypedCell { column: "days", inputs: ["b"], value: "5" }))
  expect status(row(["b"], "5"), known) == :outdated
}

test "a typed cell is only forgotten once no row of its own column has it" {
  cell = TypedCell { column: "cost", inputs: ["b"], value: "5.50" }
  var known = knowing([])
  known.learn(:typed(cell))
  known.learn(:no_longer_typed(TypedCell { ..cell, column: "days" }))
  expect known.no_longer_typed([row(["b"]), row(["b"], each("5.50", "5.5"))]).is_empty()
  expect known.was_typed(["b"], "5.50")

  for unseen in known.no_longer_typed([row(["a"], "5.50")]) {
    known.learn(:no_longer_typed(unseen))
  }

  expect not known.was_typed(["b"], "5.50")
}

test "a row with no inputs, or with too many cells, is neither asked about nor filled" {
  known = knowing([answer(["a", ""], "5")])
  rows = [row(["", ""]), Row { ..row(["a", ""]), has_extra_cells: true }]
  expect rows.map(each_row => status(each_row, known)) == [:no_inputs, :misaligned]
  expect fills(rows, known).is_empty() and questions(rows, known).is_empty()
}

test "rows with the same inputs share one question, and the first answer to it" {
  rows = [row(["b"], number: 2), row(["a"], number: 3), row(["b"], number: 4)]
  expect questions(rows, knowing([])).keys() == [["b"], ["a"]]

  known = knowing([answer(["b"], "5"), answer(["b"], "6")])
  expect questions(rows, known).keys() == [["a"]]
  expect fills(rows, known)
    == [Fill { row_number: 2, answer: "5" }, Fill { row_number: 4, answer: "5" }]
}

fn ours(inputs: Inputs, cell: Str) -> Row { Row { ..row(inputs, cell), owner: :ours } }

test "a cell of ours that isn't its row's answer gets that answer, saved or calculated" {
  known = knowing([answer(["a"], "12.50"), answer(["b"], "4.50")])
  rows = [ours(["a"], "4.5"), ours(["b"], "4.5"), ours(["c"], "4.5"), ours([""], "4.5")]
  expect rows.map(each_row => status(each_row, known))
    == [:fillable("12.50"), :current, :stale, :outdated]
  expect fills(rows, known) == [Fill { row_number: 2, answer: "12.50", replaced: "4.5" }]
  expect questions(rows, known).keys() == [["c"]]
}

test "a cell of ours is never taken for typed, whatever is remembered about its value" {
  var known = knowing([])
  rows = [ours(["a"], "5")]
  expect newly_typed(rows, known).is_empty()
  known.learn(:typed(TypedCell { column: "cost", inputs: ["a"], value: "5" }))
  expect status(rows[0], known) == :stale
}

test "the client's cell is typed even if it equals an answer, but says nothing of other rows" {
  known = knowing([answer(["a"], "5")])
  theirs = Row { ..row([each("a", "b")], "5"), owner: :client }
  expect status(theirs, known) == :typed
  expect newly_typed([theirs], known).is_empty()
}

fn skipped(plain: Row) -> Row { Row { ..plain, is_skipped: true } }

test "a skipped row is neither asked about, filled nor refreshed" {
  known = knowing([answer(["a"], "5"), answer(["b"], "6")])
  rows = [row(["a"]), row(["c"]), ours(["a"], "6"), ours(["c"], "6")].map(skipped)
  expect rows.map(each_row => status(each_row, known))
    == [:unwanted, :unwanted, :outdated, :outdated]
  expect fills(rows, known).is_empty() and questions(rows, known).is_empty()
}

test "what's typed in a skipped row is remembered" {
  expect newly_typed([skipped(row(["a"], "5"))], knowing([]))
    == [TypedCell { column: "cost", inputs: ["a"], value: "5" }]
}
