import codec
import ./memory { Answer, TypedCell }

// The command gives 4.50 for a, and 8.50 for b.
fn known() -> Memory {
  var prices = Memory.new(["quote"], "cost")
  for (input, value) in [("a", "4.50"), ("b", "8.50")] {
    prices.learn(:answer(Answer { command: ["quote"], inputs: [input], column: "cost", value }))
  }

  prices
}

fn row(input: Str, cell: Str) -> Row { Row { number: 2, inputs: [input], cell, key: "A1" } }

// Does what a run does on reading a sheet with just this row.
fn Ledger.see(edit self, input: Str, cell: Str) -> Owner {
  owner = @owner_of(row(input, cell), known())
  _ = @note_rows([Row { ..row(input, cell), owner }])
  owner
}

fn filled_with(answers: [Str]) -> Ledger {
  var ledger = Ledger.new("id")
  ledger.note_fills(answers.map(answer => Fill { row_number: 2, answer, key: "A1" }))
  ledger
}

test "a cell that a run fills is ours until it changes, whatever its inputs become" {
  var ledger = filled_with(["4.50"])
  expect ledger.see("b", "4.5") == :ours
  expect ledger.see("b", "8.50") == :client
  expect ledger.see("a", "8.5") == :client
}

test "what's typed in a cell that was seen empty is the client's, even if it's the row's answer" {
  var ledger = Ledger.new("id")
  expect ledger.see("a", "") == :unknown
  expect ledger.see("a", "4.50") == :client
}

test "a new key, or a cell that has changed back, is judged by its contents just once" {
  (input, owner) = each(("a", Owner.ours), ("b", Owner.unknown))
  var ledger = filled_with(each([], ["4.50", "8.50"], ["4.50", "8.50", "9"]))
  expect ledger.see(input, "4.5") == owner
  expect ledger.see(each("a", "b"), "4.50") == owner
  expect ledger.see("a", "free") == :client
}

test "under a new key, a typed cell is the client's, and one that's remembered as typed isn't ours" {
  var prices = known()
  prices.learn(:typed(TypedCell { column: "cost", inputs: ["a"], value: "4.50" }))
  prices.learn(:typed(TypedCell { column: "cost", inputs: ["a"], value: "8.50" }))
  owners = ["free", "8.50", "4.50"].map(cell => Ledger.new("id").owner_of(row("a", cell), prices))
  expect owners == [:client, :client, :unknown]
}

test "a value that the client comes back to was never ours" {
  var ledger = filled_with(["8.50"])
  for cell in ["4.50", "free", "4.50"] { expect ledger.see("a", cell) == :client }
}

test "a key is remembered while its row is deleted, but not once it's repeated" {
  var ledger = filled_with(["4.50"])
  expect not ledger.note_rows([])
  expect ledger.see("b", "4.50") == :ours
  expect ledger.make_new("A1", ["4.50", ""])
  expect not ledger.make_new("A1", ["4.50", ""])
  expect ledger.see("b", "4.50") == :unknown
}

test "a cell that was the client's when its key became new isn't ours while it keeps its value" {
  var ledger = filled_with(["8.50"])
  if each(true, false) { expect ledger.see("a", "4.50") == :client }
  expect ledger.make_new("A1", each(["4.5"], ["", "4.50"]))
  for _ in 0..2 {
    expect ledger.see("a", "4.50") == :unknown
    expect ledger.make_new("A1", each([], ["4.50", "8.50"]))
  }

  // Once it has gone, the same value is as under any new key.
  if each(true, false) { _ = ledger.see("a", "") }
  expect ledger.make_new("A1", ["", ""])
  expect ledger.see("a", "4.50") == :ours
}

test "a row that joins a key, or a cell that has changed back, isn't taken for the client's" {
  (answers, cells) = each(("8.50", "8.50,4.50"), ("8.50", ","), ("4.50,8.50", "4.50"))
  var ledger = filled_with(answers.split(',').list())
  expect ledger.make_new("A1", cells.split(',').map(cell => copy cell))
  expect ledger.see("a", "4.50") == :ours
}

test "a row with no key has no owner, and leaves no trace" {
  var ledger = Ledger.new("id")
  keyless = Row { ..row("a", each("4.50", "free")), key: none }
  expect ledger.owner_of(keyless, known()) == :unknown
  expect not ledger.note_rows([keyless])
}

test "a ledger reads back, unless it's cut short or any byte is damaged" {
  ledger = filled_with(["4.50", "8.50"])
  var saved = ledger.encode()
  expect Ledger.decode(saved) == ledger

  at = each(0..saved.size)
  expect Ledger.decode(saved[..at]) fails Problem.damaged
  saved[at] ^= 1
  expect Ledger.decode(saved) fails Problem.damaged
}

test "a ledger that an earlier build saved reads and writes the same" {
  hex = "a22bd1dc839a0a2b0bab9d42696462424131837a61b3b969f4614134c040c3413862424232614466726565"
  saved = codec.from_hex(hex) else panic("it's all hex digits")
  ledger = Ledger.decode(saved)
  expect ledger.histories.get("A1") == History { cell: "8", owner: :ours, former_answers: ["4"] }
  expect ledger.is_protected("B2", "free")
  expect ledger.encode() == saved
}

test "a ledger from a newer version isn't taken for a damaged one" {
  body = "something else"
  expect Ledger.decode(concat([crc.crc32(0, body).be_bytes(), body])) fails Problem.too_new
}
