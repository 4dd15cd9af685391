import system { FakeDisk }
import ./memory { Answer }

with Fs, Disk, FileInfo, FileControl = FakeDisk.new()

fn entry_for(input: Str, value: Str) -> Entry {
  :answer(Answer { command: ["quote"], inputs: [input], column: "cost", value })
}

fn reopen() -> Journal {
  Journal.open(io.Folder.open_to_edit("."), Memory.new(["quote"], "cost"))
}

fn save_answer(input: Str, value: Str) {
  var journal = reopen()
  journal.save([entry_for(input, value)])
}

fn saved_answers() -> List<Text> {
  reopen().memory.answers.map((inputs, value) => "{inputs[0]}={value}")
}

test "any answer is there after a power cut" (input: Text, value: Text) {
  save_answer(input, value)
  Disk.restart(each(0..3))
  expect saved_answers() == ["{input}={value}"]
}

test "a sample with each kind of entry loads" {
  lines = [
    `d8e0d173 {"type":"answer","command":["quote"],"inputs":["a"],"column":"cost","value":"5"}`,
    `8e44bd79 {"type":"typed","column":"cost","inputs":["b"],"value":"free"}`,
    `e00c239b {"type":"typed","column":"cost","inputs":["c"],"value":"5"}`,
    `0c0483a9 {"type":"gone","column":"cost","inputs":["c"],"value":"5"}`,
    `cb10393d {"type":"used","command":["quote"],"column":"days"}`,
    `3506735f {"type":"renamed","from":"days","to":"time"}`,
  ]
  Fs.files["answers"] = "{lines.join("\n")}\n".bytes
  expect saved_answers() == ["a=5"]
  journal = reopen()
  expect journal.memory.was_typed(["b"], "free") and not journal.memory.was_typed(["c"], "5")
  expect journal.memory.remembers("time") and not journal.memory.remembers("days")
}

test "entries that are saved together all read back" {
  {
    var journal = reopen()
    journal.save([entry_for("a", "1"), entry_for("b", "2")])
  }

  expect saved_answers() == ["a=1", "b=2"]
}

test "an answer that a killed run never synced is durable once it's loaded" {
  line = encode(entry_for("a", "1"))
  io.open_to_write("answers").add(line.bytes[..each(line.size - 1, line.size)])
  expect saved_answers() == ["a=1"]
  Disk.restart(each(0..3))
  expect saved_answers() == ["a=1"]
}

test "a line that was cut short anywhere doesn't spoil the next" {
  line = encode(entry_for("b", "22"))
  kept = each(0..line.size)
  Fs.files["answers"] = concat([encode(entry_for("a", "1")), line.bytes[..kept]])
  save_answer("c", "3")
  expect saved_answers().join(" ") == if kept == line.size - 1 { "a=1 b=22 c=3" } else { "a=1 c=3" }
}

test "a damaged line is never believed, and costs no other answer" {
  var line = encode(entry_for("a", "1")).into_bytes()
  at = each(0..line.size - 1)
  line[at] ^= 1
  damaged = concat([line, encode(entry_for("b", "2"))])
  Fs.files["answers"] = damaged
  expect saved_answers() == ["b=2"]
  expect io.read("answers") == damaged
}

test "an entry from a newer version stops the run" {
  body = `{"type":"forget"}`
  Fs.files["answers"] = "{checksum(body)} {body}\n".bytes
  expect reopen() fails Problem.unknown_entry(1)
}

test "an answer that couldn't be saved isn't used" {
  var journal = reopen()
  Fs.free_bytes = 5
  expect journal.save([entry_for("a", "1")]) fails io.Error { reason: :full, .. }
  expect journal.memory.answers.is_empty()
}

test "only one run has the journal at a time" {
  _first = reopen()
  expect reopen() fails Problem.in_use
}
