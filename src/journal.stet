// The file of saved answers. It only grows, by a line for each entry: a CRC-32 in hex, a space, and
// the entry in JSON.
import crc
import io
import json
import ./memory { Entry, Memory }

// An open journal. It holds a lock on the file, so only one run at a time can have it.
pub type Journal { log: io.Appender, pub readonly memory: Memory }

pub type Problem = in_use | unknown_entry(line_number: Int)

pub Problem is Shown {
  fn text(self) -> LogLine {
    match self {
      :in_use => "another run is filling this sheet"
      :unknown_entry(line_number) =>
        "line {line_number} of the saved answers was written by a newer version of this program"
    }
  }
}

// The file has been synced, and nothing has been added to it since.
spec fn is_synced() -> Bool {
  io.Appender.sync returned _ and after io.Appender.add returned _ { io.Appender.sync returned _ }
}

// Opens or creates the journal, and teaches `memory` all that's in it.
pub fn Journal.open(path: Path, take memory: Memory) -> Journal {
  // The last run may have been killed before its sync, and an answer that's put in the sheet has to
  // be recognized there after a power cut.
  claim if succeeds { is_synced() }

  var log = io.open_appender(path, wait: 0s) catch io.Error { reason: :busy, .. } {
    fail Problem.in_use
  }

  saved = log.file.read_all()
  var start: Size = 0, line_number = 1
  while saved[start..].find('\n') is some(size) {
    if decode(saved[start..start + size], line_number) is some(entry) {
      memory.learn(entry)
    } else {
      Log.line("sheetfill: line {line_number} of {path} is damaged, and is ignored")
    }

    start += size + 1
    line_number += 1
  }

  // A crash may have left part of a line, or all of it but the line feed.
  if decode(saved[start..], line_number) is some(entry) {
    memory.learn(entry)
    log.add("\n")
  } else {
    log.cut_to(start)
  }

  log.sync()
  Journal { log, memory }
}

// Returns once the entries would survive a power cut.
pub fn Journal.save(edit self, entries: [Entry]) {
  // Nothing is used until it's on the disk.
  claim before Memory.learn(_, _) {
    is_synced() and any io.Appender.add(_, added) returned _ { added == encode_all(entries).bytes }
  }

  claim @memory.command == old @memory.command

  // It learns these answers and no others, and forgets none.
  claim every inputs, value in old @memory.answers { @memory.answers.get(inputs) == value }
  claim every entry in entries {
    if succeeds and entry is :answer(answer) and answer.command == @memory.command {
      @memory.answers.has(answer.inputs)
    }
  }

  claim every inputs, value in @memory.answers {
    (old @memory.answers).has(inputs)
      or any entry in entries { entry.is_answer(@memory.command, inputs, value) }
  }

  @log.add(encode_all(entries))
  @log.sync()
  for entry in entries { @memory.learn(entry) }
}

fn checksum(body: [u8]) -> Text { Int(crc.crc32(0, body)).hex(8) }

fn encode(entry: Entry) -> Text {
  body = json.encode(entry)
  "{checksum(body)} {body}\n"
}

fn encode_all(entries: [Entry]) -> Text { entries.map(encode).join("") }

// Returns none for a damaged line.
fn decode(line: [u8], line_number: Int) -> Entry? {
  (sum, some(body)) = line.cut(' ') else return none
  if sum != checksum(body).bytes { return none }
  json.decode_saved<Entry>(body) catch _ { fail Problem.unknown_entry(line_number) }
}
