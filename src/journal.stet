// The file of saved answers. It only grows, by a line for each entry: a CRC-32 in hex, a space, and
// the entry in JSON.
import crc
import file_details
import io
import json
import ./memory { Answer, Entry, Memory }

const file_name = "answers"

// An open journal. It holds a lock on the file, so only one run at a time can have it.
pub type Journal { log: io.Appender, pub readonly memory: Memory }

pub type Problem = in_use | hard_linked(path: Text) | unknown_entry(line_number: Int)

pub Problem is Shown {
  fn text(self) -> LogLine {
    match self {
      :in_use => "another run is filling this sheet"
      :hard_linked(path) => "{path} has a second hard link, so it may be some other file"
      :unknown_entry(line_number) =>
        "line {line_number} of the saved answers was written by a newer version of this program"
    }
  }
}

// The line's checksum is right, and its JSON stands for this entry.
spec fn records(line: [u8], entry: Entry) -> Bool {
  (sum, some(body)) = line.cut(' ') else return false
  text = json.unmarked(body)
  sum == Int(crc.crc32_of(0, body)).hex(8).bytes
    and is_utf8(text)
    and json.means_as_saved(text, entry)
}

// The memory has an answer wherever these lines have one from its command, and has no others.
spec fn has_answers_of(memory: Memory, lines: [[u8]]) -> Bool {
  misses_none = every line in lines {
    every answer: Answer {
      if records(line, :answer(answer)) and answer.command == memory.command {
        memory.answers.has(answer.inputs)
      }
    }
  }

  invents_none = every inputs, value in memory.answers {
    any line in lines {
      any entry: Entry {
        records(line, entry) and entry.is_answer(memory.command, inputs, value)
      }
    }
  }

  misses_none and invents_none
}

// The file has been synced, and nothing has been added to it since.
spec fn is_synced() -> Bool {
  io.Appender.sync returned _ and after io.Appender.add returned _ { io.Appender.sync returned _ }
}

spec fn has_one_name() -> Bool {
  any file_details.metadata_of returned found { found.links <= 1 }
}

// Opens or creates the journal, and teaches `memory` all that's in it.
pub fn Journal.open(folder: io.Folder, take memory: Memory) -> Journal {
  proved require memory.answers.is_empty()
  claim if succeeds {
    result.memory.command == old memory.command
      and any io.File.read_all returned saved { has_answers_of(result.memory, saved.parts('\n')) }
  }

  // The last run may have been killed before its sync, and an answer that's put in the sheet has to
  // be recognized there after a power cut.
  claim if succeeds { is_synced() }

  // No whole line is ever cut off.
  claim before io.Appender.cut_to(_, size) {
    any io.File.read_all returned saved { size <= saved.size and not saved[size..].has('\n') }
  }

  // It's the one file that's changed in place, so it mustn't be another under a second name.
  claim never uses files except [
    files.read,
    io.Folder.open_appender,
    io.Appender.cut_to,
    io.Appender.add,
    io.Appender.sync,
  ]
  claim before io.Appender.cut_to(_, _) { has_one_name() }
  claim before io.Appender.add(_, _) { has_one_name() }
  claim if succeeds { has_one_name() }

  var log = folder.open_appender(file_name, wait: 0s) catch io.Error { reason: :busy, .. } {
    fail Problem.in_use
  }

  path = folder.name_of(file_name)
  if file_details.metadata_of(log.file).links > 1 { fail Problem.hard_linked(path) }

  saved = log.file.read_all()
  load(saved, edit memory, path)

  // A crash may have left part of a line, or all of it but the line feed.
  last_start = if saved.find_last('\n') is some(at) { at + 1 } else { 0 }
  if intact_body(saved[last_start..]) is none { log.cut_to(last_start) } else { log.add("\n") }

  log.sync()
  Journal { log, memory }
}

fn load(saved: [u8], edit memory: Memory, path: Str) {
  proved require memory.answers.is_empty()
  claim memory.command == old memory.command
  claim if succeeds { has_answers_of(memory, saved.parts('\n')) }

  lines = saved.split('\n').list()
  for index, line in lines {
    invariant has_answers_of(memory, lines[..index])

    decoded = decode(line) catch _ { fail Problem.unknown_entry(index + 1) }
    if decoded is some(entry) {
      memory.learn(entry)
    } else if index < lines.size - 1 {
      Log.line("sheetfill: line {index + 1} of {path} is damaged, and is ignored")
    }
  }
}

// Returns once the entries would survive a power cut.
pub fn Journal.save(edit self, entries: [Entry]) {
  // Nothing is used until it's on the disk.
  claim before Memory.learn(_, _) {
    is_synced() and any io.Appender.add(_, added) returned _ { added == encode_all(entries).bytes }
  }

  claim @memory.command == old @memory.command

  // It learns these answers and no others, and forgets none.
  claim every inputs, value in old @memory.answers { @memory.answers.get(inputs) == value }
  claim every entry in entries {
    if succeeds and entry is :answer(answer) and answer.command == @memory.command {
      @memory.answers.has(answer.inputs)
    }
  }

  claim every inputs, value in @memory.answers {
    (old @memory.answers).has(inputs)
      or any entry in entries { entry.is_answer(@memory.command, inputs, value) }
  }

  claim entries.any(entry => entry is :answer(_)) or identical(@memory.answers, old @memory.answers)

  @log.add(encode_all(entries))
  @log.sync()
  for entry in entries { @memory.learn(entry) }
}

fn checksum(body: [u8]) -> Text { Int(crc.crc32(0, body)).hex(8) }

fn encode(entry: Entry) -> Text {
  // Whatever the entry holds, it takes one line, which reads back as the same entry.
  claim result.bytes.strip_suffix("\n") is some(line)
    and not line.has('\n')
    and records(line, entry)

  body = json.encode(entry)
  "{checksum(body)} {body}\n"
}

fn encode_all(entries: [Entry]) -> Text { entries.map(encode).join("") }

// Returns none for a damaged line.
fn decode(line: [u8]) -> Entry? {
  claim if succeeds and result is some(entry) { records(line, entry) }
  claim every entry: Entry {
    if records(line, entry) { succeeds and result == entry }
  }

  json.decode_saved<Entry>(try intact_body(line))
}

fn intact_body(line: [u8]) -> [u8]? {
  (sum, some(body)) = line.cut(' ') else return none
  if sum == checksum(body).bytes { body } else { none }
}
