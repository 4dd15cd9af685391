// Follows the cells of one column from run to run by their rows' keys, to tell whose each one is.
import bytes { Bytes }
import crc
import ./matching
import ./memory { Memory, is_same_value }
import ./sheet { Fill, Owner, Row }

// A key stays here while no row has it, since the client may bring its row back.
pub type Ledger { pub readonly key_column: Text, histories: Map<Text, History> = Map() }

pub Ledger is Bytes { is_saved = true }

data History {
  cell: Text,  // as a run last saw or wrote it
  owner: Owner,
  former_answers: List<Text> = [],  // These were ours, and then the cell changed.
}

pub type Problem = damaged | too_new

pub Problem is Shown {
  fn text(self) -> LogLine {
    match self {
      :damaged => "the saved keys are damaged"
      :too_new => "the saved keys were written by a newer version of this program"
    }
  }
}

pub fn Ledger.new(take key_column: Text) -> Ledger { Ledger { key_column } }

// A CRC-32, and then the ledger in Stet's binary format.
pub fn Ledger.encode(self) -> List<u8> {
  body = bytes.encode(self)
  concat([crc.crc32(0, body).be_bytes(), body])
}

pub fn Ledger.decode(saved: [u8]) -> Ledger {
  sum = saved.be32(0) else fail Problem.damaged
  if sum != crc.crc32(0, saved[4..]) { fail Problem.damaged }
  bytes.try_decode<Ledger>(saved[4..]) else fail Problem.too_new
}

// The cell was ours when a run last saw or wrote it, and hasn't changed.
spec fn Ledger.is_still_ours(self, key: Text, cell: Text) -> Bool {
  @histories.get(key) is some(history)
    and history.owner is :ours
    and is_same_value(history.cell, cell)
}

// The key is new, or the cell has changed back to an answer that was once ours in its row.
spec fn Ledger.is_in_doubt(self, key: Text, cell: Text) -> Bool {
  history = @histories.get(key) else return true
  not is_same_value(history.cell, cell)
    and any answer in history.former_answers { is_same_value(answer, cell) }
}

pub spec fn Ledger.is_ours(self, row: Row, memory: Memory) -> Bool {
  key = row.key else return false
  looks_like_ours =
    memory.is_answer_for(row.inputs, row.cell) and not memory.was_typed(row.inputs, row.cell)
  row.cell != ""
    and (@is_still_ours(key, row.cell) or (@is_in_doubt(key, row.cell) and looks_like_ours))
}

pub fn Ledger.owner_of(self, row: Row, memory: Memory) -> Owner {
  claim (result is :ours) == @is_ours(row, memory)

  // What the client has typed is theirs, whatever the answers and the row's inputs are, unless it
  // was once ours in that row.
  claim if row.key is some(key) and @histories.get(key) is some(history) and row.cell != "" {
    if is_same_value(history.cell, row.cell) {
      result == history.owner
    } else {
      result is :client or any answer in history.former_answers { is_same_value(answer, row.cell) }
    }
  }

  key = row.key else return :unknown
  if row.cell == "" { return :unknown }
  history = @histories.get(key) else return likely_owner(row, memory)
  if is_same_value(history.cell, row.cell) { return history.owner }

  // The client may have saved an old copy, or may have typed the old price on purpose.
  has_changed_back = history.former_answers.any(answer => is_same_value(answer, row.cell))
  if has_changed_back { likely_owner(row, memory) } else { :client }
}

fn likely_owner(row: Row, memory: Memory) -> Owner {
  match matching.judge_by_contents(row, memory) {
    :typed => :client
    :current if not memory.was_typed(row.inputs, row.cell) => :ours
    else => :unknown
  }
}

// Takes note of rows that have their owners, and returns whether anything had changed.
pub fn Ledger.note_rows(edit self, rows: [Row], repeated_keys: [Text]) -> Bool {
  var has_changed = false
  for key in repeated_keys {
    if @histories.swap_remove(key) is not none { has_changed = true }
  }

  for row in rows {
    if row.key is some(key) and @note(key, row.cell, row.owner) { has_changed = true }
  }

  has_changed
}

pub fn Ledger.note_fills(edit self, fills: [Fill]) {
  // No other key's cell becomes ours.
  claim every key, history in @histories {
    (old @histories).get(key) == history or any fill in fills { fill.key == key }
  }

  for fill in fills {
    if fill.key is some(key) { _ = @note(key, fill.answer, :ours) }
  }
}

// Returns whether the key is new or its cell has changed.
fn Ledger.note(edit self, key: Str, cell: Str, owner: Owner) -> Bool {
  edit history = @histories.get(key) else {
    @histories[key] = History { cell, owner }
    return true
  }

  if is_same_value(history.cell, cell) { return false }
  if history.owner is :ours { history.former_answers.push_unique(history.cell) }
  history.cell = cell
  history.owner = owner
  true
}
