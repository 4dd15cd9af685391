// Follows the cells of one column from run to run by their rows' keys, to tell whose each one is.
import bytes { Bytes }
import crc
import ./matching
import ./memory { Memory, as_resaved, is_same_value }
import ./sheet { Fill, Owner, Row, Sheet }

// A key stays here while no row has it, since the client may bring its row back.
pub type Ledger {
  pub readonly key_column: Text,
  histories: Map<Text, History> = Map(),

  // The cells that were the client's when their key became new. They can't become ours for as long
  // as they stay under it. The client's other cells are in `histories`.
  protected_cells: Map<Text, List<Text>> = Map(),
}

pub Ledger is Bytes {
  is_saved = true
  protected_cells as "clients_cells"
}

data History {
  cell: Text,  // as a run last saw or wrote it
  owner: Owner,
  former_answers: List<Text> = [],  // These were ours, and then the cell changed.
}

pub type Problem = damaged | too_new

pub Problem is Shown {
  fn text(self) -> LogLine {
    match self {
      :damaged => "the saved keys are damaged"
      :too_new => "the saved keys were written by a newer version of this program"
    }
  }
}

pub fn Ledger.new(take key_column: Text) -> Ledger { Ledger { key_column } }

// A CRC-32, and then the ledger in Stet's binary format.
pub fn Ledger.encode(self) -> List<u8> {
  body = bytes.encode(self)
  concat([crc.crc32(0, body).be_bytes(), body])
}

pub fn Ledger.decode(saved: [u8]) -> Ledger {
  sum = saved.be32(0) else fail Problem.damaged
  if sum != crc.crc32(0, saved[4..]) { fail Problem.damaged }
  bytes.try_decode<Ledger>(saved[4..]) else fail Problem.too_new
}

// The cell was ours when a run last saw or wrote it, and hasn't changed.
spec fn Ledger.is_still_ours(self, key: Text, cell: Text) -> Bool {
  @histories.get(key) is some(history)
    and history.owner is :ours
    and is_same_value(history.cell, cell)
}

// The key is new, or the cell has changed back to an answer that was once ours in its row.
spec fn Ledger.is_in_doubt(self, key: Text, cell: Text) -> Bool {
  history = @histories.get(key) else return true
  not is_same_value(history.cell, cell)
    and any answer in history.former_answers { is_same_value(answer, cell) }
}

fn Ledger.is_protected(self, key: Str, cell: Str) -> Bool {
  @protected_cells.get(key) is some(cells) and has_value(cells, cell)
}

fn has_value(cells: [Text], value: Str) -> Bool { cells.any(cell => is_same_value(cell, value)) }

pub spec fn Ledger.is_ours(self, row: Row, memory: Memory) -> Bool {
  key = row.key else return false
  looks_like_ours = memory.is_answer_for(row.inputs, row.cell)
    and not memory.was_typed(row.inputs, row.cell)
    and not (@protected_cells.get(key) is some(cells)
      and any cell in cells { is_same_value(cell, row.cell) })
  row.cell != ""
    and (@is_still_ours(key, row.cell) or (@is_in_doubt(key, row.cell) and looks_like_ours))
}

pub fn Ledger.owner_of(self, row: Row, memory: Memory) -> Owner {
  claim (result is :ours) == @is_ours(row, memory)

  // What the client has typed is theirs, whatever the answers and the row's inputs are, unless it
  // was once ours in that row.
  claim if row.key is some(key) and @histories.get(key) is some(history) and row.cell != "" {
    if is_same_value(history.cell, row.cell) {
      result == history.owner
    } else {
      result is :client or any answer in history.former_answers { is_same_value(answer, row.cell) }
    }
  }

  key = row.key else return :unknown
  if row.cell == "" { return :unknown }
  history = @histories.get(key) else return @likely_owner(key, row, memory)
  if is_same_value(history.cell, row.cell) { return history.owner }

  // The client may have saved an old copy, or may have typed the old price on purpose.
  has_changed_back = has_value(history.former_answers, row.cell)
  if has_changed_back { @likely_owner(key, row, memory) } else { :client }
}

fn Ledger.likely_owner(self, key: Str, row: Row, memory: Memory) -> Owner {
  match matching.judge_by_contents(row, memory) {
    :typed => :client
    :current if not memory.was_typed(row.inputs, row.cell) and not @is_protected(key, row.cell) =>
      :ours
    else => :unknown
  }
}

// Takes note of rows that have their owners, and returns whether anything had changed.
pub fn Ledger.note_rows(edit self, rows: [Row]) -> Bool {
  var has_changed = false
  for row in rows {
    key = row.key else continue
    if @note(key, row.cell, row.owner) { has_changed = true }
    if @protected_cells.has(key) and @drop_changed_cells(key, [row.cell]) { has_changed = true }
  }

  has_changed
}

// Returns whether anything had changed.
pub fn Ledger.make_every_key_new(edit self, current: Sheet) -> Bool {
  @make_keys_new(@histories.keys() + @protected_cells.keys(), current)
}

// Returns whether anything had changed.
pub fn Ledger.make_keys_new(edit self, keys: [Text], current: Sheet) -> Bool {
  known = keys.filter(key => @histories.has(key) or @protected_cells.has(key))
  var has_changed = false
  for key, cells in current.cells_by_key(@key_column, known) {
    if @make_new(key, cells) { has_changed = true }
  }

  has_changed
}

// Forgets all about a key, apart from which of the cells that are now under it are the client's.
// Returns whether anything had changed.
fn Ledger.make_new(edit self, key: Str, cells: [Text]) -> Bool {
  claim not @histories.has(key)

  // A cell of the client's stays so while a row keeps it, or no row has the key.
  claim if (old @histories).get(key) is some(history) and history.owner is :client {
    if cells.is_empty() or has_value(cells, history.cell) { @is_protected(key, history.cell) }
  }

  has_dropped = @drop_changed_cells(key, cells)
  history = @histories.swap_remove(key) else return has_dropped
  clients = history.clients_among(cells)
  if not clients.is_empty() {
    edit kept = @protected_cells.get_or_insert(key, [])
    kept = Set.of(kept + clients).keys()
  }

  true
}

fn History.clients_among(self, cells: [Text]) -> List<Text> {
  if cells.is_empty() or has_value(cells, @cell) {
    return if @owner is :client { [@cell] } else { [] }
  }

  // The client has changed the cell. If the key is repeated, any of these may be the one.
  cells.filter(cell => cell != "" and not has_value(@former_answers, cell))
}

// Returns whether a protected cell is no longer among those under its key.
fn Ledger.drop_changed_cells(edit self, key: Str, cells: [Text]) -> Bool {
  if cells.is_empty() { return false }  // The client may bring the row back.
  edit kept = @protected_cells.get(key) else return false
  size = kept.size
  values = Set.of(cells.map(cell => as_resaved(cell)))  // Every row may have this key.
  kept.retain(cell => values.has(as_resaved(cell)))
  has_dropped = kept.size < size
  if kept.is_empty() { _ = @protected_cells.swap_remove(key) }
  has_dropped
}

pub fn Ledger.note_fills(edit self, fills: [Fill]) {
  // No other key's cell becomes ours.
  claim every key, history in @histories {
    (old @histories).get(key) == history or any fill in fills { fill.key == key }
  }

  for fill in fills {
    if fill.key is some(key) { _ = @note(key, fill.answer, :ours) }
  }
}

// Returns whether the key is new or its cell has changed.
fn Ledger.note(edit self, key: Str, cell: Str, owner: Owner) -> Bool {
  edit history = @histories.get(key) else {
    @histories[key] = History { cell, owner }
    return true
  }

  if is_same_value(history.cell, cell) { return false }
  if history.owner is :ours { history.former_answers.push_unique(history.cell) }
  history.cell = cell
  history.owner = owner
  true
}
