// Keeps the saved ledger of the column to fill true of the sheet. `ledger` has the rules on whose a
// cell is, and `sheet_file` sees to it that a ledger changes if and only if the sheet does.
import ./ledger { Ledger }
import ./ledger_id { LedgerId }
import ./memory { Memory }
import ./sheet { Fill, Sheet }
import ./sheet_file { NextLedger, SheetFile }

type Saved = nothing | damaged | intact(Ledger)

fn id_for(memory: Memory) -> LedgerId { memory.ledger_id(memory.column) }

// It's read for each update, since only the disk knows whether one that failed had taken effect.
fn load(file: SheetFile, id: LedgerId) -> Saved {
  contents = file.read_ledger(id) else return :nothing
  saved = Ledger.decode(contents) catch :damaged {
    Log.line("sheetfill: the saved keys are damaged, so every key is new again")
    return :damaged
  }

  :intact(saved)
}

// A ledger of another key column's keys is no use, so naming a new one starts afresh.
fn load_for(key_column: Str, file: SheetFile, id: LedgerId) -> Ledger? {
  :intact(saved) = take load(file, id) else return none
  if saved.key_column == key_column { saved } else { none }
}

// Marks each row with whose its cell is, and saves what has changed. That's worth keeping even if
// the sheet can't then be replaced.
pub fn follow(key_column: Str, edit current: Sheet, file: SheetFile, memory: Memory) -> Ledger {
  claim if succeeds {
    last load_for returned loaded and every row in current.rows {
      (row.owner is :ours) == (loaded else Ledger.new(key_column)).is_ours(row, memory)
    }
  }

  id = id_for(memory)
  saved = load_for(key_column, file, id)
  is_new = saved is none
  var keys = saved else Ledger.new(key_column)
  current.set_owners(current.rows.map(row => keys.owner_of(row, memory)))
  has_changed = keys.note_rows(current.rows)
  has_repeats = keys.make_keys_new(current.repeated_keys, current)
  if is_new or has_changed or has_repeats { file.save_ledger(id, keys.encode()) }
  keys
}

// The ledger that will be true once these fills are in the sheet.
pub fn after_keyed_fills(take keys: Ledger, fills: [Fill], memory: Memory) -> NextLedger {
  keys.note_fills(fills)
  NextLedger { id: id_for(memory), contents: keys.encode() }
}

// A later run with a key would take fills without one for the client's, so they make every key new
// again. Returns none if that leaves the ledger as it is.
pub fn after_keyless_fills(current: Sheet, file: SheetFile, memory: Memory) -> NextLedger? {
  id = id_for(memory)
  match take load(file, id) {
    :nothing => none
    :damaged => NextLedger { id, contents: none }
    :intact(saved) => {
      var keys = saved
      has_changed = keys.make_every_key_new(current)
      if has_changed { NextLedger { id, contents: keys.encode() } } else { none }
    }
  }
}
