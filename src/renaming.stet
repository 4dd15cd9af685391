// Tells a column that the client has renamed from a new one, and moves what's remembered of it.
import ./journal { Journal }
import ./ledger_id { LedgerId }
import ./memory { Memory, Renaming }
import ./sheet_file { SheetFile }

// A remembered column whose heading is no longer in the header.
type GoneColumn =
  | heading(Text)
  | ledger(LedgerId)  // Earlier versions could save a column's keys and not its heading.

GoneColumn is Shown {
  fn text(self) -> LogLine {
    match self {
      :heading(heading) => "the column {heading}"
      :ledger(_) => "a column whose heading wasn't saved"
    }
  }
}

// If nothing is remembered of the column to fill and just one column is gone, it's that column.
pub fn follow(header: [Text], file: SheetFile, edit journal: Journal) {
  to = journal.memory.column
  if is_remembered(to, file, journal.memory) { return }

  match gone_columns(header, file, journal.memory) {
    [] => {}
    [gone] => {
      // If it were said afterward, a crash could leave it unsaid for good.
      Log.line("sheetfill: {gone} is gone, so {to} is taken for its new heading")
      match gone {
        :heading(from) => journal.save([:renamed(Renaming { from, to })])
        :ledger(id) => file.move_ledger(id, journal.memory.ledger_id(to))
      }
    }
    several => {
      var names: LogLine = "{several[0]}"
      for gone in several[1..] { names.add(" and {gone}") }
      Log.line("sheetfill: {names} are gone, so {to} is taken for a new column")
    }
  }
}

fn is_remembered(heading: Str, file: SheetFile, memory: Memory) -> Bool {
  memory.remembers(heading) or file.read_ledger(memory.ledger_id(heading)) is not none
}

fn gone_columns(header: [Text], file: SheetFile, memory: Memory) -> List<GoneColumn> {
  headings = memory.headings().sorted()
  named =
    headings.filter(heading => not header.has(heading) and is_remembered(heading, file, memory))
  known = Set.of((headings + header).map(heading => memory.ledger_id(heading)))
  ids = file.ledger_ids().filter(id => not known.has(id))
  named.map(heading => GoneColumn.heading(heading)) + ids.map(id => GoneColumn.ledger(id))
}
