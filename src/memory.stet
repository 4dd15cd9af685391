// What this run and earlier ones have saved, arranged for looking up by a row's contents.
import json { Json }
import ./ledger_id { LedgerId }
import ./sheet { Inputs, Row }

// An answer, with all that produced it and the column that it was meant for.
pub data Answer { command: List<Text>, inputs: Inputs, column: Text, value: Text }

// A cell that held none of the answers when it was seen, so it must be the client's. Unless that's
// noted, it would look outdated as soon as the command gave the same value for another row.
pub data TypedCell { column: Text, inputs: Inputs, value: Text }

// A command was used for a column, so any of its answers may be there, whichever column it was for.
pub data Use { command: List<Text>, column: Text }

// The client gave a column a new heading. Earlier entries for `from` now belong to `to`.
pub data Renaming { from: Text, to: Text }

pub type Entry =
  | answer(Answer)
  | typed(TypedCell)
  // No row has it now, so it mustn't hide an old answer that looks the same.
  | no_longer_typed(TypedCell)
  | used(Use)
  | renamed(Renaming)

pub Entry is Json {
  is_saved = true
  tag = :member("type")
  no_longer_typed as "gone"
}

// Whether the entry says that this command gave this value for these inputs.
pub spec fn Entry.is_answer(self, command: [Text], inputs: [Text], value: Str) -> Bool {
  self is :answer(answer)
    and answer.command == command
    and answer.inputs == inputs
    and answer.value == value
}

// What's remembered of one column.
type Column {
  // This goes with it to a new heading, so a rename takes just one entry, which a crash can't leave
  // half done.
  ledger_id: LedgerId,
  commands: Set<List<Text>> = Set(),  // those that were used for it
  typed: Set<(Inputs, Text)> = Set(),
}

fn Column.new(heading: Str) -> Column { Column { ledger_id: LedgerId.first_for(heading) } }

// What one command has answered, as a spreadsheet would save it.
type Values {
  all: List<Text> = [],
  counted: Size = 0,  // This many of the first are in `Memory.possibly_written`.
}

// What's known to a run that fills `column` by running `command`.
pub type Memory {
  pub readonly command: List<Text>,
  pub readonly column: Text,
  pub readonly answers: Map<Inputs, Text> = Map(),  // only those of this command
  values: Map<List<Text>, Values> = Map(),          // by command
  columns: Map<Text, Column> = Map(),               // by heading
  possibly_written: Set<Text> = Set(),              // See `update_values`.
}

pub fn Memory.new(take command: List<Text>, take column: Text) -> Memory {
  claim result.answers.is_empty() and result.command == old command

  Memory { command, column }
}

pub fn Memory.learn(edit self, entry: Entry) {
  claim @command == old @command

  // An answer is never forgotten or changed.
  claim every inputs, value in old @answers { @answers.get(inputs) == value }

  // An answer is only learned for the command and the inputs that produced it, and then always is.
  claim every inputs, value in @answers {
    (old @answers).has(inputs) or entry.is_answer(@command, inputs, value)
  }

  claim if entry is :answer(answer) and answer.command == @command { @answers.has(answer.inputs) }

  claim entry is :answer(_) or identical(@answers, old @answers)

  match entry {
    :answer(answer) => {
      if answer.command == @command and not @answers.has(answer.inputs) {
        @answers[answer.inputs] = answer.value
      }

      @column_under(answer.column).commands.add(answer.command)
      @update_values(answer.command, new_value: as_resaved(answer.value))
    }
    :used(use) => {
      @column_under(use.column).commands.add(use.command)
      @update_values(use.command)
    }
    :typed(cell) => @column_under(cell.column).typed.add((copy cell.inputs, as_resaved(cell.value)))
    :no_longer_typed(cell) => if edit @columns.get(cell.column) is some(column) {
      _ = column.typed.swap_remove((copy cell.inputs, as_resaved(cell.value)))
    }
    :renamed(renaming) => @learn_renaming(renaming)
  }
}

// A heading that no entry has named yet gets a blank column.
fn Memory.column_under(edit self, heading: Str) -> edit Column {
  @columns.get_or_insert_by(heading, () => Column.new(heading))
}

// Nothing is remembered under the new heading, so the two trade places. That way no two columns
// ever share a ledger, even if the old heading comes back.
fn Memory.learn_renaming(edit self, renaming: Renaming) {
  moved = @take_column(renaming.from)
  unused = @take_column(renaming.to)
  @columns[renaming.to] = moved
  @columns[renaming.from] = unused

  // The column to fill may have other commands now, so its values are counted afresh.
  @possibly_written = Set()
  for _, edit values in @values { values.counted = 0 }
  for command in @values.keys() { @update_values(command) }
}

fn Memory.take_column(edit self, heading: Str) -> Column {
  @columns.swap_remove(heading) else Column.new(heading)
}

// Adds any new value to a command's, and brings `possibly_written` up to date with them. They may
// be in the column to fill if it's this run's command, or another that was used for that column.
fn Memory.update_values(edit self, command: List<Text>, take new_value: Text? = none) {
  may_be_in_column = command == @command or @was_used(command)
  edit values = @values.get_or_insert(command, Values {})
  if take new_value is some(value) { values.all.push(value) }
  if may_be_in_column {
    for value in values.all[values.counted..] { @possibly_written.add(value) }
    values.counted = values.all.size
  }
}

// Whether that command is known to have been used for this column.
pub fn Memory.was_used(self, command: List<Text>) -> Bool {
  @columns.get(@column) is some(column) and column.commands.has(command)
}

// Every heading that an entry has named, even if nothing is remembered under it now.
pub fn Memory.headings(self) -> List<Text> { @columns.keys() }

pub fn Memory.remembers(self, heading: Str) -> Bool {
  @columns.get(heading) is some(column)
    and not (column.commands.is_empty() and column.typed.is_empty())
}

pub fn Memory.ledger_id(self, heading: Str) -> LedgerId {
  @columns.get(heading)?.ledger_id else LedgerId.first_for(heading)
}

// Whether the cell holds this command's answer for these inputs.
pub fn Memory.is_answer_for(self, inputs: Inputs, cell: Str) -> Bool {
  @answers.get(inputs) is some(answer) and is_same_value(answer, cell)
}

// Whether the cell holds any answer that a run may have put in this column.
pub fn Memory.may_have_written(self, cell: Str) -> Bool { @possibly_written.has(as_resaved(cell)) }

pub fn Memory.was_typed(self, inputs: Inputs, cell: Str) -> Bool {
  @columns.get(@column) is some(column) and column.typed.has((copy inputs, as_resaved(cell)))
}

// The cells that are remembered as typed, but that none of these rows has.
pub fn Memory.no_longer_typed(self, rows: [Row]) -> List<TypedCell> {
  column = @columns.get(@column) else return []
  var unseen = copy column.typed
  for row in rows {
    if row.cell != "" {
      _ = unseen.swap_remove((copy row.inputs, as_resaved(row.cell)))
    }
  }

  unseen.map(((inputs, value)) => TypedCell { column: @column, inputs, value })
}

pub fn is_same_value(first: Str, second: Str) -> Bool {
  first == second or as_resaved(first) == as_resaved(second)
}

// A spreadsheet that opens 12.50 saves it as 12.5, which is still our answer and not the client's.
// This is only for recognizing answers. Inputs are always compared exactly.
pub fn as_resaved(cell: Str) -> Text {
  if cell.to_float() is none { cell } else { cell.without_trailing_zeros() }
}
