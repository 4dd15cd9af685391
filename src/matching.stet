// Matches saved answers to the rows as they now stand. A row's position plays no part in that.
import ./memory { Memory, TypedCell, is_same_value }
import ./sheet { Columns, Fill, Inputs, Row, Sheet }
import ./sheet_text { cell, grid, is_filled, position }

pub type Status =
  // Its cell is empty or a stale one of ours, and this answer is saved for its inputs.
  | fillable(Text)
  | unanswered  // Its cell is empty, and the command has to be run.
  | stale       // Its cell is ours, and is outdated until the command has been run.
  | no_inputs   // Its cell is empty, and so is every input, as in a spacer or a footnote.
  | unwanted    // Its cell is empty, and stays so, since the row is skipped.
  | misaligned  // It has more cells than the header, so they may be in the wrong columns.
  | current     // It holds the answer for its inputs.
  | outdated    // It holds an answer for other inputs, or from another command, and will stay.
  | typed       // It holds something of the client's.

pub fn status(row: Row, memory: Memory) -> Status {
  if row.has_extra_cells { return :misaligned }
  if row.cell == "" {
    if has_no_inputs(row) { return :no_inputs }
    if row.is_skipped { return :unwanted }
    return if memory.answers.get(row.inputs) is some(answer) {
      :fillable(answer)
    } else {
      :unanswered
    }
  }

  match row.owner {
    :unknown => judge_by_contents(row, memory)
    :client => :typed
    :ours => {
      if memory.is_answer_for(row.inputs, row.cell) { return :current }
      if has_no_inputs(row) or row.is_skipped { return :outdated }
      if memory.answers.get(row.inputs) is some(answer) { :fillable(answer) } else { :stale }
    }
  }
}

fn has_no_inputs(row: Row) -> Bool { row.inputs.all(input => input == "") }

// What a cell that isn't empty seems to be, without the help of a key.
pub fn judge_by_contents(row: Row, memory: Memory) -> Status {
  if memory.is_answer_for(row.inputs, row.cell) { return :current }
  if memory.was_typed(row.inputs, row.cell) { return :typed }
  if memory.may_have_written(row.cell) { :outdated } else { :typed }
}

spec fn needs_answer(row: Row, memory: Memory) -> Bool {
  (row.cell == "" or (row.owner is :ours and not memory.is_answer_for(row.inputs, row.cell)))
    and not row.has_extra_cells
    and not row.is_skipped
    and any input in row.inputs { input != "" }
}

pub fn fills(rows: [Row], memory: Memory) -> List<Fill> {
  // An answer only goes into a cell that's empty or ours, of a chosen row with exactly the inputs
  // that it's saved for.
  claim every fill in result {
    any row in rows {
      row.number == fill.row_number
        and row.cell == fill.replaced
        and row.key == fill.key
        and needs_answer(row, memory)
        and memory.answers.get(row.inputs) == fill.answer
    }
  }

  // No row that needs a saved answer is passed over.
  claim every row in rows {
    if needs_answer(row, memory) and memory.answers.get(row.inputs) is some(answer) {
      any fill in result { fill.row_number == row.number and fill.answer == answer }
    }
  }

  rows.filter_map(row => {
    :fillable(answer) = status(row, memory) else return none
    Fill { row_number: row.number, answer, replaced: row.cell, key: row.key }
  })
}

// Some row that isn't skipped has these inputs.
pub spec fn is_wanted(inputs: Inputs, rows: [Row]) -> Bool {
  any row in rows { not row.is_skipped and row.inputs == inputs }
}

// Returns the inputs that the command has yet to answer, once each, from the top of the sheet down.
pub fn questions(rows: [Row], memory: Memory) -> Set<Inputs> {
  claim every inputs in result { not memory.answers.has(inputs) }
  claim every inputs in result { is_wanted(inputs, rows) }
  claim every row in rows {
    if needs_answer(row, memory) { memory.answers.has(row.inputs) or result.has(row.inputs) }
  }

  var found = Set<Inputs>()
  for row in rows {
    if status(row, memory) is :unanswered | :stale { found.add(row.inputs) }
  }

  found
}

// A cell that only its key shows to be typed is left out, or it would speak for other rows too.
pub fn newly_typed(rows: [Row], memory: Memory) -> List<TypedCell> {
  rows
    .filter(
      row => status(row, memory) is :typed
        and judge_by_contents(row, memory) is :typed
        and not memory.was_typed(row.inputs, row.cell)
    )
    .map(row => TypedCell { column: memory.column, inputs: row.inputs, value: row.cell })
}

// `filled` is `original` with each saved answer in the chosen rows that have exactly its inputs,
// where the cell was empty or was another answer of ours, and with no other change to any cell.
pub spec fn is_rightly_filled(
  original: [u8],
  filled: [u8],
  rows: [Row],
  columns: Columns,
  answers: Map<Inputs, Text>,
) -> Bool {
  before = grid(original)
  after = grid(filled)
  sheet.are_rows_of(rows, original, columns)
    and before.size == after.size
    and after[0] == before[0]
    and every at, row in rows {
      is_row_right(before[0], before[at + 1], after[at + 1], row, columns, answers)
    }
}

spec fn is_row_right(
  header: [List<u8>],
  before: [List<u8>],
  after: [List<u8>],
  row: Row,
  columns: Columns,
  answers: Map<Inputs, Text>,
) -> Bool {
  target = position(header, columns.target)
  inputs = columns.inputs.map(name => cell(before, position(header, name)))
  is_stale = row.owner is :ours
    and answers.get(row.inputs) is some(saved)
    and not is_same_value(saved, row.cell)
  is_due = (cell(before, target).is_empty() or is_stale)
    and before.size <= header.size
    and sheet.is_chosen(before, header, columns.only)
    and (any input in inputs { not input.is_empty() })
    and (any asked, _ in answers { asked == inputs })

  if is_due {
    any asked, answer in answers {
      asked == inputs and is_filled(before, after, target, row.cell, answer)
    }
  } else {
    after == before
  }
}

// Since no two rows share a number, a fill can only reach the row that it was chosen for.
pub proof fn fills_reach_their_rows(
  current: Sheet,
  columns: Columns,
  memory: Memory,
  filled: [u8],
) {
  require sheet.are_rows_of(current.rows, current.text, columns)
  require current.target == position(grid(current.text)[0], columns.target)
  require fills(current.rows, memory) returns _
  require current.becomes(filled, fills(current.rows, memory))
  claim is_rightly_filled(current.text, filled, current.rows, columns, memory.answers)
}
