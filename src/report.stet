// What a run tells its user about the rows.
import json
import printf
import ./matching
import ./memory { Memory }
import ./sheet { Fill, Inputs, Row }

pub data Report {
  lines: List<Text> = [],  // one for each row that's outdated, and for each that failed
  outdated: Size = 0,
  failed: Size = 0,
  typed: Size = 0,
  waiting: Size = 0,
  skipped: Size = 0,
  set_aside: Size = 0,  // versions of the sheet that conflicts have left beside it
}

type Kind = filled | refreshed | outdated | failed

spec fn has_inputs(row: Row) -> Bool {
  any input in row.inputs { input != "" }
}

// The row has an answer that isn't its own, that no saved answer is about to replace, and that the
// client isn't known to have typed.
spec fn is_outdated(row: Row, memory: Memory) -> Bool {
  row.cell != ""
    and not row.has_extra_cells
    and not memory.is_answer_for(row.inputs, row.cell)
    and match row.owner {
      :ours => row.is_skipped or not (has_inputs(row) and memory.answers.has(row.inputs))
      :client => false
      :unknown => memory.may_have_written(row.cell) and not memory.was_typed(row.inputs, row.cell)
    }
}

// A row with extra cells isn't known to be filled, since its cell may be another column's.
spec fn is_left_unfilled(row: Row, memory: Memory) -> Bool {
  is_for_us = not row.is_skipped and (row.cell == "" or row.owner is :ours)
  row.has_extra_cells or (is_for_us and has_inputs(row) and not memory.answers.has(row.inputs))
}

spec fn counts_as_skipped(row: Row) -> Bool {
  row.is_skipped and (has_inputs(row) or row.cell != "")
}

pub spec fn is_waiting(row: Row, memory: Memory, failures: Map<Inputs, Text>) -> Bool {
  is_left_unfilled(row, memory) and not row.has_extra_cells and not failures.has(row.inputs)
}

// It has no control characters, so a cell or an error can't start a line or control the terminal.
spec fn is_line_about(text: Str, row_number: Size, kind: Kind) -> Bool {
  text.bytes.starts_with("row ".bytes + signed_decimal(row_number) + ": ".bytes + kind.name.bytes)
    and every byte in text.bytes { byte >= ' ' and byte != 127 }
}

spec fn Report.mentions(self, row: Row, kind: Kind) -> Bool {
  any text in @lines { is_line_about(text, row.number, kind) }
}

// Every row that's outdated or unfilled is counted, and has a line unless some are still waiting.
// Skipped rows are counted too.
pub spec fn Report.covers(self, rows: [Row], memory: Memory) -> Bool {
  @outdated == rows.count(row => is_outdated(row, memory))
    and @failed + @waiting == rows.count(row => is_left_unfilled(row, memory))
    and @skipped == rows.count(row => counts_as_skipped(row))
    and @lines.size == @outdated + @failed
    and (every row in rows {
      if is_outdated(row, memory) { @mentions(row, :outdated) }
    })
    and every row in rows {
      if is_left_unfilled(row, memory) { @waiting > 0 or @mentions(row, :failed) }
    }
}

// `failures` has the reason for each of the inputs that the command failed on in this run.
pub fn Report.of(rows: [Row], memory: Memory, failures: Map<Inputs, Text>) -> Report {
  claim result.covers(rows, memory)
  claim result.waiting == rows.count(row => is_waiting(row, memory, failures))

  var report = Report {}
  for at, row in rows {
    invariant report.covers(rows[..at], memory)
    invariant report.waiting == rows[..at].count(done => is_waiting(done, memory, failures))

    status = matching.status(row, memory)
    if row.is_skipped and status is not :no_inputs { report.skipped += 1 }
    match status {
      :fillable(_) | :current | :no_inputs | :unwanted => {}
      :typed => if not row.is_skipped { report.typed += 1 }
      :outdated => report.add_outdated(row)
      :misaligned => report.add_failed(row, "it has more cells than the header")
      :unanswered => report.add_unanswered(row, failures)
      :stale => {
        report.add_outdated(row)
        report.add_unanswered(row, failures)
      }
    }
  }

  report
}

fn Report.add_outdated(edit self, row: Row) {
  @outdated += 1
  cell = json.quote(row.cell)
  @lines.push(
    line(row.number, :outdated, "{cell} is an answer for other inputs or another command")
  )
}

fn Report.add_failed(edit self, row: Row, reason: Str) {
  @failed += 1
  @lines.push(line(row.number, :failed, reason))
}

fn Report.add_unanswered(edit self, row: Row, failures: Map<Inputs, Text>) {
  match failures.get(row.inputs) {
    some(reason) => @add_failed(row, reason)
    none => @waiting += 1
  }
}

pub fn Report.needs_attention(self) -> Bool {
  @outdated > 0 or @failed > 0 or @waiting > 0 or @set_aside > 0
}

pub fn Report.summary(self, filled: Int, refreshed: Int) -> Text {
  var summary = "{filled} filled"
  if refreshed > 0 { summary += ", {refreshed} refreshed" }
  summary += ", {@outdated} outdated, {@failed} failed"
  if @typed > 0 { summary += ", {@typed} typed by hand" }
  if @waiting > 0 { summary += ", {@waiting} waiting" }
  if @skipped > 0 { summary += ", {@skipped} skipped" }
  summary
}

pub fn filled_line(fill: Fill) -> Text {
  claim is_line_about(
    result,
    fill.row_number,
    if fill.replaced == "" { :filled } else { :refreshed },
  )

  answer = json.quote(fill.answer)
  if fill.replaced == "" { return line(fill.row_number, :filled, answer) }
  line(fill.row_number, :refreshed, "{json.quote(fill.replaced)} is now {answer}")
}

fn line(row_number: Size, kind: Kind, details: Str) -> Text {
  claim is_line_about(result, row_number, kind)

  "row {row_number}: {kind.name}: {printf.replace_control_chars(details)}"
}
