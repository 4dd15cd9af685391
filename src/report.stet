// What a run tells its user about the rows.
import json
import printf
import ./matching
import ./memory { Memory }
import ./sheet { Fill, Inputs, Row }

pub data Report {
  lines: List<Text> = [],  // one for each row that's outdated or failed
  outdated: Int = 0,
  failed: Int = 0,
  typed: Int = 0,
  waiting: Int = 0,
}

// `failures` has the reason for each of the inputs that the command failed on in this run.
pub fn Report.of(rows: [Row], memory: Memory, failures: Map<Inputs, Text>) -> Report {
  var report = Report {}
  for row in rows {
    match matching.status(row, memory) {
      :fillable(_) | :current | :no_inputs => {}
      :typed => report.typed += 1
      :outdated => report.add_outdated(row)
      :misaligned => report.add_failed(row, "it has more cells than the header")
      :unanswered => match failures.get(row.inputs) {
        some(reason) => report.add_failed(row, reason)
        none => report.waiting += 1
      }
    }
  }

  report
}

fn Report.add_outdated(edit self, row: Row) {
  @outdated += 1
  cell = json.quote(row.cell)
  @lines.push(line(row.number, "outdated: {cell} is an answer for other inputs or another command"))
}

fn Report.add_failed(edit self, row: Row, reason: Str) {
  @failed += 1
  @lines.push(line(row.number, "failed: {reason}"))
}

pub fn Report.needs_attention(self) -> Bool { @outdated > 0 or @failed > 0 or @waiting > 0 }

pub fn Report.summary(self, filled: Int) -> Text {
  var summary = "{filled} filled, {@outdated} outdated, {@failed} failed"
  if @typed > 0 { summary += ", {@typed} typed by hand" }
  if @waiting > 0 { summary += ", {@waiting} waiting" }
  summary
}

pub fn filled_line(fill: Fill) -> Text {
  line(fill.row_number, "filled: {json.quote(fill.answer)}")
}

fn line(row_number: Size, news: Str) -> Text {
  // Cells and the command's errors can't start a line or control the terminal.
  claim every byte in result.bytes { byte >= ' ' and byte != 127 }

  "row {row_number}: {printf.replace_control_chars(news)}"
}
