// sheetfill SHEET --column NAME --input NAME... [--key NAME] [--only NAME=VALUE...] -- COMMAND...
import cli
import io
import sockets
import ./command
import ./filling { Job }
import ./sheet { Columns, Condition }
import ./sheet_file { SheetFile }

// Fills the empty cells of a CSV column with what a command prints for each row. Put -- before the
// command. Answers are saved in SHEET.fill, so a later run carries on from this one.
data Options {
  sheet: cli.File,         // the CSV file, whose first row has the headings
  column: Text,            // the heading of the column to fill
  inputs: List<Text>,      // a column whose cell is added to the command's arguments
  key: Text?,              // a column that names each row, so that stale answers can be refreshed
  only: List<Condition>,   // skip the rows that don't have exactly this value in this column
  timeout: Duration?,      // how long the command may take for one row, such as 90s
  command: command.Words,  // the program, and any arguments that come before the inputs
}
  where inputs.size > 0, "--input is needed",
    not inputs.has(column), "the column to fill can't also be an input",
    key != column, "the column to fill can't also be the key",
    only.all(wanted => wanted.heading != column), "the column to fill can't also be in --only",
    (timeout else forever) > 0s, "--timeout has to be more than 0s"

Options is cli.Cli {
  sheet as "SHEET",
  column as "-c --column NAME",
  inputs as "-i --input NAME",
  key as "--key NAME",
  only as "--only NAME=VALUE",
  command as "COMMAND"
}

fn run(options: Options) -> u8 {
  claim before filling.fill(_, job) {
    job.columns.target == options.column
      and job.columns.inputs == options.inputs
      and job.columns.key == options.key
      and job.columns.only == options.only
      and job.command == options.command
      and job.timeout == (options.timeout else forever)
  }

  claim (filling.fill failed _ and result == 2) or any filling.fill returned report {
    problems = report.outdated + report.failed + report.waiting + report.set_aside
    result == if problems == 0 { 0 } else { 1 }
  }

  // A run is only clean if it has looked for versions that were set aside, and found none.
  claim if result == 0 {
    SheetFile.kept_versions returned _
      and every SheetFile.kept_versions returned names { names.is_empty() }
  }

  job = Job {
    columns: Columns {
      target: options.column,
      inputs: options.inputs,
      key: options.key,
      only: options.only,
    },
    command: options.command,
    timeout: options.timeout else forever,
  }

  report = filling.fill(options.sheet.path(), job) catch e { return io.report(2, "sheetfill: {e}") }
  if report.needs_attention() { 1 } else { 0 }
}

fn main() -> u8 {
  claim every run returned exit_code { result == exit_code }

  options = cli.read<Options>("sheetfill", reject_repeats: true) catch e { return cli.report(e) }
  (exit_code, received) = sockets.until_signal([:int, :term, :hup], 1m, () => run(options))
  if received is some(signal) { Signals.exit_with_signal(signal) }
  exit_code
}
