// One run: asks the command what isn't known yet, and brings the sheet up to date.
import ./command
import ./journal { Journal }
import ./matching
import ./memory { Answer, Memory }
import ./report { Report }
import ./sheet { Columns, Inputs, Row, Sheet }
import ./sheet_file { SheetFile }

pub data Job { columns: Columns, command: command.Words, timeout: Duration }

type Run {
  job: Job,
  file: SheetFile,
  journal: Journal,
  rows: List<Row> = [],                 // as they were last read, before any answers went in
  failures: Map<Inputs, Text> = Map(),  // These aren't saved, so the next run tries them again.
  filled_count: Int = 0,
}

// Fills the column, and prints a report.
pub fn fill(path: Path, take job: Job) -> Report {
  file = SheetFile.open(path)
  journal = Journal.open("{file.folder}/answers", Memory.new(job.command, job.columns.target))
  var run = Run { job, file, journal }
  run.update_sheet()
  loop {
    questions = run.questions()
    if questions.is_empty() { break }
    for inputs in questions { run.ask(inputs) }
    run.update_sheet()
  }

  run.print_report()
}

fn Run.questions(self) -> List<Inputs> {
  matching.questions(@rows, @journal.memory).keys().filter(inputs => not @failures.has(inputs))
}

fn Run.ask(edit self, inputs: Inputs) {
  match command.ask(@job.command, inputs, @job.timeout) {
    :answered(value) => {
      answer = Answer { command: @job.command, inputs, column: @job.columns.target, value }
      @journal.save([:answer(answer)])
    }
    :failed(reason) => @failures[inputs] = reason
    :interrupted => {}
  }
}

// Reads the sheet afresh, and writes in every saved answer that it's missing.
fn Run.update_sheet(edit self) {
  @file.recover()
  original = @file.read()
  current = Sheet.parse(original, @job.columns)
  fills = matching.fills(current.rows, @journal.memory)
  if not fills.is_empty() { @file.replace(original, current.text_with(fills)) }

  for done in fills { Console.print(report.filled_line(done)) }
  @filled_count += fills.size
  @rows = current.rows
}

fn Run.print_report(self) -> Report {
  final = Report.of(@rows, @journal.memory, @failures)
  for line in final.lines { Console.print(line) }
  Console.print(final.summary(@filled_count))
  final
}
