// One run: asks the command what isn't known yet, and brings the sheet up to date.
import io
import tasks
import ./command
import ./journal { Journal }
import ./ledger { Ledger }
import ./matching
import ./memory { Answer, Entry, Memory, Use }
import ./renaming
import ./report { Report }
import ./saved_keys
import ./sheet { Columns, Fill, Inputs, Row, Sheet }
import ./sheet_file { Conflict, NextLedger, SheetFile }

// How long to ask questions before the sheet is read and written again. Writing it after every
// answer would be slow for a large sheet, and would keep interrupting a client's editor.
const round_length = 30s

// How long to wait for a client who's in the middle of a save.
const patience = 10s

pub data Job { columns: Columns, command: command.Words, timeout: Duration }

type Run {
  job: Job,
  file: SheetFile,
  journal: Journal,
  rows: List<Row> = [],                 // as they were last read, before any answers went in
  failures: Map<Inputs, Text> = Map(),  // These aren't saved, so the next run tries them again.
  filled_count: Int = 0,
  refreshed_count: Int = 0,
  repeated_key: Text? = none,  // the last that was mentioned
  has_looked_for_rename: Bool = false,
}
  claim @journal.memory.command == @job.command

// Fills the column, and prints a report. If the task is canceled, it stops the command, but still
// writes in the answers that it has and reports.
pub fn fill(path: Path, take job: Job) -> Report {
  claim never uses programs except [Run.ask]
  claim never uses SheetFile.replace except [Run.try_to_update_sheet]
  claim never uses Journal.save except [Run.ask, Run.try_to_update_sheet]
  claim never uses files except [
    SheetFile.open,
    SheetFile.read,
    SheetFile.check_folder,
    SheetFile.replace,
    SheetFile.recover,
    SheetFile.read_ledger,
    SheetFile.save_ledger,
    SheetFile.ledger_ids,
    SheetFile.move_ledger,
    SheetFile.kept_versions,
    Journal.open,
    Journal.save,
    command.ask,
  ]

  claim before Sheet.parse(_, columns) { columns == old job.columns }
  claim before command.ask(words, _, timeout) {
    words == old job.command and timeout == old job.timeout
  }

  // A conflict ends the run. Nothing more is asked or written.
  claim if succeeds { SheetFile.recover never failed Conflict }
  claim before command.ask(_, _, _) { SheetFile.recover never failed Conflict }
  claim before SheetFile.replace(_, _, _, _) { SheetFile.recover never failed Conflict }

  // It ends with an update that succeeded, and reports on the rows and the answers of that update.
  claim if succeeds {
    last Run.try_to_update_sheet returned _
      and last matching.fills(rows, known) returned _
      and result.covers(rows, known)
  }

  claim if succeeds {
    every line in result.lines { Console.print(line) called }
  }

  claim if succeeds { result.waiting == 0 or is_stopping returned true }
  claim if succeeds {
    SheetFile.kept_versions returned _
      and every SheetFile.kept_versions returned names { result.set_aside == names.size }
  }

  file = SheetFile.open(path)
  journal = Journal.open(file.folder, Memory.new(job.command, job.columns.target))
  set_aside = mention_conflicts(file)
  var run = Run { job, file, journal }
  run.update_sheet()
  var has_work = run.has_work()
  while has_work {
    invariant has_work or (last Run.try_to_update_sheet returned _ and run.is_as_last_matched())
    invariant has_work or run.may_end()

    run.ask_for_a_round()
    run.update_sheet() catch e {
      // A sheet that's broken or held open for a while shouldn't stop a night's work.
      if e is Conflict(_) | io.Error { reason: :link, .. } or not run.has_work() { fail e }
      Log.line("sheetfill: will try the sheet again later: {e}")
      continue
    }

    has_work = run.has_work()
  }

  Report { ..run.print_report(), set_aside }
}

// The run that set a version aside may have been killed before it could say so. Returns how many
// versions there are.
fn mention_conflicts(file: SheetFile) -> Size {
  names = tasks.uncanceled(forever, () => file.kept_versions())
  for name in names {
    advice: LogLine = "compare the two and then remove it"
    Log.line("sheetfill: a version of the sheet was set aside as {name}, so {advice}")
  }

  names.size
}

// The latest fills were chosen for the rows and the answers that the run has now.
spec fn Run.is_as_last_matched(self) -> Bool {
  last matching.fills(rows, known) returned _
    and rows == @rows
    and identical(known, @journal.memory)
}

// Claims can ask what this returned, which they can't of `tasks.is_canceled`.
fn is_stopping() -> Bool { tasks.is_canceled() }

spec fn Run.may_end(self) -> Bool {
  (is_stopping returned true)
    or every row in @rows { not report.is_waiting(row, @journal.memory, @failures) }
}

fn Run.has_work(self) -> Bool {
  claim result or @may_end()

  not is_stopping() and not @questions().is_empty()
}

fn Run.questions(self) -> Set<Inputs> {
  claim every inputs in result { not @journal.memory.answers.has(inputs) }
  claim every inputs in result { matching.is_wanted(inputs, @rows) }

  var questions = matching.questions(@rows, @journal.memory)
  questions.retain(inputs => not @failures.has(inputs))
  questions
}

fn Run.ask_for_a_round(edit self) {
  deadline = Clock.monotonic() + round_length
  questions = @questions()
  for inputs in questions {
    invariant every later in questions {
      if _rest.has(later) { not @journal.memory.answers.has(later) }
    }

    @ask(inputs)
    if is_stopping() or Clock.monotonic() >= deadline { return }
  }
}

fn Run.ask(edit self, inputs: Inputs) {
  // A saved answer is never calculated again.
  proved require not @journal.memory.answers.has(inputs)

  // The command isn't run for a skipped row.
  proved require matching.is_wanted(inputs, @rows)

  // What the command answers is saved for these inputs, and for no others.
  claim before command.ask(words, asked, timeout) {
    words == old @job.command and asked == inputs and timeout == old @job.timeout
  }

  claim before Journal.save(_, entries) {
    entries is [:answer(answer)]
      and answer.command == old @job.command
      and answer.inputs == inputs
      and any command.ask(_, _, _) returned outcome { outcome == :answered(answer.value) }
  }

  claim if succeeds {
    every command.ask returned outcome {
      if outcome is :answered(value) { @journal.memory.answers.get(inputs) == value }
    }
  }

  claim every known, _ in @journal.memory.answers {
    known == inputs or (old @journal.memory.answers).has(known)
  }

  match command.ask(@job.command, inputs, @job.timeout) {
    :answered(value) => {
      answer = Answer { command: @job.command, inputs, column: @job.columns.target, value }
      tasks.uncanceled(forever, () => @journal.save([:answer(answer)]))
      @file.check_folder()
    }
    :failed(reason) => @failures[inputs] = reason
    :interrupted => {}
  }
}

// Reads the sheet afresh, and writes in every saved answer that it's missing.
fn Run.update_sheet(edit self) {
  claim (SheetFile.recover never failed Conflict) or fails Conflict
  claim if succeeds {
    last Run.try_to_update_sheet returned _ and @is_as_last_matched()
  }

  deadline = Clock.monotonic() + patience
  loop {
    // Some editors move the old file away before they write the new one, so it may be missing.
    tasks.uncanceled(forever, () => @try_to_update_sheet()) catch io.Error(e) {
      is_being_saved = e.reason is :changed | :busy | :missing
      if not is_being_saved or Clock.monotonic() >= deadline { fail e }
      if tasks.sleep(200ms) is not :woke { fail e }
      continue
    }

    return
  }
}

fn Run.try_to_update_sheet(edit self) {
  // What's written is the sheet that was just read, with the saved answers in the right rows.
  claim before SheetFile.replace(_, original, filled, _) {
    last SheetFile.read returned seen
      and seen == original
      and last matching.fills(rows, _) returned _
      and matching.is_rightly_filled(
        original,
        filled,
        rows,
        old @job.columns,
        old @journal.memory.answers,
      )
  }

  // Whatever the answers and the keys are, nothing is written in a row that isn't chosen.
  claim before SheetFile.replace(_, original, filled, _) {
    sheet.spares_other_rows(original, filled, old @job.columns.only)
  }

  // No cell is taken for ours unless the ledger has just said so.
  claim before matching.fills(rows, _) {
    (every row in rows { row.owner is :unknown })
      or (old @job.columns.key is not none
        and last saved_keys.follow(_, followed, _, _) returned _
        and followed.rows == rows)
  }

  claim if succeeds {
    @is_as_last_matched()
      and any SheetFile.read returned seen { sheet.are_rows_of(@rows, seen, @job.columns) }
  }

  // The fills that it chooses are written, and exactly those are reported.
  claim if succeeds {
    last matching.fills returned chosen
      and (chosen.is_empty() or SheetFile.replace returned _)
      and io.printed() == printed_for(chosen)
      and @filled_count == old @filled_count + chosen.count(done => done.replaced == "")
      and @refreshed_count == old @refreshed_count + chosen.count(done => done.replaced != "")
  }

  // Nothing in the sheet is ever saved as an answer.
  claim before Journal.save(_, entries) {
    every entry in entries { entry is not :answer(_) }
  }

  // Read the sheet as it now stands.
  @file.recover()
  original = @file.read()
  var current = Sheet.parse(original, @job.columns)

  // Remember what it shows. A rename comes first, since the rest is saved under the new heading.
  @look_for_rename_once(current.header)
  @remember_command()
  @mention_repeated_key(current)
  keys = @follow_keys(edit current)
  @remember_typing(current.rows)

  // Write in the saved answers, and report them.
  fills = matching.fills(current.rows, @journal.memory)
  if not fills.is_empty() {
    filled = current.text_with(fills)
    proof matching.fills_reach_their_rows(current, @job.columns, @journal.memory, filled)
    @file.replace(original, filled, @ledger_after(keys, current, fills)) catch e {
      // If it failed after the swap, the next try will find nothing to fill and report.
      if @file.is_known_to_hold(filled) { @print_fills(fills) }
      fail e
    }
  }

  @print_fills(fills)
  @rows = current.rows
}

fn Run.look_for_rename_once(edit self, header: [Text]) {
  claim identical(@journal.memory.answers, old @journal.memory.answers)

  if not @has_looked_for_rename { renaming.follow(header, @file, edit @journal) }
  @has_looked_for_rename = true
}

// Saves that this command is used for this column, once it has answers or a ledger to tie to it.
// An answer only names the column that it was calculated for, and a ledger names none.
fn Run.remember_command(edit self) {
  claim identical(@journal.memory.answers, old @journal.memory.answers)

  has_something_to_tie = not @journal.memory.answers.is_empty() or @job.columns.key is not none
  if has_something_to_tie and not @journal.memory.was_used(@job.command) {
    @journal.save([:used(Use { command: @job.command, column: @job.columns.target })])
  }
}

fn Run.mention_repeated_key(edit self, current: Sheet) {
  key = current.repeated_keys.first() else return
  if @repeated_key == key { return }
  Log.line("sheetfill: the key {key} is repeated, so its rows are handled as if they had none")
  @repeated_key = key
}

// Marks each row with whose its cell is. A run without a key has no ledger, and marks none.
fn Run.follow_keys(self, edit current: Sheet) -> Ledger? {
  saved_keys.follow(try @job.columns.key, edit current, @file, @journal.memory)
}

fn Run.remember_typing(edit self, rows: [Row]) {
  typed = matching.newly_typed(rows, @journal.memory)
  no_longer_typed = @journal.memory.no_longer_typed(rows)
  news =
    typed.map(cell => Entry.typed(cell)) + no_longer_typed.map(cell => Entry.no_longer_typed(cell))
  if not news.is_empty() { @journal.save(news) }
}

// The ledger that will be true once these fills are in the sheet, if it has to change.
fn Run.ledger_after(self, take keys: Ledger?, current: Sheet, fills: [Fill]) -> NextLedger? {
  match take keys {
    some(followed) => saved_keys.after_keyed_fills(followed, fills, @journal.memory)
    none => saved_keys.after_keyless_fills(current, @file, @journal.memory)
  }
}

spec fn printed_for(fills: [Fill]) -> [u8] {
  fills.flat_map(done => report.filled_line(done).bytes + ['\n'])
}

fn Run.print_fills(edit self, fills: [Fill]) {
  claim io.printed() == printed_for(fills)
  claim @filled_count == old @filled_count + fills.count(done => done.replaced == "")
  claim @refreshed_count == old @refreshed_count + fills.count(done => done.replaced != "")

  for done in fills { Console.print(report.filled_line(done)) }
  @filled_count += fills.count(done => done.replaced == "")
  @refreshed_count += fills.count(done => done.replaced != "")
}

fn Run.print_report(self) -> Report {
  final = Report.of(@rows, @journal.memory, @failures)
  for line in final.lines { Console.print(line) }
  Console.print(final.summary(@filled_count, @refreshed_count))
  final
}
