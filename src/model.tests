// A plain model of a sheet and its runs, written from NOTES.md. main.tests compares the two.

// With so few zips, rows often share their inputs, or get back those that they once had.
// The command exits with 3 for `bad`, and prints too much for `noisy`.
pub type Zip = a | b | c | bad | noisy

// Each carrier is a different command.
pub type Carrier = ground | air

// Prices repeat, between zips and between carriers.
pub table price_of(carrier: Carrier, zip: Zip) -> Str? {
  _       | :bad or :noisy => none
  :ground | :a or :b       => "5"
  :ground | :c             => "7"
  :air    | :a             => "7"
  :air    | :b             => "5"
  :air    | :c             => "9"
}

pub table Typed | text: Str {
  word          | "mine"
  five          | "5"
  nine          | "9"
}

pub type Edit =
  | add_row(Zip)
  | delete_row(u8)
  | move_to_top(u8)
  | edit_zip(u8, Zip)
  | type_cell(u8, Typed)
  | empty_cell(u8)

// Unlike the program, the model knows where each cell came from.
type Row { zip: Zip, cell: Text = "", is_answer: Bool = false }

fn Row.text(self) -> Text { "{@zip.name},1,{@cell}" }

pub type Model {
  rows: List<Row>,
  saved: List<(Carrier, Zip)> = [],
  seen_typed: List<(Zip, Text)> = [],
  pub readonly asked: List<Text> = [],
  pub has_version_set_aside: Bool = false,
}

pub fn Model.new() -> Model {
  Model { rows: [Row { zip: :a }, Row { zip: :b }, Row { zip: :c }] }
}

pub fn Model.text(self) -> Text { @rows.map(row => row.text()).join(" ") }

pub fn Model.edit_sheet(edit self, change: Edit) {
  if change is :add_row(zip) { @rows.push(Row { zip }) }
  size = @rows.size
  if size == 0 { return }

  match change {
    :delete_row(at) => _ = @rows.remove(Int(at) % size)
    :move_to_top(at) => @rows.swap(0, Int(at) % size)
    :edit_zip(at, zip) => @rows[Int(at) % size].zip = zip
    :type_cell(at, typed) => @rows[Int(at) % size].type_in(typed.text)
    :empty_cell(at) => @rows[Int(at) % size].type_in("")
    :add_row(_) => {}
  }
}

fn Row.type_in(edit self, cell: Str) { self = Row { zip: @zip, cell } }

fn Model.answer(self, carrier: Carrier, zip: Zip) -> Str? {
  if @saved.has((carrier, zip)) { price_of(carrier, zip) } else { none }
}

fn Model.is_any_answer(self, cell: Str) -> Bool {
  @saved.any(((carrier, zip)) => price_of(carrier, zip) == cell)
}

// Starts a run, in which only `limit` commands get to end. Returns whether that was all of them.
pub fn Model.ask(edit self, carrier: Carrier, limit: Int = Zip.all.size) -> Bool {
  @seen_typed = @seen_typed.filter(seen => @rows.any(row => (row.zip, row.cell) == seen))
  var questions = List<Zip>()
  for row in @rows {
    if row.cell == "" {
      if @answer(carrier, row.zip) is none { questions.push_unique(row.zip) }
    } else if not @is_any_answer(row.cell) {
      @seen_typed.push((row.zip, row.cell))
    }
  }

  for ended, zip in questions {
    @asked.push("{carrier.name}/{zip.name}")
    if ended == limit { return false }
    if price_of(carrier, zip) is not none { @saved.push((carrier, zip)) }
  }

  true
}

// A run that was cut off may have filled any of the rows that it had answers for, or none.
pub fn Model.accept_fills(edit self, carrier: Carrier, sheet: Str) {
  lines = sheet.lines()
  for index in 0..@rows.size {
    filled = @filled(@rows[index], carrier) else continue
    if lines.get(index + 1) == filled.text() { @rows[index] = filled }
  }
}

fn Model.filled(self, row: Row, carrier: Carrier) -> Row? {
  if row.cell != "" { return none }
  Row { zip: row.zip, cell: try @answer(carrier, row.zip), is_answer: true }
}

// The lines are sorted, since a row is reported when it's filled, and that may be in any order.
pub data Ending { exit_code: Int, sorted_report: Text }

pub fn Ending.new(exit_code: Int, report: Str) -> Ending {
  Ending { exit_code, sorted_report: report.lines().sorted().join("\n") }
}

pub fn Model.finish(edit self, carrier: Carrier) -> Ending {
  var fills = List<Text>(), problems = List<Text>(), failed = 0, typed = 0
  for index, row in copy @rows {
    start = "row {index + 2}"
    was_typed = @seen_typed.has((row.zip, row.cell))
    if @filled(row, carrier) is some(filled) {
      fills.push("{start}: filled: \"{filled.cell}\"\n")
      @rows[index] = filled
    } else if row.cell == "" {
      failed += 1
      reason = if row.zip is :noisy {
        "printed more than 32,000 bytes"
      } else {
        "exited with 3: no route"
      }

      problems.push("{start}: failed: the command {reason}\n")
    } else if @answer(carrier, row.zip) == row.cell {
      continue
    } else if (row.is_answer or @is_any_answer(row.cell)) and not was_typed {
      problems.push(
        "{start}: outdated: \"{row.cell}\" is an answer for other inputs or another command\n"
      )
    } else {
      typed += 1
    }
  }

  var summary = "{fills.size} filled, {problems.size - failed} outdated, {failed} failed"
  if typed > 0 { summary += ", {typed} typed by hand" }
  exit_code = if problems.is_empty() and not @has_version_set_aside { 0 } else { 1 }
  Ending(exit_code, "{fills.join("")}{problems.join("")}{summary}\n")
}
