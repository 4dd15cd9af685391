// A plain model of a sheet and its runs, written from NOTES.md and README.md.
// scenes/against_model.tests compares it with the program.

// With so few zips, rows often share their inputs, or get back those that they once had.
// The command exits with 3 for `bad`, and prints too much for `noisy`.
pub type Zip = a | b | c | bad | noisy

// Each carrier is a different command.
pub type Carrier = ground | air

// Prices repeat, between zips and between carriers.
pub table price_of(carrier: Carrier, zip: Zip) -> Str? {
  _       | :bad or :noisy => none
  :ground | :a or :b       => "5"
  :ground | :c             => "7"
  :air    | :a             => "7"
  :air    | :b             => "5"
  :air    | :c             => "9"
}

pub table Typed | text: Str {
  word          | "mine"
  five          | "5"
  nine          | "9"
}

pub table Id | text: Str {
  first      | "A1"
  second     | "B2"
  third      | "C3"
  fourth     | "D4"
  blank      | ""
}

// The column that runs name with --key.
pub type KeyColumn = unnamed | id | zip

// The headings that the client gives the column to fill.
pub type Heading = cost | price | shipping

pub type Method = courier | pickup

// The rows that runs choose. Their headings are another column's, an input's and a key's.
pub table Choice  | conditions: Str {
  every_row       | ""
  by_courier      | "method=courier"
  by_courier_to_c | "method=courier zip=c"
  without_id      | "id="
}

pub type Edit =
  | add_row(Zip, Id)
  | delete_row(u8)
  | move_to_top(u8)
  | edit_zip(u8, Zip)
  | type_cell(u8, Typed)
  | empty_cell(u8)
  | edit_id(u8, Id)
  | edit_method(u8, Method)
  | rename(Heading)

// Unlike the program, the model knows where each cell came from.
type Row { zip: Zip, id: Id, method: Method = :courier, cell: Text = "", is_answer: Bool = false }

fn Row.text(self) -> Text { "{@zip.name},1,{@cell},{@id.text},{@method.name}" }

type Whose = ours | clients | unsettled

// A run saw or wrote this cell in the row with this key.
data Sighting { key: Text, cell: Text, whose: Whose }

pub type Model {
  rows: List<Row>,
  pub readonly heading: Heading = :cost,
  last_run_on: Heading = :cost,
  saved: List<(Carrier, Zip)> = [],
  seen_typed: List<(Zip, Text)> = [],
  sightings: List<Sighting> = [],
  once_clients: List<(Text, Text)> = [],  // cells that were the client's when their keys became new
  sighted_by: KeyColumn = :unnamed,
  pub key_column: KeyColumn = :unnamed,
  pub choice: Choice = :every_row,
  pub readonly asked: List<Text> = [],
  pub has_version_set_aside: Bool = false,
}

pub fn Model.new() -> Model {
  Model {
    rows: [Row { zip: :a, id: :first }, Row { zip: :b, id: :second }, Row { zip: :c, id: :third }],
  }
}

pub fn Model.text(self) -> Text {
  "zip,kg,{@heading.name},id,method\n{@rows.map(row => "{row.text()}\n").join("")}"
}

pub fn Model.edit_sheet(edit self, change: Edit) {
  if change is :add_row(zip, id) { @rows.push(Row { zip, id }) }
  if change is :rename(heading) { @heading = heading }
  size = @rows.size
  if size == 0 { return }

  match change {
    :delete_row(at) => _ = @rows.remove(Int(at) % size)
    :move_to_top(at) => @rows.swap(0, Int(at) % size)
    :edit_zip(at, zip) => @rows[Int(at) % size].zip = zip
    :type_cell(at, typed) => @rows[Int(at) % size].type_in(typed.text)
    :empty_cell(at) => @rows[Int(at) % size].type_in("")
    :edit_id(at, id) => @rows[Int(at) % size].id = id
    :edit_method(at, method) => @rows[Int(at) % size].method = method
    :add_row(_, _) | :rename(_) => {}
  }
}

fn Row.type_in(edit self, cell: Str) { self = Row { ..self, cell, is_answer: false } }

fn Model.answer(self, carrier: Carrier, zip: Zip) -> Str? {
  if @saved.has((carrier, zip)) { price_of(carrier, zip) } else { none }
}

fn Model.is_any_answer(self, cell: Str) -> Bool {
  @saved.any(((carrier, zip)) => price_of(carrier, zip) == cell)
}

fn Row.under(self, column: KeyColumn) -> Text {
  match column {
    :unnamed => ""
    :id => @id.text
    :zip => @zip.name
  }
}

pub fn Model.repeated_keys(self) -> List<Text> {
  keys: List<Text> = @rows.map(row => row.under(@key_column))
  keys.filter(key => key != "" and keys.count(other => other == key) > 1)
}

fn Model.key(self, row: Row) -> Text? {
  key = row.under(@key_column)
  if key == "" or @repeated_keys().has(key) { none } else { key }
}

fn Model.whose(self, row: Row) -> Whose {
  key = @key(row) else return :unsettled
  @sightings.last_where(seen => seen.key == key)?.whose else :unsettled
}

fn Model.cells_under(self, key: Str) -> List<Text> {
  @rows.filter(row => row.under(@sighted_by) == key).map(row => copy row.cell)
}

// A deleted row is taken to keep its value.
fn Model.keeps(self, key: Str, cell: Str) -> Bool {
  @cells_under(key).is_empty() or @cells_under(key).has(cell)
}

fn Model.drop_changed_cells(edit self) {
  @once_clients = @once_clients.filter(((key, cell)) => @keeps(key, cell))
}

fn Model.make_new(edit self, key: Str) {
  past = @sightings.filter(seen => seen.key == key)
  latest = past.last() else return
  if @keeps(key, latest.cell) {
    if latest.whose is :clients { @once_clients.push((copy key, latest.cell)) }
  } else {
    for cell in @cells_under(key) {
      was_ours = past.any(seen => seen.whose is :ours and seen.cell == cell)
      if cell != "" and not was_ours { @once_clients.push((copy key, cell)) }
    }
  }

  @sightings = @sightings.filter(seen => seen.key != key)
}

fn Model.look_at_keys(edit self, carrier: Carrier) {
  if @key_column is :unnamed { return }
  if @sighted_by != @key_column { (@sightings, @once_clients) = ([], []) }
  @sighted_by = @key_column
  @drop_changed_cells()
  for key in @repeated_keys() { @make_new(key) }
  for row in @rows {
    key = @key(row) else continue
    past = @sightings.filter(seen => seen.key == key)
    if past.last()?.cell == row.cell { continue }

    was_ours = past.any(seen => seen.whose is :ours and seen.cell == row.cell)
    was_typed = @seen_typed.has((row.zip, row.cell))
    whose: Whose = if row.cell == "" {
      :unsettled
    } else if not past.is_empty() and not was_ours {
      :clients
    } else if @answer(carrier, row.zip) == row.cell {
      if was_typed or @once_clients.has((key, row.cell)) { :unsettled } else { :ours }
    } else if was_typed or not @is_any_answer(row.cell) {
      :clients
    } else {
      :unsettled
    }

    @sightings.push(Sighting { key, cell: row.cell, whose })
  }
}

fn Model.is_chosen(self, row: Row) -> Bool {
  match @choice {
    :every_row => true
    :by_courier => row.method is :courier
    :by_courier_to_c => row.method is :courier and row.zip is :c
    :without_id => row.id is :blank
  }
}

fn Model.is_due(self, row: Row, carrier: Carrier) -> Bool {
  if not @is_chosen(row) { return false }
  row.cell == "" or (@whose(row) is :ours and @answer(carrier, row.zip) != row.cell)
}

// The heading that the next run will name as gone. A rename makes no other difference.
pub fn Model.former_heading(self) -> Heading? {
  is_remembered = not @saved.is_empty() or not @seen_typed.is_empty() or @sighted_by is not :unnamed
  if is_remembered and @last_run_on != @heading { @last_run_on } else { none }
}

// Starts a run, in which only `limit` commands get to end. Returns whether that was all of them.
pub fn Model.ask(edit self, carrier: Carrier, limit: Int = Zip.all.size) -> Bool {
  @last_run_on = @heading
  @seen_typed = @seen_typed.filter(seen => @rows.any(row => (row.zip, row.cell) == seen))
  @look_at_keys(carrier)
  var questions = List<Zip>()
  for row in @rows {
    if @is_due(row, carrier) {
      if @answer(carrier, row.zip) is none { questions.push_unique(row.zip) }
    } else if row.cell != "" and not @is_any_answer(row.cell) {
      @seen_typed.push((row.zip, row.cell))
    }
  }

  for ended, zip in questions {
    @asked.push("{carrier.name}/{zip.name}")
    if ended == limit { return false }
    if price_of(carrier, zip) is not none { @saved.push((carrier, zip)) }
  }

  true
}

// A run that was cut off may have filled any of the rows that it had answers for, or none.
pub fn Model.accept_fills(edit self, carrier: Carrier, sheet: Str) {
  lines = sheet.lines()
  for index in 0..@rows.size {
    filled = @filled(@rows[index], carrier) else continue
    if lines.get(index + 1) == filled.text() { @write(index, filled) }
  }
}

fn Model.filled(self, row: Row, carrier: Carrier) -> Row? {
  if not @is_due(row, carrier) { return none }
  Row { ..row, cell: try @answer(carrier, row.zip), is_answer: true }
}

fn Model.write(edit self, index: Size, filled: Row) {
  if @key_column is :unnamed {
    @drop_changed_cells()
    for seen in copy @sightings { @make_new(seen.key) }
  }

  @rows[index] = filled
  if @key(filled) is some(key) {
    @sightings.push(Sighting { key, cell: filled.cell, whose: :ours })
  }
}

// The lines are sorted, since a row is reported when it's filled, and that may be in any order.
pub data Ending { exit_code: Int, sorted_report: Text }

pub fn Ending.new(exit_code: Int, report: Str) -> Ending {
  Ending { exit_code, sorted_report: report.lines().sorted().join("\n") }
}

pub fn Model.finish(edit self, carrier: Carrier) -> Ending {
  var fills = List<Text>(), problems = List<Text>(), refreshed = 0, failed = 0, typed = 0
  for index, row in copy @rows {
    start = "row {index + 2}"
    outdated =
      "{start}: outdated: \"{row.cell}\" is an answer for other inputs or another command\n"
    was_typed = @seen_typed.has((row.zip, row.cell))
    if @filled(row, carrier) is some(filled) {
      if row.cell == "" {
        fills.push("{start}: filled: \"{filled.cell}\"\n")
      } else {
        refreshed += 1
        fills.push("{start}: refreshed: \"{row.cell}\" is now \"{filled.cell}\"\n")
      }

      @write(index, filled)
    } else if @is_due(row, carrier) {
      if row.cell != "" { problems.push(outdated) }
      failed += 1
      reason = if row.zip is :noisy {
        "printed more than 32,000 bytes"
      } else {
        "exited with 3: no route"
      }

      problems.push("{start}: failed: the command {reason}\n")
    } else if @whose(row) is :clients {
      if @is_chosen(row) { typed += 1 }
    } else if row.cell == "" or @answer(carrier, row.zip) == row.cell {
      continue
    } else if @whose(row) is :ours {
      problems.push(outdated)  // It would have been due, if it were chosen.
    } else if (row.is_answer or @is_any_answer(row.cell)) and not was_typed {
      problems.push(outdated)
    } else if @is_chosen(row) {
      typed += 1
    }
  }

  var summary = "{fills.size - refreshed} filled"
  if refreshed > 0 { summary += ", {refreshed} refreshed" }
  summary += ", {problems.size - failed} outdated, {failed} failed"
  if typed > 0 { summary += ", {typed} typed by hand" }
  skipped = @rows.count(row => not @is_chosen(row))
  if skipped > 0 { summary += ", {skipped} skipped" }
  exit_code = if problems.is_empty() and not @has_version_set_aside { 0 } else { 1 }
  Ending(exit_code, "{fills.join("")}{problems.join("")}{summary}\n")
}
