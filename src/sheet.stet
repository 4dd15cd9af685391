// Reads the rows of a comma-separated sheet, and writes answers into its text.
import csv
import ./sheet_text { cell, grid, is_filled, position }

// The headings of the column to fill, of the columns that the command is given, and of the one that
// names each row.
pub data Columns {
  target: Text,
  inputs: List<Text>,
  key: Text? = none,
  only: List<Condition> = [],  // A row is chosen if it meets all of these.
}

// That a row's cell under this heading is exactly this value. Either may be empty.
pub data Condition { heading: Text, value: Text }

pub Condition is Shown {
  fn text(self) -> Text { "{@heading}={@value}" }
}

pub Condition is FromText {
  misfit = "has to be NAME=VALUE"

  fn read(text: Str) -> Condition? {
    (heading, value) = text.cut('=')
    Condition { heading, value: try value }
  }
}

// A row's cells in the input columns, in the order that the command gets them.
pub type Inputs = List<Text>

// Whose a cell is, as far as its row's key tells.
pub type Owner = unknown | ours | client

pub data Row {
  number: Size,  // as a spreadsheet shows it, so the header is row 1
  inputs: Inputs,
  cell: Text,  // in the column to fill
  has_extra_cells: Bool = false,  // A stray comma may have moved its cells to the wrong columns.
  is_skipped: Bool = false,  // It isn't chosen. A row with extra cells fails instead.
  key: Text? = none,  // It's none if it's empty or repeated, or the row has extra cells.
  owner: Owner = :unknown,
} where not (has_extra_cells and is_skipped)

pub data Fill {
  row_number: Size,
  answer: Text,
  replaced: Text = "",  // It's a refresh if this isn't empty.
  key: Text? = none,
}

pub type Sheet {
  pub readonly text: Str,
  pub readonly header: List<Text>,
  pub readonly target: Size,
  pub readonly rows: List<Row>,
  pub readonly repeated_keys: List<Text>,  // in the order of their highest rows
}
  claim has_unique_numbers(@rows), grid(@text).size == @rows.size + 1

pub spec fn has_unique_numbers(rows: [Row]) -> Bool {
  every later in 0..rows.size {
    every earlier in 0..later { rows[earlier].number < rows[later].number }
  }
}

pub spec fn is_chosen(cells: [List<u8>], header: [List<u8>], only: [Condition]) -> Bool {
  every wanted in only {
    cell(cells, position(header, wanted.heading)) == wanted.value.bytes
  }
}

// Each row of `original` that isn't chosen has the same cells in `filled`.
pub spec fn spares_other_rows(original: [u8], filled: [u8], only: [Condition]) -> Bool {
  before = grid(original)
  after = grid(filled)
  before.size == after.size and every at in 1..before.size {
    is_chosen(before[at], before[0], only) or after[at] == before[at]
  }
}

// The row has the cells that are under the chosen headings.
pub spec fn Row.describes(self, cells: [List<u8>], header: [List<u8>], columns: Columns) -> Bool {
  @cell.bytes == cell(cells, position(header, columns.target))
    and @inputs.size == columns.inputs.size
    and @has_extra_cells == (cells.size > header.size)
    and @is_skipped == (not @has_extra_cells and not is_chosen(cells, header, columns.only))
    and (if @key is some(key) {
      columns.key is some(name) and key.bytes == cell(cells, position(header, name))
    })
    and every at, name in columns.inputs {
      @inputs[at].bytes == cell(cells, position(header, name))
    }
}

// These are all the rows below the text's header, in order.
pub spec fn are_rows_of(rows: [Row], text: [u8], columns: Columns) -> Bool {
  all = grid(text)
  all.size == rows.size + 1
    and every at, row in rows { row.describes(all[at + 1], all[0], columns) }
}

pub type Problem = not_utf8 | not_csv(csv.ParseError) | no_column(Text) | repeated_column(Text)

pub Problem is Shown {
  fn text(self) -> LogLine {
    match self {
      :not_utf8 => "the sheet isn't in UTF-8, so save it as \"CSV UTF-8\""
      :not_csv(e) => "the sheet isn't valid CSV: {e}"
      :no_column(name) => "the sheet has no column named {name}"
      :repeated_column(name) => "the sheet has more than one column named {name}"
    }
  }
}

pub fn Sheet.parse(bytes: [u8], columns: Columns) -> Sheet {
  from bytes
  claim if succeeds {
    result.text.bytes == bytes
      and are_rows_of(result.rows, bytes, columns)
      and result.target == position(grid(bytes)[0], columns.target)
      and every row in result.rows { row.owner is :unknown }
  }

  text = bytes.utf8() else fail Problem.not_utf8
  var reader = csv.reader(text, ',')
  header: List<Text> = if next_row(edit reader) { reader.row } else { [] }
  target = find_column(header, columns.target)
  inputs = columns.inputs.map(name => find_column(header, name))
  key_column = columns.key.map(name => find_column(header, name))
  only = columns.only.map(wanted => (find_column(header, wanted.heading), copy wanted.value))

  var rows = List<Row>()
  while next_row(edit reader) {
    invariant is_at(reader, bytes, rows.size + 1)
    invariant every at, row in rows { row.describes(grid(bytes)[at + 1], grid(bytes)[0], columns) }
    invariant has_unique_numbers(rows)

    // A fill names its row by number, and the csv package makes no claim about those.
    if rows.last() is some(above) and above.number >= reader.row_number {
      panic("each row has a higher number than the one above it")
    }

    cells = reader.row
    has_extra_cells = is_too_long(cells, header)
    is_match = has_values(cells, only)
    prove is_match == is_chosen(grid(bytes)[rows.size + 1], grid(bytes)[0], columns.only)
    rows.push(Row {
      number: reader.row_number,
      inputs: inputs.map(column => cell_at(cells, column)),
      cell: cell_at(cells, target),
      has_extra_cells,
      is_skipped: not has_extra_cells and not is_match,
      key: if key_column is some(column) { key_in(cells, column, header) } else { none },
    })
  }

  prove are_rows_of(rows, bytes, columns)
  repeated_keys = drop_repeated_keys(edit rows)
  Sheet { text, header, target, rows, repeated_keys }
}

fn is_too_long(cells: [Text], header: [Text]) -> Bool { cells.size > header.size }

// The key that a row has in this column, whether or not other rows share it. An empty cell isn't a
// key, and nor is one that may be in the wrong column.
fn key_in(cells: [Text], column: Size, header: [Text]) -> Str? {
  key = try cells.get(column)
  if key == "" or is_too_long(cells, header) { none } else { key }
}

// Takes each key that several rows share from all of them, and returns those keys.
fn drop_repeated_keys(edit rows: List<Row>) -> List<Text> {
  claim rows.size == old rows.size and every at, row in rows {
    row == (old rows)[at] or row == Row { ..(old rows)[at], key: none }
  }

  repeated = find_repeated_keys(rows)
  var in_order = Set<Text>()
  for edit row in rows {
    if row.key is some(key) and repeated.has(key) {
      in_order.add(key)
      row.key = none
    }
  }

  in_order.keys()
}

fn find_repeated_keys(rows: [Row]) -> Set<Text> {
  var seen = Set<Str>(), repeated = Set<Text>()
  for row in rows {
    if row.key is some(key) and not seen.add(key) { repeated.add(key) }
  }

  repeated
}

// The cells to fill in the rows that have each of these keys under that heading. No row has a key
// unless the heading is there just once.
//
// This reads the text again, because `rows` can't tell. A repeated key has been taken off its rows,
// and a run without a key only learns from the ledger which heading the keys were under.
pub fn Sheet.cells_by_key(self, heading: Str, keys: [Text]) -> Map<Text, List<Text>> {
  var found = Map.of(keys, key => (copy key, List<Text>()))
  if found.is_empty() { return found }
  column = find_column(@header, heading) catch _ { return found }

  var reader = csv.reader(@text, ',')
  _ = next_row(edit reader)  // the header
  while next_row(edit reader) {
    key = key_in(reader.row, column, @header) else continue
    if edit found.get(key) is some(cells) { cells.push(cell_at(reader.row, @target)) }
  }

  found
}

pub fn Sheet.set_owners(edit self, owners: [Owner]) {
  require owners.size == @rows.size

  for at, owner in owners { @rows[at].owner = owner }
}

fn next_row(edit reader: csv.Reader) -> Bool {
  reader.next() catch e { fail Problem.not_csv(e) }
}

fn find_column(header: [Text], name: Str) -> Size {
  claim if succeeds { result < header.size and header[result] == name }
  claim if succeeds {
    every at in 0..result { header[at] != name }
  }

  if header.count(heading => heading == name) > 1 { fail Problem.repeated_column(name) }
  header.find_where(heading => heading == name) else fail Problem.no_column(name)
}

// Some programs leave off the empty cells at the end of a row.
fn cell_at(cells: [Text], column: Size) -> Text { cells.get(column) else "" }

fn has_values(cells: [Text], wanted: [(Size, Text)]) -> Bool {
  wanted.all(((column, value)) => cell_at(cells, column) == value)
}

// `filled` has this sheet's header and rows, in order, and differs by exactly these fills.
pub spec fn Sheet.becomes(self, filled: [u8], fills: [Fill]) -> Bool {
  before = grid(@text)
  after = grid(filled)
  before.size == after.size == @rows.size + 1
    and after[0] == before[0]
    and every at, row in @rows { @row_becomes(row, before[at + 1], after[at + 1], fills) }
}

spec fn Sheet.row_becomes(
  self,
  row: Row,
  before: [List<u8>],
  after: [List<u8>],
  fills: [Fill],
) -> Bool {
  if any fill in fills { fill.row_number == row.number } {
    any fill in fills {
      fill.row_number == row.number
        and is_filled(before, after, @target, fill.replaced, fill.answer)
    }
  } else {
    after == before
  }
}

// Returns the sheet's text with these answers in it, and everything else as it was written.
pub fn Sheet.text_with(self, fills: [Fill]) -> Text {
  claim @becomes(result, fills)

  changes = fills.map(fill => csv.Change.set(fill.row_number, @target, fill.answer))
  filled = csv.with_changes(@text, csv.Writer.for_programs(','), changes) catch _ {
    panic("the sheet has been parsed, and the fills are for its rows")
  }

  if not @differs_only_by(fills, filled) { panic("filling the sheet changed something else") }
  filled
}

// Reads the new text back, so that a slip in writing it can't reach a client's file.
fn Sheet.differs_only_by(self, fills: [Fill], filled: Str) -> Bool {
  claim if result { @becomes(filled, fills) }

  by_row = Map.of(fills, fill => (fill.row_number, fill))
  var before = csv.reader(@text, ','), after = csv.reader(filled, ',')
  {
    if not (before.next() and after.next() and after.row == before.row) { return false }
    for index, row in @rows {
      invariant is_at(before, @text, index + 1) and is_at(after, filled, index + 1)
      invariant every at in 0..index {
        @row_becomes(@rows[at], grid(@text)[at + 1], grid(filled)[at + 1], fills)
      }

      if not (before.next() and after.next()) { return false }
      prove before.row == grid(@text)[index + 1] and after.row == grid(filled)[index + 1]
      is_right = match by_row.get(row.number) {
        some(fill) => gains_only(before.row, after.row, @target, fill)
        none => after.row == before.row
      }

      if not is_right { return false }
    }

    not after.next()
  } catch _ {
    false
  }
}

fn gains_only(before: [Text], after: [Text], column: Size, fill: Fill) -> Bool {
  claim if result { is_filled(before, after, column, fill.replaced, fill.answer) }

  var expected = copy before
  expected.grow_to(column + 1, "")
  if expected[column] != fill.replaced { return false }
  expected[column] = fill.answer
  after == expected
}

// The reader has read this many of the text's rows.
spec fn is_at(reader: csv.Reader, text: [u8], count: Int) -> Bool {
  reader.separator_byte() == ','
    and not reader.is_exact()
    and 0 <= count <= grid(text).size
    and grid(text)[count..] == csv.table_of(reader.remaining(), ',')
}
