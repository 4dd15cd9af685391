import csv

const columns = Columns { target: "cost", inputs: ["kg", "zip"] }

fn rows_of(text: Str) -> List<Row> { Sheet.parse(text, columns).rows }

fn with_answer(text: Str, row_number: Size, answer: Str) -> Text {
  Sheet.parse(text, columns).text_with([Fill { row_number, answer }])
}

test "columns are found by their headings, wherever they are" {
  row = Row { number: 2, inputs: ["3", "02134"], cell: "x" }
  expect rows_of("zip,kg,cost\n02134,3,x\n") == [row]
  expect rows_of("\u{feff}cost,note,kg,note,zip\r\nx,,\"3\",,02134") == [row]
}

test "rows are numbered as in a spreadsheet" {
  expect rows_of("zip,kg,cost\n\"a\nb\",1,\n\nc,2,\n").map(row => row.number) == [2, 4]
}

test "a short row ends in empty cells, and a long one is marked" {
  expect rows_of("zip,kg,cost\na\nb,1,5,\n") == [
    Row { number: 2, inputs: ["", "a"], cell: "" },
    Row { number: 3, inputs: ["1", "b"], cell: "5", has_extra_cells: true },
  ]
  expect with_answer("zip,kg,note,cost\na,1\n", 2, "7") == "zip,kg,note,cost\na,1,,7\n"
}

fn keyed_by(key: Str, text: Str) -> Sheet { Sheet.parse(text, Columns { ..columns, key }) }

test "a key is a cell's exact text, and may be an input" {
  sheet = keyed_by("zip", "zip,kg,cost\n1\n1.0\na\nA\n\"a \"\n ,\n")
  expect sheet.rows.map(row => row.key) == ["1", "1.0", "a", "A", "a ", " "]
}

test "a row has no key if it's empty or repeated, or the row has extra cells" {
  sheet = keyed_by("zip", "zip,kg,cost\na\nb\n\"b\"\n,1\n,2\nc,1,,\nc\na\na\n")
  expect sheet.rows.map(row => row.key) == [none, none, none, none, none, none, "c", none, none]
  expect sheet.repeated_keys == ["a", "b"]
}

test "the key has to be in the header exactly once" {
  expect keyed_by("id", "zip,kg,cost,Id\n") fails Problem.no_column("id")
  expect keyed_by("id", "id,zip,kg,cost,id\n") fails Problem.repeated_column("id")
}

fn chosen_rows(conditions: [Str], text: Str) -> List<Size> {
  only = conditions.map(written => Condition.read(written) else panic("each has an ="))
  rows = Sheet.parse(text, Columns { ..columns, only }).rows
  rows.filter(row => not row.is_skipped).map(row => row.number)
}

test "a row is chosen by its cell's exact text, however that's quoted" {
  text = "zip,kg,cost,by\na,1,,van\na,1.0,,\"van\"\na,01,,Van\na, 1,,van \na,11,,vans\n"
  expect chosen_rows(["by=van"], text) == [2, 3]
  expect chosen_rows(["kg=1"], text) == [2]
}

test "an empty value chooses the empty cells, and those that a short row leaves off" {
  expect chosen_rows(["by="], "zip,kg,cost,by\na,1,,\na,1\na,1,, \na,1,,van\n") == [2, 3]
}

test "a row has to match every value" {
  text = "zip,kg,cost\na,1,\na,2,\nb,1,\n"
  expect chosen_rows([], text) == [2, 3, 4]
  expect chosen_rows(["zip=a", "kg=1"], text) == [2]
  expect chosen_rows(["zip=a", "zip=a"], text) == [2, 3]
  expect chosen_rows(["zip=a", "zip=b"], text).is_empty()
}

test "a row with extra cells isn't skipped, whatever it seems to hold" {
  expect chosen_rows(["zip=a"], "zip,kg,cost\na,1,,\nb,1,,\nb,1,\n") == [2, 3]
}

test "a heading that chooses rows has to be in the header exactly once" {
  expect chosen_rows(["by="], "zip,kg,cost,By\n") fails Problem.no_column("by")
  expect chosen_rows(["by="], "by,zip,kg,cost,by\n") fails Problem.repeated_column("by")
}

test "the first = ends the heading, which may be blank like any other" {
  expect Condition.read("zone=z=1") == Condition { heading: "zone", value: "z=1" }
  expect Condition.read("zone") is none
  expect chosen_rows(["=x"], ",zip,kg,cost\nx,a,1,\ny,a,1,\n") == [2]
}

test "a sheet that can't be read for sure is refused" {
  expect rows_of("") fails Problem.no_column("cost")
  expect rows_of("zip,Kg,cost\n") fails Problem.no_column("kg")
  expect rows_of("zip,kg,cost,zip\n") fails Problem.repeated_column("zip")
  expect rows_of("zip,kg,cost\n\"a,1,\n") fails Problem.not_csv(_)
  expect Sheet.parse(concat(["zip,kg,cost\n", [0xe9]]), columns) fails Problem.not_utf8
}

test "filling a cell keeps the mark, the quotes and the line endings around it" {
  start = "\u{feff}\"zip\",kg,cost\r\n\r\n\"a\r\nb\", 007 ,=A1\n\"c\",2,"
  expect with_answer(start, 4, "7") == "{start}7"
  expect with_answer("{start}\r\n\n", 4, "1,\"5\"") == "{start}\"1,\"\"5\"\"\"\r\n\n"
}

test "any answer reads back, beside any other cells" (zip: Text, note: Text, answer: Text) {
  var writer = csv.Writer.for_programs(',')
  writer.write_row(["cost", "zip", "kg", "note"])
  writer.write_row(["", zip, "1", note])
  expect csv.rows(with_answer(writer.take_text(), 2, answer), ',')[1] == [answer, zip, "1", note]
}

test "reading back notices every other change" {
  sheet = Sheet.parse("zip,kg,cost\na,1,\nb,2,9\n", columns)
  fills = [Fill { row_number: 2, answer: "7" }]
  expect sheet.differs_only_by(fills, "zip,kg,cost\na,1,7\nb,2,9\n")
  for rows in ["a,1,\nb,2,9", "a,1,7\nb,3,9", "b,2,9\na,1,7", "a,1,7", "a,1,7\nb,2,9\nc", "\""] {
    expect not sheet.differs_only_by(fills, "zip,kg,cost\n{rows}")
  }

  expect not sheet.differs_only_by(fills, "kg,zip,cost\na,1,7\nb,2,9\n")

  overwrite = [Fill { row_number: 3, answer: "7" }]
  expect not sheet.differs_only_by(overwrite, "zip,kg,cost\na,1,\nb,2,7\n")
}

test "a refresh only replaces the cell that it was chosen for" {
  sheet = Sheet.parse("zip,kg,cost\na,1,9\n", columns)
  refresh = Fill { row_number: 2, answer: "7", replaced: "9" }
  expect sheet.text_with([refresh]) == "zip,kg,cost\na,1,7\n"
  expect not sheet.differs_only_by([Fill { ..refresh, replaced: "8" }], "zip,kg,cost\na,1,7\n")
}

table Piece      | text: Str {
  letter         | "a"
  comma          | ","
  quote          | "\""
  quoted_nothing | "\"\""
  line_feed      | "\n"
  line_ending    | "\r\n"
  mark           | "\u{feff}"
}

test "every empty cell of any sheet that's accepted can be filled" (
  first: Piece?,
  pieces: List<Piece>,
) {
  header = each("zip,kg,cost", "\"cost\",zip,kg")
  text = "{first?.text else ""}{header}\n{pieces.map(piece => piece.text).join("")}"
  sheet = Sheet.parse(text, columns) catch _ { return }
  empty_rows = sheet.rows.filter(row => row.cell == "")
  filled = sheet.text_with(empty_rows.map(row => Fill { row_number: row.number, answer: "7" }))
  expect rows_of(filled)
    == sheet.rows.map(row => if row.cell == "" { Row { ..row, cell: "7" } } else { row })
}

test "cells are found by key, but not in a row with extra cells or under a heading in doubt" {
  text = "id,kg,cost,twice,twice\nA,1,4\nB,1,5,A,A\nA,2\nA,3,6,,,\n"
  parsed = Sheet.parse(text, Columns { target: "cost", inputs: ["kg"] })
  found = parsed.cells_by_key("id", ["A", "C"])
  expect found.keys() == ["A", "C"] and found.values() == [["4", ""], []]
  expect parsed.cells_by_key(each("twice", "missing"), ["A"]).values() == [[]]
}
