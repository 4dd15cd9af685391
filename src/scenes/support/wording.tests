// What the program prints, where the tests of several subjects expect it.

pub fn lines(each_line: [Str]) -> Text { "{each_line.join("\n")}\n" }

pub fn outdated(row_number: Int, cell: Str) -> Text {
  "row {row_number}: outdated: \"{cell}\" is an answer for other inputs or another command"
}

pub fn mention_of_repeated(key: Str) -> Text {
  "sheetfill: the key {key} is repeated, so its rows are handled as if they had none\n"
}

pub fn mention_of_set_aside(name: Str) -> Text {
  "sheetfill: a version of the sheet was set aside as {name}, so compare the two and then remove it\n"
}

pub fn mention_of_rename(from: Str, to: Str) -> Text {
  "sheetfill: the column {from} is gone, so {to} is taken for its new heading\n"
}
