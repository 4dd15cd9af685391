// The sheet that most tests use, s.csv. Its rows are written with spaces between them.
import server/scenarios { read_file, write_file }

pub fn csv_of(rows: Str) -> Text { "zip,kg,cost\n{rows.replace(" ", "\n")}\n" }

pub fn save_rows(rows: Str) { write_file("s.csv", csv_of(rows)) }
pub fn expect_rows(rows: Str) { expect read_file("s.csv") == csv_of(rows) }
