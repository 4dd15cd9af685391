// A sheet that's ready for a refresh, and a way to find out afterward whose its cells are.
import server/scenarios { read_file, write_file }
import ./calls { keyed }
import ./sheets { expect_rows, save_rows }

// Leaves a stale answer of ours in the first row, and nothing in the second.
pub fn prepare_refresh() {
  save_rows("a,1,")
  expect keyed.run().exit_code == 0
  save_rows("a,2,a/1 b,2,")
}

// Changes every weight, and expects just these cells to be left as the client's.
pub fn expect_refresh_except(typed: [Str]) {
  text = read_file("s.csv") else panic("the sheet is never removed")
  write_file("s.csv", text.replace(",2,", ",3,"))
  ran = keyed.run()
  expect ran.exit_code == 0 and ran.stderr == ""
  expect ran.stdout.ends_with(
    if typed.is_empty() { "0 failed\n" } else { ", {typed.size} typed by hand\n" }
  )
  rows = ["a", "b"].map(
    zip => "{zip},3,{typed.first_where(cell => cell.starts_with(zip)) else "{zip}/3"}"
  )
  expect_rows(rows.join(" "))
}
