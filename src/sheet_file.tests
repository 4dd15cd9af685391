import system { FakeDisk }

with Fs, Disk, FileInfo, FileControl = FakeDisk.new()

fn sheet_holding(text: Str) -> SheetFile {
  io.save("s.csv", text)
  SheetFile.open("s.csv")
}

// Sets up what a crash leaves while "old" is being replaced with "new".
fn crashed(sheet: Str, spare: Str) -> SheetFile {
  file = sheet_holding(sheet)
  io.save(file.spare(Versions { original: digest("old"), filled: digest("new") }), spare)
  file
}

fn expect_only(text: Str) {
  expect io.read_text("s.csv") == text
  expect io.list_names("s.csv.fill").is_empty()
}

test "a sheet is replaced only if it's unchanged, whether or not the disk can swap" {
  Fs.supports_swaps = each(true, false)
  file = sheet_holding("old")
  expect file.replace("older", "new") fails io.Error { reason: :changed, .. }
  expect_only("old")
  file.replace("old", "new")
  expect_only("new")
}

test "a link stays a link, and the sheet keeps its mode" {
  io.save("s.csv", "old")
  file_details.chmod("s.csv", 0o640)
  file_details.make_symlink("s.csv", "link.csv")
  SheetFile.open("link.csv").replace("old", "new")
  expect_only("new")
  expect file_details.link_target("link.csv") == "s.csv".bytes
  expect file_details.metadata("s.csv", follow: false)?.mode == 0o640
}

test "a read-only sheet is left alone" {
  file = sheet_holding("old")
  file_details.chmod("s.csv", 0o444)
  expect file.replace("old", "new") fails io.Error { reason: :denied, .. }
  expect_only("old")
}

test "a sheet that's open for writing is neither read nor replaced" {
  file = sheet_holding("old")
  _writer = io.open_to_write("s.csv")
  expect file.read() fails io.Error { reason: :busy, .. }
  expect file.replace("old", "new") fails io.Error { reason: :busy, .. }
  expect_only("old")
}

test "after a crash, a spare that holds nothing of the client's is removed" {
  sheet = each("old", "new", "edited")
  crashed(sheet, spare: each("old", "new")).recover()
  expect_only(sheet)
}

test "after a crash, a client's save that was swapped out is put back" {
  crashed("new", spare: "edited").recover()
  expect_only("edited")
}

test "if the client has saved again since, both of their versions are kept" {
  io.save("s.csv.conflict-1.csv", "an earlier conflict")
  expect crashed("edited again", spare: "edited").recover() fails Conflict {
    kept_as: "./s.csv.conflict-2.csv",
  }

  expect_only("edited again")
  expect io.read_text("s.csv.conflict-1.csv") == "an earlier conflict"
  expect io.read_text("s.csv.conflict-2.csv") == "edited"
}
