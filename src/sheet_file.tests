import system { FakeDisk }

with Fs, Disk, FileInfo, FileControl = FakeDisk.new()

fn sheet_holding(text: Str) -> SheetFile {
  io.save("s.csv", text)
  SheetFile.open("s.csv")
}

// Sets up what a crash leaves while "old" is being replaced with "new".
fn crashed(sheet: Str, spare: Str) -> SheetFile {
  file = sheet_holding(sheet)
  file.parent.save(file.spare(Versions { original: digest("old"), filled: digest("new") }), spare)
  file
}

fn expect_only(text: Str) {
  expect io.read_text("s.csv") == text
  expect io.list_names("s.csv.fill").is_empty()
}

test "a sheet is replaced only if it's unchanged, whether or not the disk can swap" {
  Fs.supports_swaps = each(true, false)
  file = sheet_holding("old")
  expect file.replace("older", "new") fails io.Error { reason: :changed, .. }
  expect_only("old")
  file.replace("old", "new")
  expect_only("new")
}

test "a link stays a link, and the sheet keeps its mode" {
  io.save("s.csv", "old")
  file_details.chmod("s.csv", 0o640)
  file_details.make_symlink("s.csv", "link.csv")
  SheetFile.open("link.csv").replace("old", "new")
  expect_only("new")
  expect file_details.link_target("link.csv") == "s.csv".bytes
  expect file_details.metadata("s.csv", follow: false)?.mode == 0o640
}

test "only its owner can look in the folder of answers" {
  expect file_details.metadata_of(sheet_holding("old").folder).mode == 0o700
}

test "a read-only sheet is left alone" {
  file = sheet_holding("old")
  file_details.chmod("s.csv", 0o444)
  expect file.replace("old", "new") fails io.Error { reason: :denied, .. }
  expect_only("old")
}

test "a sheet that's open for writing is neither read nor replaced" {
  file = sheet_holding("old")
  _writer = io.open_to_write("s.csv")
  expect file.read() fails io.Error { reason: :busy, .. }
  expect file.replace("old", "new") fails io.Error { reason: :busy, .. }
  expect_only("old")
}

test "after a crash, a spare that holds nothing of the client's is removed" {
  sheet = each("old", "new", "edited")
  crashed(sheet, spare: each("old", "new")).recover()
  expect_only(sheet)
}

test "after a crash, a client's save that was swapped out is put back" {
  crashed("new", spare: "edited").recover()
  expect_only("edited")
}

test "if the client has saved again since, both of their versions are kept" {
  io.save("s.csv.conflict-1.csv", "an earlier conflict")
  expect crashed("edited again", spare: "edited").recover() fails Conflict {
    kept_as: "./s.csv.conflict-2.csv",
  }

  expect_only("edited again")
  expect io.read_text("s.csv.conflict-1.csv") == "an earlier conflict"
  expect io.read_text("s.csv.conflict-2.csv") == "edited"
}

test "every version that conflicts have set aside is found, whether or not its folder can be listed" {
  io.make_folders("client")
  io.save("client/s.csv", "edited again")
  file_details.chmod("client", each(0o700, 0o300))
  file = SheetFile.open("client/s.csv")
  var kept = List<Text>()
  for _ in 0..12 {
    expect file.kept_versions().map(name => "client/{name}").sorted() == kept.sorted()
    file.parent.save(
      file.spare(Versions { original: digest("old"), filled: digest("new") }),
      "edited",
    )
    expect file.recover() fails Conflict { .. }
    kept.push("client/s.csv.conflict-{kept.size + 1}.csv")
  }
}

const most_changes = 20

test "a power cut leaves one whole version, which is the new one once `replace` has returned" {
  Fs.supports_swaps = each(true, false)
  file = sheet_holding("old")
  changes = each(0..=most_changes)
  Disk.power_loss_after = changes
  has_returned = {
    file.replace("old", "new")
    true
  } catch _ {
    false
  }

  expect has_returned or changes < most_changes  // So no change was left out.

  Disk.restart(each(0..10))
  SheetFile.open("s.csv").recover()
  expect_only(if has_returned or io.read_text("s.csv") == "new" { "new" } else { "old" })
}

// Saves the next of its versions just before each swap, when it's too late to compare the sheet.
type HastyClient { versions: List<Text>, swaps: Int = 0 }

HastyClient is FileControl {
  forward reopen,
    check_write_access_in,
    open_append,
    append,
    set_crash_log,
    set_crash_file,
    make_pipe_in,
    remove_in,
    remove_folder_in,
    rename_new_in,
    link_in,
    symlink_in,
    any_link_in,
    chmod_in,
    chown_in,
    set_times_in,
    flock,
    sync_filesystem,
    send_to_drive,
    set_attribute,
    clone_file

  fn swap_in(
    edit self,
    from_folder: system.OpenFile,
    from: [u8],
    to_folder: system.OpenFile,
    to: [u8],
  ) -> FileControl.swap_in {
    if @versions.get(@swaps) is some(version) { Fs.write_file("s.csv", version) }
    @swaps += 1
    FileControl.swap_in(from_folder, from, to_folder, to)
  }
}

test "a save in the instant of the swap is put back" {
  file = sheet_holding("old")
  with FileControl = HastyClient { versions: ["edited"] } {
    expect file.replace("old", "new") fails io.Error { reason: :changed, .. }
  }

  expect_only("edited")
}

test "a save that changes one byte, anywhere in a long sheet, is put back" {
  original = "x".repeat(100_000)
  at = each(0, original.size / 2, original.size - 1)
  edited = "{original[..at]}y{original[at + 1..]}"
  file = sheet_holding(original)
  with FileControl = HastyClient { versions: [edited] } {
    expect file.replace(original, "new") fails io.Error { reason: :changed, .. }
  }

  expect_only(edited)
}

test "a second save, in the instant that the first is put back, is kept beside it" {
  file = sheet_holding("old")
  with FileControl = HastyClient { versions: ["edited", "edited again"] } {
    expect file.replace("old", "new") fails Conflict { kept_as: "./s.csv.conflict-1.csv" }
  }

  expect_only("edited")
  expect io.read_text("s.csv.conflict-1.csv") == "edited again"
}

// Returns whether the client saved, which they don't if `replace` fails before its swap.
fn replace_during_saves(file: SheetFile, versions: [Text]) -> Bool {
  var client = HastyClient { versions }
  with FileControl = edit client { expect file.replace("old", "new") fails _ }
  client.swaps >= versions.size
}

const most_calls = 200

test "a save in the instant of the swap outlasts a failure of any call" {
  file = sheet_holding("old")
  calls = each(0..=most_calls)
  Fs.failing_calls = [calls]
  has_saved = replace_during_saves(file, ["edited"])
  expect not Fs.failing_calls.is_empty() or calls < most_calls  // So no call was left out.

  Fs.failing_calls = []
  file.recover()
  expect_only(if has_saved { "edited" } else { "old" })
}

test "a conflict is reported once, whichever call fails" {
  file = crashed("edited again", spare: "edited")
  calls = each(0..=most_calls)
  Fs.failing_calls = [calls]
  at_first = finds_conflict(file)
  expect not Fs.failing_calls.is_empty() or calls < most_calls  // So no call was left out.

  Fs.failing_calls = []
  expect finds_conflict(file) == not at_first
  expect_only("edited again")
  expect io.read_text("s.csv.conflict-1.csv") == "edited"
}

fn finds_conflict(file: SheetFile) -> Bool {
  file.recover() catch e { return e is Conflict(_) }
  false
}

test "a save in the instant of the swap outlasts a power cut at any point" {
  file = sheet_holding("old")
  changes = each(0..=most_changes)
  Disk.power_loss_after = changes
  has_saved = replace_during_saves(file, ["edited"])
  expect Disk.power_loss_after > 0 or changes < most_changes  // So no change was left out.

  Disk.restart(each(0..10))
  SheetFile.open("s.csv").recover()
  expect_only(if has_saved { "edited" } else { "old" })
}

// Most editors don't sync what they save.
fn sheet_just_saved(text: Str) -> SheetFile {
  io.save("s.csv", text, durable: false)
  SheetFile.open("s.csv")
}

test "what a power cut leaves of an unsynced sheet isn't put back over the filled one" {
  file = sheet_just_saved("old")
  changes = each(0..=most_changes)
  Disk.power_loss_after = changes
  file.replace("old", "new") catch _ { expect changes < most_changes }

  Disk.restart(each(0..10))
  if io.exists("s.csv") and io.read("s.csv") == "new".bytes {
    SheetFile.open("s.csv").recover()
    expect_only("new")
  }
}

table Name      | target: Str {
  plain         | "s.csv"
  link          | "a.csv"
  other_link    | "b.csv"
  absolute_link | "/here/c.csv"
}

// Makes s.csv a file, or a link to one, that holds "old".
fn Name.set_up(self) {
  target = system.any_path(@target)
  io.remove("s.csv")
  io.save(target, "old")
  if self is not :plain { file_details.make_symlink(target, "s.csv") }
}

fn Name.expect_to_lead_to(self, text: Str) {
  expect io.read_text("s.csv") == text
  expect io.is_same_file("s.csv", system.any_path(@target))
}

test "a sheet is only read or replaced while its name leads where it did" {
  (at_first, now) = (each(Name.all), each(Name.all))
  at_first.set_up()
  file = SheetFile.open("s.csv")
  now.set_up()
  if now == at_first {
    file.replace(file.read(), "new")
    return now.expect_to_lead_to("new")
  }

  expect file.replace("old", "new") fails io.Error { reason: :changed, .. }
  expect file.read() fails io.Error { reason: :changed, .. }
  now.expect_to_lead_to("old")
  expect io.read_text(system.any_path(at_first.target)) == "old"
  expect file.folder.list_names().is_empty()
}

test "a link that took the sheet's place in the instant of the swap is set aside" {
  file = sheet_holding("old")
  link = each(Name.all.filter(name => name is not :plain))
  link.set_up()
  file.parent.rename("s.csv", file.spare(Versions {
    original: digest("old"),
    filled: digest("new"),
  }))

  io.save("s.csv", "new")
  expect file.recover() fails Conflict { .. }
  expect io.is_same_file("s.csv.conflict-1.csv", system.any_path(link.target))
  expect io.read_text("s.csv.conflict-1.csv") == "old"
  expect_only("new")
}

fn cost() -> LedgerId { LedgerId.first_for("cost") }
fn ledger_of(text: Str) -> NextLedger { NextLedger { id: cost(), contents: text.bytes } }

// Each ledger holds the same word as the sheet that it's true of.
fn sheet_with_ledger() -> SheetFile {
  Fs.supports_swaps = each(true, false)
  file = sheet_holding("old")
  file.save_ledger(cost(), "old")
  file
}

// Returns whether the client was going to save in the instant of the swap.
fn try_to_replace_both(file: SheetFile) -> Bool {
  is_hasty = Fs.supports_swaps and each(false, true)
  with FileControl = HastyClient { versions: if is_hasty { ["edited"] } else { [] } } {
    file.replace("old", "new", ledger_of("new")) catch _ {}
  }

  is_hasty
}

// What the client saves next doesn't sway the ledger, even if it's just what we'd have written.
fn expect_ledger_to_match(file: SheetFile, may_save_next: Bool) {
  if not may_save_next { file.recover() }
  was_replaced = io.read_text("s.csv") == "new"
  if may_save_next {
    if each(none, "old", "new", "edited") is some(text) { io.save("s.csv", text) }
    file.recover()
  }

  expect file.read_ledger(cost()) == (if was_replaced { "new" } else { "old" }).bytes
  expect file.next_ledger_ids().is_empty()
}

test "each column has its own ledger, whatever its heading" {
  file = sheet_with_ledger()
  ids = ["cost", "../a/b", ""].map(heading => LedgerId.first_for(heading))
  file.replace("old", "new", NextLedger { id: ids[1], contents: "new".bytes })
  expect ids.map(id => file.read_ledger(id).map(held => held.utf8_lossy())) == ["old", "new", none]
}

test "an erased ledger is neither read nor listed" {
  file = sheet_with_ledger()
  expect file.ledger_ids() == [cost()]
  file.replace("old", "new", NextLedger { id: cost(), contents: none })
  expect file.read_ledger(cost()) is none and file.ledger_ids().is_empty()
}

test "a ledger changes if and only if its sheet does, whenever the power is cut" {
  file = sheet_with_ledger()
  changes = each(0..=2 * most_changes)
  Disk.power_loss_after = changes
  was_hasty = try_to_replace_both(file)
  expect Disk.power_loss_after > 0 or changes < 2 * most_changes  // So no change was left out.

  Disk.restart(each(0..5))

  // Only the sheet shows that a rename was half done, so a save would hide that (NOTES.md).
  spare = file.spare(Versions { original: digest("old"), filled: digest("new") })
  is_half_renamed = not Fs.supports_swaps and io.is_same_file(system.any_path(spare), "s.csv")
  expect_ledger_to_match(
    SheetFile.open("s.csv"),
    may_save_next: not was_hasty and not is_half_renamed,
  )
}

test "a ledger changes if and only if its sheet does, whichever call fails" {
  file = sheet_with_ledger()
  calls = each(0..=most_calls)
  Fs.failing_calls = [calls]
  was_hasty = try_to_replace_both(file)
  expect not Fs.failing_calls.is_empty() or calls < most_calls  // So no call was left out.

  Fs.failing_calls = []
  expect_ledger_to_match(file, may_save_next: not was_hasty)
}

test "after a conflict, the answers that may have reached the client are in the ledger" {
  file = sheet_holding("old")
  with FileControl = HastyClient { versions: ["edited", "edited again"] } {
    expect file.replace("old", "new", ledger_of("new")) fails Conflict { .. }
  }

  file.recover()
  expect file.read_ledger(cost()) == "new".bytes
}
