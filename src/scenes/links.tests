// Links that are planted in SHEET.fill or in its place, and a folder that is moved away.
import codec
import file_details
import io
import sha256
import system
import server/scenarios { CommandResult, main_host, read_file, wait, write_file }
import ../main { with_rows }
import ./support/calls { Call, keyed, usual }
import ./support/commands { Notebook, Witness, asked }
import ./support/refresh { prepare_refresh }
import ./support/sheets { csv_of, expect_rows }

with Witness = Notebook {}

fn refusal_of_link(path: Str) -> CommandResult {
  stderr = "sheetfill: \"{path}\": it's a symbolic link, which isn't followed\n"
  CommandResult { exit_code: 2, stderr }
}

test "saved answers that are a link to another sheet are refused" with scenarios {
  with_rows("a,1,", () => {
    other = "zip,kg,cost\nz,1,40\nz,2,90"
    write_file("other.csv", other)
    is_hard = each(false, true)
    main_host().run_function(() => {
      io.make_private_folders("s.csv.fill")
      if is_hard {
        return file_details.make_hard_link("other.csv", "s.csv.fill/answers")
      }

      file_details.make_symlink("../other.csv", "s.csv.fill/answers")
    })

    ran = usual.run()
    expect read_file("other.csv") == other
    expect ran.exit_code == 2 and ran.stderr.contains("s.csv.fill/answers")
    expect_rows("a,1,")
  })
}

test "a folder that's a link to another client's is refused" with scenarios {
  with_rows("a,1,", () => {
    write_file("other.csv", csv_of("a,2,a/1"))
    expect Call { ..keyed, sheet: "other.csv" }.run().exit_code == 0
    main_host().run_function(() => file_details.make_symlink("other.csv.fill", "s.csv.fill"))
    ran = keyed.run()
    expect Call { ..keyed, sheet: "other.csv" }.run().exit_code == 0
    expect read_file("other.csv") == csv_of("a,2,a/1")
    expect ran == refusal_of_link("s.csv.fill")
    expect_rows("a,1,")
  })
}

test "a run stops once its folder has been moved away, and the answer goes with the folder"
    with scenarios {
  with_rows("a,1, b,2,", () => {
    process = usual.start()
    wait(5s)
    main_host().run_function(() => io.rename("s.csv.fill", "moved"))
    expect process.wait_for_exit(1h) == 2 and process.stderr().contains("s.csv.fill")
    expect_rows("a,1, b,2,")

    main_host().run_function(() => io.rename("moved", "s.csv.fill"))
    expect usual.run().exit_code == 0
    expect asked() == ["a/1", "b/2"]
  })
}

fn digest(text: Str) -> Text { codec.hex(sha256.sha256(text)[..16]) }

// Each name that a run uses for what it keeps, and whether a symbolic link there is refused.
table Spot   | is_refused: Bool {
  folder     | true
  answers    | true
  keys       | true
  next_keys  | true
  other_keys | true
  draft      | false
  spare      | false
}

fn Spot.path(self) -> Text {
  match self {
    :folder => "s.csv.fill"
    :answers => "s.csv.fill/answers"
    :keys => "s.csv.fill/keys-{digest("cost")}"
    :next_keys => "s.csv.fill/next-keys-{digest("cost")}"
    :other_keys => "s.csv.fill/keys-{digest("days")}"
    :draft => "s.csv.fill/draft"

    // This passes for a save that was swapped out when `prepare_refresh`'s sheet was swapped in.
    :spare => "s.csv.fill/spare-0-{digest(csv_of("a,2,a/1 b,2,"))}"
  }
}

// A twin is another client's file or folder of the same name.
type Plant = link_to_sheet | link_to_twin | link_to_nothing | hard_link

fn prepare_other_client() {
  write_file("other/s.csv", "zip,kg,cost\nz,1,\nz,2,90")
  for spot in Spot.all {
    if spot is not :folder { write_file("other/{spot.path()}", "theirs") }
  }
}

// What was in that spot is moved away.
fn plant(kind: Plant, spot: Spot) {
  main_host().run_function(() => {
    at = system.any_path(spot.path())
    if io.exists(at) { io.rename(at, "moved") }
    target = match kind {
      :link_to_sheet => "other/s.csv"
      :link_to_twin => "other/{spot.path()}"
      :link_to_nothing => "other/new"
      :hard_link => return file_details.make_hard_link("other/s.csv", at)
    }

    file_details.make_symlink(system.any_path("/here/{target}"), at)
  })
}

fn files_in(folder: Path) -> List<(Text, List<u8>?)> {
  main_host().run_function(() => io.walk(folder, _ => true).map(entry => {
    path = folder.inside(entry.name) else panic("a walk stays inside its folder")
    (copy entry.name, if entry.stat.kind is :file { io.read(path) } else { none })
  }))
}

test "whatever is planted in the folder, runs change nothing of another client's" with scenarios {
  with_rows("", () => {
    prepare_refresh()
    prepare_other_client()
    (kind, spot) = (each(Plant.all), each(Spot.all))
    plant(kind, spot)
    (theirs, everything) = (files_in("other"), files_in("."))
    call = each(usual, keyed)
    runs = [call.run(), call.run()]
    expect files_in("other") == theirs

    if kind is not :hard_link and spot.is_refused {
      expect runs == [refusal_of_link(spot.path()); 2]
      expect files_in(".") == everything
    } else if spot is :answers {
      expect runs.all(ran => ran.exit_code == 2 and ran.stderr.contains(spot.path()))
      expect files_in(".") == everything
    }
  })
}

test "a link that's planted just before any file operation isn't followed" with scenarios {
  with_rows("", () => {
    prepare_refresh()
    prepare_other_client()
    theirs = files_in("other")
    spot = each(Spot.all)
    _ = keyed.pause_at_each_file_operation(() => plant(:link_to_twin, spot))
    expect files_in("other") == theirs
  })
}
