// These tests run the real main on a simulated machine.
import codec
import file_details
import sha256
import system
import server/scenarios { CommandResult, main_host, read_file, run_command, wait, write_file }
import ./scenes/support/calls { Call, by_weight, by_zip, keyed, keyed_by_weight, usual }
import ./scenes/support/commands { Notebook, Witness, asked, other_program }
import ./scenes/support/refresh { expect_refresh_except, prepare_refresh }
import ./scenes/support/sheets { csv_of, expect_rows, save_rows }
import ./scenes/support/wording { lines, mention_of_rename, mention_of_repeated, outdated }

with Witness = Notebook {}

// Runs a scene on a machine whose sheet has these rows.
pub fn with_rows(rows: Str, scene: fn()) {
  text = csv_of(rows)
  scenarios.run(
    main,
    autostart: false,
    files: [("s.csv", text)],
    other_programs: other_program,
    scene,
  )
}

table Mistake | arguments: Str                                     | message: Str {
  no_sheet    | "x.csv -c cost -i zip -- quote"                    | "no such file"
  no_column   | "s.csv -c price -i zip -- quote"                   | "no column named price"
  no_input    | "s.csv -c cost -- quote"                           | "--input is needed"
  no_command  | "s.csv -c cost -i zip"                             | "COMMAND"
  circular    | "s.csv -c cost -i cost -- quote"                   | "can't also be an input"
  no_key      | "s.csv -c cost -i zip --key id -- quote"           | "no column named id"
  filled_key  | "s.csv -c cost -i zip --key cost -- quote"         | "can't also be the key"
  no_value    | "s.csv -c cost -i zip --only kg -- quote"          | "NAME=VALUE"
  no_heading  | "s.csv -c cost -i zip --only by=van -- quote"      | "no column named by"
  filled_only | "s.csv -c cost -i zip --only kg=1 --only cost= -- quote" | "can't also be in --only"
  no_time     | "s.csv -c cost -i zip --timeout 0s -- quote"       | "more than 0s"
  two_columns | "s.csv -c kg -c cost -i zip -- quote"              | "--column was given twice"
  mixed_names | "s.csv --column=cost -i zip -ccost -- quote"       | "--column was given twice"
  two_keys    | "--key zip s.csv -c cost -i zip --key=kg -- quote" | "--key was given twice"
  two_times   | "s.csv -c cost -i zip --timeout 1m --timeout 1m -- quote" | "--timeout was given twice"
}

test "a mistake in the arguments runs nothing and changes nothing" with scenarios {
  with_rows("a,1,", () => {
    for mistake in Mistake.all {
      ran = run_command(mistake.arguments)
      expect ran.exit_code == 2 and ran.stderr.contains(mistake.message)
    }

    expect_rows("a,1,")
    expect asked().is_empty()
  })
}

const choosing = Call { ..by_zip, only: ["kg=1"] }

test "answers that were saved without --only are used with it, in the chosen rows alone"
    with scenarios {
  with_rows("a,1, b,2,", () => {
    expect by_zip.run().exit_code == 0
    save_rows("a,1, b,2, c,2,")
    report = lines([`row 2: filled: "a"`, "1 filled, 0 outdated, 0 failed, 2 skipped"])
    expect choosing.run() == CommandResult { stdout: report }
    expect_rows("a,1,a b,2, c,2,")
    expect asked() == ["a", "b"]
  })
}

test "a row that stops being chosen isn't asked about once the sheet has been read again"
    with scenarios {
  with_rows("a,1, b,1, c,1, d,2,", () => {
    process = choosing.start()
    wait(25s)
    save_rows("a,1, b,2, c,2, d,1,")
    expect process.wait_for_exit(1h) == 0
    expect_rows("a,1,a b,2, c,2, d,1,d")
    expect asked() == ["a", "b", "d"]
  })
}

test "nothing is written in a row that stops being chosen just before any file operation"
    with scenarios {
  with_rows("a,1, b,2,", () => {
    (ran, save) = choosing.pause_at_each_file_operation(() => save_rows("a,2, b,1,"))
    expect ran.exit_code == 0
    if save is none { return expect_rows("a,1,a b,2,") }

    expect choosing.run().exit_code == 0
    expect_rows("a,2, b,1,b")
  })
}

test "a row that stops being chosen just before any file operation isn't refreshed" with scenarios {
  with_rows("", () => {
    prepare_refresh()
    unshipped = "zip,kg,cost,shipped\na,2,a/1,\n"
    shipped = "zip,kg,cost,shipped\na,2,a/1,today\n"
    write_file("s.csv", unshipped)
    call = Call { ..keyed, only: ["shipped="] }
    (_, save) = call.pause_at_each_file_operation(() => write_file("s.csv", shipped))
    if save is none {
      expect read_file("s.csv") == unshipped.replace("a/1", "a/2")
      return
    }

    expect read_file("s.csv") == shipped
  })
}

test "after a crash at any file operation, a skipped stale answer is reported, and stays ours"
    with scenarios {
  with_rows("", () => {
    prepare_refresh()
    call = Call { ..keyed, only: ["zip=b"] }
    call.crash_at_each_file_operation()

    ran = call.run()
    expect ran.exit_code == 1 and ran.stdout.contains(outdated(2, "a/1"))
    expect ran.stdout.ends_with("1 outdated, 0 failed, 1 skipped\n")
    expect_rows("a,2,a/1 b,2,b/2")
    expect_refresh_except([])
  })
}

test "a key that's shared with a skipped row is repeated" with scenarios {
  with_rows("a,1, a,2,", () => {
    expect Call { ..choosing, key: "zip" }.run().stderr == mention_of_repeated("a")
    expect_rows("a,1,a a,2,")
  })
}

fn refusal_of_link(path: Str) -> CommandResult {
  stderr = "sheetfill: \"{path}\": it's a symbolic link, which isn't followed\n"
  CommandResult { exit_code: 2, stderr }
}

test "saved answers that are a link to another sheet are refused" with scenarios {
  with_rows("a,1,", () => {
    other = "zip,kg,cost\nz,1,40\nz,2,90"
    write_file("other.csv", other)
    is_hard = each(false, true)
    main_host().run_function(() => {
      io.make_private_folders("s.csv.fill")
      if is_hard {
        return file_details.make_hard_link("other.csv", "s.csv.fill/answers")
      }

      file_details.make_symlink("../other.csv", "s.csv.fill/answers")
    })

    ran = usual.run()
    expect read_file("other.csv") == other
    expect ran.exit_code == 2 and ran.stderr.contains("s.csv.fill/answers")
    expect_rows("a,1,")
  })
}

test "a folder that's a link to another client's is refused" with scenarios {
  with_rows("a,1,", () => {
    write_file("other.csv", csv_of("a,2,a/1"))
    expect Call { ..keyed, sheet: "other.csv" }.run().exit_code == 0
    main_host().run_function(() => file_details.make_symlink("other.csv.fill", "s.csv.fill"))
    ran = keyed.run()
    expect Call { ..keyed, sheet: "other.csv" }.run().exit_code == 0
    expect read_file("other.csv") == csv_of("a,2,a/1")
    expect ran == refusal_of_link("s.csv.fill")
    expect_rows("a,1,")
  })
}

fn digest(text: Str) -> Text { codec.hex(sha256.sha256(text)[..16]) }

// Each name that a run uses for what it keeps, and whether a symbolic link there is refused.
table Spot   | is_refused: Bool {
  folder     | true
  answers    | true
  keys       | true
  next_keys  | true
  other_keys | true
  draft      | false
  spare      | false
}

fn Spot.path(self) -> Text {
  match self {
    :folder => "s.csv.fill"
    :answers => "s.csv.fill/answers"
    :keys => "s.csv.fill/keys-{digest("cost")}"
    :next_keys => "s.csv.fill/next-keys-{digest("cost")}"
    :other_keys => "s.csv.fill/keys-{digest("days")}"
    :draft => "s.csv.fill/draft"

    // This passes for a save that was swapped out when `prepare_refresh`'s sheet was swapped in.
    :spare => "s.csv.fill/spare-0-{digest(csv_of("a,2,a/1 b,2,"))}"
  }
}

// A twin is another client's file or folder of the same name.
type Plant = link_to_sheet | link_to_twin | link_to_nothing | hard_link

fn prepare_other_client() {
  write_file("other/s.csv", "zip,kg,cost\nz,1,\nz,2,90")
  for spot in Spot.all {
    if spot is not :folder { write_file("other/{spot.path()}", "theirs") }
  }
}

// What was in that spot is moved away.
fn plant(kind: Plant, spot: Spot) {
  main_host().run_function(() => {
    at = system.any_path(spot.path())
    if io.exists(at) { io.rename(at, "moved") }
    target = match kind {
      :link_to_sheet => "other/s.csv"
      :link_to_twin => "other/{spot.path()}"
      :link_to_nothing => "other/new"
      :hard_link => return file_details.make_hard_link("other/s.csv", at)
    }

    file_details.make_symlink(system.any_path("/here/{target}"), at)
  })
}

fn files_in(folder: Path) -> List<(Text, List<u8>?)> {
  main_host().run_function(() => io.walk(folder, _ => true).map(entry => {
    path = folder.inside(entry.name) else panic("a walk stays inside its folder")
    (copy entry.name, if entry.stat.kind is :file { io.read(path) } else { none })
  }))
}

test "whatever is planted in the folder, runs change nothing of another client's" with scenarios {
  with_rows("", () => {
    prepare_refresh()
    prepare_other_client()
    (kind, spot) = (each(Plant.all), each(Spot.all))
    plant(kind, spot)
    (theirs, everything) = (files_in("other"), files_in("."))
    call = each(usual, keyed)
    runs = [call.run(), call.run()]
    expect files_in("other") == theirs

    if kind is not :hard_link and spot.is_refused {
      expect runs == [refusal_of_link(spot.path()); 2]
      expect files_in(".") == everything
    } else if spot is :answers {
      expect runs.all(ran => ran.exit_code == 2 and ran.stderr.contains(spot.path()))
      expect files_in(".") == everything
    }
  })
}

test "a link that's planted just before any file operation isn't followed" with scenarios {
  with_rows("", () => {
    prepare_refresh()
    prepare_other_client()
    theirs = files_in("other")
    spot = each(Spot.all)
    _ = keyed.pause_at_each_file_operation(() => plant(:link_to_twin, spot))
    expect files_in("other") == theirs
  })
}

test "a run stops once its folder has been moved away, and the answer goes with the folder"
    with scenarios {
  with_rows("a,1, b,2,", () => {
    process = usual.start()
    wait(5s)
    main_host().run_function(() => io.rename("s.csv.fill", "moved"))
    expect process.wait_for_exit(1h) == 2 and process.stderr().contains("s.csv.fill")
    expect_rows("a,1, b,2,")

    main_host().run_function(() => io.rename("moved", "s.csv.fill"))
    expect usual.run().exit_code == 0
    expect asked() == ["a/1", "b/2"]
  })
}

test "our answers are refreshed under a column's new heading, and the client's stay"
    with scenarios {
  with_rows("a,1, b,2,--air/b/2", () => {
    expect keyed.run().exit_code == 0
    write_file("s.csv", "zip,kg,price\na,1,a/1\nb,2,--air/b/2\n")
    stdout = lines([
      `row 2: refreshed: "a/1" is now "--air/a/1"`,
      "0 filled, 1 refreshed, 0 outdated, 0 failed, 1 typed by hand",
    ])
    expect Call { ..keyed, column: "price", command: "quote --air" }.run()
      == CommandResult { stdout, stderr: mention_of_rename("cost", "price") }
  })
}

test "a typed price that equals its row's answer isn't ours under a new heading" with scenarios {
  with_rows("a,2, b,2,2", () => {
    expect keyed_by_weight.run().exit_code == 0
    for weight in [2, 3] {
      renamed = "zip,kg,price\na,2,2\nb,{weight},2\n"
      write_file("s.csv", renamed)
      expect Call { ..keyed_by_weight, column: "price" }.run().exit_code == 0
      expect read_file("s.csv") == renamed
    }
  })
}

test "a crash at any file operation after a rename loses nothing, whatever the heading is next"
    with scenarios {
  with_rows("", () => {
    // Only the key tells of the first two rows, and only the saved answers of the other two.
    save_rows("a,1, b,2, ,3, ,4,/3")
    expect keyed.run().exit_code == 0
    rows = "a,1,a/1\nb,2,a/1\n,3,/3\n,4,/3\n"
    write_file("s.csv", "zip,kg,price\n{rows}")
    Call { ..keyed, column: "price" }.crash_at_each_file_operation()

    heading = each("price", "cost", "shipping")
    write_file("s.csv", "zip,kg,{heading}\n{rows}")
    ran = Call { ..keyed, column: heading, command: "quote --air" }.run()
    expect ran.stdout == lines([
      `row 2: refreshed: "a/1" is now "--air/a/1"`,
      outdated(4, "/3"),
      "0 filled, 1 refreshed, 1 outdated, 0 failed, 2 typed by hand",
    ])
  })
}

test "a column is new if none is gone, or if several are, and then those are named" with scenarios {
  with_rows("", () => {
    write_file("s.csv", "zip,kg,cost,tax\na,1,,\n")
    for heading in ["cost", "tax"] {
      expect Call { ..keyed_by_weight, column: heading }.run().stderr == ""
    }

    write_file("s.csv", "zip,kg,price,duty\na,1,1,1\nb,2,,\n")
    ran = Call { ..each(by_weight, keyed_by_weight), column: "price", command: "quote --air" }.run()
    expect ran.stdout.ends_with("1 filled, 0 outdated, 0 failed, 1 typed by hand\n")
    expect ran.stderr
      == "sheetfill: the column cost and the column tax are gone, "
        + "so price is taken for a new column\n"

    // They're still remembered, so with one heading back, the other's rename is followed.
    write_file("s.csv", "zip,kg,price,duty,cost\na,1,1,1,1\n")
    expect Call { ..keyed_by_weight, column: "price" }.run().stderr == ""
    expect Call { ..keyed_by_weight, column: "duty", command: "quote --air" }.run().stderr
      == mention_of_rename("tax", "duty")
    expect read_file("s.csv") == "zip,kg,price,duty,cost\na,1,1,--air/1,1\n"
  })
}

test "a new column under a renamed one's old heading shares nothing with it" with scenarios {
  with_rows("a,1, b,1,", () => {
    expect keyed_by_weight.run().exit_code == 0
    write_file("s.csv", "zip,kg,price\na,1,1\nb,1,1\n")
    expect Call { ..keyed_by_weight, column: "price" }.run().stderr
      == mention_of_rename("cost", "price")

    write_file("s.csv", "zip,kg,price,cost\na,1,1,1\nb,1,1,\n")
    stdout = lines([`row 3: filled: "--air/1"`, "1 filled, 0 outdated, 0 failed, 1 typed by hand"])
    expect Call { ..keyed_by_weight, column: "cost", command: "quote --air" }.run()
      == CommandResult { stdout }
    expect Call { ..keyed_by_weight, column: "price", command: "quote --sea" }.run().stdout
      .ends_with("2 refreshed, 0 outdated, 0 failed\n")
    expect read_file("s.csv") == "zip,kg,price,cost\na,1,--sea/1,1\nb,1,--sea/1,--air/1\n"
  })
}

test "keys that an earlier version saved without their column's heading follow a rename"
    with scenarios {
  with_rows("", () => {
    write_file("s.csv", "zip,kg,cost,tax\na,1,,\n")
    for heading in ["cost", "tax"] {
      expect Call { ..keyed_by_weight, column: heading }.run().exit_code == 0
    }

    saved = read_file("s.csv.fill/answers") else panic("the run saved its answers")
    write_file("s.csv.fill/answers", lines(saved.lines().filter(line => not line.contains("used"))))

    write_file("s.csv", "zip,kg,cost,duty\na,2,1,1\n")
    expect Call { ..keyed_by_weight, column: "duty" }.run().stderr
      == "sheetfill: a column whose heading wasn't saved is gone, "
        + "so duty is taken for its new heading\n"
    expect read_file("s.csv") == "zip,kg,cost,duty\na,2,1,2\n"
  })
}
