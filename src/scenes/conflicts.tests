// Conflicts, and the versions of the sheet that they set aside.
import file_details
import io
import system
import server/scenarios { CommandResult, main_host, read_file, remove_file, wait, write_file }
import ../main { with_rows }
import ./support/calls { Call, by_zip, fail_at_each_disk_call, usual }
import ./support/commands { Notebook, Witness, asked }
import ./support/sheets { csv_of, expect_rows }
import ./support/wording { lines, mention_of_set_aside }

with Witness = Notebook {}

test "a conflict stops a run that still has work to do" with scenarios {
  with_rows("a,1, b,2, c,3,", () => {
    process = usual.start()
    wait(25s)

    // This stands for a save that was swapped out, while the sheet holds a later one.
    write_file("s.csv.fill/spare-0-1", "their other version")
    expect process.wait_for_exit(1h) == 2
    expect process.stderr()
      == "sheetfill: the sheet was saved twice while it was being replaced, "
        + "so compare it with ./s.csv.conflict-1.csv\n"
    expect read_file("s.csv.conflict-1.csv") == "their other version"
    expect_rows("a,1, b,2, c,3,")
    expect asked() == ["a/1", "b/2"]
  })
}

test "a conflict fails its run and isn't lost, whichever two disk calls in a row fail"
    with scenarios {
  with_rows("a,1, b,2, c,3,", () => {
    process = usual.start()
    wait(25s)
    write_file("s.csv.fill/spare-0-1", "their other version")
    expect fail_at_each_disk_call(2, () => process.wait_for_exit(1h)) == 2

    ran = usual.run()
    expect ran.exit_code != 0 and ran.stderr.contains("s.csv.conflict-1.csv")
    expect read_file("s.csv.conflict-1.csv") == "their other version"
  })
}

test "after a crash at any file operation, the next run tells of a conflict" with scenarios {
  with_rows("a,1,", () => {
    write_file("s.csv.fill/spare-0-1", "their other version")
    usual.crash_at_each_file_operation()

    expect usual.run().stderr.contains("s.csv.conflict-1.csv")
    expect read_file("s.csv.conflict-1.csv") == "their other version"
  })
}

test "a version that was set aside is mentioned, and needs attention, until it's removed"
    with scenarios {
  with_rows("a,1,", () => {
    for name in ["s.csv.conflict-2.csv", "t.csv.conflict-1.csv", "s.csv.conflict-1.csv.bak"] {
      write_file(name, "their other version")
    }

    ran = usual.run()
    expect ran.exit_code == 1
    expect ran.stdout == lines([`row 2: filled: "a/1"`, "1 filled, 0 outdated, 0 failed"])
    expect ran.stderr == mention_of_set_aside("s.csv.conflict-2.csv")
    remove_file("s.csv.conflict-2.csv")
    expect usual.run() == CommandResult { stdout: "0 filled, 0 outdated, 0 failed\n" }
  })
}

table Link   | path: Str           | target: Str {
  from_above | "link.csv"          | "client/s.csv"
  from_aside | "mine/s.csv"        | "../client/s.csv"
  absolute   | "mine/absolute.csv" | "/here/client/s.csv"
  to_a_link  | "mine/link.csv"     | "../link.csv"
  beside     | "client/link.csv"   | "s.csv"
}

test "a version that was set aside is mentioned by whatever name the sheet is given"
    with scenarios {
  with_rows("a,1,", () => {
    write_file("client/s.csv", csv_of("a,1,"))
    main_host().run_function(() => {
      io.make_folders("mine")
      for link in Link.all {
        file_details.make_symlink(system.any_path(link.target), system.any_path(link.path))
      }
    })

    names: List<Str> = Link.all.map(link => link.path) + ["client/s.csv"]
    write_file("client/s.csv.fill/spare-0-1", "their other version")
    expect Call { ..by_zip, sheet: each(names) }.run().exit_code == 2
    expect read_file("client/s.csv.conflict-1.csv") == "their other version"

    for name in names {
      ran = Call { ..by_zip, sheet: name }.run()
      expect ran.exit_code == 1 and ran.stderr.contains("set aside as s.csv.conflict-1.csv")
    }

    expect read_file("client/s.csv") == csv_of("a,1,a")

    // Beside a link, it's a version of some other sheet.
    main_host().run_function(() => io.rename("client/s.csv.conflict-1.csv", "s.csv.conflict-1.csv"))
    expect Call { ..by_zip, sheet: "link.csv" }.run()
      == CommandResult { stdout: "0 filled, 0 outdated, 0 failed\n" }
  })
}

test "a version that was set aside is mentioned in a folder that can't be listed" with scenarios {
  with_rows("a,1,", () => {
    write_file("drop/s.csv", csv_of("a,1,"))
    write_file("drop/s.csv.conflict-1.csv", "their other version")
    main_host().run_function(() => file_details.chmod("drop", 0o300))
    ran = Call { ..by_zip, sheet: "drop/s.csv" }.run()
    expect ran.exit_code == 1 and ran.stderr.contains("set aside as s.csv.conflict-1.csv")
    expect read_file("drop/s.csv") == csv_of("a,1,a")
  })
}
