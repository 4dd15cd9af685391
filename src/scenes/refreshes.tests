// Whose a cell is after a run that met typing, a signal, a crash or a failing disk.
import file_details
import server/scenarios { CommandResult, main_host, read_file, wait }
import ../main { with_rows }
import ./support/calls { keyed, usual }
import ./support/commands { Notebook, Witness }
import ./support/refresh { expect_refresh_except, prepare_refresh }
import ./support/sheets { csv_of, expect_rows, save_rows }
import ./support/wording { lines, outdated }

with Witness = Notebook {}

test "after Ctrl-C a stale answer is outdated and waiting, and the next run refreshes it"
    with scenarios {
  with_rows("a,1,", () => {
    expect keyed.run().exit_code == 0
    save_rows("a,2,a/1")
    process = keyed.start()
    wait(5s)
    process.signal(:int)
    expect process.wait_for_exit(5s) == 130
    expect process.stdout()
      == lines([outdated(2, "a/1"), "0 filled, 1 outdated, 0 failed, 1 waiting"])
    expect_rows("a,2,a/1")

    report =
      lines([`row 2: refreshed: "a/1" is now "a/2"`, "0 filled, 1 refreshed, 0 outdated, 0 failed"])
    expect keyed.run() == CommandResult { stdout: report }
  })
}

test "an answer that couldn't be written isn't ours when the client types it" with scenarios {
  with_rows("a,1,", () => {
    main_host().run_function(() => file_details.chmod("s.csv", 0o444))
    expect keyed.run().exit_code == 2
    main_host().run_function(() => file_details.chmod("s.csv", 0o644))
    save_rows("a,1,a/1")
    expect keyed.run().stdout == "0 filled, 0 outdated, 0 failed, 1 typed by hand\n"
  })
}

test "what the client types just before any file operation of a refresh is never replaced"
    with scenarios {
  with_rows("", () => {
    prepare_refresh()
    (ran, typed) = keyed.pause_at_each_file_operation(() => {
      // The hardest value to tell from ours is the one that's about to be written.
      is_written = read_file("s.csv") == csv_of("a,2,a/2 b,2,b/2")
      cells = if is_written { ["a!", "b!"] } else { ["a/2", "b/2"] }
      save_rows("a,2,{cells[0]} b,2,{cells[1]}")
      cells
    })

    expect ran.exit_code == 0
    cells = typed else return expect_refresh_except([])
    expect_refresh_except(cells)
  })
}

test "after a crash at any file operation, our answers are still ours, and nothing else is"
    with scenarios {
  with_rows("", () => {
    prepare_refresh()
    keyed.crash_at_each_file_operation()

    if read_file("s.csv") == csv_of("a,2,a/2 b,2,b/2") { return expect_refresh_except([]) }
    expect_rows("a,2,a/1 b,2,")
    if each(false, true) { return expect_refresh_except([]) }

    // The client types the very answers that the run didn't get to write.
    save_rows("a,2,a/2 b,2,b/2")
    expect_refresh_except(["a/2", "b/2"])
  })
}

test "after a crash in a run without a key, keys are new just if its fill was written"
    with scenarios {
  with_rows("", () => {
    prepare_refresh()
    usual.crash_at_each_file_operation()

    if read_file("s.csv") == csv_of("a,2,a/1 b,2,") { return expect_refresh_except([]) }
    expect_rows("a,2,a/1 b,2,b/2")
    save_rows("a,3,a/1 b,3,b/2")
    expect keyed.run().stdout
      == lines([outdated(2, "a/1"), outdated(3, "b/2"), "0 filled, 2 outdated, 0 failed"])
  })
}

test "whichever disk call fails, a refresh is reported just if it's written, and stays ours"
    with scenarios {
  with_rows("", () => {
    prepare_refresh()
    ran = keyed.run_with_each_disk_call_failing()

    expect ran.stdout.contains(`row 2: refreshed: "a/1" is now "a/2"`)
      == (read_file("s.csv") == csv_of("a,2,a/2 b,2,b/2"))
    expect_refresh_except([])
  })
}

test "whatever fails during a refresh, the next run knows our answers" with scenarios {
  with_rows("", () => {
    prepare_refresh()
    _ = simulate(() => keyed.run())
    expect_refresh_except([])
  })
}
