// Choosing rows with --only.
import server/scenarios { CommandResult, read_file, wait, write_file }
import ../main { with_rows }
import ./support/calls { Call, by_zip, keyed }
import ./support/commands { Notebook, Witness, asked }
import ./support/refresh { expect_refresh_except, prepare_refresh }
import ./support/sheets { expect_rows, save_rows }
import ./support/wording { lines, mention_of_repeated, outdated }

with Witness = Notebook {}

const choosing = Call { ..by_zip, only: ["kg=1"] }

test "answers that were saved without --only are used with it, in the chosen rows alone"
    with scenarios {
  with_rows("a,1, b,2,", () => {
    expect by_zip.run().exit_code == 0
    save_rows("a,1, b,2, c,2,")
    report = lines([`row 2: filled: "a"`, "1 filled, 0 outdated, 0 failed, 2 skipped"])
    expect choosing.run() == CommandResult { stdout: report }
    expect_rows("a,1,a b,2, c,2,")
    expect asked() == ["a", "b"]
  })
}

test "a key that's shared with a skipped row is repeated" with scenarios {
  with_rows("a,1, a,2,", () => {
    expect Call { ..choosing, key: "zip" }.run().stderr == mention_of_repeated("a")
    expect_rows("a,1,a a,2,")
  })
}

test "a row that stops being chosen isn't asked about once the sheet has been read again"
    with scenarios {
  with_rows("a,1, b,1, c,1, d,2,", () => {
    process = choosing.start()
    wait(25s)
    save_rows("a,1, b,2, c,2, d,1,")
    expect process.wait_for_exit(1h) == 0
    expect_rows("a,1,a b,2, c,2, d,1,d")
    expect asked() == ["a", "b", "d"]
  })
}

test "nothing is written in a row that stops being chosen just before any file operation"
    with scenarios {
  with_rows("a,1, b,2,", () => {
    (ran, save) = choosing.pause_at_each_file_operation(() => save_rows("a,2, b,1,"))
    expect ran.exit_code == 0
    if save is none { return expect_rows("a,1,a b,2,") }

    expect choosing.run().exit_code == 0
    expect_rows("a,2, b,1,b")
  })
}

test "a row that stops being chosen just before any file operation isn't refreshed" with scenarios {
  with_rows("", () => {
    prepare_refresh()
    unshipped = "zip,kg,cost,shipped\na,2,a/1,\n"
    shipped = "zip,kg,cost,shipped\na,2,a/1,today\n"
    write_file("s.csv", unshipped)
    call = Call { ..keyed, only: ["shipped="] }
    (_, save) = call.pause_at_each_file_operation(() => write_file("s.csv", shipped))
    if save is none {
      expect read_file("s.csv") == unshipped.replace("a/1", "a/2")
      return
    }

    expect read_file("s.csv") == shipped
  })
}

test "after a crash at any file operation, a skipped stale answer is reported, and stays ours"
    with scenarios {
  with_rows("", () => {
    prepare_refresh()
    call = Call { ..keyed, only: ["zip=b"] }
    call.crash_at_each_file_operation()

    ran = call.run()
    expect ran.exit_code == 1 and ran.stdout.contains(outdated(2, "a/1"))
    expect ran.stdout.ends_with("1 outdated, 0 failed, 1 skipped\n")
    expect_rows("a,2,a/1 b,2,b/2")
    expect_refresh_except([])
  })
}
