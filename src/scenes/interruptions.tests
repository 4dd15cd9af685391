// Runs without a key that meet a signal, a crash, a failing disk or another run.
import tasks
import unix
import server/scenarios { power_loss, read_file, remove_file, wait }
import ../main { with_rows }
import ./support/calls { usual }
import ./support/commands { Notebook, Witness, asked }
import ./support/sheets { csv_of, expect_rows, save_rows }
import ./support/wording { lines }

with Witness = Notebook {}

table Stop | signal: unix.SignalKind | exit_code: Int {
  ctrl_c   | :int                    | 130
  shutdown | :term                   | 143
  hangup   | :hup                    | 129
}

test "a signal to stop writes in the answers so far, and the next run carries on" with scenarios {
  with_rows("a,1, b,2, c,3,", () => {
    stop = each(Stop.all)
    process = usual.start()
    wait(25s)
    process.signal(stop.signal)
    expect process.wait_for_exit(5s) == stop.exit_code
    expect process.stdout()
      == lines([`row 2: filled: "a/1"`, "1 filled, 0 outdated, 0 failed, 2 waiting"])
    expect_rows("a,1,a/1 b,2, c,3,")

    expect usual.run().exit_code == 0
    expect asked() == ["a/1", "b/2", "b/2", "c/3"]
  })
}

test "a signal at any file operation leaves each saved answer in the sheet and the report"
    with scenarios {
  with_rows("a,1, b,2,", () => {
    (ran, _) = usual.pause_at_each_file_operation(() => scenarios.send_sigterm())

    // A run that's stopped before it has loaded its answers has nothing to report.
    if ran.stdout == "" {
      expect ran.exit_code == 143 and asked().is_empty()
      expect ["s.csv.fill", "s.csv.fill/answers"].any(
        path => ran.stderr == "sheetfill: \"{path}\": it was stopped\n"
      )
      return expect_rows("a,1, b,2,")
    }

    expect ran.stderr == ""
    saved = read_file("s.csv.fill/answers") else panic("the run has opened its journal")
    text = read_file("s.csv") else panic("the sheet is never removed")
    for answer in ["a/1", "b/2"] {
      expect text.contains(answer) == saved.contains(answer)
      expect ran.stdout.contains(answer) == saved.contains(answer)
    }
  })
}

test "Ctrl-C ends the wait for a missing sheet" with scenarios {
  with_rows("a,1,", () => {
    process = usual.start()
    wait(15s)
    remove_file("s.csv")
    wait(6s)
    process.signal(:int)
    expect process.wait_for_exit(1s) == 130
    expect process.stderr().contains("no such file")
  })
}

test "an answer that hadn't reached the sheet outlasts a power cut and a sort" with scenarios {
  with_rows("a,1, b,2,", () => {
    _ = usual.start()
    wait(25s)
    power_loss()
    expect_rows("a,1, b,2,")

    save_rows("b,2, a,1,")
    expect usual.run().exit_code == 0
    expect_rows("b,2,b/2 a,1,a/1")
    expect asked() == ["a/1", "b/2", "b/2"]
  })
}

test "after a crash at any file operation, the client can edit the sheet as they find it"
    with scenarios {
  with_rows("a,1, b,2,", () => {
    usual.crash_at_each_file_operation()

    was_filled = read_file("s.csv") == csv_of("a,1,a/1 b,2,b/2")
    if not was_filled { expect_rows("a,1, b,2,") }
    asked_before = asked().size
    save_rows("b,2,mine a,7, a,1,")
    expect usual.run().exit_code == 0
    expect_rows("b,2,mine a,7,a/7 a,1,a/1")

    // If it had gone on to b, the answer for a was saved.
    if asked_before == 2 { expect asked() == ["a/1", "b/2", "a/7"] }
  })
}

test "whatever fails, the sheet is whole, and the next run repeats no saved answer" with scenarios {
  with_rows("a,1, b,2,mine c,3,", () => {
    ran = simulate(() => usual.run())
    finished = "a,1,a/1 b,2,mine c,3,c/3"
    if ran.exit_code == 0 { expect_rows(finished) }
    states = ["a,1, b,2,mine c,3,", "a,1,a/1 b,2,mine c,3,", "a,1, b,2,mine c,3,c/3", finished]
    expect states.any(rows => read_file("s.csv") == csv_of(rows))

    journal = read_file("s.csv.fill/answers") else ""
    asked_before = asked().size
    expect usual.run().exit_code == 0
    expect_rows(finished)
    for question in asked()[asked_before..] { expect not journal.contains("\"{question}\"}") }
    expect read_file("s.csv.conflict-1.csv") is none
  })
}

test "the rows that are reported as filled are those that were, whichever disk call fails"
    with scenarios {
  with_rows("a,1, b,2, c,3,", () => {
    ran = usual.run_with_each_disk_call_failing()

    text = read_file("s.csv") else panic("the sheet is never removed")
    var report = ""
    for index, answer in ["a/1", "b/2", "c/3"] {
      if text.contains(answer) { report += "row {index + 2}: filled: \"{answer}\"\n" }
    }

    if ran.exit_code != 2 { report += "3 filled, 0 outdated, 0 failed\n" }
    expect ran.stdout == report
  })
}

test "of two runs at once, one does the work and the other is refused" with scenarios {
  with_rows("a,1, b,2,", () => {
    runs = simulate(only: [], () => tasks.map_index(2, _ => usual.run()))
    expect runs.map(ran => (ran.exit_code, ran.stderr)).sorted()
      == [(0, ""), (2, "sheetfill: another run is filling this sheet\n")]
    expect_rows("a,1,a/1 b,2,b/2")
    expect asked() == ["a/1", "b/2"]
  })
}
