// A client who changes the sheet while a run is filling it.
import file_details
import io
import server/scenarios { main_host, read_file, remove_file, wait }
import ../main { with_rows }
import ./support/calls { usual }
import ./support/commands { Notebook, Witness, asked }
import ./support/sheets { csv_of, expect_rows, save_rows }

with Witness = Notebook {}

test "the client sorts, deletes, edits and types while the command runs" with scenarios {
  with_rows("a,1, b,2, c,3, d,4,", () => {
    process = usual.start()
    wait(25s)
    save_rows("d,4, b,2,mine a,7, a,1,")
    expect process.wait_for_exit(1h) == 0
    expect_rows("d,4,d/4 b,2,mine a,7,a/7 a,1,a/1")
    expect asked() == ["a/1", "b/2", "d/4", "a/7"]
  })
}

test "a save just before any of a run's file operations is kept" with scenarios {
  with_rows("a,1, b,2,", () => {
    edited = "b,2,mine a,7, a,1,"
    (ran, save) = usual.pause_at_each_file_operation(() => save_rows(edited))
    expect ran.exit_code == 0
    if save is none { return expect_rows("a,1,a/1 b,2,b/2") }

    expect usual.run().exit_code == 0
    expect_rows("b,2,mine a,7,a/7 a,1,a/1")
    expect Set.of(asked()).size == asked().size
  })
}

test "a sheet that's broken for a while doesn't stop the work" with scenarios {
  with_rows("a,1, b,2, c,3,", () => {
    process = usual.start()
    wait(25s)
    save_rows("\"")
    wait(25s)
    save_rows("c,3, a,1,")
    expect process.wait_for_exit(1h) == 0
    expect process.stderr().contains("will try the sheet again later")
    expect_rows("c,3,c/3 a,1,a/1")
  })
}

test "a sheet that's missing for a moment is waited for" with scenarios {
  with_rows("a,1,", () => {
    process = usual.start()
    wait(15s)
    remove_file("s.csv")
    wait(10s)
    save_rows("a,1,")
    expect process.wait_for_exit(1h) == 0
    expect_rows("a,1,a/1")
  })
}

test "a sheet that's removed isn't brought back, and its answers are kept" with scenarios {
  with_rows("a,1,", () => {
    process = usual.start()
    wait(15s)
    remove_file("s.csv")
    expect process.wait_for_exit(1h) == 2
    expect read_file("s.csv") is none

    save_rows("a,1,")
    expect usual.run().exit_code == 0
    expect_rows("a,1,a/1")
    expect asked() == ["a/1"]
  })
}

test "a run doesn't succeed by filling a file that its link has stopped leading to" with scenarios {
  with_rows("a,1,", () => {
    main_host().run_function(() => {
      io.rename("s.csv", "old.csv")
      file_details.make_symlink("old.csv", "s.csv")
    })

    process = usual.start()
    wait(5s)

    // This is how `sed -i` saves.
    main_host().run_function(() => io.remove("s.csv"))
    save_rows("b,2, a,1,")
    expect process.wait_for_exit(1h) == 2 and process.stdout() == ""
    expect process.stderr().contains("leads to another file")
    expect read_file("old.csv") == csv_of("a,1,")
    expect_rows("b,2, a,1,")
  })
}
