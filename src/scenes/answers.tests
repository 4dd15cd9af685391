// Which rows get an answer, and how answers are saved and found again.
import crc
import server/scenarios { CommandResult, read_file, write_file }
import ../main { with_rows }
import ./support/calls { Call, usual }
import ./support/commands { Notebook, Witness, asked }
import ./support/sheets { expect_rows, save_rows }
import ./support/wording { lines }

with Witness = Notebook {}

test "empty cells are filled, and the same inputs are only asked about once" with scenarios {
  with_rows("a,1, b,2,free a,1, ,, c,,", () => {
    report = lines([
      `row 2: filled: "a/1"`,
      `row 4: filled: "a/1"`,
      `row 6: filled: "c/"`,
      "3 filled, 0 outdated, 0 failed, 1 typed by hand",
    ])
    expect usual.run() == CommandResult { stdout: report }
    expect_rows("a,1,a/1 b,2,free a,1,a/1 ,, c,,c/")
    expect usual.run()
      == CommandResult { stdout: "0 filled, 0 outdated, 0 failed, 1 typed by hand\n" }
    expect asked() == ["a/1", "c/"]
  })
}

test "saved answers find their rows in a rearranged copy of the empty sheet" with scenarios {
  with_rows("a,1, b,2, c,3,", () => {
    expect usual.run().exit_code == 0
    write_file("s.csv", "cost,note,kg,zip\n,x,3,c\n,y,9,b\n,z,1,a\n")
    expect usual.run().exit_code == 0
    expect read_file("s.csv") == "cost,note,kg,zip\nc/3,x,3,c\nb/9,y,9,b\na/1,z,1,a\n"
    expect asked() == ["a/1", "b/2", "c/3", "b/9"]
  })
}

test "each command has its own answers" with scenarios {
  with_rows("a,1,", () => {
    for (extra, answer) in [("", "a/1"), ("-c --", "-c/--/a/1"), ("", "a/1")] {
      save_rows("a,1,")
      expect Call { command: "quote {extra}" }.run().exit_code == 0
      expect_rows("a,1,{answer}")
    }

    expect asked() == ["a/1", "-c/--/a/1"]
  })
}

test "a longer answer that was saved before there was a limit is still used" with scenarios {
  with_rows("a,1,", () => {
    value = "x".repeat(40_000)
    entry = `{"type":"answer","command":["quote"],"inputs":["a","1"],"column":"cost","value":"`
      + value
      + `"}`
    write_file("s.csv.fill/answers", "{Int(crc.crc32(0, entry)).hex(8)} {entry}\n")
    expect usual.run().exit_code == 0
    expect_rows("a,1,{value}")
    expect asked().is_empty()
  })
}

test "a damaged answer is reported and asked for again, but a torn end isn't reported"
    with scenarios {
  with_rows("a,1, b,2,", () => {
    expect usual.run().exit_code == 0
    saved = read_file("s.csv.fill/answers") else panic("the run saved its answers")
    write_file("s.csv.fill/answers", "{saved.replace("b/2", "b/3")}torn")
    save_rows("a,1, b,2,")
    expect usual.run().stderr
      == "sheetfill: line 2 of s.csv.fill/answers is damaged, and is ignored\n"
    expect_rows("a,1,a/1 b,2,b/2")
    expect asked() == ["a/1", "b/2", "b/2"]
  })
}
