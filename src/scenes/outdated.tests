// Telling an old answer from a typed value, without a key.
import server/scenarios { CommandResult, read_file, wait, write_file }
import ../main { with_rows }
import ./support/calls { Call, Crash, cause, usual }
import ./support/commands { Notebook, Witness, command_time }
import ./support/sheets { expect_rows, save_rows }
import ./support/wording { lines, outdated }

with Witness = Notebook {}

test "an edited row is reported as outdated until its cell is emptied" with scenarios {
  with_rows("a,1,", () => {
    expect usual.run().exit_code == 0
    save_rows("a,5,a/1")
    report = lines([
      `row 2: outdated: "a/1" is an answer for other inputs or another command`,
      "0 filled, 1 outdated, 0 failed",
    ])
    expect usual.run() == CommandResult { exit_code: 1, stdout: report }
    expect_rows("a,5,a/1")

    save_rows("a,5,")
    expect usual.run().exit_code == 0
    expect_rows("a,5,a/5")
  })
}

test "a typed value isn't called outdated when another row gets it as an answer" with scenarios {
  with_rows("a,1, b,2,a/1", () => {
    expect usual.run().stdout.ends_with("1 filled, 0 outdated, 0 failed, 1 typed by hand\n")
    journal = read_file("s.csv.fill/answers")
    expect usual.run()
      == CommandResult { stdout: "0 filled, 0 outdated, 0 failed, 1 typed by hand\n" }
    expect read_file("s.csv.fill/answers") == journal
  })
}

test "a value that was typed for some inputs counts as typed in any row that has them"
    with scenarios {
  with_rows("a,1, b,2,a/1", () => {
    expect usual.run().exit_code == 0
    save_rows("b,2,a/1 b,2,a/1 b,3,a/1")
    report = lines([
      `row 4: outdated: "a/1" is an answer for other inputs or another command`,
      "0 filled, 1 outdated, 0 failed, 2 typed by hand",
    ])
    expect usual.run() == CommandResult { exit_code: 1, stdout: report }
  })
}

test "an answer isn't taken for a typed cell that has since been emptied" with scenarios {
  with_rows("a,1,a/1", () => {
    expect usual.run().exit_code == 0
    save_rows("a,1,")
    expect usual.run().exit_code == 0
    report = lines([
      `row 2: outdated: "a/1" is an answer for other inputs or another command`,
      "0 filled, 1 outdated, 0 failed",
    ])
    expect Call { command: "quote --air" }.run() == CommandResult { exit_code: 1, stdout: report }
  })
}

test "a stray comma that pushes a weight into the column doesn't pass for typing" with scenarios {
  with_rows("a,b,2,", () => {
    report =
      lines(["row 2: failed: it has more cells than the header", "0 filled, 0 outdated, 1 failed"])
    expect usual.run() == CommandResult { exit_code: 1, stdout: report }
    expect_rows("a,b,2,")
  })
}

table Column | input: Str {
  out        | "there"
  back       | "here"
}

fn Column.call(self, command: Str) -> Call { Call { column: @name, inputs: [@input], command } }

test "an answer that two columns share is outdated in both once the command changes"
    with scenarios {
  with_rows("", () => {
    write_file("s.csv", "there,here,out,back\na,b,,\nc,a,,\n")
    expect Column.out.call("quote").run().exit_code == 0
    expect Column.back.call("quote").run().exit_code == 0
    stdout = lines([outdated(2, "b"), outdated(3, "a"), "0 filled, 2 outdated, 0 failed"])
    expect Column.back.call("quote --air").run() == CommandResult { exit_code: 1, stdout }
  })
}

// Whether the rows of `back` have all of the inputs of `out`, some of them or none.
table Overlap | sheet: Str {
  whole       | "there,here,out,back\na,b,,\nb,a,,\n"
  partial     | "there,here,out,back\na,c,,\nb,a,,\n"
  separate    | "there,here,out,back\na,c,,\nb,d,,\n"
}

type Price = Int where 1 <= it <= 3

test "whatever has filled which column, and however it ended, no cell is typed if nobody types" (
  overlap: Overlap,
  runs: List<(Column, Price, Crash?)>,
) with scenarios {
  with_rows("", () => {
    write_file("s.csv", overlap.sheet)
    for (column, price, crash) in runs {
      call = column.call("quote {price}")
      if crash is some(kind) {
        _ = call.start()
        wait(command_time * 3 / 2)
        cause(kind)
      } else {
        expect not call.run().stdout.contains("typed")
      }
    }

    for column in Column.all {
      report = column.call("quote new").run().stdout
      expect not report.contains("typed")
    }
  })
}
