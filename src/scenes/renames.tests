// Following a column that the client has renamed.
import server/scenarios { CommandResult, read_file, write_file }
import ../main { with_rows }
import ./support/calls { Call, by_weight, keyed, keyed_by_weight }
import ./support/commands { Notebook, Witness }
import ./support/sheets { save_rows }
import ./support/wording { lines, mention_of_rename, outdated }

with Witness = Notebook {}

test "our answers are refreshed under a column's new heading, and the client's stay"
    with scenarios {
  with_rows("a,1, b,2,--air/b/2", () => {
    expect keyed.run().exit_code == 0
    write_file("s.csv", "zip,kg,price\na,1,a/1\nb,2,--air/b/2\n")
    stdout = lines([
      `row 2: refreshed: "a/1" is now "--air/a/1"`,
      "0 filled, 1 refreshed, 0 outdated, 0 failed, 1 typed by hand",
    ])
    expect Call { ..keyed, column: "price", command: "quote --air" }.run()
      == CommandResult { stdout, stderr: mention_of_rename("cost", "price") }
  })
}

test "a typed price that equals its row's answer isn't ours under a new heading" with scenarios {
  with_rows("a,2, b,2,2", () => {
    expect keyed_by_weight.run().exit_code == 0
    for weight in [2, 3] {
      renamed = "zip,kg,price\na,2,2\nb,{weight},2\n"
      write_file("s.csv", renamed)
      expect Call { ..keyed_by_weight, column: "price" }.run().exit_code == 0
      expect read_file("s.csv") == renamed
    }
  })
}

test "a crash at any file operation after a rename loses nothing, whatever the heading is next"
    with scenarios {
  set_time_limit(120s)
  with_rows("", () => {
    // Only the key tells of the first two rows, and only the saved answers of the other two.
    save_rows("a,1, b,2, ,3, ,4,/3")
    expect keyed.run().exit_code == 0
    rows = "a,1,a/1\nb,2,a/1\n,3,/3\n,4,/3\n"
    write_file("s.csv", "zip,kg,price\n{rows}")
    Call { ..keyed, column: "price" }.crash_at_each_file_operation()

    heading = each("price", "cost", "shipping")
    write_file("s.csv", "zip,kg,{heading}\n{rows}")
    ran = Call { ..keyed, column: heading, command: "quote --air" }.run()
    expect ran.stdout == lines([
      `row 2: refreshed: "a/1" is now "--air/a/1"`,
      outdated(4, "/3"),
      "0 filled, 1 refreshed, 1 outdated, 0 failed, 2 typed by hand",
    ])
  })
}

test "a column is new if none is gone, or if several are, and then those are named" with scenarios {
  with_rows("", () => {
    write_file("s.csv", "zip,kg,cost,tax\na,1,,\n")
    for heading in ["cost", "tax"] {
      expect Call { ..keyed_by_weight, column: heading }.run().stderr == ""
    }

    write_file("s.csv", "zip,kg,price,duty\na,1,1,1\nb,2,,\n")
    ran = Call { ..each(by_weight, keyed_by_weight), column: "price", command: "quote --air" }.run()
    expect ran.stdout.ends_with("1 filled, 0 outdated, 0 failed, 1 typed by hand\n")
    expect ran.stderr
      == "sheetfill: the column cost and the column tax are gone, "
        + "so price is taken for a new column\n"

    // They're still remembered, so with one heading back, the other's rename is followed.
    write_file("s.csv", "zip,kg,price,duty,cost\na,1,1,1,1\n")
    expect Call { ..keyed_by_weight, column: "price" }.run().stderr == ""
    expect Call { ..keyed_by_weight, column: "duty", command: "quote --air" }.run().stderr
      == mention_of_rename("tax", "duty")
    expect read_file("s.csv") == "zip,kg,price,duty,cost\na,1,1,--air/1,1\n"
  })
}

test "a new column under a renamed one's old heading shares nothing with it" with scenarios {
  with_rows("a,1, b,1,", () => {
    expect keyed_by_weight.run().exit_code == 0
    write_file("s.csv", "zip,kg,price\na,1,1\nb,1,1\n")
    expect Call { ..keyed_by_weight, column: "price" }.run().stderr
      == mention_of_rename("cost", "price")

    write_file("s.csv", "zip,kg,price,cost\na,1,1,1\nb,1,1,\n")
    stdout = lines([`row 3: filled: "--air/1"`, "1 filled, 0 outdated, 0 failed, 1 typed by hand"])
    expect Call { ..keyed_by_weight, column: "cost", command: "quote --air" }.run()
      == CommandResult { stdout }
    expect Call { ..keyed_by_weight, column: "price", command: "quote --sea" }.run().stdout
      .ends_with("2 refreshed, 0 outdated, 0 failed\n")
    expect read_file("s.csv") == "zip,kg,price,cost\na,1,--sea/1,1\nb,1,--sea/1,--air/1\n"
  })
}

test "keys that an earlier version saved without their column's heading follow a rename"
    with scenarios {
  with_rows("", () => {
    write_file("s.csv", "zip,kg,cost,tax\na,1,,\n")
    for heading in ["cost", "tax"] {
      expect Call { ..keyed_by_weight, column: heading }.run().exit_code == 0
    }

    saved = read_file("s.csv.fill/answers") else panic("the run saved its answers")
    write_file("s.csv.fill/answers", lines(saved.lines().filter(line => not line.contains("used"))))

    write_file("s.csv", "zip,kg,cost,duty\na,2,1,1\n")
    expect Call { ..keyed_by_weight, column: "duty" }.run().stderr
      == "sheetfill: a column whose heading wasn't saved is gone, "
        + "so duty is taken for its new heading\n"
    expect read_file("s.csv") == "zip,kg,cost,duty\na,2,1,2\n"
  })
}
