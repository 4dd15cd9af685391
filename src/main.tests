// These tests run the real main on a simulated machine.
import exec { Script }
import sim
import tasks
import unix
import server/scenarios {
  CommandResult, main_host, power_loss, read_file, remove_file, run_command, start_command, wait,
  write_file,
}

const usual_arguments = "s.csv -c cost -i zip -i kg -- quote"

port Witness {
  note(question: Str)
}

shared type Notebook { questions: List<Text> = [] }

Notebook is Witness {
  fn note(edit self, question: Str) { @questions.push(question) }
}

with Witness = Notebook {}

// The slow command. Its answer shows its arguments, and it fails for the zip "bad".
fn quote() -> u8 {
  arguments = Env.args().map(argument => "{argument}")
  Witness.note(arguments.join("/"))
  _ = tasks.sleep(20s)
  Console.print(arguments.join("/"))
  if arguments.has("bad") { io.report(3, "no route") } else { 0 }
}

fn csv_of(rows: Str) -> Text { "zip,kg,cost\n{rows.replace(" ", "\n")}\n" }

// Runs a scene on a machine whose sheet has these rows, which are written with spaces between them.
fn with_rows(rows: Str, scene: fn()) {
  text = csv_of(rows)
  scenarios.run(
    main,
    autostart: false,
    files: [("s.csv", text)],
    other_programs: _ => quote(),
    scene,
  )
}

fn save_rows(rows: Str) { write_file("s.csv", csv_of(rows)) }
fn expect_rows(rows: Str) { expect read_file("s.csv") == csv_of(rows) }
fn fill() -> CommandResult { run_command(usual_arguments) }
fn lines(each_line: [Str]) -> Text { "{each_line.join("\n")}\n" }

// The arguments of each start of the slow command so far.
fn asked() -> List<Text> { Witness.questions }

test "empty cells are filled, and the same inputs are only asked about once" with scenarios {
  with_rows("a,1, b,2,free a,1, ,, c,,", () => {
    report = lines([
      `row 2: filled: "a/1"`,
      `row 4: filled: "a/1"`,
      `row 6: filled: "c/"`,
      "3 filled, 0 outdated, 0 failed, 1 typed by hand",
    ])
    expect fill() == CommandResult { stdout: report }
    expect_rows("a,1,a/1 b,2,free a,1,a/1 ,, c,,c/")
    expect fill() == CommandResult { stdout: "0 filled, 0 outdated, 0 failed, 1 typed by hand\n" }
    expect asked() == ["a/1", "c/"]
  })
}

test "saved answers find their rows in a rearranged copy of the empty sheet" with scenarios {
  with_rows("a,1, b,2, c,3,", () => {
    expect fill().exit_code == 0
    write_file("s.csv", "cost,note,kg,zip\n,x,3,c\n,y,9,b\n,z,1,a\n")
    expect fill().exit_code == 0
    expect read_file("s.csv") == "cost,note,kg,zip\nc/3,x,3,c\nb/9,y,9,b\na/1,z,1,a\n"
    expect asked() == ["a/1", "b/2", "c/3", "b/9"]
  })
}

test "an edited row is reported as outdated until its cell is emptied" with scenarios {
  with_rows("a,1,", () => {
    expect fill().exit_code == 0
    save_rows("a,5,a/1")
    report = lines([
      `row 2: outdated: "a/1" is an answer for other inputs or another command`,
      "0 filled, 1 outdated, 0 failed",
    ])
    expect fill() == CommandResult { exit_code: 1, stdout: report }
    expect_rows("a,5,a/1")

    save_rows("a,5,")
    expect fill().exit_code == 0
    expect_rows("a,5,a/5")
  })
}

test "a typed value isn't called outdated when another row gets it as an answer" with scenarios {
  with_rows("a,1, b,2,a/1", () => {
    expect fill().stdout.ends_with("1 filled, 0 outdated, 0 failed, 1 typed by hand\n")
    journal = read_file("s.csv.fill/answers")
    expect fill() == CommandResult { stdout: "0 filled, 0 outdated, 0 failed, 1 typed by hand\n" }
    expect read_file("s.csv.fill/answers") == journal
  })
}

test "each command has its own answers" with scenarios {
  with_rows("a,1,", () => {
    for (extra, answer) in [("", "a/1"), ("-c --", "-c/--/a/1"), ("", "a/1")] {
      save_rows("a,1,")
      expect run_command("{usual_arguments} {extra}").exit_code == 0
      expect_rows("a,1,{answer}")
    }

    expect asked() == ["a/1", "-c/--/a/1"]
  })
}

test "a failed row is reported, doesn't stop the others, and is tried once in each run"
    with scenarios {
  with_rows("bad,1, a,1, bad,1, a,1,,", () => {
    report = lines([
      `row 3: filled: "a/1"`,
      "row 2: failed: the command exited with 3: no route",
      "row 4: failed: the command exited with 3: no route",
      "row 5: failed: it has more cells than the header",
      "1 filled, 0 outdated, 3 failed",
    ])
    expect fill() == CommandResult { exit_code: 1, stdout: report }
    expect fill().exit_code == 1
    expect_rows("bad,1, a,1,a/1 bad,1, a,1,,")
    expect asked() == ["bad/1", "a/1", "bad/1"]
  })
}

test "--timeout limits each row, and a row that runs out of time is tried again" with scenarios {
  with_rows("a,1, b,2,", () => {
    report = lines([
      `row 2: failed: "quote": it timed out`,
      `row 3: failed: "quote": it timed out`,
      "0 filled, 0 outdated, 2 failed",
    ])
    expect run_command("--timeout 19s {usual_arguments}")
      == CommandResult { exit_code: 1, stdout: report }
    expect_rows("a,1, b,2,")

    expect run_command("--timeout 21s {usual_arguments}").exit_code == 0
    expect_rows("a,1,a/1 b,2,b/2")
  })
}

test "what a command prints can't forge a line of the report or control the terminal"
    with scenarios {
  with_rows("a,1, b,2,", () => {
    Exec.register_once("rude", Script { steps: [:stdout("5\nrow 9: \u{1b}[2J\u{9b}\n")] })
    Exec.register_once("rude", Script { code: 1, steps: [:stderr("no\r\u{1b}[2K\u{9b}\u{202e}!")] })
    report = lines([
      "row 2: filled: \"5\\nrow 9: \\u001b[2J\u{fffd}\"",
      "row 3: failed: the command exited with 1: no\u{fffd}\u{fffd}[2K\u{fffd}\u{fffd}!",
      "1 filled, 0 outdated, 1 failed",
    ])
    expect run_command("s.csv -c cost -i zip -- rude").stdout == report
  })
}

test "a damaged answer is reported and asked for again, but a torn end isn't reported"
    with scenarios {
  with_rows("a,1, b,2,", () => {
    expect fill().exit_code == 0
    saved = read_file("s.csv.fill/answers") else panic("the run saved its answers")
    write_file("s.csv.fill/answers", "{saved.replace("b/2", "b/3")}torn")
    save_rows("a,1, b,2,")
    expect fill().stderr == "sheetfill: line 2 of s.csv.fill/answers is damaged, and is ignored\n"
    expect_rows("a,1,a/1 b,2,b/2")
    expect asked() == ["a/1", "b/2", "b/2"]
  })
}

table Mistake | arguments: Str                               | message: Str {
  no_sheet    | "x.csv -c cost -i zip -- quote"              | "no such file"
  no_column   | "s.csv -c price -i zip -- quote"             | "no column named price"
  no_input    | "s.csv -c cost -- quote"                     | "--input is needed"
  no_command  | "s.csv -c cost -i zip"                       | "COMMAND"
  circular    | "s.csv -c cost -i cost -- quote"             | "can't also be an input"
  no_time     | "s.csv -c cost -i zip --timeout 0s -- quote" | "more than 0s"
}

test "a mistake in the arguments runs nothing and changes nothing" with scenarios {
  with_rows("a,1,", () => {
    for mistake in Mistake.all {
      ran = run_command(mistake.arguments)
      expect ran.exit_code == 2 and ran.stderr.contains(mistake.message)
    }

    expect_rows("a,1,")
    expect asked().is_empty()
  })
}

test "the client sorts, deletes, edits and types while the command runs" with scenarios {
  with_rows("a,1, b,2, c,3, d,4,", () => {
    process = start_command(usual_arguments)
    wait(25s)
    save_rows("d,4, b,2,mine a,7, a,1,")
    expect process.wait_for_exit(1h) == 0
    expect_rows("d,4,d/4 b,2,mine a,7,a/7 a,1,a/1")
    expect asked() == ["a/1", "b/2", "d/4", "a/7"]
  })
}

test "a sheet that's broken for a while doesn't stop the work" with scenarios {
  with_rows("a,1, b,2, c,3,", () => {
    process = start_command(usual_arguments)
    wait(25s)
    save_rows("\"")
    wait(25s)
    save_rows("c,3, a,1,")
    expect process.wait_for_exit(1h) == 0
    expect process.stderr().contains("will try the sheet again later")
    expect_rows("c,3,c/3 a,1,a/1")
  })
}

test "a conflict stops a run that still has work to do" with scenarios {
  with_rows("a,1, b,2, c,3,", () => {
    process = start_command(usual_arguments)
    wait(25s)

    // This stands for a save that was swapped out, while the sheet holds a later one.
    write_file("s.csv.fill/spare-0-1", "their other version")
    expect process.wait_for_exit(1h) == 2
    expect process.stderr()
      == "sheetfill: the sheet was saved twice while it was being replaced, "
        + "so compare it with ./s.csv.conflict-1.csv\n"
    expect read_file("s.csv.conflict-1.csv") == "their other version"
    expect_rows("a,1, b,2, c,3,")
    expect asked() == ["a/1", "b/2"]
  })
}

test "a sheet that's missing for a moment is waited for" with scenarios {
  with_rows("a,1,", () => {
    process = start_command(usual_arguments)
    wait(15s)
    remove_file("s.csv")
    wait(10s)
    save_rows("a,1,")
    expect process.wait_for_exit(1h) == 0
    expect_rows("a,1,a/1")
  })
}

test "a sheet that's removed isn't brought back, and its answers are kept" with scenarios {
  with_rows("a,1,", () => {
    process = start_command(usual_arguments)
    wait(15s)
    remove_file("s.csv")
    expect process.wait_for_exit(1h) == 2
    expect read_file("s.csv") is none

    save_rows("a,1,")
    expect fill().exit_code == 0
    expect_rows("a,1,a/1")
    expect asked() == ["a/1"]
  })
}

const most_file_operations = 150

test "a save just before any of a run's file operations is kept" with scenarios {
  with_rows("a,1, b,2,", () => {
    edited = "b,2,mine a,7, a,1,"
    operation = each(1..=most_file_operations)
    (ran, save) = sim.pause_at_file_operation(operation, 1m, fill, _ => save_rows(edited))
    expect ran.exit_code == 0
    if save is none { return expect_rows("a,1,a/1 b,2,b/2") }

    expect operation < most_file_operations  // So no operation was left out.
    expect fill().exit_code == 0
    expect_rows("b,2,mine a,7,a/7 a,1,a/1")
    expect Set.of(asked()).size == asked().size
  })
}

const most_disk_calls = 300

test "the rows that are reported as filled are those that were, whichever disk call fails"
    with scenarios {
  with_rows("a,1, b,2, c,3,", () => {
    calls = each(0..=most_disk_calls)
    can_swap = each(true, false)
    main_host().edit_disk((edit disk) => {
      disk.failing_calls = [calls]
      disk.supports_swaps = can_swap
    })

    ran = fill()
    has_failed = main_host().edit_disk(disk => replace(edit disk.failing_calls, []).is_empty())
    expect not has_failed or calls < most_disk_calls  // So no call was left out.

    text = read_file("s.csv") else panic("the sheet is never removed")
    var report = ""
    for index, answer in ["a/1", "b/2", "c/3"] {
      if text.contains(answer) { report += "row {index + 2}: filled: \"{answer}\"\n" }
    }

    if ran.exit_code != 2 { report += "3 filled, 0 outdated, 0 failed\n" }
    expect ran.stdout == report
  })
}

test "of two runs at once, one does the work and the other is refused" with scenarios {
  with_rows("a,1, b,2,", () => {
    runs = simulate(only: [], () => tasks.map_index(2, _ => fill()))
    expect runs.map(ran => (ran.exit_code, ran.stderr)).sorted()
      == [(0, ""), (2, "sheetfill: another run is filling this sheet\n")]
    expect_rows("a,1,a/1 b,2,b/2")
    expect asked() == ["a/1", "b/2"]
  })
}

table Stop | signal: unix.SignalKind | exit_code: Int {
  ctrl_c   | :int                    | 130
  shutdown | :term                   | 143
  hangup   | :hup                    | 129
}

test "a signal to stop writes in the answers so far, and the next run carries on" with scenarios {
  with_rows("a,1, b,2, c,3,", () => {
    stop = each(Stop.all)
    process = start_command(usual_arguments)
    wait(25s)
    process.signal(stop.signal)
    expect process.wait_for_exit(5s) == stop.exit_code
    expect process.stdout()
      == lines([`row 2: filled: "a/1"`, "1 filled, 0 outdated, 0 failed, 2 waiting"])
    expect_rows("a,1,a/1 b,2, c,3,")

    expect fill().exit_code == 0
    expect asked() == ["a/1", "b/2", "b/2", "c/3"]
  })
}

test "Ctrl-C ends the wait for a missing sheet" with scenarios {
  with_rows("a,1,", () => {
    process = start_command(usual_arguments)
    wait(15s)
    remove_file("s.csv")
    wait(6s)
    process.signal(:int)
    expect process.wait_for_exit(1s) == 130
    expect process.stderr().contains("no such file")
  })
}

test "an answer that hadn't reached the sheet outlasts a power cut and a sort" with scenarios {
  with_rows("a,1, b,2,", () => {
    _ = start_command(usual_arguments)
    wait(25s)
    power_loss()
    expect_rows("a,1, b,2,")

    save_rows("b,2, a,1,")
    expect fill().exit_code == 0
    expect_rows("b,2,b/2 a,1,a/1")
    expect asked() == ["a/1", "b/2", "b/2"]
  })
}

test "whatever fails, the sheet is whole, and the next run repeats no saved answer" with scenarios {
  with_rows("a,1, b,2,mine c,3,", () => {
    ran = simulate(fill)
    finished = "a,1,a/1 b,2,mine c,3,c/3"
    if ran.exit_code == 0 { expect_rows(finished) }
    states = ["a,1, b,2,mine c,3,", "a,1,a/1 b,2,mine c,3,", "a,1, b,2,mine c,3,c/3", finished]
    expect states.any(rows => read_file("s.csv") == csv_of(rows))

    journal = read_file("s.csv.fill/answers") else ""
    asked_before = asked().size
    expect fill().exit_code == 0
    expect_rows(finished)
    for question in asked()[asked_before..] { expect not journal.contains("\"{question}\"}") }
    expect read_file("s.csv.conflict-1.csv") is none
  })
}

// With so few zips, rows often share their inputs, or get back those that they once had.
type Zip = a | b | c | bad

type Step =
  | add_row(Zip)
  | delete_row(u8)
  | move_to_top(u8)
  | edit_zip(u8, Zip)
  | type_cell(u8)
  | empty_cell(u8)
  | run_program

// Unlike the program, the model knows where each cell came from.
type Cell = empty | typed | answer_for(Zip)
type ModelRow { zip: Zip, cell: Cell = :empty }
type Model { rows: List<ModelRow>, asked: List<Text> = [] }

fn Model.text(self) -> Text {
  rows = @rows.map(row => match row.cell {
    :empty => "{row.zip.name},1,"
    :typed => "{row.zip.name},1,mine"
    :answer_for(zip) => "{row.zip.name},1,{zip.name}/1"
  })

  rows.join(" ")
}

fn Model.edit_sheet(edit self, step: Step) {
  if step is :add_row(zip) { @rows.push(ModelRow { zip }) }
  size = @rows.size
  if size == 0 { return }

  match step {
    :delete_row(at) => _ = @rows.remove(Int(at) % size)
    :move_to_top(at) => @rows.swap(0, Int(at) % size)
    :edit_zip(at, zip) => @rows[Int(at) % size].zip = zip
    :type_cell(at) => @rows[Int(at) % size].cell = :typed
    :empty_cell(at) => @rows[Int(at) % size].cell = :empty
    :add_row(_) | :run_program => {}
  }
}

// Returns the lines that should be printed about rows.
fn Model.run_program(edit self) -> List<Text> {
  var report = List<Text>(), has_tried_bad = false
  for index in 0..@rows.size {
    ModelRow { zip, cell } = @rows[index]
    start = "row {index + 2}"
    answer = "{zip.name}/1"
    if cell is :answer_for(other) and other != zip {
      report.push(
        "{start}: outdated: \"{other.name}/1\" is an answer for other inputs or another command"
      )
    } else if cell is :empty and zip is :bad {
      if not has_tried_bad { @asked.push(answer) }
      has_tried_bad = true
      report.push("{start}: failed: the command exited with 3: no route")
    } else if cell is :empty {
      @asked.push_unique(answer)
      @rows[index].cell = :answer_for(zip)
      report.push("{start}: filled: \"{answer}\"")
    }
  }

  report
}

test "the sheet, the report and the command's runs match a model" (steps: List<Step>)
    with scenarios {
  with_rows("", () => {
    var model = Model { rows: [ModelRow { zip: :a }, ModelRow { zip: :b }] }
    all_steps: List<Step> = [:run_program] + steps + [:run_program]
    for step in all_steps {
      model.edit_sheet(step)
      if step is not :run_program { continue }

      save_rows(model.text())
      printed = fill().stdout
      about_rows = printed.lines().filter(line => line.starts_with("row "))
      expect about_rows.sorted().join("\n") == model.run_program().sorted().join("\n")
      expect_rows(model.text())
      expect asked() == model.asked
    }
  })
}
