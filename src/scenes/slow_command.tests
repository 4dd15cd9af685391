// How the command is run, and what becomes of what it prints.
import csv
import exec { Script }
import server/scenarios { CommandResult, read_file, write_file }
import ../main { with_rows }
import ./support/calls { Call, by_weight, by_zip, usual }
import ./support/commands { Notebook, Witness, asked }
import ./support/sheets { expect_rows }
import ./support/wording { lines, outdated }

with Witness = Notebook {}

test "a failed row is reported, doesn't stop the others, and is tried once in each run"
    with scenarios {
  with_rows("bad,1, a,1, bad,1, a,1,,", () => {
    report = lines([
      `row 3: filled: "a/1"`,
      "row 2: failed: the command exited with 3: no route",
      "row 4: failed: the command exited with 3: no route",
      "row 5: failed: it has more cells than the header",
      "1 filled, 0 outdated, 3 failed",
    ])
    expect usual.run() == CommandResult { exit_code: 1, stdout: report }
    expect usual.run().exit_code == 1
    expect_rows("bad,1, a,1,a/1 bad,1, a,1,,")
    expect asked() == ["bad/1", "a/1", "bad/1"]
  })
}

test "--timeout limits each row, and a row that runs out of time is tried again" with scenarios {
  with_rows("a,1, b,2,", () => {
    report = lines([
      `row 2: failed: "quote": it timed out`,
      `row 3: failed: "quote": it timed out`,
      "0 filled, 0 outdated, 2 failed",
    ])
    expect Call { timeout: 19s }.run() == CommandResult { exit_code: 1, stdout: report }
    expect_rows("a,1, b,2,")

    expect Call { timeout: 21s }.run().exit_code == 0
    expect_rows("a,1,a/1 b,2,b/2")
  })
}

// Each test that uses this says what its command does.
const scripted = Call { ..by_weight, command: "sh" }

const too_long = "failed: the command printed more than 32,000 bytes"

test "a command that keeps printing is stopped at once, and the next run tries its rows again"
    with scenarios {
  with_rows("a,2, a,3, a,2,", () => {
    Exec.register("sh", Script { steps: [:stdout("9\n")] })
    Exec.register_once("sh", Script { steps: [:stdout("retrying\n".repeat(4_500)), :sleep(1m)] })
    process = scripted.start()
    expect process.wait_for_exit(1s) == 1
    expect process.stdout() == lines([
      `row 3: filled: "9"`,
      "row 2: {too_long}",
      "row 4: {too_long}",
      "1 filled, 0 outdated, 2 failed",
    ])
    expect_rows("a,2, a,3,9 a,2,")
    expect read_file("s.csv.fill/answers")?.contains("retrying") == false

    report = lines([`row 2: filled: "9"`, `row 4: filled: "9"`, "2 filled, 0 outdated, 0 failed"])
    expect scripted.run() == CommandResult { stdout: report }
  })
}

test "line endings count toward the 32,000 bytes, and standard error doesn't" with scenarios {
  with_rows("a,32001, a,32000,", () => {
    for size in [32_001, 32_000] {
      steps: List<exec.ScriptStep> = [
        :stderr("note\n".repeat(20_000)),
        :stdout("5"),
        :stdout("\n".repeat(size - 1)),
      ]
      Exec.register("sh", Script { steps }, ["{size}"])
    }

    report = lines([`row 3: filled: "5"`, "row 2: {too_long}", "1 filled, 0 outdated, 1 failed"])
    expect scripted.run() == CommandResult { exit_code: 1, stdout: report }
  })
}

test "a command that prints too much is reported for that, and not for its exit code"
    with scenarios {
  with_rows("a,32000, a,32001,", () => {
    for size in [32_000, 32_001] {
      steps: List<exec.ScriptStep> = [:stdout("x".repeat(size)), :stderr("no route\n")]
      Exec.register("sh", Script { code: 3, steps }, ["{size}"])
    }

    report = lines([
      "row 2: failed: the command exited with 3: no route",
      "row 3: {too_long}",
      "0 filled, 0 outdated, 2 failed",
    ])
    expect scripted.run() == CommandResult { exit_code: 1, stdout: report }
  })
}

test "what a command prints can't forge a line of the report or control the terminal"
    with scenarios {
  with_rows("a,1, b,2,", () => {
    Exec.register_once("rude", Script { steps: [:stdout("5\nrow 9: \u{1b}[2J\u{9b}\n")] })
    Exec.register_once("rude", Script { code: 1, steps: [:stderr("no\r\u{1b}[2K\u{9b}\u{202e}!")] })
    report = lines([
      "row 2: filled: \"5\\nrow 9: \\u001b[2J\u{fffd}\"",
      "row 3: failed: the command exited with 1: no\u{fffd}\u{fffd}[2K\u{fffd}\u{fffd}!",
      "1 filled, 0 outdated, 1 failed",
    ])
    expect Call { ..by_zip, command: "rude" }.run().stdout == report
  })
}

// Drawn bytes are seldom UTF-8, and drawn text seldom has line endings.
type Fragment = text(Text) | byte(u8) | line_feed | carriage_return

fn Fragment.bytes(self) -> List<u8> {
  match self {
    :text(text) => copy text.bytes
    :byte(byte) => [byte]
    :line_feed => ['\n']
    :carriage_return => ['\r']
  }
}

type PieceSize = Int where 1 <= it <= 8

// Has `recite` print pieces of these sizes, which may split a character, and then the rest.
fn fill_by_printing(printed: [u8], sizes: [PieceSize]) -> CommandResult {
  var rest = printed
  for index, size in sizes {
    piece = rest.first_items(size)
    write_file("pieces/{index.zero_pad(9)}", piece)
    rest = rest[piece.size..]
  }

  write_file("pieces/rest", rest)
  Call { ..by_zip, command: "recite" }.run()
}

test "a cell gets all that was printed but the final line endings, in whatever pieces it came" (
  fragments: List<Fragment>,
  sizes: List<PieceSize>,
) with scenarios {
  with_rows("a,1,", () => {
    printed = fragments.flat_map(fragment => fragment.bytes())
    ran = fill_by_printing(printed, sizes)
    var answer = printed.utf8() else ""
    while (answer.strip_suffix("\r\n") else answer.strip_suffix("\n")) is some(rest) {
      answer = rest
    }

    expect ran.exit_code == if answer == "" { 1 } else { 0 }
    text = read_file("s.csv") else panic("the sheet is never removed")
    expect csv.rows(text, ',') == [["zip", "kg", "cost"], ["a", "1", answer]]
  })
}
