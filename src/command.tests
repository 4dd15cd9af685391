import exec { FakeExec, FakeStreams, Script, Scripts }

with Exec, Scripts = FakeExec.new(), Net = FakeStreams.new()

fn outcome_for(script: Script) -> Outcome {
  Exec.register_once("quote", script)
  ask(["quote"], ["a"], 1m)
}

test "each input is one argument, whatever is in it" {
  Exec.register("quote", Script { steps: [:stdout("5\n")] })
  expect ask(["quote", "--air"], ["$(a) b", "", "-3"], forever) == :answered("5")
  expect Exec.calls == [["quote", "--air", "$(a) b", "", "-3"]]
}

test "an answer loses only the line endings after it" {
  expect outcome_for(Script { steps: [:stdout(" a\nb \r\n\n"), :stderr("a warning")] })
    == :answered(" a\nb ")
}

test "an answer keeps the line endings inside it" {
  expect outcome_for(Script { steps: [:stdout("a\r\nb\rc\r\n")] }) == :answered("a\r\nb\rc")
}

test "what a failed command printed isn't an answer" {
  expect outcome_for(Script { code: 3, steps: [:stdout("5\n"), :stderr("asking\nno route\n")] })
    == :failed("the command exited with 3: no route")
  expect outcome_for(Script { code: 1 }) == :failed("the command exited with 1")
  expect outcome_for(Script { steps: [:stdout("5"), :sleep(1h)] })
    == :failed(`"quote": it timed out`)
  expect outcome_of(exec.RunResult { status: :killed(9), unchecked_output: ['5'], complete: true })
    == :failed("the command was killed by signal 9")
}

test "an answer has to be some text" {
  expect outcome_for(Script { steps: [:stdout("\n")] }) == :failed("the command printed no answer")
  expect outcome_of(exec.RunResult { status: :exited(0), unchecked_output: [0xe9], complete: true })
    == :failed("the command's answer isn't UTF-8")
}

test "an input that no argument can hold fails its row" {
  expect ask(["quote"], ["a\0b"], forever) == :failed("an input has a NUL character in it")
  expect Exec.calls.is_empty()
}

test "an answer is kept whole, but only the end of a complaint is" {
  size = each(1, 1_000, 300_000)
  text = "{"x".repeat(size - 1)}!"
  rest = text.last_bytes(31_999)
  steps: List<exec.ScriptStep> = [:stdout("a"), :stderr(text), :sleep(1s), :stdout(rest)]
  expect outcome_for(Script { steps }) == :answered("a{rest}")
  expect outcome_for(Script { code: 1, steps })
    == :failed("the command exited with 1: {text.last_bytes(1_000)}")
}

type PieceSize = Int where 0 <= it <= 20_000

test "a command is stopped at the piece that takes it past 32,000 bytes, and not before" (
  sizes: List<PieceSize>,
  is_deaf: Bool,
) {
  var steps = List<exec.ScriptStep>(), total = 0, pauses = 0
  for size in sizes {
    steps.append([:stdout("x".repeat(size)), :sleep(1m)])
    total += size
    if total <= 32_000 { pauses += 1 }
  }

  Exec.register("quote", Script { steps, ignores_signals: is_deaf })
  start = Clock.monotonic()
  expect ask(["quote"], ["a"], forever) == match total {
    0 => :failed("the command printed no answer")
    1..=32_000 => :answered("x".repeat(total))
    else => :failed("the command printed more than 32,000 bytes")
  }

  expect Clock.monotonic() - start < 1m * pauses + 2s
}
