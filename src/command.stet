// Runs the slow command for one row.
import exec
import system
import ./sheet { Inputs }

// A program and the arguments that come before a row's inputs.
pub type Words = List<Text> where it.size > 0

pub type Outcome = answered(Text) | failed(reason: Text) | interrupted

// The most that a command may print on standard output, including line endings.
const max_output_bytes = 32_000

type TooLong {}

// Each input is one more argument. No shell reads them, so a client's cell can't run anything.
pub fn ask(words: Words, inputs: Inputs, timeout: Duration) -> Outcome {
  // The program is run once at most, with just these arguments and this time limit.
  claim never uses programs except [exec.run_streaming]
  claim exec.run_streaming.calls.size <= 1
  claim before exec.run_streaming(command, options, limit, input, _, _) {
    has_words(command, words, inputs)
      and limit == timeout
      and input is none
      and options.input is :default
  }

  claim if result is :answered(answer) {
    any run(_, _, printed) returned ran {
      ran.unchecked_output == printed and gave_answer(ran, answer)
    }
  }

  // An answer fits in a cell, and too much output fails its row whatever the exit code.
  claim if result is :answered(answer) { answer.size <= 32_000 }
  claim every run(_, _, printed) returned _ {
    if printed.size > 32_000 {
      result == :failed("the command printed more than 32,000 bytes")
    }
  }

  if inputs.any(input => input.has(0)) { return :failed("an input has a NUL character in it") }

  arguments = copy words[1..] + inputs.map(input => system.decode_file_name(input))
  var printed: Printed = proof_only([])
  ran = run(exec.any_program(words[0], arguments), timeout, edit printed) catch e {
    return if e.reason is :canceled { :interrupted } else { :failed("{e}") }
  }

  outcome_of(ran)
}

// Every chunk of the command's standard output, in order. Only claims read it, so it isn't stored.
type Printed = ProofOnly<List<u8>>

fn record(edit printed: Printed, chunk: [u8]) {
  claim printed == old printed + chunk

  printed = proof_only(printed + chunk)
}

// Unlike `exec.run`, this keeps only the end of standard error, and doesn't wait for a helper that
// the command leaves running with that stream open. A command that prints too much is stopped, and
// its result isn't `complete`.
fn run(command: exec.Command, timeout: Duration, edit printed: Printed) -> exec.RunResult {
  proved require printed.is_empty()
  claim if succeeds { result.unchecked_output == printed }
  claim if succeeds and result.complete {
    any exec.run_streaming returned ran { result.status == ran.status and ran.complete }
  }

  // If this program is killed, so is all that the command started. Otherwise the next run could be
  // calculating an answer beside a leftover copy.
  options = exec.Start { group: :tree_until_exit }
  var output = List<u8>()
  ended = exec.run_streaming(command, options, timeout, on_output: chunk => {
    claim printed == old printed + chunk, output == old output + chunk

    // Failing here is what stops the command, and keeps the output from growing.
    claim succeeds == (output.size <= 32_000)

    record(edit printed, chunk)
    output.extend(chunk)
    if output.size > max_output_bytes { fail TooLong {} }
  }) catch TooLong(_) {
    exec.RunResult { status: :too_large }
  }

  exec.RunResult { ..ended, unchecked_output: output }
}

// A command that exec has rejected has no words, and never starts.
spec fn has_words(command: exec.Command, words: [Text], inputs: [Text]) -> Bool {
  given = exec.argv_of(command)
  given.is_empty()
    or given == words.map(word => word.bytes) + inputs.map(input => system.escaped_name(input))
}

// The command succeeded, and printed this answer followed by nothing but line endings.
spec fn gave_answer(ran: exec.RunResult, answer: Str) -> Bool {
  ran.status == :exited(0)
    and ran.complete
    and answer != ""
    and is_without_line_endings(answer, ran.unchecked_output)
}

spec fn is_without_line_endings(kept: [u8], whole: [u8]) -> Bool {
  whole.starts_with(kept) and not kept.ends_with("\n") and every at in kept.size..whole.size {
    whole[at] == '\n' or (whole[at] == '\r' and whole.get(at + 1) == '\n')
  }
}

fn outcome_of(ran: exec.RunResult) -> Outcome {
  claim if result is :answered(answer) { gave_answer(ran, answer) }

  // A command that succeeds isn't refused if it printed some text, and not too much.
  claim if ran.status == :exited(0) and ran.complete and is_utf8(ran.unchecked_output) {
    result is :answered(_)
      or ran.unchecked_output.size > 32_000
      or every byte in ran.unchecked_output { byte is '\r' | '\n' }
  }

  if ran.unchecked_output.size > max_output_bytes {
    return :failed("the command printed more than {max_output_bytes.with_commas()} bytes")
  }

  output = ran.output_if_ok() else return :failed(describe_failure(ran))
  text = output.utf8() else return :failed("the command's answer isn't UTF-8")
  answer = without_line_endings(text)

  // An empty answer would leave a cell that can't be told from one that was never filled.
  if answer == "" { :failed("the command printed no answer") } else { :answered(answer) }
}

fn without_line_endings(text: Str) -> Str {
  claim is_without_line_endings(result, text)

  var rest = text
  while rest.strip_suffix("\n") is some(line) { rest = line.trim_suffix("\r") }
  rest
}

fn describe_failure(ran: exec.RunResult) -> Text {
  ending = if ran.status is :killed(signal) {
    "the command was killed by signal {signal}"
  } else {
    "the command exited with {ran.code()}"
  }

  errors = ran.error.utf8_lossy()
  if errors.trim().lines().last() is some(line) { "{ending}: {line}" } else { ending }
}
