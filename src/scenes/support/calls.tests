// Starts runs of the program, with or without a fault.
import sim
import server/scenarios {
  CommandResult, HostProcess, main_host, power_loss, run_command, start_command,
}

// A command line. A test names just the parts in which it differs from the usual one.
pub data Call {
  sheet: Text = "s.csv",
  column: Text = "cost",
  inputs: List<Text> = ["zip", "kg"],
  key: Text? = none,
  only: List<Text> = [],
  timeout: Duration? = none,
  command: Text = "quote",
}

pub const usual = Call {}

// The zip is the key, so a new weight makes a row's answer stale.
pub const keyed = Call { key: "zip" }

// The weight is the only input, so a price is easy to type, and rows can share one.
pub const by_weight = Call { inputs: ["kg"] }

pub const keyed_by_weight = Call { ..by_weight, key: "zip" }

// The zip is the only input, which leaves the weight free to choose or name the rows.
pub const by_zip = Call { inputs: ["zip"] }

pub fn Call.run(self) -> CommandResult { run_command(@arguments()) }
pub fn Call.start(self) -> HostProcess { start_command(@arguments()) }

fn Call.arguments(self) -> Text {
  var options = ""
  if @key is some(key) { options += "--key {key} " }
  if @timeout is some(timeout) { options += "--timeout {timeout} " }
  for condition in @only { options += "--only {condition} " }
  inputs = @inputs.map(input => "-i {input}").join(" ")
  "{options}{@sheet} -c {@column} {inputs} -- {@command}"
}

pub type Crash = kill | power_cut

pub fn cause(crash: Crash) {
  match crash {
    :kill => scenarios.kill()
    :power_cut => power_loss()
  }
}

// The helpers below try the rest of their test once for each moment at which a fault could come.
// They fail if a run gets as far as its limit, since later moments would then be left out.
const most_file_operations = 250

const most_disk_calls = 300

// Does `action` just before one of the run's file operations. Its result is none if the run ended
// first.
pub fn Call.pause_at_each_file_operation<T>(
  self,
  action: concurrent fn() -> T,
) -> (CommandResult, T?) {
  operation = each(1..=most_file_operations)
  (ran, done) = sim.pause_at_file_operation(operation, 1m, () => @run(), _ => action())
  expect done is none or operation < most_file_operations
  (ran, done)
}

pub fn Call.crash_at_each_file_operation(self) {
  crash = each(Crash.all)
  _ = @pause_at_each_file_operation(() => cause(crash))
}

// Makes that many disk calls in a row fail during `work`, and none afterward.
pub fn fail_at_each_disk_call<T>(in_a_row: Int, work: fn() -> T) -> T {
  calls = each(0..=most_disk_calls)
  main_host().edit_disk((edit disk) => disk.failing_calls = [calls] + List.filled(in_a_row - 1, 0))
  outcome = work()
  unused = main_host().edit_disk(disk => replace(edit disk.failing_calls, []))
  expect unused.size == in_a_row or calls < most_disk_calls
  outcome
}

// This tries both a disk that can swap files and one that can't.
pub fn Call.run_with_each_disk_call_failing(self) -> CommandResult {
  can_swap = each(true, false)
  main_host().edit_disk((edit disk) => disk.supports_swaps = can_swap)
  fail_at_each_disk_call(1, () => @run())
}
