// The slow commands that a simulated machine has, and a record of what they were asked.
import io
import tasks
import ../../model { Carrier, Zip }

pub const command_time = 20s

// A file of tests provides this by `with Witness = Notebook {}`.
pub port Witness {
  note(question: Str)
  noted() -> List<Text>
}

pub shared type Notebook { pub questions: List<Text> = [] }

pub Notebook is Witness {
  fn note(edit self, question: Str) { @questions.push(question) }
  fn noted(self) -> List<Text> { @questions }
}

// The arguments of each start of the slow command so far.
pub fn asked() -> List<Text> { Witness.noted() }

pub fn other_program(name: Str) -> u8 {
  match name {
    "price" => price()
    "recite" => recite() catch e { io.report(1, "{e}") }
    else => quote()
  }
}

// The slow command. Its answer shows its arguments, and it fails for the zip "bad".
fn quote() -> u8 {
  arguments = Env.args().map(argument => "{argument}")
  Witness.note(arguments.join("/"))
  _ = tasks.sleep(command_time)
  Console.print(arguments.join("/"))
  if arguments.has("bad") { io.report(3, "no route") } else { 0 }
}

// Another slow command, whose answers don't show what they're for.
fn price() -> u8 {
  [carrier_name, zip_name, _] = Env.args() else panic("it's given a carrier, a zip and a weight")
  carrier = Carrier.from_name("{carrier_name}") else panic("the carrier is one of the model's")
  zip = Zip.from_name("{zip_name}") else panic("the zip is one of the model's")
  Witness.note("{carrier.name}/{zip.name}")
  _ = tasks.sleep(command_time)
  if zip is :noisy {
    Console.print("x".repeat(32_000))
    return 0
  }

  Console.print(model.price_of(carrier, zip) else return io.report(3, "no route"))
  0
}

// A command that prints the files in pieces/, one at a time.
fn recite() -> u8 {
  for name in io.list_names("pieces") {
    io.write_stdout(io.read("pieces/{name}"))
    _ = tasks.sleep(1ms)
  }

  0
}
