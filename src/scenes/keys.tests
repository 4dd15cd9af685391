// What is remembered of keys, and what happens when they are repeated or become new again.
import server/scenarios { CommandResult, main_host, read_file, wait, write_file }
import ../main { with_rows }
import ./support/calls { Call, Crash, by_weight, by_zip, cause, keyed, keyed_by_weight, usual }
import ./support/commands { Notebook, Witness }
import ./support/sheets { expect_rows, save_rows }
import ./support/wording { lines, mention_of_repeated, outdated }

with Witness = Notebook {}

fn saved_files() -> List<(Text, List<u8>)> {
  main_host().edit_disk(
    disk => disk.files
      .map((name, held) => (copy name, copy held))
      .filter(file => file.0.contains(".fill/"))
      .sorted()
  )
}

test "a run that finds nothing changed leaves the saved files as they are" with scenarios {
  with_rows("a,1, b,2,mine bad,3, c,4, c,5, ,6,", () => {
    expect keyed.run().exit_code == 1
    save_rows("a,7,a/1 b,2,mine bad,3, c,4,c/4 c,5,c/4 ,6,/6 d,1,a/1")
    expect keyed.run().stdout.ends_with("1 refreshed, 2 outdated, 1 failed, 1 typed by hand\n")
    before = saved_files()
    expect before.size == 2
    expect keyed.run().stdout.ends_with("0 filled, 2 outdated, 1 failed, 1 typed by hand\n")
    expect saved_files() == before
  })
}

const mention_of_damage = "sheetfill: the saved keys are damaged, so every key is new again\n"

fn damage_keys() {
  for (name, held) in saved_files() {
    if name.contains("/keys-") { write_file(name, held[..held.size - 1]) }
  }
}

test "damaged keys are reported once, and are all new again" with scenarios {
  with_rows("a,1,", () => {
    expect keyed.run().exit_code == 0
    damage_keys()
    save_rows("a,2,a/1")
    stdout = lines([outdated(2, "a/1"), "0 filled, 1 outdated, 0 failed"])
    expect keyed.run() == CommandResult { exit_code: 1, stdout, stderr: mention_of_damage }
    expect keyed.run() == CommandResult { exit_code: 1, stdout }
  })
}

test "a fill without a key reports damaged keys once too" with scenarios {
  with_rows("a,1,", () => {
    expect keyed.run().exit_code == 0
    damage_keys()
    save_rows("a,1,a/1 b,2,")
    expect usual.run().stderr == mention_of_damage
    expect keyed.run() == CommandResult { stdout: "0 filled, 0 outdated, 0 failed\n" }
  })
}

test "the first repeated key is named once, and its rows are filled as usual" with scenarios {
  with_rows("a,1, b,2, b,3, a,4,", () => {
    ran = keyed.run()
    expect ran.exit_code == 0
    expect ran.stderr == mention_of_repeated("a")
    expect_rows("a,1,a/1 b,2,b/2 b,3,b/3 a,4,a/4")
  })
}

test "a key is new after it was repeated, even if nothing else changed in that run" with scenarios {
  with_rows("a,1,", () => {
    expect keyed.run().exit_code == 0
    save_rows("a,1,a/1 a,1,a/1")
    expect keyed.run() == CommandResult {
      stdout: "0 filled, 0 outdated, 0 failed\n",
      stderr: mention_of_repeated("a"),
    }

    save_rows("a,2,a/1")
    stdout = lines([outdated(2, "a/1"), "0 filled, 1 outdated, 0 failed"])
    expect keyed.run() == CommandResult { exit_code: 1, stdout }
    expect_rows("a,2,a/1")
  })
}

table Interlude        | column: Str | key: Str? | command: Str | keeps_keys: Bool {
  fills_nothing        | "cost"      | none      | "quote bad"  | true
  fills_a_cell         | "cost"      | none      | "quote"      | false
  other_key            | "cost"      | "kg"      | "quote bad"  | false
  missing_key          | "cost"      | "id"      | "quote"      | true
  other_column         | "days"      | none      | "quote"      | true
  other_column_and_key | "days"      | "kg"      | "quote"      | true
}

fn Interlude.call(self) -> Call {
  Call { ..by_zip, column: @column, key: @key, command: @command }
}

test "keys are only new again after a fill without a key, or another key, for the same column"
    with scenarios {
  with_rows("a,1,", () => {
    interlude = each(Interlude.all)
    expect keyed.run().exit_code == 0
    write_file("s.csv", "zip,kg,cost,days\na,2,a/1,\nb,3,,\n")
    _ = interlude.call().run()
    report = keyed.run().stdout
    expect report.contains(`row 2: refreshed: "a/1" is now "a/2"`) == interlude.keeps_keys
    expect report.contains(outdated(2, "a/1")) == not interlude.keeps_keys
  })
}

test "a typed price stays after its key was repeated, or after a fill without a key"
    with scenarios {
  with_rows("a,2, b,1,", () => {
    expect keyed_by_weight.run().exit_code == 0
    save_rows("a,2,2 b,2,2")
    expect keyed_by_weight.run().stdout.ends_with("1 typed by hand\n")

    if each(true, false) {
      save_rows("a,2,2 b,2,2 b,5,")
      expect keyed_by_weight.run().stderr == mention_of_repeated("b")
    } else {
      save_rows("a,2,2 b,2,2 c,5,")
      expect by_weight.run().exit_code == 0
    }

    save_rows("a,2,2 b,2,2")
    expect keyed_by_weight.run() == CommandResult { stdout: "0 filled, 0 outdated, 0 failed\n" }
    save_rows("a,3,2 b,3,2")
    stdout = lines([
      `row 2: refreshed: "2" is now "3"`,
      outdated(3, "2"),
      "0 filled, 1 refreshed, 1 outdated, 0 failed",
    ])
    expect keyed_by_weight.run() == CommandResult { exit_code: 1, stdout }
    expect_rows("a,3,3 b,3,2")
  })
}

// What the sheet has in place of the client's row, whose key is b.
table Company        | rows: Str {
  alone              | "b,KG,2"
  deleted            | ""
  below_an_empty_one | "b,5, b,KG,2"
  above_its_copy     | "b,KG,2 b,2,2"
}

type Weight = Int where 1 <= it <= 3

data Visit { company: Company, weight: Weight, has_key: Bool, crash: Crash? }

test "whatever runs follow, a price that was typed under a known key is never replaced" (
  visits: List<Visit>,
) with scenarios {
  set_time_limit(120s)
  with_rows("a,2, b,1,", () => {
    expect keyed_by_weight.run().exit_code == 0
    save_rows("a,2,2 b,2,2")

    // A run has to see the row, but needn't have a key or find it alone.
    first = Visit {
      company: each(Company.alone, :below_an_empty_one),
      weight: 2,
      has_key: each(true, false),
      crash: none,
    }

    last: List<Visit> =
      [2, 3].map(weight => Visit { company: :alone, weight, has_key: true, crash: none })
    for visit in [first] + visits + last {
      rows = visit.company.rows.replace("KG", "{visit.weight}")
      save_rows("c,4, {rows}")
      call = if visit.has_key { keyed_by_weight } else { by_weight }
      _ = call.start()
      wait(if visit.crash is none { 1m } else { 1s })
      if visit.crash is some(crash) { cause(crash) }
      if visit.company is not :deleted {
        expect read_file("s.csv")?.contains("\nb,{visit.weight},2\n") == true
      }
    }
  })
}

test "a cell of the client's can become ours once it's emptied, or another key has been named"
    with scenarios {
  with_rows("a,2, b,1,", () => {
    expect keyed_by_weight.run().exit_code == 0
    save_rows("a,2,2 b,2,2 c,4,")
    expect by_weight.run().exit_code == 0
    key = each<Text?>(none, "kg")
    if key is none { save_rows("a,2,2 b,2,") }
    expect Call { ..by_weight, key }.run().exit_code == 0

    expect keyed_by_weight.run().exit_code == 0
    save_rows("b,3,2")
    expect keyed_by_weight.run().exit_code == 0
    expect_rows("b,3,3")
  })
}
