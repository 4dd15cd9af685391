// Runs the real main on a simulated machine. The tests of its command line are here, and those of
// each other subject have a file in scenes/.
import server/scenarios { run_command }
import ./scenes/support/commands { Notebook, Witness, asked, other_program }
import ./scenes/support/sheets { csv_of, expect_rows }

with Witness = Notebook {}

// Runs a scene on a machine whose sheet has these rows.
pub fn with_rows(rows: Str, scene: fn()) {
  text = csv_of(rows)
  scenarios.run(
    main,
    autostart: false,
    files: [("s.csv", text)],
    other_programs: other_program,
    scene,
  )
}

table Mistake | arguments: Str                                     | message: Str {
  no_sheet    | "x.csv -c cost -i zip -- quote"                    | "no such file"
  no_column   | "s.csv -c price -i zip -- quote"                   | "no column named price"
  no_input    | "s.csv -c cost -- quote"                           | "--input is needed"
  no_command  | "s.csv -c cost -i zip"                             | "COMMAND"
  circular    | "s.csv -c cost -i cost -- quote"                   | "can't also be an input"
  no_key      | "s.csv -c cost -i zip --key id -- quote"           | "no column named id"
  filled_key  | "s.csv -c cost -i zip --key cost -- quote"         | "can't also be the key"
  no_value    | "s.csv -c cost -i zip --only kg -- quote"          | "NAME=VALUE"
  no_heading  | "s.csv -c cost -i zip --only by=van -- quote"      | "no column named by"
  filled_only | "s.csv -c cost -i zip --only kg=1 --only cost= -- quote" | "can't also be in --only"
  no_time     | "s.csv -c cost -i zip --timeout 0s -- quote"       | "more than 0s"
  two_columns | "s.csv -c kg -c cost -i zip -- quote"              | "--column was given twice"
  mixed_names | "s.csv --column=cost -i zip -ccost -- quote"       | "--column was given twice"
  two_keys    | "--key zip s.csv -c cost -i zip --key=kg -- quote" | "--key was given twice"
  two_times   | "s.csv -c cost -i zip --timeout 1m --timeout 1m -- quote" | "--timeout was given twice"
}

test "a mistake in the arguments runs nothing and changes nothing" with scenarios {
  with_rows("a,1,", () => {
    for mistake in Mistake.all {
      ran = run_command(mistake.arguments)
      expect ran.exit_code == 2 and ran.stderr.contains(mistake.message)
    }

    expect_rows("a,1,")
    expect asked().is_empty()
  })
}
