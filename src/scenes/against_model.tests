// Series of edits, runs and crashes, compared step by step with the model.
import server/scenarios { read_file, remove_file, wait, write_file }
import ../main { with_rows }
import ../model { Carrier, Choice, Edit, Ending, KeyColumn, Model, Zip }
import ./support/calls { Call, Crash, cause }
import ./support/commands { Notebook, Witness, asked, command_time }
import ./support/wording { mention_of_rename, mention_of_repeated, mention_of_set_aside }

with Witness = Notebook {}

type CommandCount = Int where 0 <= it < Zip.all.size

type Step =
  | change(Edit)
  | set_aside
  | remove_set_aside
  | name_key(KeyColumn)
  | choose(Choice)
  | run(Carrier)
  | run_and_crash(Carrier, Crash, after: CommandCount)

fn compare_with_model(steps: [Step]) {
  with_rows("", () => {
    var expected = Model.new()
    write_file("s.csv", expected.text())
    for step in steps {
      match step {
        :change(change) => {
          expected.edit_sheet(change)
          write_file("s.csv", expected.text())
        }
        :set_aside => {
          expected.has_version_set_aside = true
          write_file("s.csv.conflict-1.csv", "their other version")
        }
        :remove_set_aside => if replace(edit expected.has_version_set_aside, false) {
          remove_file("s.csv.conflict-1.csv")
        }
        :name_key(column) => expected.key_column = column
        :choose(choice) => expected.choice = choice
        :run(carrier) => {
          ran = call_for(carrier, expected).run()
          former_heading = expected.former_heading()
          _ = expected.ask(carrier)
          expect Ending(ran.exit_code, ran.stdout) == expected.finish(carrier)
          var messages = ""
          if expected.has_version_set_aside {
            messages += mention_of_set_aside("s.csv.conflict-1.csv")
          }

          if former_heading is some(former) {
            messages += mention_of_rename(former.name, expected.heading.name)
          }

          if expected.repeated_keys().first() is some(key) { messages += mention_of_repeated(key) }
          expect ran.stderr == messages
        }
        :run_and_crash(carrier, crash, after) => {
          process = call_for(carrier, expected).start()
          wait(command_time * after + command_time / 2)
          cause(crash)
          if expected.ask(carrier, limit: after) {
            ending = process.exit_code().map(code => Ending(code, process.stdout()))
            expect ending == expected.finish(carrier)
          } else {
            expected.accept_fills(carrier, read_file("s.csv") else "")
          }
        }
      }

      expect read_file("s.csv") == expected.text()
      expect asked() == expected.asked
    }
  })
}

fn call_for(carrier: Carrier, state: Model) -> Call {
  Call {
    column: state.heading.name,
    key: if state.key_column is :unnamed { none } else { state.key_column.name },
    only: state.choice.conditions.words().map(condition => copy condition),
    command: "price {carrier.name}",
  }
}

// Keys and choices only come into play where runs and edits alternate, which steps alone seldom do.
fn compare_in_rounds(start: [Step], rounds: [(Step, Carrier?)]) {
  var steps = copy start
  for (step, carrier) in rounds {
    steps.push(step)
    if carrier is some(chosen) { steps.push(:run(chosen)) }
  }

  compare_with_model(steps + [:run(:ground), :run(:air)])
}

test "the sheet, the report and the command's runs match a model" (steps: List<Step>)
    with scenarios {
  first: List<Step> = if each(true, false) { [:run(:ground)] } else { [] }
  compare_with_model(first + steps + [:run(:ground), :run(:air)])
}

test "runs that follow a key match the model" (rounds: List<(Step, Carrier?)>) with scenarios {
  compare_in_rounds([:name_key(:id), :run(:ground)], rounds)
}

test "runs after a typed price's key has become new match the model" (
  rounds: List<(Step, Carrier?)>,
) with scenarios {
  set_time_limit(120s)

  // The client makes the third row's price its answer, and a new row repeats its key or is filled.
  start: List<Step> = [
    :name_key(:id),
    :run(:ground),
    :change(:edit_zip(2, :a)),
    :change(:type_cell(2, :five)),
    :change(:add_row(:b, :third)),
    :name_key(each(KeyColumn.id, :unnamed)),
    :run(:ground),
    :name_key(:id),
    :change(:delete_row(3)),
  ]
  compare_in_rounds(start, rounds)
}

test "runs that choose rows match the model" (key: KeyColumn, rounds: List<(Step, Carrier?)>)
    with scenarios {
  start: List<Step> = [
    :name_key(key),
    :choose(:by_courier),
    :change(:edit_method(0, :pickup)),
    :run(:ground),
  ]
  compare_in_rounds(start, rounds)
}

test "whatever happens to a row while it's skipped, it matches the model then and afterward"
    with scenarios {
  change = each(
    Edit.edit_zip(0, :c),
    :edit_zip(0, :bad),
    :type_cell(0, :nine),
    :empty_cell(0),
    :edit_id(0, :second),
  )
  compare_with_model([
    :name_key(each(KeyColumn.unnamed, :id)),
    :run(:ground),
    :choose(:by_courier),
    :change(:edit_method(0, :pickup)),
    :change(change),
    each(Step.run(:ground), :run(:air), :run_and_crash(:air, :power_cut, 1)),
    :run(:air),
    each(Step.choose(:every_row), :change(:edit_method(0, :courier))),
    :run(:ground),
    :run(:air),
  ])
}

test "whatever comes between, a cell is refreshed just when the model says it's ours"
    with scenarios {
  cell = each(Edit.type_cell(0, :five), :type_cell(0, :nine), :empty_cell(0), :edit_id(0, :second))
  between = each(Step.run(:ground), :run(:air), :run_and_crash(:air, :power_cut, 2))
  compare_with_model([
    :name_key(:id),
    :run(:ground),
    :change(cell),
    :name_key(each(KeyColumn.all)),
    between,
    :name_key(:id),
    :change(each(Edit.edit_id(0, :first), :type_cell(0, :five))),
    :change(:edit_zip(0, :c)),
    :run(:ground),
    :run(:air),
  ])
}

test "a crash, an edit and a run by either command match the model" with scenarios {
  change = each(
    Edit.move_to_top(2),
    :edit_zip(0, :b),
    :edit_zip(0, :c),
    :type_cell(2, :five),
    :empty_cell(0),
  )
  compare_with_model([
    :run_and_crash(:ground, each(Crash.all), each(0..Zip.all.size)),
    :change(change),
    :run(each(Carrier.all)),
    :run(:ground),
  ])
}

test "however a typed cell goes, an old answer that takes its place is outdated" with scenarios {
  goes = each(Edit.delete_row(2), :empty_cell(2), :type_cell(2, :word), :edit_zip(2, :bad))
  compare_with_model([
    :change(:type_cell(2, :five)),
    :run(:ground),
    :change(goes),
    each(Step.run(:ground), :run(:air), :run_and_crash(:air, :power_cut, 0)),
    :change(:edit_zip(0, :c)),
    :run(each(Carrier.all)),
  ])
}
