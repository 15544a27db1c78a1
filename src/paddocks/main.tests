// These tests run the real main on a simulated machine.
import server/scenarios { CommandResult, run_command }

const example_farm: Str = embed "../../examples/farm.json"
const example_plan: Str = embed "../../examples/plan.txt"

fn expect_run(farm_file: Str, expected: CommandResult) {
  scenarios.run(main, autostart: false, files: [("farm.json", farm_file)], () => {
    expect run_command("farm.json") == expected
  })
}

// Makes one edit to the example, and expects the command to refuse it.
fn expect_refusal(from: Str, to: Str, message: Str) {
  expect_run(example_farm.replace(from, to), CommandResult {
    exit_code: 2,
    stderr: "paddocks: {message}\n",
  })
}

test "a plan with a shortfall is printed in full, and exits with 1" with scenarios {
  expect_run(example_farm, CommandResult { exit_code: 1, stdout: example_plan })
}

test "a plan that feeds every herd exits with 0" with scenarios {
  stdout = """
    Moves, with the kg of forage in the paddock before and after each stay:

    From        To          Days  Herd     Head  Move            Before  After
    2027-05-01  2027-05-01     1  Cows       60  stays in Creek   5,400  4,830
    2027-05-01  2027-05-01     1  Heifers    25  to Orchard       2,800  2,667

    No herd runs short.

    """
  expect_run(example_farm.replace("2027-06-06", "2027-05-01"), CommandResult { stdout })
}

test "a mistake in the farm is named, and exits with 2" with scenarios {
  (from, to, message) = each(
    (`"area": 6`, `"area": 0`, `"paddocks[0].area": must be more than 0`),
    (`"growth": 35`, `"growth": -1`, `"paddocks[0].growth": can't be negative`),
    (`"head": 60`, `"head": 0`, `"herds[0].head": must be at least 1`),
    ("06-06", "06-31", `"end": must be a date, such as 2026-01-02`),
    ("06-06", "04-30", "the end is before the start"),
    (`"paddock": "Creek"`, `"paddock": "Crick"`, `no paddock is named "Crick"`),
    (`"Heifers"]`, `"Cows"]`, `"regroupings[0].herds": must name two or more herds, each once`),
    (`"head": 20`, `"head": 26`, `on 2027-06-04, "Mob" has too few animals with that appetite`),
    (
      "last_grazed",
      "lastgrazed",
      `"paddocks[4]": line 10: lastgrazed isn't allowed here. Did you mean last_grazed?`,
    ),
  )

  expect_refusal(from, to, message)
}

test "a damaged file is planned or refused, without a panic" (position: u16, new_byte: u8?) {
  var input = copy example_farm.bytes
  index = Int(position) % input.size
  if new_byte is some(byte) { input[index] = byte } else { input.truncate(index) }
  _ = paddocks.plan(Farm.from_json(input)) catch _ { return }
}
