// Runs the real main on a simulated machine, for these tests and the others in this folder.
import json
import paddocks { Move, Paddock }
import time { Date }
import unix { FakeStderr, Stderr }
import server/scenarios { CommandResult, run_command }
import ../samples { april, herd, paddock }
import ./farms {
  cows, cows_to_pen, creek, farm_until, farm_with_moves, may, move, rename, resting_pen, ridge,
  split,
}

const example_farm: Str = embed "../../examples/farm.json"
const example_plan: Str = embed "../../examples/plan.txt"
const season_farm: Str = embed "../../examples/season.json"
const season_plan: Str = embed "../../examples/season.txt"
const moves_farm: Str = embed "../../examples/moves.json"
const moves_plan: Str = embed "../../examples/moves.txt"

fn expect_run(farm_file: Str, expected: CommandResult) {
  scenarios.run(main, autostart: false, files: [("farm.json", farm_file)], () => {
    expect run_command("farm.json") == expected
  })
}

pub fn expect_refusal(farm: Farm, message: Str) { expect_file_refusal(json.encode(farm), message) }

pub fn expect_file_refusal(farm_file: Str, message: Str) {
  expect_run(farm_file, CommandResult { exit_code: 2, stderr: "paddocks: {message}\n" })
}

// `rows` are those of both tables, with single spaces and no year, and then the plan's last line.
pub fn expect_plan(farm: Farm, exit_code: u8, rows: List<Text>, stderr: Str = "") {
  scenarios.run(main, autostart: false, files: [("farm.json", json.encode(farm))], () => {
    run = run_command("farm.json")
    lines = run.stdout.lines().filter(line => line.starts_with("2027-") or line.ends_with("."))
    expect lines.map(line => line.words().list().join(" ").replace("2027-", "")) == rows
    expect run.exit_code == exit_code and run.stderr == stderr
  })
}

pub fn regrouping_warnings(dates: [Date]) -> Text {
  dates
    .map(date => "paddocks: warning: the regrouping on {date} is after the end, and was left out\n")
    .join("")
}

pub fn move_warning(asked: Move, reason: Str) -> Text {
  what = "the move of \"{asked.herd}\" to \"{asked.paddock}\" on {asked.date}"
  "paddocks: warning: {what} was left out, because {reason}\n"
}

fn main_with_full_stderr() -> u8 {
  with Stderr = FakeStderr { fails: true } { main() }
}

test "a plan with a shortfall is printed in full, and exits with 1" with scenarios {
  expect_run(example_farm, CommandResult { exit_code: 1, stdout: example_plan })
}

test "a whole season is planned as README.md shows" with scenarios {
  expect_run(season_farm, CommandResult { exit_code: 1, stdout: season_plan })
}

test "moves are planned as README.md shows" with scenarios {
  stderr = move_warning(move(may(4), "Cows", "Creek"), "the paddock hasn't recovered")
  expect_run(moves_farm, CommandResult { stdout: moves_plan, stderr })
}

test "a plan that feeds every herd exits with 0" with scenarios {
  stdout = """
    Moves, with the kg of forage in the paddock before and after each stay:

    From        To          Days  Herd     Head  Move            Before  After
    2027-05-01  2027-05-01     1  Cows       60  stays in Creek   5,400  4,830
    2027-05-01  2027-05-01     1  Heifers    25  to Orchard       2,800  2,667

    No herd runs short.

    """
  sale_day = Date { year: 2027, month: 6, day: 4 }
  stderr = regrouping_warnings([may(8), sale_day, sale_day])
  one_day = Farm { ..Farm.from_json(example_farm), end: may(1) }
  expect_run(json.encode(one_day), CommandResult { stdout, stderr })
}

test "a mistake in the farm is named, and exits with 2" with scenarios {
  (from, to, message) = each(
    (`"area": 6`, `"area": 0`, `"paddocks[0].area": must be more than 0`),
    (`"growth": 35`, `"growth": -1`, `"paddocks[0].growth": can't be negative`),
    (`"head": 60`, `"head": 0`, `"herds[0].head": must be at least 1`),
    ("06-14", "06-31", `"end": must be a date, such as 2026-01-02`),
    ("06-14", "04-30", "the end is before the start"),
    (`"paddock": "Creek"`, `"paddock": "Crick"`, `no paddock is named "Crick"`),
    (`"Heifers"]`, `"Cows"]`, `"regroupings[0].herds": must name two or more herds, each once`),
    (`"head": 20`, `"head": 26`, `on 2027-06-04, "Mob" has too few animals with that appetite`),
    (`04-15"`, `04-15", "forage_left": -0.1`, `"paddocks[4].forage_left": can't be negative`),
    (
      "last_grazed",
      "lastgrazed",
      `"paddocks[4]": line 10: lastgrazed isn't allowed here. Did you mean last_grazed?`,
    ),
  )

  expect_file_refusal(example_farm.replace(from, to), message)
}

test "a damaged file is planned or refused, without a panic" (position: u16, new_byte: u8?) {
  var input = copy each(example_farm, season_farm, moves_farm).bytes
  index = Int(position) % input.size
  if new_byte is some(byte) { input[index] = byte } else { input.truncate(index) }
  _ = paddocks.plan(Farm.from_json(input)) catch _ { return }
}

test "a paddock whose name looks like an earlier one's, or the yard's, is refused" with scenarios {
  (name, message) = each(
    (" creek ", `" creek " is an earlier paddock's name, but for case or spaces`),
    ("Creek", `there's already a paddock named "Creek"`),
    ("The Yard", `a paddock named "The Yard" would be mistaken for the yard`),
    ("  the yard ", `a paddock named "  the yard " would be mistaken for the yard`),
  )

  fields = ["Creek", "Ridge", name].map(field => paddock(field, 3000))
  expect_refusal(farm_until(may(3), fields, [herd("Cows", 10)]), message)
}

test "other names are planned, and print as they were given" with scenarios {
  fields = ["Yard", "North 1", "North1"].map(name => paddock(name, 100))
  expect_plan(farm_until(may(3), fields, [herd("Cows", 10)]), 0, [
    "05-01 05-01 1 Cows 10 to Yard 100 0",
    "05-02 05-02 1 Cows 10 to North 1 100 0",
    "05-03 05-03 1 Cows 10 to North1 100 0",
    "No herd runs short.",
  ])
}

test "if a warning can't be written, the plan is printed and the exit code is 3" with scenarios {
  late: List<Regrouping> = [split(may(9), "Cows", 2, "Calves"), rename(may(7), "Goats", "Does")]
  (farm, exit_code) = each(
    (cows_to_pen(resting_pen), 3),
    (farm_with_moves([], regroupings: late), 3),
    (cows_to_pen(paddock("Pen", 50)), 1),
  )

  stdout = paddocks.render(paddocks.plan(farm))
  scenarios.run(
    main_with_full_stderr,
    autostart: false,
    files: [("farm.json", json.encode(farm))],
    () => {
      run = run_command("farm.json")
      expect run.exit_code == exit_code and run.stdout == stdout
    },
  )
}

test "of several mistakes, only the first to be checked is named" with scenarios {
  var farm = farm_until(
    may(6),
    [Paddock { ..creek, forage: 10_000_000_000_000_000 }, Paddock { ..ridge, last_grazed: may(1) }],
    [cows, herd("Ewes", 5, "Creek")],
    [rename(april(30), "Cows", "Dams")],
  )
  expect_refusal(farm, "the regrouping on 2027-04-30 is before the start")

  farm.regroupings = []
  expect_refusal(farm, `two herds start in "Creek"`)

  farm.herds = [cows]
  expect_refusal(farm, `"Creek" has more forage than can be counted`)

  farm.paddocks[0] = creek
  expect_refusal(farm, `last_grazed of "Ridge" has to be before the start`)
}
