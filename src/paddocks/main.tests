// Runs the real main on a simulated machine, for these tests and the others in this folder.
import json
import unix { FakeStderr, Stderr }
import server/scenarios { CommandResult, run_command }

const example_farm: Str = embed "../../examples/farm.json"
const example_plan: Str = embed "../../examples/plan.txt"
const season_farm: Str = embed "../../examples/season.json"
const season_plan: Str = embed "../../examples/season.txt"
const moves_farm: Str = embed "../../examples/moves.json"
const moves_plan: Str = embed "../../examples/moves.txt"

fn expect_run(farm_file: Str, expected: CommandResult) {
  scenarios.run(main, autostart: false, files: [("farm.json", farm_file)], () => {
    expect run_command("farm.json") == expected
  })
}

pub fn expect_refusal(farm: Farm, message: Str) { expect_file_refusal(json.encode(farm), message) }

pub fn expect_file_refusal(farm_file: Str, message: Str) {
  expect_run(farm_file, CommandResult { exit_code: 2, stderr: "paddocks: {message}\n" })
}

pub fn expect_plan(farm: Farm, exit_code: u8, rows: List<Text>, stderr: Str = "") {
  expect_file_plan(json.encode(farm), exit_code, rows, stderr)
}

fn warnings(dates: [Str]) -> Text {
  dates
    .map(date => "paddocks: warning: the regrouping on {date} is after the end, and was left out\n")
    .join("")
}

test "a plan with a shortfall is printed in full, and exits with 1" with scenarios {
  expect_run(example_farm, CommandResult { exit_code: 1, stdout: example_plan })
}

test "a whole season is planned as README.md shows" with scenarios {
  expect_run(season_farm, CommandResult { exit_code: 1, stdout: season_plan })
}

test "moves are planned as README.md shows" with scenarios {
  stderr = move_warning("05-04", "Cows", "Creek", "the paddock hasn't recovered")
  expect_run(moves_farm, CommandResult { stdout: moves_plan, stderr })
}

test "a plan that feeds every herd exits with 0" with scenarios {
  stdout = """
    Moves, with the kg of forage in the paddock before and after each stay:

    From        To          Days  Herd     Head  Move            Before  After
    2027-05-01  2027-05-01     1  Cows       60  stays in Creek   5,400  4,830
    2027-05-01  2027-05-01     1  Heifers    25  to Orchard       2,800  2,667

    No herd runs short.

    """
  stderr = warnings(["2027-05-08", "2027-06-04", "2027-06-04"])
  expect_run(example_farm.replace("2027-06-14", "2027-05-01"), CommandResult { stdout, stderr })
}

test "a mistake in the farm is named, and exits with 2" with scenarios {
  (from, to, message) = each(
    (`"area": 6`, `"area": 0`, `"paddocks[0].area": must be more than 0`),
    (`"growth": 35`, `"growth": -1`, `"paddocks[0].growth": can't be negative`),
    (`"head": 60`, `"head": 0`, `"herds[0].head": must be at least 1`),
    ("06-14", "06-31", `"end": must be a date, such as 2026-01-02`),
    ("06-14", "04-30", "the end is before the start"),
    (`"paddock": "Creek"`, `"paddock": "Crick"`, `no paddock is named "Crick"`),
    (`"Heifers"]`, `"Cows"]`, `"regroupings[0].herds": must name two or more herds, each once`),
    (`"head": 20`, `"head": 26`, `on 2027-06-04, "Mob" has too few animals with that appetite`),
    (`04-15"`, `04-15", "forage_left": -0.1`, `"paddocks[4].forage_left": can't be negative`),
    (
      "last_grazed",
      "lastgrazed",
      `"paddocks[4]": line 10: lastgrazed isn't allowed here. Did you mean last_grazed?`,
    ),
  )

  expect_file_refusal(example_farm.replace(from, to), message)
}

test "a damaged file is planned or refused, without a panic" (position: u16, new_byte: u8?) {
  var input = copy each(example_farm, season_farm, moves_farm).bytes
  index = Int(position) % input.size
  if new_byte is some(byte) { input[index] = byte } else { input.truncate(index) }
  _ = paddocks.plan(Farm.from_json(input)) catch _ { return }
}

// A farm file for 1 to 3 May 2027, from the JSON of its parts.
fn may_farm(fields: [Text], herds: [Text], regroupings: [Text] = []) -> Text {
  """
    \{"start": "2027-05-01", "end": "2027-05-03", "paddocks": [{fields.join(", ")}],
     "herds": [{herds.join(", ")}], "regroupings": [{regroupings.join(", ")}]}
    """
}

fn paddock(name: Str, forage: Int, area: Int = 1, growth: Int = 0) -> Text {
  """
    \{"name": "{name}", "area": {area}, "forage": {forage}, "growth": {growth}, "rest_days": 30,
     "regrowth": 0}
    """
}

fn herd(name: Str, head: Int, starts_in: Str? = none) -> Text {
  place = if starts_in is some(field) { ", \"paddock\": \"{field}\"" } else { "" }
  "\{\"name\": \"{name}\", \"head\": {head}, \"appetite\": 10{place}}"
}

fn merge_into_mob(date: Str, one: Str, other: Str) -> Text {
  """
    \{"date": "{date}", "type": "merge", "herds": ["{one}", "{other}"], "into": "Mob"}
    """
}

fn split_from_cows(date: Str, head: Int, into: Str) -> Text {
  """
    \{"date": "{date}", "type": "split", "herd": "Cows", "head": {head}, "into": "{into}"}
    """
}

// `rows` are those of both tables, with single spaces and no year, and then the plan's last line.
fn expect_file_plan(farm_file: Str, exit_code: u8, rows: List<Text>, stderr: Str = "") {
  scenarios.run(main, autostart: false, files: [("farm.json", farm_file)], () => {
    run = run_command("farm.json")
    lines = run.stdout.lines().filter(line => line.starts_with("2027-") or line.ends_with("."))
    expect lines.map(line => line.words().list().join(" ").replace("2027-", "")) == rows
    expect run.exit_code == exit_code and run.stderr == stderr
  })
}

test "a regrouping after the end is left out, with a warning" with scenarios {
  sale = split_from_cows("2072-05-02", 2, "Sale")
  expect_file_plan(
    may_farm([paddock("Creek", 3000)], [herd("Cows", 10)], [sale]),
    0,
    ["05-01 05-03 3 Cows 10 to Creek 3,000 2,700", "No herd runs short."],
    "paddocks: warning: the regrouping on 2072-05-02 is after the end, and was left out\n",
  )
}

test "warnings are in the order listed, and the last day gets none" with scenarios {
  splits = ["2072-05-02", "2027-05-03", "2027-05-04"].map(date => split_from_cows(date, 2, "Sale"))
  expect_file_plan(
    may_farm([paddock("Creek", 3000), paddock("Pen", 100)], [herd("Cows", 10)], splits),
    0,
    [
      "05-01 05-02 2 Cows 10 to Creek 3,000 2,800",
      "05-03 05-03 1 Cows 8 stays in Creek 2,800 2,720",
      "05-03 05-03 1 Sale 2 to Pen 100 80",
      "No herd runs short.",
    ],
    warnings(["2072-05-02", "2027-05-04"]),
  )
}

test "a farm that's refused gets no warning" with scenarios {
  farm = may_farm([], [herd("Cows", 10, "Creek")], [split_from_cows("2072-05-02", 2, "Sale")])
  expect_file_refusal(farm, `no paddock is named "Creek"`)
}

test "a paddock whose name looks like an earlier one's, or the yard's, is refused" with scenarios {
  (name, message) = each(
    (" creek ", `" creek " is an earlier paddock's name, but for case or spaces`),
    ("Creek", `there's already a paddock named "Creek"`),
    ("The Yard", `a paddock named "The Yard" would be mistaken for the yard`),
    ("  the yard ", `a paddock named "  the yard " would be mistaken for the yard`),
  )

  fields = ["Creek", "Ridge", name].map(field => paddock(field, 3000))
  expect_file_refusal(may_farm(fields, [herd("Cows", 10)]), message)
}

test "other names are planned, and print as they were given" with scenarios {
  fields = ["Yard", "North 1", "North1"].map(name => paddock(name, 100))
  expect_file_plan(may_farm(fields, [herd("Cows", 10)]), 0, [
    "05-01 05-01 1 Cows 10 to Yard 100 0",
    "05-02 05-02 1 Cows 10 to North 1 100 0",
    "05-03 05-03 1 Cows 10 to North1 100 0",
    "No herd runs short.",
  ])
}

// A farm file for 1 to 6 May 2027. `more` is any other members that it has.
fn six_day_farm(fields: [Text], herds: [Text], regroupings: [Text] = [], more: Str = "") -> Text {
  farm = may_farm(fields, herds, regroupings).replace(`"end": "2027-05-03"`, `"end": "2027-05-06"`)
  if more.is_empty() { farm } else { having(farm, more) }
}

// Adds members to a JSON object.
fn having(object: Str, members: Str) -> Text { "{object.trim_suffix("}")}, {members}}" }

// Each is a day of 2027, such as "05-03", a herd and a paddock.
fn sending(moves: [(Str, Str, Str)]) -> Text {
  listed = moves.map(((day, sent, to)) => {
    "\{\"date\": \"2027-{day}\", \"herd\": \"{sent}\", \"paddock\": \"{to}\"}"
  })

  "\"moves\": [{listed.join(", ")}]"
}

fn farm_with_moves(
  moves: [(Str, Str, Str)],
  pen: Text = paddock("Pen", 1000),
  herds: List<Text> = [herd("Cows", 10, "Creek")],
  regroupings: [Text] = [],
) -> Text {
  fields = [paddock("Creek", 5000), paddock("Ridge", 3000), pen]
  six_day_farm(fields, herds, regroupings, sending(moves))
}

const sale_and_dams: List<Text> = [
  split_from_cows("2027-05-03", 2, "Sale"),
  `{"date": "2027-05-03", "type": "rename", "herd": "Cows", "to": "Dams"}`,
]

test "a move is refused if it's before the start" with scenarios {
  farm = farm_with_moves([("04-30", "Cows", "Pen")])
  expect_file_refusal(farm, "the move on 2027-04-30 is before the start")
}

test "a move is refused unless it names a paddock exactly" with scenarios {
  name = each("pen", "the yard", "Pen ", "")
  farm = farm_with_moves([("05-03", "Cows", name)])
  expect_file_refusal(farm, "for the move on 2027-05-03, no paddock is named \"{name}\"")
}

test "a move is refused if no herd has that name after the regroupings" with scenarios {
  name = each("Cows", "dams", "")
  farm = farm_with_moves([("05-03", name, "Pen")], regroupings: sale_and_dams)
  expect_file_refusal(farm, "for the move on 2027-05-03, no herd is named \"{name}\" that morning")
}

test "a second move for one herd on one date is refused" with scenarios {
  farm = farm_with_moves([("05-03", "Cows", "Pen"), ("05-03", "Cows", each("Ridge", "Pen"))])
  expect_file_refusal(farm, `for the move on 2027-05-03, "Cows" already has a move that day`)
}

test "a herd goes where it's sent, though its own paddock still has feed" with scenarios {
  expect_file_plan(farm_with_moves([("05-03", "Cows", "Pen")]), 0, [
    "05-01 05-02 2 Cows 10 stays in Creek 5,000 4,800",
    "05-03 05-06 4 Cows 10 to Pen 1,000 600",
    "No herd runs short.",
  ])
}

test "a herd that was sent moves on when the feed runs low" with scenarios {
  expect_file_plan(farm_with_moves([("05-03", "Cows", "Pen")], paddock("Pen", 250)), 0, [
    "05-01 05-02 2 Cows 10 stays in Creek 5,000 4,800",
    "05-03 05-04 2 Cows 10 to Pen 250 50",
    "05-05 05-06 2 Cows 10 to Ridge 3,000 2,800",
    "No herd runs short.",
  ])
}

test "a herd that was sent moves on at max_stay" with scenarios {
  pen = having(paddock("Pen", 1000), `"max_stay": 1`)
  expect_file_plan(farm_with_moves([("05-03", "Cows", "Pen")], pen), 0, [
    "05-01 05-02 2 Cows 10 stays in Creek 5,000 4,800",
    "05-03 05-03 1 Cows 10 to Pen 1,000 900",
    "05-04 05-06 3 Cows 10 to Ridge 3,000 2,700",
    "No herd runs short.",
  ])
}

test "a move is made before a hungrier herd chooses" with scenarios {
  herds: List<Text> = [herd("Cows", 10), herd("Calves", 2)]
  expect_file_plan(farm_with_moves([("05-01", "Calves", "Creek")], herds: herds), 0, [
    "05-01 05-06 6 Calves 2 to Creek 5,000 4,880",
    "05-01 05-06 6 Cows 10 to Ridge 3,000 2,400",
    "No herd runs short.",
  ])
}

test "a move goes by the names that the morning's regroupings give" with scenarios {
  moves = [("05-03", "Sale", "Pen"), ("05-03", "Dams", "Ridge")]
  expect_file_plan(farm_with_moves(moves, regroupings: sale_and_dams), 0, [
    "05-01 05-02 2 Cows 10 stays in Creek 5,000 4,800",
    "05-03 05-06 4 Dams 8 to Ridge 3,000 2,680",
    "05-03 05-06 4 Sale 2 to Pen 1,000 920",
    "No herd runs short.",
  ])
}

const cows_stay_in_creek: List<Text> = [
  "05-01 05-06 6 Cows 10 stays in Creek 5,000 4,400",
  "No herd runs short.",
]

test "a herd that's sent to where it is carries on" with scenarios {
  expect_file_plan(farm_with_moves([("05-03", "Cows", "Creek")]), 0, cows_stay_in_creek)
}

test "moves needn't be listed in date order" with scenarios {
  expect_file_plan(farm_with_moves([("05-05", "Cows", "Ridge"), ("05-01", "Cows", "Pen")]), 0, [
    "05-01 05-04 4 Cows 10 to Pen 1,000 600",
    "05-05 05-06 2 Cows 10 to Ridge 3,000 2,800",
    "No herd runs short.",
  ])
}

fn move_warning(day: Str, sent: Str, to: Str, reason: Str) -> Text {
  what = "the move of \"{sent}\" to \"{to}\" on 2027-{day}"
  "paddocks: warning: {what} was left out, because {reason}\n"
}

test "a move after the end is left out, with a warning of one line" with scenarios {
  (name, shown) = each(("Goats", "Goats"), (`Go\nats`, `Go\x0aats`), ("", ""))
  warning = move_warning("05-07", shown, "Hill", "it is after the end")
  expect_file_plan(farm_with_moves([("05-07", name, "Hill")]), 0, cows_stay_in_creek, warning)
}

test "the library lists a move after the end as left out" {
  farm = Farm.from_json(farm_with_moves([("05-07", "Goats", "Hill")]))
  expect paddocks.plan(farm).left_out == [LeftOutMove { move: farm.moves[0], reason: :after_end }]
}

test "each move that would break a rule gets a warning that says why" with scenarios {
  farm = farm_with_moves(
    [
      ("05-01", "Bull", "Pen"),
      ("05-01", "Cows", "Pen"),
      ("05-02", "Bull", "Pen"),
      ("05-03", "Cows", "Pen"),
      ("05-06", "Bull", "Creek"),
    ],
    having(paddock("Pen", 50), `"max_stay": 1`),
    [herd("Cows", 10, "Creek"), herd("Bull", 1)],
  )

  rows: List<Text> = [
    "05-01 05-01 1 Bull 1 to Pen 50 40",
    "05-01 05-06 6 Cows 10 stays in Creek 5,000 4,400",
    "05-02 05-06 5 Bull 1 to Ridge 3,000 2,950",
    "No herd runs short.",
  ]

  stderr = move_warning("05-01", "Cows", "Pen", "another herd is in the paddock")
    + move_warning("05-02", "Bull", "Pen", "the paddock has reached its max_stay")
    + move_warning("05-03", "Cows", "Pen", "the paddock hasn't recovered")
    + move_warning("05-06", "Bull", "Creek", "another herd is in the paddock")
  expect_file_plan(farm, 0, rows, stderr)
}

fn cows_to_pen(pen: Text) -> Text { farm_with_moves([("05-03", "Cows", "Pen")], pen) }

test "a herd that's sent to a bare pen goes, and its shortfall is reported" with scenarios {
  forage = each(50, 0)
  expect_file_plan(cows_to_pen(paddock("Pen", forage)), 1, [
    "05-01 05-02 2 Cows 10 stays in Creek 5,000 4,800",
    "05-03 05-03 1 Cows 10 to Pen {forage} 0",
    "05-04 05-06 3 Cows 10 to Ridge 3,000 2,700",
    "05-03 Cows 100 {100 - forage}",
    "The herds are {100 - forage} kg short in all.",
  ])
}

const resting_pen: Text = having(paddock("Pen", 50), `"last_grazed": "2027-04-20"`)

test "a bare pen still has to recover before a herd is sent there" with scenarios {
  warning = move_warning("05-03", "Cows", "Pen", "the paddock hasn't recovered")
  expect_file_plan(cows_to_pen(resting_pen), 0, cows_stay_in_creek, warning)
}

// Cows start in Creek, and Ewes in Home, which needs no rest.
fn farm_with_home(others: List<Text>, moves: [(Str, Str, Str)], forage: Int = 3000) -> Text {
  home = paddock("Home", forage).replace(`"rest_days": 30`, `"rest_days": 0`)
  herds = [herd("Cows", 10, "Creek"), herd("Ewes", 5, "Home")]
  six_day_farm([paddock("Creek", 5000), home] + others, herds, more: sending(moves))
}

test "a move isn't left out for the sake of a paddock that another herd is in" with scenarios {
  expect_file_plan(farm_with_home([paddock("Pen", 50)], [("05-03", "Cows", "Pen")]), 1, [
    "05-01 05-02 2 Cows 10 stays in Creek 5,000 4,800",
    "05-01 05-06 6 Ewes 5 stays in Home 3,000 2,700",
    "05-03 05-03 1 Cows 10 to Pen 50 0",
    "05-04 05-06 3 Cows 10 to the yard",
    "05-03 Cows 100 50",
    "05-04 Cows 100 100",
    "05-05 Cows 100 100",
    "05-06 Cows 100 100",
    "The herds are 350 kg short in all.",
  ])
}

const home_is_occupied: Text =
  move_warning("05-03", "Cows", "Home", "another herd is in the paddock")

test "a move doesn't turn another herd out of a paddock that needs no rest" with scenarios {
  rows: List<Text> = [
    "05-01 05-06 6 Cows 10 stays in Creek 5,000 4,400",
    "05-01 05-06 6 Ewes 5 stays in Home 3,000 2,700",
    "No herd runs short.",
  ]

  expect_file_plan(farm_with_home([], [("05-03", "Cows", "Home")]), 0, rows, home_is_occupied)
}

test "a herd can follow one whose move is listed first" with scenarios {
  moves = [("05-03", "Ewes", "Ridge"), ("05-03", "Cows", "Home")]
  expect_file_plan(farm_with_home([paddock("Ridge", 3000)], moves), 0, [
    "05-01 05-02 2 Cows 10 stays in Creek 5,000 4,800",
    "05-01 05-02 2 Ewes 5 stays in Home 3,000 2,900",
    "05-03 05-06 4 Cows 10 to Home 2,900 2,500",
    "05-03 05-06 4 Ewes 5 to Ridge 3,000 2,800",
    "No herd runs short.",
  ])
}

test "a herd can't follow one whose move is listed later" with scenarios {
  moves = [("05-03", "Cows", "Home"), ("05-03", "Ewes", "Ridge")]
  rows: List<Text> = [
    "05-01 05-06 6 Cows 10 stays in Creek 5,000 4,400",
    "05-01 05-02 2 Ewes 5 stays in Home 3,000 2,900",
    "05-03 05-06 4 Ewes 5 to Ridge 3,000 2,800",
    "No herd runs short.",
  ]

  expect_file_plan(farm_with_home([paddock("Ridge", 3000)], moves), 0, rows, home_is_occupied)
}

test "a herd that lacks a whole day's feed doesn't keep a move out" with scenarios {
  farm = farm_with_home([paddock("Ridge", 3000)], [("05-03", "Cows", "Home")], forage: 120)
  expect_file_plan(farm, 1, [
    "05-01 05-02 2 Cows 10 stays in Creek 5,000 4,800",
    "05-01 05-02 2 Ewes 5 stays in Home 120 20",
    "05-03 05-03 1 Cows 10 to Home 20 0",
    "05-03 05-06 4 Ewes 5 to Ridge 3,000 2,800",
    "05-04 05-06 3 Cows 10 to the yard",
    "05-03 Cows 100 80",
    "05-04 Cows 100 100",
    "05-05 Cows 100 100",
    "05-06 Cows 100 100",
    "The herds are 380 kg short in all.",
  ])
}

fn late_regroupings(split_date: Str = "2072-05-03") -> Text {
  six_day_farm(
    [paddock("Creek", 5000)],
    [herd("Cows", 10, "Creek")],
    [
      split_from_cows(split_date, 2, "Calves"),
      `{"date": "2027-05-07", "type": "rename", "herd": "Goats", "to": "Does"}`,
    ],
  )
}

fn main_with_full_stderr() -> u8 {
  with Stderr = FakeStderr { fails: true } { main() }
}

test "if a warning can't be written, the plan is printed and the exit code is 3" with scenarios {
  (farm, exit_code) = each(
    (cows_to_pen(resting_pen), 3),
    (late_regroupings(), 3),
    (cows_to_pen(paddock("Pen", 50)), 1),
  )

  stdout = paddocks.render(paddocks.plan(Farm.from_json(farm)))
  scenarios.run(main_with_full_stderr, autostart: false, files: [("farm.json", farm)], () => {
    run = run_command("farm.json")
    expect run.exit_code == exit_code and run.stdout == stdout
  })
}

test "the library lists the regroupings after the end, in the farm's order" {
  farm = Farm.from_json(late_regroupings())
  plan = paddocks.plan(farm)
  expect plan.left_out_regroupings == farm.regroupings and plan.left_out.is_empty()
}

test "the library doesn't list a regrouping on the last day" {
  farm = Farm.from_json(late_regroupings(split_date: "2027-05-06"))
  expect paddocks.plan(farm).left_out_regroupings == [farm.regroupings[1]]
}

test "the command warns of the regroupings that the library lists" with scenarios {
  expect_file_plan(late_regroupings(), 0, cows_stay_in_creek, warnings([
    "2072-05-03", "2027-05-07",
  ]))
}
