// The plans that the command prints when herds are sent to paddocks.
import paddocks { Farm, KgPerHectare, Move, Paddock, Regrouping, StartingHerd, Cover }
import server/scenarios
import ../samples { april, herd, paddock }
import ./farms {
  cows, cows_stay_in_creek, cows_to_pen, creek, farm_until, farm_with_moves, may, move, rename,
  resting_pen, ridge, split,
}
import ./main { expect_plan, expect_refusal, move_warning }

const sale_and_dams: List<Regrouping> = [
  split(may(3), "Cows", 2, "Sale"),
  rename(may(3), "Cows", "Dams"),
]

const home_is_occupied: Text =
  move_warning(move(may(3), "Cows", "Home"), "another herd is in the paddock")

// Cows start in Creek, and Ewes in Home, which needs no rest.
fn farm_with_home(others: List<Paddock>, moves: List<Move>, forage: Cover = 3000) -> Farm {
  home = paddock("Home", forage, rest_days: 0)
  farm_until(may(6), [creek, home] + others, [cows, herd("Ewes", 5, "Home")], moves: moves)
}

test "a move is refused if it's before the start" with scenarios {
  farm = farm_with_moves([move(april(30), "Cows", "Pen")])
  expect_refusal(farm, "the move on 2027-04-30 is before the start")
}

test "a move is refused unless it names a paddock exactly" with scenarios {
  name = each("pen", "the yard", "Pen ", "")
  farm = farm_with_moves([move(may(3), "Cows", name)])
  expect_refusal(farm, "for the move on 2027-05-03, no paddock is named \"{name}\"")
}

test "a move is refused if no herd has that name after the regroupings" with scenarios {
  name = each("Cows", "dams", "")
  farm = farm_with_moves([move(may(3), name, "Pen")], regroupings: sale_and_dams)
  expect_refusal(farm, "for the move on 2027-05-03, no herd is named \"{name}\" that morning")
}

test "a second move for one herd on one date is refused" with scenarios {
  farm = farm_with_moves([move(may(3), "Cows", "Pen"), move(may(3), "Cows", each("Ridge", "Pen"))])
  expect_refusal(farm, `for the move on 2027-05-03, "Cows" already has a move that day`)
}

test "a herd goes where it's sent, though its own paddock still has feed" with scenarios {
  expect_plan(farm_with_moves([move(may(3), "Cows", "Pen")]), 0, [
    "05-01 05-02 2 Cows 10 stays in Creek 5,000 4,800",
    "05-03 05-06 4 Cows 10 to Pen 1,000 600",
    "No herd runs short.",
  ])
}

test "a herd that was sent moves on when the feed runs low" with scenarios {
  expect_plan(farm_with_moves([move(may(3), "Cows", "Pen")], paddock("Pen", 250)), 0, [
    "05-01 05-02 2 Cows 10 stays in Creek 5,000 4,800",
    "05-03 05-04 2 Cows 10 to Pen 250 50",
    "05-05 05-06 2 Cows 10 to Ridge 3,000 2,800",
    "No herd runs short.",
  ])
}

test "a herd that was sent moves on at max_stay" with scenarios {
  pen = Paddock { ..paddock("Pen", 1000), max_stay: 1 }
  expect_plan(farm_with_moves([move(may(3), "Cows", "Pen")], pen), 0, [
    "05-01 05-02 2 Cows 10 stays in Creek 5,000 4,800",
    "05-03 05-03 1 Cows 10 to Pen 1,000 900",
    "05-04 05-06 3 Cows 10 to Ridge 3,000 2,700",
    "No herd runs short.",
  ])
}

test "a move is made before a hungrier herd chooses" with scenarios {
  herds: List<StartingHerd> = [herd("Cows", 10), herd("Calves", 2)]
  expect_plan(farm_with_moves([move(may(1), "Calves", "Creek")], herds: herds), 0, [
    "05-01 05-06 6 Calves 2 to Creek 5,000 4,880",
    "05-01 05-06 6 Cows 10 to Ridge 3,000 2,400",
    "No herd runs short.",
  ])
}

test "a move goes by the names that the morning's regroupings give" with scenarios {
  moves: List<Move> = [move(may(3), "Sale", "Pen"), move(may(3), "Dams", "Ridge")]
  expect_plan(farm_with_moves(moves, regroupings: sale_and_dams), 0, [
    "05-01 05-02 2 Cows 10 stays in Creek 5,000 4,800",
    "05-03 05-06 4 Dams 8 to Ridge 3,000 2,680",
    "05-03 05-06 4 Sale 2 to Pen 1,000 920",
    "No herd runs short.",
  ])
}

test "a herd that's sent to where it is carries on" with scenarios {
  expect_plan(farm_with_moves([move(may(3), "Cows", "Creek")]), 0, cows_stay_in_creek)
}

test "moves needn't be listed in date order" with scenarios {
  expect_plan(farm_with_moves([move(may(5), "Cows", "Ridge"), move(may(1), "Cows", "Pen")]), 0, [
    "05-01 05-04 4 Cows 10 to Pen 1,000 600",
    "05-05 05-06 2 Cows 10 to Ridge 3,000 2,800",
    "No herd runs short.",
  ])
}

test "a herd that's sent to a bare pen goes, and its shortfall is reported" with scenarios {
  forage = each(50, 0)
  expect_plan(cows_to_pen(paddock("Pen", KgPerHectare(forage))), 1, [
    "05-01 05-02 2 Cows 10 stays in Creek 5,000 4,800",
    "05-03 05-03 1 Cows 10 to Pen {forage} 0",
    "05-04 05-06 3 Cows 10 to Ridge 3,000 2,700",
    "05-03 Cows 100 {100 - forage}",
    "The herds are {100 - forage} kg short in all.",
  ])
}

test "a bare pen still has to recover before a herd is sent there" with scenarios {
  warning = move_warning(move(may(3), "Cows", "Pen"), "the paddock hasn't recovered")
  expect_plan(cows_to_pen(resting_pen), 0, cows_stay_in_creek, warning)
}

test "a herd goes from a bare pen to the yard, if the rest are resting or in use" with scenarios {
  expect_plan(farm_with_home([paddock("Pen", 50)], [move(may(3), "Cows", "Pen")]), 1, [
    "05-01 05-02 2 Cows 10 stays in Creek 5,000 4,800",
    "05-01 05-06 6 Ewes 5 stays in Home 3,000 2,700",
    "05-03 05-03 1 Cows 10 to Pen 50 0",
    "05-04 05-06 3 Cows 10 to the yard",
    "05-03 Cows 100 50",
    "05-04 Cows 100 100",
    "05-05 Cows 100 100",
    "05-06 Cows 100 100",
    "The herds are 350 kg short in all.",
  ])
}

test "a move doesn't turn another herd out of a paddock that needs no rest" with scenarios {
  rows: List<Text> = [
    "05-01 05-06 6 Cows 10 stays in Creek 5,000 4,400",
    "05-01 05-06 6 Ewes 5 stays in Home 3,000 2,700",
    "No herd runs short.",
  ]

  expect_plan(farm_with_home([], [move(may(3), "Cows", "Home")]), 0, rows, home_is_occupied)
}

test "a herd can follow one whose move is listed first" with scenarios {
  moves: List<Move> = [move(may(3), "Ewes", "Ridge"), move(may(3), "Cows", "Home")]
  expect_plan(farm_with_home([ridge], moves), 0, [
    "05-01 05-02 2 Cows 10 stays in Creek 5,000 4,800",
    "05-01 05-02 2 Ewes 5 stays in Home 3,000 2,900",
    "05-03 05-06 4 Cows 10 to Home 2,900 2,500",
    "05-03 05-06 4 Ewes 5 to Ridge 3,000 2,800",
    "No herd runs short.",
  ])
}

test "a herd can't follow one whose move is listed later" with scenarios {
  moves: List<Move> = [move(may(3), "Cows", "Home"), move(may(3), "Ewes", "Ridge")]
  rows: List<Text> = [
    "05-01 05-06 6 Cows 10 stays in Creek 5,000 4,400",
    "05-01 05-02 2 Ewes 5 stays in Home 3,000 2,900",
    "05-03 05-06 4 Ewes 5 to Ridge 3,000 2,800",
    "No herd runs short.",
  ]

  expect_plan(farm_with_home([ridge], moves), 0, rows, home_is_occupied)
}

test "a herd that lacks a whole day's feed makes way for one that's sent" with scenarios {
  farm = farm_with_home([ridge], [move(may(3), "Cows", "Home")], forage: 120)
  expect_plan(farm, 1, [
    "05-01 05-02 2 Cows 10 stays in Creek 5,000 4,800",
    "05-01 05-02 2 Ewes 5 stays in Home 120 20",
    "05-03 05-03 1 Cows 10 to Home 20 0",
    "05-03 05-06 4 Ewes 5 to Ridge 3,000 2,800",
    "05-04 05-06 3 Cows 10 to the yard",
    "05-03 Cows 100 80",
    "05-04 Cows 100 100",
    "05-05 Cows 100 100",
    "05-06 Cows 100 100",
    "The herds are 380 kg short in all.",
  ])
}

test "a mistaken move is only named before a mistaken regrouping if its date is earlier"
    with scenarios {
  (date, message) = each(
    (may(3), `on 2027-05-03, a split has to leave at least one animal in "Cows"`),
    (may(2), `for the move on 2027-05-02, no paddock is named "Hill"`),
  )

  sale = split(may(3), "Cows", 10, "Sale")
  farm = farm_until(may(6), [creek, ridge], [cows], [sale], [move(date, "Cows", "Hill")])
  expect_refusal(farm, message)
}

test "a second move is refused though the first can't be made" with scenarios {
  moves: List<Move> = [move(may(3), "Cows", "Ridge"), move(may(3), "Cows", "Creek")]
  farm = farm_until(may(6), [creek, Paddock { ..ridge, regrowth: 3000.1 }], [cows], moves: moves)
  expect_refusal(farm, `for the move on 2027-05-03, "Cows" already has a move that day`)
}

test "a herd that lacks a day's feed still occupies a paddock that needs rest" with scenarios {
  asked = move(may(3), "Cows", "Ridge")
  herds: List<StartingHerd> = [cows, herd("Ewes", 5, "Ridge")]
  farm = farm_until(may(6), [creek, Paddock { ..ridge, forage: 120 }], herds, moves: [asked])
  rows: List<Text> = [
    "05-01 05-06 6 Cows 10 stays in Creek 5,000 4,400",
    "05-01 05-03 3 Ewes 5 stays in Ridge 120 0",
    "05-04 05-06 3 Ewes 5 to the yard",
    "05-03 Ewes 50 30",
    "05-04 Ewes 50 50",
    "05-05 Ewes 50 50",
    "05-06 Ewes 50 50",
    "The herds are 180 kg short in all.",
  ]

  expect_plan(farm, 1, rows, move_warning(asked, "another herd is in the paddock"))
}
