// How the library lists what a plan leaves out, and how the command warns of it.
import paddocks { Farm, LeftOutMove, Paddock }
import time { Date }
import server/scenarios
import ../samples { herd, paddock }
import ./farms {
  cows, cows_stay_in_creek, creek, farm_until, farm_with_moves, may, move, rename, ridge, split,
}
import ./main { expect_plan, expect_refusal, move_warning, regrouping_warnings }

// The year is a likely slip for 2027.
fn may_2072(day: Int) -> Date { Date { year: 2072, month: 5, day } }

fn late_regroupings(split_date: Date = may_2072(3)) -> Farm {
  farm_until(
    may(6),
    [creek],
    [cows],
    [split(split_date, "Cows", 2, "Calves"), rename(may(7), "Goats", "Does")],
  )
}

test "a regrouping after the end is left out, with a warning" with scenarios {
  sale = split(may_2072(2), "Cows", 2, "Sale")
  expect_plan(
    farm_until(may(3), [paddock("Creek", 3000)], [herd("Cows", 10)], [sale]),
    0,
    ["05-01 05-03 3 Cows 10 to Creek 3,000 2,700", "No herd runs short."],
    "paddocks: warning: the regrouping on 2072-05-02 is after the end, and was left out\n",
  )
}

test "warnings are in the order listed, and the last day gets none" with scenarios {
  splits = [may_2072(2), may(3), may(4)].map(date => split(date, "Cows", 2, "Sale"))
  expect_plan(
    farm_until(may(3), [paddock("Creek", 3000), paddock("Pen", 100)], [herd("Cows", 10)], splits),
    0,
    [
      "05-01 05-02 2 Cows 10 to Creek 3,000 2,800",
      "05-03 05-03 1 Cows 8 stays in Creek 2,800 2,720",
      "05-03 05-03 1 Sale 2 to Pen 100 80",
      "No herd runs short.",
    ],
    regrouping_warnings([may_2072(2), may(4)]),
  )
}

test "a farm that's refused gets no warning" with scenarios {
  farm = farm_until(may(3), [], [cows], [split(may_2072(2), "Cows", 2, "Sale")])
  expect_refusal(farm, `no paddock is named "Creek"`)
}

test "the library lists the regroupings after the end, in the farm's order" {
  farm = late_regroupings()
  plan = paddocks.plan(farm)
  expect plan.left_out_regroupings == farm.regroupings and plan.left_out.is_empty()
}

test "the library doesn't list a regrouping on the last day" {
  farm = late_regroupings(split_date: may(6))
  expect paddocks.plan(farm).left_out_regroupings == [farm.regroupings[1]]
}

test "the command warns of the regroupings that the library lists" with scenarios {
  expect_plan(late_regroupings(), 0, cows_stay_in_creek, regrouping_warnings([may_2072(3), may(7)]))
}

test "a move after the end is left out, with a warning of one line" with scenarios {
  (name, shown) = each(("Goats", "Goats"), ("Go\nats", `Go\x0aats`), ("", ""))
  warning = move_warning(move(may(7), shown, "Hill"), "it is after the end")
  expect_plan(farm_with_moves([move(may(7), name, "Hill")]), 0, cows_stay_in_creek, warning)
}

test "the library lists a move after the end as left out" {
  farm = farm_with_moves([move(may(7), "Goats", "Hill")])
  expect paddocks.plan(farm).left_out == [LeftOutMove { move: farm.moves[0], reason: :after_end }]
}

test "each move that would break a rule gets a warning that says why" with scenarios {
  farm = farm_with_moves(
    [
      move(may(1), "Bull", "Pen"),
      move(may(1), "Cows", "Pen"),
      move(may(2), "Bull", "Pen"),
      move(may(3), "Cows", "Pen"),
      move(may(6), "Bull", "Creek"),
    ],
    Paddock { ..paddock("Pen", 50), max_stay: 1 },
    [cows, herd("Bull", 1)],
  )

  rows: List<Text> = [
    "05-01 05-01 1 Bull 1 to Pen 50 40",
    "05-01 05-06 6 Cows 10 stays in Creek 5,000 4,400",
    "05-02 05-06 5 Bull 1 to Ridge 3,000 2,950",
    "No herd runs short.",
  ]

  stderr = move_warning(move(may(1), "Cows", "Pen"), "another herd is in the paddock")
    + move_warning(move(may(2), "Bull", "Pen"), "the paddock has reached its max_stay")
    + move_warning(move(may(3), "Cows", "Pen"), "the paddock hasn't recovered")
    + move_warning(move(may(6), "Bull", "Creek"), "another herd is in the paddock")
  expect_plan(farm, 0, rows, stderr)
}

test "regroupings are warned of first, and then moves by date" with scenarios {
  late = move(may(7), "Cows", "Ridge")
  early = move(may(3), "Cows", "Ridge")
  fields: List<Paddock> = [creek, Paddock { ..ridge, regrowth: 3000.1 }]
  farm = farm_until(may(6), fields, [cows], [rename(may(9), "Cows", "Dams")], [late, early])
  stderr = regrouping_warnings([may(9)])
    + move_warning(early, "the paddock hasn't recovered")
    + move_warning(late, "it is after the end")
  expect_plan(farm, 0, cows_stay_in_creek, stderr)
}
