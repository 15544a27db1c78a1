// What the command makes of a paddock's `max_stay`, and of a herd's `since`.
import paddocks { Farm, Paddock, StartingHerd }
import time { Date }
import server/scenarios
import ../samples { april, herd, paddock }
import ./farms { cows, cows_unfed, creek, farm_until, may, merge, rename, split }
import ./main { expect_file_refusal, expect_plan, expect_refusal }

const creek_for_3_days = Paddock { ..creek, rest_days: 2, max_stay: 3 }

fn cows_since(since: Date) -> StartingHerd { StartingHerd { ..cows, since } }

fn bull_joins_on(date: Date) -> Farm {
  farm_until(
    may(6),
    [Paddock { ..creek, forage: 9000, max_stay: 4 }, paddock("Pen", 1000), paddock("Ridge", 2000)],
    [cows_since(april(29)), herd("Bull", 1, "Pen")],
    [merge(date, ["Cows", "Bull"], "Mob")],
  )
}

test "a herd leaves at max_stay, however much feed is behind it" with scenarios {
  rows: List<Text> = [
    "05-01 05-03 3 Cows 10 stays in Creek 5,000 4,700",
    "05-04 05-05 2 Cows 10 to the yard",
    "05-06 05-06 1 Cows 10 to Creek 4,700 4,600",
  ]

  farm = farm_until(may(6), [creek_for_3_days], [cows])
  expect_plan(farm, 1, rows + cows_unfed([4, 5]))
}

test "the days from since count, and the next grazing starts afresh" with scenarios {
  rows: List<Text> = [
    "05-01 05-02 2 Cows 10 to the yard",
    "05-03 05-05 3 Cows 10 to Creek 5,000 4,700",
    "05-06 05-06 1 Cows 10 to the yard",
  ]

  farm = farm_until(may(6), [creek_for_3_days], [cows_since(april(1))])
  expect_plan(farm, 1, rows + cows_unfed([1, 2, 6]))
}

test "a merge doesn't restart the count of a stay" with scenarios {
  expect_plan(bull_joins_on(may(2)), 0, [
    "05-01 05-01 1 Bull 1 stays in Pen 1,000 990",
    "05-01 05-01 1 Cows 10 stays in Creek 9,000 8,900",
    "05-02 05-02 1 Mob 11 stays in Creek 8,900 8,790",
    "05-03 05-06 4 Mob 11 to Ridge 2,000 1,560",
    "No herd runs short.",
  ])
}

test "a part that has reached max_stay brings no paddock" with scenarios {
  expect_plan(bull_joins_on(may(3)), 0, [
    "05-01 05-02 2 Bull 1 stays in Pen 1,000 980",
    "05-01 05-02 2 Cows 10 stays in Creek 9,000 8,800",
    "05-03 05-06 4 Mob 11 stays in Pen 980 540",
    "No herd runs short.",
  ])
}

test "a rename or a split doesn't restart the count of a stay" with scenarios {
  farm = farm_until(
    may(6),
    [Paddock { ..creek, forage: 9000, max_stay: 3 }, paddock("Ridge", 2000), paddock("Pen", 1000)],
    [cows],
    [rename(may(2), "Cows", "Dams"), split(may(3), "Dams", 2, "Sale")],
  )

  expect_plan(farm, 0, [
    "05-01 05-01 1 Cows 10 stays in Creek 9,000 8,900",
    "05-02 05-02 1 Dams 10 stays in Creek 8,900 8,800",
    "05-03 05-03 1 Dams 8 stays in Creek 8,800 8,720",
    "05-03 05-06 4 Sale 2 to Ridge 2,000 1,920",
    "05-04 05-06 3 Dams 8 to Pen 1,000 760",
    "No herd runs short.",
  ])
}

test "max_stay is refused if the paddock needs no rest" with scenarios {
  farm = farm_until(may(6), [Paddock { ..creek_for_3_days, rest_days: 0 }], [cows])
  expect_refusal(farm, `max_stay of "Creek" needs rest_days of at least 1`)
}

// No Farm can hold this mistake, so the file is written out.
test "max_stay is refused if it's 0" with scenarios {
  farm_file = """
    \{"start": "2027-05-01", "end": "2027-05-06", "herds": [], "paddocks": [
      \{"name": "Creek", "area": 1, "forage": 5000, "growth": 0, "rest_days": 2, "regrowth": 0,
       "max_stay": 0}]}
    """
  expect_file_refusal(farm_file, `"paddocks[0].max_stay": must be at least 1`)
}

test "since is refused if it isn't before the start, or has no paddock" with scenarios {
  (arrived, message) = each(
    (cows_since(may(1)), `since of "Cows" has to be before the start`),
    (StartingHerd { ..cows_since(april(1)), paddock: none }, `since of "Cows" needs a paddock`),
  )

  expect_refusal(farm_until(may(6), [creek_for_3_days], [arrived]), message)
}
