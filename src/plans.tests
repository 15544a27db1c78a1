import ./herds { Rename, Split }
import ./planner { plan }
import ./samples { april, farm_of, herd, merge_on, paddock, split_on }

test "a stay has the forage before and after it, and a shortfall has its herd, day and amount" {
  result = plan(farm_of(5, [paddock("A", 21, growth: 2)], [herd("cows", 1)]))
  grazing = Stay {
    herd: "cows",
    head: 1,
    first_day: april(1),
    last_day: april(3),
    paddock: Grazed { name: "A", before: 21, after: 0 },
    is_move: true,
    eaten: 27,
  }

  waiting = Stay { ..grazing, first_day: april(4), last_day: april(5), paddock: none, eaten: 0 }
  expect result.stays() == [grazing, waiting]
  expect result.shortfalls() == [
    Shortfall { date: april(3), herd: "cows", need: 10, short: 3 },
    Shortfall { date: april(4), herd: "cows", need: 10, short: 10 },
    Shortfall { date: april(5), herd: "cows", need: 10, short: 10 },
  ]
}

test "a split or a rename starts a new stay, which isn't a move" {
  split = Split { date: april(3), herd: "cows", head: 1, into: "bull" }
  rename = Rename { date: april(4), herd: "cows", to: "dry" }
  farm = farm_of(
    6,
    [paddock("A", 500), paddock("B", 900)],
    [herd("cows", 3, starts_in: "A")],
    [:split(split), :rename(rename)],
  )

  expect plan(farm).stays().map(stay => (stay.herd, stay.head, stay.days(), stay.is_move))
    == [("cows", 3, 2, false), ("bull", 1, 4, true), ("cows", 2, 1, false), ("dry", 2, 3, false)]
}

test "a merge starts a new stay, which isn't a move, even with the same name and animals" {
  farm = farm_of(
    3,
    [paddock("A", 500)],
    [herd("cows", 3)],
    [split_on(2, "cows", 1, "bull"), merge_on(2, ["bull", "cows"], "cows")],
  )

  expect plan(farm).stays().map(stay => (stay.days(), stay.is_move)) == [(1, true), (2, false)]
}

test "coming back to the starting paddock is a move" {
  farm = farm_of(3, [paddock("A", 2, growth: 6, rest_days: 1)], [herd("cows", 1, starts_in: "A")])
  expect plan(farm).stays().map(stay => stay.is_move) == [false, true, true]
}
