// The plans that the command prints when herds merge, split or are renamed.
import paddocks { Paddock, Split, StartingHerd }
import server/scenarios
import ../samples { herd, paddock }
import ./farms { creek, cows, farm_until, may, merge, rename, ridge, split }
import ./main { expect_plan }

test "a bull joins the cows where they are" with scenarios {
  farm = farm_until(
    may(3),
    [paddock("Creek", 20000), paddock("Pen", 100)],
    [herd("Cows", 60, "Creek"), herd("Bull", 1, "Pen")],
    [merge(may(2), ["Bull", "Cows"], "Mob")],
  )

  expect_plan(farm, 0, [
    "05-01 05-01 1 Bull 1 stays in Pen 100 90",
    "05-01 05-01 1 Cows 60 stays in Creek 20,000 19,400",
    "05-02 05-03 2 Mob 61 stays in Creek 19,400 18,180",
    "No herd runs short.",
  ])
}

test "a merged herd takes the first listed of two paddocks with as much in all" with scenarios {
  farm = farm_until(
    may(3),
    [Paddock { ..paddock("North", 500), area: 2 }, paddock("South", 1000), paddock("Ridge", 5000)],
    [herd("A", 10, "South"), herd("B", 10, "North")],
    [merge(may(1), ["A", "B"], "Mob")],
  )

  expect_plan(farm, 0, ["05-01 05-03 3 Mob 20 stays in North 1,000 400", "No herd runs short."])
}

test "a part that ran short, or is in the yard, brings no paddock" with scenarios {
  farm = farm_until(
    may(3),
    [paddock("Creek", 0, growth: 60)],
    [cows, herd("Bull", 1)],
    [merge(may(2), ["Cows", "Bull"], "Mob")],
  )

  expect_plan(farm, 1, [
    "05-01 05-01 1 Bull 1 to the yard",
    "05-01 05-01 1 Cows 10 stays in Creek 0 0",
    "05-02 05-03 2 Mob 11 to the yard",
    "05-01 Bull 10 10",
    "05-01 Cows 100 40",
    "05-02 Mob 110 110",
    "05-03 Mob 110 110",
    "The herds are 270 kg short in all.",
  ])
}

test "a part that has just been split off brings no paddock" with scenarios {
  farm = farm_until(
    may(3),
    [creek, paddock("Ridge", 1000)],
    [herd("Cows", 20, "Creek"), herd("Bull", 1, "Ridge")],
    [split(may(2), "Cows", 5, "Heifers"), merge(may(2), ["Heifers", "Bull"], "Mob")],
  )

  expect_plan(farm, 0, [
    "05-01 05-01 1 Bull 1 stays in Ridge 1,000 990",
    "05-01 05-01 1 Cows 20 stays in Creek 5,000 4,800",
    "05-02 05-03 2 Cows 15 stays in Creek 4,800 4,500",
    "05-02 05-03 2 Mob 6 stays in Ridge 990 870",
    "No herd runs short.",
  ])
}

test "calves stay in their paddock at weaning, if it's the cows that are split off" with scenarios {
  farm = farm_until(
    may(6),
    [creek, ridge],
    [cows, StartingHerd { name: "Calves", head: 10, appetite: 4 }],
    [
      merge(may(1), ["Cows", "Calves"], "Pairs"),
      :split(Split { date: may(3), herd: "Pairs", head: 10, appetite: 10, into: "Dry" }),
      rename(may(3), "Pairs", "Weaners"),
    ],
  )

  expect_plan(farm, 0, [
    "05-01 05-02 2 Pairs 20 stays in Creek 5,000 4,720",
    "05-03 05-06 4 Dry 10 to Ridge 3,000 2,600",
    "05-03 05-06 4 Weaners 10 stays in Creek 4,720 4,560",
    "No herd runs short.",
  ])
}
