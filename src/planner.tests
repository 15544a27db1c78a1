import ./farm { Move, Paddock, StartingHerd }
import ./herds { Regrouping, Rename, Split }
import ./samples { april, farm_of, herd, merge_on, move_on, paddock, split_on }
import ./units { KgPerHectare }

// One item for each day, such as "cows A, ewes yard -20", where the ewes are 20 kg short.
fn diary(farm: Farm) -> List<Text> {
  pasture = plan(farm).pasture
  pasture.rations.group_by(ration => ration.day).map((_, rations) => {
    rations.map(ration => entry(pasture, ration)).sorted().join(", ")
  })
}

fn entry(pasture: Pasture, ration: Ration) -> Text {
  place: Str = if ration.place is :paddock(visit) {
    pasture.fields[visit.field].name
  } else {
    "yard"
  }

  short = if ration.short > 0 { " -{ration.short.text().without_trailing_zeros()}" } else { "" }
  "{ration.herd_name} {place}{short}"
}

test "a herd stays while there's a whole day's feed, and then takes the tallest grass" {
  wide = Paddock { ..paddock("Wide", 15), area: 100 }
  expect diary(farm_of(5, [wide, paddock("A", 20), paddock("B", 25)], [herd("cows", 1)]))
    == ["cows B", "cows B", "cows A", "cows A", "cows Wide"]
}

test "a paddock that feeds the herd beats a taller one that doesn't" {
  tiny = Paddock { ..paddock("Tiny", 900), area: 0.01 }
  expect diary(farm_of(2, [tiny, paddock("A", 10)], [herd("cows", 1)]))
    == ["cows A", "cows Tiny -1"]
}

test "the hungriest herd chooses first, and ties go by the order in the farm" {
  paddocks: List<Paddock> = [paddock("A", 10), paddock("B", 10), paddock("C", 50)]
  expect diary(farm_of(1, paddocks, [herd("y", 1), herd("x", 1), herd("z", 5)]))
    == ["x B, y A, z C"]
}

test "a hungrier herd doesn't push one out of a paddock that needs no rest" {
  farm = farm_of(1, [paddock("A", 100, rest_days: 0)], [herd("big", 5), herd("small", 1, "A")])
  expect diary(farm) == ["big yard -50, small A"]
}

test "a paddock that a herd starts in has to regrow on top of its starting forage" {
  left = paddock("A", 500, growth: 10, rest_days: 0, regrowth: 20, last_grazed: april(-90))
  farm = farm_of(
    3,
    [left, paddock("B", 900)],
    [herd("x", 1, "A"), herd("y", 1, "B")],
    [merge_on(1, ["x", "y"], "y"), split_on(1, "y", 1, "x")],
  )

  expect diary(farm) == ["x yard -10, y B", "x yard -10, y B", "x A, y B"]
}

test "with nothing ready, a herd finishes its paddock and waits in the yard" {
  farm = farm_of(5, [paddock("A", 12, growth: 2, rest_days: 2)], [herd("cows", 1)])
  expect diary(farm) == ["cows A", "cows A -4", "cows yard -10", "cows yard -10", "cows A -4"]
}

test "a farm may have no paddocks, or no herds" {
  expect diary(farm_of(1, [], [herd("cows", 1)])) == ["cows yard -10"]
  expect diary(farm_of(9, [paddock("A", 10)], [])).is_empty()
}

test "a new name doesn't open a resting paddock" {
  rename = Rename { date: april(3), herd: "cows", to: "fresh" }
  only = paddock("A", 4, growth: 5, rest_days: 2)
  expect diary(farm_of(4, [only], [herd("cows", 1)], [:rename(rename)]))
    == ["cows A -1", "cows yard -10", "fresh yard -10", "fresh A"]
}

test "herds that swap names stay where they are" {
  swap = [("x", "spare"), ("y", "x"), ("spare", "y")].map(((from, to)) => {
    Regrouping.rename(Rename { date: april(2), herd: from, to })
  })

  farm = farm_of(2, [paddock("A", 99), paddock("B", 99)], [herd("x", 1), herd("y", 1)], swap)
  expect diary(farm) == ["x A, y B", "x B, y A"]
}

test "animals that are split off can't go back for what their herd left" {
  split = Split { date: april(3), herd: "cows", head: 1, into: "few" }
  paddocks: List<Paddock> = [paddock("A", 90), paddock("B", 90)]
  expect diary(farm_of(3, paddocks, [herd("cows", 5)], [:split(split)]))
    == ["cows A", "cows B", "cows B, few yard -10"]
}

test "a merged herd that no part's paddock can feed moves on, and both of the old ones rest" {
  paddocks: List<Paddock> = [paddock("A", 29, rest_days: 2), paddock("B", 29), paddock("C", 20)]
  expect diary(farm_of(4, paddocks, [herd("x", 1), herd("y", 1)], [merge_on(2, ["x", "y"], "x")]))
    == ["x A, y B", "x C", "x yard -20", "x A -1"]
}

test "a merged herd keeps the paddock with the most to eat that day, and the other has to rest" {
  farm = farm_of(
    4,
    [paddock("A", 30, rest_days: 3), paddock("B", 28, growth: 3)],
    [herd("x", 1, "A"), herd("y", 1, "B")],
    [merge_on(1, ["x", "y"], "z")],
  )

  expect diary(farm) == ["z B", "z B -6", "z yard -20", "z A"]
}

test "growth that the ceiling cuts isn't feed, even to a merged herd that's picking a paddock" {
  capped = Paddock { ..paddock("A", 15, growth: 99), max_forage: 18 }
  expect diary(farm_of(1, [capped], [herd("x", 2)])) == ["x A -2"]

  herds: List<StartingHerd> = [herd("x", 1, "A"), herd("y", 1, "B")]
  expect diary(farm_of(1, [capped, paddock("B", 19)], herds, [merge_on(1, ["x", "y"], "z")]))
    == ["z B -1"]
}

test "a paddock that's still full when it's left only needs its rest days" {
  tall = Paddock { ..paddock("A", each(500, 900), rest_days: 2, regrowth: 400), max_forage: 500 }
  farm = farm_of(
    3,
    [tall, paddock("B", 999)],
    [herd("x", 1, "A"), herd("y", 1, "B")],
    [merge_on(1, ["x", "y"], "y"), split_on(1, "y", 1, "x")],
  )

  expect diary(farm) == ["x yard -10, y B", "x yard -10, y B", "x A, y B"]
}

test "a paddock that's taken over goes with the herd through that morning's regroupings" {
  farm = farm_of(
    2,
    [paddock("A", 100), paddock("B", 300), paddock("C", 200)],
    [herd("x", 1, "A"), herd("y", 1, "B"), herd("z", 1, "C")],
    [
      merge_on(2, ["x", "y"], "x"),
      :rename(Rename { date: april(2), herd: "x", to: "pair" }),
      merge_on(2, ["z", "pair"], "all"),
      split_on(2, "all", 2, "y"),
    ],
  )

  expect diary(farm) == ["x A, y B, z C", "all B, y yard -20"]
}

test "a hungrier herd doesn't push a merged one out of a paddock that needs no rest" {
  farm = farm_of(
    1,
    [paddock("A", 100, rest_days: 0)],
    [herd("big", 5), herd("x", 1, "A"), herd("y", 1)],
    [merge_on(1, ["x", "y"], "z")],
  )

  expect diary(farm) == ["big yard -50, z A"]
}

test "regroupings go by date, and those after the end have no effect" {
  renames = [(9, "c", "d"), (3, "b", "c"), (1, "a", "b")].map(((day, from, to)) => {
    Regrouping.rename(Rename { date: april(day), herd: from, to })
  })

  expect diary(farm_of(3, [paddock("P", 99)], [herd("a", 1)], renames)) == ["b P", "b P", "c P"]
  expect plan(farm_of(3, [], [herd("z", 1)], renames)) fails :bad_regrouping(_, :unknown_herd("a"))
}

// Listed last, the move is left out for this reason, and the plan is as it would be without it.
fn expect_left_out(farm: Farm, move: Move, reason: LeftOutReason) {
  result = plan(Farm { ..farm, moves: farm.moves + [move] })
  expect result.left_out == [LeftOutMove { move, reason }]
  expect result.pasture.rations == plan(farm).pasture.rations
}

fn expect_made(farm: Farm, moves: List<Move>, days: List<Text>) {
  asked = Farm { ..farm, moves }
  expect diary(asked) == days and plan(asked).left_out.is_empty()
}

test "a herd isn't sent to a paddock that lacks its rest days or its regrowth" {
  resting = each(
    paddock("B", 50, rest_days: 2, last_grazed: april(0)),
    paddock("B", 50, growth: 5, rest_days: 0, regrowth: 10, last_grazed: april(0)),
  )

  farm = farm_of(3, [paddock("A", 99), resting], [herd("x", 1, "A")])
  expect_left_out(farm, move_on(2, "x", "B"), :not_recovered)
  expect_made(farm, [move_on(3, "x", "B")], ["x A", "x A", "x B"])
}

test "a herd isn't sent in with another, or in behind one that has just left" {
  paddocks: List<Paddock> = [paddock("A", 99), paddock("B", 99), paddock("C", 99)]
  var farm = farm_of(2, paddocks, [herd("big", 2, "A"), herd("small", 1, "B")])
  expect_left_out(farm, move_on(2, "big", "B"), :occupied)

  farm.moves = [move_on(2, "small", "C")]
  expect_left_out(farm, move_on(2, "big", "C"), :occupied)
  expect_left_out(farm, move_on(2, "big", "B"), :not_recovered)
}

test "a move doesn't keep a herd past max_stay, or where it ran short" {
  (home, reason) = each(
    (Paddock { ..paddock("A", 99), max_stay: 1 }, LeftOutReason.max_stay_reached),
    (paddock("A", 0, growth: 9), LeftOutReason.not_recovered),
  )

  expect_left_out(farm_of(2, [home], [herd("x", 1, "A")]), move_on(2, "x", "A"), reason)
}

test "a herd that's sent, or kept where it is, runs short though a ready paddock has more" {
  home = each("A", "B")
  farm = farm_of(1, [paddock("A", 99), paddock("B", 8), paddock("C", 9)], [herd("x", 1, home)])
  expect_made(farm, [move_on(1, "x", "B")], ["x B -2"])
}

test "running short ends the stay of a herd that was sent, though the grass grows" {
  farm = farm_of(2, [paddock("A", 0, growth: 6), paddock("B", 1)], [herd("x", 1)])
  expect_made(farm, [move_on(1, "x", "A")], ["x A -4", "x B -9"])
}

test "a herd leaves its feed to go where it's sent, however little is there" {
  (forage, day) = each((8, "x B -2"), (0, "x B -10"))
  poor = paddock("B", KgPerHectare(forage))
  farm = farm_of(1, [paddock("A", 99), Paddock { ..poor, name: "C" }, poor], [herd("x", 1, "A")])
  expect_made(farm, [move_on(1, "x", "B")], [day])
}

test "a move isn't listed as left out if the herd ends up there anyway" {
  paddocks: List<Paddock> = [paddock("A", 99, rest_days: 0), paddock("B", 99)]
  farm = farm_of(1, paddocks, [herd("big", 2, "A"), herd("small", 1)])
  expect_made(farm, [move_on(1, "small", "A"), move_on(1, "big", "B")], ["big B, small A"])
}

test "a herd only makes way for one that's sent if it lacks a whole day's feed" {
  herds: List<StartingHerd> = [herd("big", 2, "A"), herd("small", 1)]
  fed = farm_of(1, [paddock("A", 15, growth: 5, rest_days: 0), paddock("B", 99)], herds)
  expect_left_out(fed, move_on(1, "small", "A"), :occupied)

  short = farm_of(1, [paddock("A", 15, growth: 4.9, rest_days: 0), paddock("B", 99)], herds)
  expect_made(short, [move_on(1, "small", "A")], ["big B, small A"])
}

test "two herds can't swap paddocks, since a move that's left out sends no herd away" {
  paddocks: List<Paddock> = [paddock("A", 99, rest_days: 0), paddock("B", 99, rest_days: 0)]
  farm = Farm {
    ..farm_of(1, paddocks, [herd("x", 1, "A"), herd("y", 1, "B")]),
    moves: [move_on(1, "x", "B"), move_on(1, "y", "A")],
  }

  expect diary(farm) == ["x A, y B"]
  expect plan(farm).left_out == farm.moves.map(move => LeftOutMove { move, reason: :occupied })
}

test "a merged herd only leaves the paddock that it took over if it's sent away itself" {
  farm = farm_of(
    1,
    [paddock("A", 99, rest_days: 0), paddock("B", 50), paddock("C", 20)],
    [herd("x", 1, "A"), herd("y", 1, "B"), herd("other", 1)],
    [merge_on(1, ["x", "y"], "z")],
  )

  expect_left_out(farm, move_on(1, "other", "A"), :occupied)
  expect_left_out(farm, move_on(1, "z", "B"), :not_recovered)
  expect_made(farm, [move_on(1, "z", "A")], ["other C, z A"])
  expect_made(farm, [move_on(1, "z", "C"), move_on(1, "other", "A")], ["other A, z C"])
}

test "moves after the end aren't checked, and all that are left out are listed by date" {
  far = move_on(900_000, "goats", "")
  soon = move_on(3, "x", "Hill")
  back = move_on(2, "x", "A")
  farm = Farm { ..farm_of(2, [paddock("A", 5)], [herd("x", 1)]), moves: [far, soon, back, soon] }
  expect plan(farm).left_out.map(each => (each.move, each.reason))
    == [(back, :not_recovered), (soon, :after_end), (soon, :after_end), (far, :after_end)]
}
