// The proofs only cover calls that return, so these look for a farm that overflows instead.
import random { Rng }
import ./farm { Paddock, StartingHerd }
import ./herds { Merge }
import ./planner { plan }
import ./report
import ./samples { april, farm_of, herd, paddock, season }
import ./units { Hectares, Kg, KgPerHectare, Name }

// Either a small number, or one that's close to overflowing when it's multiplied by a small one.
fn amount(edit rng: Rng) -> Int {
  if rng.below(4) > 0 { 1 + rng.below(3) } else { Int.max_value() / (1 + rng.below(16)) }
}

test "a farm with huge amounts is planned and printed, or refused as too large" (seed: u64) {
  var rng = random.new(seed), farm = farm_of(1 + rng.below(4), [], [])
  names: List<Name> = ["x", "y"]
  for name in names {
    var field = Paddock {
      name,
      area: Hectares.units(amount(edit rng)),
      forage: KgPerHectare.units(amount(edit rng) - 1),
      growth: KgPerHectare.units(amount(edit rng) - 1),
      rest_days: amount(edit rng) - 1,
      regrowth: KgPerHectare.units(amount(edit rng) - 1),
      last_grazed: if rng.below(2) == 0 { april(-rng.below(9)) } else { none },
    }

    if field.last_grazed is not none and rng.below(2) == 0 {
      field.forage_left = KgPerHectare.units(field.forage.units / amount(edit rng))
    }

    if rng.below(2) == 0 {
      field.seasons = [-3, 2, 4].map(day => season(day, [0, 100, amount(edit rng)][rng.below(3)]))
    }

    if rng.below(2) == 0 {
      field.max_forage = max(field.regrowth, KgPerHectare.units(amount(edit rng) - 1))
    }

    if field.rest_days > 0 and rng.below(2) == 0 { field.max_stay = amount(edit rng) }
    farm.paddocks.push(field)
    farm.herds.push(StartingHerd {
      name,
      head: amount(edit rng),
      appetite: Kg.units(amount(edit rng)),
      paddock: if rng.below(2) == 0 { name } else { none },
    })
  }

  farm.regroupings.push(:merge(Merge { date: april(1 + rng.below(5)), herds: names, into: "z" }))
  result = plan(farm) catch problem {
    expect problem is :too_much_demand | :too_much_forage(_)
    return
  }

  expect report.render(result).starts_with("Moves")
}

test "the most forage that can be counted is planned, and any more is refused" {
  most = Paddock {
    ..paddock("A", KgPerHectare.units(Int.max_value() - 3), growth: 0.1),
    area: 0.01,
  }

  expect plan(farm_of(3, [most], [herd("x", 1)])).shortfalls().is_empty()
  expect plan(farm_of(4, [most], [herd("x", 1)])) fails :too_much_forage("A")
}

test "a paddock isn't too large for having rested a long time" {
  rested = paddock("A", 1000, growth: 10_000_000_000_000, last_grazed: april(-2000))
  expect plan(farm_of(4, [rested], [herd("x", 1)])).shortfalls().is_empty()
}

test "a season only makes a paddock too large if it grows too much during the plan" {
  most = Int.max_value()
  rested = paddock("A", 1000, growth: 10, regrowth: 1000, last_grazed: april(-50))
  outside = Paddock { ..rested, seasons: [season(-9, most), season(1, 100), season(5, most)] }
  expect plan(farm_of(4, [outside], [herd("x", 1)])).shortfalls().is_empty()
  expect plan(farm_of(5, [outside], [herd("x", 1)])) fails :too_much_forage("A")

  tiny = Paddock { ..paddock("A", 0, growth: 5), area: 0.01, seasons: [season(1, most)] }
  expect plan(farm_of(2, [tiny], [herd("x", 1)])).shortfalls().is_empty()
}

test "under a ceiling, no growth is too much to count" {
  percent = each(100, 100_000_000_000_000_000, Int.max_value())
  lush = Paddock {
    ..paddock("A", 0, growth: 9_000_000_000_000_000),
    max_forage: 50,
    seasons: [season(1, percent)],
  }

  expect plan(farm_of(3, [lush], [herd("x", 1)])).stays().map(stay => stay.paddock?.after) == [40]
  expect plan(
    farm_of(3, [Paddock { ..lush, max_forage: 10_000_000_000_000_000 }], [])
  ) fails :too_much_forage("A")
}

test "the most demand that can be counted is planned, and any more is refused" {
  most = StartingHerd { name: "x", head: Int.max_value() / 7, appetite: 0.001 }
  expect plan(farm_of(7, [], [most])).shortfalls().sum(day => day.short.units) == Int.max_value()
  expect plan(farm_of(8, [], [most])) fails :too_much_demand
}
