import ./herds { Rename }
import ./samples { april, farm_of, herd, paddock, season }

fn field_of(only: Paddock) -> Field { Opening(farm_of(10, [only], [])).fields[0] }

test "amounts per hectare are multiplied by the area, exactly" {
  field = field_of(Paddock { ..paddock("A", 1000.1, growth: 0.1, regrowth: 800), area: 2.25 })
  expect field.forage == 2250.225 and field.daily_growth == 0.225 and field.regrowth == 1800
}

test "what an earlier grazing left is worked out from the growth since" {
  expect field_of(paddock("A", 100, growth: 10, last_grazed: april(0))).last_grazing
    == Grazing { day: -1, herd: none, left: 100 }
  expect field_of(paddock("A", 100, growth: 10, last_grazed: april(-3))).last_grazing
    == Grazing { day: -4, herd: none, left: 70 }
  expect field_of(paddock("A", 100, growth: 10, last_grazed: april(-50))).last_grazing
    == Grazing { day: -51, herd: none, left: 0 }
}

test "each day since an earlier grazing counts at its own season's rate, rounded down" {
  seasons: List<Season> = [
    season(-90, 900),
    season(-4, 50),
    season(-1, 0),
    season(0, 199),
    season(1, 900),
  ]
  grazed = Paddock { ..paddock("A", 100, growth: 0.3, last_grazed: april(-4)), area: 2, seasons }
  expect field_of(grazed).last_grazing?.left == 198.6  // It grew 0.2, 0.2, 0 and 1 kg.
}

test "seasons have to be in order, whether or not they're used" {
  seasons: List<Season> = [season(-9, 50), season(99, 50), season(each(99, 98), 50)]
  own = Paddock { ..paddock("A", 100), seasons: [] }
  expect Opening(Farm { ..farm_of(1, [own], []), seasons }) fails :season_out_of_order(_, none)
  expect field_of(Paddock { ..own, seasons }) fails :season_out_of_order(_, some("A"))
}

test "forage_left replaces the estimate, whether it's more or less" {
  (cover, left): (Cover, Kg) = each((0, 0), (10.1, 22.725), (100, 225))
  grazed = paddock("A", 100, growth: 10, last_grazed: april(-3))
  expect field_of(Paddock { ..grazed, area: 2.25, forage_left: cover }).last_grazing
    == Grazing { day: -4, herd: none, left }
}

test "forage_left is checked where a herd starts, and has no other effect" {
  grazed = Paddock { ..paddock("A", 100, last_grazed: april(-50)), forage_left: 20 }
  cows: List<StartingHerd> = [herd("cows", 1, starts_in: "A")]
  expect Opening(farm_of(1, [grazed], cows)).fields
    == Opening(farm_of(1, [paddock("A", 100)], cows)).fields

  too_much = Paddock { ..grazed, forage_left: 100.1 }
  undated = Paddock { ..grazed, last_grazed: none }
  expect Opening(farm_of(1, [too_much], cows)) fails :forage_left_above_forage("A")
  expect Opening(farm_of(1, [undated], cows)) fails :forage_left_undated("A")
}

test "a paddock that a herd starts in was grazed the day before" {
  paddocks: List<Paddock> = [paddock("A", 100, last_grazed: april(-50))]
  opening = Opening(farm_of(10, paddocks, [herd("ewes", 1), herd("cows", 1, starts_in: "A")]))
  expect opening.fields[0].last_grazing
    == Grazing { day: -1, herd: opening.herds.all[1].id, left: 100 }
}

test "a farm that contradicts itself is refused" {
  a = paddock("A", 100)
  expect Opening(farm_of(0, [a], [])) fails :ends_before_start
  expect Opening(farm_of(1, [a, a], [])) fails :repeated_paddock("A")
  expect Opening(farm_of(1, [a], [herd("x", 1, "B")])) fails :unknown_paddock("B")
  expect Opening(farm_of(1, [a], [herd("x", 1, "A"), herd("y", 1, "A")])) fails :shared_paddock("A")
  expect Opening(farm_of(1, [a], [herd("x", 1), herd("x", 2)])) fails :bad_herd(:name_taken("x"))
  expect field_of(paddock("A", 100, last_grazed: april(1))) fails :grazed_after_start("A")

  early = Rename { date: april(0), herd: "x", to: "y" }
  expect Opening(farm_of(1, [a], [herd("x", 1)], [:rename(early)])) fails :regrouping_before_start(
    _
  )
}

test "only spaces at the ends, and the case of A to Z, are ignored in a paddock's name" {
  (one, other) = each(("A B", "A  B"), ("É", "é"), ("A", "A\t"), ("A", "A\u{A0}"), ("A", "theyard"))
  opening = Opening(farm_of(1, [paddock(one, 1), paddock(other, 1)], []))
  expect opening.fields[0].name == one and opening.fields[1].name == other
}

test "a herd's name and its paddock are compared exactly" {
  expect Opening(farm_of(1, [], [herd("x", 1), herd("X ", 1)])).herds.all.size == 2
  expect Opening(farm_of(1, [paddock("A", 1)], [herd("x", 1, "a")])) fails :unknown_paddock("a")
}

test "amounts that would overflow during the plan are refused" {
  expect field_of(paddock("A", 10_000_000_000_000_000)) fails :too_much_forage("A")
  expect field_of(paddock("A", 0, growth: 1_000_000_000_000_000)) fails :too_much_forage("A")
  expect Opening(farm_of(10, [], [herd("x", 100_000_000_000_000)])) fails :too_much_demand
}
