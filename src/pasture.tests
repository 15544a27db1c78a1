import ./animals { Animals }
import ./seasons { Seasons }
import ./units { RestDays }

const cows = Herd { id: 0, name: "cows", animals: Animals(10, 10) }
const ewes = Herd { id: 1, name: "ewes", animals: Animals(10, 2) }

// One paddock, which grows 10 kg a day.
fn pasture(forage: Kg, rest_days: RestDays, regrowth: Kg) -> Pasture {
  var fresh = Pasture([
    Field {
      name: "P",
      area: 1,
      forage,
      daily_growth: 10,
      rest_days,
      regrowth,
      last_grazing: none,
      seasons: Seasons([]),
    },
  ])

  fresh.start_day(0)
  fresh
}

test "rest days are the whole days between two grazings" {
  var grazed = pasture(500, rest_days: 3, regrowth: 0)
  grazed.feed(cows, cows.id, 0, 0)
  herd = each(cows, ewes)
  expect grazed.on_offer(0, herd.id, 3) == 0
  expect grazed.on_offer(0, herd.id, 4) == 450
}

test "regrowth is counted on top of what was left" {
  var grazed = pasture(500, rest_days: 1, regrowth: 50)
  grazed.feed(cows, cows.id, 0, 0)
  expect grazed.on_offer(0, ewes.id, 5) == 0
  expect grazed.on_offer(0, ewes.id, 6) == 470
}

test "a paddock with no known grazing only needs its regrowth" {
  ungrazed = pasture(30, rest_days: 99, regrowth: 50)
  expect ungrazed.on_offer(0, cows.id, 1) == 0
  expect ungrazed.on_offer(0, cows.id, 2) == 60
}

test "only the herd that's in a paddock may go on grazing it" {
  var grazed = pasture(500, rest_days: 3, regrowth: 0)
  grazed.feed(cows, cows.id, 0, 0)
  expect grazed.on_offer(0, cows.id, 1) == 420
  expect grazed.on_offer(0, ewes.id, 1) == 0
}

test "a paddock that needs no rest still takes one herd a day" {
  var grazed = pasture(500, rest_days: 0, regrowth: 0)
  grazed.feed(cows, cows.id, 0, 0)
  expect grazed.on_offer(0, each(cows, ewes).id, 0) == 0
  expect grazed.on_offer(0, ewes.id, 1) == 420
}

test "a herd that runs short eats what there is, and has to leave" {
  var grazed = pasture(30, rest_days: 3, regrowth: 0)
  grazed.feed(cows, cows.id, 0, 0)
  expect grazed.on_offer(0, cows.id, 1) == 0

  grazed.feed(cows, cows.id, 1, none)
  expect grazed.rations.map(ration => (ration.place, ration.eaten, ration.short))
    == [(:paddock(Visit { field: 0, before: 30, after: 0 }), 40, 60), (:yard, 0, 100)]
}
