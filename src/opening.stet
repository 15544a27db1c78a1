// Works out how things stand on the first morning of a plan. checks.stet has the checks on its
// farm.
part checks

import time { Date }
import ./animals { Animals }
import ./farm { Farm, FarmError, Paddock, Season, StartingHerd }
import ./grass { Field, Grazing, seasonal_total }
import ./herds { HerdId, Herds }
import ./rolls { starting_roll }
import ./seasons { Period, Seasons }
import ./units { Cover, Day, Kg, Name, times }

pub data Opening { fields: List<Field>, herds: Herds }

pub fn Opening.new(farm: Farm) -> Opening {
  claim if succeeds {
    has_all_animals(result.herds, farm) and has_all_paddocks(result.fields, farm)
  }

  claim if succeeds { result.herds.roll() == starting_roll(farm.herds) }

  // A farm that contradicts itself is refused, and any other only for an amount that's too large.
  claim if succeeds { is_consistent(farm) }
  claim if is_consistent(farm) {
    succeeds or fails FarmError.too_much_demand or fails FarmError.too_much_forage(_)
  }

  claim if is_consistent(farm) and is_countable(farm) { succeeds }

  check_dates(farm)
  check_demand(farm)
  check_names(farm.paddocks)
  check_arrivals(farm)
  check_seasons(farm.seasons, none)
  check_herds(farm)

  (herds, occupants) = place_herds(farm)
  farm_seasons = by_day(farm.seasons, farm)

  // Each paddock is set up before the next is checked, so that a refusal names the first one that's
  // either mistaken or too large.
  fields = farm.paddocks.map(paddock => {
    check_paddock(paddock, farm)
    field = ungrazed_field(paddock, farm, farm_seasons)
    check_growth(field, farm)
    with_past(field, paddock, occupants.get(paddock.name), farm)
  })

  Opening { fields, herds }
}

// The herd that starts in a paddock.
data Occupant { id: HerdId, since: Date? }

// Returns the herds, and the occupant of each paddock that has one.
fn place_herds(farm: Farm) -> (Herds, Map<Text, Occupant>) {
  proved require herds_have_room(farm.herds, farm.paddocks)

  claim has_all_animals(result.0, farm) and result.0.roll() == starting_roll(farm.herds)
  claim every name: Name { is_occupant(result.1.get(name), farm.herds, name) }

  var herds = Herds(), occupants = Map<Text, Occupant>()
  for at, herd in farm.herds {
    // The herds so far have all of their animals, and all of their need.
    invariant herds.total_head() == head_of(farm.herds[..at])
    invariant herds.total_grams() == grams_of(farm.herds[..at])
    invariant Int(herds.next_id) == at and herds.roll() == starting_roll(farm.herds[..at])
    invariant herds.all.size == at and every i in 0..at { herds.all[i].name == farm.herds[i].name }
    invariant every name: Name { is_occupant(occupants.get(name), farm.herds[..at], name) }

    // This rules out the panic below.
    prove not herds.has(herd.name)

    animals = Animals(herd.head, herd.appetite)
    id = herds.add(herd.name, animals) catch _ { panic("check_herds refuses a repeated name") }
    if herd.paddock is some(name) { occupants[name] = Occupant { id, since: herd.since } }
  }

  (herds, occupants)
}

// The paddock's amounts for its whole area, as if nothing had grazed it before the start.
fn ungrazed_field(paddock: Paddock, farm: Farm, farm_seasons: Seasons) -> Field {
  proved require is_possible(paddock, farm)
  proved require farm_seasons.periods.value == as_periods(farm.seasons, farm.start)

  claim succeeds == has_countable_amounts(paddock)
  claim if succeeds {
    describes(result, paddock, farm) and result.last_grazing is none
  }

  Field {
    name: paddock.name,
    area: paddock.area,
    forage: over_area(paddock.forage, paddock),
    daily_growth: over_area(paddock.growth, paddock),
    rest_days: paddock.rest_days,
    regrowth: over_area(paddock.regrowth, paddock),
    last_grazing: none,
    seasons: if paddock.seasons is some(own) { by_day(own, farm) } else { farm_seasons },
    ceiling: if paddock.max_forage is some(cover) { over_area(cover, paddock) } else { none },
    max_stay: paddock.max_stay,
  }
}

// Adds the paddock's last grazing before the start, which is still going on if it has an occupant.
fn with_past(take field: Field, paddock: Paddock, occupant: Occupant?, farm: Farm) -> Field {
  proved require is_possible(paddock, farm) and have_possible_arrivals(farm)
  proved require describes(field, paddock, farm) and field.last_grazing is none
  proved require is_occupant(occupant, farm.herds, paddock.name)

  claim opens_as(result, paddock, farm)

  if occupant is some(herd) {
    last_grazing = Grazing { day: -1, herd: herd.id, left: field.forage }
    return Field { ..field, last_grazing, days_grazed: -farm.day_of(herd.since else farm.start) }
  }

  date = paddock.last_grazed else return field
  day = farm.day_of(date)
  left = if paddock.forage_left is some(cover) {
    // It's no more than `forage`, so it can be counted too.
    Kg.units(cover.units * paddock.area.units)
  } else {
    field.forage - estimated_regrowth(field, day)
  }

  Field { ..field, last_grazing: Grazing { day, herd: none, left } }
}

// No more can have grown back than is standing now, whatever the estimate says. One that's too
// large to count is more than that too. A ceiling only cut any if the paddock is now full, and then
// it needs no regrowth.
fn estimated_regrowth(field: Field, last_grazed: Day) -> Kg {
  min(field.forage, field.growth_between(last_grazed + 1, 0) else field.forage)
}

fn by_day(seasons: [Season], farm: Farm) -> Seasons {
  proved require follow_in_order(seasons)

  claim result.periods.value == as_periods(seasons, farm.start)

  Seasons(seasons.map(season => {
    Period { first_day: farm.day_of(season.from), percent: season.percent }
  }))
}

spec fn seasons_of(paddock: Paddock, farm: Farm) -> [Season] { paddock.seasons else farm.seasons }

spec fn as_periods(seasons: [Season], start: Date) -> [Period] {
  seasons.map(season => {
    Period { first_day: time.days_between(start, season.from), percent: season.percent }
  })
}

// What a paddock's seasons let it grow between two mornings, before any ceiling, as in
// `Field.grams_between`.
spec fn grams_between(paddock: Paddock, farm: Farm, from: Int, to: Int) -> Int {
  periods = as_periods(seasons_of(paddock, farm), farm.start)
  seasonal_total(paddock.growth.units, paddock.area.units, periods, from, to)
}

pub spec fn head_of(herds: [StartingHerd]) -> Int { herds.sum(herd => herd.head) }

pub spec fn grams_of(herds: [StartingHerd]) -> Int {
  herds.sum(herd => herd.head * herd.appetite.units)
}

pub spec fn has_all_animals(herds: Herds, farm: Farm) -> Bool {
  herds.total_head() == head_of(farm.herds) and herds.total_grams() == grams_of(farm.herds)
}

pub spec fn has_all_paddocks(fields: [Field], farm: Farm) -> Bool {
  fields.size == farm.paddocks.size
    and every at, field in fields { opens_as(field, farm.paddocks[at], farm) }
}

spec fn opens_as(field: Field, paddock: Paddock, farm: Farm) -> Bool {
  describes(field, paddock, farm)
    and starts_as(field, paddock, occupant_of(farm.herds, paddock.name), farm)
    and field.days_grazed == days_since_arrival(farm, paddock.name)
}

spec fn describes(field: Field, paddock: Paddock, farm: Farm) -> Bool {
  field.name == paddock.name
    and field.area == paddock.area
    and field.rest_days == paddock.rest_days
    and field.max_stay == paddock.max_stay
    and field.forage.units == paddock.forage.units * paddock.area.units
    and field.daily_growth.units == paddock.growth.units * paddock.area.units
    and field.regrowth.units == paddock.regrowth.units * paddock.area.units
    and field.seasons.periods.value == as_periods(seasons_of(paddock, farm), farm.start)
    and if paddock.max_forage is some(cover) {
      field.ceiling is some(ceiling) and ceiling.units == cover.units * paddock.area.units
    } else {
      field.ceiling is none
    }
}

// The days from `since` until the start, for the herd that starts in this paddock.
spec fn days_since_arrival(farm: Farm, paddock: Name) -> Int {
  at = farm.herds.find_where(herd => herd.paddock == paddock) else return 0
  time.days_between(farm.herds[at].since else farm.start, farm.start)
}

// Where a paddock's recovery stands on the first morning. With a herd in it, it has had no rest and
// no regrowth. Otherwise it's nobody's, and has regrown by all that's above `forage_left`, or
// without that, by its season's growth on each whole day since `last_grazed`.
spec fn starts_as(field: Field, paddock: Paddock, occupant: HerdId?, farm: Farm) -> Bool {
  last = field.last_grazing else return occupant is none and paddock.last_grazed is none
  if last.herd != occupant { return false }
  if occupant is not none { return last.day == -1 and last.left == field.forage }
  date = paddock.last_grazed else return false
  days_rested = time.days_between(date, farm.start) - 1
  days_rested >= 0
    and last.day == -1 - days_rested
    and last.left.units
      == if paddock.forage_left is some(left) {
        left.units * paddock.area.units
      } else {
        max(0, field.forage.units - grams_between(paddock, farm, -days_rested, 0))
      }
}

// A starting herd's id is its position in the farm's list.
spec fn occupant_of(herds: [StartingHerd], paddock: Name) -> HerdId? {
  at = try herds.find_where(herd => herd.paddock == paddock)
  HerdId(at)
}

spec fn is_occupant(occupant: Occupant?, herds: [StartingHerd], paddock: Name) -> Bool {
  at = herds.find_where(herd => herd.paddock == paddock) else return occupant is none
  occupant is some(found) and Int(found.id) == at and found.since == herds[at].since
}
