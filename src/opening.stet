// Checks a farm, and works out how things stand on the first morning of its plan.
import time { Date }
import ./animals { Animals }
import ./farm { Farm, FarmError, Paddock, Season, StartingHerd }
import ./grass { Field, Grazing, seasonal_total }
import ./herds { HerdId, Herds }
import ./rolls { starting_roll }
import ./seasons { Period, Seasons }
import ./units { Cover, Kg, Name, times }

pub data Opening { fields: List<Field>, herds: Herds }

pub fn Opening.new(farm: Farm) -> Opening {
  claim if succeeds {
    has_all_animals(result.herds, farm) and has_all_paddocks(result.fields, farm)
  }

  claim if succeeds { result.herds.roll() == starting_roll(farm.herds) }

  // A farm that contradicts itself is refused, and any other only for an amount that's too large.
  claim if succeeds { is_consistent(farm) }
  claim if is_consistent(farm) {
    succeeds or fails FarmError.too_much_demand or fails FarmError.too_much_forage(_)
  }

  claim if is_consistent(farm) and is_countable(farm) { succeeds }

  check_dates(farm)
  if total_demand(farm) is none { fail FarmError.too_much_demand }
  check_names(farm.paddocks)
  check_arrivals(farm)
  farm_seasons = checked_seasons(farm, farm.seasons, none)

  var occupants = Map<Text, HerdId?>()
  for at, paddock in farm.paddocks {
    invariant every name: Name {
      occupants.has(name) == farm.paddocks[..at].any(each => each.name == name)
    }

    // No herd has been placed yet.
    invariant every _, occupant in occupants { occupant is none }

    occupants[paddock.name] = none
  }

  var herds = Herds()
  for at, herd in farm.herds {
    // The herds so far have all of their animals, and all of their need.
    invariant herds.total_head() == head_of(farm.herds[..at])
    invariant herds.total_grams() == grams_of(farm.herds[..at])
    invariant Int(herds.next_id) == at and herds.roll() == starting_roll(farm.herds[..at])
    invariant herds.all.size == at and every i in 0..at { herds.all[i].name == farm.herds[i].name }
    invariant herds_have_room(farm.herds[..at], farm.paddocks)
    invariant every name: Name {
      occupants.has(name) == farm.paddocks.any(each => each.name == name)
    }

    invariant every name: Name {
      if occupants.get(name) is some(occupant) { occupant == occupant_of(farm.herds[..at], name) }
    }

    prove if farm.herds.all_distinct(each => each.name) { not herds.has(herd.name) }
    animals = Animals(herd.head, herd.appetite)
    id = herds.add(herd.name, animals) catch problem { fail FarmError.bad_herd(problem) }
    name = herd.paddock else continue
    prove if herds_have_room(farm.herds, farm.paddocks) {
      occupants.has(name) and occupant_of(farm.herds[..at], name) is none
    }

    edit occupant = occupants.get(name) else fail FarmError.unknown_paddock(name)
    if occupant is not none { fail FarmError.shared_paddock(name) }
    occupant = id
  }

  fields = farm.paddocks.map(paddock => {
    opening_field(farm, paddock, farm_seasons, occupants[paddock.name])
      else fail FarmError.too_much_forage(paddock.name)
  })

  Opening { fields, herds }
}

pub spec fn is_consistent(farm: Farm) -> Bool {
  has_dates_in_order(farm)
    and farm.paddocks.all_distinct(paddock => paddock.name)
    and have_clear_names(farm.paddocks)
    and herds_have_room(farm.herds, farm.paddocks)
    and have_possible_arrivals(farm)
    and follow_in_order(farm.seasons)
    and every paddock in farm.paddocks { is_possible(paddock, farm) }
}

spec fn is_possible(paddock: Paddock, farm: Farm) -> Bool {
  has_possible_past(paddock, farm.start)
    and has_possible_limits(paddock)
    and follow_in_order(seasons_of(paddock, farm))
}

spec fn have_possible_arrivals(farm: Farm) -> Bool {
  every herd in farm.herds {
    if herd.since is some(date) {
      herd.paddock is not none and time.days_between(date, farm.start) > 0
    }
  }
}

spec fn follow_in_order(seasons: [Season]) -> Bool {
  every at in 1..seasons.size { seasons[at - 1].from < seasons[at].from }
}

spec fn seasons_of(paddock: Paddock, farm: Farm) -> [Season] { paddock.seasons else farm.seasons }

spec fn as_periods(seasons: [Season], start: Date) -> [Period] {
  seasons.map(season => {
    Period { first_day: time.days_between(start, season.from), percent: season.percent }
  })
}

// What a paddock's seasons let it grow between two mornings.
spec fn grams_grown(paddock: Paddock, farm: Farm, from: Int, to: Int) -> Int {
  periods = as_periods(seasons_of(paddock, farm), farm.start)
  seasonal_total(paddock.growth.units, paddock.area.units, periods, from, to)
}

spec fn have_clear_names(paddocks: [Paddock]) -> Bool {
  paddocks.all_distinct(paddock => paddock.name.trim_chars(" ").lower_ascii())
    and every paddock in paddocks { paddock.name.trim_chars(" ").lower_ascii() != "the yard" }
}

spec fn has_possible_past(paddock: Paddock, start: Date) -> Bool {
  date = paddock.last_grazed else return paddock.forage_left is none
  time.days_between(date, start) > 0
    and if paddock.forage_left is some(left) { left <= paddock.forage }
}

spec fn has_possible_limits(paddock: Paddock) -> Bool {
  (paddock.max_stay is none or paddock.rest_days > 0)
    and if paddock.max_forage is some(ceiling) { ceiling >= paddock.regrowth }
}

// In grams, an Int can hold all that the herds need during the plan, and each paddock's amounts.
pub spec fn is_countable(farm: Farm) -> Bool {
  grams_of(farm.herds) * days_of(farm) <= Int.max_value()
    and every paddock in farm.paddocks { has_countable_forage(paddock, farm) }
}

spec fn has_countable_forage(paddock: Paddock, farm: Farm) -> Bool {
  area = paddock.area.units
  most = if paddock.max_forage is some(ceiling) {
    max(paddock.forage.units * area, ceiling.units * area)
  } else {
    paddock.forage.units * area + grams_grown(paddock, farm, 0, days_of(farm))
  }

  most <= Int.max_value()
    and paddock.growth.units * area <= Int.max_value()
    and paddock.regrowth.units * area <= Int.max_value()
}

spec fn days_of(farm: Farm) -> Int { time.days_between(farm.start, farm.end) + 1 }

spec fn has_dates_in_order(farm: Farm) -> Bool {
  farm.start <= farm.end
    and (every regrouping in farm.regroupings { regrouping.date() >= farm.start })
    and every move in farm.moves { move.date >= farm.start }
}

// Each has a name of its own, and any that starts in a paddock has a real one to itself.
spec fn herds_have_room(herds: [StartingHerd], paddocks: [Paddock]) -> Bool {
  herds.all_distinct(herd => herd.name) and every at, herd in herds {
    if herd.paddock is some(name) {
      paddocks.any(paddock => paddock.name == name)
        and every other in herds[..at] { other.paddock != name }
    }
  }
}

pub spec fn head_of(herds: [StartingHerd]) -> Int { herds.sum(herd => herd.head) }

pub spec fn grams_of(herds: [StartingHerd]) -> Int {
  herds.sum(herd => herd.head * herd.appetite.units)
}

pub spec fn has_all_animals(herds: Herds, farm: Farm) -> Bool {
  herds.total_head() == head_of(farm.herds) and herds.total_grams() == grams_of(farm.herds)
}

pub spec fn has_all_paddocks(fields: [Field], farm: Farm) -> Bool {
  fields.size == farm.paddocks.size and every at, field in fields {
    paddock = farm.paddocks[at]
    describes(field, paddock, farm)
      and starts_as(field, paddock, occupant_of(farm.herds, paddock.name), farm)
  }
}

spec fn describes(field: Field, paddock: Paddock, farm: Farm) -> Bool {
  field.name == paddock.name
    and field.area == paddock.area
    and field.rest_days == paddock.rest_days
    and field.max_stay == paddock.max_stay
    and field.days_grazed == days_since_arrival(farm, paddock.name)
    and field.forage.units == paddock.forage.units * paddock.area.units
    and field.daily_growth.units == paddock.growth.units * paddock.area.units
    and field.regrowth.units == paddock.regrowth.units * paddock.area.units
    and field.seasons.periods.value == as_periods(seasons_of(paddock, farm), farm.start)
    and if paddock.max_forage is some(cover) {
      field.ceiling is some(ceiling) and ceiling.units == cover.units * paddock.area.units
    } else {
      field.ceiling is none
    }
}

// The days from `since` until the start, for the herd that starts in this paddock.
spec fn days_since_arrival(farm: Farm, paddock: Name) -> Int {
  at = farm.herds.find_where(herd => herd.paddock == paddock) else return 0
  time.days_between(farm.herds[at].since else farm.start, farm.start)
}

// Where a paddock's recovery stands on the first morning. With a herd in it, it has had no rest and
// no regrowth. Otherwise it's nobody's, and has regrown by all that's above `forage_left`, or
// without that, by its season's growth on each whole day since `last_grazed`.
spec fn starts_as(field: Field, paddock: Paddock, occupant: HerdId?, farm: Farm) -> Bool {
  last = field.last_grazing else return occupant is none and paddock.last_grazed is none
  if last.herd != occupant { return false }
  if occupant is not none { return last.day == -1 and last.left == field.forage }
  date = paddock.last_grazed else return false
  days_rested = time.days_between(date, farm.start) - 1
  days_rested >= 0
    and last.day == -1 - days_rested
    and last.left.units
      == if paddock.forage_left is some(left) {
        left.units * paddock.area.units
      } else {
        max(0, field.forage.units - grams_grown(paddock, farm, -days_rested, 0))
      }
}

// A starting herd's id is its position in the farm's list.
spec fn occupant_of(herds: [StartingHerd], paddock: Name) -> HerdId? {
  at = try herds.find_where(herd => herd.paddock == paddock)
  HerdId(at)
}

fn check_dates(farm: Farm) {
  claim succeeds == has_dates_in_order(farm)

  if farm.end < farm.start { fail FarmError.ends_before_start }

  // There's no telling whether the starting herds already show an earlier regrouping.
  for regrouping in farm.regroupings {
    if regrouping.date() < farm.start { fail FarmError.regrouping_before_start(regrouping.date()) }
  }

  for move in farm.moves {
    if move.date < farm.start { fail FarmError.move_before_start(move.date) }
  }
}

fn check_arrivals(farm: Farm) {
  claim succeeds == have_possible_arrivals(farm)

  for herd in farm.herds {
    date = herd.since else continue
    if herd.paddock is none { fail FarmError.since_without_paddock(herd.name) }
    if farm.day_of(date) >= 0 { fail FarmError.since_after_start(herd.name) }
  }
}

// Two names that look alike may be one piece of ground, which would then be grazed with no rest.
fn check_names(paddocks: [Paddock]) {
  claim succeeds == have_clear_names(paddocks)

  var spellings = Map<Text, Name>()
  for at, paddock in paddocks {
    invariant have_clear_names(paddocks[..at])
    invariant every seen: Text {
      spellings.has(seen)
        == paddocks[..at].any(each => each.name.trim_chars(" ").lower_ascii() == seen)
    }

    key = paddock.name.trim_chars(" ").lower_ascii()
    if key == "the yard" { fail FarmError.paddock_named_yard(paddock.name) }
    if spellings.get(key) is some(earlier) {
      if earlier == paddock.name { fail FarmError.repeated_paddock(paddock.name) }
      fail FarmError.lookalike_paddock(paddock.name)
    }

    spellings[key] = paddock.name
  }
}

// `owner` is the paddock that they belong to, unless they're the farm's.
fn checked_seasons(farm: Farm, seasons: [Season], owner: Text?) -> Seasons {
  claim succeeds == follow_in_order(seasons)
  claim if succeeds { result.periods.value == as_periods(seasons, farm.start) }

  for at in 1..seasons.size {
    date = seasons[at].from
    if date <= seasons[at - 1].from { fail FarmError.season_out_of_order(date, owner) }
  }

  Seasons(seasons.map(season => {
    Period { first_day: farm.day_of(season.from), percent: season.percent }
  }))
}

// All that the herds need during the plan, or none if that overflows. If it doesn't, nor does any
// head count, daily need or total of shortfalls.
fn total_demand(farm: Farm) -> Kg? {
  claim if days_of(farm) > 0 and result is none {
    grams_of(farm.herds) * days_of(farm) > Int.max_value()
  }

  var daily: Kg = 0
  for herd in farm.herds {
    daily = try daily.checked_add(try times(herd.appetite, herd.head))
  }

  times(daily, farm.day_count())
}

// Returns none if the forage could overflow during the plan.
fn opening_field(farm: Farm, paddock: Paddock, farm_seasons: Seasons, occupant: HerdId?) -> Field? {
  proved require have_possible_arrivals(farm) and follow_in_order(farm.seasons)
  proved require farm_seasons.periods.value == as_periods(farm.seasons, farm.start)
  proved require occupant == occupant_of(farm.herds, paddock.name)

  claim succeeds == is_possible(paddock, farm)
  claim if succeeds and result is some(field) {
    describes(field, paddock, farm) and starts_as(field, paddock, occupant, farm)
  }

  claim if succeeds and days_of(farm) > 0 {
    (result is not none) == has_countable_forage(paddock, farm)
  }

  if paddock.last_grazed is some(date) and farm.day_of(date) >= 0 {
    fail FarmError.grazed_after_start(paddock.name)
  }

  if paddock.forage_left is some(left) {
    if paddock.last_grazed is none { fail FarmError.forage_left_undated(paddock.name) }
    if left > paddock.forage { fail FarmError.forage_left_above_forage(paddock.name) }
  }

  if paddock.max_forage is some(ceiling) and ceiling < paddock.regrowth {
    fail FarmError.ceiling_below_regrowth(paddock.name)
  }

  // With no rest, a herd that had to leave could walk straight back in.
  if paddock.max_stay is not none and paddock.rest_days == 0 {
    fail FarmError.max_stay_without_rest(paddock.name)
  }

  seasons = if paddock.seasons is some(own) {
    checked_seasons(farm, own, paddock.name)
  } else {
    farm_seasons
  }

  forage = try over_area(paddock.forage, paddock)
  var field = Field {
    name: paddock.name,
    area: paddock.area,
    forage,
    daily_growth: try over_area(paddock.growth, paddock),
    rest_days: paddock.rest_days,
    regrowth: try over_area(paddock.regrowth, paddock),
    last_grazing: none,
    seasons,
    max_stay: paddock.max_stay,
  }

  if paddock.max_forage is some(ceiling) {
    field.ceiling = try over_area(ceiling, paddock)
  } else {
    _ = try forage.checked_add(try field.growth_between(0, farm.day_count()))
  }

  field.last_grazing = if occupant is not none {
    Grazing { day: -1, herd: occupant, left: forage }
  } else if paddock.last_grazed is some(date) {
    day = farm.day_of(date)
    left = if paddock.forage_left is some(cover) {
      try over_area(cover, paddock)
    } else {
      // No more can have grown back than is standing now, whatever the estimate says. One that's
      // too large to count is more than that too. A ceiling only cut any if the paddock is now
      // full, and then it needs no regrowth.
      forage - min(forage, field.growth_between(day + 1, 0) else forage)
    }

    Grazing { day, herd: none, left }
  } else {
    none
  }

  if occupant is some(id) and farm.herds[Int(id)].since is some(since) {
    field.days_grazed = -farm.day_of(since)
  }

  field
}

fn over_area(cover: Cover, paddock: Paddock) -> Kg? {
  Kg.units(try cover.units.checked_mul(paddock.area.units))
}
