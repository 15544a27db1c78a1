// Each way that a farm can be refused before its first day, and then the terms that claims use for
// those. `Opening.new` gives the order of the checks, which decides the mistake that's named.
part of opening

fn check_dates(farm: Farm) {
  claim succeeds == has_dates_in_order(farm)

  if farm.end < farm.start { fail FarmError.ends_before_start }

  // There's no telling whether the starting herds already show an earlier regrouping.
  for regrouping in farm.regroupings {
    if regrouping.date() < farm.start { fail FarmError.regrouping_before_start(regrouping.date()) }
  }

  for move in farm.moves {
    if move.date < farm.start { fail FarmError.move_before_start(move.date) }
  }
}

fn check_demand(farm: Farm) {
  if total_demand(farm) is none { fail FarmError.too_much_demand }
}

// All that the herds need during the plan, or none if that overflows. If it doesn't, nor does any
// head count, daily need or total of shortfalls.
fn total_demand(farm: Farm) -> Kg? {
  claim if days_of(farm) > 0 and result is none {
    grams_of(farm.herds) * days_of(farm) > Int.max_value()
  }

  var daily: Kg = 0
  for herd in farm.herds {
    daily = try daily.checked_add(try times(herd.appetite, herd.head))
  }

  times(daily, farm.day_count())
}

// Two names that look alike may be one piece of ground, which would then be grazed with no rest.
fn check_names(paddocks: [Paddock]) {
  claim succeeds == have_clear_names(paddocks)

  var spellings = Map<Text, Name>()
  for at, paddock in paddocks {
    invariant have_clear_names(paddocks[..at])
    invariant every seen: Text {
      spellings.has(seen)
        == paddocks[..at].any(each => each.name.trim_chars(" ").lower_ascii() == seen)
    }

    key = paddock.name.trim_chars(" ").lower_ascii()
    if key == "the yard" { fail FarmError.paddock_named_yard(paddock.name) }
    if spellings.get(key) is some(earlier) {
      if earlier == paddock.name { fail FarmError.repeated_paddock(paddock.name) }
      fail FarmError.lookalike_paddock(paddock.name)
    }

    spellings[key] = paddock.name
  }
}

fn check_arrivals(farm: Farm) {
  claim succeeds == have_possible_arrivals(farm)

  for herd in farm.herds {
    date = herd.since else continue
    if herd.paddock is none { fail FarmError.since_without_paddock(herd.name) }
    if farm.day_of(date) >= 0 { fail FarmError.since_after_start(herd.name) }
  }
}

// `owner` is the paddock that they belong to, unless they're the farm's.
fn check_seasons(seasons: [Season], owner: Text?) {
  claim succeeds == follow_in_order(seasons)

  for at in 1..seasons.size {
    date = seasons[at].from
    if date <= seasons[at - 1].from { fail FarmError.season_out_of_order(date, owner) }
  }
}

fn check_herds(farm: Farm) {
  claim succeeds == herds_have_room(farm.herds, farm.paddocks)

  var paddocks = Set<Text>()
  for at, paddock in farm.paddocks {
    invariant every name: Name {
      paddocks.has(name) == farm.paddocks[..at].any(each => each.name == name)
    }

    paddocks.add(paddock.name)
  }

  var named = Set<Text>(), occupied = Set<Text>()
  for at, herd in farm.herds {
    invariant herds_have_room(farm.herds[..at], farm.paddocks)
    invariant every name: Name {
      named.has(name) == farm.herds[..at].any(each => each.name == name)
    }

    invariant every name: Name {
      occupied.has(name) == farm.herds[..at].any(each => each.paddock == name)
    }

    if named.has(herd.name) { fail FarmError.bad_herd(:name_taken(herd.name)) }
    named.add(herd.name)
    home = herd.paddock else continue
    if not paddocks.has(home) { fail FarmError.unknown_paddock(home) }
    if occupied.has(home) { fail FarmError.shared_paddock(home) }
    occupied.add(home)
  }
}

fn check_paddock(paddock: Paddock, farm: Farm) {
  proved require follow_in_order(farm.seasons)

  claim succeeds == is_possible(paddock, farm)

  if paddock.last_grazed is some(date) and farm.day_of(date) >= 0 {
    fail FarmError.grazed_after_start(paddock.name)
  }

  if paddock.forage_left is some(left) {
    if paddock.last_grazed is none { fail FarmError.forage_left_undated(paddock.name) }
    if left > paddock.forage { fail FarmError.forage_left_above_forage(paddock.name) }
  }

  if paddock.max_forage is some(ceiling) and ceiling < paddock.regrowth {
    fail FarmError.ceiling_below_regrowth(paddock.name)
  }

  // With no rest, a herd that had to leave could walk straight back in.
  if paddock.max_stay is not none and paddock.rest_days == 0 {
    fail FarmError.max_stay_without_rest(paddock.name)
  }

  if paddock.seasons is some(own) { check_seasons(own, paddock.name) }
}

// An amount for the paddock's whole area. The paddock is refused if that's too much to count.
fn over_area(cover: Cover, paddock: Paddock) -> Kg {
  grams =
    cover.units.checked_mul(paddock.area.units) else fail FarmError.too_much_forage(paddock.name)
  Kg.units(grams)
}

// With no ceiling, a paddock that's never grazed keeps all that it grows. If that can be counted on
// the last evening, then so can its forage on every day.
fn check_growth(field: Field, farm: Farm) {
  claim succeeds
    == (field.ceiling is not none
      or field.forage.units + field.grams_between(0, days_of(farm)) <= Int.max_value())

  if field.ceiling is not none { return }
  can_be_counted = field.growth_between(0, farm.day_count()) is some(growth)
    and field.forage.checked_add(growth) is not none
  if not can_be_counted { fail FarmError.too_much_forage(field.name) }
}

pub spec fn is_consistent(farm: Farm) -> Bool {
  has_dates_in_order(farm)
    and farm.paddocks.all_distinct(paddock => paddock.name)
    and have_clear_names(farm.paddocks)
    and herds_have_room(farm.herds, farm.paddocks)
    and have_possible_arrivals(farm)
    and follow_in_order(farm.seasons)
    and every paddock in farm.paddocks { is_possible(paddock, farm) }
}

spec fn has_dates_in_order(farm: Farm) -> Bool {
  farm.start <= farm.end
    and (every regrouping in farm.regroupings { regrouping.date() >= farm.start })
    and every move in farm.moves { move.date >= farm.start }
}

spec fn have_clear_names(paddocks: [Paddock]) -> Bool {
  paddocks.all_distinct(paddock => paddock.name.trim_chars(" ").lower_ascii())
    and every paddock in paddocks { paddock.name.trim_chars(" ").lower_ascii() != "the yard" }
}

spec fn have_possible_arrivals(farm: Farm) -> Bool {
  every herd in farm.herds {
    if herd.since is some(date) {
      herd.paddock is not none and time.days_between(date, farm.start) > 0
    }
  }
}

spec fn follow_in_order(seasons: [Season]) -> Bool {
  every at in 1..seasons.size { seasons[at - 1].from < seasons[at].from }
}

// Each has a name of its own, and any that starts in a paddock has a real one to itself.
spec fn herds_have_room(herds: [StartingHerd], paddocks: [Paddock]) -> Bool {
  herds.all_distinct(herd => herd.name) and every at, herd in herds {
    if herd.paddock is some(name) {
      paddocks.any(paddock => paddock.name == name)
        and every other in herds[..at] { other.paddock != name }
    }
  }
}

spec fn is_possible(paddock: Paddock, farm: Farm) -> Bool {
  has_possible_past(paddock, farm.start)
    and has_possible_limits(paddock)
    and follow_in_order(seasons_of(paddock, farm))
}

spec fn has_possible_past(paddock: Paddock, start: Date) -> Bool {
  date = paddock.last_grazed else return paddock.forage_left is none
  time.days_between(date, start) > 0
    and if paddock.forage_left is some(left) { left <= paddock.forage }
}

spec fn has_possible_limits(paddock: Paddock) -> Bool {
  (paddock.max_stay is none or paddock.rest_days > 0)
    and if paddock.max_forage is some(ceiling) { ceiling >= paddock.regrowth }
}

// In grams, an Int can hold all that the herds need during the plan, and each paddock's amounts.
pub spec fn is_countable(farm: Farm) -> Bool {
  grams_of(farm.herds) * days_of(farm) <= Int.max_value()
    and every paddock in farm.paddocks { has_countable_forage(paddock, farm) }
}

spec fn has_countable_forage(paddock: Paddock, farm: Farm) -> Bool {
  ungrazed =
    paddock.forage.units * paddock.area.units + grams_between(paddock, farm, 0, days_of(farm))
  has_countable_amounts(paddock) and (paddock.max_forage is not none or ungrazed <= Int.max_value())
}

spec fn has_countable_amounts(paddock: Paddock) -> Bool {
  area = paddock.area.units
  paddock.forage.units * area <= Int.max_value()
    and paddock.growth.units * area <= Int.max_value()
    and paddock.regrowth.units * area <= Int.max_value()
    and if paddock.max_forage is some(ceiling) { ceiling.units * area <= Int.max_value() }
}

spec fn days_of(farm: Farm) -> Int { time.days_between(farm.start, farm.end) + 1 }
