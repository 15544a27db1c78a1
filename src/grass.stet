// A paddock as the planner sees it, and how its grass grows.
part proofs/grass

import ./herds { HerdId }
import ./seasons { Period, Seasons, percent_on }
import ./units { Area, Day, Kg, Name, Percent, RestDays, StayDays, times }

// A paddock as it is when the plan starts. Its amounts are for the whole area.
pub data Field {
  name: Name,
  area: Area,
  forage: Kg,
  daily_growth: Kg,  // In a season of 100 percent.
  rest_days: RestDays,
  regrowth: Kg,
  last_grazing: Grazing?,
  seasons: Seasons,
  ceiling: Kg? = none,
  max_stay: StayDays? = none,
  days_grazed: Int = 0,  // Those just before the start that count towards `max_stay`.
}
  where daily_growth >= 0
    and forage >= 0
    and (max_stay is none or rest_days > 0)
    and (days_grazed == 0 or (days_grazed > 0 and last_grazing?.day == -1))

// The last day that a paddock was grazed, and the forage that was left that evening.
pub data Grazing { day: Day, herd: HerdId?, left: Kg }

// `growth` is in tenths of a kg per hectare, which is what a season's share is rounded down to.
pub spec fn seasonal_grams(growth: Int, area: Int, periods: [Period], day: Int) -> Int {
  claim if growth >= 0 and area >= 0 { result >= 0 }

  growth * percent_on(periods, day) / 100 * area
}

pub spec fn seasonal_total(growth: Int, area: Int, periods: [Period], from: Int, to: Int) -> Int {
  decreases to - from
  claim if growth >= 0 and area >= 0 { result >= 0 }

  if to <= from { return 0 }
  seasonal_total(growth, area, periods, from, to - 1)
    + seasonal_grams(growth, area, periods, to - 1)
}

internal spec fn Field.grams_in_season(self, day: Int) -> Int {
  seasonal_grams(@daily_growth.units / @area.units, @area.units, @seasons.periods.value, day)
}

// What the seasons let grow between two mornings.
internal spec fn Field.grams_between(self, from: Int, to: Int) -> Int {
  seasonal_total(@daily_growth.units / @area.units, @area.units, @seasons.periods.value, from, to)
}

// A day's growth is cut to what fits between that morning's `grams` and the ceiling.
internal spec fn Field.grams_grown(self, grams: Int, day: Int) -> Int {
  ceiling = @ceiling else return @grams_in_season(day)
  min(@grams_in_season(day), max(0, ceiling.units - grams))
}

internal spec fn Field.is_full_at(self, grams: Int) -> Bool {
  @ceiling is some(ceiling) and grams >= ceiling.units
}

// The forage on the morning of `to`, if there were `grams` on that of `from` and none were eaten.
internal spec fn Field.grams_after_rest(self, grams: Int, from: Int, to: Int) -> Int {
  decreases to - from
  claim grams <= result <= grams + @grams_between(from, to)
  claim if @ceiling is some(ceiling) {
    result <= max(grams, ceiling.units)
  } else {
    result == grams + @grams_between(from, to)
  }

  if to <= from { return grams }
  morning = @grams_after_rest(grams, from, to - 1)
  morning + @grams_grown(morning, to - 1)
}

// Returns none if it's too much to count.
fn Field.growth_at(self, percent: Percent) -> Kg? {
  spec grams = @daily_growth.units / @area.units * percent / 100 * @area.units

  claim if result is some(growth) { growth.units == grams } else { grams > Int.max_value() }

  per_hectare = try (@daily_growth.units / @area.units).mul_div(percent, 100, :floor)
  Kg.units(try per_hectare.checked_mul(@area.units))
}

// What the seasons let grow between two mornings, or none if that's too much to count.
internal fn Field.growth_between(self, from: Day, to: Day) -> Kg? {
  claim if result is some(total) {
    total.units == @grams_between(from, to)
  } else {
    @grams_between(from, to) > Int.max_value()
  }

  var total: Kg = 0, day = from
  while day < to {
    invariant from <= day <= max(from, to) and total.units == @grams_between(from, day)

    spell = @seasons.spell_from(day)
    end = min(spell.end, to)
    proof @grows_evenly(day, end, @grams_in_season(day))
    proof @grows_in_parts(from, day, end)
    proof @grows_in_parts(from, end, to)
    total = try total.checked_add(try times(try @growth_at(spell.percent), end - day))
    day = end
  }

  total
}

// A paddock's forage on the morning of `day`, and what it can grow daily for the rest of that
// season. A resting paddock's forage follows from these, so nothing has to be done to it each day.
internal data Grass { day: Day, forage: Kg, daily_growth: Kg }

// The grass has the right daily growth until `end`. A ceiling's worth can stand for any more.
internal spec fn Field.grows_steadily(self, grass: Grass, end: Int) -> Bool {
  grass.forage >= 0 and every day in grass.day..end {
    @grams_in_season(day) == grass.daily_growth.units
      or (@ceiling == grass.daily_growth and @grams_in_season(day) > grass.daily_growth.units)
  }
}

// The forage on a morning that's no later than the first of the next season.
internal fn Field.forage_on(self, grass: Grass, day: Day) -> Kg {
  claim if day >= grass.day and @grows_steadily(grass, day) {
    result.units == @grams_after_rest(grass.forage.units, grass.day, day)
  } by {
    @rests_steadily(grass, day)
  }

  days = day - grass.day
  ceiling = @ceiling else return grass.forage + grass.daily_growth * days
  if grass.forage >= ceiling { return grass.forage }

  // Growth that's too much to count is more than there's room for too.
  room = ceiling - grass.forage
  grass.forage + min(room, times(grass.daily_growth, days) else room)
}

// The same grass, as it stands on a morning when a season of this percent begins.
internal fn Field.in_season(self, grass: Grass, day: Day, percent: Percent) -> Grass {
  claim result.day == day
  claim if day >= grass.day and @grows_steadily(grass, day) {
    result.forage.units == @grams_after_rest(grass.forage.units, grass.day, day)
  }

  claim every later: Day {
    if percent_on(@seasons.periods.value, later) == percent {
      @grams_in_season(later) == result.daily_growth.units
        or (@ceiling == result.daily_growth and @grams_in_season(later) > result.daily_growth.units)
    }
  }

  // Growth that's too much to count fills a paddock in a day, and so does its ceiling's worth.
  daily_growth = @growth_at(percent) else @ceiling else panic("such a paddock is refused")
  Grass { day, forage: @forage_on(grass, day), daily_growth }
}
