// What the command makes of `forage_left`, seasons and ceilings.
import paddocks { Cover, Farm, Paddock, Percent, RestDays, Season }
import time { Date }
import server/scenarios
import ../samples { april, herd }
import ./farms { cows, cows_unfed, creek, farm_until, may }
import ./main { expect_file_refusal, expect_plan, expect_refusal }

const last_august = Date { year: 2026, month: 8, day: 15 }
const first_of_june = Date { year: 2027, month: 6, day: 1 }

fn season_from(from: Date, percent: Percent) -> Season { Season { from, percent } }

// The cows start in no paddock, so they only graze this one once it's ready.
fn cows_wait_for(only: Paddock, end: Date = may(6)) -> Farm {
  farm_until(end, [only], [herd("Cows", 10)])
}

fn winter_farm(forage_left: Cover, growth: Cover = 0, last_grazed: Date = last_august) -> Farm {
  grazed = Paddock { ..creek, forage: 3000, growth, regrowth: 800, last_grazed, forage_left }
  cows_wait_for(grazed, end: may(3))
}

fn drying_farm(own_seasons: List<Season>? = none) -> Farm {
  wide = Paddock { ..creek, area: 20, forage: 1000, growth: 33.3, seasons: own_seasons }
  Farm {
    ..farm_until(may(6), [wide], [cows]),
    seasons: [season_from(may(3), 50), season_from(may(5), 0), season_from(first_of_june, 300)],
  }
}

fn regrowing_farm(seasons: List<Season>) -> Farm {
  grazed = Paddock {
    ..creek,
    forage: 1000,
    growth: 20,
    rest_days: 5,
    regrowth: 400,
    last_grazed: april(20),
  }

  Farm { ..cows_wait_for(grazed), seasons }
}

fn filling_farm(rest_days: RestDays = 1, max_forage: Cover = 2000) -> Farm {
  just_left = Paddock { ..creek, forage: 1900, last_grazed: april(30), forage_left: 1900 }
  cows_wait_for(Paddock { ..just_left, growth: 60, rest_days, regrowth: 500, max_forage })
}

test "summer grass is ready in winter if enough has grown on top of what was left" with scenarios {
  expect_plan(winter_farm(2200), 0, [
    "05-01 05-03 3 Cows 10 to Creek 3,000 2,700",
    "No herd runs short.",
  ])
}

test "with no growth, a paddock that's 0.1 kg short of its regrowth is never ready" with scenarios {
  expect_plan(winter_farm(2200.1), 1, [
    "05-01 05-03 3 Cows 10 to the yard",
    "05-01 Cows 100 100",
    "05-02 Cows 100 100",
    "05-03 Cows 100 100",
    "The herds are 300 kg short in all.",
  ])
}

test "growth during the plan adds to the regrowth since forage_left" with scenarios {
  expect_plan(winter_farm(2300, growth: 50), 1, [
    "05-01 05-02 2 Cows 10 to the yard",
    "05-03 05-03 1 Cows 10 to Creek 3,100 3,050",
    "05-01 Cows 100 100",
    "05-02 Cows 100 100",
    "The herds are 200 kg short in all.",
  ])
}

test "a paddock with forage_left still needs its rest days" with scenarios {
  expect_plan(winter_farm(0, last_grazed: april(1)), 1, [
    "05-01 05-01 1 Cows 10 to the yard",
    "05-02 05-03 2 Cows 10 to Creek 3,000 2,800",
    "05-01 Cows 100 100",
    "The herds are 100 kg short in all.",
  ])
}

test "forage_left is refused if it's above forage, or has no date" with scenarios {
  undated = cows_wait_for(Paddock { ..creek, forage_left: 2200 })
  (farm, message) = each(
    (winter_farm(3000.1), `forage_left of "Creek" can't be more than its forage`),
    (undated, `forage_left of "Creek" needs a last_grazed`),
  )

  expect_refusal(farm, message)
}

test "grass grows by the farm's seasons, unless the paddock has its own" with scenarios {
  (farm, after) = each(
    (drying_farm(), "21,396"),
    (drying_farm([]), "23,396"),
    (drying_farm([season_from(may(6), 200)]), "24,062"),
  )

  expect_plan(farm, 0, [
    "05-01 05-06 6 Cows 10 stays in Creek 20,000 {after}",
    "No herd runs short.",
  ])
}

test "regrowth goes by the season, both before the start and after it" with scenarios {
  expect_plan(
    regrowing_farm([season_from(april(26), 200)]),
    1,
    ["05-01 05-03 3 Cows 10 to the yard", "05-04 05-06 3 Cows 10 to Creek 1,120 940"]
      + cows_unfed([1, 2, 3]),
  )
}

test "a paddock doesn't regrow in a season of 0 percent" with scenarios {
  expect_plan(
    regrowing_farm([season_from(april(26), 200), season_from(may(2), 0)]),
    1,
    ["05-01 05-06 6 Cows 10 to the yard"] + cows_unfed([1, 2, 3, 4, 5, 6]),
  )
}

test "a season is refused if it isn't later than the one before" with scenarios {
  (farm, message) = each(
    (
      Farm { ..drying_farm(), seasons: [season_from(may(3), 50), season_from(may(3), 0)] },
      "the season from 2027-05-03 has to be later than the one before it",
    ),
    (
      drying_farm([season_from(may(6), 1), season_from(may(2), 1)]),
      `the season of "Creek" from 2027-05-02 has to be later than the one before it`,
    ),
  )

  expect_refusal(farm, message)
}

// No Farm can hold this mistake, so the file is written out.
test "a season is refused if it's negative" with scenarios {
  (of_farm, of_creek, path) = each((-1, 50, "seasons[0]"), (50, -1, "paddocks[0].seasons[0]"))
  farm_file = """
    \{"start": "2027-05-01", "end": "2027-05-06", "herds": [],
     "seasons": [\{"from": "2027-05-03", "percent": {of_farm}}], "paddocks": [
      \{"name": "Creek", "area": 1, "forage": 5000, "growth": 0, "rest_days": 30, "regrowth": 0,
       "seasons": [\{"from": "2027-05-06", "percent": {of_creek}}]}]}
    """
  expect_file_refusal(farm_file, "\"{path}.percent\": can't be negative")
}

test "growth is cut to what fits under the ceiling that morning" with scenarios {
  (forage, amounts): (Cover, Str) =
    each((1000, "1,000 900"), (1250, "1,250 900"), (1550, "1,550 950"))
  capped = Paddock { ..creek, forage, growth: 300, max_forage: 1000 }
  expect_plan(farm_until(may(6), [capped], [cows]), 0, [
    "05-01 05-06 6 Cows 10 stays in Creek {amounts}",
    "No herd runs short.",
  ])
}

test "a full paddock counts as having its regrowth" with scenarios {
  expect_plan(
    filling_farm(),
    1,
    ["05-01 05-02 2 Cows 10 to the yard", "05-03 05-06 4 Cows 10 to Creek 2,000 1,780"]
      + cows_unfed([1, 2]),
  )
}

test "a full paddock still needs its rest days" with scenarios {
  expect_plan(
    filling_farm(rest_days: 4),
    1,
    ["05-01 05-04 4 Cows 10 to the yard", "05-05 05-06 2 Cows 10 to Creek 2,000 1,860"]
      + cows_unfed([1, 2, 3, 4]),
  )
}

test "a ceiling is refused if it's below the regrowth" with scenarios {
  message = `max_forage of "Creek" can't be less than its regrowth`
  expect_refusal(filling_farm(max_forage: 499.9), message)
}
