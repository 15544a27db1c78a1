// Small farms for tests. Their plans start on 1 April 2027.
import time { Date }
import ./farm { Farm, Move, Paddock, Season, StartingHerd }
import ./herds { Merge, MergedNames, Regrouping, Split }
import ./units { Cover, Head, Name, Percent, RestDays }

pub fn april(day: Int) -> Date {
  Date { year: 2027, month: 3, day: 31 }.plus_days(day) else panic("tests stay near 2027")
}

// One hectare, so that its amounts are the same per hectare and in all.
pub fn paddock(
  name: Name,
  forage: Cover,
  growth: Cover = 0,
  rest_days: RestDays = 30,
  regrowth: Cover = 0,
  last_grazed: Date? = none,
) -> Paddock {
  Paddock { name, area: 1, forage, growth, rest_days, regrowth, last_grazed }
}

pub fn season(first_day: Int, percent: Percent) -> Season {
  Season { from: april(first_day), percent }
}

// Each animal eats 10 kg a day.
pub fn herd(name: Name, head: Head, starts_in: Name? = none) -> StartingHerd {
  StartingHerd { name, head, appetite: 10, paddock: starts_in }
}

pub fn merge_on(day: Int, herds: MergedNames, into: Name) -> Regrouping {
  :merge(Merge { date: april(day), herds, into })
}

pub fn split_on(day: Int, from: Name, head: Head, into: Name) -> Regrouping {
  :split(Split { date: april(day), herd: from, head, into })
}

pub fn move_on(day: Int, sent: Text, to: Text) -> Move {
  Move { date: april(day), herd: sent, paddock: to }
}

pub fn farm_of(
  days: Int,
  paddocks: List<Paddock>,
  herds: List<StartingHerd>,
  regroupings: List<Regrouping> = [],
) -> Farm {
  Farm { start: april(1), end: april(days), paddocks, herds, regroupings }
}
