// A finished plan, and its day-by-day record read as stays and shortfalls.
import time { Date }
import ./herds { HerdId }
import ./pasture { Pasture, Ration }
import ./units { Day, Kg, Name }

pub data Plan { start: Date, pasture: Pasture }

// A run of days that a herd spends in one place, under one name and with the same animals.
pub data Stay {
  herd: Name,
  head: Int,
  first_day: Date,
  last_day: Date,
  paddock: Grazed?,  // None means the yard.
  is_move: Bool,  // False if the herd was already there, at the start or before a split or rename.
  eaten: Kg,
}

// The whole paddock's forage on a stay's first morning and on its last evening.
pub data Grazed { name: Name, before: Kg, after: Kg }

pub data Shortfall { date: Date, herd: Name, need: Kg, short: Kg }

pub fn Stay.days(self) -> Int { time.days_between(@first_day, @last_day) + 1 }

// In order of their first days, and then of the herds' names.
pub fn Plan.stays(self) -> List<Stay> {
  var stays = List<Stay>(), latest = Map<HerdId, Size>()
  for ration in @pasture.rations {
    var next = @one_day_stay(ration)
    if latest.get(ration.herd) is some(at) and stays[at].paddock?.name == next.paddock?.name {
      if stays[at].herd == next.herd and stays[at].head == next.head {
        stays[at].extend(next)
        continue
      }

      next.is_move = false
    }

    latest[ration.herd] = stays.size
    stays.push(next)
  }

  stays.sort_by(stay => (stay.first_day, stay.herd[..]))
  stays
}

// One for each day that a herd runs short, in order of date, and then of the herds' names.
pub fn Plan.shortfalls(self) -> List<Shortfall> {
  // None is left out or understated.
  claim result.size == @pasture.rations.count(ration => ration.short > 0)
  claim result.sum(shortfall => shortfall.short.units)
    == @pasture.rations.sum(ration => max(ration.short.units, 0))

  // Each has the day, the herd, the need and the amount of a ration that was short.
  claim is_permutation(
    result.map(shortfall => @as_listed(shortfall)),
    as_recorded(@pasture.rations),
  )
  claim every at in 1..result.size {
    (result[at - 1].date, result[at - 1].herd) <= (result[at].date, result[at].herd)
  }

  var shortfalls = List<Shortfall>()
  for at, ration in @pasture.rations {
    invariant shortfalls.map(shortfall => @as_listed(shortfall))
      == as_recorded(@pasture.rations[..at])

    if ration.short > 0 {
      shortfalls.push(Shortfall {
        date: @date_of(ration.day),
        herd: ration.herd_name,
        need: ration.eaten + ration.short,
        short: ration.short,
      })
    }
  }

  spec unsorted = shortfalls
  shortfalls.sort_by(shortfall => (shortfall.date, shortfall.herd[..]))
  proof permutation_map(shortfalls, unsorted, shortfall => @as_listed(shortfall))
  shortfalls
}

spec data Want { day: Int, herd: Name, need: Int, short: Int }

spec fn Plan.as_listed(self, shortfall: Shortfall) -> Want {
  Want {
    day: time.days_between(@start, shortfall.date),
    herd: shortfall.herd,
    need: shortfall.need.units,
    short: shortfall.short.units,
  }
}

spec fn as_recorded(rations: [Ration]) -> [Want] {
  rations.filter(ration => ration.short > 0).map(ration => {
    Want {
      day: ration.day,
      herd: ration.herd_name,
      need: ration.eaten.units + ration.short.units,
      short: ration.short.units,
    }
  })
}

fn Plan.one_day_stay(self, ration: Ration) -> Stay {
  date = @date_of(ration.day)
  var stay = Stay {
    herd: ration.herd_name,
    head: ration.head,
    first_day: date,
    last_day: date,
    paddock: none,
    is_move: true,
    eaten: ration.eaten,
  }

  if ration.place is :paddock(visit) {
    field = @pasture.fields[visit.field]
    stay.paddock = Grazed { name: field.name, before: visit.before, after: visit.after }
    stay.is_move = ration.day > 0 or field.last_grazing?.herd != ration.herd
  }

  stay
}

fn Stay.extend(edit self, next: Stay) {
  @last_day = next.last_day
  @eaten += next.eaten
  if edit @paddock is some(grazed) and next.paddock is some(later) { grazed.after = later.after }
}

fn Plan.date_of(self, day: Day) -> Date {
  claim time.days_between(@start, result) == day

  proof time.date_round_trip_from_day(time.epoch_day(@start) + day)
  @start.plus_days(day) else panic("a plan's days lie between two valid dates")
}
