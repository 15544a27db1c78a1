// A finished plan, and its day-by-day record read as stays and shortfalls.
part proofs/plans

import time { Date }
import ./grass { Field }
import ./herds { HerdId, Regrouping }
import ./moves { LeftOutMove }
import ./pasture { Pasture, Ration, Visit, is_daily, is_due, is_grazed_on, is_spaced, last_day_of }
import ./units { Day, Kg, Name }

pub data Plan {
  start: Date,
  pasture: Pasture,

  // The farm's moves that aren't in the plan, by date and then in the order listed.
  left_out: List<LeftOutMove> = [],

  // The farm's regroupings that are after the end, in the order listed.
  left_out_regroupings: List<Regrouping> = [],
}

// A run of days that a herd spends in one place, under one name and with the same animals.
pub data Stay {
  herd: Name,
  head: Int,
  first_day: Date,
  last_day: Date,
  paddock: Grazed?,  // None means the yard.
  is_move: Bool,     // False if the herd was already there, at the start or before a regrouping.
  eaten: Kg,
}

// The whole paddock's forage on a stay's first morning and on its last evening.
pub data Grazed { name: Name, before: Kg, after: Kg }

pub data Shortfall { date: Date, herd: Name, need: Kg, short: Kg }

pub fn Stay.days(self) -> Int { time.days_between(@first_day, @last_day) + 1 }

// In order of their first days, and then of the herds' names.
pub fn Plan.stays(self) -> List<Stay> {
  // Every day of every herd is in just one stay, and a stay says only what the record does.
  claim every ration in @pasture.rations { result.count(stay => @includes(stay, ration)) == 1 }
  claim every stay in result { @sums_up(stay, @pasture.rations) }
  claim every at in 1..result.size {
    (result[at - 1].first_day, result[at - 1].herd) <= (result[at].first_day, result[at].herd)
  }

  // Following them never puts two herds in a paddock, or sends one in before it has recovered.
  claim every one in result {
    every other in result { @does_no_harm(one, other) }
  } by {
    harmless(self, one, other)
  }

  // Nor does it keep a paddock grazed for longer than its `max_stay`, by any number of herds.
  claim every stay in result { @ends_in_time(stay, result) } by { timely(self, stay, result) }

  var stays = List<Stay>(), latest = Map<HerdId, Size>()
  for count, ration in @pasture.rations {
    spec done = @pasture.rations[..count]

    invariant @lists(stays, done)
    invariant every herd: HerdId { @is_latest(latest.get(herd), herd, stays, done) }

    proof is_due_at(@pasture.rations, count)
    prove @pasture.rations[..count + 1] == done + [ration]
    spec before = stays
    var next = @one_day_stay(ration)
    if latest.get(ration.stands_for) is some(at) and stays[at].paddock?.name == next.paddock?.name {
      if ration.stands_for == ration.herd
          and stays[at].herd == next.herd
          and stays[at].head == next.head {
        stays[at].extend(next)
        proof extending(self, before, done, ration, at, next, stays[at])
        prove stays == before.with_item_at(at, stays[at])
        continue
      }

      next.is_move = false
    }

    proof starting(self, before, done, ration, latest.get(ration.stands_for), next)
    latest[ration.herd] = stays.size
    stays.push(next)
  }

  stays.sort_by(stay => (stay.first_day, stay.herd[..]))
  stays
}

spec fn Plan.does_no_harm(self, earlier: Stay, later: Stay) -> Bool {
  every field in @pasture.fields {
    if earlier.paddock?.name == field.name
        and later.paddock?.name == field.name
        and @day_of(earlier.first_day) <= @day_of(later.first_day) {
      idle_days = @day_of(later.first_day) - @day_of(earlier.last_day) - 1
      if idle_days < 0 {
        earlier.herd == later.herd
      } else if later.is_move {
        grown = field.grams_between(@day_of(earlier.last_day) + 1, @day_of(later.first_day))
        is_full = later.paddock is some(grazed) and field.is_full_at(grazed.before.units)
        idle_days >= field.rest_days and (grown >= field.regrowth.units or is_full)
      } else {
        true
      }
    }
  }
}

// The paddock stood empty on one of the `max_stay` days before the stay's last.
spec fn Plan.ends_in_time(self, stay: Stay, stays: [Stay]) -> Bool {
  last = @day_of(stay.last_day)
  every field in @pasture.fields {
    if stay.paddock?.name == field.name and field.max_stay is some(most) {
      any day in last - most..last { not @is_occupied(field, stays, day) }
    }
  }
}

spec fn Plan.is_occupied(self, field: Field, stays: [Stay], day: Int) -> Bool {
  -field.days_grazed <= day < 0 or any stay in stays {
    stay.paddock?.name == field.name and @day_of(stay.first_day) <= day <= @day_of(stay.last_day)
  }
}

spec fn Plan.includes(self, stay: Stay, ration: Ration) -> Bool {
  stay.herd == ration.herd_name and @day_of(stay.first_day) <= ration.day <= @day_of(stay.last_day)
}

spec fn Plan.rations_in(self, stay: Stay, rations: [Ration]) -> [Ration] {
  rations.filter(ration => @includes(stay, ration))
}

// On each of its days, one and the same herd was recorded in its place, with its head count. The
// day before differs from them, so a stay is never cut in two.
spec fn Plan.sums_up(self, stay: Stay, rations: [Ration]) -> Bool {
  days = @rations_in(stay, rations)
  first = days.first() else return false
  last = days[days.size - 1]
  @day_of(stay.last_day) == @day_of(stay.first_day) + days.size - 1
    and (every at, ration in days {
      ration.day == @day_of(stay.first_day) + at
        and ration.herd == first.herd
        and ration.head == stay.head
        and @paddock_of(ration) == stay.paddock?.name
    })
    and stay.paddock?.before == visit_of(first)?.before
    and stay.paddock?.after == visit_of(last)?.after
    and stay.eaten.units == days.sum(ration => ration.eaten.units)
    and stay.is_move == not (@starts_there(first) or @was_there(first, rations))
    and every other in rations {
      if @leads_to(other, first) {
        other.herd != first.herd or other.herd_name != stay.herd or other.head != stay.head
      }
    }
}

spec fn Plan.starts_there(self, ration: Ration) -> Bool {
  visit = visit_of(ration) else return false
  field = @pasture.fields.get(visit.field) else return false
  ration.day == 0 and field.last_grazing?.herd == ration.stands_for
}

spec fn Plan.was_there(self, ration: Ration, rations: [Ration]) -> Bool {
  any other in rations { @leads_to(other, ration) }
}

// The same herd, or the part whose paddock it took over, was in the same place on the day before.
spec fn Plan.leads_to(self, earlier: Ration, later: Ration) -> Bool {
  earlier.herd == later.stands_for
    and earlier.day == later.day - 1
    and @paddock_of(earlier) == @paddock_of(later)
}

spec fn Plan.paddock_of(self, ration: Ration) -> Name? {
  visit = try visit_of(ration)
  @pasture.fields.get(visit.field)?.name
}

spec fn visit_of(ration: Ration) -> Visit? {
  if ration.place is :paddock(visit) { visit } else { none }
}

spec fn Plan.day_of(self, date: Date) -> Int { time.days_between(@start, date) }

// One for each day that a herd runs short, in order of date, and then of the herds' names.
pub fn Plan.shortfalls(self) -> List<Shortfall> {
  // None is left out or understated.
  claim result.size == @pasture.rations.count(ration => ration.short > 0)
  claim result.sum(shortfall => shortfall.short.units)
    == @pasture.rations.sum(ration => max(ration.short.units, 0))

  // Each has the day, the herd, the need and the amount of a ration that was short.
  claim is_permutation(
    result.map(shortfall => @as_listed(shortfall)),
    as_recorded(@pasture.rations),
  )
  claim every at in 1..result.size {
    (result[at - 1].date, result[at - 1].herd) <= (result[at].date, result[at].herd)
  }

  var shortfalls = List<Shortfall>()
  for at, ration in @pasture.rations {
    invariant shortfalls.map(shortfall => @as_listed(shortfall))
      == as_recorded(@pasture.rations[..at])

    if ration.short > 0 {
      shortfalls.push(Shortfall {
        date: @date_of(ration.day),
        herd: ration.herd_name,
        need: ration.eaten + ration.short,
        short: ration.short,
      })
    }
  }

  spec unsorted = shortfalls
  shortfalls.sort_by(shortfall => (shortfall.date, shortfall.herd[..]))
  proof permutation_map(shortfalls, unsorted, shortfall => @as_listed(shortfall))
  shortfalls
}

spec data Want { day: Int, herd: Name, need: Int, short: Int }

spec fn Plan.as_listed(self, shortfall: Shortfall) -> Want {
  Want {
    day: @day_of(shortfall.date),
    herd: shortfall.herd,
    need: shortfall.need.units,
    short: shortfall.short.units,
  }
}

spec fn as_recorded(rations: [Ration]) -> [Want] {
  rations.filter(ration => ration.short > 0).map(ration => {
    Want {
      day: ration.day,
      herd: ration.herd_name,
      need: ration.eaten.units + ration.short.units,
      short: ration.short.units,
    }
  })
}

fn Plan.one_day_stay(self, ration: Ration) -> Stay {
  claim @is_day_of(result, ration)
  claim if ration.day >= 0 { result.is_move == not @starts_there(ration) }

  date = @date_of(ration.day)
  var stay = Stay {
    herd: ration.herd_name,
    head: ration.head,
    first_day: date,
    last_day: date,
    paddock: none,
    is_move: true,
    eaten: ration.eaten,
  }

  if ration.place is :paddock(visit) {
    field = @pasture.fields[visit.field]
    stay.paddock = Grazed { name: field.name, before: visit.before, after: visit.after }
    stay.is_move = ration.day > 0 or field.last_grazing?.herd != ration.stands_for
  }

  stay
}

fn Stay.extend(edit self, next: Stay) {
  @last_day = next.last_day
  @eaten += next.eaten
  if edit @paddock is some(grazed) and next.paddock is some(later) { grazed.after = later.after }
}

fn Plan.date_of(self, day: Day) -> Date {
  claim @day_of(result) == day

  @start.plus_days(day) else panic("a plan's days lie between two valid dates")
}
