// Why `Plan.stays` keeps its claims. Each ration either extends its herd's latest stay or starts a
// new one, and it falls in no other stay, since nothing is recorded yet for its name and day.
part of plans

spec fn Plan.lists(self, stays: [Stay], rations: [Ration]) -> Bool {
  (every ration in rations { stays.count(stay => @includes(stay, ration)) == 1 })
    and every stay in stays { @sums_up(stay, rations) }
}

// The stay at `position` ends with the herd's last ration. It's none if the herd has had none.
spec fn Plan.is_latest(
  self,
  position: Size?,
  herd: HerdId,
  stays: [Stay],
  rations: [Ration],
) -> Bool {
  at = position else return last_day_of(herd, rations) is none
  stay = stays.get(at) else return false
  last = @rations_in(stay, rations).last() else return false
  last.herd == herd and last_day_of(herd, rations) == last.day
}

spec fn Plan.is_day_of(self, stay: Stay, ration: Ration) -> Bool {
  stay.herd == ration.herd_name
    and stay.head == ration.head
    and stay.eaten == ration.eaten
    and @day_of(stay.first_day) == ration.day
    and @day_of(stay.last_day) == ration.day
    and stay.paddock?.name == @paddock_of(ration)
    and stay.paddock?.before == visit_of(ration)?.before
    and stay.paddock?.after == visit_of(ration)?.after
}

proof fn is_due_at(rations: [Ration], at: Int) {
  require is_daily(rations), 0 <= at < rations.size

  claim is_daily(rations[..at])
  claim is_due(
    rations[..at],
    rations[at].herd,
    rations[at].stands_for,
    rations[at].herd_name,
    rations[at].day,
  )
}

proof fn last_day_is_latest(rations: [Ration], herd: HerdId) {
  require is_daily(rations)

  claim every ration in rations { ration.day >= 0 }
  claim every ration in rations {
    if ration.herd == herd {
      last_day_of(herd, rations) is some(day) and ration.day <= day
    }
  }
}

// No herd has two rations on one day.
proof fn one_a_day(rations: [Ration]) {
  require is_daily(rations)

  claim every a in rations {
    every b in rations {
      if a.herd == b.herd and a.day == b.day { a == b }
    }
  }

  if rations.last() is some(last) {
    one_a_day(rations[..rations.size - 1])
    last_day_is_latest(rations[..rations.size - 1], last.herd)
  }
}

// A later ration changes nothing about a stay that has been listed.
proof fn untouched(plan: Plan, stay: Stay, done: [Ration], ration: Ration) {
  require plan.sums_up(stay, done),
    is_due(done, ration.herd, ration.stands_for, ration.herd_name, ration.day)

  claim not plan.includes(stay, ration)
  claim plan.rations_in(stay, done + [ration]) == plan.rations_in(stay, done)
  claim plan.sums_up(stay, done + [ration])
}

// `longer` is the herd's latest stay with one more day. The other herds' latest stays are
// unchanged.
proof fn extending(
  plan: Plan,
  stays: [Stay],
  done: [Ration],
  ration: Ration,
  at: Size,
  next: Stay,
  longer: Stay,
) {
  require plan.lists(stays, done),
    is_due(done, ration.herd, ration.stands_for, ration.herd_name, ration.day)
  require plan.is_latest(at, ration.herd, stays, done),
    at < stays.size,
    plan.is_day_of(next, ration)
  require stays[at].herd == next.herd,
    stays[at].head == next.head,
    stays[at].paddock?.name == next.paddock?.name
  require longer
    == Stay { ..stays[at], last_day: next.last_day, eaten: longer.eaten, paddock: longer.paddock }
  require longer.eaten.units == stays[at].eaten.units + next.eaten.units
  require longer.paddock?.name == next.paddock?.name,
    longer.paddock?.before == stays[at].paddock?.before,
    longer.paddock?.after == next.paddock?.after

  spec after = stays.with_item_at(at, longer)
  claim plan.lists(after, done + [ration])
  claim plan.is_latest(at, ration.herd, after, done + [ration])
  claim every herd: HerdId {
    every position: Size? {
      if herd != ration.herd and plan.is_latest(position, herd, stays, done) {
        plan.is_latest(position, herd, after, done + [ration])
      }
    }
  }

  prove every stay in stays {
    not plan.includes(stay, ration)
      and plan.sums_up(stay, done + [ration])
      and plan.rations_in(stay, done + [ration]) == plan.rations_in(stay, done)
  } by {
    untouched(plan, stay, done, ration)
  }

  days = plan.rations_in(stays[at], done)
  prove plan.sums_up(stays[at], done)
  prove plan.day_of(stays[at].last_day) == ration.day - 1

  filter_same(done, other => plan.includes(longer, other), other => plan.includes(stays[at], other))
  prove plan.rations_in(longer, done) == days
  prove plan.includes(longer, ration)
  prove plan.rations_in(longer, done + [ration]) == days + [ration]
  prove plan.sums_up(longer, done + [ration])
  prove stays.count(stay => plan.includes(stay, ration)) == 0
}

// `next` is a new stay. It's a move unless the herd that it stands for began there, or had its
// latest stay there too.
proof fn starting(
  plan: Plan,
  stays: [Stay],
  done: [Ration],
  ration: Ration,
  latest: Size?,
  next: Stay,
) {
  require is_daily(done),
    plan.lists(stays, done),
    is_due(done, ration.herd, ration.stands_for, ration.herd_name, ration.day)
  require plan.is_latest(latest, ration.stands_for, stays, done), plan.is_day_of(next, ration)

  spec is_in_place =
    latest is some(at) and stays.get(at) is some(stay) and stay.paddock?.name == next.paddock?.name

  require next.is_move == not (plan.starts_there(ration) or is_in_place)
  require if is_in_place and latest is some(at) {
    ration.stands_for != ration.herd or stays[at].herd != next.herd or stays[at].head != next.head
  }

  spec after = stays + [next]
  claim plan.lists(after, done + [ration])
  claim plan.rations_in(next, done + [ration]) == [ration]
  claim every herd: HerdId {
    every position: Size? {
      if herd != ration.herd and plan.is_latest(position, herd, stays, done) {
        plan.is_latest(position, herd, after, done + [ration])
      }
    }
  }

  prove every stay in stays {
    not plan.includes(stay, ration)
      and plan.sums_up(stay, done + [ration])
      and plan.rations_in(stay, done + [ration]) == plan.rations_in(stay, done)
  } by {
    untouched(plan, stay, done, ration)
  }

  prove every other in done { not plan.includes(next, other) }
  prove plan.rations_in(next, done + [ration]) == [ration]
  one_a_day(done)
  last_day_is_latest(done, ration.stands_for)
  if latest is some(at) {
    days = plan.rations_in(stays[at], done)
    last = days[days.size - 1]
    prove plan.sums_up(stays[at], done)
    prove done.has(last)
      and last.day == ration.day - 1
      and plan.paddock_of(last) == stays[at].paddock?.name
  }

  prove plan.was_there(ration, done + [ration]) == is_in_place
  prove plan.sums_up(next, done + [ration])
  prove stays.count(stay => plan.includes(stay, ration)) == 0
}

// What the record guarantees of two rations carries over to the stays that they're in.
proof fn harmless(plan: Plan, earlier: Stay, later: Stay) {
  spec rations = plan.pasture.rations

  require plan.sums_up(earlier, rations), plan.sums_up(later, rations)

  claim plan.does_no_harm(earlier, later)

  days = plan.rations_in(earlier, rations)
  entering = plan.rations_in(later, rations)[0]
  offset = entering.day - plan.day_of(earlier.first_day)
  if offset < 0 { return }

  // This is the earlier stay's last day, or else a day that the two have in common.
  nearest = days[min(offset, days.size - 1)]
  prove rations.has(nearest) and rations.has(entering)
  prove nearest.herd_name == earlier.herd and entering.herd_name == later.herd
  prove plan.paddock_of(nearest) == earlier.paddock?.name
    and plan.paddock_of(entering) == later.paddock?.name
  plan.pasture.spaces_grazings(nearest, entering)
}

// The record has a break in the grazing, and a stay only covers days that are in the record.
proof fn timely(plan: Plan, stay: Stay, stays: [Stay]) {
  spec rations = plan.pasture.rations

  require plan.sums_up(stay, rations), every other in stays { plan.sums_up(other, rations) }

  claim plan.ends_in_time(stay, stays)

  days = plan.rations_in(stay, rations)
  last = days[days.size - 1]
  visit = visit_of(last) else return
  field = plan.pasture.fields.get(visit.field) else return
  most = field.max_stay else return
  plan.pasture.breaks_grazing(visit.field, last)
  prove every day in last.day - most..last.day {
    if plan.is_occupied(field, stays, day) { is_grazed_on(field, visit.field, rations, day) }
  } by {
    recorded(plan, visit.field, stays, day)
  }
}

proof fn recorded(plan: Plan, at: Int, stays: [Stay], day: Int) {
  spec rations = plan.pasture.rations

  require 0 <= at < plan.pasture.fields.size, every stay in stays { plan.sums_up(stay, rations) }

  spec field = plan.pasture.fields[at]
  claim if plan.is_occupied(field, stays, day) { is_grazed_on(field, at, rations, day) }

  stay = stays.first_where(other => {
    other.paddock?.name == field.name
      and plan.day_of(other.first_day) <= day <= plan.day_of(other.last_day)
  }) else return

  prove plan.sums_up(stay, rations)
  ration = plan.rations_in(stay, rations)[day - plan.day_of(stay.first_day)]
  prove rations.has(ration) and ration.day == day and plan.paddock_of(ration) == field.name
}
