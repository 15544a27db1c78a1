// The terms of the claims in morning.stet, and why those hold. The ones on moves are in
// answers.stet.
part of planner

// The record ends before today, and each herd was either fed yesterday or is new to it.
spec fn is_up_to_date(rations: [Ration], herds: Herds, today: Int) -> Bool {
  today >= 0
    and (every ration in rations { ration.day < today })
    and (every herd in herds.all {
      (last_day_of(herd.id, rations) else (today - 1)) == today - 1
    })
    and every id: HerdId { id < herds.next_id or last_day_of(id, rations) is none }
}

// Only a herd that's new to the record stands for another, and that other is no longer on the farm.
spec fn can_take_over(rations: [Ration], herds: Herds, takeovers: Takeovers, today: Int) -> Bool {
  every herd in herds.all {
    part = takeovers.stands_for(herd.id)
    part == herd.id
      or (last_day_of(herd.id, rations) is none
        and (last_day_of(part, rations) else (today - 1)) == today - 1
        and part < herds.next_id
        and every other in herds.all { other.id != part })
  }
}

spec fn keeps_best_homes(
  dawn: Herds,
  due: [Regrouping],
  herds: Herds,
  takeovers: Takeovers,
  pasture: Pasture,
  today: Day,
) -> Bool {
  every part in dawn.all {
    any heir in herds.all {
      dawn.roll().heir_after_all(Int(part.id), due) == Int(heir.id)
        and is_as_well_placed(pasture, takeovers.stands_for(heir.id), part.id, today)
    }
  }
}

// A merge's parts become the one new herd, and are gone. Every other herd carries on as itself.
proof fn heirs(before: Herds, regrouping: Regrouping, after: Herds) {
  require after.roll() == before.roll().after(regrouping)

  claim every herd in after.all {
    before.roll().heir_after(Int(herd.id), regrouping) == Int(herd.id)
  }

  claim every herd in before.all {
    any heir in after.all {
      before.roll().heir_after(Int(herd.id), regrouping) == Int(heir.id)
    }
  }

  claim every id: Int {
    if id >= Int(before.next_id) { before.roll().heir_after(id, regrouping) == id }
  }

  claim if regrouping is :merge(merge) {
    Int(after.next_id) == Int(before.next_id) + 1 and every herd in before.all {
      if merge.herds.has(herd.name) {
        before.roll().heir_after(Int(herd.id), regrouping) == Int(before.next_id)
      }
    }
  }
}

// If one more regrouping leaves no herd worse placed, then none is worse placed than it was at
// dawn.
proof fn still_best_homes(
  dawn: Herds,
  done: [Regrouping],
  regrouping: Regrouping,
  before: Herds,
  earlier: Takeovers,
  after: Herds,
  later: Takeovers,
  pasture: Pasture,
  today: Day,
) {
  require before.roll() == dawn.roll().after_all(done)
  require keeps_best_homes(dawn, done, before, earlier, pasture, today)
  require every herd in before.all {
    any heir in after.all {
      before.roll().heir_after(Int(herd.id), regrouping) == Int(heir.id)
        and is_as_well_placed(
          pasture,
          later.stands_for(heir.id),
          earlier.stands_for(herd.id),
          today,
        )
    }
  }

  claim keeps_best_homes(dawn, done + [regrouping], after, later, pasture, today)
}

spec fn are_undisturbed(pasture: Pasture, herds: [Herd], takeovers: Takeovers, today: Day) -> Bool {
  every herd in herds {
    not pasture.is_turned_out(herd, takeovers.stands_for(herd.id), today)
  }
}

spec fn adds_takeovers(
  before: [Ration],
  after: [Ration],
  herds: Herds,
  takeovers: Takeovers,
  today: Day,
) -> Bool {
  every ration in after {
    before.has(ration)
      or (ration.day == today
        and ration.stands_for == takeovers.stands_for(ration.herd)
        and herds.all.any(herd => herd.id == ration.herd))
  }
}

spec fn adds_herds(before: [Ration], after: [Ration], herds: [Herd], today: Day) -> Bool {
  head = herds.sum(herd => herd.animals.exact_head())
  grams = herds.sum(herd => herd.animals.exact_grams())
  every day: Int {
    head_on(after, day) == head_on(before, day) + (if day == today { head } else { 0 })
      and grams_on(after, day) == grams_on(before, day) + (if day == today { grams } else { 0 })
  }
}

// Since `dawn`, the record has gained today's ration for each of the herds in `fed`, and no other.
spec fn has_fed(
  dawn: [Ration],
  rations: [Ration],
  fed: [Herd],
  herds: Herds,
  takeovers: Takeovers,
  today: Day,
) -> Bool {
  (every ration in rations {
    ration.day < today or (ration.day == today and fed.any(each => each.name == ration.herd_name))
  })
    and (every id: HerdId {
      last_day_of(id, rations)
        == if fed.any(each => each.id == id) { today } else { last_day_of(id, dawn) }
    })
    and adds_takeovers(dawn, rations, herds, takeovers, today)
    and adds_herds(dawn, rations, fed, today)
    and every day: Int {
      fed_on(rations, day)
        == fed_on(dawn, day) + if day == today { fed.map(each => each.tally()) } else { [] }
    }
}

// A herd that's waiting isn't one that was sent, or one that's ahead of it.
proof fn is_waiting(sent: [Herd], waiting: [Herd], at: Int, herds: Herds) {
  require is_permutation(sent + waiting, herds.all), 0 <= at < waiting.size

  claim is_unfed(waiting[at], sent, herds) and is_unfed(waiting[at], sent + waiting[..at], herds)
}

spec fn is_unfed(herd: Herd, fed: [Herd], herds: Herds) -> Bool {
  herds.all.has(herd) and every other in fed {
    herds.all.has(other) and other.id != herd.id and other.name != herd.name
  }
}

proof fn is_next(
  dawn: [Ration],
  rations: [Ration],
  fed: [Herd],
  herd: Herd,
  herds: Herds,
  takeovers: Takeovers,
  today: Day,
) {
  require is_up_to_date(dawn, herds, today), can_take_over(dawn, herds, takeovers, today)
  require has_fed(dawn, rations, fed, herds, takeovers, today), is_unfed(herd, fed, herds)

  claim is_due(rations, herd.id, takeovers.stands_for(herd.id), herd.name, today)
}

proof fn one_more_fed(
  dawn: [Ration],
  earlier: [Ration],
  rations: [Ration],
  fed: [Herd],
  herd: Herd,
  herds: Herds,
  takeovers: Takeovers,
  today: Day,
) {
  require has_fed(dawn, earlier, fed, herds, takeovers, today), herds.all.has(herd)
  require rations.last() is some(ration)
    and rations == earlier + [ration]
    and accounts_for(ration, herd, today)
    and ration.stands_for == takeovers.stands_for(herd.id)

  claim has_fed(dawn, rations, fed + [herd], herds, takeovers, today)
}
