// Why `regroup_all` and `feed_all` keep their claims.
part of planner

// A merge's parts become the one new herd, and are gone. Every other herd carries on as itself.
proof fn heirs(before: Herds, regrouping: Regrouping, after: Herds) {
  require after.roll() == before.roll().after(regrouping)

  claim every herd in after.all {
    before.roll().heir_after(Int(herd.id), regrouping) == Int(herd.id)
  }

  claim every herd in before.all {
    any heir in after.all {
      before.roll().heir_after(Int(herd.id), regrouping) == Int(heir.id)
    }
  }

  claim every id: Int {
    if id >= Int(before.next_id) { before.roll().heir_after(id, regrouping) == id }
  }

  claim if regrouping is :merge(merge) {
    Int(after.next_id) == Int(before.next_id) + 1 and every herd in before.all {
      if merge.herds.has(herd.name) {
        before.roll().heir_after(Int(herd.id), regrouping) == Int(before.next_id)
      }
    }
  }
}

// If one more regrouping leaves no herd worse placed, then none is worse placed than it was at
// dawn.
proof fn still_best_homes(
  dawn: Herds,
  done: [Regrouping],
  regrouping: Regrouping,
  before: Herds,
  earlier: Takeovers,
  after: Herds,
  later: Takeovers,
  pasture: Pasture,
  today: Day,
) {
  require before.roll() == dawn.roll().after_all(done)
  require keeps_best_homes(dawn, done, before, earlier, pasture, today)
  require every herd in before.all {
    any heir in after.all {
      before.roll().heir_after(Int(herd.id), regrouping) == Int(heir.id)
        and is_as_well_placed(
          pasture,
          later.stands_for(heir.id),
          earlier.stands_for(herd.id),
          today,
        )
    }
  }

  claim keeps_best_homes(dawn, done + [regrouping], after, later, pasture, today)
}

// Since `dawn`, the record has gained today's ration for each of the herds in `fed`, and no other.
spec fn has_fed(
  dawn: [Ration],
  rations: [Ration],
  fed: [Herd],
  herds: Herds,
  takeovers: Takeovers,
  today: Day,
) -> Bool {
  (every ration in rations {
    ration.day < today or (ration.day == today and fed.any(each => each.name == ration.herd_name))
  })
    and (every id: HerdId {
      last_day_of(id, rations)
        == if fed.any(each => each.id == id) { today } else { last_day_of(id, dawn) }
    })
    and adds_takeovers(dawn, rations, herds, takeovers, today)
    and adds_herds(dawn, rations, fed, today)
    and every day: Int {
      fed_on(rations, day)
        == fed_on(dawn, day) + if day == today { fed.map(each => each.tally()) } else { [] }
    }
}

// A herd that's waiting isn't one that was sent, or one that's ahead of it.
proof fn is_waiting(sent: [Herd], waiting: [Herd], at: Int, herds: Herds) {
  require is_permutation(sent + waiting, herds.all), 0 <= at < waiting.size

  claim is_unfed(waiting[at], sent, herds) and is_unfed(waiting[at], sent + waiting[..at], herds)
}

spec fn is_unfed(herd: Herd, fed: [Herd], herds: Herds) -> Bool {
  herds.all.has(herd) and every other in fed {
    herds.all.has(other) and other.id != herd.id and other.name != herd.name
  }
}

proof fn is_next(
  dawn: [Ration],
  rations: [Ration],
  fed: [Herd],
  herd: Herd,
  herds: Herds,
  takeovers: Takeovers,
  today: Day,
) {
  require is_up_to_date(dawn, herds, today), can_take_over(dawn, herds, takeovers, today)
  require has_fed(dawn, rations, fed, herds, takeovers, today), is_unfed(herd, fed, herds)

  claim is_due(rations, herd.id, takeovers.stands_for(herd.id), herd.name, today)
}

proof fn one_more_fed(
  dawn: [Ration],
  earlier: [Ration],
  rations: [Ration],
  fed: [Herd],
  herd: Herd,
  herds: Herds,
  takeovers: Takeovers,
  today: Day,
) {
  require has_fed(dawn, earlier, fed, herds, takeovers, today), herds.all.has(herd)
  require rations.last() is some(ration)
    and rations == earlier + [ration]
    and accounts_for(ration, herd, today)
    and ration.stands_for == takeovers.stands_for(herd.id)

  claim has_fed(dawn, rations, fed + [herd], herds, takeovers, today)
}
