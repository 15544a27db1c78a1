// Why `regroup_all` keeps its claims.
part of planner

// A merge's parts become the one new herd, and are gone. Every other herd carries on as itself.
proof fn heirs(before: Herds, regrouping: Regrouping, after: Herds) {
  require after.roll() == before.roll().after(regrouping)

  claim every herd in after.all {
    before.roll().heir_after(Int(herd.id), regrouping) == Int(herd.id)
  }

  claim every herd in before.all {
    any heir in after.all {
      before.roll().heir_after(Int(herd.id), regrouping) == Int(heir.id)
    }
  }

  claim every id: Int {
    if id >= Int(before.next_id) { before.roll().heir_after(id, regrouping) == id }
  }

  claim if regrouping is :merge(merge) {
    Int(after.next_id) == Int(before.next_id) + 1 and every herd in before.all {
      if merge.herds.has(herd.name) {
        before.roll().heir_after(Int(herd.id), regrouping) == Int(before.next_id)
      }
    }
  }
}

// If one more regrouping leaves no herd worse placed, then none is worse placed than it was at
// dawn.
proof fn still_best_homes(
  dawn: Herds,
  done: [Regrouping],
  regrouping: Regrouping,
  before: Herds,
  earlier: Takeovers,
  after: Herds,
  later: Takeovers,
  pasture: Pasture,
  today: Day,
) {
  require before.roll() == dawn.roll().after_all(done)
  require keeps_best_homes(dawn, done, before, earlier, pasture, today)
  require every herd in before.all {
    any heir in after.all {
      before.roll().heir_after(Int(herd.id), regrouping) == Int(heir.id)
        and is_as_well_placed(
          pasture,
          later.stands_for(heir.id),
          earlier.stands_for(herd.id),
          today,
        )
    }
  }

  claim keeps_best_homes(dawn, done + [regrouping], after, later, pasture, today)
}
