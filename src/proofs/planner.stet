// Why `regroup_all` keeps its claims.
part of planner

// A merge's parts become the one new herd, and are gone. Every other herd carries on as itself.
proof fn heirs(before: Herds, regrouping: Regrouping, after: Herds) {
  require after.roll() == before.roll().after(regrouping)

  claim every herd in after.all {
    before.roll().heir_after(Int(herd.id), regrouping) == Int(herd.id)
  }

  claim every id: Int {
    if id >= Int(before.next_id) { before.roll().heir_after(id, regrouping) == id }
  }

  claim if regrouping is :merge(merge) {
    Int(after.next_id) == Int(before.next_id) + 1 and every herd in before.all {
      if merge.herds.has(herd.name) {
        before.roll().heir_after(Int(herd.id), regrouping) == Int(before.next_id)
      }
    }
  }
}
