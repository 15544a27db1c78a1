// What Pasture's claim means for any two grazings of one paddock, however far apart they are.
part of pasture

internal proof fn Pasture.spaces_grazings(self, earlier: Ration, later: Ration) {
  require @rations.has(earlier), @rations.has(later)

  claim is_spaced(@fields, @rations, earlier, later)

  spaces_all(@fields, @rations)
}

// They're on different days, and the paddock has recovered between them, unless the later herd, or
// the part whose paddock it took over, was already there the day before.
pub spec fn is_spaced(fields: [Field], rations: [Ration], earlier: Ration, later: Ration) -> Bool {
  :paddock(left) = earlier.place else return true
  :paddock(entered) = later.place else return true
  if left.field != entered.field or earlier.day > later.day { return true }
  if earlier.day == later.day { return earlier == later }
  field = fields.get(entered.field) else return false
  idle_days = later.day - earlier.day - 1
  grown = field.grams_between(earlier.day + 1, later.day)
  (idle_days >= field.rest_days
      and (grown >= field.regrowth.units or field.is_full_at(entered.before.units)))
    or any other in rations {
      other.herd == later.stands_for
        and other.day == later.day - 1
        and other.place is :paddock(visit)
        and visit.field == entered.field
    }
}

proof fn spaces_all(fields: [Field], rations: [Ration]) {
  require is_sound(fields, rations)

  claim every earlier in rations {
    every later in rations { is_spaced(fields, rations, earlier, later) }
  }

  ration = rations.last() else return
  done = rations[..rations.size - 1]
  spaces_all(fields, done)

  :paddock(visit) = ration.place else return
  last_grazing_is_latest(fields, done, visit.field)

  // No less has grown since any earlier grazing than since the last one.
  field = fields[visit.field]
  idle_from = first_day_idle(visit.field, done)
  prove every earlier in done {
    if earlier.day < idle_from <= ration.day {
      field.grams_between(earlier.day + 1, ration.day) >= field.grams_between(idle_from, ration.day)
    }
  } by {
    field.grows_in_parts(earlier.day + 1, idle_from, ration.day)
  }

  prove every earlier in done { is_spaced(fields, rations, earlier, ration) }
  prove every later in done { is_spaced(fields, rations, ration, later) }
}

// Once a paddock has been grazed in the plan, its last grazing is a ration in the record.
proof fn last_grazing_is_latest(fields: [Field], rations: [Ration], at: Int) {
  require is_sound(fields, rations), 0 <= at < fields.size

  claim every ration in rations {
    if ration.place is :paddock(visit) and visit.field == at {
      last_grazing(fields[at], at, rations) is some(last)
        and ration.day <= last.day
        and last.left.units == grams_left(fields[at], at, rations)
        and last.day + 1 == first_day_idle(at, rations)
        and any other in rations {
          other.herd == last.herd
            and other.day == last.day
            and other.place is :paddock(its)
            and its.field == at
        }
    }
  }

  if rations.size > 0 {
    last_grazing_is_latest(fields, rations[..rations.size - 1], at)
  }
}
