// What Pasture's claim means for all the grazings of one paddock, however far apart they are.
part of pasture

internal proof fn Pasture.spaces_grazings(self, earlier: Ration, later: Ration) {
  require @rations.has(earlier), @rations.has(later)

  claim is_spaced(@fields, @rations, earlier, later)

  spaces_all(@fields, @rations)
}

// They're on different days, and the paddock has recovered between them, unless the later herd, or
// the part whose paddock it took over, was already there the day before.
pub spec fn is_spaced(fields: [Field], rations: [Ration], earlier: Ration, later: Ration) -> Bool {
  :paddock(left) = earlier.place else return true
  :paddock(entered) = later.place else return true
  if left.field != entered.field or earlier.day > later.day { return true }
  if earlier.day == later.day { return earlier == later }
  field = fields.get(entered.field) else return false
  idle_days = later.day - earlier.day - 1
  grown = field.grams_between(earlier.day + 1, later.day)
  (idle_days >= field.rest_days
      and (grown >= field.regrowth.units or field.is_full_at(entered.before.units)))
    or any other in rations {
      other.herd == later.stands_for and other.day == later.day - 1 and is_in(other, entered.field)
    }
}

proof fn spaces_all(fields: [Field], rations: [Ration]) {
  require is_sound(fields, rations)

  claim every earlier in rations {
    every later in rations { is_spaced(fields, rations, earlier, later) }
  }

  ration = rations.last() else return
  done = rations[..rations.size - 1]
  spaces_all(fields, done)

  :paddock(visit) = ration.place else return
  last_grazing_is_latest(fields, done, visit.field)

  // No less has grown since any earlier grazing than since the last one.
  field = fields[visit.field]
  idle_from = first_day_idle(visit.field, done)
  prove every earlier in done {
    if earlier.day < idle_from <= ration.day {
      field.grams_between(earlier.day + 1, ration.day) >= field.grams_between(idle_from, ration.day)
    }
  } by {
    field.grows_in_parts(earlier.day + 1, idle_from, ration.day)
  }
}

// Once a paddock has been grazed in the plan, its last grazing is a ration in the record.
proof fn last_grazing_is_latest(fields: [Field], rations: [Ration], at: Int) {
  require is_sound(fields, rations), 0 <= at < fields.size

  claim every ration in rations {
    if is_in(ration, at) {
      last_grazing(fields[at], at, rations) is some(last)
        and ration.day <= last.day
        and last.left.units == grams_left(fields[at], at, rations)
        and last.day + 1 == first_day_idle(at, rations)
        and any other in rations {
          other.herd == last.herd and other.day == last.day and is_in(other, at)
        }
    }
  }

  if rations.size > 0 {
    last_grazing_is_latest(fields, rations[..rations.size - 1], at)
  }
}

internal proof fn Pasture.breaks_grazing(self, at: Int, ration: Ration) {
  require @rations.has(ration), 0 <= at < @fields.size

  claim follows_break(@fields[at], at, @rations, ration)

  breaks_all(@fields, @rations, at)
}

// Nothing grazed the paddock on one of the `max_stay` days before this ration.
pub spec fn follows_break(field: Field, at: Int, rations: [Ration], ration: Ration) -> Bool {
  most = field.max_stay else return true
  if is_in(ration, at) {
    any day in ration.day - most..ration.day { not is_grazed_on(field, at, rations, day) }
  } else {
    true
  }
}

pub spec fn is_grazed_on(field: Field, at: Int, rations: [Ration], day: Int) -> Bool {
  -field.days_grazed <= day < 0 or any ration in rations { ration.day == day and is_in(ration, at) }
}

proof fn breaks_all(fields: [Field], rations: [Ration], at: Int) {
  require is_sound(fields, rations), is_daily(rations), 0 <= at < fields.size

  claim every ration in rations { follows_break(fields[at], at, rations, ration) }

  ration = rations.last() else return
  done = rations[..rations.size - 1]
  field = fields[at]
  breaks_all(fields, done, at)
  last_grazing_is_latest(fields, done, at)
  count_follows_break(fields, rations, at)
  prove every day: Int {
    if day < ration.day or not is_in(ration, at) {
      is_grazed_on(field, at, rations, day) == is_grazed_on(field, at, done, day)
    }
  }

  prove every earlier in done { follows_break(field, at, rations, earlier) }
  if is_in(ration, at) and field.max_stay is some(most) {
    count = days_in_a_row(field, at, rations)
    prove 1 <= count <= most and not is_grazed_on(field, at, rations, ration.day - count)
  }
}

// `days_in_a_row` counts all the way back to a day on which nothing grazed the paddock.
proof fn count_follows_break(fields: [Field], rations: [Ration], at: Int) {
  require is_sound(fields, rations), is_daily(rations), 0 <= at < fields.size

  spec field = fields[at]
  spec count = days_in_a_row(field, at, rations)
  claim count >= 0
  claim if last_grazing(field, at, rations) is some(last) {
    not is_grazed_on(field, at, rations, last.day - count)
  }

  claim field.days_grazed == 0
    or (last_grazing(field, at, rations) is some(last) and last.day >= -1)

  if rations.size > 0 {
    count_follows_break(fields, rations[..rations.size - 1], at)
    last_grazing_is_latest(fields, rations[..rations.size - 1], at)
  }
}

proof fn invents_no_grass(fields: [Field], rations: [Ration]) {
  require is_sound(fields, rations), is_daily(rations)

  claim has_only_what_grew(fields, rations)

  prove every at, field in fields {
    every ration in rations { is_within_growth(field, at, rations, ration) }
  } by {
    grows_all(fields, rations, at)
  }
}

proof fn grows_all(fields: [Field], rations: [Ration], at: Int) {
  require is_sound(fields, rations), is_daily(rations), 0 <= at < fields.size

  claim every ration in rations { is_within_growth(fields[at], at, rations, ration) }

  ration = rations.last() else return
  done = rations[..rations.size - 1]
  grows_all(fields, done, at)
  last_grazing_is_latest(fields, done, at)
  balances(fields, rations, at, ration.day + 1)
  balances(fields, done, at, ration.day + 1)
}

// The same balance, on the evening of the paddock's last grazing. `later` is any day after that.
proof fn balances(fields: [Field], rations: [Ration], at: Int, later: Int) {
  require is_sound(fields, rations), is_daily(rations), 0 <= at < fields.size

  spec field = fields[at]
  spec idle_from = first_day_idle(at, rations)
  spec left = grams_left(field, at, rations)
  spec counted_on = grams_eaten_before(at, rations, later) + left
  spec supply = field.forage.units + field.grams_between(0, idle_from)
  claim idle_from >= 0
  claim if field.ceiling is some(ceiling) { left <= max(field.forage.units, ceiling.units) }
  claim if later >= idle_from {
    counted_on == supply or (counted_on < supply and field.ceiling is not none)
  }

  ration = rations.last() else return
  done = rations[..rations.size - 1]
  balances(fields, done, at, later)
  field.grows_in_parts(0, first_day_idle(at, done), ration.day)
}
