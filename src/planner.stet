// Decides where each herd goes, one day at a time.
import time
import ./farm { Farm, FarmError }
import ./herds { Herd, HerdId, Herds }
import ./opening {
  Opening, grams_of, has_all_animals, has_all_paddocks, head_of, is_consistent, is_countable,
}
import ./pasture { Pasture, Ration, is_due, last_day_of }
import ./plans { Plan }
import ./rolls { Tally, due_on, roll_on }
import ./takeovers { Takeovers }
import ./units { Day, Kg }

// A plan in which herds run short is still a plan. This only fails for a mistake in the farm.
pub fn plan(farm: Farm) -> Plan {
  spec day_count = time.days_between(farm.start, farm.end) + 1

  claim if succeeds { is_consistent(farm) }
  claim if fails and is_consistent(farm) {
    fails FarmError.bad_regrouping(_, _)
      or fails FarmError.too_much_demand
      or fails FarmError.too_much_forage(_)
  }

  // A farm is only called too large if it is.
  claim if fails and is_consistent(farm) and is_countable(farm) {
    fails FarmError.bad_regrouping(_, _)
  }

  // Pasture's rules are about this farm's paddocks.
  claim if succeeds {
    has_all_paddocks(result.pasture.fields, farm) and result.start == farm.start
  }

  // Each day accounts for all of the animals that the farm began with, and all that they eat.
  claim if succeeds { covers(result.pasture.rations, farm, day_count) }

  // Each day has one ration for each herd that the farm should have by then, and no others.
  claim if succeeds { follows_rolls(result.pasture.rations, farm, day_count) }

  opening = Opening(farm)
  regroupings = farm.regroupings.group_by(regrouping => farm.day_of(regrouping.date()))
  var pasture = Pasture(opening.fields), herds = opening.herds
  for day in 0..farm.day_count() {
    invariant has_all_paddocks(pasture.fields, farm) and has_all_animals(herds, farm)
    invariant herds.roll() == roll_on(farm, day - 1)

    // The record is complete up to last night.
    invariant covers(pasture.rations, farm, day)
      and follows_rolls(pasture.rations, farm, day)
      and is_up_to_date(pasture.rations, herds, day)

    var takeovers = Takeovers()
    if regroupings.get(day) is some(due) {
      prove due == due_on(farm, day)
      for at, regrouping in due {
        invariant herds.roll() == roll_on(farm, day - 1).after_all(due[..at])

        if regrouping is :merge(merge) { takeovers.add(merge, herds, pasture, day) }
        herds = herds.regrouped(regrouping) catch problem {
          fail FarmError.bad_regrouping(regrouping.date(), problem)
        }
      }
    }

    prove herds.roll() == roll_on(farm, day)
    feed_all(edit pasture, herds, takeovers, day)
  }

  Plan { start: farm.start, pasture }
}

spec fn follows_rolls(rations: [Ration], farm: Farm, day_count: Int) -> Bool {
  every day: Int {
    fed = fed_on(rations, day)
    if 0 <= day < day_count { is_permutation(fed, roll_on(farm, day).herds) } else { fed.size == 0 }
  }
}

spec fn fed_on(rations: [Ration], day: Int) -> [Tally] {
  rations.filter(ration => ration.day == day).map(ration => {
    Tally {
      id: Int(ration.herd),
      name: ration.herd_name,
      head: ration.head,
      grams: ration.eaten.units + ration.short.units,
    }
  })
}

spec fn covers(rations: [Ration], farm: Farm, day_count: Int) -> Bool {
  every day: Int {
    if 0 <= day < day_count {
      head_on(rations, day) == head_of(farm.herds)
        and grams_on(rations, day) == grams_of(farm.herds)
    } else {
      head_on(rations, day) == 0 and grams_on(rations, day) == 0
    }
  }
}

spec fn head_on(rations: [Ration], day: Int) -> Int {
  rations.sum(ration => if ration.day == day { ration.head } else { 0 })
}

spec fn grams_on(rations: [Ration], day: Int) -> Int {
  rations.sum(ration => if ration.day == day { ration.eaten.units + ration.short.units } else { 0 })
}

// The record ends before today, and each herd was either fed yesterday or is new to it.
spec fn is_up_to_date(rations: [Ration], herds: Herds, today: Int) -> Bool {
  today >= 0
    and (every ration in rations { ration.day < today })
    and (every herd in herds.all {
      (last_day_of(herd.id, rations) else (today - 1)) == today - 1
    })
    and every id: HerdId { id < herds.next_id or last_day_of(id, rations) is none }
}

fn feed_all(edit pasture: Pasture, herds: Herds, takeovers: Takeovers, today: Day) {
  proved require is_up_to_date(pasture.rations, herds, today)

  claim is_up_to_date(pasture.rations, herds, today + 1)
  claim pasture.fields == old pasture.fields
  claim adds_herds(old pasture.rations, pasture.rations, herds.all, today)
  claim every day: Int {
    before = fed_on(old pasture.rations, day)
    after = fed_on(pasture.rations, day)
    if day == today { is_permutation(after, before + herds.roll().herds) } else { after == before }
  }

  // Herds that needn't move go first, so that nobody takes their paddock. Then the hungriest
  // choose, since fewer paddocks can feed them.
  var turns = herds.all.map(herd => {
    (herd, settled_in(pasture, herd, takeovers.stands_for(herd.id), today) is none)
  })

  turns.sort_by(((herd, must_move)) => (must_move, -herd.animals.daily_need()))
  in_order = turns.map(((herd, _)) => herd)
  prove is_permutation(in_order, herds.all)
  proof permutation_map(in_order, herds.all, herd => herd.tally())
  prove in_order.all_distinct(herd => herd.id) and in_order.all_distinct(herd => herd.name)
  for at, herd in in_order {
    invariant every ration in pasture.rations {
      ration.day < today
        or (ration.day == today and in_order[..at].any(each => each.name == ration.herd_name))
    }

    invariant every id: HerdId {
      last_day_of(id, pasture.rations)
        == if in_order[..at].any(each => each.id == id) {
          today
        } else {
          last_day_of(id, old pasture.rations)
        }
    }

    invariant pasture.fields == old pasture.fields
    invariant adds_herds(old pasture.rations, pasture.rations, in_order[..at], today)
    invariant every day: Int {
      fed_on(pasture.rations, day)
        == fed_on(old pasture.rations, day)
          + if day == today { in_order[..at].map(each => each.tally()) } else { [] }
    }

    stands_for = takeovers.stands_for(herd.id)
    choice = settled_in(pasture, herd, stands_for, today)
      else best_paddock(pasture, herd, stands_for, today)
    pasture.feed(herd, stands_for, today, choice)
  }
}

spec fn adds_herds(before: [Ration], after: [Ration], herds: [Herd], today: Day) -> Bool {
  head = herds.sum(herd => herd.animals.exact_head())
  grams = herds.sum(herd => herd.animals.exact_grams())
  every day: Int {
    head_on(after, day) == head_on(before, day) + (if day == today { head } else { 0 })
      and grams_on(after, day) == grams_on(before, day) + (if day == today { grams } else { 0 })
  }
}

// The paddock that the herd is in, if that can feed it for another whole day.
fn settled_in(pasture: Pasture, herd: Herd, stands_for: HerdId, day: Day) -> Size? {
  claim if result is not none { pasture.is_good_choice(herd, stands_for, day, result) }
  claim if result is some(at) { pasture.keeps_place(at, stands_for, day) }

  for at in 0..pasture.fields.size {
    if pasture.may_stay(at, stands_for, day) {
      offered = pasture.on_offer(at, stands_for, day)
      return if offered > 0 and offered >= herd.animals.daily_need() { at } else { none }
    }
  }

  none
}

// Returns none if no paddock that's open to the herd has anything to eat.
fn best_paddock(pasture: Pasture, herd: Herd, stands_for: HerdId, day: Day) -> Size? {
  claim pasture.is_good_choice(herd, stands_for, day, result)
  claim pasture.avoids_needless_move(herd, stands_for, day, result)

  need = herd.animals.daily_need()
  var best: (Size, Rank)? = none
  for at, field in pasture.fields {
    invariant if best is some((chosen, leader)) {
      chosen < at
        and pasture.grams_offered(chosen, stands_for, day) > 0
        and leader.eaten.units == min(need.units, pasture.grams_offered(chosen, stands_for, day))
        and leader.avoids_move == pasture.keeps_place(chosen, stands_for, day)
    }

    invariant every other in 0..at {
      rival = pasture.grams_offered(other, stands_for, day)
      if best is some((_, leader)) {
        min(need.units, rival) <= leader.eaten.units
      } else {
        rival <= 0
      }
    }

    offered = pasture.on_offer(at, stands_for, day)
    if offered <= 0 { continue }
    rank = Rank {
      eaten: min(need, offered),
      avoids_move: pasture.may_stay(at, stands_for, day),
      cover: pasture.forage(at, day).units / field.area.units,
    }

    if best is some((_, leader)) and rank <= leader { continue }
    best = (at, rank)
  }

  best.map(((at, _)) => at)
}

// The highest rank wins, and earlier fields count first. `cover` is the forage per hectare, so the
// tallest grass is grazed first and the rest gets longer to grow.
data Rank { eaten: Kg, avoids_move: Bool, cover: Int }

Rank is Ordered
