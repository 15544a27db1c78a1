// Decides where each herd goes, one day at a time.
part proofs/planner, proofs/answers

import time
import ./farm { Farm, FarmError, Move }
import ./grass { Field }
import ./herds { Herd, HerdId, Herds, Regrouping }
import ./moves {
  LeftOutMove, LeftOutReason, Order, are_placed, are_possible, checked_orders, is_listed, is_made,
  is_carried_out, lists_left_out, obeys, is_blocked, why_blocked, BlockedMove, left_out_among,
}
import ./opening {
  Opening, grams_of, has_all_animals, has_all_paddocks, head_of, is_consistent, is_countable,
}
import ./pasture { Pasture, Ration, accounts_for, is_due, last_day_of }
import ./plans { Plan }
import ./rolls { Tally, due_on, roll_on }
import ./takeovers { Takeovers, is_as_well_placed }
import ./units { Day, Kg }

// A plan in which herds run short is still a plan. This only fails for a mistake in the farm.
pub fn plan(farm: Farm) -> Plan {
  spec day_count = time.days_between(farm.start, farm.end) + 1

  claim if succeeds { is_consistent(farm) }
  claim if fails and is_consistent(farm) {
    fails FarmError.bad_regrouping(_, _)
      or fails FarmError.bad_move(_, _)
      or fails FarmError.too_much_demand
      or fails FarmError.too_much_forage(_)
  }

  // A farm is only called too large if it is.
  claim if fails and is_consistent(farm) and is_countable(farm) {
    fails FarmError.bad_regrouping(_, _) or fails FarmError.bad_move(_, _)
  }

  // Pasture's rules are about this farm's paddocks.
  claim if succeeds {
    has_all_paddocks(result.pasture.fields, farm) and result.start == farm.start
  }

  // Each day accounts for all of the animals that the farm began with, and all that they eat.
  claim if succeeds { covers(result.pasture.rations, farm, day_count) }

  // Each day has one ration for each herd that the farm should have by then, and no others.
  claim if succeeds { follows_rolls(result.pasture.rations, farm, day_count) }

  // A herd only stands for itself, or for one that was merged into it that morning.
  claim if succeeds { stand_for_parts(result.pasture.rations, farm) }

  // Each regrouping is either due on a day of the plan or listed as left out, and never both.
  claim if succeeds {
    answers_regroupings(result.left_out_regroupings, farm, day_count)
  }

  // Each move is either in the plan or listed as left out, and never both.
  claim if succeeds {
    answers_moves(result.pasture.fields, result.pasture.rations, result.left_out, farm)
  }

  // A herd only counts as sent on the date of a move, and to that move's paddock.
  claim if succeeds {
    sends_as_asked(result.pasture.fields, result.pasture.rations, farm)
  }

  // A move is only checked if it's within the plan's dates, and only refused if it has a mistake.
  claim if succeeds { has_possible_moves(farm, day_count) }
  claim if is_consistent(farm) and fails FarmError.bad_move(_, _) {
    not has_possible_moves(farm, day_count)
  }

  opening = Opening(farm)
  regroupings = farm.regroupings.group_by(regrouping => farm.day_of(regrouping.date()))
  moves_by_day = group_moves(farm)
  var pasture = Pasture(opening.fields), herds = opening.herds, left_out = List<LeftOutMove>()
  for day in 0..farm.day_count() {
    invariant has_all_paddocks(pasture.fields, farm) and has_all_animals(herds, farm)
    invariant herds.roll() == roll_on(farm, day - 1) and pasture.can_start(day)
    invariant stand_for_parts(pasture.rations, farm)

    invariant answers_moves_before(pasture.fields, pasture.rations, left_out, farm, day)
    invariant sends_as_asked(pasture.fields, pasture.rations, farm)
    invariant has_possible_moves(farm, day)

    // The record is complete up to last night.
    invariant covers(pasture.rations, farm, day)
      and follows_rolls(pasture.rations, farm, day)
      and is_up_to_date(pasture.rations, herds, day)

    pasture.start_day(day)
    var takeovers = Takeovers()
    if regroupings.get(day) is some(due) {
      prove due == due_on(farm, day)
      takeovers = regroup_all(edit herds, due, pasture, day)
    }

    prove herds.roll() == roll_on(farm, day)
    prove every herd in herds.all {
      is_part_of(takeovers.stands_for(herd.id), herd.id, farm, day)
    }

    prove pasture.fields.map(field => field.name) == farm.paddocks.map(paddock => paddock.name)
    var orders = List<Order>()
    if moves_by_day.get(day) is some(due) { orders = checked_orders(due, herds, pasture.fields) }
    prove orders.map(order => order.move) == moves_on(farm, day)
    spec dawn = pasture.rations
    left_out_today = feed_all(edit pasture, herds, takeovers, orders, day)
    proof one_more_morning(
      farm, day, orders, pasture.fields, dawn, pasture.rations, left_out, left_out_today,
    )
    left_out.append(left_out_today)
  }

  late = late_moves(farm)
  proof all_answered(farm, pasture.fields, pasture.rations, left_out, late)
  left_out_regroupings = farm.regroupings.filter(regrouping => regrouping.date() > farm.end)
  Plan { start: farm.start, pasture, left_out: left_out + late, left_out_regroupings }
}

fn group_moves(farm: Farm) -> Map<Day, List<Move>> {
  claim every day: Day {
    if result.get(day) is some(due) {
      due == moves_on(farm, day)
    } else {
      moves_on(farm, day).size == 0
    }
  }

  farm.moves.group_by(move => farm.day_of(move.date))
}

fn late_moves(farm: Farm) -> List<LeftOutMove> {
  claim lists_late_moves(result, farm)

  late = farm.moves.filter(move => move.date > farm.end).sorted_by(move => move.date)
  late.map(move => LeftOutMove { move, reason: :after_end })
}

spec fn moves_on(farm: Farm, day: Int) -> [Move] {
  farm.moves.filter(move => time.days_between(farm.start, move.date) == day)
}

// Those that no day of the plan applies are listed in the farm's order, and no others are.
spec fn answers_regroupings(left_out: [Regrouping], farm: Farm, day_count: Int) -> Bool {
  left_out == farm.regroupings.filter(regrouping => {
    not (0 <= time.days_between(farm.start, regrouping.date()) < day_count)
  })
}

spec fn answers_moves(
  fields: [Field],
  rations: [Ration],
  left_out: [LeftOutMove],
  farm: Farm,
) -> Bool {
  every move: Move {
    day = time.days_between(farm.start, move.date)
    is_listed(move, left_out) == (farm.moves.has(move) and not is_made(move, day, fields, rations))
  }
}

spec fn sends_as_asked(fields: [Field], rations: [Ration], farm: Farm) -> Bool {
  every ration in rations {
    not ration.is_sent or any move in moves_on(farm, ration.day) { obeys(ration, move, fields) }
  }
}

spec fn has_possible_moves(farm: Farm, day_count: Int) -> Bool {
  names = farm.paddocks.map(paddock => paddock.name)
  every day in 0..day_count { are_possible(moves_on(farm, day), roll_on(farm, day), names) }
}

spec fn stand_for_parts(rations: [Ration], farm: Farm) -> Bool {
  every ration in rations { is_part_of(ration.stands_for, ration.herd, farm, ration.day) }
}

spec fn is_part_of(part: HerdId, herd: HerdId, farm: Farm, day: Int) -> Bool {
  roll_on(farm, day - 1).heir_after_all(Int(part), due_on(farm, day)) == Int(herd)
}

spec fn follows_rolls(rations: [Ration], farm: Farm, day_count: Int) -> Bool {
  every day: Int {
    fed = fed_on(rations, day)
    if 0 <= day < day_count { is_permutation(fed, roll_on(farm, day).herds) } else { fed.size == 0 }
  }
}

spec fn fed_on(rations: [Ration], day: Int) -> [Tally] {
  rations.filter(ration => ration.day == day).map(ration => {
    Tally {
      id: Int(ration.herd),
      name: ration.herd_name,
      head: ration.head,
      grams: ration.eaten.units + ration.short.units,
    }
  })
}

spec fn covers(rations: [Ration], farm: Farm, day_count: Int) -> Bool {
  every day: Int {
    if 0 <= day < day_count {
      head_on(rations, day) == head_of(farm.herds)
        and grams_on(rations, day) == grams_of(farm.herds)
    } else {
      head_on(rations, day) == 0 and grams_on(rations, day) == 0
    }
  }
}

spec fn head_on(rations: [Ration], day: Int) -> Int {
  rations.sum(ration => if ration.day == day { ration.head } else { 0 })
}

spec fn grams_on(rations: [Ration], day: Int) -> Int {
  rations.sum(ration => if ration.day == day { ration.eaten.units + ration.short.units } else { 0 })
}

// The record ends before today, and each herd was either fed yesterday or is new to it.
spec fn is_up_to_date(rations: [Ration], herds: Herds, today: Int) -> Bool {
  today >= 0
    and (every ration in rations { ration.day < today })
    and (every herd in herds.all {
      (last_day_of(herd.id, rations) else (today - 1)) == today - 1
    })
    and every id: HerdId { id < herds.next_id or last_day_of(id, rations) is none }
}

// Only a herd that's new to the record stands for another, and that other is no longer on the farm.
spec fn can_take_over(rations: [Ration], herds: Herds, takeovers: Takeovers, today: Int) -> Bool {
  every herd in herds.all {
    part = takeovers.stands_for(herd.id)
    part == herd.id
      or (last_day_of(herd.id, rations) is none
        and (last_day_of(part, rations) else (today - 1)) == today - 1
        and part < herds.next_id
        and every other in herds.all { other.id != part })
  }
}

spec fn keeps_best_homes(
  dawn: Herds,
  due: [Regrouping],
  herds: Herds,
  takeovers: Takeovers,
  pasture: Pasture,
  today: Day,
) -> Bool {
  every part in dawn.all {
    any heir in herds.all {
      dawn.roll().heir_after_all(Int(part.id), due) == Int(heir.id)
        and is_as_well_placed(pasture, takeovers.stands_for(heir.id), part.id, today)
    }
  }
}

// Applies one morning's regroupings in order.
fn regroup_all(edit herds: Herds, due: [Regrouping], pasture: Pasture, today: Day) -> Takeovers {
  proved require pasture.has_started(today) and is_up_to_date(pasture.rations, herds, today)

  claim succeeds or fails FarmError.bad_regrouping(_, _)
  claim herds.total_head() == (old herds).total_head()
  claim herds.total_grams() == (old herds).total_grams()
  claim if succeeds {
    herds.roll() == (old herds).roll().after_all(due)
      and is_up_to_date(pasture.rations, herds, today)
      and can_take_over(pasture.rations, herds, result, today)
  }

  claim if succeeds {
    every herd in herds.all {
      (old herds).roll().heir_after_all(Int(result.stands_for(herd.id)), due) == Int(herd.id)
    }
  }

  // However often herds merge, the one that they end up in may stay in the best of their paddocks.
  claim if succeeds {
    keeps_best_homes(old herds, due, herds, result, pasture, today)
  }

  spec dawn = herds.roll()
  var takeovers = Takeovers()
  for at, regrouping in due {
    invariant herds.roll() == dawn.after_all(due[..at])
    invariant is_up_to_date(pasture.rations, herds, today)
    invariant can_take_over(pasture.rations, herds, takeovers, today)
    invariant every herd in herds.all {
      dawn.heir_after_all(Int(takeovers.stands_for(herd.id)), due[..at]) == Int(herd.id)
    }

    invariant every id: HerdId {
      if id >= herds.next_id {
        takeovers.stands_for(id) == id and dawn.heir_after_all(Int(id), due[..at]) == Int(id)
      }
    }

    // No regrouping so far has left a herd worse placed than it was at dawn.
    invariant keeps_best_homes(old herds, due[..at], herds, takeovers, pasture, today)

    spec before = herds
    spec earlier = takeovers
    if regrouping is :merge(merge) { takeovers.add(merge, herds, pasture, today) }
    herds = herds.regrouped(regrouping) catch problem {
      fail FarmError.bad_regrouping(regrouping.date(), problem)
    }

    proof heirs(before, regrouping, herds)
    prove due[..at + 1] == due[..at] + [regrouping]
    prove every id: Int {
      dawn.heir_after_all(id, due[..at + 1])
        == before.roll().heir_after(dawn.heir_after_all(id, due[..at]), regrouping)
    }

    proof still_best_homes(
      old herds,
      due[..at],
      regrouping,
      before,
      earlier,
      herds,
      takeovers,
      pasture,
      today,
    )
  }

  takeovers
}

// Gives every herd its place for the day, and returns the moves that were left out.
fn feed_all(
  edit pasture: Pasture,
  herds: Herds,
  takeovers: Takeovers,
  orders: [Order],
  today: Day,
) -> List<LeftOutMove> {
  proved require pasture.has_started(today) and is_up_to_date(pasture.rations, herds, today)
  proved require can_take_over(pasture.rations, herds, takeovers, today)
  proved require are_placed(orders, pasture.fields)

  claim answers_orders(pasture.fields, pasture.rations, result, orders, today)
  claim adds_orders(pasture.fields, old pasture.rations, pasture.rations, orders, today)
  claim is_up_to_date(pasture.rations, herds, today + 1)
  claim adds_takeovers(old pasture.rations, pasture.rations, herds, takeovers, today)
  claim pasture.fields == old pasture.fields and pasture.has_started(today)
  claim adds_herds(old pasture.rations, pasture.rations, herds.all, today)
  claim every day: Int {
    before = fed_on(old pasture.rations, day)
    after = fed_on(pasture.rations, day)
    if day == today { is_permutation(after, before + herds.roll().herds) } else { after == before }
  }

  first_ration = pasture.rations.size
  var waiting = copy herds.all, blocked = List<BlockedMove>()
  spec dawn = pasture.rations
  spec var sent = herds.all[..0]
  for count, order in orders {
    invariant has_tried(pasture.fields, pasture.rations, blocked, orders[..count], today)
    invariant adds_orders(pasture.fields, dawn, pasture.rations, orders, today)
    invariant pasture.fields == old pasture.fields and pasture.has_started(today)
    invariant is_permutation(sent + waiting, herds.all)
    invariant has_fed(dawn, pasture.rations, sent, herds, takeovers, today)
    invariant are_undisturbed(pasture, waiting, takeovers, today)

    at = waiting.find_where(herd => herd.name == order.move.herd)
      else panic("each order is for a different herd of this morning")
    if is_blocked(pasture, waiting[at], order.field, waiting, takeovers, today) {
      reason = why_blocked(pasture, waiting[at], order.field, waiting, takeovers, today)
      blocked.push(BlockedMove { order, reason })
      continue
    }

    proof is_waiting(sent, waiting, at, herds)
    herd = waiting.remove(at)
    spec earlier = pasture.rations
    proof is_next(dawn, earlier, sent, herd, herds, takeovers, today)
    pasture.feed(herd, takeovers.stands_for(herd.id), today, order.field, is_sent: true)
    proof one_more_fed(dawn, earlier, pasture.rations, sent, herd, herds, takeovers, today)
    spec sent = sent + [herd]
  }

  // Of the rest, herds that needn't move go first, so that nobody takes their paddock. Then the
  // hungriest choose, since fewer paddocks can feed them.
  spec rest = waiting
  var turns = List<(Herd, Bool)>()
  for at, herd in take waiting {
    invariant turns.map(((each, _)) => each) == rest[..at]

    must_move = settled_in(pasture, herd, takeovers.stands_for(herd.id), today) is none
    turns.push((herd, must_move))
  }

  turns.sort_by(((herd, must_move)) => (must_move, -herd.animals.daily_need()))
  in_order = turns.map(((herd, _)) => herd)
  prove is_permutation(in_order, rest)
  prove is_permutation(sent + in_order, herds.all)
  proof permutation_map(sent + in_order, herds.all, herd => herd.tally())
  for at, herd in in_order {
    invariant has_tried(pasture.fields, pasture.rations, blocked, orders, today)
    invariant adds_orders(pasture.fields, dawn, pasture.rations, orders, today)
    invariant pasture.fields == old pasture.fields and pasture.has_started(today)
    invariant has_fed(dawn, pasture.rations, sent + in_order[..at], herds, takeovers, today)
    invariant are_undisturbed(pasture, in_order, takeovers, today)

    proof is_waiting(sent, in_order, at, herds)
    spec earlier = pasture.rations
    proof is_next(dawn, earlier, sent + in_order[..at], herd, herds, takeovers, today)
    stands_for = takeovers.stands_for(herd.id)
    choice = settled_in(pasture, herd, stands_for, today)
      else best_paddock(pasture, herd, stands_for, today)
    pasture.feed(herd, stands_for, today, choice)
    proof one_more_fed(
      dawn,
      earlier,
      pasture.rations,
      sent + in_order[..at],
      herd,
      herds,
      takeovers,
      today,
    )
    prove sent + in_order[..at + 1] == sent + in_order[..at] + [herd]
  }

  // A herd that couldn't be sent may have ended up there anyway, once the others had chosen.
  left_out = left_out_among(blocked, pasture.rations[first_ration..])
  proof all_tried(pasture.fields, dawn, pasture.rations, blocked, left_out, orders, today)
  left_out
}

spec fn are_undisturbed(pasture: Pasture, herds: [Herd], takeovers: Takeovers, today: Day) -> Bool {
  every herd in herds {
    not pasture.is_turned_out(herd, takeovers.stands_for(herd.id), today)
  }
}

spec fn adds_takeovers(
  before: [Ration],
  after: [Ration],
  herds: Herds,
  takeovers: Takeovers,
  today: Day,
) -> Bool {
  every ration in after {
    before.has(ration)
      or (ration.day == today
        and ration.stands_for == takeovers.stands_for(ration.herd)
        and herds.all.any(herd => herd.id == ration.herd))
  }
}

spec fn adds_herds(before: [Ration], after: [Ration], herds: [Herd], today: Day) -> Bool {
  head = herds.sum(herd => herd.animals.exact_head())
  grams = herds.sum(herd => herd.animals.exact_grams())
  every day: Int {
    head_on(after, day) == head_on(before, day) + (if day == today { head } else { 0 })
      and grams_on(after, day) == grams_on(before, day) + (if day == today { grams } else { 0 })
  }
}

// The paddock that the herd is in, if that can feed it for another whole day.
fn settled_in(pasture: Pasture, herd: Herd, stands_for: HerdId, day: Day) -> Size? {
  proved require pasture.has_started(day)

  claim if result is not none { pasture.is_good_choice(herd, stands_for, day, result) }
  claim if result is some(at) { pasture.may_stay_spec(at, stands_for, day) }

  for at in 0..pasture.fields.size {
    if pasture.may_stay(at, stands_for, day) {
      offered = pasture.on_offer(at, stands_for, day)
      return if offered > 0 and offered >= herd.animals.daily_need() { at } else { none }
    }
  }

  none
}

// Returns none if no paddock that's open to the herd has anything to eat.
fn best_paddock(pasture: Pasture, herd: Herd, stands_for: HerdId, day: Day) -> Size? {
  proved require pasture.has_started(day)

  claim pasture.is_good_choice(herd, stands_for, day, result)
  claim pasture.avoids_needless_move(herd, stands_for, day, result)

  need = herd.animals.daily_need()
  var best: (Size, Rank)? = none
  for at, field in pasture.fields {
    invariant if best is some((chosen, leader)) {
      chosen < at
        and pasture.on_offer_spec(chosen, stands_for, day) > 0
        and leader.eaten.units == min(need.units, pasture.on_offer_spec(chosen, stands_for, day))
        and leader.avoids_move == pasture.may_stay_spec(chosen, stands_for, day)
    }

    invariant every other in 0..at {
      rival = pasture.on_offer_spec(other, stands_for, day)
      if best is some((_, leader)) {
        min(need.units, rival) <= leader.eaten.units
      } else {
        rival <= 0
      }
    }

    offered = pasture.on_offer(at, stands_for, day)
    if offered <= 0 { continue }
    rank = Rank {
      eaten: min(need, offered),
      avoids_move: pasture.may_stay(at, stands_for, day),
      cover: pasture.forage(at, day).units / field.area.units,
    }

    if best is some((_, leader)) and rank <= leader { continue }
    best = (at, rank)
  }

  best.map(((at, _)) => at)
}

// The highest rank wins, and earlier fields count first. `cover` is the forage per hectare, so the
// tallest grass is grazed first and the rest gets longer to grow.
data Rank { eaten: Kg, avoids_move: Bool, cover: Int }

Rank is Ordered
