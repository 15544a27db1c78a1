// Decides where each herd goes, one day at a time. This file has `plan` and the terms of its
// claims, and morning.stet has the steps of one day.
part morning, proofs/morning, proofs/answers

import time
import ./farm { Farm, FarmError, Move }
import ./grass { Field }
import ./herds { Herd, HerdId, Herds, Regrouping }
import ./moves {
  LeftOutMove, LeftOutReason, Order, are_placed, are_possible, checked_orders, is_listed, is_made,
  is_carried_out, lists_left_out, obeys, is_blocked, why_blocked, BlockedMove, left_out_among,
}
import ./opening {
  Opening, grams_of, has_all_animals, has_all_paddocks, head_of, is_consistent, is_countable,
}
import ./pasture { Pasture, Ration, accounts_for, is_due, last_day_of }
import ./plans { Plan }
import ./rolls { Tally, due_on, roll_on }
import ./takeovers { Takeovers, is_as_well_placed }
import ./units { Day, Kg }

// A plan in which herds run short is still a plan. This only fails for a mistake in the farm.
pub fn plan(farm: Farm) -> Plan {
  spec day_count = time.days_between(farm.start, farm.end) + 1

  claim if succeeds { is_consistent(farm) }
  claim if fails and is_consistent(farm) {
    fails FarmError.bad_regrouping(_, _)
      or fails FarmError.bad_move(_, _)
      or fails FarmError.too_much_demand
      or fails FarmError.too_much_forage(_)
  }

  // A farm is only called too large if it is.
  claim if fails and is_consistent(farm) and is_countable(farm) {
    fails FarmError.bad_regrouping(_, _) or fails FarmError.bad_move(_, _)
  }

  // Pasture's rules are about this farm's paddocks.
  claim if succeeds {
    has_all_paddocks(result.pasture.fields, farm) and result.start == farm.start
  }

  // Each day accounts for all of the animals that the farm began with, and all that they eat.
  claim if succeeds { covers(result.pasture.rations, farm, day_count) }

  // Each day has one ration for each herd that the farm should have by then, and no others.
  claim if succeeds { follows_rolls(result.pasture.rations, farm, day_count) }

  // A herd only stands for itself, or for one that was merged into it that morning.
  claim if succeeds { stand_for_parts(result.pasture.rations, farm) }

  // Each regrouping is either due on a day of the plan or listed as left out, and never both.
  claim if succeeds {
    answers_regroupings(result.left_out_regroupings, farm, day_count)
  }

  // Each move is either in the plan or listed as left out, and never both.
  claim if succeeds {
    answers_moves(result.pasture.fields, result.pasture.rations, result.left_out, farm)
  }

  // A herd only counts as sent on the date of a move, and to that move's paddock.
  claim if succeeds {
    sends_as_asked(result.pasture.fields, result.pasture.rations, farm)
  }

  // A move is only checked if it's within the plan's dates, and only refused if it has a mistake.
  claim if succeeds { has_possible_moves(farm, day_count) }
  claim if is_consistent(farm) and fails FarmError.bad_move(_, _) {
    not has_possible_moves(farm, day_count)
  }

  opening = Opening(farm)
  regroupings = farm.regroupings.group_by(regrouping => farm.day_of(regrouping.date()))
  moves_by_day = group_moves(farm)
  var pasture = Pasture(opening.fields), herds = opening.herds, left_out = List<LeftOutMove>()
  for day in 0..farm.day_count() {
    invariant has_all_paddocks(pasture.fields, farm) and has_all_animals(herds, farm)
    invariant herds.roll() == roll_on(farm, day - 1) and pasture.can_start(day)
    invariant stand_for_parts(pasture.rations, farm)

    invariant answers_moves_before(pasture.fields, pasture.rations, left_out, farm, day)
    invariant sends_as_asked(pasture.fields, pasture.rations, farm)
    invariant has_possible_moves(farm, day)

    // The record is complete up to last night.
    invariant covers(pasture.rations, farm, day)
      and follows_rolls(pasture.rations, farm, day)
      and is_up_to_date(pasture.rations, herds, day)

    pasture.start_day(day)
    var takeovers = Takeovers()
    if regroupings.get(day) is some(due) {
      prove due == due_on(farm, day)
      takeovers = regroup_all(edit herds, due, pasture, day)
    }

    prove herds.roll() == roll_on(farm, day)
    prove every herd in herds.all {
      is_part_of(takeovers.stands_for(herd.id), herd.id, farm, day)
    }

    prove pasture.fields.map(field => field.name) == farm.paddocks.map(paddock => paddock.name)
    var orders = List<Order>()
    if moves_by_day.get(day) is some(due) { orders = checked_orders(due, herds, pasture.fields) }
    prove orders.map(order => order.move) == moves_on(farm, day)
    spec dawn = pasture.rations
    left_out_today = feed_all(edit pasture, herds, takeovers, orders, day)
    proof one_more_morning(
      farm, day, orders, pasture.fields, dawn, pasture.rations, left_out, left_out_today,
    )
    left_out.append(left_out_today)
  }

  late = late_moves(farm)
  proof all_answered(farm, pasture.fields, pasture.rations, left_out, late)
  left_out_regroupings = farm.regroupings.filter(regrouping => regrouping.date() > farm.end)
  Plan { start: farm.start, pasture, left_out: left_out + late, left_out_regroupings }
}

fn group_moves(farm: Farm) -> Map<Day, List<Move>> {
  claim every day: Day {
    if result.get(day) is some(due) {
      due == moves_on(farm, day)
    } else {
      moves_on(farm, day).size == 0
    }
  }

  farm.moves.group_by(move => farm.day_of(move.date))
}

fn late_moves(farm: Farm) -> List<LeftOutMove> {
  claim lists_late_moves(result, farm)

  late = farm.moves.filter(move => move.date > farm.end).sorted_by(move => move.date)
  late.map(move => LeftOutMove { move, reason: :after_end })
}

spec fn moves_on(farm: Farm, day: Int) -> [Move] {
  farm.moves.filter(move => time.days_between(farm.start, move.date) == day)
}

// Those that no day of the plan applies are listed in the farm's order, and no others are.
spec fn answers_regroupings(left_out: [Regrouping], farm: Farm, day_count: Int) -> Bool {
  left_out == farm.regroupings.filter(regrouping => {
    not (0 <= time.days_between(farm.start, regrouping.date()) < day_count)
  })
}

spec fn answers_moves(
  fields: [Field],
  rations: [Ration],
  left_out: [LeftOutMove],
  farm: Farm,
) -> Bool {
  every move: Move {
    day = time.days_between(farm.start, move.date)
    is_listed(move, left_out) == (farm.moves.has(move) and not is_made(move, day, fields, rations))
  }
}

spec fn sends_as_asked(fields: [Field], rations: [Ration], farm: Farm) -> Bool {
  every ration in rations {
    not ration.is_sent or any move in moves_on(farm, ration.day) { obeys(ration, move, fields) }
  }
}

spec fn has_possible_moves(farm: Farm, day_count: Int) -> Bool {
  names = farm.paddocks.map(paddock => paddock.name)
  every day in 0..day_count { are_possible(moves_on(farm, day), roll_on(farm, day), names) }
}

spec fn stand_for_parts(rations: [Ration], farm: Farm) -> Bool {
  every ration in rations { is_part_of(ration.stands_for, ration.herd, farm, ration.day) }
}

spec fn is_part_of(part: HerdId, herd: HerdId, farm: Farm, day: Int) -> Bool {
  roll_on(farm, day - 1).heir_after_all(Int(part), due_on(farm, day)) == Int(herd)
}

spec fn follows_rolls(rations: [Ration], farm: Farm, day_count: Int) -> Bool {
  every day: Int {
    fed = fed_on(rations, day)
    if 0 <= day < day_count { is_permutation(fed, roll_on(farm, day).herds) } else { fed.size == 0 }
  }
}

spec fn fed_on(rations: [Ration], day: Int) -> [Tally] {
  rations.filter(ration => ration.day == day).map(ration => {
    Tally {
      id: Int(ration.herd),
      name: ration.herd_name,
      head: ration.head,
      grams: ration.eaten.units + ration.short.units,
    }
  })
}

spec fn covers(rations: [Ration], farm: Farm, day_count: Int) -> Bool {
  every day: Int {
    if 0 <= day < day_count {
      head_on(rations, day) == head_of(farm.herds)
        and grams_on(rations, day) == grams_of(farm.herds)
    } else {
      head_on(rations, day) == 0 and grams_on(rations, day) == 0
    }
  }
}

spec fn head_on(rations: [Ration], day: Int) -> Int {
  rations.sum(ration => if ration.day == day { ration.head } else { 0 })
}

spec fn grams_on(rations: [Ration], day: Int) -> Int {
  rations.sum(ration => if ration.day == day { ration.eaten.units + ration.short.units } else { 0 })
}
