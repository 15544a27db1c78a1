// One morning of the plan: the herds are regrouped, and then each is given its place for the day.
part of planner

// Applies one morning's regroupings in order.
fn regroup_all(edit herds: Herds, due: [Regrouping], pasture: Pasture, today: Day) -> Takeovers {
  proved require pasture.has_started(today) and is_up_to_date(pasture.rations, herds, today)

  claim succeeds or fails FarmError.bad_regrouping(_, _)
  claim herds.total_head() == (old herds).total_head()
  claim herds.total_grams() == (old herds).total_grams()
  claim if succeeds {
    herds.roll() == (old herds).roll().after_all(due)
      and is_up_to_date(pasture.rations, herds, today)
      and can_take_over(pasture.rations, herds, result, today)
  }

  claim if succeeds {
    every herd in herds.all {
      (old herds).roll().heir_after_all(Int(result.stands_for(herd.id)), due) == Int(herd.id)
    }
  }

  // However often herds merge, the one that they end up in may stay in the best of their paddocks.
  claim if succeeds {
    keeps_best_homes(old herds, due, herds, result, pasture, today)
  }

  spec dawn = herds.roll()
  var takeovers = Takeovers()
  for at, regrouping in due {
    invariant herds.roll() == dawn.after_all(due[..at])
    invariant is_up_to_date(pasture.rations, herds, today)
    invariant can_take_over(pasture.rations, herds, takeovers, today)
    invariant every herd in herds.all {
      dawn.heir_after_all(Int(takeovers.stands_for(herd.id)), due[..at]) == Int(herd.id)
    }

    invariant every id: HerdId {
      if id >= herds.next_id {
        takeovers.stands_for(id) == id and dawn.heir_after_all(Int(id), due[..at]) == Int(id)
      }
    }

    // No regrouping so far has left a herd worse placed than it was at dawn.
    invariant keeps_best_homes(old herds, due[..at], herds, takeovers, pasture, today)

    spec before = herds
    spec earlier = takeovers
    if regrouping is :merge(merge) { takeovers.add(merge, herds, pasture, today) }
    herds = herds.regrouped(regrouping) catch problem {
      fail FarmError.bad_regrouping(regrouping.date(), problem)
    }

    proof heirs(before, regrouping, herds)
    prove due[..at + 1] == due[..at] + [regrouping]
    prove every id: Int {
      dawn.heir_after_all(id, due[..at + 1])
        == before.roll().heir_after(dawn.heir_after_all(id, due[..at]), regrouping)
    }

    proof still_best_homes(
      old herds,
      due[..at],
      regrouping,
      before,
      earlier,
      herds,
      takeovers,
      pasture,
      today,
    )
  }

  takeovers
}

// Gives every herd its place for the day, and returns the moves that were left out.
fn feed_all(
  edit pasture: Pasture,
  herds: Herds,
  takeovers: Takeovers,
  orders: [Order],
  today: Day,
) -> List<LeftOutMove> {
  proved require pasture.has_started(today) and is_up_to_date(pasture.rations, herds, today)
  proved require can_take_over(pasture.rations, herds, takeovers, today)
  proved require are_placed(orders, pasture.fields)

  claim answers_orders(pasture.fields, pasture.rations, result, orders, today)
  claim adds_orders(pasture.fields, old pasture.rations, pasture.rations, orders, today)
  claim is_up_to_date(pasture.rations, herds, today + 1)
  claim adds_takeovers(old pasture.rations, pasture.rations, herds, takeovers, today)
  claim pasture.fields == old pasture.fields and pasture.has_started(today)
  claim adds_herds(old pasture.rations, pasture.rations, herds.all, today)
  claim every day: Int {
    before = fed_on(old pasture.rations, day)
    after = fed_on(pasture.rations, day)
    if day == today { is_permutation(after, before + herds.roll().herds) } else { after == before }
  }

  first_ration = pasture.rations.size
  spec dawn = pasture.rations
  AfterMoves { waiting, blocked, sent } = make_moves(edit pasture, herds, takeovers, orders, today)
  in_order = in_turn_order(waiting, pasture, takeovers, today)
  take_turns(edit pasture, in_order, herds, takeovers, today, proof_only(dawn), sent)

  // A herd that couldn't be sent may have ended up there anyway, once the others had chosen.
  left_out = left_out_among(blocked, pasture.rations[first_ration..])

  proof permutation_map(sent + in_order, herds.all, herd => herd.tally())
  proof all_tried(pasture.fields, dawn, pasture.rations, blocked, left_out, orders, today)
  left_out
}

data AfterMoves { waiting: List<Herd>, blocked: List<BlockedMove>, sent: ProofOnly<List<Herd>> }

// Tries each move once, in the order listed, and feeds the herds that can be sent.
fn make_moves(
  edit pasture: Pasture,
  herds: Herds,
  takeovers: Takeovers,
  orders: [Order],
  today: Day,
) -> AfterMoves {
  proved require pasture.has_started(today) and is_up_to_date(pasture.rations, herds, today)
  proved require can_take_over(pasture.rations, herds, takeovers, today)
  proved require are_placed(orders, pasture.fields)

  claim has_tried(pasture.fields, pasture.rations, result.blocked, orders, today)
  claim adds_orders(pasture.fields, old pasture.rations, pasture.rations, orders, today)
  claim pasture.fields == old pasture.fields and pasture.has_started(today)
  claim is_permutation(result.sent + result.waiting, herds.all)
  claim has_fed(old pasture.rations, pasture.rations, result.sent, herds, takeovers, today)
  claim are_undisturbed(pasture, result.waiting, takeovers, today)

  var waiting = copy herds.all, blocked = List<BlockedMove>()
  spec dawn = pasture.rations
  spec var sent = herds.all[..0]
  for count, order in orders {
    invariant has_tried(pasture.fields, pasture.rations, blocked, orders[..count], today)
    invariant adds_orders(pasture.fields, dawn, pasture.rations, orders, today)
    invariant pasture.fields == old pasture.fields and pasture.has_started(today)
    invariant is_permutation(sent + waiting, herds.all)
    invariant has_fed(dawn, pasture.rations, sent, herds, takeovers, today)
    invariant are_undisturbed(pasture, waiting, takeovers, today)

    at = waiting.find_where(herd => herd.name == order.move.herd)
      else panic("each order is for a different herd of this morning")
    if is_blocked(pasture, waiting[at], order.field, waiting, takeovers, today) {
      reason = why_blocked(pasture, waiting[at], order.field, waiting, takeovers, today)
      blocked.push(BlockedMove { order, reason })
      continue
    }

    proof is_waiting(sent, waiting, at, herds)
    herd = waiting.remove(at)
    spec earlier = pasture.rations
    proof is_next(dawn, earlier, sent, herd, herds, takeovers, today)
    pasture.feed(herd, takeovers.stands_for(herd.id), today, order.field, is_sent: true)
    proof one_more_fed(dawn, earlier, pasture.rations, sent, herd, herds, takeovers, today)
    spec sent = sent + [herd]
  }

  AfterMoves { waiting, blocked, sent: proof_only(sent) }
}

data Turn { herd: Herd, must_move: Bool }

// Herds that needn't move go first, so that nobody takes their paddock. Then the hungriest choose,
// since fewer paddocks can feed them.
fn in_turn_order(
  take waiting: List<Herd>,
  pasture: Pasture,
  takeovers: Takeovers,
  today: Day,
) -> List<Herd> {
  proved require pasture.has_started(today)

  claim is_permutation(result, old waiting)

  var turns = List<Turn>()
  for at, herd in take waiting {
    invariant turns.map(turn => turn.herd) == (old waiting)[..at]

    must_move = settled_in(pasture, herd, takeovers.stands_for(herd.id), today) is none
    turns.push(Turn { herd, must_move })
  }

  turns.sort_by(turn => (turn.must_move, -turn.herd.animals.daily_need()))
  turns.map(turn => turn.herd)
}

// Each herd that wasn't sent stays where it is if it can, and otherwise takes the best that's left.
fn take_turns(
  edit pasture: Pasture,
  in_order: [Herd],
  herds: Herds,
  takeovers: Takeovers,
  today: Day,
  dawn: ProofOnly<List<Ration>>,
  sent: ProofOnly<List<Herd>>,
) {
  proved require pasture.has_started(today) and is_up_to_date(dawn, herds, today)
  proved require can_take_over(dawn, herds, takeovers, today)
  proved require is_permutation(sent + in_order, herds.all)
  proved require has_fed(dawn, pasture.rations, sent, herds, takeovers, today)
  proved require are_undisturbed(pasture, in_order, takeovers, today)

  claim adds_orders(pasture.fields, old pasture.rations, pasture.rations, [], today)
  claim pasture.fields == old pasture.fields and pasture.has_started(today)
  claim has_fed(dawn, pasture.rations, sent + in_order, herds, takeovers, today)

  for at, herd in in_order {
    spec fed = sent + in_order[..at]

    invariant has_fed(dawn, pasture.rations, fed, herds, takeovers, today)
    invariant are_undisturbed(pasture, in_order, takeovers, today)

    proof is_waiting(sent, in_order, at, herds)
    spec earlier = pasture.rations
    proof is_next(dawn, earlier, fed, herd, herds, takeovers, today)

    stands_for = takeovers.stands_for(herd.id)
    choice = settled_in(pasture, herd, stands_for, today)
      else best_paddock(pasture, herd, stands_for, today)
    pasture.feed(herd, stands_for, today, choice)

    proof one_more_fed(dawn, earlier, pasture.rations, fed, herd, herds, takeovers, today)
  }
}

// The paddock that the herd is in, if that can feed it for another whole day.
fn settled_in(pasture: Pasture, herd: Herd, stands_for: HerdId, day: Day) -> Size? {
  proved require pasture.has_started(day)

  claim if result is not none { pasture.is_good_choice(herd, stands_for, day, result) }
  claim if result is some(at) { pasture.may_stay_spec(at, stands_for, day) }

  for at in 0..pasture.fields.size {
    if pasture.may_stay(at, stands_for, day) {
      offered = pasture.on_offer(at, stands_for, day)
      return if offered > 0 and offered >= herd.animals.daily_need() { at } else { none }
    }
  }

  none
}

// Returns none if no paddock that's open to the herd has anything to eat.
fn best_paddock(pasture: Pasture, herd: Herd, stands_for: HerdId, day: Day) -> Size? {
  proved require pasture.has_started(day)

  claim pasture.is_good_choice(herd, stands_for, day, result)
  claim pasture.avoids_needless_move(herd, stands_for, day, result)

  need = herd.animals.daily_need()
  var best: (Size, Rank)? = none
  for at, field in pasture.fields {
    invariant if best is some((chosen, leader)) {
      chosen < at
        and pasture.on_offer_spec(chosen, stands_for, day) > 0
        and leader.eaten.units == min(need.units, pasture.on_offer_spec(chosen, stands_for, day))
        and leader.avoids_move == pasture.may_stay_spec(chosen, stands_for, day)
    }

    invariant every other in 0..at {
      rival = pasture.on_offer_spec(other, stands_for, day)
      if best is some((_, leader)) {
        min(need.units, rival) <= leader.eaten.units
      } else {
        rival <= 0
      }
    }

    offered = pasture.on_offer(at, stands_for, day)
    if offered <= 0 { continue }
    rank = Rank {
      eaten: min(need, offered),
      avoids_move: pasture.may_stay(at, stands_for, day),
      cover: pasture.forage(at, day).units / field.area.units,
    }

    if best is some((_, leader)) and rank <= leader { continue }
    best = (at, rank)
  }

  best.map(((at, _)) => at)
}

// The highest rank wins, and earlier fields count first. `cover` is the forage per hectare, so the
// tallest grass is grazed first and the rest gets longer to grow.
data Rank { eaten: Kg, avoids_move: Bool, cover: Int }

Rank is Ordered
