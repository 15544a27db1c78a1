// The moves that the user asks for, and what can keep one out of the plan. A move is "blocked" if
// it can't be made when its turn comes. It's "left out" if the plan doesn't have it, which isn't so
// of a blocked move whose herd ends up in that paddock anyway.
import ./farm { FarmError, Move }
import ./grass { Field }
import ./herds { Herd, Herds }
import ./pasture { Pasture, Ration, is_in }
import ./rolls { Roll }
import ./takeovers { Takeovers }
import ./units { Day, Name }

pub data LeftOutMove { move: Move, reason: LeftOutReason }

pub type LeftOutReason = after_end | occupied | not_recovered | max_stay_reached

LeftOutReason is Shown {
  fn text(self) -> Text {
    match self {
      :after_end => "it is after the end"
      :occupied => "another herd is in the paddock"
      :not_recovered => "the paddock hasn't recovered"
      :max_stay_reached => "the paddock has reached its max_stay"
    }
  }
}

// A move that has been checked, with the position of its paddock.
pub data Order { move: Move, field: Size }

pub data BlockedMove { order: Order, reason: LeftOutReason }

// Checks one morning's moves, against the herds as they stand after its regroupings.
pub fn checked_orders(due: [Move], herds: Herds, fields: [Field]) -> List<Order> {
  spec names = fields.map(field => field.name)

  claim succeeds or fails FarmError.bad_move(_, _)
  claim succeeds == are_possible(due, herds.roll(), names)
  claim if succeeds {
    result.map(order => order.move) == due and are_placed(result, fields)
  }

  var orders = List<Order>()
  for at, move in due {
    field = fields.find_where(each => each.name == move.paddock)
      else fail FarmError.bad_move(move.date, :unknown_paddock(move.paddock))
    if not herds.all.any(herd => herd.name == move.herd) {
      fail FarmError.bad_move(move.date, :unknown_herd(move.herd))
    }

    if due[..at].any(earlier => earlier.herd == move.herd) {
      fail FarmError.bad_move(move.date, :second_move(move.herd))
    }

    orders.push(Order { move, field })
  }

  orders
}

// Each names a paddock, and a herd that no other does.
pub spec fn are_possible(moves: [Move], roll: Roll, paddocks: [Name]) -> Bool {
  moves.all_distinct(move => move.herd) and every move in moves {
    paddocks.any(name => name == move.paddock) and roll.herds.any(herd => herd.name == move.herd)
  }
}

pub spec fn are_placed(orders: [Order], fields: [Field]) -> Bool {
  every order in orders {
    order.field < fields.size and fields[order.field].name == order.move.paddock
  }
}

// On that day, the record has the move's herd in its paddock.
pub spec fn is_made(move: Move, day: Int, fields: [Field], rations: [Ration]) -> Bool {
  any ration in rations { ration.day == day and obeys(ration, move, fields) }
}

pub spec fn obeys(ration: Ration, move: Move, fields: [Field]) -> Bool {
  :paddock(visit) = ration.place else return false
  field = fields.get(visit.field) else return false
  ration.herd_name == move.herd and field.name == move.paddock
}

// The paddock is closed to the herd, or the move would turn out another that has a day's feed
// there. `waiting` has the herds that have no place yet today.
pub fn is_blocked(
  pasture: Pasture,
  herd: Herd,
  to: Size,
  waiting: [Herd],
  takeovers: Takeovers,
  day: Day,
) -> Bool {
  proved require pasture.has_started(day)

  // Nothing else stops a move.
  claim (not result)
    == (pasture.may_graze(to, takeovers.stands_for(herd.id), day)
      and not feeds_another(pasture, to, herd, waiting, takeovers, day))

  is_open =
    pasture.may_stay(to, takeovers.stands_for(herd.id), day) or pasture.has_recovered(to, day)
  if not is_open { return true }

  // A paddock with no rest days can count as recovered while a herd is still in it.
  waiting.any(other => {
    part = takeovers.stands_for(other.id)
    other.id != herd.id
      and pasture.may_stay(to, part, day)
      and pasture.on_offer(to, part, day) >= other.animals.daily_need()
  })
}

// The reason to give for a move that's blocked. Another herd comes first, even one that lacks a
// day's feed, and so wouldn't have blocked the move by itself.
pub fn why_blocked(
  pasture: Pasture,
  herd: Herd,
  to: Size,
  waiting: [Herd],
  takeovers: Takeovers,
  day: Day,
) -> LeftOutReason {
  // Moves come before the other turns, so only a herd that was sent can have grazed it today.
  has_sent_herd = pasture.was_last_grazed_on(to, day)

  // If it has recovered, only a herd in it can have blocked the move, so there's no need to search.
  is_occupied = has_sent_herd or pasture.has_recovered(to, day) or waiting.any(other => {
    other.id != herd.id and pasture.may_stay(to, takeovers.stands_for(other.id), day)
  })

  if is_occupied {
    :occupied
  } else if pasture.was_last_grazed_on(to, day - 1) and pasture.has_reached_max_stay(to) {
    :max_stay_reached
  } else {
    :not_recovered
  }
}

// One of the other herds may stay in the paddock, and has a whole day's feed there.
spec fn feeds_another(
  pasture: Pasture,
  at: Int,
  herd: Herd,
  herds: [Herd],
  takeovers: Takeovers,
  day: Day,
) -> Bool {
  any other in herds {
    part = takeovers.stands_for(other.id)
    other.id != herd.id
      and pasture.may_stay_spec(at, part, day)
      and pasture.on_offer_spec(at, part, day) >= other.animals.exact_grams()
  }
}

// Those whose herd isn't in their paddock, in these rations of one day.
pub fn left_out_among(blocked: [BlockedMove], rations: [Ration]) -> List<LeftOutMove> {
  claim lists_left_out(result, blocked, rations)

  var left_out = List<LeftOutMove>()
  for entry in blocked {
    BlockedMove { order, reason } = entry
    is_there = rations.any(ration => {
      ration.place is :paddock(visit)
        and visit.field == order.field
        and ration.herd_name == order.move.herd
    })

    if not is_there { left_out.push(LeftOutMove { move: order.move, reason }) }
  }

  left_out
}

pub spec fn lists_left_out(
  left_out: [LeftOutMove],
  blocked: [BlockedMove],
  rations: [Ration],
) -> Bool {
  every move: Move {
    is_listed(move, left_out) == any entry in blocked {
      entry.order.move == move and not is_carried_out(entry.order, rations)
    }
  }
}

pub spec fn is_carried_out(order: Order, rations: [Ration]) -> Bool {
  any ration in rations {
    ration.herd_name == order.move.herd and is_in(ration, order.field)
  }
}

pub spec fn is_listed(move: Move, left_out: [LeftOutMove]) -> Bool {
  any entry in left_out { entry.move == move }
}
