// The moves that the user asks for, and what can keep one out of the plan.
import ./farm { FarmError, Move }
import ./grass { Field }
import ./herds { Herd, Herds }
import ./pasture { Pasture, Ration, is_in }
import ./rolls { Roll }
import ./takeovers { Takeovers }
import ./units { Day, Name }

pub data LeftOutMove { move: Move, reason: LeftOutReason }

pub type LeftOutReason = after_end | occupied | not_recovered | max_stay_reached

LeftOutReason is Shown {
  fn text(self) -> Text {
    match self {
      :after_end => "it is after the end"
      :occupied => "another herd is in the paddock"
      :not_recovered => "the paddock hasn't recovered"
      :max_stay_reached => "the paddock has reached its max_stay"
    }
  }
}

// A move that has been checked, with the position of its paddock.
pub data Order { move: Move, field: Size }

// Checks one morning's moves, against the herds as they stand after its regroupings.
pub fn checked_orders(due: [Move], herds: Herds, fields: [Field]) -> List<Order> {
  spec names = fields.map(field => field.name)

  claim succeeds or fails FarmError.bad_move(_, _)
  claim succeeds == are_possible(due, herds.roll(), names)
  claim if succeeds {
    result.map(order => order.move) == due and are_placed(result, fields)
  }

  var orders = List<Order>()
  for at, move in due {
    field = fields.find_where(each => each.name == move.paddock)
      else fail FarmError.bad_move(move.date, :unknown_paddock(move.paddock))
    if not herds.all.any(herd => herd.name == move.herd) {
      fail FarmError.bad_move(move.date, :unknown_herd(move.herd))
    }

    if due[..at].any(earlier => earlier.herd == move.herd) {
      fail FarmError.bad_move(move.date, :second_move(move.herd))
    }

    orders.push(Order { move, field })
  }

  orders
}

// Each names a paddock, and a herd that no other does.
pub spec fn are_possible(moves: [Move], roll: Roll, paddocks: [Name]) -> Bool {
  moves.all_distinct(move => move.herd) and every move in moves {
    paddocks.any(name => name == move.paddock) and roll.herds.any(herd => herd.name == move.herd)
  }
}

pub spec fn are_placed(orders: [Order], fields: [Field]) -> Bool {
  every order in orders {
    order.field < fields.size and fields[order.field].name == order.move.paddock
  }
}

// On that day, the record has the move's herd in its paddock.
pub spec fn is_made(move: Move, day: Int, fields: [Field], rations: [Ration]) -> Bool {
  any ration in rations { ration.day == day and obeys(ration, move, fields) }
}

pub spec fn obeys(ration: Ration, move: Move, fields: [Field]) -> Bool {
  :paddock(visit) = ration.place else return false
  field = fields.get(visit.field) else return false
  ration.herd_name == move.herd and field.name == move.paddock
}

// Why the herd can't be sent to this paddock, or none if it can. `waiting` has the herds that have
// no place yet today.
pub fn obstacle(
  pasture: Pasture,
  herd: Herd,
  to: Size,
  waiting: [Herd],
  takeovers: Takeovers,
  day: Day,
) -> LeftOutReason? {
  proved require pasture.has_started(day)

  // Nothing else stops a move.
  claim (result is none)
    == (pasture.may_graze(to, takeovers.stands_for(herd.id), day)
      and not feeds_another(pasture, to, herd, waiting, takeovers, day))

  // Other herds are looked at first, since a paddock with no rest days can be ready with one in it.
  var is_occupied = pasture.was_last_grazed_on(to, day)
  for other in waiting {
    part = takeovers.stands_for(other.id)
    if other.id == herd.id or not pasture.may_stay(to, part, day) { continue }
    if pasture.on_offer(to, part, day) >= other.animals.daily_need() { return :occupied }
    is_occupied = true
  }

  if pasture.may_stay(to, takeovers.stands_for(herd.id), day) or pasture.has_recovered(to, day) {
    none
  } else if is_occupied {
    :occupied
  } else if pasture.was_last_grazed_on(to, day - 1) and pasture.has_reached_max_stay(to) {
    :max_stay_reached
  } else {
    :not_recovered
  }
}

// One of the other herds may stay in the paddock, and has a whole day's feed there.
spec fn feeds_another(
  pasture: Pasture,
  at: Int,
  herd: Herd,
  herds: [Herd],
  takeovers: Takeovers,
  day: Day,
) -> Bool {
  any other in herds {
    part = takeovers.stands_for(other.id)
    other.id != herd.id
      and pasture.may_stay_spec(at, part, day)
      and pasture.on_offer_spec(at, part, day) >= other.animals.exact_grams()
  }
}

// Those whose herd isn't in their paddock, in these rations of one day.
pub fn unmet(blocked: [(Order, LeftOutReason)], rations: [Ration]) -> List<LeftOutMove> {
  claim lists_unmet(result, blocked, rations)

  var left_out = List<LeftOutMove>()
  for (order, reason) in blocked {
    is_there = rations.any(ration => {
      ration.place is :paddock(visit)
        and visit.field == order.field
        and ration.herd_name == order.move.herd
    })

    if not is_there { left_out.push(LeftOutMove { move: order.move, reason }) }
  }

  left_out
}

pub spec fn lists_unmet(
  left_out: [LeftOutMove],
  blocked: [(Order, LeftOutReason)],
  rations: [Ration],
) -> Bool {
  every move: Move {
    is_listed(move, left_out)
      == any entry in blocked { entry.0.move == move and not is_met(entry.0, rations) }
  }
}

pub spec fn is_met(order: Order, rations: [Ration]) -> Bool {
  any ration in rations {
    ration.herd_name == order.move.herd and is_in(ration, order.field)
  }
}

pub spec fn is_listed(move: Move, left_out: [LeftOutMove]) -> Bool {
  any entry in left_out { entry.move == move }
}
