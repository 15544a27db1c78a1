// Why each of the farm's moves is either in the plan or listed as left out.
part of planner

// The record has only gained rations for today, and any that says it was sent has an order.
spec fn adds_orders(
  fields: [Field],
  dawn: [Ration],
  rations: [Ration],
  orders: [Order],
  today: Int,
) -> Bool {
  dawn.size <= rations.size
    and rations[..dawn.size] == dawn
    and every at in dawn.size..rations.size {
      rations[at].day == today
        and (not rations[at].is_sent
          or any order in orders { obeys(rations[at], order.move, fields) })
    }
}

// Each order has been carried out or blocked.
spec fn has_tried(
  fields: [Field],
  rations: [Ration],
  blocked: [BlockedMove],
  orders: [Order],
  today: Int,
) -> Bool {
  (every entry in blocked { orders.has(entry.order) }) and every order in orders {
    is_made(order.move, today, fields, rations) or any entry in blocked { entry.order == order }
  }
}

spec fn answers_orders(
  fields: [Field],
  rations: [Ration],
  left_out: [LeftOutMove],
  orders: [Order],
  today: Int,
) -> Bool {
  every move: Move {
    is_listed(move, left_out)
      == (orders.any(order => order.move == move) and not is_made(move, today, fields, rations))
  }
}

// Only today's rations can show that one of today's orders was carried out.
proof fn all_tried(
  fields: [Field],
  dawn: [Ration],
  rations: [Ration],
  blocked: [BlockedMove],
  left_out: [LeftOutMove],
  orders: [Order],
  today: Int,
) {
  require fields.all_distinct(field => field.name), are_placed(orders, fields)
  require every ration in dawn { ration.day < today }
  require adds_orders(fields, dawn, rations, orders, today)
  require has_tried(fields, rations, blocked, orders, today)
  require lists_left_out(left_out, blocked, rations[dawn.size..])

  claim answers_orders(fields, rations, left_out, orders, today)

  // No two paddocks have one name, so it's the same to go by position or by name.
  prove every order in orders {
    is_carried_out(order, rations[dawn.size..]) == is_made(order.move, today, fields, rations)
  }
}

spec fn answers_moves_before(
  fields: [Field],
  rations: [Ration],
  left_out: [LeftOutMove],
  farm: Farm,
  today: Int,
) -> Bool {
  every move: Move {
    day = time.days_between(farm.start, move.date)
    is_listed(move, left_out)
      == (farm.moves.has(move) and 0 <= day < today and not is_made(move, day, fields, rations))
  }
}

// Today's rations neither make nor undo a move of an earlier day.
proof fn one_more_morning(
  farm: Farm,
  today: Int,
  orders: [Order],
  fields: [Field],
  dawn: [Ration],
  rations: [Ration],
  left_out: [LeftOutMove],
  left_out_today: [LeftOutMove],
) {
  require today >= 0, orders.map(order => order.move) == moves_on(farm, today)
  require answers_moves_before(fields, dawn, left_out, farm, today)
  require sends_as_asked(fields, dawn, farm), adds_orders(fields, dawn, rations, orders, today)
  require answers_orders(fields, rations, left_out_today, orders, today)

  claim answers_moves_before(fields, rations, left_out + left_out_today, farm, today + 1)
  claim sends_as_asked(fields, rations, farm)
}

spec fn lists_late_moves(late: [LeftOutMove], farm: Farm) -> Bool {
  every move: Move {
    is_listed(move, late) == (farm.moves.has(move) and move.date > farm.end)
  }
}

// No move is before the start, and the record has no day on which to make one after the end.
proof fn all_answered(
  farm: Farm,
  fields: [Field],
  rations: [Ration],
  left_out: [LeftOutMove],
  late: [LeftOutMove],
) {
  spec day_count = time.days_between(farm.start, farm.end) + 1

  require every move in farm.moves { move.date >= farm.start }
  require every ration in rations { ration.day < day_count }
  require answers_moves_before(fields, rations, left_out, farm, day_count),
    lists_late_moves(late, farm)

  claim answers_moves(fields, rations, left_out + late, farm)
}
