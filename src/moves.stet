// The moves that the user asks for.
import ./farm { FarmError, Move }
import ./grass { Field }
import ./herds { Herds }

// A move that has been checked, with the position of its paddock.
pub data Order { move: Move, field: Size }

// Checks one morning's moves, against the herds as they stand after its regroupings.
pub fn checked_orders(due: [Move], herds: Herds, fields: [Field]) -> List<Order> {
  var orders = List<Order>()
  for at, move in due {
    field = fields.find_where(each => each.name == move.paddock)
      else fail FarmError.bad_move(move.date, :unknown_paddock(move.paddock))
    if not herds.all.any(herd => herd.name == move.herd) {
      fail FarmError.bad_move(move.date, :unknown_herd(move.herd))
    }

    if due[..at].any(earlier => earlier.herd == move.herd) {
      fail FarmError.bad_move(move.date, :second_move(move.herd))
    }

    orders.push(Order { move, field })
  }

  orders
}
