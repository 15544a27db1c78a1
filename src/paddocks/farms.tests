// The farms that the command's tests are made from. Their plans start on 1 May 2027.
import paddocks {
  Farm, Head, Merge, MergedNames, Move, Name, Paddock, Regrouping, Rename, Split, StartingHerd,
}
import time { Date }
import ../samples { april, herd, paddock }

pub const creek: Paddock = paddock("Creek", 5000)
pub const ridge: Paddock = paddock("Ridge", 3000)
pub const resting_pen: Paddock = paddock("Pen", 50, last_grazed: april(20))
pub const cows: StartingHerd = herd("Cows", 10, "Creek")

pub fn may(day: Int) -> Date { Date { year: 2027, month: 5, day } }

pub fn farm_until(
  end: Date,
  fields: List<Paddock>,
  herds: List<StartingHerd>,
  regroupings: List<Regrouping> = [],
  moves: List<Move> = [],
) -> Farm {
  Farm { start: may(1), end, paddocks: fields, herds, regroupings, moves }
}

pub fn merge(date: Date, herds: MergedNames, into: Name) -> Regrouping {
  :merge(Merge { date, herds, into })
}

pub fn split(date: Date, from: Name, head: Head, into: Name) -> Regrouping {
  :split(Split { date, herd: from, head, into })
}

pub fn rename(date: Date, from: Name, to: Name) -> Regrouping {
  :rename(Rename { date, herd: from, to })
}

pub fn move(date: Date, sent: Text, to: Text) -> Move { Move { date, herd: sent, paddock: to } }

pub fn farm_with_moves(
  moves: List<Move>,
  pen: Paddock = paddock("Pen", 1000),
  herds: List<StartingHerd> = [cows],
  regroupings: List<Regrouping> = [],
) -> Farm {
  farm_until(may(6), [creek, ridge, pen], herds, regroupings, moves)
}

pub fn cows_to_pen(pen: Paddock) -> Farm { farm_with_moves([move(may(3), "Cows", "Pen")], pen) }

pub const cows_stay_in_creek: List<Text> = [
  "05-01 05-06 6 Cows 10 stays in Creek 5,000 4,400",
  "No herd runs short.",
]

// The shortfall rows for ten cows that have nothing on these days of May.
pub fn cows_unfed(days: [Int]) -> List<Text> {
  days.map(day => "05-0{day} Cows 100 100") + ["The herds are {100 * days.size} kg short in all."]
}
