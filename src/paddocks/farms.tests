// The farms that the command's tests are made from. Their plans start on 1 May 2027.
import paddocks {
  Farm, Head, Merge, MergedNames, Move, Name, Paddock, Regrouping, Rename, Split, StartingHerd,
}
import time { Date }
import ../samples { herd, paddock }

pub const creek: Paddock = paddock("Creek", 5000)
pub const cows: StartingHerd = herd("Cows", 10, "Creek")

pub fn may(day: Int) -> Date { Date { year: 2027, month: 5, day } }

pub fn farm_until(
  end: Date,
  fields: List<Paddock>,
  herds: List<StartingHerd>,
  regroupings: List<Regrouping> = [],
  moves: List<Move> = [],
) -> Farm {
  Farm { start: may(1), end, paddocks: fields, herds, regroupings, moves }
}

pub fn merge(date: Date, herds: MergedNames, into: Name) -> Regrouping {
  :merge(Merge { date, herds, into })
}

pub fn split(date: Date, from: Name, head: Head, into: Name) -> Regrouping {
  :split(Split { date, herd: from, head, into })
}

pub fn rename(date: Date, from: Name, to: Name) -> Regrouping {
  :rename(Rename { date, herd: from, to })
}

// The shortfall rows for ten cows that have nothing on these days of May.
pub fn cows_unfed(days: [Int]) -> List<Text> {
  days.map(day => "05-0{day} Cows 100 100") + ["The herds are {100 * days.size} kg short in all."]
}
