import paddocks { Farm, Paddock, StartingHerd }
import time { Date }

fn main() {
  north = Paddock { name: "North", area: 2, forage: 900, growth: 30, rest_days: 21, regrowth: 600 }
  plan = paddocks.plan(Farm {
    start: Date { year: 2027, month: 5, day: 1 },
    end: Date { year: 2027, month: 5, day: 15 },
    paddocks: [north, Paddock { ..north, name: "South", area: 1.5 }],
    herds: [StartingHerd { name: "Ewes", head: 150, appetite: 2 }],
  })

  for stay in plan.stays() {
    place = stay.paddock?.name else "the yard"
    Console.print("{stay.first_day}: {stay.herd} in {place}")
  }

  for day in plan.shortfalls() { Console.print("{day.date}: {day.herd} {day.short} kg short") }
}
