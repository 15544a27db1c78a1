// Lays a plan out as tables for a person to read.
import unicode
import ./plans { Plan, Shortfall, Stay }
import ./units { Kg }

pub fn render(plan: Plan) -> Text {
  "{stay_table(plan.stays())}\n{shortfall_table(plan.shortfalls())}"
}

fn stay_table(stays: [Stay]) -> Text {
  var rows: List<List<Text>> = [["From", "To", "Days", "Herd", "Head", "Move", "Before", "After"]]
  rows.append(stays.map(stay_row))
  body = unicode.format_table(rows, [:left, :left, :right, :left, :right, :left, :right, :right])
  "Moves, with the kg of forage in the paddock before and after each stay:\n\n{body}"
}

fn stay_row(stay: Stay) -> List<Text> {
  row: List<Text> = [
    "{stay.first_day}",
    "{stay.last_day}",
    "{stay.days()}",
    stay.herd,
    "{stay.head}",
  ]
  verb = if stay.is_move { "to" } else { "stays in" }
  grazed = stay.paddock else return row + ["{verb} the yard"]
  row + ["{verb} {grazed.name}", forage_text(grazed.before), forage_text(grazed.after)]
}

fn shortfall_table(shortfalls: [Shortfall]) -> Text {
  if shortfalls.is_empty() { return "No herd runs short.\n" }

  var rows: List<List<Text>> = [["Date", "Herd", "Needs", "Short by"]]
  for day in shortfalls {
    rows.push(["{day.date}", day.herd, demand_text(day.need), demand_text(day.short)])
  }

  total = demand_text(shortfalls.sum(day => day.short))
  body = unicode.format_table(rows, [:left, :left, :right, :right])
  "Shortfalls, in kg:\n\n{body}\nThe herds are {total} kg short in all.\n"
}

// Forage rounds down and demand rounds up, so that rounding never hides a shortage.
fn forage_text(amount: Kg) -> Text { amount.to_int(:down).with_commas() }
fn demand_text(amount: Kg) -> Text { amount.to_int(:up).with_commas() }

expect forage_text(1999.999) == "1,999"
expect demand_text(0.001) == "1"
