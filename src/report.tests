import ./audit { random_story }
import ./planner
import ./samples { farm_of, herd, paddock }

// The rows below a table's heading, each with single spaces between its cells.
fn rows_of(printed: Str) -> List<Text> {
  printed.lines()[1..].map(line => line.words().list().join(" "))
}

fn kg_down(amount: Kg) -> Text { (amount.units / 1000).with_commas() }
fn kg_up(amount: Kg) -> Text { ((amount.units + 999) / 1000).with_commas() }

test "the printed plan has every stay and every shortfall, in order" (seed: u64) {
  plan = planner.plan(random_story(seed).farm)
  sections = render(plan).split_text("\n\n").list()

  expect rows_of(sections[1]) == plan.stays().map(stay => {
    days = stay.first_day.through(stay.last_day).size
    verb = if stay.is_move { "to" } else { "stays in" }
    start = "{stay.first_day} {stay.last_day} {days} {stay.herd} {stay.head} {verb}"
    grazed = stay.paddock else return "{start} the yard"
    "{start} {grazed.name} {kg_down(grazed.before)} {kg_down(grazed.after)}"
  })

  shortfalls = plan.shortfalls()
  if shortfalls.is_empty() {
    expect sections[2..] == ["No herd runs short.\n"]
    return
  }

  expect rows_of(sections[3])
    == shortfalls.map(day => "{day.date} {day.herd} {kg_up(day.need)} {kg_up(day.short)}")
  expect sections[4..]
    == ["The herds are {kg_up(shortfalls.sum(day => day.short))} kg short in all.\n"]
}

test "a name can't add a row of its own" {
  plan = planner.plan(farm_of(1, [paddock("A\nB", 10)], [herd("x\ny", 1)]))
  expect rows_of(render(plan).split_text("\n\n").list()[1])
    == ["2027-04-01 2027-04-01 1 x\u{FFFD}y 1 to A\u{FFFD}B 10 0"]
}
