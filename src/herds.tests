const date = Date { year: 2027, month: 4, day: 1 }

fn cows_and_calves() -> Herds {
  var herds = Herds()
  _ = herds.add("cows", Animals(10, 12))
  _ = herds.add("calves", Animals(8, 4))
  herds
}

fn mob() -> Herds {
  cows_and_calves().regrouped(merge(["cows", "calves"], "mob"))
}

fn merge(herds: MergedNames, into: Name) -> Regrouping { :merge(Merge { date, herds, into }) }
fn rename(herd: Name, to: Name) -> Regrouping { :rename(Rename { date, herd, to }) }

fn split(herd: Name, head: Head, into: Name, appetite: Appetite? = none) -> Regrouping {
  :split(Split { date, herd, head, appetite, into })
}

// Each herd's id, name, head and daily need.
fn Herds.summary(self) -> Text {
  @all
    .map(herd => "#{Int(herd.id)} {herd.name} {herd.animals.head()} {herd.animals.daily_need()}")
    .join(", ")
}

test "the animals that are split off get a new id, and the rest keep theirs" {
  expect cows_and_calves().regrouped(split("cows", 3, "dry")).summary()
    == "#0 cows 7 84.000, #1 calves 8 32.000, #2 dry 3 36.000"
}

test "a merged herd gets a new id, even under an old name" {
  expect cows_and_calves().regrouped(merge(["cows", "calves"], "cows")).summary()
    == "#2 cows 18 152.000"
}

test "three herds can be merged at once, and like animals are then split off together" {
  three = cows_and_calves().regrouped(split("cows", 3, "dry"))
  merged = three.regrouped(merge(["dry", "calves", "cows"], "all"))
  expect merged.summary() == "#3 all 18 152.000"
  expect merged.regrouped(split("all", 10, "cows", appetite: 12)).summary()
    == "#3 all 8 32.000, #4 cows 10 120.000"
}

test "a renamed herd keeps its id" {
  expect cows_and_calves().regrouped(rename("calves", "weaners")).summary()
    == "#0 cows 10 120.000, #1 weaners 8 32.000"
}

test "a mixed herd is split by appetite" {
  expect mob().regrouped(split("mob", 8, "weaners", appetite: 4)).summary()
    == "#2 mob 10 120.000, #3 weaners 8 32.000"
  expect mob().regrouped(split("mob", 8, "weaners")) fails :appetite_needed("mob")
  expect mob().regrouped(split("mob", 9, "weaners", appetite: 4)) fails :too_few_animals("mob")
}

test "regroupings that can't be done are refused" {
  herds = cows_and_calves()
  expect herds.regrouped(split("bulls", 1, "x")) fails :unknown_herd("bulls")
  expect herds.regrouped(split("cows", 10, "x")) fails :nobody_left("cows")
  expect herds.regrouped(split("cows", 1, "calves")) fails :name_taken("calves")
  expect herds.regrouped(merge(["cows", "bulls"], "x")) fails :unknown_herd("bulls")
  expect herds.regrouped(rename("cows", "calves")) fails :name_taken("calves")
  expect mob().regrouped(rename("cows", "x")) fails :unknown_herd("cows")

  three = herds.regrouped(split("cows", 3, "dry"))
  expect three.regrouped(merge(["cows", "calves"], "dry")) fails :name_taken("dry")
}
