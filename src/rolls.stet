// Which herds a farm should have on each day, worked out from the farm alone. Only claims use this,
// to judge the planner, so it must not call the code that regroups the real herds.
import time { Date }
import ./farm { Farm, StartingHerd }
import ./herds { Merge, Regrouping, Rename, Split }
import ./units { Name }

// One herd, and the grams that it needs in a day.
pub spec data Tally { id: Int, name: Name, head: Int, grams: Int }

// Herds are numbered in the order that they're listed or formed.
pub spec data Roll { herds: List<Tally>, next_id: Int }

// The herds once the morning's regroupings are done. Any day before 0 has the starting herds.
pub spec fn roll_on(farm: Farm, day: Int) -> Roll {
  decreases day + 1

  if day < 0 { return starting_roll(farm.herds) }
  roll_on(farm, day - 1).after_all(due_on(farm, day))
}

pub spec fn starting_roll(herds: [StartingHerd]) -> Roll {
  herd = herds.last() else return Roll { herds: [], next_id: 0 }
  starting_roll(herds[..herds.size - 1])
    .with_new(herd.name, herd.head, herd.head * herd.appetite.units)
}

pub spec fn due_on(farm: Farm, day: Int) -> [Regrouping] {
  farm.regroupings.filter(regrouping => time.days_between(farm.start, date_of(regrouping)) == day)
}

spec fn date_of(regrouping: Regrouping) -> Date {
  match regrouping {
    :split(split) => split.date
    :merge(merge) => merge.date
    :rename(rename) => rename.date
  }
}

pub spec fn Roll.after_all(self, regroupings: [Regrouping]) -> Roll {
  last = regroupings.last() else return self
  @after_all(regroupings[..regroupings.size - 1]).after(last)
}

pub spec fn Roll.after(self, regrouping: Regrouping) -> Roll {
  match regrouping {
    :split(split) => @after_split(split)
    :merge(merge) => @after_merge(merge)
    :rename(rename) => @after_rename(rename)
  }
}

// The herd that the one with this id has become a part of, which is itself unless it was merged.
pub spec fn Roll.heir_after_all(self, id: Int, regroupings: [Regrouping]) -> Int {
  last = regroupings.last() else return id
  earlier = regroupings[..regroupings.size - 1]
  @after_all(earlier).heir_after(@heir_after_all(id, earlier), last)
}

pub spec fn Roll.heir_after(self, id: Int, regrouping: Regrouping) -> Int {
  :merge(merge) = regrouping else return id
  if @herds.any(herd => herd.id == id and merge.herds.has(herd.name)) { @next_id } else { id }
}

// A split may only leave out the appetite if they're all the same, and so equal to their mean.
spec fn Roll.after_split(self, split: Split) -> Roll {
  at = @herds.find_where(herd => herd.name == split.herd) else return self
  whole = @herds[at]
  grams = split.head * (split.appetite?.units else (whole.grams / max(whole.head, 1)))
  rest = Tally { ..whole, head: whole.head - split.head, grams: whole.grams - grams }
  Roll { ..self, herds: @herds.with_item_at(at, rest) }.with_new(split.into, split.head, grams)
}

spec fn Roll.after_merge(self, merge: Merge) -> Roll {
  others = all_but(@herds, merge.herds)
  Roll { ..self, herds: others }.with_new(
    merge.into,
    head_among(@herds, merge.herds),
    grams_among(@herds, merge.herds),
  )
}

spec fn Roll.after_rename(self, rename: Rename) -> Roll {
  at = @herds.find_where(herd => herd.name == rename.herd) else return self
  Roll { ..self, herds: @herds.with_item_at(at, Tally { ..@herds[at], name: rename.to }) }
}

pub spec fn Roll.with_new(self, name: Name, head: Int, grams: Int) -> Roll {
  Roll { herds: @herds + [Tally { id: @next_id, name, head, grams }], next_id: @next_id + 1 }
}

pub spec fn all_but(herds: [Tally], names: [Name]) -> [Tally] {
  herds.filter(herd => not names.has(herd.name))
}

pub spec fn head_among(herds: [Tally], names: [Name]) -> Int {
  herds.sum(herd => if names.has(herd.name) { herd.head } else { 0 })
}

pub spec fn grams_among(herds: [Tally], names: [Name]) -> Int {
  herds.sum(herd => if names.has(herd.name) { herd.grams } else { 0 })
}

// Taking out one more herd comes to the same as taking them all out at once.
pub proof fn one_more_name(herds: [Tally], names: [Name], name: Name) {
  require not names.has(name)

  spec rest = all_but(herds, names)
  claim all_but(herds, names + [name]) == all_but(rest, [name])
  claim head_among(herds, names + [name]) == head_among(herds, names) + head_among(rest, [name])
  claim grams_among(herds, names + [name]) == grams_among(herds, names) + grams_among(rest, [name])
}
