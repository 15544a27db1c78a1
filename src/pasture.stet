// The paddocks, and a record of what every herd has eaten from them. Recovery is a paddock's own
// state, so no regrouping can reset it. The planner chooses where herds go, but it can only add to
// the record through `Pasture.feed`.
//
// `may_stay`, `has_recovered` and `on_offer` answer from caches. Each is proved to agree with a
// twin whose name ends in `_spec`, which works from the record alone. Keep the twins apart, or one
// slip would change both a rule and its check.
part proofs/pasture

import ./grass { Field, Grass, Grazing }
import ./herds { Herd, HerdId }
import ./units { Day, Kg, Name }

// One herd's day. It may stay where the herd `stands_for` was the day before. That's the herd
// itself, unless it was merged that morning and took over the paddock of one of its parts.
pub data Ration {
  day: Day,
  herd: HerdId,
  stands_for: HerdId,
  herd_name: Name,
  head: Int,
  place: Place,
  eaten: Kg,
  short: Kg,
  is_sent: Bool = false,  // One of the farm's moves picked its place, and not the planner.
}

pub type Place = yard | paddock(Visit)

// `before` is the forage in the morning, and `after` is that plus a day's growth, less what's
// eaten.
pub data Visit { field: Size, before: Kg, after: Kg }

pub type Pasture {
  pub readonly fields: List<Field>,
  pub readonly rations: List<Ration>,
  wear: List<Wear>,
  grass: List<Grass>,

  // The days on which `grass` is good. No paddock's season changes in between.
  season_start: Day = 0,
  season_end: Day = 0,
}
  // Every ration obeys the rules, given the ones that came before it.
  claim is_sound(@fields, @rations)

  // No herd is sent to a paddock in which another may stay, and has a whole day's feed.
  claim turns_none_out(@fields, @rations)

  // It never counts on grass that the season and the ceiling didn't let grow.
  claim has_only_what_grew(@fields, @rations)

  // A name stands for one paddock, and on any day for one herd.
  claim @fields.all_distinct(field => field.name)
  claim is_daily(@rations)

  // `wear` is only a summary of the record.
  claim @wear.size == @fields.size
  claim every at, field in @fields {
    @wear[at].last_grazing == last_grazing(field, at, @rations)
      and @wear[at].days_in_a_row == days_in_a_row(field, at, @rations)
      and @wear[at].ran_out == ran_out(at, @rations)
  }

  // So is `grass`, until the next season begins.
  claim @grass.size == @fields.size and 0 <= @season_start <= @season_end
  claim every at, field in @fields {
    is_current(@grass[at], field, at, @rations, @season_start, @season_end)
  }

// What grazing has done to one paddock so far.
data Wear { last_grazing: Grazing?, days_in_a_row: Int, ran_out: Bool = false }

// The main rule, which protects a resting paddock: a herd only grazes where it may stay, or where
// the paddock has recovered. Each ration is judged by those before it. Its forage also has to add
// up, and it may only be short as `is_best_open` allows.
spec fn is_sound(fields: [Field], rations: [Ration]) -> Bool {
  ration = rations.last() else return true
  earlier = rations[..rations.size - 1]
  if not is_sound(fields, earlier) or not is_best_open(fields, earlier, ration) { return false }
  :paddock(visit) = ration.place else return ration.eaten == 0
  field = fields.get(visit.field) else return false

  // Both put the last grazing on an earlier day, so two herds can't share a paddock.
  (may_stay_spec(field, visit.field, earlier, ration.stands_for, ration.day)
      or has_recovered_spec(field, visit.field, earlier, ration.day))
    and forage_adds_up(field, earlier, ration, visit)
}

// The herd was the last one there, the day before, didn't run short, and hasn't used up the stay.
spec fn may_stay_spec(field: Field, at: Int, rations: [Ration], herd: HerdId, day: Int) -> Bool {
  last = last_grazing(field, at, rations) else return false
  last.herd == herd
    and day == last.day + 1
    and not ran_out(at, rations)
    and if field.max_stay is some(most) { days_in_a_row(field, at, rations) < most }
}

// The paddock has had its rest days, and either has its regrowth or is full.
spec fn has_recovered_spec(field: Field, at: Int, rations: [Ration], day: Int) -> Bool {
  forage = grams_standing(field, at, rations, day)
  last = last_grazing(field, at, rations) else return forage >= field.regrowth.units
  day > last.day + field.rest_days
    and (forage >= last.left.units + field.regrowth.units or field.is_full_at(forage))
}

// The grams that the herd could eat there that day, which is 0 if the paddock is closed to it.
spec fn on_offer_spec(field: Field, at: Int, rations: [Ration], herd: HerdId, day: Int) -> Int {
  is_open =
    may_stay_spec(field, at, rations, herd, day) or has_recovered_spec(field, at, rations, day)
  if not is_open { return 0 }
  forage = grams_standing(field, at, rations, day)
  forage + field.grams_grown(forage, day)
}

// A herd is only short if no paddock that was open to it had more, whether its own or a ready one.
// The one exception is a herd that was sent there that morning.
spec fn is_best_open(fields: [Field], earlier: [Ration], ration: Ration) -> Bool {
  ration.short <= 0 or ration.is_sent or every at, field in fields {
    on_offer_spec(field, at, earlier, ration.stands_for, ration.day) <= ration.eaten.units
  }
}

spec fn forage_adds_up(field: Field, earlier: [Ration], ration: Ration, visit: Visit) -> Bool {
  visit.before.units == grams_standing(field, visit.field, earlier, ration.day)
    and visit.after.units
      == visit.before.units + field.grams_grown(visit.before.units, ration.day) - ration.eaten.units
    and ration.eaten >= 0
    and visit.after >= 0
}

spec fn turns_none_out(fields: [Field], rations: [Ration]) -> Bool {
  ration = rations.last() else return true
  earlier = rations[..rations.size - 1]
  need = ration.eaten.units + ration.short.units
  turns_none_out(fields, earlier)
    and not is_turned_out(fields, earlier, ration.stands_for, need, ration.day)
}

// Earlier that morning, a move took a paddock where the herd could have stayed and eaten its
// `need`.
spec fn is_turned_out(
  fields: [Field],
  rations: [Ration],
  herd: HerdId,
  need: Int,
  day: Int,
) -> Bool {
  ration = rations.last() else return false
  if ration.day != day { return false }
  earlier = rations[..rations.size - 1]
  is_turned_out(fields, earlier, herd, need, day)
    or (ration.is_sent
      and ration.place is :paddock(visit)
      and fields.get(visit.field) is some(field)
      and may_stay_spec(field, visit.field, earlier, herd, day)
      and on_offer_spec(field, visit.field, earlier, herd, day) >= need)
}

pub spec fn is_daily(rations: [Ration]) -> Bool {
  ration = rations.last() else return true
  earlier = rations[..rations.size - 1]
  is_daily(earlier)
    and is_due(earlier, ration.herd, ration.stands_for, ration.herd_name, ration.day)
}

// Days go in order, and a herd has one ration on each, with no gap from its first to its last.
// Only a new herd stands for another, and it carries on where that one left off.
pub spec fn is_due(
  rations: [Ration],
  herd: HerdId,
  stands_for: HerdId,
  name: Name,
  day: Int,
) -> Bool {
  day >= 0
    and (every ration in rations {
      ration.day < day or (ration.day == day and ration.herd_name != name)
    })
    and (last_day_of(stands_for, rations) else (day - 1)) == day - 1
    and (stands_for == herd or last_day_of(herd, rations) is none)
}

pub spec fn last_day_of(herd: HerdId, rations: [Ration]) -> Int? {
  ration = rations.last() else return none
  if ration.herd == herd { ration.day } else { last_day_of(herd, rations[..rations.size - 1]) }
}

// The ration was grazed in the paddock at this position.
pub spec fn is_in(ration: Ration, at: Int) -> Bool {
  ration.place is :paddock(visit) and visit.field == at
}

// The forage on a morning that comes after the paddock's last grazing.
spec fn grams_standing(field: Field, at: Int, rations: [Ration], day: Int) -> Int {
  field.grams_after_rest(grams_left(field, at, rations), first_day_idle(at, rations), day)
}

// The day after the record's last grazing of the paddock, or 0 if it has none.
spec fn first_day_idle(at: Int, rations: [Ration]) -> Int {
  ration = rations.last() else return 0
  if is_in(ration, at) { return ration.day + 1 }
  first_day_idle(at, rations[..rations.size - 1])
}

// The forage on the morning of that day.
spec fn grams_left(field: Field, at: Int, rations: [Ration]) -> Int {
  claim first_day_idle(at, rations) == 0
    or last_grazing(field, at, rations)?.day == first_day_idle(at, rations) - 1

  ration = rations.last() else return field.forage.units
  if is_in(ration, at) and ration.place is :paddock(visit) { return visit.after.units }
  grams_left(field, at, rations[..rations.size - 1])
}

spec fn last_grazing(field: Field, at: Int, rations: [Ration]) -> Grazing? {
  ration = rations.last() else return field.last_grazing
  if is_in(ration, at) and ration.place is :paddock(visit) {
    return Grazing { day: ration.day, herd: ration.herd, left: visit.after }
  }

  last_grazing(field, at, rations[..rations.size - 1])
}

// How long the paddock's last grazing went on without a break, whichever herds were there.
spec fn days_in_a_row(field: Field, at: Int, rations: [Ration]) -> Int {
  ration = rations.last() else return field.days_grazed
  earlier = rations[..rations.size - 1]
  so_far = days_in_a_row(field, at, earlier)
  if is_in(ration, at) {
    return if last_grazing(field, at, earlier)?.day == ration.day - 1 { so_far + 1 } else { 1 }
  }

  so_far
}

// The last herd to graze the paddock ran short there.
spec fn ran_out(at: Int, rations: [Ration]) -> Bool {
  ration = rations.last() else return false
  if is_in(ration, at) { return ration.short > 0 }
  ran_out(at, rations[..rations.size - 1])
}

spec fn has_only_what_grew(fields: [Field], rations: [Ration]) -> Bool {
  opaque

  every at, field in fields {
    every ration in rations { is_within_growth(field, at, rations, ration) }
  }
}

// All that has been eaten or still stands was there at the start, or was grown in its season, and
// only a ceiling loses any. No day's feed is above both the ceiling and the starting forage.
spec fn is_within_growth(field: Field, at: Int, rations: [Ration], ration: Ration) -> Bool {
  :paddock(visit) = ration.place else return true
  if not is_in(ration, at) { return true }
  counted_on = grams_eaten_before(at, rations, ration.day + 1) + visit.after.units
  supply = field.forage.units + field.grams_between(0, ration.day + 1)
  ceiling = field.ceiling else return counted_on == supply
  counted_on <= supply
    and visit.after.units + ration.eaten.units <= max(field.forage.units, ceiling.units)
}

spec fn grams_eaten_before(at: Int, rations: [Ration], day: Int) -> Int {
  rations.sum(ration => if is_in(ration, at) and ration.day < day { ration.eaten.units } else { 0 })
}

// The cached `grass` agrees with the record, and has the right growth from `start` until `end`.
spec fn is_current(
  grass: Grass,
  field: Field,
  at: Int,
  rations: [Ration],
  start: Int,
  end: Int,
) -> Bool {
  grass.day == max(start, first_day_idle(at, rations))
    and grass.day <= end
    and grass.forage.units == grams_standing(field, at, rations, grass.day)
    and field.grows_steadily(grass, end)
}

internal fn Pasture.new(take fields: List<Field>) -> Pasture {
  proved require fields.all_distinct(field => field.name)

  claim result.fields == old fields and result.rations.is_empty() and result.can_start(0)

  wear =
    fields.map(field => Wear { last_grazing: field.last_grazing, days_in_a_row: field.days_grazed })
  grass = fields.map(field => Grass { day: 0, forage: field.forage, daily_growth: 0 })
  Pasture { fields, rations: [], wear, grass }
}

internal spec fn Pasture.can_start(self, day: Int) -> Bool { @season_start <= day <= @season_end }
internal spec fn Pasture.has_started(self, day: Int) -> Bool { @season_start <= day < @season_end }

// Has to be called each morning, before anything is asked about that day.
internal fn Pasture.start_day(edit self, day: Day) {
  proved require @can_start(day) and day < Int.max_value()

  claim @fields == old @fields and @rations == old @rations and @has_started(day)

  if day < @season_end { return }
  var end = Int.max_value()
  for at, field in @fields {
    invariant day < end and @grass.size == @fields.size

    // Each paddock so far is right until the earliest of their next seasons.
    invariant every done in 0..at {
      is_current(@grass[done], @fields[done], done, @rations, day, end)
    }

    proof field.rests_in_parts(
      grams_left(field, at, @rations),
      first_day_idle(at, @rations),
      @grass[at].day,
      day,
    )
    spell = field.seasons.spell_from(day)
    @grass[at] = field.in_season(@grass[at], day, spell.percent)
    end = min(end, spell.end)
  }

  @season_start = day
  @season_end = end
}

// The forage on the morning of a day, if the paddock isn't grazed again before then.
internal fn Pasture.forage(self, at: Size, day: Day) -> Kg {
  claim if max(@season_start, first_day_idle(at, @rations)) <= day <= @season_end {
    result.units == grams_standing(@fields[at], at, @rations, day)
  }

  field = @fields[at]
  proof field.rests_in_parts(
    grams_left(field, at, @rations),
    first_day_idle(at, @rations),
    @grass[at].day,
    day,
  )
  field.forage_on(@grass[at], day)
}

internal fn Pasture.has_recovered(self, at: Size, day: Day) -> Bool {
  claim if @has_started(day) { result == has_recovered_spec(@fields[at], at, @rations, day) }

  field = @fields[at]
  last = @wear[at].last_grazing else return @forage(at, day) >= field.regrowth
  days_rested = day - last.day - 1
  if days_rested < field.rest_days { return false }

  // A full paddock can grow no more, so it counts as having its regrowth.
  forage = @forage(at, day)
  forage - last.left >= field.regrowth or (field.ceiling is some(ceiling) and forage >= ceiling)
}

internal spec fn Pasture.has_recovered_spec(self, at: Int, day: Day) -> Bool {
  field = @fields.get(at) else return false
  has_recovered_spec(field, at, @rations, day)
}

// A herd that has run short has to leave. If it stayed to eat each day's growth, the paddock would
// never get to rest. So does one in a paddock that has reached its `max_stay`.
internal fn Pasture.may_stay(self, at: Size, herd: HerdId, day: Day) -> Bool {
  claim result == @may_stay_spec(at, herd, day)

  last = @wear[at].last_grazing else return false
  last.herd == herd
    and last.day == day - 1
    and not @wear[at].ran_out
    and not @has_reached_max_stay(at)
}

internal spec fn Pasture.may_stay_spec(self, at: Int, herd: HerdId, day: Day) -> Bool {
  field = @fields.get(at) else return false
  may_stay_spec(field, at, @rations, herd, day)
}

internal fn Pasture.was_last_grazed_on(self, at: Size, day: Day) -> Bool {
  @wear[at].last_grazing?.day == day
}

// The paddock's latest grazing has gone on for as long as it may.
internal fn Pasture.has_reached_max_stay(self, at: Size) -> Bool {
  @fields[at].max_stay is some(most) and @wear[at].days_in_a_row >= most
}

// The most that a herd could eat in a paddock on this day, which is 0 if it's closed to the herd.
// It's asked of every paddock at every move, and without `inline` a large plan takes a fifth
// longer.
internal inline fn Pasture.on_offer(self, at: Size, herd: HerdId, day: Day) -> Kg {
  proved require @has_started(day)

  // Neither the herd's own paddock nor a ready one is ever held back, and no other is offered.
  claim result.units == @on_offer_spec(at, herd, day)

  is_open = @may_stay(at, herd, day) or @has_recovered(at, day)
  if is_open { @forage(at, day + 1) } else { 0 }
}

internal spec fn Pasture.on_offer_spec(self, at: Int, herd: HerdId, day: Day) -> Int {
  field = @fields.get(at) else return 0
  on_offer_spec(field, at, @rations, herd, day)
}

// The place is open to the herd, and either feeds it fully or has as much as any that's open.
internal spec fn Pasture.is_good_choice(
  self,
  herd: Herd,
  stands_for: HerdId,
  day: Day,
  choice: Size?,
) -> Bool {
  at = choice else return @offers_at_most(0, stands_for, day)
  if at >= @fields.size { return false }
  offered = @on_offer_spec(at, stands_for, day)
  offered > 0
    and (offered >= herd.animals.exact_grams() or @offers_at_most(offered, stands_for, day))
}

spec fn Pasture.offers_at_most(self, grams: Int, herd: HerdId, day: Day) -> Bool {
  every at in 0..@fields.size { @on_offer_spec(at, herd, day) <= grams }
}

// A herd doesn't move while its own paddock has a whole day's feed.
internal spec fn Pasture.avoids_needless_move(
  self,
  herd: Herd,
  stands_for: HerdId,
  day: Day,
  choice: Size?,
) -> Bool {
  (choice is some(at) and @may_stay_spec(at, stands_for, day)) or every at in 0..@fields.size {
    not @may_stay_spec(at, stands_for, day)
      or @on_offer_spec(at, stands_for, day) < max(1, herd.animals.exact_grams())
  }
}

// The herd may stay in the paddock, or it's ready, however little there is to eat.
internal spec fn Pasture.may_graze(self, at: Int, herd: HerdId, day: Day) -> Bool {
  @may_stay_spec(at, herd, day) or @has_recovered_spec(at, day)
}

internal spec fn Pasture.is_turned_out(self, herd: Herd, stands_for: HerdId, day: Day) -> Bool {
  is_turned_out(@fields, @rations, stands_for, herd.animals.exact_grams(), day)
}

// Records a herd's day in a paddock, or in the yard if `choice` is none.
internal fn Pasture.feed(
  edit self,
  herd: Herd,
  stands_for: HerdId,
  day: Day,
  choice: Size?,
  is_sent: Bool = false,
) {
  proved require @has_started(day) and is_due(@rations, herd.id, stands_for, herd.name, day)
  proved require not @is_turned_out(herd, stands_for, day)
  proved require if is_sent {
    choice is some(at) and @may_graze(at, stands_for, day)
  } else {
    @is_good_choice(herd, stands_for, day, choice)
      and @avoids_needless_move(herd, stands_for, day, choice)
  }

  claim @fields == old @fields and @has_started(day)
  claim @rations.last() is some(ration)
    and @rations == old @rations + [ration]
    and accounts_for(ration, herd, day)
    and ration.stands_for == stands_for
    and ration.is_sent == is_sent
    and if ration.place is :paddock(visit) { choice == visit.field } else { choice is none }

  need = herd.animals.daily_need()
  var place = Place.yard, eaten: Kg = 0
  if choice is some(at) {
    offered = @on_offer(at, stands_for, day)
    eaten = min(need, offered)
    left = offered - eaten
    place = :paddock(Visit { field: at, before: @forage(at, day), after: left })
    @grass[at] = Grass { ..@grass[at], day: day + 1, forage: left }
    is_unbroken = @wear[at].last_grazing?.day == day - 1
    @wear[at] = Wear {
      last_grazing: Grazing { day, herd: herd.id, left },
      days_in_a_row: if is_unbroken { @wear[at].days_in_a_row + 1 } else { 1 },
      ran_out: eaten < need,
    }
  }

  @rations.push(Ration {
    day,
    herd: herd.id,
    stands_for,
    herd_name: herd.name,
    head: herd.animals.head(),
    place,
    eaten,
    short: need - eaten,
    is_sent,
  })

  proof invents_no_grass(@fields, @rations)
}

// All that the herd needs is either eaten or reported as short, and it's only short if there's
// nothing left where it is.
pub spec fn accounts_for(ration: Ration, herd: Herd, day: Day) -> Bool {
  ration.day == day
    and ration.herd == herd.id
    and ration.herd_name == herd.name
    and ration.head == herd.animals.exact_head()
    and ration.eaten.units + ration.short.units == herd.animals.exact_grams()
    and ration.short >= 0
    and if ration.short > 0 and ration.place is :paddock(visit) { visit.after == 0 }
}
