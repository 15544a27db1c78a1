// Walks random farms through their plans an animal at a time, and checks the rules in NOTES.md.
// It reads only the stays and shortfalls, as a rancher would, and shares no logic with the planner.
import random { Rng }
import ./farm { Farm, Move, Paddock, Season, StartingHerd }
import ./herds { Merge, Regrouping, Rename, Split }
import ./moves { LeftOutMove, LeftOutReason }
import ./planner { plan }
import ./plans { Shortfall, Stay }
import ./samples { april, farm_of, move_on, season }
import ./units { Appetite, Hectares, Kg, KgPerHectare, Name }

const day_count = 25

// `joined_on` is the day that it was last split off or merged, when its herd is a new one.
pub data Animal { herd: Name, appetite: Kg, joined_on: Int = 0 }

// `rolls` lists the animals on each day, always in the same order. Item 0 is before the start.
pub data Story { farm: Farm, rolls: List<List<Animal>> }

pub fn random_story(seed: u64) -> Story {
  var rng = random.new(seed), farm = farm_of(day_count, [], []), animals = List<Animal>()
  farm.seasons = random_seasons(edit rng)
  for at in 0..rng.below(9) { farm.paddocks.push(random_paddock(edit rng, "P{at}")) }
  for at in 0..1 + rng.below(3) {
    var herd = StartingHerd {
      name: "H{at}",
      head: 1 + rng.below(6),
      appetite: Kg.units(500 * (1 + rng.below(4))),
      paddock: if rng.below(2) == 0 { farm.paddocks.get(at)?.name } else { none },
    }

    if herd.paddock is not none and rng.below(2) == 0 { herd.since = april(-rng.below(4)) }
    animals.grow_by(herd.head, Animal { herd: herd.name, appetite: herd.appetite })
    farm.herds.push(herd)
  }

  var rolls: List<List<Animal>> = [animals]
  for day in 1..=day_count {
    while rng.below(3) == 0 {
      farm.regroupings.push(random_regrouping(edit rng, edit animals, day) else continue)
    }

    rolls.push(animals)
  }

  // Only those with the same date have to be listed in order.
  if rng.below(2) == 0 {
    farm.regroupings.sort_by(regrouping => -regrouping.date().day)
  }

  Story { farm, rolls }
}

// The same story, with moves in no order of date. A few are after the end.
fn story_with_moves(seed: u64) -> Story {
  var story = random_story(seed), rng = random.new(~seed)
  for day in 1..=day_count + 1 {
    for herd in Set.of(story.rolls[min(day, day_count)].map(animal => animal.herd)) {
      if rng.below(4) > 0 { continue }
      to = rng.choice(story.farm.paddocks)?.name else continue
      story.farm.moves.insert(rng.below(story.farm.moves.size + 1), move_on(day, herd, to))
    }
  }

  story
}

// The numbers are small and round, so that amounts often tie or just reach a limit.
fn random_paddock(edit rng: Rng, name: Name) -> Paddock {
  var paddock = Paddock {
    name,
    area: Hectares.units(50 * (1 + rng.below(4))),
    forage: KgPerHectare(rng.below(30)),
    growth: KgPerHectare(rng.below(4)),
    rest_days: rng.below(7),
    regrowth: KgPerHectare(3 * rng.below(4)),
    last_grazed: if rng.below(3) == 0 { april(-rng.below(8)) } else { none },
  }

  if paddock.last_grazed is not none and rng.below(2) == 0 {
    paddock.forage_left = min(paddock.forage, KgPerHectare(rng.below(20)))
  }

  if rng.below(3) == 0 { paddock.seasons = random_seasons(edit rng) }
  if paddock.rest_days > 0 and rng.below(2) == 0 { paddock.max_stay = 1 + rng.below(4) }
  if rng.below(2) == 0 {
    paddock.max_forage = paddock.regrowth + KgPerHectare(rng.below(20))
  }

  paddock
}

// Some begin before the plan does, and some after it ends.
fn random_seasons(edit rng: Rng) -> List<Season> {
  var seasons = List<Season>(), day = rng.below(20) - 10
  for _ in 0..rng.below(6) {
    seasons.push(season(day, [0, 33, 50, 100, 175, 300][rng.below(6)]))
    day += 1 + rng.below(12)
  }

  seasons
}

// There are few names, so they often pass from one herd to another.
fn random_regrouping(edit rng: Rng, edit animals: List<Animal>, day: Int) -> Regrouping? {
  date = april(day)
  one = copy animals[rng.below(animals.size)]
  other = copy animals[rng.below(animals.size)]
  name: Name = "H{rng.below(6)}"
  is_free = animals.all(animal => animal.herd != name)
  match rng.below(3) {
    0 if is_free => {
      for edit animal in animals {
        if animal.herd == one.herd { animal.herd = name }
      }

      :rename(Rename { date, herd: one.herd, to: name })
    }
    1 if one.herd != other.herd and (is_free or name == one.herd or name == other.herd) => {
      var herds: List<Name> = [one.herd, other.herd]
      herds.push_unique(animals[rng.below(animals.size)].herd)
      for edit animal in animals {
        if herds.has(animal.herd) { animal = Animal { ..animal, herd: name, joined_on: day } }
      }

      :merge(Merge { date, herds, into: name })
    }
    2 if is_free => {
      head = 1 + rng.below(animals.count(animal => animal == one))
      if head == animals.count(animal => animal.herd == one.herd) { return none }
      is_mixed = animals.any(animal => animal.herd == one.herd and animal != one)
      for _ in 0..head {
        at = animals.find(one) else panic("they were just counted")
        animals[at].herd = name
        animals[at].joined_on = day
      }

      appetite: Appetite? = if is_mixed or rng.below(2) == 0 { one.appetite } else { none }
      :split(Split { date, herd: one.herd, head, appetite, into: name })
    }
    else => none
  }
}

// A paddock, as someone who walked it every day would know it.
data Ground {
  paddock: Paddock,
  seasons: List<Season>,
  today: Int = 1,
  grass: Kg,
  days_grazed: Int = 0,  // In a row, up to last night.
  days_rested: Int,
  regrown: Kg,
}

fn Ground.new(paddock: Paddock, farm: Farm) -> Ground {
  grass = in_all(paddock.forage, paddock)
  var ground = Ground {
    paddock,
    seasons: paddock.seasons else farm.seasons,
    grass,
    days_rested: 0,
    regrown: 0,
  }

  if farm.herds.first_where(herd => herd.paddock == paddock.name) is some(herd) {
    return Ground {
      ..ground,
      days_grazed: (herd.since else farm.start).through(farm.start).size - 1,
    }
  }

  date = paddock.last_grazed else return Ground { ..ground, days_rested: 999, regrown: grass }
  ground.days_rested = date.through(farm.start).size - 2
  for days_ago in 0..ground.days_rested {
    ground.regrown = min(grass, ground.regrown + ground.growth_in_season(-days_ago))
  }

  if paddock.forage_left is some(left) { ground.regrown = in_all(paddock.forage - left, paddock) }
  ground
}

fn in_all(amount: KgPerHectare, paddock: Paddock) -> Kg {
  Kg.units(amount.units * paddock.area.units)
}

fn Ground.growth_in_season(self, day: Int) -> Kg {
  percent = @seasons.last_where(entry => entry.from <= april(day))?.percent else 100
  in_all(KgPerHectare.units(@paddock.growth.units * percent / 100), @paddock)
}

fn Ground.is_full(self) -> Bool {
  @paddock.max_forage is some(ceiling) and @grass >= in_all(ceiling, @paddock)
}

fn Ground.growth(self) -> Kg {
  if @is_full() { return 0 }
  ceiling = @paddock.max_forage else return @growth_in_season(@today)
  min(@growth_in_season(@today), in_all(ceiling, @paddock) - @grass)
}

fn Ground.is_ready(self) -> Bool {
  @days_rested >= @paddock.rest_days
    and (@regrown >= in_all(@paddock.regrowth, @paddock) or @is_full())
}

fn Ground.is_used_up(self) -> Bool { @paddock.max_stay is some(most) and @days_grazed >= most }
fn Ground.feed(self) -> Kg { @grass + @growth() }
fn Ground.cover(self) -> Int { @grass.units / @paddock.area.units }

// `places` has each animal's paddock, and `fed_in` has it too unless the animal ran short there.
// `homes` has the paddock that each herd may stay in, by the herd's name, and `made` has the
// morning's moves that no rule stopped.
data Walk {
  grounds: List<Ground>,
  places: List<Name?>,
  fed_in: List<Name?>,
  homes: Map<Name, Name> = Map(),
  made: List<Move> = [],
  shortfalls: List<Shortfall> = [],
}

// A herd on one morning. `home` is the paddock that it may stay in.
data Turn { stay: Stay, need: Kg, home: Name? }

// Passes yesterday's paddocks from name to name, through the morning's regroupings.
fn Walk.find_homes(edit self, yesterday: [Animal], regroupings: [Regrouping]) {
  var homes = Map<Name, Name>()
  for at, animal in yesterday {
    name = @fed_in[at] else continue
    if not @ground(name).is_used_up() { homes[animal.herd] = name }
  }

  for regrouping in regroupings {
    match regrouping {
      :split(_) => {}
      :rename(rename) => {
        home = homes.swap_remove(rename.herd) else continue
        homes[rename.to] = home
      }
      :merge(merge) => {
        brought = merge.herds.filter_map(part => homes.swap_remove(part))
        var choices = @grounds.filter(ground => brought.has(ground.paddock.name))
        choices.sort_by(ground => -ground.feed())
        richest = choices.first() else continue
        homes[merge.into] = richest.paddock.name
      }
    }
  }

  @homes = homes
}

fn Walk.turn_of(self, stay: Stay, animals: [Animal]) -> Turn {
  Turn {
    stay,
    need: animals.filter(animal => animal.herd == stay.herd).sum(animal => animal.appetite),
    home: @homes.get(stay.herd),
  }
}

fn Walk.is_settled(self, turn: Turn) -> Bool {
  turn.home is some(name) and @ground(name).feed() >= turn.need and not @is_sent(turn)
}

fn Walk.is_sent(self, turn: Turn) -> Bool { @made.any(move => move.herd == turn.stay.herd) }

// Each move has to be made if its paddock is open at its turn, however little there is to eat.
fn Walk.check_moves(edit self, due: [Move], turns: [Turn], left_out: [LeftOutMove]) {
  @made = []
  for move in due {
    turn = turns.first_where(other => other.stay.herd == move.herd) else panic("it has no stay")
    if @is_open(turn, @ground(move.paddock), turns) {
      expect turn.stay.paddock is some(grazed) and grazed.name == move.paddock
      @made.push(move)
    } else if left_out.first_where(entry => entry.move == move) is some(entry) {
      expect @is_true(entry.reason, turn, @ground(move.paddock), turns)
    }
  }
}

fn Walk.is_open(self, turn: Turn, to: Ground, turns: [Turn]) -> Bool {
  name = to.paddock.name
  if @made.any(move => move.paddock == name) { return false }
  if turn.home == name { return true }
  to.is_ready() and not turns.any(other => other.home == name and @is_settled(other))
}

// Whether someone who stood in the paddock at the move's turn would agree with its warning.
fn Walk.is_true(self, reason: LeftOutReason, turn: Turn, to: Ground, turns: [Turn]) -> Bool {
  name = to.paddock.name
  match reason {
    :occupied => @made.any(move => move.paddock == name)
      or turns.any(other => other != turn and other.home == name and not @is_sent(other))
    :not_recovered => not to.is_ready()
    :max_stay_reached => to.is_used_up()
    :after_end => false
  }
}

// Checks the choice against README.md's "How paddocks are chosen".
fn Walk.check_choice(self, turn: Turn, turns: [Turn]) {
  if @is_sent(turn) { return }
  place = turn.stay.paddock?.name
  if @is_settled(turn) {
    expect place == turn.home
    return
  }

  eaten: Kg = if place is some(name) { min(turn.need, @ground(name).feed()) } else { 0 }
  expect (eaten > 0) == (place is not none)
  for ground in @grounds {
    is_home = turn.home == ground.paddock.name
    is_taken = turns.any(other => {
      other.stay.paddock?.name == ground.paddock.name
        and (@is_sent(other) or @is_settled(other) or other.need >= turn.need)
    })

    if is_taken or not (is_home or ground.is_ready()) { continue }
    expect min(turn.need, ground.feed()) <= eaten
    if min(turn.need, ground.feed()) == eaten and place is some(name) and place != turn.home {
      expect not is_home and ground.cover() <= @ground(name).cover()
    }
  }
}

// Whichever paddock a merge picks, no animal is moved or goes hungry while the one that it was fed
// in yesterday could feed its whole herd. Only a split, `max_stay` or its own move may turn it out.
fn Walk.check_none_turned_out(self, animals: [Animal], turns: [Turn], day: Int) {
  for at, animal in animals {
    behind = @fed_in[at] else continue
    turn = turns.first_where(other => other.stay.herd == animal.herd) else panic("it has no stay")
    if @ground(behind).feed() < turn.need or @ground(behind).is_used_up() { continue }
    if @is_sent(turn) { continue }
    expect turn.stay.first_day < april(day) or not turn.stay.is_move
    expect turn.stay.paddock is some(grazed) and @ground(grazed.name).feed() >= turn.need
  }
}

fn Walk.ground(self, name: Str) -> edit Ground {
  @grounds.first_where(ground => ground.paddock.name == name) else panic("no such paddock")
}

fn Walk.move_animals(edit self, day: Int, animals: [Animal], stays: [Stay]) {
  expect stays.sum(stay => stay.head) == animals.size
  expect stays.all(stay => animals.any(animal => animal.herd == stay.herd))
  for at, animal in animals {
    [stay] = stays.filter(other => other.herd == animal.herd) else panic("not in just one place")
    expect stay.head == animals.count(other => other.herd == animal.herd)
    is_home = stay.paddock is some(grazed) and @homes.get(stay.herd) == grazed.name
    if animal.joined_on == day {
      expect stay.first_day == april(day) and stay.is_move != is_home
    }

    if stay.paddock is some(grazed) {
      expect (is_home and @fed_in.has(grazed.name)) or @ground(grazed.name).is_ready()
      expect stays.count(other => other.paddock?.name == grazed.name) == 1
    }

    @places[at] = stay.paddock?.name
  }
}

fn Walk.graze(edit self, day: Int, turn: Turn, idle: [Ground]) {
  Turn { stay, need, .. } = turn
  var eaten: Kg = 0
  if stay.paddock is some(grazed) {
    edit ground = @ground(grazed.name)
    if stay.first_day == april(day) { expect grazed.before == ground.grass }
    ground.grass += ground.growth()
    eaten = min(need, ground.grass)
    ground.grass -= eaten
    expect not ground.is_used_up()
    ground.days_grazed += 1
    ground.days_rested = 0
    ground.regrown = 0
    if stay.last_day == april(day) { expect grazed.after == ground.grass }
  }

  if eaten < need {
    @shortfalls.push(Shortfall { date: april(day), herd: stay.herd, need, short: need - eaten })
    expect @is_sent(turn) or not idle.any(ground => ground.is_ready() and ground.feed() > eaten)
  }
}

fn is_idle(ground: Ground, stays: [Stay]) -> Bool {
  stays.all(stay => stay.paddock?.name != ground.paddock.name)
}

fn shows(stay: Stay, move: Move) -> Bool {
  stay.herd == move.herd
    and stay.first_day <= move.date <= stay.last_day
    and stay.paddock is some(grazed)
    and grazed.name == move.paddock
}

test "a rancher who follows the plan finds that it keeps every rule" (seed: u64) {
  Story { farm, rolls } = each(random_story(seed), story_with_moves(seed))
  result = plan(farm)
  all_stays = result.stays()
  places = farm.herds.flat_map(herd => List.filled(herd.head, herd.paddock))
  var walk = Walk {
    grounds: farm.paddocks.map(paddock => Ground(paddock, farm)),
    places,
    fed_in: places,
  }

  for day in 1..=day_count {
    for edit ground in walk.grounds { ground.today = day }
    stays = all_stays.filter(stay => stay.first_day <= april(day) <= stay.last_day)
    due = farm.regroupings.filter(regrouping => regrouping.date() == april(day))
    walk.find_homes(rolls[day - 1], due)
    walk.move_animals(day, rolls[day], stays)

    turns = stays.map(stay => walk.turn_of(stay, rolls[day]))
    walk.check_moves(farm.moves.filter(move => move.date == april(day)), turns, result.left_out)
    for turn in turns { walk.check_choice(turn, turns) }
    if not due.any(regrouping => regrouping is :split(_)) {
      walk.check_none_turned_out(rolls[day], turns, day)
    }

    idle = walk.grounds.filter(ground => is_idle(ground, stays))
    for turn in turns.sorted_by(other => other.stay.herd[..]) { walk.graze(day, turn, idle) }

    for at, animal in rolls[day] {
      is_short =
        walk.shortfalls.any(short => short.date == april(day) and short.herd == animal.herd)
      walk.fed_in[at] = if is_short { none } else { walk.places[at] }
    }

    for edit ground in walk.grounds {
      if not is_idle(ground, stays) { continue }
      ground.days_grazed = 0
      ground.days_rested += 1
      ground.regrown += ground.growth()
      ground.grass += ground.growth()
    }
  }

  missing = farm.moves.filter(move => not all_stays.any(stay => shows(stay, move)))
  expect result.left_out.map(entry => entry.move) == missing.sorted_by(move => move.date)
  expect result.shortfalls() == walk.shortfalls
  expect all_stays.sum(stay => stay.eaten) + walk.shortfalls.sum(shortfall => shortfall.short)
    == rolls[0].sum(animal => animal.appetite) * day_count
}

test "a move changes nothing before its date, and nothing at all if it's left out" (seed: u64) {
  farm = story_with_moves(seed).farm
  asked = plan(farm)
  for move in farm.moves {
    without = plan(Farm { ..farm, moves: farm.moves.filter(other => other != move) })
    if asked.left_out.any(entry => entry.move == move) {
      expect without.pasture.rations == asked.pasture.rations
      expect without.left_out == asked.left_out.filter(entry => entry.move != move)
    } else {
      earlier = asked.pasture.rations.count(ration => april(ration.day + 1) < move.date)
      expect without.pasture.rations[..earlier] == asked.pasture.rations[..earlier]
    }
  }
}
