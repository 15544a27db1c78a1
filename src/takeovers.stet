// Which paddock each of one morning's merged herds takes over. A paddock knows only the herd that
// grazed it yesterday, so for that day the merged herd stands for the part that was there.
import ./herds { HerdId, Herds, Merge }
import ./pasture { Pasture }
import ./units { Day, Kg }

pub type Takeovers { parts: Map<HerdId, HerdId> }

pub fn Takeovers.new() -> Takeovers { Takeovers { parts: Map() } }

// A herd that has taken over no paddock stands for itself.
pub fn Takeovers.stands_for(self, herd: HerdId) -> HerdId { @parts.get(herd) else herd }

// `herds` are as they stand just before the merge, so the merged herd will get their next id.
pub fn Takeovers.add(edit self, merge: Merge, herds: Herds, pasture: Pasture, day: Day) {
  proved require pasture.has_started(day)

  claim every other: HerdId {
    other == herds.next_id or @stands_for(other) == (old self).stands_for(other)
  }

  claim @stands_for(herds.next_id) == (old self).stands_for(herds.next_id)
    or any part in herds.all {
      merge.herds.has(part.name) and @stands_for(herds.next_id) == (old self).stands_for(part.id)
    }

  // No part could have stayed anywhere better than the merged herd may.
  claim every part in herds.all {
    if merge.herds.has(part.name) {
      is_as_well_placed(pasture, @stands_for(herds.next_id), (old self).stands_for(part.id), day)
    }
  }

  parts = herds.all.filter(herd => merge.herds.has(herd.name)).map(herd => @stands_for(herd.id))
  if richest_home(pasture, parts, day) is some(home) { @parts[herds.next_id] = home.herd }
}

// Wherever `other` may stay, `herd` may stay in a paddock that has more to eat, or that has as much
// and isn't listed later.
pub spec fn is_as_well_placed(pasture: Pasture, herd: HerdId, other: HerdId, day: Day) -> Bool {
  every at in 0..pasture.fields.size {
    not pasture.may_stay_spec(at, other, day) or any home in 0..pasture.fields.size {
      extra = pasture.on_offer_spec(home, herd, day) - pasture.on_offer_spec(at, other, day)
      pasture.may_stay_spec(home, herd, day) and (extra > 0 or (extra == 0 and home <= at))
    }
  }
}

// A paddock that a herd may stay in, and all that there is to eat in it that day.
data Home { field: Size, herd: HerdId, feed: Kg }

// In a tie, it's the paddock that's listed first.
fn richest_home(pasture: Pasture, parts: [HerdId], day: Day) -> Home? {
  proved require pasture.has_started(day)

  claim if result is some(home) { parts.has(home.herd) }
  claim every part in parts {
    if result is some(home) {
      is_as_well_placed(pasture, home.herd, part, day)
    } else {
      every at in 0..pasture.fields.size { not pasture.may_stay_spec(at, part, day) }
    }
  }

  var best: Home? = none
  for at in 0..pasture.fields.size {
    invariant if best is some(leader) {
      leader.field < at
        and parts.has(leader.herd)
        and pasture.may_stay_spec(leader.field, leader.herd, day)
        and leader.feed.units == pasture.on_offer_spec(leader.field, leader.herd, day)
    }

    invariant every part in parts {
      every other in 0..at {
        rival = pasture.on_offer_spec(other, part, day)
        if pasture.may_stay_spec(other, part, day) {
          best is some(leader)
            and (rival < leader.feed.units
              or (rival == leader.feed.units and leader.field <= other))
        }
      }
    }

    herd = parts.first_where(part => pasture.may_stay(at, part, day)) else continue
    feed = pasture.on_offer(at, herd, day)
    if best is some(leader) and feed <= leader.feed { continue }
    best = Home { field: at, herd, feed }
  }

  best
}
