// The animals of one herd, counted by appetite. A merged herd doesn't average its appetites, so
// calves that are split off again take exactly their own share of the feed with them.
import ./units { Appetite, Head, Kg }

pub type Animals { groups: List<Group> }
  claim @groups.all_distinct(group => group.appetite)

data Group { head: Head, appetite: Appetite }

pub fn Animals.new(head: Head, appetite: Appetite) -> Animals {
  claim result.exact_head() == head and result.exact_grams() == head * appetite.units
  claim every other: Appetite {
    result.head_eating(other) == if other == appetite { head } else { 0 }
  }

  Animals { groups: [Group { head, appetite }] }
}

pub spec fn Animals.exact_head(self) -> Int { @groups.sum(group => group.head) }

pub spec fn Animals.head_eating(self, appetite: Appetite) -> Int {
  @groups.sum(group => if group.appetite == appetite { group.head } else { 0 })
}

// What they eat in a day.
pub spec fn Animals.exact_grams(self) -> Int {
  @groups.sum(group => group.head * group.appetite.units)
}

pub fn Animals.head(self) -> Int {
  claim result == @exact_head()

  @groups.sum(group => group.head)
}

pub fn Animals.daily_need(self) -> Kg {
  claim result.units == @exact_grams() and result >= 0

  Kg.units(@groups.sum(group => group.head * group.appetite.units))
}

// Returns none if their appetites differ.
pub fn Animals.only_appetite(self) -> Appetite? {
  claim if result is some(appetite) {
    @head_eating(appetite) == @exact_head() > 0 and @exact_grams() == @exact_head() * appetite.units
  } else {
    every appetite: Appetite { @exact_head() == 0 or @head_eating(appetite) < @exact_head() }
  }

  [group] = @groups else return none
  group.appetite
}

pub fn Animals.add(edit self, others: Animals) {
  claim @exact_head() == old @exact_head() + others.exact_head()
  claim @exact_grams() == old @exact_grams() + others.exact_grams()
  claim every appetite: Appetite {
    @head_eating(appetite) == (old self).head_eating(appetite) + others.head_eating(appetite)
  }

  for group in others.groups {
    if @find(group.appetite) is some(at) {
      @groups[at].head += group.head
    } else {
      @groups.push(group)
    }
  }
}

// Takes out some animals. If too few have that appetite, it returns none and changes nothing.
pub fn Animals.split_off(edit self, head: Head, appetite: Appetite) -> Animals? {
  claim (result is not none) == (head <= (old self).head_eating(appetite))
  claim if result is some(taken) {
    every other: Appetite {
      moved = if other == appetite { head } else { 0 }
      taken.head_eating(other) == moved
        and @head_eating(other) == (old self).head_eating(other) - moved
    }
  }

  claim if result is some(taken) {
    taken.exact_head() == head
      and taken.exact_grams() == head * appetite.units
      and @exact_head() + head == old @exact_head()
      and @exact_grams() + taken.exact_grams() == old @exact_grams()
  } else {
    identical(self, old self)
  }

  at = try @find(appetite)
  if head > @groups[at].head { return none }
  if head == @groups[at].head { _ = @groups.remove(at) } else { @groups[at].head -= head }
  Animals(head, appetite)
}

fn Animals.find(self, appetite: Appetite) -> Int? {
  @groups.find_where(group => group.appetite == appetite)
}
