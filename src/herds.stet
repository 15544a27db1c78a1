// The herds that are on the farm on one day, and the ways to regroup them.
import json { Json }
import time { Date }
import ./animals { Animals }
import ./rolls { Roll, Tally, all_but, grams_among, head_among, one_more_name }
import ./units { Appetite, Head, Name }

// A paddock knows the herd that's in it by its id, since a name can pass to other animals. A herd
// keeps its id if it's renamed or loses animals, but no animal ever joins a herd under an old id.
pub type HerdId = distinct Int

pub data Herd { id: HerdId, name: Name, animals: Animals }

// Each takes effect on the morning of its date.
pub type Regrouping = split(Split) | merge(Merge) | rename(Rename)
pub Regrouping is Json { tag = :member("type") }

// Takes `head` animals out of `herd` to form a new one. If the herd's appetites differ, `appetite`
// says which animals go.
pub data Split { date: Date, herd: Name, head: Head, appetite: Appetite? = none, into: Name }
pub data Merge { date: Date, herds: MergedNames, into: Name }
pub data Rename { date: Date, herd: Name, to: Name }

pub type MergedNames = List<Name>
  where it.size >= 2 and Set.of(it).size == it.size, "must name two or more herds, each once"

pub fn Regrouping.date(self) -> Date {
  match self {
    :split(split) => split.date
    :merge(merge) => merge.date
    :rename(rename) => rename.date
  }
}

pub type HerdError =
  | unknown_herd(Text)
  | name_taken(Text)
  | appetite_needed(Text)
  | too_few_animals(Text)
  | nobody_left(Text)

HerdError is Shown {
  fn text(self) -> Text {
    match self {
      :unknown_herd(name) => "no herd is named \"{name}\""
      :name_taken(name) => "there's already a herd named \"{name}\""
      :appetite_needed(name) => "appetites differ in \"{name}\", so a split has to give one"
      :too_few_animals(name) => "\"{name}\" has too few animals with that appetite"
      :nobody_left(name) => "a split has to leave at least one animal in \"{name}\""
    }
  }
}

pub type Herds { pub readonly all: List<Herd> = [], pub readonly next_id: HerdId = 0 }
  claim every herd in @all { herd.id < @next_id }
  claim @all.all_distinct(herd => herd.id) and @all.all_distinct(herd => herd.name)

pub fn Herds.new() -> Herds {
  claim result.all.is_empty() and result.next_id == 0

  Herds {}
}

pub spec fn Herds.total_head(self) -> Int { @all.sum(herd => herd.animals.exact_head()) }
pub spec fn Herds.total_grams(self) -> Int { @all.sum(herd => herd.animals.exact_grams()) }

pub spec fn Herds.roll(self) -> Roll {
  Roll { herds: @all.map(herd => herd.tally()), next_id: Int(@next_id) }
}

pub spec fn Herd.tally(self) -> Tally {
  Tally { id: Int(@id), name: @name, head: @animals.exact_head(), grams: @animals.exact_grams() }
}

pub fn Herds.add(edit self, name: Name, take animals: Animals) -> HerdId {
  claim fails == (old self).has(name)
  claim if succeeds {
    @total_head() == old @total_head() + (old animals).exact_head()
  }

  claim if succeeds {
    @total_grams() == old @total_grams() + (old animals).exact_grams()
  }

  claim if succeeds {
    @roll()
      == (old self).roll().with_new(name, (old animals).exact_head(), (old animals).exact_grams())
  }

  @check_name_is_free(name)
  id = @next_id
  @next_id += 1
  @all.push(Herd { id, name, animals })
  id
}

// Returns the herds as they are after the regrouping.
pub fn Herds.regrouped(self, regrouping: Regrouping) -> Herds {
  // No animal is lost or gained, and they eat as much as before.
  claim if succeeds { result.total_head() == @total_head() }
  claim if succeeds { result.total_grams() == @total_grams() }

  // It's refused only if it can't be done, and each herd ends up with just the animals that it
  // should.
  claim succeeds == @allows(regrouping)
  claim if succeeds { result.follows(self, regrouping) }
  claim if succeeds { result.roll() == @roll().after(regrouping) }

  // A herd either has an id that was never used, or has gained no animals of any kind.
  claim if succeeds {
    every herd in result.all { herd.id >= @next_id or @had(herd) }
  }

  claim if succeeds { result.next_id >= @next_id }

  // One that's refused may stop halfway, so it works on a copy.
  var herds = copy self
  match regrouping {
    :split(split) => herds.split(split)
    :merge(merge) => herds.merge(merge)
    :rename(rename) => herds.rename(rename)
  }

  herds
}

spec fn Herds.had(self, herd: Herd) -> Bool {
  any earlier in @all {
    earlier.id == herd.id
      and earlier.animals.exact_head() >= herd.animals.exact_head()
      and every appetite: Appetite {
        earlier.animals.head_eating(appetite) >= herd.animals.head_eating(appetite)
      }
  }
}

pub spec fn Herds.has(self, name: Name) -> Bool {
  any herd in @all { herd.name == name }
}

// How many animals with this appetite the named herd has, which is 0 if there's no such herd.
spec fn Herds.head_in(self, name: Name, appetite: Appetite) -> Int {
  @all.sum(herd => if herd.name == name { herd.animals.head_eating(appetite) } else { 0 })
}

spec fn Herds.allows(self, regrouping: Regrouping) -> Bool {
  match regrouping {
    :split(split) => not @has(split.into)
      and any herd in @all { herd.name == split.herd and can_spare(herd.animals, split) }
    :merge(merge) =>
      merge.herds.all(name => @has(name)) and (merge.herds.has(merge.into) or not @has(merge.into))
    :rename(rename) => @has(rename.herd) and not @has(rename.to)
  }
}

spec fn can_spare(animals: Animals, split: Split) -> Bool {
  if split.head >= animals.exact_head() { return false }
  if split.appetite is some(appetite) { return split.head <= animals.head_eating(appetite) }
  any appetite: Appetite { animals.head_eating(appetite) == animals.exact_head() }
}

spec fn Herds.follows(self, before: Herds, regrouping: Regrouping) -> Bool {
  every name: Name {
    every appetite: Appetite {
      @head_in(name, appetite) == before.head_after(regrouping, name, appetite)
    }
  }
}

spec fn Herds.head_after(self, regrouping: Regrouping, name: Name, appetite: Appetite) -> Int {
  before = @head_in(name, appetite)
  match regrouping {
    :split(split) => {
      is_chosen = if split.appetite is some(chosen) {
        appetite == chosen
      } else {
        @head_in(split.herd, appetite) > 0
      }

      moved = if is_chosen { split.head } else { 0 }
      if name == split.into { moved } else if name == split.herd { before - moved } else { before }
    }
    :merge(merge) => {
      if name == merge.into {
        merge.herds.sum(part => @head_in(part, appetite))
      } else if merge.herds.has(name) {
        0
      } else {
        before
      }
    }
    :rename(rename) => {
      if name == rename.to {
        @head_in(rename.herd, appetite)
      } else if name == rename.herd {
        0
      } else {
        before
      }
    }
  }
}

fn Herds.split(edit self, split: Split) {
  claim succeeds == (old self).allows(:split(split))
  claim if succeeds {
    @total_head() == old @total_head() and @total_grams() == old @total_grams()
  }

  claim if succeeds { @follows(old self, :split(split)) }
  claim if succeeds { @roll() == (old self).roll().after(:split(split)) }

  at = @find(split.herd)
  spec before = @roll().herds
  prove before.find_where(herd => herd.name == split.herd) == at
  edit animals = @all[at].animals
  if split.head >= animals.head() { fail HerdError.nobody_left(split.herd) }
  appetite =
    split.appetite else animals.only_appetite() else fail HerdError.appetite_needed(split.herd)
  taken = animals.split_off(split.head, appetite) else fail HerdError.too_few_animals(split.herd)
  spec whole = before[at]
  prove appetite.units == (split.appetite?.units else (whole.grams / max(whole.head, 1)))
  prove @roll().herds == before.with_item_at(at, Tally {
    ..whole,
    head: whole.head - split.head,
    grams: whole.grams - split.head * appetite.units,
  })

  _ = @add(split.into, taken)
}

fn Herds.merge(edit self, merge: Merge) {
  claim succeeds == (old self).allows(:merge(merge))
  claim if succeeds {
    @total_head() == old @total_head() and @total_grams() == old @total_grams()
  }

  claim if succeeds { @follows(old self, :merge(merge)) }
  claim if succeeds { @roll() == (old self).roll().after(:merge(merge)) }

  spec before = @roll().herds
  prove merge.herds.all_distinct(name => name)
  var animals = @remove(merge.herds[0])
  for at in 1..merge.herds.size {
    spec taken = merge.herds[..at]

    invariant @total_head() + animals.exact_head() == old @total_head()
    invariant @total_grams() + animals.exact_grams() == old @total_grams()
    invariant every name in taken { (old self).has(name) }
    invariant every name: Name { @has(name) == ((old self).has(name) and not taken.has(name)) }
    invariant every name: Name {
      every appetite: Appetite {
        @head_in(name, appetite)
          == if taken.has(name) { 0 } else { (old self).head_in(name, appetite) }
      }
    }

    invariant every appetite: Appetite {
      animals.head_eating(appetite) == taken.sum(name => (old self).head_in(name, appetite))
    }

    invariant @next_id == old @next_id and @roll().herds == all_but(before, taken)
    invariant animals.exact_head() == head_among(before, taken)
    invariant animals.exact_grams() == grams_among(before, taken)

    prove @has(merge.herds[at]) == (old self).has(merge.herds[at])
    proof one_more_name(before, taken, merge.herds[at])
    prove merge.herds[..at + 1] == taken + [merge.herds[at]]
    animals.add(@remove(merge.herds[at]))
  }

  prove merge.herds[..merge.herds.size] == merge.herds
  prove @has(merge.into) == ((old self).has(merge.into) and not merge.herds.has(merge.into))
  _ = @add(merge.into, animals)
}

fn Herds.rename(edit self, rename: Rename) {
  claim succeeds == (old self).allows(:rename(rename))
  claim if succeeds { @follows(old self, :rename(rename)) }
  claim if succeeds { @roll() == (old self).roll().after(:rename(rename)) }

  at = @find(rename.herd)
  @check_name_is_free(rename.to)
  @all[at].name = rename.to
}

fn Herds.remove(edit self, name: Name) -> Animals {
  claim succeeds == (old self).has(name)
  claim if succeeds { @roll().herds == all_but((old self).roll().herds, [name]) }
  claim if succeeds {
    result.exact_head() == head_among((old self).roll().herds, [name])
  }

  claim if succeeds {
    result.exact_grams() == grams_among((old self).roll().herds, [name])
  }

  claim if succeeds {
    every other: Name { @has(other) == ((old self).has(other) and other != name) }
  }

  claim if succeeds {
    every appetite: Appetite {
      result.head_eating(appetite) == (old self).head_in(name, appetite)
    }
  }

  claim if succeeds {
    every other: Name {
      every appetite: Appetite {
        @head_in(other, appetite)
          == if other == name { 0 } else { (old self).head_in(other, appetite) }
      }
    }
  }

  at = @find(name)
  @all.remove(at).animals
}

fn Herds.find(self, name: Name) -> Int {
  claim if succeeds {
    0 <= result < @all.size and every appetite: Appetite {
      @head_in(name, appetite) == @all[result].animals.head_eating(appetite)
    }
  }

  @all.find_where(herd => herd.name == name) else fail HerdError.unknown_herd(name)
}

fn Herds.check_name_is_free(self, name: Name) {
  claim if succeeds {
    every appetite: Appetite { @head_in(name, appetite) == 0 }
  }

  if @all.any(herd => herd.name == name) { fail HerdError.name_taken(name) }
}
