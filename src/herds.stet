// The herds that are on the farm on one day, and the ways to regroup them.
import json { Json }
import time { Date }
import ./animals { Animals }
import ./units { Appetite, Head, Name }

// A paddock knows the herd that's in it by its id, since a name can pass to other animals. A herd
// keeps its id if it's renamed or loses animals, but no animal ever joins a herd under an old id.
pub type HerdId = distinct Int

pub data Herd { id: HerdId, name: Name, animals: Animals }

// Each takes effect on the morning of its date.
pub type Regrouping = split(Split) | merge(Merge) | rename(Rename)
pub Regrouping is Json { tag = :member("type") }

// Takes `head` animals out of `herd` to form a new one. If the herd's appetites differ, `appetite`
// says which animals go.
pub data Split { date: Date, herd: Name, head: Head, appetite: Appetite? = none, into: Name }
pub data Merge { date: Date, herds: MergedNames, into: Name }
pub data Rename { date: Date, herd: Name, to: Name }

pub type MergedNames = List<Name>
  where it.size >= 2 and Set.of(it).size == it.size, "must name two or more herds, each once"

pub fn Regrouping.date(self) -> Date {
  match self {
    :split(split) => split.date
    :merge(merge) => merge.date
    :rename(rename) => rename.date
  }
}

pub type HerdError =
  | unknown_herd(Text)
  | name_taken(Text)
  | appetite_needed(Text)
  | too_few_animals(Text)
  | nobody_left(Text)

HerdError is Shown {
  fn text(self) -> Text {
    match self {
      :unknown_herd(name) => "no herd is named \"{name}\""
      :name_taken(name) => "there's already a herd named \"{name}\""
      :appetite_needed(name) => "appetites differ in \"{name}\", so a split has to give one"
      :too_few_animals(name) => "\"{name}\" has too few animals with that appetite"
      :nobody_left(name) => "a split has to leave at least one animal in \"{name}\""
    }
  }
}

pub type Herds { pub readonly all: List<Herd> = [], pub readonly next_id: HerdId = 0 }
  claim every herd in @all { herd.id < @next_id }
  claim every i in 0..@all.size {
    every j in 0..i { @all[i].id != @all[j].id }
  }

pub fn Herds.new() -> Herds {
  claim result.all.is_empty() and result.next_id == 0

  Herds {}
}

pub spec fn Herds.total_head(self) -> Int { @all.sum(herd => herd.animals.exact_head()) }
pub spec fn Herds.total_grams(self) -> Int { @all.sum(herd => herd.animals.exact_grams()) }

pub fn Herds.add(edit self, name: Name, take animals: Animals) -> HerdId {
  claim if succeeds {
    @total_head() == old @total_head() + (old animals).exact_head()
  }

  claim if succeeds {
    @total_grams() == old @total_grams() + (old animals).exact_grams()
  }

  @check_name_is_free(name)
  id = @next_id
  @next_id += 1
  @all.push(Herd { id, name, animals })
  id
}

// Returns the herds as they are after the regrouping.
pub fn Herds.regrouped(self, regrouping: Regrouping) -> Herds {
  // No animal is lost or gained, and they eat as much as before.
  claim if succeeds { result.total_head() == @total_head() }
  claim if succeeds { result.total_grams() == @total_grams() }

  // A herd either has an id that was never used, or is no larger than it was.
  claim if succeeds {
    every herd in result.all { herd.id >= @next_id or @had(herd) }
  }

  // One that's refused may stop halfway, so it works on a copy.
  var herds = copy self
  match regrouping {
    :split(split) => herds.split(split)
    :merge(merge) => herds.merge(merge)
    :rename(rename) => herds.rename(rename)
  }

  herds
}

spec fn Herds.had(self, herd: Herd) -> Bool {
  any earlier in @all {
    earlier.id == herd.id and earlier.animals.exact_head() >= herd.animals.exact_head()
  }
}

fn Herds.split(edit self, split: Split) {
  at = @find(split.herd)
  edit animals = @all[at].animals
  if split.head >= animals.head() { fail HerdError.nobody_left(split.herd) }
  appetite =
    split.appetite else animals.only_appetite() else fail HerdError.appetite_needed(split.herd)
  taken = animals.split_off(split.head, appetite) else fail HerdError.too_few_animals(split.herd)
  _ = @add(split.into, taken)
}

fn Herds.merge(edit self, merge: Merge) {
  var animals = @remove(merge.herds[0])
  for name in merge.herds[1..] { animals.add(@remove(name)) }
  _ = @add(merge.into, animals)
}

fn Herds.rename(edit self, rename: Rename) {
  at = @find(rename.herd)
  @check_name_is_free(rename.to)
  @all[at].name = rename.to
}

fn Herds.remove(edit self, name: Str) -> Animals {
  at = @find(name)
  @all.remove(at).animals
}

fn Herds.find(self, name: Str) -> Int {
  @all.find_where(herd => herd.name == name) else fail HerdError.unknown_herd(name)
}

fn Herds.check_name_is_free(self, name: Str) {
  if @all.any(herd => herd.name == name) { fail HerdError.name_taken(name) }
}
