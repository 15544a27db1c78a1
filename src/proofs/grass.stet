// Why growth can be worked out a season at a time, when the rules go day by day.
part of grass

internal proof fn Field.grows_in_parts(self, from: Int, middle: Int, to: Int) {
  claim if from <= middle <= to {
    @grams_between(from, to) == @grams_between(from, middle) + @grams_between(middle, to)
  }

  decreases to - middle

  if middle < to { @grows_in_parts(from, middle, to - 1) }
}

proof fn Field.grows_evenly(self, from: Int, to: Int, daily: Int) {
  require from <= to, every day in from..to { @grams_in_season(day) == daily }

  claim @grams_between(from, to) == daily * (to - from)

  decreases to - from

  if from < to { @grows_evenly(from, to - 1, daily) }
}

internal proof fn Field.rests_in_parts(self, grams: Int, from: Int, middle: Int, to: Int) {
  claim if from <= middle <= to {
    @grams_after_rest(grams, from, to)
      == @grams_after_rest(@grams_after_rest(grams, from, middle), middle, to)
  }

  decreases to - middle

  if middle < to { @rests_in_parts(grams, from, middle, to - 1) }
}

proof fn Field.rests_steadily(self, grass: Grass, day: Int) {
  require grass.day <= day, @grows_steadily(grass, day)

  spec grams = grass.forage.units
  spec uncut = grams + grass.daily_growth.units * (day - grass.day)
  claim @grams_after_rest(grams, grass.day, day)
    == if @ceiling is some(ceiling) { max(grams, min(uncut, ceiling.units)) } else { uncut }

  decreases day - grass.day

  if grass.day < day { @rests_steadily(grass, day - 1) }
}
