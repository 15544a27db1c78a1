// How much of its usual growth a paddock makes on each day.
import ./units { Day, Percent }

// A season, which lasts until the next one's first day.
pub data Period { first_day: Day, percent: Percent }

// They're frozen so that any number of paddocks can share the farm's.
pub type Seasons { pub readonly periods: Frozen<List<Period>> }
  claim are_in_order(@periods.value)

pub spec fn are_in_order(periods: [Period]) -> Bool {
  every later in 0..periods.size {
    every earlier in 0..later { periods[earlier].first_day < periods[later].first_day }
  }
}

// That of the last season to have begun, or 100 if none has.
pub spec fn percent_on(periods: [Period], day: Int) -> Int {
  claim result >= 0

  period = periods.last() else return 100
  if period.first_day <= day {
    period.percent
  } else {
    percent_on(periods[..periods.size - 1], day)
  }
}

internal fn Seasons.new(take periods: List<Period>) -> Seasons {
  proved require are_in_order(periods)

  claim result.periods.value == old periods

  Seasons { periods: Frozen.of(periods) }
}

// What's left of a season. `end` is the first day of the next.
internal data Spell { percent: Percent, end: Day }

internal fn Seasons.spell_from(self, day: Day) -> Spell {
  claim result.end > day or result.end == Int.max_value()
  claim every later in day..result.end { percent_on(@periods.value, later) == result.percent }

  periods = @periods.value
  begun = periods.partition_point(period => period.first_day <= day)
  Spell {
    percent: if begun == 0 { 100 } else { periods[begun - 1].percent },
    end: periods.get(begun)?.first_day else Int.max_value(),
  }
}
