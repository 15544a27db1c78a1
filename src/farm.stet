// What the user supplies, and what can be wrong with it. A farm file is a Farm in JSON.
import json { Json }
import time { Date }
import ./herds { HerdError, Regrouping }
import ./units { Appetite, Area, Cover, Day, Head, Name, Percent, RestDays, StayDays }

// The plan runs from the morning of `start` to the evening of `end`.
pub data Farm {
  start: Date,
  end: Date,
  paddocks: List<Paddock>,
  herds: List<StartingHerd>,
  regroupings: List<Regrouping> = [],
  seasons: List<Season> = [],
  moves: List<Move> = [],
}

pub Farm is Json

pub data Paddock {
  name: Name,
  area: Area,
  forage: Cover,  // What there is to eat when the plan starts.
  growth: Cover,  // Each day.
  rest_days: RestDays,
  regrowth: Cover,  // What has to grow back after a grazing.
  last_grazed: Date? = none,
  forage_left: Cover? = none,     // What remained after `last_grazed`.
  seasons: List<Season>? = none,  // These replace the farm's, even if there are none.
  max_forage: Cover? = none,      // Grass stops growing at this ceiling.
  max_stay: StayDays? = none,     // The most days in a row that it may be grazed.
}

// From this day until the next season's, a paddock grows by this percent of its `growth`.
pub data Season { from: Date, percent: Percent }

pub data StartingHerd {
  name: Name,
  head: Head,
  appetite: Appetite,
  paddock: Name? = none,  // Where it's already grazing.
  since: Date? = none,    // The first day that it grazed there.
}

// Sends a herd to a paddock on the morning of `date`, after that day's regroupings.
pub data Move { date: Date, herd: Text, paddock: Text }

// Unknown names are refused, since a misspelled `last_grazed` would open a resting paddock.
pub fn Farm.from_json(source: [u8]) -> Farm fails json.Error { json.decode_strict<Farm>(source) }

internal fn Farm.day_of(self, date: Date) -> Day { time.days_between(@start, date) }
internal fn Farm.day_count(self) -> Int { @day_of(@end) + 1 }

pub type FarmError =
  | ends_before_start
  | repeated_paddock(Text)
  | lookalike_paddock(Text)
  | paddock_named_yard(Text)
  | unknown_paddock(Text)
  | shared_paddock(Text)
  | grazed_after_start(Text)
  | forage_left_undated(Text)
  | forage_left_above_forage(Text)
  | ceiling_below_regrowth(Text)
  | max_stay_without_rest(Text)
  | since_after_start(Text)
  | since_without_paddock(Text)
  | season_out_of_order(Date, Text?)  // The paddock's name, unless it's one of the farm's seasons.
  | too_much_forage(Text)
  | too_much_demand
  | bad_herd(HerdError)
  | regrouping_before_start(Date)
  | bad_regrouping(Date, HerdError)
  | move_before_start(Date)
  | bad_move(Date, MoveError)

FarmError is Shown {
  fn text(self) -> Text {
    match self {
      :ends_before_start => "the end is before the start"
      :repeated_paddock(name) => "there's already a paddock named \"{name}\""
      :lookalike_paddock(name) => "\"{name}\" is an earlier paddock's name, but for case or spaces"
      :paddock_named_yard(name) => "a paddock named \"{name}\" would be mistaken for the yard"
      :unknown_paddock(name) => "no paddock is named \"{name}\""
      :shared_paddock(name) => "two herds start in \"{name}\""
      :grazed_after_start(name) => "last_grazed of \"{name}\" has to be before the start"
      :forage_left_undated(name) => "forage_left of \"{name}\" needs a last_grazed"
      :forage_left_above_forage(name) => "forage_left of \"{name}\" can't be more than its forage"
      :ceiling_below_regrowth(name) => "max_forage of \"{name}\" can't be less than its regrowth"
      :max_stay_without_rest(name) => "max_stay of \"{name}\" needs rest_days of at least 1"
      :since_after_start(name) => "since of \"{name}\" has to be before the start"
      :since_without_paddock(name) => "since of \"{name}\" needs a paddock"
      :season_out_of_order(date, paddock) => {
        whose = if paddock is some(name) { " of \"{name}\"" } else { "" }
        "the season{whose} from {date} has to be later than the one before it"
      }
      :too_much_forage(name) => "\"{name}\" has more forage than can be counted"
      :too_much_demand => "the herds eat more than can be counted"
      :bad_herd(problem) => "{problem}"
      :regrouping_before_start(date) => "the regrouping on {date} is before the start"
      :bad_regrouping(date, problem) => "on {date}, {problem}"
      :move_before_start(date) => "the move on {date} is before the start"
      :bad_move(date, problem) => "for the move on {date}, {problem}"
    }
  }
}

pub type MoveError = unknown_paddock(Text) | unknown_herd(Text) | second_move(Text)

MoveError is Shown {
  fn text(self) -> Text {
    match self {
      :unknown_paddock(name) => "no paddock is named \"{name}\""
      :unknown_herd(name) => "no herd is named \"{name}\" that morning"
      :second_move(name) => "\"{name}\" already has a move that day"
    }
  }
}
