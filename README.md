# Paddock recovery planner

Ranchers rotate herds through paddocks, the fenced sections of their pasture, so that the grass can
regrow. This Stet library, with its small command, plans those moves from your estimates of forage and
growth. It keeps every animal out of a paddock until that has recovered, even when herds split, merge
or are renamed. When no paddock is ready, it says which herd runs short, on what day and by how much.

## The command

Describe your paddocks and herds in a [farm file](#the-farm-file), and give that to the command. From
this folder, these two lines build the command and plan the example farm.

    stet build src/paddocks/main.stet -o tmp/paddocks
    tmp/paddocks examples/farm.json

```
Moves, with the kg of forage in the paddock before and after each stay:

From        To          Days  Herd      Head  Move              Before  After
2027-05-01  2027-05-07     7  Cows        60  stays in Creek     5,400  1,410
2027-05-01  2027-05-07     7  Heifers     25  to Orchard         2,800  1,872
2027-05-08  2027-05-09     2  Mob         85  stays in Orchard   1,872     47
2027-05-10  2027-05-22    13  Mob         85  to Ridge          10,880    187
2027-05-23  2027-05-24     2  Mob         85  to Bottom          2,235    385
2027-05-25  2027-06-01     8  Mob         85  to Windmill        7,100    360
2027-06-02  2027-06-03     2  Mob         85  to Creek           6,660  5,095
2027-06-04  2027-06-12     9  Breeders    65  stays in Creek     5,095      0
2027-06-04  2027-06-14    11  Sale        20  to Orchard         2,047  1,057
2027-06-13  2027-06-14     2  Breeders    65  to the yard

Shortfalls, in kg:

Date        Herd      Needs  Short by
2027-06-12  Breeders    823       418
2027-06-13  Breeders    823       823
2027-06-14  Breeders    823       823

The herds are 2,063 kg short in all.
```

The yard is wherever you hold and feed animals off the pasture, and a shortfall is the feed that
you'd have to bring in. The command exits with 0 if every herd is fed, 1 if one runs short, 2 for a
mistake in the farm file or the arguments, and 3 if the plan or a warning couldn't be written.

A regrouping that's dated after the end is left out of the plan, and so is a move that can't be made.
The command warns of each one on standard error, which doesn't change its exit code. But if a warning
can't be written whole, it still prints the plan, and then exits with 3, even if a herd runs short. The
library prints nothing.

## The farm file

This is examples/farm.json.

```json
{
  "start": "2027-05-01",
  "end": "2027-06-14",
  "paddocks": [
    {"name": "Creek", "area": 6, "forage": 900, "growth": 35, "rest_days": 25, "regrowth": 800},
    {"name": "Ridge", "area": 8.5, "forage": 1100, "growth": 20, "rest_days": 30, "regrowth": 700},
    {"name": "Orchard", "area": 2, "forage": 1400, "growth": 40, "rest_days": 21, "regrowth": 900},
    {"name": "Bottom", "area": 1.5, "forage": 500, "growth": 45, "rest_days": 21, "regrowth": 900},
    {"name": "Windmill", "area": 5, "forage": 700, "growth": 30, "rest_days": 25, "regrowth": 800,
     "last_grazed": "2027-04-15"}
  ],
  "herds": [
    {"name": "Cows", "head": 60, "appetite": 13, "paddock": "Creek"},
    {"name": "Heifers", "head": 25, "appetite": 8.5}
  ],
  "regroupings": [
    {"date": "2027-05-08", "type": "merge", "herds": ["Cows", "Heifers"], "into": "Mob"},
    {"date": "2027-06-04", "type": "split", "herd": "Mob", "head": 20, "appetite": 8.5, "into": "Sale"},
    {"date": "2027-06-04", "type": "rename", "herd": "Mob", "to": "Breeders"}
  ]
}
```

| Field | Meaning |
|-|-|
| `start`, `end` | The first and last days of the plan |
| `name` | A paddock's can't match another's, or "the yard", once spaces at either end and the case of A to Z are ignored. A tab or a no-break space isn't ignored |
| `area` | Hectares, to 2 decimal places |
| `forage` | Kg per hectare that's available to eat on the first morning, to 1 place. Leave out any stubble that you want to keep, since a herd may eat this down to 0 |
| `growth` | Kg per hectare each day, to 1 place, in a season of 100 percent |
| `rest_days` | The whole days without grazing that a paddock needs |
| `regrowth` | Kg per hectare that also has to grow back, on top of what was left, to 1 place |
| `last_grazed` | Optional. Without it, a paddock counts as rested, and all its forage as regrowth |
| `forage_left` | Optional, and only with `last_grazed`. Kg per hectare that remained after that grazing, to 1 place, from 0 up to `forage`. The rest of `forage` is regrowth. Without it, regrowth since then is estimated from `growth` and each day's season, which is too little for summer grass if those only describe winter |
| `seasons` | Optional, for the farm or a paddock. See [A whole season](#a-whole-season) |
| `max_forage` | Optional. The kg per hectare at which grass stops growing, to 1 place, and no less than `regrowth` |
| `max_stay` | Optional. The most days in a row that a paddock may be grazed, from 1 up. It needs `rest_days` of at least 1 |
| `head`, `appetite` | How many animals, and the kg that each eats in a day, to 3 places |
| `paddock` | Optional. Where a herd is already grazing |
| `since` | Optional, and only with `paddock`. The first date that the herd grazed there, which has to be before the start |
| `moves` | Optional. See [Sending a herd to a paddock](#sending-a-herd-to-a-paddock) |

Regroupings are optional. They happen in the morning, and those with the same date go in the order
that they're listed. One that's dated after the end isn't checked against the herds.

- A **split** takes `head` animals out of `herd`, to form a new one that needs its own paddock. The
  rest may stay where they are. If the herd's appetites differ, `appetite` says which animals go.
- A **merge** joins two or more `herds`. Of the paddocks that they could have stayed in, the new herd
  takes over the one with the most kg to eat that day, or the first listed in a tie. The others start
  to rest.
- A **rename** changes only the name.

## A whole season

This is examples/season.json, with a spring flush, a dry summer and one irrigated paddock.

```json
{
  "start": "2027-04-01",
  "end": "2027-10-31",
  "seasons": [
    {"from": "2027-04-01", "percent": 160},
    {"from": "2027-07-01", "percent": 30},
    {"from": "2027-09-01", "percent": 70}
  ],
  "paddocks": [
    {"name": "Creek", "area": 9, "forage": 1200, "growth": 30, "rest_days": 30, "regrowth": 800,
     "max_forage": 2500, "max_stay": 21},
    {"name": "Ridge", "area": 10, "forage": 1100, "growth": 20, "rest_days": 30, "regrowth": 700,
     "max_forage": 2000, "max_stay": 21},
    {"name": "Windmill", "area": 8, "forage": 700, "growth": 30, "rest_days": 30, "regrowth": 800,
     "max_forage": 2500, "max_stay": 21},
    {"name": "Pivot", "area": 4, "forage": 1400, "growth": 45, "rest_days": 25, "regrowth": 900,
     "max_forage": 2500, "max_stay": 14, "seasons": []}
  ],
  "herds": [
    {"name": "Cows", "head": 60, "appetite": 13, "paddock": "Creek", "since": "2027-03-22"}
  ]
}
```

```
Moves, with the kg of forage in the paddock before and after each stay:

From        To          Days  Herd  Head  Move            Before   After
2027-04-01  2027-04-11    11  Cows    60  stays in Creek  10,800   6,972
2027-04-12  2027-04-23    12  Cows    60  to Pivot         7,580     380
2027-04-24  2027-05-14    21  Cows    60  to Ridge        18,360   8,700
2027-05-15  2027-06-04    21  Cows    60  to Windmill     20,000  11,300
2027-06-05  2027-06-25    21  Cows    60  to Creek        22,500  14,760
2027-06-26  2027-07-09    14  Cows    60  to Pivot        10,000   1,420
2027-07-10  2027-07-30    21  Cows    60  to Windmill     20,000   5,060
2027-07-31  2027-08-20    21  Cows    60  to Ridge        20,000   4,820
2027-08-21  2027-09-03    14  Cows    60  to Pivot         8,980     580
2027-09-04  2027-09-24    21  Cows    60  to Creek        22,500   9,900
2027-09-25  2027-09-25     1  Cows    60  to the yard
2027-09-26  2027-10-13    18  Cows    60  to Windmill     11,564     548
2027-10-14  2027-10-25    12  Cows    60  to Pivot         7,780     580
2027-10-26  2027-10-31     6  Cows    60  to Ridge        13,180   9,340

Shortfalls, in kg:

Date        Herd  Needs  Short by
2027-09-25  Cows    780       780

The herds are 780 kg short in all.
```

- **Seasons.** From an entry's date until the next one's, a paddock grows by that whole percent of its
  `growth` each day, rounded down to 0.1 kg per hectare. Before the first entry it's 100. A percent
  may be 0, or above 100. Each date has to be later than the one before, and may be outside the plan.
  A paddock's own `seasons` replace the farm's altogether, so Pivot grows evenly.
- **A ceiling.** Each day's growth is cut to what fits between that morning's forage and `max_forage`,
  and the rest is lost. A paddock that starts above it keeps that forage. One that's at or above it in
  the morning is full, and counts as having its regrowth, though it still needs its rest days.
- **A longest stay.** Once a paddock has been grazed for `max_stay` days in a row, by whichever herds,
  the herd has to leave, even for the yard, and brings no paddock to a merge. The count begins at
  `since`, or without that at the start, and begins again with the next grazing.

## Sending a herd to a paddock

This is examples/moves.json. The cows go to Pen for the vet, but can't go back to Creek the next day.

```json
{
  "start": "2027-05-01",
  "end": "2027-05-06",
  "paddocks": [
    {"name": "Creek", "area": 1, "forage": 5000, "growth": 0, "rest_days": 30, "regrowth": 0},
    {"name": "Ridge", "area": 1, "forage": 3000, "growth": 0, "rest_days": 30, "regrowth": 0},
    {"name": "Pen", "area": 1, "forage": 250, "growth": 0, "rest_days": 30, "regrowth": 0}
  ],
  "herds": [{"name": "Cows", "head": 10, "appetite": 10, "paddock": "Creek"}],
  "moves": [
    {"date": "2027-05-03", "herd": "Cows", "paddock": "Pen"},
    {"date": "2027-05-04", "herd": "Cows", "paddock": "Creek"}
  ]
}
```

```
paddocks: warning: the move of "Cows" to "Creek" on 2027-05-04 was left out, because the paddock hasn't recovered
Moves, with the kg of forage in the paddock before and after each stay:

From        To          Days  Herd  Head  Move            Before  After
2027-05-01  2027-05-02     2  Cows    10  stays in Creek   5,000  4,800
2027-05-03  2027-05-04     2  Cows    10  to Pen             250     50
2027-05-05  2027-05-06     2  Cows    10  to Ridge         3,000  2,800

No herd runs short.
```

That morning, after the regroupings, the herd that then has that exact name goes to that paddock, even
if its own still has feed or another ranks higher. One that's already there carries on. It goes however
little there is to eat, and its shortfall is the hay that you'd have to take. From the next morning, it
stays or moves on as usual, so running short ends its stay. The list needn't be in date order, and
moves on one date are judged once each, in the order listed. So to send one herd in as another leaves a
paddock that needs no rest, list the departing herd's move first.

A farm is refused if a move is before the start, names no paddock or no herd of that morning, or is the
second for one herd on one date. A move is left out, and the plan is as it would be without it, for
these reasons:

| Reason | When its turn comes |
|-|-|
| `after_end` | It's dated after the end, and so isn't checked at all |
| `occupied` | Another herd is in the paddock |
| `not_recovered` | The paddock lacks its rest days or its regrowth, and isn't one that the herd may stay in |
| `max_stay_reached` | The paddock reached its `max_stay` the day before |

A herd counts as in a paddock if it was sent there earlier that morning. It also counts if it may stay
on from yesterday, and hasn't been sent away. There is one exception: a herd that's staying on makes
way if it lacks a whole day's feed there, and the paddock is ready without any rest.

## How paddocks are chosen

Your moves are made first. Any other herd stays while its paddock has a whole day's feed, up to
`max_stay`. Herds that have to move choose in turn, hungriest first. Each takes the ready paddock with
the most forage per hectare, of those that can feed it for a day. If none can, it goes or stays
wherever it gets the most, and failing that waits in the yard. A herd that runs short loses its place,
so that the paddock can start to rest.

The planner doesn't look ahead or try other orders of turns, so a cleverer rotation may run short less
often. Without `seasons` and `max_forage`, grass grows evenly for ever, so a long plan can hide a real
shortfall.

## What may surprise you

- **Seasons don't repeat in a second year.** The last entry lasts until the plan ends, so list each
  year's seasons.
- **No paddock is saved for a later move.** The planner may graze it first, and then your move is left
  out if the paddock is occupied or hasn't recovered.
- **A one-day move ends the herd's grazing where it was.** The herd can't go back until that paddock has
  recovered, however much feed is left in it.
- **Two fed herds can't swap paddocks in one morning.** Each move finds the other herd still there, so
  both are left out.
- **A bare pen needs `regrowth` 0.** Otherwise it doesn't count as recovered, and a move there is left
  out.
- **To leave calves in their paddock at weaning, split off the cows.** It's the animals that are split
  off that need a new paddock. You can rename the rest that same morning.

## The library

Add this folder to your project with `stet add DIR ranch/paddocks`, and write `import ranch/paddocks`.
Then call `paddocks.plan` with a `Farm` that you build, or read with `Farm.from_json`. It fails with a
`FarmError` if the farm has a mistake. The plan has `stays()` and `shortfalls()`, in exact kg, and
`plan.pasture.rations` is the daily record that they come from. `plan.left_out` lists each `move` that
was left out, with its `reason`, and `plan.left_out_regroupings` lists the regroupings that are after
the end, in the farm's order. `paddocks.render` gives the tables that the command prints. paddocks.stet
lists all that you can use.

This is examples/ewes.stet. It's inside the library, so its import has no `ranch/`.

```stet
import paddocks { Farm, Paddock, StartingHerd }
import time { Date }

fn main() {
  north = Paddock { name: "North", area: 2, forage: 900, growth: 30, rest_days: 21, regrowth: 600 }
  plan = paddocks.plan(Farm {
    start: Date { year: 2027, month: 5, day: 1 },
    end: Date { year: 2027, month: 5, day: 15 },
    paddocks: [north, Paddock { ..north, name: "South", area: 1.5 }],
    herds: [StartingHerd { name: "Ewes", head: 150, appetite: 2 }],
  })

  for stay in plan.stays() {
    place = stay.paddock?.name else "the yard"
    Console.print("{stay.first_day}: {stay.herd} in {place}")
  }

  for day in plan.shortfalls() { Console.print("{day.date}: {day.herd} {day.short} kg short") }
}
```

## What's proved, and what's only tested

The planner makes you three promises:

- No paddock is grazed again before it has recovered, even by a newly split, merged or renamed herd.
- Every animal is in exactly one place each day, and regrouping never changes the total being fed.
- When a herd runs short, the plan says which herd, on what day and by how much.

All three are proved of every plan that the library returns. Reading your file and printing the plan
are only tested.

### Proved

- **Recovery.** A herd only enters a paddock that has had its rest days, and either has its regrowth or
  is full. On the first morning, those are counted from what your farm says of the paddock's past.
- **Staying on.** A herd only stays on where it, or a herd that was merged into it that morning, grazed
  the day before without running short. Animals that are split off have no paddock to stay in. No
  paddock is grazed beyond its `max_stay`, counting from `since`, or by two herds on one day.
- **Animals.** Each day has just the herds that your regroupings call for, once each, with the right
  names, head counts and needs. Those add up to the animals and the need that you began with.
- **Grass.** A paddock's forage is what it began with, plus what the seasons and its ceiling let grow,
  less what was eaten. It never goes below 0.
- **Running short.** A herd is only short if nothing is left where it is. Unless you sent it there that
  day, no paddock that was open to it had more when its turn came.
- **Needless moves.** Unless you send it, a herd stays in a paddock that has its whole day's feed and is
  still open to it when its turn comes.
- **What you asked for.** Each move and each regrouping is either in the plan on its date or listed as
  left out, and never both. No herd is sent where another, which is still waiting for its place that
  day, may stay and has a whole day's feed.
- **The stays and shortfalls.** Each day of each herd is in exactly one stay, with the right herd, head
  count, paddock and amounts. There's one shortfall, with the right amounts, for each day that a herd
  is short, and there are no others. Both lists are in order of date, and then of name.
- **Refusals.** A farm gets no plan if its names clash, its dates are out of order, its fields
  contradict each other, a herd starts in an unknown or shared paddock, or a move within the plan has a
  mistake. Any other is only refused for a regrouping, or for an amount that's too large to count.
- **Warnings.** Once it has a plan, the command only exits with 0 or 1 if it made as many whole writes
  to standard error as there are regroupings and moves that were left out.

### Only tested

- The command reads the farm file rightly, and refuses a value such as a negative percent. Its tables,
  day counts, rounding, messages and choice of exit code are right.
- A farm that's accepted gets its plan. The proofs say nothing of a run that crashes, though an overflow
  would stop the program and not give a wrong plan.
- A farm is refused for a regrouping just when that can't be done to the herds as they stand.
- In the finished plan, a merged herd takes over the best of its parts' paddocks, or none if they bring
  none. So a merge doesn't turn animals out of a paddock that could feed them all.
- Your moves go first and in the order listed, each is made whenever it can be, and the reason given for
  any other is right. A move changes nothing before its date, and nothing at all if it's left out.
- Herds take their turns in the order described, and paddocks that would feed a herd equally well are
  ranked as described. In a paddock that needs no rest, only that order stops a herd that you didn't
  send from pushing another out.

src/audit.tests follows the plans of random farms an animal at a time, and checks each rule against its
own model of the grass. The tests in src/paddocks/ run the command, with a file for each topic. The
scripts in test/ plan ten years for 1,000 paddocks, write to a full disk, and use the library from
another project. To check it all, run `stet prove --thorough` and `stet test --thorough --scripts`.

## Reading the code

Start with `plan` and its claims, in src/planner.stet. src/checks.stet refuses a mistaken farm,
src/opening.stet sets up the first morning, and src/morning.stet plans each day. The rule that protects
a resting paddock is `is_sound`, in src/pasture.stet. The longer arguments are in src/proofs/.
