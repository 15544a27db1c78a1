# Notes

## Open questions
None.

## Rules that must always hold
1. Once a paddock is left, or a herd runs short in it, no animal grazes it until it has had its rest
   days, and either has its regrowth or is full, however the herds are split, merged or renamed.
2. Every animal is in exactly one place each day, and no two herds share a paddock.
3. Splitting, merging and renaming never change how many animals there are, or how much they eat.
4. The plan never counts on grass that isn't there, or that the season and the ceiling didn't let grow.
5. When a herd runs short, the plan says which, on what day and by how much.
6. No herd runs short while a ready paddock that would feed it better stands empty. The one
   exception is a herd that's sent, in the paddock that its move names, on the date of that move.
7. A merge never turns animals out while a paddock that one of its parts was entitled to stay in has a
   whole day's feed for them all.
8. The plan never grazes a paddock beyond its `max_stay`, however the herds are split, merged or renamed.
9. Each move or regrouping that's asked for is in the plan, or the user is told that it isn't.
10. A move never changes where a herd is, or what it eats, before the move's date.
11. A move within the plan is made whenever its paddock is open to that herd at its turn, however
    little there is to eat. No move overrides recovery or `max_stay`.
12. A move never turns another herd out of a paddock that it may stay in and that has its whole day's
    feed.
13. The command never exits with 0 or 1 unless every warning was written.

## Other rules
- Grass grows while it's grazed, and a day's growth can be eaten that day. A day's growth or feed
  always means what's left after the season and the ceiling.
- The ceiling goes by the morning's forage, so what a herd eats makes no room until the next day.
- The farm's seasons have to be in order even if every paddock has its own.
- A herd that runs short loses its place in the paddock, so that the paddock can start to rest.
- A shortfall isn't carried over. The herd needs the same the next day.
- Unbroken grazing is one grazing, whoever joins it. A merged herd takes over the paddock with the most
  kg to eat that day, or the first listed in a tie, of those that its parts were entitled to stay in.
  The others are left. A part brings none if it ran short yesterday, has reached the paddock's
  `max_stay`, is in the yard or was just split off.
- A paddock that's taken over is the merged herd's own at once, even for that morning's regroupings.
- After the morning's moves, the hungriest herd chooses first, even where another order would lessen
  the total shortfall.
- Recovery closes a paddock to a move even as another herd leaves it. Moves come after the regroupings,
  so that includes the paddock of a merged herd's part that it didn't take over.
- A move that's left out isn't tried again on a later day, and still counts as its herd's one move for
  that date. If the herd ends up in that paddock that day anyway, the move is in the plan, with no warning.
- Moves that are left out are listed by date, and then in the order given. The command warns of them
  after any late regroupings and before the plan, and of none if it refuses the farm.
- If one warning can't be written, the command still tries the rest.
- A paddock with `forage_left` has regrown by exactly `forage` less that. It's refused if it's negative,
  is above `forage` or comes without `last_grazed`.
- A paddock with only `last_grazed` has regrown by its growth on each day since, at that day's season's
  rate, up to the forage that it has now. So with no growth and some `regrowth` to make, it never
  becomes ready unless it's full.
- A herd may go on grazing the paddock that it starts in, whose `last_grazed` and `forage_left` are
  checked but have no effect. That paddock counts as grazed on the day before the start, though only
  `since` makes that day count towards `max_stay`.
- A `since` that's longer ago than `max_stay` allows isn't refused. The herd leaves on the first
  morning. In a paddock with no `max_stay`, `since` is checked but has no effect.
- Paddocks are ranked to 0.1 kg per hectare. In a tie, a herd stays put, or takes the first listed.
  Of two equally hungry herds, the one that was listed or formed first chooses first.
- A split has to leave at least one animal behind.
- A paddock is refused if its name matches an earlier one's, or "the yard", once spaces at either end
  and the case of A to Z are ignored. Only the plain space counts, and not a tab or a no-break space.
- Herds' names, and a herd's `paddock`, are compared exactly. A herd's name can be used again once no
  herd has it.
- A regrouping before the start is refused. One after the end is neither applied nor checked against
  the herds. The command warns of each before it prints the plan, and of none if it refuses the farm.
- A `last_grazed` on or after the start is refused, and so is a field that the farm file doesn't have.
- A split or a rename starts a new row of the plan, which says "stays in" if the herd doesn't move.
  So does a merge, if the herd stays in the paddock that it took over. Any other first row of a merged
  or split-off herd says "to", even if its animals were there, as in "to the yard".
- The command prints whole kg, with forage rounded down, and needs and shortfalls rounded up. The
  total is rounded once, so it can be less than the sum of the rows.
