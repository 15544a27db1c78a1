# Notes

## Open questions
None.

## Rules that must always hold
1. Once a paddock is left, or a herd runs short in it, no animal grazes it until it has had its rest
   days, and either has its regrowth or is full, however the herds are split, merged or renamed.
2. Every animal is in exactly one place each day, and no two herds share a paddock.
3. Splitting, merging and renaming never change how many animals there are, or how much they eat.
4. The plan never counts on grass that isn't there, or that the season and the ceiling didn't let grow.
5. When a herd runs short, the plan says which, on what day and by how much.
6. No herd runs short while a ready paddock that would feed it better stands empty. The one
   exception is a herd that's sent, in the paddock that its move names, on the date of that move.
7. A merge never turns animals out while a paddock that one of its parts was entitled to stay in has a
   whole day's feed for them all.
8. The plan never grazes a paddock beyond its `max_stay`, however the herds are split, merged or renamed.
9. Each move or regrouping that's asked for is in the plan, or the user is told that it isn't.
10. A move never changes where a herd is, or what it eats, before the move's date.
11. A move within the plan is made whenever its paddock is open to that herd at its turn, however
    little there is to eat. No move overrides recovery or `max_stay`.
12. A move never turns another herd out of a paddock that it may stay in and that has its whole day's
    feed.
13. The command never exits with 0 or 1 unless every warning was written.

## Other rules
- Grass grows while it's grazed, and a day's growth, after the season and the ceiling, can be eaten
  that day.
- A shortfall isn't carried over. The herd needs the same the next day.
- Regrowth that's estimated from `last_grazed` is never more than the paddock's `forage`.
- A herd may go on grazing the paddock that it starts in, which counts as grazed on the day before the
  start. If its `since` is longer ago than `max_stay` allows, it leaves on the first morning.
- A herd that's in the yard, or was just split off, brings no paddock to a merge. A paddock that's
  taken over is the merged herd's own at once, even for that morning's other regroupings.
- Paddocks are ranked to 0.1 kg per hectare. In a tie, a herd stays put, or takes the first listed.
  Of two equally hungry herds, the one that was listed or formed first goes first.
- Recovery closes a paddock to a move even on the morning that a herd leaves it. That includes the
  paddock of a merged herd's part that it didn't take over.
- A move that's left out isn't tried again on a later day, and still counts as its herd's one move for
  that date. If the herd ends up in that paddock that day anyway, the move is in the plan, with no warning.
- Warnings come before the plan: the regroupings in the order listed, and then the moves, by date and
  then in the order listed, as in `plan.left_out`. If one can't be written, the command still tries the
  rest. A farm that's refused gets none.
- A farm is refused for a regrouping before the start, a split that leaves no animal behind, a
  `last_grazed` on or after the start, or a field that the farm file doesn't have.
- A field is checked even where it has no effect: the farm's `seasons` if every paddock has its own,
  `last_grazed` and `forage_left` where a herd starts, and `since` in a paddock with no `max_stay`.
- Herds' names, and the `paddock` of a herd or a move, are compared exactly. A herd's name can be used
  again once no herd has it.
- A split or a rename starts a new row of the plan, which says "stays in" if the herd doesn't move.
  So does a merge, if the herd stays in the paddock that it took over. Any other first row of a merged
  or split-off herd says "to", even if its animals were there, as in "to the yard".
- The command prints whole kg, with forage rounded down, and needs and shortfalls rounded up. The
  total is rounded once, so it can be less than the sum of the rows.
