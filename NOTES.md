# Notes

## Open questions
- **May a merged herd stay in a paddock that one of its parts was grazing?** Here it may not, since
  the other animals would walk into a paddock that hasn't recovered. It needs a ready paddock, and
  runs short if there's none, even with grass left behind it.
- **Is "regrowth" what has grown back, or all that's standing?** Here it's what has grown back on
  top of what the last herd left, which is the stricter of the two.
- **Where is a herd when no paddock is ready?** Here it eats what's left where it is, and then waits
  in the yard, a place off the pasture with no forage and room for every herd.
- **How much has regrown before the plan starts?** Here it's estimated at the plan's own growth rate,
  so in a winter plan with little or no growth, a paddock full of summer grass may never be ready.

REVIEWS.md shows what the first and last of these can cost, and has five more choices for the owner.

## Rules that must always hold
1. No animal walks into a paddock before it has had both its rest days and its regrowth, however the
   herds have been split, merged or renamed.
2. Every animal is in exactly one place each day, and no two herds share a paddock.
3. Splitting, merging and renaming never change how many animals there are, or how much they eat.
4. The plan never counts on grass that isn't there.
5. When a herd runs short, the plan says which, on what day and by how much.
6. No herd runs short while a ready paddock that would feed it better stands empty.

## Other rules
- Grass grows while it's grazed, and a day's growth can be eaten that day.
- A herd that runs short loses its place in the paddock, so that the paddock can start to rest.
- A shortfall isn't carried over. The herd needs the same the next day.
- A paddock with `last_grazed` has regrown by its growth on each day since, up to the forage that it
  has now. So with no growth and some `regrowth` to make, it never becomes ready.
- A herd may go on grazing the paddock that it starts in, whatever its `last_grazed` says. That
  paddock counts as grazed on the day before the start.
- Paddocks are ranked to 0.1 kg per hectare. In a tie, a herd stays put, or takes the first listed.
  Of two equally hungry herds, the one that was listed or formed first chooses first.
- A split has to leave at least one animal behind.
- Names are compared exactly. A herd's name can be used again once no herd has it.
- A regrouping before the start is refused. One after the end is neither applied nor checked against
  the herds.
- A `last_grazed` on or after the start is refused, and so is a field that the farm file doesn't have.
- A split or a rename starts a new row of the plan, which says "stays in" if the herd doesn't move.
  The first row of a merged or split-off herd always says "to", even if its animals were there.
- The command prints whole kg, with forage rounded down, and needs and shortfalls rounded up. The
  total is rounded once, so it can be less than the sum of the rows.
