# Notes

## Open questions
- **May a merged herd stay in a paddock that one of its parts was grazing?** Here it may not, since
  the other animals would walk into a paddock that hasn't recovered. It needs a ready paddock, and
  runs short if there's none, even with grass left behind it.
- **Is "regrowth" what has grown back, or all that's standing?** Here it's what has grown back on
  top of what the last herd left, which is the stricter of the two.
- **Where is a herd when no paddock is ready?** Here it eats what's left where it is, and then waits
  in the yard, a place off the pasture with no forage and room for every herd.

## Rules that must always hold
1. No animal walks into a paddock before it has had both its rest days and its regrowth, however the
   herds have been split, merged or renamed.
2. Every animal is in exactly one place each day, and no two herds share a paddock.
3. Splitting, merging and renaming never change how many animals there are, or how much they eat.
4. The plan never counts on grass that isn't there.
5. When a herd runs short, the plan says which, on what day and by how much.
6. No herd runs short while a ready paddock that would feed it better stands empty.
