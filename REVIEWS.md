# Reviews

## 2027-01-06

**Tried.** A model written from README.md and NOTES.md agreed with the command on 4,000 random farms,
in every row, shortfall and exit code. I also tried about 80 odd farm files (repeated and misspelled
fields, extra decimal places, odd dates and names, cut-off text), pipes, links, a full disk, large
farms, the library from another project, and each gap that README.md and NOTES.md name. I found no
plan that grazes a paddock too soon, loses an animal or misstates a shortfall.

### Bugs

Both have since been fixed.

1. **No other project can use the library.** In a new project, run
   `stet add ../planner ranch/paddocks`. SPEC.md asks for a library, so this should add it, and
   README.md's example should then run. It fails with "The source has no `paddocks.stet`". Adding
   src/ fails too, and importing the modules by their paths is refused with `outside-package`.
2. **A farm is refused as too large when it isn't.** Plan 2027-05-01 to 2027-05-04 for a paddock with
   `"area": 1, "forage": 1000, "growth": 1e13, "last_grazed": "2020-01-01"`. Its forage can be
   counted on every day, and README.md says that amounts are only called too large when they are, so
   it should get a plan, as it does without `last_grazed`. The command says that the paddock "has more
   forage than can be counted". No real farm comes near these amounts.

### For the owner to decide

The program did what README.md or NOTES.md said in each of these, and SPEC.md leaves them open. The
costliest come first. The owner has since had 1, 2, 3 and 6 changed, and settled the rest as they stand.

1. **Putting a bull in with the cows turns them all out.** 60 cows graze a paddock with 19,400 kg
   left and 30 rest days, and one bull is merged in. With no other paddock ready, all 61 spend 30 days
   in the yard, 18,300 kg short. The alternative is to let a merged herd finish a stay that one of its
   parts began.
2. **Winter grass is never grazed if it has a `last_grazed`.** A paddock with 3,000 kg per hectare,
   `growth` 0 and `regrowth` 800 was last grazed in August. In a January plan it's never ready, and 10
   cows are 1,000 kg short in 10 days. Without the date, they're all fed. Past regrowth is estimated at
   the plan's own growth rate. The alternative is a field for the forage that was left.
3. **A mistyped year drops a regrouping without a word.** A split that's dated 2072 for 2027 is
   ignored, even if it names no real herd, and the command exits with 0. The alternative is to warn of
   it or refuse it, which would bother someone who plans a month of a year's file.
4. **A herd can be short for a whole day to spare another a few kg.** Big needs 100 kg and has 95 in
   its paddock, Small needs 90, and the one ready paddock has 100. Big takes it, and Small is 90 kg
   short. Had Big stayed, the farm would be 5 kg short. Likewise, a herd of 1 keeps a paddock while a
   herd of 20 waits in the yard. The alternative is to share out each day's paddocks so that the total
   shortfall is least.
5. **Grass grows without limit.** At 40 kg a day, a paddock that rests for 300 days is planned with
   13,000 kg per hectare, so a long plan can hide a real shortfall. Only README.md warns of it. The
   alternative is an optional ceiling for each paddock.
6. **One paddock can be listed twice.** "Creek" and "Creek " are two paddocks that print alike, so the
   plan seems to go from Creek to Creek with no rest. A paddock can also be named "the yard". The
   alternative is to refuse names that differ only in spaces or case.
7. **A new herd's first row says "to", even if its animals were already there.** Animals that are
   split off or merged in the yard get a row that says "to the yard". The alternative is "stays in".
