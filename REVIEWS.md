# Reviews

## 2027-01-06

**Tried.** A model written from README.md and NOTES.md agreed with the command on 4,000 random farms,
in every row, shortfall and exit code. I also tried about 80 odd farm files (repeated and misspelled
fields, extra decimal places, odd dates and names, cut-off text), pipes, links, a full disk, large
farms, the library from another project, and each gap that README.md and NOTES.md name. I found no
plan that grazes a paddock too soon, loses an animal or misstates a shortfall.

### Bugs

Both have since been fixed.

1. **No other project can use the library.** In a new project, run
   `stet add ../planner ranch/paddocks`. SPEC.md asks for a library, so this should add it, and
   README.md's example should then run. It fails with "The source has no `paddocks.stet`". Adding
   src/ fails too, and importing the modules by their paths is refused with `outside-package`.
2. **A farm is refused as too large when it isn't.** Plan 2027-05-01 to 2027-05-04 for a paddock with
   `"area": 1, "forage": 1000, "growth": 1e13, "last_grazed": "2020-01-01"`. Its forage can be
   counted on every day, and README.md says that amounts are only called too large when they are, so
   it should get a plan, as it does without `last_grazed`. The command says that the paddock "has more
   forage than can be counted". No real farm comes near these amounts.

### For the owner to decide

The program did what README.md or NOTES.md said in each of these, and SPEC.md leaves them open. The
costliest come first. The owner has since had 1, 2, 3 and 6 changed, and settled the rest as they stand.

1. **Putting a bull in with the cows turns them all out.** 60 cows graze a paddock with 19,400 kg
   left and 30 rest days, and one bull is merged in. With no other paddock ready, all 61 spend 30 days
   in the yard, 18,300 kg short. The alternative is to let a merged herd finish a stay that one of its
   parts began.
2. **Winter grass is never grazed if it has a `last_grazed`.** A paddock with 3,000 kg per hectare,
   `growth` 0 and `regrowth` 800 was last grazed in August. In a January plan it's never ready, and 10
   cows are 1,000 kg short in 10 days. Without the date, they're all fed. Past regrowth is estimated at
   the plan's own growth rate. The alternative is a field for the forage that was left.
3. **A mistyped year drops a regrouping without a word.** A split that's dated 2072 for 2027 is
   ignored, even if it names no real herd, and the command exits with 0. The alternative is to warn of
   it or refuse it, which would bother someone who plans a month of a year's file.
4. **A herd can be short for a whole day to spare another a few kg.** Big needs 100 kg and has 95 in
   its paddock, Small needs 90, and the one ready paddock has 100. Big takes it, and Small is 90 kg
   short. Had Big stayed, the farm would be 5 kg short. Likewise, a herd of 1 keeps a paddock while a
   herd of 20 waits in the yard. The alternative is to share out each day's paddocks so that the total
   shortfall is least.
5. **Grass grows without limit.** At 40 kg a day, a paddock that rests for 300 days is planned with
   13,000 kg per hectare, so a long plan can hide a real shortfall. Only README.md warns of it. The
   alternative is an optional ceiling for each paddock.
6. **One paddock can be listed twice.** "Creek" and "Creek " are two paddocks that print alike, so the
   plan seems to go from Creek to Creek with no rest. A paddock can also be named "the yard". The
   alternative is to refuse names that differ only in spaces or case.
7. **A new herd's first row says "to", even if its animals were already there.** Animals that are
   split off or merged in the yard get a row that says "to the yard". The alternative is "stays in".

## 2027-01-06, after seasons and moves

**Tried.** I compared the command with a day-by-day model on 8,000 random farms that have moves,
regroupings, seasons, ceilings, longest stays and many ties. Every row, shortfall, warning and exit
code agreed, but for the bug below. Each farm got the same plan without its left-out moves. I also
tried mistaken and repeated moves, odd names and dates, the largest percents and day counts, a plan
that ends in 9999 (1 s), ten years of 2,000 paddocks with their own seasons (5 s), the library from
another project, and the gaps that README.md and NOTES.md name. No plan grazed a paddock too soon,
lost an animal or dropped a move without listing it.

The farms below are as in the ticket's cases: May 1 to 6, with `area` 1, `growth` 0, `rest_days` 30 and
`regrowth` 0, and 10 Cows that eat 10 kg each and start in Creek, which has `forage` 5000.

### Bugs

It has since been fixed.

1. **A move is left out for the sake of a paddock that another herd is in.** Add Home, with `forage`
   3000 and `rest_days` 0, where 2 Bulls start, and Pen, with `forage` 50. Send Cows to Pen on May 3.
   README.md and NOTES.md only leave a move out for feed while an *empty* paddock is ready and has
   more, and none is empty. So Cows should go "to Pen" on May 3 and be 50 kg short that day, with exit 1.
   That's what happens if Home has `rest_days` 1, or if Bulls are first sent to Home, where they already
   are. Instead Cows stay in Creek, the exit code is 0, and the warning says that `"Home" is ready and
   has more`, though Bulls are in Home on all six days. It takes a paddock with no rest days.

### For the owner to decide

The program did what README.md or NOTES.md says in each of these. The costliest come first. The owner
has since had 1, 2, 4 and 6 changed, and settled the rest as they stand.

1. **Cows can't be sent to a bare pen for the vet.** With Pen at 99.9 kg, for a need of 100, the move is
   left out if Ridge is ready and has more. The ticket says that the herd goes "even if another ranks
   higher". NOTES.md's rule 6 overrides that, but it came from the builder, and not from SPEC.md or a
   ticket. The alternative is to make the move and report the shortfall.
2. **Sending one bull to a herd's paddock turns that herd out.** Cows start in Home, which has `forage`
   3000 and `rest_days` 0, and Bull is sent there from Creek on May 3. Cows spend four days in the yard,
   400 kg short, and no warning links that to the move. Had Cows merged that morning, the move would be
   left out instead. The alternative is to leave out any move into an occupied paddock.
3. **Weaned calves can't stay while the cows leave.** Split Calves from Cows on May 3, and send Cows to
   Ridge and Calves to Creek. The second move is left out, as Creek "hasn't recovered", though the calves
   are standing in it, and they go to a paddock that the planner picks. Likewise, a herd that's merged
   from Cows and a bull in Pen can't be sent to Pen. The alternative is to let a move choose which herd
   carries on a grazing.
4. **The order of two moves to different paddocks can decide whether one is made.** On May 1, send Cows
   to Pen (50 kg) and then 2 new Calves to Ridge, the only other ready paddock. The first is left out
   because Ridge has more, though Calves take Ridge. Listed the other way round, both are made, and Cows
   are 550 kg short. The alternative in 1 would settle this too.
5. **The planner can use up a paddock that a later move needs.** It grazes Pen on May 2 and 3, so the
   move to Pen on May 5 is left out. The ticket says not to look ahead. The alternative is a paddock
   that's only ever used by a move.
6. **A warning can be lost.** If standard error is on a full disk, the command still exits with 0, and
   nothing in the tables shows that a move was left out. The alternative is exit 3, as for a lost plan.

## 2027-01-06, where the last review didn't look

**Tried.** The last two reviews used models, so I compared the program with itself, on 5,000 random
farms with every feature. Each plan agreed with itself when it was ended early, planned again from a
day in the middle (by `since`, `last_grazed` and `forage_left`), given back as a shuffled list of
moves, scaled to other areas and appetites, or shifted to other years. Without moves, and then without
seasons, ceilings and longest stays, each farm printed just what it did before those tickets.

I also tried ties among 600 herds and paddocks, 8,000 herds that are merged, split or renamed (6 s at
most), 100,000 paddocks (1 s), other encodings and ways to write a number, mistakes inside a regrouping,
pipes that stall for 40 s, closed outputs, and signals. From another project, I built a farm with every
field, wrote it as JSON, read it back and got the same plan.

### Bugs

I found no new one. The last review's bug is still there, as no code has changed. A case that looks like
it is right as it stands: if Creek has `rest_days` 0, a move of Cows from there to Pen (50 kg) is left
out because `"Creek" is ready and has more`. The move would leave Creek empty, so rule 6 does apply.
Both moves are now made, since feed no longer keeps one out.

### For the owner to decide

The program did what a ticket, README.md or NOTES.md says in each of these. The costliest come first.
The farms are as in the last review, unless they say otherwise. The owner has since had 4 changed, and
settled the rest as they stand.

1. **One day with the vet can lose a winter's grass.** Plan to July 31, give Creek `forage` 20000 and
   `regrowth` 800, and add Pen with `forage` 100. Cows are fed throughout. Send them to Pen on May 3, and
   they spend the other 89 days in the yard, 8,900 kg short. Creek's 19,800 kg are never grazed, since
   nothing grows on top of them, and a move back on May 4 is left out. The alternative is a visit that
   doesn't end the herd's grazing. For now, a `max_forage` that Creek is still above reopens it after its
   rest days.
2. **Seasons don't come round again.** With the end of examples/season.json changed to 2028-10-31, grass
   grows at September's 70 percent for 14 months, through a winter and a dry summer, with no warning.
   The alternative is to repeat the seasons each year, or warn when the last one runs for over a year.
3. **A merge can pick a paddock that has one day left.** Give Creek `max_stay` 3, start one Bull in Pen
   with `forage` 4000, and merge them on May 3. They take over Creek for its last day, and then spend
   three days in the yard, 330 kg short, while Pen rests with 3,980 kg. Merged on May 4, they're all fed.
   The alternative is to count only the feed that `max_stay` leaves time to eat.
4. **The library's callers aren't told of a regrouping after the end.** A rename that's dated after the
   end, even of a herd that doesn't exist, leaves no trace in the `Plan`. Only the command warns of it,
   though a late move is in `plan.left_out`. The alternative is to list both.
5. **One paddock can still be listed twice.** "North 1" with a plain space and with a no-break space
   are two paddocks, and so are "Río" with its accent as one character and as two. Such names can come
   from pasted text. They print alike, so the plan seems to go from North 1 to North 1 with no rest. The
   alternative is to ignore those differences too when names are checked.
