# Reviews

## 2027-01-07, second review, of commit 88c2f23
**One bug found:** a program that calls `update` can't be released. No answer broke a rule. There are five more gaps for the owner to decide.

### Bug: a program that calls `update` can't be released
- **Input.** Make a project with `stet new app tool`, and empty its src/ and test/. Add the package with `stet add PATH alerts/coverage`, as the README says. Save the README's example from "Updating a live warning" as src/main.stet, and run `stet release`.
- **Right answer.** It builds out/main, as it does for the README's first example. SPEC.md asks for a package that other programs import, and `stet release` is how they ship.
- **What happened.** It exits with 1, and builds nothing: `release: FAILED: the claim at deps/alerts.coverage/cover.stet:280 isn't proved.` The importer has no claim or `must` line of its own.
- **How far it goes,** with stet 20270105-b000e3838:
  - The README's third example fails in the same way, as does a program that only calls `update` on a network of one transmitter, even with `--fresh`. The importer's plain `stet prove` fails too.
  - Programs that use `choose`, `compare`, `set_in_service` or `set_coverage`, but not `update`, are released.
  - These all pass, so they don't show it: the importer's `stet build` and `stet prove deps`, and this project's `stet release` and `stet release demo/main.stet`.

### What I tried
All of it was from separate programs that import the package, and is what the first review left out.
- Releasing importers, and trying to change a network's fields from one, which doesn't compile.
- 200 full-size networks, each with a plan and an update at 155 limits. A higher limit was never worse, development and optimized builds agreed on every field, and repeating an update switched nothing.
- 240 networks built around a known answer, and 560 made of small separate areas. None was cut short, and none did worse than the known answer.
- 2,160 maps with 1, 2 or 7 neighboring targets, none of which was cut short. Rivers, coasts and scattered targets on regular grids, with many ties.
- Copies of a network, passing it its own masks, the order and bits of generated sets, and 16 tasks planning at once with the largest populations.
- The gaps that README.md and NOTES.md name.

### For the owner to decide
The worst is first. The first review's four are still open. "Even populations" means that region r has 9,000 + (37 × r² mod 2,000) people.

1. **An update can sound the alert again for nine times as many people as it has to.** NOTES.md allows this, and the plan isn't marked as cut short.
   - Transmitters reach 0 to 10, [0, 1], and 0 with 2 to 10. Region 1 has 100,000 people, and 2 to 10 have 99,000 each. Transmitter 0 goes out of service.
   - An update for target 0 that lists [0] switches on [2], which reaches 891,000 people outside. `choose` picks [1], which reaches 100,000. Neither wakes anyone newly.
   - Should such a tie go to the fewest people among those who have already heard?
2. **A taller mast can wake a city, and no call says that it's newly woken.** The ticket asks for this, but unlike the first review's gap 1, it needs no outage.
   - Transmitters reach [0] and [0, 6]. Region 5 has 900,000 people, and region 6 has 10. Transmitter 0 is airing a warning for target 0, and is changed to [0, 5].
   - Nothing goes dark. An update that lists [0] keeps it on, with 0 people newly woken, even when it's told that only [0] heard earlier. Only the plan's `outside` and `outside_people` show the city.
   - Should a change also report the regions that it gains?
3. **The default limit can cut short an ordinary river warning, or even one target.** These plans do say that they were cut short.
   - On a grid of 18 by 7 with even populations, region 18y + x is at (x, y). Each region has a transmitter that reaches all within a distance of 2.5. For the middle row, 54 to 71, the plan wakes 568,985 people in 0.7 s. With no limit, it wakes 538,443 in 0.9 s. With widely varying populations, no grid was cut short.
   - With one target, the best plan is just its quietest transmitter. Give it 300 that each reach 32 random other regions, with even populations. The plan woke 314,053 people where 312,207 would do, and with no limit it took 38 s.
   - Is 100,000 still the right default, and should one target always get its best plan?
4. **An importer that says `must not panic` can't release a call of `choose` or `compare`,** though the README says that nothing panics. `stet release` says that "`choose` may panic", at needs.stet:172 and 10 other places. I saw no real panic, and `must only panic explicitly` works for `choose`. Should such importers be supported?
5. **Even `max_steps: 0` can take a minute.** With 100,000 transmitters that each reach all 20 targets and 20 random other regions, `choose` took 56 s, and with 10,000 it took 0.6 s. The README's figures for this work are 6 s and 0.1 s, which could be read as the worst. No real map is likely to look like that.

## 2027-01-07, of commit 3504e53
**No bug found.** There are four gaps for the owner to decide, below.

### What I tried
All of it was from a separate program that imports the package.
- 3,000 random histories of additions, populations, outages and changes of reach, with 55,000 plans, comparisons and updates. Every field agreed with a brute-force model that was written for this review. They had regions 0, 63, 64 and 127, twin transmitters, many ties, the largest population, repeats in lists, limits from 0 to none, and unknown numbers at both ends of an Int.
- Maps and random networks of 1,000 to 100,000 transmitters, with and without populations. The maps all took under 0.1 s.
- Areas with known best plans, alone and then side by side.
- The README's three examples, the demo, numbers that are out of range, and an importer's `stet prove deps`. All do what the README says.

### For the owner to decide
The worst is first. A "chain of n" has targets 0 to n − 1, and target t has four transmitters. With a = n + 3t, each reaches t and one of the pairs (a, a+1), (a+1, a+2), (a, a+2) and (a+2, a+3).

1. **An update can wake a city and report that nobody is newly woken.** This is the open question in NOTES.md, but it changes which transmitter is picked, as well as the report.
   - Transmitters reach [0], [0, 6] and [0, 5]. Region 5 has 900,000 people, and region 6 has 10. Transmitter 0 goes out of service, and is then changed to [0, 5].
   - An update for target 0 that lists [0] switches on [2], with nobody newly woken. Region 5 never heard the warning, and [1] would have woken 10 people.
   - Should a transmitter's new regions count as having heard, if it has been out of service since the change?
2. **A hard area can spoil the plan for an easy one that it shares nothing with.** The README says that such targets "are searched separately", but that's only partly so. These plans do say that they were cut short, which is why this isn't listed as a bug.
   - Target 110 has transmitters [110, 123, 124], [110, 120, 121], [110, 122] and [110, 121, 124]. Region 120 has 80,000 people, and 121 to 124 have 60,000 each. Alone, 3 steps give the best plan, which wakes 60,000.
   - Add those after a chain of 24 with 100 people in each outside region. The plan now wakes 120,000 for target 110, at the default limit and at 1,000,000 steps. With no limit, it's 60,000 again.
   - Steps also do much more than add up. With no populations, a chain of 14 takes about 10,000, but two separate ones take about 147,000, so the default cuts them short.
   - Should an easy area get its best plan, whatever happens in the others?
3. **Checking a limit as the README advises can remove the limit.** `Size.of(-1)` is none, and `max_steps: none` means no limit, so `choose(targets, max_steps: Size.of(n))` compiles and searches without one for a negative n.
   - On a chain of 24, that took 5 s, where the default took 0.06 s. On a chain of 30, I stopped it after 200 s.
   - Should "no limit" be asked for in some other way than by none?
4. **The default limit can still take a minute.** The README says that the limit doesn't bound the time, but its only figure for 100,000 steps is 0.4 s.
   - With 40 targets, populations, and transmitters that each reach 40 random regions, `choose` took 5 s with 1,000 transmitters, 17 s with 10,000 and 60 s with 100,000. Each plan was cut short, and woke as many people as with `max_steps: 0`.
   - No real map is likely to look like that. Should a caller be able to give a deadline?
