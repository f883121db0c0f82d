# Reviews

## 2027-01-07, of commit 3504e53
**No bug found.** There are four gaps for the owner to decide, below.

### What I tried
All of it was from a separate program that imports the package.
- 3,000 random histories of additions, populations, outages and changes of reach, with 55,000 plans, comparisons and updates. Every field agreed with a brute-force model that was written for this review. They had regions 0, 63, 64 and 127, twin transmitters, many ties, the largest population, repeats in lists, limits from 0 to none, and unknown numbers at both ends of an Int.
- Maps and random networks of 1,000 to 100,000 transmitters, with and without populations. The maps all took under 0.1 s.
- Areas with known best plans, alone and then side by side.
- The README's three examples, the demo, numbers that are out of range, and an importer's `stet prove deps`. All do what the README says.

### For the owner to decide
The worst is first. A "chain of n" has targets 0 to n − 1, and target t has four transmitters. With a = n + 3t, each reaches t and one of the pairs (a, a+1), (a+1, a+2), (a, a+2) and (a+2, a+3).

1. **An update can wake a city and report that nobody is newly woken.** This is the open question in NOTES.md, but it changes which transmitter is picked, as well as the report.
   - Transmitters reach [0], [0, 6] and [0, 5]. Region 5 has 900,000 people, and region 6 has 10. Transmitter 0 goes out of service, and is then changed to [0, 5].
   - An update for target 0 that lists [0] switches on [2], with nobody newly woken. Region 5 never heard the warning, and [1] would have woken 10 people.
   - Should a transmitter's new regions count as having heard, if it has been out of service since the change?
2. **A hard area can spoil the plan for an easy one that it shares nothing with.** The README says that such targets "are searched separately", but that's only partly so. These plans do say that they were cut short, which is why this isn't listed as a bug.
   - Target 110 has transmitters [110, 123, 124], [110, 120, 121], [110, 122] and [110, 121, 124]. Region 120 has 80,000 people, and 121 to 124 have 60,000 each. Alone, 3 steps give the best plan, which wakes 60,000.
   - Add those after a chain of 24 with 100 people in each outside region. The plan now wakes 120,000 for target 110, at the default limit and at 1,000,000 steps. With no limit, it's 60,000 again.
   - Steps also do much more than add up. With no populations, a chain of 14 takes about 10,000, but two separate ones take about 147,000, so the default cuts them short.
   - Should an easy area get its best plan, whatever happens in the others?
3. **Checking a limit as the README advises can remove the limit.** `Size.of(-1)` is none, and `max_steps: none` means no limit, so `choose(targets, max_steps: Size.of(n))` compiles and searches without one for a negative n.
   - On a chain of 24, that took 5 s, where the default took 0.06 s. On a chain of 30, I stopped it after 200 s.
   - Should "no limit" be asked for in some other way than by none?
4. **The default limit can still take a minute.** The README says that the limit doesn't bound the time, but its only figure for 100,000 steps is 0.4 s.
   - With 40 targets, populations, and transmitters that each reach 40 random regions, `choose` took 5 s with 1,000 transmitters, 17 s with 10,000 and 60 s with 100,000. Each plan was cut short, and woke as many people as with `max_steps: 0`.
   - No real map is likely to look like that. Should a caller be able to give a deadline?
