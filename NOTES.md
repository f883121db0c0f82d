# Notes

## Rules that must always hold
1. Every target that some working transmitter can reach hears the alert.
2. I'm told of every target that no working transmitter can reach, and of no other.
3. No chosen transmitter can be switched off without a target losing the alert.
4. The outside regions that I'm told of are exactly those that hear the alert and aren't targets.
5. No other way to reach those targets wakes fewer people outside, or as many people in fewer regions.
6. If my own list leaves out a target that could be reached, I'm told so, however few people it wakes.
7. No outside region is woken that could be spared without waking another, and a higher limit never gives a worse plan.
8. Unless I ask for a higher limit or for none, no call searches for more than 100,000 steps, and a plan that stopped early says so.
9. Every rule that holds of a plan that's cut short also holds when it's the default limit that cut it short.
10. I'm told of every outside region that hears the alert and was never given a population, and of no other.
11. No plan uses a transmitter that's out of service, and I'm told of every target that this cuts off.
12. An update never switches a transmitter on unless a waiting target needs it. A target is waiting if a working transmitter reaches it, but no listed working one does.
13. No other update newly wakes fewer people, or as many people in fewer regions. A region isn't newly woken if it heard the warning earlier, or a listed transmitter reaches it, even one that's now out of service.
14. What an update switches on reaches no outside region that could be spared without reaching another, even one that has already heard, and a higher limit is never worse by rule 13.
15. An update only switches a listed working transmitter off if it's spare.
16. After a transmitter's regions are changed, no plan, comparison or update depends on what it used to reach.
17. I'm told of every region that such a change leaves dark, and of no other. A region goes dark if a working transmitter reached it before the change, and none does after it, whether or not it's a target.
18. A separate program can make any of the package's calls, and be released, even if it says `must not panic`.
19. At the default limit, an area that needs at most 1,000 steps alone wakes no more people for being planned beside others. In an update, it newly wakes no more. An area is a group of targets whose transmitters share no outside region with those of the other targets.
20. A target that's an area by itself gets its quietest transmitter, however many reach it, and whatever the limit.
21. No other update that newly wakes the same regions switches on transmitters that reach fewer people outside, or as many in fewer regions. Rule 13 has first call on the limit.

For an update, rules 13, 14 and 21 replace 5 and 7. Rules 5, 13 and 21 are waived only for a plan that says it was cut short, which never happens with `max_steps: none`.

## Other rules
- A plan has no transmitter to spare, but it needn't have the fewest transmitters.
- The same network, targets and limit always give the same plan, as does the same update. Of two working transmitters with the same coverage, the earlier is used, unless an update lists only the later.
- A target's own population counts for nothing, since it's meant to be woken.
- Any region from 0 to 127 can be a target. One that no transmitter lists is unreachable, and isn't an error.
- A population that's been set can be changed, but can't be made unknown again.
- A population is at least 0 and below 2^48, so that totals can't overflow.
- The order of a proposed list doesn't matter, and nor do repeats. A spare transmitter only counts against it by whom it wakes.
- A new transmitter is in service.
- A transmitter that's out of service can be given new regions. It stays out, so nothing goes dark, and its new regions decide what's cut off and what a repair brings back.
- Rule 19 goes by the area as it stands in the whole call. So it leaves out a target that one transmitter reaches along with another area's targets and no outside region, since that target costs nothing there.
- A limit of 0 always marks a plan as cut short, even in an update that has no target waiting.
