# Notes

## Rules that must always hold
Of every plan:

1. Every target that a working transmitter can reach hears the alert, and no plan uses a transmitter that's out of service. I'm told of exactly the other targets, and of which of them an outage has cut off.
2. No chosen transmitter can be switched off without a target losing the alert.
3. I'm told of exactly the regions that hear the alert and aren't targets, and of exactly which of them were never given a population.
4. No outside region is reached that could be spared without reaching another. In an update, that goes for what's switched on, even if the region has already heard.

Of a plan from scratch, and a comparison with it:

5. Unless the plan says that it was cut short, no other way to reach the targets wakes fewer people outside, or as many people in fewer regions.
6. If my own list leaves out a target that could be reached, I'm told so, however few people it wakes.

Of an update:

7. It only switches a transmitter on if a waiting target needs it, and only switches a listed working one off if it's spare. A target is waiting if a working transmitter reaches it, but no listed working one does.
8. Unless it says that it was cut short, no other update newly wakes fewer people, or as many people in fewer regions. Nor does one that newly wakes the same regions switch on transmitters that reach fewer people outside, or as many in fewer regions. A region isn't newly woken if it heard the warning earlier, or a listed transmitter reaches it, even one that's now out of service.

Of the limit:

9. No call searches for more steps than its limit, which is 100,000 unless I give another or ask for none. A plan that stopped early says so, and keeps every other rule, whether the limit was mine or the default. With no limit, no plan is cut short.
10. A higher limit never gives a worse plan. An update goes by who's newly woken, which has first call on the limit.
11. A hard area doesn't spoil an easy one. An area is a group of targets whose transmitters share no outside region with those of the other targets.
    - At the default limit, one that needs at most 1,000 steps alone wakes no more people for being planned beside others. In an update, it newly wakes no more.
    - A target that's an area by itself gets its quietest transmitter, however many reach it, and whatever the limit.

Of the package:

12. After a transmitter's regions are changed, no plan, comparison or update depends on what it used to reach.
13. I'm told of exactly the regions that such a change leaves dark. A region goes dark if a working transmitter reached it before the change, and none does after it, whether or not it's a target.
14. A separate program can make any of the package's calls, and be released, even if it says `must not panic`.

## Other rules
- A plan has no transmitter to spare, but it needn't have the fewest transmitters.
- The same network, targets and limit always give the same plan, as does the same update.
- Any region from 0 to 127 can be a target. One that no transmitter lists is unreachable, and isn't an error.
- A population that's been set can be changed, but can't be made unknown again.
- A population is at least 0 and below 2^48, so that totals can't overflow.
- The order of a proposed list doesn't matter, and nor do repeats. A spare transmitter only counts against it by whom it wakes.
- If a list has several numbers that aren't in the network, the failure names the first.
- A new transmitter is in service.
- Rule 11 goes by an area as it stands in the whole call. So it leaves out a target that one transmitter reaches along with another area's targets and no outside region, since that target costs nothing there.
- A limit of 0 always marks a plan as cut short, even in an update that has no target waiting.
