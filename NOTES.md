# Notes

## Rules that must always hold
1. Every target that some transmitter can reach hears the alert.
2. I'm told of every target that no transmitter can reach, and of no other.
3. No chosen transmitter can be switched off without a target losing the alert.
4. The outside regions that I'm told of are exactly those that hear the alert and aren't targets.
5. No other way to reach those targets wakes fewer people outside, or as many people in fewer regions.
6. If my own list leaves out a target that could be reached, I'm told so, however few people it wakes.
7. No outside region is woken that could be spared without waking another, and a higher limit never gives a worse plan.
8. Unless I ask for a higher limit or for none, no call searches for more than 100,000 steps, and a plan that stopped early says so.
9. Every rule that holds of a plan that's cut short also holds when it's the default limit that cut it short.
10. I'm told of every outside region that hears the alert and was never given a population, and of no other.

Rule 5 is waived only for a plan that says it was cut short, which never happens with `max_steps: none`.

## Other rules
- A plan has no transmitter to spare, but it needn't have the fewest transmitters.
- The same network, targets and limit always give the same plan. Of two transmitters with the same coverage, the earlier is used.
- A target's own population counts for nothing, since it's meant to be woken.
- Any region from 0 to 127 can be a target. One that no transmitter lists is unreachable, and isn't an error.
- A population that's been set can be changed, but can't be made unknown again.
- A population is at least 0 and below 2^48, so that totals can't overflow.
- The order of a proposed list doesn't matter, and nor do repeats. A spare transmitter only counts against it by whom it wakes.
