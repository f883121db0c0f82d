# Notes

## Open questions
- **Fewest regions, or fewest people?** SPEC.md asks for both, and they can disagree. People come first here, and the number of regions breaks a tie. With no populations, that's just the fewest regions.
- **What if only some regions have a population?** One without counts as a region with nobody in it, so the alert goes there before it goes to any region that's known to have people. A caller who doesn't want that has to give an estimate.

## Rules that must always hold
1. Every target that some transmitter can reach hears the alert.
2. I'm told of every target that no transmitter can reach, and of no other.
3. No chosen transmitter can be switched off without a target losing the alert.
4. The outside regions that I'm told of are exactly those that hear the alert and aren't targets.
5. No other way to reach those targets wakes fewer people outside, or as many people in fewer regions.
6. If my own list leaves out a target that could be reached, I'm told so, however few people it wakes.
