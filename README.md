# coverage
This Stet package picks the transmitters for an emergency warning. You tell it which regions each transmitter reaches, and which regions are the warning's **targets**. It returns a **plan** that reaches every target that can be reached, and wakes as few people outside the targets as possible. It can also check your own list against the plan, and keep a warning on the air when a transmitter fails or the targets move.

It holds up to 128 regions, numbered 0 to 127, and any number of transmitters.

## Plan a warning
Make a project, and add the package to it.

```sh
stet new flood tool empty
cd flood
stet add PATH/TO/THIS/FOLDER alerts/coverage
```

Save this as src/main.stet, in place of what's there.

```stet
import alerts/coverage { Network, Regions }

fn main() {
  var network = Network.new()
  _ = network.add_transmitter(Regions.of([0, 4]))  // Transmitters are numbered from 0.
  _ = network.add_transmitter(Regions.of([1, 4]))
  city = network.add_transmitter(Regions.of([0, 1, 3]))
  network.set_population(3, 410_000)  // Populations are optional.
  network.set_population(4, 3_100)

  flood = Regions.of([0, 1, 2])
  plan = network.choose(flood)
  Console.print("switch on {plan.transmitters}")
  Console.print("also woken: {plan.outside}, {plan.outside_people} people")
  Console.print("warn some other way: {plan.unreachable}")
  if plan.was_cut_short { Console.print("another choice might wake fewer people") }
  if not plan.uncounted.is_empty() { Console.print("that count leaves out {plan.uncounted}") }

  usual = network.compare(flood, [city])
  Console.print("{usual.verdict}: {usual.outside_people} people")
  if not usual.uncounted.is_empty() { Console.print("that count leaves out {usual.uncounted}") }
}
```

Then run it.

```sh
stet run
```

```text
switch on [0, 1]
also woken: [4], 3100 people
warn some other way: [2]
wakes_more: 410000 people
```

The plan uses two transmitters that wake a village, in place of the one that wakes a city, and it reports that nothing reaches region 2. For a longer example with named counties and masts, run `stet run demo/main.stet` in this folder.

## The calls
| Call | What it does |
|-|-|
| `add_transmitter(reached)` | Adds a transmitter, and returns its number. |
| `set_population(region, people)` | Sets how many people an alert wakes in a region. A target's own people don't count, since they're meant to be woken. |
| `set_in_service(id, is_working)` | Marks a transmitter out of service, or back in. |
| `set_coverage(id, reached)` | Replaces the regions that a transmitter reaches, and returns those that went dark. |
| `choose(targets)` | Returns the plan that wakes the fewest people outside the targets, and among those, the fewest regions. Of two working transmitters with the same coverage, it uses the earlier. On a hard network, it returns the best that it found, and sets `was_cut_short`. |
| `compare(targets, proposed)` | Returns the plan, a verdict on your list (`misses_targets`, `wakes_more`, `wakes_as_many` or `wakes_fewer`), the targets that it misses, whom it wakes, and what to add and drop to match the plan. If the verdict is `wakes_fewer`, keep your own list. |
| `update(targets, airing, heard_earlier)` | Returns what to switch on and off so that a live warning reaches the targets as they are now. |

`set_in_service`, `set_coverage`, `compare` and `update` fail with `UnknownTransmitter` for a number that isn't in the network.

A `Regions` is a 128-bit mask, in which bit n is region n. Build one with `Regions.of(list)` or `Regions { mask }`. It has `has`, `list`, `count`, `union`, `intersection` and `difference`, among others.

**A region or a population that's out of range panics,** as does a negative `max_steps`. So check numbers from outside with `Region.of(n)`, `Population.of(n)` and `Size.of(n)`, which return none. Don't pass that none on as `max_steps`, where it means no limit.

## Missing populations
A region counts as nobody until you set its population, so it's woken before any region that has people. With no populations at all, the plan just wakes the fewest regions.

A plan's `uncounted` has those of its outside regions whose population was never set, and a comparison's has the same for your list. **While `uncounted` isn't empty, `outside_people` is only a lower bound.** The same goes for an update's `newly_uncounted` and `newly_woken_people`. A population that was set to 0 is known, so that region isn't uncounted. Supply the missing figures, ask again, and check again, since the new plan may wake other regions that have none.

## Out of service
A transmitter that's out of service keeps its number, but reaches nobody. Marking it twice is harmless. A plan's `cut_off` has those of its `unreachable` targets that a repair would bring back. A failed transmitter on a list that you `compare` is no error: it's in the comparison's `out_of_service`, and in `to_drop`.

The network's `coverage` has what each transmitter reaches now, and `full_coverage` has what it reaches when it works.

## Updating a live warning
`choose` starts from scratch, so it may swap transmitters that are doing their job. Once a warning is on the air, call `update`, with the targets as they are now and the transmitters that have been airing it. **Switch on before you switch off,** or a target may be left without the warning in between.

```stet
import alerts/coverage { Network, Regions }

fn main() {
  var network = Network.new()
  for reached in [Regions.of([0, 5]), Regions.of([1, 6]), Regions.of([1, 6, 8])] {
    _ = network.add_transmitter(reached)
  }

  _ = network.add_transmitter(Regions.of([1, 2, 7]))
  network.set_population(7, 300)
  network.set_population(8, 20)

  storm = Regions.of([0, 1])
  plan = network.choose(storm)  // [0, 1], which also wakes regions 5 and 6.

  // Transmitter 1 fails.
  network.set_in_service(1, false)
  mended = network.update(storm, plan.transmitters)
  Console.print("first on {mended.switch_on}, then off {mended.switch_off}")
  Console.print("newly woken: {mended.newly_woken}, {mended.newly_woken_people} people")

  // The storm moves. Each update is handed the last one's plan, and who has heard so far.
  moved = network.update(Regions.of([1, 2]), mended.plan.transmitters, mended.heard_so_far)
  Console.print("first on {moved.switch_on}, then off {moved.switch_off}")
  Console.print("newly woken: {moved.newly_woken}, {moved.newly_woken_people} people")
  Console.print("warn some other way: {moved.plan.unreachable}")
}
```

```text
first on [2], then off [1]
newly woken: [8], 20 people
first on [3], then off [0, 2]
newly woken: [7], 300 people
warn some other way: []
```

A target is **waiting** if a working transmitter reaches it, but no listed working one does. A region has **already heard** if it's in `heard_earlier`, which you can leave out, or a listed transmitter reaches it, even one that has since failed.
- Transmitters are only switched on for waiting targets. They wake the fewest people in outside regions that haven't already heard, and then the fewest such regions. Of two working transmitters with the same coverage, the later is never switched on.
- Among the choices that newly wake those same regions, what's switched on reaches the fewest people outside the targets, and then the fewest regions. That choice gets the steps that the first one leaves, and if the limit stops either, the plan says that it was cut short.
- A listed working transmitter stays on, even if there's a quieter one, unless it's then spare. Spare ones go one at a time: first the one that reaches the most people outside the targets, then the most outside regions, then the higher number.
- A target that has already heard is still covered, or reported as unreachable.

| Field of an `Update` | What it has |
|-|-|
| `plan` | The whole plan, with all that `choose` reports. |
| `switch_on`, `switch_off` | The changes that turn your list into the plan, each in rising order. |
| `newly_woken`, `newly_woken_people`, `newly_uncounted` | The plan's outside regions that haven't already heard, their people, and those of them whose population was never set. |
| `heard_so_far` | Every region that has heard, counting this plan. Hand it to the next update. |

## Changing a transmitter's reach
`set_coverage` gives a transmitter the regions that it reaches from now on, which may be more, fewer, others or none. It keeps its number. The call returns the regions that **went dark**: a plan could reach them before the change, and none can after it, whether or not they're targets.

**The network keeps no history.** An update takes a listed transmitter's new regions as having already heard, and not its old ones. To have the old ones counted, pass them in `heard_earlier`. An earlier update's `heard_so_far` already has what its transmitters reached at that time.
- **If a transmitter was changed while out of service, leave it off the list,** and pass its old regions in `heard_earlier`. Otherwise its new regions count as having heard, though it never aired there. It then won't be in `switch_off`, so switch it off yourself.
- **No update reports the regions that a transmitter on the air gains as newly woken.** They only show in the plan's `outside` and `outside_people`, so check those after a change.

```stet
import alerts/coverage { Network, Regions }

fn main() {
  var network = Network.new()
  hill = network.add_transmitter(Regions.of([0, 1, 4, 5]))
  _ = network.add_transmitter(Regions.of([1, 5]))
  _ = network.add_transmitter(Regions.of([1, 6]))
  network.set_population(5, 400)
  network.set_population(6, 30)

  storm = Regions.of([0, 1])
  plan = network.choose(storm)  // [0], which also wakes regions 4 and 5.

  // Ice damages the feed line. Note who has heard before the network forgets.
  heard = network.full_coverage[hill]
  dark = network.set_coverage(hill, Regions.of([0]))
  Console.print("went dark: {dark}")

  // Without `heard`, this would switch on [2] to spare region 5, and newly wake region 6.
  mended = network.update(storm, plan.transmitters, heard_earlier: heard)
  Console.print("first on {mended.switch_on}, then off {mended.switch_off}")
  Console.print("newly woken: {mended.newly_woken}")
}
```

```text
went dark: [4]
first on [1], then off []
newly woken: []
```

**A target can lose the warning without going dark,** as region 1 does here, since a transmitter that's off could still reach it. So update a live warning after every change, even if nothing went dark.

Only working transmitters keep a region from going dark. One that's out of service can be changed too. It stays out, so nothing goes dark, and it has its new regions when it's back.

## Steps and time
Finding the best plan is NP-hard, so the package searches for it, by trying outside regions both woken and spared. In one **step**, the search looks at one such partial choice, and works out whether it could still beat the best plan so far.

`choose`, `compare` and `update` stop after `max_steps`, **which is 100,000 if you leave it out.** A search that reaches its limit returns the best that it found, with `was_cut_short` set. That plan still reaches every target that can be reached, but it may wake more people than it has to. You can give a lower limit or a higher one, as in `choose(targets, max_steps: 1_000_000)`. With `max_steps: none` the plan is always the best, but a hard network can take longer than any warning can wait.

**The default limit can cut short an ordinary warning.** Take a river along the middle row of an even grid of 18 by 7 regions, each with about 10,000 people and a transmitter that reaches 2.5 regions around it. Its plan is cut short and wakes 568,985 people, where the best wakes 538,443. Nor need a hard network be large: a chain of 24 targets, each sharing outside regions with the next, can take millions of steps.

An **area** is a set of targets whose transmitters share no outside region with those of the other targets. Each is searched by itself, and one limit bounds the whole call.
- A target that's an area by itself gets its quietest transmitter, which takes no steps.
- Every other area first gets up to 1,000 steps, which the default limit always has room for. So one that needs no more than that gets its best plan, whatever the others hold.
- The unfinished areas then get what's left, one after another, starting with the one that has the fewest outside regions. So a hard area can still hold back another that needs over 1,000 steps.

An update only searches for the waiting targets, and a region that has already heard doesn't tie them together while it settles who's newly woken. Sparing those who have already heard comes after that, in every area, and can be as hard as a plan from scratch.

**The limit counts steps, not seconds.** It doesn't bound how long a step takes, or the work before the first step and after the last. A step takes longer with more transmitters, and the work before the first step can grow with the square of their number, so **even a limit of 0 can take over a minute.** These are some times that were measured.

| Network | Limit | Time |
|-|-|-|
| A storm or a strip of coast, with 1,000 transmitters | none | under 1 ms |
| A third of the regions scattered over the map, with 1,000 transmitters | none | up to 4 ms, or 2 s without populations |
| 1,000 transmitters that are made to be hard | 100,000 | 0.4 s |
| 1,000 transmitters that each reach 40 random regions | 100,000 | 5 s |
| 100,000 such transmitters | 100,000 | a minute |
| 100,000 transmitters that each reach all 20 targets and 20 other regions | 0 | 49 to 75 s |

The first three come from bench/main.stet. `set_coverage` doesn't search, and at worst looks once at each transmitter. With 100,000 of them, that took under 0.1 ms a call, so changing them all can take several seconds.

## What's proved
The compiler proves the following for every network, every set of targets and every limit. "People" means the populations that you gave.

- **Every plan covers its targets.** Each target that a working transmitter reaches hears the alert, and exactly the others are reported. No chosen transmitter is out of service, or could be removed without uncovering a target.
- **What's reported is exact.** That goes for the regions, the counts of people, the verdict and the lists of changes in a plan, a comparison or an update, and for the regions that a change leaves dark. Whatever the missing populations really are, a count is never too high.
- **A plan from `choose` is the best, unless it says that it was cut short.** No other choice wakes fewer people outside, or as many in fewer regions. Even if it was cut short, no outside region could be spared without waking another. `compare` uses that same plan.
- **An update only switches on what a waiting target needs, and only switches off what's spare or out of service,** in the order given above. Unless it was cut short, it newly wakes the fewest people, and then reaches the fewest who have already heard. Even if it was, what it switches on reaches no outside region that could be spared without reaching another.
- **The search keeps to its limit,** whether that's yours or the default. A plan is only cut short if every step was used.
- **A call that changes the network changes only what you asked it to.** Nothing is kept of a transmitter's old regions.
- **Every plan, comparison, update and change of reach ends, and nothing panics** if your numbers are in range. A call fails exactly when you name a transmitter that doesn't exist, and then changes nothing.

The exact claims are at the top of each call, in coverage.stet, choose.stet, compare.stet and update.stet, and in proved.stet. terms/ defines the words that they use.

The proofs don't say how long a call takes, or how close a plan that was cut short is to the best. They don't cover running out of memory or stack, though the search goes at most 128 levels deep. **Nor do they say who really heard a warning.** An update takes every region that a listed transmitter has now as having already heard, even one that it was given after it failed. So it may wake that region in place of a smaller one, and not call it newly woken.

## What's only tested
- A higher limit never gives a worse plan, or an update that newly wakes more. In an update, who's newly woken has first call on the limit. A limit of 0 always marks a plan as cut short.
- Areas get their steps as described above, so an easy one gets its best plan beside a hard one, and many small ones fit in the default limit.
- Which of two equally good answers you get doesn't depend on a target's own population, on setting a missing population to 0, or on the order and repeats of an update's list.
- After any outages, repairs and changes, the answers are those of a network that's built afresh.
- Region n is bit n of a mask, a set's regions come in rising order, and sets and failures print as they should.
- A separate program can make each call and be released, even if it says `must not panic`. The examples on this page print what's shown.

The tests also compare small networks with trying every choice, as a check on what the claims mean. Speed is only measured, by bench/main.stet and test/large.stet.

To check it all, run `stet prove --thorough` and then `stet test --thorough --scripts` in this folder. slow/each_call.sh releases a program for each call, and is run by hand.
