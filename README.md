# coverage
A Stet package that picks the transmitters for a warning: they reach every target region, and wake as few people outside it as possible. It also keeps a warning on the air when a transmitter fails, its reach changes or the targets move. It holds up to 128 regions, numbered 0 to 127, and any number of transmitters.

Add it to your project with `stet add PATH/TO/THIS/FOLDER alerts/coverage`. A program that says `must not panic` can make every call.

```stet
import alerts/coverage { Network, Regions }

fn main() {
  var network = Network.new()
  _ = network.add_transmitter(Regions.of([0, 4]))  // Transmitters are numbered from 0.
  _ = network.add_transmitter(Regions.of([1, 4]))
  city = network.add_transmitter(Regions.of([0, 1, 3]))
  network.set_population(3, 410_000)  // Populations are optional.
  network.set_population(4, 3_100)

  flood = Regions.of([0, 1, 2])
  plan = network.choose(flood)
  Console.print("switch on {plan.transmitters}")  // [0, 1]
  Console.print("also woken: {plan.outside}, {plan.outside_people} people")  // [4], 3100
  Console.print("warn some other way: {plan.unreachable}")  // [2]
  if plan.was_cut_short { Console.print("another choice might wake fewer people") }
  if not plan.uncounted.is_empty() { Console.print("that count leaves out {plan.uncounted}") }

  usual = network.compare(flood, [city])
  Console.print("{usual.verdict}: {usual.outside_people} people")  // wakes_more: 410000
  if not usual.uncounted.is_empty() { Console.print("that count leaves out {usual.uncounted}") }
}
```
demo/main.stet is a longer example, with named counties and masts.

| Call | What it does |
|-|-|
| `add_transmitter(reached)` | Adds a transmitter, and returns its number. |
| `set_population(region, people)` | Sets a region's population. Until then, the region counts as nobody (see Missing populations). |
| `set_in_service(id, is_working)` | Marks a transmitter out of service, or back in (see Out of service). |
| `set_coverage(id, reached)` | Replaces the regions that a transmitter reaches, and returns those that went dark (see Changing a transmitter's reach). |
| `choose(targets)` | Returns the plan that wakes the fewest people outside the targets, and among those, the fewest regions. With no populations, that's just the fewest regions. On a hard network, it returns the best that it found, and sets `was_cut_short` (see Time). |
| `compare(targets, proposed)` | Returns the plan, a verdict on your list (`misses_targets`, `wakes_more`, `wakes_as_many` or `wakes_fewer`), the targets that it misses, whom it wakes, and what to add and drop to match the plan. If the verdict is `wakes_fewer`, keep your own list. |
| `update(targets, airing, heard_earlier)` | Returns what to switch on and off so that a live warning reaches the targets as they are now (see Updating a live warning). |

`set_in_service`, `set_coverage`, `compare` and `update` fail with `UnknownTransmitter` for a number that isn't in the network.

A `Regions` is a 128-bit mask, in which bit n is region n. Build one with `Regions.of(list)` or `Regions { mask }`. It has `has`, `list`, `count`, `union`, `intersection` and `difference`, among others. A region or a population that's out of range panics, as does a negative `max_steps`. So check numbers from outside with `Region.of(n)`, `Population.of(n)` and `Size.of(n)`, which return none. Don't pass that none on as `max_steps`, where it means no limit.

## Out of service
A transmitter that's out of service keeps its number, but reaches nobody, so everything here goes by the working ones. Marking it twice is harmless. A plan's `cut_off` has those of its `unreachable` targets that a repair would bring back. A failed transmitter on a list that you `compare` is no error: it's in the comparison's `out_of_service`, and in `to_drop`.

The network's `coverage` has what each transmitter reaches now, and `full_coverage` what it reaches when it works.

## Updating a live warning
`choose` starts from scratch, so it may swap transmitters that are doing their job. Once a warning is on the air, call `update`, with the targets as they are now and the transmitters that have been airing it. **Switch on before you switch off,** or a target may be left without the warning in between.

```stet
import alerts/coverage { Network, Regions }

fn main() {
  var network = Network.new()
  for reached in [Regions.of([0, 5]), Regions.of([1, 6]), Regions.of([1, 6, 8])] {
    _ = network.add_transmitter(reached)
  }

  _ = network.add_transmitter(Regions.of([1, 2, 7]))
  network.set_population(7, 300)
  network.set_population(8, 20)

  storm = Regions.of([0, 1])
  plan = network.choose(storm)  // [0, 1], which also wakes regions 5 and 6.

  // Transmitter 1 fails.
  network.set_in_service(1, false)
  mended = network.update(storm, plan.transmitters)
  Console.print("first on {mended.switch_on}, then off {mended.switch_off}")  // [2], [1]
  Console.print("newly woken: {mended.newly_woken}, {mended.newly_woken_people} people")  // [8], 20

  // The storm moves. Each update is handed the last one's plan, and who has heard so far.
  moved = network.update(Regions.of([1, 2]), mended.plan.transmitters, mended.heard_so_far)
  Console.print("first on {moved.switch_on}, then off {moved.switch_off}")  // [3], [0, 2]
  Console.print("newly woken: {moved.newly_woken}, {moved.newly_woken_people} people")  // [7], 300
  Console.print("warn some other way: {moved.plan.unreachable}")  // []
}
```

A target is **waiting** if a working transmitter reaches it, but no listed working one does. A region has **already heard** if it's in `heard_earlier`, which you can leave out, or a listed transmitter reaches it, even one that has since failed.
- Transmitters are only switched on for waiting targets. They wake the fewest people in outside regions that haven't already heard, and then the fewest such regions.
- Among the choices that newly wake those same regions, what's switched on reaches the fewest people outside the targets, and then the fewest regions. That choice gets the steps that the first one leaves, and if the limit stops either, the plan says that it was cut short.
- A listed working transmitter stays on, even if there's a quieter one, unless it's then spare. Spare ones go one at a time: first the one that reaches the most people outside the targets, then the most outside regions, then the higher number.
- A target that has already heard is still covered, or reported as unreachable.

| Field of an `Update` | What it has |
|-|-|
| `plan` | The whole plan, with all that `choose` reports. |
| `switch_on`, `switch_off` | The changes that turn your list into the plan, each in rising order. |
| `newly_woken`, `newly_woken_people`, `newly_uncounted` | The plan's outside regions that haven't already heard, their people, and those of them whose population was never set. |
| `heard_so_far` | Every region that has heard, counting this plan. Hand it to the next update. |

## Changing a transmitter's reach
`set_coverage` gives a transmitter the regions that it reaches from now on, which may be more, fewer, others or none. It keeps its number. The call returns the regions that **went dark**: a plan could reach them before the change, and none can after it, whether or not they're targets.

**The network keeps no history.** An update takes a listed transmitter's new regions as having already heard, and not its old ones. To have the old ones counted, pass them in `heard_earlier`. An earlier update's `heard_so_far` already has what its transmitters reached at that time.
- **If a transmitter was changed while out of service, leave it off the list,** and pass its old regions in `heard_earlier`. Otherwise its new regions count as having heard, though it never aired there. It then won't be in `switch_off`, so switch it off yourself.
- **No update reports the regions that a transmitter on the air gains as newly woken.** They only show in the plan's `outside` and `outside_people`, so check those after a change.

```stet
import alerts/coverage { Network, Regions }

fn main() {
  var network = Network.new()
  hill = network.add_transmitter(Regions.of([0, 1, 4, 5]))
  _ = network.add_transmitter(Regions.of([1, 5]))
  _ = network.add_transmitter(Regions.of([1, 6]))
  network.set_population(5, 400)
  network.set_population(6, 30)

  storm = Regions.of([0, 1])
  plan = network.choose(storm)  // [0], which also wakes regions 4 and 5.

  // Ice damages the feed line. Note who has heard before the network forgets.
  heard = network.full_coverage[hill]
  dark = network.set_coverage(hill, Regions.of([0]))
  Console.print("went dark: {dark}")  // [4]

  // Without `heard`, this would switch on [2] to spare region 5, and newly wake region 6.
  mended = network.update(storm, plan.transmitters, heard_earlier: heard)
  Console.print("first on {mended.switch_on}, then off {mended.switch_off}")  // [1], []
  Console.print("newly woken: {mended.newly_woken}")  // []
}
```

**A target can lose the warning without going dark,** as region 1 does here, since a transmitter that's off could still reach it. So update a live warning after every change, even if nothing went dark.

Only working transmitters keep a region from going dark. One that's out of service can be changed too. It stays out, so nothing goes dark, and it has its new regions when it's back.

## Missing populations
A plan's `uncounted` has those of its outside regions whose population was never set, and a comparison's has the same for your list, whatever the verdict. **While `uncounted` isn't empty, `outside_people` is only a lower bound.** The same goes for an update's `newly_uncounted` and `newly_woken_people`. A population that was set to 0 is known, so that region isn't uncounted. With no populations at all, every outside region is.

The plan and the verdict go by the figures that you gave, so a region without one is woken before any that has people. Supply the missing figures, ask again, and check again, since the new plan may wake other regions that have none.

## Time
The problem is NP-hard, so `choose`, `compare` and `update` stop searching after `max_steps`, **which is 100,000 if you leave it out.** A search that reaches its limit returns the best that it found, with `was_cut_short` set. That plan may wake more people than it has to, but it keeps every other rule below, and a higher limit never makes it worse. You can give a lower limit or a higher one. With `max_steps: none` there's no limit, so the plan is always the best, but a hard network can take longer than any warning can wait.

bench/main.stet times networks of 128 regions, with no limit. These are the worst of 20 rounds with 1,000 transmitters.

| Targets | With populations | Without |
|-|-|-|
| A storm, or a strip of coast | under 1 ms | under 1 ms |
| A third of the regions, scattered over the map | 4 ms | 2 s (the median is 0.05 s) |

An **area** is a group of targets whose transmitters share no outside region with those of the other targets. Each is searched by itself, and one limit bounds the whole call.
- A target that's an area by itself gets its quietest transmitter, which takes no steps.
- Every other area first gets up to 1,000 steps, which the default limit always has room for. So one that needs no more than that gets its best plan, whatever the others hold.
- The unfinished areas then get what's left, one after another, starting with the one that has the fewest outside regions. So a hard area can still hold back another that needs over 1,000 steps.

An update only searches for the waiting targets, and a region that has already heard doesn't tie them together while it settles who's newly woken. Sparing those who have already heard comes after that, in every area, and can be as hard as a plan from scratch. A hard network needn't be large: a chain of 24 targets, each sharing outside regions with the next, can take millions of steps.

**The limit counts steps, not seconds.** It doesn't bound how long a step takes, or the work before the first step and after the last. On a network that's made to be hard, 100,000 steps took 0.4 s and didn't finish. Where each transmitter reaches 40 random regions, they took 5 s with 1,000 transmitters, and a minute with 100,000. A step takes longer with more transmitters, and so does the sorting before the first step, which at worst is quadratic: it took 0.1 s with 10,000 transmitters, and 6 s with 100,000.

`set_coverage` doesn't search, and at worst looks once at each transmitter. With 100,000 of them, that took under 0.1 ms a call, so changing them all can take several seconds.

## What's proved
These hold for every network, every set of targets and every limit. "People" means the populations that you gave, and a "reachable" target is one that a working transmitter reaches.

Of every plan, whether it's from `choose`, `compare` or `update`:
- Every reachable target hears the alert.
- `unreachable` has exactly the other targets, and `cut_off` has exactly those of them that a repair would bring back.
- No chosen transmitter can be removed without uncovering a target. Each one exists, is in service and is listed once.
- `outside` has exactly the regions that hear the alert and aren't targets. `outside_people` is their total, and `uncounted` has exactly those that were never given a population.
- The search takes at most `max_steps` steps, or 100,000 if you leave that out. A plan is only cut short if the search used them all, and then each area still wakes no more than the best answer that was found for it. In an update, that goes by who's newly woken.

Of `choose`:
- Unless the plan was cut short, no other way to cover the reachable targets wakes fewer people outside, or as many in fewer regions.
- Even if it was cut short, no outside region could be spared without waking another.
- Of two working transmitters with the same coverage, it never uses the later.

Of `compare`:
- Its plan is the one that `choose` makes.
- It says `misses_targets` exactly when your list leaves out a reachable target. Otherwise the verdict goes by people and then by regions, and it's only `wakes_fewer` if the plan was cut short.
- The targets that your list misses, its outside regions, their people and which of them are uncounted are exact.
- `to_add` and `to_drop` are exactly the changes that turn your list into the plan, in rising order.
- `out_of_service` has exactly your list's failed transmitters, in rising order. They wake nobody, and all are in `to_drop`.

Of `update`:
- `switch_on` and `switch_off` are exactly the changes that turn your list into the plan, in rising order.
- A transmitter is only switched on if a waiting target needs it. Of two working ones with the same coverage, it's never the later.
- A listed working transmitter only goes off if it's spare, and spare ones go in the order given under Updating a live warning.
- Unless the plan was cut short, no other way to cover the reachable targets newly wakes fewer people, or as many in fewer regions.
- Unless the plan was cut short, no other way to cover the waiting targets that newly wakes the same regions reaches fewer people outside than what's switched on, or as many in fewer regions.
- Even if it was cut short, what's switched on reaches no outside region that could be spared without reaching another.
- `newly_woken`, `newly_woken_people`, `newly_uncounted` and `heard_so_far` are exact, going by what counts as having already heard (see Where the proofs stop).
- With nothing listed and nothing heard earlier, its plan is the one that `choose` makes.

Of `set_in_service`:
- It changes only whether that transmitter is in service. A transmitter reaches nobody while it's out, and all of its regions while it's in.

Of `set_coverage`:
- It changes only that transmitter's regions. Nothing is kept of the old ones, so no later plan, comparison or update can depend on them.
- It returns exactly the regions that a working transmitter reached before, and that none reaches now. So it names every target that `choose` could cover before and can't now, but not every one that a live warning has lost.
- Giving a transmitter the regions that it already has changes nothing, and nothing goes dark.

Of the whole package:
- A call fails exactly when you give it a transmitter that doesn't exist. It names one such number, and changes nothing.
- Whatever the missing populations really are, a count of people is never too high, and it's exact if none of its regions is uncounted.
- `choose`, `compare`, `update` and `set_coverage` always end.
- Nothing panics, given regions, populations and a limit that are in range.

### Where the proofs stop
- They don't say who really heard a warning. An update takes every region that a listed transmitter has now as having already heard, even one that it was given after it failed. So it may wake that region in place of a smaller one, and not call it newly woken.
- They don't say how close a plan that was cut short is to the best.
- They don't say how long a call takes (see Time).
- They don't cover running out of memory or stack. The search goes at most 128 levels deep.

## What's only tested
- That region n is bit n of a mask, and how sets and failures are printed.
- That `list` and `each` go in rising order, that `each` visits every region once, and that `first` is the lowest.
- That a target's own population doesn't change which of two equally good plans you get, or a plan that's cut short.
- That setting a missing population to 0 changes nothing in a plan but `uncounted`.
- That a higher limit never gives a worse plan, or an update that newly wakes more.
- That an area that needs at most 1,000 steps gets its best plan beside a hard one, and a target that's an area by itself its quietest transmitter.
- That in an update, who's newly woken has first call on the limit.
- That a separate program can make each call and be released, with or without `must not panic`. test/readme.sh and test/never_panics.sh release a few, and slow/each_call.sh, which is run by hand, releases one for each call.
- That many small areas are planned within the default limit, if they share no outside region, or in an update only ones that have already heard.
- That an outage gives the very plan of a network that's rebuilt without that transmitter, and that a repair gives the first plan again.
- That a run of changes and outages gives the very answers of a network that's built afresh.
- That the order of an update's list, and its repeats, don't change which of two equally good answers you get.
- That a few steps already improve on no search, on one made-up network.

The tests also compare small networks with trying every choice, as a check on what the claims mean. Speed is only measured, by bench/main.stet, and by test/large.stet, which allows 10 s each for updating a list of 100,000 transmitters, changing them all, and updating a hard chain.
