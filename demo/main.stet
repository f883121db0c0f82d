// Plans a flood warning for seven counties, and checks the operator's usual list against the plan.
// Then it keeps the warning on the air when a mast fails, and when the flood moves.
import coverage { Network, Regions, Transmitter, Update }

// A county's position in this table is its region's number. Juniper's population isn't known.
table County | people: Int? {
  alder      | 12_000
  birch      | 8_500
  cedar      | 31_000
  dale       | 4_200
  elm        | 19_000
  fen        | 2_700
  gorge      | 600
  harbor     | 410_000
  ivy        | 3_100
  juniper    | none
  knoll      | 900
}

// They're added to the network in this order, so a mast's position is its transmitter's number.
type Mast = ridge | city | mill | ferry | quarry

fn counties_reached(mast: Mast) -> List<County> {
  match mast {
    :ridge => [:alder, :birch, :ivy]
    :city => [:cedar, :dale, :elm, :fen, :harbor]
    :mill => [:cedar, :dale, :ivy]
    :ferry => [:elm, :fen, :juniper]
    :quarry => [:birch, :cedar, :knoll]
  }
}

fn regions_of(counties: [County]) -> Regions { Regions.of(counties.map(county => Int(county))) }

fn county_names(set: Regions) -> Text {
  set.list().map(region => County.all[region].name).join(", ")
}

fn mast_names(ids: [Transmitter]) -> Text { ids.map(id => Mast.all[id].name).join(", ") }

// An uncounted county counts as nobody, so the number alone could be far too low.
fn head_count(people: Int, uncounted: Regions) -> Text {
  if uncounted.is_empty() { return "{people} people" }
  "at least {people} people, with no figure for {county_names(uncounted)}"
}

// Switching on comes first, since a target may rely on a mast that's going off until then.
fn report(update: Update) {
  Console.print("First switch on: {mast_names(update.switch_on)}")
  Console.print("Then switch off: {mast_names(update.switch_off)}")
  if not update.newly_woken.is_empty() {
    woken = head_count(update.newly_woken_people, update.newly_uncounted)
    Console.print("Newly woken: {county_names(update.newly_woken)} ({woken})")
  }

  plan = update.plan
  if not plan.unreachable.is_empty() {
    Console.print("Warn some other way: {county_names(plan.unreachable)}")
  }

  if not plan.cut_off.is_empty() {
    Console.print("Cut off until a mast is repaired: {county_names(plan.cut_off)}")
  }

  if plan.was_cut_short {
    Console.print("Another choice might newly wake fewer people.")
  }
}

fn main() {
  var network = Network.new()
  for county in County.all {
    if county.people is some(people) { network.set_population(Int(county), people) }
  }

  for mast in Mast.all {
    _ = network.add_transmitter(regions_of(counties_reached(mast)))
  }

  flood = regions_of([:alder, :birch, :cedar, :dale, :elm, :fen, :gorge])
  plan = network.choose(flood)
  Console.print("Switch on: {mast_names(plan.transmitters)}")
  woken = head_count(plan.outside_people, plan.uncounted)
  Console.print("Also woken: {county_names(plan.outside)} ({woken})")
  Console.print("Warn some other way: {county_names(plan.unreachable)}")
  if plan.was_cut_short { Console.print("Another choice might wake fewer people.") }

  usual = network.compare(flood, [Int(Mast.ridge), Int(Mast.city)])
  usually_woken = head_count(usual.outside_people, usual.uncounted)
  Console.print(match usual.verdict {
    :misses_targets => "The usual list misses {county_names(usual.missed)}."
    :wakes_more => "The usual list is worse: it wakes {usually_woken} outside."
    :wakes_as_many => "The usual list is just as good."
    :wakes_fewer => "The usual list is better."
  })

  Console.print(
    "To match the plan, drop {mast_names(usual.to_drop)} and add {mast_names(usual.to_add)}."
  )

  Console.print("\nThe ridge mast fails.")
  network.set_in_service(Int(Mast.ridge), false)
  after_failure = network.update(flood, plan.transmitters)
  report(after_failure)

  Console.print("\nThe flood moves downstream.")
  downstream = regions_of([:cedar, :dale, :elm, :fen, :harbor])
  report(network.update(downstream, after_failure.plan.transmitters, after_failure.heard_so_far))
}
