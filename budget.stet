// Counts the search's steps against the caller's limit, and shares them out in turns.
import ./regions { max_regions }

// A warning that never goes out is worse than one that wakes a few people too many.
pub const default_max_steps = 100_000

// Each area gets this many steps before any gets more.
pub const first_turn_steps = 1_000

// An area has at least a target and an outside region.
const max_areas = max_regions / 2

// The default limit has room for every area's first turn.
claim max_areas * first_turn_steps <= default_max_steps

// A count that's none has no limit.
pub type Budget {
  pub readonly steps_left: Size?,
  // Whether the caller's limit has stopped a search.
  pub readonly was_cut_short: Bool,
  pub readonly turn_steps_left: Size? = none,
  // Whether this turn has been refused a step, by either count.
  pub readonly was_turn_stopped: Bool = false,
}
  claim if @was_cut_short { @steps_left == 0 }
  claim if @was_turn_stopped { @was_cut_short or @turn_steps_left is not none }

// A limit of 0 counts as reached from the start, even if there turns out to be nothing to search.
pub fn Budget.new(max_steps: Size?) -> Budget {
  Budget { steps_left: max_steps, was_cut_short: max_steps == 0 }
}

// A turn's steps count against the caller's limit too, and those that it doesn't use aren't lost.
pub fn Budget.start_turn(edit self, turn_steps: Size?) {
  (@turn_steps_left, @was_turn_stopped) = (turn_steps, false)
}

// Returns false if the search has to stop.
pub fn Budget.take_step(edit self) -> Bool {
  if @steps_left == 0 { @was_cut_short = true }
  if @steps_left == 0 or @turn_steps_left == 0 {
    @was_turn_stopped = true
    return false
  }

  if @steps_left is some(left) { @steps_left = left - 1 }
  if @turn_steps_left is some(left) { @turn_steps_left = left - 1 }
  true
}

// The claims are written in terms of these definitions.

// Whether this is what the earlier budget has left after that many steps.
pub spec fn Budget.is_left_of(self, earlier: Budget, steps: Int) -> Bool {
  if earlier.steps_left is some(limit) {
    @steps_left is some(left) and left == limit - steps
  } else {
    @steps_left is none
  }
}

// Whether it's still cut short if it was. This can't be part of `is_left_of`, which is given a
// count of calls, since only a proof that's about calls can use such a claim.
pub spec fn Budget.stays_cut_short(self, earlier: Budget) -> Bool {
  @was_cut_short or not earlier.was_cut_short
}

// Whether it's still cut short or stopped if it was, and the turn's own limit hasn't come or gone.
pub spec fn Budget.is_same_turn(self, earlier: Budget) -> Bool {
  @stays_cut_short(earlier)
    and (@turn_steps_left is none) == (earlier.turn_steps_left is none)
    and (@was_turn_stopped or not earlier.was_turn_stopped)
}
