// Decides whether two events may be one action, and how likely that is.
import ./clocks { Clocks }
import ./events { Event }

pub type ToleranceMs = Int where it >= 0

pub data Timing { clocks: Clocks, tolerance_ms: ToleranceMs }

// The same half, and no further apart than the tolerance once that half's offset is taken off.
pub spec fn Timing.allows(self, arrow: Event, beacon: Event) -> Bool {
  arrow.half == beacon.half
    and @clocks.by_half.get(arrow.half) is some(estimate)
    and -@tolerance_ms <= beacon.time - estimate.offset_ms - arrow.time <= @tolerance_ms
}

// Returns the weight of the evidence that these are one action, or none if they can't be paired.
pub fn Timing.weigh(self, arrow: Event, beacon: Event) -> Int? {
  claim (result is not none) == (@allows(arrow, beacon) and could_be_one_action(arrow, beacon))

  if arrow.half != beacon.half or not @clocks.by_half.has(arrow.half) { return none }

  gap_ms = (@clocks.adjusted_time(beacon) - arrow.time).abs()
  if gap_ms > @tolerance_ms or not could_be_one_action(arrow, beacon) { return none }

  weight(arrow, beacon, gap_ms)
}

// One detail that differs is a disagreement about an action. When the player and the place both
// differ, it's two actions. Goals are so rare that a goal and any attempt at that moment are worth
// comparing.
fn could_be_one_action(arrow: Event, beacon: Event) -> Bool {
  if arrow.kind.family is none or arrow.kind.family != beacon.kind.family { return false }
  if arrow.is_goal() or beacon.is_goal() { return true }

  place = place_evidence(arrow, beacon)
  if arrow.side != beacon.side { return arrow.kind == beacon.kind and place is :agrees }

  not (place is :differs and player_evidence(arrow, beacon) is :differs)
}

// In a quick exchange of passes, one pair with the right player has to outweigh two pairs that are
// each a pass out of step. Two goals outweigh the few events that might cross them.
fn weight(arrow: Event, beacon: Event, gap_ms: Int) -> Int {
  var total = 10 + 20_000 / (1000 + gap_ms)
  if arrow.kind == beacon.kind { total += 10 }
  if arrow.side == beacon.side { total += 5 }
  if place_evidence(arrow, beacon) is :agrees { total += 30 }
  if player_evidence(arrow, beacon) is :agrees { total += 100 }
  if arrow.is_goal() and beacon.is_goal() { total += 10_000 }
  total
}

type Evidence = agrees | differs | unknown

fn place_evidence(arrow: Event, beacon: Event) -> Evidence {
  ours = arrow.spot else return :unknown
  theirs = beacon.spot else return :unknown
  if ours.is_near(theirs) { :agrees } else { :differs }
}

fn player_evidence(arrow: Event, beacon: Event) -> Evidence {
  some(:listed(ours)) = arrow.player else return :unknown
  some(:listed(theirs)) = beacon.player else return :unknown
  if ours.has_shirt_of(theirs) { :agrees } else { :differs }
}
