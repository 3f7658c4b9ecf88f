// Estimates how far Beacon's clock is ahead of Arrow's in each half.
//
// Any two landmarks of the same kind and side might be the same moment, and so each such pair votes
// for an offset. The true pairs' votes bunch together, and the rest are scattered.
import ./events { Event, Half, day_ms }

// The difference between two readings.
pub type OffsetMs = Int where -2 * day_ms <= it <= 2 * day_ms

// `landmarks` is how many agree on the offset.
pub data Estimate { offset_ms: OffsetMs, landmarks: Int }

// A half is missing if it has no estimate.
pub data Clocks { by_half: Map<Half, Estimate> }

pub fn compare(arrow: [Event], beacon: [Event]) -> Clocks {
  var by_half = Map<Half, Estimate>()
  for half in Half.all {
    if estimate(arrow, beacon, half) is some(found) { by_half[half] = found }
  }

  Clocks { by_half }
}

// When one of Beacon's events happened by Arrow's clock. In a half with no estimate, Beacon's own
// reading is all that's known.
pub fn Clocks.adjusted_time(self, beacon: Event) -> Int {
  if @by_half.get(beacon.half) is some(found) { beacon.time - found.offset_ms } else { beacon.time }
}

// Each provider may be a second early or late, so true votes are spread over about four.
const bunch_width_ms = 4000

// `arrow` and `beacon` are positions in each provider's list of landmarks.
data Vote { offset_ms: Int, arrow: Size, beacon: Size }

// A run of the sorted votes, and how many different landmarks of each provider cast them.
data Bunch { start: Size, end: Size, landmarks: Int }

// Returns none unless the landmarks clearly favour one offset, since a guess would pair events that
// have nothing to do with each other.
fn estimate(arrow: [Event], beacon: [Event], half: Half) -> Estimate? {
  (ours, theirs) = (landmarks(arrow, half), landmarks(beacon, half))
  votes = sorted_votes(ours, theirs)
  bunches = bunches_of(votes)
  best = try bunches.max_by(bunch => bunch.landmarks)

  is_weak = 2 * best.landmarks < min(ours.size, theirs.size)
  has_rival = bunches.any(other => other.landmarks == best.landmarks and not other.overlaps(best))
  if is_weak or has_rival { return none }

  Estimate { offset_ms: median(votes[best.start..best.end]), landmarks: best.landmarks }
}

fn landmarks(account: [Event], half: Half) -> List<Event> {
  account.filter(event => event.half == half and event.kind.is_landmark)
}

fn sorted_votes(arrow: [Event], beacon: [Event]) -> List<Vote> {
  var votes = List<Vote>()
  for i, ours in arrow {
    for j, theirs in beacon {
      if ours.kind == theirs.kind and ours.side == theirs.side {
        votes.push(Vote { offset_ms: theirs.time - ours.time, arrow: i, beacon: j })
      }
    }
  }

  votes.sort_by_int(vote => vote.offset_ms)
  votes
}

// Returns the widest bunch that starts at each vote.
fn bunches_of(votes: [Vote]) -> List<Bunch> {
  var bunches = List<Bunch>(), arrow = Voters {}, beacon = Voters {}, end: Size = 0
  for start, first in votes {
    while end < votes.size and votes[end].offset_ms - first.offset_ms <= bunch_width_ms {
      arrow.add(votes[end].arrow)
      beacon.add(votes[end].beacon)
      end += 1
    }

    bunches.push(Bunch { start, end, landmarks: min(arrow.votes.size, beacon.votes.size) })
    arrow.remove(first.arrow)
    beacon.remove(first.beacon)
  }

  bunches
}

// How many votes each landmark has in a bunch. A goalmouth scramble casts many, but each of its
// shots counts once.
type Voters { votes: Map<Size, Int> = Map() }

fn Voters.add(edit self, landmark: Size) { @votes.increment(landmark) }

fn Voters.remove(edit self, landmark: Size) {
  @votes[landmark] -= 1
  if @votes[landmark] == 0 { @votes.swap_remove(landmark) }
}

fn Bunch.overlaps(self, other: Bunch) -> Bool { @start < other.end and other.start < @end }

fn median(votes: [Vote]) -> Int {
  (votes[(votes.size - 1) / 2].offset_ms + votes[votes.size / 2].offset_ms).floor_div(2)
}
