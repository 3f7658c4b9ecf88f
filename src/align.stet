// Weaves the two providers' events into one sequence.
import ./chain { Pair }
import ./clocks { Clocks }
import ./events { Event }
import ./pairing { Timing }

// The source events that make up one combined event.
pub type Sources = both(arrow: Event, beacon: Event) | arrow_only(Event) | beacon_only(Event)

pub fn Sources.arrow(self) -> Event? {
  match self {
    :both(event, _) | :arrow_only(event) => event
    :beacon_only(_) => none
  }
}

pub fn Sources.beacon(self) -> Event? {
  match self {
    :both(_, event) | :beacon_only(event) => event
    :arrow_only(_) => none
  }
}

pub fn Sources.any(self, is_wanted: fn(Event) -> Bool) -> Bool {
  match self {
    :both(arrow, beacon) => is_wanted(arrow) or is_wanted(beacon)
    :arrow_only(event) | :beacon_only(event) => is_wanted(event)
  }
}

pub fn align(arrow: [Event], beacon: [Event], timing: Timing) -> List<Sources> {
  // Reading one provider's events off the result gives back its feed: each event once, in order.
  claim result.filter_map(row => row.arrow()) == arrow
  claim result.filter_map(row => row.beacon()) == beacon
  claim pairs_are_allowed(result, timing)

  pairs = chain.heaviest(candidates(arrow, beacon, timing))
  var rows = List<Sources>(), i: Size = 0, j: Size = 0
  for at, pair in pairs {
    invariant i <= arrow.size and rows.filter_map(row => row.arrow()) == arrow[..i]
    invariant j <= beacon.size and rows.filter_map(row => row.beacon()) == beacon[..j]
    invariant pairs_are_allowed(rows, timing)
    invariant at == pairs.size or (i <= pairs[at].arrow and j <= pairs[at].beacon)

    rows.append(interleave(arrow[i..pair.arrow], beacon[j..pair.beacon], timing.clocks))
    rows.push(:both(arrow[pair.arrow], beacon[pair.beacon]))
    i = pair.arrow + 1
    j = pair.beacon + 1
  }

  rows + interleave(arrow[i..], beacon[j..], timing.clocks)
}

pub spec fn pairs_are_allowed(rows: [Sources], timing: Timing) -> Bool {
  every row in rows {
    if row is :both(arrow, beacon) { timing.allows(arrow, beacon) }
  }
}

// Every two events are tried, because a provider's times needn't follow its order.
fn candidates(arrow: [Event], beacon: [Event], timing: Timing) -> List<Pair> {
  claim every pair in result {
    pair.arrow < arrow.size
      and pair.beacon < beacon.size
      and timing.allows(arrow[pair.arrow], beacon[pair.beacon])
  }

  var pairs = List<Pair>()
  for i, ours in arrow {
    for j, theirs in beacon {
      if timing.weigh(ours, theirs) is some(weight) {
        pairs.push(Pair { arrow: i, beacon: j, weight })
      }
    }
  }

  pairs
}

// Merges two runs of unpaired events by time, as far as each one's own order allows.
fn interleave(arrow: [Event], beacon: [Event], clocks: Clocks) -> List<Sources> {
  claim result.filter_map(row => row.arrow()) == arrow
  claim result.filter_map(row => row.beacon()) == beacon
  claim every row in result { row is not :both(_, _) }

  var rows = List<Sources>(), i: Size = 0, j: Size = 0
  while i < arrow.size or j < beacon.size {
    invariant i <= arrow.size and rows.filter_map(row => row.arrow()) == arrow[..i]
    invariant j <= beacon.size and rows.filter_map(row => row.beacon()) == beacon[..j]

    if j == beacon.size or (i < arrow.size and comes_first(arrow[i], beacon[j], clocks)) {
      rows.push(:arrow_only(arrow[i]))
      i += 1
    } else {
      rows.push(:beacon_only(beacon[j]))
      j += 1
    }
  }

  rows
}

fn comes_first(arrow: Event, beacon: Event, clocks: Clocks) -> Bool {
  (Int(arrow.half), Int(arrow.time)) <= (Int(beacon.half), clocks.adjusted_time(beacon))
}
