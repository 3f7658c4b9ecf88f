import ./events { Event, Half, Kind }
import ./players { Side }
import ./samples { account_of, event_at }

// Few kinds and a few seconds, in any order, so that events often compete for a partner.
type Second = Int where 0 <= it <= 12
type Action = Kind where it is :pass | :shot | :goal | :own_goal
data Sketch { seconds: Second, kind: Action, side: Side, is_second_half: Bool }

fn account_from(sketches: [Sketch]) -> Account {
  account_of(sketches.map(sketch => {
    half: Half = if sketch.is_second_half { :second } else { :first }
    event_at(sketch.seconds, sketch.kind, sketch.side, half: half)
  }))
}

fn goals_for(account: Account, side: Side, half: Half) -> Int {
  account.events.count(
    event => event.half == half and event.kind == if event.side == side { :goal } else { :own_goal }
  )
}

test "if the feeds give different scores for a half, there's a goal to check" (
  ours: List<Sketch>,
  theirs: List<Sketch>,
  choices: Choices,
) {
  (arrow, beacon) = (account_from(ours), account_from(theirs))
  built = build(arrow, beacon, choices)
  for half in Half.all {
    if Side.all.any(side => goals_for(arrow, side, half) != goals_for(beacon, side, half)) {
      expect built.to_check.any(
        found => found.priority is :goal and built.events[found.at].fields.half == half
      )
    }
  }
}

type Shift = Int where -3600 <= it <= 3600

test "feeds that differ only in their clocks agree on everything" (
  first: Shift,
  second: Shift,
  choices: Choices,
) {
  var ours = List<Event>(), theirs = List<Event>()
  for (half, shift) in [(Half.first, first), (Half.second, second)] {
    for (seconds, kind) in [
      (0, Kind.kick_off),
      (2, :pass),
      (3, :pass),
      (40, :corner),
      (42, :goal),
    ] {
      ours.push(event_at(seconds, kind, half: half))
      theirs.push(event_at(seconds + shift, kind, half: half))
    }
  }

  built = build(account_of(ours), account_of(theirs), choices)
  expect built.events.size == 10 and built.to_check.is_empty() and built.warnings.is_empty()
}
