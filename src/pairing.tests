import ./samples { event_at, timing }

fn can_pair(arrow: Event, beacon: Event) -> Bool { timing().weigh(arrow, beacon) is not none }

test "the tolerance applies after the offset, and includes its own limit" {
  expect timing(60).weigh(event_at(10), event_at(each(67, 70, 73))) is not none
  expect timing(60).weigh(event_at(10), Event { ..event_at(0), time: each(10_000, 66_999, 73_001) })
    is none
}

test "even goals aren't paired across halves, or in a half with no offset" {
  expect not can_pair(event_at(10, :goal), event_at(10, :goal, half: :second))
  late = event_at(10, :goal, half: :extra_first)
  expect not can_pair(late, late)
}

test "kinds have to be of one family" {
  expect can_pair(event_at(10, :tackle), event_at(10, :interception))
  expect can_pair(event_at(10, :goal), event_at(10, :shot))
  expect not can_pair(event_at(10, :tackle), event_at(10, :pass))
  expect not can_pair(event_at(10, :untranslated), event_at(10, :untranslated))
}

test "the player or the place may differ, but not both" {
  pass = event_at(10, shirt: 7, x: 30)
  expect can_pair(pass, event_at(10, shirt: 8, x: 32))
  expect can_pair(pass, event_at(10, shirt: 7, x: 60))
  expect not can_pair(pass, event_at(10, shirt: 8, x: 60))
}

test "opposite sides pair only for a goal, or for the same thing in the same place" {
  expect can_pair(event_at(10, :goal, x: 80), event_at(10, :own_goal, :away, x: 102))
  expect can_pair(event_at(10, :foul, x: 30), event_at(10, :foul, :away, x: 32))
  expect not can_pair(event_at(10, :foul, x: 30), event_at(10, :tackle, :away, x: 32))
  expect not can_pair(event_at(10, :foul), event_at(10, :foul, :away))
}
