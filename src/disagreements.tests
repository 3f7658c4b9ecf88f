import ./events { Kind }
import ./players { Member }
import ./samples { event_at }

test "each field that differs is named" {
  pass = Event { ..event_at(10, shirt: 7, x: 30), outcome: :succeeded }
  other = Event { ..event_at(10, :throw_in, :away, shirt: 7, x: 41), outcome: :failed }
  expect topics_of(:both(pass, other)) == [:kind, :team, :player, :position, :outcome]
  expect topics_of(:both(pass, event_at(10, shirt: 8, x: 30))) == [:player]
}

test "small differences of time and place, and missing details, aren't disagreements" {
  pass = event_at(10, shirt: 7, x: 30)
  expect topics_of(:both(pass, event_at(12, shirt: 7, x: 40))).is_empty()
  expect topics_of(:both(pass, event_at(10))).is_empty()
}

test "a goal is disputed unless both name the same scorer" {
  goal = event_at(10, :goal, shirt: 9)
  stranger = Event { ..goal, player: :unlisted("9") }
  expect list([:both(goal, goal)], :minor).is_empty()
  expect list(
    [:both(goal, each(event_at(10, :goal), event_at(10, :goal, shirt: 7), stranger))],
    :goal,
  ) == [Disagreement { at: 0, priority: :goal, topics: [:player] }]
}

test "a scorer is disputed if the team sheets give that shirt to different people" {
  goal = event_at(10, :goal, shirt: 9)
  other = Event { ..goal, player: :listed(Member { side: :home, shirt: 9, name: "Joe Hale" }) }
  expect topics_of(:both(goal, other)) == [:player]
}

test "goals come first, and can't be filtered out" {
  rows =
    [Kind.pass, :red_card, :own_goal, :shot].map(kind => Sources.beacon_only(event_at(0, kind)))
  expect list(rows, :minor).map(found => Int(found.at)) == [2, 1, 3, 0]
  expect list(rows, :major).map(found => Int(found.at)) == [2, 1, 3]
  expect list(rows, :goal).map(found => Int(found.at)) == [2]
}
