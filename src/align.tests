import ./samples { event_at, timing }

// Writes each row as the ids of its sources.
fn aligned(arrow: [Event], beacon: [Event], ahead_seconds: Int = 0) -> Text {
  rows = align(arrow, beacon, timing(ahead_seconds))
  rows.map(row => (row.arrow()?.id else "") + (row.beacon()?.id else "")).join(" ")
}

test "events that one provider left out take their places by the adjusted clock" {
  arrow = [event_at(0, id: "a"), event_at(20, id: "b"), event_at(40, id: "c")]
  beacon = [
    event_at(101, id: "W"),
    event_at(110, id: "X"),
    event_at(130, id: "Y"),
    event_at(139, id: "Z"),
  ]
  expect aligned(arrow, beacon, 100) == "aW X b Y cZ"
  expect aligned(arrow, []) == "a b c"
  expect aligned([], beacon) == "W X Y Z"
  expect aligned([], []) == ""
}

test "omissions don't put a quick exchange of passes out of step" {
  arrow = [event_at(10, shirt: 7, x: 50, id: "a"), event_at(11, shirt: 8, x: 53, id: "b")]
  beacon = [event_at(10, shirt: 8, x: 53, id: "X"), event_at(11, shirt: 9, x: 56, id: "Y")]
  expect aligned(arrow, beacon) == "a bX Y"
}

test "where the orders cross, goals stay paired and neither order changes" {
  arrow = [event_at(10, :goal, shirt: 9, id: "a"), event_at(11, :foul, shirt: 4, x: 90, id: "b")]
  beacon = [event_at(10, :foul, shirt: 4, x: 90, id: "X"), event_at(11, :goal, shirt: 7, id: "Y")]
  expect aligned(arrow, beacon) == "X aY b"
}

test "a provider's order is kept when its clock runs backward" {
  arrow = [event_at(50, id: "a"), event_at(10, id: "b"), event_at(60, id: "c")]
  expect aligned(arrow, [event_at(50, id: "X"), event_at(60, id: "Y")]) == "aX b cY"
}

test "unpaired events stay in their own halves" {
  expect aligned([event_at(5, half: :second, id: "a")], [event_at(2800, id: "X")]) == "X a"
}

test "a rebound that only one provider saw doesn't take the first shot's partner" {
  arrow = [event_at(10, :shot, shirt: 9, id: "a"), event_at(12, :goal, shirt: 9, id: "b")]
  expect aligned(arrow, [event_at(11, :shot, shirt: 9, id: "X")]) == "aX b"
}
