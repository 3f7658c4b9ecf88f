import ./samples { event_at }

fn stands(id: Str, revision: Int, sequence: Int, seconds: Int = 0) -> Version {
  Version { id, revision, content: :stands(Event { ..event_at(seconds, id: id), sequence }) }
}

fn withdrawn(id: Str, revision: Int) -> Version { Version { id, revision, content: :withdrawn } }

fn order_of(versions: [Version]) -> Text { survivors(versions).map(event => event.id).join(" ") }

test "the highest revision counts, in whatever order the corrections come" {
  var versions: List<Version> = [
    stands("a", 0, 1, 10),
    stands("a", 2, 1, 30),
    stands("a", 1, 1, 20),
  ]
  versions.swap(each(0..3), each(0..3))
  expect survivors(versions).map(event => Int(event.time)) == [30_000]
}

test "only a later correction brings back a withdrawn event" {
  expect order_of([withdrawn("a", 2), stands("a", 0, 1), stands("a", 1, 1)]) == ""
  expect order_of([stands("a", 0, 1), withdrawn("a", 1), stands("a", 2, 1)]) == "a"
  expect order_of([withdrawn("never published", 1)]) == ""
}

test "the order is by half and sequence number, and the clock only breaks a tie" {
  later = Version { id: "d", revision: 0, content: :stands(event_at(0, half: :second, id: "d")) }
  expect order_of([later, stands("c", 0, 2, 5), stands("b", 0, 1, 9), stands("a", 1, 1, 8)])
    == "a b c d"
}

test "a repeat counts once, and a contradiction is refused until a correction settles it" {
  expect order_of([stands("a", 0, 1), stands("a", 0, 1)]) == "a"
  expect order_of([stands("a", 1, 1), withdrawn("a", 1)]) fails :contradicted("a")
  expect order_of([stands("a", 0, 1), stands("a", 0, 2), stands("a", 1, 3)]) == "a"
}

test "an unreadable event is refused unless it's corrected" {
  broken = Version { id: "a", revision: 0, content: :unreadable(:time) }
  expect order_of([broken]) fails :flawed("a", :time)
  expect order_of([broken, stands("a", 1, 1)]) == "a"
  expect order_of([broken, withdrawn("a", 1)]) == ""
}
