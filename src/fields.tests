import ./samples { event_at, timing }

fn combined(arrow: Event, beacon: Event, preferred: Provider) -> Fields {
  combine(:both(arrow, beacon), timing(100).clocks, preferred)
}

test "the preferred provider wins a conflict, and an agreement is credited to both" {
  (arrow, beacon) = (event_at(10, :tackle, shirt: 4), event_at(111, :interception, shirt: 4))
  expect combined(arrow, beacon, :arrow).kind == Field { value: Kind.tackle, source: :arrow }

  fields = combined(arrow, beacon, :beacon)
  expect fields.kind == Field { value: Kind.interception, source: :beacon }
  expect fields.time_ms == Field { value: 11_000, source: :beacon }
  expect fields.side.source == :both and fields.player?.source == :both
  expect fields.spot is none
}

test "a gap is filled only by a provider that agrees on the kind and the side" {
  foul = event_at(10, :foul)
  expect combined(foul, event_at(110, :foul, shirt: 4), :arrow).player?.source == :beacon
  expect combined(foul, event_at(110, :foul, :away, shirt: 4), :arrow).player is none
  expect combined(foul, Event { ..event_at(110, :tackle), outcome: :succeeded }, :arrow).outcome
    is none
}

test "an unpaired event is credited to its own provider, whoever is preferred" {
  fields = combine(:beacon_only(event_at(110, x: 30)), timing(100).clocks, each(Provider.all))
  expect fields.time_ms == Field { value: 10_000, source: :beacon }
  expect fields.spot?.source == :beacon
}
