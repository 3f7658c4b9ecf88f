// The timeline as JSON, for other programs. Each combined event comes with both providers'
// versions.
import json { Json }
import time
import ./events { Event }
import ./fields { Field }
import ./pitch { Spot }
import ./players { Player }
import ./timeline { Combined, Timeline }

type Metres = Decimal(1)

data Report is Json {
  date: time.Date,
  home: Text,
  away: Text,
  tolerance_ms: Int,
  offsets: List<Offset>,
  warnings: List<Text>,
  to_check: List<Check>,
  timeline: List<Entry>,
}

data Offset { half: Text, beacon_ahead_ms: Int, landmarks: Int }
data Check { number: Int, priority: Text, about: List<Text> }

data Entry {
  number: Int,
  half: Text,
  time_ms: Sourced<Int>,
  kind: Sourced<Text>,
  team: Sourced<Text>,
  player: Sourced<Person>?,
  position: Sourced<Position>?,
  outcome: Sourced<Text>?,
  arrow: Original?,
  beacon: Original?,
}

data Sourced<T> { value: T, source: Text }

// `time_ms` is by the provider's own clock, so that the event can be found in its video.
data Original {
  id: Text,
  label: Text,
  time_ms: Int,
  kind: Text,
  team: Text,
  player: Person?,
  position: Position?,
  outcome: Text?,
}

data Person {
  team: Text? = none,
  shirt: Int? = none,
  name: Text? = none,
  unlisted_id: Text? = none,
}

data Position { x: Metres, y: Metres }

pub fn render(merged: Timeline) -> Text {
  report = Report {
    date: merged.fixture.date,
    home: merged.fixture.home,
    away: merged.fixture.away,
    tolerance_ms: merged.timing.tolerance_ms,
    offsets: merged.timing.clocks.by_half.map((half, found) => Offset {
      half: half.name,
      beacon_ahead_ms: found.offset_ms,
      landmarks: found.landmarks,
    }),
    warnings: merged.warnings.map(warning => warning.message()),
    to_check: merged.to_check.map(found => Check {
      number: found.at + 1,
      priority: found.priority.name,
      about: found.topics.map(topic => Text(topic.name)),
    }),
    timeline: List.filled_by(merged.events.size, at => entry(at + 1, merged.events[at])),
  }

  json.encode(report) + "\n"
}

fn entry(number: Int, event: Combined) -> Entry {
  chosen = event.fields
  Entry {
    number,
    half: chosen.half.name,
    time_ms: sourced(chosen.time_ms, ms => ms),
    kind: sourced(chosen.kind, kind => Text(kind.name)),
    team: sourced(chosen.side, side => Text(side.name)),
    player: chosen.player.map(field => sourced(field, person)),
    position: chosen.spot.map(field => sourced(field, position)),
    outcome: chosen.outcome.map(field => sourced(field, outcome => Text(outcome.name))),
    arrow: event.sources.arrow().map(reported => original(reported)),
    beacon: event.sources.beacon().map(reported => original(reported)),
  }
}

fn sourced<T, U: Owned>(field: Field<T>, convert: fn(T) -> U) -> Sourced<U> {
  Sourced { value: convert(field.value), source: field.source.name }
}

fn original(event: Event) -> Original {
  Original {
    id: event.id,
    label: event.label,
    time_ms: event.time,
    kind: event.kind.name,
    team: event.side.name,
    player: event.player.map(player => person(player)),
    position: event.spot.map(spot => position(spot)),
    outcome: event.outcome.map(outcome => Text(outcome.name)),
  }
}

fn person(player: Player) -> Person {
  match player {
    :listed(member) => Person { team: member.side.name, shirt: member.shirt, name: member.name }
    :unlisted(id) => Person { unlisted_id: id }
  }
}

fn position(spot: Spot) -> Position {
  Position { x: Metres.units(spot.x), y: Metres.units(spot.y) }
}
