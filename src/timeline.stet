// Puts the steps together: two accounts in, and one timeline out.
import time
import ./align { Sources }
import ./clocks
import ./disagreements { Disagreement, Priority }
import ./events { Provider }
import ./feed { Account, Fixture }
import ./fields { Fields }
import ./pairing { Timing, ToleranceMs }
import ./warnings { Warning }

pub data Choices { tolerance_ms: ToleranceMs, preferred: Provider, lowest_listed: Priority }

pub data Combined { sources: Sources, fields: Fields }

pub data Timeline {
  fixture: Fixture,
  timing: Timing,
  events: List<Combined>,
  to_check: List<Disagreement>,
  warnings: List<Warning>,
}

pub data DifferentMatches { arrow: time.Date, beacon: time.Date }

spec fn Timeline.rows(self) -> [Sources] { @events.map(event => event.sources) }

pub fn build(arrow: Account, beacon: Account, choices: Choices) -> Timeline {
  claim fails == (arrow.fixture.date != beacon.fixture.date)

  // Every source event is in exactly one combined event, and each provider's order is kept.
  claim if succeeds { result.rows().filter_map(row => row.arrow()) == arrow.events }
  claim if succeeds {
    result.rows().filter_map(row => row.beacon()) == beacon.events
  }

  // Events from different halves, or beyond the tolerance that was asked for, are never paired.
  claim if succeeds {
    align.pairs_are_allowed(result.rows(), result.timing)
      and result.timing.tolerance_ms == choices.tolerance_ms
  }

  // A disagreement about a goal is always listed.
  claim if succeeds {
    disagreements.shows_goal_disputes(result.to_check, result.rows())
  }

  // No field is credited to a provider that didn't report it.
  claim if succeeds {
    every event in result.events {
      event.fields.credits_truly(event.sources, result.timing.clocks)
    }
  }

  if arrow.fixture.date != beacon.fixture.date {
    fail DifferentMatches { arrow: arrow.fixture.date, beacon: beacon.fixture.date }
  }

  timing = Timing {
    clocks: clocks.compare(arrow.events, beacon.events),
    tolerance_ms: choices.tolerance_ms,
  }

  rows = align.align(arrow.events, beacon.events, timing)
  events = rows.map(row => Combined {
    sources: row,
    fields: fields.combine(row, timing.clocks, choices.preferred),
  })

  prove events.map(event => event.sources) == rows

  Timeline {
    fixture: arrow.fixture,
    timing,
    events,
    to_check: disagreements.list(rows, choices.lowest_listed),
    warnings: warnings.find(arrow, beacon, timing.clocks),
  }
}
