// Works out which of a provider's events survive its corrections.
import ./events { Event }

// An event that can't be translated only matters if no later correction mends or withdraws it.
pub type Content = stands(Event) | withdrawn | unreadable(Flaw)

pub table Flaw | description: LogLine {
  half         | "a period that isn't 1 to 5"
  time         | "an impossible time"
  position     | "an impossible position"
  team         | "a team that isn't playing"
  direction    | "a position in a period with no direction of play"
}

// The number of a correction.
pub type Revision = Int where it >= 1

// What a provider said about one event at one time. The first publication is revision 0.
pub data Version { id: Text, revision: Int, content: Content }
  where if content is :stands(event) { event.id == id } else { true }

pub type Unusable = contradicted(id: Text) | flawed(id: Text, Flaw)

spec fn is_latest(version: Version, versions: [Version]) -> Bool {
  every other in versions { other.id != version.id or other.revision <= version.revision }
}

// Returns the events that stand, in the provider's order. The versions may come in any order, and
// may be repeated, as they are when pages overlap.
pub fn survivors(versions: [Version]) -> List<Event> {
  // An event is there if its latest version stands, and only then, and only once.
  claim if succeeds {
    every version in versions {
      if is_latest(version, versions) and version.content is :stands(event) { result.has(event) }
    }
  }

  claim if succeeds {
    every event in result {
      any version in versions {
        is_latest(version, versions) and version.content == :stands(event)
      }
    }
  }

  claim if succeeds { has_distinct_ids(result) }
  claim if succeeds {
    every i in 1..result.size { place(result[i - 1]) <= place(result[i]) }
  }

  latest = latest_by_id(versions)
  for version in versions {
    winner = latest[version.id]
    if version.revision == winner.revision and version != winner {
      fail Unusable.contradicted(version.id)
    }
  }

  standing(latest.values()).sorted_by(event => place(event))
}

// An event that a correction adds may share its sequence number with a neighbour, so the clock
// breaks ties.
fn place(event: Event) -> (Int, Int, Int) { (Int(event.half), event.sequence, event.time) }

fn latest_by_id(versions: [Version]) -> Map<Text, Version> {
  claim every version in versions { result.has(version.id) }
  claim every id, version in result {
    version.id == id and versions.has(version) and is_latest(version, versions)
  }

  var latest = Map<Text, Version>()
  for version in versions {
    if latest.get(version.id) is some(known) and known.revision >= version.revision { continue }
    latest[version.id] = version
  }

  latest
}

fn standing(versions: [Version]) -> List<Event> {
  proved require every i in 0..versions.size {
    every j in 0..i { versions[i].id != versions[j].id }
  }

  claim if succeeds {
    holds_standing(result, versions) and has_distinct_ids(result)
  }

  var events = List<Event>()
  for version in versions {
    match version.content {
      :stands(event) => events.push(event)
      :withdrawn => {}
      :unreadable(flaw) => fail Unusable.flawed(version.id, flaw)
    }
  }

  events
}

spec fn holds_standing(events: [Event], versions: [Version]) -> Bool {
  (every version in versions {
    if version.content is :stands(event) { events.has(event) }
  })
    and every event in events {
      any version in versions { version.content == :stands(event) }
    }
}

spec fn has_distinct_ids(events: [Event]) -> Bool {
  every i in 0..events.size {
    every j in 0..i { events[i].id != events[j].id }
  }
}
