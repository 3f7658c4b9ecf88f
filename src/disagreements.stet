// Finds what the providers disagree about, and what an analyst should check first.
import ./align { Sources }
import ./events { Event }
import ./players { Player }

// `omission` means that no counterpart was found in the other feed.
pub type Topic = omission | kind | team | player | position | outcome

// The most urgent comes first.
pub type Priority = goal | major | minor

// `at` is a position in the timeline.
pub data Disagreement { at: Size, priority: Priority, topics: List<Topic> }

// Whether either provider reports a goal that the other doesn't confirm in every detail.
pub spec fn disputes_goal(row: Sources) -> Bool {
  match row {
    :arrow_only(event) | :beacon_only(event) => event.kind is :goal | :own_goal
    :both(arrow, beacon) => (arrow.kind is :goal | :own_goal or beacon.kind is :goal | :own_goal)
      and not is_same_goal(arrow, beacon)
  }
}

spec fn is_same_goal(arrow: Event, beacon: Event) -> Bool {
  has_same_scorer = match (arrow.player, beacon.player) {
    (none, none) => true
    (some(:listed(a)), some(:listed(b))) =>
      a.side == b.side and a.shirt == b.shirt and players.names_agree(a.name, b.name)
    else => false
  }

  is_elsewhere = arrow.spot is some(a)
    and beacon.spot is some(b)
    and (a.x - b.x) * (a.x - b.x) + (a.y - b.y) * (a.y - b.y) > 100 * 100
  arrow.kind == beacon.kind and arrow.side == beacon.side and has_same_scorer and not is_elsewhere
}

pub spec fn shows_goal_disputes(listed: [Disagreement], rows: [Sources]) -> Bool {
  every at, row in rows {
    if disputes_goal(row) {
      any found in listed { found.at == at and found.priority is :goal }
    }
  }
}

// Lists the disagreements down to the `lowest` priority, by priority and then in the match's order.
pub fn list(rows: [Sources], lowest: Priority) -> List<Disagreement> {
  claim shows_goal_disputes(result, rows)

  var listed = List<Disagreement>()
  for at, row in rows {
    invariant shows_goal_disputes(listed, rows[..at])

    found = Disagreement { at, priority: priority_of(row), topics: topics_of(row) }
    if not found.topics.is_empty() and Int(found.priority) <= Int(lowest) { listed.push(found) }
  }

  listed.sorted_by(found => Int(found.priority))
}

fn priority_of(row: Sources) -> Priority {
  if row.any(event => event.is_goal()) {
    :goal
  } else if row.any(event => event.kind.family is some(:attempt | :card | :substitution)) {
    :major
  } else {
    :minor
  }
}

fn topics_of(row: Sources) -> List<Topic> {
  :both(arrow, beacon) = row else return [:omission]

  var topics = List<Topic>()
  if arrow.kind != beacon.kind { topics.push(:kind) }
  if arrow.side != beacon.side { topics.push(:team) }
  if players_differ(arrow, beacon) { topics.push(:player) }
  if arrow.spot is some(ours) and beacon.spot is some(theirs) and not ours.is_near(theirs) {
    topics.push(:position)
  }

  if arrow.outcome is some(ours) and beacon.outcome is some(theirs) and ours != theirs {
    topics.push(:outcome)
  }

  topics
}

fn players_differ(arrow: Event, beacon: Event) -> Bool {
  if arrow.is_goal() or beacon.is_goal() { return scorers_differ(arrow.player, beacon.player) }

  arrow.player is some(ours) and beacon.player is some(theirs) and not ours.is_same(theirs)
}

// A scorer shouldn't rest on one provider's word, or on a shirt that the team sheets give to
// different people.
fn scorers_differ(arrow: Player?, beacon: Player?) -> Bool {
  match (arrow, beacon) {
    (none, none) => false
    (some(:listed(ours)), some(:listed(theirs))) =>
      not (ours.has_shirt_of(theirs) and players.names_agree(ours.name, theirs.name))
    else => true
  }
}
