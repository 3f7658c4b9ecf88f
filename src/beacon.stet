// Beacon's feed, which FEEDS.md describes: pages linked by cursors, named types, times from the
// start of each half's video, and metres from the centre spot as the camera sees them.
import json { Json }
import time
import web
import ./corrections { Content, Flaw, Revision, Version }
import ./events { Event, Half, Kind, Outcome, Reading }
import ./feed { Account, Fixture, PagingFault }
import ./pitch { Direction, Spot }
import ./players { Member, Side, TeamSheet }

data Game { date: time.Date, pitch: Ground, home_attacks: List<Direction>, home: Team, away: Team }
  where home.id != away.id, "the two teams have the same id"

Game is Json { casing = :camel }

data Ground is Json { length: Metres, width: Metres }
type Metres = F64 where it > 0.0
data Team is Json { id: Text, name: Text, lineup: List<LineupEntry> }
data LineupEntry is Json { id: Text, jersey: Int, name: Text }

// Only an explicit null marks the last page, so a page that has lost its link can't end the list.
data Page<T> { items: List<T>, next: Text?? }
Page<T: Json> is Json

data Action is Json {
  id: Text,
  index: Int,
  period: Int,
  ms: Int,
  name: Text,
  result: Text?,
  team: Text,
  player: Text?,
  at: (F64, F64)?,
}

type Amendment = revised(Revised) | retracted(Retracted)
Amendment is Json { tag = :member("status") }
data Revised { version: Revision, action: Action }
data Retracted { version: Revision, id: Text }

pub fn download(api: web.Client, game_id: Str) -> Account {
  game = api.get_json<Game>("/games/{game_id}")
  sheet = TeamSheet(game.home.members(:home) + game.away.members(:away))
  published =
    all_pages<Action>(api, game_id, "actions").map(action => action.version(0, game, sheet))
  corrected =
    all_pages<Amendment>(api, game_id, "amendments").map(change => change.version(game, sheet))

  Account {
    fixture: Fixture { date: game.date, home: game.home.name, away: game.away.name },
    sheet,
    events: corrections.survivors(published + corrected),
  }
}

fn all_pages<T: Json + Owned>(api: web.Client, game_id: Str, list: Str) -> List<T> {
  var items = List<T>(), cursors = Set<Text>()
  var page = api.get_json<Page<T>>("/games/{game_id}/{list}")
  loop {
    items.append(take page.items)
    link = page.next else fail PagingFault.unlinked
    cursor = link else return items
    if not cursors.add(cursor) { fail PagingFault.circular }

    page = api.get_json<Page<T>>("/games/{game_id}/{list}?cursor={cursor}")
  }
}

fn Team.members(self, side: Side) -> List<(Text, Member)> {
  @lineup.map(entry => (entry.id, Member { side, shirt: entry.jersey, name: entry.name }))
}

fn Amendment.version(self, game: Game, sheet: TeamSheet) -> Version {
  match self {
    :revised(revised) => revised.action.version(revised.version, game, sheet)
    :retracted(retracted) => Version {
      id: retracted.id,
      revision: retracted.version,
      content: :withdrawn,
    }
  }
}

fn Action.version(self, revision: Int, game: Game, sheet: TeamSheet) -> Version {
  content = Content.stands(@translate(game, sheet)) catch flaw { Content.unreadable(flaw) }
  Version { id: @id, revision, content }
}

fn Action.translate(self, game: Game, sheet: TeamSheet) -> Event {
  half = events.half_numbered(@period) else fail Flaw.half
  kind = kind_of(@name, @result else "")
  credited = game.side_of(@team) else fail Flaw.team
  Event {
    id: @id,
    label: if @result is some(ending) { "{@name}/{ending}" } else { @name },
    half,
    sequence: @index,
    time: Reading.of(@ms) else fail Flaw.time,
    kind,
    // Beacon credits an own goal to the team that gains by it.
    side: if kind is :own_goal { players.opponent(credited) } else { credited },
    player: @player.map(id => sheet.player(id)),
    spot: if @at is some((x, y)) { game.spot(half, x, y) } else { none },
    outcome: outcome_of(@result else ""),
  }
}

fn Game.side_of(self, team_id: Str) -> Side? {
  if team_id == @home.id { :home } else if team_id == @away.id { :away } else { none }
}

fn Game.spot(self, half: Half, x: F64, y: F64) -> Spot {
  direction = @home_attacks.get(Int(half)) else fail Flaw.direction
  pitch.spot_at(x / @pitch.length + 0.5, y / @pitch.width + 0.5, direction) else fail Flaw.position
}

// A goal comes first, because a corner or a free kick can go straight in.
table kind_of(name: Str, ending: Str) -> Kind {
  "own_goal"                       | _                              => :own_goal
  _                                | "goal"                         => :goal
  "kickoff"                        | _                              => :kick_off
  "pass" or "cross" or "goal_kick" | _                              => :pass
  "throw_in"                       | _                              => :throw_in
  "free_kick"                      | _                              => :free_kick
  "corner"                         | _                              => :corner
  "challenge"                      | _                              => :tackle
  "interception"                   | _                              => :interception
  "clearance"                      | _                              => :clearance
  "foul"                           | _                              => :foul
  "shot" or "penalty"              | "wide" or "blocked" or "saved" => :shot
  "save"                           | _                              => :save
  "card"                           | "yellow"                       => :yellow_card
  "card"                           | "second_yellow" or "red"       => :red_card
  "substitution"                   | _                              => :substitution
  _                                | _                              => :untranslated
}

table outcome_of(ending: Str) -> Outcome? {
  "complete" or "won"    => :succeeded
  "incomplete" or "lost" => :failed
  else                   => none
}
