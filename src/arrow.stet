// Arrow's feed, which FEEDS.md describes: numbered pages, numeric codes, a running match clock, and
// a pitch on which whoever acts is attacking to the right.
import json { Json }
import time
import web
import ./corrections { Content, Flaw, Revision, Version }
import ./events { Event, Half, Kind, Reading }
import ./feed { Account, Fixture, PagingFault }
import ./pitch { Spot }
import ./players { Member, Side, TeamSheet }

data Match is Json { date: time.Date, home: Team, away: Team }
data Team is Json { name: Text, players: List<SheetEntry> }
data SheetEntry is Json { id: Int, shirt: Int, name: Text }

data Page<T> { page: Int, total: Size, items: List<T> }
Page<T: Json> is Json

data Record is Json {
  id: Int,
  seq: Int,
  period: Int,
  minute: i32,
  second: F64,
  type_id: Int,
  is_home: Bool,
  player_id: Int?,
  x: F64?,
  y: F64?,
  success: Bool?,
  own_goal: Bool = false,
}

type Correction = upsert(Upsert) | delete(Deletion)
Correction is Json { tag = :member("action") }
data Upsert { revision: Revision, event: Record }
data Deletion { revision: Revision, id: Int }

pub fn download(api: web.Client, match_id: Str) -> Account {
  details = api.get_json<Match>("/matches/{match_id}")
  sheet = TeamSheet(details.home.members(:home) + details.away.members(:away))
  published = all_pages<Record>(api, match_id, "events", record => record.version(0, sheet))
  corrected = all_pages<Correction>(api, match_id, "corrections", change => change.version(sheet))

  Account {
    fixture: Fixture { date: details.date, home: details.home.name, away: details.away.name },
    sheet,
    events: corrections.survivors(published + corrected),
  }
}

// A repeat doesn't count toward the total, or it could hide an item that's missing.
fn all_pages<T: Json + Owned>(
  api: web.Client,
  match_id: Str,
  list: Str,
  version_of: fn(T) -> Version,
) -> List<Version> {
  var versions = List<Version>(), seen = Set<(Text, Int)>(), total: Size? = none, number = 1
  loop {
    page = api.get_json<Page<T>>("/matches/{match_id}/{list}?page={number}")
    if page.page != number { fail PagingFault.wrong_page }
    if total is some(earlier) and earlier != page.total { fail PagingFault.changed }

    for item in page.items {
      version = version_of(item)
      seen.add((version.id, version.revision))
      versions.push(version)
    }

    if seen.size == page.total { return versions }
    if page.items.is_empty() or seen.size > page.total { fail PagingFault.miscounted }

    total = page.total
    number += 1
  }
}

fn Team.members(self, side: Side) -> List<(Text, Member)> {
  @players.map(entry => ("{entry.id}", Member { side, shirt: entry.shirt, name: entry.name }))
}

fn Correction.version(self, sheet: TeamSheet) -> Version {
  match self {
    :upsert(upsert) => upsert.event.version(upsert.revision, sheet)
    :delete(deletion) => Version {
      id: "{deletion.id}",
      revision: deletion.revision,
      content: :withdrawn,
    }
  }
}

fn Record.version(self, revision: Int, sheet: TeamSheet) -> Version {
  content = Content.stands(@translate(sheet)) catch flaw { Content.unreadable(flaw) }
  Version { id: "{@id}", revision, content }
}

fn Record.translate(self, sheet: TeamSheet) -> Event {
  half = events.half_numbered(@period) else fail Flaw.half
  Event {
    id: "{@id}",
    label: "type {@type_id}",
    half,
    sequence: @seq,
    time: @reading(half) else fail Flaw.time,
    kind: if @own_goal { :own_goal } else { kind_of(@type_id) },
    side: if @is_home { :home } else { :away },
    player: @player_id.map(id => sheet.player("{id}")),
    spot: @spot(),
    outcome: @success.map(is_success => if is_success { :succeeded } else { :failed }),
  }
}

// Arrow's second half starts at 45:00, however long the first one ran.
fn Record.reading(self, half: Half) -> Reading? {
  seconds = F64((Int(@minute) - half.first_minute) * 60) + @second
  Reading.of(try (seconds * 1000.0).round().to_int())
}

fn Record.spot(self) -> Spot? {
  match (@x, @y) {
    (none, none) => none
    (some(x), some(y)) => pitch.spot_at(x / 100.0, y / 100.0, if @is_home { :right } else { :left })
      else fail Flaw.position
    else => fail Flaw.position
  }
}

table kind_of(type_id: Int) -> Kind {
  1        => :pass
  2        => :throw_in
  3        => :free_kick
  4        => :corner
  5        => :kick_off
  10       => :tackle
  11       => :interception
  12       => :clearance
  13       => :foul
  20..=22  => :shot
  23       => :goal
  24       => :save
  30       => :yellow_card
  31 or 32 => :red_card
  40       => :substitution
  else     => :untranslated
}
