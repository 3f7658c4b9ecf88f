// The timeline as tables, for an analyst to read.
import printf
import unicode
import ./disagreements { Disagreement }
import ./events { Event, Half }
import ./fields { Credit, Field }
import ./pitch { Spot }
import ./players { Player }
import ./timeline { Timeline }

pub fn render(merged: Timeline) -> Text {
  fixture = merged.fixture
  var sections: List<Text> = [
    lines(["{fixture.home} v {fixture.away}, {fixture.date}"]) + offsets(merged),
  ]
  if not merged.warnings.is_empty() {
    sections.push("WARNINGS\n" + lines(merged.warnings.map(warning => warning.message())))
  }

  sections.push("TO CHECK ON VIDEO\n" + check_table(merged))
  sections.push("TIMELINE (sources: [A] Arrow, [B] Beacon, [AB] both)\n" + timeline_table(merged))
  sections.join("\n")
}

// Names come from the providers, so they mustn't be able to start a line or control the terminal.
fn lines(texts: [Text]) -> Text {
  texts.map(text => printf.replace_control_chars(text) + "\n").join("")
}

fn offsets(merged: Timeline) -> Text {
  lines(merged.timing.clocks.by_half.map((half, found) => {
    direction = if found.offset_ms < 0 { "behind" } else { "ahead" }
    gap = "{tenths(found.offset_ms.abs() / 100)} s {direction}"
    "{half.title}: Beacon's clock is {gap}, going by {found.landmarks.with_noun("landmark", "landmarks")}"
  }))
}

fn check_table(merged: Timeline) -> Text {
  if merged.to_check.is_empty() { return "nothing\n" }

  var rows: List<List<Text>> = [["No.", "Half", "Time", "Priority", "About", "Versions"]]
  for found in merged.to_check { rows.append(check_rows(merged, found)) }
  unicode.format_table(rows, [:right, :left, :right])
}

fn check_rows(merged: Timeline, found: Disagreement) -> List<List<Text>> {
  event = merged.events[found.at]
  half = event.fields.half
  time = match_clock(half, event.fields.time_ms.value)
  about = found.topics.map(topic => topic.name).join(", ")
  [
    [
      "{found.at + 1}",
      half.title,
      time,
      found.priority.name,
      about,
      "Arrow:  {version(event.sources.arrow())}",
    ],
    ["", "", "", "", "", "Beacon: {version(event.sources.beacon())}"],
  ]
}

fn version(reported: Event?) -> Text {
  event = reported else return "nothing"
  var text = "{event.side.name} {event.kind.name}"
  if event.kind is :untranslated { text.add(" ({event.label})") }
  if event.player is some(player) { text.add(" by {person(player)}") }
  if event.spot is some(spot) { text.add(" at {position(spot)}") }
  if event.outcome is some(outcome) { text.add(", {outcome.name}") }
  text
}

fn timeline_table(merged: Timeline) -> Text {
  var rows: List<List<Text>> = [
    ["No.", "Half", "Time", "Event", "Team", "Player", "Position", "Outcome", "Arrow", "Beacon"],
  ]
  for at, event in merged.events {
    chosen = event.fields
    rows.push([
      "{at + 1}",
      chosen.half.title,
      cell(chosen.time_ms, ms => match_clock(chosen.half, ms)),
      cell(chosen.kind, kind => kind.name),
      cell(chosen.side, side => side.name),
      cell(chosen.player, person),
      cell(chosen.spot, position),
      cell(chosen.outcome, outcome => outcome.name),
      event.sources.arrow()?.id else "-",
      event.sources.beacon()?.id else "-",
    ])
  }

  unicode.format_table(rows, [:right])
}

fn cell<T>(field: Field<T>?, show: fn(T) -> Text) -> Text {
  if field is some(known) { "{show(known.value)} {mark(known.source)}" } else { "-" }
}

table mark(source: Credit) -> Str {
  :arrow  => "[A]"
  :beacon => "[B]"
  :both   => "[AB]"
}

// The time as a broadcast shows it, where the second half starts at 45:00.
fn match_clock(half: Half, time_ms: Int) -> Text {
  total_tenths = (half.first_minute * 60_000 + time_ms) / 100
  sign = if total_tenths < 0 { "-" } else { "" }
  minutes = (total_tenths.abs() / 600).zero_pad(2)
  "{sign}{minutes}:{tenths(total_tenths.abs() % 600).pad_start(4, '0')}"
}

fn person(player: Player) -> Text {
  match player {
    :listed(member) => "#{member.shirt} {member.name}"
    :unlisted(id) => "unlisted {id}"
  }
}

fn position(spot: Spot) -> Text { "({tenths(spot.x)}, {tenths(spot.y)})" }

type Tenths = Decimal(1)

fn tenths(count: Int) -> Text { Tenths.units(count).text() }
