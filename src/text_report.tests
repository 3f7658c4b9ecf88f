import ./samples { account_of, event_at }
import ./timeline { Choices }

test match_clock {
  :first, 0         => "00:00.0"
  :first, -1250     => "-00:01.2"
  :first, 2_819_999 => "46:59.9"
  :second, 61_500   => "46:01.5"
  :extra_second, 0  => "105:00.0"
}

const goals_only = Choices { tolerance_ms: 3000, preferred: :arrow, lowest_listed: :goal }

test "a goal is shown even where the preferred provider's shot is in the timeline" {
  arrow = account_of([event_at(0, :kick_off), event_at(60, :shot)])
  beacon = account_of([event_at(0, :kick_off), event_at(60, :goal)])
  expect render(timeline.build(arrow, beacon, goals_only)).contains("""
    No.  Half         Time  Priority  About  Versions
      2  1st half  01:00.0  goal      kind   Arrow:  home shot
                                             Beacon: home goal
    """)
}

test "a provider's text can't forge a line or reach the terminal" {
  hostile = "x\nFORGED\u{1b}[2J"
  var account = account_of([
    Event { ..event_at(0, :untranslated, id: hostile), label: hostile, player: :unlisted(hostile) },
  ])
  account.fixture.home = hostile
  text = render(timeline.build(account, account, Choices { ..goals_only, lowest_listed: :minor }))
  expect not text.contains("\nFORGED") and not text.contains("\u{1b}")
}
