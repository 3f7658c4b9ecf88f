// Sample values for the other modules' tests.
import time
import ./clocks { Clocks, Estimate }
import ./events { Event, Half, Kind }
import ./feed { Account, Fixture }
import ./pairing { Timing }
import ./pitch { Spot }
import ./players { Member, Side, TeamSheet }

pub fn event_at(
  seconds: Int,
  kind: Kind = :pass,
  side: Side = :home,
  shirt: Int? = none,
  x: Int? = none,
  half: Half = :first,
  id: Str = "e",
) -> Event {
  Event {
    id,
    label: kind.name,
    half,
    sequence: 0,
    time: seconds * 1000,
    kind,
    side,
    player: if shirt is some(number) {
      :listed(Member { side, shirt: number, name: "Player" })
    } else {
      none
    },
    spot: x.map(metres => Spot { x: metres * 10, y: 340 }),
    outcome: none,
  }
}

// A tolerance of three seconds, with Beacon this far ahead in the two ordinary halves.
pub fn timing(ahead_seconds: Int = 0) -> Timing {
  estimate = Estimate { offset_ms: ahead_seconds * 1000, landmarks: 1 }
  by_half = Map.of_pairs([(Half.first, estimate), (Half.second, estimate)])
  Timing { clocks: Clocks { by_half }, tolerance_ms: 3000 }
}

pub fn account_of(reported: [Event]) -> Account {
  date = time.Date.of(2027, 1, 2) else panic("that's a date")
  Account {
    fixture: Fixture { date, home: "Ashby", away: "Bexley" },
    sheet: TeamSheet([]),
    events: reported,
  }
}
