// Events for the other modules' tests.
import ./events { Event, Half, Kind }
import ./pitch { Spot }
import ./players { Member, Side }

pub fn event_at(
  seconds: Int,
  kind: Kind = :pass,
  side: Side = :home,
  shirt: Int? = none,
  x: Int? = none,
  half: Half = :first,
  id: Str = "e",
) -> Event {
  Event {
    id,
    label: kind.name,
    half,
    sequence: 0,
    time: seconds * 1000,
    kind,
    side,
    player: if shirt is some(number) {
      :listed(Member { side, shirt: number, name: "Player" })
    } else {
      none
    },
    spot: x.map(metres => Spot { x: metres * 10, y: 340 }),
    outcome: none,
  }
}
