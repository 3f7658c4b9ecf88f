// The common language that both providers' events are translated into.
import ./pitch { Spot }
import ./players { Player, Side }

pub table Provider | title: Str {
  arrow            | "Arrow"
  beacon           | "Beacon"
}

// Extra time and a shoot-out have clocks of their own, so they count as halves too.
pub table Half | title: Str     | first_minute: Int {
  first        | "1st half"     | 0
  second       | "2nd half"     | 45
  extra_first  | "extra time 1" | 90
  extra_second | "extra time 2" | 105
  shoot_out    | "shoot-out"    | 120
}

// Both providers number the halves from 1.
pub fn half_numbered(number: Int) -> Half? { Half.all.first_where(half => Int(half) + 1 == number) }

// Kinds in one family may be two names for the same action, as when one provider's tackle is the
// other's interception.
pub type Family = delivery | defending | attempt | save | card | substitution

// A landmark is rare and happens at one clear instant, so it can be used to compare the clocks.
// Cards and substitutions are rare too, but each provider picks its own moment in the stoppage.
pub table Kind | family: Family? | is_landmark: Bool {
  kick_off     | :delivery       | true
  pass         | :delivery       | false
  throw_in     | :delivery       | false
  free_kick    | :delivery       | false
  corner       | :delivery       | true
  tackle       | :defending      | false
  interception | :defending      | false
  clearance    | :defending      | false
  foul         | :defending      | false
  shot         | :attempt        | true
  goal         | :attempt        | true
  own_goal     | :attempt        | true
  save         | :save           | false
  yellow_card  | :card           | false
  red_card     | :card           | false
  substitution | :substitution   | false
  untranslated | none            | false
}

pub type Outcome = succeeded | failed

pub const day_ms = 24 * 60 * 60 * 1000

// What a provider's own clock for a half says, in milliseconds. It may start before the kick-off
// or after it, but a reading of more than a day is in some other unit.
pub type Reading = Int where -day_ms <= it <= day_ms

pub data Event {
  id: Text,
  label: Text,  // the provider's own name for the event's type
  half: Half,
  sequence: Int,  // its place in the provider's order, which its time may contradict
  time: Reading,
  kind: Kind,
  side: Side,  // the side of the player who acted, even for an own goal
  player: Player?,
  spot: Spot?,
  outcome: Outcome?,
}

pub fn Event.is_goal(self) -> Bool { @kind is :goal | :own_goal }
