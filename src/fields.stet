// Chooses each field of a combined event, and records whose word it is.
import ./align { Sources }
import ./clocks { Clocks }
import ./events { Event, Half, Kind, Outcome, Provider }
import ./pitch { Spot }
import ./players { Player, Side }

pub type Credit = arrow | beacon | both

pub data Field<T> { value: T, source: Credit }

// Paired events are always in the same half, so it has no source of its own.
pub data Fields {
  half: Half,
  time_ms: Field<Int>,  // by Arrow's clock
  kind: Field<Kind>,
  side: Field<Side>,
  player: Field<Player>?,
  spot: Field<Spot>?,
  outcome: Field<Outcome>?,
}

// Whether every field that names this provider as a source has the value that it reported.
spec fn Fields.quotes(self, provider: Credit, event: Event?, time_ms: Int?) -> Bool {
  names = [provider, Credit.both]
  (not names.has(@time_ms.source) or time_ms == @time_ms.value)
    and (not names.has(@kind.source) or event?.kind == @kind.value)
    and (not names.has(@side.source) or event?.side == @side.value)
    and (if @spot is some(spot) and names.has(spot.source) { event?.spot == spot.value })
    and (if @outcome is some(outcome) and names.has(outcome.source) {
      event?.outcome == outcome.value
    })
    and if @player is some(player) and names.has(player.source) {
      event?.player is some(reported) and is_one_player(reported, player.value)
    }
}

spec fn is_one_player(first: Player, second: Player) -> Bool {
  first == second
    or (first is :listed(a) and second is :listed(b) and a.side == b.side and a.shirt == b.shirt)
}

pub spec fn Fields.credits_truly(self, row: Sources, clocks: Clocks) -> Bool {
  @quotes(:arrow, row.arrow(), row.arrow().map(event => Int(event.time)))
    and @quotes(:beacon, row.beacon(), row.beacon().map(event => clocks.adjusted_time(event)))
}

pub fn combine(row: Sources, clocks: Clocks, preferred: Provider) -> Fields {
  claim result.credits_truly(row, clocks)

  match row {
    :arrow_only(event) => reported(event, event.time, :arrow)
    :beacon_only(event) => reported(event, clocks.adjusted_time(event), :beacon)
    :both(arrow, beacon) => {
      by_arrow = reported(arrow, arrow.time, :arrow)
      by_beacon = reported(beacon, clocks.adjusted_time(beacon), :beacon)
      match preferred {
        :arrow => by_arrow.backed_by(by_beacon)
        :beacon => by_beacon.backed_by(by_arrow)
      }
    }
  }
}

fn reported(event: Event, time_ms: Int, source: Credit) -> Fields {
  Fields {
    half: event.half,
    time_ms: Field { value: time_ms, source },
    kind: Field { value: event.kind, source },
    side: Field { value: event.side, source },
    player: event.player.map(value => Field { value, source }),
    spot: event.spot.map(value => Field { value, source }),
    outcome: event.outcome.map(value => Field { value, source }),
  }
}

// The other provider fills gaps only if it agrees on what happened and to whom. Otherwise a foul
// could gain a tackle's outcome, or a player from the other team.
fn Fields.backed_by(self, other: Fields) -> Fields {
  may_fill = @kind.value == other.kind.value and @side.value == other.side.value
  Fields {
    half: @half,
    time_ms: @time_ms.confirmed_if(@time_ms.value == other.time_ms.value),
    kind: @kind.confirmed_if(@kind.value == other.kind.value),
    side: @side.confirmed_if(@side.value == other.side.value),
    player: merge(@player, other.player, may_fill, (ours, theirs) => ours.is_same(theirs)),
    spot: merge(@spot, other.spot, may_fill, (ours, theirs) => ours == theirs),
    outcome: merge(@outcome, other.outcome, may_fill, (ours, theirs) => ours == theirs),
  }
}

fn merge<T: Copy>(
  first: Field<T>?,
  second: Field<T>?,
  may_fill: Bool,
  agree: fn(T, T) -> Bool,
) -> Field<T>? {
  chosen = first else return if may_fill { second } else { none }
  chosen.confirmed_if(second is some(other) and agree(chosen.value, other.value))
}

fn Field.confirmed_if(take self, is_agreed: Bool) -> Field<T> {
  if is_agreed { Field { ..self, source: :both } } else { self }
}
