// Things that the program couldn't translate or line up, which make a timeline less trustworthy.
import ./clocks { Clocks }
import ./events { Event, Half, Provider }
import ./feed { Account }
import ./players { Member }

pub type Warning =
  | no_offset(Half)
  | name_clash(arrow: Member, beacon: Member)
  | unknown_type(Provider, label: Text)
  | unknown_player(Provider, id: Text)

pub fn find(arrow: Account, beacon: Account, clocks: Clocks) -> List<Warning> {
  var found = List<Warning>()
  for half in Half.all {
    was_played = arrow.covers(half) or beacon.covers(half)
    if was_played and not clocks.by_half.has(half) { found.push(:no_offset(half)) }
  }

  for (ours, theirs) in arrow.sheet.name_clashes(beacon.sheet) {
    found.push(:name_clash(ours, theirs))
  }

  found + unknowns(:arrow, arrow.events) + unknowns(:beacon, beacon.events)
}

fn unknowns(provider: Provider, reported: [Event]) -> List<Warning> {
  var found = List<Warning>()
  for event in reported {
    if event.kind is :untranslated { found.push_unique(:unknown_type(provider, event.label)) }
    if event.player is some(:unlisted(id)) { found.push_unique(:unknown_player(provider, id)) }
  }

  found
}

pub fn Warning.message(self) -> Text {
  match self {
    :no_offset(half) =>
      "{half.title}: the landmarks give no clear clock offset, so nothing is paired"
    :name_clash(arrow, beacon) =>
      "{arrow.side.name} #{arrow.shirt} is {arrow.name} to Arrow, but {beacon.name} to Beacon"
    :unknown_type(provider, label) =>
      "{provider.title}'s \"{label}\" has no translation, so it's never paired"
    :unknown_player(provider, id) => "{provider.title}'s player {id} isn't on its team sheet"
  }
}
