import ./players { TeamSheet }
import ./samples { account_of, event_at, timing }

fn messages(arrow: Account, beacon: Account) -> List<Text> {
  find(arrow, beacon, timing().clocks).map(warning => warning.message())
}

test "a half with no offset is reported only if it was played" {
  expect messages(account_of([event_at(0)]), account_of([])).is_empty()
  expect messages(account_of([]), account_of([event_at(0, half: :shoot_out)]))
    == ["shoot-out: the landmarks give no clear clock offset, so nothing is paired"]
}

test "each unknown type and player is reported once" {
  odd = Event { ..event_at(0, :untranslated), label: "dribble", player: :unlisted("p7") }
  expect messages(account_of([]), account_of([odd, odd])) == [
    `Beacon's "dribble" has no translation, so it's never paired`,
    "Beacon's player p7 isn't on its team sheet",
  ]
}

fn with_number_nine(name: Str) -> Account {
  Account { ..account_of([]), sheet: TeamSheet([("1", Member { side: :home, shirt: 9, name })]) }
}

test "team sheets that give one shirt to different people are reported" {
  expect messages(with_number_nine("Sam Reed"), with_number_nine("S. Reed")).is_empty()
  expect messages(with_number_nine("Sam Reed"), with_number_nine("J. Hale"))
    == ["home #9 is Sam Reed to Arrow, but J. Hale to Beacon"]
}
