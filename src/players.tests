fn entry(id: Str, side: Side, shirt: Int, name: Str = "Sam Reed") -> (Text, Member) {
  (id, Member { side, shirt, name })
}

test "players are the same by side and shirt, whatever their identifiers and spellings" {
  ours = TeamSheet([entry("1", :home, 9), entry("2", :away, 9), entry("3", :home, 10)])
  theirs = TeamSheet([entry("2", :home, 9, "S. Reed")])
  expect ours.player("1").is_same(theirs.player("2"))
  expect not ours.player(each("2", "3")).is_same(theirs.player("2"))
}

test "an identifier that isn't on the sheet is kept, and matches nobody" {
  stranger = TeamSheet([]).player("77")
  expect stranger == :unlisted("77")
  expect not stranger.is_same(stranger)
}

test "a sheet that repeats an identifier or a shirt is refused" {
  expect TeamSheet([entry("1", :home, 9), entry("1", :away, 4)]) fails ListedTwice { id: "1" }
  expect TeamSheet([entry("1", :home, 9), entry("2", :home, 9)]) fails ListedTwice { id: "2" }
}

test names_agree {
  "Sam Reed", "S. REED"      => true
  "Sam Reed", "Reed, S."     => true
  "José Muñoz", "J. Munoz"   => true
  "Kim Min-su", "Min-Su Kim" => true
  "Sam Reed", "Sam Hale"     => false
  "Reed, S.", "Hale, S."     => false
  "Sam Reed", ""             => false
}
