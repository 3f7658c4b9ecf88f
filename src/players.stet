// Translates a provider's own player identifiers, by way of its team sheet, into what both
// providers can see: a side and a shirt number.
import text_search
import unicode

pub type Side = home | away

pub table opponent(side: Side) -> Side {
  :home => :away
  :away => :home
}

pub data Member { side: Side, shirt: Int, name: Text }

// An unlisted player has an identifier that isn't on the provider's team sheet.
pub type Player = listed(Member) | unlisted(id: Text)

pub fn Member.has_shirt_of(self, other: Member) -> Bool {
  @side == other.side and @shirt == other.shirt
}

// Each provider has its own identifiers, so two unlisted players are never known to be the same.
pub fn Player.is_same(self, other: Player) -> Bool {
  self is :listed(ours) and other is :listed(theirs) and ours.has_shirt_of(theirs)
}

pub type TeamSheet { by_id: Map<Text, Member> }

// This player's identifier or shirt is on the sheet twice, so two people could be taken for one.
pub data ListedTwice { id: Text }

pub fn TeamSheet.new(entries: [(Text, Member)]) -> TeamSheet {
  var by_id = Map<Text, Member>()
  for (id, member) in entries {
    if by_id.has(id) or by_id.any((_, other) => other.has_shirt_of(member)) {
      fail ListedTwice { id }
    }

    by_id[id] = member
  }

  TeamSheet { by_id }
}

pub fn TeamSheet.player(self, id: Str) -> Player {
  if @by_id.get(id) is some(member) { :listed(member) } else { :unlisted(id) }
}

// Returns the players who have the same shirt on the two sheets, but seem to be different people.
pub fn TeamSheet.name_clashes(self, other: TeamSheet) -> List<(Member, Member)> {
  var clashes = List<(Member, Member)>()
  for _, ours in @by_id {
    for _, theirs in other.by_id {
      if ours.has_shirt_of(theirs) and not names_agree(ours.name, theirs.name) {
        clashes.push((ours, theirs))
      }
    }
  }

  clashes
}

// Providers shorten, reorder and spell names differently, so it's enough that one name's last word
// is in the other.
pub fn names_agree(first: Str, second: Str) -> Bool {
  (ours, theirs) = (words_of(first), words_of(second))
  (ours.last() is some(last) and theirs.has(last))
    or (theirs.last() is some(last) and ours.has(last))
}

// Leaves out initials.
fn words_of(name: Str) -> List<Text> {
  folded = text_search.fold(name)
  unicode
    .split_where(folded, c => not unicode.is_letter(c))
    .filter(word => word.size > 1)
    .map(word => Text(word))
}
