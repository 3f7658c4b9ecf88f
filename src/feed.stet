// What downloading a match gives, from either provider.
import time
import ./events { Event, Half }
import ./players { TeamSheet }

pub data Fixture { date: time.Date, home: Text, away: Text }

// One provider's account of a match: corrected, translated, and in that provider's order.
pub data Account { fixture: Fixture, sheet: TeamSheet, events: List<Event> }

pub fn Account.covers(self, half: Half) -> Bool { @events.any(event => event.half == half) }

// The ways that pages can fail to add up to a whole list.
pub table PagingFault | description: LogLine {
  wrong_page          | "it sent a page that wasn't the one asked for"
  changed             | "the list changed during the download, so try again"
  miscounted          | "the pages don't add up to the total that it gave"
  circular            | "the pages go round in a circle"
  unlinked            | "a page doesn't say whether another follows"
}
