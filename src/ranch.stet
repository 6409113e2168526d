// Everything that has been worked out from the readings.
import unicode
import ./book { Book }
import ./history { History, follow_groups }
import ./parting { Parting, find_partings }
import ./party { ConfirmDays }
import ./readings { Log, Trough, in_order }
import ./stock { SetAside, apply_book }
import ./visits { Visit, find_visits, has_every_contact }

pub data Ranch {
  log: Log,
  visits: List<Visit>,
  history: History,
  partings: List<Parting>,
  set_aside: List<SetAside>? = none,  // the book's entries to check, if there's a book
  yards: List<Trough> = [],
}

pub fn Ranch.new(take log: Log, gap: Duration, confirm: ConfirmDays) -> Ranch {
  claim if in_order(old log.readings) { has_every_contact(result.visits, old log.readings, gap) }

  visits = find_visits(log, gap)
  history = follow_groups(log, visits, confirm)
  partings = find_partings(log, visits, history)
  Ranch { log, visits, history, partings }
}

pub fn Ranch.with_book(log: Log, book: Book, gap: Duration, confirm: ConfirmDays) -> Ranch {
  // No entry in the book loses a reading, or a contact between two of them.
  claim result.log.keeps_readings_of(log)
  claim has_every_contact(result.visits, result.log.readings, gap)

  (stocked, set_aside) = apply_book(log, book)
  Ranch { ..Ranch(stocked, gap, confirm), set_aside }
}

// The visits and the groups are found first, so they can't depend on the yards. A name that no row
// has is passed over.
pub fn Ranch.name_yards(edit self, names: [Text]) {
  // Naming a yard changes no group, and loses no contact.
  claim @history == old @history and @visits == old @visits and @log == old @log
  claim @partings == old @partings

  places = names.filter_map(name => @log.troughs.find(unicode.trim(name)))
  @yards = places.map(at => Trough.at(@log.troughs, at))
}

pub fn Ranch.has_book(self) -> Bool { @set_aside is not none }
