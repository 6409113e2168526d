// Brings the stock book into the log. The readers outrank the book, since tags get mistyped.
import ./book { Book, Entry }
import ./calendar { day_of }
import ./readings { Animal, Departure, Log, Reading, Trough }

pub type Doubt =
  | was_read(tag: Text, time: Moment, trough: Trough)  // the earliest reading against the entry
  | never_read

// An entry that's treated as if it weren't there.
pub data SetAside { entry: Entry, doubt: Doubt }

// Returns the log with the entries that stand, and the others in the book's order.
pub fn apply_book(log: Log, book: Book) -> (Log, List<SetAside>) {
  entries = book.entries.filter(entry => entry.day <= log.last_day())
  var set_aside = List<SetAside>()
  newest_tags = follow_retags(log, entries, edit set_aside)
  var stocked = log.retagged(newest_tags)
  stocked.departures = find_departures(stocked, entries, edit set_aside)
  (stocked, set_aside.sorted_by(each => each.entry.line))
}

// Returns the newest tag for each that was replaced.
fn follow_retags(log: Log, entries: [Entry], edit set_aside: List<SetAside>) -> Map<Text, Text> {
  readings = readings_by_tag(log)
  var retags = List<(Text, Text)>(), fitted = Set<Text>()
  for entry in entries {
    new_tag = entry.new_tag() else continue
    early = readings.get(new_tag)?.first_where(reading => day_of(reading.time) < entry.day)
    late = readings.get(entry.tag)?.first_where(reading => day_of(reading.time) > entry.day)
    if (early else late) is some(reading) {
      set_aside.push(SetAside { entry, doubt: was_read(log, reading) })
    } else if not readings.has(entry.tag) and not fitted.has(entry.tag) {
      set_aside.push(SetAside { entry, doubt: :never_read })
    } else {
      retags.push((entry.tag, new_tag))
      fitted.add(new_tag)
    }
  }

  var newest_tags = Map<Text, Text>()
  for _, (tag, new_tag) in reverse retags {
    newest_tags[tag] = newest_tags.get(new_tag) else new_tag
  }

  newest_tags
}

// The log has been retagged, so an animal's readings include those of its earlier tags.
fn find_departures(
  log: Log,
  entries: [Entry],
  edit set_aside: List<SetAside>,
) -> Map<Animal, Departure> {
  readings = readings_by_tag(log)
  var departures = Map<Animal, Departure>()
  for entry in entries {
    :gone(fate) = entry.event else continue
    own = readings.get(entry.tag) else {
      set_aside.push(SetAside { entry, doubt: :never_read })
      continue
    }

    if own.first_where(reading => day_of(reading.time) > entry.day) is some(late) {
      set_aside.push(SetAside { entry, doubt: was_read(log, late) })
    } else {
      departures[own[0].animal] = Departure { day: entry.day, fate }
    }
  }

  departures
}

fn readings_by_tag(log: Log) -> Map<Text, List<Reading>> {
  var readings = Map<Text, List<Reading>>()
  for animal, own in take log.readings.group_by(reading => reading.animal) {
    readings[log.tags[animal]] = own
  }

  readings
}

fn was_read(log: Log, reading: Reading) -> Doubt {
  :was_read(log.tags[reading.animal], reading.time, reading.trough)
}
