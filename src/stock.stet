// Brings the stock book into the log. The readers outrank the book, since tags get mistyped.
import ./book { Book, Entry }
import ./calendar { day_of }
import ./readings { Animal, Departure, Log, Reading, Trough, animals_by_tag, in_order }

pub type Doubt =
  | was_read(tag: Text, time: Moment, trough: Trough)  // the earliest reading against the entry
  | never_read

// An entry that's treated as if it weren't there.
pub data SetAside { entry: Entry, doubt: Doubt }

// Returns the log with the entries that stand, and the others in the book's order.
pub fn apply_book(log: Log, book: Book) -> (Log, List<SetAside>) {
  claim in_order(result.0.readings) and result.0.keeps_readings_of(log)
  claim result.0.days == log.days and if log.has_every_day() { result.0.has_every_day() }

  // An animal is only gone by an entry for its tag, and as that entry says.
  claim are_booked(result.0.departures, result.0.tags, book.entries)

  // An animal that's read after its date, under any of its tags, is never treated as gone.
  claim every reading in result.0.readings {
    if result.0.departures.get(reading.animal) is some(departure) {
      day_of(reading.time) <= departure.day
    }
  }

  // No sale or death is passed over in silence: it's followed, or else it's listed.
  claim every entry in book.entries {
    if log.days.last() is some(last_day) and entry.day <= last_day {
      is_answered(entry, result.0.tags, result.0.departures, result.1)
    }
  }

  entries = book.entries.filter(entry => entry.day <= log.last_day())
  var set_aside = List<SetAside>()
  newest_tags = follow_retags(log, entries, edit set_aside)
  var stocked = log.retagged(newest_tags)
  stocked.departures = find_departures(stocked, entries, edit set_aside)
  (stocked, set_aside.sorted_by(each => each.entry.line))
}

// Returns the newest tag for each that was replaced.
fn follow_retags(log: Log, entries: [Entry], edit set_aside: List<SetAside>) -> Map<Text, Text> {
  readings = readings_by_tag(log)
  var retags = List<(Text, Text)>(), fitted = Set<Text>()
  for entry in entries {
    new_tag = entry.new_tag() else continue
    early = readings.get(new_tag)?.first_where(reading => day_of(reading.time) < entry.day)
    late = readings.get(entry.tag)?.first_where(reading => day_of(reading.time) > entry.day)
    if (early else late) is some(reading) {
      set_aside.push(SetAside { entry, doubt: was_read(log, reading) })
    } else if not readings.has(entry.tag) and not fitted.has(entry.tag) {
      set_aside.push(SetAside { entry, doubt: :never_read })
    } else {
      retags.push((entry.tag, new_tag))
      fitted.add(new_tag)
    }
  }

  var newest_tags = Map<Text, Text>()
  for _, (tag, new_tag) in reverse retags {
    newest_tags[tag] = newest_tags.get(new_tag) else new_tag
  }

  newest_tags
}

// The log has been retagged, so an animal's readings include those of its earlier tags.
fn find_departures(
  log: Log,
  entries: [Entry],
  edit set_aside: List<SetAside>,
) -> Map<Animal, Departure> {
  claim every reading in log.readings {
    if result.get(reading.animal) is some(departure) { day_of(reading.time) <= departure.day }
  }

  claim are_booked(result, log.tags, entries)
  claim every entry in entries { is_answered(entry, log.tags, result, set_aside) }

  wearers = animals_by_tag(log.tags)
  readings = log.readings.group_by(reading => reading.animal)
  var departures = Map<Animal, Departure>()
  for done, entry in entries {
    invariant every earlier in entries[..done] {
      is_answered(earlier, log.tags, departures, set_aside)
    }

    :gone(fate) = entry.event else continue
    animal = wearers.get(entry.tag) else {
      set_aside.push(SetAside { entry, doubt: :never_read })
      continue
    }

    if readings[animal].first_where(reading => day_of(reading.time) > entry.day) is some(late) {
      set_aside.push(SetAside { entry, doubt: was_read(log, late) })
    } else {
      departures[animal] = Departure { day: entry.day, fate }
    }
  }

  departures
}

spec fn are_booked(departures: Map<Animal, Departure>, tags: [Text], entries: [Entry]) -> Bool {
  every animal, departure in departures {
    any entry in entries {
      tags.get(Int(animal)) == entry.tag
        and entry.day == departure.day
        and entry.event == :gone(departure.fate)
    }
  }
}

spec fn is_answered(
  entry: Entry,
  tags: [Text],
  departures: Map<Animal, Departure>,
  set_aside: [SetAside],
) -> Bool {
  entry.event is not :gone(_)
    or set_aside.any(each => each.entry == entry)
    or any animal, _ in departures { tags.get(Int(animal)) == entry.tag }
}

fn readings_by_tag(log: Log) -> Map<Text, List<Reading>> {
  var readings = Map<Text, List<Reading>>()
  for animal, own in take log.readings.group_by(reading => reading.animal) {
    readings[log.tags[animal]] = own
  }

  readings
}

fn was_read(log: Log, reading: Reading) -> Doubt {
  :was_read(log.tags[reading.animal], reading.time, reading.trough)
}
