// Finds the animals that stopped coming to water.
import ./absence { Absence, MissedDays, Status }
import ./calendar { Day, day_of }
import ./handing_down { hand_down_troughs }
import ./ranch { Ranch }
import ./readings { Animal, Departure, Log, Reading, Trough, in_order }
import ./watch { Watch, keep_out }
import ./watching { watch_day }

pub data Stray { absence: Absence, status: Status }

// Whether it's still unread, and the stock book doesn't say why.
pub fn Stray.is_missing(self) -> Bool { @absence.back is none and @status is not :gone(_, _) }

// Returns each absence that made an animal overdue, each that's still going on after `needed`
// whole days, whatever its status, and one for each animal that was sold or died. They're in order
// of the animals' last readings.
pub fn find_strays(ranch: Ranch, needed: MissedDays) -> List<Stray> {
  // An animal that has been unread for that long is listed, whatever its group and the readers did.
  claim if in_order(ranch.log.readings) and ranch.log.has_every_day() {
    every reading in ranch.log.readings {
      if has_stopped(ranch.log, reading.animal, needed) { is_shown(result, reading.animal) }
    }
  }

  // Nobody is overdue unless the reader that last read it worked on two days that it was absent.
  claim every stray in result { stray.is_fair(ranch.log) }

  // An animal that was sold or died is never among the missing, and no other is called gone.
  claim every stray in result { stray.agrees_with_book(ranch.log) }

  // A yard's silence holds back no alarm, except for an animal that was last read there.
  claim every stray in result { stray.absence.has_no_other_yard(ranch.yards) }

  Ranch { log, yards, .. } = ranch
  var watches = SideTable<Animal, Watch>.filled(log.tags, Watch.new()), strays = List<Stray>()
  for at, day in log.days {
    invariant every stray in strays { stray.is_fair(log) and stray.agrees_with_book(log) }
    invariant every stray in strays { stray.absence.has_no_other_yard(yards) }
    invariant keep_out(watches.items, yards)
    invariant if in_order(log.readings) {
      every number, watch in watches.items {
        if watch.last_read is some(last) {
          Int(last.animal) == number
            and log.readings.has(last)
            and at > 0
            and (day_of(last.time) == log.days[at - 1] or not watch.absent_days.is_empty())
        }
      }
    }

    invariant if in_order(log.readings) {
      every reading in log.readings {
        if log.days[..at].has(day_of(reading.time)) {
          watches.get(reading.animal) is some(watch) and watch.last_read is not none
        }
      }
    }

    if at > 0 { hand_down_troughs(edit watches, ranch, at) }
    readings = readings_by_animal(log, day)
    ended = watch_day(edit watches, ranch, at, readings)
    judged = ended.map(absence => judge(absence, log, needed))
    strays.append(judged.filter(stray => stray.status is :overdue(_)))
  }

  strays.append(still_away(watches.items, log, yards, needed))
  strays.sorted_by(stray => (stray.absence.last_read, stray.absence.animal))
}

fn still_away(watches: [Watch], log: Log, _yards: [Trough], needed: MissedDays) -> List<Stray> {
  claim every stray in result { stray.is_fair(log) and stray.agrees_with_book(log) }
  claim every watch in watches { is_shown_if_due(result, watch, log, needed) }
  claim if keep_out(watches, _yards) {
    every stray in result { stray.absence.has_no_other_yard(_yards) }
  }

  var strays = List<Stray>()
  for watch in watches {
    last = watch.last_read else continue
    if log.departures.get(last.animal) is some(departure) {
      strays.push(judge_gone(watch, departure, log, needed))
      continue
    }

    absence = watch.absence(back: none) else continue
    if log.last_day() - day_of(absence.last_read) > needed {
      strays.push(judge(absence, log, needed))
    }
  }

  strays
}

spec fn is_shown_if_due(strays: [Stray], watch: Watch, log: Log, needed: Int) -> Bool {
  if watch.last_read is some(last)
      and not watch.absent_days.is_empty()
      and log.days.last() is some(last_day) {
    if day_of(last.time) + needed < last_day { is_shown(strays, last.animal) }
  }
}

spec fn has_stopped(log: Log, animal: Animal, needed: Int) -> Bool {
  log.days.last() is some(last_day) and every reading in log.readings {
    if reading.animal == animal { day_of(reading.time) + needed < last_day }
  }
}

spec fn is_shown(strays: [Stray], animal: Animal) -> Bool {
  any stray in strays {
    stray.absence.animal == animal and stray.absence.back is none
  }
}

spec fn Stray.is_fair(self, log: Log) -> Bool {
  if @status is :overdue(_) {
    @absence.days.count(absent => log.heard.has((@absence.last_trough, absent.day))) >= 2
  }
}

spec fn Stray.agrees_with_book(self, log: Log) -> Bool {
  match @status {
    :gone(departure, _) => log.departures.get(@absence.animal) == departure
    else => @absence.back is not none or not log.departures.has(@absence.animal)
  }
}

fn judge(take absence: Absence, log: Log, needed: MissedDays) -> Stray {
  claim if (old absence).has_last_trough() { result.is_fair(log) }

  status = absence.status(log, needed)
  Stray { absence, status }
}

// Only the days before its date can have made it overdue.
fn judge_gone(watch: Watch, departure: Departure, log: Log, needed: MissedDays) -> Stray {
  absence = watch.absence_before(departure.day) else panic("it was read")
  since: Day? = if absence.status(log, needed) is :overdue(day) { day } else { none }
  Stray { absence, status: :gone(departure, since) }
}

fn readings_by_animal(log: Log, day: Day) -> SideTable<Animal, List<Reading>> {
  claim result.items.size == log.tags.size
  claim every reading in log.readings_on(day) {
    result.get(reading.animal) is some(own) and not own.is_empty()
  }

  claim every number, own in result.items {
    every reading in own {
      Int(reading.animal) == number and log.readings_on(day).has(reading)
    }
  }

  var readings = SideTable<Animal, List<Reading>>.filled(log.tags, [])
  for reading in log.readings_on(day) { readings[reading.animal].push(reading) }
  readings
}
