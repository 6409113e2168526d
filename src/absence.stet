// Judges one animal's absence: whether it's overdue, and if not, why nobody can tell.
import ./calendar { Day }
import ./readings { Animal, Departure, Log, Trough }
import ./roster { Group }

// How many missed days make an animal overdue. One is never enough.
pub type MissedDays = Int where it >= 2, "must be at least 2"

// A logged day on which the animal wasn't read.
pub data AbsentDay {
  day: Day,
  group_drank: Bool,
  troughs: List<Trough>,  // where the animal might have been drinking
}

pub data Absence {
  animal: Animal,
  group: Group?,      // the last one that it was in
  judged_by: Group?,  // what has become of that group, unless it has broken up
  last_read: Moment,
  last_trough: Trough,
  habit: Size,            // how many days it usually skipped before this
  days: List<AbsentDay>,  // in order
  back: Day?,
}

pub spec fn Absence.has_last_trough(self) -> Bool {
  every absent in @days { absent.troughs.has(@last_trough) }
}

// The only yard that has a say in any of these days is one that last read the animal.
pub spec fn have_no_other_yard(days: [AbsentDay], yards: [Trough], last: Trough) -> Bool {
  every absent in days {
    every trough in absent.troughs { trough == last or not yards.has(trough) }
  }
}

pub spec fn Absence.has_no_other_yard(self, yards: [Trough]) -> Bool {
  have_no_other_yard(@days, yards, @last_trough)
}

pub type Status =
  | overdue(since: Day)
  | silent_readers(List<Trough>)
  | usually_skips(days: Size)  // only its habit keeps it from being overdue
  | group_away
  | group_broke_up
  | no_group
  | gone(Departure, overdue_since: Day?)  // sold or dead, and perhaps overdue before that

// A reader that died or was mended partway through a day still logged something on it, so it has to
// have been heard from on the days either side too. That also rules out the log's unfinished last
// day.
fn reader_worked(log: Log, trough: Trough, day: Day) -> Bool {
  [day - 1, day, day + 1].all(each => was_heard(log, trough, each))
}

fn was_heard(log: Log, trough: Trough, day: Int) -> Bool {
  Day.of(day) is some(valid) and log.heard.has((trough, valid))
}

fn is_missed(log: Log, absent: AbsentDay) -> Bool {
  absent.group_drank and absent.troughs.all(trough => reader_worked(log, trough, absent.day))
}

spec fn counts_against_it(log: Log, absent: AbsentDay) -> Bool {
  absent.group_drank and every trough in absent.troughs {
    every day in absent.day - 1..=absent.day + 1 {
      Day.of(day) is some(valid) and log.heard.has((trough, valid))
    }
  }
}

// Returns the day on which the animal became overdue, if it did.
pub fn overdue_since(log: Log, days: [AbsentDay], needed: MissedDays) -> Day? {
  // It's overdue just when its group drank on enough days with all of their readers working.
  claim (result is not none) == (days.count(absent => counts_against_it(log, absent)) >= needed)

  // One missed day is never enough.
  claim if days.size <= 1 { result is none }

  // Nor is any number of days on each of which one of its readers logged nothing.
  claim if days.all(
    absent => absent.troughs.any(trough => not log.heard.has((trough, absent.day)))
  ) {
    result is none
  }

  missed = days.filter(absent => is_missed(log, absent))
  missed.get(needed - 1)?.day
}

pub fn Absence.status(self, log: Log, at_least: MissedDays) -> Status {
  spec missed = @days.count(absent => counts_against_it(log, absent))
  claim (result is :overdue(_)) == (missed >= at_least and missed >= 2 * @habit + 2)

  // One missed reading joins two usual skips and the day between them. That's never enough.
  claim if @days.count(absent => absent.group_drank) <= @habit + 1 + @habit {
    result is not :overdue(_)
  }

  needed = max(at_least, 2 * @habit + 2)
  if overdue_since(log, @days, needed) is some(day) { return :overdue(day) }

  var silent = List<Trough>()
  for absent in @days {
    for trough in absent.troughs {
      is_unfinished = absent.day == log.last_day() and was_heard(log, trough, absent.day - 1)
      if not is_unfinished and not reader_worked(log, trough, absent.day) {
        silent.push_unique(trough)
      }
    }
  }

  if not silent.is_empty() { return :silent_readers(silent.sorted()) }
  if overdue_since(log, @days, at_least) is not none { return :usually_skips(@habit) }
  if @group is none { return :no_group }
  if @judged_by is none { :group_broke_up } else { :group_away }
}
