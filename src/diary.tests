// Checks the strays of whole made-up ranches against a plain diary of each animal's days, taking
// their groups as given. Days are positions in the log.
import ./absence { MissedDays }
import ./calendar { Day, day_of }
import ./herds { Herds, Shuffles, Yards, shuffled_days }
import ./ranch { Ranch }
import ./readings { Animal, Log, Trough }
import ./roster { Group, Roster }
import ./sketch { day, ranch_of, times }
import ./strays { FewMissedDays, find_strays }

// Where each animal was read on each day, and the members of the group that it's judged by.
data Diary {
  troughs: List<List<List<Trough>>>,
  company: List<List<List<Animal>>>,
  apart: List<Apart>,
}

// On these days, some animals were apart from the group that they were still judged by.
data Apart { animals: List<Animal>, days: List<Int>, since: Int }

fn spells_apart(ranch: Ranch) -> List<Apart> {
  log = ranch.log
  rosters = ranch.history.rosters
  positions = List.filled_by(log.days.size, at => at)
  ranch.history.changes.filter_map(change => {
    (:split(from, _) | :moved(from, _) | :left(from)) = change.kind else return none
    since = try log.days.find(change.since)
    confirmed = try log.days.find(change.day)
    leaver = change.animals[0]
    rest = members_of(log, rosters[confirmed - 1], from).filter(each => {
      not change.animals.has(each)
        and not rosters[confirmed].are_together(each, leaver)
        and not log.is_gone(each, change.day)
    })

    if rest.is_empty() { return none }
    attended = ranch.visits.filter(visit => visit.animals.any(each => change.animals.has(each)))
    days = positions.filter(at => {
      if at >= confirmed {
        return rosters[confirmed..at + 1].all(roster => roster.group_of[leaver] is none)
      }

      confirmed - at < 14 and not attended.any(visit => {
        log.days[at] <= visit.day < change.since and visit.animals.any(each => rest.has(each))
      })
    })

    sold_meanwhile = attended.flat_map(visit => visit.animals.filter(each => {
      log.is_gone(each, change.day)
        and days.any(at => log.days[at] == visit.day and rosters[at].group_of[each] == from)
    }))

    Apart { animals: change.animals + sold_meanwhile, days, since }
  })
}

fn diary_of(ranch: Ranch) -> Diary {
  log = ranch.log
  troughs = log.animals().map(animal => log.days.map(each => {
    own = log.readings.filter(reading => reading.animal == animal and day_of(reading.time) == each)
    own.map(reading => reading.trough)
  }))

  company = log.animals().map(animal => {
    var group: Group? = none, members = List<List<Animal>>(), last_seen_with = List<Animal>()
    var last_read = log.days[0]
    for at, roster in ranch.history.rosters {
      for change in ranch.history.changes.filter(change => change.day == log.days[at]) {
        if change.kind is :merged(from, into) and group == from { group = into }
      }

      group = roster.group_of[animal] else group
      if members_of(log, roster, group).is_empty() {
        group = formed_again(ranch, last_seen_with, last_read, at) else group
      }

      members.push(members_of(log, roster, group))
      if not troughs[Int(animal)][at].is_empty() {
        last_seen_with = members[at]
        last_read = log.days[at]
      }
    }

    members
  })

  Diary { troughs, company, apart: spells_apart(ranch) }
}

fn members_of(log: Log, roster: Roster, group: Group?) -> List<Animal> {
  log.animals().filter(each => group is not none and roster.group_of[each] == group)
}

// A group that over half of the mob formed after that day, if it's there on the day at `at`.
fn formed_again(ranch: Ranch, mob: [Animal], after: Day, at: Int) -> Group? {
  for change in ranch.history.changes {
    :formed(first) = change.kind else continue
    founders = mob.count(each => change.animals.has(each))
    if change.day <= after or founders <= mob.size - founders { continue }
    group = ranch.history.successors(ranch.log.days[at]).get(first) else first
    if not members_of(ranch.log, ranch.history.rosters[at], group).is_empty() { return group }
  }

  none
}

fn Diary.was_read(self, animal: Animal, at: Int) -> Bool {
  not @troughs[Int(animal)][at].is_empty()
}

fn Diary.group_drank(self, animal: Animal, at: Int) -> Bool {
  others = @company[Int(animal)][at].filter(other => other != animal)
  came = others.count(other => @was_read(other, at))
  came > 0 and came >= others.size - came
}

// The troughs at which the animal or its group was read on these days. The other part of a parted
// group only counts if the animal has been unread ever since.
fn Diary.used(self, animal: Animal, days: [Int], last_read: Int) -> List<Trough> {
  days.flat_map(at => {
    known = @apart.filter(apart => apart.days.has(at) and last_read >= min(at, apart.since))
    part = @company[Int(animal)][at].filter(each => {
      known.all(apart => apart.animals.has(each) == apart.animals.has(animal))
    })

    (part + [animal]).flat_map(each => @troughs[Int(each)][at])
  })
}

fn all_worked(log: Log, troughs: [Trough], at: Int) -> Bool {
  today = log.days[at]
  troughs.all(trough => [-1, 0, 1].all(offset => log.heard.has((trough, today + offset))))
}

fn model_habit(skips: [Int]) -> Int { skips.last_items(3).sorted()[1] }

fn enough(skips: [Int], needed: Int) -> Int { max(needed, 2 * model_habit(skips) + 2) }

// Of the days between two readings, those on which the group didn't drink are hidden.
fn add_skip(edit skips: List<Int>, days_between: Int, skipped: [Int]) {
  has_hidden_day = skipped.size < days_between
  skips.push(if has_hidden_day { max(skipped.size, model_habit(skips)) } else { skipped.size })
}

// Which troughs excuse an animal is left open between two plain limits, which meet whenever every
// reader works. At least it's those of the last week, and at most it's all of the ranch's. A yard
// is in neither, unless that's where the animal was last read.
fn expect_timely_alarms(ranch: Ranch, needed: MissedDays) {
  log = ranch.log
  diary = diary_of(ranch)
  strays = find_strays(ranch, needed)
  positions = List.filled_by(log.days.size, at => at)
  every_trough = List.filled_by(log.troughs.size, at => Trough.at(log.troughs, at))
  outside_yards = every_trough.filter(trough => not ranch.yards.has(trough))
  for animal in log.animals() {
    departure = log.departures.get(animal)
    var skips: List<Int> = [0, 0, 0]
    for last in positions.filter(at => diary.was_read(animal, at)) {
      back = positions.first_where(at => at > last and diary.was_read(animal, at))
      unread = positions[last + 1..back else positions.size].filter(at => {
        if departure is some(gone) { log.days[at] < gone.day } else { true }
      })

      skipped = unread.filter(at => diary.group_drank(animal, at))
      week = positions.find_where(at => log.days[at] >= log.days[last] - 7) else panic("`last` is")
      turned_up = if back is some(at) { diary.troughs[Int(animal)][at] } else { [] }
      last_trough = diary.troughs[Int(animal)][last].last_items(1)
      may_count = unread.filter(at => {
        used = diary.used(animal, positions[week..at + 1], last) + turned_up
        all_worked(log, used.filter(trough => not ranch.yards.has(trough)) + last_trough, at)
      })

      must_count = unread.filter(at => all_worked(log, outside_yards + last_trough, at))
      soonest = skipped.filter(at => may_count.has(at)).get(enough(skips, needed) - 1)
      latest = skipped.filter(at => must_count.has(at)).get(enough(skips, needed) - 1)
      if back is some(end) {
        add_skip(edit skips, log.days[end] - log.days[last] - 1, skipped)
      }

      found = strays.filter(stray => {
        stray.absence.animal == animal and day_of(stray.absence.last_read) == log.days[last]
      })

      is_gone = back is none and departure is not none
      expect found.any(stray => stray.status is :gone(_, _)) == is_gone
      if found.first()?.status is some(:overdue(since) | :gone(_, some(since))) {
        expect soonest is some(at) and log.days[at] <= since
        expect if latest is some(at) { since <= log.days[at] } else { true }
        expect found.map(stray => stray.absence.back) == [back.map(at => log.days[at])]
      } else {
        expect latest is none
        expect found.size
          == if is_gone or (back is none and log.last_day() - log.days[last] > needed) {
            1
          } else {
            0
          }
      }
    }
  }
}

test "on any ranch, nobody is overdue too soon or too late" (herds: Herds, needed: FewMissedDays) {
  expect_timely_alarms(herds.ranch(), needed)
}

test "on any ranch with sales and deaths, nobody is overdue too soon or too late" (
  herds: Herds,
  needed: FewMissedDays,
) {
  expect_timely_alarms(herds.ranch_with_sales(), needed)
}

test "on any ranch with yards, nobody is overdue too soon or too late" (
  herds: Herds,
  yards: Yards,
  needed: FewMissedDays,
) {
  expect_timely_alarms(herds.ranch_with_sales(yards.names()), needed)
}

test "on any ranch, a group is only said to have stayed away if it exists, and did" (
  shuffles: Shuffles,
  needed: FewMissedDays,
) {
  days = shuffled_days(shuffles) + times(needed + 1, "n:abc s: w:")
  ranch = ranch_of(days)
  diary = diary_of(ranch)
  for stray in find_strays(ranch, needed) {
    if stray.status is not :group_away { continue }
    animal = stray.absence.animal
    expect not diary.company[Int(animal)][days.size - 1].is_empty()
    expect stray.absence.days.any(absent => not diary.group_drank(animal, absent.day - day(1)))
  }
}

// Where each group's members were read while they were in it, or in one that it came from.
fn water_by_group(ranch: Ranch) -> Map<Group, Set<Trough>> {
  var water = Map<Group, Set<Trough>>()
  for at, today in ranch.log.days {
    for change in ranch.history.changes.filter(change => change.day == today) {
      (:merged(from, into) | :split(from, into)) = change.kind else continue
      inherited = copy water.get(from) else Set<Trough>()
      water.get_or_insert(into, Set()).add_all(inherited)
    }

    for reading in ranch.log.readings_on(today) {
      group = ranch.history.rosters[at].group_of[reading.animal] else continue
      water.get_or_insert(group, Set()).add(reading.trough)
    }
  }

  water
}

test "however animals change sides, only a reader that it or its groups used excuses an animal" (
  shuffles: Shuffles,
) {
  // In the end every reader falls silent, so that each animal's reason names all of its readers.
  days = shuffled_days(shuffles) + times(4, "x:")
  ranch = ranch_of(days)
  water = water_by_group(ranch)
  successors = ranch.history.successors(ranch.log.last_day())
  for stray in find_strays(ranch, 2) {
    :silent_readers(silent) = stray.status else continue
    animal = stray.absence.animal
    groups = ranch.history.rosters.filter_map(roster => roster.group_of[animal])
    expect silent.all(trough => {
      ranch.log.readings.any(reading => reading.animal == animal and reading.trough == trough)
        or groups.any(group => water.get(successors.get(group) else group)?.has(trough) == true)
    })
  }
}
