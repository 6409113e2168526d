// Follows the groups from day to day.
import ./calendar { Day }
import ./changes { Change, apply_parties }
import ./founding { found_groups }
import ./merging { merge_parties }
import ./party { Arrivals, ConfirmDays, Party, are_drawn_from, window_days }
import ./readings { Animal, Fate, Log }
import ./roster { Group, Roster }
import ./splitting { split_group }
import ./visits { Visit, VisitDay }

// An animal stops counting as a member when it has missed this many of its group's drinking days.
pub const days_until_dropped = 14

pub data History {
  rosters: List<Roster>,  // one for each of the log's days
  changes: List<Change>,  // in order of their days
}

pub fn follow_groups(log: Log, visits: [Visit], confirm: ConfirmDays) -> History {
  // A sold or dead animal is in no group from its date on.
  claim result.rosters.size == log.days.size
  claim if log.days.is_sorted() {
    every at, roster in result.rosters { roster.has_none_gone(log, log.days[at]) }
  }

  var history = History { rosters: [], changes: [] }, window = List<VisitDay>()
  var roster = Roster.new(log), group_count = 0
  var missed_days = SideTable<Animal, Int>.filled(log.tags, 0)
  var arrivals = Arrivals.filled(log.tags, log.days[0])
  for done, day in log.days {
    invariant history.rosters.size == done
    invariant if log.days.is_sorted() {
      every at, earlier in history.rosters { earlier.has_none_gone(log, log.days[at]) }
    }

    if window.size == window_days { window.remove(0) }
    window.push(VisitDay.new(log, visits, day))
    history.changes.append(remove_gone(edit roster, log, day))
    animals = log.animals_on(day)
    history.changes.append(drop_absent(edit roster, edit missed_days, log, day, animals))
    var arrivals_today = copy arrivals
    parties = regroup(window, roster, edit arrivals_today, animals, confirm)
    var changes = apply_parties(edit roster, edit group_count, parties, arrivals_today, day)

    // Founding comes last, so that newcomers who drink with a group join it and don't start their
    // own. It sees only animals that have no group by now, so it can't combine two groups.
    loners = animals.filter(animal => roster.group_of[animal] is none)
    founded = found_groups(window, loners, confirm)
    changes.append(apply_parties(edit roster, edit group_count, founded, arrivals, day))
    prove roster.has_none_gone(log, day)
    prove every change in changes {
      every animal in change.animals { not log.is_gone(animal, day) }
    }

    for change in take changes {
      invariant history.rosters.size == done
      invariant if log.days.is_sorted() {
        every at, earlier in history.rosters { earlier.has_none_gone(log, log.days[at]) }
      }

      if change.kind is :formed(group) { history.backdate(log.days, change, group) }

      // Leaving brings no new company, and an animal may be well on its way to joining some.
      if change.kind is not :left(_) {
        for animal in change.animals { arrivals[animal] = change.since }
      }

      history.changes.push(change)
    }

    history.rosters.push(roster)
  }

  history
}

// Takes the sold and the dead out of their groups. Their dates may be among the days with no rows
// that came just before this one.
fn remove_gone(edit roster: Roster, log: Log, today: Day) -> List<Change> {
  claim roster.has_none_gone(log, today)

  var lots = Map<(Day, Group, Fate), List<Animal>>()
  for animal, departure in log.departures {
    if departure.day <= today and roster.group_of[animal].take() is some(group) {
      lots.get_or_insert((departure.day, group, departure.fate), []).push(animal)
    }
  }

  in_order = lots.keys().sorted_by(((day, group, fate)) => (day, group, fate is not :died))
  in_order.map(((day, group, fate)) => {
    Change { day, since: day, kind: :gone(group, fate), animals: lots[(day, group, fate)].sorted() }
  })
}

// Takes the long absent out of their groups. Splits and merges need most of a group to be read, so
// a group that kept animals that are gone, but not in the book, would in the end be unable to
// change.
fn drop_absent(
  edit roster: Roster,
  edit missed_days: SideTable<Animal, Int>,
  log: Log,
  day: Day,
  animals: [Animal],
) -> List<Change> {
  claim if (old roster).has_none_gone(log, day) { roster.has_none_gone(log, day) }

  read = Set.of(log.readings_on(day).map(reading => reading.animal))
  for animal in read { missed_days[animal] = 0 }

  var changes = List<Change>()
  for group, members in roster.groups(animals) {
    absent = members.filter(animal => not read.has(animal))
    if absent.size == members.size { continue }
    for animal in absent { missed_days[animal] += 1 }
    gone = absent.filter(animal => missed_days[animal] >= days_until_dropped)
    if gone.is_empty() { continue }
    for animal in gone { roster.group_of[animal] = none }
    changes.push(Change { day, since: day, kind: :dropped(group), animals: gone })
  }

  changes
}

// Splits and merges yesterday's groups and lone animals into today's parties, and dates the arrival
// of each animal that changes company.
fn regroup(
  window: [VisitDay],
  yesterday: Roster,
  edit arrivals: Arrivals,
  animals: [Animal],
  confirm: ConfirmDays,
) -> List<Party> {
  claim are_drawn_from(result, animals)

  today = window[window.size - 1].day
  var parties = List<Party>()
  for _, members in yesterday.groups(animals) {
    parts = split_group(window, members, confirm)
    for leaving in parts[1..] {
      for animal in leaving.members { arrivals[animal] = leaving.since }
    }

    parties.append(parts)
  }

  for animal in animals {
    if yesterday.group_of[animal] is none {
      parties.push(Party { members: [animal], since: today })
    }
  }

  merge_parties(window, parties, edit arrivals, confirm)
}

// A new group was already together on the days that showed it to be one.
fn History.backdate(edit self, days: [Day], founding: Change, group: Group) {
  claim @rosters.size == old @rosters.size

  // An animal keeps the group that it had on an earlier day. Only a founder with none gets one.
  claim every at in 0..@rosters.size {
    every animal: Animal {
      if (old @rosters)[at].group_of.get(animal) is some(had) {
        @rosters[at].group_of.get(animal) is some(has)
          and (has == had or (had is none and has == group and founding.animals.has(animal)))
      }
    }
  }

  for at in days.partition_point(day => day < founding.since)..@rosters.size {
    for animal in founding.animals {
      if @rosters[at].group_of[animal] is none { @rosters[at].group_of[animal] = group }
    }
  }
}

pub fn History.latest(self) -> read Roster { @rosters[@rosters.size - 1] }

// The groups as the log's day at this position began. They include any that count from that day,
// and none of the animals that were sold or died on it.
pub fn History.morning_roster(self, at: Int, day: Day) -> Roster {
  var roster = copy @rosters[at]
  for _, change in reverse @changes {
    if change.day != day or change.kind is :formed(_) | :gone(_, _) { continue }
    for animal in change.animals { roster.group_of[animal] = change.kind.ends().0 }
  }

  roster
}

// Every group that there has been, in order of their numbers.
pub fn History.all_groups(self) -> List<Group> {
  Set.of(@changes.filter_map(change => change.kind.ends().1)).keys().sorted()
}

// For each group that has merged into another by this day, the one that its animals went on as.
pub fn History.successors(self, day: Day) -> Map<Group, Group> {
  var successors = Map<Group, Group>()
  for _, change in reverse @changes {
    if change.day <= day and change.kind is :merged(from, into) {
      successors[from] = successors.get(into) else into
    }
  }

  successors
}
