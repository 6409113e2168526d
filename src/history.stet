// Follows the groups from day to day.
import ./calendar { Day }
import ./changes { Change, apply_parties }
import ./founding { found_groups }
import ./merging { merge_parties }
import ./party { ConfirmDays, Party, window_days }
import ./readings { Animal, Log }
import ./roster { Group, Roster }
import ./splitting { split_group }
import ./visits { Visit, VisitDay }

pub data History {
  rosters: List<Roster>,  // one for each of the log's days
  changes: List<Change>,  // in order of their days
}

pub fn follow_groups(log: Log, visits: [Visit], confirm: ConfirmDays) -> History {
  animals = log.animals()
  var history = History { rosters: [], changes: [] }, window = List<VisitDay>()
  var roster = Roster.new(log), group_count = 0
  for day in log.days {
    if window.size == window_days { window.remove(0) }
    window.push(VisitDay.new(log, visits, day))
    parties = regroup(window, roster, animals, confirm)
    for change in apply_parties(edit roster, edit group_count, parties, day) {
      if change.kind is :formed(group) { history.backdate(log.days, change, group) }
      history.changes.push(change)
    }

    history.rosters.push(roster)
  }

  history
}

// Works out today's parties from yesterday's groups. Founding comes last, so that newcomers who
// drink with a group join it and don't start their own.
fn regroup(
  window: [VisitDay],
  yesterday: Roster,
  animals: [Animal],
  confirm: ConfirmDays,
) -> List<Party> {
  today = window[window.size - 1].day
  var parties = List<Party>()
  for _, members in yesterday.groups(animals) {
    parties.append(split_group(window, members, confirm))
  }

  for animal in animals {
    if yesterday.group_of[animal] is none {
      parties.push(Party { members: [animal], since: today })
    }
  }

  merged = merge_parties(window, parties, confirm)
  loners = merged.filter(party => party.members.size == 1).map(party => party.members[0])
  founded = found_groups(window, loners, confirm)
  founders = Set.of(founded.flat_map(party => party.members))
  merged.filter(party => not founders.has(party.members[0])) + founded
}

// A new group was already together on the days that showed it to be one.
fn History.backdate(edit self, days: [Day], founding: Change, group: Group) {
  for at in days.partition_point(day => day < founding.since)..@rosters.size {
    for animal in founding.animals {
      if @rosters[at].group_of[animal] is none { @rosters[at].group_of[animal] = group }
    }
  }
}

pub fn History.latest(self) -> read Roster { @rosters[@rosters.size - 1] }
