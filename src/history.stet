// Follows the groups from day to day.
import ./calendar { Day }
import ./founding { found_groups }
import ./party { ConfirmDays, Party, window_days }
import ./readings { Animal, Log }
import ./roster { Group, Roster }
import ./visits { Visit, VisitDay }

pub data History {
  rosters: List<Roster>,  // one for each of the log's days
  group_count: Int,       // how many numbers have been given out
}

pub fn follow_groups(log: Log, visits: [Visit], confirm: ConfirmDays) -> History {
  animals = log.animals()
  var history = History { rosters: [], group_count: 0 }, window = List<VisitDay>()
  var roster = Roster.new(log)
  for day in log.days {
    if window.size == window_days { window.remove(0) }
    window.push(VisitDay.new(log, visits, day))
    loners = animals.filter(animal => roster.group_of[animal] is none)
    for party in found_groups(window, loners, confirm) {
      if party.members.size < 2 { continue }
      history.group_count += 1
      group = Group(history.group_count)
      for animal in party.members { roster.group_of[animal] = group }
      history.backdate(log.days, party, group)
    }

    history.rosters.push(roster)
  }

  history
}

// A new group was already together on the days that showed it to be one.
fn History.backdate(edit self, days: [Day], founders: Party, group: Group) {
  for at in days.partition_point(day => day < founders.since)..@rosters.size {
    for animal in founders.members {
      if @rosters[at].group_of[animal] is none { @rosters[at].group_of[animal] = group }
    }
  }
}

pub fn History.latest(self) -> read Roster { @rosters[@rosters.size - 1] }
