// Finds the animals that stopped coming to water.
import ./absence { Absence, MissedDays, Status }
import ./calendar { Day, day_of }
import ./history { History }
import ./readings { Animal, Log, Reading, Trough }
import ./roster { Group }
import ./watch { Watch }

pub data Stray { absence: Absence, status: Status }

// What one group did on one day.
data Turnout {
  size: Int,
  read: Int,
  troughs: List<Trough>,            // where it was read
  within_reach: List<Trough> = [],  // where else it could have been
}

// Returns each absence that made an animal overdue, and each that's still going on after `needed`
// whole days, whatever its status. They're in order of the animals' last readings.
pub fn find_strays(log: Log, history: History, needed: MissedDays) -> List<Stray> {
  animals = log.animals()
  var watches = SideTable<Animal, Watch>.filled(log.tags, Watch.new()), strays = List<Stray>()
  for at, day in log.days {
    roster = history.rosters[at]
    var readings = SideTable<Animal, List<Reading>>.filled(log.tags, [])
    for reading in log.readings_on(day) { readings[reading.animal].push(reading) }
    groups = roster.groups(animals)
    var turnouts = count_turnouts(groups, readings)
    successors = history.successors(day)
    for animal in animals {
      edit watch = watches[animal]
      watch.group = roster.group_of[animal] else watch.group
      watch.judged_by = watch.group.map(group => successors.get(group) else group)
      group_troughs = turnout_for(watch, turnouts)?.troughs else []
      absence = watch.add_day(log, day, readings[animal], group_troughs) else continue
      status = absence.status(log, needed)
      if status is :overdue(_) { strays.push(Stray { absence, status }) }
    }

    for group, members in groups {
      turnouts[group].within_reach = troughs_within_reach(members, watches, day)
    }

    for animal in animals {
      edit watch = watches[animal]
      if not readings[animal].is_empty() or watch.last_read is none { continue }
      is_member = roster.group_of[animal] is not none
      turnout = turnout_for(watch, turnouts)
      group_drank = turnout is some(group) and group.drank_without_one(is_member)
      watch.add_absent_day(day, group_drank, turnout?.within_reach else [])
    }
  }

  for watch in watches.items {
    absence = watch.absence(back: none) else continue
    if log.last_day() - day_of(absence.last_read) > needed {
      strays.push(Stray { absence, status: absence.status(log, needed) })
    }
  }

  strays.sorted_by(stray => (stray.absence.last_read, stray.absence.animal))
}

fn count_turnouts(
  groups: Map<Group, List<Animal>>,
  readings: SideTable<Animal, List<Reading>>,
) -> Map<Group, Turnout> {
  var turnouts = Map<Group, Turnout>()
  for group, members in groups {
    var troughs = List<Trough>()
    for animal in members {
      for reading in readings[animal] { troughs.push_unique(reading.trough) }
    }

    read = members.count(animal => not readings[animal].is_empty())
    turnouts[group] = Turnout { size: members.size, read, troughs }
  }

  turnouts
}

// An animal that came into a group after one of its readers died was never seen at that trough, and
// nor has the group been since. Only the haunts of the older members show that it may be there.
fn troughs_within_reach(
  members: [Animal],
  watches: SideTable<Animal, Watch>,
  day: Day,
) -> List<Trough> {
  var troughs = List<Trough>()
  for animal in members {
    for trough in watches[animal].haunts.within_reach(day) { troughs.push_unique(trough) }
  }

  troughs
}

// Whether at least half of an absent animal's group came. If most stayed away, as they do after
// rain, its absence says nothing about it.
fn Turnout.drank_without_one(self, is_member: Bool) -> Bool {
  // Some of the others came, and at least as many as stayed away.
  spec unread = @size - @read - if is_member { 1 } else { 0 }
  claim result == (@read > 0 and @read >= unread)

  others = if is_member { @size - 1 } else { @size }
  @read >= 1 and @read * 2 >= others
}

fn turnout_for(watch: Watch, turnouts: Map<Group, Turnout>) -> read Turnout? {
  turnouts.get(try watch.judged_by)
}
