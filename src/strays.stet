// Finds the animals that stopped coming to water.
import ./absence { Absence, AbsentDay, MissedDays, Status }
import ./calendar { Day, day_of }
import ./habit { Skips }
import ./haunts { Haunts }
import ./history { History }
import ./readings { Animal, Log, Reading, Trough }
import ./roster { Group, Roster }

pub data Stray { absence: Absence, status: Status }

// What is known of one animal, as the days go by.
data Watch {
  haunts: Haunts = Haunts.new(),
  group: Group? = none,  // kept when it leaves, since a sick animal often drinks alone first
  last_read: Reading? = none,
  absent_days: List<AbsentDay> = [],  // since then
  skips: Skips = Skips {},            // before then
}

// What one group did on one day.
data Turnout { size: Int, read: Int, troughs: List<Trough> }

// Returns each absence that made an animal overdue, and each that's still going on after `needed`
// whole days, whatever its status. They're in order of the animals' last readings.
pub fn find_strays(log: Log, history: History, needed: MissedDays) -> List<Stray> {
  animals = log.animals()
  var watches = SideTable<Animal, Watch>.filled(log.tags, Watch {}), strays = List<Stray>()
  for at, day in log.days {
    roster = history.rosters[at]
    var readings = SideTable<Animal, List<Reading>>.filled(log.tags, [])
    for reading in log.readings_on(day) { readings[reading.animal].push(reading) }
    turnouts = count_turnouts(roster, animals, readings)
    successors = history.successors(day)
    for animal in animals {
      edit watch = watches[animal]
      watch.group = roster.group_of[animal] else watch.group
      turnout = if watch.group is some(group) {
        turnouts.get(successors.get(group) else group)
      } else {
        none
      }

      own_troughs = readings[animal].map(reading => reading.trough)
      watch.haunts.add_day(log, day, own_troughs + (turnout?.troughs else []))

      if readings[animal].last() is some(latest) {
        if watch.end_absence(day, own_troughs) is some(absence) {
          status = absence.status(log, needed)
          if status is :overdue(_) { strays.push(Stray { absence, status }) }
        }

        watch.last_read = latest
        watch.haunts.forget_those_left(day)
      } else if watch.last_read is not none {
        is_member = roster.group_of[animal] is not none
        group_drank = turnout is some(group) and group.drank_without_one(is_member)
        watch.absent_days.push(AbsentDay { day, group_drank, troughs: watch.haunts.troughs() })
      }
    }
  }

  for watch in watches.items {
    absence = watch.absence(back: none) else continue
    if log.last_day() - day_of(absence.last_read) > needed {
      strays.push(Stray { absence, status: absence.status(log, needed) })
    }
  }

  strays.sorted_by(stray => (stray.absence.last_read, stray.absence.animal))
}

fn count_turnouts(
  roster: Roster,
  animals: [Animal],
  readings: SideTable<Animal, List<Reading>>,
) -> Map<Group, Turnout> {
  var turnouts = Map<Group, Turnout>()
  for group, members in roster.groups(animals) {
    var troughs = List<Trough>()
    for animal in members {
      for reading in readings[animal] { troughs.push_unique(reading.trough) }
    }

    read = members.count(animal => not readings[animal].is_empty())
    turnouts[group] = Turnout { size: members.size, read, troughs }
  }

  turnouts
}

// Whether at least half of an absent animal's group came. If most stayed away, as they do after
// rain, its absence says nothing about it.
fn Turnout.drank_without_one(self, is_member: Bool) -> Bool {
  // Some of the others came, and at least as many as stayed away.
  spec unread = @size - @read - if is_member { 1 } else { 0 }
  claim result == (@read > 0 and @read >= unread)

  others = if is_member { @size - 1 } else { @size }
  @read >= 1 and @read * 2 >= others
}

fn Watch.absence(self, back: Day?) -> Absence? {
  if @absent_days.is_empty() { return none }
  last = try @last_read
  Absence {
    animal: last.animal,
    group: @group,
    last_read: last.time,
    last_trough: last.trough,
    habit: @skips.habit(),
    days: @absent_days,
    back,
  }
}

// It may have been drinking all along at the troughs where it has now turned up.
fn Watch.end_absence(edit self, day: Day, troughs: [Trough]) -> Absence? {
  for edit absent in @absent_days { absent.troughs.extend(troughs) }
  absence = @absence(back: day)

  // With no absent days this is a skip of 0, which is how a habit wears off.
  @skips.add(@absent_days.count(absent => absent.group_drank))
  @absent_days.clear()
  absence
}
