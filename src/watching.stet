// Takes one day into every animal's watch.
import ./absence { Absence }
import ./calendar { day_of }
import ./group_day { GroupDay }
import ./ranch { Ranch }
import ./readings { Animal, Reading, Trough }
import ./roster { Group }
import ./turnout { Turnout, all_keep_out, count_turnouts }
import ./watch { Watch, keep_out }

// Returns the absences that the log's day at this position ended.
pub fn watch_day(
  edit watches: SideTable<Animal, Watch>,
  ranch: Ranch,
  at: Int,
  readings: SideTable<Animal, List<Reading>>,
) -> List<Absence> {
  require watches.items.size == readings.items.size
  claim watches.items.size == readings.items.size
  claim every absence in result { absence.has_last_trough() and absence.back is not none }
  claim every number, watch in watches.items {
    watch.last_read == (readings.items[number].last() else (old watches).items[number].last_read)
  }

  // Whoever has ever been read was either read on this day, or is now absent.
  claim every number, watch in watches.items {
    if watch.last_read is not none {
      not readings.items[number].is_empty() or not watch.absent_days.is_empty()
    }
  }

  claim if keep_out((old watches).items, ranch.yards) {
    keep_out(watches.items, ranch.yards)
      and every absence in result { absence.has_no_other_yard(ranch.yards) }
  }

  today = GroupDay(ranch, at)
  var turnouts = count_turnouts(today.members, today.sides, readings, ranch.yards)

  // Each step has to be done for every animal before the next begins. A group's reach comes from
  // all of its animals' haunts, so those need today's readings first. And an absent day keeps the
  // troughs that excuse it, so it needs today's reach.
  ended = add_readings(edit watches, ranch, today, readings, turnouts)
  find_reaches(edit turnouts, watches, ranch.yards, today)
  follow_reaches(edit watches, ranch.yards, today, turnouts)
  add_absent_days(edit watches, ranch, today, readings, turnouts)
  ended
}

// Settles which group judges each animal, and where the two drank. Returns the absences that ended.
fn add_readings(
  edit watches: SideTable<Animal, Watch>,
  ranch: Ranch,
  today: GroupDay,
  readings: SideTable<Animal, List<Reading>>,
  turnouts: Map<Group, Turnout>,
) -> List<Absence> {
  spec is_clear = keep_out(watches.items, ranch.yards) and all_keep_out(turnouts, ranch.yards)
  var ended = List<Absence>()
  for number, edit watch in watches.items {
    invariant if is_clear {
      keep_out(watches.items, ranch.yards)
        and every absence in ended { absence.has_no_other_yard(ranch.yards) }
    }

    animal = Animal(number)
    watch.belong(ranch, today, animal, was_read: not readings[animal].is_empty())
    group_troughs = turnout_for(watch, turnouts)?.parts.get(today.sides.of(animal))?.troughs else []
    absence = watch.add_day(ranch.log, ranch.yards, today.day, readings[animal], group_troughs)
    if absence is some(over) { ended.push(over) }
  }

  ended
}

fn find_reaches(
  edit turnouts: Map<Group, Turnout>,
  watches: SideTable<Animal, Watch>,
  yards: [Trough],
  today: GroupDay,
) {
  spec is_clear = keep_out(watches.items, yards) and all_keep_out(turnouts, yards)
  for group, edit turnout in turnouts {
    invariant if is_clear { all_keep_out(turnouts, yards) }

    turnout.find_reach(watches, yards, today.together_since(group), today.day)
  }
}

fn follow_reaches(
  edit watches: SideTable<Animal, Watch>,
  _yards: [Trough],
  today: GroupDay,
  turnouts: Map<Group, Turnout>,
) {
  spec is_clear = keep_out(watches.items, _yards) and all_keep_out(turnouts, _yards)
  for number, edit watch in watches.items {
    // A reach has no yard in it, so none comes within an animal's.
    invariant if is_clear { keep_out(watches.items, _yards) }

    side = today.sides.of(Animal(number))
    if turnout_for(watch, turnouts) is some(turnout) and turnout.parts.get(side) is some(part) {
      watch.follow_group(gained: part.reach, shared: turnout.shared)
    } else {
      watch.follow_group(gained: [], shared: [])
    }
  }
}

// Nobody is absent before its first reading.
fn add_absent_days(
  edit watches: SideTable<Animal, Watch>,
  ranch: Ranch,
  today: GroupDay,
  readings: SideTable<Animal, List<Reading>>,
  turnouts: Map<Group, Turnout>,
) {
  claim every number, watch in watches.items {
    if watch.last_read is not none and readings.items.get(number) is some(own) {
      not own.is_empty() or not watch.absent_days.is_empty()
    }
  }

  spec is_clear = keep_out(watches.items, ranch.yards) and all_keep_out(turnouts, ranch.yards)
  for number, edit watch in watches.items {
    invariant if is_clear { keep_out(watches.items, ranch.yards) }

    animal = Animal(number)
    if not readings[animal].is_empty() { continue }
    last = watch.last_read else continue
    if turnout_for(watch, turnouts) is some(turnout) {
      group_drank = turnout.drank_without_one(is_member: today.roster.group_of[animal] is not none)
      elsewhere = turnout.other_water(ranch.partings, today.sides.of(animal), day_of(last.time))
      watch.add_absent_day(today.day, group_drank, elsewhere)
    } else {
      watch.add_absent_day(today.day, group_drank: false, elsewhere: [])
    }
  }
}

fn turnout_for(watch: Watch, turnouts: Map<Group, Turnout>) -> read Turnout? {
  turnouts.get(try watch.belonging.judged_by)
}
