// The times that a group parted. It takes days to confirm that, and in those days the rosters still
// have both parts in one group.
import ./calendar { Day }
import ./changes { Change }
import ./history { History }
import ./party { window_days }
import ./readings { Animal, Log }
import ./roster { Group }
import ./visits { Visit, visits_on }

// Some animals split off, moved or left. `at`, `first` and `end` are positions in the log's days.
pub data Parting {
  from: Group,
  leavers: Set<Animal>,
  since: Day,  // as the history has it
  day: Day,    // when it was confirmed
  at: Int,     // that day
  first: Int,  // the day after the parts last drank together, which is no later than `since`
  end: Int,    // when the leavers had another group, and so were no longer judged by `from`
}

// Returns them in the order that they were confirmed.
pub fn find_partings(log: Log, visits: [Visit], history: History) -> List<Parting> {
  history.changes.filter_map(change => parting_of(change, log, visits, history))
}

fn parting_of(change: Change, log: Log, visits: [Visit], history: History) -> Parting? {
  (:split(from, _) | :moved(from, _) | :left(from)) = change.kind else return none
  at = log.days.partition_point(day => day < change.day)
  leaver = change.animals[0]
  days_alone = history.rosters[at..].find_where(roster => roster.group_of[leaver] is not none)
  end = days_alone.map(days => at + days) else log.days.size
  var parting = Parting {
    from,
    leavers: Set.of(change.animals),
    since: change.since,
    day: change.day,
    at,
    first: at,
    end,
  }

  // An animal that's left alone by a sale hasn't parted from anyone.
  rest = Set.of(log.animals_on(change.day).filter(each => parting.separates(history, leaver, each)))
  if rest.is_empty() { return none }

  // The history's date needs both parts to have been read, so it's late if one of them wasn't.
  for earlier in reverse max(at + 1 - window_days, 0)..at {
    day = log.days[earlier]
    company = company_of(Set.of(change.animals), visits_on(visits, day))
    if day < change.since and company.any(each => rest.has(each)) { break }
    parting.first = earlier

    // And its line leaves out any that went too, but were sold or died before it was confirmed.
    parting.leavers.extend(company.filter(each => {
      log.is_gone(each, change.day) and history.rosters[earlier].group_of[each] == from
    }))
  }

  parting
}

fn company_of(animals: Set<Animal>, visits: [Visit]) -> List<Animal> {
  attended = visits.filter(visit => visit.animals.any(animal => animals.has(animal)))
  attended.flat_map(visit => visit.animals)
}

// Whether the two were in the group, and it took just one of them away.
pub fn Parting.separates(self, history: History, first: Animal, second: Animal) -> Bool {
  before = history.rosters[@at - 1]
  before.group_of[first] == @from
    and before.group_of[second] == @from
    and @leavers.has(first) != @leavers.has(second)
    and not history.rosters[@at].are_together(first, second)
}

// Whether both parts still count as one group on the log's day at this position.
pub fn Parting.is_under_way(self, at: Int) -> Bool { @first <= at < @end }

// Which part of its group an animal is in: the partings under way in which it's one of the leavers,
// by their positions. For most animals that's none.
pub type Side = List<Size>

pub type Sides { of_leavers: Map<Animal, Side>, of_rest: Side = [] }

pub fn Sides.new(partings: [Parting], at: Int) -> Sides {
  var of_leavers = Map<Animal, Side>()
  for number, parting in partings {
    if not parting.is_under_way(at) { continue }
    for animal in parting.leavers { of_leavers.get_or_insert(animal, []).push(number) }
  }

  Sides { of_leavers }
}

pub fn Sides.of(self, animal: Animal) -> read Side { @of_leavers.get(animal) else @of_rest }

// An animal that has been unread ever since a parting may have gone with either part.
pub fn may_have_gone_with(partings: [Parting], own: Side, other: Side, last_read: Day) -> Bool {
  // One that has been read since a parting is never taken for one of its other part.
  claim if result {
    every at, parting in partings {
      if parting.since <= last_read { own.has(at) == other.has(at) }
    }
  }

  (own + other).all(at => own.has(at) == other.has(at) or last_read < partings[at].since)
}
