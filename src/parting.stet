// The times that a group parted. It takes days to confirm that, and in those days the rosters still
// have both parts in one group.
import ./calendar { Day }
import ./changes { Change }
import ./history { History }
import ./party { window_days }
import ./readings { Animal, Log }
import ./roster { Group }
import ./visits { Visit, visits_on }

// Some animals split off, moved or left. Its days all have rows, and are given in order of time.
pub data Parting {
  from: Group,
  leavers: Set<Animal>,
  new_group: Group?,  // theirs, if they split off
  first_apart: Day,   // the day after the parts last drank together
  since: Day,         // the history's "apart since", which is late if one part was unread at first
  confirmed: Day,
  regrouped: Day?,  // when the leavers had another group, and so were no longer judged by `from`
}

// Returns them in the order that they were confirmed.
pub fn find_partings(log: Log, visits: [Visit], history: History) -> List<Parting> {
  history.changes.filter_map(change => parting_of(change, log, visits, history))
}

fn parting_of(change: Change, log: Log, visits: [Visit], history: History) -> Parting? {
  (:split(from, _) | :moved(from, _) | :left(from)) = change.kind else return none
  at = log.position_of(change.day)
  leaver = change.animals[0]
  others = log.animals_on(change.day).filter(each => each != leaver)
  rest = Set.of(others.filter(each => were_split_up(history, at, from, leaver, each)))

  // An animal that's left alone by a sale hasn't parted from anyone.
  if rest.is_empty() { return none }

  named = Set.of(change.animals)
  var leavers = copy named, first_apart = change.day
  for earlier in reverse max(at + 1 - window_days, 0)..at {
    day = log.days[earlier]
    company = company_of(named, visits_on(visits, day))
    if day < change.since and company.any(each => rest.has(each)) { break }
    first_apart = day

    // The history's line leaves out any that went too, but were sold or died before it was written.
    leavers.extend(company.filter(each => {
      log.is_gone(each, change.day) and history.rosters[earlier].group_of[each] == from
    }))
  }

  days_alone = history.rosters[at..].find_where(roster => roster.group_of[leaver] is not none)
  regrouped = days_alone.map(days => log.days[at + days])
  Parting {
    from,
    leavers,
    new_group: if change.kind is :split(_, into) { into } else { none },
    first_apart,
    since: change.since,
    confirmed: change.day,
    regrouped,
  }
}

fn company_of(animals: Set<Animal>, visits: [Visit]) -> List<Animal> {
  attended = visits.filter(visit => visit.animals.any(animal => animals.has(animal)))
  attended.flat_map(visit => visit.animals)
}

// Whether the two were in the group until the log's day at `at`, and weren't together on it.
fn were_split_up(history: History, at: Int, group: Group, first: Animal, second: Animal) -> Bool {
  before = history.rosters[at - 1]
  before.group_of[first] == group
    and before.group_of[second] == group
    and not history.rosters[at].are_together(first, second)
}

// Whether it parted the animal from any of the others, and left them in different groups.
pub fn Parting.separates(
  self,
  log: Log,
  history: History,
  animal: Animal,
  others: [Animal],
) -> Bool {
  at = log.position_of(@confirmed)
  others.any(other => {
    were_split_up(history, at, @from, animal, other) and @leavers.has(animal) != @leavers.has(other)
  })
}

// Whether both parts still count as one group on this day.
fn Parting.is_under_way(self, day: Day) -> Bool {
  @first_apart <= day and not (@regrouped is some(end) and end <= day)
}

// Which part of its group an animal is in: the partings under way in which it's one of the leavers,
// by their positions. For most animals that's none.
pub type Side = List<Size>

// Every animal's side on one day. Two of a group ran together then just if their sides are equal.
pub type Sides { of_leavers: Map<Animal, Side>, of_rest: Side = [] }

pub fn Sides.new(partings: [Parting], day: Day) -> Sides {
  var of_leavers = Map<Animal, Side>()
  for number, parting in partings {
    if not parting.is_under_way(day) { continue }
    for animal in parting.leavers { of_leavers.get_or_insert(animal, []).push(number) }
  }

  Sides { of_leavers }
}

pub fn Sides.of(self, animal: Animal) -> read Side { @of_leavers.get(animal) else @of_rest }

// An animal that has been unread ever since a parting may have gone with either part.
pub fn may_have_gone_with(partings: [Parting], own: Side, other: Side, last_read: Day) -> Bool {
  // One that has been read since a parting is never taken for one of its other part.
  claim if result {
    every at, parting in partings {
      if parting.since <= last_read { own.has(at) == other.has(at) }
    }
  }

  (own + other).all(at => own.has(at) == other.has(at) or last_read < partings[at].since)
}
