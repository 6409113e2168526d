// What the search for strays needs to know of the groups on one day.
import ./calendar { Day }
import ./history { History }
import ./parting { Parting, Sides }
import ./ranch { Ranch }
import ./readings { Animal }
import ./roster { Group, Roster }

pub data GroupDay {
  day: Day,
  roster: read Roster,
  members: Map<Group, List<Animal>>,
  sides: Sides,
  newcomers: Set<Animal>,  // who came into a group today
  starting_to_part: Set<Group>,
  successors: Map<Group, Group>,   // for each group that has merged into another
  last_arrivals: Map<Group, Day>,  // the day by which all of a group's animals had met
}

// `at` is a position in the log's days.
pub fn GroupDay.new(ranch: Ranch, at: Int) -> GroupDay {
  Ranch { log, history, partings, .. } = ranch
  day = log.days[at]
  roster = history.rosters[at]
  successors = history.successors(day)
  GroupDay {
    day,
    roster,
    members: roster.groups(log.animals()),
    sides: Sides(partings, day),
    newcomers: find_newcomers(history, at, day),
    starting_to_part: find_starting_to_part(partings, roster, day),
    last_arrivals: find_last_arrivals(history, successors, day),
    successors,
  }
}

// What has become of a group by this day, unless it has ended.
pub fn GroupDay.went_on_as(self, group: Group?) -> Group? {
  first = try group
  latest = @successors.get(first) else first
  if @members.has(latest) { latest } else { none }
}

// A mob may use its old water on the morning that it leaves, so the day that they met doesn't
// count.
pub fn GroupDay.together_since(self, group: Group) -> Day {
  if @last_arrivals.get(group) is some(met) { min(met + 1, @day) } else { @day }
}

fn find_starting_to_part(partings: [Parting], roster: Roster, day: Day) -> Set<Group> {
  starting = partings.filter(parting => parting.first_apart == day)
  leavers = starting.flat_map(parting => parting.leavers.keys())
  Set.of(leavers.filter_map(animal => roster.group_of[animal]))
}

// The animals that joined or moved on this day, or whose first day it is in a group that they
// founded after leaving another. Founders that never had one bring the only water that their group
// knows.
fn find_newcomers(history: History, at: Int, day: Day) -> Set<Animal> {
  var newcomers = Set<Animal>()
  for change in history.changes {
    match change.kind {
      :joined(_) | :moved(_, _) if change.day == day => newcomers.extend(change.animals)
      :formed(group) if change.since <= day <= change.day => for animal in change.animals {
        earlier = history.rosters[..at].filter_map(roster => roster.group_of[animal])
        has_changed = earlier.last() is some(last) and last != group
        if has_changed and history.rosters[at].group_of[animal] == group { newcomers.add(animal) }
      }
      else => {}
    }
  }

  newcomers
}

// This goes only by the changes that had been confirmed by this day.
fn find_last_arrivals(
  history: History,
  successors: Map<Group, Group>,
  day: Day,
) -> Map<Group, Day> {
  var arrivals = Map<Group, Day>()
  for change in history.changes {
    if change.day <= day and change.kind.ends().1 is some(to) {
      edit last = arrivals.get_or_insert(successors.get(to) else to, change.since)
      last = max(last, change.since)
    }
  }

  arrivals
}
