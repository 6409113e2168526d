// Gives a day's parties their group numbers, and says what has changed since the day before.
import ./calendar { Day }
import ./party { Arrivals, Party, is_in_any }
import ./readings { Animal, Fate }
import ./roster { Group, Roster }

pub type ChangeKind =
  | formed(Group)
  | joined(Group)                     // from no group
  | merged(from: Group, into: Group)  // `from` ends
  | moved(from: Group, to: Group)     // `from` goes on without them
  | split(from: Group, into: Group)   // `into` is new
  | left(Group)                       // for no group
  | dropped(Group)                    // unread for so long that it no longer counts as a member
  | gone(Group, Fate)                 // sold or dead, by the stock book

pub data Change {
  day: Day,    // when it was confirmed
  since: Day,  // the first day of the evidence
  kind: ChangeKind,
  animals: List<Animal>,
}

// Brings the roster up to date with `parties`, and returns the changes. `group_count` is how many
// numbers have been given out.
pub fn apply_parties(
  edit roster: Roster,
  edit group_count: Int,
  parties: [Party],
  arrivals: Arrivals,
  day: Day,
) -> List<Change> {
  claim only_affect(parties, result, old roster, roster)

  origins = parties.map(party => party.members.sorted().group_by(each => roster.group_of[each]))
  prove every at, lots in origins {
    every _, lot in lots {
      every animal in lot { parties[at].members.has(animal) }
    }
  }

  heirs = find_heirs(origins)
  var changes = List<Change>()
  for at, party in parties {
    invariant only_affect(parties, changes, old roster, roster)

    inherited = heirs.filter((_, heir) => heir == at).keys()
    kept = inherited.min_by(group => (-origins[at][group].size, group))
    is_new = kept is none and party.members.size >= 2
    if is_new { group_count += 1 }
    group: Group? = if is_new { Group(group_count) } else { kept }

    // Nobody has been with the group for longer than the group itself has been in this party.
    start = if kept is some(own) { first_arrival(origins[at][own], arrivals) } else { party.since }
    for origin, animals in origins[at] {
      prove every animal in animals { is_in_any(parties, animal) }
      kind: ChangeKind = match (origin, group) {
        (none, none) => continue
        (none, some(to)) => if is_new and origins[at].size == 1 { :formed(to) } else { :joined(to) }
        (some(from), none) => :left(from)
        (some(from), some(to)) if from == to => continue
        (some(from), some(to)) if inherited.has(from) => :merged(from, to)
        (some(from), some(to)) => if is_new { :split(from, to) } else { :moved(from, to) }
      }

      // Animals that come one by one each have their own date.
      if kind is :joined(_) | :moved(_, _) {
        for since, lot in animals.group_by(animal => max(arrivals[animal], start)) {
          changes.push(Change { day, since, kind, animals: lot })
        }
      } else {
        since = max(first_arrival(animals, arrivals), start)
        changes.push(Change { day, since, kind, animals })
      }

      for animal in animals { roster.group_of[animal] = group }
    }
  }

  changes
}

spec fn only_affect(parties: [Party], changes: [Change], before: Roster, after: Roster) -> Bool {
  (every change in changes {
    every animal in change.animals { is_in_any(parties, animal) }
  })
    and every animal: Animal {
      is_in_any(parties, animal) or after.group_of.get(animal) == before.group_of.get(animal)
    }
}

fn first_arrival(animals: [Animal], arrivals: Arrivals) -> Day {
  animals.map(animal => arrivals[animal]).min() else panic("an origin has an animal")
}

// A group lives on in the party that has most of its animals, if that's at least two of them.
fn find_heirs(origins: [Map<Group?, List<Animal>>]) -> Map<Group, Int> {
  var heirs = Map<Group, Int>()
  for at, party in origins {
    for origin, animals in party {
      group = origin else continue
      best = if heirs.get(group) is some(heir) { origins[heir][origin].size } else { 1 }
      if animals.size > best { heirs[group] = at }
    }
  }

  heirs
}

// The group that the animals were in, and the one that they're in now.
pub fn ChangeKind.ends(self) -> (Group?, Group?) {
  match self {
    :formed(to) | :joined(to) => (none, to)
    :left(from) | :dropped(from) | :gone(from, _) => (from, none)
    :merged(from, to) | :moved(from, to) | :split(from, to) => (from, to)
  }
}

pub fn Change.involves(self, group: Group) -> Bool {
  (from, to) = @kind.ends()
  from == group or to == group
}
