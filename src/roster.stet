// Who is in which group on one day.
import ./calendar { Day }
import ./readings { Animal, Log }

// Groups are numbered from 1, and a number is never used again.
pub type Group = distinct Int

pub fn group_name(group: Group) -> Text { "G{Int(group)}" }

// Each animal has one slot, so it can't be in two groups.
pub data Roster { group_of: SideTable<Animal, Group?> }

pub fn Roster.new(log: Log) -> Roster { Roster { group_of: SideTable.filled(log.tags, none) } }

// Returns each group's members, in the order of `animals`.
pub fn Roster.groups(self, animals: [Animal]) -> Map<Group, List<Animal>> {
  claim every group, members in result {
    every animal in members { @group_of.get(animal) is some(slot) and slot == group }
  }

  claim every _, members in result {
    every animal in members { animals.has(animal) }
  }

  // No member is left out.
  claim every animal in animals {
    if @group_of.get(animal) is some(some(group)) {
      result.get(group) is some(members) and members.has(animal)
    }
  }

  var groups = Map<Group, List<Animal>>()
  for animal in animals {
    if @group_of[animal] is some(group) { groups.get_or_insert(group, []).push(animal) }
  }

  groups
}

pub fn Roster.are_together(self, first: Animal, second: Animal) -> Bool {
  @group_of[first] is not none and @group_of[first] == @group_of[second]
}

pub spec fn Roster.has_none_gone(self, log: Log, day: Day) -> Bool {
  every animal, departure in log.departures {
    if departure.day <= day { @group_of.get(animal) is not some(some(_)) }
  }
}

pub proof fn nobody_is_in_two_groups(
  roster: Roster,
  animals: [Animal],
  animal: Animal,
  first: Group,
  second: Group,
) {
  claim if roster.groups(animals).get(first) is some(a)
      and roster.groups(animals).get(second) is some(b) {
    if a.has(animal) and b.has(animal) { first == second }
  }
}
