// What the rules for founding, splitting and merging groups have in common.
import ./calendar { Day }
import ./readings { Animal }

// How many days of evidence it takes to change a group. One is never enough.
pub type ConfirmDays = Int where 2 <= it <= 7

// How many logged days the rules look back over. They take these as a `window`, with today last.
pub const window_days = 14

// For each animal, the first day of the evidence that it runs with its present company.
pub type Arrivals = SideTable<Animal, Day>

// A group, a part of one or a lone animal, while a day's groups are being worked out.
pub data Party {
  members: List<Animal>,
  since: Day,  // the first day of the evidence, if it was split or founded today, or else today
}

pub spec fn are_drawn_from(parties: [Party], animals: [Animal]) -> Bool {
  every party in parties {
    every animal in party.members { animals.has(animal) }
  }
}

pub spec fn is_in_any(parties: [Party], animal: Animal) -> Bool {
  any party in parties { party.members.has(animal) }
}
