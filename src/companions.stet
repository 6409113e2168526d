// Who shared one animal's company.
import ./calendar { Day }
import ./ranch { Ranch }
import ./readings { Animal }
import ./visits { Visit }

pub data Companion { animal: Animal, shared_visits: Int, first_met: Day, last_met: Day }

// Returns every other animal that was at any of these visits with `animal`, the most frequent
// first.
pub fn find_companions(visits: [Visit], animal: Animal) -> List<Companion> {
  claim every visit in visits {
    every other in visit.animals {
      if visit.animals.has(animal) and other != animal { result.any(each => each.animal == other) }
    }
  }

  // Nobody else is listed.
  claim every companion in result {
    companion.animal != animal and any visit in visits {
      visit.animals.has(animal) and visit.animals.has(companion.animal)
    }
  }

  var companions = Map<Animal, Companion>()
  for done, visit in visits {
    invariant every earlier in visits[..done] {
      every other in earlier.animals {
        if earlier.animals.has(animal) and other != animal { companions.has(other) }
      }
    }

    if not visit.animals.has(animal) { continue }
    for other in visit.animals {
      invariant every key, companion in companions { companion.animal == key }

      if other == animal { continue }
      stranger = Companion {
        animal: other,
        shared_visits: 0,
        first_met: visit.day,
        last_met: visit.day,
      }

      edit companion = companions.get_or_insert(other, stranger)
      companion.shared_visits += 1
      companion.last_met = visit.day
    }
  }

  companions.values().sorted_by(companion => (-companion.shared_visits, companion.animal))
}

// Counts the logged days, from `from` on, on which the two were in the same group.
pub fn days_in_same_group(ranch: Ranch, first: Animal, second: Animal, from: Day) -> Int {
  rosters = ranch.history.rosters[ranch.log.position_of(from)..]
  rosters.count(roster => roster.are_together(first, second))
}
