// Finds new groups among the animals that have none.
import graph
import ./calendar { Day }
import ./party { ConfirmDays, Party, are_drawn_from }
import ./readings { Animal }
import ./visits { VisitDay }

// An animal with the last few days on which it drank, as positions in the window, latest first.
data Loner { animal: Animal, days: List<Int> }

// Returns a party for each new group, whose animals have met on at least `confirm` days.
//
// A large mob comes to water in bunches that differ from day to day, so two of its animals may
// seldom meet. It's enough that a chain of shared visits links them. The chain has to survive
// leaving out any one day, so that a chance meeting of two mobs doesn't make them one.
pub fn found_groups(window: [VisitDay], animals: [Animal], confirm: ConfirmDays) -> List<Party> {
  claim are_drawn_from(result, animals)

  loners = animals.map(animal => Loner { animal, days: last_days(window, animal, confirm) })
  var chains = List.filled(loners.size, List<Size>())
  for left_out in 0..window.size {
    for at, label in link(window, loners, left_out) { chains[at].push(label) }
  }

  var parties = List<Party>()
  for _, linked in List.filled_by(loners.size, at => at).group_by(at => chains[at]) {
    if linked.size < 2 { continue }
    days = meeting_days(window, linked.map(at => loners[at]))
    if days.size >= confirm {
      parties.push(Party { members: linked.map(at => animals[at]), since: days[0] })
    }
  }

  parties
}

fn last_days(window: [VisitDay], animal: Animal, count: Int) -> List<Int> {
  var days = List<Int>()
  for at in reverse 0..window.size {
    if days.size < count and window[at].saw(animal) { days.push(at) }
  }

  days
}

// Returns a label for each loner, which is the same for those that shared visits link together.
fn link(window: [VisitDay], loners: [Loner], left_out: Int) -> List<Size> {
  var sets = graph.UnionFind.new(), first_at_visit = Map<(Int, Size), Size>()
  for at, loner in loners {
    for day in loner.days {
      if day == left_out { continue }
      for visit in window[day].attended[loner.animal] {
        _ = sets.union(at, first_at_visit.get_or_insert((day, visit), at))
      }
    }
  }

  sets.labels(loners.size)
}

// Returns the recent days on which any two of the founders shared a visit.
fn meeting_days(window: [VisitDay], founders: [Loner]) -> List<Day> {
  var days = List<Day>()
  for at, day in window {
    drinkers = founders.filter(founder => founder.days.has(at))
    attended = drinkers.flat_map(founder => day.attended[founder.animal])
    if Set.of(attended).size < attended.size { days.push(day.day) }
  }

  days
}
