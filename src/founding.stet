// Finds new groups among the animals that have none.
import graph
import ./calendar { Day }
import ./party { ConfirmDays, Party }
import ./readings { Animal }
import ./visits { VisitDay }

// An animal with the last few days on which it drank, as positions in the window, latest first.
data Loner { animal: Animal, days: List<Int> }

// Returns a party for each new group, and one for each animal that's still alone.
//
// A large mob comes to water in bunches that differ from day to day, so two of its animals may
// seldom meet. It's enough that a chain of shared visits links them. The chain has to survive
// leaving out any one day, so that a chance meeting of two mobs doesn't make them one.
pub fn found_groups(window: [VisitDay], animals: [Animal], confirm: ConfirmDays) -> List<Party> {
  today = window[window.size - 1].day
  loners = animals.map(animal => Loner { animal, days: last_days(window, animal, confirm) })
  var chains = List.filled(loners.size, List<Size>())
  for left_out in 0..window.size {
    for at, label in link(window, loners, left_out) { chains[at].push(label) }
  }

  var parties = List<Party>()
  for _, linked in List.filled_by(loners.size, at => at).group_by(at => chains[at]) {
    members = linked.map(at => animals[at])
    if linked.count(at => loners[at].days.size == confirm) >= 2 {
      parties.push(Party { members, since: first_day(window, linked.map(at => loners[at])) })
    } else {
      for animal in members { parties.push(Party { members: [animal], since: today }) }
    }
  }

  parties
}

fn last_days(window: [VisitDay], animal: Animal, count: Int) -> List<Int> {
  var days = List<Int>()
  for at in reverse 0..window.size {
    if days.size < count and window[at].saw(animal) { days.push(at) }
  }

  days
}

// Returns a label for each loner, which is the same for those that shared visits link together.
fn link(window: [VisitDay], loners: [Loner], left_out: Int) -> List<Size> {
  var sets = graph.UnionFind.new(), first_at_visit = Map<(Int, Size), Size>()
  for at, loner in loners {
    for day in loner.days {
      if day == left_out { continue }
      for visit in window[day].attended[loner.animal] {
        _ = sets.union(at, first_at_visit.get_or_insert((day, visit), at))
      }
    }
  }

  sets.labels(loners.size)
}

// Returns the first of the recent days on which two of the founders shared a visit.
fn first_day(window: [VisitDay], founders: [Loner]) -> Day {
  for at, day in window {
    var attended = Set<Size>()
    for founder in founders.filter(founder => founder.days.has(at)) {
      for visit in day.attended[founder.animal] {
        if not attended.add(visit) { return day.day }
      }
    }
  }

  panic("founders are linked by shared visits")
}
