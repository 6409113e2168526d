// Splits a group whose parts have stopped drinking together.
import graph
import ./party { ConfirmDays, Party, are_drawn_from }
import ./readings { Animal }
import ./visits { VisitDay }

// Returns the group's parts, the largest first, or just the group if it has held together.
//
// It looks back a day at a time, and links the members that shared a visit, until two parts that
// nothing links have each drunk on `confirm` days. Being unread is no evidence of being apart.
pub fn split_group(window: [VisitDay], members: [Animal], confirm: ConfirmDays) -> List<Party> {
  claim are_drawn_from(result, members)

  today = window[window.size - 1].day
  positions = List.filled_by(members.size, at => at)
  var links = graph.UnionFind.new()
  for first in reverse 0..window.size {
    link_members(edit links, window[first], members)
    labels = links.labels(members.size)
    parts = positions.group_by(at => labels[at]).map((_, part) => part.map(at => members[at]))
    prove every part in parts {
      every animal in part { members.has(animal) }
    }

    if parts.size == 1 { break }

    var settled = parts.filter(part => days_drunk(window[first..], part) >= confirm)
    if settled.size < 2 or settled.sum(part => part.size) * 2 <= members.size { continue }

    // Those with too few readings to place stay with the largest part.
    settled.sort_by(part => -part.size)
    leaving = Set.of(settled[1..].flatten())
    staying = members.filter(animal => not leaving.has(animal))
    return ([staying] + settled[1..]).map(part => Party { members: part, since: window[first].day })
  }

  [Party { members: members.list(), since: today }]
}

fn link_members(edit links: graph.UnionFind, day: VisitDay, members: [Animal]) {
  var first_at_visit = Map<Size, Size>()
  for at, animal in members {
    for visit in day.attended[animal] {
      _ = links.union(at, first_at_visit.get_or_insert(visit, at))
    }
  }
}

fn days_drunk(days: [VisitDay], part: [Animal]) -> Int {
  days.count(day => part.any(animal => day.saw(animal)))
}
