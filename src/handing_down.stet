// Only a group's older members know of a trough whose reader died before the rest came. The rest
// may still be drinking there, so they inherit it when the last of those is sold or dies.
import ./calendar { Day }
import ./parting { Sides }
import ./ranch { Ranch }
import ./readings { Animal, Trough }
import ./roster { Roster }
import ./watch { Watch }

// Hands down the troughs of those that are gone by the log's day at this position.
pub fn hand_down_troughs(edit watches: SideTable<Animal, Watch>, ranch: Ranch, at: Int) {
  claim watches.items.size == old watches.items.size
  claim every number, watch in watches.items {
    watch.last_read == (old watches).items[number].last_read
      and watch.absent_days == (old watches).items[number].absent_days
  }

  // An animal only inherits a trough that was already within its reach.
  claim every number, watch in watches.items {
    watch.within_reach == (old watches).items[number].within_reach and every trough: Trough {
      if watch.haunts.has(trough) {
        (old watches).items[number].haunts.has(trough) or watch.within_reach.has(trough)
      }
    }
  }

  Ranch { log, history, partings, .. } = ranch
  if log.departures.is_empty() { return }
  day = log.days[at]
  var sides_by_day = Map<Day, Sides>()
  for _, members in history.rosters[at - 1].groups(log.animals()) {
    staying = members.filter(animal => not log.is_gone(animal, day))
    for leaver in members.filter(animal => log.is_gone(animal, day)) {
      haunts = copy watches[leaver].haunts
      for trough in haunts.shared(day).map(haunt => haunt.trough) {
        // Those that ran with it when the trough was last used know of it already.
        then = haunts.last_shared(trough)
        roster = history.rosters[log.position_of(then)]
        sides = sides_by_day.get_or_insert_by(then, () => Sides(partings, then))
        if staying.any(animal => ran_together(roster, sides, animal, leaver)) { continue }
        for animal in staying { watches[animal].inherit(haunts, trough, log.days[at - 1]) }
      }
    }
  }
}

fn ran_together(roster: Roster, sides: Sides, first: Animal, second: Animal) -> Bool {
  roster.are_together(first, second) and sides.of(first) == sides.of(second)
}
