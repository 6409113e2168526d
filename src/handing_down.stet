// Only a group's older members know of a trough whose reader died before the rest came. The rest
// may still be drinking there, so they inherit it when the last of those is sold or dies.
import ./calendar { Day }
import ./ranch { Ranch }
import ./readings { Animal, Trough }
import ./watch { Watch }

// Hands down the troughs of those that are gone by the log's day at this position.
pub fn hand_down_troughs(edit watches: SideTable<Animal, Watch>, ranch: Ranch, at: Int) {
  claim watches.items.size == old watches.items.size
  claim every number, watch in watches.items {
    watch.last_read == (old watches).items[number].last_read
      and watch.absent_days == (old watches).items[number].absent_days
  }

  // An animal only inherits a trough that was already within its reach.
  claim every number, watch in watches.items {
    watch.within_reach == (old watches).items[number].within_reach and every trough: Trough {
      if watch.haunts.has(trough) {
        (old watches).items[number].haunts.has(trough) or watch.within_reach.has(trough)
      }
    }
  }

  Ranch { log, history, .. } = ranch
  if log.departures.is_empty() { return }
  day = log.days[at]
  for _, members in history.rosters[at - 1].groups(log.animals()) {
    staying = members.filter(animal => not log.is_gone(animal, day))
    for leaver in members.filter(animal => log.is_gone(animal, day)) {
      haunts = copy watches[leaver].haunts
      for trough in haunts.shared(day).map(haunt => haunt.trough) {
        if any_ran_with(ranch, staying, leaver, haunts.last_shared(trough)) { continue }
        for animal in staying { watches[animal].inherit(haunts, trough, log.days[at - 1]) }
      }
    }
  }
}

// Whether any of the animals was in the other's group on this day, and in the same part of it.
fn any_ran_with(ranch: Ranch, animals: [Animal], other: Animal, day: Day) -> Bool {
  roster = ranch.history.rosters[ranch.log.position_of(day)]
  side = ranch.partings.side_of(other, day)
  animals.any(
    each => roster.are_together(each, other) and ranch.partings.side_of(each, day) == side
  )
}
