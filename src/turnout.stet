// What each group did on one day: how many came, where they drank, and where else they could have
// been.
import ./calendar { Day }
import ./parting { Parting, Side, Sides, may_have_gone_with }
import ./readings { Animal, Reading, Trough }
import ./roster { Group }
import ./watch { Watch, keep_out }

pub type Turnout {
  size: Int,
  read: Int,
  pub readonly parts: Map<Side, Part>,  // just one, unless it's parting
  // What any of its animals shares, even beside water that it left before the rest came.
  pub readonly shared: List<Trough> = [],
}

pub data Part {
  members: List<Animal>,
  troughs: List<Trough>,     // where it was read, apart from the yards
  reach: List<Trough> = [],  // those that it shares beside water that the whole group has used
}

pub spec fn Turnout.keeps_out(self, yards: [Trough]) -> Bool {
  every yard in yards {
    not @shared.has(yard)
      and every _, part in @parts { not part.troughs.has(yard) and not part.reach.has(yard) }
  }
}

pub spec fn all_keep_out(turnouts: Map<Group, Turnout>, yards: [Trough]) -> Bool {
  every _, turnout in turnouts { turnout.keeps_out(yards) }
}

pub fn count_turnouts(
  groups: Map<Group, List<Animal>>,
  sides: Sides,
  readings: SideTable<Animal, List<Reading>>,
  yards: [Trough],
) -> Map<Group, Turnout> {
  claim all_keep_out(result, yards)

  // A part's troughs come only from the drinking of the animals on its own side.
  claim every _, turnout in result {
    every side, part in turnout.parts {
      (every animal in part.members { sides.of(animal) == side })
        and every trough in part.troughs { was_used_by(part.members, readings, trough) }
    }
  }

  var turnouts = Map<Group, Turnout>()
  for group, members in groups {
    var parts = Map<Side, Part>()
    for side, own in members.group_by(animal => copy sides.of(animal)) {
      parts[side] = Part { members: own, troughs: troughs_used(own, readings, yards) }
    }

    read = members.count(animal => not readings[animal].is_empty())
    turnouts[group] = Turnout { size: members.size, read, parts }
  }

  turnouts
}

spec fn was_used_by(
  animals: [Animal],
  readings: SideTable<Animal, List<Reading>>,
  trough: Trough,
) -> Bool {
  any animal in animals {
    readings.get(animal) is some(own) and own.any(reading => reading.trough == trough)
  }
}

fn troughs_used(
  animals: [Animal],
  readings: SideTable<Animal, List<Reading>>,
  yards: [Trough],
) -> List<Trough> {
  claim every trough in result {
    not yards.has(trough) and was_used_by(animals, readings, trough)
  }

  var troughs = List<Trough>()
  for animal in animals {
    for reading in readings[animal] { troughs.push_unique(reading.trough) }
  }

  troughs.filter(trough => not yards.has(trough))
}

// An animal that came into a group after one of its readers died was never seen at that trough, and
// nor has the group been since. Only the haunts of the older members show that it may be there.
// They've all run together from the day `together` on.
pub fn Turnout.find_reach(
  edit self,
  watches: SideTable<Animal, Watch>,
  _yards: [Trough],
  together: Day,
  day: Day,
) {
  claim if (old self).keeps_out(_yards) and keep_out(watches.items, _yards) { @keeps_out(_yards) }
  claim every trough in @shared {
    any watch in watches.items { watch.haunts.has(trough) }
  }

  var shared = List<Trough>()
  for _, edit part in @parts {
    for animal in part.members {
      for haunt in watches[animal].haunts.shared(day) {
        shared.push_unique(haunt.trough)
        if haunt.last_alongside is some(last) and last >= together {
          part.reach.push_unique(haunt.trough)
        }
      }
    }
  }

  @shared = shared
}

// The water of the other parts that an absent animal may have gone with.
pub fn Turnout.other_water(self, partings: [Parting], own: Side, last_read: Day) -> List<Trough> {
  claim every trough in result {
    any _, part in @parts { part.troughs.has(trough) or part.reach.has(trough) }
  }

  var troughs = List<Trough>()
  for side, part in @parts {
    if side != own and may_have_gone_with(partings, own, side, last_read) {
      troughs.append(part.troughs + part.reach)
    }
  }

  troughs
}

// Whether at least half of an absent animal's group came. If most stayed away, as they do after
// rain, its absence says nothing about it.
pub fn Turnout.drank_without_one(self, is_member: Bool) -> Bool {
  // Some of the others came, and at least as many as stayed away.
  spec unread = @size - @read - if is_member { 1 } else { 0 }
  claim result == (@read > 0 and @read >= unread)

  others = if is_member { @size - 1 } else { @size }
  @read >= 1 and @read * 2 >= others
}
