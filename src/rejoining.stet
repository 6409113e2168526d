// An animal that goes back to those that it was parted from has crossed no fence, unless it had
// got as far as its own group's water.
import ./calendar { Day, day_of }
import ./ranch { Ranch }
import ./readings { Animal, Log, Reading, Trough, in_order }

// That lasts this long after the parting was confirmed, or after it was last read at a yard.
const days_to_rejoin = 14

// Each animal's readings, in order of time.
pub type Trails { of: SideTable<Animal, List<Reading>> }

pub fn Trails.new(log: Log) -> Trails {
  var of = SideTable<Animal, List<Reading>>.filled(log.tags, [])
  for reading in log.readings { of[reading.animal].push(reading) }
  Trails { of }
}

pub fn Trails.up_to(self, animal: Animal, time: Moment) -> [Reading] {
  @of[animal][..@of[animal].partition_point(reading => reading.time <= time)]
}

// Whether the animal is rejoining `mob` at a meeting on this day. `trail` is its readings up to the
// end of the meeting, and `home` is its own group's water.
pub fn is_rejoining(
  ranch: Ranch,
  animal: Animal,
  trail: [Reading],
  home: [Trough],
  mob: [Animal],
  day: Day,
) -> Bool {
  // It's only excused by an earlier parting, and never if it has drunk at its own water since.
  claim if result and in_order(trail) {
    any parting in ranch.partings.all {
      parting.confirmed < day and every reading in trail {
        if home.has(reading.trough) { day_of(reading.time) < parting.since }
      }
    }
  }

  // Nor once the partings, and its readings at the yards, are all over 14 days old.
  claim if result {
    ranch.partings.all.any(parting => 0 < day - parting.confirmed <= 14)
      or trail.any(reading => ranch.yards.has(reading.trough) and day - day_of(reading.time) <= 14)
  }

  at_home = trail.last_where(reading => home.has(reading.trough))
  at_yard = trail.last_where(reading => ranch.yards.has(reading.trough))
  was_just_yarded = at_yard is some(last) and day - day_of(last.time) <= days_to_rejoin
  ranch.partings.all.any(parting => {
    parting.confirmed < day
      and (day - parting.confirmed <= days_to_rejoin or was_just_yarded)
      and not (at_home is some(last) and day_of(last.time) >= parting.since)
      and parting.separates(ranch.log, ranch.history, animal, mob)
  })
}
