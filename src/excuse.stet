// The two ways in which groups can meet though no animal has crossed a fence. Both follow a
// parting.
import ./calendar { Day, day_of }
import ./mixing { Meeting, Mixing }
import ./parting { Parting }
import ./ranch { Ranch }
import ./readings { Animal, Log, Reading, Trough, in_order }

// An excuse has to cover every meeting of a mixing.
pub type Excuse =
  | unplaced   // all who came from the first group were unread when the second split from it
  | rejoining  // all who came from one of the groups were going back to their mob

// A split excuses a mixing that begins up to this many calendar days after it was confirmed.
const days_to_turn_up = 14

// An animal can be rejoining for this many calendar days after the parting was confirmed, or after
// it was last read at a yard.
const days_to_rejoin = 14

// Each animal's readings, in order of time.
pub type Trails { of: SideTable<Animal, List<Reading>> }

pub fn Trails.new(log: Log) -> Trails {
  var of = SideTable<Animal, List<Reading>>.filled(log.tags, [])
  for reading in log.readings { of[reading.animal].push(reading) }
  Trails { of }
}

fn Trails.up_to(self, animal: Animal, time: Moment) -> [Reading] {
  @of[animal][..@of[animal].partition_point(reading => reading.time <= time)]
}

fn Trails.between(self, animal: Animal, first: Day, last: Day) -> [Reading] {
  later = @of[animal][@of[animal].partition_point(reading => day_of(reading.time) < first)..]
  later[..later.partition_point(reading => day_of(reading.time) <= last)]
}

pub fn find_excuse(ranch: Ranch, trails: Trails, mixing: Mixing) -> Excuse? {
  // A split only excuses a mixing if it excuses each of the first group's animals at every meeting.
  claim if result == :unplaced {
    any split in ranch.partings {
      every meeting in mixing.meetings {
        every animal in meeting.animals.0 { is_unplaced(trails, mixing, split, animal) }
      }
    }
  }

  split = ranch.partings.first_where(parting => is_recent_split(parting, mixing))
  if split is some(found)
      and mixing.meetings.all(meeting => are_unplaced(trails, mixing, found, meeting)) {
    return :unplaced
  }

  if mixing.meetings.all(meeting => are_rejoining(ranch, trails, mixing, meeting)) {
    return :rejoining
  }

  none
}

// Whether it was the mixing's second group splitting from its first, not long before.
fn is_recent_split(parting: Parting, mixing: Mixing) -> Bool {
  parting.from == mixing.groups.0
    and parting.new_group == mixing.groups.1
    and mixing.first_day() - parting.confirmed <= days_to_turn_up
}

fn are_unplaced(trails: Trails, mixing: Mixing, split: Parting, meeting: Meeting) -> Bool {
  meeting.animals.0.all(animal => is_unplaced(trails, mixing, split, animal))
}

// An animal that nobody saw during a split is left in the first group, though it may have gone with
// the second. If it turns up there it has crossed no fence, unless it's also read at water that's
// only the first group's, by the end of the mixing.
fn is_unplaced(trails: Trails, mixing: Mixing, split: Parting, animal: Animal) -> Bool {
  not trails.between(animal, split.since, mixing.last_day()).any(reading => {
    day_of(reading.time) <= split.confirmed
      or (mixing.homes.0.has(reading.trough) and not mixing.homes.1.has(reading.trough))
  })
}

// Whether all the animals from one of the groups were rejoining the other.
fn are_rejoining(ranch: Ranch, trails: Trails, mixing: Mixing, meeting: Meeting) -> Bool {
  visit = meeting.visit
  sides = [
    (meeting.animals.0[..], mixing.homes.0[..], mixing.groups.1),
    (meeting.animals.1[..], mixing.homes.1[..], mixing.groups.0),
  ]

  sides.any(((animals, home, other)) => animals.all(animal => {
    trail = trails.up_to(animal, visit.end)
    is_rejoining(ranch, animal, trail, home, meeting.members[other], visit.day)
  }))
}

// An animal that goes back to any of a `mob` that it was parted from has crossed no fence, unless
// it had got as far as `home`, its own group's water. `trail` is its readings up to the end of the
// meeting, which was on this day.
fn is_rejoining(
  ranch: Ranch,
  animal: Animal,
  trail: [Reading],
  home: [Trough],
  mob: [Animal],
  day: Day,
) -> Bool {
  // It's only excused by an earlier parting, and never if it has drunk at its own water since.
  claim if result and in_order(trail) {
    any parting in ranch.partings {
      parting.confirmed < day and every reading in trail {
        if home.has(reading.trough) { day_of(reading.time) < parting.since }
      }
    }
  }

  // Nor once the partings, and its readings at the yards, are all over 14 days old.
  claim if result {
    ranch.partings.any(parting => 0 < day - parting.confirmed <= 14)
      or trail.any(reading => ranch.yards.has(reading.trough) and day - day_of(reading.time) <= 14)
  }

  at_home = trail.last_where(reading => home.has(reading.trough))
  at_yard = trail.last_where(reading => ranch.yards.has(reading.trough))
  was_just_yarded = at_yard is some(last) and day - day_of(last.time) <= days_to_rejoin
  ranch.partings.any(parting => {
    parting.confirmed < day
      and (day - parting.confirmed <= days_to_rejoin or was_just_yarded)
      and not (at_home is some(last) and day_of(last.time) >= parting.since)
      and parting.separates(ranch.log, ranch.history, animal, mob)
  })
}
