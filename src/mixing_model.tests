// Compares the meetings, the water and the verdicts of made-up ranches with plain models.
import ./calendar { Day, day_of }
import ./herds { Herds, Shuffles, Yards, shuffled_days }
import ./mixing { Homes, Mixing, find_mixings }
import ./ranch { Ranch }
import ./readings { Animal, Trough }
import ./roster { Group }
import ./sketch { ranch_of }
import ./verdict { judge_mixings }
import ./visits { Visit }

// The group that the animal was in on this day, before any change that was confirmed on it.
fn morning_group(ranch: Ranch, animal: Animal, on: Day) -> Group? {
  change = ranch.history.changes.first_where(each => each.day == on and each.animals.has(animal))
  at = ranch.log.days.find(on) else panic("a visit has a logged day")
  if change is some(today) and today.kind is not :formed(_) { return today.kind.ends().0 }
  ranch.history.rosters[at].group_of[animal]
}

fn expect_each_meeting(ranch: Ranch) {
  var expected = List<(Moment, Group, Group)>()
  for visit in ranch.visits.filter(visit => not ranch.yards.has(visit.trough)) {
    present = Set.of(visit.animals.filter_map(animal => morning_group(ranch, animal, visit.day)))
    for first in present {
      for second in present {
        if first < second { expected.push((visit.start, first, second)) }
      }
    }
  }

  listed = judge_mixings(ranch).flat_map(judged => {
    mixing = judged.mixing
    mixing.meetings.map(meeting => (meeting.visit.start, mixing.groups.0, mixing.groups.1))
  })

  expect listed.sorted() == expected.sorted()
}

test "whatever is read, each visit that two groups shared is listed once" (herds: Herds) {
  expect_each_meeting(herds.ranch())
}

test "whatever is read, each visit that two groups shared is listed once, unless it was at a yard" (
  herds: Herds,
  yards: Yards,
) {
  expect_each_meeting(herds.ranch(yards.names()))
}

// A group's water for a meeting on `as_if`, straight from NOTES.md. Its animals are those of `on`.
fn model_water(ranch: Ranch, group: Group, on: Day, as_if: Day) -> List<Trough> {
  log = ranch.log
  members = log.animals().filter(animal => morning_group(ranch, animal, on) == group)
  drinks = log.days.filter(each => each < as_if).last_items(14).map(each => {
    log.readings_on(each).filter(reading => {
      members.has(reading.animal) and not ranch.yards.has(reading.trough)
    })
  })

  troughs = drinks.filter(own => not own.is_empty()).last_items(3).flatten().map(own => own.trough)
  often = troughs.filter(trough => troughs.count(each => each == trough) * 10 >= troughs.size)
  Set.of(often).keys().sorted()
}

fn model_is_separate(homes: Homes) -> Bool {
  homes.0.size > 0 and homes.1.size > 0 and Set.of(homes.0).intersection(Set.of(homes.1)).is_empty()
}

fn model_homes(ranch: Ranch, groups: (Group, Group), on: Day) -> Homes {
  tries = List<Homes>.filled_by(8, back => {
    (model_water(ranch, groups.0, on, on - back), model_water(ranch, groups.1, on, on - back))
  })

  tries.first_where(homes => model_is_separate(homes)) else tries[0]
}

fn meeting_days(mixing: Mixing) -> List<Day> {
  Set.of(mixing.meetings.map(meeting => meeting.visit.day)).keys()
}

fn expect_model_water(ranch: Ranch) {
  mixings = find_mixings(ranch)
  for at, mixing in mixings {
    homes = model_homes(ranch, mixing.groups, mixing.first_day())
    expect (mixing.homes.0.sorted(), mixing.homes.1.sorted()) == homes

    // Separate water starts a new mixing, unless this one had it already. Only time starts others.
    days = meeting_days(mixing)
    if model_is_separate(homes) {
      earlier = mixings[..at].last_where(each => each.groups == mixing.groups) else continue
      expect days[0] - earlier.last_day() > 7 or not model_is_separate(earlier.homes)
    } else {
      expect not days.any(each => model_is_separate(model_homes(ranch, mixing.groups, each)))
      earlier = mixings[..at].last_where(each => each.groups == mixing.groups) else continue
      expect days[0] - earlier.last_day() > 7
    }
  }
}

// Straight from the README. `home` is the water of the animal's own group.
fn is_rejoining_by_model(
  ranch: Ranch,
  animal: Animal,
  home: [Trough],
  other: Group,
  visit: Visit,
) -> Bool {
  log = ranch.log
  own = log.readings.filter(reading => reading.animal == animal and reading.time <= visit.end)
  yard_days = own.filter(each => ranch.yards.has(each.trough)).map(each => day_of(each.time))
  mob = log.animals().filter(each => morning_group(ranch, each, visit.day) == other)
  ranch.history.changes.any(change => {
    (:split(from, _) | :moved(from, _) | :left(from)) = change.kind else return false
    after = ranch.history.rosters[log.days.find(change.day) else panic("it has a logged day")]
    was_parted = mob.any(mate => {
      [animal, mate].all(each => morning_group(ranch, each, change.day) == from)
        and change.animals.has(animal) != change.animals.has(mate)
        and not after.are_together(animal, mate)
    })

    was_parted
      and change.day < visit.day
      and not own.any(each => home.has(each.trough) and day_of(each.time) >= change.since)
      and (yard_days + [change.day]).any(each => visit.day <= each + 14)
  })
}

fn expect_model_verdicts(ranch: Ranch) {
  for judged in judge_mixings(ranch) {
    mixing = judged.mixing
    if judged.verdict is :unplaced { continue }
    homes = model_homes(ranch, mixing.groups, mixing.first_day())
    looks_broken = model_is_separate(homes) and meeting_days(mixing).size >= 2
    is_excused = looks_broken and mixing.meetings.all(meeting => {
      meeting.animals.0.all(
        each => is_rejoining_by_model(ranch, each, homes.0, mixing.groups.1, meeting.visit)
      )
        or meeting.animals.1.all(
          each => is_rejoining_by_model(ranch, each, homes.1, mixing.groups.0, meeting.visit)
        )
    })

    expect (judged.verdict is :fence) == (looks_broken and not is_excused)
    expect (judged.verdict is :rejoining) == is_excused
  }
}

test "on any ranch, a mixing starts and is judged by the latest separate water within a week" (
  herds: Herds,
) {
  ranch = herds.ranch()
  expect_model_water(ranch)
  expect_model_verdicts(ranch)
}

test "on any ranch, a yard is no part of the water that a mixing is judged by" (
  herds: Herds,
  yards: Yards,
) {
  ranch = herds.ranch(yards.names())
  expect_model_water(ranch)
  expect_model_verdicts(ranch)
}

test "however animals change sides, a sign is only excused by those that rejoin their mob" (
  shuffles: Shuffles,
  yards: Yards,
) {
  ranch = ranch_of(shuffled_days(shuffles), yards: yards.names())
  expect_model_water(ranch)
  expect_model_verdicts(ranch)
}
