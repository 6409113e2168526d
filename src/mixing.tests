import ./calendar { day_of }
import ./herds { Herds, Shuffles, Yards, shuffled_days }
import ./sketch { day, ranch_of, times }
import ./verdict { judge_mixings }
import ./yards { Head }

// Returns each mixing after three days of `before`, such as "4-6 3 fence": its days, how many
// meetings it has, and the verdict. The trough called "yard" is one.
pub fn mixings_after(before: Str, days: [Text]) -> List<Text> {
  ranch = ranch_of(times(3, before) + days, yards: ["yard"])
  judge_mixings(ranch).map(judged => {
    mixing = judged.mixing
    span = "{mixing.first_day() - day(0)}-{mixing.last_day() - day(0)}"
    "{span} {mixing.meetings.size} {judged.verdict}"
  })
}

pub const fenced = "n:abcd s:wxyz"
pub const neighbors = "n:abcd n:wxyz"

test "groups with separate water that start to meet suggest a broken fence, before they merge" {
  expect mixings_after(fenced, times(2, "s:abcdwxyz")) == ["4-5 2 fence"]
  expect mixings_after(fenced, times(9, "s:abcdwxyz")) == ["4-6 3 fence"]
}

test "a trickle of animals that never merges the groups suggests a broken fence" {
  expect mixings_after(fenced, ["n:bcd s:awxyz", fenced, "n:abcdz s:wxy"]) == ["4-6 2 fence"]
}

test "a single day's contact is listed, and suggests nothing" {
  expect mixings_after(fenced, ["s:awxyz s:awxyz n:bcd", fenced]) == ["4-4 2 one_day"]
}

test "groups that already shared a trough have no fence to break" {
  expect mixings_after(neighbors, times(3, "n:abcdwxyz")) == ["4-6 3 shared_water"]
}

test "meetings more than a week apart are separate mixings" {
  met = "s:abcdwxyz"
  expect mixings_after(fenced, [met] + times(6, fenced) + [met]) == ["4-11 2 fence"]
  expect mixings_after(fenced, [met] + times(7, fenced) + [met])
    == ["4-4 1 one_day", "12-12 1 one_day"]
}

test "a paddock that one group has left to the other isn't shared water" {
  rotated = times(3, "e:abcd n:wxyz")
  expect mixings_after(fenced, rotated + times(2, "n:abcdwxyz")) == ["7-8 2 fence"]
}

test "a meeting at shared water doesn't hide a fence that breaks after they've been parted" {
  days = ["n:abcdwxyz"] + times(3, fenced) + times(2, "s:abcdwxyz")
  expect mixings_after(neighbors, days) == ["4-4 1 shared_water", "8-9 2 fence"]
}

test "a meeting that couldn't be judged doesn't hide a fence that breaks later" {
  ranch = ranch_of(["n:abcdwxyz"] + times(5, fenced) + times(2, "s:abcdwxyz"))
  expect judge_mixings(ranch).map(each => each.verdict) == [:unknown, :fence]
}

// Groups that start from here have no earlier separate water to be judged by.
const both_south = "s:abcd s:wxyz"

test "a group's water is where it did at least a tenth of its drinking" {
  met = times(2, "s:abcdwxyz")
  tenth: List<Text> = ["n:abcd s:wxyz", "n:ab s:wxyz", "n:bcd s:a s:wxyz"]
  expect mixings_after(both_south, tenth + met) == ["7-8 2 shared_water"]
  eleventh: List<Text> = ["n:abcd s:wxyz", "n:abc s:wxyz", "n:bcd s:a s:wxyz"]
  expect mixings_after(both_south, eleventh + met) == ["7-8 2 fence"]
}

test "a group's water goes by the last three days that it drank" {
  met = times(2, "s:abcdwxyz")
  expect mixings_after(both_south, times(2, fenced) + met) == ["6-7 2 shared_water"]
  expect mixings_after(both_south, times(3, fenced) + met) == ["7-8 2 fence"]
  expect mixings_after(both_south, times(2, fenced) + times(3, "s:wxyz") + met)
    == ["9-10 2 shared_water"]
}

test "a group that was unread for 14 days, and the week that's looked back, has no known water" {
  met = times(2, "s:abcdwxyz")
  expect mixings_after(fenced, times(20, "s:wxyz") + met) == ["24-25 2 fence"]
  expect mixings_after(fenced, times(21, each("s:wxyz", "n:abcd")) + met) == ["25-26 2 unknown"]
}

test "the week that's looked back goes by the calendar, even where days have no rows" {
  met = times(2, "s:abcdwxyz")
  expect mixings_after(fenced, [both_south] + times(6, "") + met) == ["11-12 2 fence"]
  expect mixings_after(fenced, [both_south] + times(7, "") + met) == ["12-13 2 shared_water"]
}

test "a meeting on a later group's first day is listed, and hides no fence" {
  trickle: List<Text> = [
    "n:abcdx s:opqrstuvwxyz",
    "n:abcdy s:opqrstuvwxyz",
    "n:abcdz s:opqrstuvwxyz",
  ]
  expect mixings_after("n:abcd", trickle) == ["4-4 1 unknown", "5-6 2 fence"]
}

test "a heartbeat on the day before doesn't hide a meeting on the first day of readings" {
  ranch = ranch_of(["n:", "s:abcdwxyz"] + times(2, fenced))
  expect find_mixings(ranch).map(each => each.first_day()) == [day(2)]
}

test "a meeting on the log's first day can't be judged" {
  ranch = ranch_of(["s:abcdwxyz"] + times(2, fenced))
  expect judge_mixings(ranch).map(each => each.verdict) == [:unknown]
}

test "an animal that was unread during a split, and turns up in the new group, broke no fence" {
  split = times(3, "n:abcd s:xy")
  expect mixings_after("n:abcdxyz", split + times(4, "n:abcd s:xyz")) == ["7-9 3 unplaced"]
  expect mixings_after("n:abcdxyz", split + times(2, "n:bcd s:axyz")) == ["7-8 2 fence"]
}

test "one meeting of animals that were unread in a split doesn't excuse the rest of a mixing" {
  days = times(3, "n:abcd s:xy") + ["n:abcd s:xyz", "n:bcd s:axyz"]
  expect mixings_after("n:abcdxyz", days) == ["7-8 2 fence"]
}

test "an animal that was unread during a split is excused for 14 days after it" {
  split = times(3, "n:abcd s:xy")
  turned_up: List<Text> = ["n:abcd s:xyz"]
  waiting = "s:xy"
  expect mixings_after("n:abcdxyz", split + times(13, waiting) + turned_up) == ["20-20 1 unplaced"]
  expect mixings_after("n:abcdxyz", split + times(14, waiting) + turned_up) == ["21-21 1 one_day"]
}

test "a split doesn't excuse an animal that was read on any of its days" {
  var split = times(3, "n:abcd s:xy")
  split[each(0..3)] = "n:abcdz s:xy"
  expect mixings_after("n:abcdxyz", split + times(2, "n:abcd s:xyz")) == ["7-8 2 fence"]
}

test "a split doesn't excuse an animal that has since been read on its own side of the fence" {
  split = times(3, "n:abcd s:xy")
  crossed = times(2, "n:abcd s:xyz")
  expect mixings_after("n:abcdxyz", split + times(5, "n:abcdz s:xy") + crossed) == ["12-13 2 fence"]

  // This one was bought after the split.
  expect mixings_after("n:abcdxy", split + times(5, "n:abcdz s:xy") + crossed) == ["12-13 2 fence"]
}

// The group that the animal was in on this day, before any change that was confirmed on it.
fn morning_group(ranch: Ranch, animal: Animal, on: Day) -> Group? {
  change = ranch.history.changes.first_where(each => each.day == on and each.animals.has(animal))
  at = ranch.log.days.find(on) else panic("a visit has a logged day")
  if change is some(today) and today.kind is not :formed(_) { return today.kind.ends().0 }
  ranch.history.rosters[at].group_of[animal]
}

test "whatever is read, each visit that two groups shared is listed once" (herds: Herds) {
  expect_each_meeting(herds.ranch())
}

test "whatever is read, each visit that two groups shared is listed once, unless it was at a yard" (
  herds: Herds,
  yards: Yards,
) {
  expect_each_meeting(herds.ranch(yards.names()))
}

fn expect_each_meeting(ranch: Ranch) {
  var expected = List<(Moment, Group, Group)>()
  for visit in ranch.visits.filter(visit => not ranch.yards.has(visit.trough)) {
    present = Set.of(visit.animals.filter_map(animal => morning_group(ranch, animal, visit.day)))
    for first in present {
      for second in present {
        if first < second { expected.push((visit.start, first, second)) }
      }
    }
  }

  listed = judge_mixings(ranch).flat_map(judged => {
    mixing = judged.mixing
    mixing.meetings.map(meeting => (meeting.visit.start, mixing.groups.0, mixing.groups.1))
  })

  expect listed.sorted() == expected.sorted()
}

// A day on which the two groups may share water, or a visit, or go unread.
table Earlier | visits: Text {
  apart       | "n:abcd s:wxyz"
  same_water  | "n:abcd n:wxyz"
  met         | "n:abcdw n:xyz"
  wandered    | "n:bcd s:awxyz"
  one_unread  | "n:abcd"
}

type FewDays = Int where 3 <= it <= 9

test "whatever came before, groups that have had separate water and then keep meeting are flagged" (
  first: Earlier,
  others: List<Earlier>,
  days_apart: FewDays,
) {
  before = ([first] + others).map(earlier => earlier.visits) + times(days_apart, fenced)
  ranch = ranch_of(before + times(2, "s:abcdwxyz"))
  last = judge_mixings(ranch).last() else panic("they met")
  expect last.mixing.last_day() == ranch.log.last_day() and last.verdict is :fence
}

// A day on which the two groups don't meet, once the fence between them is down.
table Unmixed | visits: Text {
  both_north  | "n:abcd n:wxyz"
  both_south  | "s:abcd s:wxyz"
  swapped     | "s:abcd n:wxyz"
  one_unread  | "s:abcd"
  no_rows     | ""
}

type UnmixedDays = List<Unmixed> where it.size <= 7
type DaysBetween = List<Unmixed> where it.size <= 6

test "whatever groups do for a week after they had separate water, two days' meetings are flagged" (
  before: UnmixedDays,
  between: DaysBetween,
) {
  met: List<Text> = ["n:abcdwxyz"]
  days = before.map(each => each.visits) + met + between.map(each => each.visits) + met
  expect mixings_after(fenced, days) == ["{4 + before.size}-{3 + days.size} 2 fence"]
}

// A group's water for a meeting on `as_if`, straight from NOTES.md. Its animals are those of `on`.
fn model_water(ranch: Ranch, group: Group, on: Day, as_if: Day) -> List<Trough> {
  log = ranch.log
  members = log.animals().filter(animal => morning_group(ranch, animal, on) == group)
  drinks = log.days.filter(each => each < as_if).last_items(14).map(each => {
    log.readings_on(each).filter(reading => {
      members.has(reading.animal) and not ranch.yards.has(reading.trough)
    })
  })

  troughs = drinks.filter(own => not own.is_empty()).last_items(3).flatten().map(own => own.trough)
  often = troughs.filter(trough => troughs.count(each => each == trough) * 10 >= troughs.size)
  Set.of(often).keys().sorted()
}

fn model_is_separate(homes: Homes) -> Bool {
  homes.0.size > 0 and homes.1.size > 0 and Set.of(homes.0).intersection(Set.of(homes.1)).is_empty()
}

fn model_homes(ranch: Ranch, groups: (Group, Group), on: Day) -> Homes {
  tries = List<Homes>.filled_by(8, back => {
    (model_water(ranch, groups.0, on, on - back), model_water(ranch, groups.1, on, on - back))
  })

  tries.first_where(homes => model_is_separate(homes)) else tries[0]
}

test "on any ranch, a mixing starts and is judged by the latest separate water within a week" (
  herds: Herds,
) {
  ranch = herds.ranch()
  expect_model_water(ranch)
  expect_model_verdicts(ranch)
}

test "on any ranch, a yard is no part of the water that a mixing is judged by" (
  herds: Herds,
  yards: Yards,
) {
  ranch = herds.ranch(yards.names())
  expect_model_water(ranch)
  expect_model_verdicts(ranch)
}

// Straight from the README. `home` is the water of the animal's own group.
fn is_rejoining_by_model(
  ranch: Ranch,
  animal: Animal,
  home: [Trough],
  other: Group,
  visit: Visit,
) -> Bool {
  log = ranch.log
  own = log.readings.filter(reading => reading.animal == animal and reading.time <= visit.end)
  yard_days = own.filter(each => ranch.yards.has(each.trough)).map(each => day_of(each.time))
  mob = log.animals().filter(each => morning_group(ranch, each, visit.day) == other)
  ranch.history.changes.any(change => {
    (:split(from, _) | :moved(from, _) | :left(from)) = change.kind else return false
    after = ranch.history.rosters[log.days.find(change.day) else panic("it has a logged day")]
    was_parted = mob.any(mate => {
      [animal, mate].all(each => morning_group(ranch, each, change.day) == from)
        and change.animals.has(animal) != change.animals.has(mate)
        and not after.are_together(animal, mate)
    })

    was_parted
      and change.day < visit.day
      and not own.any(each => home.has(each.trough) and day_of(each.time) >= change.since)
      and (yard_days + [change.day]).any(each => visit.day <= each + 14)
  })
}

test "however animals change sides, a sign is only excused by those that rejoin their mob" (
  shuffles: Shuffles,
  yards: Yards,
) {
  ranch = ranch_of(shuffled_days(shuffles), yards: yards.names())
  expect_model_water(ranch)
  expect_model_verdicts(ranch)
}

fn expect_model_water(ranch: Ranch) {
  mixings = find_mixings(ranch)
  for at, mixing in mixings {
    homes = model_homes(ranch, mixing.groups, mixing.first_day())
    expect (mixing.homes.0.sorted(), mixing.homes.1.sorted()) == homes

    // Separate water starts a new mixing, unless this one had it already. Only time starts others.
    days = meeting_days(mixing)
    if model_is_separate(homes) {
      earlier = mixings[..at].last_where(each => each.groups == mixing.groups) else continue
      expect days[0] - earlier.last_day() > 7 or not model_is_separate(earlier.homes)
    } else {
      expect not days.any(each => model_is_separate(model_homes(ranch, mixing.groups, each)))
      earlier = mixings[..at].last_where(each => each.groups == mixing.groups) else continue
      expect days[0] - earlier.last_day() > 7
    }
  }
}

fn meeting_days(mixing: Mixing) -> List<Day> {
  Set.of(mixing.meetings.map(meeting => meeting.visit.day)).keys()
}

fn expect_model_verdicts(ranch: Ranch) {
  for judged in judge_mixings(ranch) {
    mixing = judged.mixing
    if judged.verdict is :unplaced { continue }
    homes = model_homes(ranch, mixing.groups, mixing.first_day())
    looks_broken = model_is_separate(homes) and meeting_days(mixing).size >= 2
    is_excused = looks_broken and mixing.meetings.all(meeting => {
      meeting.animals.0.all(
        each => is_rejoining_by_model(ranch, each, homes.0, mixing.groups.1, meeting.visit)
      )
        or meeting.animals.1.all(
          each => is_rejoining_by_model(ranch, each, homes.1, mixing.groups.0, meeting.visit)
        )
    })

    expect (judged.verdict is :fence) == (looks_broken and not is_excused)
    expect (judged.verdict is :rejoining) == is_excused
  }
}

// Where z is on a day after its group has split, with a to d at n, and x and y at s.
table Sighting | visits: Text {
  unread       | "n:abcd s:xy"
  first_side   | "n:abcdz s:xy"
  second_side  | "n:abcd s:xyz"
}

type Sightings = List<Sighting> where it.size <= 4

test "an animal that was unread during a split is excused until it has been on the first side" (
  sightings: Sightings,
) {
  later = sightings + [Sighting.second_side, :second_side]
  days = times(3, "n:abcd s:xy") + later.map(sighting => sighting.visits)
  has_fence = mixings_after("n:abcdxyz", days).any(mixing => mixing.ends_with("fence"))
  expect has_fence == later.has(:first_side)
}

// Some of each of three mobs, which have one trough or two, are held at the yards and sent home.
data SaleLot { head: Head, has_two_troughs: Bool }
type DaysHeld = Int where 1 <= it <= 25

test "however many are yarded, and for however long, going home raises no sign" (
  lots: [SaleLot; 3],
  days_held: DaysHeld,
) {
  var home = "", apart = "", yarded = "yard:"
  for at, mob in ["abcdef", "ghijkl", "mnopqr"] {
    yarded.add(mob[..lots[at].head])
    for trough in ["t{at}", "u{at}"].first_items(if lots[at].has_two_troughs { 2 } else { 1 }) {
      home.add("{trough}:{mob} ")
      apart.add("{trough}:{mob[lots[at].head..]} ")
    }
  }

  held = apart + yarded
  found = mixings_after(home, times(days_held, held) + times(5, home))
  expect not found.any(mixing => mixing.ends_with("fence"))
}

// What z does on a day, when x and y have been drafted to s.
table Straggle | visits: Text {
  unread       | "n:abcd s:xy"
  alone        | "n:abcd s:xy s:z"
  with_draft   | "n:abcd s:xyz"
}

type Straggles = List<Straggle> where it.size <= 12

test "however a drafted animal drinks in its new paddock, it raises no sign" (days: Straggles) {
  found = mixings_after("n:abcdxyz", days.map(straggle => straggle.visits))
  expect not found.any(mixing => mixing.ends_with("fence"))
}

test "two whole mobs that are yarded together, and then sent home, meet nowhere" {
  expect mixings_after(fenced, times(each(1, 2, 3, 20), "yard:abcdwxyz") + times(6, fenced)) == []
}

const mobs = "n:abcd s:opqrstuvwxyz"
const a_yarded = "n:bcd yard:aopqrstuvwxyz"

test "an animal that's yarded with another mob until it joins it is only rejoining its own" {
  expect mixings_after(mobs, times(2, a_yarded) + times(3, mobs)) == []
  expect mixings_after(mobs, times(3, a_yarded) + times(3, mobs)) == ["7-9 3 rejoining"]
}

test "an animal that rejoins its mob on just one day leaves the verdict at one day only" {
  expect mixings_after(mobs, times(3, a_yarded) + [mobs]) == ["7-7 1 one_day"]
}

test "an animal isn't rejoining a mob that it never left, or beside another that never left it" {
  third = "e:efgh"
  yarded = "{a_yarded} {third}"
  start = "{mobs} {third}"
  expect mixings_after(start, times(3, yarded) + times(2, "n:bcd e:aefgh")) == ["7-8 2 fence"]
  expect mixings_after(mobs, times(3, a_yarded) + [mobs, "n:abcdz s:opqrstuvwxy"])
    == ["7-8 2 fence"]
}

test "an animal stops rejoining at its first reading at its own group's water, and no sooner" {
  yarded = times(3, a_yarded) + [mobs]
  expect mixings_after(mobs, yarded + ["s:a {mobs}"]) == ["7-8 2 fence"]
  expect mixings_after(mobs, yarded + ["{mobs} s:a"]) == ["7-8 2 rejoining"]
}

test "an animal stops rejoining 14 days after the parting was confirmed" {
  split = ["n:abcd s:xy s:z"] + times(2, "n:abcd s:xy")
  met = times(2, "n:abcd s:xyz")
  expect mixings_after("n:abcdxyz", split + times(12, "s:xy") + met) == ["19-20 2 rejoining"]
  expect mixings_after("n:abcdxyz", split + times(13, "s:xy") + met) == ["20-21 2 fence"]
}

test "an animal can rejoin for 14 days after its last reading at a yard before the meeting" {
  yarded = times(3, a_yarded) + times(9, "n:bcd s:opqrstuvwxyz") + ["yard:aopqrstuvwxyz"]
  expect mixings_after(mobs, yarded + times(12, "n:bcd") + times(2, mobs)) == ["29-30 2 rejoining"]
  expect mixings_after(mobs, yarded + times(13, "n:bcd") + times(2, mobs) + ["yard:a"])
    == ["30-31 2 fence"]
}

test "the side that's rejoining can differ from one meeting to the next" {
  north = "abcdefghijk"
  south = "opqrstuvwxy"
  swapped = "yard:{north}z yard:{south}l"
  expect mixings_after("n:{north}l s:{south}z", times(3, swapped) + ["n:{north}l", "s:{south}z"])
    == ["7-8 2 rejoining"]
}
