import server/scenarios { run_command }
import ./book { read_book }
import ./herds { Herds, Shuffles, shuffled_days, tags }
import ./main { printed, with_log }
import ./roster { group_name }
import ./sketch { book_of, csv_of, day, letters, log_of, lost_tag_rows, rounds, times }
import ./stock { apply_book }
import ./visits { find_visits }

// Returns each day's groups, such as "G1=abc G2=xy".
fn daily_groups(days: [Text]) -> List<Text> {
  log = log_of(days)
  follow_groups(log, find_visits(log, 10m), 3).rosters.map(roster => {
    groups = roster.groups(log.animals())
    groups.map((group, members) => "{group_name(group)}={letters(log, members)}").sorted().join(" ")
  })
}

fn last_groups(days: [Text]) -> Text { daily_groups(days).last() else panic("there is a day") }

test "animals that arrive together on three days are a group, from the first of them" {
  expect last_groups(times(2, "n:abc s:xy")) == ""
  expect daily_groups(["n:a n:b"] + times(3, "n:ab s:xy n:q"))
    == ["", "G1=ab G2=xy", "G1=ab G2=xy", "G1=ab G2=xy"]
}

test "a new group doesn't count from its first day for a founder that was then in another" {
  days = times(3, "n:abcd") + ["n:abc s:d"] + times(3, "n:abc s:dpq")
  expect daily_groups(days)[3..] == ["G1=abcd", "G1=abcd G2=pq", "G1=abc G2=dpq", "G1=abc G2=dpq"]
}

test "a missed reading doesn't keep an animal out of a new group" {
  expect last_groups(["n:abc", "n:ab", "n:abc"]) == "G1=abc"
}

test "a mob that comes in changing bunches is one group" {
  expect last_groups(["n:abc n:def", "n:abd n:cef", "n:ace n:bdf"]) == "G1=abcdef"
}

test "a chance meeting doesn't found one group out of two" {
  var days = times(3, "n:abc n:xyz")
  days[each(0..3)] = "n:abcxyz n:abcxyz"
  expect last_groups(days) == "G1=abc G2=xyz"
}

test "a founder is judged on its last three days at water" {
  expect last_groups(["n:ab", "n:ab", "n:a n:b", "n:ab"]) == ""
}

// Returns the changes after the groups were first founded, such as "6 since 4: joined(1) q".
fn later_changes(days: [Text]) -> List<Text> {
  log = log_of(days)
  changes = follow_groups(log, find_visits(log, 10m), 3).changes
  changes.filter(change => change.day > day(3)).map(change => {
    when = "{change.day - day(0)} since {change.since - day(0)}"
    "{when}: {change.kind} {letters(log, change.animals)}"
  })
}

test "a group is founded in the same way when a founder leaves its old one that very day" {
  days = times(3, "n:abcd") + times(3, "n:abc s:dpq")
  expect later_changes(days) == ["6 since 4: left(1) d", "6 since 4: formed(2) dpq"]
  expect daily_groups(days)[3..] == ["G1=abcd G2=pq", "G1=abcd G2=pq", "G1=abc G2=dpq"]
}

const two_mobs = "n:abcd s:xyz"

test "two groups merge on their third day together, under the larger one's number" {
  days = times(3, two_mobs) + times(3, "s:abcdxyz")
  expect daily_groups(days)[4..] == ["G1=abcd G2=xyz", "G1=abcdxyz"]
  expect later_changes(days) == ["6 since 4: merged(2, 1) xyz"]
}

test "shared visits on one day, or on days that aren't in a row, merge nothing" {
  shared = "n:abcdxyz n:abcdxyz n:abcdxyz"
  expect later_changes(times(3, two_mobs) + [shared, shared, two_mobs, shared, shared]) == []
}

test "a day without readings doesn't restart the count of days toward a merge" {
  days = times(3, two_mobs) + ["n:abcdxyz", "n:", "n:abcdxyz", "n:abcdxyz"]
  expect later_changes(days) == ["7 since 4: merged(2, 1) xyz"]
}

test "the evidence for a merge has to be within 14 logged days" {
  together = "n:abcdxyz"
  start = times(3, two_mobs) + [together, together]
  expect later_changes(start + times(11, "n:") + [together]) == ["17 since 4: merged(2, 1) xyz"]
  expect later_changes(start + times(12, "n:") + [together]) == []
}

test "it takes more than half of a group to merge it" {
  start = times(3, "n:abcdefg s:wxyz")
  expect later_changes(start + times(3, "n:abcdefgwx s:wxyz")) == []
  expect later_changes(start + times(3, "n:abcdefgwxy s:wxyz")) == ["6 since 4: merged(2, 1) wxyz"]
}

test "it takes two of a group to draw a newcomer in" {
  expect later_changes(times(3, two_mobs) + times(3, "n:abcd e:aq")) == []
  expect later_changes(times(3, two_mobs) + times(3, "n:abcd e:abq")) == ["6 since 4: joined(1) q"]
}

test "an animal that drinks with two groups doesn't merge them" {
  expect later_changes(times(3, two_mobs) + times(9, "n:abcd s:axyz")) == []
}

test "an animal that's read elsewhere while its own group's reader is dead merges nothing" {
  expect later_changes(times(3, two_mobs) + times(9, "s:axyz")) == []
}

test "a group that drinks with two others merges with just one" {
  days = times(3, "n:abcdef s:uvwxyz e:pq") + times(9, "n:abcdefpq s:uvwxyzpq")
  expect last_groups(days) == "G1=abcdefpq G3=uvwxyz"
}

test "a group merges two others if it has joined one, and is at least half as many as the other" {
  days = times(3, "n:abcd s:wxyz e:pq") + times(3, "n:abcdpq s:wxyzpq")
  expect later_changes(days) == ["6 since 4: merged(2, 1) pq", "6 since 4: merged(3, 1) wxyz"]
  larger = times(3, "n:abcde s:vwxyz e:pq") + times(3, "n:abcdepq s:vwxyzpq")
  expect later_changes(larger) == ["6 since 4: merged(2, 1) pq"]
}

test "the smallest group merges first, and into the one that it saw most of" {
  days = times(3, "n:abcde s:uvwxyz e:pq") + times(3, "n:abcdepq s:uvwxyzpq")
  expect last_groups(days) == "G1=abcde G3=pquvwxyz"
  smaller = times(3, "n:abcd s:uvwxyz e:pq") + times(3, "n:abcdpq s:uvwxyzpq")
  expect last_groups(smaller) == "G3=abcdpquvwxyz"
}

test "a group doesn't merge on one visit with the group that some of its old members moved to" {
  met = "n:abcdefuvwxyz"
  moved = times(3, "e:abcdef n:uvwxyz") + times(3, "e:ab n:cduvwxyz")
  expect later_changes(moved + times(2, met)) == ["6 since 4: moved(1, 2) cd"]
  expect later_changes(moved + times(3, met))[1..] == ["9 since 7: merged(1, 2) abef"]
}

test "the parts of a split don't merge again on one visit" {
  split = times(3, "e:abcdef") + times(3, "e:ab n:cd")
  expect later_changes(split + ["n:abcdef"]) == ["6 since 4: split(1, 2) cd"]
}

test "visits with a third group don't count toward a merge with one that it only ran with later" {
  hidden = times(3, "e:ab n:wxyz") + times(2, "e:abpq n:wxyz") + times(3, "n:pqwxyz")
  expect later_changes(hidden + ["n:abpqwxyz"])
    == ["6 since 4: formed(3) pq", "8 since 6: merged(3, 2) pq"]
}

test "newcomers join the group that they drink with" {
  days = times(3, two_mobs) + times(3, "n:abcd s:pqxyz")
  expect later_changes(days) == ["6 since 4: joined(2) pq"]
}

test "a merge isn't dated by a newcomer that joined on the same day" {
  apart = times(3, two_mobs) + rounds(2, ["n:abcdq s:xyz", two_mobs])
  expect later_changes(apart + times(2, "n:abcdxyz") + ["n:abcdqxyz"])
    == ["10 since 4: joined(1) q", "10 since 8: merged(2, 1) xyz"]
}

test "the part that stays is dated by the split, when the rest takes the group's number away" {
  days = times(3, "n:abcdef s:wxyz") + times(3, "n:ab s:cdwx s:efyz s:wxyz")
  expect later_changes(days) == ["6 since 4: split(1, 3) ab", "6 since 4: merged(2, 1) wxyz"]
}

const one_mob = "n:abcdefg"

test "a group splits on its third day apart, and the larger part keeps its number" {
  days = times(3, one_mob) + times(3, each("s:abc n:defg", "n:abc n:defg"))
  expect daily_groups(days)[4..] == ["G1=abcdefg", "G1=defg G2=abc"]
  expect later_changes(days) == ["6 since 4: split(1, 2) abc"]
}

test "parts that drink on alternate days split" {
  days = times(3, one_mob) + rounds(3, ["n:abc", "n:defg"])
  expect later_changes(days) == ["9 since 4: split(1, 2) abc"]
}

test "changing bunches, or two days apart, split nothing" {
  bunches = rounds(4, ["n:abc n:defg", "n:abd n:cefg", "n:ace n:bdfg"])
  expect later_changes(times(3, one_mob) + bunches) == []
  expect later_changes(times(3, one_mob) + times(2, "s:abc n:defg") + [one_mob]) == []
}

test "the parts of a split have to hold more than half of the group" {
  apart = times(3, "n:ab s:cd")
  expect later_changes(times(3, "n:abcdefgh") + apart) == []
  expect later_changes(times(3, one_mob) + apart) == ["6 since 4: split(1, 2) cd"]
}

test "the evidence for a split has to be within 14 logged days" {
  apart = "s:abc n:defg"
  start = times(3, one_mob) + [apart, apart]
  expect later_changes(start + times(11, "n:") + [apart]) == ["17 since 4: split(1, 2) abc"]
  expect later_changes(start + times(12, "n:") + [apart]) == []
}

test "animals that go unread stay in their group" {
  expect later_changes(times(3, one_mob) + times(10, "n:defg")) == []
}

test "an animal that drinks alone leaves its group, and can come back" {
  days = times(3, one_mob) + times(3, "n:abcdef n:g") + times(3, one_mob)
  expect later_changes(days) == ["6 since 4: left(1) g", "9 since 7: joined(1) g"]
}

test "animals that change sides move, and both groups go on" {
  expect later_changes(times(3, two_mobs) + times(3, "n:bcd s:axyz"))
    == ["6 since 4: moved(1, 2) a"]
  expect later_changes(times(3, "n:abcdefg s:yz") + times(3, "n:defg s:abcyz"))
    == ["6 since 4: moved(1, 2) abc"]
}

test "a group's number ends with it, and isn't used again" {
  days = times(3, "n:ab") + times(3, "n:a n:b") + times(3, "n:ab")
  expect later_changes(days)
    == ["6 since 4: left(1) a", "6 since 4: left(1) b", "9 since 7: formed(2) ab"]
}

test "an animal that misses 14 of its group's days is dropped, and the rest can then merge" {
  days = times(3, "n:abcde s:tuvwxyz") + times(13, "n:ab s:tuvwxyz") + times(4, "s:abtuvwxyz")
  expect later_changes(days) == ["17 since 17: dropped(1) cde", "19 since 17: merged(1, 2) ab"]
}

test "one reading restarts the count of days toward being dropped" {
  away = times(13, "n:abc s:xyz")
  expect later_changes(times(3, two_mobs) + away + [two_mobs] + away) == []
}

test "a group outlasts a dead reader" {
  expect later_changes(times(3, two_mobs) + times(40, "s:xyz") + [two_mobs]) == []
}

// In a generated day, each of these animals is read at some of three visits.
type Cow = a | b | c | d | e | f
data Stretch { first: List<Cow>, second: List<Cow>, third: List<Cow>, days: StretchDays }
type StretchDays = Int where 1 <= it <= 4

fn days_of(stretches: [Stretch]) -> List<Text> {
  times(3, "n:abc s:def") + stretches.flat_map(stretch => {
    words = [stretch.first, stretch.second, stretch.third].map(cows => {
      "n:" + cows.map(cow => cow.name).join("")
    })

    List.filled(stretch.days, words.join(" "))
  })
}

test "whatever is read, animals only come into a group after drinking with it on several days" (
  stretches: List<Stretch>,
) {
  log = log_of(days_of(stretches))
  visits = find_visits(log, 10m)
  history = follow_groups(log, visits, 3)
  for change in history.changes {
    (:merged(_, group) | :moved(_, group) | :joined(group)) = change.kind else continue
    roster = history.rosters[change.day - day(1)]
    others = roster.groups(log.animals())[group].filter(animal => not change.animals.has(animal))
    shared = visits.filter(visit => {
      visit.day <= change.day
        and visit.animals.any(animal => change.animals.has(animal))
        and visit.animals.any(animal => others.has(animal))
    })

    expect Set.of(shared.map(visit => visit.day)).size >= 2
  }
}

test "whatever is read, the changes account for the groups, and later readings rewrite none" (
  stretches: List<Stretch>,
) {
  days = days_of(stretches)
  log = log_of(days)
  history = follow_groups(log, find_visits(log, 10m), 3)
  var replayed = Roster.new(log)
  for change in history.changes {
    (from, to): (Group?, Group?) = match change.kind {
      :formed(group) | :joined(group) => (none, group)
      :left(group) | :dropped(group) | :gone(group, _) => (group, none)
      :merged(a, b) | :moved(a, b) | :split(a, b) => (a, b)
    }

    for animal in change.animals {
      expect replayed.group_of[animal] == from
      replayed.group_of[animal] = to
    }
  }

  expect replayed == history.latest()
  expect replayed.groups(log.animals()).all((_, members) => members.size >= 2)

  shorter = log_of(days[..days.size - 1])
  expect history.changes.starts_with(follow_groups(shorter, find_visits(shorter, 10m), 3).changes)
}

// The group that the changes give an animal on one day. Where they leave it in none, it's in the
// next one that it founded, if that counts from this day or earlier.
fn group_by_changes(changes: [Change], animal: Animal, on: Day) -> Group? {
  own = changes.filter(change => change.animals.has(animal))
  if own.last_where(change => change.day <= on) is some(last) {
    match last.kind {
      :formed(to) | :joined(to) | :merged(_, to) | :moved(_, to) | :split(_, to) => return to
      :left(_) | :dropped(_) | :gone(_, _) => {}
    }
  }

  for change in own {
    if change.kind is :formed(group) and change.since <= on < change.day { return group }
  }

  none
}

test "whatever is read, each day's groups are those that the changes give" (herds: Herds) {
  log = log_of(herds.days())
  history = follow_groups(log, find_visits(log, 10m), herds.confirm)
  expect history.changes.all(change => change.animals.is_sorted())
  for at, roster in history.rosters {
    expect roster.group_of.items
      == log.animals().map(animal => group_by_changes(history.changes, animal, log.days[at]))
  }
}

test "whatever is read, every animal is in just one of a day's parties" (herds: Herds) {
  log = log_of(herds.days())
  visits = find_visits(log, 10m)
  window = log.days.last_items(window_days).map(each => VisitDay.new(log, visits, each))
  for roster in follow_groups(log, visits, herds.confirm).rosters.last_items(3) {
    var arrivals = Arrivals.filled(log.tags, day(1))
    parties = regroup(window, roster, edit arrivals, log.animals(), herds.confirm)
    expect parties.flat_map(party => party.members).sorted() == log.animals()
    founders = found_groups(window, log.animals(), herds.confirm).flat_map(party => party.members)
    expect Set.of(founders).size == founders.size
  }
}

// This looks at who ends up together, whatever kind of change brought them there.
fn expect_enough_shared_visits(herds: Herds) {
  log = log_of(herds.days())
  visits = find_visits(log, 10m)
  history = follow_groups(log, visits, herds.confirm)
  for change in history.changes {
    group = change.kind.ends().1 else continue
    at = log.days.find(change.day) else panic("a change has a logged day")
    members = history.rosters[at].groups(log.animals())[group]
    others = members.filter(animal => not change.animals.has(animal))
    if others.is_empty() and change.kind is not :formed(_) { continue }
    shared = visits.filter(visit => {
      newcomers = visit.animals.count(animal => change.animals.has(animal))
      if change.kind is :formed(_) { return newcomers >= 2 }
      newcomers >= 1 and visit.animals.any(animal => others.has(animal))
    })

    recent = log.days[..at + 1].last_items(14)
    expect recent.count(each => shared.any(visit => visit.day == each)) >= herds.confirm
  }
}

test "whatever is read, animals only come together after --confirm-days of shared visits" (
  herds: Herds,
) {
  expect_enough_shared_visits(herds)
}

test "a founder that has just left another group still needs --confirm-days of shared visits" {
  expect_enough_shared_visits(Herds { seed: 3580, day_count: 42, calm: 1, confirm: 5 })
  expect_enough_shared_visits(Herds { seed: 3643, day_count: 43, calm: 1, confirm: 6 })
}

// The date that the history gave, before `today`, for the animal's coming to its latest group.
fn came_on(changes: [Change], animal: Animal, today: Day) -> Day {
  arrival = changes.last_where(change => {
    change.day < today and change.kind.ends().1 is not none and change.animals.has(animal)
  })

  arrival?.since else day(1)
}

// A visit is between two groups only if, by then, each had an animal there that ran with it.
test "however animals change sides, it takes three days of visits between groups to combine them" (
  shuffles: Shuffles,
) {
  log = log_of(shuffled_days(shuffles))
  visits = find_visits(log, 10m)
  history = follow_groups(log, visits, 3)
  for change in history.changes {
    :merged(_, group) = change.kind else continue
    at = change.day - day(1)
    before = history.rosters[at - 1].group_of
    shared = visits.filter(visit => {
      present = visit.animals.filter(animal => {
        history.rosters[at].group_of[animal] == group
          and came_on(history.changes, animal, change.day) <= visit.day <= change.day
      })

      present.any(animal => change.animals.has(animal))
        and present.any(animal => before[animal] != before[change.animals[0]])
    })

    expect Set.of(shared.map(visit => visit.day)).size >= 3
  }
}

test "however animals change sides, a group starts by forming, or as a part of one other" (
  shuffles: Shuffles,
) {
  log = log_of(shuffled_days(shuffles))
  history = follow_groups(log, find_visits(log, 10m), 3)
  for group in history.all_groups() {
    entries = history.changes.filter(change => change.kind.ends().1 == group)
    first = entries.filter(change => change.day == entries[0].day)
    expect first.any(change => {
      change.kind is :formed(_) | :split(_, _) and change.animals.size >= 2
    })
  }
}

// Where d and e are on a day after they've left a, b and c. They're too few to draw the other
// group into their old one before the split is confirmed.
table Leavers   | visits: Text {
  with_others   | "n:abc s:depqrst"
  by_themselves | "n:abc s:pqrst e:de"
  only_d        | "n:abc s:pqrst e:d"
  only_e        | "n:abc s:pqrst e:e"
  unread        | "n:abc s:pqrst"
}

type DaysMet = Int where 0 <= it <= 2

test "whatever their old group shared, leavers need three days of their own with another" (
  days_met: DaysMet,
  first_days: [Leavers; 4],
) {
  before = times(3, "n:abcde s:pqrst") + times(days_met, "n:abcdepqrst")
  after = first_days.list() + List.filled(3, Leavers.with_others)
  groups = daily_groups(before + after.map(leavers => leavers.visits))
  for at, today in groups[before.size..] {
    if after[..at + 1].count(leavers => leavers is :with_others) < 3 {
      expect today.words().has("G2=pqrst")
    }
  }

  expect groups.last() == "G1=abc G2=depqrst"
}

type FirstDay = Int where 4 <= it <= 7

// Two lone animals, a pair and an animal of a third group each start drinking with a mob on a day
// of their own. They come again on the 8th and the 9th, so all are taken in together.
test "whoever else comes on the same day, a change is dated from its own first shared visit" (
  first_days: [FirstDay; 4],
) {
  guests = ["p", "q", "xy", "k"]
  var days = times(3, "n:abcdef s:xy e:klm")
  for number in 4..=9 {
    var visits = "n:abcdef e:lm"
    for at, guest in guests {
      if number == first_days[at] or number >= 8 { visits.add(" n:abcdef{guest}") }
    }

    days.push(visits)
  }

  log = log_of(days)
  changes = follow_groups(log, find_visits(log, 10m), 3).changes
  for at, guest in guests {
    own = changes.last_where(change => letters(log, change.animals).contains(guest))
    expect own?.day == day(9) and own?.since == day(first_days[at])
  }
}

type Bunch = Int where 0 <= it <= 3

// Never merging or splitting would pass the tests above.
test "whatever came before, bunches that keep to themselves are the groups in --confirm-days" (
  herds: Herds,
  bunch_of: [Bunch; 10],
) {
  var bunches = times(4, "")
  for animal, bunch in bunch_of { bunches[bunch].add(tags[animal]) }
  steady = bunches.map(bunch => "n:{bunch}").join(" ")
  days = herds.days() + List.filled(herds.confirm, steady)
  log = log_of(days)
  groups = follow_groups(log, find_visits(log, 10m), herds.confirm).latest().groups(log.animals())
  expect groups.values().map(members => letters(log, members)).sorted()
    == bunches.filter(bunch => bunch.size >= 2).sorted()
}

test "whatever is sold, it leaves its group on its date, and is in none from then on" (
  herds: Herds,
) {
  (days, sales) = herds.with_sales()
  unstocked = log_of(days)
  book = read_book(book_of(sales))
  log = apply_book(unstocked, book).0
  history = follow_groups(log, find_visits(log, 10m), herds.confirm)
  expect history.changes.map(change => change.day).is_sorted()
  expect history.latest().groups(log.animals()).all((_, members) => members.size >= 2)
  for at, roster in history.rosters {
    expect roster.group_of.items
      == log.animals().map(animal => group_by_changes(history.changes, animal, log.days[at]))
  }

  for entry in book.entries.filter(entry => entry.day <= log.last_day()) {
    animal = log.find_animal(entry.tag) else continue
    from = log.days.count(each => each < entry.day)
    for at in from..log.days.size {
      expect history.rosters[at].group_of[animal] is none
      expect history.morning_roster(at, log.days[at]).group_of[animal] is none
    }

    // Its one change from then on is its leaving, if it had a group to leave.
    later = history.changes.filter(change => change.day >= entry.day and change.animals.has(animal))
    had = history.rosters[from - 1].group_of[animal]
    expect later.size == if had is none { 0 } else { 1 }
    if later is [change] {
      expect change.day == entry.day
      expect change.kind is :gone(group, fate) and had == group and entry.event == :gone(fate)
    }
  }

  // Nothing changes before the first date.
  first = book.entries.map(entry => entry.day).min() else return
  unsold = follow_groups(unstocked, find_visits(unstocked, 10m), herds.confirm)
  expect history.changes.filter(change => change.day < first)
    == unsold.changes.filter(change => change.day < first)
}

test "groups gives each group's members and history" with scenarios {
  days = times(3, "n:abcd s:xyz s:q") + times(3, "n:abcdxyz s:q") + times(3, "n:bcdxy e:az s:q")
  with_log(csv_of(days), () => {
    expect run_command("groups log.csv") == printed("""
      G1, 5 head: b c d x y
        2026-03-03  G1 formed with 4 head, together since 2026-03-01: a b c d
        2026-03-06  G2 (3 head) merged into G1, together since 2026-03-04: x y z
        2026-03-09  2 head split from G1 as G3, apart since 2026-03-07: a z

      G2, ended
        2026-03-03  G2 formed with 3 head, together since 2026-03-01: x y z
        2026-03-06  G2 (3 head) merged into G1, together since 2026-03-04: x y z

      G3, 2 head: a z
        2026-03-09  2 head split from G1 as G3, apart since 2026-03-07: a z

      In no group: q
      """)

    expect run_command("groups log.csv --to 2026-03-03 --confirm-days 4")
      == printed("In no group: a b c d q x y z")
    expect run_command("groups log.csv --confirm-days 1").exit_code == 2
  })
}

test "groups tells of animals that join, move, leave and are dropped" with scenarios {
  days = times(3, "n:abcde s:xyz") + times(3, "n:abq s:cxyz e:d") + times(11, "n:abq s:cxyz e:d")
  with_log(csv_of(days), () => {
    expect run_command("groups log.csv") == printed("""
      G1, 3 head: a b q
        2026-03-03  G1 formed with 5 head, together since 2026-03-01: a b c d e
        2026-03-06  1 head left G1 for no other group, apart since 2026-03-04: d
        2026-03-06  1 head joined G1, together since 2026-03-04: q
        2026-03-06  1 head moved from G1 to G2 since 2026-03-04: c
        2026-03-17  1 head dropped from G1 after 14 days unread: e

      G2, 4 head: c x y z
        2026-03-03  G2 formed with 3 head, together since 2026-03-01: x y z
        2026-03-06  1 head moved from G1 to G2 since 2026-03-04: c

      In no group: d e
      """)
  })
}

test "animals that split off don't move on visits that their old group shared" with scenarios {
  days = times(4, "north:ABCDE south:PQR")
    + times(2, "north:ABCDEPQR")
    + ["north:ABC east:D south:PQR", "north:ABC east:E south:PQR", "north:ABC south:DEPQR"]
  with_log(csv_of(days), () => {
    expect run_command("groups log.csv") == printed("""
      G1, 3 head: A B C
        2026-03-03  G1 formed with 5 head, together since 2026-03-01: A B C D E
        2026-03-09  2 head split from G1 as G3, apart since 2026-03-07: D E

      G2, 3 head: P Q R
        2026-03-03  G2 formed with 3 head, together since 2026-03-01: P Q R

      G3, 2 head: D E
        2026-03-09  2 head split from G1 as G3, apart since 2026-03-07: D E
      """)
  })
}

test "--confirm-days goes from 2 to 7" with scenarios {
  with_log(csv_of(times(7, "n:ab")), () => {
    days = each(2, 7)
    expect run_command("groups log.csv --confirm-days {days}").stdout
      .contains("2026-03-0{days}  G1 formed")
    expect run_command("groups log.csv --confirm-days 8").exit_code == 2
  })
}

test "an animal that's read daily isn't dropped because its trough is never quiet" with scenarios {
  days = times(3, "n:abcd") + times(17, "n:cd e:ab")
  with_log(csv_of(days) + lost_tag_rows("n", 4, 20), () => {
    expect not run_command("groups log.csv --gap 30m").stdout.contains("dropped")
  })
}
