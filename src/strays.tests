import ./herds { Herds, Shuffles, Yards, shuffled_days }
import ./roster { Group, Roster }
import ./sketch { csv_of, day, load_csv, ranch_of, rounds, times }
import ./wording { trough_list }

// Returns each stray, such as "d overdue 5" or "d silent n", apart from the sold and the dead.
pub fn strays_in(
  days: [Text],
  needed: MissedDays = 2,
  book: List<Text>? = none,
  yards: [Text] = [],
) -> List<Text> {
  ranch = ranch_of(days, book, yards)
  find_strays(ranch, needed).filter_map(stray => {
    status = match stray.status {
      :overdue(since) => "overdue {since - day(0)}"
      :silent_readers(troughs) => "silent {trough_list(ranch.log, troughs)}"
      :usually_skips(habit) => "skips {habit}"
      :group_away => "group away"
      :group_broke_up => "broke up"
      :no_group => "no group"
      :gone(_, _) => return none
    }

    back = if stray.absence.back is some(returned) { " back {returned - day(0)}" } else { "" }
    "{ranch.log.tags[stray.absence.animal]} {status}{back}"
  })
}

pub const all = "n:abcd"
pub const without_d = "n:abc"

pub type Health = working | dead
pub type FewMissedDays = Int where 2 <= it <= 9

test "an animal is overdue after two whole days that its group drank without it" {
  expect strays_in(times(3, all) + times(2, without_d)) == []
  expect strays_in(times(3, all) + times(3, without_d)) == ["d overdue 5"]
  expect strays_in(times(3, all) + times(30, without_d)) == ["d overdue 5"]
  expect strays_in(times(3, all) + times(5, without_d), needed: 4) == ["d overdue 7"]
  expect strays_in(times(2, all) + times(3, without_d)) == ["d overdue 4"]
}

test "a stray that came back stays on record" {
  expect strays_in(times(3, all) + times(2, without_d) + [all]) == ["d overdue 5 back 6"]
}

test "single missed days never add up" {
  expect strays_in(times(3, all) + rounds(9, [without_d, all]) + [without_d]) == []
}

pub fn said_of(tag: Str, days: [Text], needed: MissedDays = 2) -> List<Text> {
  strays_in(days, needed).filter(stray => stray.starts_with(tag))
}

test "an absence starts from the day's last reading" {
  ranch = ranch_of(times(3, "n:abcd e:abcd") + times(3, "n:abc e:abc"))
  found = find_strays(ranch, 2)
  expect found.map(stray => ranch.log.troughs[stray.absence.last_trough]) == ["e"]
}

test "a reading with a wild date makes nobody overdue" {
  wild = "0000-01-01 00:00,n,a\n9999-12-31 23:59,n,b\n"
  ranch = Ranch(load_csv(csv_of(times(3, all)) + wild), 10m, 3)
  strays = find_strays(ranch, 2)
  expect strays.size == 3 and strays.all(stray => stray.status is :silent_readers(_))
}

// Who leaves the mob of a to h, for the paddock at s. Another mob may be there already.
table Leaving | leavers: Str | hosts: Str {
  splits_off  | "pqr"        | ""
  moves       | "pqr"        | "uvwxyz"
  one_moves   | "p"          | "uvwxyz"
  leaves      | "p"          | ""
}

// The leavers may come back, or they and their hosts may go on to w.
type Sequel = stay_away | come_back | go_on
type DaysApart = Int where 3 <= it <= 10
type DaysUnseen = Int where 0 <= it <= 3
type DaysLater = Int where 0 <= it <= 10

// At first the reader at n may be dead, which delays the date that the history gives the parting.
data Separation { leaving: Leaving, unseen: DaysUnseen, apart: DaysApart }

fn Separation.days(self) -> List<Text> {
  away = "s:{@leaving.leavers}{@leaving.hosts}"
  hosts = if @leaving.hosts.is_empty() { "" } else { "s:{@leaving.hosts}" }
  var days = times(3, "n:abcdefgh{@leaving.leavers} {hosts}")
  days.grow_by(@unseen, away)
  days.grow_by(@apart, "n:abcdefgh {away}")
  days
}

test "however a group parts, the other part's trough holds back no alarm of one that stayed" (
  separation: Separation,
  sequel: Sequel,
  later: DaysLater,
) {
  leaving = separation.leaving
  after = match sequel {
    :stay_away => "n:abcdefgh"
    :come_back => "n:abcdefgh{leaving.leavers}"
    :go_on => "n:abcdefgh w:{leaving.leavers}{leaving.hosts}"
  }

  var days = separation.days()
  days.grow_by(later, after)
  days.grow_by(3, after.replace("a", ""))
  expect said_of("a", days) == ["a overdue {days.size - 1}"]
}

test "one that stayed is overdue even if lost while its group parts, unless unread all along" (
  leaving: Leaving,
) {
  days = Separation { leaving, unseen: 0, apart: 3 }.days() + times(3, "n:abcdefgh")
  last_read = each(3, 4, 5)
  lost = days[..last_read] + days[last_read..].map(visits => visits.replace("a", ""))

  // The reader at s works for two whole days if there are hosts, so ask for three.
  expect said_of("a", lost, needed: 3)
    == [if last_read == 3 { "a silent s" } else { "a overdue {last_read + 3}" }]
}

test "a trough that only those who stayed have used holds back no alarm of one that left" (
  separation: Separation,
) {
  // The rest go to e as the leavers go to s. Both n and s are heard from throughout.
  var days = separation.days().map(visits => visits.replace("n:abcdefgh s:", "e:abcdefgh s:"))
  away = "s:{separation.leaving.leavers}{separation.leaving.hosts}"
  days.grow_by(3, "w:abcdefgh {away.replace("p", "")}")
  heard = days.map(visits => "{visits} n: s:")
  expect said_of("p", heard) == ["p overdue {days.size - 1}"]
}

test "an animal that was unread during a split is excused by either part's trough, just that once" {
  split = times(3, "n:abcdpqx") + times(3, "n:abcd s:pq") + times(4, all)
  expect said_of("x", split) == ["x silent s"]
  expect said_of("x", split + times(3, "n:abcdx") + times(3, all)) == ["x overdue 15"]
}

test "a trough that the leavers used while they still drank with the rest is the whole group's" {
  days = times(3, "n:abcdpq") + ["n:abcdpq s:pq"] + times(3, "n:abcd s:pq") + times(3, without_d)
  expect said_of("d", days) == ["d silent s"]
}

test "one of a draft that's sold before the split is confirmed doesn't give the rest its trough" {
  date = each(5, 6)
  days = times(3, "n:abcdpqr") + times(date - 4, "n:abcd s:pqr") + times(7 - date, "n:abcd s:pq")
  found = strays_in(days + times(3, without_d), book: ["{date} r sold"])
  expect found.has("d overdue 8")
}

test "a draft that comes back is still excused by its holding paddock, and the rest aren't" {
  // It may have been the whole mob's paddock, until a few days before.
  start = times(3, each("n:abcdpqr", "s:abcdpqr")) + times(2, "n:abcdpqr")
  days = start + times(3, "n:abcd s:pqr") + ["s:pqr n:abcdpqr"] + times(8, "n:abcdpqr")
  expect strays_in(days + times(3, "n:abcpq")) == ["d overdue 19", "r silent s"]
}

test "if the rest join a draft, its paddock's dead reader excuses them, even after a sale" {
  apart = times(3, "n:abcdpqr") + times(2, "n:abcd s:pqr e:pqr") + ["n:abcd s:pqr"]
  joined = apart + times(5, "n: s:abcdpqr")
  expect strays_in(joined + times(3, "n: s:abcpqr")) == ["d silent e"]

  sold = joined + times(2, "n: s:abcd") + times(3, "n: s:abc")
  expect strays_in(sold, book: ["12 p sold", "12 q sold", "12 r sold"]) == ["d silent e"]
}

test "a newcomer keeps its group's dead reader while those that were seen at it are leaving" {
  days = times(3, "n:ab e:ab") + times(4, "n:abpqr") + ["n:pqr s:ab"] + times(4, "n:pq s:ab")
  expect strays_in(days) == ["r silent e"]
}

type Cow = a | b | c | d

test "whatever is read, an overdue animal was unread for two days, and no absent one is hidden" (
  later: List<(List<Cow>, List<Cow>)>,
) {
  read_on = List.filled(3, (Cow.all.list(), List<Cow>())) + later
  days = read_on.map(((north, east)) => {
    east_visit = if east.is_empty() { "" } else { "e:" + east.map(cow => cow.name).join("") }
    "n:{north.map(cow => cow.name).join("")} {east_visit}"
  })

  found = strays_in(days)
  for cow in Cow.all {
    unread = read_on.map(((north, east)) => if north.has(cow) or east.has(cow) { "r" } else { "-" })
    own = found.filter(stray => stray.starts_with(cow.name))
    expect own.any(stray => not stray.contains("back")) == unread.join("").ends_with("---")
    if not own.is_empty() { expect unread.join("").contains("--") }
  }
}

// The rest checks whole made-up ranches, taking their groups as given. Days are positions in the
// log.

// Where each animal was read on each day, and the members of the group that it's judged by.
data Diary {
  troughs: List<List<List<Trough>>>,
  company: List<List<List<Animal>>>,
  apart: List<Apart>,
}

// On these days, some animals were apart from the group that they were still judged by.
data Apart { animals: List<Animal>, days: List<Int>, since: Int }

fn spells_apart(ranch: Ranch) -> List<Apart> {
  log = ranch.log
  rosters = ranch.history.rosters
  positions = List.filled_by(log.days.size, at => at)
  ranch.history.changes.filter_map(change => {
    (:split(from, _) | :moved(from, _) | :left(from)) = change.kind else return none
    since = try log.days.find(change.since)
    confirmed = try log.days.find(change.day)
    leaver = change.animals[0]
    rest = members_of(log, rosters[confirmed - 1], from).filter(each => {
      not change.animals.has(each)
        and not rosters[confirmed].are_together(each, leaver)
        and not log.is_gone(each, change.day)
    })

    if rest.is_empty() { return none }
    attended = ranch.visits.filter(visit => visit.animals.any(each => change.animals.has(each)))
    days = positions.filter(at => {
      if at >= confirmed {
        return rosters[confirmed..at + 1].all(roster => roster.group_of[leaver] is none)
      }

      confirmed - at < 14 and not attended.any(visit => {
        log.days[at] <= visit.day < change.since and visit.animals.any(each => rest.has(each))
      })
    })

    sold_meanwhile = attended.flat_map(visit => visit.animals.filter(each => {
      log.is_gone(each, change.day)
        and days.any(at => log.days[at] == visit.day and rosters[at].group_of[each] == from)
    }))

    Apart { animals: change.animals + sold_meanwhile, days, since }
  })
}

fn diary_of(ranch: Ranch) -> Diary {
  log = ranch.log
  troughs = log.animals().map(animal => log.days.map(each => {
    own = log.readings.filter(reading => reading.animal == animal and day_of(reading.time) == each)
    own.map(reading => reading.trough)
  }))

  company = log.animals().map(animal => {
    var group: Group? = none, members = List<List<Animal>>(), last_seen_with = List<Animal>()
    var last_read = log.days[0]
    for at, roster in ranch.history.rosters {
      for change in ranch.history.changes.filter(change => change.day == log.days[at]) {
        if change.kind is :merged(from, into) and group == from { group = into }
      }

      group = roster.group_of[animal] else group
      if members_of(log, roster, group).is_empty() {
        group = formed_again(ranch, last_seen_with, last_read, at) else group
      }

      members.push(members_of(log, roster, group))
      if not troughs[Int(animal)][at].is_empty() {
        last_seen_with = members[at]
        last_read = log.days[at]
      }
    }

    members
  })

  Diary { troughs, company, apart: spells_apart(ranch) }
}

fn members_of(log: Log, roster: Roster, group: Group?) -> List<Animal> {
  log.animals().filter(each => group is not none and roster.group_of[each] == group)
}

// A group that over half of the mob formed after that day, if it's there on the day at `at`.
fn formed_again(ranch: Ranch, mob: [Animal], after: Day, at: Int) -> Group? {
  for change in ranch.history.changes {
    :formed(first) = change.kind else continue
    founders = mob.count(each => change.animals.has(each))
    if change.day <= after or founders <= mob.size - founders { continue }
    group = ranch.history.successors(ranch.log.days[at]).get(first) else first
    if not members_of(ranch.log, ranch.history.rosters[at], group).is_empty() { return group }
  }

  none
}

fn Diary.was_read(self, animal: Animal, at: Int) -> Bool {
  not @troughs[Int(animal)][at].is_empty()
}

fn Diary.group_drank(self, animal: Animal, at: Int) -> Bool {
  others = @company[Int(animal)][at].filter(other => other != animal)
  came = others.count(other => @was_read(other, at))
  came > 0 and came >= others.size - came
}

// The troughs at which the animal or its group was read on these days. The other part of a parted
// group only counts if the animal has been unread ever since.
fn Diary.used(self, animal: Animal, days: [Int], last_read: Int) -> List<Trough> {
  days.flat_map(at => {
    known = @apart.filter(apart => apart.days.has(at) and last_read >= min(at, apart.since))
    part = @company[Int(animal)][at].filter(each => {
      known.all(apart => apart.animals.has(each) == apart.animals.has(animal))
    })

    (part + [animal]).flat_map(each => @troughs[Int(each)][at])
  })
}

fn all_worked(log: Log, troughs: [Trough], at: Int) -> Bool {
  today = log.days[at]
  troughs.all(trough => [-1, 0, 1].all(offset => log.heard.has((trough, today + offset))))
}

fn model_habit(skips: [Int]) -> Int { skips.last_items(3).sorted()[1] }

fn enough(skips: [Int], needed: Int) -> Int { max(needed, 2 * model_habit(skips) + 2) }

// Of the days between two readings, those on which the group didn't drink are hidden.
fn add_skip(edit skips: List<Int>, days_between: Int, skipped: [Int]) {
  has_hidden_day = skipped.size < days_between
  skips.push(if has_hidden_day { max(skipped.size, model_habit(skips)) } else { skipped.size })
}

// Which troughs excuse an animal is left open between two plain limits, which meet whenever every
// reader works. At least it's those of the last week, and at most it's all of the ranch's. A yard
// is in neither, unless that's where the animal was last read.
fn expect_timely_alarms(ranch: Ranch, needed: MissedDays) {
  log = ranch.log
  diary = diary_of(ranch)
  strays = find_strays(ranch, needed)
  positions = List.filled_by(log.days.size, at => at)
  every_trough = List.filled_by(log.troughs.size, at => Trough.at(log.troughs, at))
  outside_yards = every_trough.filter(trough => not ranch.yards.has(trough))
  for animal in log.animals() {
    departure = log.departures.get(animal)
    var skips: List<Int> = [0, 0, 0]
    for last in positions.filter(at => diary.was_read(animal, at)) {
      back = positions.first_where(at => at > last and diary.was_read(animal, at))
      unread = positions[last + 1..back else positions.size].filter(at => {
        if departure is some(gone) { log.days[at] < gone.day } else { true }
      })

      skipped = unread.filter(at => diary.group_drank(animal, at))
      week = positions.find_where(at => log.days[at] >= log.days[last] - 7) else panic("`last` is")
      turned_up = if back is some(at) { diary.troughs[Int(animal)][at] } else { [] }
      last_trough = diary.troughs[Int(animal)][last].last_items(1)
      may_count = unread.filter(at => {
        used = diary.used(animal, positions[week..at + 1], last) + turned_up
        all_worked(log, used.filter(trough => not ranch.yards.has(trough)) + last_trough, at)
      })

      must_count = unread.filter(at => all_worked(log, outside_yards + last_trough, at))
      soonest = skipped.filter(at => may_count.has(at)).get(enough(skips, needed) - 1)
      latest = skipped.filter(at => must_count.has(at)).get(enough(skips, needed) - 1)
      if back is some(end) {
        add_skip(edit skips, log.days[end] - log.days[last] - 1, skipped)
      }

      found = strays.filter(stray => {
        stray.absence.animal == animal and day_of(stray.absence.last_read) == log.days[last]
      })

      is_gone = back is none and departure is not none
      expect found.any(stray => stray.status is :gone(_, _)) == is_gone
      if found.first()?.status is some(:overdue(since) | :gone(_, some(since))) {
        expect soonest is some(at) and log.days[at] <= since
        expect if latest is some(at) { since <= log.days[at] } else { true }
        expect found.map(stray => stray.absence.back) == [back.map(at => log.days[at])]
      } else {
        expect latest is none
        expect found.size
          == if is_gone or (back is none and log.last_day() - log.days[last] > needed) {
            1
          } else {
            0
          }
      }
    }
  }
}

test "on any ranch, nobody is overdue too soon or too late" (herds: Herds, needed: FewMissedDays) {
  expect_timely_alarms(herds.ranch(), needed)
}

test "on any ranch with sales and deaths, nobody is overdue too soon or too late" (
  herds: Herds,
  needed: FewMissedDays,
) {
  expect_timely_alarms(herds.ranch_with_sales(), needed)
}

test "on any ranch with yards, nobody is overdue too soon or too late" (
  herds: Herds,
  yards: Yards,
  needed: FewMissedDays,
) {
  expect_timely_alarms(herds.ranch_with_sales(yards.names()), needed)
}

test "on any ranch, a group is only said to have stayed away if it exists, and did" (
  shuffles: Shuffles,
  needed: FewMissedDays,
) {
  days = shuffled_days(shuffles) + times(needed + 1, "n:abc s: w:")
  ranch = ranch_of(days)
  diary = diary_of(ranch)
  for stray in find_strays(ranch, needed) {
    if stray.status is not :group_away { continue }
    animal = stray.absence.animal
    expect not diary.company[Int(animal)][days.size - 1].is_empty()
    expect stray.absence.days.any(absent => not diary.group_drank(animal, absent.day - day(1)))
  }
}

// Where each group's members were read while they were in it, or in one that it came from.
fn water_by_group(ranch: Ranch) -> Map<Group, Set<Trough>> {
  var water = Map<Group, Set<Trough>>()
  for at, today in ranch.log.days {
    for change in ranch.history.changes.filter(change => change.day == today) {
      (:merged(from, into) | :split(from, into)) = change.kind else continue
      inherited = copy water.get(from) else Set<Trough>()
      water.get_or_insert(into, Set()).add_all(inherited)
    }

    for reading in ranch.log.readings_on(today) {
      group = ranch.history.rosters[at].group_of[reading.animal] else continue
      water.get_or_insert(group, Set()).add(reading.trough)
    }
  }

  water
}

test "however animals change sides, only a reader that it or its groups used excuses an animal" (
  shuffles: Shuffles,
) {
  // In the end every reader falls silent, so that each animal's reason names all of its readers.
  days = shuffled_days(shuffles) + times(4, "x:")
  ranch = ranch_of(days)
  water = water_by_group(ranch)
  successors = ranch.history.successors(ranch.log.last_day())
  for stray in find_strays(ranch, 2) {
    :silent_readers(silent) = stray.status else continue
    animal = stray.absence.animal
    groups = ranch.history.rosters.filter_map(roster => roster.group_of[animal])
    expect silent.all(trough => {
      ranch.log.readings.any(reading => reading.animal == animal and reading.trough == trough)
        or groups.any(group => water.get(successors.get(group) else group)?.has(trough) == true)
    })
  }
}

// The reader at e dies before p, q and r come, so only a and b were ever seen there.
fn with_newcomers() -> List<Text> { times(3, "n:ab e:ab") + times(4, "n:abpqr") }

const old_hands_sold: List<Text> = ["8 a sold", "8 b sold"]

test "a dead reader goes on excusing a group after all that were seen at it are sold" {
  days = with_newcomers() + times(each(0, 20), "n:pqr") + times(3, "n:pq")
  expect strays_in(days, book: old_hands_sold) == ["r silent e"]
}

test "a handed-down trough excuses later newcomers, even when their hosts are sold in turn" {
  days = with_newcomers() + times(5, "n:pqrxyz") + times(9, "n:xyz") + times(3, "n:xy")
  expect strays_in(days, book: old_hands_sold + ["13 p sold", "13 q sold", "13 r died"])
    == ["z silent e"]
}

test "a trough is handed down to those that were with its heirs elsewhere when it was last used" {
  days = times(3, "n:ab e:ab s:pqrwxyz")
    + times(4, "n:abpqr s:wxyz")
    + times(2, "n:pqr s:wxyz")
    + times(5, "n:pqrxyz s:w")
    + times(9, "n:xyz s:")
    + times(3, "n:xy s:")
  entries = old_hands_sold + ["15 p sold", "15 q sold", "15 r sold", "15 w sold"]
  expect strays_in(days, book: entries) == ["z silent e"]
}

test "a handed-down trough stops counting once its reader works for a week, or the group moves" {
  mended = with_newcomers() + times(8, "n:pqr e:") + times(3, "n:pq")
  expect strays_in(mended, book: old_hands_sold) == ["r overdue 17"]
  moved = with_newcomers() + times(9, "w:pqr") + times(3, "w:pq")
  expect strays_in(moved, book: old_hands_sold) == ["r overdue 18"]
}

test "the sold leave the others neither a trough that they had left behind, nor the saleyard's" {
  days = times(3, "n:pqr e:ab s:ab") + times(5, "n:abpqr") + ["n:pqr yard:ab"] + times(3, "n:pq")
  expect strays_in(days, book: ["9 a sold", "9 b sold"]) == ["r overdue 11"]
}

test "a yard that an animal or its group has been through holds back no alarm" {
  through = each("yard:abcd n:abcd", "yard:ab n:cd", "yard:d n:abcd")
  days = times(3, all) + [through] + times(3, without_d)
  expect strays_in(days) == ["d silent yard"]
  expect strays_in(days, yards: ["yard"]) == ["d overdue 6"]
}

test "a yard holds back no alarm if an animal turns up there, or its group goes through meanwhile" {
  missing = times(3, all) + times(3, "n: yard:abc")
  expect strays_in(missing, yards: ["yard"]) == ["d overdue 5"]
  expect strays_in(times(3, all) + times(3, without_d) + ["n:abc yard:d"], yards: ["yard"])
    == ["d overdue 5 back 7"]
}

test "a silent yard hides no day on which the group drank" {
  habit = times(3, "yard:abcd n:abcd") + rounds(2, [without_d, without_d, all])
  days = habit + rounds(2, [without_d, all]) + times(5, without_d)
  expect strays_in(days, yards: ["yard"]).last() == "d overdue 17"
}

test "a paddock that a mob has left isn't kept by a yard that it goes on using" {
  days = times(3, "yard:abcd e:abcd") + times(8, "yard:abcd n:abcd") + times(3, "yard:abc n:abc")
  expect strays_in(days, yards: ["yard"]) == ["d overdue 13"]
}

test "a yard doesn't pass one mob's old trough to another that it merges with there" {
  before = times(3, "yard:abcd yard:wxyz n:abcd s:wxyz")
  merged = before + times(3, "yard:abcdwxyz") + ["n:abcdwxyz"]
  expect strays_in(merged + times(3, "n:abcwyz"), yards: ["yard"]) == ["d overdue 9", "x silent s"]
}

test "an animal that was last read at a yard may still be in it, so that reader has to work" {
  drafted = times(3, all) + ["n:abc yard:d"]
  expect strays_in(drafted + times(each(3, 30), without_d), yards: ["yard"]) == ["d silent yard"]
  expect strays_in(drafted + times(3, without_d) + [each(all, "n:abc yard:d")], yards: ["yard"])
    == []
  expect strays_in(drafted + times(3, "n:abc yard:"), yards: ["yard"]) == ["d overdue 6"]
}

test "days that an animal may have spent unread in a yard don't shorten its habit" {
  habit = times(3, all) + rounds(3, [without_d, all])
  days = habit + [without_d, "yard:abcd", "n:", "yard:abcd", "n:", all] + times(3, without_d)
  expect strays_in(days, yards: ["yard"]) == ["d skips 1"]
}

test "a stay in the yards doesn't make a group forget its paddock's dead reader" {
  paddock = times(3, "n:abcd e:abcd")
  away = each(times(10, "yard:abcd"), times(10, "s:") + ["yard:abcd"])
  expect strays_in(paddock + away + [all] + times(3, without_d), yards: ["yard"]) == ["d silent e"]
}

test "a group that goes from the yards to wholly different water forgets its old paddock" {
  days = times(3, "n:abcd e:abcd") + times(10, "yard:abcd") + ["w:abcd"] + times(3, "w:abc")
  expect strays_in(days, yards: ["yard"]) == ["d overdue 16"]
}

test "the paddock doesn't excuse an animal once its group has been yarded for over a week" {
  missing = times(3, "yard:abc")
  expect strays_in(times(3, all) + times(7, "yard:abcd") + missing, yards: ["yard"])
    == ["d silent n"]
  expect strays_in(times(3, all) + times(8, "yard:abcd") + missing, yards: ["yard"])
    == ["d overdue 13"]
}

test "the paddock excuses an animal again once its group is let out of the yards" {
  days = times(3, "n:abcd e:abcd") + times(8, "yard:abcd") + times(3, "n:abc yard:")
  expect strays_in(days, yards: ["yard"]) == ["d silent e, n"]
}
