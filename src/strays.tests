import ./herds { Herds, Shuffles, Yards, shuffled_days }
import ./roster { Group, Roster }
import ./sketch { csv_of, day, load_csv, ranch_of, rounds, times }
import ./wording { trough_list }

// Returns each stray, such as "d overdue 5" or "d silent n", apart from the sold and the dead.
pub fn strays_in(
  days: [Text],
  needed: MissedDays = 2,
  book: List<Text>? = none,
  yards: [Text] = [],
) -> List<Text> {
  ranch = ranch_of(days, book, yards)
  find_strays(ranch, needed).filter_map(stray => {
    status = match stray.status {
      :overdue(since) => "overdue {since - day(0)}"
      :silent_readers(troughs) => "silent {trough_list(ranch.log, troughs)}"
      :usually_skips(habit) => "skips {habit}"
      :group_away => "group away"
      :group_broke_up => "broke up"
      :no_group => "no group"
      :gone(_, _) => return none
    }

    back = if stray.absence.back is some(returned) { " back {returned - day(0)}" } else { "" }
    "{ranch.log.tags[stray.absence.animal]} {status}{back}"
  })
}

pub const all = "n:abcd"
pub const without_d = "n:abc"

pub type Health = working | dead
pub type FewMissedDays = Int where 2 <= it <= 9

test "an animal is overdue after two whole days that its group drank without it" {
  expect strays_in(times(3, all) + times(2, without_d)) == []
  expect strays_in(times(3, all) + times(3, without_d)) == ["d overdue 5"]
  expect strays_in(times(3, all) + times(30, without_d)) == ["d overdue 5"]
  expect strays_in(times(3, all) + times(5, without_d), needed: 4) == ["d overdue 7"]
  expect strays_in(times(2, all) + times(3, without_d)) == ["d overdue 4"]
}

test "a stray that came back stays on record" {
  expect strays_in(times(3, all) + times(2, without_d) + [all]) == ["d overdue 5 back 6"]
}

test "single missed days never add up" {
  expect strays_in(times(3, all) + rounds(9, [without_d, all]) + [without_d]) == []
}

test "a dead reader leaves its group unconfirmed" {
  expect strays_in(times(3, "n:ab s:xy") + times(5, "s:xy")) == ["a silent n", "b silent n"]
  expect strays_in(times(3, "n:ab s:xy") + times(5, "s:xy") + ["n:ab s:xy"]) == []
}

test "a dead reader in another paddock hides nothing" {
  expect strays_in(times(3, "n:abcd s:xy") + times(3, without_d)).has("d overdue 5")
}

test "an animal may be drinking at its group's other trough, however long that reader is dead" {
  days = times(3, "n:abcd e:abc") + times(each(0, 5, 30), all) + times(4, without_d)
  expect strays_in(days) == ["d silent e"]
}

test "a dead reader's trough isn't forgotten when both readers die and only one is mended" {
  days = times(3, "n:abcd e:abc") + times(10, "s:") + times(2, all) + times(4, without_d)
  expect strays_in(days) == ["d silent e"]
}

test "a dead reader's trough isn't forgotten while the group goes between its paddock's others" {
  days = times(3, "n:abcd w:abcd e:abcd") + times(8, "n: w:abcd") + times(8, "n:abcd w:")
  expect strays_in(days + times(3, "n:abc w:")) == ["d silent e"]
}

test "a dead reader at a trough that only the animal uses excuses it" {
  alone = times(3, all) + times(4, "n:abc e:d")
  expect strays_in(alone + times(4, without_d)) == ["d silent e"]
  expect strays_in(alone + times(4, "n:abc e:")) == ["d overdue 9"]

  // Here it only goes there once it has left, so that trough was never its group's.
  left = times(3, all) + times(3, "n:abc n:d") + ["n:abc e:d"]
  expect strays_in(left + times(4, without_d)) == ["d silent e"]
}

test "a newcomer is excused by a reader of its group's that died before it came" {
  days = times(3, "n:abcd e:abcd") + times(each(3, 30), "n:abcdx") + times(4, "n:abc")
  expect strays_in(days) == ["d silent e", "x silent e"]
}

test "after a merge, the hosts' dead reader excuses a visitor, whichever group kept its number" {
  visitors = each("xy", "uvwxyz")
  merged = times(3, "n:abcd e:abcd s:{visitors}") + times(4, "n:abcd{visitors} s:")
  days = merged + times(4, "n:abcd{visitors.replace("x", "")} s:")
  expect strays_in(days) == ["x silent e"]
}

test "a silent trough that the others left behind when they came excuses only them" {
  days = times(3, "n:abcd s:xyz") + times(3, "n:abcdxyz") + times(3, "n:abcyz")
  expect strays_in(days) == ["d overdue 8", "x silent s"]
}

test "the troughs that a mob left still excuse its own members, even one that came late" {
  joined = times(3, "n:abcd s:uvw e:uvw") + times(3, "n:abcd s:uvwx")
  merged = joined + times(3, "n:abcduvwx s:")
  expect strays_in(merged + times(3, "n:abcuv s:")) == ["d overdue 11", "w silent e", "x silent e"]
}

test "troughs that a mob left don't excuse a later newcomer, whenever another first drank with it" {
  left = times(3, "s:abcd e:abcd") + ["s:abcdx e:abcd", "s:abcd e:abcd"] + times(2, "n:abcdy")
  expect strays_in(left + times(2, "n:abcdxy") + times(3, "n:abcdx")) == ["y overdue 11"]
}

test "an animal that changes groups doesn't bring its old group's trough to the new one" {
  moved = times(3, "n:abcd s:xyz") + times(3, "n:abcdx s:yz")
  expect strays_in(moved + times(3, "n:abcx w:yz")) == ["d overdue 8"]

  alone = times(3, "n:abcd s:xyz") + times(3, "n:abcd n:x s:yz")
  joined = alone + times(3, "n:abcdx s:yz")
  expect strays_in(joined + times(3, "n:abcx w:yz")) == ["d overdue 11"]
}

test "an animal that founds a group doesn't bring its old group's trough to it" {
  founded = times(3, all) + times(3, "n:abc s:d") + times(4, "n:abc s:dpq")
  expect strays_in(founded + times(4, "w:abc s:dq")) == ["p overdue 12"]
}

test "founders that never had a group share the water that they used before it formed" {
  founded = times(3, "n:p n:q e:p") + times(3, "n:pq")
  expect strays_in(founded + times(3, "n:pqx") + times(4, "n:pq")) == ["x silent e"]
}

test "a trough that excused a newcomer goes on counting while it's unread" {
  joined = times(3, "n:abcd e:abcd") + times(4, "n:abcdx")
  expect strays_in(joined + ["n:abcd"] + times(20, "w:abcd n:")) == ["x silent e, w"]
}

test "the days on which a reader died and was mended don't count" {
  expect strays_in(times(3, all) + [without_d, "s:", "s:", without_d, without_d, all]) == []
}

test "an animal that turns up at a mended reader wasn't overdue" {
  expect strays_in(times(3, all) + times(4, without_d) + ["n:abc e:d"]) == []
}

test "a heartbeat shows that an unused trough's reader works" {
  expect strays_in(times(3, "n:abcd e:abc") + times(3, "n:abc e:")) == ["d overdue 5"]
}

test "a trough is forgotten once its reader has shown for a week that the group has left it" {
  days = times(3, "n:abcd e:abc") + times(8, "n:abcd e:") + times(3, without_d)
  expect strays_in(days) == ["d overdue 13"]
}

test "a trough is forgotten a week after the group has moved paddock" {
  expect strays_in(times(3, "e:abcd") + times(8, all) + times(3, without_d)) == ["d overdue 13"]
}

test "a trough isn't forgotten before a whole week away, or a whole week of its reader working" {
  expect strays_in(times(3, "e:abcd") + times(7, all) + times(3, without_d)) == ["d silent e"]

  // This reader works for a few days after the trough's last use, and then dies.
  start = [all] + times(each(1, 2), "n:abcd e:abcd")
  end = times(5, all) + times(3, without_d)
  expect strays_in(start + times(6, "n:abcd e:") + end) == ["d silent e"]
  expect strays_in(start + times(7, "n:abcd e:") + end) == ["d overdue {start.size + 14}"]
}

test "a group that comes round to an earlier paddock has still left the last one" {
  stay = each(5, 10)
  round = times(stay, all) + times(stay, "e:abcd") + times(stay, "w:abcd")
  days = round.repeat(2) + times(8, all)
  expect strays_in(days + times(3, without_d)) == ["d overdue {days.size + 2}"]
}

test "a group that moves paddock in the middle of a day has still left the old one" {
  days = times(3, "e:abcd") + ["e:abcd n:abcd"] + times(8, all) + times(3, without_d)
  expect strays_in(days) == ["d overdue 14"]
}

test "an animal that's left behind at a move is shown, though its reader may be dead" {
  expect strays_in(times(3, "e:abcd") + times(20, without_d)) == ["d silent e, n"]
}

test "nobody is overdue while most of the group stays away" {
  expect strays_in(times(3, all) + times(3, "n:a"))
    == ["b group away", "c group away", "d group away"]
}

test "a group has drunk without an animal if half of the rest of it came" {
  expect strays_in(times(3, "n:abcde") + times(3, "n:ab")).has("d overdue 5")
  expect strays_in(times(3, "n:abcdef") + times(3, "n:ab")).has("d group away")
  expect strays_in(times(3, "n:ad") + times(3, "n:a")) == ["d overdue 5"]
  expect strays_in(times(3, "n:ad") + times(3, "n:")) == ["a group away", "d group away"]
}

test "a group has drunk without an animal that left it only if half of all of it came" {
  expect strays_in(times(3, "n:abcde") + times(3, "n:abce n:d") + times(3, "n:ab"))
    .has("d overdue 8")
  expect strays_in(times(3, all) + times(3, "n:abc n:d") + times(3, "n:a")).has("d group away")
}

test "an animal that drank alone before it vanished is judged by its last group" {
  days = times(3, all) + times(4, "n:abc n:d") + times(3, without_d)
  expect strays_in(days) == ["d overdue 9"]
  expect strays_in(times(3, "n:abc n:d") + times(3, without_d)) == ["d no group"]
}

test "an animal that left its group is judged by the one that its group merged into" {
  left = times(3, "n:abcd s:wxyz e:mnopqrst") + times(3, "n:abc n:d s:wxyz e:mnopqrst")
  once = left + times(3, "n:abcwxyz n:d s: e:mnopqrst")
  expect strays_in(once + times(3, "n:abcwxyz s: e:mnopqrst")) == ["d overdue 11"]
  twice = once + times(3, "n:abcmnopqrstwxyz n:d s: e:")
  expect strays_in(twice + times(3, "n:abcmnopqrstwxyz s: e:")) == ["d overdue 14"]
}

test "an animal that left its group is judged by the merged one from the very day of the merge" {
  left = times(3, "n:abcd s:wxyz") + times(3, "n:abc n:d s:wxyz")
  expect strays_in(left + ["n:abcwxyz n:d s:"] + times(3, "n:abcwxyz s:")) == ["d overdue 9"]
}

test "an animal whose last group has broken up is shown, and never overdue" {
  expect strays_in(times(3, "n:ad") + times(3, "n:a n:d") + times(9, "n:a")) == ["d broke up"]
}

// The reader at n is dead until all but a have been dropped, which ends their group.
fn after_long_outage() -> List<Text> { times(3, "n:abcdex e:a") + times(14, "e:a") }

fn said_of(tag: Str, days: [Text], needed: MissedDays = 2) -> List<Text> {
  strays_in(days, needed).filter(stray => stray.starts_with(tag))
}

test "an animal whose group has ended is judged by a new one that over half of it forms" {
  expect said_of("x", after_long_outage() + times(4, "n:abcd e:")) == ["x overdue 20"]
  expect said_of("x", after_long_outage() + times(4, "n:abc e:")) == ["x silent n"]
  expect said_of("x", after_long_outage() + times(4, "n:abcpqrs e:")) == ["x silent n"]
}

test "a group that formed again goes on judging an animal that's read again, and after a merge" {
  again = after_long_outage() + times(3, "n:abcd e:") + ["n:abcd e:x"]
  expect said_of("x", again + times(3, "n:abcd e:")) == ["x overdue 20 back 21", "x overdue 23"]

  // Here the reader at e is dead until they've merged.
  merged = after_long_outage() + times(3, "n:abcd s:pqrstu") + times(3, "n:abcdpqrstu s:")
  expect said_of("x", merged + times(4, "n:abcdpqrstu s: e:")) == ["x overdue 26"]
}

test "an animal that went on being read after its group ended isn't judged by the new one" {
  days = after_long_outage() + times(4, "n:bcdex e:a")
  expect strays_in(days + times(3, "n:bcdex e:")) == ["a broke up"]
}

test "an absence starts from the day's last reading" {
  ranch = ranch_of(times(3, "n:abcd e:abcd") + times(3, "n:abc e:abc"))
  found = find_strays(ranch, 2)
  expect found.map(stray => ranch.log.troughs[stray.absence.last_trough]) == ["e"]
}

test "a reading with a wild date makes nobody overdue" {
  wild = "0000-01-01 00:00,n,a\n9999-12-31 23:59,n,b\n"
  ranch = Ranch(load_csv(csv_of(times(3, all)) + wild), 10m, 3)
  strays = find_strays(ranch, 2)
  expect strays.size == 3 and strays.all(stray => stray.status is :silent_readers(_))
}

// In a generated day, each of four animals drinks with the others at one of its paddock's two
// troughs, or at both. A reader that's dead at the time logs nothing.
type Choice = north | east | both
data Stretch { choices: [Choice; 4], north: Health, east: Health, days: StretchDays }
type StretchDays = Int where 1 <= it <= 6

test "however the readers fail, an animal that drinks every day is never overdue" (
  stretches: List<Stretch>,
) {
  var days = times(3, "n:abcdx e:abcdx")
  for stretch in stretches {
    // A fifth animal drinks at both, so the group keeps using both troughs.
    var north = "n:x", east = "e:x"
    for at, choice in stretch.choices {
      if choice != :east { north.add(["a", "b", "c", "d"][at]) }
      if choice != :north { east.add(["a", "b", "c", "d"][at]) }
    }

    if stretch.north is :dead { north = "" }
    if stretch.east is :dead { east = "" }
    days.grow_by(stretch.days, "{north} {east} s:")
  }

  found = strays_in(days)
  expect not found.any(stray => stray.contains("overdue"))
}

// For up to a fortnight, a group uses some of its paddock's three troughs whose readers work.
data Preference { uses: [Bool; 3], days: PreferenceDays }
type PreferenceDays = Int where 1 <= it <= 14
type Preferences = List<Preference> where it.size <= 6

test "wherever a group drinks in its paddock, a dead reader there goes on excusing it" (
  preferences: Preferences,
  has_heartbeats: Bool,
) {
  var days = times(3, "n:abcd s:abcd w:abcd e:abcd")
  heartbeats = if has_heartbeats { "n: s: w:" } else { "" }
  for preference in preferences {
    var visits = "{heartbeats}"
    for at, trough in ["n", "s", "w"] {
      if preference.uses[at] { visits.add(" {trough}:abcd") }
    }

    days.grow_by(preference.days, visits)
  }

  days.grow_by(4, "n:abc s:abc w:abc")
  expect not strays_in(days).any(stray => stray.contains("overdue"))
}

// The reader at n dies, while some of the mob are still read at e. Then it's mended for a while.
data Outage { days: OutageDays, still_read: StillRead }
type OutageDays = Int where 1 <= it <= 20
type StillRead = Int where 0 <= it <= 2

test "however long the outages, an animal that's lost in one is overdue once its mob is read" (
  first: Outage?,
  last: Outage,
  is_lost_in_first: Bool,
) {
  var days = times(3, "n:abcdefx e:ab")
  if first is some(outage) {
    days.grow_by(outage.days, "e:{"ab"[..outage.still_read]}")
    days.grow_by(3, if is_lost_in_first { "n:abcdef e:ab" } else { "n:abcdefx e:ab" })
  }

  days.grow_by(last.days, "e:{"ab"[..last.still_read]}")
  days.grow_by(4, "n:abcdef e:ab")

  // The days on which the reader was mended and died again don't count, which leaves one between.
  since = if first is not none and is_lost_in_first { days.size - 2 } else { days.size - 1 }
  expect strays_in(days) == ["x overdue {since}"]
}

// How a to d come to run with a mob that has had a paddock of its own.
table Coming    | before: Str | mob: Str {
  larger_group  | "n:abcd"    | "pqr"
  smaller_group | "n:abcd"    | "pqrstu"
  one_by_one    | "n:abc n:d" | "pqrstu"
  newly_bought  | "n:"        | "pqrstu"
}

// One of that paddock's troughs: whether its reader goes on sending heartbeats when the mob has
// gone, and whether a to d drank there too, before they came to n.
data OldTrough { has_heartbeats: Bool, was_shared: Bool }
type Paddock = List<OldTrough> where 1 <= it.size <= 4
type DaysTogether = Int where 3 <= it <= 12

test "troughs that only another mob used, and left behind, never hold back an animal's alarm" (
  coming: Coming,
  paddock: Paddock,
  leaves_at_noon: Bool,
  days_together: DaysTogether,
) {
  var first_days = "", old_water = "", heartbeats = ""
  for at, trough in paddock {
    old_water.add("t{at}:{coming.mob} ")
    if trough.has_heartbeats { heartbeats.add(" t{at}:") }
    if trough.has_heartbeats and trough.was_shared and coming is not :newly_bought {
      first_days.add(coming.before.replace("n:", "t{at}:") + " ")
    }
  }

  together = "n:abcd{coming.mob}{heartbeats}"
  var days = times(3, first_days + old_water + coming.before)
  days.grow_by(2, old_water + coming.before)
  days.push(if leaves_at_noon { old_water + together } else { together })
  days.grow_by(days_together - 1, together)
  days.grow_by(3, "n:abc{coming.mob}{heartbeats}")
  expect strays_in(days) == ["d overdue {7 + days_together}"]
}

type FewDaysTogether = Int where 3 <= it <= 5
type DaysElsewhere = Int where 0 <= it <= 2

// The reader at e dies before a to d come. In the end they may all favor a third trough.
test "a dead reader alongside water that they've shared excuses an animal, however it came" (
  coming: Coming,
  days_together: FewDaysTogether,
  days_elsewhere: DaysElsewhere,
  ends_elsewhere: Bool,
) {
  last_water = if ends_elsewhere { "w" } else { "s" }
  var days = times(5, "{coming.before} s:{coming.mob} e:{coming.mob}")
  days.grow_by(days_together - 1, "n: s:abcd{coming.mob} w:")
  days.grow_by(days_elsewhere, "n: s: w:abcd{coming.mob}")
  days.push("n: s: w: {last_water}:abcd{coming.mob}")
  days.grow_by(3, "n: s: w: {last_water}:abc{coming.mob}")
  expect strays_in(days) == ["d silent e"]
}

// Who leaves the mob of a to h, for the paddock at s. Another mob may be there already.
table Leaving | leavers: Str | hosts: Str {
  splits_off  | "pqr"        | ""
  moves       | "pqr"        | "uvwxyz"
  one_moves   | "p"          | "uvwxyz"
  leaves      | "p"          | ""
}

// The leavers may come back, or they and their hosts may go on to w.
type Sequel = stay_away | come_back | go_on
type DaysApart = Int where 3 <= it <= 10
type DaysUnseen = Int where 0 <= it <= 3
type DaysLater = Int where 0 <= it <= 10

// At first the reader at n may be dead, which delays the date that the history gives the parting.
data Separation { leaving: Leaving, unseen: DaysUnseen, apart: DaysApart }

fn Separation.days(self) -> List<Text> {
  away = "s:{@leaving.leavers}{@leaving.hosts}"
  hosts = if @leaving.hosts.is_empty() { "" } else { "s:{@leaving.hosts}" }
  var days = times(3, "n:abcdefgh{@leaving.leavers} {hosts}")
  days.grow_by(@unseen, away)
  days.grow_by(@apart, "n:abcdefgh {away}")
  days
}

test "however a group parts, the other part's trough holds back no alarm of one that stayed" (
  separation: Separation,
  sequel: Sequel,
  later: DaysLater,
) {
  leaving = separation.leaving
  after = match sequel {
    :stay_away => "n:abcdefgh"
    :come_back => "n:abcdefgh{leaving.leavers}"
    :go_on => "n:abcdefgh w:{leaving.leavers}{leaving.hosts}"
  }

  var days = separation.days()
  days.grow_by(later, after)
  days.grow_by(3, after.replace("a", ""))
  expect said_of("a", days) == ["a overdue {days.size - 1}"]
}

test "one that stayed is overdue even if lost while its group parts, unless unread all along" (
  leaving: Leaving,
) {
  days = Separation { leaving, unseen: 0, apart: 3 }.days() + times(3, "n:abcdefgh")
  last_read = each(3, 4, 5)
  lost = days[..last_read] + days[last_read..].map(visits => visits.replace("a", ""))

  // The reader at s works for two whole days if there are hosts, so ask for three.
  expect said_of("a", lost, needed: 3)
    == [if last_read == 3 { "a silent s" } else { "a overdue {last_read + 3}" }]
}

test "a trough that only those who stayed have used holds back no alarm of one that left" (
  separation: Separation,
) {
  // The rest go to e as the leavers go to s. Both n and s are heard from throughout.
  var days = separation.days().map(visits => visits.replace("n:abcdefgh s:", "e:abcdefgh s:"))
  away = "s:{separation.leaving.leavers}{separation.leaving.hosts}"
  days.grow_by(3, "w:abcdefgh {away.replace("p", "")}")
  heard = days.map(visits => "{visits} n: s:")
  expect said_of("p", heard) == ["p overdue {days.size - 1}"]
}

test "an animal that was unread during a split is excused by either part's trough, just that once" {
  split = times(3, "n:abcdpqx") + times(3, "n:abcd s:pq") + times(4, all)
  expect said_of("x", split) == ["x silent s"]
  expect said_of("x", split + times(3, "n:abcdx") + times(3, all)) == ["x overdue 15"]
}

test "a trough that the leavers used while they still drank with the rest is the whole group's" {
  days = times(3, "n:abcdpq") + ["n:abcdpq s:pq"] + times(3, "n:abcd s:pq") + times(3, without_d)
  expect said_of("d", days) == ["d silent s"]
}

test "one of a draft that's sold before the split is confirmed doesn't give the rest its trough" {
  date = each(5, 6)
  days = times(3, "n:abcdpqr") + times(date - 4, "n:abcd s:pqr") + times(7 - date, "n:abcd s:pq")
  found = strays_in(days + times(3, without_d), book: ["{date} r sold"])
  expect found.has("d overdue 8")
}

test "a draft that comes back is still excused by its holding paddock, and the rest aren't" {
  // It may have been the whole mob's paddock, until a few days before.
  start = times(3, each("n:abcdpqr", "s:abcdpqr")) + times(2, "n:abcdpqr")
  days = start + times(3, "n:abcd s:pqr") + ["s:pqr n:abcdpqr"] + times(8, "n:abcdpqr")
  expect strays_in(days + times(3, "n:abcpq")) == ["d overdue 19", "r silent s"]
}

test "if the rest join a draft, its paddock's dead reader excuses them, even after a sale" {
  apart = times(3, "n:abcdpqr") + times(2, "n:abcd s:pqr e:pqr") + ["n:abcd s:pqr"]
  joined = apart + times(5, "n: s:abcdpqr")
  expect strays_in(joined + times(3, "n: s:abcpqr")) == ["d silent e"]

  sold = joined + times(2, "n: s:abcd") + times(3, "n: s:abc")
  expect strays_in(sold, book: ["12 p sold", "12 q sold", "12 r sold"]) == ["d silent e"]
}

test "a newcomer keeps its group's dead reader while those that were seen at it are leaving" {
  days = times(3, "n:ab e:ab") + times(4, "n:abpqr") + ["n:pqr s:ab"] + times(4, "n:pq s:ab")
  expect strays_in(days) == ["r silent e"]
}

type Cow = a | b | c | d

test "whatever is read, an overdue animal was unread for two days, and no absent one is hidden" (
  later: List<(List<Cow>, List<Cow>)>,
) {
  read_on = List.filled(3, (Cow.all.list(), List<Cow>())) + later
  days = read_on.map(((north, east)) => {
    east_visit = if east.is_empty() { "" } else { "e:" + east.map(cow => cow.name).join("") }
    "n:{north.map(cow => cow.name).join("")} {east_visit}"
  })

  found = strays_in(days)
  for cow in Cow.all {
    unread = read_on.map(((north, east)) => if north.has(cow) or east.has(cow) { "r" } else { "-" })
    own = found.filter(stray => stray.starts_with(cow.name))
    expect own.any(stray => not stray.contains("back")) == unread.join("").ends_with("---")
    if not own.is_empty() { expect unread.join("").contains("--") }
  }
}

// The rest checks whole made-up ranches, taking their groups as given. Days are positions in the
// log.

// Where each animal was read on each day, and the members of the group that it's judged by.
data Diary {
  troughs: List<List<List<Trough>>>,
  company: List<List<List<Animal>>>,
  apart: List<Apart>,
}

// On these days, some animals were apart from the group that they were still judged by.
data Apart { animals: List<Animal>, days: List<Int>, since: Int }

fn spells_apart(ranch: Ranch) -> List<Apart> {
  log = ranch.log
  rosters = ranch.history.rosters
  positions = List.filled_by(log.days.size, at => at)
  ranch.history.changes.filter_map(change => {
    (:split(from, _) | :moved(from, _) | :left(from)) = change.kind else return none
    since = try log.days.find(change.since)
    confirmed = try log.days.find(change.day)
    leaver = change.animals[0]
    rest = members_of(log, rosters[confirmed - 1], from).filter(each => {
      not change.animals.has(each)
        and not rosters[confirmed].are_together(each, leaver)
        and not log.is_gone(each, change.day)
    })

    if rest.is_empty() { return none }
    attended = ranch.visits.filter(visit => visit.animals.any(each => change.animals.has(each)))
    days = positions.filter(at => {
      if at >= confirmed {
        return rosters[confirmed..at + 1].all(roster => roster.group_of[leaver] is none)
      }

      confirmed - at < 14 and not attended.any(visit => {
        log.days[at] <= visit.day < change.since and visit.animals.any(each => rest.has(each))
      })
    })

    sold_meanwhile = attended.flat_map(visit => visit.animals.filter(each => {
      log.is_gone(each, change.day)
        and days.any(at => log.days[at] == visit.day and rosters[at].group_of[each] == from)
    }))

    Apart { animals: change.animals + sold_meanwhile, days, since }
  })
}

fn diary_of(ranch: Ranch) -> Diary {
  log = ranch.log
  troughs = log.animals().map(animal => log.days.map(each => {
    own = log.readings.filter(reading => reading.animal == animal and day_of(reading.time) == each)
    own.map(reading => reading.trough)
  }))

  company = log.animals().map(animal => {
    var group: Group? = none, members = List<List<Animal>>(), last_seen_with = List<Animal>()
    var last_read = log.days[0]
    for at, roster in ranch.history.rosters {
      for change in ranch.history.changes.filter(change => change.day == log.days[at]) {
        if change.kind is :merged(from, into) and group == from { group = into }
      }

      group = roster.group_of[animal] else group
      if members_of(log, roster, group).is_empty() {
        group = formed_again(ranch, last_seen_with, last_read, at) else group
      }

      members.push(members_of(log, roster, group))
      if not troughs[Int(animal)][at].is_empty() {
        last_seen_with = members[at]
        last_read = log.days[at]
      }
    }

    members
  })

  Diary { troughs, company, apart: spells_apart(ranch) }
}

fn members_of(log: Log, roster: Roster, group: Group?) -> List<Animal> {
  log.animals().filter(each => group is not none and roster.group_of[each] == group)
}

// A group that over half of the mob formed after that day, if it's there on the day at `at`.
fn formed_again(ranch: Ranch, mob: [Animal], after: Day, at: Int) -> Group? {
  for change in ranch.history.changes {
    :formed(first) = change.kind else continue
    founders = mob.count(each => change.animals.has(each))
    if change.day <= after or founders <= mob.size - founders { continue }
    group = ranch.history.successors(ranch.log.days[at]).get(first) else first
    if not members_of(ranch.log, ranch.history.rosters[at], group).is_empty() { return group }
  }

  none
}

fn Diary.was_read(self, animal: Animal, at: Int) -> Bool {
  not @troughs[Int(animal)][at].is_empty()
}

fn Diary.group_drank(self, animal: Animal, at: Int) -> Bool {
  others = @company[Int(animal)][at].filter(other => other != animal)
  came = others.count(other => @was_read(other, at))
  came > 0 and came >= others.size - came
}

// The troughs at which the animal or its group was read on these days. The other part of a parted
// group only counts if the animal has been unread ever since.
fn Diary.used(self, animal: Animal, days: [Int], last_read: Int) -> List<Trough> {
  days.flat_map(at => {
    known = @apart.filter(apart => apart.days.has(at) and last_read >= min(at, apart.since))
    part = @company[Int(animal)][at].filter(each => {
      known.all(apart => apart.animals.has(each) == apart.animals.has(animal))
    })

    (part + [animal]).flat_map(each => @troughs[Int(each)][at])
  })
}

fn all_worked(log: Log, troughs: [Trough], at: Int) -> Bool {
  today = log.days[at]
  troughs.all(trough => [-1, 0, 1].all(offset => log.heard.has((trough, today + offset))))
}

fn model_habit(skips: [Int]) -> Int { skips.last_items(3).sorted()[1] }

fn enough(skips: [Int], needed: Int) -> Int { max(needed, 2 * model_habit(skips) + 2) }

// Of the days between two readings, those on which the group didn't drink are hidden.
fn add_skip(edit skips: List<Int>, days_between: Int, skipped: [Int]) {
  has_hidden_day = skipped.size < days_between
  skips.push(if has_hidden_day { max(skipped.size, model_habit(skips)) } else { skipped.size })
}

// Which troughs excuse an animal is left open between two plain limits, which meet whenever every
// reader works. At least it's those of the last week, and at most it's all of the ranch's. A yard
// is in neither, unless that's where the animal was last read.
fn expect_timely_alarms(ranch: Ranch, needed: MissedDays) {
  log = ranch.log
  diary = diary_of(ranch)
  strays = find_strays(ranch, needed)
  positions = List.filled_by(log.days.size, at => at)
  every_trough = List.filled_by(log.troughs.size, at => Trough.at(log.troughs, at))
  outside_yards = every_trough.filter(trough => not ranch.yards.has(trough))
  for animal in log.animals() {
    departure = log.departures.get(animal)
    var skips: List<Int> = [0, 0, 0]
    for last in positions.filter(at => diary.was_read(animal, at)) {
      back = positions.first_where(at => at > last and diary.was_read(animal, at))
      unread = positions[last + 1..back else positions.size].filter(at => {
        if departure is some(gone) { log.days[at] < gone.day } else { true }
      })

      skipped = unread.filter(at => diary.group_drank(animal, at))
      week = positions.find_where(at => log.days[at] >= log.days[last] - 7) else panic("`last` is")
      turned_up = if back is some(at) { diary.troughs[Int(animal)][at] } else { [] }
      last_trough = diary.troughs[Int(animal)][last].last_items(1)
      may_count = unread.filter(at => {
        used = diary.used(animal, positions[week..at + 1], last) + turned_up
        all_worked(log, used.filter(trough => not ranch.yards.has(trough)) + last_trough, at)
      })

      must_count = unread.filter(at => all_worked(log, outside_yards + last_trough, at))
      soonest = skipped.filter(at => may_count.has(at)).get(enough(skips, needed) - 1)
      latest = skipped.filter(at => must_count.has(at)).get(enough(skips, needed) - 1)
      if back is some(end) {
        add_skip(edit skips, log.days[end] - log.days[last] - 1, skipped)
      }

      found = strays.filter(stray => {
        stray.absence.animal == animal and day_of(stray.absence.last_read) == log.days[last]
      })

      is_gone = back is none and departure is not none
      expect found.any(stray => stray.status is :gone(_, _)) == is_gone
      if found.first()?.status is some(:overdue(since) | :gone(_, some(since))) {
        expect soonest is some(at) and log.days[at] <= since
        expect if latest is some(at) { since <= log.days[at] } else { true }
        expect found.map(stray => stray.absence.back) == [back.map(at => log.days[at])]
      } else {
        expect latest is none
        expect found.size
          == if is_gone or (back is none and log.last_day() - log.days[last] > needed) {
            1
          } else {
            0
          }
      }
    }
  }
}

test "on any ranch, nobody is overdue too soon or too late" (herds: Herds, needed: FewMissedDays) {
  expect_timely_alarms(herds.ranch(), needed)
}

test "on any ranch with sales and deaths, nobody is overdue too soon or too late" (
  herds: Herds,
  needed: FewMissedDays,
) {
  expect_timely_alarms(herds.ranch_with_sales(), needed)
}

test "on any ranch with yards, nobody is overdue too soon or too late" (
  herds: Herds,
  yards: Yards,
  needed: FewMissedDays,
) {
  expect_timely_alarms(herds.ranch_with_sales(yards.names()), needed)
}

test "on any ranch, a group is only said to have stayed away if it exists, and did" (
  shuffles: Shuffles,
  needed: FewMissedDays,
) {
  days = shuffled_days(shuffles) + times(needed + 1, "n:abc s: w:")
  ranch = ranch_of(days)
  diary = diary_of(ranch)
  for stray in find_strays(ranch, needed) {
    if stray.status is not :group_away { continue }
    animal = stray.absence.animal
    expect not diary.company[Int(animal)][days.size - 1].is_empty()
    expect stray.absence.days.any(absent => not diary.group_drank(animal, absent.day - day(1)))
  }
}

// Where each group's members were read while they were in it, or in one that it came from.
fn water_by_group(ranch: Ranch) -> Map<Group, Set<Trough>> {
  var water = Map<Group, Set<Trough>>()
  for at, today in ranch.log.days {
    for change in ranch.history.changes.filter(change => change.day == today) {
      (:merged(from, into) | :split(from, into)) = change.kind else continue
      inherited = copy water.get(from) else Set<Trough>()
      water.get_or_insert(into, Set()).add_all(inherited)
    }

    for reading in ranch.log.readings_on(today) {
      group = ranch.history.rosters[at].group_of[reading.animal] else continue
      water.get_or_insert(group, Set()).add(reading.trough)
    }
  }

  water
}

test "however animals change sides, only a reader that it or its groups used excuses an animal" (
  shuffles: Shuffles,
) {
  // In the end every reader falls silent, so that each animal's reason names all of its readers.
  days = shuffled_days(shuffles) + times(4, "x:")
  ranch = ranch_of(days)
  water = water_by_group(ranch)
  successors = ranch.history.successors(ranch.log.last_day())
  for stray in find_strays(ranch, 2) {
    :silent_readers(silent) = stray.status else continue
    animal = stray.absence.animal
    groups = ranch.history.rosters.filter_map(roster => roster.group_of[animal])
    expect silent.all(trough => {
      ranch.log.readings.any(reading => reading.animal == animal and reading.trough == trough)
        or groups.any(group => water.get(successors.get(group) else group)?.has(trough) == true)
    })
  }
}

// The reader at e dies before p, q and r come, so only a and b were ever seen there.
fn with_newcomers() -> List<Text> { times(3, "n:ab e:ab") + times(4, "n:abpqr") }

const old_hands_sold: List<Text> = ["8 a sold", "8 b sold"]

test "a dead reader goes on excusing a group after all that were seen at it are sold" {
  days = with_newcomers() + times(each(0, 20), "n:pqr") + times(3, "n:pq")
  expect strays_in(days, book: old_hands_sold) == ["r silent e"]
}

test "a handed-down trough excuses later newcomers, even when their hosts are sold in turn" {
  days = with_newcomers() + times(5, "n:pqrxyz") + times(9, "n:xyz") + times(3, "n:xy")
  expect strays_in(days, book: old_hands_sold + ["13 p sold", "13 q sold", "13 r died"])
    == ["z silent e"]
}

test "a trough is handed down to those that were with its heirs elsewhere when it was last used" {
  days = times(3, "n:ab e:ab s:pqrwxyz")
    + times(4, "n:abpqr s:wxyz")
    + times(2, "n:pqr s:wxyz")
    + times(5, "n:pqrxyz s:w")
    + times(9, "n:xyz s:")
    + times(3, "n:xy s:")
  entries = old_hands_sold + ["15 p sold", "15 q sold", "15 r sold", "15 w sold"]
  expect strays_in(days, book: entries) == ["z silent e"]
}

test "a handed-down trough stops counting once its reader works for a week, or the group moves" {
  mended = with_newcomers() + times(8, "n:pqr e:") + times(3, "n:pq")
  expect strays_in(mended, book: old_hands_sold) == ["r overdue 17"]
  moved = with_newcomers() + times(9, "w:pqr") + times(3, "w:pq")
  expect strays_in(moved, book: old_hands_sold) == ["r overdue 18"]
}

test "the sold leave the others neither a trough that they had left behind, nor the saleyard's" {
  days = times(3, "n:pqr e:ab s:ab") + times(5, "n:abpqr") + ["n:pqr yard:ab"] + times(3, "n:pq")
  expect strays_in(days, book: ["9 a sold", "9 b sold"]) == ["r overdue 11"]
}

test "a yard that an animal or its group has been through holds back no alarm" {
  through = each("yard:abcd n:abcd", "yard:ab n:cd", "yard:d n:abcd")
  days = times(3, all) + [through] + times(3, without_d)
  expect strays_in(days) == ["d silent yard"]
  expect strays_in(days, yards: ["yard"]) == ["d overdue 6"]
}

test "a yard holds back no alarm if an animal turns up there, or its group goes through meanwhile" {
  missing = times(3, all) + times(3, "n: yard:abc")
  expect strays_in(missing, yards: ["yard"]) == ["d overdue 5"]
  expect strays_in(times(3, all) + times(3, without_d) + ["n:abc yard:d"], yards: ["yard"])
    == ["d overdue 5 back 7"]
}

test "a silent yard hides no day on which the group drank" {
  habit = times(3, "yard:abcd n:abcd") + rounds(2, [without_d, without_d, all])
  days = habit + rounds(2, [without_d, all]) + times(5, without_d)
  expect strays_in(days, yards: ["yard"]).last() == "d overdue 17"
}

test "a paddock that a mob has left isn't kept by a yard that it goes on using" {
  days = times(3, "yard:abcd e:abcd") + times(8, "yard:abcd n:abcd") + times(3, "yard:abc n:abc")
  expect strays_in(days, yards: ["yard"]) == ["d overdue 13"]
}

test "a yard doesn't pass one mob's old trough to another that it merges with there" {
  before = times(3, "yard:abcd yard:wxyz n:abcd s:wxyz")
  merged = before + times(3, "yard:abcdwxyz") + ["n:abcdwxyz"]
  expect strays_in(merged + times(3, "n:abcwyz"), yards: ["yard"]) == ["d overdue 9", "x silent s"]
}

test "an animal that was last read at a yard may still be in it, so that reader has to work" {
  drafted = times(3, all) + ["n:abc yard:d"]
  expect strays_in(drafted + times(each(3, 30), without_d), yards: ["yard"]) == ["d silent yard"]
  expect strays_in(drafted + times(3, without_d) + [each(all, "n:abc yard:d")], yards: ["yard"])
    == []
  expect strays_in(drafted + times(3, "n:abc yard:"), yards: ["yard"]) == ["d overdue 6"]
}

test "days that an animal may have spent unread in a yard don't shorten its habit" {
  habit = times(3, all) + rounds(3, [without_d, all])
  days = habit + [without_d, "yard:abcd", "n:", "yard:abcd", "n:", all] + times(3, without_d)
  expect strays_in(days, yards: ["yard"]) == ["d skips 1"]
}

test "a stay in the yards doesn't make a group forget its paddock's dead reader" {
  paddock = times(3, "n:abcd e:abcd")
  away = each(times(10, "yard:abcd"), times(10, "s:") + ["yard:abcd"])
  expect strays_in(paddock + away + [all] + times(3, without_d), yards: ["yard"]) == ["d silent e"]
}

test "a group that goes from the yards to wholly different water forgets its old paddock" {
  days = times(3, "n:abcd e:abcd") + times(10, "yard:abcd") + ["w:abcd"] + times(3, "w:abc")
  expect strays_in(days, yards: ["yard"]) == ["d overdue 16"]
}

test "the paddock doesn't excuse an animal once its group has been yarded for over a week" {
  missing = times(3, "yard:abc")
  expect strays_in(times(3, all) + times(7, "yard:abcd") + missing, yards: ["yard"])
    == ["d silent n"]
  expect strays_in(times(3, all) + times(8, "yard:abcd") + missing, yards: ["yard"])
    == ["d overdue 13"]
}

test "the paddock excuses an animal again once its group is let out of the yards" {
  days = times(3, "n:abcd e:abcd") + times(8, "yard:abcd") + times(3, "n:abc yard:")
  expect strays_in(days, yards: ["yard"]) == ["d silent e, n"]
}
