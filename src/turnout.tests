// When a group has drunk without an animal, and which of its troughs it shares with one that came
// later.
import server/scenarios { run_command }
import ./main { printed, with_log }
import ./sketch { csv_of, times }
import ./strays { all, strays_in }

test "nobody is overdue while most of the group stays away" {
  expect strays_in(times(3, all) + times(3, "n:a"))
    == ["b group away", "c group away", "d group away"]
}

test "a group has drunk without an animal if half of the rest of it came" {
  expect strays_in(times(3, "n:abcde") + times(3, "n:ab")).has("d overdue 5")
  expect strays_in(times(3, "n:abcdef") + times(3, "n:ab")).has("d group away")
  expect strays_in(times(3, "n:ad") + times(3, "n:a")) == ["d overdue 5"]
  expect strays_in(times(3, "n:ad") + times(3, "n:")) == ["a group away", "d group away"]
}

test "a group has drunk without an animal that left it only if half of all of it came" {
  expect strays_in(times(3, "n:abcde") + times(3, "n:abce n:d") + times(3, "n:ab"))
    .has("d overdue 8")
  expect strays_in(times(3, all) + times(3, "n:abc n:d") + times(3, "n:a")).has("d group away")
}

test "a newcomer is excused by a reader of its group's that died before it came" {
  days = times(3, "n:abcd e:abcd") + times(each(3, 30), "n:abcdx") + times(4, "n:abc")
  expect strays_in(days) == ["d silent e", "x silent e"]
}

test "after a merge, the hosts' dead reader excuses a visitor, whichever group kept its number" {
  visitors = each("xy", "uvwxyz")
  merged = times(3, "n:abcd e:abcd s:{visitors}") + times(4, "n:abcd{visitors} s:")
  days = merged + times(4, "n:abcd{visitors.replace("x", "")} s:")
  expect strays_in(days) == ["x silent e"]
}

test "a silent trough that the others left behind when they came excuses only them" {
  days = times(3, "n:abcd s:xyz") + times(3, "n:abcdxyz") + times(3, "n:abcyz")
  expect strays_in(days) == ["d overdue 8", "x silent s"]
}

test "the troughs that a mob left still excuse its own members, even one that came late" {
  joined = times(3, "n:abcd s:uvw e:uvw") + times(3, "n:abcd s:uvwx")
  merged = joined + times(3, "n:abcduvwx s:")
  expect strays_in(merged + times(3, "n:abcuv s:")) == ["d overdue 11", "w silent e", "x silent e"]
}

test "troughs that a mob left don't excuse a later newcomer, whenever another first drank with it" {
  left = times(3, "s:abcd e:abcd") + ["s:abcdx e:abcd", "s:abcd e:abcd"] + times(2, "n:abcdy")
  expect strays_in(left + times(2, "n:abcdxy") + times(3, "n:abcdx")) == ["y overdue 11"]
}

test "an animal that changes groups doesn't bring its old group's trough to the new one" {
  moved = times(3, "n:abcd s:xyz") + times(3, "n:abcdx s:yz")
  expect strays_in(moved + times(3, "n:abcx w:yz")) == ["d overdue 8"]

  alone = times(3, "n:abcd s:xyz") + times(3, "n:abcd n:x s:yz")
  joined = alone + times(3, "n:abcdx s:yz")
  expect strays_in(joined + times(3, "n:abcx w:yz")) == ["d overdue 11"]
}

test "an animal that founds a group doesn't bring its old group's trough to it" {
  founded = times(3, all) + times(3, "n:abc s:d") + times(4, "n:abc s:dpq")
  expect strays_in(founded + times(4, "w:abc s:dq")) == ["p overdue 12"]
}

test "founders that never had a group share the water that they used before it formed" {
  founded = times(3, "n:p n:q e:p") + times(3, "n:pq")
  expect strays_in(founded + times(3, "n:pqx") + times(4, "n:pq")) == ["x silent e"]
}

test "a trough that excused a newcomer goes on counting while it's unread" {
  joined = times(3, "n:abcd e:abcd") + times(4, "n:abcdx")
  expect strays_in(joined + ["n:abcd"] + times(20, "w:abcd n:")) == ["x silent e, w"]
}

const two_troughs_apart = "north:ABCDX south:PQR east:PQR"

test "after a merge, the troughs that the other mob left don't hold back an alarm" with scenarios {
  days = times(5, two_troughs_apart) + times(3, "north:ABCDXPQR") + times(5, "north:ABCDPQR")
  with_log(csv_of(days), () => {
    expect run_command("strays log.csv") == printed("""
      Overdue:
        Tag  Group  Last read         At     Status
        X    G1     2026-03-08 06:00  north  overdue since 2026-03-10

      Unread, but unconfirmed: none

      Were overdue, and came back: none
      """)
  })
}

test "after a merge, a dead reader alongside the water that they now share holds back an alarm"
    with scenarios {
  days = times(5, two_troughs_apart)
    + times(3, "south:ABCDXPQR north:")
    + times(5, "south:ABCDPQR north:")
  with_log(csv_of(days), () => {
    expect run_command("strays log.csv") == printed("""
      Overdue: none

      Unread, but unconfirmed:
        Tag  Group  Last read         At     Status
        X    G1     2026-03-08 06:00  south  silent reader at east

      Were overdue, and came back: none
      """)
  })
}

// How a to d come to run with a mob that has had a paddock of its own.
table Coming    | before: Str | mob: Str {
  larger_group  | "n:abcd"    | "pqr"
  smaller_group | "n:abcd"    | "pqrstu"
  one_by_one    | "n:abc n:d" | "pqrstu"
  newly_bought  | "n:"        | "pqrstu"
}

// One of that paddock's troughs: whether its reader goes on sending heartbeats when the mob has
// gone, and whether a to d drank there too, before they came to n.
data OldTrough { has_heartbeats: Bool, was_shared: Bool }
type Paddock = List<OldTrough> where 1 <= it.size <= 4
type DaysTogether = Int where 3 <= it <= 12

test "troughs that only another mob used, and left behind, never hold back an animal's alarm" (
  coming: Coming,
  paddock: Paddock,
  leaves_at_noon: Bool,
  days_together: DaysTogether,
) {
  var first_days = "", old_water = "", heartbeats = ""
  for at, trough in paddock {
    old_water.add("t{at}:{coming.mob} ")
    if trough.has_heartbeats { heartbeats.add(" t{at}:") }
    if trough.has_heartbeats and trough.was_shared and coming is not :newly_bought {
      first_days.add(coming.before.replace("n:", "t{at}:") + " ")
    }
  }

  together = "n:abcd{coming.mob}{heartbeats}"
  var days = times(3, first_days + old_water + coming.before)
  days.grow_by(2, old_water + coming.before)
  days.push(if leaves_at_noon { old_water + together } else { together })
  days.grow_by(days_together - 1, together)
  days.grow_by(3, "n:abc{coming.mob}{heartbeats}")
  expect strays_in(days) == ["d overdue {7 + days_together}"]
}

type FewDaysTogether = Int where 3 <= it <= 5
type DaysElsewhere = Int where 0 <= it <= 2

// The reader at e dies before a to d come. In the end they may all favor a third trough.
test "a dead reader alongside water that they've shared excuses an animal, however it came" (
  coming: Coming,
  days_together: FewDaysTogether,
  days_elsewhere: DaysElsewhere,
  ends_elsewhere: Bool,
) {
  last_water = if ends_elsewhere { "w" } else { "s" }
  var days = times(5, "{coming.before} s:{coming.mob} e:{coming.mob}")
  days.grow_by(days_together - 1, "n: s:abcd{coming.mob} w:")
  days.grow_by(days_elsewhere, "n: s: w:abcd{coming.mob}")
  days.push("n: s: w: {last_water}:abcd{coming.mob}")
  days.grow_by(3, "n: s: w: {last_water}:abc{coming.mob}")
  expect strays_in(days) == ["d silent e"]
}
