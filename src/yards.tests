// What naming a trough as a yard changes, and what it doesn't.
import server/scenarios { run_command }
import ./herds { Herds, Yards }
import ./main { printed, with_book, with_log }
import ./mixing { fenced, mixings_after, neighbors }
import ./sketch { csv_of, lost_tag_rows, rounds, section_of, times }
import ./strays { all, strays_in, without_d }

fn readers_to_check(options: Str) -> List<Text> {
  report = run_command("report log.csv {options}").stdout
  section_of(report, "Readers to check").map(line => "{line.cut(' ').0}")
}

test "a yard isn't listed as silent, and only its own name makes it one" with scenarios {
  with_log(csv_of(["n:ab e:ab race:ab yards:ab"] + times(3, "n:ab")), () => {
    expect readers_to_check("--yard Yards --yard dip --yard ''") == ["e", "race", "yards"]
    expect readers_to_check("--yard yards") == ["e", "race"]
    expect readers_to_check("--yard yards --yard ' race ' --yard yards") == ["e"]
    expect readers_to_check("--yard yards --to 2026-03-09") == ["e", "n", "race"]
  })
}

test "a yard that's never quiet is still pointed out" with scenarios {
  with_log(csv_of(times(3, "n:ab")) + lost_tag_rows("yards", 1, 3), () => {
    expect readers_to_check("--yard yards --gap 30m") == ["yards"]
  })
}

const two_mobs = "north:ABCD creek:PQRS"
const p_at_north = "north:ABCDP creek:QRS"

test "a visit at a yard isn't a meeting" with scenarios {
  days = times(4, two_mobs) + times(2, "yards:ABCDPQRS") + [two_mobs, p_at_north, two_mobs]
  with_log(csv_of(days, minutes_apart: 1), () => {
    expect run_command("--yard yards mixing log.csv") == printed("""
      G1 (north) and G2 (creek) shared 1 visit, 2026-03-08: one day only
        When                    Trough  G1 | G2
        2026-03-08 06:00-06:04  north   A B C D | P
      """)

    expect run_command("--yard Yards mixing log.csv") == printed("""
      G1 (north) and G2 (creek) shared 3 visits, 2026-03-05 to 2026-03-08: CHECK FENCE
        When                    Trough  G1 | G2
        2026-03-05 06:00-06:07  yards   A B C D | P Q R S
        2026-03-06 06:00-06:07  yards   A B C D | P Q R S
        2026-03-08 06:00-06:04  north   A B C D | P
      """)
  })
}

test "a yard that two mobs go through isn't shared water" with scenarios {
  days = times(9, "north:ABCD creek:PQRS yards:ABCD yards:PQRS") + times(2, p_at_north) + [two_mobs]
  with_log(csv_of(days, minutes_apart: 1), () => {
    expect run_command("--yard yards mixing log.csv") == printed("""
      G1 (north) and G2 (creek) shared 2 visits, 2026-03-10 to 2026-03-11: CHECK FENCE
        When                    Trough  G1 | G2
        2026-03-10 06:00-06:04  north   A B C D | P
        2026-03-11 06:00-06:04  north   A B C D | P
      """)
  })
}

test "mobs that stay yarded together still merge" with scenarios {
  days =
    times(4, two_mobs) + ["race:ABCDPQRS"] + times(2, "yards:ABCDPQRS") + times(3, "north:ABCDPQRS")
  with_log(csv_of(days, minutes_apart: 1), () => {
    expect run_command("--yard race --yard yards --yard dip report log.csv") == printed("""
      2026-03-01 to 2026-03-10: 8 animals, 4 troughs, 14 visits

      Overdue: none

      Unread, but unconfirmed: none

      Signs of a broken fence: none

      Readers to check:
        creek has been silent since 2026-03-04: it's dead, or unused

      Groups:
        Group  Head  Last drank  At
        G1        8  2026-03-10  north

      History:
        2026-03-03  G1 formed with 4 head, together since 2026-03-01: A B C D
        2026-03-03  G2 formed with 4 head, together since 2026-03-01: P Q R S
        2026-03-07  G2 (4 head) merged into G1, together since 2026-03-05: P Q R S
      """)
  })
}

test "a day at the yards isn't one of the three that a group's water goes by" {
  yarded = times(12, "yard:abcd yard:wxyz")
  expect mixings_after(fenced, yarded + times(2, "s:abcdwxyz")) == ["16-17 2 fence"]
  expect mixings_after(neighbors, yarded + times(2, "s:abcdwxyz")) == ["16-17 2 shared_water"]
}

test "a day at the yards is one of those that are looked back over for a group's water" {
  met = times(2, "s:abcdwxyz")
  expect mixings_after(fenced, times(20, "yard:abcd s:wxyz") + met) == ["24-25 2 fence"]
  expect mixings_after(fenced, times(21, "yard:abcd s:wxyz") + met) == ["25-26 2 unknown"]
}

test "a visit at the yards doesn't join two meetings that are over a week apart" {
  met: List<Text> = ["s:abcdwxyz"]
  between = times(4, fenced) + ["yard:abcdwxyz"] + times(4, fenced)
  expect mixings_after(fenced, met + between + met) == ["4-4 1 one_day", "14-14 1 one_day"]
}

// For some days, part of each mob is held at the yards, and the rest stay at their own water.
pub type Head = Int where 0 <= it <= 4
type DraftDays = Int where 1 <= it <= 5
data Draft { north: Head, south: Head, days: DraftDays }
type Drafts = List<Draft> where it.size <= 5

test "however they're drafted, mobs that only come together at a yard meet nowhere" (
  drafts: Drafts,
) {
  var days = List<Text>(), north = 0, south = 0
  for draft in drafts {
    north = max(north, draft.north)
    south = max(south, draft.south)
    yarded = "yard:{"abcd"[..north]}{"wxyz"[..south]}"
    days.grow_by(draft.days, "n:{"abcd"[north..]} s:{"wxyz"[south..]} {yarded}")
  }

  found = mixings_after(fenced, days)
  expect found == []
}

test "a yard that an animal or its group has been through holds back no alarm" {
  through = each("yard:abcd n:abcd", "yard:ab n:cd", "yard:d n:abcd")
  days = times(3, all) + [through] + times(3, without_d)
  expect strays_in(days) == ["d silent yard"]
  expect strays_in(days, yards: ["yard"]) == ["d overdue 6"]
}

test "a yard holds back no alarm if an animal turns up there, or its group goes through meanwhile" {
  missing = times(3, all) + times(3, "n: yard:abc")
  expect strays_in(missing, yards: ["yard"]) == ["d overdue 5"]
  expect strays_in(times(3, all) + times(3, without_d) + ["n:abc yard:d"], yards: ["yard"])
    == ["d overdue 5 back 7"]
}

test "a silent yard hides no day on which the group drank" {
  habit = times(3, "yard:abcd n:abcd") + rounds(2, [without_d, without_d, all])
  days = habit + rounds(2, [without_d, all]) + times(5, without_d)
  expect strays_in(days, yards: ["yard"]).last() == "d overdue 17"
}

test "a paddock that a mob has left isn't kept by a yard that it goes on using" {
  days = times(3, "yard:abcd e:abcd") + times(8, "yard:abcd n:abcd") + times(3, "yard:abc n:abc")
  expect strays_in(days, yards: ["yard"]) == ["d overdue 13"]
}

test "a yard doesn't pass one mob's old trough to another that it merges with there" {
  before = times(3, "yard:abcd yard:wxyz n:abcd s:wxyz")
  merged = before + times(3, "yard:abcdwxyz") + ["n:abcdwxyz"]
  expect strays_in(merged + times(3, "n:abcwyz"), yards: ["yard"]) == ["d overdue 9", "x silent s"]
}

test "an animal that was last read at a yard may still be in it, so that reader has to work" {
  drafted = times(3, all) + ["n:abc yard:d"]
  expect strays_in(drafted + times(each(3, 30), without_d), yards: ["yard"]) == ["d silent yard"]
  expect strays_in(drafted + times(3, without_d) + [each(all, "n:abc yard:d")], yards: ["yard"])
    == []
  expect strays_in(drafted + times(3, "n:abc yard:"), yards: ["yard"]) == ["d overdue 6"]
}

test "days that an animal may have spent unread in a yard don't shorten its habit" {
  habit = times(3, all) + rounds(3, [without_d, all])
  days = habit + [without_d, "yard:abcd", "n:", "yard:abcd", "n:", all] + times(3, without_d)
  expect strays_in(days, yards: ["yard"]) == ["d skips 1"]
}

test "a stay in the yards doesn't make a group forget its paddock's dead reader" {
  paddock = times(3, "n:abcd e:abcd")
  away = each(times(10, "yard:abcd"), times(10, "s:") + ["yard:abcd"])
  expect strays_in(paddock + away + [all] + times(3, without_d), yards: ["yard"]) == ["d silent e"]
}

test "a group that goes from the yards to wholly different water forgets its old paddock" {
  days = times(3, "n:abcd e:abcd") + times(10, "yard:abcd") + ["w:abcd"] + times(3, "w:abc")
  expect strays_in(days, yards: ["yard"]) == ["d overdue 16"]
}

test "the paddock doesn't excuse an animal once its group has been yarded for over a week" {
  missing = times(3, "yard:abc")
  expect strays_in(times(3, all) + times(7, "yard:abcd") + missing, yards: ["yard"])
    == ["d silent n"]
  expect strays_in(times(3, all) + times(8, "yard:abcd") + missing, yards: ["yard"])
    == ["d overdue 13"]
}

test "the paddock excuses an animal again once its group is let out of the yards" {
  days = times(3, "n:abcd e:abcd") + times(8, "yard:abcd") + times(3, "n:abc yard:")
  expect strays_in(days, yards: ["yard"]) == ["d silent e, n"]
}

test "a dead reader still excuses a mob that has been through a yard" with scenarios {
  usual = "north:ABCD creek:PQRS dam:PQRS"
  days = times(4, usual)
    + ["north:ABCD creek:PQRS dam:PQRS yards:ABCD yards:PQRS"]
    + times(2, usual)
    + times(4, "north:ABC creek:PQR")
  with_log(csv_of(days, minutes_apart: 1), () => {
    expect run_command("--yard yards strays log.csv") == printed("""
      Overdue:
        Tag  Group  Last read         At     Status
        D    G1     2026-03-07 06:03  north  overdue since 2026-03-09

      Unread, but unconfirmed:
        Tag  Group  Last read         At   Status
        S    G2     2026-03-07 08:03  dam  silent reader at dam

      Were overdue, and came back: none
      """)
  })
}

test "sale cattle held at a yard raise no sign, and hold back no alarm" with scenarios {
  days = times(5, "north:ABCDEF creek:PQRSTU")
    + times(2, "north:ABCD creek:PQRS yards:EFTU")
    + times(2, two_mobs)
    + times(4, "north:ABC creek:PQRS")
  with_book(days, ["8 E sold", "8 F sold", "8 T sold", "8 U sold"], () => {
    expect run_command("--book book.csv --yard yards report log.csv") == printed("""
      2026-03-01 to 2026-03-13: 12 animals, 3 troughs, 28 visits

      Overdue:
        Tag  Group  Last read         At     Status
        D    G1     2026-03-09 06:03  north  overdue since 2026-03-11

      Unread, but unconfirmed: none

      Signs of a broken fence: none

      Readers to check: none

      Book entries to check: none

      Groups:
        Group  Head  Last drank  At
        G1        4  2026-03-13  north
        G2        4  2026-03-13  creek

      History:
        2026-03-03  G1 formed with 6 head, together since 2026-03-01: A B C D and 2 more
        2026-03-03  G2 formed with 6 head, together since 2026-03-01: P Q R S and 2 more
        2026-03-08  2 head of G1 sold: E F
        2026-03-08  2 head of G2 sold: T U
      """)

    expect run_command("--book book.csv report log.csv") == printed("""
      2026-03-01 to 2026-03-13: 12 animals, 3 troughs, 28 visits

      Overdue: none

      Unread, but unconfirmed:
        1 head of G1, last read 2026-03-09, silent reader at yards: D

      Signs of a broken fence:
        G1 (north) and G2 (creek) shared 2 visits, 2026-03-06 to 2026-03-07: CHECK FENCE

      Readers to check:
        yards has been silent since 2026-03-07: it's dead, or unused

      Book entries to check: none

      Groups:
        Group  Head  Last drank  At
        G1        4  2026-03-13  north
        G2        4  2026-03-13  creek

      History:
        2026-03-03  G1 formed with 6 head, together since 2026-03-01: A B C D and 2 more
        2026-03-03  G2 formed with 6 head, together since 2026-03-01: P Q R S and 2 more
        2026-03-08  2 head of G1 sold: E F
        2026-03-08  2 head of G2 sold: T U
      """)

    expect run_command("--book book.csv --yard yards companions E log.csv") == printed("""
      E was sold 2026-03-08. It made 7 visits, 2026-03-01 to 2026-03-13.

      Its changes of group:
        2026-03-03  G1 formed with 6 head, together since 2026-03-01
        2026-03-08  2 head of G1 sold

      Companions:
        Tag  Group now  Shared visits  Days in same group  First met   Last met
        F    sold                   7                   7  2026-03-01  2026-03-07
        A    G1                     5                   7  2026-03-01  2026-03-05
        B    G1                     5                   7  2026-03-01  2026-03-05
        C    G1                     5                   7  2026-03-01  2026-03-05
        D    G1                     5                   7  2026-03-01  2026-03-05
        T    sold                   2                   0  2026-03-06  2026-03-07
        U    sold                   2                   0  2026-03-06  2026-03-07
      """)
  })
}

test "naming yards changes no group or contact, and a name with no rows changes nothing" (
  herds: Herds,
  yards: Yards,
) with scenarios {
  with_log(csv_of(herds.days()), () => {
    named = yards.names().map(name => "--yard {name}").join(" ")
    for command in ["groups", "visits", "companions a"] {
      expect run_command("{command} log.csv {named}") == run_command("{command} log.csv")
    }

    for command in ["report", "strays", "mixing"] {
      expect run_command("{command} log.csv --yard N") == run_command("{command} log.csv")
    }
  })
}

const whole_mobs = "north:ABCDEF creek:PQRSTU"

pub fn drafts_yarded() -> List<Text> {
  times(4, whole_mobs) + times(3, "north:ABCD creek:PQRS yards:EFTU")
}

test "after drafts go home from the yards, the other mob's trough holds back no alarm"
    with scenarios {
  days = drafts_yarded()
    + times(5, whole_mobs)
    + times(8, "north:ABCDEF south:PQRSTU")
    + times(4, "north:BCDF south:PQRSTU")
  with_log(csv_of(days, minutes_apart: 1), () => {
    expect run_command("--yard yards strays log.csv") == printed("""
      Overdue:
        Tag  Group  Last read         At     Status
        A    G1     2026-03-20 06:00  north  overdue since 2026-03-22
        E    G1     2026-03-20 06:04  north  overdue since 2026-03-22

      Unread, but unconfirmed: none

      Were overdue, and came back: none
      """)
  })
}
