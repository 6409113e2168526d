// How often an animal usually stays away, and how that delays its alarm.
import server/scenarios { run_command }
import ./main { printed, with_log }
import ./sketch { csv_of, rounds, times }
import ./strays { FewMissedDays, Health, all, strays_in, without_d }

// A, B and C drink daily. X joins them every second day, from 1 to 9 March.
pub const with_x = "north:ABCX"
pub const without_x = "north:ABC"

fn second_day_drinker() -> List<Text> { [with_x] + rounds(4, [without_x, with_x]) }

test "one missed reading doesn't make a stray of a second-day drinker" with scenarios {
  days = second_day_drinker() + times(3, without_x) + rounds(2, [with_x, without_x])
  with_log(csv_of(days), () => {
    expect run_command("strays log.csv") == printed("""
      Overdue: none

      Unread, but unconfirmed: none

      Were overdue, and came back: none
      """)
  })
}

test "a second-day drinker is unconfirmed while a daily one is overdue" with scenarios {
  days = ["north:ABCXY"] + rounds(4, ["north:ABCY", "north:ABCXY"]) + times(4, without_x)
  with_log(csv_of(days), () => {
    expect run_command("strays log.csv") == printed("""
      Overdue:
        Tag  Group  Last read         At     Status
        Y    G1     2026-03-09 06:00  north  overdue since 2026-03-11

      Unread, but unconfirmed:
        Tag  Group  Last read         At     Status
        X    G1     2026-03-09 06:00  north  usually skips 1 day

      Were overdue, and came back: none
      """)

    expect run_command("report log.csv").stdout.contains("""
      Overdue:
        Tag  Group  Last read         At     Status
        Y    G1     2026-03-09 06:00  north  overdue since 2026-03-11

      Unread, but unconfirmed:
        1 head of G1, last read 2026-03-09, usually skips 1 day: X
      """)
  })
}

fn expect_only_x_overdue(days: [Text], since: Str, command: Str = "strays log.csv") {
  with_log(csv_of(days), () => {
    expect run_command(command) == printed("""
      Overdue:
        Tag  Group  Last read         At     Status
        X    G1     2026-03-09 06:00  north  overdue since {since}

      Unread, but unconfirmed: none

      Were overdue, and came back: none
      """)
  })
}

test "a second-day drinker is overdue after 4 missed days" with scenarios {
  expect_only_x_overdue(second_day_drinker() + times(5, without_x), "2026-03-13")
}

test "a second-day drinker isn't overdue until --missed-days, if that's more than 4"
    with scenarios {
  days = second_day_drinker() + times(7, without_x)
  expect_only_x_overdue(days, "2026-03-14", "--missed-days 5 strays log.csv")
}

test "one skip makes no habit" with scenarios {
  days = times(7, with_x) + [without_x, with_x] + times(3, without_x)
  expect_only_x_overdue(days, "2026-03-11")
}

test "days on which the whole group stays away make no habit" with scenarios {
  days = rounds(5, [with_x, "north:"]) + rounds(2, [without_x, "north:"])
  expect_only_x_overdue(days, "2026-03-13")
}

test "a past absence is judged by the habit that came before it" with scenarios {
  days = times(3, with_x) + rounds(3, [without_x, without_x, with_x]) + times(6, without_x)
  with_log(csv_of(days), () => {
    expect run_command("strays log.csv") == printed("""
      Overdue: none

      Unread, but unconfirmed:
        Tag  Group  Last read         At     Status
        X    G1     2026-03-12 06:00  north  usually skips 2 days

      Were overdue, and came back:
        Tag  Group  Last read         At     Status
        X    G1     2026-03-03 06:00  north  overdue since 2026-03-05, back 2026-03-06
        X    G1     2026-03-06 06:00  north  overdue since 2026-03-08, back 2026-03-09
      """)
  })
}

test "two outages don't wear off a third-day drinker's habit" with scenarios {
  round: List<Text> = [without_x, without_x, with_x]
  outage: List<Text> = ["south:", "south:", with_x]
  days = times(3, with_x) + round.repeat(4) + outage.repeat(2) + round.repeat(3)
  with_log(csv_of(days), () => {
    expect run_command("strays log.csv") == printed("""
      Overdue: none

      Unread, but unconfirmed: none

      Were overdue, and came back:
        Tag  Group  Last read         At     Status
        X    G1     2026-03-03 06:00  north  overdue since 2026-03-05, back 2026-03-06
        X    G1     2026-03-06 06:00  north  overdue since 2026-03-08, back 2026-03-09
      """)
  })
}

test "rain neither wears off a second-day drinker's habit, nor delays a daily one's alarm"
    with scenarios {
  days = rounds(5, ["north:ABCZ", "north:ABCZX"])
    + rounds(2, ["north:", "north:ABCZX"])
    + times(3, without_x)
    + [with_x, without_x, with_x]
  with_log(csv_of(days, minutes_apart: 1), () => {
    expect run_command("strays log.csv") == printed("""
      Overdue:
        Tag  Group  Last read         At     Status
        Z    G1     2026-03-14 06:03  north  overdue since 2026-03-16

      Unread, but unconfirmed: none

      Were overdue, and came back: none
      """)
  })
}

test "days with no rows neither shorten a habit, nor give a daily drinker one" with scenarios {
  days = times(3, "north:ABCXY")
    + rounds(3, ["north:ABCY", "north:ABCY", "north:ABCXY"])
    + rounds(2, ["", "", "north:ABCXY"])
    + rounds(2, [without_x, without_x, with_x])
  with_log(csv_of(days), () => {
    expect run_command("strays log.csv") == printed("""
      Overdue:
        Tag  Group  Last read         At     Status
        Y    G1     2026-03-18 06:00  north  overdue since 2026-03-20

      Unread, but unconfirmed: none

      Were overdue, and came back:
        Tag  Group  Last read         At     Status
        X    G1     2026-03-03 06:00  north  overdue since 2026-03-05, back 2026-03-06
        X    G1     2026-03-06 06:00  north  overdue since 2026-03-08, back 2026-03-09
      """)
  })
}

test "a silent reader is given as the reason before a habit is" with scenarios {
  days = second_day_drinker() + times(3, without_x) + [""] + times(3, without_x)
  with_log(csv_of(days), () => {
    expect run_command("strays log.csv") == printed("""
      Overdue: none

      Unread, but unconfirmed:
        Tag  Group  Last read         At     Status
        X    G1     2026-03-09 06:00  north  silent reader at north

      Were overdue, and came back: none
      """)
  })
}

test "a habit is the reason only where it alone keeps an animal from being overdue" {
  days = times(3, all) + rounds(2, [without_d, all])
  expect strays_in(days + times(2, without_d)) == []
  expect strays_in(days + times(3, without_d)) == ["d skips 1"]
  expect strays_in(days + [without_d, "n:", without_d]) == ["d group away"]
  expect strays_in(days + [without_d, without_d, "n:", without_d], needed: 3) == ["d group away"]
}

test "a skip counts the days that the group drank, even with one of its readers silent" {
  days = times(3, "n:abcd e:abc") + rounds(2, [without_d, all]) + times(5, "n:abc e:")
  expect strays_in(days) == ["d silent e"]
  expect strays_in(days + ["n:abc e:"]) == ["d overdue 12"]
}

test "a day on which a dead reader hides the group neither shortens a habit nor lengthens it" {
  days = times(3, all) + rounds(3, [without_d, all])
  outage = times(each(1, 5), each("s:", "")) + [all]
  expect strays_in(days + outage + times(3, without_d)) == ["d skips 1"]
  expect strays_in(days + outage + outage + times(3, without_d)) == ["d skips 1"]
}

test "a day on which the group stayed away from a working reader doesn't change a habit" {
  days = times(3, all) + rounds(3, [without_d, all]) + rounds(2, [each("n:", "n:a"), all])
  expect strays_in(days + times(3, without_d)) == ["d skips 1"]
  expect strays_in(days + times(2, all) + times(3, without_d)) == ["d overdue 17"]
}

test "shorter skips in which the group drank shorten a habit, though one of its readers was dead" {
  days = times(3, "n:abcd e:abc") + rounds(2, [without_d, without_d, all]) + [without_d, all]
  later = [without_d, "n:abcd e:"] + times(5, "n:abc e:")
  expect strays_in(days + later) == ["d overdue 17"]
}

test "a skip with a hidden day in it can still lengthen a habit" {
  days = times(3, all) + rounds(2, [without_d, "s:", without_d, all])
  expect strays_in(days + times(3, without_d)) == ["d skips 2"]
}

test "a day is hidden whether or not the reader that it turns up at was silent beside it" {
  days = times(3, all) + rounds(3, [without_d, all]) + ["n:", all]
  later = ["n: e:", "n:abc e:d"] + times(3, "n:abc e:")
  expect strays_in(days + later) == ["d skips 1"]
  expect strays_in(days[..days.size - 1] + ["n:abcd e:"] + later) == ["d skips 1"]
}

test "one outage doesn't wear off a habit while the animal drinks at the other trough" {
  round = times(2, "n:abc e:") + ["n:abc e:abcd"]
  settling = times(3, "n:abc e:abcd") + round.repeat(3)
  working = (times(2, "n:abc e:") + ["n:abc e:d"]).repeat(2)
  dead = rounds(2, ["e:", "e:", "e:d"])
  expect strays_in(settling + working + round.repeat(2)) == strays_in(settling)
  expect strays_in(settling + dead + round.repeat(2)) == strays_in(settling)
}

test "a day before the animal was in a group adds nothing to a skip" {
  days = times(3, without_d) + rounds(3, [all, without_d]) + times(2, without_d)
  expect strays_in(days) == ["d overdue 10"]
}

test "a missed reading beside an unusual day away still raises an alarm" {
  days = times(3, all) + rounds(3, [without_d, all]) + times(4, without_d) + [all]
  expect strays_in(days) == ["d overdue 13 back 14"]
}

type Habit = Int where 0 <= it <= 8
type Rounds = Int where 0 <= it <= 3

// A day on which nobody is read, because of rain or a dead reader, and where it falls.
pub data Lull { reader: Health, at: u8 }
type Lulls = List<Lull> where it.size <= 4

test "one missed reading never makes a stray of an animal that keeps to its habit" (
  habit: Habit,
  rounds_before: Rounds,
  rounds_after: Rounds,
  lulls: Lulls,
  days_cut: u8,
  needed: FewMissedDays,
) {
  round = times(habit, without_d) + [all]
  unread_round = times(habit + 1, without_d)
  var later = round.repeat(rounds_before) + unread_round + round.repeat(1 + rounds_after)
  for lull in lulls {
    later.insert(Int(lull.at) % later.size, if lull.reader is :dead { "s:" } else { "n:" })
  }

  // The readings may end on any day.
  later.truncate(later.size - Int(days_cut) % later.size)

  // It takes two skips to make a habit, and those may raise alarms. Nothing after them does.
  settling = times(3, all) + round.repeat(2)
  alarms = strays_in(settling + later, needed).filter(stray => stray.contains("overdue"))
  expect alarms == strays_in(settling, needed)
}

// What's read on one of d's days away.
table AwayDay | visits: Text {
  seen        | "n:abc"
  reader_dead | "s:"
  no_rows     | ""
  rain        | "n:"
  one_came    | "n:a"
}

// The days between two of d's drinks. An outage may also last for some days more.
data Round { away: [AwayDay; 8], extra: ExtraDays, has_rows: Bool }
type ExtraDays = Int where 0 <= it <= 2
type OutageRounds = List<Round> where it.size <= 5

test "whichever days rain or a dead reader hides, an animal's habit ends up just as it was" (
  habit: Habit,
  rounds: OutageRounds,
) {
  settling = times(3, all) + (times(habit, without_d) + [all]).repeat(each(2, 3))
  days = settling + rounds.flat_map(round => {
    outage = times(round.extra, if round.has_rows { "s:" } else { "" })
    round.away[..habit].map(away => away.visits) + outage + [all]
  })

  expect strays_in(days + times(2 * habit + 3, without_d))
    == strays_in(settling) + ["d overdue {days.size + 2 * habit + 2}"]
}

pub type Skip = Int where 0 <= it <= 6
type PastSkips = List<Skip> where it.size <= 4

test "whatever it did before, an animal that has been read daily gets no extra days" (
  past: PastSkips,
  needed: FewMissedDays,
) {
  days = times(3, all) + past.flat_map(skip => times(skip, without_d) + [all]) + times(2, all)
  found = strays_in(days + times(needed + 1, without_d), needed)
  expect found.last() == "d overdue {days.size + needed}"
}
