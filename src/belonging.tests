// Which group judges an animal, after its own has merged, ended or formed again.
import server/scenarios { run_command }
import ./main { printed, with_log }
import ./sketch { csv_of, times }
import ./strays { all, said_of, strays_in, without_d }

test "an animal that drank alone before it vanished is judged by its last group" {
  days = times(3, all) + times(4, "n:abc n:d") + times(3, without_d)
  expect strays_in(days) == ["d overdue 9"]
  expect strays_in(times(3, "n:abc n:d") + times(3, without_d)) == ["d no group"]
}

test "an animal that left its group is judged by the one that its group merged into" {
  left = times(3, "n:abcd s:wxyz e:mnopqrst") + times(3, "n:abc n:d s:wxyz e:mnopqrst")
  once = left + times(3, "n:abcwxyz n:d s: e:mnopqrst")
  expect strays_in(once + times(3, "n:abcwxyz s: e:mnopqrst")) == ["d overdue 11"]
  twice = once + times(3, "n:abcmnopqrstwxyz n:d s: e:")
  expect strays_in(twice + times(3, "n:abcmnopqrstwxyz s: e:")) == ["d overdue 14"]
}

test "an animal that left its group is judged by the merged one from the very day of the merge" {
  left = times(3, "n:abcd s:wxyz") + times(3, "n:abc n:d s:wxyz")
  expect strays_in(left + ["n:abcwxyz n:d s:"] + times(3, "n:abcwxyz s:")) == ["d overdue 9"]
}

test "an animal whose last group has broken up is shown, and never overdue" {
  expect strays_in(times(3, "n:ad") + times(3, "n:a n:d") + times(9, "n:a")) == ["d broke up"]
}

test "an animal whose group has broken up is shown with that reason" with scenarios {
  with_log(csv_of(times(3, "n:ad") + times(3, "n:a n:d") + times(9, "n:a")), () => {
    expect run_command("strays log.csv").stdout
      .contains("d    G1     2026-03-06 07:00  n   its group has broken up\n")
  })
}

// The reader at n is dead until all but a have been dropped, which ends their group.
fn after_long_outage() -> List<Text> { times(3, "n:abcdex e:a") + times(14, "e:a") }

test "an animal whose group has ended is judged by a new one that over half of it forms" {
  expect said_of("x", after_long_outage() + times(4, "n:abcd e:")) == ["x overdue 20"]
  expect said_of("x", after_long_outage() + times(4, "n:abc e:")) == ["x silent n"]
  expect said_of("x", after_long_outage() + times(4, "n:abcpqrs e:")) == ["x silent n"]
}

test "a group that formed again goes on judging an animal that's read again, and after a merge" {
  again = after_long_outage() + times(3, "n:abcd e:") + ["n:abcd e:x"]
  expect said_of("x", again + times(3, "n:abcd e:")) == ["x overdue 20 back 21", "x overdue 23"]

  // Here the reader at e is dead until they've merged.
  merged = after_long_outage() + times(3, "n:abcd s:pqrstu") + times(3, "n:abcdpqrstu s:")
  expect said_of("x", merged + times(4, "n:abcdpqrstu s: e:")) == ["x overdue 26"]
}

test "an animal that went on being read after its group ended isn't judged by the new one" {
  days = after_long_outage() + times(4, "n:bcdex e:a")
  expect strays_in(days + times(3, "n:bcdex e:")) == ["a broke up"]
}

test "a stray that's lost in a long outage is judged by the group that its mob forms again"
    with scenarios {
  days = times(4, "north:ABCDEX dam:A") + times(14, "dam:A") + times(5, "north:ABCDE dam:A")
  with_log(csv_of(days, minutes_apart: 1), () => {
    expect run_command("strays log.csv") == printed("""
      Overdue:
        Tag  Group  Last read         At     Status
        X    G1     2026-03-04 06:05  north  overdue since 2026-03-21

      Unread, but unconfirmed: none

      Were overdue, and came back: none
      """)
  })
}

test "a stray that has outlived two groups is judged by the one that its last mob forms again"
    with scenarios {
  days = times(3, "north:ABCD north:XZ dam:A")
    + times(3, "north:ABCD north:X north:Z dam:A")
    + times(3, "north:ABCDXZ dam:A")
    + times(14, "dam:A")
    + times(4, "north:ABCDZ dam:A")
  with_log(csv_of(days, minutes_apart: 1), () => {
    expect run_command("strays log.csv") == printed("""
      Overdue:
        Tag  Group  Last read         At     Status
        X    G1     2026-03-09 06:04  north  overdue since 2026-03-26

      Unread, but unconfirmed: none

      Were overdue, and came back: none
      """)
  })
}

// The reader at n dies, while some of the mob are still read at e. Then it's mended for a while.
data Outage { days: OutageDays, still_read: StillRead }
type OutageDays = Int where 1 <= it <= 20
type StillRead = Int where 0 <= it <= 2

test "however long the outages, an animal that's lost in one is overdue once its mob is read" (
  first: Outage?,
  last: Outage,
  is_lost_in_first: Bool,
) {
  var days = times(3, "n:abcdefx e:ab")
  if first is some(outage) {
    days.grow_by(outage.days, "e:{"ab"[..outage.still_read]}")
    days.grow_by(3, if is_lost_in_first { "n:abcdef e:ab" } else { "n:abcdefx e:ab" })
  }

  days.grow_by(last.days, "e:{"ab"[..last.still_read]}")
  days.grow_by(4, "n:abcdef e:ab")

  // The days on which the reader was mended and died again don't count, which leaves one between.
  since = if first is not none and is_lost_in_first { days.size - 2 } else { days.size - 1 }
  expect strays_in(days) == ["x overdue {since}"]
}
