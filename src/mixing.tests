// When two groups' meetings are one mixing, and when that suggests a broken fence.
import server/scenarios { run_command }
import ./main { printed, with_log }
import ./sketch { csv_of, day, ranch_of, times }
import ./verdict { judge_mixings }

// Returns each mixing after three days of `before`, such as "4-6 3 fence": its days, how many
// meetings it has, and the verdict. The trough called "yard" is one.
pub fn mixings_after(before: Str, days: [Text]) -> List<Text> {
  ranch = ranch_of(times(3, before) + days, yards: ["yard"])
  judge_mixings(ranch).map(judged => {
    mixing = judged.mixing
    span = "{mixing.first_day() - day(0)}-{mixing.last_day() - day(0)}"
    "{span} {mixing.meetings.size} {judged.verdict}"
  })
}

pub const fenced = "n:abcd s:wxyz"
pub const neighbors = "n:abcd n:wxyz"

test "groups with separate water that start to meet suggest a broken fence, before they merge" {
  expect mixings_after(fenced, times(2, "s:abcdwxyz")) == ["4-5 2 fence"]
  expect mixings_after(fenced, times(9, "s:abcdwxyz")) == ["4-6 3 fence"]
}

test "a trickle of animals that never merges the groups suggests a broken fence" {
  expect mixings_after(fenced, ["n:bcd s:awxyz", fenced, "n:abcdz s:wxy"]) == ["4-6 2 fence"]
}

test "a single day's contact is listed, and suggests nothing" {
  expect mixings_after(fenced, ["s:awxyz s:awxyz n:bcd", fenced]) == ["4-4 2 one_day"]
}

test "groups that already shared a trough have no fence to break" {
  expect mixings_after(neighbors, times(3, "n:abcdwxyz")) == ["4-6 3 shared_water"]
}

test "meetings more than a week apart are separate mixings" {
  met = "s:abcdwxyz"
  expect mixings_after(fenced, [met] + times(6, fenced) + [met]) == ["4-11 2 fence"]
  expect mixings_after(fenced, [met] + times(7, fenced) + [met])
    == ["4-4 1 one_day", "12-12 1 one_day"]
}

test "a paddock that one group has left to the other isn't shared water" {
  rotated = times(3, "e:abcd n:wxyz")
  expect mixings_after(fenced, rotated + times(2, "n:abcdwxyz")) == ["7-8 2 fence"]
}

test "a meeting at shared water doesn't hide a fence that breaks after they've been parted" {
  days = ["n:abcdwxyz"] + times(3, fenced) + times(2, "s:abcdwxyz")
  expect mixings_after(neighbors, days) == ["4-4 1 shared_water", "8-9 2 fence"]
}

test "a meeting that couldn't be judged doesn't hide a fence that breaks later" {
  ranch = ranch_of(["n:abcdwxyz"] + times(5, fenced) + times(2, "s:abcdwxyz"))
  expect judge_mixings(ranch).map(each => each.verdict) == [:unknown, :fence]
}

// Groups that start from here have no earlier separate water to be judged by.
const both_south = "s:abcd s:wxyz"

test "a group's water is where it did at least a tenth of its drinking" {
  met = times(2, "s:abcdwxyz")
  tenth: List<Text> = ["n:abcd s:wxyz", "n:ab s:wxyz", "n:bcd s:a s:wxyz"]
  expect mixings_after(both_south, tenth + met) == ["7-8 2 shared_water"]
  eleventh: List<Text> = ["n:abcd s:wxyz", "n:abc s:wxyz", "n:bcd s:a s:wxyz"]
  expect mixings_after(both_south, eleventh + met) == ["7-8 2 fence"]
}

test "a group's water goes by the last three days that it drank" {
  met = times(2, "s:abcdwxyz")
  expect mixings_after(both_south, times(2, fenced) + met) == ["6-7 2 shared_water"]
  expect mixings_after(both_south, times(3, fenced) + met) == ["7-8 2 fence"]
  expect mixings_after(both_south, times(2, fenced) + times(3, "s:wxyz") + met)
    == ["9-10 2 shared_water"]
}

test "a group that was unread for 14 days, and the week that's looked back, has no known water" {
  met = times(2, "s:abcdwxyz")
  expect mixings_after(fenced, times(20, "s:wxyz") + met) == ["24-25 2 fence"]
  expect mixings_after(fenced, times(21, each("s:wxyz", "n:abcd")) + met) == ["25-26 2 unknown"]
}

test "the week that's looked back goes by the calendar, even where days have no rows" {
  met = times(2, "s:abcdwxyz")
  expect mixings_after(fenced, [both_south] + times(6, "") + met) == ["11-12 2 fence"]
  expect mixings_after(fenced, [both_south] + times(7, "") + met) == ["12-13 2 shared_water"]
}

test "a meeting on a later group's first day is listed, and hides no fence" {
  trickle: List<Text> = [
    "n:abcdx s:opqrstuvwxyz",
    "n:abcdy s:opqrstuvwxyz",
    "n:abcdz s:opqrstuvwxyz",
  ]
  expect mixings_after("n:abcd", trickle) == ["4-4 1 unknown", "5-6 2 fence"]
}

test "a heartbeat on the day before doesn't hide a meeting on the first day of readings" {
  ranch = ranch_of(["n:", "s:abcdwxyz"] + times(2, fenced))
  expect find_mixings(ranch).map(each => each.first_day()) == [day(2)]
}

test "a meeting on the log's first day can't be judged" {
  ranch = ranch_of(["s:abcdwxyz"] + times(2, fenced))
  expect judge_mixings(ranch).map(each => each.verdict) == [:unknown]
}

test "mixing lists every meeting of two groups" with scenarios {
  with_log(csv_of(times(3, "n:abc s:xyz") + ["n:bc s:axyz", "n:abcxy s:z"]), () => {
    expect run_command("mixing log.csv") == printed("""
      G1 (n) and G2 (s) shared 2 visits, 2026-03-04 to 2026-03-05: CHECK FENCE
        When                    Trough  G1 | G2
        2026-03-04 07:00-07:00  s       a | x y z
        2026-03-05 06:00-06:00  n       a b c | x y
      """)

    expect run_command("mixing log.csv --to 2026-03-03") == printed("No two groups have met.")
  })
}

test "a mob that gets through a fence and keeps to itself for a day still raises the sign"
    with scenarios {
  days = times(5, "north:ABC south:PQR") + ["north:ABC north:PQR"] + times(4, "north:ABCPQR")
  with_log(csv_of(days), () => {
    expect run_command("report log.csv") == printed("""
      2026-03-01 to 2026-03-10: 6 animals, 2 troughs, 16 visits

      Overdue: none

      Unread, but unconfirmed: none

      Signs of a broken fence:
        G1 (north) and G2 (south) shared 3 visits, 2026-03-07 to 2026-03-09: CHECK FENCE

      Readers to check:
        south has been silent since 2026-03-05: it's dead, or unused

      Groups:
        Group  Head  Last drank  At
        G1        6  2026-03-10  north

      History:
        2026-03-03  G1 formed with 3 head, together since 2026-03-01: A B C
        2026-03-03  G2 formed with 3 head, together since 2026-03-01: P Q R
        2026-03-09  G2 (3 head) merged into G1, together since 2026-03-07: P Q R
      """)
  })
}

test "a mob through a fence raises the sign after keeping to itself for 7 days, but not for 8"
    with scenarios {
  days = times(4, "north:AB south:CD east:PQ west:RS")
    + times(7, "north:AB north:CD east:PQ east:RS")
    + ["north:ABCD east:PQ east:RS", "north:ABCD east:PQRS", "north:AB north:CD east:PQRS"]
  with_log(csv_of(days), () => {
    expect run_command("mixing log.csv") == printed("""
      G1 (north) and G2 (south) shared 2 visits, 2026-03-12 to 2026-03-13: CHECK FENCE
        When                    Trough  G1 | G2
        2026-03-12 06:00-06:00  north   A B | C D
        2026-03-13 06:00-06:00  north   A B | C D

      G3 (east) and G4 (east) shared 2 visits, 2026-03-13 to 2026-03-14: shared water
        When                    Trough  G3 | G4
        2026-03-13 07:00-07:00  east    P Q | R S
        2026-03-14 08:00-08:00  east    P Q | R S
      """)
  })
}

test "mixing says why a meeting suggests no broken fence" with scenarios {
  (days, heading) = each<(List<Text>, Str)>(
    (
      times(3, "n:abc s:xy") + ["n:abcxy"],
      "G1 (n) and G2 (s) shared 1 visit, 2026-03-04: one day only",
    ),
    (
      times(3, "n:abc n:xy") + ["n:abcxy"],
      "G1 (n) and G2 (n) shared 1 visit, 2026-03-04: shared water",
    ),
    (
      ["n:abcxy"] + times(2, "n:abc s:xy"),
      "G1 and G2 shared 1 visit, 2026-03-01: no earlier readings",
    ),
    (
      times(3, "n:abcxyz") + times(3, "n:abc s:xy") + ["s:xyz"],
      "only animals that were unread when they split",
    ),
  )

  with_log(csv_of(days), () => {
    expect run_command("mixing log.csv").stdout.lines()[0].ends_with(heading)
  })
}

// A day on which the two groups may share water, or a visit, or go unread.
table Earlier | visits: Text {
  apart       | "n:abcd s:wxyz"
  same_water  | "n:abcd n:wxyz"
  met         | "n:abcdw n:xyz"
  wandered    | "n:bcd s:awxyz"
  one_unread  | "n:abcd"
}

type FewDays = Int where 3 <= it <= 9

test "whatever came before, groups that have had separate water and then keep meeting are flagged" (
  first: Earlier,
  others: List<Earlier>,
  days_apart: FewDays,
) {
  before = ([first] + others).map(earlier => earlier.visits) + times(days_apart, fenced)
  ranch = ranch_of(before + times(2, "s:abcdwxyz"))
  last = judge_mixings(ranch).last() else panic("they met")
  expect last.mixing.last_day() == ranch.log.last_day() and last.verdict is :fence
}

// A day on which the two groups don't meet, once the fence between them is down.
table Unmixed | visits: Text {
  both_north  | "n:abcd n:wxyz"
  both_south  | "s:abcd s:wxyz"
  swapped     | "s:abcd n:wxyz"
  one_unread  | "s:abcd"
  no_rows     | ""
}

type UnmixedDays = List<Unmixed> where it.size <= 7
type DaysBetween = List<Unmixed> where it.size <= 6

test "whatever groups do for a week after they had separate water, two days' meetings are flagged" (
  before: UnmixedDays,
  between: DaysBetween,
) {
  met: List<Text> = ["n:abcdwxyz"]
  days = before.map(each => each.visits) + met + between.map(each => each.visits) + met
  expect mixings_after(fenced, days) == ["{4 + before.size}-{3 + days.size} 2 fence"]
}
