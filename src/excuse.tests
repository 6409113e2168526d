// The meetings that raise no sign, because a split or a rejoining excuses them.
import server/scenarios { run_command }
import ./main { printed, with_log }
import ./mixing { fenced, mixings_after }
import ./sketch { csv_of, rounds, times }
import ./yards { Head, drafts_yarded }

test "an animal that was unread during a split, and turns up in the new group, broke no fence" {
  split = times(3, "n:abcd s:xy")
  expect mixings_after("n:abcdxyz", split + times(4, "n:abcd s:xyz")) == ["7-9 3 unplaced"]
  expect mixings_after("n:abcdxyz", split + times(2, "n:bcd s:axyz")) == ["7-8 2 fence"]
}

test "one meeting of animals that were unread in a split doesn't excuse the rest of a mixing" {
  days = times(3, "n:abcd s:xy") + ["n:abcd s:xyz", "n:bcd s:axyz"]
  expect mixings_after("n:abcdxyz", days) == ["7-8 2 fence"]
}

test "an animal that was unread during a split is excused for 14 days after it" {
  split = times(3, "n:abcd s:xy")
  turned_up: List<Text> = ["n:abcd s:xyz"]
  waiting = "s:xy"
  expect mixings_after("n:abcdxyz", split + times(13, waiting) + turned_up) == ["20-20 1 unplaced"]
  expect mixings_after("n:abcdxyz", split + times(14, waiting) + turned_up) == ["21-21 1 one_day"]
}

test "a split doesn't excuse an animal that was read on any of its days" {
  var split = times(3, "n:abcd s:xy")
  split[each(0..3)] = "n:abcdz s:xy"
  expect mixings_after("n:abcdxyz", split + times(2, "n:abcd s:xyz")) == ["7-8 2 fence"]
}

test "a split doesn't excuse an animal that has since been read on its own side of the fence" {
  split = times(3, "n:abcd s:xy")
  crossed = times(2, "n:abcd s:xyz")
  expect mixings_after("n:abcdxyz", split + times(5, "n:abcdz s:xy") + crossed) == ["12-13 2 fence"]

  // This one was bought after the split.
  expect mixings_after("n:abcdxy", split + times(5, "n:abcdz s:xy") + crossed) == ["12-13 2 fence"]
}

test "mixing lists the meetings of an animal that was unread during a split, and excuses them"
    with scenarios {
  days =
    times(3, "north:ABCDPQX") + times(3, "north:ABCD south:PQ") + times(2, "north:ABCD south:PQX")
  with_log(csv_of(days, minutes_apart: 1), () => {
    verdict = "only animals that were unread when they split"
    expect run_command("mixing log.csv") == printed("""
      G1 (north) and G2 (south) shared 2 visits, 2026-03-07 to 2026-03-08: {verdict}
        When                    Trough  G1 | G2
        2026-03-07 07:00-07:02  south   X | P Q
        2026-03-08 07:00-07:02  south   X | P Q
      """)
  })
}

// Where z is on a day after its group has split, with a to d at n, and x and y at s.
table Sighting | visits: Text {
  unread       | "n:abcd s:xy"
  first_side   | "n:abcdz s:xy"
  second_side  | "n:abcd s:xyz"
}

type Sightings = List<Sighting> where it.size <= 4

test "an animal that was unread during a split is excused until it has been on the first side" (
  sightings: Sightings,
) {
  later = sightings + [Sighting.second_side, :second_side]
  days = times(3, "n:abcd s:xy") + later.map(sighting => sighting.visits)
  has_fence = mixings_after("n:abcdxyz", days).any(mixing => mixing.ends_with("fence"))
  expect has_fence == later.has(:first_side)
}

const mobs = "n:abcd s:opqrstuvwxyz"
const a_yarded = "n:bcd yard:aopqrstuvwxyz"

test "an animal that's yarded with another mob until it joins it is only rejoining its own" {
  expect mixings_after(mobs, times(2, a_yarded) + times(3, mobs)) == []
  expect mixings_after(mobs, times(3, a_yarded) + times(3, mobs)) == ["7-9 3 rejoining"]
}

test "an animal that rejoins its mob on just one day leaves the verdict at one day only" {
  expect mixings_after(mobs, times(3, a_yarded) + [mobs]) == ["7-7 1 one_day"]
}

test "an animal isn't rejoining a mob that it never left, or beside another that never left it" {
  third = "e:efgh"
  yarded = "{a_yarded} {third}"
  start = "{mobs} {third}"
  expect mixings_after(start, times(3, yarded) + times(2, "n:bcd e:aefgh")) == ["7-8 2 fence"]
  expect mixings_after(mobs, times(3, a_yarded) + [mobs, "n:abcdz s:opqrstuvwxy"])
    == ["7-8 2 fence"]
}

test "an animal stops rejoining at its first reading at its own group's water, and no sooner" {
  yarded = times(3, a_yarded) + [mobs]
  expect mixings_after(mobs, yarded + ["s:a {mobs}"]) == ["7-8 2 fence"]
  expect mixings_after(mobs, yarded + ["{mobs} s:a"]) == ["7-8 2 rejoining"]
}

test "an animal stops rejoining 14 days after the parting was confirmed" {
  split = ["n:abcd s:xy s:z"] + times(2, "n:abcd s:xy")
  met = times(2, "n:abcd s:xyz")
  expect mixings_after("n:abcdxyz", split + times(12, "s:xy") + met) == ["19-20 2 rejoining"]
  expect mixings_after("n:abcdxyz", split + times(13, "s:xy") + met) == ["20-21 2 fence"]
}

test "an animal can rejoin for 14 days after its last reading at a yard before the meeting" {
  yarded = times(3, a_yarded) + times(9, "n:bcd s:opqrstuvwxyz") + ["yard:aopqrstuvwxyz"]
  expect mixings_after(mobs, yarded + times(12, "n:bcd") + times(2, mobs)) == ["29-30 2 rejoining"]
  expect mixings_after(mobs, yarded + times(13, "n:bcd") + times(2, mobs) + ["yard:a"])
    == ["30-31 2 fence"]
}

test "the side that's rejoining can differ from one meeting to the next" {
  north = "abcdefghijk"
  south = "opqrstuvwxy"
  swapped = "yard:{north}z yard:{south}l"
  expect mixings_after("n:{north}l s:{south}z", times(3, swapped) + ["n:{north}l", "s:{south}z"])
    == ["7-8 2 rejoining"]
}

test "two whole mobs that are yarded together, and then sent home, meet nowhere" {
  expect mixings_after(fenced, times(each(1, 2, 3, 20), "yard:abcdwxyz") + times(6, fenced)) == []
}

// The first line of each mixing.
fn mixing_lines() -> List<Text> {
  page = run_command("--yard yards mixing log.csv").stdout
  page.lines().filter(line => line.starts_with("G")).map(line => "{line}")
}

fn report_has_no_fence() -> Bool {
  run_command("--yard yards report log.csv").stdout.contains("Signs of a broken fence: none\n")
}

const rejoining = "only animals rejoining their mob"

test "sale cattle that go home from the yards raise no sign" with scenarios {
  home = "north:ABCDEFG dam:ABCDEFG south:PQRSTUV bore:PQRSTUV creek:HIJKL"
  yarded = "north:ABCD dam:ABCD south:PQRS bore:PQRS creek:HIJK yards:EFGTUVL"
  with_log(csv_of(times(4, home) + times(3, yarded) + times(4, home), minutes_apart: 1), () => {
    drafts = "G4 (bore, dam, north, south)"
    expect mixing_lines() == [
      "G1 (dam, north) and {drafts} shared 6 visits, 2026-03-08 to 2026-03-10: shared water",
      "G3 (bore, south) and {drafts} shared 6 visits, 2026-03-08 to 2026-03-10: shared water",
      "G2 (creek) and {drafts} shared 3 visits, 2026-03-08 to 2026-03-10: {rejoining}",
    ]

    expect report_has_no_fence()
  })
}

test "an animal that joined another mob's group in the yards raises no sign by going home"
    with scenarios {
  home = "north:ABCD south:OPQRSTUVWXYZ"
  days = times(3, home) + times(3, "north:BCD yards:AOPQRSTUVWXYZ") + times(3, home)
  with_log(csv_of(days, minutes_apart: 1), () => {
    expect run_command("--yard yards mixing log.csv") == printed("""
      G1 (north) and G2 (south) shared 3 visits, 2026-03-07 to 2026-03-09: {rejoining}
        When                    Trough  G1 | G2
        2026-03-07 06:00-06:03  north   B C D | A
        2026-03-08 06:00-06:03  north   B C D | A
        2026-03-09 06:00-06:03  north   B C D | A
      """)

    expect report_has_no_fence()
  })
}

test "a drafted animal that once drinks alone raises no sign" with scenarios {
  drafted = "north:ABCDEF south:PQR"
  days = rounds(3, ["north:ABCDEFPQRX", "north:ABCDEFPQR"])
    + ["north:ABCDEFPQRX", drafted, "north:ABCDEF south:PQR south:X", drafted]
    + rounds(2, ["north:ABCDEF south:PQRX", drafted])
  with_log(csv_of(days, minutes_apart: 1), () => {
    expect run_command("mixing log.csv") == printed("""
      G1 (north) and G2 (south) shared 2 visits, 2026-03-11 to 2026-03-13: {rejoining}
        When                    Trough  G1 | G2
        2026-03-11 07:00-07:03  south   X | P Q R
        2026-03-13 07:00-07:03  south   X | P Q R
      """)

    expect report_has_no_fence()
  })
}

test "a draft that has drunk in its own paddock, and then breaks back, raises the sign"
    with scenarios {
  days = drafts_yarded()
    + times(3, "north:ABCD creek:PQRS dam:EFTU")
    + times(2, "north:ABCDEF creek:PQRS dam:TU")
  with_log(csv_of(days, minutes_apart: 1), () => {
    expect run_command("--yard yards mixing log.csv") == printed("""
      G1 (north) and G3 (dam) shared 2 visits, 2026-03-11 to 2026-03-12: CHECK FENCE
        When                    Trough  G1 | G3
        2026-03-11 06:00-06:05  north   A B C D | E F
        2026-03-12 06:00-06:05  north   A B C D | E F
      """)

    expect not report_has_no_fence()
  })
}

// Some of each of three mobs, which have one trough or two, are held at the yards and sent home.
data SaleLot { head: Head, has_two_troughs: Bool }
type DaysHeld = Int where 1 <= it <= 25

test "however many are yarded, and for however long, going home raises no sign" (
  lots: [SaleLot; 3],
  days_held: DaysHeld,
) {
  var home = "", apart = "", yarded = "yard:"
  for at, mob in ["abcdef", "ghijkl", "mnopqr"] {
    yarded.add(mob[..lots[at].head])
    for trough in ["t{at}", "u{at}"].first_items(if lots[at].has_two_troughs { 2 } else { 1 }) {
      home.add("{trough}:{mob} ")
      apart.add("{trough}:{mob[lots[at].head..]} ")
    }
  }

  held = apart + yarded
  found = mixings_after(home, times(days_held, held) + times(5, home))
  expect not found.any(mixing => mixing.ends_with("fence"))
}

// What z does on a day, when x and y have been drafted to s.
table Straggle | visits: Text {
  unread       | "n:abcd s:xy"
  alone        | "n:abcd s:xy s:z"
  with_draft   | "n:abcd s:xyz"
}

type Straggles = List<Straggle> where it.size <= 12

test "however a drafted animal drinks in its new paddock, it raises no sign" (days: Straggles) {
  found = mixings_after("n:abcdxyz", days.map(straggle => straggle.visits))
  expect not found.any(mixing => mixing.ends_with("fence"))
}
