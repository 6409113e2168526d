// The report's summary, its readers to check and its table of groups.
import server/scenarios { run_command }
import ./main { printed, with_log }
import ./sketch { csv_of, day, times }

test "the report sums up the ranch" with scenarios {
  days = times(3, "n:abcd s:xyz e:klmno n:q") + times(3, "n:abcxyz s: n:q")
  with_log(csv_of(days), () => {
    expect run_command("report log.csv") == printed("""
      2026-03-01 to 2026-03-06: 13 animals, 3 troughs, 18 visits

      Overdue:
        Tag  Group  Last read         At  Status
        d    G1     2026-03-03 06:00  n   overdue since 2026-03-05

      Unread, but unconfirmed:
        5 head of G2, last read 2026-03-03, silent reader at e: k l m n and 1 more

      Signs of a broken fence:
        G1 (n) and G3 (s) shared 3 visits, 2026-03-04 to 2026-03-06: CHECK FENCE

      Readers to check:
        e has been silent since 2026-03-03: it's dead, or unused

      Groups:
        Group  Head  Last drank  At
        G1        7  2026-03-06  n
        G2        5  2026-03-03  e
        none      1

      History:
        2026-03-03  G1 formed with 4 head, together since 2026-03-01: a b c d
        2026-03-03  G2 formed with 5 head, together since 2026-03-01: k l m n and 1 more
        2026-03-03  G3 formed with 3 head, together since 2026-03-01: x y z
        2026-03-06  G3 (3 head) merged into G1, together since 2026-03-04: x y z
      """)
  })
}

test "the report points out a reader that wasn't heard on the last two days" with scenarios {
  with_log(csv_of(["n:a s:b e:c", "n:a s:b", "n:a"]), () => {
    expect run_command("report log.csv").stdout.contains("""
      Readers to check:
        e has been silent since 2026-03-01: it's dead, or unused

      Groups:
      """)
  })
}

test "when every reader has died, --to shows their silence" with scenarios {
  with_log(csv_of(times(5, "north:ABC south:PQR") + ["north:ABC"]), () => {
    expect run_command("--to 2026-03-08 report log.csv") == printed("""
      2026-03-01 to 2026-03-06: 6 animals, 2 troughs, 11 visits

      Overdue: none

      Unread, but unconfirmed: none

      Signs of a broken fence: none

      Readers to check:
        north has been silent since 2026-03-06: it's dead, or unused
        south has been silent since 2026-03-05: it's dead, or unused

      Groups:
        Group  Head  Last drank  At
        G1        3  2026-03-06  north
        G2        3  2026-03-05  south

      History:
        2026-03-03  G1 formed with 3 head, together since 2026-03-01: A B C
        2026-03-03  G2 formed with 3 head, together since 2026-03-01: P Q R
      """)
  })
}

// Whether each of the readers e, n and s is heard from on a day.
type HeardDays = List<[Bool; 3]> where it.size <= 8
type ToDay = Int where 1 <= it <= 12

test "a reader is listed just when it wasn't heard on the day of --to or the day before" (
  later: HeardDays,
  to: ToDay,
) with scenarios {
  readers = ["e", "n", "s"]
  var days = times(1, "e:a n:b s:c")
  for heard in later {
    days.push([0, 1, 2].filter(at => heard[at]).map(at => "{readers[at]}:").join(" "))
  }

  expected = readers.filter_map(reader => {
    last = days.first_items(to).find_last_where(visits => visits.contains("{reader}:"))
      else panic("it was heard on the first day")
    if last + 1 >= to - 1 { return none }
    "  {reader} has been silent since {day_text(day(last + 1))}: it's dead, or unused"
  })

  with_log(csv_of(days), () => {
    report = run_command("report log.csv --to {day_text(day(to))}").stdout
    expect report.lines().filter(line => line.contains("has been silent")).join("\n")
      == expected.join("\n")
  })
}

test "the report points out a reader that's never quiet" with scenarios {
  rows = List.filled_by(24, hour => "2026-03-01 {hour.zero_pad(2)}:00,n,lost\n").join("")
  with_log("time,trough,tag\n{rows}2026-03-02 00:00,n,lost\n", () => {
    expect run_command("report log.csv --gap 1h").stdout.contains("n was never quiet during")
    expect run_command("report log.csv").stdout.contains("Readers to check: none")
  })
}

test "the report says where each group last drank, even in company" with scenarios {
  with_log(csv_of(["s:xy"] + times(2, "n:ab s:xy") + ["n:ab", "s:ab e:abxy"]), () => {
    expect run_command("report log.csv").stdout.contains("""
      Groups:
        Group  Head  Last drank  At
        G1        2  2026-03-05  e
        G2        2  2026-03-05  e, s

      History:
      """)
  })
}

test "a group last drank on the day that it was read, even if that visit began earlier"
    with scenarios {
  late = "2026-03-04 23:58,n,q\n2026-03-05 00:03,n,a\n"
  with_log(csv_of(times(3, "n:ab")) + late, () => {
    expect run_command("report log.csv").stdout.contains("G1        2  2026-03-05  n\n")
  })
}
