// These tests run the real main on a simulated machine.
import server/scenarios { CommandResult, run_command, write_file }
import ./calendar { day_text }
import ./sketch { book_of, csv_of, day, lost_tag_rows, times }
import ./stock { entries_to_check }

const morning = """
  time,trough,tag
  2026-03-01 06:00,north,a1
  2026-03-01 06:04,north,a2
  2026-03-01 06:05,south,b1
  2026-03-01 06:20,north,a1
  """

pub fn with_log(log: Str, scene: fn()) {
  scenarios.run(main, autostart: false, files: [("log.csv", log)], scene)
}

pub fn printed(lines: Str) -> CommandResult { CommandResult { stdout: "{lines}\n" } }

pub fn refused(message: Str) -> CommandResult {
  CommandResult { exit_code: 2, stderr: "cattle: {message}\n" }
}

test "visits lists who drank together" with scenarios {
  with_log(morning, () => {
    expect run_command("visits log.csv") == printed("""
      When                    Trough  Head  Animals
      2026-03-01 06:00-06:04  north      2  a1 a2
      2026-03-01 06:05-06:05  south      1  b1
      2026-03-01 06:20-06:20  north      1  a1
      """)

    expect run_command("visits log.csv --gap 20m --ignore b1") == printed("""
      When                    Trough  Head  Animals
      2026-03-01 06:00-06:20  north      2  a1 a2
      """)
  })
}

test "a visit ends after more than 10 minutes" with scenarios {
  rows = ["06:00:00,n,a", "06:10:00,n,b", "06:20:01,n,c"].map(row => "2026-03-01 {row}\n")
  with_log("time,trough,tag\n{rows.join("")}", () => {
    expect run_command("visits log.csv") == printed("""
      When                    Trough  Head  Animals
      2026-03-01 06:00-06:10  n          2  a b
      2026-03-01 06:20-06:20  n          1  c
      """)
  })
}

test "a contact is found across two files that write their times differently" with scenarios {
  with_log("time,trough,tag\n2026-03-02 06:00,n,a\n2026-03-02 06:01,n,982 01\n", () => {
    write_file("utc.csv", "time,reader,tag\n2026-03-01T20:05:00Z,n,b\n")
    expect run_command("visits utc.csv log.csv --utc-offset +10:00 --ignore '982 01'")
      == printed("""
        When                    Trough  Head  Animals
        2026-03-02 06:00-06:05  n          2  a b
        """)

    expect run_command("visits utc.csv --utc-offset Z").exit_code == 2
  })
}

test "input that can't be used is refused" with scenarios {
  with_log(morning, () => {
    write_file("bad.csv", "time,trough,tag\nnoon,north,a1\n")
    expect run_command("visits log.csv bad.csv")
      == refused("bad.csv, line 2: the time should look like 2026-03-01 06:30:00")
    expect run_command("visits gone.csv") == refused("\"gone.csv\": no such file or folder")
    expect run_command("visits log.csv --to 2026-02-28")
      == refused("there are no tag readings to work from")
    expect run_command("visits log.csv --gap 0s").exit_code == 2
  })
}

test "groups gives each group's members and history" with scenarios {
  days = times(3, "n:abcd s:xyz s:q") + times(3, "n:abcdxyz s:q") + times(3, "n:bcdxy e:az s:q")
  with_log(csv_of(days), () => {
    expect run_command("groups log.csv") == printed("""
      G1, 5 head: b c d x y
        2026-03-03  G1 formed with 4 head, together since 2026-03-01: a b c d
        2026-03-06  G2 (3 head) merged into G1, together since 2026-03-04: x y z
        2026-03-09  2 head split from G1 as G3, apart since 2026-03-07: a z

      G2, ended
        2026-03-03  G2 formed with 3 head, together since 2026-03-01: x y z
        2026-03-06  G2 (3 head) merged into G1, together since 2026-03-04: x y z

      G3, 2 head: a z
        2026-03-09  2 head split from G1 as G3, apart since 2026-03-07: a z

      In no group: q
      """)

    expect run_command("groups log.csv --to 2026-03-03 --confirm-days 4")
      == printed("In no group: a b c d q x y z")
    expect run_command("groups log.csv --confirm-days 1").exit_code == 2
  })
}

test "groups tells of animals that join, move, leave and are dropped" with scenarios {
  days = times(3, "n:abcde s:xyz") + times(3, "n:abq s:cxyz e:d") + times(11, "n:abq s:cxyz e:d")
  with_log(csv_of(days), () => {
    expect run_command("groups log.csv") == printed("""
      G1, 3 head: a b q
        2026-03-03  G1 formed with 5 head, together since 2026-03-01: a b c d e
        2026-03-06  1 head left G1 for no other group, apart since 2026-03-04: d
        2026-03-06  1 head joined G1, together since 2026-03-04: q
        2026-03-06  1 head moved from G1 to G2 since 2026-03-04: c
        2026-03-17  1 head dropped from G1 after 14 days unread: e

      G2, 4 head: c x y z
        2026-03-03  G2 formed with 3 head, together since 2026-03-01: x y z
        2026-03-06  1 head moved from G1 to G2 since 2026-03-04: c

      In no group: d e
      """)
  })
}

test "animals that split off don't move on visits that their old group shared" with scenarios {
  days = times(4, "north:ABCDE south:PQR")
    + times(2, "north:ABCDEPQR")
    + ["north:ABC east:D south:PQR", "north:ABC east:E south:PQR", "north:ABC south:DEPQR"]
  with_log(csv_of(days), () => {
    expect run_command("groups log.csv") == printed("""
      G1, 3 head: A B C
        2026-03-03  G1 formed with 5 head, together since 2026-03-01: A B C D E
        2026-03-09  2 head split from G1 as G3, apart since 2026-03-07: D E

      G2, 3 head: P Q R
        2026-03-03  G2 formed with 3 head, together since 2026-03-01: P Q R

      G3, 2 head: D E
        2026-03-09  2 head split from G1 as G3, apart since 2026-03-07: D E
      """)
  })
}

test "--confirm-days goes from 2 to 7" with scenarios {
  with_log(csv_of(times(7, "n:ab")), () => {
    days = each(2, 7)
    expect run_command("groups log.csv --confirm-days {days}").stdout
      .contains("2026-03-0{days}  G1 formed")
    expect run_command("groups log.csv --confirm-days 8").exit_code == 2
  })
}

test "a visit that ends on a later day says so" with scenarios {
  with_log("time,trough,tag\n2026-03-01 23:58,n,a\n2026-03-02 00:03,n,b\n", () => {
    expect run_command("visits log.csv").stdout.contains("2026-03-01 23:58-00:03+1d  n")
  })
}

test "companions lists even a single contact with another group" with scenarios {
  days = times(3, "n:abc s:xy") + ["n:abx s:y", "n:abc s:xy n:q"]
  with_log(csv_of(days), () => {
    expect run_command("companions a log.csv") == printed("""
      a is in G1. It made 5 visits, 2026-03-01 to 2026-03-05.

      Its changes of group:
        2026-03-03  G1 formed with 3 head, together since 2026-03-01

      Companions:
        Tag  Group now  Shared visits  Days in same group  First met   Last met
        b    G1                     5                   5  2026-03-01  2026-03-05
        c    G1                     4                   5  2026-03-01  2026-03-05
        x    G2                     1                   0  2026-03-04  2026-03-04
      """)

    expect run_command("companions c log.csv --from 2026-03-04").stdout
      .ends_with("b    G1                     1                   2  2026-03-05  2026-03-05\n")

    expect run_command("companions q log.csv").stdout.ends_with("\nCompanions: none\n")
    expect run_command("companions z log.csv") == refused("no reading has the tag z")
    expect run_command("companions a log.csv --from 2026-03-06")
      == refused("--from is after the last reading")
    expect run_command("visits log.csv --tag x --from 2026-03-04") == printed("""
      When                    Trough  Head  Animals
      2026-03-04 06:00-06:00  n          3  a b x
      2026-03-05 07:00-07:00  s          2  x y
      """)
  })
}

test "companions lists a single contact with an animal that has no group" with scenarios {
  with_log(csv_of(times(3, "n:ab s:q") + ["n:abq"]), () => {
    expect run_command("companions a log.csv").stdout.ends_with("""
      Companions:
        Tag  Group now  Shared visits  Days in same group  First met   Last met
        b    G1                     4                   4  2026-03-01  2026-03-04
        q    -                      1                   0  2026-03-04  2026-03-04

      """)
  })
}

test "two animals with no group were never in the same one" with scenarios {
  with_log(csv_of(["n:pq"]), () => {
    expect run_command("companions p log.csv") == printed("""
      p is in no group. It made 1 visit, 2026-03-01.

      Its changes of group: none

      Companions:
        Tag  Group now  Shared visits  Days in same group  First met   Last met
        q    -                      1                   0  2026-03-01  2026-03-01
      """)
  })
}

const around_midnight = """
  time,trough,tag
  2026-03-01 23:59,s,c
  2026-03-01 23:58,n,a
  2026-03-02 00:00,n,b
  """

test "--from keeps a contact that ran past midnight" with scenarios {
  with_log(around_midnight, () => {
    expect run_command("visits log.csv --from 2026-03-02") == printed("""
      When                       Trough  Head  Animals
      2026-03-01 23:58-00:00+1d  n          2  a b
      """)

    expect run_command("companions a log.csv --from 2026-03-02").stdout
      .ends_with("  b    -                      1                   0  2026-03-01  2026-03-01\n")
    expect run_command("visits log.csv --from 2026-03-02 --tag c")
      == printed("There were no such visits.")
  })
}

test "the report sums up the ranch" with scenarios {
  days = times(3, "n:abcd s:xyz e:klmno n:q") + times(3, "n:abcxyz s: n:q")
  with_log(csv_of(days), () => {
    expect run_command("report log.csv") == printed("""
      2026-03-01 to 2026-03-06: 13 animals, 3 troughs, 18 visits

      Overdue:
        Tag  Group  Last read         At  Status
        d    G1     2026-03-03 06:00  n   overdue since 2026-03-05

      Unread, but unconfirmed:
        5 head of G2, last read 2026-03-03, silent reader at e: k l m n and 1 more

      Signs of a broken fence:
        G1 (n) and G3 (s) shared 3 visits, 2026-03-04 to 2026-03-06: CHECK FENCE

      Readers to check:
        e has been silent since 2026-03-03: it's dead, or unused

      Groups:
        Group  Head  Last drank  At
        G1        7  2026-03-06  n
        G2        5  2026-03-03  e
        none      1

      History:
        2026-03-03  G1 formed with 4 head, together since 2026-03-01: a b c d
        2026-03-03  G2 formed with 5 head, together since 2026-03-01: k l m n and 1 more
        2026-03-03  G3 formed with 3 head, together since 2026-03-01: x y z
        2026-03-06  G3 (3 head) merged into G1, together since 2026-03-04: x y z
      """)
  })
}

test "the report points out a reader that wasn't heard on the last two days" with scenarios {
  with_log(csv_of(["n:a s:b e:c", "n:a s:b", "n:a"]), () => {
    expect run_command("report log.csv").stdout.contains("""
      Readers to check:
        e has been silent since 2026-03-01: it's dead, or unused

      Groups:
      """)
  })
}

test "when every reader has died, --to shows their silence" with scenarios {
  with_log(csv_of(times(5, "north:ABC south:PQR") + ["north:ABC"]), () => {
    expect run_command("--to 2026-03-08 report log.csv") == printed("""
      2026-03-01 to 2026-03-06: 6 animals, 2 troughs, 11 visits

      Overdue: none

      Unread, but unconfirmed: none

      Signs of a broken fence: none

      Readers to check:
        north has been silent since 2026-03-06: it's dead, or unused
        south has been silent since 2026-03-05: it's dead, or unused

      Groups:
        Group  Head  Last drank  At
        G1        3  2026-03-06  north
        G2        3  2026-03-05  south

      History:
        2026-03-03  G1 formed with 3 head, together since 2026-03-01: A B C
        2026-03-03  G2 formed with 3 head, together since 2026-03-01: P Q R
      """)
  })
}

// Whether each of the readers e, n and s is heard from on a day.
type HeardDays = List<[Bool; 3]> where it.size <= 8
type ToDay = Int where 1 <= it <= 12

test "a reader is listed just when it wasn't heard on the day of --to or the day before" (
  later: HeardDays,
  to: ToDay,
) with scenarios {
  readers = ["e", "n", "s"]
  var days = times(1, "e:a n:b s:c")
  for heard in later {
    days.push([0, 1, 2].filter(at => heard[at]).map(at => "{readers[at]}:").join(" "))
  }

  expected = readers.filter_map(reader => {
    last = days.first_items(to).find_last_where(visits => visits.contains("{reader}:"))
      else panic("it was heard on the first day")
    if last + 1 >= to - 1 { return none }
    "  {reader} has been silent since {day_text(day(last + 1))}: it's dead, or unused"
  })

  with_log(csv_of(days), () => {
    report = run_command("report log.csv --to {day_text(day(to))}").stdout
    expect report.lines().filter(line => line.contains("has been silent")).join("\n")
      == expected.join("\n")
  })
}

test "a later --to changes nothing but the readers to check" with scenarios {
  with_log(example.utf8_lossy(), () => {
    command = each("report", "strays", "groups", "mixing", "visits", "companions A3")
    plain = run_command("{command} log.csv").stdout.lines()
    later = run_command("{command} log.csv --to 9999-12-31").stdout.lines()
    expect not plain.is_empty()
    expect later.filter(line => not line.contains("has been silent"))
      == plain.filter(line => not line.contains("has been silent"))
  })
}

test "--to gets past a row that's dated years ahead" with scenarios {
  with_log(csv_of(times(3, "n:abcd") + times(3, "n:abc")), () => {
    write_file("wild.csv", "time,trough,tag\n2062-03-06 06:00,n,a\n")
    expect run_command("report log.csv wild.csv --to 2026-03-06") == run_command("report log.csv")
  })
}

test "the report says where each group last drank, even in company" with scenarios {
  with_log(csv_of(["s:xy"] + times(2, "n:ab s:xy") + ["n:ab", "s:ab e:abxy"]), () => {
    expect run_command("report log.csv").stdout.contains("""
      Groups:
        Group  Head  Last drank  At
        G1        2  2026-03-05  e
        G2        2  2026-03-05  e, s

      History:
      """)
  })
}

const example: [u8] = embed "../example/march.csv"

test "the example's report begins as the README says" with scenarios {
  with_log(example.utf8_lossy(), () => {
    expect run_command("report log.csv").stdout.starts_with("""
      2026-03-01 to 2026-03-16: 22 animals, 5 troughs, 58 visits

      Overdue:
        Tag  Group  Last read         At     Status
        A3   G1     2026-03-12 08:15  north  overdue since 2026-03-14

      Unread, but unconfirmed:
        3 head of G4, last read 2026-03-12, silent reader at west: D1 D2 D3

      Signs of a broken fence:
        G1 (north) and G2 (creek) shared 3 visits, 2026-03-07 to 2026-03-09: CHECK FENCE
      """)
  })
}

const example_book: [u8] = embed "../example/book.csv"

test "the example's book does what the README says" with scenarios {
  with_log(example.utf8_lossy(), () => {
    write_file("book.csv", example_book)
    expect run_command("--book book.csv strays log.csv") == printed("""
      Overdue: none

      Unread, but unconfirmed: none

      Were overdue, and came back: none

      Sold or dead:
        Tag  Group  Last read         At     Status
        D2   G4     2026-03-12 07:37  west   sold 2026-03-13
        D3   G4     2026-03-12 07:40  west   sold 2026-03-13
        D1   G4     2026-03-12 07:40  west   sold 2026-03-13
        A3   G1     2026-03-12 08:15  north  died 2026-03-15, overdue since 2026-03-14
      """)

    expect entries_to_check() == ["C5 sold 2026-03-13: C5 was read 2026-03-14 07:10 at east"]
    expect run_command("--book book.csv companions B2 log.csv").stdout.starts_with("B9 is in G1.")
  })
}

test "the report points out a reader that's never quiet" with scenarios {
  rows = List.filled_by(24, hour => "2026-03-01 {hour.zero_pad(2)}:00,n,lost\n").join("")
  with_log("time,trough,tag\n{rows}2026-03-02 00:00,n,lost\n", () => {
    expect run_command("report log.csv --gap 1h").stdout.contains("n was never quiet during")
    expect run_command("report log.csv").stdout.contains("Readers to check: none")
  })
}

test "a group last drank on the day that it was read, even if that visit began earlier"
    with scenarios {
  late = "2026-03-04 23:58,n,q\n2026-03-05 00:03,n,a\n"
  with_log(csv_of(times(3, "n:ab")) + late, () => {
    expect run_command("report log.csv").stdout.contains("G1        2  2026-03-05  n\n")
  })
}

test "an animal that's read daily isn't dropped because its trough is never quiet" with scenarios {
  days = times(3, "n:abcd") + times(17, "n:cd e:ab")
  with_log(csv_of(days) + lost_tag_rows("n", 4, 20), () => {
    expect not run_command("groups log.csv --gap 30m").stdout.contains("dropped")
  })
}

pub fn with_book(days: [Text], entries: [Text], scene: fn()) {
  with_log(csv_of(days, minutes_apart: 1), () => {
    write_file("book.csv", book_of(entries))
    scene()
  })
}

test "--utc-offset, --ignore, --tag and --from work together, on files that overlap"
    with scenarios {
  local = """
    time,trough,tag
    2026-03-01 06:00:00,north,982 001
    2026-03-01 23:55:00,north,982 001
    2026-03-02 06:00:00,north,982001
    2026-03-02 06:10:00,north,982 009
    2026-03-02 06:20:00,north,982 003
    """

  with_log(local, () => {
    write_file(
      "utc.csv",
      """
        tag,reader,time
        982002,north,2026-03-01T14:05:00Z
        982003,north,2026-03-01T14:15:01Z
        982001,north,2026-03-01T20:00:00Z
        """,
    )

    command = "visits --tag '982 001' --from 2026-03-02 log.csv utc.csv"
    expect run_command("--utc-offset +10:00 --ignore '982 009' {command}") == printed("""
      When                       Trough  Head  Animals
      2026-03-01 23:55-00:05+1d  north      2  982001 982002
      2026-03-02 06:00-06:00     north      1  982001
      """)
  })
}
