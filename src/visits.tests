import server/scenarios { run_command, write_file }
import ./main { morning, printed, with_log }
import ./sketch { load_csv }

type Minute = Int where 0 <= it <= 59
type Place = north | south
type Cow = a | b | c | d
data Row { minute: Minute, place: Place, cow: Cow }

// The hour is cut in two by midnight.
fn log_of(rows: [Row]) -> Log {
  var text = "time,trough,tag\n"
  for row in rows {
    hour = if row.minute < 30 { "2026-03-01 23" } else { "2026-03-02 00" }
    text.add("{hour}:{((row.minute + 30) % 60).zero_pad(2)},{row.place.name},{row.cow.name}\n")
  }

  load_csv(text)
}

// Two readings are in one visit if the trough was never quiet for over 10 minutes between them.
fn share_a_visit(rows: [Row], first: Row, second: Row) -> Bool {
  if first.place != second.place { return false }
  for minute in min(first.minute, second.minute)..max(first.minute, second.minute) {
    before = rows.filter(row => row.place == first.place and row.minute <= minute)
    latest = before.map(row => row.minute).max() else panic("the earlier reading is among them")
    if not rows.any(row => row.place == first.place and latest < row.minute <= latest + 10) {
      return false
    }
  }

  true
}

test "the contacts are those of a plain model" (rows: List<Row>, first: Cow, second: Cow) {
  expected = rows.any(x => {
    x.cow == first and rows.any(y => y.cow == second and share_a_visit(rows, x, y))
  })

  log = log_of(rows)
  found = find_visits(log, 10m).any(visit => {
    tags = visit.animals.map(animal => log.tags[animal])
    tags.has(first.name) and tags.has(second.name)
  })

  expect found == expected
}

test "a visit goes on past midnight, and ends only after more than the gap" {
  log = log_of([25, 35, 46].map(minute => Row { minute, place: :north, cow: :a }))
  visits = find_visits(log, 10m)
  expect visits.map(visit => (visit.day, visit.end - visit.start, visit.animals.size))
    == [(log.days[0], 10m, 1), (log.days[1], 0m, 1)]
}

test "visits lists who drank together" with scenarios {
  with_log(morning, () => {
    expect run_command("visits log.csv") == printed("""
      When                    Trough  Head  Animals
      2026-03-01 06:00-06:04  north      2  a1 a2
      2026-03-01 06:05-06:05  south      1  b1
      2026-03-01 06:20-06:20  north      1  a1
      """)

    expect run_command("visits log.csv --gap 20m --ignore b1") == printed("""
      When                    Trough  Head  Animals
      2026-03-01 06:00-06:20  north      2  a1 a2
      """)
  })
}

test "a visit ends after more than 10 minutes" with scenarios {
  rows = ["06:00:00,n,a", "06:10:00,n,b", "06:20:01,n,c"].map(row => "2026-03-01 {row}\n")
  with_log("time,trough,tag\n{rows.join("")}", () => {
    expect run_command("visits log.csv") == printed("""
      When                    Trough  Head  Animals
      2026-03-01 06:00-06:10  n          2  a b
      2026-03-01 06:20-06:20  n          1  c
      """)
  })
}

test "a contact is found across two files that write their times differently" with scenarios {
  with_log("time,trough,tag\n2026-03-02 06:00,n,a\n2026-03-02 06:01,n,982 01\n", () => {
    write_file("utc.csv", "time,reader,tag\n2026-03-01T20:05:00Z,n,b\n")
    expect run_command("visits utc.csv log.csv --utc-offset +10:00 --ignore '982 01'")
      == printed("""
        When                    Trough  Head  Animals
        2026-03-02 06:00-06:05  n          2  a b
        """)

    expect run_command("visits utc.csv --utc-offset Z").exit_code == 2
  })
}

test "a visit that ends on a later day says so" with scenarios {
  with_log("time,trough,tag\n2026-03-01 23:58,n,a\n2026-03-02 00:03,n,b\n", () => {
    expect run_command("visits log.csv").stdout.contains("2026-03-01 23:58-00:03+1d  n")
  })
}

const around_midnight = """
  time,trough,tag
  2026-03-01 23:59,s,c
  2026-03-01 23:58,n,a
  2026-03-02 00:00,n,b
  """

test "--from keeps a contact that ran past midnight" with scenarios {
  with_log(around_midnight, () => {
    expect run_command("visits log.csv --from 2026-03-02") == printed("""
      When                       Trough  Head  Animals
      2026-03-01 23:58-00:00+1d  n          2  a b
      """)

    expect run_command("companions a log.csv --from 2026-03-02").stdout
      .ends_with("  b    -                      1                   0  2026-03-01  2026-03-01\n")
    expect run_command("visits log.csv --from 2026-03-02 --tag c")
      == printed("There were no such visits.")
  })
}
