import ./sketch { load_csv }

type Minute = Int where 0 <= it <= 59
type Place = north | south
type Cow = a | b | c | d
data Row { minute: Minute, place: Place, cow: Cow }

// The hour is cut in two by midnight.
fn log_of(rows: [Row]) -> Log {
  var text = "time,trough,tag\n"
  for row in rows {
    hour = if row.minute < 30 { "2026-03-01 23" } else { "2026-03-02 00" }
    text.add("{hour}:{((row.minute + 30) % 60).zero_pad(2)},{row.place.name},{row.cow.name}\n")
  }

  load_csv(text)
}

// Two readings are in one visit if the trough was never quiet for over 10 minutes between them.
fn share_a_visit(rows: [Row], first: Row, second: Row) -> Bool {
  if first.place != second.place { return false }
  for minute in min(first.minute, second.minute)..max(first.minute, second.minute) {
    before = rows.filter(row => row.place == first.place and row.minute <= minute)
    latest = before.map(row => row.minute).max() else panic("the earlier reading is among them")
    if not rows.any(row => row.place == first.place and latest < row.minute <= latest + 10) {
      return false
    }
  }

  true
}

test "the contacts are those of a plain model" (rows: List<Row>, first: Cow, second: Cow) {
  expected = rows.any(x => {
    x.cow == first and rows.any(y => y.cow == second and share_a_visit(rows, x, y))
  })

  log = log_of(rows)
  found = find_visits(log, 10m).any(visit => {
    tags = visit.animals.map(animal => log.tags[animal])
    tags.has(first.name) and tags.has(second.name)
  })

  expect found == expected
}

test "a visit goes on past midnight, and ends only after more than the gap" {
  log = log_of([25, 35, 46].map(minute => Row { minute, place: :north, cow: :a }))
  visits = find_visits(log, 10m)
  expect visits.map(visit => (visit.day, visit.end - visit.start, visit.animals.size))
    == [(log.days[0], 10m, 1), (log.days[1], 0m, 1)]
}
