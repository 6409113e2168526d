// Compares what is printed with plain models, which work from the rows of the file and share no
// code with the program.
import ./calendar { day_text }
import ./herds { Herds, tags }
import ./readings { Log }
import ./report { report_page }
import ./sketch { csv_of, day, load_csv, lost_tag_rows, section_of }

type Cow = a | b | c | d
type Place = north | south
type Night = Int where 1 <= it <= 3
type Minute = Int where -15 <= it <= 15
type GapMinutes = Int where 1 <= it <= 12

// A reading near the midnight that ends the first, second or third of March.
data Row { night: Night, minute: Minute, place: Place, cow: Cow }

// The model's times are minutes since March began.
fn Row.time(self) -> Int { @night * 1440 + @minute }

fn date_of(time: Int) -> Text { "2026-03-0{time / 1440 + 1}" }

fn clock_of(time: Int) -> Text { "{(time % 1440 / 60).zero_pad(2)}:{(time % 60).zero_pad(2)}" }

fn log_of(rows: [Row]) -> Log {
  lines = rows.map(row => {
    "{date_of(row.time())} {clock_of(row.time())},{row.place.name},{row.cow.name}\n"
  })

  load_csv("time,trough,tag\n{lines.join("")}")
}

data ModelVisit { place: Place, start: Int, end: Int, cows: List<Cow> }

// Returns the visits that had a reading on the day `from` or later.
fn model_visits(rows: [Row], gap: Int, from: Int) -> List<ModelVisit> {
  var visits = List<ModelVisit>()
  for row in rows.sorted_by(row => (row.time(), row.place.name)) {
    now = row.time()
    if visits.find_where(visit => visit.place == row.place and now - visit.end <= gap) is some(at) {
      visits[at].end = now
      visits[at].cows.push_unique(row.cow)
    } else {
      visits.push(ModelVisit { place: row.place, start: now, end: now, cows: [row.cow] })
    }
  }

  visits.filter(visit => visit.end >= (from - 1) * 1440)
}

fn ModelVisit.line(self) -> Text {
  end = clock_of(@end) + if date_of(@end) == date_of(@start) { "" } else { "+1d" }
  names = @cows.map(cow => cow.name).sorted().join(" ")
  "{date_of(@start)} {clock_of(@start)}-{end} {@place.name} {@cows.size} {names}"
}

fn words_of(lines: [Text]) -> List<List<Str>> { lines.map(line => line.words().list()) }

type From = Int where 1 <= it <= 4

test "visits prints just the model's visits" (
  first: Row,
  others: List<Row>,
  gap: GapMinutes,
  from: From,
  has_tag: Bool,
) {
  rows = others + [first]
  ranch = Ranch(log_of(rows), 1m * gap, 3)
  only = if has_tag { ranch.log.find_animal(first.cow.name) } else { none }
  expected = model_visits(rows, gap, from).filter(visit => not has_tag or visit.cows.has(first.cow))
  page = visits_page(ranch, only, day(from))
  expect page.lines()[1..].map(line => line.words().list().join(" "))
    == expected.map(visit => visit.line())
}

test "companions prints just those that the model's visits had, the most frequent first" (
  first: Row,
  others: List<Row>,
  gap: GapMinutes,
  from: From,
) {
  rows = others + [first]
  own = model_visits(rows, gap, from).filter(visit => visit.cows.has(first.cow))
  var expected = List<Text>()
  for cow in Cow.all.sorted_by(cow => -own.count(visit => visit.cows.has(cow))) {
    dates = own.filter(visit => visit.cows.has(cow)).map(visit => date_of(visit.start))
    if cow == first.cow or dates.is_empty() { continue }
    expected.push("{cow.name} {dates.size} {dates[0]} {dates[dates.size - 1]}")
  }

  ranch = Ranch(log_of(rows), 1m * gap, 3)
  animal = ranch.log.find_animal(first.cow.name) else panic("it was read")
  page = companions_page(ranch, animal, day(from))
  expect page.lines()[0].contains("It made {own.size} visit")
  listed = words_of(section_of(page, "Companions")).filter(words => words[0] != "Tag")
  expect listed.map(words => "{words[0]} {words[2]} {words[4]} {words[5]}") == expected
}

// The last of these days on which the tag was read.
fn last_read(days: [Text], tag: Str) -> Int? {
  days.find_last_where(
    visits => visits.words().any(visit => visit.cut(':').1?.contains(tag) == true)
  )
}

test "groups prints each animal once, in one group or in none" (herds: Herds) {
  days = herds.days()
  page = groups_page(herds.ranch())
  headings = page.lines().filter(line => not line.starts_with(" "))
  listed = headings.flat_map(line => (line.cut(':').1 else "").words().list())
  expect listed.sorted() == tags.filter(tag => last_read(days, tag) is not none)
}

type FewMissedDays = Int where 2 <= it <= 5

test "strays and report both show every animal that has stopped coming" (
  herds: Herds,
  needed: FewMissedDays,
) {
  days = herds.days()
  last_day = days.find_last_where(visits => not visits.is_empty()) else panic("the first has rows")
  stopped = tags.filter(tag => last_read(days, tag) is some(at) and last_day - at > needed)

  ranch = herds.ranch()
  page = strays_page(ranch, needed)
  overdue = words_of(section_of(page, "Overdue"))
  listed = (overdue + words_of(section_of(page, "Unread, but unconfirmed"))).map(words => words[0])
  expect listed.filter(word => word != "Tag").sorted() == stopped

  // The report counts the unconfirmed, and names only the first few.
  report = report_page(ranch, needed)
  expect words_of(section_of(report, "Overdue")) == overdue
  heads =
    words_of(section_of(report, "Unread, but unconfirmed")).filter_map(words => words[0].to_int())
  expect overdue.count(words => words[0] != "Tag") + heads.sum() == stopped.size
}

type LostOn = Int where 4 <= it <= 12

test "however long a visit lasts, what's said of when animals were read is true" (
  herds: Herds,
  lost_on: LostOn,
) {
  days = herds.days()
  csv = csv_of(days) + lost_tag_rows("n", lost_on, days.size)
  ranch = Ranch(load_csv(csv), 30m, herds.confirm)
  log = ranch.log
  for change in ranch.history.changes.filter(change => change.kind is :dropped(_)) {
    fortnight = days[..change.day - day(0)].last_items(14)
    expect change.animals.all(animal => last_read(fortnight, log.tags[animal]) is none)
  }

  rows = words_of(section_of(report_page(ranch, 2), "Groups"))
  for group, members in ranch.history.latest().groups(log.animals()) {
    last = members.filter_map(animal => {
      if log.tags[animal] == "lost" { days.size - 1 } else { last_read(days, log.tags[animal]) }
    })

    row = rows.first_where(words => words[0] == group_name(group)) else panic("a group has a row")
    expect row[2] == day_text(day((last.max() else panic("its members were read")) + 1))
  }
}
