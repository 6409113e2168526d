// Compares the contacts that are printed with those of a plain model, which works from the rows of
// the file and shares no code with the program.
import ./readings { LoadOptions, Loader }
import ./sketch { day }

type Cow = a | b | c | d
type Place = north | south
type Night = Int where 1 <= it <= 3
type Minute = Int where -15 <= it <= 15
type GapMinutes = Int where 1 <= it <= 12

// A reading near the midnight that ends the first, second or third of March.
data Row { night: Night, minute: Minute, place: Place, cow: Cow }

// The model's times are minutes since March began.
fn Row.time(self) -> Int { @night * 1440 + @minute }

fn date_of(time: Int) -> Text { "2026-03-0{time / 1440 + 1}" }

fn clock_of(time: Int) -> Text { "{(time % 1440 / 60).zero_pad(2)}:{(time % 60).zero_pad(2)}" }

fn ranch_of(rows: [Row], gap: Int) -> Ranch {
  var text = "time,trough,tag\n", loader = Loader.new(LoadOptions {})
  for row in rows {
    text.add("{date_of(row.time())} {clock_of(row.time())},{row.place.name},{row.cow.name}\n")
  }

  loader.add_file(text)
  Ranch(loader.finish(), 1m * gap, 3)
}

data ModelVisit { place: Place, start: Int, end: Int, cows: List<Cow> }

// Returns the visits that had a reading on the day `from` or later.
fn model_visits(rows: [Row], gap: Int, from: Int) -> List<ModelVisit> {
  var visits = List<ModelVisit>()
  for row in rows.sorted_by(row => (row.time(), row.place.name)) {
    now = row.time()
    if visits.find_where(visit => visit.place == row.place and now - visit.end <= gap) is some(at) {
      visits[at].end = now
      visits[at].cows.push_unique(row.cow)
    } else {
      visits.push(ModelVisit { place: row.place, start: now, end: now, cows: [row.cow] })
    }
  }

  visits.filter(visit => visit.end >= (from - 1) * 1440)
}

fn ModelVisit.line(self) -> Text {
  end = clock_of(@end) + if date_of(@end) == date_of(@start) { "" } else { "+1d" }
  tags = @cows.map(cow => cow.name).sorted().join(" ")
  "{date_of(@start)} {clock_of(@start)}-{end} {@place.name} {@cows.size} {tags}"
}

// The words on each line of a table, below its headings.
fn table_rows(text: Str) -> List<List<Str>> { text.lines()[1..].map(line => line.words().list()) }

type From = Int where 1 <= it <= 4

test "visits prints just the model's visits" (
  first: Row,
  others: List<Row>,
  gap: GapMinutes,
  from: From,
  has_tag: Bool,
) {
  rows = others + [first]
  ranch = ranch_of(rows, gap)
  only = if has_tag { ranch.log.find_animal(first.cow.name) } else { none }
  expected = model_visits(rows, gap, from).filter(visit => not has_tag or visit.cows.has(first.cow))
  expect table_rows(visits_page(ranch, only, day(from))).map(words => words.join(" "))
    == expected.map(visit => visit.line())
}

test "companions prints just those that the model's visits had, the most frequent first" (
  first: Row,
  others: List<Row>,
  gap: GapMinutes,
  from: From,
) {
  rows = others + [first]
  own = model_visits(rows, gap, from).filter(visit => visit.cows.has(first.cow))
  var expected = List<Text>()
  for cow in Cow.all.sorted_by(cow => -own.count(visit => visit.cows.has(cow))) {
    dates = own.filter(visit => visit.cows.has(cow)).map(visit => date_of(visit.start))
    if cow == first.cow or dates.is_empty() { continue }
    expected.push("{cow.name} {dates.size} {dates[0]} {dates[dates.size - 1]}")
  }

  ranch = ranch_of(rows, gap)
  animal = ranch.log.find_animal(first.cow.name) else panic("it was read")
  page = companions_page(ranch, animal, day(from))
  (heading, some(companions)) = page.cut_text("Companions:") else panic("the page has that section")
  expect heading.contains("It made {own.size} visit")
  listed = table_rows(companions.trim())
  expect listed.map(words => "{words[0]} {words[2]} {words[4]} {words[5]}") == expected
}
