// Checks the book's rules on what is printed, against plain models that work from the rows.
import ./calendar { day_text }
import ./herds { Herds }
import ./pages { companions_page, groups_page, mixing_page, strays_page, visits_page }
import ./ranch { Ranch }
import ./report { report_page }
import ./sketch { day, ranch_of, section_of }

type Date = Int where 1 <= it <= 5

// A tag is read on every day from `first` to `last`, and so never if they're the other way round.
data Span { first: Date, last: Date }

// The book's entry for a tag. A retag is to the next tag in the alphabet.
type What = nothing | sold | died | retagged
data Line { date: Date, what: What }

const tags = ["a", "b", "c", "d", "e", "f"]
const last_date = 4

// Five tags' readings, all in one visit a day, and a book that may be wrong about any of them.
data Case { spans: [Span; 5], drawn: [Line; 5], is_reversed: Bool }

// An entry is never dated before its tag was fitted, since such a book is refused.
fn Case.line(self, tag: Int) -> Line {
  if tag == 0 or @drawn[tag - 1].what is not :retagged { return @drawn[tag] }
  Line { ..@drawn[tag], date: max(@drawn[tag].date, @line(tag - 1).date) }
}

fn Case.dates_read(self, tag: Int) -> List<Int> {
  span = @spans.get(tag) else return []
  List.filled_by(last_date, at => at + 1).filter(date => span.first <= date <= span.last)
}

fn Case.booked_tags(self) -> List<Int> {
  booked = List.filled_by(5, tag => tag).filter(tag => @drawn[tag].what is not :nothing)
  if @is_reversed { booked.reversed() } else { booked }
}

fn Case.ranch(self) -> Ranch {
  days = List<Text>.filled_by(last_date, at => {
    "n:z{tags.filter(tag => @dates_read(tag[0] - 'a').has(at + 1)).join("")}"
  })

  ranch_of(days, @booked_tags().map(tag => {
    line = @line(tag)
    "{line.date} {tags[tag]} {if line.what is :retagged { tags[tag + 1] } else { line.what.name }}"
  }))
}

fn reading_text(tag: Int, date: Int) -> Text {
  "{tags[tag]} was read {day_text(day(date))} 06:00 at n"
}

fn Case.doubt(self, tag: Int) -> Text? {
  line = @line(tag)
  if line.what is :retagged and @dates_read(tag + 1).first() is some(date) and date < line.date {
    return reading_text(tag + 1, date)
  }

  if @dates_read(tag).first_where(date => date > line.date) is some(date) {
    return reading_text(tag, date)
  }

  if @was_ever_read(tag) { none } else { "never read" }
}

fn Case.was_ever_read(self, tag: Int) -> Bool {
  not @dates_read(tag).is_empty() or (@stands(tag - 1, :retagged) and @was_ever_read(tag - 1))
}

fn Case.stands(self, tag: Int, what: What) -> Bool {
  0 <= tag < 5 and @line(tag).what == what and @line(tag).date <= last_date and @doubt(tag) is none
}

fn Case.newest(self, tag: Int) -> Int {
  if @stands(tag, :retagged) { @newest(tag + 1) } else { tag }
}

test "the report lists just the entries that the model sets aside, and the rest are followed" (
  case: Case,
) {
  ranch = case.ranch()
  var doubts = List<Text>(), gone = List<Text>()
  for tag in case.booked_tags().filter(tag => case.line(tag).date <= last_date) {
    line = case.line(tag)
    entry = "{tags[tag]} {line.what.name} {day_text(day(line.date))}"
    if case.doubt(tag) is some(reason) {
      doubts.push("{entry}: {reason}")
    } else if line.what is not :retagged {
      gone.push(entry)
    }
  }

  expect section_of(report_page(ranch, 2), "Book entries to check") == doubts
  rows = section_of(strays_page(ranch, 2), "Sold or dead").filter(row => not row.starts_with("Tag"))
  listed = rows.map(row => {
    words = row.cut(',').0.words().list()
    "{words[0]} {words[5]} {words[6]}"
  })

  expect listed.sorted() == gone.sorted()
}

test "whatever the book says, each visit keeps its animals, under their newest tags" (case: Case) {
  ranch = case.ranch()
  rows = visits_page(ranch, none, day(1)).lines()[1..]
  expect rows.size == last_date
  for at, row in rows {
    read = List.filled_by(5, tag => tag).filter(tag => case.dates_read(tag).has(at + 1))
    expected = Set.of(read.map(tag => tags[case.newest(tag)])).keys().sorted() + ["z"]
    expect row.words().list()[4..] == expected
    for tag in read {
      expect ranch.log.find_animal(tags[tag]) == ranch.log.find_animal(tags[case.newest(tag)])
    }
  }
}

fn every_page(ranch: Ranch) -> List<Text> {
  pages: List<Text> = [
    report_page(ranch, 2),
    groups_page(ranch),
    strays_page(ranch, 2),
    mixing_page(ranch),
    visits_page(ranch, none, day(1)),
  ]

  pages + ranch.log.animals().map(animal => companions_page(ranch, animal, day(1)))
}

// An animal wears a capital up to one day, then a digit up to another, and then its own letter.
test "on any ranch, every answer is as if each animal had always worn its newest tag" (
  herds: Herds,
  changes: [(u8, u8); 4],
) {
  (days, sales) = herds.with_sales()
  var worn = copy days, entries = copy sales
  for number, (one, other) in changes {
    tag = tags[number]
    read_on = List.filled_by(days.size, at => at).filter(at => days[at].contains(tag))
    if read_on.size < 2 { continue }
    picks = [one, other].map(pick => read_on[1 + Int(pick) % (read_on.size - 1)]).sorted()
    for at in 0..picks[1] {
      worn[at] = worn[at].replace(tag, if at < picks[0] { tag.upper_ascii() } else { "{number}" })
    }

    entries.push("{picks[1] + 1} {number} {tag}")
    entries.push("{picks[0] + 1} {tag.upper_ascii()} {number}")
  }

  expect every_page(ranch_of(worn, entries)) == every_page(ranch_of(days, sales))
}
