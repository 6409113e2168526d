// Which of the book's entries are followed, and which are set aside.
import server/scenarios { run_command }
import ./calendar { day_text }
import ./herds { Herds }
import ./main { printed, refused, with_book }
import ./pages { companions_page, groups_page, mixing_page, strays_page, visits_page }
import ./ranch { Ranch }
import ./report { report_page }
import ./sketch { day, ranch_of, section_of, times }

pub fn entries_to_check(options: Str = "") -> List<Text> {
  report = run_command("report log.csv --book book.csv {options}").stdout
  section_of(report, "Book entries to check")
}

test "a bad book is refused by every command, even for an entry after the last row" with scenarios {
  with_book(times(3, "north:ABC"), ["3 C N", "9 C sold"], () => {
    for command in ["report", "groups", "companions A", "strays", "mixing", "visits"] {
      expect run_command("--book book.csv {command} log.csv")
        == refused("book.csv, line 3: C is already the tag on line 2")
    }

    expect run_command("report log.csv --book gone.csv")
      == refused("\"gone.csv\": no such file or folder")
  })
}

test "a retag is set aside by the earliest reading against it, or if it was never read"
    with scenarios {
  days = times(3, "n:AB s:P") + ["n:AB s:Y"]
  with_book(days, ["3 X Y", "2 A P", "2 K X", "2 B C", "4 P Q"], () => {
    expect entries_to_check() == [
      "X retagged 2026-03-03: never read",
      "A retagged 2026-03-02: P was read 2026-03-01 07:00 at s",
      "K retagged 2026-03-02: never read",
      "B retagged 2026-03-02: B was read 2026-03-03 06:01 at n",
    ]

    expect run_command("groups log.csv --book book.csv").stdout.ends_with("In no group: Q Y\n")
    expect entries_to_check("--to 2026-03-02").size == 2
  })
}

fn mistyped_days() -> List<Text> {
  times(5, "north:ABCDE south:PQR")
    + times(2, "north:ABC south:PQR")
    + times(2, "north:ABCD south:PQR")
}

test "the report lists the entries that the readers contradict, and goes on without them"
    with scenarios {
  with_book(mistyped_days(), ["6 D sold", "6 K sold", "7 E P", "5 B N", "10 A died"], () => {
    expect run_command("--book book.csv report log.csv") == printed("""
      2026-03-01 to 2026-03-09: 8 animals, 2 troughs, 18 visits

      Overdue:
        Tag  Group  Last read         At     Status
        E    G1     2026-03-05 06:04  north  overdue since 2026-03-07

      Unread, but unconfirmed: none

      Signs of a broken fence: none

      Readers to check: none

      Book entries to check:
        D sold 2026-03-06: D was read 2026-03-08 06:03 at north
        K sold 2026-03-06: never read
        E retagged 2026-03-07: P was read 2026-03-01 07:00 at south
        B retagged 2026-03-05: B was read 2026-03-06 06:01 at north

      Groups:
        Group  Head  Last drank  At
        G1        5  2026-03-09  north
        G2        3  2026-03-09  south

      History:
        2026-03-03  G1 formed with 5 head, together since 2026-03-01: A B C D and 1 more
        2026-03-03  G2 formed with 3 head, together since 2026-03-01: P Q R
      """)
  })
}

test "readings after --to set nothing aside, and entries after it are left out" with scenarios {
  with_book(mistyped_days(), ["6 D sold", "8 C sold"], () => {
    expect run_command("--book book.csv --to 2026-03-07 groups log.csv") == printed("""
      G1, 4 head: A B C E
        2026-03-03  G1 formed with 5 head, together since 2026-03-01: A B C D E
        2026-03-06  1 head of G1 sold: D

      G2, 3 head: P Q R
        2026-03-03  G2 formed with 3 head, together since 2026-03-01: P Q R
      """)
  })
}

test "an entry after the last row is left out, even if --to is later still" with scenarios {
  with_book(times(3, "n:abc"), ["4 c sold", "4 k sold", "4 a x"], () => {
    expect entries_to_check("--to 2026-03-09") == []
    expect run_command("groups log.csv --book book.csv --to 2026-03-09")
      == run_command("groups log.csv")
  })
}

test "a sale goes by the animal's earlier tags, unless their retag was set aside" with scenarios {
  with_book(times(4, "n:abcd"), ["4 x sold", "4 a x", "3 b y", "4 y sold"], () => {
    expect entries_to_check() == [
      "b retagged 2026-03-03: b was read 2026-03-04 06:01 at n",
      "y sold 2026-03-04: never read",
    ]

    expect run_command("groups log.csv --book book.csv").stdout.ends_with("G1 sold: x\n")
  })
}

// The rest checks what is printed against plain models that work from the rows.

type Date = Int where 1 <= it <= 5

// A tag is read on every day from `first` to `last`, and so never if they're the other way round.
data Span { first: Date, last: Date }

// The book's entry for a tag. A retag is to the next tag in the alphabet.
type What = nothing | sold | died | retagged
data Line { date: Date, what: What }

const tags = ["a", "b", "c", "d", "e", "f"]
const last_date = 4

// Five tags' readings, all in one visit a day, and a book that may be wrong about any of them.
data Case { spans: [Span; 5], drawn: [Line; 5], is_reversed: Bool }

// An entry is never dated before its tag was fitted, since such a book is refused.
fn Case.line(self, tag: Int) -> Line {
  if tag == 0 or @drawn[tag - 1].what is not :retagged { return @drawn[tag] }
  Line { ..@drawn[tag], date: max(@drawn[tag].date, @line(tag - 1).date) }
}

fn Case.dates_read(self, tag: Int) -> List<Int> {
  span = @spans.get(tag) else return []
  List.filled_by(last_date, at => at + 1).filter(date => span.first <= date <= span.last)
}

fn Case.booked_tags(self) -> List<Int> {
  booked = List.filled_by(5, tag => tag).filter(tag => @drawn[tag].what is not :nothing)
  if @is_reversed { booked.reversed() } else { booked }
}

fn Case.ranch(self) -> Ranch {
  days = List<Text>.filled_by(last_date, at => {
    "n:z{tags.filter(tag => @dates_read(tag[0] - 'a').has(at + 1)).join("")}"
  })

  ranch_of(days, @booked_tags().map(tag => {
    line = @line(tag)
    "{line.date} {tags[tag]} {if line.what is :retagged { tags[tag + 1] } else { line.what.name }}"
  }))
}

fn reading_text(tag: Int, date: Int) -> Text {
  "{tags[tag]} was read {day_text(day(date))} 06:00 at n"
}

fn Case.doubt(self, tag: Int) -> Text? {
  line = @line(tag)
  if line.what is :retagged and @dates_read(tag + 1).first() is some(date) and date < line.date {
    return reading_text(tag + 1, date)
  }

  if @dates_read(tag).first_where(date => date > line.date) is some(date) {
    return reading_text(tag, date)
  }

  if @was_ever_read(tag) { none } else { "never read" }
}

fn Case.was_ever_read(self, tag: Int) -> Bool {
  not @dates_read(tag).is_empty() or (@stands(tag - 1, :retagged) and @was_ever_read(tag - 1))
}

fn Case.stands(self, tag: Int, what: What) -> Bool {
  0 <= tag < 5 and @line(tag).what == what and @line(tag).date <= last_date and @doubt(tag) is none
}

fn Case.newest(self, tag: Int) -> Int {
  if @stands(tag, :retagged) { @newest(tag + 1) } else { tag }
}

test "the report lists just the entries that the model sets aside, and the rest are followed" (
  case: Case,
) {
  ranch = case.ranch()
  var doubts = List<Text>(), gone = List<Text>()
  for tag in case.booked_tags().filter(tag => case.line(tag).date <= last_date) {
    line = case.line(tag)
    entry = "{tags[tag]} {line.what.name} {day_text(day(line.date))}"
    if case.doubt(tag) is some(reason) {
      doubts.push("{entry}: {reason}")
    } else if line.what is not :retagged {
      gone.push(entry)
    }
  }

  expect section_of(report_page(ranch, 2), "Book entries to check") == doubts
  rows = section_of(strays_page(ranch, 2), "Sold or dead").filter(row => not row.starts_with("Tag"))
  listed = rows.map(row => {
    words = row.cut(',').0.words().list()
    "{words[0]} {words[5]} {words[6]}"
  })

  expect listed.sorted() == gone.sorted()
}

test "whatever the book says, each visit keeps its animals, under their newest tags" (case: Case) {
  ranch = case.ranch()
  rows = visits_page(ranch, none, day(1)).lines()[1..]
  expect rows.size == last_date
  for at, row in rows {
    read = List.filled_by(5, tag => tag).filter(tag => case.dates_read(tag).has(at + 1))
    expected = Set.of(read.map(tag => tags[case.newest(tag)])).keys().sorted() + ["z"]
    expect row.words().list()[4..] == expected
    for tag in read {
      expect ranch.log.find_animal(tags[tag]) == ranch.log.find_animal(tags[case.newest(tag)])
    }
  }
}

fn every_page(ranch: Ranch) -> List<Text> {
  pages: List<Text> = [
    report_page(ranch, 2),
    groups_page(ranch),
    strays_page(ranch, 2),
    mixing_page(ranch),
    visits_page(ranch, none, day(1)),
  ]

  pages + ranch.log.animals().map(animal => companions_page(ranch, animal, day(1)))
}

// An animal wears a capital up to one day, then a digit up to another, and then its own letter.
test "on any ranch, every answer is as if each animal had always worn its newest tag" (
  herds: Herds,
  changes: [(u8, u8); 4],
) {
  (days, sales) = herds.with_sales()
  var worn = copy days, entries = copy sales
  for number, (one, other) in changes {
    tag = tags[number]
    read_on = List.filled_by(days.size, at => at).filter(at => days[at].contains(tag))
    if read_on.size < 2 { continue }
    picks = [one, other].map(pick => read_on[1 + Int(pick) % (read_on.size - 1)]).sorted()
    for at in 0..picks[1] {
      worn[at] = worn[at].replace(tag, if at < picks[0] { tag.upper_ascii() } else { "{number}" })
    }

    entries.push("{picks[1] + 1} {number} {tag}")
    entries.push("{picks[0] + 1} {tag.upper_ascii()} {number}")
  }

  expect every_page(ranch_of(worn, entries)) == every_page(ranch_of(days, sales))
}
