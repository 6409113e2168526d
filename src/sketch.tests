// A short way to write a ranch's readings in tests. Each day is a text such as "n:abc s:xy n:",
// whose words are visits. A word has a trough, and then a letter for each animal, or none for a
// heartbeat. The first day is 2026-03-01.
import time
import ./book { read_book }
import ./calendar { Day, day_text }
import ./party { ConfirmDays }
import ./ranch { Ranch }
import ./readings { Animal, LoadOptions, Loader, Log }

pub fn day(number: Int) -> Day {
  first = time.Date.of(2026, 3, 1) else panic("that's a date")
  first.day_number() + number - 1
}

// Each visit has an hour of its own, from 06:00. Its animals are read `minutes_apart`.
pub fn csv_of(days: [Text], minutes_apart: Int = 0) -> Text {
  var text = "time,trough,tag\n"
  for index, visits in days {
    for hour, visit in visits.words().list() {
      (trough, some(tags)) = visit.cut(':') else panic("a visit has a colon")
      start = "{day_text(day(index + 1))} {(hour + 6).zero_pad(2)}"
      if tags.is_empty() { text.add("{start}:00,{trough},\n") }
      for at, tag in tags.char_list() {
        text.add("{start}:{(at * minutes_apart).zero_pad(2)},{trough},{tag}\n")
      }
    }
  }

  text
}

pub fn load_csv(text: Str) -> Log {
  var loader = Loader.new(LoadOptions {})
  loader.add_file(text)
  loader.finish()
}

pub fn log_of(days: [Text]) -> Log { load_csv(csv_of(days)) }

// `book` has the entries of its stock book, as `book_of` takes them.
pub fn ranch_of(
  days: [Text],
  book: List<Text>? = none,
  yards: [Text] = [],
  confirm: ConfirmDays = 3,
) -> Ranch {
  var ranch = match book {
    some(entries) => Ranch.with_book(log_of(days), read_book(book_of(entries)), 10m, confirm)
    none => Ranch(log_of(days), 10m, confirm)
  }

  ranch.name_yards(yards)
  ranch
}

pub fn times(count: Int, visits: Str) -> List<Text> { List<Text>.filled(count, visits) }

pub fn rounds(count: Int, days: [Text]) -> List<Text> { days.repeat(count) }

pub fn letters(log: Log, animals: [Animal]) -> Text {
  animals.map(animal => log.tags[animal]).join("")
}

// The rows of a lost tag that lies by a reader, and is read every half hour on these days.
pub fn lost_tag_rows(trough: Str, first: Int, last: Int) -> Text {
  var text = ""
  for number in first..=last {
    for half in 0..48 {
      clock = "{(half / 2).zero_pad(2)}:{(half % 2 * 30).zero_pad(2)}"
      text.add("{day_text(day(number))} {clock},{trough},lost\n")
    }
  }

  text
}

// Writes a stock book. Each entry is a day, a tag and what happened: "6 d sold", or "6 d x" if d
// was retagged as x.
pub fn book_of(entries: [Text]) -> Text {
  var text = "date,tag,event,new_tag\n"
  for entry in entries {
    [number, tag, what] = entry.words().list() else panic("an entry has three words")
    date = day_text(day(number.to_int() else panic("an entry begins with its day")))
    event = if what == "sold" or what == "died" { "{what}," } else { "retagged,{what}" }
    text.add("{date},{tag},{event}\n")
  }

  text
}

// The lines under this title on a printed page, without their indents.
pub fn section_of(page: Str, title: Str) -> List<Text> {
  (_, some(rest)) = page.cut_text("{title}:") else panic("the page has that section")
  rest.cut_text("\n\n").0.lines()[1..].map(line => "{line.trim()}")
}
