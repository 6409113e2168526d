// Reads the stock book, and refuses one that contradicts itself.
import time
import ./calendar { Day, day_text }
import ./readings { Fate, is_printable, normal_tag }
import ./sheet { BadRow, Sheet }

pub type Event = gone(Fate) | retagged(new_tag: Text)

pub data Entry { line: Int, day: Day, tag: Text, event: Event }

// An entry that fits a tag comes before the entry for that tag, and has no later date.
pub type Book { pub readonly entries: List<Entry> }

pub fn Entry.new_tag(self) -> Str? {
  if @event is :retagged(tag) { tag } else { none }
}

pub fn read_book(text: Str) -> Book {
  var sheet = Sheet.new(text), by_tag = Map<Text, Entry>(), by_new_tag = Map<Text, Entry>()
  date = sheet.column("date")
  tag = sheet.column("tag")
  event = sheet.column("event")
  new_tag: Int? = if sheet.has("new_tag") { sheet.column("new_tag") } else { none }
  while sheet.next() {
    fitted = if new_tag is some(column) { sheet.cell(column) } else { "" }
    entry = read_entry(sheet.line(), sheet.cell(date), sheet.cell(tag), sheet.cell(event), fitted)
    add_once(edit by_tag, "tag", entry.tag, entry)
    if entry.new_tag() is some(name) { add_once(edit by_new_tag, "new tag", name, entry) }
  }

  entries = in_order_of_wearing(by_tag, by_new_tag)
  for _, entry in by_tag {
    if by_new_tag.get(entry.tag) is some(fitting) and entry.day < fitting.day {
      message = "{entry.tag} wasn't fitted until {day_text(fitting.day)}"
      fail BadRow { line: entry.line, message }
    }
  }

  Book { entries }
}

fn read_entry(line: Int, date: Str, written_tag: Str, name: Str, written_new_tag: Str) -> Entry {
  day = time.Date.parse(date)?.day_number()
    else fail BadRow { line, message: "the date should look like 2026-03-06" }
  if not is_printable(written_tag) or not is_printable(written_new_tag) {
    fail BadRow { line, message: "a tag has a control character in it" }
  }

  tag = normal_tag(written_tag)
  new_tag = normal_tag(written_new_tag)
  if tag.is_empty() { fail BadRow { line, message: "the tag is empty" } }
  if name == "retagged" {
    if new_tag.is_empty() { fail BadRow { line, message: "a retag needs a new tag" } }
    return Entry { line, day, tag, event: :retagged(new_tag) }
  }

  fate = Fate.from_name(name)
    else fail BadRow { line, message: "the event should be sold, died or retagged" }
  if not new_tag.is_empty() { fail BadRow { line, message: "only a retag has a new tag" } }
  Entry { line, day, tag, event: :gone(fate) }
}

fn add_once(edit entries: Map<Text, Entry>, column: Str, tag: Str, entry: Entry) {
  if entries.get(tag) is some(earlier) {
    message = "{tag} is already the {column} on line {earlier.line}"
    fail BadRow { line: entry.line, message }
  }

  entries[tag] = entry
}

// Follows each animal from its first tag to its last. No tag is twice in a column, so the entries
// that this doesn't reach are just those in loops.
fn in_order_of_wearing(by_tag: Map<Text, Entry>, by_new_tag: Map<Text, Entry>) -> List<Entry> {
  var entries = List<Entry>()
  for first_tag, first in by_tag {
    if by_new_tag.has(first_tag) { continue }
    var entry = copy first
    loop {
      entries.push(entry)
      next_tag = entry.new_tag() else break
      entry = by_tag.get(next_tag) else break
    }
  }

  reached = Set.of(entries.map(entry => entry.line))
  if by_tag.values().last_where(entry => not reached.has(entry.line)) is some(looped) {
    fail BadRow { line: looped.line, message: "the retags of {looped.tag} lead back to it" }
  }

  entries
}
