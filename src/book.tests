import ./sketch { day }

const header = "date,tag,event,new_tag\n"

test "columns are found by name, and spaces in a tag are ignored" {
  text = "\u{feff}New_Tag, Note,note, EVENT ,Tag,Date\r\n9 2,,, retagged ,9\u{a0}1, 2026-03-06\r\n"
  expect read_book(text).entries
    == [Entry { line: 2, day: day(6), tag: "91", event: :retagged("92") }]
}

test "a book needs no new_tag column, and no entries" {
  expect read_book("tag,date,event\na,2026-03-06,sold\nb,2026-03-05,died\n").entries == [
    Entry { line: 2, day: day(6), tag: "a", event: :gone(:sold) },
    Entry { line: 3, day: day(5), tag: "b", event: :gone(:died) },
  ]

  expect read_book(header).entries.is_empty()
  expect read_book("tag,date,event\na,2026-03-06,retagged\n") fails BadRow { line: 2, .. }
}

test "a header that lacks a column, or repeats one, is refused" {
  text = each("", "tag,event\n", "date,event\n", "date,tag\n", "date,tag,event,new_tag,new_tag\n")
  expect read_book(text) fails BadRow { line: 1, .. }
}

// Returns the line and the message for a book with these rows, which are all in March.
fn refusal(rows: [Str]) -> Text {
  _ = read_book(header + rows.map(row => "2026-03-{row}\n").join("")) catch e {
    return "{e.line}: {e.message}"
  }

  "accepted"
}

test "a bad row is refused with its line" {
  expect refusal(["06,a,sold,", each("32,b,sold,", "6,b,sold,", "06 10:00,b,sold,")])
    == "3: the date should look like 2026-03-06"
  expect refusal([each("06,a,,", "06,a,Sold,", "06,a,lost,b")])
    == "2: the event should be sold, died or retagged"
  expect refusal(["06,\u{a0},sold,"]) == "2: the tag is empty"
  expect refusal(["06,a,retagged, "]) == "2: a retag needs a new tag"
  expect refusal([each("06,a,sold,b", "06,a,died,b")]) == "2: only a retag has a new tag"
  expect refusal([each("06,\u{1b},sold,", "06,a,retagged,\u{1b}")])
    == "2: a tag has a control character in it"
  expect refusal([each("06,a,sold", "06,a,sold,,", "06,\"a,sold,")]).starts_with("2: ")
}

test "a tag that's twice in one column is refused at the later line" {
  expect refusal(["06,a 1,sold,", "06,b,sold,", "05,a1,retagged,c"])
    == "4: a1 is already the tag on line 2"
  expect refusal(["06,a,retagged,c", "05,b,retagged,c"]) == "3: c is already the new tag on line 2"
}

test "a loop of retags is refused at its last line" {
  expect refusal(["06,a,retagged,a"]) == "2: the retags of a lead back to it"
  expect refusal(["06,a,retagged,b", each("06,b,retagged,a", "07,b,retagged,a"), "06,c,sold,"])
    == "3: the retags of b lead back to it"
}

test "an entry can be on the day that its tag was fitted, but not before" {
  expect refusal(["06,c,sold,", "06,b,retagged,c", "06,a,retagged,b"]) == "accepted"
  expect refusal([each("05,b,sold,", "05,b,retagged,c"), "06,a,retagged,b"])
    == "2: b wasn't fitted until 2026-03-06"
}

type Tag = a | b | c | d
type Date = Int where 1 <= it <= 3

// It's a sale if there's no new tag.
data Line { date: Date, tag: Tag, new_tag: Tag? }

type Lines = List<Line> where it.size <= 4

fn leads_back(lines: [Line], start: Line) -> Bool {
  var tag = start.new_tag
  for _ in lines {
    if tag == start.tag { return true }
    tag = (lines.first_where(line => line.tag == tag) else return false).new_tag
  }

  false
}

test "a book is refused just when it contradicts itself, and otherwise loses no entry" (
  lines: Lines,
) {
  rows = lines.map(line => {
    event = if line.new_tag is some(tag) { "retagged,{tag.name}" } else { "sold," }
    "2026-03-0{line.date},{line.tag.name},{event}\n"
  })

  is_bad = lines.any(line => {
    lines.count(other => other.tag == line.tag) > 1
      or (line.new_tag is not none and lines.count(other => other.new_tag == line.new_tag) > 1)
      or lines.any(other => other.new_tag == line.tag and other.date > line.date)
      or leads_back(lines, line)
  })

  if is_bad {
    expect read_book(header + rows.join("")) fails BadRow { .. }
    return
  }

  entries = read_book(header + rows.join("")).entries
  expect entries.map(entry => entry.line).sorted() == List.filled_by(lines.size, at => at + 2)
  for at, entry in entries {
    expect not entries[at..].any(later => later.new_tag() == entry.tag)
  }
}
