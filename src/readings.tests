import tasks

fn load(files: [Str], options: LoadOptions = LoadOptions {}) -> Log {
  var loader = Loader.new(options)
  for file in files { loader.add_file(file) }
  loader.finish()
}

const header = "time,trough,tag\n"
const early = "2026-03-01 06:00,north,b\n"
const late = "2026-03-02 06:00,east,a\n"

test "neither the order of rows nor an overlap between files matters" {
  log = load([header + early + late])
  expect log.tags == ["a", "b"] and log.troughs == ["east", "north"] and log.days.size == 2
  expect log.readings.map(reading => log.tags[reading.animal]) == ["b", "a"]
  expect load([header + late, header + late + early]) == log
}

test "columns are found by name, and spaces in a tag are ignored" {
  log = load(["\u{feff}Tag, Volts, Reader, Time\r\n982 0001, 12, north, 2026-03-01 06:00\r\n"])
  expect log.tags == ["9820001"] and log.troughs == ["north"]
  expect log.find_animal("982 0001") is not none and log.find_animal("982") is none
}

test "a spreadsheet's no-break space is a space like any other" {
  rows = "2026-03-01 06:00,north,9820001\n2026-03-02 06:00,north\u{a0},982\u{a0}0001\n"
  log = load([header + rows])
  expect log.tags == ["9820001"] and log.troughs == ["north"]
  expect log.find_animal("982\u{202f}0001") is not none
}

test "other columns are ignored, whatever they're called" {
  extra = each("reader,volts", "note,note", "Note,note")
  log = load(["{extra},time,trough,tag\nr7,12,2026-03-01 06:00,north,b\n"])
  expect log == load([header + early])
}

type Heading = time | trough | reader | tag | note

test "a header is used just when it's plain which columns to read" (
  others: List<Heading>,
  has_all: Bool,
) {
  headings = others.first_items(4) + if has_all { [Heading.time, :trough, :tag] } else { [] }
  place = if headings.has(:trough) { Heading.trough } else { :reader }
  cells = headings.map(heading => {
    if heading is :time { "2026-03-01 06:00" } else if heading == place { "north" } else { "b" }
  })

  text = "{headings.map(heading => heading.name).join(",")}\n{cells.join(",")}\n"
  if [Heading.time, place, :tag].all(needed => headings.count(each => each == needed) == 1) {
    expect load([text]) == load([header + early])
  } else {
    expect load([text]) fails BadRow { line: 1, .. }
  }
}

test "a row with no tag, or an ignored one, only shows that the reader works" {
  log = load([header + "2026-03-03 00:00,west,\n" + early], LoadOptions { ignored_tags: ["b"] })
  expect log.tags.is_empty() and log.readings.is_empty() and log.heard.size == 2
}

test "rows after the last day are left out" {
  first = load([header + early])
  expect load([header + early + late], LoadOptions { last_day: first.days[0] }) == first
}

test "a bad row is refused with its line" {
  row = each("noon,north,a", "2026-03-01 06:00,,a", "2026-03-01 06:00,north,\u{1b}", "2026-03-01 0")
  expect load([header + early + row]) fails BadRow { line: 3, .. }
  expect load([each("", "time,tag\n", early)]) fails BadRow { line: 1, .. }
}

test "a row with too few cells, or too many, is refused with its line" {
  row = each("2026-03-01 06:00,north", "2026-03-01 06:00,north,a,12")
  expect load([header + early + row]) fails BadRow { line: 3, .. }
}

test "a damaged file is read or refused" (position: u16, new_byte: u8?) {
  var input = copy (header + early + late).bytes
  at = Int(position) % input.size
  if new_byte is some(byte) { input[at] = byte } else { input.truncate(at) }
  log = load([input.utf8_lossy()]) catch BadRow(_) { return }
  expect log.readings.size <= 2
}
