// Reads the readers' CSV files into one log.
import unicode
import ./calendar { Day, UtcOffset, day_of, parse_time }
import ./sheet { BadRow, Sheet }

pub type Animal = index of Log.tags
pub type Trough = index of Log.troughs

pub data Reading { time: Moment, trough: Trough, animal: Animal }

// How and when an animal left the ranch.
pub type Fate = died | sold
pub data Departure { day: Day, fate: Fate }

pub data Log {
  tags: List<Text>,                      // sorted
  troughs: List<Text>,                   // sorted
  readings: List<Reading>,               // in order of time
  days: List<Day>,                       // the days on which any reader was heard from, in order
  heard: Set<(Trough, Day)>,             // when each reader logged a tag or a heartbeat
  newest_tags: Map<Text, Text> = Map(),  // for each tag that was replaced
  departures: Map<Animal, Departure> = Map(),
}

pub spec fn in_order(readings: [Reading]) -> Bool {
  every later in 0..readings.size {
    every earlier in 0..later { readings[earlier].time <= readings[later].time }
  }
}

pub spec fn Log.has_every_day(self) -> Bool {
  every reading in @readings { @days.has(day_of(reading.time)) }
}

// Every reading of the other log is here too, under its animal's newest tag.
pub spec fn Log.keeps_readings_of(self, other: Log) -> Bool {
  every reading in other.readings {
    any kept in @readings {
      kept.time == reading.time
        and kept.trough == reading.trough
        and other.tags.get(Int(reading.animal)) is some(tag)
        and @tags.get(Int(kept.animal)) == (@newest_tags.get(tag) else tag)
    }
  }
}

pub fn Log.animals(self) -> List<Animal> { List.filled_by(@tags.size, at => Animal.at(@tags, at)) }

pub fn Log.last_day(self) -> Day { @days[@days.size - 1] }

// The position in `days` of this day, or of the next one that has rows.
pub fn Log.position_of(self, day: Day) -> Size { @days.partition_point(each => each < day) }

pub fn Log.is_gone(self, animal: Animal, day: Day) -> Bool {
  @departures.get(animal) is some(departure) and departure.day <= day
}

// The animals that haven't been sold or died by this day.
pub fn Log.animals_on(self, day: Day) -> List<Animal> {
  claim every animal in result { not @is_gone(animal, day) }

  @animals().filter(animal => not @is_gone(animal, day))
}

pub fn Log.readings_on(self, day: Day) -> [Reading] {
  claim if in_order(@readings) {
    every reading: Reading {
      result.has(reading) == (@readings.has(reading) and day_of(reading.time) == day)
    }
  }

  from = @readings.partition_point(reading => day_of(reading.time) < day)
  @readings[from..@readings.partition_point(reading => day_of(reading.time) <= day)]
}

pub fn Log.find_animal(self, tag: Str) -> Animal? {
  wanted = normal_tag(tag)
  Animal.at(@tags, try @tags.find(@newest_tags.get(wanted) else wanted))
}

// The log as if each animal had always worn its newest tag.
pub fn Log.retagged(self, take newest_tags: Map<Text, Text>) -> Log {
  claim in_order(result.readings)
  claim result.days == @days and if @has_every_day() { result.has_every_day() }
  claim result.keeps_readings_of(self)

  names = @tags.map(tag => newest_tags.get(tag) else tag)
  tags = Set.of(names).keys().sorted()
  wearers = animals_by_tag(tags)
  animals = names.map(name => wearers[name])
  prove every at, name in names { tags.get(Int(animals[at])) == name }
  var readings =
    @readings.map(reading => Reading { ..reading, animal: animals[Int(reading.animal)] })
  readings.sort_by(reading => (reading.time, reading.trough, reading.animal))
  readings.dedup()
  Log { tags, troughs: @troughs, readings, days: @days, heard: @heard, newest_tags }
}

pub fn animals_by_tag(tags: [Text]) -> Map<Text, Animal> {
  claim every tag, animal in result { tags.get(Int(animal)) == tag }

  var animals = Map<Text, Animal>()
  for number, tag in tags { animals[tag] = Animal(number) }
  animals
}

// Readers differ in whether they put a space after a tag's country code, and in which kind.
pub fn normal_tag(tag: Str) -> Text {
  var normal = ""
  for c in tag.chars {
    if not c.is_space() { normal.push_char(c) }
  }

  normal
}

pub data LoadOptions {
  utc_offset: UtcOffset? = none,
  last_day: Day? = none,          // later rows are left out
  ignored_tags: List<Text> = [],  // these only show that their reader works
}

// The trough and the tag are numbered in the order that they first appeared.
data Row { time: Moment, trough: Size, tag: Size? }

// Collects the rows of several files, which may overlap and be in any order.
pub type Loader {
  options: LoadOptions,
  tags: Map<Text, Size> = Map(),
  troughs: Map<Text, Size> = Map(),
  rows: List<Row> = [],
}

pub fn Loader.new(take options: LoadOptions) -> Loader {
  options.ignored_tags = options.ignored_tags.map(tag => normal_tag(tag))
  Loader { options }
}

pub fn Loader.add_file(edit self, text: Str) {
  var sheet = Sheet.new(text)
  time = sheet.column("time")
  place = if sheet.has("reader") and not sheet.has("trough") { "reader" } else { "trough" }
  trough = sheet.column(place)
  tag = sheet.column("tag")
  while sheet.next() {
    @add_row(sheet.line(), sheet.cell(time), unicode.trim(sheet.cell(trough)), sheet.cell(tag))
  }
}

fn Loader.add_row(edit self, line: Int, written_time: Str, trough: Str, written_tag: Str) {
  time = parse_time(written_time, @options.utc_offset) catch problem {
    fail BadRow { line, message: problem.message }
  }

  if trough.is_empty() { fail BadRow { line, message: "the trough has no name" } }
  if not is_printable(trough) or not is_printable(written_tag) {
    fail BadRow { line, message: "a name has a control character in it" }
  }

  if @options.last_day is some(last_day) and day_of(time) > last_day { return }
  tag = normal_tag(written_tag)
  is_heartbeat = tag.is_empty() or @options.ignored_tags.has(tag)
  @rows.push(Row {
    time,
    trough: number_of(edit @troughs, trough),
    tag: if is_heartbeat { none } else { number_of(edit @tags, tag) },
  })
}

pub fn is_printable(name: Str) -> Bool { not name.chars.any(c => c.is_unsafe_to_print()) }

fn number_of(edit numbers: Map<Text, Size>, name: Str) -> Size {
  next = numbers.size
  numbers.get_or_insert(name, next)
}

// Returns the names in order, and the place in that order of each name's number.
fn sort_names(numbers: Map<Text, Size>) -> (List<Text>, List<Int>) {
  names = numbers.keys().sorted()
  var places = List.filled(names.size, 0)
  for place, name in names { places[numbers[name]] = place }
  (names, places)
}

// Everything is sorted, so that no answer depends on the order of the files or of their rows.
pub fn Loader.finish(self) -> Log {
  claim in_order(result.readings)
  claim result.has_every_day() and result.days.is_sorted()

  (tags, tag_places) = sort_names(@tags)
  (troughs, trough_places) = sort_names(@troughs)
  var log = Log { tags, troughs, readings: [], days: [], heard: Set() }, days = Set<Day>()
  for row in @rows {
    invariant every reading in log.readings { days.has(day_of(reading.time)) }

    trough = Trough.at(log.troughs, trough_places[row.trough])
    day = day_of(row.time)
    days.add(day)
    log.heard.add((trough, day))
    if row.tag is some(tag) {
      animal = Animal.at(log.tags, tag_places[tag])
      log.readings.push(Reading { time: row.time, trough, animal })
    }
  }

  log.days = days.keys().sorted()
  prove every each in days { log.days.has(each) }
  log.readings.sort_by(reading => (reading.time, reading.trough, reading.animal))
  prove log.has_every_day()
  log.readings.dedup()
  log
}
