// Times and days on the ranch's clock. A Moment here is the time that the clock showed, kept as if
// it were UTC, so that a day runs from one local midnight to the next.
import time
import zone

pub type Day = time.DayNumber

pub fn day_of(moment: Moment) -> Day { time.date(moment).day_number() }

pub fn day_text(day: Day) -> Text { "{time.Date.from_day_number(day)}" }

pub fn clock_text(moment: Moment) -> Text {
  clock = time.time_of_day(moment)
  "{clock.hour.zero_pad(2)}:{clock.minute.zero_pad(2)}"
}

pub fn moment_text(moment: Moment) -> Text { "{time.date(moment)} {clock_text(moment)}" }

// How far the ranch's clock is ahead of UTC.
pub data UtcOffset { seconds: Int }

pub UtcOffset is Shown {
  fn text(self) -> Text {
    minutes = @seconds.abs() / 60
    sign = if @seconds < 0 { "-" } else { "+" }
    "{sign}{(minutes / 60).zero_pad(2)}:{(minutes % 60).zero_pad(2)}"
  }
}

pub UtcOffset is FromText {
  misfit = "should look like +10:00 or -07:00"

  fn read(text: Str) -> UtcOffset? {
    if not (text.starts_with("+") or text.starts_with("-")) { return none }
    parsed = try zone.parse_iso8601("2000-01-01T00:00:00{text}")
    UtcOffset { seconds: try parsed.offset }
  }
}

pub table TimeProblem | message: Str {
  unreadable          | "the time should look like 2026-03-01 06:30:00"
  needs_offset        | "the time has a zone, so give the ranch's own with --utc-offset"
}

pub fn parse_time(text: Str, ranch: UtcOffset?) -> Moment {
  // The parser would take a date alone for midnight, and put the whole day into one visit.
  if not text.has(':') { fail TimeProblem.unreadable }
  parsed = zone.parse_iso8601(text) else fail TimeProblem.unreadable
  local = parsed.local_time()
  written = local.date.at(local.time)
  offset = parsed.offset else return written
  ranch_offset = ranch else fail TimeProblem.needs_offset
  written + Duration.from_seconds(ranch_offset.seconds - offset)
}

test "a time with no zone is the ranch's own" {
  expect moment_text(parse_time("2026-03-01 06:30:59", none)) == "2026-03-01 06:30"
  expect moment_text(parse_time("2026-03-01T06:30", UtcOffset.read("+10:00"))) == "2026-03-01 06:30"
}

test "a time with a zone is moved to the ranch's clock" {
  evening = "2026-03-01T20:30:00Z"
  expect moment_text(parse_time(evening, UtcOffset.read("+09:30"))) == "2026-03-02 06:00"
  expect moment_text(parse_time(evening, UtcOffset.read("-07:00"))) == "2026-03-01 13:30"
  expect parse_time(evening, none) fails :needs_offset
}

test "a time needs a real date and a time of day" {
  expect parse_time(each("", "2026-03-01", "2026-02-30 06:00", "06:00"), none) fails :unreadable
}
