// Phrases that the pages share.
import unicode
import ./absence { Status }
import ./calendar { Day, clock_text, day_of, day_text, moment_text }
import ./changes { Change }
import ./history { days_until_dropped }
import ./readings { Animal, Log, Trough }
import ./roster { Group, group_name }
import ./strays { Stray }
import ./verdict { JudgedMixing }
import ./visits { Visit }

pub fn tag_list(log: Log, animals: [Animal]) -> Text {
  animals.map(animal => log.tags[animal]).join(" ")
}

pub fn trough_list(log: Log, troughs: [Trough]) -> Text {
  troughs.sorted().map(trough => log.troughs[trough]).join(", ")
}

pub fn visit_time(visit: Visit) -> Text {
  nights = day_of(visit.end) - visit.day
  end = if nights == 0 { clock_text(visit.end) } else { "{clock_text(visit.end)}+{nights}d" }
  "{moment_text(visit.start)}-{end}"
}

pub fn change_text(change: Change) -> Text {
  head = "{change.animals.size} head"
  since = "since {day_text(change.since)}"
  what = match change.kind {
    :formed(group) => "{group_name(group)} formed with {head}, together {since}"
    :joined(group) => "{head} joined {group_name(group)}, together {since}"
    :merged(from, into) =>
      "{group_name(from)} ({head}) merged into {group_name(into)}, together {since}"
    :moved(from, to) => "{head} moved from {group_name(from)} to {group_name(to)} {since}"
    :split(from, into) =>
      "{head} split from {group_name(from)} as {group_name(into)}, apart {since}"
    :left(group) => "{head} left {group_name(group)} for no other group, apart {since}"
    :dropped(group) =>
      "{head} dropped from {group_name(group)} after {days_until_dropped} days unread"
    :gone(group, fate) => "{head} of {group_name(group)} {fate.name}"
  }

  "{day_text(change.day)}  {what}"
}

pub fn span_text(first: Day, last: Day) -> Text {
  if first == last { day_text(first) } else { "{day_text(first)} to {day_text(last)}" }
}

pub fn mixing_text(log: Log, judged: JudgedMixing) -> Text {
  mixing = judged.mixing
  first = group_with_home(log, mixing.groups.0, mixing.homes.0)
  second = group_with_home(log, mixing.groups.1, mixing.homes.1)
  visits = mixing.meetings.size.with_noun("visit")
  span = span_text(mixing.first_day(), mixing.last_day())
  "{first} and {second} shared {visits}, {span}: {judged.verdict.text}"
}

fn group_with_home(log: Log, group: Group, home: [Trough]) -> Text {
  if home.is_empty() { group_name(group) } else { "{group_name(group)} ({trough_list(log, home)})" }
}

pub fn group_or_dash(group: Group?) -> Text {
  group.map(some_group => group_name(some_group)) else "-"
}

pub fn status_text(log: Log, status: Status) -> Text {
  match status {
    :overdue(since) => "overdue since {day_text(since)}"
    :silent_readers(troughs) => "silent reader at {trough_list(log, troughs)}"
    :usually_skips(days) => "usually skips {days.with_noun("day")}"
    :group_away => "most of its group stayed away too"
    :group_broke_up => "its group has broken up"
    :no_group => "never in a group"
    :gone(departure, overdue_since) => {
      overdue = overdue_since.map(since => ", overdue since {day_text(since)}") else ""
      "{departure.fate.name} {day_text(departure.day)}{overdue}"
    }
  }
}

pub fn stray_table(log: Log, strays: [Stray]) -> Text {
  rows: List<List<Text>> = strays.map(stray => {
    absence = stray.absence
    back = absence.back.map(day => ", back {day_text(day)}") else ""
    [
      log.tags[absence.animal],
      group_or_dash(absence.group),
      moment_text(absence.last_read),
      log.troughs[absence.last_trough],
      status_text(log, stray.status) + back,
    ]
  })

  columns(["Tag", "Group", "Last read", "At", "Status"], rows)
}

// Lines up the rows under their headings. The columns at `numeric` are aligned right. With no rows,
// there are no headings either.
pub fn columns(headings: [Str], rows: [List<Text>], numeric: [Int] = []) -> Text {
  if rows.is_empty() { return "" }
  alignments = List<unicode.Align>.filled_by(headings.size, at => {
    if numeric.has(at) { :right } else { :left }
  })

  unicode.format_table([headings.map(heading => "{heading}")] + rows, alignments)
}

pub fn indented(text: Str) -> Text { text.lines().map(line => "  {line}\n").join("") }

pub fn section(title: Str, body: Str) -> Text {
  if body.is_empty() { "{title}: none\n" } else { "{title}:\n{indented(body)}" }
}
