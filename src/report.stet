// The summary for the veterinarian, with what needs acting on first.
import ./absence { MissedDays }
import ./calendar { Day, day_of, day_text, moment_text }
import ./ranch { Ranch }
import ./readings { Animal, Log, Trough }
import ./roster { Group, group_name }
import ./stock { SetAside }
import ./strays { Stray, find_strays }
import ./verdict { judge_mixings }
import ./wording {
  change_text, columns, mixing_text, section, span_text, status_text, stray_table, tag_list,
  trough_list, visit_time,
}

// The other commands list every tag.
const tags_shown = 4

// The readers' silence is counted up to `to`, if it's given. The rest goes by the last row.
pub fn report_page(ranch: Ranch, missed_days: MissedDays, to: Day? = none) -> Text {
  log = ranch.log
  away = find_strays(ranch, missed_days).filter(stray => stray.is_missing())
  fences = judge_mixings(ranch).filter(judged => judged.verdict is :fence)
  changes = ranch.history.changes.map(change => {
    "{change_text(change)}: {some_tags(log, change.animals)}"
  })

  var sections: List<Text> = [
    heading(ranch),
    section("Overdue", stray_table(log, away.filter(stray => stray.status is :overdue(_)))),
    section("Unread, but unconfirmed", unconfirmed_lines(log, away)),
    section("Signs of a broken fence", fences.map(fence => mixing_text(log, fence)).join("\n")),
    section("Readers to check", reader_lines(ranch, to else log.last_day())),
  ]

  if ranch.set_aside is some(entries) {
    lines = entries.map(set_aside => set_aside_text(log, set_aside))
    sections.push(section("Book entries to check", lines.join("\n")))
  }

  sections.push(section("Groups", group_table(ranch)))
  sections.push(section("History", changes.join("\n")))
  sections.join("\n")
}

fn heading(ranch: Ranch) -> Text {
  log = ranch.log
  animals = log.tags.size.with_noun("animal")
  troughs = log.troughs.size.with_noun("trough")
  span = span_text(log.days[0], log.last_day())
  "{span}: {animals}, {troughs}, {ranch.visits.size.with_noun("visit")}\n"
}

fn some_tags(log: Log, animals: [Animal]) -> Text {
  shown = tag_list(log, animals.sorted().first_items(tags_shown))
  if animals.size > tags_shown { "{shown} and {animals.size - tags_shown} more" } else { shown }
}

// A dead reader hides a whole group, so animals with the same story share a line.
fn unconfirmed_lines(log: Log, away: [Stray]) -> Text {
  unconfirmed = away.filter(stray => stray.status is not :overdue(_))
  stories = unconfirmed.group_by(stray => {
    group = stray.absence.group.map(last => " of {group_name(last)}") else ""
    last_read = day_text(day_of(stray.absence.last_read))
    "head{group}, last read {last_read}, {status_text(log, stray.status)}"
  })

  lines = stories.map((story, strays) => {
    "{strays.size} {story}: {some_tags(log, strays.map(stray => stray.absence.animal))}"
  })

  lines.join("\n")
}

fn reader_lines(ranch: Ranch, today: Day) -> Text {
  log = ranch.log
  var lines = List<Text>()
  for trough: Trough, name in log.troughs {
    last_heard = log.days.last_where(day => log.heard.has((trough, day)))
      else panic("a trough is only known from its rows")
    if today - last_heard >= 2 and not ranch.yards.has(trough) {
      lines.push("{name} has been silent since {day_text(last_heard)}: it's dead, or unused")
    }
  }

  // Such a visit puts everyone in contact, and shows nothing of who arrives with whom.
  for visit in ranch.visits.filter(visit => visit.end - visit.start >= 24h) {
    advice = "if a tag is lying by it, use --ignore, or else a shorter --gap"
    lines.push("{log.troughs[visit.trough]} was never quiet during {visit_time(visit)}: {advice}")
  }

  lines.join("\n")
}

fn set_aside_text(log: Log, set_aside: SetAside) -> Text {
  entry = set_aside.entry
  event = if entry.event is :gone(fate) { fate.name } else { "retagged" }
  reason = match set_aside.doubt {
    :was_read(tag, time, trough) => "{tag} was read {moment_text(time)} at {log.troughs[trough]}"
    :never_read => "never read"
  }

  "{entry.tag} {event} {day_text(entry.day)}: {reason}"
}

fn group_table(ranch: Ranch) -> Text {
  log = ranch.log
  roster = ranch.history.latest()
  members = roster.groups(log.animals())
  var rows = List<List<Text>>()
  for group in members.keys().sorted() {
    (day, troughs) = last_drink(ranch, group)
    rows.push([
      group_name(group),
      "{members[group].size}",
      day_text(day),
      trough_list(log, troughs),
    ])
  }

  loners = log.animals_on(log.last_day()).count(animal => roster.group_of[animal] is none)
  if loners > 0 { rows.push(["none", "{loners}"]) }
  columns(["Group", "Head", "Last drank", "At"], rows, numeric: [1])
}

// The last day on which any of the group's present members drank, and where.
fn last_drink(ranch: Ranch, group: Group) -> (Day, List<Trough>) {
  roster = ranch.history.latest()
  latest = ranch.log.readings.last_where(reading => roster.group_of[reading.animal] == group)
    else panic("a group is made of animals that were read")
  day = day_of(latest.time)
  var troughs = List<Trough>()
  for reading in ranch.log.readings_on(day) {
    if roster.group_of[reading.animal] == group { troughs.push_unique(reading.trough) }
  }

  (day, troughs)
}
