// The text that each command prints.
import ./absence { MissedDays }
import ./calendar { Day, day_of, day_text }
import ./companions { days_in_same_group, find_companions }
import ./ranch { Ranch }
import ./readings { Animal }
import ./roster { group_name }
import ./strays { find_strays }
import ./verdict { judge_mixings }
import ./visits { Visit, visits_from }
import ./wording {
  change_text, columns, group_or_dash, indented, span_text, mixing_text, section, stray_table,
  tag_list, visit_time,
}

pub fn visits_page(ranch: Ranch, only: Animal?, from: Day) -> Text {
  log = ranch.log
  visits = listed_visits(ranch, only, from)
  if visits.is_empty() { return "There were no such visits.\n" }
  rows: List<List<Text>> = visits.map(visit => [
    visit_time(visit),
    log.troughs[visit.trough],
    "{visit.animals.size}",
    tag_list(log, visit.animals),
  ])

  columns(["When", "Trough", "Head", "Animals"], rows, numeric: [2])
}

fn listed_visits(ranch: Ranch, only: Animal?, from: Day) -> List<Visit> {
  // A visit is left out only if it was over before `from`, or the chosen animal wasn't there.
  claim every visit in ranch.visits {
    result.has(visit)
      == (day_of(visit.end) >= from and if only is some(animal) { visit.animals.has(animal) })
  }

  var visits = visits_from(ranch.visits, from)
  if only is some(animal) { visits.retain(visit => visit.animals.has(animal)) }
  visits
}

// Each group that there has ever been, with its history and its members on the last day.
pub fn groups_page(ranch: Ranch) -> Text {
  log = ranch.log
  roster = ranch.history.latest()
  current = roster.groups(log.animals())
  var sections = List<Text>()
  for group in ranch.history.all_groups() {
    var text = if current.get(group) is some(members) {
      "{group_name(group)}, {members.size} head: {tag_list(log, members)}\n"
    } else {
      "{group_name(group)}, ended\n"
    }

    for change in ranch.history.changes.filter(change => change.involves(group)) {
      text.add("  {change_text(change)}: {tag_list(log, change.animals)}\n")
    }

    sections.push(text)
  }

  loners = log.animals_on(log.last_day()).filter(animal => roster.group_of[animal] is none)
  if not loners.is_empty() { sections.push("In no group: {tag_list(log, loners)}\n") }
  sections.join("\n")
}

pub fn mixing_page(ranch: Ranch) -> Text {
  log = ranch.log
  mixings = judge_mixings(ranch)
  if mixings.is_empty() { return "No two groups have met.\n" }
  sections = mixings.map(judged => {
    mixing = judged.mixing
    rows: List<List<Text>> = mixing.meetings.map(meeting => [
      visit_time(meeting.visit),
      log.troughs[meeting.visit.trough],
      "{tag_list(log, meeting.animals.0)} | {tag_list(log, meeting.animals.1)}",
    ])

    who = "{group_name(mixing.groups.0)} | {group_name(mixing.groups.1)}"
    "{mixing_text(log, judged)}\n{indented(columns(["When", "Trough", who], rows))}"
  })

  sections.join("\n")
}

pub fn strays_page(ranch: Ranch, missed_days: MissedDays) -> Text {
  log = ranch.log
  strays = find_strays(ranch, missed_days)
  away = strays.filter(stray => stray.is_missing())
  var sections: List<Text> = [
    section("Overdue", stray_table(log, away.filter(stray => stray.status is :overdue(_)))),
    section(
      "Unread, but unconfirmed",
      stray_table(log, away.filter(stray => stray.status is not :overdue(_))),
    ),
    section(
      "Were overdue, and came back",
      stray_table(log, strays.filter(stray => stray.absence.back is not none)),
    ),
  ]

  if ranch.has_book() {
    gone = strays.filter(stray => stray.status is :gone(_, _))
    sections.push(section("Sold or dead", stray_table(log, gone)))
  }

  sections.join("\n")
}

pub fn companions_page(ranch: Ranch, animal: Animal, from: Day) -> Text {
  log = ranch.log
  visit_count = listed_visits(ranch, animal, from).size
  changes = ranch.history.changes.filter(change => change.animals.has(animal))
  span = span_text(from, log.last_day())
  headings = ["Tag", "Group now", "Shared visits", "Days in same group", "First met", "Last met"]
  sections = [
    "{whereabouts(ranch, animal)}. It made {visit_count.with_noun("visit")}, {span}.\n",
    section("Its changes of group", changes.map(change => change_text(change)).join("\n")),
    section("Companions", columns(headings, companion_rows(ranch, animal, from), numeric: [2, 3])),
  ]

  sections.join("\n")
}

fn whereabouts(ranch: Ranch, animal: Animal) -> Text {
  tag = ranch.log.tags[animal]
  if ranch.log.departures.get(animal) is some(departure) {
    verb = if departure.fate is :sold { "was sold" } else { "died" }
    return "{tag} {verb} {day_text(departure.day)}"
  }

  group = ranch.history.latest().group_of[animal]
  "{tag} is in {group.map(current => group_name(current)) else "no group"}"
}

fn group_now(ranch: Ranch, animal: Animal) -> Text {
  if ranch.log.departures.get(animal) is some(departure) { return departure.fate.name }
  group_or_dash(ranch.history.latest().group_of[animal])
}

fn companion_rows(ranch: Ranch, animal: Animal, from: Day) -> List<List<Text>> {
  // Whoever shared a visit with it has a row, whatever their groups and however seldom they met.
  claim every visit in ranch.visits {
    every other in visit.animals {
      if day_of(visit.end) >= from and visit.animals.has(animal) and other != animal {
        any row in result { row.size > 0 and ranch.log.tags.get(Int(other)) == row[0] }
      }
    }
  }

  log = ranch.log
  find_companions(visits_from(ranch.visits, from), animal).map(companion => [
    log.tags[companion.animal],
    group_now(ranch, companion.animal),
    "{companion.shared_visits}",
    "{days_in_same_group(ranch, animal, companion.animal, from)}",
    day_text(companion.first_met),
    day_text(companion.last_met),
  ])
}
