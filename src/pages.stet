// The text that each command prints.
import unicode
import ./calendar { clock_text, moment_text }
import ./ranch { Ranch }
import ./readings { Animal, Log }
import ./roster { group_name }
import ./visits { Visit }

fn tag_list(log: Log, animals: [Animal]) -> Text {
  animals.map(animal => log.tags[animal]).join(" ")
}

fn visit_time(visit: Visit) -> Text { "{moment_text(visit.start)}-{clock_text(visit.end)}" }

pub fn visits_page(ranch: Ranch) -> Text {
  log = ranch.log
  var rows: List<List<Text>> = [["When", "Trough", "Head", "Animals"]]
  for visit in ranch.visits {
    rows.push([
      visit_time(visit),
      log.troughs[visit.trough],
      "{visit.animals.size}",
      tag_list(log, visit.animals),
    ])
  }

  unicode.format_table(rows, [:left, :left, :right])
}

pub fn groups_page(ranch: Ranch) -> Text {
  log = ranch.log
  roster = ranch.history.latest()
  groups = roster.groups(log.animals())
  var page = ""
  for group in groups.keys().sorted() {
    page.add("{group_name(group)}: {tag_list(log, groups[group])}\n")
  }

  loners = log.animals().filter(animal => roster.group_of[animal] is none)
  if not loners.is_empty() { page.add("In no group: {tag_list(log, loners)}\n") }
  page
}
