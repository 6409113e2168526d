// The text that each command prints.
import unicode
import ./calendar { clock_text, moment_text }
import ./readings { Animal, Log }
import ./visits { Visit }

fn tag_list(log: Log, animals: [Animal]) -> Text {
  animals.map(animal => log.tags[animal]).join(" ")
}

fn visit_time(visit: Visit) -> Text { "{moment_text(visit.start)}-{clock_text(visit.end)}" }

pub fn visits_page(log: Log, visits: [Visit]) -> Text {
  var rows: List<List<Text>> = [["When", "Trough", "Head", "Animals"]]
  for visit in visits {
    rows.push([
      visit_time(visit),
      log.troughs[visit.trough],
      "{visit.animals.size}",
      tag_list(log, visit.animals),
    ])
  }

  unicode.format_table(rows, [:left, :left, :right])
}
