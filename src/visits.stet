// Groups readings into drinking visits. Two animals are in contact when they share a visit.
import ./calendar { Day, day_of }
import ./readings { Animal, Log, Reading, Trough }

pub data Visit {
  trough: Trough,
  start: Moment,
  end: Moment,
  day: Day,               // the day on which it started
  animals: List<Animal>,  // sorted, each once
}

// Returns every visit, in order of its start.
pub fn find_visits(log: Log, gap: Duration) -> List<Visit> {
  var visits = List<Visit>()
  for _, readings in log.readings.group_by(reading => reading.trough) {
    var start = 0
    for end in run_ends(readings, gap) {
      visits.push(visit_of(readings[start..end]))
      start = end
    }
  }

  visits.sorted_by(visit => (visit.start, visit.trough))
}

// Cuts one trough's readings wherever it was quiet for longer than the gap, and returns the
// position after each run.
fn run_ends(readings: [Reading], gap: Duration) -> List<Int> {
  var ends = List<Int>()
  for at in 1..=readings.size {
    if at == readings.size or readings[at].time - readings[at - 1].time > gap { ends.push(at) }
  }

  ends
}

fn visit_of(run: [Reading]) -> Visit {
  require not run.is_empty()

  var animals = run.map(reading => reading.animal).sorted()
  animals.dedup()
  first = run[0]
  Visit {
    trough: first.trough,
    start: first.time,
    end: run[run.size - 1].time,
    day: day_of(first.time),
    animals,
  }
}
