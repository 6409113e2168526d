// Groups readings into drinking visits. Two animals are in contact when they share a visit.
import ./calendar { Day, day_of }
import ./readings { Animal, Log, Reading, Trough }

pub data Visit {
  trough: Trough,
  start: Moment,
  end: Moment,
  day: Day,               // the day on which it started
  animals: List<Animal>,  // sorted, each once
}

// Returns every visit, in order of its start.
pub fn find_visits(log: Log, gap: Duration) -> List<Visit> {
  var visits = List<Visit>()
  for _, readings in log.readings.group_by(reading => reading.trough) {
    var start = 0
    for end in run_ends(readings, gap) {
      visits.push(visit_of(readings[start..end]))
      start = end
    }
  }

  visits.sorted_by(visit => (visit.start, visit.trough))
}

// Cuts one trough's readings wherever it was quiet for longer than the gap, and returns the
// position after each run.
fn run_ends(readings: [Reading], gap: Duration) -> List<Int> {
  claim every at in 1..readings.size {
    result.has(at) == (readings[at].time - readings[at - 1].time > gap)
  }

  claim if not readings.is_empty() { result.last() == readings.size }

  var ends = List<Int>()
  for at in 1..=readings.size {
    if at == readings.size or readings[at].time - readings[at - 1].time > gap { ends.push(at) }
  }

  ends
}

fn visit_of(run: [Reading]) -> Visit {
  require not run.is_empty()
  claim every reading in run { result.animals.has(reading.animal) }

  var animals = run.map(reading => reading.animal).sorted()
  animals.dedup()
  first = run[0]
  Visit {
    trough: first.trough,
    start: first.time,
    end: run[run.size - 1].time,
    day: day_of(first.time),
    animals,
  }
}

// The visits that started on one day.
pub data VisitDay {
  day: Day,
  visits: List<Visit>,
  attended: SideTable<Animal, List<Size>>,  // each animal's visits, as positions in `visits`
}

pub fn visits_on(visits: [Visit], day: Day) -> [Visit] {
  from = visits.partition_point(visit => visit.day < day)
  visits[from..visits.partition_point(visit => visit.day <= day)]
}

// The visits that were still going on at the start of `day`, or that began later.
pub fn visits_from(visits: [Visit], day: Day) -> List<Visit> {
  visits.filter(visit => day_of(visit.end) >= day)
}

pub fn VisitDay.new(log: Log, all_visits: [Visit], day: Day) -> VisitDay {
  visits = visits_on(all_visits, day).list()
  var attended = SideTable<Animal, List<Size>>.filled(log.tags, [])
  for at, visit in visits {
    for animal in visit.animals { attended[animal].push(at) }
  }

  VisitDay { day, visits, attended }
}

pub fn VisitDay.saw(self, animal: Animal) -> Bool { not @attended[animal].is_empty() }
