// Groups readings into drinking visits. Two animals are in contact when they share a visit.
import ./calendar { Day, day_of }
import ./readings { Animal, Log, Reading, Trough, in_order }

pub data Visit {
  trough: Trough,
  start: Moment,
  end: Moment,
  day: Day,               // the day on which it started
  animals: List<Animal>,  // sorted, each once
}

spec fn are_close(first: Reading, second: Reading, gap: Duration) -> Bool {
  first.trough == second.trough and first.time <= second.time and second.time - first.time <= gap
}

spec fn Visit.covers(self, reading: Reading) -> Bool {
  @trough == reading.trough and @start <= reading.time <= @end and @animals.has(reading.animal)
}

// Any two of the readings that are at one trough, and within the gap of each other, share a visit.
// A reading is close to itself, so none is lost.
pub spec fn has_every_contact(visits: [Visit], readings: [Reading], gap: Duration) -> Bool {
  every first in readings {
    every second in readings {
      if are_close(first, second, gap) { are_together(visits, first, second) }
    }
  }
}

spec fn are_together(visits: [Visit], first: Reading, second: Reading) -> Bool {
  any visit in visits { visit.covers(first) and visit.covers(second) }
}

// Returns every visit, in order of its start.
pub fn find_visits(log: Log, gap: Duration) -> List<Visit> {
  claim if in_order(log.readings) { has_every_contact(result, log.readings, gap) }

  var visits = List<Visit>()
  by_trough = log.readings.group_by(reading => reading.trough)
  for _, readings in by_trough {
    invariant if in_order(log.readings) {
      every trough, own in by_trough { _rest.has(trough) or has_every_contact(visits, own, gap) }
    }

    prove if in_order(log.readings) { in_order(readings) and at_one_trough(readings) }
    visits.append(visits_at_trough(readings, gap))
  }

  prove if in_order(log.readings) { has_every_contact(visits, log.readings, gap) }
  visits.sorted_by(visit => (visit.start, visit.trough))
}

spec fn at_one_trough(readings: [Reading]) -> Bool {
  every reading in readings { reading.trough == readings[0].trough }
}

fn visits_at_trough(readings: [Reading], gap: Duration) -> List<Visit> {
  spec is_sorted = in_order(readings) and at_one_trough(readings)
  claim if is_sorted { has_every_contact(result, readings, gap) }

  var visits = List<Visit>(), start = 0
  ends = run_ends(readings, gap)
  for done, end in ends {
    invariant start == if done == 0 { 0 } else { ends[done - 1] }
    invariant if is_sorted {
      every i in 0..start {
        every j in 0..readings.size {
          if are_close(readings[i], readings[j], gap) {
            are_together(visits, readings[i], readings[j])
          }
        }
      }
    }

    prove if is_sorted {
      every i in start..end {
        every j in 0..readings.size {
          if are_close(readings[i], readings[j], gap) { start <= j < end }
        }
      }
    }

    visit = visit_of(readings[start..end])
    prove if is_sorted {
      every i in start..end { visit.covers(readings[i]) }
    }

    visits.push(visit)
    start = end
  }

  visits
}

// Cuts one trough's readings wherever it was quiet for longer than the gap, and returns the
// position after each run.
fn run_ends(readings: [Reading], gap: Duration) -> List<Int> {
  claim every at in 1..readings.size {
    result.has(at) == (readings[at].time - readings[at - 1].time > gap)
  }

  claim if not readings.is_empty() { result.last() == readings.size }
  claim every end in result { 1 <= end <= readings.size }

  var ends = List<Int>()
  for at in 1..=readings.size {
    if at == readings.size or readings[at].time - readings[at - 1].time > gap { ends.push(at) }
  }

  ends
}

fn visit_of(run: [Reading]) -> Visit {
  require not run.is_empty()
  claim every reading in run { result.animals.has(reading.animal) }
  claim every animal in result.animals { run.any(reading => reading.animal == animal) }

  var animals = run.map(reading => reading.animal).sorted()
  animals.dedup()
  first = run[0]
  Visit {
    trough: first.trough,
    start: first.time,
    end: run[run.size - 1].time,
    day: day_of(first.time),
    animals,
  }
}

// The visits that started on one day.
pub data VisitDay {
  day: Day,
  visits: List<Visit>,
  attended: SideTable<Animal, List<Size>>,  // each animal's visits, as positions in `visits`
}

pub fn visits_on(visits: [Visit], day: Day) -> [Visit] {
  from = visits.partition_point(visit => visit.day < day)
  visits[from..visits.partition_point(visit => visit.day <= day)]
}

// The visits that were still going on at the start of `day`, or that began later.
pub fn visits_from(visits: [Visit], day: Day) -> List<Visit> {
  claim every visit in visits { result.has(visit) == (day_of(visit.end) >= day) }

  visits.filter(visit => day_of(visit.end) >= day)
}

pub fn VisitDay.new(log: Log, all_visits: [Visit], day: Day) -> VisitDay {
  visits = visits_on(all_visits, day).list()
  var attended = SideTable<Animal, List<Size>>.filled(log.tags, [])
  for at, visit in visits {
    for animal in visit.animals { attended[animal].push(at) }
  }

  VisitDay { day, visits, attended }
}

pub fn VisitDay.saw(self, animal: Animal) -> Bool { not @attended[animal].is_empty() }
