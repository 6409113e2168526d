// Everything that has been worked out from the readings.
import ./history { History, follow_groups }
import ./party { ConfirmDays }
import ./readings { Log, in_order }
import ./visits { Visit, find_visits, has_every_contact }

pub data Ranch { log: Log, visits: List<Visit>, history: History }

pub fn Ranch.new(take log: Log, gap: Duration, confirm: ConfirmDays) -> Ranch {
  claim if in_order(old log.readings) { has_every_contact(result.visits, old log.readings, gap) }

  visits = find_visits(log, gap)
  history = follow_groups(log, visits, confirm)
  Ranch { log, visits, history }
}
