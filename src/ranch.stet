// Everything that has been worked out from the readings.
import ./history { History, follow_groups }
import ./party { ConfirmDays }
import ./readings { Log }
import ./visits { Visit, find_visits }

pub data Ranch { log: Log, visits: List<Visit>, history: History }

pub fn Ranch.new(take log: Log, gap: Duration, confirm: ConfirmDays) -> Ranch {
  visits = find_visits(log, gap)
  history = follow_groups(log, visits, confirm)
  Ranch { log, visits, history }
}
