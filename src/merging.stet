// Merges parties that keep drinking together. A lone animal joins a group by the same rule.
import ./calendar { Day }
import ./party { Arrivals, ConfirmDays, Party, is_in_any }
import ./readings { Animal }
import ./visits { Visit, VisitDay }

type Merger {
  parties: List<Party>,                // one that has been absorbed stays here with no members
  party_of: SideTable<Animal, Size?>,  // none for an animal that was sold or died
  arrivals: Arrivals,
}

// No animal is in two of `parties`. Each party in turn, smallest first, may be absorbed as a guest
// by one host. It's judged against the host as that stands by then, so a third group that drinks
// with each of two others only brings them together if it has joined one, and is enough of a host
// itself.
pub fn merge_parties(
  window: [VisitDay],
  take parties: List<Party>,
  edit arrivals: Arrivals,
  confirm: ConfirmDays,
) -> List<Party> {
  claim every party in result {
    every animal in party.members { is_in_any(old parties, animal) }
  }

  parties.sort_by(party => party.members.size)
  var party_of = SideTable<Animal, Size?>.filled(arrivals.items, none)
  for at, party in parties {
    for animal in party.members { party_of[animal] = at }
  }

  var merger = Merger { parties, party_of, arrivals }
  for guest in 0..merger.parties.size {
    for host in merger.parties_met(window[window.size - 1], guest) {
      since = merger.together_since(window, guest, host, confirm) else continue
      merger.absorb(window, confirm, guest, host, since)
      break
    }
  }

  arrivals = merger.arrivals
  merger.parties.filter(party => not party.members.is_empty())
}

// The positions of the day's visits in which the party had an animal.
fn Merger.visits_of(self, day: VisitDay, party: Size) -> List<Size> {
  var visits = Set<Size>()
  for animal in @parties[party].members { visits.extend(day.attended[animal]) }
  visits.keys()
}

// The groups that the guest met on this day, starting with the one that it saw most of.
fn Merger.parties_met(self, day: VisitDay, guest: Size) -> List<Size> {
  var heads = Map<Size, Int>()
  for visit in @visits_of(day, guest) {
    for animal in day.visits[visit].animals {
      party = @party_of[animal] else continue
      if party != guest and @parties[party].members.size >= 2 { heads.increment(party) }
    }
  }

  heads.keys().sorted_by(party => (-heads[party], party))
}

// If the guest ran with the host on each of the last `confirm` days that most of it drank, returns
// the first of those days.
fn Merger.together_since(
  self,
  window: [VisitDay],
  guest: Size,
  host: Size,
  confirm: ConfirmDays,
) -> Day? {
  claim if result is not none { @days_met(window, guest, host) >= confirm }

  var days = 0
  for at in reverse 0..window.size {
    invariant days <= @days_met(window[at..], guest, host)

    day = window[at]
    if not @most_of(guest, day.day, animal => day.saw(animal)) { continue }
    if not @ran_with(day, guest, host) { return none }
    days += 1
    if days == confirm { return day.day }
  }

  none
}

// What an animal did before it came to a party says nothing about that party.
fn Merger.was_in(self, animal: Animal, party: Size, day: Day) -> Bool {
  @party_of[animal] == party and @arrivals[animal] <= day
}

fn Merger.most_of(self, party: Size, day: Day, holds: fn(Animal) -> Bool) -> Bool {
  members = @parties[party].members
  members.count(animal => @was_in(animal, party, day) and holds(animal)) * 2 > members.size
}

fn Merger.ran_with(self, day: VisitDay, guest: Size, host: Size) -> Bool {
  claim if result { @met(day, guest, host) }

  shared = @visits_of(day, guest).filter(visit => @is_shared(day.visits[visit], guest, host))
  @most_of(guest, day.day, animal => day.attended[animal].any(visit => shared.has(visit)))
}

// A wandering bull doesn't bring his whole group with him, so the host has to be there in numbers.
fn Merger.is_shared(self, visit: Visit, guest: Size, host: Size) -> Bool {
  guests = visit.animals.count(animal => @was_in(animal, guest, visit.day))
  hosts = visit.animals.count(animal => @was_in(animal, host, visit.day))
  guests >= 1 and hosts >= 2 and hosts * 2 >= guests
}

spec fn Merger.met(self, day: VisitDay, first: Size, second: Size) -> Bool {
  any visit in day.visits { @attended(visit, first) and @attended(visit, second) }
}

spec fn Merger.attended(self, visit: Visit, party: Size) -> Bool {
  visit.animals.any(animal => {
    @party_of.get(animal) is some(some(own))
      and own == party
      and @arrivals.get(animal) is some(came)
      and came <= visit.day
  })
}

spec fn Merger.days_met(self, window: [VisitDay], first: Size, second: Size) -> Int {
  window.count(day => @met(day, first, second))
}

// This is the only place where two parties become one.
fn Merger.absorb(
  edit self,
  _window: [VisitDay],
  _confirm: ConfirmDays,
  guest: Size,
  host: Size,
  since: Day,
) {
  proved require @days_met(_window, guest, host) >= 2
  proved require @days_met(_window, guest, host) >= _confirm

  members = @parties[guest].members.take()
  for animal in members {
    @party_of[animal] = host
    @arrivals[animal] = max(@arrivals[animal], since)
  }

  @parties[host].members.append(members)
}
