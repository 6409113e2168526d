// The troughs at which an animal might be drinking: those that it or its group has been using. If
// one of their readers is silent, the animal may be drinking unseen. A yard is never among them.
import ./calendar { Day }
import ./readings { Log, Trough }

// A trough that hasn't been used for longer than this may have been left.
const recent_days = 7

data Haunt {
  trough: Trough,
  first: Day,  // when it became a haunt
  last: Day,
  idle_days: Int,            // the days since then on which its reader worked
  is_private: Bool = false,  // not used since the animal came into its present group
}

// What a haunt's dates can't show of how it stands to another trough. A tie goes one way, and lasts
// as long as its haunt does, even if the other trough is forgotten.
data Tie { haunt: Trough, kind: TieKind, other: Trough }

type TieKind =
  | old_neighbor  // they were alongside each other, by dates that it no longer has
  | kept_apart    // the haunt was used after a parting, and the other had been left by then

pub type Haunts {
  haunts: List<Haunt>,
  ties: Set<Tie> = Set(),
  parted: Day? = none,  // the first day of its group's latest parting
}

// A haunt that an animal which runs with this one could be at too, though it came too late to be
// seen there.
pub data SharedHaunt {
  trough: Trough,
  last_alongside: Day?,  // the last use of any water that it's shared through
}

pub fn Haunts.new() -> Haunts { Haunts { haunts: [] } }

pub spec fn Haunts.has(self, trough: Trough) -> Bool {
  any haunt in @haunts { haunt.trough == trough }
}

pub spec fn Haunts.was_used_on(self, trough: Trough, day: Day) -> Bool {
  any haunt in @haunts { haunt.trough == trough and haunt.last == day }
}

pub fn Haunts.troughs(self) -> List<Trough> {
  claim every trough: Trough { result.has(trough) == @has(trough) }

  @haunts.map(haunt => haunt.trough)
}

pub fn Haunts.has_any_in_use(self, today: Day) -> Bool {
  @haunts.any(haunt => haunt.is_in_use(today))
}

pub fn Haunts.add_day(edit self, log: Log, day: Day, used: [Trough]) {
  claim every trough in used { @was_used_on(trough, day) }
  claim every trough: Trough { @has(trough) == ((old self).has(trough) or used.has(trough)) }

  for trough in used { @keep_apart(trough) }
  for edit haunt in @haunts {
    if log.heard.has((haunt.trough, day)) { haunt.idle_days += 1 }
  }

  for trough in used {
    if edit @haunts.first_where(haunt => haunt.trough == trough) is some(haunt) {
      haunt.last = day
      haunt.idle_days = 0
      haunt.is_private = false
    } else {
      @haunts.push(Haunt { trough, first: day, last: day, idle_days: 0 })
    }
  }
}

pub fn Haunts.start_parting(edit self, day: Day) { @parted = day }

// The trough is about to be used. That puts it alongside the water that it has used since the
// parting, but not alongside the water that it left to the other part.
fn Haunts.keep_apart(edit self, trough: Trough) {
  parted = @parted else return
  own = @haunts.first_where(haunt => haunt.trough == trough)
  for other in @haunts {
    if other.trough == trough { continue }
    tie = Tie { haunt: trough, kind: :kept_apart, other: other.trough }
    if other.last >= parted {
      _ = @ties.swap_remove(tie)
    } else if not (own is some(haunt) and @is_alongside(haunt, other)) {
      @ties.add(tie)
    }
  }
}

// Time alone isn't enough to forget a trough, since a dead reader shows no use however long it's
// dead. Either its reader has worked without seeing the group, or the group has moved: it has given
// up every trough that it used alongside this one.
pub fn Haunts.forget_those_left(edit self, today: Day) {
  claim every trough: Trough {
    if @has(trough) { (old self).has(trough) }
  }

  // A trough that was used in the last week stays.
  claim every haunt in old @haunts {
    if today - haunt.last <= 7 { @haunts.has(haunt) }
  }

  // So does one with a dead reader, for as long as another that was used before it died is in use.
  claim every haunt in old @haunts {
    every other in old @haunts {
      if haunt.idle_days < 7 and other.first < haunt.last and today - other.last <= 7 {
        @haunts.has(haunt)
      }
    }
  }

  // That goes for a trough that was forgotten in between, and is now in use again.
  claim every haunt in old @haunts {
    every other in old @haunts {
      if haunt.idle_days < 7
          and (old @ties).has(Tie { haunt: haunt.trough, kind: :old_neighbor, other: other.trough })
          and other != haunt
          and today - other.last <= 7 {
        @haunts.has(haunt)
      }
    }
  }

  // A group that has only been read at the yards hasn't moved yet, and may go back.
  if not @has_any_in_use(today) { return }
  kept = @haunts.filter(haunt => haunt.is_in_use(today) or @is_in_its_paddock(haunt, today))
  if kept.size == @haunts.size { return }
  for left in @haunts {
    if kept.has(left) { continue }
    @ties.retain(tie => tie.haunt != left.trough)
    for haunt in kept {
      if left.first < haunt.last and haunt.first < left.last {
        @ties.add(Tie { haunt: haunt.trough, kind: :old_neighbor, other: left.trough })
      }
    }
  }

  @haunts = kept
}

// An animal that comes into a group keeps its old troughs, but they don't become that group's.
pub fn Haunts.make_private(edit self) {
  claim every trough: Trough { @has(trough) == (old self).has(trough) }

  for edit haunt in @haunts { haunt.is_private = true }
}

// The haunts that it shares with its group.
pub fn Haunts.shared(self, today: Day) -> List<SharedHaunt> {
  claim every haunt in result { @has(haunt.trough) }

  @haunts.filter_map(haunt => {
    if haunt.is_private or not @is_in_its_paddock(haunt, today) { return none }
    days =
      @haunts.filter_map(other => if @is_shared_through(haunt, other) { other.last } else { none })
    SharedHaunt { trough: haunt.trough, last_alongside: days.max() }
  })
}

// The last day on which the trough was used or inherited. Its whole group learned of it then.
pub fn Haunts.last_shared(self, trough: Trough) -> Day {
  haunt = @haunt_at(trough)
  max(haunt.first, haunt.last)
}

fn Haunts.haunt_at(self, trough: Trough) -> Haunt {
  @haunts.first_where(haunt => haunt.trough == trough) else panic("it's one of these haunts")
}

// Takes over one of another animal's haunts, with the water that was used alongside it.
pub fn Haunts.inherit(edit self, from: Haunts, trough: Trough, day: Day) {
  claim every each: Trough { @has(each) == ((old self).has(each) or each == trough) }

  haunt = from.haunt_at(trough)
  if edit @haunts.first_where(own => own.trough == trough) is some(own) {
    own.is_private = false
  } else {
    @haunts.push(Haunt { ..haunt, first: day })
  }

  @ties.extend(from.ties.keys().filter(tie => tie.haunt == trough))
  for other in from.haunts.filter(other => from.is_alongside(haunt, other)) {
    @ties.add(Tie { haunt: trough, kind: :old_neighbor, other: other.trough })
  }
}

fn Haunt.is_in_use(self, today: Day) -> Bool { today - @last <= recent_days }

// Whether it was used alongside another trough that's still in use, and its reader hasn't shown
// that it was given up.
fn Haunts.is_in_its_paddock(self, haunt: Haunt, today: Day) -> Bool {
  haunt.idle_days < recent_days
    and @haunts.any(other => other.is_in_use(today) and @is_alongside(haunt, other))
}

// Whether the other was already in use before this haunt's last day. An animal that's at the other
// may then be at this one too.
fn Haunts.is_alongside(self, haunt: Haunt, other: Haunt) -> Bool {
  other != haunt and (other.first < haunt.last or @is_tied(haunt, :old_neighbor, other))
}

// Whether that goes for those that drink with it at the other, too. It doesn't for a draft's
// holding paddock, when the draft comes home.
fn Haunts.is_shared_through(self, haunt: Haunt, other: Haunt) -> Bool {
  @is_alongside(haunt, other) and not @is_tied(haunt, :kept_apart, other)
}

fn Haunts.is_tied(self, haunt: Haunt, kind: TieKind, other: Haunt) -> Bool {
  @ties.has(Tie { haunt: haunt.trough, kind, other: other.trough })
}
