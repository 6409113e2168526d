// What is known of one animal, as the days go by.
import ./absence { Absence, AbsentDay, have_no_other_yard }
import ./belonging { Belonging }
import ./calendar { Day, day_of }
import ./group_day { GroupDay }
import ./habit { Skips }
import ./haunts { Haunts }
import ./ranch { Ranch }
import ./readings { Animal, Log, Reading, Trough }

pub type Watch {
  pub readonly belonging: Belonging = Belonging.new(),
  pub readonly haunts: Haunts = Haunts.new(),
  // Troughs that others of its group share with it, though it may never have been seen there.
  pub readonly within_reach: List<Trough> = [],
  pub readonly last_read: Reading? = none,
  pub readonly absent_days: List<AbsentDay> = [],  // since then
  skips: Skips = Skips {},                         // before then
  // It and its group have been read only at yards for over a week, so it isn't at its haunts.
  pub readonly is_long_yarded: Bool = false,
}
  // The reader that last read the animal has a say in every day of its absence.
  claim if @last_read is some(last) {
    every absent in @absent_days { absent.troughs.has(last.trough) }
  }

pub fn Watch.new() -> Watch { Watch {} }

// No yard is one of its troughs.
pub spec fn Watch.keeps_out(self, yards: [Trough]) -> Bool {
  (every yard in yards { not @haunts.has(yard) and not @within_reach.has(yard) })
    and if @last_read is some(last) { have_no_other_yard(@absent_days, yards, last.trough) }
}

pub spec fn keep_out(watches: [Watch], yards: [Trough]) -> Bool {
  every watch in watches { watch.keeps_out(yards) }
}

// Follows the day's changes to its group. This comes before the day's troughs are added, since
// those are used with its new company, or apart from its old.
pub fn Watch.belong(edit self, ranch: Ranch, today: GroupDay, animal: Animal, was_read: Bool) {
  if today.newcomers.has(animal) { @haunts.make_private() }
  @belonging.add_day(ranch, today, animal, was_read)
  if @belonging.judged_by is some(group) and today.starting_to_part.has(group) {
    @haunts.start_parting(today.day)
  }
}

// Takes in the animal's readings of one day, and returns the absence that they end, if any.
pub fn Watch.add_day(
  edit self,
  log: Log,
  yards: [Trough],
  day: Day,
  readings: [Reading],
  group_troughs: [Trough],
) -> Absence? {
  // Its own troughs count, apart from the yards, and so do its group's.
  claim every reading in readings { yards.has(reading.trough) or @haunts.has(reading.trough) }
  claim every trough in group_troughs { @haunts.has(trough) }

  // A yard never becomes one of them.
  claim if (old self).keeps_out(yards) and group_troughs.all(trough => not yards.has(trough)) {
    @keeps_out(yards) and if result is some(absence) { absence.has_no_other_yard(yards) }
  }

  // Only a reading at a yard stops its haunts from counting, and one anywhere else undoes that.
  claim if @is_long_yarded {
    (old @is_long_yarded or not readings.is_empty())
      and readings.all(reading => yards.has(reading.trough))
      and group_troughs.is_empty()
  }

  // Nothing is forgotten while it's unread, and any reading ends its absence.
  claim if readings.is_empty() {
    result is none
      and @last_read == old @last_read
      and @absent_days == old @absent_days
      and every trough: Trough {
        if (old @haunts).has(trough) { @haunts.has(trough) }
      }
  } else {
    @last_read == readings.last() and @absent_days.is_empty()
  }

  // It may have been drinking all along at the troughs where it has now turned up.
  claim if result is some(absence) {
    absence.has_last_trough() and absence.back == day and every absent in absence.days {
      every reading in readings {
        yards.has(reading.trough) or absent.troughs.has(reading.trough)
      }
    }
  }

  // A day on which most of its group stayed away never shortens its habit, whatever the readers
  // did, and nor does one that had no rows.
  spec habit = (old @skips).habit()
  claim if (old @absent_days).any(absent => not absent.group_drank) { @skips.habit() >= habit }
  claim if old @last_read is some(last) and (old @absent_days).size < day - day_of(last.time) - 1 {
    @skips.habit() >= habit
  }

  // Only the days on which its group drank without it can lengthen its habit.
  claim @skips.habit() <= max(habit, (old @absent_days).count(absent => absent.group_drank))

  own_troughs = readings.map(reading => reading.trough).filter(trough => not yards.has(trough))
  @haunts.add_day(log, day, own_troughs + group_troughs)
  @follow_stay_in_yards(day, was_read: not readings.is_empty(), group_troughs: group_troughs)
  if readings.last() is some(latest) { @come_back(day, latest, own_troughs) } else { none }
}

// Only a reading of its own can show that a stay has become long, but its group's can end one.
fn Watch.follow_stay_in_yards(edit self, day: Day, was_read: Bool, group_troughs: [Trough]) {
  if was_read {
    @is_long_yarded = not @haunts.has_any_in_use(day)
  } else if not group_troughs.is_empty() {
    @is_long_yarded = false
  }
}

// It has been read, at these troughs or at a yard. Returns the absence that this ends, if any.
fn Watch.come_back(edit self, day: Day, latest: Reading, troughs: [Trough]) -> Absence? {
  for edit absent in @absent_days { absent.troughs.extend(troughs) }

  // An absence is judged by the habit that came before it.
  absence = @absence(back: day)
  @skips.add(@absent_days.count(absent => absent.group_drank), @has_hidden_day(back: day))
  @absent_days.clear()
  @last_read = latest

  // Only now is it known not to be at the troughs that it seems to have left.
  @haunts.forget_those_left(day)
  absence
}

// Whether rain or a dead reader may have kept a day of this absence from being counted in its skip.
fn Watch.has_hidden_day(self, back: Day) -> Bool {
  has_day_without_rows =
    @last_read is some(last) and back - day_of(last.time) - 1 > @absent_days.size
  has_day_without_rows or @absent_days.any(absent => not absent.group_drank)
}

// An animal only gains a trough through its own part's reach, so one that another mob left behind
// is never within its own. It then keeps the trough for as long as any of its group shares it.
pub fn Watch.follow_group(edit self, gained: [Trough], shared: [Trough]) {
  claim every trough: Trough {
    @within_reach.has(trough)
      == (shared.has(trough) and (gained.has(trough) or (old @within_reach).has(trough)))
  }

  @within_reach = shared.filter(trough => gained.has(trough) or @within_reach.has(trough))
}

// Makes a trough its own haunt, if that was within its reach through an animal that's now gone.
pub fn Watch.inherit(edit self, from: Haunts, trough: Trough, day: Day) {
  if @within_reach.has(trough) { @haunts.inherit(from, trough, day) }
}

// `elsewhere` is the water of any other part of its group that it may have gone with. That counts
// for the rest of this absence, and no longer.
pub fn Watch.add_absent_day(edit self, day: Day, group_drank: Bool, elsewhere: [Trough]) {
  claim @absent_days.size == old @absent_days.size + 1
  claim @absent_days.last() is some(added) and added.day == day and added.group_drank == group_drank

  // A trough counts just if it's a haunt, is within its reach, is in `elsewhere`, last read it,
  // or counted the day before. No haunt counts during a long stay in the yards.
  claim every trough: Trough {
    @absent_days[@absent_days.size - 1].troughs.has(trough)
      == ((@haunts.has(trough) and not @is_long_yarded)
        or @within_reach.has(trough)
        or elsewhere.has(trough)
        or (@last_read is some(last) and last.trough == trough)
        or ((old @absent_days).last() is some(before) and before.troughs.has(trough)))
  }

  earlier = @absent_days.last()?.troughs else []
  haunts = if @is_long_yarded { [] } else { @haunts.troughs() }
  var troughs = Set.of(haunts + @within_reach + elsewhere + earlier).keys()

  // A yard is never a haunt, but an animal that hasn't been seen to leave one may still be in it.
  if @last_read is some(last) { troughs.push_unique(last.trough) }
  @absent_days.push(AbsentDay { day, group_drank, troughs })
}

pub fn Watch.absence(self, back: Day?) -> Absence? {
  claim if result is some(absence) { absence.has_last_trough() and absence.back == back }

  if @absent_days.is_empty() { none } else { @absence_of(@absent_days, back) }
}

// The days that it has been absent before this one, even if there are none.
pub fn Watch.absence_before(self, day: Day) -> Absence? {
  @absence_of(@absent_days.filter(absent => absent.day < day), back: none)
}

fn Watch.absence_of(self, take days: List<AbsentDay>, back: Day?) -> Absence? {
  last = try @last_read
  Absence {
    animal: last.animal,
    group: @belonging.group,
    judged_by: @belonging.judged_by,
    last_read: last.time,
    last_trough: last.trough,
    habit: @skips.habit(),
    days,
    back,
  }
}
