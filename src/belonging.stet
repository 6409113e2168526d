// Follows which group an animal is judged by, as groups merge, end and form again.
import ./calendar { Day }
import ./history { History }
import ./readings { Animal }
import ./roster { Group }

// The groups on the log's day at `at`.
pub data GroupDay {
  at: Int,
  day: Day,
  members: Map<Group, List<Animal>>,
  successors: Map<Group, Group>,
}

// What has become of a group by this day, unless it has ended.
fn GroupDay.went_on_as(self, group: Group?) -> Group? {
  first = try group
  latest = @successors.get(first) else first
  if @members.has(latest) { latest } else { none }
}

pub type Belonging {
  // This is kept when it leaves, since a sick animal often drinks alone first.
  pub readonly group: Group? = none,
  pub readonly judged_by: Group? = none,  // what has become of `mob`, while that lasts
  mob: Group? = none,  // its group, or the one that took its place
  last_read_in: (Group, Int, Day)? = none,  // `judged_by` at its last reading, and when that was
  heirs: List<Group>? = none,  // the groups that those formed later, once that's needed
}

pub fn Belonging.new() -> Belonging { Belonging {} }

pub fn Belonging.add_day(
  edit self,
  history: History,
  today: GroupDay,
  animal: Animal,
  was_read: Bool,
) {
  if history.rosters[today.at].group_of[animal] is some(group) {
    @group = group
    @mob = group
  }

  // A long outage can end a group, though its animals never parted.
  if today.went_on_as(@mob) is none and @last_read_in is some((group, at, day)) {
    heirs = @heirs.take() else history.formed_again(group, at, day)
    @mob = heirs.first_where(heir => today.went_on_as(heir) is not none) else @mob
    @heirs = heirs
  }

  @judged_by = today.went_on_as(@mob)
  if was_read {
    @last_read_in = @judged_by.map(group => (group, today.at, today.day))
    @heirs = none
  }
}
