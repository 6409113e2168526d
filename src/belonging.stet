// Follows which group an animal is judged by, as groups merge, end and form again.
import ./calendar { Day }
import ./group_day { GroupDay }
import ./ranch { Ranch }
import ./readings { Animal }
import ./roster { Group }

pub type Belonging {
  // This is kept when it leaves, since a sick animal often drinks alone first.
  pub readonly group: Group? = none,
  pub readonly judged_by: Group? = none,  // what has become of `mob`, while that lasts
  mob: Group? = none,                     // its group, or the one that took its place
  last_company: Company? = none,
}

// The group that an animal was judged by on the day that it was last read.
data Company {
  group: Group,
  day: Day,
  heirs: List<Group>? = none,  // these take a search, so they're only found once they're needed
}

pub fn Belonging.new() -> Belonging { Belonging {} }

pub fn Belonging.add_day(edit self, ranch: Ranch, today: GroupDay, animal: Animal, was_read: Bool) {
  if today.roster.group_of[animal] is some(group) {
    @group = group
    @mob = group
  }

  // A long outage can end a group, though its animals never parted.
  if today.went_on_as(@mob) is none and edit @last_company is some(company) {
    @mob = company.heir_on(ranch, today) else @mob
  }

  @judged_by = today.went_on_as(@mob)
  if was_read {
    @last_company = @judged_by.map(group => Company { group, day: today.day })
  }
}

// The first group that it formed again, of those that are there today.
fn Company.heir_on(edit self, ranch: Ranch, today: GroupDay) -> Group? {
  if @heirs is none { @heirs = @formed_again(ranch) }
  @heirs?.first_where(heir => today.went_on_as(heir) is not none)
}

// The groups that over half of it formed later.
fn Company.formed_again(self, ranch: Ranch) -> List<Group> {
  group_of = ranch.history.rosters[ranch.log.position_of(@day)].group_of
  size = group_of.items.count(own => own == @group)
  ranch.history.changes.filter_map(change => {
    :formed(heir) = change.kind else return none
    founders = change.animals.count(animal => group_of[animal] == @group)
    if change.day > @day and founders * 2 > size { heir } else { none }
  })
}
