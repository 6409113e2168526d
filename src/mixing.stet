// Finds the visits at which two groups met, and the water that each had before.
// Groups are brought to a yard, so a visit there is neither a meeting nor a part of their water.
import ./calendar { Day }
import ./party { window_days }
import ./ranch { Ranch }
import ./readings { Animal, Trough }
import ./roster { Group, Roster }
import ./visits { Visit, visits_on }

// Meetings of the same two groups that are further apart than this belong to different mixings.
const max_days_between_meetings = 7

// A group's home troughs are those where it did a tenth of its drinking on its last three days.
const home_days = 3
const home_share_divisor = 10

// A mob that gets through a fence may keep to itself at first, so separate water is looked for up
// to this many days before a meeting.
const max_days_back = 7

pub data Meeting {
  visit: read Visit,
  animals: (List<Animal>, List<Animal>),  // from each of the two groups
  members: Members,                       // of every group, as that day began
}

// A day's meetings all share this.
type Members = Frozen<Map<Group, List<Animal>>>

pub type Homes = (List<Trough>, List<Trough>)

// Where the animals of one morning's groups drank on earlier days. Many groups may meet that day,
// so what's been worked out for one meeting is kept for the rest.
type Past {
  visits: [Visit],
  yards: [Trough],
  days: [Day],
  roster: read Roster,
  drinks: Map<Day, Map<Group, Map<Trough, Int>>> = Map(),
  homes: Map<(Group, Int), List<Trough>> = Map(),  // by the day that they're judged on
}

// A spell of meetings between two groups.
pub data Mixing {
  groups: (Group, Group),   // the lower number is first
  homes: Homes,             // where each drank before they met
  meetings: List<Meeting>,  // in order of time, and never empty
}

pub fn Mixing.first_day(self) -> Day { @meetings[0].visit.day }

pub fn Mixing.last_day(self) -> Day { @meetings[@meetings.size - 1].visit.day }

// Whether a meeting on this day, from these homes, belongs to the mixing. One that can't suggest a
// fence ends once the groups have had separate water, or it would hide the next one.
fn Mixing.goes_on(self, day: Day, homes: Homes) -> Bool {
  day - @last_day() <= max_days_between_meetings
    and (are_separate(@homes) or not are_separate(homes))
}

pub fn are_separate(homes: Homes) -> Bool {
  not homes.0.is_empty() and not homes.1.is_empty() and not homes.0.any(each => homes.1.has(each))
}

// Returns every mixing, in order of its first meeting.
pub fn find_mixings(ranch: Ranch) -> List<Mixing> {
  claim every mixing in result { mixing.is_outside(ranch.yards) }

  Ranch { log, visits, history, yards, .. } = ranch
  var mixings = List<Mixing>(), latest = Map<(Group, Group), Size>()
  for at, day in log.days {
    // These are the groups as the day began, so the meetings that confirm a merge are listed too.
    roster = history.morning_roster(at, day)
    var past = Past { visits, yards, days: log.days, roster }
    members = Frozen.of(roster.groups(log.animals()))
    for visit in visits_on(visits, day) {
      if yards.has(visit.trough) { continue }
      for (groups, meeting) in meetings_at(visit, roster, members) {
        homes = past.homes_at_meeting(groups, day)
        if latest.get(groups) is some(open) and mixings[open].goes_on(day, homes) {
          mixings[open].meetings.push(meeting)
        } else {
          latest[groups] = mixings.size
          mixings.push(Mixing { groups, homes, meetings: [meeting] })
        }
      }
    }
  }

  mixings
}

pub spec fn Mixing.is_outside(self, yards: [Trough]) -> Bool {
  every meeting in @meetings { not yards.has(meeting.visit.trough) }
}

fn meetings_at(visit: Visit, roster: Roster, members: Members) -> List<((Group, Group), Meeting)> {
  from visit
  claim every pair in result { pair.1.visit.trough == visit.trough }

  present = roster.groups(visit.animals)
  groups = present.keys().sorted()
  var meetings = List<((Group, Group), Meeting)>()
  for at, first in groups {
    for second in groups[at + 1..] {
      animals = (present[first], present[second])
      meetings.push(((first, second), Meeting { visit, animals, members }))
    }
  }

  meetings
}

// The latest separate water that the groups had, or failing that, their water as they met.
fn Past.homes_at_meeting(edit self, groups: (Group, Group), day: Day) -> Homes {
  for days_back in 0..=max_days_back {
    homes = (@home(groups.0, day - days_back), @home(groups.1, day - days_back))
    if are_separate(homes) { return homes }
  }

  (@home(groups.0, day), @home(groups.1, day))
}

// The group's home troughs as this day began.
fn Past.home(edit self, group: Group, day: Int) -> List<Trough> {
  if @homes.get((group, day)) is some(known) { return known }
  earlier = @days[..@days.partition_point(each => each < day)].last_items(window_days)
  var drinks = Map<Trough, Int>(), drinking_days = 0
  for _, each in reverse earlier {
    if drinking_days == home_days { break }
    if not @drinks.has(each) {
      @drinks[each] = count_drinks(visits_on(@visits, each), @roster, @yards)
    }

    own = @drinks[each].get(group) else continue
    for trough, head in own { drinks.get_or_insert(trough, 0) += head }
    drinking_days += 1
  }

  total = drinks.values().sum()
  home = drinks.filter((_, count) => count * home_share_divisor >= total).keys()
  @homes[(group, day)] = home
  home
}

fn count_drinks(visits: [Visit], roster: Roster, yards: [Trough]) -> Map<Group, Map<Trough, Int>> {
  var drinks = Map<Group, Map<Trough, Int>>()
  for visit in visits {
    if yards.has(visit.trough) { continue }
    for group, members in roster.groups(visit.animals) {
      drinks.get_or_insert(group, Map()).get_or_insert(visit.trough, 0) += members.size
    }
  }

  drinks
}
