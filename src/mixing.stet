// Finds the visits at which two groups met, and judges whether they suggest a broken fence.
// Groups are brought to a yard, so a visit there is neither a meeting nor a part of their water.
import ./calendar { Day }
import ./history { History }
import ./party { window_days }
import ./ranch { Ranch }
import ./readings { Animal, Log, Trough }
import ./rejoining { Trails, is_rejoining }
import ./roster { Group, Roster }
import ./visits { Visit, visits_on }

// Meetings of the same two groups that are further apart than this belong to different mixings.
const max_days_between_meetings = 7

// A group's home troughs are those where it did a tenth of its drinking on its last three days.
const home_days = 3
const home_share_divisor = 10

// A mob that gets through a fence may keep to itself at first, so separate water is looked for up
// to this many days before a meeting.
const max_days_back = 7

pub data Meeting {
  visit: read Visit,
  animals: (List<Animal>, List<Animal>),  // from each of the two groups
}

type Homes = (List<Trough>, List<Trough>)

// Where the animals of one morning's groups drank on earlier days. Many groups may meet that day,
// so what's been worked out for one meeting is kept for the rest.
type Past {
  visits: [Visit],
  yards: [Trough],
  days: [Day],
  roster: read Roster,
  drinks: Map<Day, Map<Group, Map<Trough, Int>>> = Map(),
  homes: Map<(Group, Int), List<Trough>> = Map(),  // by the day that they're judged on
}

// A spell of meetings between two groups.
pub data Mixing {
  groups: (Group, Group),   // the lower number is first
  homes: Homes,             // where each drank before they met
  meetings: List<Meeting>,  // in order of time, and never empty
  // unread while the second group split from the first, so left in the first, and not seen there
  // since
  unplaced: List<Animal> = [],
  is_rejoining: Bool,  // at every meeting, all the animals of one side were rejoining their mob
}

pub table Verdict | text: Str {
  fence           | "CHECK FENCE"
  one_day         | "one day only"
  shared_water    | "shared water"
  unplaced        | "only animals that were unread when they split"
  rejoining       | "only animals rejoining their mob"
  unknown         | "no earlier readings"
}

pub fn Mixing.first_day(self) -> Day { @meetings[0].visit.day }

pub fn Mixing.last_day(self) -> Day { @meetings[@meetings.size - 1].visit.day }

// Groups that had separate water and then meet on more than one day have found a way through.
pub fn Mixing.verdict(self) -> Verdict {
  // One day's contact never sends anyone to check a fence, and nor does water that both already
  // used. Rejoining takes the place of no other verdict.
  claim if result is :fence | :rejoining {
    @meetings.any(meeting => meeting.visit.day != @meetings[0].visit.day)
      and not @homes.0.is_empty()
      and not @homes.1.is_empty()
      and every trough in @homes.0 { not @homes.1.has(trough) }
  }

  // Separate water and a second day always do, unless a split excuses every meeting, or it's only
  // animals rejoining their mob.
  claim if not @homes.0.is_empty()
      and not @homes.1.is_empty()
      and @homes.0.all(trough => not @homes.1.has(trough))
      and @meetings.any(meeting => meeting.animals.0.any(each => not @unplaced.has(each)))
      and @first_day() != @last_day() {
    result == if @is_rejoining { :rejoining } else { :fence }
  }

  if @meetings.all(meeting => meeting.animals.0.all(each => @unplaced.has(each))) {
    return :unplaced
  }

  if @homes.0.is_empty() or @homes.1.is_empty() { return :unknown }
  if not are_separate(@homes) { return :shared_water }
  if @first_day() == @last_day() { return :one_day }
  if @is_rejoining { :rejoining } else { :fence }
}

// Whether a meeting on this day, from these homes, belongs to the mixing. One that can't suggest a
// fence ends once the groups have had separate water, or it would hide the next one.
fn Mixing.goes_on(self, day: Day, homes: Homes) -> Bool {
  day - @last_day() <= max_days_between_meetings
    and (are_separate(@homes) or not are_separate(homes))
}

fn are_separate(homes: Homes) -> Bool {
  not homes.0.is_empty() and not homes.1.is_empty() and not homes.0.any(each => homes.1.has(each))
}

// Returns every mixing, in order of its first meeting.
pub fn find_mixings(ranch: Ranch) -> List<Mixing> {
  // CHECK FENCE needs meetings, so groups that come together only at a yard never raise it.
  claim every mixing in result { mixing.is_outside(ranch.yards) }

  Ranch { log, visits, history, yards, .. } = ranch
  var mixings = List<Mixing>(), latest = Map<(Group, Group), Size>()
  trails = Trails.new(log)
  for at, day in log.days {
    // These are the groups as the day began, so the meetings that confirm a merge are listed too.
    roster = history.morning_roster(at, day)
    var past = Past { visits, yards, days: log.days, roster }
    members = roster.groups(log.animals())
    for visit in visits_on(visits, day) {
      if yards.has(visit.trough) { continue }
      for (groups, meeting) in meetings_at(visit, roster) {
        homes = past.homes_at_meeting(groups, day)
        if latest.get(groups) is some(open) and mixings[open].goes_on(day, homes) {
          mixings[open].meetings.push(meeting)
        } else {
          latest[groups] = mixings.size
          mixings.push(Mixing { groups, homes, meetings: [meeting], is_rejoining: true })
        }

        edit mixing = mixings[latest[groups]]
        mixing.is_rejoining =
          mixing.is_rejoining and mixing.was_last_rejoining(ranch, trails, members)
      }
    }
  }

  for edit mixing in mixings { mixing.unplaced = find_unplaced(log, history, mixing) }

  mixings
}

// Whether all the animals of one side were rejoining their mob at its latest meeting. `members` has
// that morning's groups.
fn Mixing.was_last_rejoining(
  self,
  ranch: Ranch,
  trails: Trails,
  members: Map<Group, List<Animal>>,
) -> Bool {
  meeting = @meetings[@meetings.size - 1]
  visit = meeting.visit
  sides = [
    (meeting.animals.0[..], @homes.0[..], @groups.1),
    (meeting.animals.1[..], @homes.1[..], @groups.0),
  ]
  sides.any(((animals, home, other)) => animals.all(animal => {
    trail = trails.up_to(animal, visit.end)
    is_rejoining(ranch, animal, trail, home, members[other], visit.day)
  }))
}

spec fn Mixing.is_outside(self, yards: [Trough]) -> Bool {
  every meeting in @meetings { not yards.has(meeting.visit.trough) }
}

fn meetings_at(visit: Visit, roster: Roster) -> List<((Group, Group), Meeting)> {
  from visit
  claim every pair in result { pair.1.visit.trough == visit.trough }

  present = roster.groups(visit.animals)
  groups = present.keys().sorted()
  var meetings = List<((Group, Group), Meeting)>()
  for at, first in groups {
    for second in groups[at + 1..] {
      meetings.push(
        ((first, second), Meeting { visit, animals: (present[first], present[second]) })
      )
    }
  }

  meetings
}

// The latest separate water that the groups had, or failing that, their water as they met.
fn Past.homes_at_meeting(edit self, groups: (Group, Group), day: Day) -> Homes {
  for days_back in 0..=max_days_back {
    homes = (@home(groups.0, day - days_back), @home(groups.1, day - days_back))
    if are_separate(homes) { return homes }
  }

  (@home(groups.0, day), @home(groups.1, day))
}

// The group's home troughs as this day began.
fn Past.home(edit self, group: Group, day: Int) -> List<Trough> {
  if @homes.get((group, day)) is some(known) { return known }
  earlier = @days[..@days.partition_point(each => each < day)].last_items(window_days)
  var drinks = Map<Trough, Int>(), drinking_days = 0
  for _, each in reverse earlier {
    if drinking_days == home_days { break }
    if not @drinks.has(each) {
      @drinks[each] = count_drinks(visits_on(@visits, each), @roster, @yards)
    }

    own = @drinks[each].get(group) else continue
    for trough, head in own { drinks.get_or_insert(trough, 0) += head }
    drinking_days += 1
  }

  total = drinks.values().sum()
  home = drinks.filter((_, count) => count * home_share_divisor >= total).keys()
  @homes[(group, day)] = home
  home
}

fn count_drinks(visits: [Visit], roster: Roster, yards: [Trough]) -> Map<Group, Map<Trough, Int>> {
  var drinks = Map<Group, Map<Trough, Int>>()
  for visit in visits {
    if yards.has(visit.trough) { continue }
    for group, members in roster.groups(visit.animals) {
      drinks.get_or_insert(group, Map()).get_or_insert(visit.trough, 0) += members.size
    }
  }

  drinks
}

// An animal that nobody saw during a split may have gone with either part. If it then turns up in
// the other one, it has crossed no fence, unless it has been read at the first one's water too.
fn find_unplaced(log: Log, history: History, mixing: Mixing) -> List<Animal> {
  split = history.changes.first_where(change => {
    change.kind == :split(mixing.groups.0, mixing.groups.1)
      and mixing.first_day() - change.day <= window_days
  }) else return []

  first_side = mixing.homes.0.filter(trough => not mixing.homes.1.has(trough))
  var placed = Set<Animal>()
  for day in log.days.filter(day => split.since <= day <= mixing.last_day()) {
    for reading in log.readings_on(day) {
      if day <= split.day or first_side.has(reading.trough) { placed.add(reading.animal) }
    }
  }

  log.animals().filter(animal => not placed.has(animal))
}
