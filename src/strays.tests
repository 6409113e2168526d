import ./sketch { csv_of, day, load_csv, ranch_of, rounds, times }
import ./wording { trough_list }

// Returns each stray, such as "d overdue 5" or "d silent n", apart from the sold and the dead.
pub fn strays_in(
  days: [Text],
  needed: MissedDays = 2,
  book: List<Text>? = none,
  yards: [Text] = [],
) -> List<Text> {
  ranch = ranch_of(days, book, yards)
  find_strays(ranch, needed).filter_map(stray => {
    status = match stray.status {
      :overdue(since) => "overdue {since - day(0)}"
      :silent_readers(troughs) => "silent {trough_list(ranch.log, troughs)}"
      :usually_skips(habit) => "skips {habit}"
      :group_away => "group away"
      :group_broke_up => "broke up"
      :no_group => "no group"
      :gone(_, _) => return none
    }

    back = if stray.absence.back is some(returned) { " back {returned - day(0)}" } else { "" }
    "{ranch.log.tags[stray.absence.animal]} {status}{back}"
  })
}

pub const all = "n:abcd"
pub const without_d = "n:abc"

pub type Health = working | dead
pub type FewMissedDays = Int where 2 <= it <= 9

test "an animal is overdue after two whole days that its group drank without it" {
  expect strays_in(times(3, all) + times(2, without_d)) == []
  expect strays_in(times(3, all) + times(3, without_d)) == ["d overdue 5"]
  expect strays_in(times(3, all) + times(30, without_d)) == ["d overdue 5"]
  expect strays_in(times(3, all) + times(5, without_d), needed: 4) == ["d overdue 7"]
  expect strays_in(times(2, all) + times(3, without_d)) == ["d overdue 4"]
}

test "a stray that came back stays on record" {
  expect strays_in(times(3, all) + times(2, without_d) + [all]) == ["d overdue 5 back 6"]
}

test "single missed days never add up" {
  expect strays_in(times(3, all) + rounds(9, [without_d, all]) + [without_d]) == []
}

pub fn said_of(tag: Str, days: [Text], needed: MissedDays = 2) -> List<Text> {
  strays_in(days, needed).filter(stray => stray.starts_with(tag))
}

test "an absence starts from the day's last reading" {
  ranch = ranch_of(times(3, "n:abcd e:abcd") + times(3, "n:abc e:abc"))
  found = find_strays(ranch, 2)
  expect found.map(stray => ranch.log.troughs[stray.absence.last_trough]) == ["e"]
}

test "a reading with a wild date makes nobody overdue" {
  wild = "0000-01-01 00:00,n,a\n9999-12-31 23:59,n,b\n"
  ranch = Ranch(load_csv(csv_of(times(3, all)) + wild), 10m, 3)
  strays = find_strays(ranch, 2)
  expect strays.size == 3 and strays.all(stray => stray.status is :silent_readers(_))
}

type Cow = a | b | c | d

test "whatever is read, an overdue animal was unread for two days, and no absent one is hidden" (
  later: List<(List<Cow>, List<Cow>)>,
) {
  read_on = List.filled(3, (Cow.all.list(), List<Cow>())) + later
  days = read_on.map(((north, east)) => {
    east_visit = if east.is_empty() { "" } else { "e:" + east.map(cow => cow.name).join("") }
    "n:{north.map(cow => cow.name).join("")} {east_visit}"
  })

  found = strays_in(days)
  for cow in Cow.all {
    unread = read_on.map(((north, east)) => if north.has(cow) or east.has(cow) { "r" } else { "-" })
    own = found.filter(stray => stray.starts_with(cow.name))
    expect own.any(stray => not stray.contains("back")) == unread.join("").ends_with("---")
    if not own.is_empty() { expect unread.join("").contains("--") }
  }
}

test "a yard that an animal or its group has been through holds back no alarm" {
  through = each("yard:abcd n:abcd", "yard:ab n:cd", "yard:d n:abcd")
  days = times(3, all) + [through] + times(3, without_d)
  expect strays_in(days) == ["d silent yard"]
  expect strays_in(days, yards: ["yard"]) == ["d overdue 6"]
}

test "a yard holds back no alarm if an animal turns up there, or its group goes through meanwhile" {
  missing = times(3, all) + times(3, "n: yard:abc")
  expect strays_in(missing, yards: ["yard"]) == ["d overdue 5"]
  expect strays_in(times(3, all) + times(3, without_d) + ["n:abc yard:d"], yards: ["yard"])
    == ["d overdue 5 back 7"]
}

test "a silent yard hides no day on which the group drank" {
  habit = times(3, "yard:abcd n:abcd") + rounds(2, [without_d, without_d, all])
  days = habit + rounds(2, [without_d, all]) + times(5, without_d)
  expect strays_in(days, yards: ["yard"]).last() == "d overdue 17"
}

test "a paddock that a mob has left isn't kept by a yard that it goes on using" {
  days = times(3, "yard:abcd e:abcd") + times(8, "yard:abcd n:abcd") + times(3, "yard:abc n:abc")
  expect strays_in(days, yards: ["yard"]) == ["d overdue 13"]
}

test "a yard doesn't pass one mob's old trough to another that it merges with there" {
  before = times(3, "yard:abcd yard:wxyz n:abcd s:wxyz")
  merged = before + times(3, "yard:abcdwxyz") + ["n:abcdwxyz"]
  expect strays_in(merged + times(3, "n:abcwyz"), yards: ["yard"]) == ["d overdue 9", "x silent s"]
}

test "an animal that was last read at a yard may still be in it, so that reader has to work" {
  drafted = times(3, all) + ["n:abc yard:d"]
  expect strays_in(drafted + times(each(3, 30), without_d), yards: ["yard"]) == ["d silent yard"]
  expect strays_in(drafted + times(3, without_d) + [each(all, "n:abc yard:d")], yards: ["yard"])
    == []
  expect strays_in(drafted + times(3, "n:abc yard:"), yards: ["yard"]) == ["d overdue 6"]
}

test "days that an animal may have spent unread in a yard don't shorten its habit" {
  habit = times(3, all) + rounds(3, [without_d, all])
  days = habit + [without_d, "yard:abcd", "n:", "yard:abcd", "n:", all] + times(3, without_d)
  expect strays_in(days, yards: ["yard"]) == ["d skips 1"]
}

test "a stay in the yards doesn't make a group forget its paddock's dead reader" {
  paddock = times(3, "n:abcd e:abcd")
  away = each(times(10, "yard:abcd"), times(10, "s:") + ["yard:abcd"])
  expect strays_in(paddock + away + [all] + times(3, without_d), yards: ["yard"]) == ["d silent e"]
}

test "a group that goes from the yards to wholly different water forgets its old paddock" {
  days = times(3, "n:abcd e:abcd") + times(10, "yard:abcd") + ["w:abcd"] + times(3, "w:abc")
  expect strays_in(days, yards: ["yard"]) == ["d overdue 16"]
}

test "the paddock doesn't excuse an animal once its group has been yarded for over a week" {
  missing = times(3, "yard:abc")
  expect strays_in(times(3, all) + times(7, "yard:abcd") + missing, yards: ["yard"])
    == ["d silent n"]
  expect strays_in(times(3, all) + times(8, "yard:abcd") + missing, yards: ["yard"])
    == ["d overdue 13"]
}

test "the paddock excuses an animal again once its group is let out of the yards" {
  days = times(3, "n:abcd e:abcd") + times(8, "yard:abcd") + times(3, "n:abc yard:")
  expect strays_in(days, yards: ["yard"]) == ["d silent e, n"]
}
