// Which dead readers excuse an animal, and when a trough stops counting.
import ./sketch { times }
import ./strays { Health, all, strays_in, without_d }

test "a dead reader leaves its group unconfirmed" {
  expect strays_in(times(3, "n:ab s:xy") + times(5, "s:xy")) == ["a silent n", "b silent n"]
  expect strays_in(times(3, "n:ab s:xy") + times(5, "s:xy") + ["n:ab s:xy"]) == []
}

test "a dead reader in another paddock hides nothing" {
  expect strays_in(times(3, "n:abcd s:xy") + times(3, without_d)).has("d overdue 5")
}

test "an animal may be drinking at its group's other trough, however long that reader is dead" {
  days = times(3, "n:abcd e:abc") + times(each(0, 5, 30), all) + times(4, without_d)
  expect strays_in(days) == ["d silent e"]
}

test "a dead reader's trough isn't forgotten when both readers die and only one is mended" {
  days = times(3, "n:abcd e:abc") + times(10, "s:") + times(2, all) + times(4, without_d)
  expect strays_in(days) == ["d silent e"]
}

test "a dead reader's trough isn't forgotten while the group goes between its paddock's others" {
  days = times(3, "n:abcd w:abcd e:abcd") + times(8, "n: w:abcd") + times(8, "n:abcd w:")
  expect strays_in(days + times(3, "n:abc w:")) == ["d silent e"]
}

test "a dead reader at a trough that only the animal uses excuses it" {
  alone = times(3, all) + times(4, "n:abc e:d")
  expect strays_in(alone + times(4, without_d)) == ["d silent e"]
  expect strays_in(alone + times(4, "n:abc e:")) == ["d overdue 9"]

  // Here it only goes there once it has left, so that trough was never its group's.
  left = times(3, all) + times(3, "n:abc n:d") + ["n:abc e:d"]
  expect strays_in(left + times(4, without_d)) == ["d silent e"]
}

test "the days on which a reader died and was mended don't count" {
  expect strays_in(times(3, all) + [without_d, "s:", "s:", without_d, without_d, all]) == []
}

test "an animal that turns up at a mended reader wasn't overdue" {
  expect strays_in(times(3, all) + times(4, without_d) + ["n:abc e:d"]) == []
}

test "a heartbeat shows that an unused trough's reader works" {
  expect strays_in(times(3, "n:abcd e:abc") + times(3, "n:abc e:")) == ["d overdue 5"]
}

test "a trough is forgotten once its reader has shown for a week that the group has left it" {
  days = times(3, "n:abcd e:abc") + times(8, "n:abcd e:") + times(3, without_d)
  expect strays_in(days) == ["d overdue 13"]
}

test "a trough is forgotten a week after the group has moved paddock" {
  expect strays_in(times(3, "e:abcd") + times(8, all) + times(3, without_d)) == ["d overdue 13"]
}

test "a trough isn't forgotten before a whole week away, or a whole week of its reader working" {
  expect strays_in(times(3, "e:abcd") + times(7, all) + times(3, without_d)) == ["d silent e"]

  // This reader works for a few days after the trough's last use, and then dies.
  start = [all] + times(each(1, 2), "n:abcd e:abcd")
  end = times(5, all) + times(3, without_d)
  expect strays_in(start + times(6, "n:abcd e:") + end) == ["d silent e"]
  expect strays_in(start + times(7, "n:abcd e:") + end) == ["d overdue {start.size + 14}"]
}

test "a group that comes round to an earlier paddock has still left the last one" {
  stay = each(5, 10)
  round = times(stay, all) + times(stay, "e:abcd") + times(stay, "w:abcd")
  days = round.repeat(2) + times(8, all)
  expect strays_in(days + times(3, without_d)) == ["d overdue {days.size + 2}"]
}

test "a group that moves paddock in the middle of a day has still left the old one" {
  days = times(3, "e:abcd") + ["e:abcd n:abcd"] + times(8, all) + times(3, without_d)
  expect strays_in(days) == ["d overdue 14"]
}

test "an animal that's left behind at a move is shown, though its reader may be dead" {
  expect strays_in(times(3, "e:abcd") + times(20, without_d)) == ["d silent e, n"]
}

// In a generated day, each of four animals drinks with the others at one of its paddock's two
// troughs, or at both. A reader that's dead at the time logs nothing.
type Choice = north | east | both
data Stretch { choices: [Choice; 4], north: Health, east: Health, days: StretchDays }
type StretchDays = Int where 1 <= it <= 6

test "however the readers fail, an animal that drinks every day is never overdue" (
  stretches: List<Stretch>,
) {
  var days = times(3, "n:abcdx e:abcdx")
  for stretch in stretches {
    // A fifth animal drinks at both, so the group keeps using both troughs.
    var north = "n:x", east = "e:x"
    for at, choice in stretch.choices {
      if choice != :east { north.add(["a", "b", "c", "d"][at]) }
      if choice != :north { east.add(["a", "b", "c", "d"][at]) }
    }

    if stretch.north is :dead { north = "" }
    if stretch.east is :dead { east = "" }
    days.grow_by(stretch.days, "{north} {east} s:")
  }

  found = strays_in(days)
  expect not found.any(stray => stray.contains("overdue"))
}

// For up to a fortnight, a group uses some of its paddock's three troughs whose readers work.
data Preference { uses: [Bool; 3], days: PreferenceDays }
type PreferenceDays = Int where 1 <= it <= 14
type Preferences = List<Preference> where it.size <= 6

test "wherever a group drinks in its paddock, a dead reader there goes on excusing it" (
  preferences: Preferences,
  has_heartbeats: Bool,
) {
  var days = times(3, "n:abcd s:abcd w:abcd e:abcd")
  heartbeats = if has_heartbeats { "n: s: w:" } else { "" }
  for preference in preferences {
    var visits = "{heartbeats}"
    for at, trough in ["n", "s", "w"] {
      if preference.uses[at] { visits.add(" {trough}:abcd") }
    }

    days.grow_by(preference.days, visits)
  }

  days.grow_by(4, "n:abc s:abc w:abc")
  expect not strays_in(days).any(stray => stray.contains("overdue"))
}
