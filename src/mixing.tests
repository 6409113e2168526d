import ./ranch { Ranch }
import ./sketch { day, log_of, times }

// Returns each mixing after three days of `before`, such as "4-6 3 fence": its days, how many
// meetings it has, and the verdict.
fn mixings_after(before: Str, days: [Str]) -> List<Text> {
  ranch = Ranch(log_of(times(3, before) + days), 10m, 3)
  find_mixings(ranch.log, ranch.visits, ranch.history).map(mixing => {
    span = "{mixing.first_day() - day(0)}-{mixing.last_day() - day(0)}"
    "{span} {mixing.meetings.size} {mixing.verdict()}"
  })
}

const fenced = "n:abcd s:wxyz"
const neighbors = "n:abcd n:wxyz"

test "groups with separate water that start to meet suggest a broken fence, before they merge" {
  expect mixings_after(fenced, times(2, "s:abcdwxyz")) == ["4-5 2 fence"]
  expect mixings_after(fenced, times(9, "s:abcdwxyz")) == ["4-6 3 fence"]
}

test "so does a trickle of animals that never merges the groups" {
  expect mixings_after(fenced, ["n:bcd s:awxyz", fenced, "n:abcdz s:wxy"]) == ["4-6 2 fence"]
}

test "a single day's contact is listed, and suggests nothing" {
  expect mixings_after(fenced, ["s:awxyz s:awxyz n:bcd", fenced]) == ["4-4 2 one_day"]
}

test "groups that already shared a trough have no fence to break" {
  expect mixings_after(neighbors, times(3, "n:abcdwxyz")) == ["4-6 3 shared_water"]
}

test "meetings more than a week apart are separate mixings" {
  met = "s:abcdwxyz"
  expect mixings_after(fenced, [met] + times(6, fenced) + [met]) == ["4-11 2 fence"]
  expect mixings_after(fenced, [met] + times(7, fenced) + [met])
    == ["4-4 1 one_day", "12-12 1 one_day"]
}

test "a paddock that one group has left to the other isn't shared water" {
  rotated = times(3, "e:abcd n:wxyz")
  expect mixings_after(fenced, rotated + times(2, "n:abcdwxyz")) == ["7-8 2 fence"]
}

test "a meeting on the log's first day can't be judged" {
  ranch = Ranch(log_of(["s:abcdwxyz"] + times(2, fenced)), 10m, 3)
  expect find_mixings(ranch.log, ranch.visits, ranch.history).map(each => each.verdict())
    == [:unknown]
}

test "an animal that was unread during a split, and turns up in the new group, broke no fence" {
  split = times(3, "n:abcd s:xy")
  expect mixings_after("n:abcdxyz", split + times(4, "n:abcd s:xyz")) == ["7-9 3 unplaced"]
  expect mixings_after("n:abcdxyz", split + times(2, "n:bcd s:axyz")) == ["7-8 2 fence"]
}
