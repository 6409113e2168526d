import ./sketch { letters, log_of, times }
import ./roster { group_name }
import ./visits { find_visits }

// Returns each day's groups, such as "G1=abc G2=xy".
fn daily_groups(days: [Str]) -> List<Text> {
  log = log_of(days)
  follow_groups(log, find_visits(log, 10m), 3).rosters.map(roster => {
    groups = roster.groups(log.animals())
    groups.map((group, members) => "{group_name(group)}={letters(log, members)}").sorted().join(" ")
  })
}

fn last_groups(days: [Str]) -> Text { daily_groups(days).last() else panic("there is a day") }

test "animals that arrive together on three days are a group, from the first of them" {
  expect last_groups(times(2, "n:abc s:xy")) == ""
  expect daily_groups(["n:a n:b"] + times(3, "n:ab s:xy n:q"))
    == ["", "G1=ab G2=xy", "G1=ab G2=xy", "G1=ab G2=xy"]
}

test "a missed reading doesn't keep an animal out of a new group" {
  expect last_groups(["n:abc", "n:ab", "n:abc"]) == "G1=abc"
}

test "a mob that comes in changing bunches is one group" {
  expect last_groups(["n:abc n:def", "n:abd n:cef", "n:ace n:bdf"]) == "G1=abcdef"
}

test "a chance meeting doesn't found one group out of two" {
  var days = times(3, "n:abc n:xyz")
  days[each(0..3)] = "n:abcxyz n:abcxyz"
  expect last_groups(days) == "G1=abc G2=xyz"
}
