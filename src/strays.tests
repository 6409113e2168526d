// Who is listed as a stray, and how the page shows it. The finer rules are tested beside their own
// modules, with the helpers here.
import server/scenarios { run_command }
import ./main { printed, with_log }
import ./sketch { csv_of, day, load_csv, ranch_of, rounds, times }
import ./wording { trough_list }

// Returns each stray, such as "d overdue 5" or "d silent n", apart from the sold and the dead.
pub fn strays_in(
  days: [Text],
  needed: MissedDays = 2,
  book: List<Text>? = none,
  yards: [Text] = [],
) -> List<Text> {
  ranch = ranch_of(days, book, yards)
  find_strays(ranch, needed).filter_map(stray => {
    status = match stray.status {
      :overdue(since) => "overdue {since - day(0)}"
      :silent_readers(troughs) => "silent {trough_list(ranch.log, troughs)}"
      :usually_skips(habit) => "skips {habit}"
      :group_away => "group away"
      :group_broke_up => "broke up"
      :no_group => "no group"
      :gone(_, _) => return none
    }

    back = if stray.absence.back is some(returned) { " back {returned - day(0)}" } else { "" }
    "{ranch.log.tags[stray.absence.animal]} {status}{back}"
  })
}

pub fn said_of(tag: Str, days: [Text], needed: MissedDays = 2) -> List<Text> {
  strays_in(days, needed).filter(stray => stray.starts_with(tag))
}

pub const all = "n:abcd"
pub const without_d = "n:abc"

pub type Health = working | dead
pub type FewMissedDays = Int where 2 <= it <= 9

test "an animal is overdue after two whole days that its group drank without it" {
  expect strays_in(times(3, all) + times(2, without_d)) == []
  expect strays_in(times(3, all) + times(3, without_d)) == ["d overdue 5"]
  expect strays_in(times(3, all) + times(30, without_d)) == ["d overdue 5"]
  expect strays_in(times(3, all) + times(5, without_d), needed: 4) == ["d overdue 7"]
  expect strays_in(times(2, all) + times(3, without_d)) == ["d overdue 4"]
}

test "a stray that came back stays on record" {
  expect strays_in(times(3, all) + times(2, without_d) + [all]) == ["d overdue 5 back 6"]
}

test "single missed days never add up" {
  expect strays_in(times(3, all) + rounds(9, [without_d, all]) + [without_d]) == []
}

test "an absence starts from the day's last reading" {
  ranch = ranch_of(times(3, "n:abcd e:abcd") + times(3, "n:abc e:abc"))
  found = find_strays(ranch, 2)
  expect found.map(stray => ranch.log.troughs[stray.absence.last_trough]) == ["e"]
}

test "a reading with a wild date makes nobody overdue" {
  wild = "0000-01-01 00:00,n,a\n9999-12-31 23:59,n,b\n"
  ranch = Ranch(load_csv(csv_of(times(3, all)) + wild), 10m, 3)
  strays = find_strays(ranch, 2)
  expect strays.size == 3 and strays.all(stray => stray.status is :silent_readers(_))
}

test "strays tells the overdue from those behind a silent reader" with scenarios {
  days = times(3, "n:abcd s:xy") + times(2, "n:abd") + times(3, "n:abc")
  with_log(csv_of(days), () => {
    expect run_command("strays log.csv") == printed("""
      Overdue:
        Tag  Group  Last read         At  Status
        d    G1     2026-03-05 06:00  n   overdue since 2026-03-07

      Unread, but unconfirmed:
        Tag  Group  Last read         At  Status
        x    G2     2026-03-03 07:00  s   silent reader at s
        y    G2     2026-03-03 07:00  s   silent reader at s

      Were overdue, and came back:
        Tag  Group  Last read         At  Status
        c    G1     2026-03-03 06:00  n   overdue since 2026-03-05, back 2026-03-06
      """)

    expect run_command("strays log.csv --missed-days 3").stdout.starts_with("Overdue: none\n")
    expect run_command("strays log.csv --missed-days 1").exit_code == 2
  })
}

test "an animal with no group, or whose group stayed away, is shown with that reason"
    with scenarios {
  with_log(csv_of(times(3, "n:abcd n:q") + times(3, "n:a")), () => {
    expect run_command("strays log.csv") == printed("""
      Overdue: none

      Unread, but unconfirmed:
        Tag  Group  Last read         At  Status
        b    G1     2026-03-03 06:00  n   most of its group stayed away too
        c    G1     2026-03-03 06:00  n   most of its group stayed away too
        d    G1     2026-03-03 06:00  n   most of its group stayed away too
        q    -      2026-03-03 07:00  n   never in a group

      Were overdue, and came back: none
      """)

    expect run_command("report log.csv").stdout.contains("""
      Overdue: none

      Unread, but unconfirmed:
        3 head of G1, last read 2026-03-03, most of its group stayed away too: b c d
        1 head, last read 2026-03-03, never in a group: q

      """)
  })
}

test "strays gives each unconfirmed animal its own reason" with scenarios {
  days = times(3, "north:ABCD south:PQ south:Z")
    + times(3, "north:ABCD south:P south:Q south:Z")
    + times(3, "north:A south:P")
  with_log(csv_of(days, minutes_apart: 1), () => {
    expect run_command("strays log.csv") == printed("""
      Overdue: none

      Unread, but unconfirmed:
        Tag  Group  Last read         At     Status
        B    G1     2026-03-06 06:01  north  most of its group stayed away too
        C    G1     2026-03-06 06:02  north  most of its group stayed away too
        D    G1     2026-03-06 06:03  north  most of its group stayed away too
        Q    G2     2026-03-06 08:00  south  its group has broken up
        Z    -      2026-03-06 09:00  south  never in a group

      Were overdue, and came back: none
      """)
  })
}

type Cow = a | b | c | d

test "whatever is read, an overdue animal was unread for two days, and no absent one is hidden" (
  later: List<(List<Cow>, List<Cow>)>,
) {
  read_on = List.filled(3, (Cow.all.list(), List<Cow>())) + later
  days = read_on.map(((north, east)) => {
    east_visit = if east.is_empty() { "" } else { "e:" + east.map(cow => cow.name).join("") }
    "n:{north.map(cow => cow.name).join("")} {east_visit}"
  })

  found = strays_in(days)
  for cow in Cow.all {
    unread = read_on.map(((north, east)) => if north.has(cow) or east.has(cow) { "r" } else { "-" })
    own = found.filter(stray => stray.starts_with(cow.name))
    expect own.any(stray => not stray.contains("back")) == unread.join("").ends_with("---")
    if not own.is_empty() { expect unread.join("").contains("--") }
  }
}
