// Whose troughs excuse an animal once its group has parted.
import server/scenarios { run_command }
import ./main { printed, with_book, with_log }
import ./sketch { csv_of, times }
import ./strays { all, said_of, strays_in, without_d }

test "an animal that was unread during a split is excused by either part's trough, just that once" {
  split = times(3, "n:abcdpqx") + times(3, "n:abcd s:pq") + times(4, all)
  expect said_of("x", split) == ["x silent s"]
  expect said_of("x", split + times(3, "n:abcdx") + times(3, all)) == ["x overdue 15"]
}

test "a trough that the leavers used while they still drank with the rest is the whole group's" {
  days = times(3, "n:abcdpq") + ["n:abcdpq s:pq"] + times(3, "n:abcd s:pq") + times(3, without_d)
  expect said_of("d", days) == ["d silent s"]
}

test "one of a draft that's sold before the split is confirmed doesn't give the rest its trough" {
  date = each(5, 6)
  days = times(3, "n:abcdpqr") + times(date - 4, "n:abcd s:pqr") + times(7 - date, "n:abcd s:pq")
  found = strays_in(days + times(3, without_d), book: ["{date} r sold"])
  expect found.has("d overdue 8")
}

test "a draft that comes back is still excused by its holding paddock, and the rest aren't" {
  // It may have been the whole mob's paddock, until a few days before.
  start = times(3, each("n:abcdpqr", "s:abcdpqr")) + times(2, "n:abcdpqr")
  days = start + times(3, "n:abcd s:pqr") + ["s:pqr n:abcdpqr"] + times(8, "n:abcdpqr")
  expect strays_in(days + times(3, "n:abcpq")) == ["d overdue 19", "r silent s"]
}

test "if the rest join a draft, its paddock's dead reader excuses them, even after a sale" {
  apart = times(3, "n:abcdpqr") + times(2, "n:abcd s:pqr e:pqr") + ["n:abcd s:pqr"]
  joined = apart + times(5, "n: s:abcdpqr")
  expect strays_in(joined + times(3, "n: s:abcpqr")) == ["d silent e"]

  sold = joined + times(2, "n: s:abcd") + times(3, "n: s:abc")
  expect strays_in(sold, book: ["12 p sold", "12 q sold", "12 r sold"]) == ["d silent e"]
}

test "a newcomer keeps its group's dead reader while those that were seen at it are leaving" {
  days = times(3, "n:ab e:ab") + times(4, "n:abpqr") + ["n:pqr s:ab"] + times(4, "n:pq s:ab")
  expect strays_in(days) == ["r silent e"]
}

test "an animal that was unread during a split is excused by a dead reader beside the other part"
    with scenarios {
  days = times(3, "north:ABCDX south:PQR east:PQR")
    + times(3, "north:ABCDXPQR south:")
    + times(4, "north:ABCD south:PQR")
  with_log(csv_of(days, minutes_apart: 1), () => {
    expect run_command("strays log.csv") == printed("""
      Overdue: none

      Unread, but unconfirmed:
        Tag  Group  Last read         At     Status
        X    G1     2026-03-06 06:04  north  silent reader at east

      Were overdue, and came back: none
      """)
  })
}

test "a holding paddock excuses the whole mob once the draft has used it beside the mob's water"
    with scenarios {
  days = times(3, "north:ABCDPQR")
    + times(3, "north:ABCD hold:PQR")
    + times(2, "north:ABCD hold:PQR north:PQR")
    + times(4, "north:ABCDPQR")
    + times(3, "north:ABCPQR")
  with_log(csv_of(days, minutes_apart: 1), () => {
    expect run_command("strays log.csv") == printed("""
      Overdue: none

      Unread, but unconfirmed:
        Tag  Group  Last read         At     Status
        D    G1     2026-03-12 06:03  north  silent reader at hold

      Were overdue, and came back: none
      """)
  })
}

test "a draft's holding paddock excuses only an animal that may have gone with it" with scenarios {
  days = times(4, "north:ABCDEFPQRX")
    + times(3, "north:ABCDEF hold:PQR")
    + times(8, "north:ABCDEF")
    + times(4, "north:BCDEF")
  with_book(days, ["8 P sold", "8 Q sold", "8 R sold"], () => {
    expect run_command("--book book.csv strays log.csv") == printed("""
      Overdue:
        Tag  Group  Last read         At     Status
        A    G1     2026-03-15 06:00  north  overdue since 2026-03-17

      Unread, but unconfirmed:
        Tag  Group  Last read         At     Status
        X    G1     2026-03-04 06:09  north  silent reader at hold

      Were overdue, and came back: none

      Sold or dead:
        Tag  Group  Last read         At    Status
        P    G2     2026-03-07 07:00  hold  sold 2026-03-08
        Q    G2     2026-03-07 07:01  hold  sold 2026-03-08
        R    G2     2026-03-07 07:02  hold  sold 2026-03-08
      """)
  })
}

// Who leaves the mob of a to h, for the paddock at s. Another mob may be there already.
table Leaving | leavers: Str | hosts: Str {
  splits_off  | "pqr"        | ""
  moves       | "pqr"        | "uvwxyz"
  one_moves   | "p"          | "uvwxyz"
  leaves      | "p"          | ""
}

// The leavers may come back, or they and their hosts may go on to w.
type Sequel = stay_away | come_back | go_on
type DaysApart = Int where 3 <= it <= 10
type DaysUnseen = Int where 0 <= it <= 3
type DaysLater = Int where 0 <= it <= 10

// At first the reader at n may be dead, which delays the date that the history gives the parting.
data Separation { leaving: Leaving, unseen: DaysUnseen, apart: DaysApart }

fn Separation.days(self) -> List<Text> {
  away = "s:{@leaving.leavers}{@leaving.hosts}"
  hosts = if @leaving.hosts.is_empty() { "" } else { "s:{@leaving.hosts}" }
  var days = times(3, "n:abcdefgh{@leaving.leavers} {hosts}")
  days.grow_by(@unseen, away)
  days.grow_by(@apart, "n:abcdefgh {away}")
  days
}

test "however a group parts, the other part's trough holds back no alarm of one that stayed" (
  separation: Separation,
  sequel: Sequel,
  later: DaysLater,
) {
  leaving = separation.leaving
  after = match sequel {
    :stay_away => "n:abcdefgh"
    :come_back => "n:abcdefgh{leaving.leavers}"
    :go_on => "n:abcdefgh w:{leaving.leavers}{leaving.hosts}"
  }

  var days = separation.days()
  days.grow_by(later, after)
  days.grow_by(3, after.replace("a", ""))
  expect said_of("a", days) == ["a overdue {days.size - 1}"]
}

test "one that stayed is overdue even if lost while its group parts, unless unread all along" (
  leaving: Leaving,
) {
  days = Separation { leaving, unseen: 0, apart: 3 }.days() + times(3, "n:abcdefgh")
  last_read = each(3, 4, 5)
  lost = days[..last_read] + days[last_read..].map(visits => visits.replace("a", ""))

  // The reader at s works for two whole days if there are hosts, so ask for three.
  expect said_of("a", lost, needed: 3)
    == [if last_read == 3 { "a silent s" } else { "a overdue {last_read + 3}" }]
}

test "a trough that only those who stayed have used holds back no alarm of one that left" (
  separation: Separation,
) {
  // The rest go to e as the leavers go to s. Both n and s are heard from throughout.
  var days = separation.days().map(visits => visits.replace("n:abcdefgh s:", "e:abcdefgh s:"))
  away = "s:{separation.leaving.leavers}{separation.leaving.hosts}"
  days.grow_by(3, "w:abcdefgh {away.replace("p", "")}")
  heard = days.map(visits => "{visits} n: s:")
  expect said_of("p", heard) == ["p overdue {days.size - 1}"]
}
