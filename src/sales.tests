// What becomes of an animal that was sold or died, and of its group.
import server/scenarios { run_command, write_file }
import ./habit { with_x, without_x }
import ./main { printed, with_book, with_log }
import ./sketch { book_of, csv_of, times }

test "the sold and the dead leave their groups, even on a date with no rows" with scenarios {
  days = times(4, "north:ABCD south:PQR east:UVW") + [""] + times(2, "north:AB east:U")
  entries: List<Text> = [
    "5 P sold", "5 Q sold", "5 R sold", "5 D sold", "5 C died", "6 V sold", "6 W sold",
  ]
  with_book(days, entries, () => {
    expect run_command("--book book.csv groups log.csv") == printed("""
      G1, 2 head: A B
        2026-03-03  G1 formed with 4 head, together since 2026-03-01: A B C D
        2026-03-05  1 head of G1 died: C
        2026-03-05  1 head of G1 sold: D

      G2, ended
        2026-03-03  G2 formed with 3 head, together since 2026-03-01: P Q R
        2026-03-05  3 head of G2 sold: P Q R

      G3, ended
        2026-03-03  G3 formed with 3 head, together since 2026-03-01: U V W
        2026-03-06  2 head of G3 sold: V W
        2026-03-06  1 head left G3 for no other group, apart since 2026-03-06: U

      In no group: U
      """)
  })
}

test "the history goes by date, then by group with deaths first, and then the day's other changes"
    with scenarios {
  days = times(2, "n:abcd s:pqrs e:k") + times(2, "n:abcdz s:pqrs") + ["", "", "n:abz s:p e:j"]
  entries: List<Text> = ["7 q died", "6 r died", "6 c sold", "6 d died", "5 s sold", "6 k sold"]
  with_book(days, entries, () => {
    expect run_command("--book book.csv report log.csv").stdout.ends_with("""
      Groups:
        Group  Head  Last drank  At
        G1        3  2026-03-07  n
        none      2

      History:
        2026-03-03  G1 formed with 4 head, together since 2026-03-01: a b c d
        2026-03-03  G2 formed with 4 head, together since 2026-03-01: p q r s
        2026-03-05  1 head of G2 sold: s
        2026-03-06  1 head of G1 died: d
        2026-03-06  1 head of G1 sold: c
        2026-03-06  1 head of G2 died: r
        2026-03-07  1 head of G2 died: q
        2026-03-07  1 head left G2 for no other group, apart since 2026-03-07: p
        2026-03-07  1 head joined G1, together since 2026-03-03: z

      """)
  })
}

test "an animal neither founds nor joins a group on the day that it's sold" with scenarios {
  days = times(2, "n:ab") + times(3, "n:abc s:pq e:xyz")
  with_book(days, ["5 c sold", "5 q sold", "5 z died"], () => {
    expect not run_command("groups log.csv").stdout.contains("In no group")
    expect run_command("--book book.csv groups log.csv") == printed("""
      G1, 2 head: a b
        2026-03-03  G1 formed with 2 head, together since 2026-03-01: a b

      G2, 2 head: x y
        2026-03-05  G2 formed with 2 head, together since 2026-03-03: x y

      In no group: p
      """)
  })
}

test "a contact on the day of a sale is listed, but isn't a meeting of two groups" with scenarios {
  days = times(3, "n:abc s:xyz") + ["n:ab s:xyzc", "n:ab s:xy yard:cz"]
  with_book(days, ["5 c sold", "5 z sold"], () => {
    expect run_command("--book book.csv visits log.csv") == run_command("visits log.csv")
    expect run_command("--book book.csv mixing log.csv")
      == run_command("mixing log.csv --to 2026-03-04")
    expect run_command("mixing log.csv").stdout.contains("shared 2 visits")
  })
}

test "a sale of most of a group neither buries a stray nor delays its alarm" with scenarios {
  days = times(5, "north:ABCDEFGHIJ") + ["north:ABCDE", "north:ABCD"] + times(3, "north:ABC")
  with_log(csv_of(days, minutes_apart: 1), () => {
    rows = ["E", "F", "G", "H", "I", "J"].map(tag => "{tag},2026-03-06,saleyard,sold\n")
    write_file("book.csv", "Tag,Date,Buyer,Event\n{rows.join("")}")
    expect run_command("--book book.csv report log.csv") == printed("""
      2026-03-01 to 2026-03-10: 10 animals, 1 trough, 10 visits

      Overdue:
        Tag  Group  Last read         At     Status
        D    G1     2026-03-07 06:03  north  overdue since 2026-03-09

      Unread, but unconfirmed: none

      Signs of a broken fence: none

      Readers to check: none

      Book entries to check: none

      Groups:
        Group  Head  Last drank  At
        G1        4  2026-03-10  north

      History:
        2026-03-03  G1 formed with 10 head, together since 2026-03-01: A B C D and 6 more
        2026-03-06  6 head of G1 sold: E F G H and 2 more
      """)
  })
}

test "strays ends with the sold and the dead, and says who was overdue first" with scenarios {
  days = times(4, "north:ABCDEFG")
    + ["north:ABCDEF south:L", "north:ABCDEF", "north:ABCDE"]
    + times(3, "north:ABCD")
  with_book(days, ["9 G died", "8 F sold", "10 E died", "5 L sold"], () => {
    expect run_command("--book book.csv strays log.csv") == printed("""
      Overdue: none

      Unread, but unconfirmed: none

      Were overdue, and came back: none

      Sold or dead:
        Tag  Group  Last read         At     Status
        G    G1     2026-03-04 06:06  north  died 2026-03-09, overdue since 2026-03-06
        L    -      2026-03-05 07:00  south  sold 2026-03-05
        F    G1     2026-03-06 06:05  north  sold 2026-03-08
        E    G1     2026-03-07 06:04  north  died 2026-03-10, overdue since 2026-03-09
      """)

    write_file("book.csv", book_of([]))
    expect run_command("--book book.csv strays log.csv")
      == printed("{run_command("strays log.csv").stdout}\nSold or dead: none")
  })
}

test "an animal that comes back on the day that it's sold is no longer overdue" with scenarios {
  with_book(times(3, with_x) + times(2, without_x) + [with_x], ["6 X sold"], () => {
    expect run_command("--book book.csv strays log.csv").stdout.ends_with("""
      Were overdue, and came back:
        Tag  Group  Last read         At     Status
        X    G1     2026-03-03 06:03  north  overdue since 2026-03-05, back 2026-03-06

      Sold or dead:
        Tag  Group  Last read         At     Status
        X    G1     2026-03-06 06:03  north  sold 2026-03-06

      """)
  })
}

test "companions says who was sold or died, and keeps their contacts" with scenarios {
  days = times(4, "north:ABCD south:PQR")
    + ["north:ABCDP south:QR", "north:ABD south:PQR"]
    + times(2, "north:NB south:QR")
  with_book(days, ["6 D died", "6 C sold", "7 A N", "7 P sold"], () => {
    expect run_command("--book book.csv companions D log.csv") == printed("""
      D died 2026-03-06. It made 6 visits, 2026-03-01 to 2026-03-08.

      Its changes of group:
        2026-03-03  G1 formed with 4 head, together since 2026-03-01
        2026-03-06  1 head of G1 died

      Companions:
        Tag  Group now  Shared visits  Days in same group  First met   Last met
        B    G1                     6                   5  2026-03-01  2026-03-06
        N    G1                     6                   5  2026-03-01  2026-03-06
        C    sold                   5                   5  2026-03-01  2026-03-05
        P    sold                   1                   0  2026-03-05  2026-03-05
      """)

    page = run_command("--book book.csv companions C log.csv").stdout
    expect page.starts_with("C was sold 2026-03-06. It made 5 visits")
      and page.contains("D    died ")
  })
}
