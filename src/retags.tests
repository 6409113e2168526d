// An animal that gets a new tag is the same animal.
import server/scenarios { run_command }
import ./habit { with_x, without_x }
import ./main { printed, refused, with_book }
import ./sketch { rounds, times }
import ./stock { entries_to_check }

test "a retagged animal keeps its group and its habit" with scenarios {
  days = times(3, with_x)
    + rounds(2, [without_x, with_x])
    + [without_x, "north:ABCY", without_x, "north:ABCZ"]
    + times(4, without_x)
  with_book(days, ["11 Y Z", "8 X Y"], () => {
    expect run_command("--book book.csv report log.csv") == printed("""
      2026-03-01 to 2026-03-15: 4 animals, 1 trough, 15 visits

      Overdue: none

      Unread, but unconfirmed:
        1 head of G1, last read 2026-03-11, usually skips 1 day: Z

      Signs of a broken fence: none

      Readers to check: none

      Book entries to check: none

      Groups:
        Group  Head  Last drank  At
        G1        4  2026-03-15  north

      History:
        2026-03-03  G1 formed with 4 head, together since 2026-03-01: A B C Z
      """)
  })
}

test "companions and --tag take any of an animal's tags, even one that was never read"
    with scenarios {
  with_book(["n:XB", "n:XYC", "n:YB"], ["2 X Y", "3 Y Z", "3 Z A", "4 A Q"], () => {
    for tag in ["X", "Y", "Z", "A"] {
      expect run_command("visits log.csv --book book.csv --tag {tag}") == printed("""
        When                    Trough  Head  Animals
        2026-03-01 06:00-06:01  n          2  A B
        2026-03-02 06:00-06:02  n          2  A C
        2026-03-03 06:00-06:01  n          2  A B
        """)

      page = run_command("companions {tag} log.csv --book book.csv").stdout
      expect page.starts_with("A is in no group. It made 3 visits")
    }

    expect run_command("companions Q log.csv --book book.csv")
      == refused("no reading has the tag Q")
  })
}

test "--ignore goes by the tag that was read" with scenarios {
  with_book(["n:AB", "n:AN"], ["2 A N"], () => {
    expect entries_to_check("--ignore A") == ["A retagged 2026-03-02: never read"]
    expect run_command("visits log.csv --book book.csv --ignore N").stdout.contains("2  B N\n")
  })
}
