// The options, the refusals and the README's examples. The helpers here run the real main on a
// simulated machine, for the tests of each rule too.
import server/scenarios { CommandResult, run_command, write_file }
import ./sketch { book_of, csv_of, times }
import ./stock { entries_to_check }

pub fn with_log(log: Str, scene: fn()) {
  scenarios.run(main, autostart: false, files: [("log.csv", log)], scene)
}

pub fn with_book(days: [Text], entries: [Text], scene: fn()) {
  with_log(csv_of(days, minutes_apart: 1), () => {
    write_file("book.csv", book_of(entries))
    scene()
  })
}

pub fn printed(lines: Str) -> CommandResult { CommandResult { stdout: "{lines}\n" } }

pub fn refused(message: Str) -> CommandResult {
  CommandResult { exit_code: 2, stderr: "cattle: {message}\n" }
}

pub const morning = """
  time,trough,tag
  2026-03-01 06:00,north,a1
  2026-03-01 06:04,north,a2
  2026-03-01 06:05,south,b1
  2026-03-01 06:20,north,a1
  """

test "input that can't be used is refused" with scenarios {
  with_log(morning, () => {
    write_file("bad.csv", "time,trough,tag\nnoon,north,a1\n")
    expect run_command("visits log.csv bad.csv")
      == refused("bad.csv, line 2: the time should look like 2026-03-01 06:30:00")
    expect run_command("visits gone.csv") == refused("\"gone.csv\": no such file or folder")
    expect run_command("visits log.csv --to 2026-02-28")
      == refused("there are no tag readings to work from")
    expect run_command("visits log.csv --gap 0s").exit_code == 2
  })
}

test "--utc-offset, --ignore, --tag and --from work together, on files that overlap"
    with scenarios {
  local = """
    time,trough,tag
    2026-03-01 06:00:00,north,982 001
    2026-03-01 23:55:00,north,982 001
    2026-03-02 06:00:00,north,982001
    2026-03-02 06:10:00,north,982 009
    2026-03-02 06:20:00,north,982 003
    """

  with_log(local, () => {
    write_file(
      "utc.csv",
      """
        tag,reader,time
        982002,north,2026-03-01T14:05:00Z
        982003,north,2026-03-01T14:15:01Z
        982001,north,2026-03-01T20:00:00Z
        """,
    )

    command = "visits --tag '982 001' --from 2026-03-02 log.csv utc.csv"
    expect run_command("--utc-offset +10:00 --ignore '982 009' {command}") == printed("""
      When                       Trough  Head  Animals
      2026-03-01 23:55-00:05+1d  north      2  982001 982002
      2026-03-02 06:00-06:00     north      1  982001
      """)
  })
}

const example: [u8] = embed "../example/march.csv"

test "a later --to changes nothing but the readers to check" with scenarios {
  with_log(example.utf8_lossy(), () => {
    command = each("report", "strays", "groups", "mixing", "visits", "companions A3")
    plain = run_command("{command} log.csv").stdout.lines()
    later = run_command("{command} log.csv --to 9999-12-31").stdout.lines()
    expect not plain.is_empty()
    expect later.filter(line => not line.contains("has been silent"))
      == plain.filter(line => not line.contains("has been silent"))
  })
}

test "--to gets past a row that's dated years ahead" with scenarios {
  with_log(csv_of(times(3, "n:abcd") + times(3, "n:abc")), () => {
    write_file("wild.csv", "time,trough,tag\n2062-03-06 06:00,n,a\n")
    expect run_command("report log.csv wild.csv --to 2026-03-06") == run_command("report log.csv")
  })
}

test "the example's report begins as the README says" with scenarios {
  with_log(example.utf8_lossy(), () => {
    expect run_command("report log.csv").stdout.starts_with("""
      2026-03-01 to 2026-03-16: 22 animals, 5 troughs, 58 visits

      Overdue:
        Tag  Group  Last read         At     Status
        A3   G1     2026-03-12 08:15  north  overdue since 2026-03-14

      Unread, but unconfirmed:
        3 head of G4, last read 2026-03-12, silent reader at west: D1 D2 D3

      Signs of a broken fence:
        G1 (north) and G2 (creek) shared 3 visits, 2026-03-07 to 2026-03-09: CHECK FENCE
      """)
  })
}

const example_book: [u8] = embed "../example/book.csv"

test "the example's book does what the README says" with scenarios {
  with_log(example.utf8_lossy(), () => {
    write_file("book.csv", example_book)
    expect run_command("--book book.csv strays log.csv") == printed("""
      Overdue: none

      Unread, but unconfirmed: none

      Were overdue, and came back: none

      Sold or dead:
        Tag  Group  Last read         At     Status
        D2   G4     2026-03-12 07:37  west   sold 2026-03-13
        D3   G4     2026-03-12 07:40  west   sold 2026-03-13
        D1   G4     2026-03-12 07:40  west   sold 2026-03-13
        A3   G1     2026-03-12 08:15  north  died 2026-03-15, overdue since 2026-03-14
      """)

    expect entries_to_check() == ["C5 sold 2026-03-13: C5 was read 2026-03-14 07:10 at east"]
    expect run_command("--book book.csv companions B2 log.csv").stdout.starts_with("B9 is in G1.")
  })
}
