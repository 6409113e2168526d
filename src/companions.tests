// Who is listed as having shared an animal's company.
import server/scenarios { run_command }
import ./main { printed, refused, with_log }
import ./sketch { csv_of, times }

test "companions lists even a single contact with another group" with scenarios {
  days = times(3, "n:abc s:xy") + ["n:abx s:y", "n:abc s:xy n:q"]
  with_log(csv_of(days), () => {
    expect run_command("companions a log.csv") == printed("""
      a is in G1. It made 5 visits, 2026-03-01 to 2026-03-05.

      Its changes of group:
        2026-03-03  G1 formed with 3 head, together since 2026-03-01

      Companions:
        Tag  Group now  Shared visits  Days in same group  First met   Last met
        b    G1                     5                   5  2026-03-01  2026-03-05
        c    G1                     4                   5  2026-03-01  2026-03-05
        x    G2                     1                   0  2026-03-04  2026-03-04
      """)

    expect run_command("companions c log.csv --from 2026-03-04").stdout
      .ends_with("b    G1                     1                   2  2026-03-05  2026-03-05\n")

    expect run_command("companions q log.csv").stdout.ends_with("\nCompanions: none\n")
    expect run_command("companions z log.csv") == refused("no reading has the tag z")
    expect run_command("companions a log.csv --from 2026-03-06")
      == refused("--from is after the last reading")
    expect run_command("visits log.csv --tag x --from 2026-03-04") == printed("""
      When                    Trough  Head  Animals
      2026-03-04 06:00-06:00  n          3  a b x
      2026-03-05 07:00-07:00  s          2  x y
      """)
  })
}

test "companions lists a single contact with an animal that has no group" with scenarios {
  with_log(csv_of(times(3, "n:ab s:q") + ["n:abq"]), () => {
    expect run_command("companions a log.csv").stdout.ends_with("""
      Companions:
        Tag  Group now  Shared visits  Days in same group  First met   Last met
        b    G1                     4                   4  2026-03-01  2026-03-04
        q    -                      1                   0  2026-03-04  2026-03-04

      """)
  })
}

test "two animals with no group were never in the same one" with scenarios {
  with_log(csv_of(["n:pq"]), () => {
    expect run_command("companions p log.csv") == printed("""
      p is in no group. It made 1 visit, 2026-03-01.

      Its changes of group: none

      Companions:
        Tag  Group now  Shared visits  Days in same group  First met   Last met
        q    -                      1                   0  2026-03-01  2026-03-01
      """)
  })
}
