// These tests run the real main on a simulated machine.
import server/scenarios { CommandResult, run_command, write_file }
import ./sketch { csv_of, times }

const morning = """
  time,trough,tag
  2026-03-01 06:00,north,a1
  2026-03-01 06:04,north,a2
  2026-03-01 06:05,south,b1
  2026-03-01 06:20,north,a1
  """

fn with_log(log: Str, scene: fn()) {
  scenarios.run(main, autostart: false, files: [("log.csv", log)], scene)
}

fn printed(lines: Str) -> CommandResult { CommandResult { stdout: "{lines}\n" } }

fn refused(message: Str) -> CommandResult {
  CommandResult { exit_code: 2, stderr: "cattle: {message}\n" }
}

test "visits lists who drank together" with scenarios {
  with_log(morning, () => {
    expect run_command("visits log.csv") == printed("""
      When                    Trough  Head  Animals
      2026-03-01 06:00-06:04  north      2  a1 a2
      2026-03-01 06:05-06:05  south      1  b1
      2026-03-01 06:20-06:20  north      1  a1
      """)

    expect run_command("visits log.csv --gap 20m --ignore b1") == printed("""
      When                    Trough  Head  Animals
      2026-03-01 06:00-06:20  north      2  a1 a2
      """)
  })
}

test "input that can't be used is refused" with scenarios {
  with_log(morning, () => {
    write_file("bad.csv", "time,trough,tag\nnoon,north,a1\n")
    expect run_command("visits log.csv bad.csv")
      == refused("bad.csv, line 2: the time should look like 2026-03-01 06:30:00")
    expect run_command("visits gone.csv") == refused("\"gone.csv\": no such file or folder")
    expect run_command("visits log.csv --to 2026-02-28")
      == refused("there are no tag readings to work from")
    expect run_command("visits log.csv --gap 0s").exit_code == 2
  })
}

test "groups lists each group's members" with scenarios {
  with_log(csv_of(times(3, "n:abc s:xy s:q")), () => {
    expect run_command("groups log.csv") == printed("G1: a b c\nG2: x y\nIn no group: q")
    expect run_command("groups log.csv --confirm-days 4") == printed("In no group: a b c q x y")
    expect run_command("groups log.csv --confirm-days 1").exit_code == 2
  })
}
