// These tests run the real main on a simulated machine.
import server/scenarios { CommandResult, run_command, write_file }
import ./ocean

const small_table =
  "time,2024-01-09T06:00:00Z\nperiod,0,90,180,270\n" + "16,0,0,0,0\n14,0,0,0,0.25\n12,0,0,0,0\n"

fn with_tool(scene: fn()) {
  scenarios.run(main, autostart: false, files: [("small.csv", small_table)], scene)
}

test "tables are taken in order of time, and a swell keeps its name" with scenarios {
  with_tool(() => {
    write_file("later.csv", small_table.replace("T06", "T09"))
    expect run_command("later.csv small.csv") == CommandResult {
      stdout: """
        Reading of 2024-01-09 06:00 UTC

        Ada-1 is new: 1.9 m at 14.0 s from W (270°)

        Reading of 2024-01-09 09:00 UTC

        Ada-1 goes on: 1.9 m at 14.0 s from W (270°)

        """,
    }
  })
}

test "an outage is reported, and only a working buoy ends a swell" with scenarios {
  with_tool(() => {
    write_file("down.csv", ocean.table_text(300, []).replace("0.000001", "MM"))
    for hours in [400, 403, 406, 409] { write_file("{hours}.csv", ocean.table_text(hours, [])) }
    expect run_command("small.csv down.csv 400.csv 403.csv 406.csv 409.csv").stdout == """
      Reading of 2024-01-09 06:00 UTC

      Ada-1 is new: 1.9 m at 14.0 s from W (270°)

      The buoy was down at 2024-01-13 12:00 UTC, so nothing has changed.

      Reading of 2024-01-17 16:00 UTC

      Ada-1 is missing: last seen 2024-01-09 06:00 UTC

      Reading of 2024-01-17 19:00 UTC

      Ada-1 is missing: last seen 2024-01-09 06:00 UTC

      Reading of 2024-01-17 22:00 UTC

      Ada-1 has ended: last seen 2024-01-09 06:00 UTC

      Reading of 2024-01-18 01:00 UTC
      No swells.

      """
  })
}

test "a table that can't be read is named" with scenarios {
  with_tool(() => {
    expect run_command("x.csv")
      == CommandResult { exit_code: 2, stderr: "swells: x.csv: no such file or folder\n" }

    write_file("x.csv", small_table.replace(",0.25", ""))
    expect run_command("x.csv") == CommandResult {
      exit_code: 2,
      stderr: "swells: x.csv: line 4: expected a period and 4 energies\n",
    }
  })
}
