// These tests run the real main on a simulated machine.
import server/scenarios { CommandResult, run_command, write_file }

const small_table =
  "time,2024-01-09T06:00:00Z\nperiod,0,90,180,270\n" + "16,0,0,0,0\n14,0,0,0,0.25\n12,0,0,0,0\n"

fn with_tool(scene: fn()) {
  scenarios.run(main, autostart: false, files: [("small.csv", small_table)], scene)
}

test "a table's peaks are listed" with scenarios {
  with_tool(() => {
    expect run_command("small.csv") == CommandResult {
      stdout: "Reading of 2024-01-09 06:00 UTC\n1.9 m at 14.0 s from W (270°)\n",
    }
  })
}

test "a table that can't be read is named" with scenarios {
  with_tool(() => {
    expect run_command("x.csv")
      == CommandResult { exit_code: 2, stderr: "swells: x.csv: no such file or folder\n" }

    write_file("x.csv", small_table.replace(",0.25", ""))
    expect run_command("x.csv") == CommandResult {
      exit_code: 2,
      stderr: "swells: x.csv: line 4: expected a period and 4 energies\n",
    }
  })
}
