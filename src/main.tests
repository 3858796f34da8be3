// These tests run the real main on a simulated machine. Those here are of the commands themselves,
// and end_to_end/ has a file for each other subject, which uses these helpers.
import server/scenarios { CommandResult, run_command, start_command, write_file }
import ./ocean

pub const small_table =
  "time,2024-01-09T06:00:00Z\nperiod,0,90,180,270\n" + "16,0,0,0,0\n14,0,0,0,0.25\n12,0,0,0,0\n"

const later_table = small_table.replace("T06", "T09")

pub fn with_tool(scene: fn()) {
  scenarios.run(
    main,
    autostart: false,
    files: [("small.csv", small_table), ("later.csv", later_table)],
    scene,
  )
}

pub fn read_tables(tables: [Text]) -> CommandResult {
  var command = "read"
  for index, table in tables {
    write_file("{index + 1}.csv", table)
    command += " {index + 1}.csv"
  }

  run_command(command)
}

// Returns all that a run prints, from its reports as they're written in these tests. They leave out
// the blank lines, and the line that says that a swell's storm is unknown.
pub fn reports(news: Str) -> CommandResult {
  lines = news.lines()
  var stdout = ""
  for index, line in lines {
    starts_paragraph = index > 0 and not line.starts_with("  ") and line != "No swells."
    stdout += if starts_paragraph { "\n{line}\n" } else { "{line}\n" }
    has_storm = lines.get(index + 1) is some(next) and next.starts_with("  Storm:")
    if line.ends_with("°)") and not has_storm {
      stdout += "  Storm:   unknown until enough readings show the period falling\n"
    }
  }

  CommandResult { stdout }
}

test "tables are taken in order of time, and a swell keeps its name" with scenarios {
  with_tool(() => {
    expect run_command("read later.csv small.csv") == reports("""
      Reading of 2024-01-09 06:00 UTC
      Ada-1 is new: 1.9 m at 14.0 s from W (270°)
      Reading of 2024-01-09 09:00 UTC
      Ada-1 is steady: 1.9 m at 14.0 s from W (270°)
      """)
  })
}

test "an outage is reported, and only a working buoy ends a swell" with scenarios {
  with_tool(() => {
    write_file("down.csv", ocean.table_text(300, []).replace("0.000001", "MM"))
    for hours in [400, 403, 406, 409] { write_file("{hours}.csv", ocean.table_text(hours, [])) }
    expect run_command("read small.csv down.csv 400.csv 403.csv 406.csv 409.csv") == reports("""
      Reading of 2024-01-09 06:00 UTC
      Ada-1 is new: 1.9 m at 14.0 s from W (270°)
      The buoy was down at 2024-01-13 12:00 UTC, so nothing has changed.
      Reading of 2024-01-17 16:00 UTC
      Ada-1 is missing: last seen 2024-01-09 06:00 UTC
      Reading of 2024-01-17 19:00 UTC
      Ada-1 is missing: last seen 2024-01-09 06:00 UTC
      Reading of 2024-01-17 22:00 UTC
      Ada-1 has ended: last seen 2024-01-09 06:00 UTC
      Reading of 2024-01-18 01:00 UTC
      No swells.
      """)
  })
}

test "a table that can't be read is named" with scenarios {
  with_tool(() => {
    expect run_command("read x.csv")
      == CommandResult { exit_code: 2, stderr: "swells: x.csv: no such file or folder\n" }

    write_file("x.csv", small_table.replace(",0.25", ""))
    expect run_command("read x.csv") == CommandResult {
      exit_code: 2,
      stderr: "swells: x.csv: line 4: expected a period and 4 energies\n",
    }
  })
}

test "a table may be up to a day ahead of the clock" with scenarios {
  (ahead, exit_code) = each((24h - 1m, 0), (24h + 1m, 2))
  with_tool(() => {
    write_file("x.csv", small_table.replace("2024-01-09T06:00:00Z", "{Clock.now() + ahead}"))
    expect Int(run_command("read x.csv").exit_code) == exit_code
  })
}

test "a state file or a list of beaches that can't be read isn't taken to be missing"
    with scenarios {
  (name, exit_code) = each(("swells.json", 1), ("beaches.csv", 2))
  with_tool(() => {
    write_file("{name}/inside", "")
    for command in ["read small.csv", "show", "forecast"] {
      result = run_command(command)
      expect Int(result.exit_code) == exit_code and result.stdout == ""
      expect result.stderr.starts_with("swells: {name}: ")
    }
  })
}

test "a table that comes in after its outage was reported is still taken" with scenarios {
  with_tool(() => {
    write_file("down.csv", small_table.replace("0.25", "MM"))
    expect run_command("read down.csv").stdout.contains("The buoy was down")
    expect run_command("read small.csv").stdout.contains("Ada-1 is new")
  })
}

test "the storm is given from the sixth reading of a falling period" with scenarios {
  with_tool(() => {
    for count in 1..=6 {
      hours = 108 + 3 * count
      period = ocean.arriving_period(6000.0, F64(hours - 12))
      waves = ocean.Waves { period, direction: 290.0, height: 1.0 }
      write_file("table.csv", ocean.table_text(hours, [waves]))
      storm = if count < 6 { "unknown" } else { "about 6,000 km away, on 2024-01-01" }
      expect run_command("read table.csv").stdout.contains("Storm:   {storm}")
    }
  })
}

test "if the report is lost, the reading is still kept" with scenarios {
  with_tool(() => {
    process = start_command("read small.csv")
    process.close_output()
    expect process.wait_for_exit(1m) == 3
    expect run_command("show").stdout.contains("Ada-1 is new")
  })
}
