// These tests run the real main on a simulated machine. Those here are of the commands themselves,
// and end_to_end/ has a file for each other subject, which uses these helpers.
import server/scenarios { CommandResult, run_command, start_command, write_file }
import ./ocean { Buoy, buoy, fine_buoy }

pub const small_table =
  "time,2024-01-09T06:00:00Z\nperiod,0,90,180,270\n" + "16,0,0,0,0\n14,0,0,0,0.25\n12,0,0,0,0\n"

const later_table = small_table.replace("T06", "T09")

pub fn with_tool(scene: fn()) {
  scenarios.run(
    main,
    autostart: false,
    files: [("small.csv", small_table), ("later.csv", later_table)],
    scene,
  )
}

pub fn read_tables(tables: [Text]) -> CommandResult {
  var command = "read"
  for index, table in tables {
    write_file("{index + 1}.csv", table)
    command += " {index + 1}.csv"
  }

  run_command(command)
}

// Returns all that a run prints, from its reports as they're written in these tests. They leave out
// the blank lines, and the line that says that a swell's storm is unknown.
pub fn reports(news: Str) -> CommandResult {
  lines = news.lines()
  var stdout = ""
  for index, line in lines {
    starts_paragraph = index > 0 and not line.starts_with("  ") and line != "No swells."
    stdout += if starts_paragraph { "\n{line}\n" } else { "{line}\n" }
    has_storm = lines.get(index + 1) is some(next) and next.starts_with("  Storm:")
    if line.ends_with("°)") and not has_storm {
      stdout += "  Storm:   unknown until enough readings show the period falling\n"
    }
  }

  CommandResult { stdout }
}

test "tables are taken in order of time, and a swell keeps its name" with scenarios {
  with_tool(() => {
    expect run_command("read later.csv small.csv") == reports("""
      Reading of 2024-01-09 06:00 UTC
      Ada-1 is new: 1.9 m at 14.0 s from W (270°)
      Reading of 2024-01-09 09:00 UTC
      Ada-1 is steady: 1.9 m at 14.0 s from W (270°)
      """)
  })
}

test "an outage is reported, and only a working buoy ends a swell" with scenarios {
  with_tool(() => {
    write_file("down.csv", ocean.table_text(300, []).replace("0.000001", "MM"))
    for hours in [400, 403, 406, 409] { write_file("{hours}.csv", ocean.table_text(hours, [])) }
    expect run_command("read small.csv down.csv 400.csv 403.csv 406.csv 409.csv") == reports("""
      Reading of 2024-01-09 06:00 UTC
      Ada-1 is new: 1.9 m at 14.0 s from W (270°)
      The buoy was down at 2024-01-13 12:00 UTC, so nothing has changed.
      Reading of 2024-01-17 16:00 UTC
      Ada-1 is missing: last seen 2024-01-09 06:00 UTC
      Reading of 2024-01-17 19:00 UTC
      Ada-1 is missing: last seen 2024-01-09 06:00 UTC
      Reading of 2024-01-17 22:00 UTC
      Ada-1 has ended: last seen 2024-01-09 06:00 UTC
      Reading of 2024-01-18 01:00 UTC
      No swells.
      """)
  })
}

test "a table that can't be read is named" with scenarios {
  with_tool(() => {
    expect run_command("read x.csv")
      == CommandResult { exit_code: 2, stderr: "swells: x.csv: no such file or folder\n" }

    write_file("x.csv", small_table.replace(",0.25", ""))
    expect run_command("read x.csv") == CommandResult {
      exit_code: 2,
      stderr: "swells: x.csv: line 4: expected a period and 4 energies\n",
    }
  })
}

test "a table may be up to a day ahead of the clock" with scenarios {
  (ahead, exit_code) = each((24h - 1m, 0), (24h + 1m, 2))
  with_tool(() => {
    write_file("x.csv", small_table.replace("2024-01-09T06:00:00Z", "{Clock.now() + ahead}"))
    expect Int(run_command("read x.csv").exit_code) == exit_code
  })
}

test "a state file or a list of beaches that can't be read isn't taken to be missing"
    with scenarios {
  (name, exit_code) = each(("swells.json", 1), ("beaches.csv", 2))
  with_tool(() => {
    write_file("{name}/inside", "")
    for command in ["read small.csv", "show", "forecast"] {
      result = run_command(command)
      expect Int(result.exit_code) == exit_code and result.stdout == ""
      expect result.stderr.starts_with("swells: {name}: ")
    }
  })
}

test "a table that comes in after its outage was reported is still taken" with scenarios {
  with_tool(() => {
    write_file("down.csv", small_table.replace("0.25", "MM"))
    expect run_command("read down.csv").stdout.contains("The buoy was down")
    expect run_command("read small.csv").stdout.contains("Ada-1 is new")
  })
}

test "the storm is given from the sixth reading of a falling period" with scenarios {
  with_tool(() => {
    for count in 1..=6 {
      hours = 108 + 3 * count
      period = ocean.arriving_period(6000.0, F64(hours - 12))
      waves = ocean.Waves { period, direction: 290.0, height: 1.0 }
      write_file("table.csv", ocean.table_text(hours, [waves]))
      storm = if count < 6 { "unknown" } else { "about 6,000 km away, on 2024-01-01" }
      expect run_command("read table.csv").stdout.contains("Storm:   {storm}")
    }
  })
}

test "if the report is lost, the reading is still kept" with scenarios {
  with_tool(() => {
    process = start_command("read small.csv")
    process.close_output()
    expect process.wait_for_exit(1m) == 3
    expect run_command("show").stdout.contains("Ada-1 is new")
  })
}

test "a swell's fading isn't timed from waves that came before its storm blew" with scenarios {
  with_tool(() => {
    earlier = ocean.Waves { period: 18.0, direction: 290.0, height: 2.5 }
    write_file("table.csv", ocean.table_text(0, [earlier]))
    _ = run_command("read table.csv")

    // After ten days of outage, the swell of a storm at hour 192 is given the same name.
    for step in 0..6 {
      period = ocean.arriving_period(2000.0, F64(48 + 3 * step))
      waves = ocean.Waves { period, direction: 290.0, height: 0.5 + 0.15 * F64(step) }
      write_file("table.csv", ocean.table_text(240 + 3 * step, [waves]))
      _ = run_command("read table.csv")
    }

    report = run_command("show").stdout
    expect report.contains("Ada-1 is building") and report.contains("2,000 km away")
    expect report.contains("not before 2024-01-12 23:00 UTC, when the period is down to 7.5 s")
  })
}

test "a swell keeps its name through an outage in which its period fell slowly" with scenarios {
  with_tool(() => {
    expect read_tables([
      fine_buoy.table(0, [(20, 270, "0.3")]),
      fine_buoy.table(6, [(19, 270, "0.6")]),
      fine_buoy.table(12, [(18, 270, "1.0")]),
      fine_buoy.table(18, [(17, 270, "1.4")]),
      fine_buoy.table(24, [(16, 270, "1.0")]),
      fine_buoy.table(30, [(15, 270, "0.6")]),
      fine_buoy.table(96, [(12, 270, "0.1")]),
    ])
      == reports("""
        Reading of 2024-01-01 00:00 UTC
        Ada-1 is new: 0.6 m at 20.0 s from W (270°)
        Reading of 2024-01-01 06:00 UTC
        Ada-1 is building: 0.9 m at 19.0 s from W (270°)
        Reading of 2024-01-01 12:00 UTC
        Ada-1 is building: 1.2 m at 18.0 s from W (270°)
        Reading of 2024-01-01 18:00 UTC
        Ada-1 is building: 1.5 m at 17.0 s from W (270°)
        Reading of 2024-01-02 00:00 UTC
        Ada-1 is fading: 1.4 m at 16.0 s from W (270°)
        Reading of 2024-01-02 06:00 UTC
        Ada-1 is fading: 1.1 m at 15.0 s from W (270°)
          Storm:   about 5,100 km away, on 2023-12-28
          Fades:   around 2024-01-03 23:00 UTC, when the period is down to 11.3 s
        Reading of 2024-01-05 00:00 UTC
        Ada-1 is fading: 0.6 m at 12.0 s from W (270°)
          Storm:   about 8,300 km away, on 2023-12-25
          Fades:   around 2024-01-05 10:00 UTC, when the period is down to 11.3 s
        """)
  })
}

test "a falling swell keeps its name as it passes one that has gone missing" with scenarios {
  with_tool(() => {
    expect read_tables([
      buoy.table(0, [(14, 270, "0.1")]),
      buoy.table(6, [(14, 270, "0.1")]),
      buoy.table(12, [(14, 270, "0.1")]),
      buoy.table(18, [(14, 270, "0.1")]),
      buoy.table(24, [(14, 270, "0.1")]),
      buoy.table(30, [(14, 270, "0.1")]),
      buoy.table(36, [(20, 270, "0.2"), (14, 270, "0.1")]),
      buoy.table(42, [(18, 270, "0.5")]),
      buoy.table(48, [(16, 270, "1")]),
      buoy.table(54, [(14, 270, "1")]),
      buoy.table(60, [(13, 270, "0.8")]),
      buoy.table(66, [(12, 270, "0.5")]),
    ])
      == reports("""
        Reading of 2024-01-01 00:00 UTC
        Ada-1 is new: 0.9 m at 14.0 s from W (270°)
        Reading of 2024-01-01 06:00 UTC
        Ada-1 is steady: 0.9 m at 14.0 s from W (270°)
        Reading of 2024-01-01 12:00 UTC
        Ada-1 is steady: 0.9 m at 14.0 s from W (270°)
        Reading of 2024-01-01 18:00 UTC
        Ada-1 is steady: 0.9 m at 14.0 s from W (270°)
        Reading of 2024-01-02 00:00 UTC
        Ada-1 is steady: 0.9 m at 14.0 s from W (270°)
        Reading of 2024-01-02 06:00 UTC
        Ada-1 is steady: 0.9 m at 14.0 s from W (270°)
        Reading of 2024-01-02 12:00 UTC
        Ada-1 is steady: 0.9 m at 14.0 s from W (270°)
        Bruno-2 is new: 0.8 m at 20.0 s from W (270°)
        Reading of 2024-01-02 18:00 UTC
        Ada-1 is missing: last seen 2024-01-02 12:00 UTC
        Bruno-2 is building: 1.5 m at 18.0 s from W (270°)
        Reading of 2024-01-03 00:00 UTC
        Ada-1 is missing: last seen 2024-01-02 12:00 UTC
        Bruno-2 is building: 2.4 m at 16.0 s from W (270°)
        Reading of 2024-01-03 06:00 UTC
        Ada-1 has ended: last seen 2024-01-02 12:00 UTC
        Bruno-2 is building: 2.7 m at 14.0 s from W (270°)
        Reading of 2024-01-03 12:00 UTC
        Bruno-2 is building: 2.6 m at 13.0 s from W (270°)
        Reading of 2024-01-03 18:00 UTC
        Bruno-2 is fading: 2.2 m at 12.0 s from W (270°)
          Storm:   about 2,500 km away, on 2023-12-31
          Fades:   around 2024-01-04 15:00 UTC, when the period is down to 9.3 s
        """)
  })
}

test "after an outage, a missing swell doesn't take the name of one that was followed"
    with scenarios {
  with_tool(() => {
    expect read_tables([
      buoy.table(0, [(12, 270, "0.05")]),
      buoy.table(3, [(12, 270, "0.05")]),
      buoy.table(6, [(12, 270, "0.05")]),
      buoy.table(9, [(12, 270, "0.05")]),
      buoy.table(12, [(12, 270, "0.05")]),
      buoy.table(15, [(12, 270, "0.05")]),
      buoy.table(18, [(20, 270, "0.2"), (12, 270, "0.05")]),
      buoy.table(21, [(19, 270, "0.3"), (12, 270, "0.05")]),
      buoy.table(24, [(18, 270, "0.4"), (12, 270, "0.05")]),
      buoy.table(27, [(17, 270, "0.5"), (12, 270, "0.05")]),
      buoy.table(30, [(16, 270, "0.6")]),
      buoy.table(33, [(15, 270, "0.7")]),
      buoy.table(54, [(11, 270, "0.3")]),
      buoy.table(57, [(11, 270, "0.2")]),
      buoy.table(60, [(10, 270, "0.1")]),
    ])
      == reports("""
        Reading of 2024-01-01 00:00 UTC
        Ada-1 is new: 0.7 m at 12.0 s from W (270°)
        Reading of 2024-01-01 03:00 UTC
        Ada-1 is steady: 0.7 m at 12.0 s from W (270°)
        Reading of 2024-01-01 06:00 UTC
        Ada-1 is steady: 0.7 m at 12.0 s from W (270°)
        Reading of 2024-01-01 09:00 UTC
        Ada-1 is steady: 0.7 m at 12.0 s from W (270°)
        Reading of 2024-01-01 12:00 UTC
        Ada-1 is steady: 0.7 m at 12.0 s from W (270°)
        Reading of 2024-01-01 15:00 UTC
        Ada-1 is steady: 0.7 m at 12.0 s from W (270°)
        Reading of 2024-01-01 18:00 UTC
        Ada-1 is steady: 0.7 m at 12.0 s from W (270°)
        Bruno-2 is new: 0.8 m at 20.0 s from W (270°)
        Reading of 2024-01-01 21:00 UTC
        Ada-1 is steady: 0.7 m at 12.0 s from W (270°)
        Bruno-2 is building: 1.1 m at 19.0 s from W (270°)
        Reading of 2024-01-02 00:00 UTC
        Ada-1 is steady: 0.7 m at 12.0 s from W (270°)
        Bruno-2 is building: 1.3 m at 18.0 s from W (270°)
        Reading of 2024-01-02 03:00 UTC
        Ada-1 is steady: 0.7 m at 12.0 s from W (270°)
        Bruno-2 is building: 1.6 m at 17.0 s from W (270°)
        Reading of 2024-01-02 06:00 UTC
        Ada-1 is missing: last seen 2024-01-02 03:00 UTC
        Bruno-2 is building: 1.8 m at 16.0 s from W (270°)
        Reading of 2024-01-02 09:00 UTC
        Ada-1 is missing: last seen 2024-01-02 03:00 UTC
        Bruno-2 is building: 2.1 m at 15.0 s from W (270°)
          Storm:   about 2,500 km away, on 2023-12-30
          Fades:   not before 2024-01-03 16:00 UTC, when the period is down to 10.0 s
        Reading of 2024-01-03 06:00 UTC
        Ada-1 has ended: last seen 2024-01-02 03:00 UTC
        Bruno-2 is fading: 1.9 m at 11.0 s from W (270°)
          Storm:   about 2,400 km away, on 2023-12-30
          Fades:   around 2024-01-03 15:00 UTC, when the period is down to 10.0 s
        Reading of 2024-01-03 09:00 UTC
        Bruno-2 is fading: 1.5 m at 11.0 s from W (270°)
          Storm:   about 2,500 km away, on 2023-12-30
          Fades:   around 2024-01-03 16:00 UTC, when the period is down to 10.0 s
        Reading of 2024-01-03 12:00 UTC
        Bruno-2 is fading: 1.2 m at 10.0 s from W (270°)
          Storm:   about 2,400 km away, on 2023-12-30
          Fades:   around 2024-01-03 15:00 UTC, when the period is down to 10.0 s
        """)
  })
}

test "a swell that a dead band has kept missing doesn't take a later one's peak" with scenarios {
  with_tool(() => {
    expect read_tables([
      buoy.table(0, [(14, 270, "0.25")]),
      buoy.table(6, [(14, 270, "0.25")]),
      buoy.table(12, [(4, 270, "0.01")], dead_row: 14),
      buoy.table(18, [(4, 270, "0.01")], dead_row: 14),
      buoy.table(24, [(4, 270, "0.01")], dead_row: 14),
      buoy.table(96, [(21, 270, "0.25")], dead_row: 14),
      buoy.table(102, [(20, 270, "0.25")], dead_row: 14),
      buoy.table(108, [(19, 270, "0.25")], dead_row: 14),
      buoy.table(114, [(18, 270, "0.25")], dead_row: 14),
      buoy.table(120, [(17, 270, "0.25")], dead_row: 14),
      buoy.table(126, [(16, 270, "0.25")], dead_row: 14),
      buoy.table(132, [(15, 270, "0.25")], dead_row: 14),
      buoy.table(138, [(13, 270, "0.25")], dead_row: 14),
      buoy.table(144, [(12, 270, "0.25")], dead_row: 14),
    ])
      == reports("""
        Reading of 2024-01-01 00:00 UTC
        Ada-1 is new: 1.4 m at 14.0 s from W (270°)
        Reading of 2024-01-01 06:00 UTC
        Ada-1 is steady: 1.4 m at 14.0 s from W (270°)
        Reading of 2024-01-01 12:00 UTC
        Ada-1 is missing: last seen 2024-01-01 06:00 UTC
        Reading of 2024-01-01 18:00 UTC
        Ada-1 is missing: last seen 2024-01-01 06:00 UTC
        Reading of 2024-01-02 00:00 UTC
        Ada-1 is missing: last seen 2024-01-01 06:00 UTC
        Reading of 2024-01-05 00:00 UTC
        Ada-1 is missing: last seen 2024-01-01 06:00 UTC
        Bruno-2 is new: 0.9 m at 21.0 s from W (270°)
        Reading of 2024-01-05 06:00 UTC
        Ada-1 is missing: last seen 2024-01-01 06:00 UTC
        Bruno-2 is steady: 0.9 m at 20.0 s from W (270°)
        Reading of 2024-01-05 12:00 UTC
        Ada-1 is missing: last seen 2024-01-01 06:00 UTC
        Bruno-2 is building: 1.0 m at 19.0 s from W (270°)
        Reading of 2024-01-05 18:00 UTC
        Ada-1 is missing: last seen 2024-01-01 06:00 UTC
        Bruno-2 is building: 1.1 m at 18.0 s from W (270°)
        Reading of 2024-01-06 00:00 UTC
        Ada-1 is missing: last seen 2024-01-01 06:00 UTC
        Bruno-2 is building: 1.1 m at 17.0 s from W (270°)
        Reading of 2024-01-06 06:00 UTC
        Ada-1 is missing: last seen 2024-01-01 06:00 UTC
        Bruno-2 is building: 1.2 m at 16.0 s from W (270°)
          Storm:   about 5,700 km away, on 2024-01-01
          Fades:   not before 2024-01-08 23:00 UTC, when the period is down to 10.7 s
        Reading of 2024-01-06 12:00 UTC
        Ada-1 is missing: last seen 2024-01-01 06:00 UTC
        Bruno-2 is partly measured: at least 1.3 m at 15.0 s from W (270°)
          Storm:   about 5,700 km away, on 2024-01-01
          Fades:   not before 2024-01-09 12:00 UTC, when the period is down to 10.0 s
        Reading of 2024-01-06 18:00 UTC
        Ada-1 is missing: last seen 2024-01-01 06:00 UTC
        Bruno-2 is partly measured: at least 1.5 m at 13.0 s from W (270°)
          Storm:   about 5,700 km away, on 2024-01-01
          Fades:   not before 2024-01-10 19:00 UTC, when the period is down to 8.7 s
        Reading of 2024-01-07 00:00 UTC
        Ada-1 is missing: last seen 2024-01-01 06:00 UTC
        Bruno-2 is building: 1.6 m at 12.0 s from W (270°)
          Storm:   about 3,900 km away, on 2024-01-02
          Fades:   not before 2024-01-09 16:00 UTC, when the period is down to 8.0 s
        """)
  })
}

test "a missing swell gets its peak back from one that may have been only its flank"
    with scenarios {
  with_tool(() => {
    expect read_tables([
      buoy.table(0, [
        (16, 270, "0.3"),
        (15, 270, "0.2"),
        (14, 270, "0.1"),
        (13, 270, "0.05"),
        (12, 270, "0.02"),
      ]),
      Buoy { longest: 12 }.table(1, [(12, 270, "0.02")]),
      Buoy { longest: 12 }.table(2, [(12, 270, "0.02")]),
      buoy.table(12, [(14, 270, "0.3"), (13, 270, "0.25"), (12, 270, "0.05")]),
    ])
      == reports("""
        Reading of 2024-01-01 00:00 UTC
        Ada-1 is new: 2.1 m at 15.4 s from W (270°)
        Reading of 2024-01-01 01:00 UTC
        Ada-1 is missing: last seen 2024-01-01 00:00 UTC
        Bruno-2 is new: at least 0.5 m at 12.0 s from W (270°)
        Reading of 2024-01-01 02:00 UTC
        Ada-1 is missing: last seen 2024-01-01 00:00 UTC
        Bruno-2 is partly measured: at least 0.5 m at 12.0 s from W (270°)
        Reading of 2024-01-01 12:00 UTC
        Ada-1 is steady: 2.2 m at 13.5 s from W (270°)
        Bruno-2 is missing: last seen 2024-01-01 02:00 UTC
        """)
  })
}
