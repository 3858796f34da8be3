// Tables that stop early or have lost rows, which may hide a swell or cut it off.
import server/scenarios { run_command, write_file }
import ../main { read_tables, reports, with_tool }
import ../ocean { Buoy, Cell, buoy, fine_buoy }

test "tables that have lost their middle rows don't end a swell" with scenarios {
  with_tool(() => {
    waves = [ocean.Waves { period: 15.0, direction: 290.0, height: 1.0 }]
    write_file("table.csv", ocean.table_text(0, waves))
    _ = run_command("read table.csv")

    for hours in [3, 6, 9, 12] {
      heading = "time,{ocean.hour(hours)}\nperiod,0,90,180,270\n"
      rows = [20, 19, 7, 6, 5].map(period => "{period},0,0,0,0.000001\n")
      write_file("table.csv", heading + rows.join(""))
      expect run_command("read table.csv").stdout
        .ends_with("\n\nAda-1 is missing: last seen 2024-01-01 00:00 UTC\n")
    }

    write_file("table.csv", ocean.table_text(15, waves))
    expect run_command("read table.csv").stdout.contains("Ada-1 is steady")
  })
}

test "tables that are cut short don't end a swell whose period fell during an outage"
    with scenarios {
  with_tool(() => {
    for hours in [72, 75, 78, 81, 84, 87, 135, 138, 141, 144] {
      period = ocean.arriving_period(4000.0, F64(hours))
      text = ocean.table_text(hours, [ocean.Waves { period, direction: 290.0, height: 1.5 }])
      is_cut_short = 135 <= hours <= 141
      write_file("table.csv", if is_cut_short { ocean.without_rows(text, 0.0, 14.0) } else { text })
      report = run_command("read table.csv").stdout
      expect report.contains(if is_cut_short { "Ada-1 is missing" } else { "Ada-1 is" })
      expect not report.contains("Bruno-2")
    }
  })
}

test "short tables don't end a swell that was first seen in one, and then in a whole one"
    with scenarios {
  with_tool(() => {
    calm = [51, 54, 57].map(hours => Buoy { ..fine_buoy, shortest: 14 }.table(hours, [
      (20, 90, "0.0001"),
    ]))
    expect read_tables(
      [
        Buoy { ..fine_buoy, shortest: 14 }.table(0, [(16, 270, "0.5")]),
        fine_buoy.table(3, [(16, 270, "0.5")]),
      ] + calm
    )
      == reports("""
        Reading of 2024-01-01 00:00 UTC
        Ada-1 is new: 1.0 m at 16.0 s from W (270°)
        Reading of 2024-01-01 03:00 UTC
        Ada-1 is steady: 1.0 m at 16.0 s from W (270°)
        Reading of 2024-01-03 03:00 UTC
        Ada-1 is missing: last seen 2024-01-01 03:00 UTC
        Reading of 2024-01-03 06:00 UTC
        Ada-1 is missing: last seen 2024-01-01 03:00 UTC
        Reading of 2024-01-03 09:00 UTC
        Ada-1 is missing: last seen 2024-01-01 03:00 UTC
        """)
  })
}

test "a table that stops at a swell's period doesn't turn its trend around" with scenarios {
  with_tool(() => {
    expect read_tables([
      fine_buoy.table(0, [(15, 270, "0.9")]),
      fine_buoy.table(3, [(15, 270, "0.7")]),
      Buoy { ..fine_buoy, shortest: 15 }.table(6, [(15, 270, "0.1")]),
      fine_buoy.table(9, [(15, 270, "0.5")]),
    ])
      == reports("""
        Reading of 2024-01-01 00:00 UTC
        Ada-1 is new: 1.4 m at 15.0 s from W (270°)
        Reading of 2024-01-01 03:00 UTC
        Ada-1 is fading: 1.2 m at 15.0 s from W (270°)
        Reading of 2024-01-01 06:00 UTC
        Ada-1 is partly measured: at least 0.4 m at 15.0 s from W (270°)
        Reading of 2024-01-01 09:00 UTC
        Ada-1 is fading: 1.0 m at 15.0 s from W (270°)
        """)
  })
}

test "a table that stops on a swell's flat top doesn't give it a trend" with scenarios {
  top: List<Cell> = [(15, 270, "0.1"), (14, 270, "0.3"), (13, 270, "0.3")]
  sea = top + [(12, 270, "0.25"), (11, 270, "0.1")]
  tables = [buoy.table(0, sea), Buoy { shortest: 13 }.table(3, sea), buoy.table(6, sea)]
  with_tool(() => {
    expect read_tables(tables) == reports("""
        Reading of 2024-01-01 00:00 UTC
        Ada-1 is new: 3.0 m at 12.9 s from W (270°)
        Reading of 2024-01-01 03:00 UTC
        Ada-1 is partly measured: at least 2.3 m at 13.5 s from W (270°)
        Reading of 2024-01-01 06:00 UTC
        Ada-1 is steady: 3.0 m at 12.9 s from W (270°)
        """)
  })
}

test "a swell that's cut off is at least so high, and fades no sooner than it would have"
    with scenarios {
  with_tool(() => {
    expect read_tables([
      Buoy { ..fine_buoy, longest: 21 }.table(0, [(21, 270, "0.2")]),
      fine_buoy.table(6, [(20, 270, "0.6")]),
      fine_buoy.table(12, [(19, 270, "1.2")]),
      fine_buoy.table(18, [(18, 270, "1.6")]),
      fine_buoy.table(24, [(17, 270, "1.0")]),
      fine_buoy.table(30, [(16, 270, "0.6")]),
      fine_buoy.table(36, [(15, 270, "0.35")]),
      Buoy { ..fine_buoy, shortest: 15 }.table(42, [(15, 270, "0.1")]),
    ])
      == reports("""
        Reading of 2024-01-01 00:00 UTC
        Ada-1 is new: at least 0.5 m at 21.0 s from W (270°)
        Reading of 2024-01-01 06:00 UTC
        Ada-1 is building: 0.8 m at 20.0 s from W (270°)
        Reading of 2024-01-01 12:00 UTC
        Ada-1 is building: 1.3 m at 19.0 s from W (270°)
        Reading of 2024-01-01 18:00 UTC
        Ada-1 is building: 1.5 m at 18.0 s from W (270°)
        Reading of 2024-01-02 00:00 UTC
        Ada-1 is fading: 1.3 m at 17.0 s from W (270°)
        Reading of 2024-01-02 06:00 UTC
        Ada-1 is fading: 1.1 m at 16.0 s from W (270°)
        Reading of 2024-01-02 12:00 UTC
        Ada-1 is fading: 0.9 m at 15.0 s from W (270°)
          Storm:   about 5,100 km away, on 2023-12-28
          Fades:   around 2024-01-03 20:00 UTC, when the period is down to 12.0 s
        Reading of 2024-01-02 18:00 UTC
        Ada-1 is partly measured: at least 0.4 m at 15.0 s from W (270°)
          Storm:   about 5,100 km away, on 2023-12-28
          Fades:   not before 2024-01-03 20:00 UTC, when the period is down to 12.0 s
        """)
  })
}

test "weeks of lost rows don't turn a swell's trend around" with scenarios {
  with_tool(() => {
    _ = read_tables([fine_buoy.table(0, [(15, 270, "0.9")])])
    for day in 1..=20 {
      _ = read_tables([Buoy { ..fine_buoy, shortest: 15 }.table(24 * day, [(15, 270, "0.1")])])
    }

    expect read_tables([fine_buoy.table(24 * 21, [(15, 270, "0.5")])]).stdout
      .contains("Ada-1 is fading: 1.0 m")
  })
}

test "a swell's last whole height outlasts the two weeks of its history" with scenarios {
  cut_off = [5, 10, 15, 20].map(day => Buoy { shortest: 15 }.table(24 * day, [(15, 270, "0.03")]))
  tables =
    [buoy.table(0, [(15, 270, "0.3")])] + cut_off + [buoy.table(24 * 21, [(15, 270, "0.15")])]
  with_tool(() => {
    expect read_tables(tables) == reports("""
      Reading of 2024-01-01 00:00 UTC
      Ada-1 is new: 1.4 m at 15.0 s from W (270°)
      Reading of 2024-01-06 00:00 UTC
      Ada-1 is partly measured: at least 0.4 m at 15.0 s from W (270°)
      Reading of 2024-01-11 00:00 UTC
      Ada-1 is partly measured: at least 0.4 m at 15.0 s from W (270°)
      Reading of 2024-01-16 00:00 UTC
      Ada-1 is partly measured: at least 0.4 m at 15.0 s from W (270°)
      Reading of 2024-01-21 00:00 UTC
      Ada-1 is partly measured: at least 0.4 m at 15.0 s from W (270°)
      Reading of 2024-01-22 00:00 UTC
      Ada-1 is fading: 1.0 m at 15.0 s from W (270°)
      """)
  })
}
