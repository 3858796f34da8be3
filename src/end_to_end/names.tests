// Which swell a peak continues, after an outage or when another swell is missing.
import server/scenarios { run_command, write_file }
import ../main { read_tables, reports, with_tool }
import ../ocean { Buoy, buoy, fine_buoy }

test "a swell keeps its name through an outage in which its period fell slowly" with scenarios {
  with_tool(() => {
    expect read_tables([
      fine_buoy.table(0, [(20, 270, "0.3")]),
      fine_buoy.table(6, [(19, 270, "0.6")]),
      fine_buoy.table(12, [(18, 270, "1.0")]),
      fine_buoy.table(18, [(17, 270, "1.4")]),
      fine_buoy.table(24, [(16, 270, "1.0")]),
      fine_buoy.table(30, [(15, 270, "0.6")]),
      fine_buoy.table(96, [(12, 270, "0.1")]),
    ])
      == reports("""
        Reading of 2024-01-01 00:00 UTC
        Ada-1 is new: 0.6 m at 20.0 s from W (270°)
        Reading of 2024-01-01 06:00 UTC
        Ada-1 is building: 0.9 m at 19.0 s from W (270°)
        Reading of 2024-01-01 12:00 UTC
        Ada-1 is building: 1.2 m at 18.0 s from W (270°)
        Reading of 2024-01-01 18:00 UTC
        Ada-1 is building: 1.5 m at 17.0 s from W (270°)
        Reading of 2024-01-02 00:00 UTC
        Ada-1 is fading: 1.4 m at 16.0 s from W (270°)
        Reading of 2024-01-02 06:00 UTC
        Ada-1 is fading: 1.1 m at 15.0 s from W (270°)
          Storm:   about 5,100 km away, on 2023-12-28
          Fades:   around 2024-01-03 23:00 UTC, when the period is down to 11.3 s
        Reading of 2024-01-05 00:00 UTC
        Ada-1 is fading: 0.6 m at 12.0 s from W (270°)
          Storm:   about 8,300 km away, on 2023-12-25
          Fades:   around 2024-01-05 10:00 UTC, when the period is down to 11.3 s
        """)
  })
}

test "a swell's fading isn't timed from waves that came before its storm blew" with scenarios {
  with_tool(() => {
    earlier = ocean.Waves { period: 18.0, direction: 290.0, height: 2.5 }
    write_file("table.csv", ocean.table_text(0, [earlier]))
    _ = run_command("read table.csv")

    // After ten days of outage, the swell of a storm at hour 192 is given the same name.
    for step in 0..6 {
      period = ocean.arriving_period(2000.0, F64(48 + 3 * step))
      waves = ocean.Waves { period, direction: 290.0, height: 0.5 + 0.15 * F64(step) }
      write_file("table.csv", ocean.table_text(240 + 3 * step, [waves]))
      _ = run_command("read table.csv")
    }

    report = run_command("show").stdout
    expect report.contains("Ada-1 is building") and report.contains("2,000 km away")
    expect report.contains("not before 2024-01-12 23:00 UTC, when the period is down to 7.5 s")
  })
}

test "a falling swell keeps its name as it passes one that has gone missing" with scenarios {
  with_tool(() => {
    expect read_tables([
      buoy.table(0, [(14, 270, "0.1")]),
      buoy.table(6, [(14, 270, "0.1")]),
      buoy.table(12, [(14, 270, "0.1")]),
      buoy.table(18, [(14, 270, "0.1")]),
      buoy.table(24, [(14, 270, "0.1")]),
      buoy.table(30, [(14, 270, "0.1")]),
      buoy.table(36, [(20, 270, "0.2"), (14, 270, "0.1")]),
      buoy.table(42, [(18, 270, "0.5")]),
      buoy.table(48, [(16, 270, "1")]),
      buoy.table(54, [(14, 270, "1")]),
      buoy.table(60, [(13, 270, "0.8")]),
      buoy.table(66, [(12, 270, "0.5")]),
    ])
      == reports("""
        Reading of 2024-01-01 00:00 UTC
        Ada-1 is new: 0.9 m at 14.0 s from W (270°)
        Reading of 2024-01-01 06:00 UTC
        Ada-1 is steady: 0.9 m at 14.0 s from W (270°)
        Reading of 2024-01-01 12:00 UTC
        Ada-1 is steady: 0.9 m at 14.0 s from W (270°)
        Reading of 2024-01-01 18:00 UTC
        Ada-1 is steady: 0.9 m at 14.0 s from W (270°)
        Reading of 2024-01-02 00:00 UTC
        Ada-1 is steady: 0.9 m at 14.0 s from W (270°)
        Reading of 2024-01-02 06:00 UTC
        Ada-1 is steady: 0.9 m at 14.0 s from W (270°)
        Reading of 2024-01-02 12:00 UTC
        Ada-1 is steady: 0.9 m at 14.0 s from W (270°)
        Bruno-2 is new: 0.8 m at 20.0 s from W (270°)
        Reading of 2024-01-02 18:00 UTC
        Ada-1 is missing: last seen 2024-01-02 12:00 UTC
        Bruno-2 is building: 1.5 m at 18.0 s from W (270°)
        Reading of 2024-01-03 00:00 UTC
        Ada-1 is missing: last seen 2024-01-02 12:00 UTC
        Bruno-2 is building: 2.4 m at 16.0 s from W (270°)
        Reading of 2024-01-03 06:00 UTC
        Ada-1 has ended: last seen 2024-01-02 12:00 UTC
        Bruno-2 is building: 2.7 m at 14.0 s from W (270°)
        Reading of 2024-01-03 12:00 UTC
        Bruno-2 is building: 2.6 m at 13.0 s from W (270°)
        Reading of 2024-01-03 18:00 UTC
        Bruno-2 is fading: 2.2 m at 12.0 s from W (270°)
          Storm:   about 2,500 km away, on 2023-12-31
          Fades:   around 2024-01-04 15:00 UTC, when the period is down to 9.3 s
        """)
  })
}

test "after an outage, a missing swell doesn't take the name of one that was followed"
    with scenarios {
  with_tool(() => {
    expect read_tables([
      buoy.table(0, [(12, 270, "0.05")]),
      buoy.table(3, [(12, 270, "0.05")]),
      buoy.table(6, [(12, 270, "0.05")]),
      buoy.table(9, [(12, 270, "0.05")]),
      buoy.table(12, [(12, 270, "0.05")]),
      buoy.table(15, [(12, 270, "0.05")]),
      buoy.table(18, [(20, 270, "0.2"), (12, 270, "0.05")]),
      buoy.table(21, [(19, 270, "0.3"), (12, 270, "0.05")]),
      buoy.table(24, [(18, 270, "0.4"), (12, 270, "0.05")]),
      buoy.table(27, [(17, 270, "0.5"), (12, 270, "0.05")]),
      buoy.table(30, [(16, 270, "0.6")]),
      buoy.table(33, [(15, 270, "0.7")]),
      buoy.table(54, [(11, 270, "0.3")]),
      buoy.table(57, [(11, 270, "0.2")]),
      buoy.table(60, [(10, 270, "0.1")]),
    ])
      == reports("""
        Reading of 2024-01-01 00:00 UTC
        Ada-1 is new: 0.7 m at 12.0 s from W (270°)
        Reading of 2024-01-01 03:00 UTC
        Ada-1 is steady: 0.7 m at 12.0 s from W (270°)
        Reading of 2024-01-01 06:00 UTC
        Ada-1 is steady: 0.7 m at 12.0 s from W (270°)
        Reading of 2024-01-01 09:00 UTC
        Ada-1 is steady: 0.7 m at 12.0 s from W (270°)
        Reading of 2024-01-01 12:00 UTC
        Ada-1 is steady: 0.7 m at 12.0 s from W (270°)
        Reading of 2024-01-01 15:00 UTC
        Ada-1 is steady: 0.7 m at 12.0 s from W (270°)
        Reading of 2024-01-01 18:00 UTC
        Ada-1 is steady: 0.7 m at 12.0 s from W (270°)
        Bruno-2 is new: 0.8 m at 20.0 s from W (270°)
        Reading of 2024-01-01 21:00 UTC
        Ada-1 is steady: 0.7 m at 12.0 s from W (270°)
        Bruno-2 is building: 1.1 m at 19.0 s from W (270°)
        Reading of 2024-01-02 00:00 UTC
        Ada-1 is steady: 0.7 m at 12.0 s from W (270°)
        Bruno-2 is building: 1.3 m at 18.0 s from W (270°)
        Reading of 2024-01-02 03:00 UTC
        Ada-1 is steady: 0.7 m at 12.0 s from W (270°)
        Bruno-2 is building: 1.6 m at 17.0 s from W (270°)
        Reading of 2024-01-02 06:00 UTC
        Ada-1 is missing: last seen 2024-01-02 03:00 UTC
        Bruno-2 is building: 1.8 m at 16.0 s from W (270°)
        Reading of 2024-01-02 09:00 UTC
        Ada-1 is missing: last seen 2024-01-02 03:00 UTC
        Bruno-2 is building: 2.1 m at 15.0 s from W (270°)
          Storm:   about 2,500 km away, on 2023-12-30
          Fades:   not before 2024-01-03 16:00 UTC, when the period is down to 10.0 s
        Reading of 2024-01-03 06:00 UTC
        Ada-1 has ended: last seen 2024-01-02 03:00 UTC
        Bruno-2 is fading: 1.9 m at 11.0 s from W (270°)
          Storm:   about 2,400 km away, on 2023-12-30
          Fades:   around 2024-01-03 15:00 UTC, when the period is down to 10.0 s
        Reading of 2024-01-03 09:00 UTC
        Bruno-2 is fading: 1.5 m at 11.0 s from W (270°)
          Storm:   about 2,500 km away, on 2023-12-30
          Fades:   around 2024-01-03 16:00 UTC, when the period is down to 10.0 s
        Reading of 2024-01-03 12:00 UTC
        Bruno-2 is fading: 1.2 m at 10.0 s from W (270°)
          Storm:   about 2,400 km away, on 2023-12-30
          Fades:   around 2024-01-03 15:00 UTC, when the period is down to 10.0 s
        """)
  })
}

test "a swell that a dead band has kept missing doesn't take a later one's peak" with scenarios {
  with_tool(() => {
    expect read_tables([
      buoy.table(0, [(14, 270, "0.25")]),
      buoy.table(6, [(14, 270, "0.25")]),
      buoy.table(12, [(4, 270, "0.01")], dead_row: 14),
      buoy.table(18, [(4, 270, "0.01")], dead_row: 14),
      buoy.table(24, [(4, 270, "0.01")], dead_row: 14),
      buoy.table(96, [(21, 270, "0.25")], dead_row: 14),
      buoy.table(102, [(20, 270, "0.25")], dead_row: 14),
      buoy.table(108, [(19, 270, "0.25")], dead_row: 14),
      buoy.table(114, [(18, 270, "0.25")], dead_row: 14),
      buoy.table(120, [(17, 270, "0.25")], dead_row: 14),
      buoy.table(126, [(16, 270, "0.25")], dead_row: 14),
      buoy.table(132, [(15, 270, "0.25")], dead_row: 14),
      buoy.table(138, [(13, 270, "0.25")], dead_row: 14),
      buoy.table(144, [(12, 270, "0.25")], dead_row: 14),
    ])
      == reports("""
        Reading of 2024-01-01 00:00 UTC
        Ada-1 is new: 1.4 m at 14.0 s from W (270°)
        Reading of 2024-01-01 06:00 UTC
        Ada-1 is steady: 1.4 m at 14.0 s from W (270°)
        Reading of 2024-01-01 12:00 UTC
        Ada-1 is missing: last seen 2024-01-01 06:00 UTC
        Reading of 2024-01-01 18:00 UTC
        Ada-1 is missing: last seen 2024-01-01 06:00 UTC
        Reading of 2024-01-02 00:00 UTC
        Ada-1 is missing: last seen 2024-01-01 06:00 UTC
        Reading of 2024-01-05 00:00 UTC
        Ada-1 is missing: last seen 2024-01-01 06:00 UTC
        Bruno-2 is new: 0.9 m at 21.0 s from W (270°)
        Reading of 2024-01-05 06:00 UTC
        Ada-1 is missing: last seen 2024-01-01 06:00 UTC
        Bruno-2 is steady: 0.9 m at 20.0 s from W (270°)
        Reading of 2024-01-05 12:00 UTC
        Ada-1 is missing: last seen 2024-01-01 06:00 UTC
        Bruno-2 is building: 1.0 m at 19.0 s from W (270°)
        Reading of 2024-01-05 18:00 UTC
        Ada-1 is missing: last seen 2024-01-01 06:00 UTC
        Bruno-2 is building: 1.1 m at 18.0 s from W (270°)
        Reading of 2024-01-06 00:00 UTC
        Ada-1 is missing: last seen 2024-01-01 06:00 UTC
        Bruno-2 is building: 1.1 m at 17.0 s from W (270°)
        Reading of 2024-01-06 06:00 UTC
        Ada-1 is missing: last seen 2024-01-01 06:00 UTC
        Bruno-2 is building: 1.2 m at 16.0 s from W (270°)
          Storm:   about 5,700 km away, on 2024-01-01
          Fades:   not before 2024-01-08 23:00 UTC, when the period is down to 10.7 s
        Reading of 2024-01-06 12:00 UTC
        Ada-1 is missing: last seen 2024-01-01 06:00 UTC
        Bruno-2 is partly measured: at least 1.3 m at 15.0 s from W (270°)
          Storm:   about 5,700 km away, on 2024-01-01
          Fades:   not before 2024-01-09 12:00 UTC, when the period is down to 10.0 s
        Reading of 2024-01-06 18:00 UTC
        Ada-1 is missing: last seen 2024-01-01 06:00 UTC
        Bruno-2 is partly measured: at least 1.5 m at 13.0 s from W (270°)
          Storm:   about 5,700 km away, on 2024-01-01
          Fades:   not before 2024-01-10 19:00 UTC, when the period is down to 8.7 s
        Reading of 2024-01-07 00:00 UTC
        Ada-1 is missing: last seen 2024-01-01 06:00 UTC
        Bruno-2 is building: 1.6 m at 12.0 s from W (270°)
          Storm:   about 3,900 km away, on 2024-01-02
          Fades:   not before 2024-01-09 16:00 UTC, when the period is down to 8.0 s
        """)
  })
}

test "a missing swell gets its peak back from one that may have been only its flank"
    with scenarios {
  with_tool(() => {
    expect read_tables([
      buoy.table(0, [
        (16, 270, "0.3"),
        (15, 270, "0.2"),
        (14, 270, "0.1"),
        (13, 270, "0.05"),
        (12, 270, "0.02"),
      ]),
      Buoy { longest: 12 }.table(1, [(12, 270, "0.02")]),
      Buoy { longest: 12 }.table(2, [(12, 270, "0.02")]),
      buoy.table(12, [(14, 270, "0.3"), (13, 270, "0.25"), (12, 270, "0.05")]),
    ])
      == reports("""
        Reading of 2024-01-01 00:00 UTC
        Ada-1 is new: 2.1 m at 15.4 s from W (270°)
        Reading of 2024-01-01 01:00 UTC
        Ada-1 is missing: last seen 2024-01-01 00:00 UTC
        Bruno-2 is new: at least 0.5 m at 12.0 s from W (270°)
        Reading of 2024-01-01 02:00 UTC
        Ada-1 is missing: last seen 2024-01-01 00:00 UTC
        Bruno-2 is partly measured: at least 0.5 m at 12.0 s from W (270°)
        Reading of 2024-01-01 12:00 UTC
        Ada-1 is steady: 2.2 m at 13.5 s from W (270°)
        Bruno-2 is missing: last seen 2024-01-01 02:00 UTC
        """)
  })
}
