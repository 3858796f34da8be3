// Two swells that are measured as one peak, because the row between them is bad.
import server/scenarios
import ../main { read_tables, reports, with_tool }
import ../ocean { Cell, buoy }

test "a dead band joins two swells until one's rows go quiet, and then that one ends"
    with scenarios {
  longer: List<Cell> = [(17, 270, "0.5"), (16, 270, "0.4"), (15, 270, "0.2")]
  both = longer + [(13, 270, "0.2"), (12, 270, "0.22"), (11, 270, "0.25")]
  tables = [0, 3].map(hours => buoy.table(hours, both))
    + [6, 9, 12].map(hours => buoy.table(hours, both, dead_row: 14))
    + [buoy.table(15, both)]
    + [18, 21, 24].map(hours => buoy.table(hours, longer, dead_row: 14))
  with_tool(() => {
    expect read_tables(tables) == reports("""
        Reading of 2024-01-01 00:00 UTC
        Ada-1 is new: 2.6 m at 11.7 s from W (270°)
        Bruno-2 is new: 2.5 m at 16.4 s from W (270°)
        Reading of 2024-01-01 03:00 UTC
        Ada-1 is steady: 2.6 m at 11.7 s from W (270°)
        Bruno-2 is steady: 2.5 m at 16.4 s from W (270°)
        Reading of 2024-01-01 06:00 UTC
        Ada-1 is missing: last seen 2024-01-01 03:00 UTC
        Bruno-2 is partly measured: at least 3.6 m at 14.1 s from W (270°)
        Reading of 2024-01-01 09:00 UTC
        Ada-1 is missing: last seen 2024-01-01 03:00 UTC
        Bruno-2 is partly measured: at least 3.6 m at 14.1 s from W (270°)
        Reading of 2024-01-01 12:00 UTC
        Ada-1 is missing: last seen 2024-01-01 03:00 UTC
        Bruno-2 is partly measured: at least 3.6 m at 14.1 s from W (270°)
        Reading of 2024-01-01 15:00 UTC
        Ada-1 is steady: 2.6 m at 11.7 s from W (270°)
        Bruno-2 is steady: 2.5 m at 16.4 s from W (270°)
        Reading of 2024-01-01 18:00 UTC
        Ada-1 is missing: last seen 2024-01-01 15:00 UTC
        Bruno-2 is steady: 2.5 m at 16.4 s from W (270°)
        Reading of 2024-01-01 21:00 UTC
        Ada-1 is missing: last seen 2024-01-01 15:00 UTC
        Bruno-2 is steady: 2.5 m at 16.4 s from W (270°)
        Reading of 2024-01-02 00:00 UTC
        Ada-1 has ended: last seen 2024-01-01 15:00 UTC
        Bruno-2 is steady: 2.5 m at 16.4 s from W (270°)
        """)
  })
}

test "a swell that's joined to a smaller one by a dead band is partly measured" with scenarios {
  longer: List<Cell> = [(16, 270, "0.3"), (15, 270, "0.35")]
  both = longer + [(13, 270, "0.35"), (12, 270, "0.45"), (11, 270, "0.33")]
  tables = [0, 3].map(hours => buoy.table(hours, both))
    + [6, 9, 12].map(hours => buoy.table(hours, both, dead_row: 14))
    + [buoy.table(15, both)]
  with_tool(() => {
    expect read_tables(tables) == reports("""
        Reading of 2024-01-01 00:00 UTC
        Ada-1 is new: 3.4 m at 11.9 s from W (270°)
        Bruno-2 is new: 2.0 m at 15.4 s from W (270°)
        Reading of 2024-01-01 03:00 UTC
        Ada-1 is steady: 3.4 m at 11.9 s from W (270°)
        Bruno-2 is steady: 2.0 m at 15.4 s from W (270°)
        Reading of 2024-01-01 06:00 UTC
        Ada-1 is partly measured: at least 3.9 m at 12.5 s from W (270°)
        Bruno-2 is missing: last seen 2024-01-01 03:00 UTC
        Reading of 2024-01-01 09:00 UTC
        Ada-1 is partly measured: at least 3.9 m at 12.5 s from W (270°)
        Bruno-2 is missing: last seen 2024-01-01 03:00 UTC
        Reading of 2024-01-01 12:00 UTC
        Ada-1 is partly measured: at least 3.9 m at 12.5 s from W (270°)
        Bruno-2 is missing: last seen 2024-01-01 03:00 UTC
        Reading of 2024-01-01 15:00 UTC
        Ada-1 is steady: 3.4 m at 11.9 s from W (270°)
        Bruno-2 is steady: 2.0 m at 15.4 s from W (270°)
        """)
  })
}

// Its flank runs down to a dead row at 14 s.
const long_swell: List<Cell> = [
  (18, 270, "0.5"),
  (17, 270, "0.3"),
  (16, 270, "0.18"),
  (15, 270, "0.11"),
]

test "a missing swell can be joined to one that's been measured whole once since" with scenarios {
  with_tool(() => {
    expect read_tables([
      buoy.table(0, [(13, 270, "0.05")]),
      buoy.table(3, long_swell, dead_row: 14),
      buoy.table(6, long_swell + [(13, 270, "0.05"), (12, 270, "0.01")], dead_row: 14),
    ])
      == reports("""
        Reading of 2024-01-01 00:00 UTC
        Ada-1 is new: 0.7 m at 13.0 s from W (270°)
        Reading of 2024-01-01 03:00 UTC
        Ada-1 is missing: last seen 2024-01-01 00:00 UTC
        Bruno-2 is new: 2.3 m at 17.4 s from W (270°)
        Reading of 2024-01-01 06:00 UTC
        Ada-1 is missing: last seen 2024-01-01 00:00 UTC
        Bruno-2 is partly measured: at least 2.4 m at 17.3 s from W (270°)
        """)
  })
}

test "a missing swell isn't joined to one that's been measured whole twice since" with scenarios {
  with_tool(() => {
    expect read_tables([
      buoy.table(0, [(13, 270, "0.05")]),
      buoy.table(3, long_swell, dead_row: 14),
      buoy.table(6, long_swell, dead_row: 14),
      buoy.table(9, long_swell + [(13, 270, "0.05"), (12, 270, "0.01")], dead_row: 14),
    ])
      == reports("""
        Reading of 2024-01-01 00:00 UTC
        Ada-1 is new: 0.7 m at 13.0 s from W (270°)
        Reading of 2024-01-01 03:00 UTC
        Ada-1 is missing: last seen 2024-01-01 00:00 UTC
        Bruno-2 is new: 2.3 m at 17.4 s from W (270°)
        Reading of 2024-01-01 06:00 UTC
        Ada-1 is missing: last seen 2024-01-01 00:00 UTC
        Bruno-2 is steady: 2.3 m at 17.4 s from W (270°)
        Reading of 2024-01-01 09:00 UTC
        Ada-1 is missing: last seen 2024-01-01 00:00 UTC
        Bruno-2 is steady: 2.4 m at 17.3 s from W (270°)
        """)
  })
}

test "a swell that was joined to a newcomer gets its own waves back once they've parted"
    with scenarios {
  newcomer: List<Cell> = [(17, 270, "0.5"), (16, 270, "0.45"), (15, 270, "0.4")]
  first: List<Cell> = [(13, 270, "0.04"), (12, 270, "0.045"), (11, 270, "0.05")]
  with_tool(() => {
    expect read_tables([
      buoy.table(0, first),
      buoy.table(3, newcomer + first, dead_row: 14),
      buoy.table(27, [(13, 270, "0.08"), (12, 270, "0.05")]),
    ])
      == reports("""
        Reading of 2024-01-01 00:00 UTC
        Ada-1 is new: 1.2 m at 11.7 s from W (270°)
        Reading of 2024-01-01 03:00 UTC
        Ada-1 is missing: last seen 2024-01-01 00:00 UTC
        Bruno-2 is new: at least 3.0 m at 15.9 s from W (270°)
        Reading of 2024-01-02 03:00 UTC
        Ada-1 is steady: 1.1 m at 12.7 s from W (270°)
        Bruno-2 is missing: last seen 2024-01-01 03:00 UTC
        """)
  })
}
