// Tables with missing cells, whose row is set aside.
import server/scenarios { CommandResult, read_file, write_file }
import ../main { read_tables, reports, with_tool }
import ../ocean { Buoy, buoy, chop }

test "a filler never shows as a huge swell" with scenarios {
  narrow = Buoy { longest: 17, shortest: 13, column_degrees: 10 }
  with_tool(() => {
    expect read_tables([
      narrow.table(0, [(15, 270, "1.4")]),
      narrow.table(3, [(15, 270, "999.00")]),
      narrow.table(6, [(16, 90, "99"), (15, 270, "1.6")]),
      narrow.table(9, [(15, 270, "1.8"), (13, 0, "-9999")]),
      narrow.table(12, [(15, 270, "2.0")]),
    ])
      == reports("""
        Reading of 2024-01-01 00:00 UTC
        Ada-1 is new: 1.0 m at 15.0 s from W (270°)
        The buoy was down at 2024-01-01 03:00 UTC, so nothing has changed.
        Reading of 2024-01-01 06:00 UTC
        Ada-1 is partly measured: at least 1.1 m at 15.0 s from W (270°)
        Reading of 2024-01-01 09:00 UTC
        Ada-1 is building: 1.1 m at 15.0 s from W (270°)
        Reading of 2024-01-01 12:00 UTC
        Ada-1 is building: 1.2 m at 15.0 s from W (270°)
        """)
  })
}

table Filler  | spellings: [Str; 5] {
  two_nines   | ["99", "99.00", "099.", "9.9e1", "990E-1"]
  three_nines | ["999", "999.00", "0999.", "9.99e+2", ".999E3"]
  four_nines  | ["9999", "9999.0", "09999.", "9.999e3", "99990E-1"]
}

table Sign | text: Str {
  unsigned | ""
  plus     | "+"
  minus    | "-"
}

type Spelling = Int where 0 <= it < 5
type Period = Int where 4 <= it <= 32
type Column = Int where 0 <= it < 36

test "a filler in any cell counts as MM does, and in a second row makes an outage" (
  filler: Filler,
  spelling: Spelling,
  sign: Sign,
  period: Period,
  column: Column,
) with scenarios {
  large = Buoy { longest: 32, column_degrees: 10 }
  with_tool(() => {
    _ = read_tables([large.table(0, [(15, 270, "1.4")])])
    before = read_file("swells.json") else panic("the reading was saved")
    var outcomes = List<(CommandResult, Text?)>()
    for cell in ["MM", sign.text + filler.spellings[spelling]] {
      write_file("swells.json", before)
      table = large.table(3, [(period, 10 * column, cell), (15, 270, "1.6")])
      expect read_tables([table + "3{",0".repeat(35)},{cell}\n"])
        == reports("The buoy was down at 2024-01-01 03:00 UTC, so nothing has changed.")

      expect read_file("swells.json") == before

      // Without the swell's own row, only zeros remain.
      result = read_tables([table])
      expect result.stdout.starts_with(
        if period == 15 { "The buoy was down" } else { "Reading of" }
      )
      outcomes.push((result, read_file("swells.json")))
    }

    expect outcomes[0] == outcomes[1]
  })
}

test "a table is an outage if it has two bad rows, or too little remains" with scenarios {
  with_tool(() => {
    expect read_tables([
      buoy.table(0, [(15, 270, "0.5")]),
      buoy.table(3, [(22, 0, "MM"), (15, 270, "0.5"), (4, 0, "999")]),
      Buoy { longest: 16, shortest: 14 }.table(6, [(16, 0, "MM"), (15, 270, "0.5")]),
      buoy.table(9, [(5, 0, "0.01"), (5, 90, "MM")]),
      Buoy { longest: 17, shortest: 14 }.table(12, [(17, 0, "MM"), (15, 270, "0.5")]),
    ])
      == reports("""
        Reading of 2024-01-01 00:00 UTC
        Ada-1 is new: 1.8 m at 15.0 s from W (270°)
        The buoy was down at 2024-01-01 03:00 UTC, so nothing has changed.
        The buoy was down at 2024-01-01 06:00 UTC, so nothing has changed.
        The buoy was down at 2024-01-01 09:00 UTC, so nothing has changed.
        Reading of 2024-01-01 12:00 UTC
        Ada-1 is steady: 1.8 m at 15.0 s from W (270°)
        """)
  })
}

test "a negative energy in a bad row is refused" with scenarios {
  with_tool(() => {
    expect read_tables([buoy.table(0, [(15, 270, "0.5"), (8, 0, "MM"), (8, 90, "-0.5")])])
      == CommandResult {
        exit_code: 2,
        stderr: "swells: 1.csv: line 17: an energy has to be a number that isn't negative, or MM if it's missing\n",
      }
  })
}

test "the other cells of a bad row make no swell, and don't get the table refused" with scenarios {
  with_tool(() => {
    expect read_tables([
      buoy.table(0, [(15, 270, "0.5"), (8, 0, "MM"), (8, 90, "5000"), (8, 180, "9999")]),
      buoy.table(3, [(15, 270, "0.7"), (8, 0, ""), (8, 90, ""), (8, 180, ""), (8, 270, "")]),
    ])
      == reports("""
        Reading of 2024-01-01 00:00 UTC
        Ada-1 is new: 1.8 m at 15.0 s from W (270°)
        Reading of 2024-01-01 03:00 UTC
        Ada-1 is building: 2.1 m at 15.0 s from W (270°)
        """)
  })
}

test "a band that stays dead doesn't stop a swell being followed, and a mended table is skipped"
    with scenarios {
  with_tool(() => {
    expect read_tables([
      buoy.table(0, [(18, 270, "0.3"), (5, 90, "MM")]),
      buoy.table(6, [(17, 270, "0.45"), (5, 90, "")]),
      buoy.table(12, [(16, 270, "0.5"), (5, 90, "NaN")]),
      buoy.table(18, [(15, 270, "0.4"), (5, 90, "999")]),
      buoy.table(24, [(14, 270, "0.25"), (5, 90, "MM")]),
      buoy.table(30, [(13, 270, "0.15"), (5, 90, "-99.0")]),
    ])
      == reports("""
        Reading of 2024-01-01 00:00 UTC
        Ada-1 is new: 1.2 m at 18.0 s from W (270°)
        Reading of 2024-01-01 06:00 UTC
        Ada-1 is building: 1.5 m at 17.0 s from W (270°)
        Reading of 2024-01-01 12:00 UTC
        Ada-1 is building: 1.7 m at 16.0 s from W (270°)
        Reading of 2024-01-01 18:00 UTC
        Ada-1 is building: 1.6 m at 15.0 s from W (270°)
        Reading of 2024-01-02 00:00 UTC
        Ada-1 is fading: 1.4 m at 14.0 s from W (270°)
        Reading of 2024-01-02 06:00 UTC
        Ada-1 is fading: 1.1 m at 13.0 s from W (270°)
          Storm:   about 4,000 km away, on 2023-12-28
          Fades:   around 2024-01-03 08:00 UTC, when the period is down to 10.7 s
        """)

    before = read_file("swells.json")
    expect read_tables([buoy.table(30, [(13, 270, "0.15")])]) == reports(
      "Skipped the table of 2024-01-02 06:00 UTC, which is no newer than the latest reading."
    )

    expect read_file("swells.json") == before
  })
}

// Puts the rows of one of `buoy`'s tables out of order.
fn shuffled(table: Str) -> Text {
  lines = table.lines()
  periods = [12, 20, 15, 4, 22, 9, 17, 6, 21, 14, 19, 10, 5, 16, 8, 13, 18, 7, 11]
  "{lines[0]}\n{lines[1]}\n" + periods.map(period => "{lines[24 - period]}\n").join("")
}

test "a swell beside a bad row is partly measured, whatever order the rows are in" with scenarios {
  with_tool(() => {
    expect read_tables([
      buoy.table(0, [(15, 270, "0.5")]),
      shuffled(buoy.table(3, [(15, 270, "0.2"), (14, 90, "MM")])),
      shuffled(buoy.table(6, [(15, 270, "0.2"), (16, 0, "NaN")])),
      buoy.table(9, [(15, 270, "0.35"), (13, 0, "")]),
    ])
      == reports("""
        Reading of 2024-01-01 00:00 UTC
        Ada-1 is new: 1.8 m at 15.0 s from W (270°)
        Reading of 2024-01-01 03:00 UTC
        Ada-1 is partly measured: at least 1.1 m at 15.0 s from W (270°)
        Reading of 2024-01-01 06:00 UTC
        Ada-1 is partly measured: at least 1.1 m at 15.0 s from W (270°)
        Reading of 2024-01-01 09:00 UTC
        Ada-1 is fading: 1.5 m at 15.0 s from W (270°)
        """)
  })
}

test "a bad row doesn't make a swell higher, or move its fading time" with scenarios {
  with_tool(() => {
    expect read_tables([
      buoy.table(0, [(20, 270, "0.1")]),
      buoy.table(6, [(19, 270, "0.2")]),
      buoy.table(12, [(18, 270, "0.3")]),
      buoy.table(18, [(17, 270, "0.4")]),
      buoy.table(24, [(16, 270, "0.5")]),
      buoy.table(30, [(15, 270, "0.38")]),
      buoy.table(36, [(14, 270, "0.3")], dead_row: 13),
      buoy.table(42, [(13, 270, "0.2")]),
    ])
      == reports("""
        Reading of 2024-01-01 00:00 UTC
        Ada-1 is new: 0.6 m at 20.0 s from W (270°)
        Reading of 2024-01-01 06:00 UTC
        Ada-1 is building: 0.9 m at 19.0 s from W (270°)
        Reading of 2024-01-01 12:00 UTC
        Ada-1 is building: 1.2 m at 18.0 s from W (270°)
        Reading of 2024-01-01 18:00 UTC
        Ada-1 is building: 1.4 m at 17.0 s from W (270°)
        Reading of 2024-01-02 00:00 UTC
        Ada-1 is building: 1.7 m at 16.0 s from W (270°)
        Reading of 2024-01-02 06:00 UTC
        Ada-1 is building: 1.6 m at 15.0 s from W (270°)
          Storm:   about 5,100 km away, on 2023-12-28
          Fades:   not before 2024-01-04 09:00 UTC, when the period is down to 10.7 s
        Reading of 2024-01-02 12:00 UTC
        Ada-1 is partly measured: at least 1.5 m at 14.0 s from W (270°)
          Storm:   about 5,100 km away, on 2023-12-28
          Fades:   not before 2024-01-04 09:00 UTC, when the period is down to 10.7 s
        Reading of 2024-01-02 18:00 UTC
        Ada-1 is fading: 1.3 m at 13.0 s from W (270°)
          Storm:   about 4,400 km away, on 2023-12-28
          Fades:   around 2024-01-04 00:00 UTC, when the period is down to 10.7 s
        """)
  })
}

// The whole table has no gap, but the step from 14 to 10 s is one.
test "no peak reaches across a bad row that leaves a gap" with scenarios {
  table = "time,2024-01-01T00:00:00Z\nperiod,0,90,180,270\n"
    + "17,0,0,0,0\n16,0,0,0,0\n15,0,0,0,0.2\n14,0,0,0,0.3\n12,0,MM,0,0\n"
    + "10,0,0,0,0.1\n9.5,0,0,0,0.05\n9,0,0,0,0\n8.5,0,0,0,0\n"
  with_tool(() => {
    expect read_tables([table]) == reports("""
      Reading of 2024-01-01 00:00 UTC
      Ada-1 is new: at least 2.2 m at 14.2 s from W (270°)
      Bruno-2 is new: at least 1.4 m at 9.9 s from W (270°)
      """)
  })
}

test "tables with a bad row far from a swell end it as any others do" with scenarios {
  with_tool(() => {
    expect read_tables([
      buoy.table(0, [(11, 270, "0.2")]),
      buoy.table(3, [(19, 90, "MM"), (5, 0, "0.001")]),
      buoy.table(6, [(5, 0, "0.001"), (4, 90, "MM")]),
      buoy.table(9, [(19, 90, "MM"), (5, 0, "0.001")]),
    ])
      == reports("""
        Reading of 2024-01-01 00:00 UTC
        Ada-1 is new: 1.5 m at 11.0 s from W (270°)
        Reading of 2024-01-01 03:00 UTC
        Ada-1 is missing: last seen 2024-01-01 00:00 UTC
        Reading of 2024-01-01 06:00 UTC
        Ada-1 is missing: last seen 2024-01-01 00:00 UTC
        Reading of 2024-01-01 09:00 UTC
        Ada-1 has ended: last seen 2024-01-01 00:00 UTC
        """)
  })
}

test "a dead band doesn't end a swell that's in it, or that may have fallen into it"
    with scenarios {
  dead_row = each(15, 14)
  with_tool(() => {
    _ = read_tables([buoy.table(0, [(15, 270, "0.5")])])
    for hours in [3, 6, 9, 12] {
      expect read_tables([buoy.table(hours, chop + [(dead_row, 270, "0.5")], dead_row)]).stdout
        .ends_with("\n\nAda-1 is missing: last seen 2024-01-01 00:00 UTC\n")
    }

    expect read_tables([buoy.table(15, [(14, 270, "0.5")])]).stdout.contains("Ada-1 is steady")
  })
}

test "a dead band doesn't end a swell that has moved up into it" with scenarios {
  with_tool(() => {
    expect read_tables([
      buoy.table(0, [(15, 270, "0.2")]),
      buoy.table(3, [(16, 270, "0.2"), (5, 270, "0.001")], dead_row: 16),
      buoy.table(6, [(16, 270, "0.2"), (5, 270, "0.001")], dead_row: 16),
      buoy.table(9, [(16, 270, "0.2"), (5, 270, "0.001")], dead_row: 16),
      buoy.table(12, [(16, 270, "0.25")]),
    ])
      == reports("""
        Reading of 2024-01-01 00:00 UTC
        Ada-1 is new: 1.1 m at 15.0 s from W (270°)
        Reading of 2024-01-01 03:00 UTC
        Ada-1 is missing: last seen 2024-01-01 00:00 UTC
        Reading of 2024-01-01 06:00 UTC
        Ada-1 is missing: last seen 2024-01-01 00:00 UTC
        Reading of 2024-01-01 09:00 UTC
        Ada-1 is missing: last seen 2024-01-01 00:00 UTC
        Reading of 2024-01-01 12:00 UTC
        Ada-1 is steady: 1.2 m at 16.0 s from W (270°)
        """)
  })
}

test "a swell that's gone is ended on time, unless it may be in the dead band" with scenarios {
  dead_row = each(4..=22)
  with_tool(() => {
    _ = read_tables([buoy.table(0, [(15, 270, "0.5")])])

    // With no storm known, it may have risen a row, or fallen to 13.3 s by the first of these.
    report = read_tables([3, 6, 9].map(hours => buoy.table(hours, chop, dead_row))).stdout
    news = if 13 <= dead_row <= 16 { "is missing" } else { "has ended" }
    expect report.ends_with("09:00 UTC\n\nAda-1 {news}: last seen 2024-01-01 00:00 UTC\n")
  })
}
