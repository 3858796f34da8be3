// Reading the list of beaches, and the beaches that a report gives.
import server/scenarios { CommandResult, read_file, run_command, write_file }
import ../main { read_tables, reports, with_tool }
import ../ocean { Buoy }

const west_swell_table =
  Buoy { longest: 17, shortest: 13, column_degrees: 30 }.table(0, [(15, 270, "0.5")])

test "beaches come from beaches.csv, or from the file that's named" with scenarios {
  with_tool(() => {
    write_file("beaches.csv", "name,faces\nCove,250\nHarbor,90\nStrand,275\n")
    write_file("east.csv", "name,faces\nHarbor,90\n")
    expect run_command("read small.csv").stdout.ends_with("  Beaches: Strand, Cove\n")
    expect run_command("show --beaches east.csv").stdout.ends_with("  Beaches: none face it\n")
  })
}

test "a bad list of beaches is refused before anything is saved" with scenarios {
  with_tool(() => {
    expect run_command("read small.csv --beaches x.csv")
      == CommandResult { exit_code: 2, stderr: "swells: x.csv: no such file or folder\n" }

    write_file("beaches.csv", "name,faces\nCove,400\n")
    expect run_command("read small.csv") == CommandResult {
      exit_code: 2,
      stderr: "swells: beaches.csv: faces: must be 0 to 360, on line 2\n",
    }

    expect read_file("swells.json") is none
  })
}

test "a list of beaches needs its headings, even if it has no beaches" with scenarios {
  with_tool(() => {
    write_file("beaches.csv", "")
    result = run_command("forecast")
    expect result.exit_code == 2 and result.stdout == "" and result.stderr.contains("beaches.csv")
  })
}

test "a list of beaches with a misnamed window column is refused" with scenarios {
  with_tool(() => {
    write_file("beaches.csv", "name,faces,windows\nCove,325,10\n")
    expect read_tables([west_swell_table]) == CommandResult {
      exit_code: 2,
      stderr: "swells: beaches.csv: windows: the column of windows has to be headed \"window\", on line 1\n",
    }

    expect read_file("swells.json") is none
  })
}

test "a spreadsheet's blank rows and extra columns are skipped" with scenarios {
  with_tool(() => {
    write_file(
      "beaches.csv",
      "name,faces,window,window notes,wind\nCove,325,10,measured from the map,E\nStrand,270,,,NE\n",
    )
    blank = ",,,,,,,,,,,,\n"
    table = west_swell_table.replace("period,", "{blank}period,").replace("15,0,", "{blank}15,0,")
    expect read_tables([table + blank]) == reports("""
      Reading of 2024-01-01 00:00 UTC
      Ada-1 is new: 1.0 m at 15.0 s from W (270°)
        Beaches: Strand
      """)
  })
}

test "a beach is listed if a swell is at the very edge of its window" with scenarios {
  with_tool(() => {
    write_file(
      "beaches.csv",
      "name,faces,window\nFar South,239,30\nSouth,240,30\nNorth,300,30\nFar North,301,30\nWest,271,1\n",
    )
    expect read_tables([west_swell_table]) == reports("""
      Reading of 2024-01-01 00:00 UTC
      Ada-1 is new: 1.0 m at 15.0 s from W (270°)
        Beaches: West, South, North
      """)
  })
}

type Direction = Int where 0 <= it < 360
type Window = Int where 0 <= it <= 180

// There's a beach for each degree, named for it. The swell is new, then steady, then cut off.
test "a report lists exactly the beaches whose window a swell is in, the most direct first" (
  direction: Direction,
  window: Window?,
) with scenarios {
  cell = if window is some(degrees) { "{degrees}" } else { "" }
  rows = List.filled_by(360, faces => "{faces},{faces},{cell}\n")
  var listed = List<Text>()
  for turn in 0..=(window else 60) {
    sides = [(direction - turn).floor_mod(360), (direction + turn) % 360]
    for faces in sides.sorted() { listed.push_unique("{faces}") }
  }

  with_tool(() => {
    write_file("beaches.csv", "name,faces,window\n" + rows.join(""))
    for hours, shortest in [14, 14, 15] {
      report = read_tables([
        Buoy { longest: 17, shortest, column_degrees: 1 }.table(hours, [(15, direction, "5")]),
      ])
      expect report.stdout.contains("({direction}°)")
      expect report.stdout.ends_with("\n  Beaches: {listed.join(", ")}\n")
      expect run_command("show") == report
    }
  })
}
