// What's remembered between runs, and the state files that are refused.
import server/scenarios {
  CommandResult, check_all_or_nothing, check_concurrent, read_file, run_command, write_file,
}
import ../main { read_tables, reports, small_table, with_tool }
import ../ocean { Buoy }

test "swells are remembered between runs, and each state file has its own" with scenarios {
  with_tool(() => {
    expect run_command("show") == CommandResult { stdout: "No readings yet.\n" }
    expect run_command("read small.csv").stdout.contains("Ada-1 is new")

    second = run_command("read later.csv")
    expect second.stdout.contains("Ada-1 is steady")
    expect run_command("show") == second
    expect run_command("read --state other.json later.csv").stdout.contains("Ada-1 is new")
  })
}

test "a repeated, late, bad or future table leaves the state as it was" with scenarios {
  with_tool(() => {
    _ = run_command("read later.csv")
    before = read_file("swells.json")
    expect run_command("read small.csv later.csv") == reports("""
      Skipped the table of 2024-01-09 06:00 UTC, which is no newer than the latest reading.
      Skipped the table of 2024-01-09 09:00 UTC, which is no newer than the latest reading.
      """)

    write_file("good.csv", small_table.replace("T06", "T12"))
    write_file("future.csv", small_table.replace("2024", "2204"))
    expect run_command("read good.csv missing.csv").exit_code == 2
    expect run_command("read good.csv future.csv") == CommandResult {
      exit_code: 2,
      stderr: "swells: future.csv: 2204-01-09 06:00 UTC is in the future\n",
    }

    expect read_file("swells.json") == before
  })
}

test "a damaged state file is refused and kept" with scenarios {
  with_tool(() => {
    for damaged in ["", `{}`, `{"names_given":3,"swe`] {
      write_file("swells.json", damaged)
      for command in ["read small.csv", "show", "forecast"] {
        result = run_command(command)
        expect result.exit_code == 1 and result.stderr.contains("the state file is damaged")
      }

      expect read_file("swells.json") == damaged
    }
  })
}

test "a state file that could lead to a reused name is refused" with scenarios {
  with_tool(() => {
    _ = run_command("read small.csv")
    saved = read_file("swells.json") else panic("the reading was saved")
    write_file("swells.json", saved.replace(`"names_given":1`, `"names_given":0`))
    expect run_command("read later.csv").exit_code == 1
  })
}

// Takes each sighting as an hour and a rank, with the latest one last.
fn saved_swell(number: Int, history: [(Int, Int)], missed_seconds: Int = 0) -> Text {
  peak = `{"period_ms":14000,"direction":270,"height_mm":1000}`
  sightings = history.map(((hours, rank)) => {
    "\{\"time\":\"{ocean.hour(hours)}\",\"rank\":{rank},\"peak\":{peak}}"
  })

  earlier = sightings[..sightings.size - 1].join(",")
  "\{\"number\":{number},\"latest\":{sightings[sightings.size - 1]},\"earlier\":[{earlier}],"
    + "\"missed_seconds\":{missed_seconds}}"
}

// Returns a state file as of hour 9, with a sound swell and then this one.
fn state_with(second: Str) -> Text {
  first = saved_swell(1, [(0, 0), (3, 0), (6, 0), (9, 0)])
  "\{\"read_at\":\"{ocean.hour(9)}\",\"names_given\":2,\"swells\":[{first},{second}]}"
}

test "a state file is accepted if its swells only share readings" with scenarios {
  second = each(
    saved_swell(2, [(0, 1), (3, 1), (6, 1), (9, 1)]),
    saved_swell(2, [(1, 0), (4, 0), (7, 0)], 7200),
  )
  with_tool(() => {
    write_file("swells.json", state_with(second))
    expect run_command("show").exit_code == 0
    expect run_command("read small.csv").exit_code == 0
  })
}

fn expect_refused(state: Str, fields: Str) {
  with_tool(() => {
    write_file("swells.json", state)
    for command in ["read small.csv", "show", "forecast"] {
      expect run_command(command) == CommandResult {
        exit_code: 1,
        stderr: "swells: the state file is damaged: breaks a rule on {fields}\n",
      }
    }

    expect read_file("swells.json") == state
  })
}

test "a state file in which two swells have the same name or peak is refused" with scenarios {
  second = each(
    saved_swell(1, [(9, 1)]),
    saved_swell(2, [(9, 0)]),
    saved_swell(2, [(0, 0), (3, 0), (6, 0), (9, 1)]),
    saved_swell(2, [(0, 1), (3, 0), (6, 1), (9, 1)]),
    saved_swell(2, [(6, 0)]),
  )
  expect_refused(state_with(second), `"swells"`)
}

test "a state file whose history runs backward or repeats itself is refused" with scenarios {
  second = each(
    saved_swell(2, [(6, 1), (3, 1), (9, 1)]),
    saved_swell(2, [(9, 1), (6, 1)]),
    saved_swell(2, [(3, 1), (3, 1), (9, 1)]),
    saved_swell(2, [(3, 1), (3, 2), (9, 1)]),
    saved_swell(2, [(9, 1), (9, 1)]),
  )
  expect_refused(state_with(second), `"swells"`)
}

test "a state file whose displaced sighting isn't before its latest is refused" with scenarios {
  peak = `{"period_ms":14000,"direction":270,"height_mm":1000}`
  displaced = "\"displaced\":\{\"time\":\"{ocean.hour(each(9, 12))}\",\"rank\":2,\"peak\":{peak}},"
  second = saved_swell(2, [(9, 1)]).replace(`"earlier"`, displaced + `"earlier"`)
  expect_refused(state_with(second), `"swells"`)
}

test "a state file with an impossible time is refused" with scenarios {
  (second, fields) = each(
    (saved_swell(2, [(6, 1)], -1), `"swells"`),
    (saved_swell(2, [(6, 1)], 3 * 3600 + 1), `"read_at" and "swells"`),
    (saved_swell(2, [(12, 1)]), `"read_at" and "swells"`),
  )
  expect_refused(state_with(second), fields)
}

test "a swell from a state file that doesn't record its rows needs only those around it"
    with scenarios {
  with_tool(() => {
    write_file(
      "swells.json",
      `{"read_at":"2024-01-01T00:00:00Z","names_given":1,"swells":[{"number":1,"earlier":[],`
        + `"missed_seconds":0,"latest":{"time":"2024-01-01T00:00:00Z","rank":0,`
        + `"peak":{"period_ms":15000,"direction":270,"height_mm":1000}}}]}`,
    )
    calm = [48, 51, 54].map(hours => Buoy { shortest: 14 }.table(hours, [(20, 270, "0.0001")]))
    expect read_tables(calm) == reports("""
      Reading of 2024-01-03 00:00 UTC
      Ada-1 is missing: last seen 2024-01-01 00:00 UTC
      Reading of 2024-01-03 03:00 UTC
      Ada-1 is missing: last seen 2024-01-01 00:00 UTC
      Reading of 2024-01-03 06:00 UTC
      Ada-1 has ended: last seen 2024-01-01 00:00 UTC
      """)
  })
}

table Concurrent | arguments: Str {
  first          | "read small.csv"
  second         | "read later.csv"
  show           | "show"
  forecast       | "forecast"
}

test "two commands at once act as if one ran after the other" (
  first: Concurrent,
  second: Concurrent,
) with scenarios {
  with_tool(() => check_concurrent(first.arguments, second.arguments))
}

test "whatever fails, the state is the old one or the new one" with scenarios {
  with_tool(() => {
    _ = run_command("read small.csv")
    check_all_or_nothing("read later.csv", reads: ["show"])
  })
}
