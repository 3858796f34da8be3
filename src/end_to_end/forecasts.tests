// The forecast command.
import server/scenarios {
  CommandResult, move_clock, read_file, remove_file, run_command, start_command, write_file,
}
import ../main { with_tool }
import ../ocean
import ../states

// The swells are those that the tables in examples/ leave.
fn with_example_coast(scene: fn()) {
  state = states.text(ocean.hour(234), [
    states.swell(
      1,
      337,
      [(192, 10970, 1094), (198, 9999, 846), (204, 9081, 585), (210, 8462, 339)],
      missed_hours: 9,
    ),
    states.swell(2, 298, [
      (192, 17780, 1062),
      (198, 16636, 1831),
      (204, 15599, 2304),
      (210, 14609, 2384),
      (222, 13115, 2081),
      (228, 12509, 1858),
      (234, 11833, 1598),
    ]),
    states.swell(3, 208, [
      (192, 21147, 133),
      (198, 20144, 215),
      (204, 19563, 334),
      (210, 18975, 466),
      (222, 17758, 786),
      (228, 17329, 941),
      (234, 16805, 1081),
    ]),
    states.swell(4, 273, [(234, 20152, 390)]),
  ])

  with_tool(() => {
    write_file("swells.json", state)
    write_file(
      "beaches.csv",
      "name,faces,window\nLong Strand,270,75\nNorth Cove,325,35\nHarbor Wall,190,\nEast Reef,90,20\n",
    )
    scene()
  })
}

test "each beach is forecast in the list's order, with its notes" with scenarios {
  with_example_coast(() => {
    expect run_command("forecast --days 1") == CommandResult {
      stdout: """
        Forecast from the reading of 2024-01-10 18:00 UTC

        Long Strand
          Cleo-3 may be higher than shown
          Dario-4 is left out until its storm is known: last seen as 0.4 m at 20.2 s
          2024-01-11 00:00 UTC  at least 1.7 m: Bruno-2 1.4 m at 11.3 s, Cleo-3 1.0 m at 16.3 s
          2024-01-11 06:00 UTC  at least 1.6 m: Bruno-2 1.3 m at 10.8 s, Cleo-3 0.9 m at 15.9 s
          2024-01-11 12:00 UTC  at least 1.4 m: Bruno-2 1.1 m at 10.4 s, Cleo-3 0.9 m at 15.5 s
          2024-01-11 18:00 UTC  at least 1.3 m: Bruno-2 1.0 m at 9.9 s, Cleo-3 0.8 m at 15.1 s

        North Cove
          2024-01-11 00:00 UTC  1.4 m: Bruno-2 1.4 m at 11.3 s
          2024-01-11 06:00 UTC  1.3 m: Bruno-2 1.3 m at 10.8 s
          2024-01-11 12:00 UTC  1.1 m: Bruno-2 1.1 m at 10.4 s
          2024-01-11 18:00 UTC  1.0 m: Bruno-2 1.0 m at 9.9 s

        Harbor Wall
          Cleo-3 may be higher than shown
          2024-01-11 00:00 UTC  at least 1.0 m: Cleo-3 1.0 m at 16.3 s
          2024-01-11 06:00 UTC  at least 0.9 m: Cleo-3 0.9 m at 15.9 s
          2024-01-11 12:00 UTC  at least 0.9 m: Cleo-3 0.9 m at 15.5 s
          2024-01-11 18:00 UTC  at least 0.8 m: Cleo-3 0.8 m at 15.1 s

        East Reef
          2024-01-11 00:00 UTC  nothing forecast from here on

        """,
    }
  })
}

test "with no list, the buoy is forecast for three days, and swells drop out" with scenarios {
  with_tool(() => {
    state = states.text(ocean.hour(16) + 30m, [
      states.swell(
        1,
        300,
        [
          (1, 12400, 3400),
          (4, 11600, 3100),
          (7, 11000, 2800),
          (10, 10400, 2500),
          (13, 9800, 2200),
          (16, 9400, 1900),
        ],
        past_the_hour: 30m,
      ),
      states.swell(
        2,
        180,
        [
          (1, 15000, 1300),
          (4, 14800, 1200),
          (7, 14400, 1100),
          (10, 14200, 1000),
          (13, 14000, 900),
          (16, 13600, 800),
        ],
        past_the_hour: 30m,
      ),
      states.swell(
        3,
        60,
        [
          (1, 14000, 500),
          (4, 13400, 450),
          (7, 13000, 400),
          (10, 12600, 330),
          (13, 12200, 280),
          (16, 11800, 220),
        ],
        past_the_hour: 30m,
      ),
    ])

    write_file("swells.json", state)
    expect run_command("forecast") == CommandResult {
      stdout: """
        Forecast from the reading of 2024-01-01 16:30 UTC

        At the buoy
          2024-01-01 18:00 UTC  2.0 m: Ada-1 1.8 m at 9.2 s, Bruno-2 0.8 m at 13.5 s, Cleo-3 0.2 m at 11.6 s
          2024-01-02 00:00 UTC  1.6 m: Ada-1 1.4 m at 8.4 s, Bruno-2 0.7 m at 13.0 s, Cleo-3 0.2 m at 11.0 s
          2024-01-02 06:00 UTC  1.3 m: Ada-1 1.1 m at 7.7 s, Bruno-2 0.6 m at 12.6 s, Cleo-3 0.2 m at 10.4 s
          2024-01-02 12:00 UTC  1.1 m: Ada-1 0.9 m at 7.1 s, Bruno-2 0.6 m at 12.2 s, Cleo-3 0.1 m at 9.8 s
          2024-01-02 18:00 UTC  0.9 m: Ada-1 0.7 m at 6.6 s, Bruno-2 0.5 m at 11.8 s, Cleo-3 0.1 m at 9.4 s
          2024-01-03 00:00 UTC  0.8 m: Ada-1 0.6 m at 6.2 s, Bruno-2 0.5 m at 11.4 s, Cleo-3 0.1 m at 8.9 s
          2024-01-03 06:00 UTC  0.5 m: Bruno-2 0.5 m at 11.1 s
          2024-01-03 12:00 UTC  0.4 m: Bruno-2 0.4 m at 10.8 s
          2024-01-03 18:00 UTC  0.4 m: Bruno-2 0.4 m at 10.5 s
          2024-01-04 00:00 UTC  0.4 m: Bruno-2 0.4 m at 10.2 s
          2024-01-04 06:00 UTC  0.3 m: Bruno-2 0.3 m at 9.9 s
          2024-01-04 12:00 UTC  0.3 m: Bruno-2 0.3 m at 9.6 s

        """,
    }
  })
}

test "swells that are missing or cut off are in the forecast" with scenarios {
  with_tool(() => {
    state = states.text(ocean.hour(18), [
      states.swell(
        1,
        270,
        [
          (0, 17000, 2600),
          (3, 16600, 2450),
          (6, 16200, 2300),
          (9, 15800, 2150),
          (12, 15400, 2000),
          (15, 15000, 1800),
          (18, 14600, 906),
        ],
        ends_cut_off: true,
      ),
      states.swell(
        2,
        210,
        [
          (0, 13000, 1500),
          (3, 12800, 1400),
          (6, 12400, 1300),
          (9, 12200, 1200),
          (12, 12000, 1100),
          (15, 11800, 950),
        ],
        missed_hours: 3,
      ),
      states.swell(3, 90, [(18, 14600, 604)], ends_cut_off: true),
    ])

    write_file("buoy.json", state)
    write_file("coast.csv", "name,faces,window\nPoint,240,30\nBay,180,29\nPier,90,\n")
    expect run_command("forecast --days 1 --state buoy.json --beaches coast.csv") == CommandResult {
      stdout: """
        Forecast from the reading of 2024-01-01 18:00 UTC

        Point
          Ada-1 may be higher than shown
          2024-01-02 00:00 UTC  at least 1.7 m: Ada-1 1.5 m at 14.0 s, Bruno-2 0.8 m at 11.2 s
          2024-01-02 06:00 UTC  at least 1.5 m: Ada-1 1.3 m at 13.4 s, Bruno-2 0.7 m at 10.8 s
          2024-01-02 12:00 UTC  at least 1.4 m: Ada-1 1.2 m at 12.9 s, Bruno-2 0.7 m at 10.4 s
          2024-01-02 18:00 UTC  at least 1.2 m: Ada-1 1.1 m at 12.4 s, Bruno-2 0.6 m at 10.1 s

        Bay
          2024-01-02 00:00 UTC  nothing forecast from here on

        Pier
          Cleo-3 is left out until its storm is known: last seen as at least 0.6 m at 14.6 s
          2024-01-02 00:00 UTC  nothing forecast from here on

        """,
    }
  })
}

test "with only headings, a building swell is noted even once it's off the lines" with scenarios {
  with_tool(() => {
    state = states.text(ocean.hour(15), [
      states.swell(1, 300, [
        (0, 14000, 1900),
        (3, 13600, 1750),
        (6, 13200, 1600),
        (9, 12800, 1450),
        (12, 12400, 1300),
        (15, 12200, 1150),
      ]),
      states.swell(2, 210, [
        (0, 22000, 105),
        (3, 21200, 110),
        (6, 20400, 112),
        (9, 19600, 115),
        (12, 19000, 120),
        (15, 18400, 140),
      ]),
    ])

    write_file("swells.json", state)
    write_file("beaches.csv", "name,faces,window\n")
    expect run_command("forecast --days 1") == CommandResult {
      stdout: """
        Forecast from the reading of 2024-01-01 15:00 UTC

        At the buoy
          Bruno-2 may be higher than shown
          2024-01-01 18:00 UTC  at least 1.1 m: Ada-1 1.1 m at 11.9 s, Bruno-2 0.1 m at 17.8 s
          2024-01-02 00:00 UTC  at least 0.9 m: Ada-1 0.9 m at 11.3 s, Bruno-2 0.1 m at 16.7 s
          2024-01-02 06:00 UTC  at least 0.8 m: Ada-1 0.8 m at 10.8 s
          2024-01-02 12:00 UTC  at least 0.7 m: Ada-1 0.7 m at 10.3 s

        """,
    }
  })
}

test "there's no forecast before the first reading, and no state file is made" with scenarios {
  with_tool(() => {
    expect run_command("forecast") == CommandResult { stdout: "No readings yet.\n" }
    expect read_file("swells.json") is none
  })
}

test "a forecast is for a whole number of days from 1 to 10" with scenarios {
  with_example_coast(() => {
    for days in ["0", "11", "-1", "1.5", "three", "99999999999999999999"] {
      result = run_command("forecast --days {days}")
      expect result.exit_code == 2 and result.stdout == "" and result.stderr.contains("--days")
    }

    expect run_command("forecast --days 10").stdout.contains("2024-01-20 18:00 UTC")
  })
}

test "names choose beaches in any case, once each and in the list's order" with scenarios {
  with_example_coast(() => {
    expect run_command("forecast --days 2 'harbor wall' 'North Cove' 'NORTH COVE'")
      == CommandResult {
        stdout: """
          Forecast from the reading of 2024-01-10 18:00 UTC

          North Cove
            2024-01-11 00:00 UTC  1.4 m: Bruno-2 1.4 m at 11.3 s
            2024-01-11 06:00 UTC  1.3 m: Bruno-2 1.3 m at 10.8 s
            2024-01-11 12:00 UTC  1.1 m: Bruno-2 1.1 m at 10.4 s
            2024-01-11 18:00 UTC  1.0 m: Bruno-2 1.0 m at 9.9 s
            2024-01-12 00:00 UTC  0.9 m: Bruno-2 0.9 m at 9.6 s
            2024-01-12 06:00 UTC  0.8 m: Bruno-2 0.8 m at 9.2 s
            2024-01-12 12:00 UTC  0.7 m: Bruno-2 0.7 m at 8.9 s
            2024-01-12 18:00 UTC  0.7 m: Bruno-2 0.7 m at 8.6 s

          Harbor Wall
            Cleo-3 may be higher than shown
            2024-01-11 00:00 UTC  at least 1.0 m: Cleo-3 1.0 m at 16.3 s
            2024-01-11 06:00 UTC  at least 0.9 m: Cleo-3 0.9 m at 15.9 s
            2024-01-11 12:00 UTC  at least 0.9 m: Cleo-3 0.9 m at 15.5 s
            2024-01-11 18:00 UTC  at least 0.8 m: Cleo-3 0.8 m at 15.1 s
            2024-01-12 00:00 UTC  at least 0.8 m: Cleo-3 0.8 m at 14.7 s
            2024-01-12 06:00 UTC  at least 0.7 m: Cleo-3 0.7 m at 14.3 s
            2024-01-12 12:00 UTC  at least 0.7 m: Cleo-3 0.7 m at 14.0 s
            2024-01-12 18:00 UTC  at least 0.6 m: Cleo-3 0.6 m at 13.7 s

          """,
      }
  })
}

test "a name that isn't in the list is refused, even with no list or no readings" with scenarios {
  refusal = CommandResult {
    exit_code: 2,
    stderr: "swells: not in the list of beaches: \"South Cove\"\n",
  }

  with_example_coast(() => {
    expect run_command("forecast 'North Cove' 'South Cove'") == refusal
    expect run_command("forecast --state other.json 'South Cove'") == refusal
    remove_file("beaches.csv")
    expect run_command("forecast 'South Cove'") == refusal
  })
}

test "a forecast leaves the state as it was, and is the same whatever the clock says"
    with scenarios {
  with_example_coast(() => {
    before = read_file("swells.json")
    first = run_command("forecast")
    move_clock(1000h)
    expect run_command("forecast") == first and first.exit_code == 0
    expect read_file("swells.json") == before
  })
}

test "a forecast that's lost exits as a report does" with scenarios {
  with_example_coast(() => {
    process = start_command("forecast")
    process.close_output()
    expect process.wait_for_exit(1m) == 3
  })
}
