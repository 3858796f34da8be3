// Makes peaks, swells and state files for the tests, with no tables to read.
import json { Json }
import ./ocean
import ./peaks { Peak }
import ./swells { Appearance, Sighting, Swell }
import ./tracker { Tracker }

data State { read_at: Moment, names_given: Int, swells: List<Swell> }

State is Json

pub fn text(read_at: Moment, known: [Swell]) -> Text {
  json.encode(State { read_at, names_given: known.last()?.number else 0, swells: known })
}

pub fn memory(read_at: Moment, known: [Swell]) -> Tracker {
  json.decode_saved<Tracker>(text(read_at, known))
}

pub fn peak(period_ms: Int, direction: Int) -> Peak {
  Peak { period_ms, direction, height_mm: 1000 }
}

// Takes each sighting as an hour, a period in ms and a height in mm, with the latest one last.
pub fn swell(
  number: Int,
  direction: Int,
  history: [(Int, Int, Int)],
  missed_hours: Int = 0,
  ends_cut_off: Bool = false,
  past_the_hour: Duration = 0s,
) -> Swell {
  var earlier = history.map(((hours, period_ms, height_mm)) => {
    time = ocean.hour(hours) + past_the_hour
    Sighting { time, rank: number, peak: Peak { period_ms, direction, height_mm } }
  })

  var latest = earlier.pop() else panic("a swell has a sighting")
  latest.peak.is_cut_off = ends_cut_off
  Swell { number, latest, earlier, missed_seconds: missed_hours * 3600 }
}

// Adds a sighting, from a table whose rows don't matter to the test.
pub fn see(edit known: Swell, hours: Int, found: Peak) {
  sighting = Sighting { time: ocean.hour(hours), rank: known.number, peak: found }
  known.see(Appearance { sighting, spacing_ms: 0, reach_ms: 30_000, joined: [] })
}
