// Makes readings for the tests, and gives them to a tracker.
import ./ocean { Cell, buoy, hour }
import ./peaks { Peak }
import ./spectrum
import ./states { peak }
import ./surveys { Survey }
import ./tracker { Reading, Tracker }

// A row for each second from 4 to 25.
pub const all_rows = List<Size>.filled_by(22, index => 4000 + 1000 * index)

pub fn reading(hours: Int, found: [Peak], rows_ms: [Size] = all_rows) -> Reading {
  Reading { time: hour(hours), survey: Survey { peaks: found, rows_ms } }
}

pub fn reading_of(text: Str) -> Reading {
  table = spectrum.parse(text)
  Reading { time: table.time, survey: table.spectrum.map(measured => surveys.of(measured)) }
}

pub fn feed(edit memory: Tracker, hours: Int, found: [Peak]) {
  expect memory.observe(reading(hours, found)) == :followed
}

pub fn feed_table(edit memory: Tracker, hours: Int, cells: [Cell], dead_row: Int? = none) {
  expect memory.observe(reading_of(buoy.table(hours, cells, dead_row))) == :followed
}

// Returns each swell's number and its latest period.
pub fn periods_in(memory: Tracker) -> List<(Int, Int)> {
  memory.swells.map(swell => (Int(swell.number), Int(swell.latest.peak.period_ms)))
}

pub fn with_one_swell() -> Tracker {
  var memory = Tracker.new()
  feed(edit memory, 0, [peak(15_000, 290)])
  memory
}
