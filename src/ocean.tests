// A made-up ocean for the tests. It knows the true answers, and uses none of the program's code.
import random
import time

// A bell-shaped heap of wave energy.
pub data Waves {
  period: F64,         // seconds
  direction: F64,      // degrees
  height: F64,         // meters
  width: F64 = 0.004,  // the standard deviation of its frequency, in Hz
}

// Returns the time this many hours after 2024-01-01T00:00Z.
pub fn hour(hours: Int) -> Moment { Moment.from_seconds(1_704_067_200 + hours * 3600) }

// Returns the period of the waves that have come this far in this time. Swell travels at 2.81 km/h
// for each second of its period.
pub fn arriving_period(kilometers: F64, hours: F64) -> F64 { kilometers / hours / 2.8104 }

pub data Gale { hour: Int, kilometers: F64, direction: F64, peak_period: F64, height: F64 }

// Returns what's reaching the buoy from this gale. Its swell rises quickly to its peak period, and
// dies away more slowly.
pub fn Gale.waves(self, hours: Int) -> Waves? {
  if hours <= @hour { return none }
  period = arriving_period(@kilometers, F64(hours - @hour))
  past_peak = @peak_period / period - 1.0
  height = @height * (-0.5 * (past_peak / if past_peak < 0.0 { 0.12 } else { 0.3 }).powi(2)).exp()
  Waves { period, direction: @direction, height, width: 0.06 / period }
}

// Returns the table that a buoy would send, whose bands are twice as wide above 0.1 Hz, as a real
// one's are. `noise` is the relative error of each band, and a real buoy's is about 0.25.
pub fn table_text(hours: Int, sea: [Waves], noise: F64 = 0.0, seed: Int = 0) -> Text {
  var rng = random.stream(seed, hours)
  directions = List.filled_by(24, index => index * 15)
  var text = "time,{time.format(hour(hours))}\n"
  text += "period,{directions.map(degrees => "{degrees}").join(",")}\n"
  for band in 0..28 {
    frequency = if band < 14 { 0.035 + 0.005 * F64(band) } else { 0.01 * F64(band - 3) }
    band_error = (noise * rng.normal() - noise * noise / 2.0).exp()
    text += (1.0 / frequency).to_fixed(3)
    for direction in directions {
      var density = 1e-6
      for waves in sea { density += waves.density(frequency, F64(direction)) }
      text += ",{(density * band_error * (noise / 2.0 * rng.normal()).exp()).to_fixed(6)}"
    }

    text += "\n"
  }

  text
}

// A buoy whose tables have a row for each second, from `longest` down to `shortest`.
pub data Buoy { longest: Int = 22, shortest: Int = 4, column_degrees: Int = 90 }

pub const buoy = Buoy {}
pub const wide_buoy = Buoy { longest: 25 }
pub const fine_buoy = Buoy { shortest: 5, column_degrees: 30 }

// A period, a direction and what's written there.
pub type Cell = (Int, Int, Text)

// This is too short to be a swell. It keeps a table that has none from being an outage.
pub const chop: List<Cell> = [(5, 90, "0.001"), (4, 90, "0.001")]

// Returns a table that's all zeros apart from these cells. A dead row's first cell is missing.
pub fn Buoy.table(self, hours: Int, cells: [Cell], dead_row: Int? = none) -> Text {
  directions = List.filled_by(360 / @column_degrees, index => index * @column_degrees)
  var text = "time,{time.format(hour(hours))}\n"
  text += "period,{directions.map(degrees => "{degrees}").join(",")}\n"
  for period in reverse @shortest..=@longest {
    text += "{period}"
    for direction in directions {
      written = cells.first_where(cell => cell.0 == period and cell.1 == direction)?.2 else "0"
      text += if period == dead_row and direction == 0 { ",MM" } else { ",{written}" }
    }

    text += "\n"
  }

  text
}

// Returns a table as it would be if it had lost its rows for these periods, in seconds.
pub fn without_rows(text: Str, shortest: F64, longest: F64) -> Text {
  text.lines()
    .filter(
      line => not (line.cut(',').0.to_float() is some(period) and shortest <= period <= longest)
    )
    .map(line => "{line}\n")
    .join("")
}

fn Waves.density(self, frequency: F64, direction: F64) -> F64 {
  turn = (direction - @direction + 180.0).floor_mod(360.0) - 180.0
  (@height / 4.0).powi(2) * bell(frequency - 1.0 / @period, @width) * bell(turn, 15.0)
}

fn bell(offset: F64, deviation: F64) -> F64 {
  (-0.5 * (offset / deviation).powi(2)).exp() / (deviation * 2.506_628)
}

pub table BlankCell | text: Str {
  empty             | ""
  spaces            | "  "
  quotes            | "\"\""
}

type BlankCells = List<BlankCell> where 1 <= it.size <= 7
pub data BlankRow { place: u8, cells: BlankCells }

// Returns a CSV file with blank rows added, each at any place from the top to the bottom.
pub fn with_blank_rows(text: Str, blanks: [BlankRow]) -> Text {
  var lines = text.lines().map(line => "{line}\n")
  for blank in blanks {
    row = blank.cells.map(cell => cell.text).join(",")
    lines.insert(Int(blank.place) % (lines.size + 1), "{row}\r\n")
  }

  lines.join("")
}

// Returns the number of the first line that contains this part.
pub fn line_with(text: Str, part: Str) -> Int {
  1 + (text.lines().find_where(line => line.contains(part)) else panic("a line has that part"))
}
