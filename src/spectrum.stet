// Reads a buoy's table of wave energy by period and direction. README.md describes the format.
import csv
import time
import ./gaps
import ./widths

// No buoy has measured a sea of even 20 m. A table that adds up to more than this is in the wrong
// units, or has a filler that isn't one of those below.
const max_height_m = 30.0

// Buoys write these for a missing measurement, with or without a minus sign.
const fillers = [99.0, 999.0, 9999.0]

const fewest_rows = 3

pub data Table {
  time: Moment,
  spectrum: Spectrum?,  // This is none if the buoy was down.
}

// The bands are in order of rising frequency, and each has a density for every direction. The
// directions are in order too, and are evenly spaced around the compass.
pub type Spectrum {
  pub readonly directions: List<F64>,
  pub readonly bands: List<Band>,
  pub readonly bad_row_frequency: F64? = none,  // that of the row that was set aside, in Hz
}

pub data Band {
  frequency: F64,        // Hz
  width: F64,            // Hz
  densities: List<F64>,  // m²/Hz/degree
  is_at_edge: Bool,      // whether the table ends beside it, or has a lost or bad row there
}

pub data BadTable { line: Int?, problem: Text }

type Row { line: Int, cells: List<Text> }

// A row with a missing cell is a bad row. It keeps none of its densities, so none can be measured.
type PeriodRow { line: Int, frequency: F64, densities: List<F64>? }

pub fn parse(text: Str) -> Table fails BadTable {
  rows = split_rows(text)
  [time_row, direction_row, ..] = rows else fail BadTable {
    line: none,
    problem: "expected a line for the time and one for the directions",
  }

  taken_at = parse_time(time_row)
  directions = parse_directions(direction_row)
  periods = parse_periods(rows[2..], directions.size)
  spectrum = assemble(directions, periods) else return Table { time: taken_at, spectrum: none }
  if not (spectrum.height() <= max_height_m) {
    fail BadTable { line: none, problem: "the energy adds up to a sea of over {max_height_m} m" }
  }

  // The sea is never perfectly flat, so a table of zeros comes from a dead sensor.
  Table { time: taken_at, spectrum: if spectrum.height() > 0.0 { spectrum } else { none } }
}

// Returns the variance of the sea's surface that one cell accounts for, in m².
pub fn Spectrum.energy(self, band: Int, direction: Int) -> F64 {
  @bands[band].densities[direction] * @bands[band].width * 360.0 / F64(@directions.size)
}

// Returns the significant wave height for this much energy, in meters.
pub fn height_of(energy: F64) -> F64 { 4.0 * energy.sqrt() }

pub fn Spectrum.height(self) -> F64 {
  var energy = 0.0
  for band in 0..@bands.size {
    for direction in 0..@directions.size { energy += @energy(band, direction) }
  }

  height_of(energy)
}

// Returns the parts of the table that lie between its gaps. Unlike the widths, these go by the good
// rows alone. Nothing was measured in a bad row, so if it leaves a gap, no peak reaches across it.
pub fn Spectrum.stretches(self) -> List<Spectrum> {
  gaps.stretches(@bands.map(band => band.frequency)).map(stretch => {
    Spectrum { directions: @directions, bands: @bands[stretch.start..stretch.end] }
  })
}

fn Row.error(self, problem: Str) -> BadTable { BadTable { line: @line, problem } }

fn split_rows(text: Str) -> List<Row> fails BadTable {
  var reader = csv.reader(text, ','), rows = List<Row>()
  loop {
    has_row = reader.next() catch e { fail BadTable { line: e.line, problem: "this isn't CSV" } }
    if not has_row { return rows }

    // A spreadsheet saves a blank row as a line of commas.
    cells = reader.row.map(cell => copy cell.trim())
    if cells.any(cell => cell != "") { rows.push(Row { line: reader.line, cells }) }
  }
}

fn parse_time(row: Row) -> Moment fails BadTable {
  // A spreadsheet pads this row with empty cells, to make it as long as the others.
  if row.cells.filter(cell => cell != "") is [label, stamp]
      and label.equals_no_case_ascii("time")
      and time.parse(stamp) is some(moment) {
    return moment
  }

  fail row.error("expected the time, as in time,2024-01-09T06:00:00Z")
}

// Returns the directions in the order of the table's columns.
fn parse_directions(row: Row) -> List<F64> fails BadTable {
  if row.cells.size < 5 or not row.cells[0].equals_no_case_ascii("period") {
    fail row.error("expected four or more directions, as in period,0,90,180,270")
  }

  var directions = List<F64>()
  for cell in row.cells[1..] {
    degrees = number_between(cell, 0.0, 360.0)
      else fail row.error("a direction has to be from 0 to 360 degrees")
    directions.push(degrees.floor_mod(360.0))
  }

  if not is_evenly_spaced(directions) {
    fail row.error("the directions have to be evenly spaced around the whole compass")
  }

  directions
}

// Allows a tenth of a step either way, since a table may round 22.5 to 23.
fn is_evenly_spaced(directions: [F64]) -> Bool {
  sorted = directions.sorted_by(degrees => degrees)
  step = 360.0 / F64(sorted.size)
  for index, degrees in sorted {
    if (degrees - sorted[0] - F64(index) * step).abs() > step / 10.0 { return false }
  }

  true
}

// Returns the rows in order of rising frequency.
fn parse_periods(rows: [Row], direction_count: Int) -> List<PeriodRow> fails BadTable {
  var periods = List<PeriodRow>()
  for row in rows {
    if row.cells.size != direction_count + 1 {
      fail row.error("expected a period and {direction_count} energies")
    }

    seconds = number_between(row.cells[0], 0.1, 1000.0)
      else fail row.error("a period has to be from 0.1 to 1000 seconds")
    densities = parse_densities(row)
    periods.push(PeriodRow { line: row.line, frequency: 1.0 / seconds, densities })
  }

  if 0 < periods.size < fewest_rows {
    fail BadTable { line: none, problem: "expected three or more periods" }
  }

  periods.sort_by(period => period.frequency)
  for index in 1..periods.size {
    if periods[index].frequency == periods[index - 1].frequency {
      fail BadTable { line: periods[index].line, problem: "this period is listed twice" }
    }
  }

  periods
}

// Returns none if a cell is missing, but checks all the others even then.
fn parse_densities(row: Row) -> List<F64>? fails BadTable {
  cells = row.cells[1..]
  densities = cells.filter_map(cell => parse_density(row, cell))
  if densities.size == cells.size { densities } else { none }
}

fn parse_density(row: Row, cell: Str) -> F64? fails BadTable {
  if cell.lower_ascii() is "" | "mm" | "nan" { return none }
  if cell.to_float() is some(number) {
    if fillers.has(number.abs()) { return none }
    if number >= 0.0 { return number }
  }

  fail row.error("an energy has to be a number that isn't negative, or MM if it's missing")
}

fn number_between(cell: Str, low: F64, high: F64) -> F64? {
  number = try cell.to_float()
  if low <= number <= high { number } else { none }
}

// Sets one bad row aside. Returns none if there are more, or if too few rows remain.
fn assemble(directions: [F64], periods: [PeriodRow]) -> Spectrum? {
  spec bad_rows = periods.count(period => period.densities is none)
  claim (result is none) == (bad_rows >= 2 or periods.size - bad_rows < 3)

  // Each band is measured from the cells of one good row, so nothing comes from a bad one.
  claim if result is some(sea) {
    every band in sea.bands {
      any period in periods {
        period.densities is some(cells)
          and identical(band.frequency, period.frequency)
          and every density in band.densities {
            any cell in cells { identical(density, cell) }
          }
      }
    }
  }

  // A bad row's period is passed on whenever there is one.
  claim if result is some(sea) { (sea.bad_row_frequency is none) == (bad_rows == 0) }

  bad_count = periods.count(period => period.densities is none)
  if bad_count > 1 or periods.size - bad_count < fewest_rows { return none }

  columns = compass_order(directions)
  Spectrum {
    directions: columns.map(column => directions[column]),
    bands: good_bands(periods, columns),
    bad_row_frequency: periods.first_where(period => period.densities is none)?.frequency,
  }
}

// Returns the positions of the table's columns, clockwise from north.
fn compass_order(directions: [F64]) -> List<Int> {
  List.filled_by(directions.size, column => column).sorted_by(column => directions[column])
}

// Returns a band for each good row, with its densities in the order of `columns`.
fn good_bands(periods: [PeriodRow], columns: [Int]) -> List<Band> {
  // A bad row is among these, so each good row is as wide as in the whole table. Without it, its
  // neighbors would spread over its place, and could make the sea higher than it was.
  extents = widths.extents(periods.map(period => period.frequency))
  bad_row = periods.find_where(period => period.densities is none)
  var bands = List<Band>()
  for index, period in periods {
    cells = period.densities else continue
    is_beside_bad_row = bad_row == index - 1 or bad_row == index + 1
    bands.push(Band {
      frequency: period.frequency,
      width: extents[index].width,
      densities: columns.map(column => cells[column]),
      is_at_edge: extents[index].is_at_edge or is_beside_bad_row,
    })
  }

  bands
}
