// Works back from a swell's falling period to the storm that raised it.
//
// In deep water, waves of frequency f travel at g / (4π f). So if they all left one place at one
// time, the frequency that's arriving rises in a straight line. The line's slope gives the
// distance, and it reaches zero at the time of the storm.
import math { pi }
import ./swells { Sighting, Swell }

const gravity = 9.81  // m/s²

// What it takes to show that a period is falling.
const fewest_sightings = 6
const fewest_falls = 4
const shortest_span = 12h
const smallest_fall_ms = 500
const least_explained = 0.7  // the share of the frequency's variance that the line accounts for

// A link across a longer gap is too uncertain to draw a line through.
const longest_gap = 72h
const longest_run = 336h

// How far a storm's own waves may be from its line, as a share of their frequency.
const line_tolerance = 0.15

// Half of the way around the Earth.
pub type DistanceKm = Int where 1 <= it <= 20_000

pub data Storm { distance_km: DistanceKm, time: Moment }

// Returns none until enough of the swell's sightings show its period falling steadily.
pub fn estimate(swell: Swell) -> Storm? {
  // The sightings that have to be enough evidence are the very ones that the storm comes from.
  // None of them has a period that the edge of a table cut off.
  claim any start in 0..swell.sightings().size {
    is_latest_run(swell.sightings(), start)
      and if is_enough_evidence(without_cut_off(swell.sightings()[start..])) {
        result == trace_back(without_cut_off(swell.sightings()[start..]))
      } else {
        result is none
      }
  }

  history = swell.sightings()
  run = history[start_of_run(history)..].filter(sighting => not sighting.peak.is_cut_off)
  if shows_falling_period(run) { trace_back(run) } else { none }
}

// Returns none if the sightings aren't near a line that leads back to a storm on Earth.
fn trace_back(sightings: [Sighting]) -> Storm? {
  proved require is_enough_evidence(sightings)

  // A storm blew before its waves arrived.
  claim if result is some(storm) { storm.time <= sightings[0].time }

  line = fit_line(sightings)
  if not (line.slope > 0.0 and line.explained >= least_explained) { return none }

  // A line fits a single drop fairly well, and noise supplies the other falls.
  if line.explained <= explained_by_one_step(sightings) { return none }

  kilometers = (gravity / (4.0 * pi * line.slope) / 1000.0).round()
  distance_km = try DistanceKm.of(try kilometers.to_int())
  travel_time = try Duration.from_float_seconds(line.start / line.slope)
  if travel_time <= 0s { return none }
  Storm { distance_km, time: sightings[0].time - travel_time }
}

// Returns how fast the frequency at the buoy rises, in Hz per second.
pub fn Storm.frequency_rise(self) -> F64 { gravity / (4.0 * pi * 1000.0 * F64(@distance_km)) }

// Returns when the storm's waves of this frequency reach the buoy.
pub fn Storm.arrival(self, frequency: F64) -> Moment {
  travel_time = Duration.from_float_seconds(frequency / @frequency_rise())
    else panic("a swell's frequency and its storm's distance are bounded")
  @time + travel_time
}

pub fn Storm.could_have_raised(self, sighting: Sighting) -> Bool {
  arriving = @frequency_rise() * (sighting.time - @time).float_seconds()
  (sighting.peak.frequency() - arriving).abs() <= line_tolerance * sighting.peak.frequency()
}

// Returns the position of the first sighting that the line is drawn through.
fn start_of_run(history: [Sighting]) -> Size {
  claim history.is_empty() or is_latest_run(history, result)

  for index in reverse 1..history.size {
    before = history[index - 1].time
    if history[index].time - before > longest_gap { return index }
    if history[history.size - 1].time - before > longest_run { return index }
  }

  0
}

// From `start` on, the history has no gap of over three days and is within two weeks of its end. No
// earlier start would do.
spec fn is_latest_run(history: [Sighting], start: Int) -> Bool {
  0 <= start < history.size
    and (every i in start + 1..history.size { reaches_back(history, i) })
    and (start == 0 or not reaches_back(history, start))
}

spec fn reaches_back(history: [Sighting], i: Int) -> Bool {
  require 0 < i < history.size

  history[i].time - history[i - 1].time <= 72h
    and history[history.size - 1].time - history[i - 1].time <= 336h
}

spec fn without_cut_off(run: [Sighting]) -> List<Sighting> {
  run.filter(sighting => not sighting.peak.is_cut_off)
}

// The rule as README.md gives it, apart from the code and its constants.
spec fn is_enough_evidence(run: [Sighting]) -> Bool {
  run.size >= 6
    and run[run.size - 1].time - run[0].time >= 12h
    and run[run.size - 1].peak.period_ms <= run[0].peak.period_ms - 500
    and range_list(1, run.size).count(i => run[i].peak.period_ms < run[i - 1].peak.period_ms) >= 4
}

fn shows_falling_period(sightings: [Sighting]) -> Bool {
  claim result == is_enough_evidence(sightings)

  if sightings.size < fewest_sightings { return false }

  var falls = 0
  for index in 1..sightings.size {
    if sightings[index].peak.period_ms < sightings[index - 1].peak.period_ms { falls += 1 }
  }

  first = sightings[0]
  last = sightings[sightings.size - 1]
  falls >= fewest_falls
    and last.time - first.time >= shortest_span
    and first.peak.period_ms - last.peak.period_ms >= smallest_fall_ms
}

type Line {
  start: F64,  // Hz, at the first sighting
  slope: F64,  // Hz per second
  explained: F64,
}

// Fits frequency to time, by least squares.
fn fit_line(sightings: [Sighting]) -> Line {
  points = sightings.map(sighting => {
    ((sighting.time - sightings[0].time).float_seconds(), sighting.peak.frequency())
  })

  mean_time = points.sum(point => point.0) / F64(points.size)
  mean_frequency = points.sum(point => point.1) / F64(points.size)

  var time_squares = 0.0, frequency_squares = 0.0, products = 0.0
  for (time, frequency) in points {
    time_squares += (time - mean_time).powi(2)
    frequency_squares += (frequency - mean_frequency).powi(2)
    products += (time - mean_time) * (frequency - mean_frequency)
  }

  slope = products / time_squares
  Line {
    start: mean_frequency - slope * mean_time,
    slope,
    explained: slope * products / frequency_squares,
  }
}

// Returns the share of the frequency's variance that the best two level stretches account for.
fn explained_by_one_step(sightings: [Sighting]) -> F64 {
  frequencies = sightings.map(sighting => sighting.peak.frequency())
  count = F64(frequencies.size)
  mean = frequencies.sum() / count

  var offset_sum = 0.0, most_squares = 0.0
  for before in 1..frequencies.size {
    offset_sum += frequencies[before - 1] - mean
    squares = offset_sum.powi(2) * (1.0 / F64(before) + 1.0 / (count - F64(before)))
    most_squares = max(most_squares, squares)
  }

  most_squares / frequencies.sum(frequency => (frequency - mean).powi(2))
}
