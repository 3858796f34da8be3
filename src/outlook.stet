// Says how a swell is changing, and when it will fade.
import ./periods
import ./storms { Storm }
import ./swells { Sighting, Swell }

// One reading's height is noisy, so heights are averaged over blocks of time, and a small
// difference doesn't count.
const block = 3h
const blocks_compared = 8
const notable_ratio = 1.1

// At one and a half times the peak frequency, a typical storm's spectrum (JONSWAP) has about a
// third of its peak's height.
const faded_frequency_ratio = 1.5

pub table Trend   | words: Str {
  new             | "new"
  partly_measured | "partly measured"
  building        | "building"
  steady          | "steady"
  fading          | "fading"
}

// Compares the swell's height with the most recent one that's notably different.
pub fn trend(swell: Swell) -> Trend {
  // Part of a swell can't show how the whole of it is changing.
  claim (result is :building | :steady | :fading)
    == (not swell.earlier.is_empty() and not swell.latest.peak.is_cut_off)
  claim (result is :new) == swell.earlier.is_empty()

  if swell.is_new() { return :new }
  if swell.latest.peak.is_cut_off { return :partly_measured }

  whole = swell.whole_sightings()
  heights = block_heights(if whole.size >= 2 { whole } else { swell.sightings() })
  for before in heights[1..] {
    if heights[0] >= before * notable_ratio { return :building }
    if heights[0] * notable_ratio <= before { return :fading }
  }

  :steady
}

// Returns mean heights for the last day, newest first. Two sightings give at least two, even if
// they're less than a block apart or have an outage between them.
fn block_heights(history: [Sighting]) -> List<F64> {
  var by_age = Map<Int, List<F64>>()
  for sighting in reverse history {
    age = (history[history.size - 1].time - sighting.time) / block
    if age > blocks_compared and by_age.size >= 2 { break }
    by_age.get_or_insert(age, []).push(F64(sighting.peak.height_mm))
  }

  blocks = by_age.values()
  if blocks is [only] { return only }
  blocks.map(heights => heights.sum() / F64(heights.size))
}

pub data Fade { time: Moment, period_ms: Int }

// Returns when the period will have fallen to two thirds of what it was at the swell's highest.
// While the swell builds, its highest is still to come, so this keeps moving later.
pub fn fade(swell: Swell, storm: Storm) -> Fade {
  // A name can pass to a later storm's swell in an outage, so this storm's own waves come first.
  newest_first = swell.sightings().reversed()
  highest = newest_first.max_by(seen => (storm.could_have_raised(seen), seen.peak.height_mm))
    else panic("a swell has a sighting")
  frequency = faded_frequency_ratio * highest.peak.frequency()
  Fade { time: storm.arrival(frequency), period_ms: periods.ms_of(frequency) }
}
