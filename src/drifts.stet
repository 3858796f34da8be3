// Works out where a swell's period may have got to since it was last seen.
import ./peaks
import ./periods
import ./storms { Storm }
import ./swells { Sighting, Swell }

// How far a swell's rise in frequency may be from what its storm predicts, as a share of that.
const rise_tolerance = 0.5

// Until its storm is known, a swell's frequency may rise as fast as if that were 1,000 km away.
// However long an outage is, it doesn't more than double before the swell is gone.
const fastest_rise = 7.8e-7  // Hz per second
const largest_rise = 1.0

// The frequencies that a swell may have risen to, in Hz.
pub data Drift { least: F64, likeliest: F64, most: F64 }

// A peak that was cut off may be only the swell's flank, which stays at the edge of the rows while
// the swell moves on. So this also allows for the drift since its period was last measured.
pub fn of(swell: Swell, time: Moment) -> Drift {
  storm = storms.estimate(swell)
  from_latest = drift_from(swell.latest, storm, time)
  if not swell.latest.peak.is_cut_off { return from_latest }

  measured = swell.last_whole_sighting() else return from_latest
  from_measured = drift_from(measured, storm, time)
  Drift {
    least: min(from_latest.least, from_measured.least),
    likeliest: from_measured.likeliest,
    most: max(from_latest.most, from_measured.most),
  }
}

fn drift_from(sighting: Sighting, storm: Storm?, time: Moment) -> Drift {
  seconds = (time - sighting.time).float_seconds()
  frequency = sighting.peak.frequency()
  (least, likeliest, most) = if storm is some(known) {
    rise = known.frequency_rise() * seconds
    (rise * (1.0 - rise_tolerance), rise, rise * (1.0 + rise_tolerance))
  } else {
    (0.0, 0.0, min(fastest_rise * seconds, largest_rise * frequency))
  }

  Drift { least: frequency + least, likeliest: frequency + likeliest, most: frequency + most }
}

pub fn likeliest_period_ms(swell: Swell, time: Moment) -> Int {
  periods.ms_of(of(swell, time).likeliest)
}

// Returns the shortest period that a swell may have fallen to by this time. It rounds down, so that
// rows which stop even just short of that period aren't taken to reach it.
pub fn fallen_period_ms(swell: Swell, time: Moment) -> Int {
  max(periods.ms_of(of(swell, time).most, :down), peaks.shortest_period_ms)
}
