// Carries the remembered swells forward, to say what a beach gets in the next few days.
import ./storms { Storm }
import ./swells { Sighting, Swell }

// This leaves about a third of the height at two thirds of the period, as fading does.
const height_exponent = 2.7

// What one swell brings at one time. Nothing is rounded until it's printed.
pub data Waves {
  number: swells.Number,
  height: F64,  // meters
  period: F64,  // seconds
}

// What a swell's waves are worked out from.
type Course { number: swells.Number, start: Sighting, storm: Storm }

// Returns none if the swell's storm isn't known.
fn course_of(swell: Swell) -> Course? {
  claim (result is none) == (storms.estimate(swell) is none)
  claim if result is some(course) {
    course.number == swell.number and not course.start.peak.is_cut_off
  }

  storm = try storms.estimate(swell)
  start = swell.sightings().last_where(sighting => not sighting.peak.is_cut_off)
    else panic("a storm is worked out from sightings that weren't cut off")
  Course { number: swell.number, start, storm }
}

fn Course.waves_at(self, time: Moment) -> Waves {
  rise = @storm.frequency_rise() * (time - @start.time).float_seconds()
  period = 1.0 / (@start.peak.frequency() + rise)
  share_left = (period * @start.peak.frequency()).pow(height_exponent)
  Waves { number: @number, height: F64(@start.peak.height_mm) / 1000.0 * share_left, period }
}
