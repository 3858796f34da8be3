import ./ocean { hour }
import ./peaks { Peak }

// A swell from the west, whose storm was 5,000 km away at hour 0. It's seen every three hours, and
// last at hour 120, when its period is 14.8 s.
fn swell_of(heights_mm: [Int], number: Int = 1) -> Swell {
  sightings = List.filled_by(heights_mm.size, index => {
    hours = 120 - 3 * (heights_mm.size - 1 - index)
    period_ms = (1000.0 * ocean.arriving_period(5000.0, F64(hours))).round().to_int()
      else panic("a period is bounded")
    peak = Peak { period_ms, direction: 270, height_mm: heights_mm[index] }
    Sighting { time: hour(hours), rank: number, peak }
  })

  Swell { number, latest: sightings[sightings.size - 1], earlier: sightings[..sightings.size - 1] }
}

fn steady_swell(height_mm: Int, number: Int = 1) -> Swell {
  swell_of(List.filled(6, height_mm), number)
}

fn Swell.cut_off_at(take self, hours: Int, direction: Int = 270) -> Swell {
  peak = Peak { period_ms: 16_000, direction, height_mm: 300, is_cut_off: true }
  @see(Sighting { time: hour(hours), rank: @number, peak })
  self
}

fn waves_of(swell: Swell, hours: Int) -> Waves {
  (course_of(swell) else panic("its storm is known")).waves_at(hour(hours))
}

test "a swell's period is that of the waves that have had time to come from its storm" {
  hours = each(121, 126, 180, 360)
  expect waves_of(steady_swell(2000), hours).period
    .is_near(ocean.arriving_period(5000.0, F64(hours)), 0.005)
}

test "about a third of the height is left at two thirds of the period" {
  expect waves_of(steady_swell(3000), 120).height.is_near(3.0, 1e-9)
  expect waves_of(steady_swell(3000), 180).height.is_near(1.004, 0.001)
}

test "a swell goes on from its last sighting that wasn't cut off" {
  whole = swell_of([2000, 1900, 1800, 1700, 1600, 1500])
  expect waves_of(whole, 120).height.is_near(1.5, 1e-9)
  expect waves_of(whole.cut_off_at(123).cut_off_at(126), 132) == waves_of(whole, 132)
}

test "a swell has no course until its storm is known, or once that's withdrawn" {
  expect course_of(swell_of(List.filled(5, 2000))) is none
  expect course_of(steady_swell(2000).cut_off_at(200)) is none
}
