import ./ocean { hour }
import ./peaks { Peak }
import ./states

// Its period starts at 18 s, and falls by a second with each sighting, down to 10 s.
fn swell_of(step_hours: Int, heights_mm: [Int]) -> Swell {
  history = List.filled_by(heights_mm.size, index => {
    (index * step_hours, max(18_000 - 1000 * index, 10_000), heights_mm[index])
  })

  states.swell(1, 290, history)
}

test "a second reading gives a trend, however soon or late it comes" {
  step = each(1, 3, 24, 1000)
  expect trend(swell_of(step, [1000])) == :new
  expect trend(swell_of(step, [1000, 1200])) == :building
  expect trend(swell_of(step, [1000, 1050])) == :steady
  expect trend(swell_of(step, [1000, 800])) == :fading
}

test "a change is notable once it's a tenth" {
  expect trend(swell_of(3, [1000, 1101])) == :building
  expect trend(swell_of(3, [1101, 1000])) == :fading
  expect trend(swell_of(3, each([1000, 1099], [1099, 1000]))) == :steady
}

test "the latest notable change decides" {
  expect trend(swell_of(3, [1000, 1400, 1800, 1500])) == :fading
  expect trend(swell_of(3, [1800, 1400, 1000, 1200])) == :building
}

test "a slow change adds up over a day, and an older one is forgotten" {
  expect trend(swell_of(3, [1000, 1030, 1060, 1090, 1120])) == :building
  expect trend(swell_of(12, [500, 1000, 1000])) == :building
  expect trend(swell_of(12, [500, 1000, 1000, 1000])) == :steady
}

test "one low reading in the hour doesn't turn a building swell" {
  expect trend(swell_of(1, [1000, 1000, 1000, 1200, 1300, 1100])) == :building
}

test "a swell fades when two thirds of its highest reading's period arrives" {
  storm = Storm { distance_km: 5000, time: hour(-100) }
  faded = fade(swell_of(6, [500, 900, 1400, 2000, 1700]), storm)
  expect faded.period_ms == 10_000

  hours_travelled = (faded.time - storm.time).float_seconds() / 3600.0
  expect ocean.arriving_period(5000.0, hours_travelled).is_near(10.0, 0.001)
}

test "a swell's highest may be before a long outage, if it's within 15% of the storm's line" {
  // The line is at 17.8 s when the first sighting is made.
  (period_ms, is_used) = each((15_200, true), (15_000, false), (20_400, true), (20_600, false))
  swell = states.swell(1, 290, [(0, period_ms, 2000), (80, 9900, 1000)])
  faded = fade(swell, Storm { distance_km: 5000, time: hour(-100) })
  expect (faded.period_ms != 6600) == is_used
}

type HoursBefore = Int where 73 <= it <= 330

// The storm is 5,000 km away. Its first waves that count as swell, of 30 s, arrive at hour -41.
test "a sighting from before the storm's waves came has no say in the fading" (
  hours_before: HoursBefore,
  peak: Peak,
) {
  storm = Storm { distance_km: 5000, time: hour(-100) }
  own = swell_of(6, [500, 900, 1400, 2000, 1700])
  stray = Sighting { time: hour(-hours_before), rank: 0, peak }
  expect fade(Swell { ..own, earlier: [stray] + own.earlier }, storm) == fade(own, storm)
}

// The longest wait is more than a swell's history keeps.
table Wait | hours: Int {
  short    | 1
  usual    | 3
  day      | 24
  weeks    | 400
}

type Height = Int where 500 <= it <= 2000
data Look { wait: Wait, height_mm: Height, is_cut_off: Bool }

// Returns the swell that has these sightings, or only those of them that aren't cut off.
fn follow(looks: [Look], skips_cut_off: Bool = false) -> Swell {
  var kept = List<(Int, Look)>(), hours = 0
  for look in looks {
    hours += look.wait.hours
    if not (skips_cut_off and look.is_cut_off) { kept.push((hours, look)) }
  }

  (first_hour, first) = kept[0]
  var swell =
    states.swell(1, 290, [(first_hour, 15_000, first.height_mm)], ends_cut_off: first.is_cut_off)
  for (later_hour, look) in kept[1..] {
    peak = Peak { ..swell.latest.peak, height_mm: look.height_mm, is_cut_off: look.is_cut_off }
    states.see(edit swell, later_hour, peak)
  }

  swell
}

test "sightings that were cut off have no say in a trend, unless there are no others" (
  earlier: List<Look>,
  wait: Wait,
  height_mm: Height,
) {
  looks = earlier + [Look { wait, height_mm, is_cut_off: false }]
  alike = if earlier.all(look => look.is_cut_off) {
    follow(looks.map(look => Look { ..look, is_cut_off: false }))
  } else {
    follow(looks, skips_cut_off: true)
  }

  expect trend(follow(looks)) == trend(alike)
}
