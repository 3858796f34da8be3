import ./ocean { hour }
import ./states { peak }

// Returns a swell that's seen at hour 0, and is the same at each of the later hours.
fn swell(period_ms: Int, direction: Int, later_hours: [Int] = []) -> Swell {
  states.swell(1, direction, ([0] + later_hours).map(hours => (hours, period_ms, 1000)))
}

fn link_at(known: [Swell], time: Moment, found: [Peak]) -> List<Size?> {
  link(known.map(swell => Candidate(swell, time)), found)
}

test "a peak is linked if it's close in both direction and period" {
  known = [swell(15_000, 350)]
  expect link_at(known, hour(1), [each(peak(14_000, 20), peak(17_000, 320))]) == [0]
  expect link_at(known, hour(1), [each(peak(15_000, 21), peak(18_000, 350), peak(12_000, 350))])
    == [none]
}

test "a peak's frequency may be 15% below its swell's" {
  expect link_at([swell(17_000, 290)], hour(1), [peak(19_990, 290)]) == [0]
  expect link_at([swell(17_000, 290)], hour(1), [peak(20_010, 290)]) == [none]
}

test "after an outage, the period may have fallen further, but not risen" {
  known = [swell(15_000, 290)]
  hours = each(48, 24 * 365)
  expect link_at(known, hour(hours), [each(peak(15_000, 290), peak(10_000, 290))]) == [0]
  expect link_at(known, hour(hours), [each(peak(18_000, 290), peak(6_500, 290))]) == [none]
}

test "when two swells fit one peak, the closer gets it, and a tie still has one winner" {
  found = [peak(15_000, 290)]
  expect link_at([swell(15_000, 275), swell(15_000, 295)], hour(1), found) == [none, 0]
  expect link_at([swell(15_000, 280), swell(15_000, 300)], hour(1), found).count(rank => rank == 0)
    == 1
}

test "a swell isn't handed the peak of the one behind it" {
  known = [swell(14_000, 290), swell(18_000, 290)]
  expect link_at(known, hour(24), [peak(14_100, 290), peak(11_500, 290)]) == [1, 0]
}

test "a swell with a known storm is looked for along its line" {
  var known = swell(18_000, 290)
  for index, period_ms in [17_500, 17_030, 16_580, 16_150, 15_750] {
    states.see(edit known, 3 * (index + 1), peak(period_ms, 290))
  }

  // After three days it's down to 9.8 s, so a peak where it used to be is from a later storm.
  expect link_at([known], hour(87), [peak(15_750, 290), peak(9_800, 290)]) == [1]
  expect link_at([known], hour(87), [peak(15_750, 290)]) == [none]
}

type Kilometers = Int where 3000 <= it <= 15_000
type Percent = Int where 10 <= it <= 90

// Returns the frequency that's arriving from a storm at hour 0.
fn arriving_frequency(kilometers: Int, hours: Int) -> F64 {
  1.0 / ocean.arriving_period(F64(kilometers), F64(hours))
}

fn peak_at(frequency: F64) -> Peak {
  peak((1000.0 / frequency).round().to_int() else panic("a period is finite"), 290)
}

// Returns that storm's swell, seen six times up to this hour.
fn traced_swell(kilometers: Int, last_hour: Int) -> Swell {
  history = List.filled_by(6, index => {
    hours = last_hour - 15 + 3 * index
    (hours, Int(peak_at(arriving_frequency(kilometers, hours)).period_ms), 1000)
  })

  states.swell(1, 290, history)
}

// The swell is last seen at about 16 s. The outage is a share of the time since its storm.
test "a swell is found after an outage if it rose 0.5 to 1.5 times as fast as its storm predicts" (
  kilometers: Kilometers,
  outage: Percent,
) {
  last_hour = kilometers / 45
  back_hour = last_hour + last_hour * outage / 100
  known = traced_swell(kilometers, last_hour)
  before = arriving_frequency(kilometers, last_hour)
  rise = arriving_frequency(kilometers, back_hour) - before
  for tenths in 5..=15 {
    found = peak_at(before + rise * F64(tenths) / 10.0)
    expect link_at([known], hour(back_hour), [found]) == [0]
    expect drifts.fallen_period_ms(known, hour(back_hour)) <= found.period_ms + 10
  }

  // Beyond that there's only the usual 15%.
  for (margin, is_linked) in [(0.14, true), (0.16, false)] {
    for frequency in [before * (1.0 - margin) + 0.5 * rise, before * (1.0 + margin) + 1.5 * rise] {
      expect (link_at([known], hour(back_hour), [peak_at(frequency)]) == [0]) == is_linked
    }
  }
}

type Shift = Int where -10 <= it <= 10

test "if its last peak was cut off, that allowance runs from both it and the last whole one" (
  kilometers: Kilometers,
  shift_percent: Shift,
) {
  last_hour = kilometers / 45
  back_hour = last_hour + 48
  var known = traced_swell(kilometers, last_hour)
  whole = known.latest.peak.frequency()
  flank = whole * (1.0 + F64(shift_percent) / 100.0)
  states.see(edit known, last_hour + 1, Peak { ..peak_at(flank), is_cut_off: true })

  for (before, hours) in [(whole, 48), (flank, 47)] {
    rise = arriving_frequency(kilometers, hours)
    for frequency in [before + 0.5 * rise - 0.14 * flank, before + 1.5 * rise + 0.14 * flank] {
      expect link_at([known], hour(back_hour), [peak_at(frequency)]) == [0]
    }
  }
}

type Hours = Int where 1 <= it <= 100

test "a swell with no storm may rise as fast as one from 1,000 km, until it has doubled" (
  hours: Hours,
) {
  highest = 0.05 + min(arriving_frequency(1000, hours), 0.05)
  known = [swell(20_000, 290)]
  expect link_at(known, hour(hours), [peak_at(highest + 0.14 * 0.05)]) == [0]
  expect link_at(known, hour(hours), [peak_at(highest + 0.16 * 0.05)]) == [none]
}

test "when a peak splits for one reading, the older swell gets it back" {
  older = swell(15_000, 290, [1, 2, 3, 4, 5])
  splinter = states.swell(2, 300, [(5, 14_000, 1000)])
  expect link_at([older, splinter], hour(6), [peak(14_300, 297)]) == [0, none]
  expect link_at([older, splinter], hour(6), [peak(13_500, 315)]) == [none, 0]
}

test "a forerunner that was seen just before an outage may come back at half its period" {
  expect link_at([swell(20_000, 290)], hour(72), [peak(10_000, 290)]) == [0]
}

test "there may be no swells, or no peaks" {
  expect link_at([], hour(1), [peak(15_000, 290)]).is_empty()
  expect link_at([swell(15_000, 290)], hour(1), []) == [none]
}

// A place that's plainly apart from a swell of 15 s from 290°, though it may be near enough to
// link.
type Beside = longer(Nudge) | shorter(Nudge) | left(Nudge) | right(Nudge)
type Nudge = Int where 0 <= it <= 8

fn Beside.peak(self) -> Peak {
  match self {
    :longer(nudge) => peak(17_000 + 100 * nudge, 290)
    :shorter(nudge) => peak(13_000 - 100 * nudge, 290)
    :left(nudge) => peak(15_000, 266 - nudge)
    :right(nudge) => peak(15_000, 314 + nudge)
  }
}

fn followed_for_six_hours(found: Peak) -> Swell {
  swell(found.period_ms, found.direction, [1, 2, 3, 4, 5, 6])
}

test "a swell that's just where it's expected keeps its peak, whatever comes and goes beside it" (
  other_swells: List<Beside>,
  other_peaks: List<Beside>,
) {
  own = peak(15_000, 290)
  known =
    [followed_for_six_hours(own)] + other_swells.map(place => followed_for_six_hours(place.peak()))
  expect link_at(known, hour(7), [own] + other_peaks.map(place => place.peak()))[0] == 0
}

// These are all close enough together to compete for a peak.
data Spot { row: Row, turn: Turn }
type Row = Int where 11 <= it <= 17
type Turn = Int where -2 <= it <= 2

fn Spot.peak(self) -> Peak { peak(1000 * @row, 290 + 10 * @turn) }

// A swell that was first seen at hour 0, and then in some of the next four readings.
data Rival { spot: Spot, is_seen: [Bool; 4] }

fn Rival.swell(self) -> Swell {
  later_hours = [3, 6, 9, 12].filter(hours => @is_seen[hours / 3 - 1])
  swell(@spot.peak().period_ms, @spot.peak().direction, later_hours)
}

test "a swell loses no peak to one that it has been seen twice without, nor to a new name" (
  rivals: List<Rival>,
  spots: List<Spot>,
  wait: Hours,
) {
  known = rivals.map(rival => rival.swell())
  found = spots.map(spot => spot.peak())
  time = hour(12 + wait)
  links = link_at(known, time, found)
  for index, loser in known {
    if links[index] is not none { continue }
    for rank, wanted in found {
      if link_at([loser], time, [wanted]) == [none] { continue }
      taker = links.find(rank) else panic("a peak that could continue a swell is new")
      expect loser.sightings().count(seen => seen.time > known[taker].latest.time) < 2
    }
  }
}

test "a missing swell gives way only to one that's been seen twice since, and has no other peak" {
  missing = swell(14_000, 290, [3])
  own = peak(14_000, 290)
  expect link_at([missing, swell(15_500, 290, [6, 9])], hour(12), [own]) == [none, 0]
  expect link_at([missing, swell(15_500, 290, [3, 9])], hour(12), [own]) == [0, none]
  expect link_at([missing, swell(15_500, 290, [6, 9])], hour(12), [own, peak(15_500, 290)])
    == [0, 1]
}

test "of two missing swells, only one has to give way" {
  known = [swell(14_000, 290, [3]), swell(18_000, 290, [3]), swell(15_800, 290, [6, 9])]
  expect link_at(known, hour(12), [peak(14_000, 290), peak(18_000, 290)]) == [none, 1, 0]
}

test "a missing swell doesn't make two others swap their names after an outage" {
  known = [swell(11_500, 290), swell(14_000, 290, [3, 6]), swell(18_000, 290, [3, 6])]
  expect link_at(known, hour(30), [peak(14_100, 290), peak(11_500, 290)]) == [none, 1, 0]
}

test "a swell that was never seen whole has no say over one that only lost rows have hidden" {
  (is_ever_whole, missed_seconds, keeps_peak) =
    each((false, 0, false), (true, 0, true), (false, 3600, true))
  var followed = swell(15_500, 290, [6, 9])
  followed.latest.peak.is_cut_off = true
  for index, edit past in followed.earlier { past.peak.is_cut_off = index > 0 or not is_ever_whole }

  missing = Swell { ..swell(14_000, 290, [3]), missed_seconds }
  expect (link_at([missing, followed], hour(12), [peak(14_000, 290)])[1] == 0) == keeps_peak
}
