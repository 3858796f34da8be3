import random
import ./ocean { hour }
import ./states

// Takes pairs of an hour and a period in milliseconds.
fn swell_of(periods: [(Int, Int)]) -> Swell {
  states.swell(1, 290, periods.map(((hours, period_ms)) => (hours, period_ms, 1000)))
}

fn spaced(step: Int, periods: [Int]) -> Swell {
  swell_of(List.filled_by(periods.size, index => (index * step, periods[index])))
}

// The periods that arrive at these hours, from a storm at hour 0.
fn from_storm(kilometers: Int, hours: [Int]) -> Swell {
  swell_of(hours.map(at => {
    (at, (1000.0 * ocean.arriving_period(F64(kilometers), F64(at))).to_int() else panic("finite"))
  }))
}

test "the distance and the date are recovered, from near or far, and across a short outage" {
  (kilometers, hours) = each(
    (1_500, List<Int>.filled_by(6, index => 30 + 3 * index)),
    (6_000, [110, 111, 115, 160, 161, 175]),
    (15_000, List<Int>.filled_by(48, index => 280 + index)),
  )
  storm = estimate(from_storm(kilometers, hours)) else panic("there's enough to go on")
  expect (storm.distance_km - kilometers).abs() <= kilometers / 200
  expect (storm.time - hour(0)).abs() < 1h
}

test "the evidence has to be just enough in each way" {
  expect estimate(spaced(3, [12_000, 11_900, 11_800, 11_700, 11_700, 11_500])) is not none
  expect estimate(spaced(3, [12_000, 11_800, 11_600, 11_400, 11_200])) is none  // five readings
  expect estimate(spaced(2, [12_000, 11_800, 11_600, 11_400, 11_200, 11_000])) is none  // ten hours

  // three falls
  expect estimate(spaced(3, [12_000, 11_800, 11_800, 11_600, 11_600, 11_400])) is none
  expect estimate(spaced(3, [12_000, 11_900, 11_800, 11_700, 11_600, 11_501])) is none  // 0.499 s
}

test "a period that's level, rising or erratic gives no storm" {
  periods = each(
    [15_000, 15_000, 15_000, 15_000, 15_000, 15_000],
    [12_000, 12_500, 13_000, 13_500, 14_000, 14_500],
    [15_000, 14_000, 13_000, 16_000, 15_000, 14_000],
    [15_000, 14_990, 14_980, 14_970, 14_960, 13_000],
  )
  expect estimate(spaced(3, periods)) is none
}

test "a period that falls too slowly for any storm on Earth gives none" {
  expect estimate(from_storm(25_000, [500, 520, 540, 560, 580, 600])) is none
}

test "two level stretches on either side of a long outage aren't a falling period" {
  periods = [(0, 16_000), (1, 15_990), (2, 15_980), (200, 12_000), (201, 11_990), (202, 11_980)]
  expect estimate(swell_of(periods)) is none
}

test "noise on a level period isn't taken for a storm" {
  var rng = random.new(1), mistakes = 0
  for _ in 0..1000 {
    periods = List<Int>.filled_by(24, _ => 14_000 + rng.between(-400, 400))
    if estimate(spaced(1, periods)) is not none { mistakes += 1 }
  }

  expect mistakes == 0
}

test "the line is fitted to the last two weeks, and to nothing older" {
  (age, is_used) = each((336, true), (337, false))
  recent = from_storm(10_000, List<Int>.filled_by(7, index => 250 + 48 * index))
  stray = swell_of([(538 - age, 16_000)]).latest
  expect estimate(recent) is not none
  expect (estimate(Swell { ..recent, earlier: [stray] + recent.earlier }) != estimate(recent))
    == is_used
}

test "the line starts afresh after a gap of over three days" {
  (gap, is_used) = each((72, true), (73, false))
  recent = from_storm(10_000, List<Int>.filled_by(7, index => 250 + 12 * index))
  stray = swell_of([(250 - gap, 16_000)]).latest
  expect estimate(recent) is not none
  expect (estimate(Swell { ..recent, earlier: [stray] + recent.earlier }) != estimate(recent))
    == is_used
}

type Kilometers = Int where 1000 <= it <= 19_000
type Steps = List<Step> where 5 <= it.size <= 30
type Step = Int where 3 <= it <= 8

// The waves are first seen at about 20 s, and then after each of these numbers of hours.
test "any storm is traced back from exact periods" (kilometers: Kilometers, steps: Steps) {
  var hours: List<Int> = [kilometers / 56]
  for step in steps {
    next = hours[hours.size - 1] + step
    if ocean.arriving_period(F64(kilometers), F64(next)) >= 6.0 { hours.push(next) }
  }

  storm = estimate(from_storm(kilometers, hours)) else panic("there's enough to go on")
  expect (storm.distance_km - kilometers).abs() <= kilometers / 200
  expect (storm.time - hour(0)).abs() < 1h
}

test "the line has to explain 70% of the variance" {
  // It explains 70.1% of the first and 69.5% of the second, and one step explains 65% or less.
  closer = [15_000, 13_830, 14_970, 13_800, 13_400, 12_230, 13_370, 12_200]
  further = [15_000, 13_820, 14_980, 13_800, 13_400, 12_220, 13_380, 12_200]
  expect estimate(spaced(3, closer)) is not none
  expect estimate(spaced(3, further)) is none
}

test "the line has to explain more than a single step does" {
  // The line explains 70.5% of this, and a step after the fourth reading explains 78.6%.
  expect estimate(spaced(3, [15_000, 14_500, 14_000, 14_810, 13_500, 13_000])) is none
}

test "a level period that drops once and stays level gives no storm" {
  expect estimate(spaced(3, [15_020, 15_010, 15_000, 13_520, 13_510, 13_500])) is none
}

type Jitters = List<Jitter> where 1 <= it.size <= 24
type Jitter = Int where -50 <= it <= 50
type Drop = Int where 500 <= it <= 3000

test "noise never makes a storm of a single drop" (
  before: Jitters,
  drop: Drop,
  after: Jitters,
  step: Step,
) {
  periods = before.map(jitter => 15_000 + jitter) + after.map(jitter => 15_000 - drop + jitter)
  expect estimate(spaced(step, periods)) is none
}
