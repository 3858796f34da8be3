import ./ocean { hour }
import ./peaks { Peak }
import ./states

// A swell from the west, whose storm was 5,000 km away at hour 0. It's seen every three hours, and
// last at hour 120, when its period is 14.8 s.
fn swell_of(heights_mm: [Int], number: Int = 1) -> Swell {
  history = List.filled_by(heights_mm.size, index => {
    hours = 120 - 3 * (heights_mm.size - 1 - index)
    period_ms = (1000.0 * ocean.arriving_period(5000.0, F64(hours))).round().to_int()
      else panic("a period is bounded")
    (hours, period_ms, heights_mm[index])
  })

  states.swell(number, 270, history)
}

fn steady_swell(height_mm: Int, number: Int = 1) -> Swell {
  swell_of(List.filled(6, height_mm), number)
}

fn Swell.cut_off_at(take self, hours: Int, direction: Int = 270) -> Swell {
  peak = Peak { period_ms: 16_000, direction, height_mm: 300, is_cut_off: true }
  states.see(edit self, hours, peak)
  self
}

fn waves_of(swell: Swell, hours: Int) -> Waves {
  (course_of(swell) else panic("its storm is known")).waves_at(hour(hours))
}

test "a swell's period is that of the waves that have had time to come from its storm" {
  hours = each(121, 126, 180, 360)
  expect waves_of(steady_swell(2000), hours).period
    .is_near(ocean.arriving_period(5000.0, F64(hours)), 0.005)
}

test "about a third of the height is left at two thirds of the period" {
  expect waves_of(steady_swell(3000), 120).height.is_near(3.0, 1e-9)
  expect waves_of(steady_swell(3000), 180).height.is_near(1.004, 0.001)
}

test "a swell goes on from its last sighting that wasn't cut off" {
  whole = swell_of([2000, 1900, 1800, 1700, 1600, 1500])
  expect waves_of(whole, 120).height.is_near(1.5, 1e-9)
  expect waves_of(whole.cut_off_at(123).cut_off_at(126), 132) == waves_of(whole, 132)
}

test "a swell has no course until its storm is known, or once that's withdrawn" {
  expect course_of(swell_of(List.filled(5, 2000))) is none
  expect course_of(steady_swell(2000).cut_off_at(200)) is none
}

fn numbers_on(line: Line) -> List<Int> { line.waves.map(waves => waves.number) }

test "there are four lines a day, from the first quarter of a day that's after the reading" {
  (read_at, first_hour) = each((hour(120), 126), (hour(126) - 1us, 126), (hour(126) + 1us, 132))
  days = each(1, 3, 10)
  expect lines([steady_swell(9000)], read_at, days).map(line => line.time) == List.filled_by(
    min(4 * days, (294 - first_hour) / 6 + 2),
    step => hour(first_hour + 6 * step),
  )
}

test "the times are the same before 1970" {
  expect lines([], Moment.epoch() - 7h, 1) == [Line { time: Moment.epoch() - 6h, waves: [] }]
}

test "a swell is on a line while it's at least 0.1 m and 6 s, before any rounding" {
  // The first is down to 0.103 m at hour 138, and the second to 6.05 s at hour 294.
  (height_mm, last_hour) = each((150, 138), (9000, 294))
  found = lines([steady_swell(height_mm)], hour(120), 10)
  expect found[..found.size - 1].all(line => numbers_on(line) == [1])
  expect found.last() == Line { time: hour(last_hour + 6), waves: [] }
}

test "a line lists the highest first, and the older in a tie" {
  due = [steady_swell(1000, 1), steady_swell(1001, 2), steady_swell(1000, 3), steady_swell(2000, 4)]
  expect lines(due, hour(120), 1).all(line => numbers_on(line) == [4, 2, 1, 3])
}

test "a swell that has no storm is on no line" {
  due = [swell_of([3000], 1), steady_swell(1000, 2)]
  expect lines(due, hour(120), 1).all(line => numbers_on(line) == [2])
}

fn line_of(heights: [F64]) -> Line {
  Line { time: hour(0), waves: heights.map(height => Waves { number: 1, height, period: 10.0 }) }
}

expect line_of([4.0, 3.0]).total() == 5.0

// From 0.1 m to 100 m, in steps so fine that nearly every square has to be rounded.
type Picometers = Int where 100_000_000_000 <= it <= 100_000_000_000_000

test "a total is never lower than a swell on its line" (first: Picometers, rest: List<Picometers>) {
  heights = ([first] + rest).map(height => F64(height) / 1e12)
  expect line_of(heights[..1]).total() == heights[0]
  expect heights.all(height => line_of(heights).total() >= height)
}

test "a swell has a note if its storm isn't known, or it was building or partly measured" {
  building = swell_of([1000, 1000, 1000, 1000, 1000, 1200])
  expect note_on(swell_of(each([1000, 1000], [1000, 1200]))) == :left_out
  expect note_on(steady_swell(1000).cut_off_at(200)) == :left_out
  expect note_on(building) == :may_be_higher
  expect note_on(Swell { ..building, missed_seconds: 3600 }) == :may_be_higher
  expect note_on(steady_swell(1000).cut_off_at(123)) == :may_be_higher
  expect note_on(steady_swell(1000)) is none
  expect note_on(swell_of([1200, 1200, 1200, 1200, 1200, 1000])) is none
}

test "a beach gets the swells that haven't ended, by their last direction" {
  memory = states.memory(hour(129), [
    Swell { ..steady_swell(1000, 1), missed_seconds: 9 * 3600 },
    Swell { ..steady_swell(1000, 2), missed_seconds: 9 * 3600 - 1 },
    steady_swell(1000, 3).cut_off_at(129, direction: 280),
  ])

  expect swells_at(memory, none).map(swell => swell.number) == [2, 3]
  for (faces, numbers) in [(260, "2"), (270, "23"), (290, "3"), (291, "")] {
    due = swells_at(memory, Beach { name: "Cove", faces, window: 10 })
    expect due.map(swell => "{swell.number}").join("") == numbers
  }
}
