import ./ocean { hour }
import ./peaks { Peak }

fn peak(period_ms: Int, direction: Int) -> Peak { Peak { period_ms, direction, height_mm: 1000 } }

fn reading(hours: Int, found: [Peak]) -> Reading {
  Reading {
    time: hour(hours),
    survey: Survey { peaks: found, shortest_ms: 4000, longest_ms: 25_000 },
  }
}

fn Tracker.feed(edit self, hours: Int, found: [Peak]) {
  expect @observe(reading(hours, found)) == :followed
}

fn Tracker.periods(self) -> List<(Int, Int)> {
  @swells.map(swell => (Int(swell.number), Int(swell.latest.peak.period_ms)))
}

test "swells keep their names when their peaks change places, and a new peak gets a new one" {
  var tracker = Tracker.new()
  tracker.feed(0, [peak(15_000, 290), peak(17_000, 190)])
  tracker.feed(3, [peak(16_800, 195), peak(21_000, 290), peak(14_500, 285)])
  expect tracker.periods() == [(1, 14_500), (2, 16_800), (3, 21_000)]
  expect tracker.swells.map(swell => swell.is_new()) == [false, false, true]
}

test "a swell that lasts for months keeps its name, and two weeks of history" {
  var tracker = Tracker.new()
  for day in 0..100 { tracker.feed(24 * day, [peak(8_000, 60)]) }
  expect tracker.swells is [swell] and swell.number == 1 and swell.earlier.size == 15
}

fn with_one_swell() -> Tracker {
  var tracker = Tracker.new()
  tracker.feed(0, [peak(15_000, 290)])
  tracker
}

test "a swell ends after nine hours and at least three readings without it" {
  (step, readings) = each((1, 9), (3, 3), (24, 3), (24 * 365, 3))
  var tracker = with_one_swell()
  for count in 1..=readings {
    tracker.feed(step * count, [])
    expect tracker.swells is [swell] and swell.has_ended() == (count == readings)
  }

  // The very same peak is now another swell.
  tracker.feed(step * readings + 1, [peak(15_000, 290)])
  expect tracker.periods() == [(2, 15_000)]
}

test "a swell that's seen again in time has its full nine hours again" {
  var tracker = with_one_swell()
  for step in 1..=20 {
    tracker.feed(3 * step, if step % 3 == 0 { [peak(15_000, 290)] } else { [] })
  }

  expect tracker.swells is [swell] and swell.number == 1 and not swell.has_ended()
}

test "a month of outages changes nothing, and the swell then goes on" {
  var tracker = with_one_swell()
  for hours in 1..720 {
    expect tracker.observe(Reading { time: hour(hours), survey: none }) == :outage
  }

  expect tracker == with_one_swell()
  tracker.feed(720, [peak(14_000, 290)])
  expect tracker.periods() == [(1, 14_000)]
}

test "tables that leave out a swell's period don't end it" {
  var tracker = with_one_swell()
  partial = Survey { peaks: [], shortest_ms: 4000, longest_ms: 12_000 }
  for hours in 1..48 {
    _ = tracker.observe(Reading { time: hour(hours), survey: partial })
  }

  expect tracker.swells == with_one_swell().swells
}

test "a repeated or late reading changes nothing" {
  var tracker = with_one_swell()
  expect tracker.observe(reading(each(0, -1), [peak(9_000, 90)])) == :too_old
  expect tracker == with_one_swell()
}
