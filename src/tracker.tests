import ./ocean { hour }

fn peak(period_ms: Int, direction: Int) -> Peak { Peak { period_ms, direction, height_mm: 1000 } }

fn Tracker.observe(edit self, hours: Int, found: [Peak]) {
  @advance(Reading { time: hour(hours), peaks: found })
}

fn Tracker.periods(self) -> List<(Int, Int)> {
  @swells.map(swell => (Int(swell.number), Int(swell.latest.peak.period_ms)))
}

test "swells keep their names when their peaks change places, and a new peak gets a new one" {
  var tracker = Tracker.new()
  tracker.observe(0, [peak(15_000, 290), peak(17_000, 190)])
  tracker.observe(3, [peak(16_800, 195), peak(21_000, 290), peak(14_500, 285)])
  expect tracker.periods() == [(1, 14_500), (2, 16_800), (3, 21_000)]
  expect tracker.swells.map(swell => swell.is_new()) == [false, false, true]
}

test "a swell that lasts for months keeps its name, and two weeks of history" {
  var tracker = Tracker.new()
  for day in 0..100 { tracker.observe(24 * day, [peak(8_000, 60)]) }
  expect tracker.swells is [swell] and swell.number == 1 and swell.earlier.size == 15
}
