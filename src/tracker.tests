import ./ocean { Cell, Gale, Waves, hour }
import ./readings { feed, feed_table, periods_in, reading, reading_of, with_one_swell }
import ./states { peak }
import ./storms

test "swells keep their names when their peaks change places, and a new peak gets a new one" {
  var tracker = Tracker.new()
  feed(edit tracker, 0, [peak(15_000, 290), peak(17_000, 190)])
  feed(edit tracker, 3, [peak(16_800, 195), peak(21_000, 290), peak(14_500, 285)])
  expect periods_in(tracker) == [(1, 14_500), (2, 16_800), (3, 21_000)]
  expect tracker.swells.map(swell => swell.is_new()) == [false, false, true]
}

test "a swell that lasts for months keeps its name, and two weeks of history" {
  var tracker = Tracker.new()
  for day in 0..100 { feed(edit tracker, 24 * day, [peak(8_000, 60)]) }
  expect tracker.swells is [swell] and swell.number == 1 and swell.earlier.size == 15
}

test "a swell ends after nine hours and at least three readings without it" {
  (step, readings) = each((1, 9), (3, 3), (24, 3), (24 * 365, 3))
  var tracker = with_one_swell()
  for count in 1..=readings {
    feed(edit tracker, step * count, [])
    expect tracker.swells is [swell] and swell.has_ended() == (count == readings)
  }

  // The very same peak is now another swell.
  feed(edit tracker, step * readings + 1, [peak(15_000, 290)])
  expect periods_in(tracker) == [(2, 15_000)]
}

test "a swell that's seen again in time has its full nine hours again" {
  var tracker = with_one_swell()
  for step in 1..=20 {
    feed(edit tracker, 3 * step, if step % 3 == 0 { [peak(15_000, 290)] } else { [] })
  }

  expect tracker.swells is [swell] and swell.number == 1 and not swell.has_ended()
}

test "a month of outages changes nothing, and the swell then goes on" {
  var tracker = with_one_swell()
  for hours in 1..720 {
    expect tracker.observe(Reading { time: hour(hours), survey: none }) == :outage
  }

  expect tracker == with_one_swell()
  feed(edit tracker, 720, [peak(14_000, 290)])
  expect periods_in(tracker) == [(1, 14_000)]
}

test "a repeated or late reading changes nothing" {
  var tracker = with_one_swell()
  expect tracker.observe(reading(each(0, -1), [peak(9_000, 90)])) == :too_old
  expect tracker == with_one_swell()
}

// Two gales lie in the same direction, and the third's swell crosses both of theirs in period.
const gales = [
  Gale { hour: -40, kilometers: 4000.0, direction: 295.0, peak_period: 15.0, height: 2.5 },
  Gale { hour: 30, kilometers: 5500.0, direction: 285.0, peak_period: 16.0, height: 1.8 },
  Gale { hour: -130, kilometers: 9500.0, direction: 200.0, peak_period: 16.0, height: 1.0 },
]

// Returns the swell that holds the peak of these waves.
fn Tracker.swell_of(self, waves: Waves) -> Swell? {
  copy @swells.first_where(swell => {
    swell.latest.time == @read_at
      and (F64(swell.latest.peak.direction) - waves.direction).abs() < 10.0
      and (F64(swell.latest.peak.period_ms) / 1000.0 / waves.period - 1.0).abs() < 0.06
  })
}

test "three gales keep a name each through noise and an outage, and are traced back" {
  set_time_limit(120s)
  seed = each(0..30)
  var tracker = Tracker.new(), numbers = Map<Int, Int>(), traced = Set<Int>()
  for hours in 0..260 {
    if 90 <= hours < 120 { continue }

    var sea = gales.filter_map(gale => gale.waves(hours))
    sea.push(Waves { period: 4.5, direction: 320.0, height: 0.8, width: 0.03 })
    expect tracker.observe(reading_of(ocean.table_text(hours, sea, 0.25, seed))) == :followed

    for index, gale in gales {
      waves = gale.waves(hours) else continue
      if waves.height < 0.3 { continue }
      swell = tracker.swell_of(waves) else panic("gale {index} has no swell at hour {hours}")
      expect numbers.get_or_insert(index, swell.number) == swell.number

      // Once a swell is past its peak, there's plenty to go on.
      if waves.period > gale.peak_period * 0.9 { continue }
      storm = storms.estimate(swell) else panic("gale {index} has no storm at hour {hours}")
      expect (F64(storm.distance_km) / gale.kilometers - 1.0).abs() < 0.1
      expect (storm.time - hour(gale.hour)).abs() < 18h
      traced.add(index)
    }
  }

  expect traced.size == 3 and Set.of(numbers.values()).size == 3
}

test "a swell keeps its name when the one ahead of it goes and one behind it arrives" {
  var tracker = Tracker.new()
  for index, period_ms in [16_810, 16_420, 16_050, 15_700, 15_360, 15_030] {
    feed(edit tracker, 3 * index, [peak(period_ms, 290), peak(12_900, 290)])
  }

  feed(edit tracker, 18, [peak(14_720, 290), peak(17_300, 290)])
  expect periods_in(tracker) == [(1, 14_720), (2, 12_900), (3, 17_300)]
}

// Follows a gale 4,000 km away, from when its period is 19.8 s. Each item is a table, three hours
// after the last, with the range of periods that it has lost. Returns the tracker after each.
fn follow_despite(losses: [(F64, F64)?], height: F64 = 1.5) -> List<Tracker> {
  var tracker = Tracker.new(), stages = List<Tracker>()
  for index, loss in losses {
    hours = 72 + 3 * index
    period = ocean.arriving_period(4000.0, F64(hours))
    whole = ocean.table_text(hours, [Waves { period, direction: 290.0, height }])
    text = if loss is some((shortest, longest)) {
      ocean.without_rows(whole, shortest, longest)
    } else {
      whole
    }

    _ = tracker.observe(reading_of(text))
    stages.push(tracker)
  }

  stages
}

fn distances_despite(losses: [(F64, F64)?]) -> List<Int> {
  follow_despite(losses).flat_map(state => {
    state.swells.filter_map(swell => storms.estimate(swell)?.distance_km).map(km => Int(km))
  })
}

test "a table that ends or has lost a row in the middle of a swell doesn't move its storm" {
  loss = each((0.0, 16.0), (15.0, 16.0))
  distances = distances_despite([none, none, none, none, none, none, loss, none])
  expect distances.size == 3 and distances.all(kilometers => 3900 <= kilometers <= 4100)
}

type Losses = List<Loss> where it.size <= 6
type Loss = nothing | below(Seconds) | above(Seconds) | between(Seconds, Seconds)
type Seconds = Int where 10 <= it <= 20

fn Loss.periods(self) -> (F64, F64)? {
  match self {
    :nothing => none
    :below(seconds) => (0.0, F64(seconds))
    :above(seconds) => (F64(seconds), 30.0)
    :between(a, b) => (F64(min(a, b)), F64(max(a, b)))
  }
}

test "no loss of rows moves a storm by more than a tenth" (losses: Losses) {
  tables = List.filled(6, Loss.nothing) + losses
  for kilometers in distances_despite(tables.map(loss => loss.periods())) {
    expect 3600 <= kilometers <= 4400
  }
}

// The tables are whole for this many readings, then lose these rows for that many, and then
// recover.
fn expect_same_name_after(whole: Int, loss: Loss, damaged: Int) {
  tables = List.filled(whole, Loss.nothing) + List.filled(damaged, loss) + [Loss.nothing]
  last =
    follow_despite(tables.map(table => table.periods()), 3.0).last() else panic("there are tables")
  expect last.swells.filter(swell => swell.latest.time == last.read_at) is [seen]
    and seen.number == 1
}

test "a swell keeps its name when rows come back that had left only its flank" {
  expect_same_name_after(6, :below(15), 8)
}

test "a swell keeps its name when rows come back that had left its flank to be named" {
  expect_same_name_after(6, :above(13), 4)
}

type Readings = Int where 1 <= it <= 20

test "a swell with a storm keeps its name through any loss of rows" (
  loss: Loss,
  damaged: Readings,
) {
  expect_same_name_after(6, loss, damaged)
}

test "a swell that's been cut off for weeks keeps its peak when its neighbor goes" {
  neighbor: List<Cell> = [(14, 270, "0.012"), (13, 270, "0.02"), (12, 270, "0.012")]
  var tracker = Tracker.new()
  feed_table(edit tracker, 0, neighbor + [(9, 270, "0.03")])
  for day in 1..=20 {
    feed_table(edit tracker, 24 * day, neighbor + [(9, 270, "0.03")], dead_row: 10)
  }

  feed_table(edit tracker, 24 * 21, [(9, 270, "0.03")], dead_row: 10)
  expect tracker.swells is [beside_dead_row, gone]
    and beside_dead_row.latest.time == hour(24 * 21)
    and gone.latest.peak.period_ms > 12_000
}
