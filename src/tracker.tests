import ./ocean { Buoy, Cell, Gale, Waves, buoy, chop, hour }
import ./outlook
import ./peaks { Peak }
import ./spectrum
import ./states { peak }
import ./storms

// A row for each second from 4 to 25.
const all_rows = List<Size>.filled_by(22, index => 4000 + 1000 * index)

fn reading(hours: Int, found: [Peak], rows_ms: [Size] = all_rows) -> Reading {
  Reading { time: hour(hours), survey: Survey { peaks: found, rows_ms } }
}

fn reading_of(text: Str) -> Reading {
  table = spectrum.parse(text)
  Reading { time: table.time, survey: table.spectrum.map(measured => surveys.of(measured)) }
}

fn Tracker.feed(edit self, hours: Int, found: [Peak]) {
  expect @observe(reading(hours, found)) == :followed
}

fn Tracker.feed_table(edit self, hours: Int, cells: [Cell], dead_row: Int? = none) {
  expect @observe(reading_of(buoy.table(hours, cells, dead_row))) == :followed
}

fn Tracker.periods(self) -> List<(Int, Int)> {
  @swells.map(swell => (Int(swell.number), Int(swell.latest.peak.period_ms)))
}

test "swells keep their names when their peaks change places, and a new peak gets a new one" {
  var tracker = Tracker.new()
  tracker.feed(0, [peak(15_000, 290), peak(17_000, 190)])
  tracker.feed(3, [peak(16_800, 195), peak(21_000, 290), peak(14_500, 285)])
  expect tracker.periods() == [(1, 14_500), (2, 16_800), (3, 21_000)]
  expect tracker.swells.map(swell => swell.is_new()) == [false, false, true]
}

test "a swell that lasts for months keeps its name, and two weeks of history" {
  var tracker = Tracker.new()
  for day in 0..100 { tracker.feed(24 * day, [peak(8_000, 60)]) }
  expect tracker.swells is [swell] and swell.number == 1 and swell.earlier.size == 15
}

fn with_one_swell() -> Tracker {
  var tracker = Tracker.new()
  tracker.feed(0, [peak(15_000, 290)])
  tracker
}

test "a swell ends after nine hours and at least three readings without it" {
  (step, readings) = each((1, 9), (3, 3), (24, 3), (24 * 365, 3))
  var tracker = with_one_swell()
  for count in 1..=readings {
    tracker.feed(step * count, [])
    expect tracker.swells is [swell] and swell.has_ended() == (count == readings)
  }

  // The very same peak is now another swell.
  tracker.feed(step * readings + 1, [peak(15_000, 290)])
  expect tracker.periods() == [(2, 15_000)]
}

test "a swell that's seen again in time has its full nine hours again" {
  var tracker = with_one_swell()
  for step in 1..=20 {
    tracker.feed(3 * step, if step % 3 == 0 { [peak(15_000, 290)] } else { [] })
  }

  expect tracker.swells is [swell] and swell.number == 1 and not swell.has_ended()
}

test "a month of outages changes nothing, and the swell then goes on" {
  var tracker = with_one_swell()
  for hours in 1..720 {
    expect tracker.observe(Reading { time: hour(hours), survey: none }) == :outage
  }

  expect tracker == with_one_swell()
  tracker.feed(720, [peak(14_000, 290)])
  expect tracker.periods() == [(1, 14_000)]
}

test "tables that leave out a swell's period don't end it" {
  var tracker = with_one_swell()
  rows_ms: List<Size> = each(
    [4000, 8000, 12_000],
    [15_001, 16_000, 17_000],
    [20_000, 19_000, 7000, 6000, 5000],
    [20_000, 16_000, 12_249],
    [20_000, 15_100, 7000],
  )
  for hours in 1..48 {
    expect tracker.observe(reading(hours, [], rows_ms)) == :followed
  }

  expect tracker.swells == with_one_swell().swells
}

test "a table that still has rows close to a swell's period counts toward its end" {
  var tracker = with_one_swell()
  rows_ms: List<Size> = each([20_000, 16_000, 12_250], [20_000, 15_000, 7000])
  _ = tracker.observe(reading(3, [], rows_ms))
  expect tracker.swells[0].missed_seconds == 3 * 3600
}

test "a buoy whose rows are always far apart still ends a swell" {
  coarse: List<Size> = [20_000, 10_000, 5000]
  var tracker = if each(true, false) { with_one_swell() } else { Tracker.new() }
  _ = tracker.observe(reading(3, [peak(15_000, 290)], coarse))
  for hours in [6, 9, 12] { _ = tracker.observe(reading(hours, [], coarse)) }
  expect tracker.swells is [swell] and swell.has_ended()
}

test "a buoy whose rows always stop early still ends a swell, even after an outage" {
  rows_ms: List<Size> = each([16_000, 14_000, 12_000], [16_000, 15_000, 14_000, 7000, 6000])
  var tracker = Tracker.new()
  _ = tracker.observe(reading(0, [peak(15_000, 290)], rows_ms))
  for hours in [500, 503, 506] { _ = tracker.observe(reading(hours, [], rows_ms)) }
  expect tracker.swells is [swell] and swell.has_ended()
}

test "a table needs only the rows that a swell may have fallen to, and none under 6 s" {
  // With no storm, a period of 15 s can be 13.3 s in three hours, and is never under half.
  (period_ms, hours, shortest_ms) =
    each((15_000, 3, 13_000), (15_000, 500, 7000), (9000, 500, 6000))
  is_reached = each(true, false)
  var tracker = Tracker.new()
  tracker.feed(0, [peak(period_ms, 290)])
  rows_ms = all_rows.filter(row => if is_reached { row >= shortest_ms } else { row > shortest_ms })
  _ = tracker.observe(reading(hours, [], rows_ms))
  expect (tracker.swells[0].missed_seconds > 0) == is_reached
}

test "a repeated or late reading changes nothing" {
  var tracker = with_one_swell()
  expect tracker.observe(reading(each(0, -1), [peak(9_000, 90)])) == :too_old
  expect tracker == with_one_swell()
}

// Two gales lie in the same direction, and the third's swell crosses both of theirs in period.
const gales = [
  Gale { hour: -40, kilometers: 4000.0, direction: 295.0, peak_period: 15.0, height: 2.5 },
  Gale { hour: 30, kilometers: 5500.0, direction: 285.0, peak_period: 16.0, height: 1.8 },
  Gale { hour: -130, kilometers: 9500.0, direction: 200.0, peak_period: 16.0, height: 1.0 },
]

// Returns the swell that holds the peak of these waves.
fn Tracker.swell_of(self, waves: Waves) -> Swell? {
  copy @swells.first_where(swell => {
    swell.latest.time == @read_at
      and (F64(swell.latest.peak.direction) - waves.direction).abs() < 10.0
      and (F64(swell.latest.peak.period_ms) / 1000.0 / waves.period - 1.0).abs() < 0.06
  })
}

test "three gales keep a name each through noise and an outage, and are traced back" {
  set_time_limit(120s)
  seed = each(0..30)
  var tracker = Tracker.new(), numbers = Map<Int, Int>(), traced = Set<Int>()
  for hours in 0..260 {
    if 90 <= hours < 120 { continue }

    var sea = gales.filter_map(gale => gale.waves(hours))
    sea.push(Waves { period: 4.5, direction: 320.0, height: 0.8, width: 0.03 })
    expect tracker.observe(reading_of(ocean.table_text(hours, sea, 0.25, seed))) == :followed

    for index, gale in gales {
      waves = gale.waves(hours) else continue
      if waves.height < 0.3 { continue }
      swell = tracker.swell_of(waves) else panic("gale {index} has no swell at hour {hours}")
      expect numbers.get_or_insert(index, swell.number) == swell.number

      // Once a swell is past its peak, there's plenty to go on.
      if waves.period > gale.peak_period * 0.9 { continue }
      storm = storms.estimate(swell) else panic("gale {index} has no storm at hour {hours}")
      expect (F64(storm.distance_km) / gale.kilometers - 1.0).abs() < 0.1
      expect (storm.time - hour(gale.hour)).abs() < 18h
      traced.add(index)
    }
  }

  expect traced.size == 3 and Set.of(numbers.values()).size == 3
}

type Kilometers = Int where 2000 <= it <= 12_000
type Count = Int where 1 <= it <= 8
type Percent = Int where 0 <= it <= 100

// The swell is there throughout, and its period falls from 20 to 10 s.
test "no loss of rows ends a swell that's still there" (
  kilometers: Kilometers,
  whole_tables: Count,
  outage: Percent,
  shortest_lost: Percent,
  longest_lost: Percent,
) {
  first = kilometers / 56
  outage_end = first + first * outage / 150
  var tracker = Tracker.new()
  for hours in first..2 * first by 3 {
    is_whole = hours < first + 3 * whole_tables
    if not is_whole and hours < outage_end { continue }

    period_ms = (1000.0 * ocean.arriving_period(F64(kilometers), F64(hours))).to_int()
      else panic("a period is finite")
    shortest_ms = 4000 + 60 * shortest_lost
    longest_ms = 14_000 + 50 * longest_lost
    rows_ms = all_rows.filter(row => is_whole or not shortest_ms <= row <= longest_ms)
    is_shown = is_whole or rows_ms.any(row => longest_ms < row <= period_ms)
    found: List<Peak> = if is_shown { [peak(period_ms, 290)] } else { [] }
    _ = tracker.observe(reading(hours, found, rows_ms))
    expect tracker.swells is [swell] and swell.number == 1 and not swell.has_ended()
  }
}

// A table that has lost the rows below this many seconds, either all of them or down to 7 s.
data ShortTable { last_row: LastRow, keeps_chop: Bool }
type LastRow = Int where 11 <= it <= 16

fn ShortTable.rows_ms(self) -> List<Size> {
  all_rows.filter(row => row >= 1000 * @last_row or (@keeps_chop and row <= 6000))
}

// The swell is seen at 16 s, and falls to 9 s during an outage.
test "short tables never end a swell that a whole table has shown, whichever came first" (
  before: List<ShortTable>,
  after: List<ShortTable>,
  hiding: [ShortTable; 4],
) {
  var tracker = Tracker.new()
  showing = before.map(table => table.rows_ms()) + [all_rows] + after.map(table => table.rows_ms())
  for hours, rows_ms in showing {
    _ = tracker.observe(reading(hours, [peak(16_000, 290)], rows_ms))
  }

  for index, table in hiding {
    _ = tracker.observe(reading(showing.size + 48 + 3 * index, [], table.rows_ms()))
    expect tracker.swells is [swell] and swell.missed_seconds == 0
  }

  tracker.feed(showing.size + 60, [peak(9_000, 290)])
  expect tracker.periods() == [(1, 9_000)]
}

test "a swell keeps its name when the one ahead of it goes and one behind it arrives" {
  var tracker = Tracker.new()
  for index, period_ms in [16_810, 16_420, 16_050, 15_700, 15_360, 15_030] {
    tracker.feed(3 * index, [peak(period_ms, 290), peak(12_900, 290)])
  }

  tracker.feed(18, [peak(14_720, 290), peak(17_300, 290)])
  expect tracker.periods() == [(1, 14_720), (2, 12_900), (3, 17_300)]
}

// Follows a gale 4,000 km away, from when its period is 19.8 s. Each item is a table, three hours
// after the last, with the range of periods that it has lost. Returns the tracker after each.
fn follow_despite(losses: [(F64, F64)?], height: F64 = 1.5) -> List<Tracker> {
  var tracker = Tracker.new(), stages = List<Tracker>()
  for index, loss in losses {
    hours = 72 + 3 * index
    period = ocean.arriving_period(4000.0, F64(hours))
    whole = ocean.table_text(hours, [Waves { period, direction: 290.0, height }])
    text = if loss is some((shortest, longest)) {
      ocean.without_rows(whole, shortest, longest)
    } else {
      whole
    }

    _ = tracker.observe(reading_of(text))
    stages.push(tracker)
  }

  stages
}

fn distances_despite(losses: [(F64, F64)?]) -> List<Int> {
  follow_despite(losses).flat_map(state => {
    state.swells.filter_map(swell => storms.estimate(swell)?.distance_km).map(km => Int(km))
  })
}

test "a table that ends or has lost a row in the middle of a swell doesn't move its storm" {
  loss = each((0.0, 16.0), (15.0, 16.0))
  distances = distances_despite([none, none, none, none, none, none, loss, none])
  expect distances.size == 3 and distances.all(kilometers => 3900 <= kilometers <= 4100)
}

type Losses = List<Loss> where it.size <= 6
type Loss = nothing | below(Seconds) | above(Seconds) | between(Seconds, Seconds)
type Seconds = Int where 10 <= it <= 20

fn Loss.periods(self) -> (F64, F64)? {
  match self {
    :nothing => none
    :below(seconds) => (0.0, F64(seconds))
    :above(seconds) => (F64(seconds), 30.0)
    :between(a, b) => (F64(min(a, b)), F64(max(a, b)))
  }
}

test "no loss of rows moves a storm by more than a tenth" (losses: Losses) {
  tables = List.filled(6, Loss.nothing) + losses
  for kilometers in distances_despite(tables.map(loss => loss.periods())) {
    expect 3600 <= kilometers <= 4400
  }
}

// The tables are whole for this many readings, then lose these rows for that many, and then
// recover.
fn expect_same_name_after(whole: Int, loss: Loss, damaged: Int) {
  tables = List.filled(whole, Loss.nothing) + List.filled(damaged, loss) + [Loss.nothing]
  last =
    follow_despite(tables.map(table => table.periods()), 3.0).last() else panic("there are tables")
  expect last.swells.filter(swell => swell.latest.time == last.read_at) is [seen]
    and seen.number == 1
}

test "a swell keeps its name when rows come back that had left only its flank" {
  expect_same_name_after(6, :below(15), 8)
}

test "a swell keeps its name when rows come back that had left its flank to be named" {
  expect_same_name_after(6, :above(13), 4)
}

type Readings = Int where 1 <= it <= 20

test "a swell with a storm keeps its name through any loss of rows" (
  loss: Loss,
  damaged: Readings,
) {
  expect_same_name_after(6, loss, damaged)
}

const wide_buoy = Buoy { longest: 25 }

// Returns what a buoy finds if its row for this many seconds is dead, and all of a swell's energy
// is in the row nearest its period.
fn with_dead_row(hours: Int, dead_row: Int, period: F64?) -> Reading {
  var cells = copy chop
  if period?.round().to_int() is some(row) { cells.push((row, 270, "0.5")) }
  reading_of(wide_buoy.table(hours, cells, dead_row))
}

type DeadRow = Int where 4 <= it <= 25
type Hours = Int where 1 <= it <= 6

// The swell is there throughout, and its period falls from 20 to 10 s.
test "no dead row ends a swell that's still there" (
  kilometers: Kilometers,
  dead_row: DeadRow,
  step: Hours,
) {
  first = kilometers / 56
  var tracker = Tracker.new()
  for count in 0..first / step {
    hours = first + count * step
    period = ocean.arriving_period(F64(kilometers), F64(hours))
    expect tracker.observe(with_dead_row(hours, dead_row, period)) == :followed
    expect tracker.names_given <= 1 and not tracker.swells.any(swell => swell.has_ended())
  }
}

// The swell is last seen at 14 s, at hour 102, and would be down to 10 s two days later.
fn with_known_storm() -> Tracker {
  var tracker = Tracker.new()
  for hours in 72..=102 by 3 {
    _ = tracker.observe(with_dead_row(hours, 4, ocean.arriving_period(4000.0, F64(hours))))
  }

  expect tracker.swells is [swell] and storms.estimate(swell) is not none
  tracker
}

test "a swell with a storm ends though a row stays dead, wherever that is" {
  dead_row = each(4..=25)
  var tracker = with_known_storm()
  for hours in 105..=150 by 3 { _ = tracker.observe(with_dead_row(hours, dead_row, none)) }
  expect tracker.swells.all(swell => swell.has_ended())
}

test "a dead row of chop doesn't keep a swell from ending, however long the outage before it" {
  outage = each(0, 100, 200, 300, 3000)
  var tracker = with_known_storm()
  for hours in [105, 108, 111] { _ = tracker.observe(with_dead_row(outage + hours, 4, none)) }
  expect tracker.swells is [swell] and swell.has_ended()
}

test "a swell that was missed once isn't then ended by a dead row where it's likeliest to be" {
  var tracker = with_one_swell()
  tracker.feed(3, [])
  for hours in 6..=30 by 3 { _ = tracker.observe(with_dead_row(hours, 15, 15.0)) }
  expect tracker.swells is [swell] and swell.missed_seconds == 3 * 3600
}

// With the row between them set aside, their two peaks are measured as one.
test "a dead row doesn't end either of the swells that it joins" {
  dead_row = each(8, 15)
  (longer, shorter) = each(("0.5", "0.1"), ("0.1", "0.5"), ("0.5", "0.5"))
  var tracker = Tracker.new()
  for hours in 0..=15 by 3 {
    is_dead = 0 < hours < 15
    cells: List<Cell> = [
      (dead_row + 1, 270, longer),
      (dead_row, 270, if is_dead { "MM" } else { "0" }),
      (dead_row - 1, 270, shorter),
    ]
    _ = tracker.observe(reading_of(wide_buoy.table(hours, cells)))
    expect tracker.swells.size >= 2 and not tracker.swells.any(swell => swell.has_ended())
  }

  expect tracker.swells.first_items(2).all(swell => swell.latest.time == hour(15))
}

test "a swell beside a dead row isn't kept by a peak that it couldn't have been joined to" {
  (period, direction) = each((20, 90), (9, 270))
  var tracker = Tracker.new()
  tracker.feed(0, [peak(14_400, 270)])
  for hours in [3, 6, 9] {
    text = wide_buoy.table(hours, [(16, 0, "MM"), (period, direction, "0.5")])
    _ = tracker.observe(reading_of(text))
  }

  expect tracker.swells is [gone, _] and gone.has_ended()
}

type SwellRow = Int where 7 <= it <= 24
type Misses = Int where 0 <= it <= 2

// A tenth of the swell may be in another row, so that its period isn't a row's own.
test "a swell with no storm isn't ended by moving into a dead row next to its own" (
  row: SwellRow,
  is_upward: Bool,
  has_flank_above: Bool?,
  misses: Misses,
  step: Hours,
) {
  var cells: List<Cell> = [(row, 270, "0.5")]
  if has_flank_above is some(is_above) {
    cells.push((row + if is_above { 1 } else { -1 }, 270, "0.05"))
  }

  var tracker = Tracker.new()
  _ = tracker.observe(reading_of(wide_buoy.table(0, cells)))
  for count in 1..=misses { tracker.feed(step * count, []) }

  dead_row = row + if is_upward { 1 } else { -1 }
  for count in misses + 1..=12 {
    _ = tracker.observe(with_dead_row(step * count, dead_row, F64(dead_row)))
    expect tracker.swells is [swell] and not swell.has_ended()
  }

  tracker.feed(step * 13, [peak(1000 * dead_row, 270)])
  expect tracker.periods() == [(1, 1000 * dead_row)]
}

test "a swell was last seen in the row nearest its period, and is kept in a tie" {
  (period_ms, is_kept) = each((14_499, false), (14_500, true))
  var tracker = Tracker.new()
  tracker.feed(0, [peak(period_ms, 270)])
  for hours in [3, 6, 9] { _ = tracker.observe(with_dead_row(hours, 16, none)) }
  expect tracker.swells is [swell] and swell.has_ended() != is_kept
}

// A swell with no dips, whose rows begin next to the dead one. It's highest in its `top` row.
data Heap { rows: HeapRows, top: HeapRows, hundredths: Hundredths, is_steep: Bool }
type HeapRows = Int where 1 <= it <= 4
type Hundredths = Int where 2 <= it <= 60

// `away` is 1 for a swell that's longer than the dead row, and -1 for one that's shorter.
fn Heap.cells(self, dead_row: Int, away: Int, share: F64 = 1.0) -> List<Cell> {
  List.filled_by(@rows, index => {
    slope = if @is_steep { 0.6 } else { 0.9 }
    density = F64(@hundredths) / 100.0 * slope.powi((index + 1 - min(@top, @rows)).abs())
    (dead_row + away * (index + 1), 270, "{share * density}")
  })
}

type MiddleRow = Int where 10 <= it <= 17

// Twenty tables a day apart are more than a swell's history keeps.
table Spell | step_hours: Int | tables: Int {
  hourly    | 1               | 12
  usual     | 3               | 4
  daily     | 24              | 20
}

test "a dead row between two unchanging swells ends neither, and changes no name or trend" (
  dead_row: MiddleRow,
  longer: Heap,
  shorter: Heap,
  spell: Spell,
) {
  sea = longer.cells(dead_row, 1) + shorter.cells(dead_row, -1)
  var tracker = Tracker.new()
  tracker.feed_table(0, sea)
  before = tracker.periods()
  expect before.size == 2

  // They may be left as two peaks, one of which has taken the row across the dead one. A table
  // can't tell whose that row is, and it can move their trends.
  damaged = reading_of(buoy.table(0, sea, dead_row)).survey else panic("the buoy was working")
  has_row_moved = damaged.peaks.size == 2 and not damaged.straddles.is_empty()

  for count in 1..=spell.tables + 1 {
    tracker.feed_table(
      count * spell.step_hours,
      sea,
      dead_row: if count <= spell.tables { dead_row } else { none },
    )
    expect tracker.names_given == 2
    for swell in tracker.swells {
      expect swell.missed_seconds == 0
      expect has_row_moved or outlook.trend(swell) is not :building | :fading
    }
  }

  expect tracker.periods() == before
  expect tracker.swells.all(swell => swell.latest.time == tracker.read_at)
}

test "when either of two joined swells goes, the other goes on under its own name" (
  dead_row: MiddleRow,
  longer: Heap,
  shorter: Heap,
  spell: Spell,
  is_longer_left: Bool,
  is_mended: Bool,
  is_longer_older: Bool,
) {
  sea = longer.cells(dead_row, 1) + shorter.cells(dead_row, -1)
  var tracker = Tracker.new()
  for hours in -3..0 {
    tracker.feed_table(hours, sea.filter(cell => (cell.0 > dead_row) == is_longer_older))
  }

  tracker.feed_table(0, sea)
  left = tracker.periods().filter(swell => (swell.1 > 1000 * dead_row) == is_longer_left)
  for count in 1..=spell.tables { tracker.feed_table(count * spell.step_hours, sea, dead_row) }

  rest = sea.filter(cell => (cell.0 > dead_row) == is_longer_left)
  for count in spell.tables + 1..=spell.tables + 3 {
    tracker.feed_table(
      count * spell.step_hours,
      rest,
      dead_row: if is_mended { none } else { dead_row },
    )
    seen = tracker.swells.filter(swell => swell.latest.time == tracker.read_at)
    expect seen.map(swell => (Int(swell.number), Int(swell.latest.peak.period_ms))) == left
  }
}

// Its own row is 11 s. Its neighbor's is 17 s, with a flank that goes on across the dead 14 s row.
test "a joined swell ends once its own rows have under a third of its height" {
  (density, is_kept) = each(("0.024", true), ("0.021", false), ("0", false))
  neighbor: List<Cell> = [
    (17, 270, "0.5"),
    (16, 270, "0.4"),
    (15, 270, "0.2"),
    (13, 270, "0.1"),
    (12, 270, "0.03"),
  ]
  var tracker = Tracker.new()
  tracker.feed_table(0, neighbor[..4] + [(14, 270, "0.15"), (11, 270, "0.2")])
  for hours in [3, 6, 9] {
    tracker.feed_table(hours, neighbor + [(11, 270, copy density)], dead_row: 14)
    expect tracker.swells is [longer, shorter]
      and shorter.latest.time == hour(0)
      and longer.latest.peak.is_cut_off == is_kept
  }

  expect tracker.swells[1].has_ended() != is_kept
}

const long_heap = Heap { rows: 3, top: 3, hundredths: 50, is_steep: false }

test "a swell that a dead row joins to a newcomer is kept, and the newcomer is partly measured" {
  small = Heap { ..long_heap, hundredths: 5 }.cells(14, -1)
  var tracker = Tracker.new()
  tracker.feed_table(0, small)
  for hours in 3..=12 by 3 {
    tracker.feed_table(hours, small + long_heap.cells(14, 1), dead_row: 14)
    expect tracker.swells is [kept, newcomer]
      and kept.missed_seconds == 0
      and newcomer.latest.peak.is_cut_off
  }

  tracker.feed_table(15, small + long_heap.cells(14, 1))
  expect tracker.periods().map(swell => (swell.0, swell.1 > 14_000)) == [(1, false), (2, true)]
}

test "swells from different directions can be joined too" {
  var tracker = Tracker.new()
  for hours in 0..=15 by 3 {
    cells: List<Cell> = [
      (16, 270, "0.5"),
      (15, 270, "0.45"),
      (14, 0, if 0 < hours < 15 { "MM" } else { "0" }),
      (13, 180, "0.1"),
      (12, 180, "0.11"),
    ]
    _ = tracker.observe(reading_of(buoy.table(hours, cells)))
    expect tracker.swells is [west, south]
      and south.missed_seconds == 0
      and west.latest.peak.is_cut_off == (south.latest.time < hour(hours))
  }
}

test "a swell isn't kept by a peak across the dead row whose waves come from elsewhere" {
  var tracker = Tracker.new()
  tracker.feed(0, [peak(11_000, 180)])
  for hours in [3, 6, 9] {
    tracker.feed_table(hours, long_heap.cells(14, 1) + long_heap.cells(14, -1, 0.2), dead_row: 14)
  }

  expect tracker.swells is [south, west] and south.has_ended() and not west.latest.peak.is_cut_off
}

test "a swell that merges with one on its own side of a dead row ends as usual" {
  var tracker = Tracker.new()
  tracker.feed(0, [peak(12_000, 270), peak(10_000, 270)])
  for hours in [3, 6, 9] {
    tracker.feed_table(
      hours,
      [(15, 270, "0.05"), (13, 270, "0.1"), (12, 270, "0.5"), (11, 270, "0.3"), (10, 270, "0.1")],
      dead_row: 14,
    )
  }

  expect tracker.swells is [main, merged] and merged.has_ended() and not main.latest.peak.is_cut_off
}

test "a swell whose top is in the dead row can be joined to its neighbor, on either side" {
  away = each(1, -1)
  var sea = List<Cell>()
  for (row, density) in [(3, "0.5"), (2, "0.3"), (1, "0.02"), (0, "0.2"), (-1, "0.03")] {
    sea.push((14 + away * row, 270, density))
  }

  var tracker = Tracker.new()
  tracker.feed_table(0, sea)
  tracker.feed_table(3, sea, dead_row: 14)
  expect tracker.swells is [neighbor, hidden]
    and hidden.latest.time == hour(0)
    and neighbor.latest.peak.is_cut_off
}

test "a swell that a dead row keeps missing isn't found in the flank of a later one" {
  var tracker = Tracker.new()
  tracker.feed_table(0, [(each(13, 14), 270, "0.05")])
  sea = Heap { ..long_heap, rows: 4, top: 4, is_steep: true }.cells(14, 1)
  for hours in [3, 6] { tracker.feed_table(hours, sea, dead_row: 14) }
  tracker.feed_table(9, sea + [(13, 270, "0.05"), (12, 270, "0.02")], dead_row: 14)
  expect tracker.swells is [_, later]
    and later.latest.time == hour(9)
    and not later.latest.peak.is_cut_off
}

test "a swell that's been cut off for weeks keeps its peak when its neighbor goes" {
  neighbor: List<Cell> = [(14, 270, "0.012"), (13, 270, "0.02"), (12, 270, "0.012")]
  var tracker = Tracker.new()
  tracker.feed_table(0, neighbor + [(9, 270, "0.03")])
  for day in 1..=20 {
    tracker.feed_table(24 * day, neighbor + [(9, 270, "0.03")], dead_row: 10)
  }

  tracker.feed_table(24 * 21, [(9, 270, "0.03")], dead_row: 10)
  expect tracker.swells is [beside_dead_row, gone]
    and beside_dead_row.latest.time == hour(24 * 21)
    and gone.latest.peak.period_ms > 12_000
}
