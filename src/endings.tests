// These tests give a tracker tables with lost or bad rows, and see which of them end a swell.
import ./ocean { Cell, chop, wide_buoy }
import ./peaks { Peak }
import ./readings { all_rows, feed, periods_in, reading, reading_of, with_one_swell }
import ./states { peak }
import ./tracker { Reading, Tracker }

test "tables that leave out a swell's period don't end it" {
  var tracker = with_one_swell()
  rows_ms: List<Size> = each(
    [4000, 8000, 12_000],
    [15_001, 16_000, 17_000],
    [20_000, 19_000, 7000, 6000, 5000],
    [20_000, 16_000, 12_249],
    [20_000, 15_100, 7000],
  )
  for hours in 1..48 {
    expect tracker.observe(reading(hours, [], rows_ms)) == :followed
  }

  expect tracker.swells == with_one_swell().swells
}

test "a table that still has rows close to a swell's period counts toward its end" {
  var tracker = with_one_swell()
  rows_ms: List<Size> = each([20_000, 16_000, 12_250], [20_000, 15_000, 7000])
  _ = tracker.observe(reading(3, [], rows_ms))
  expect tracker.swells[0].missed_seconds == 3 * 3600
}

test "a buoy whose rows are always far apart still ends a swell" {
  coarse: List<Size> = [20_000, 10_000, 5000]
  var tracker = if each(true, false) { with_one_swell() } else { Tracker.new() }
  _ = tracker.observe(reading(3, [peak(15_000, 290)], coarse))
  for hours in [6, 9, 12] { _ = tracker.observe(reading(hours, [], coarse)) }
  expect tracker.swells is [swell] and swell.has_ended()
}

test "a buoy whose rows always stop early still ends a swell, even after an outage" {
  rows_ms: List<Size> = each([16_000, 14_000, 12_000], [16_000, 15_000, 14_000, 7000, 6000])
  var tracker = Tracker.new()
  _ = tracker.observe(reading(0, [peak(15_000, 290)], rows_ms))
  for hours in [500, 503, 506] { _ = tracker.observe(reading(hours, [], rows_ms)) }
  expect tracker.swells is [swell] and swell.has_ended()
}

test "a table needs only the rows that a swell may have fallen to, and none under 6 s" {
  // With no storm, a period of 15 s can be 13.3 s in three hours, and is never under half.
  (period_ms, hours, shortest_ms) =
    each((15_000, 3, 13_000), (15_000, 500, 7000), (9000, 500, 6000))
  is_reached = each(true, false)
  var tracker = Tracker.new()
  feed(edit tracker, 0, [peak(period_ms, 290)])
  rows_ms = all_rows.filter(row => if is_reached { row >= shortest_ms } else { row > shortest_ms })
  _ = tracker.observe(reading(hours, [], rows_ms))
  expect (tracker.swells[0].missed_seconds > 0) == is_reached
}

type Kilometers = Int where 2000 <= it <= 12_000
type Count = Int where 1 <= it <= 8
type Percent = Int where 0 <= it <= 100

// The swell is there throughout, and its period falls from 20 to 10 s.
test "no loss of rows ends a swell that's still there" (
  kilometers: Kilometers,
  whole_tables: Count,
  outage: Percent,
  shortest_lost: Percent,
  longest_lost: Percent,
) {
  first = kilometers / 56
  outage_end = first + first * outage / 150
  var tracker = Tracker.new()
  for hours in first..2 * first by 3 {
    is_whole = hours < first + 3 * whole_tables
    if not is_whole and hours < outage_end { continue }

    period_ms = (1000.0 * ocean.arriving_period(F64(kilometers), F64(hours))).to_int()
      else panic("a period is finite")
    shortest_ms = 4000 + 60 * shortest_lost
    longest_ms = 14_000 + 50 * longest_lost
    rows_ms = all_rows.filter(row => is_whole or not shortest_ms <= row <= longest_ms)
    is_shown = is_whole or rows_ms.any(row => longest_ms < row <= period_ms)
    found: List<Peak> = if is_shown { [peak(period_ms, 290)] } else { [] }
    _ = tracker.observe(reading(hours, found, rows_ms))
    expect tracker.swells is [swell] and swell.number == 1 and not swell.has_ended()
  }
}

// A table that has lost the rows below this many seconds, either all of them or down to 7 s.
data ShortTable { last_row: LastRow, keeps_chop: Bool }
type LastRow = Int where 11 <= it <= 16

fn ShortTable.rows_ms(self) -> List<Size> {
  all_rows.filter(row => row >= 1000 * @last_row or (@keeps_chop and row <= 6000))
}

// The swell is seen at 16 s, and falls to 9 s during an outage.
test "short tables never end a swell that a whole table has shown, whichever came first" (
  before: List<ShortTable>,
  after: List<ShortTable>,
  hiding: [ShortTable; 4],
) {
  var tracker = Tracker.new()
  showing = before.map(table => table.rows_ms()) + [all_rows] + after.map(table => table.rows_ms())
  for hours, rows_ms in showing {
    _ = tracker.observe(reading(hours, [peak(16_000, 290)], rows_ms))
  }

  for index, table in hiding {
    _ = tracker.observe(reading(showing.size + 48 + 3 * index, [], table.rows_ms()))
    expect tracker.swells is [swell] and swell.missed_seconds == 0
  }

  feed(edit tracker, showing.size + 60, [peak(9_000, 290)])
  expect periods_in(tracker) == [(1, 9_000)]
}

// Returns what a buoy finds if its row for this many seconds is dead, and all of a swell's energy
// is in the row nearest its period.
fn with_dead_row(hours: Int, dead_row: Int, period: F64?) -> Reading {
  var cells = copy chop
  if period?.round().to_int() is some(row) { cells.push((row, 270, "0.5")) }
  reading_of(wide_buoy.table(hours, cells, dead_row))
}

type DeadRow = Int where 4 <= it <= 25
type Hours = Int where 1 <= it <= 6

// The swell is there throughout, and its period falls from 20 to 10 s.
test "no dead row ends a swell that's still there" (
  kilometers: Kilometers,
  dead_row: DeadRow,
  step: Hours,
) {
  first = kilometers / 56
  var tracker = Tracker.new()
  for count in 0..first / step {
    hours = first + count * step
    period = ocean.arriving_period(F64(kilometers), F64(hours))
    expect tracker.observe(with_dead_row(hours, dead_row, period)) == :followed
    expect tracker.names_given <= 1 and not tracker.swells.any(swell => swell.has_ended())
  }
}

// The swell is last seen at 14 s, at hour 102, and would be down to 10 s two days later.
fn with_known_storm() -> Tracker {
  var tracker = Tracker.new()
  for hours in 72..=102 by 3 {
    _ = tracker.observe(with_dead_row(hours, 4, ocean.arriving_period(4000.0, F64(hours))))
  }

  expect tracker.swells is [swell] and storms.estimate(swell) is not none
  tracker
}

test "a swell with a storm ends though a row stays dead, wherever that is" {
  dead_row = each(4..=25)
  var tracker = with_known_storm()
  for hours in 105..=150 by 3 { _ = tracker.observe(with_dead_row(hours, dead_row, none)) }
  expect tracker.swells.all(swell => swell.has_ended())
}

test "a dead row of chop doesn't keep a swell from ending, however long the outage before it" {
  outage = each(0, 100, 200, 300, 3000)
  var tracker = with_known_storm()
  for hours in [105, 108, 111] { _ = tracker.observe(with_dead_row(outage + hours, 4, none)) }
  expect tracker.swells is [swell] and swell.has_ended()
}

test "a swell that was missed once isn't then ended by a dead row where it's likeliest to be" {
  var tracker = with_one_swell()
  feed(edit tracker, 3, [])
  for hours in 6..=30 by 3 { _ = tracker.observe(with_dead_row(hours, 15, 15.0)) }
  expect tracker.swells is [swell] and swell.missed_seconds == 3 * 3600
}

type SwellRow = Int where 7 <= it <= 24
type Misses = Int where 0 <= it <= 2

// A tenth of the swell may be in another row, so that its period isn't a row's own.
test "a swell with no storm isn't ended by moving into a dead row next to its own" (
  row: SwellRow,
  is_upward: Bool,
  has_flank_above: Bool?,
  misses: Misses,
  step: Hours,
) {
  var cells: List<Cell> = [(row, 270, "0.5")]
  if has_flank_above is some(is_above) {
    cells.push((row + if is_above { 1 } else { -1 }, 270, "0.05"))
  }

  var tracker = Tracker.new()
  _ = tracker.observe(reading_of(wide_buoy.table(0, cells)))
  for count in 1..=misses { feed(edit tracker, step * count, []) }

  dead_row = row + if is_upward { 1 } else { -1 }
  for count in misses + 1..=12 {
    _ = tracker.observe(with_dead_row(step * count, dead_row, F64(dead_row)))
    expect tracker.swells is [swell] and not swell.has_ended()
  }

  feed(edit tracker, step * 13, [peak(1000 * dead_row, 270)])
  expect periods_in(tracker) == [(1, 1000 * dead_row)]
}

test "a swell was last seen in the row nearest its period, and is kept in a tie" {
  (period_ms, is_kept) = each((14_499, false), (14_500, true))
  var tracker = Tracker.new()
  feed(edit tracker, 0, [peak(period_ms, 270)])
  for hours in [3, 6, 9] { _ = tracker.observe(with_dead_row(hours, 16, none)) }
  expect tracker.swells is [swell] and swell.has_ended() != is_kept
}
