// These tests follow swells through whole tables, since a join takes a table and a history.
import ./ocean { Cell, buoy, hour, wide_buoy }
import ./outlook
import ./readings { feed, feed_table, periods_in, reading_of }
import ./states { peak }
import ./tracker { Tracker }

// With the row between them set aside, their two peaks are measured as one.
test "a dead row doesn't end either of the swells that it joins" {
  dead_row = each(8, 15)
  (longer, shorter) = each(("0.5", "0.1"), ("0.1", "0.5"), ("0.5", "0.5"))
  var tracker = Tracker.new()
  for hours in 0..=15 by 3 {
    is_dead = 0 < hours < 15
    cells: List<Cell> = [
      (dead_row + 1, 270, longer),
      (dead_row, 270, if is_dead { "MM" } else { "0" }),
      (dead_row - 1, 270, shorter),
    ]
    _ = tracker.observe(reading_of(wide_buoy.table(hours, cells)))
    expect tracker.swells.size >= 2 and not tracker.swells.any(swell => swell.has_ended())
  }

  expect tracker.swells.first_items(2).all(swell => swell.latest.time == hour(15))
}

test "a swell beside a dead row isn't kept by a peak that it couldn't have been joined to" {
  (period, direction) = each((20, 90), (9, 270))
  var tracker = Tracker.new()
  feed(edit tracker, 0, [peak(14_400, 270)])
  for hours in [3, 6, 9] {
    text = wide_buoy.table(hours, [(16, 0, "MM"), (period, direction, "0.5")])
    _ = tracker.observe(reading_of(text))
  }

  expect tracker.swells is [gone, _] and gone.has_ended()
}

// A swell with no dips, whose rows begin next to the dead one. It's highest in its `top` row.
data Heap { rows: HeapRows, top: HeapRows, hundredths: Hundredths, is_steep: Bool }
type HeapRows = Int where 1 <= it <= 4
type Hundredths = Int where 2 <= it <= 60

// `away` is 1 for a swell that's longer than the dead row, and -1 for one that's shorter.
fn Heap.cells(self, dead_row: Int, away: Int, share: F64 = 1.0) -> List<Cell> {
  List.filled_by(@rows, index => {
    slope = if @is_steep { 0.6 } else { 0.9 }
    density = F64(@hundredths) / 100.0 * slope.powi((index + 1 - min(@top, @rows)).abs())
    (dead_row + away * (index + 1), 270, "{share * density}")
  })
}

type MiddleRow = Int where 10 <= it <= 17

// Twenty tables a day apart are more than a swell's history keeps.
table Spell | step_hours: Int | tables: Int {
  hourly    | 1               | 12
  usual     | 3               | 4
  daily     | 24              | 20
}

test "a dead row between two unchanging swells ends neither, and changes no name or trend" (
  dead_row: MiddleRow,
  longer: Heap,
  shorter: Heap,
  spell: Spell,
) {
  sea = longer.cells(dead_row, 1) + shorter.cells(dead_row, -1)
  var tracker = Tracker.new()
  feed_table(edit tracker, 0, sea)
  before = periods_in(tracker)
  expect before.size == 2

  // They may be left as two peaks, one of which has taken the row across the dead one. A table
  // can't tell whose that row is, and it can move their trends.
  damaged = reading_of(buoy.table(0, sea, dead_row)).survey else panic("the buoy was working")
  has_row_moved = damaged.peaks.size == 2 and not damaged.straddles.is_empty()

  for count in 1..=spell.tables + 1 {
    feed_table(
      edit tracker,
      count * spell.step_hours,
      sea,
      dead_row: if count <= spell.tables { dead_row } else { none },
    )
    expect tracker.names_given == 2
    for swell in tracker.swells {
      expect swell.missed_seconds == 0
      expect has_row_moved or outlook.trend(swell) is not :building | :fading
    }
  }

  expect periods_in(tracker) == before
  expect tracker.swells.all(swell => swell.latest.time == tracker.read_at)
}

test "when either of two joined swells goes, the other goes on under its own name" (
  dead_row: MiddleRow,
  longer: Heap,
  shorter: Heap,
  spell: Spell,
  is_longer_left: Bool,
  is_mended: Bool,
  is_longer_older: Bool,
) {
  sea = longer.cells(dead_row, 1) + shorter.cells(dead_row, -1)
  var tracker = Tracker.new()
  for hours in -3..0 {
    feed_table(edit tracker, hours, sea.filter(cell => (cell.0 > dead_row) == is_longer_older))
  }

  feed_table(edit tracker, 0, sea)
  left = periods_in(tracker).filter(swell => (swell.1 > 1000 * dead_row) == is_longer_left)
  for count in 1..=spell.tables {
    feed_table(edit tracker, count * spell.step_hours, sea, dead_row)
  }

  rest = sea.filter(cell => (cell.0 > dead_row) == is_longer_left)
  for count in spell.tables + 1..=spell.tables + 3 {
    feed_table(
      edit tracker,
      count * spell.step_hours,
      rest,
      dead_row: if is_mended { none } else { dead_row },
    )
    seen = tracker.swells.filter(swell => swell.latest.time == tracker.read_at)
    expect seen.map(swell => (Int(swell.number), Int(swell.latest.peak.period_ms))) == left
  }
}

// Its own row is 11 s. Its neighbor's is 17 s, with a flank that goes on across the dead 14 s row.
test "a joined swell ends once its own rows have under a third of its height" {
  (density, is_kept) = each(("0.024", true), ("0.021", false), ("0", false))
  neighbor: List<Cell> = [
    (17, 270, "0.5"),
    (16, 270, "0.4"),
    (15, 270, "0.2"),
    (13, 270, "0.1"),
    (12, 270, "0.03"),
  ]
  var tracker = Tracker.new()
  feed_table(edit tracker, 0, neighbor[..4] + [(14, 270, "0.15"), (11, 270, "0.2")])
  for hours in [3, 6, 9] {
    feed_table(edit tracker, hours, neighbor + [(11, 270, copy density)], dead_row: 14)
    expect tracker.swells is [longer, shorter]
      and shorter.latest.time == hour(0)
      and longer.latest.peak.is_cut_off == is_kept
  }

  expect tracker.swells[1].has_ended() != is_kept
}

const long_heap = Heap { rows: 3, top: 3, hundredths: 50, is_steep: false }

test "a swell that a dead row joins to a newcomer is kept, and the newcomer is partly measured" {
  small = Heap { ..long_heap, hundredths: 5 }.cells(14, -1)
  var tracker = Tracker.new()
  feed_table(edit tracker, 0, small)
  for hours in 3..=12 by 3 {
    feed_table(edit tracker, hours, small + long_heap.cells(14, 1), dead_row: 14)
    expect tracker.swells is [kept, newcomer]
      and kept.missed_seconds == 0
      and newcomer.latest.peak.is_cut_off
  }

  feed_table(edit tracker, 15, small + long_heap.cells(14, 1))
  expect periods_in(tracker).map(swell => (swell.0, swell.1 > 14_000)) == [(1, false), (2, true)]
}

test "swells from different directions can be joined too" {
  var tracker = Tracker.new()
  for hours in 0..=15 by 3 {
    cells: List<Cell> = [
      (16, 270, "0.5"),
      (15, 270, "0.45"),
      (14, 0, if 0 < hours < 15 { "MM" } else { "0" }),
      (13, 180, "0.1"),
      (12, 180, "0.11"),
    ]
    _ = tracker.observe(reading_of(buoy.table(hours, cells)))
    expect tracker.swells is [west, south]
      and south.missed_seconds == 0
      and west.latest.peak.is_cut_off == (south.latest.time < hour(hours))
  }
}

test "a swell isn't kept by a peak across the dead row whose waves come from elsewhere" {
  var tracker = Tracker.new()
  feed(edit tracker, 0, [peak(11_000, 180)])
  for hours in [3, 6, 9] {
    feed_table(
      edit tracker,
      hours,
      long_heap.cells(14, 1) + long_heap.cells(14, -1, 0.2),
      dead_row: 14,
    )
  }

  expect tracker.swells is [south, west] and south.has_ended() and not west.latest.peak.is_cut_off
}

test "a swell that merges with one on its own side of a dead row ends as usual" {
  var tracker = Tracker.new()
  feed(edit tracker, 0, [peak(12_000, 270), peak(10_000, 270)])
  for hours in [3, 6, 9] {
    feed_table(
      edit tracker,
      hours,
      [(15, 270, "0.05"), (13, 270, "0.1"), (12, 270, "0.5"), (11, 270, "0.3"), (10, 270, "0.1")],
      dead_row: 14,
    )
  }

  expect tracker.swells is [main, merged] and merged.has_ended() and not main.latest.peak.is_cut_off
}

test "a swell whose top is in the dead row can be joined to its neighbor, on either side" {
  away = each(1, -1)
  var sea = List<Cell>()
  for (row, density) in [(3, "0.5"), (2, "0.3"), (1, "0.02"), (0, "0.2"), (-1, "0.03")] {
    sea.push((14 + away * row, 270, density))
  }

  var tracker = Tracker.new()
  feed_table(edit tracker, 0, sea)
  feed_table(edit tracker, 3, sea, dead_row: 14)
  expect tracker.swells is [neighbor, hidden]
    and hidden.latest.time == hour(0)
    and neighbor.latest.peak.is_cut_off
}

test "a swell that a dead row keeps missing isn't found in the flank of a later one" {
  var tracker = Tracker.new()
  feed_table(edit tracker, 0, [(each(13, 14), 270, "0.05")])
  sea = Heap { ..long_heap, rows: 4, top: 4, is_steep: true }.cells(14, 1)
  for hours in [3, 6] { feed_table(edit tracker, hours, sea, dead_row: 14) }
  feed_table(edit tracker, 9, sea + [(13, 270, "0.05"), (12, 270, "0.02")], dead_row: 14)
  expect tracker.swells is [_, later]
    and later.latest.time == hour(9)
    and not later.latest.peak.is_cut_off
}
