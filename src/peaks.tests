import ./ocean { Buoy, Cell, Waves }

fn sea_of(text: Str) -> Spectrum {
  spectrum.parse(text).spectrum else panic("the buoy was working")
}

fn peaks_in(sea: Spectrum) -> List<Peak> { separate(sea).map(hill => hill.peak) }

fn peaks_of(sea: [Waves], noise: F64 = 0.0, seed: Int = 0) -> List<Peak> {
  peaks_in(sea_of(ocean.table_text(0, sea, noise, seed)))
}

fn Peak.matches(self, waves: Waves) -> Bool {
  (F64(@period_ms) / 1000.0 - waves.period).abs() < 0.2
    and F64(@direction) == waves.direction
    and (F64(@height_mm) / 1000.0 - waves.height).abs() < 0.05
}

const northwest = Waves { period: 15.3, direction: 290.0, height: 2.0 }

test "a peak is measured between the rows and columns, even across north" {
  waves = Waves { ..northwest, direction: each(0.0, 7.0, 290.0, 356.0), period: each(11.8, 19.0) }
  expect peaks_of([waves]) is [peak] and peak.matches(waves)
}

test "two swells are told apart by period or by direction, and the higher comes first" {
  other = each(
    Waves { period: 10.0, direction: 290.0, height: 1.0, width: 0.006 },
    Waves { period: 15.3, direction: 190.0, height: 1.0 },
    Waves { period: 22.0, direction: 190.0, height: 0.15 },
  )
  expect peaks_of([other, northwest]) is [first, second]
    and first.matches(northwest)
    and second.matches(other)
}

test "a shoulder on a swell isn't a peak of its own" {
  expect peaks_of([northwest, Waves { period: 12.9, direction: 290.0, height: 1.6 }]).size == 1
}

test "local chop, ripples and very long waves aren't swells" {
  waves = each(
    Waves { period: 4.5, direction: 90.0, height: 1.0, width: 0.02 },
    Waves { period: 14.0, direction: 90.0, height: 0.05 },
  )
  expect peaks_of([waves]).is_empty()

  surge = "time,2024-01-09T06:00:00Z\nperiod,0,90,180,270\n50,0,0,0,0\n40,1,0,0,0\n30,0,0,0,0\n"
  expect peaks_in(sea_of(surge)).is_empty()
}

test "a buoy's noise neither splits nor hides a swell" {
  south = Waves { period: 17.0, direction: 190.0, height: 0.6 }
  for seed in 0..100 { expect peaks_of([northwest, south], 0.25, seed).size == 2 }
}

test "one empty row separates two peaks, and a flat top is one peak" {
  text = "time,2024-01-09T06:00:00Z\nperiod,0,90,180,270\n"
    + "20,0,0,0,0\n18,0,0,0,0.1\n16,0,0,0,0\n14,0,0,0,0.1\n12,0,0,0,0\n"
  expect peaks_in(sea_of(text)).map(peak => peak.period_ms) == [14_000, 18_000]
  expect peaks_in(sea_of(text.replace("16,0,0,0,0", "16,0,0,0,0.1"))).size == 1
}

test "two hills are one unless the dip between them is below 65% of the lower" {
  (dip, count) = each((0.64, 2), (0.66, 1))
  levels = [2.0, dip, 1.0].flat_map(level => List.filled(4, level))
  expect Set.of(label_hills(Grid { bands: 3, directions: 4 }, levels)).size == count
}

test "smoothing doesn't bury a small peak that a deep dip sets apart from a large one" {
  text = "time,2024-01-09T06:00:00Z\nperiod,0,90,180,270\n" + each(
    "18,0,0,0,0.01\n16,0,0,0,0.001\n14,0,0,0,0.5\n",
    "18,0,0,0,0\n16,0.001,0.01,0.001,0.5\n14,0,0,0,0\n",
  )
  expect peaks_in(sea_of(text)).size == 2
}

test "a forerunner stands out from a larger swell two columns away, in a table of 30° columns" {
  rows = [
    "22,0,0.001,0.014,0.005",
    "20,0.005,0.004,0.032,0.01",
    "19,0.029,0.004,0.016,0.005",
    "18,0.106,0.01,0.003,0.001",
    "17,0.186,0.018,0,0",
    "16,0.136,0.013,0,0",
  ]
  text = "time,2024-01-09T06:00:00Z\nperiod,210,240,270,300,330,0,30,60,90,120,150,180\n"
    + rows.map(row => "{row}{",0".repeat(8)}\n").join("")
  expect peaks_in(sea_of(text)).size == 2
}

type Level = Int where 0 <= it <= 5

fn table_of(levels: [[Level; 6]]) -> Text {
  var text = "time,2024-01-09T06:00:00Z\nperiod,0,60,120,180,240,300\n"
  for index, row in levels {
    text += "{18 - 2 * index},{row.map(level => "{F64(level * level) / 100.0}").join(",")}\n"
  }

  text
}

test "every cell's energy is counted in exactly one peak" (levels: [[Level; 6]; 6]) {
  sea = spectrum.parse(table_of(levels)).spectrum else return
  var squares = 0.0
  for peak in peaks_in(sea) { squares += (F64(peak.height_mm) / 1000.0).powi(2) }
  expect (squares.sqrt() - sea.height()).abs() < 0.002
}

test "lost rows don't make the swell beside them higher, or join it to the one beyond them" {
  long = Waves { period: 20.0, direction: 290.0, height: 1.0, width: 0.002 }
  short = Waves { period: 7.7, direction: 290.0, height: 0.8, width: 0.006 }
  sea: List<Waves> = each([long], [long, short])
  found = peaks_in(sea_of(ocean.without_rows(ocean.table_text(0, sea), 9.0, 18.0)))
  expect found.size == sea.size
  for index, waves in sea { expect found[index].matches(waves) }
}

type Tenths = Int where 60 <= it <= 280

// A swell can lie just beside a few lost rows, which are then taken to be as high as it is.
test "losing rows never makes a sea much higher" (period: Tenths, one_end: Tenths, other: Tenths) {
  whole = ocean.table_text(0, [Waves { ..northwest, period: F64(period) / 10.0 }])
  shortest = F64(min(one_end, other)) / 10.0
  longest = F64(max(one_end, other)) / 10.0
  damaged = sea_of(ocean.without_rows(whole, shortest, longest))
  for peak in peaks_in(damaged) { expect F64(peak.height_mm) < 1300.0 * northwest.height }
}

test "two lost rows, which are too few to make a gap, don't make a swell much higher" {
  whole = ocean.table_text(0, [Waves { ..northwest, period: 7.6 }])
  expect peaks_in(sea_of(ocean.without_rows(whole, 6.3, 7.2))) is [peak] and peak.height_mm < 2600
}

test "a peak is cut off only if its top is at the end of the table or beside lost rows" {
  (shortest, longest, is_cut_off) = each(
    (0.0, 15.0, true),
    (0.0, 14.0, false),
    (16.0, 30.0, true),
    (17.0, 30.0, false),
    (9.0, 15.0, true),
    (13.0, 15.0, true),
    (14.0, 15.0, true),
    (13.0, 14.0, false),
    (16.0, 23.0, true),
  )
  text = ocean.without_rows(ocean.table_text(0, [northwest]), shortest, longest)
  expect peaks_in(sea_of(text)) is [peak] and peak.is_cut_off == is_cut_off
}

// What a table has lost on one side of a hill. One row of whole seconds is too little to tell.
table Beyond | lost_rows: Int {
  nothing    | 0
  two_rows   | 2
  gap        | 5
  the_rest   | 20
}

type Tier = Int where 0 <= it <= 2

// The hill fills two columns from 17 to 13 s. It has no dips, and its cells often tie for the top.
test "a peak is cut off exactly if any part of its top is at a table's end or beside lost rows" (
  tiers: [[Tier; 2]; 5],
  longer: Beyond,
  shorter: Beyond,
) {
  var cells = List<Cell>()
  for index, row in tiers {
    for column, tier in row {
      cells.push((17 - index, 240 + 30 * column, ["0.48", "0.49", "0.5"][tier]))
    }
  }

  var text = Buoy { longest: 28, column_degrees: 30 }.table(0, cells)
  text = ocean.without_rows(text, 18.0, F64(17 + longer.lost_rows))
  text = ocean.without_rows(text, F64(13 - shorter.lost_rows), 12.0)
  top = tiers.flat_map(row => [row[0], row[1]]).max() else panic("the hill has cells")
  is_cut_off = (longer is not :nothing and tiers[0].has(top))
    or (shorter is not :nothing and tiers[4].has(top))
  expect peaks_in(sea_of(text)) is [peak] and peak.is_cut_off == is_cut_off
}

table MissingCell | text: Str {
  empty           | ""
  mm              | "MM"
  nan             | "NaN"
  filler          | "999"
}

// A row that goes before, between or after six others, which run from 18 s down to 8 s.
data BadRow { place: Place, column: Column, missing: MissingCell, cells: [u16; 6] }
type Place = Int where 0 <= it <= 6
type Column = Int where 0 <= it < 6

fn BadRow.line(self) -> Text {
  var cells = @cells.map(density => "{density}")
  cells[@column] = @missing.text
  "{19 - 2 * @place},{cells.join(",")}\n"
}

fn measurements_in(text: Str) -> List<(Int, Int, Int)>? {
  sea = try spectrum.parse(text).spectrum
  peaks_in(sea).map(peak => (Int(peak.period_ms), Int(peak.direction), Int(peak.height_mm)))
}

test "no cell of a bad row makes a peak or changes one" (levels: [[Level; 6]; 6], bad: BadRow) {
  calm_row = BadRow { ..bad, cells: [0; 6] }.line()
  found = measurements_in(table_of(levels) + bad.line())
  expect found == measurements_in(table_of(levels) + calm_row)

  // Together they're as high as the whole table's sea, if that row had no energy.
  whole = spectrum.parse(table_of(levels) + "{19 - 2 * bad.place},0,0,0,0,0,0\n").spectrum
  height = found.map(peaks => peaks.sum(peak => (F64(peak.2) / 1000.0).powi(2)).sqrt())
  expect (height is none) == (whole is none)
  if whole is some(sea) and height is some(meters) { expect (meters - sea.height()).abs() < 0.002 }
}

// Without the bad row the others are evenly spaced, so their spacing can't be what cuts a peak off.
test "a bad row cuts off exactly the peaks whose top is next to it, even in part" {
  top = each(10..=18)
  top_rows = each(1, 2, 3)
  bad_period = F64(each(4..=22)) + 0.5
  var cells: List<Cell> = [(top + 1, 270, "0.3"), (top - top_rows, 270, "0.3")]
  for row in 0..top_rows { cells.push((top - row, 270, "0.5")) }

  text = Buoy { shortest: 5 }.table(0, cells) + "{bad_period},0,MM,0,0.9\n"
  is_next_to_top = F64(top - top_rows) < bad_period < F64(top + 1)
  expect peaks_in(sea_of(text)) is [peak] and peak.is_cut_off == is_next_to_top
}

test "in a table with a gap, a bad row cuts off only the peak that's next to it" {
  rows = Buoy { shortest: 5 }.table(0, [(20, 270, "0.5"), (8, 90, "0.05")])
  (bad_period, cut_off) = each((20.5, [true, false]), (8.5, [false, true]), (7.5, [false, true]))
  text = ocean.without_rows(rows, 11.0, 17.0) + "{bad_period},MM,0,0,0\n"
  expect peaks_in(sea_of(text)).map(peak => peak.is_cut_off) == cut_off
}
