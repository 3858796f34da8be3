// Separates a spectrum into its peaks, as a map is divided into hills.
import graph { UnionFind }
import ./compass { Bearing }
import ./gaps
import ./periods
import ./spectrum { Spectrum }

// Shorter waves are local chop, and longer ones aren't raised by wind.
pub const shortest_period_ms = 6_000
const longest_period_ms = 30_000
const lowest_height_mm = 100

// Two hills are separate peaks only if the dip between them is below this share of the lower one.
const dip_share = 0.65

// Smoothing is light, and raises a cell only so much. Noise doesn't make deep dips, so filling one
// in would hide a real peak beside a larger one.
const row_weight = 0.25
const smoothing_degrees = 9.0
const most_raised = 1.5

pub type PeriodMs = Int where shortest_period_ms <= it <= longest_period_ms
pub type HeightMm = Int where lowest_height_mm <= it <= 100_000

pub data Peak {
  period_ms: PeriodMs,
  direction: Bearing,
  height_mm: HeightMm,
  // Its top is at the end of the table or beside lost or bad rows, so its true period may lie
  // beyond. The tracker also sets this if a bad row may have joined two swells in it.
  is_cut_off: Bool = false,
}

// Returns the frequency in Hz.
pub fn Peak.frequency(self) -> F64 { 1000.0 / F64(@period_ms) }

// What a working buoy found, and the periods of its table's rows. A bad row isn't among those.
pub data Survey {
  peaks: List<Peak>,
  rows_ms: List<Size>,
  bad_row_ms: Int? = none,
  straddles: List<Straddle> = [],
}

// A peak that's high enough to be a swell on each side of the bad row.
pub data Straddle { rank: Size, flanks: List<Flank> }

// The part of a peak that's in one row and those beyond it, going away from the bad row.
pub data Flank { row_ms: Size, direction: Bearing, height_mm: HeightMm }

pub fn survey(sea: Spectrum) -> Survey {
  // The first and last rows are rounded outward, so that every peak lies between them.
  rows_ms = List<Size>.filled_by(sea.bands.size, band => {
    periods.ms_of(
      sea.bands[band].frequency,
      if band == 0 { :up } else if band == sea.bands.size - 1 { :down } else { :nearest },
    )
  })

  bad_row_ms = sea.bad_row_frequency.map(frequency => periods.ms_of(frequency))
  hills = separate(sea)
  var straddles = List<Straddle>()
  for rank, hill in hills {
    if hill.flanks(sea, rows_ms) is some(flanks) { straddles.push(Straddle { rank, flanks }) }
  }

  Survey { peaks: hills.map(hill => hill.peak), rows_ms, bad_row_ms, straddles }
}

// Returns how far apart the rows on either side of a peak's period are, or none if the table
// doesn't reach that period.
pub fn Survey.spacing_at(self, peak: Peak) -> Size? {
  claim result is none or any shorter in @rows_ms {
    any longer in @rows_ms {
      shorter <= peak.period_ms <= longer and result == longer - shorter
    }
  }

  claim every shorter in @rows_ms {
    every longer in @rows_ms {
      if shorter <= peak.period_ms <= longer { result is some(ms) and ms <= longer - shorter }
    }
  }

  below = try @rows_ms.filter(row => row <= peak.period_ms).max()
  above = try @rows_ms.filter(row => row >= peak.period_ms).min()
  above - below
}

// Returns the shortest period that the rows go down to from a peak's, before they end or have a
// gap.
pub fn Survey.reach_from(self, peak: Peak) -> Size {
  claim result <= peak.period_ms
  claim result == peak.period_ms or @rows_ms.has(result)

  rows = @rows_ms.sorted()
  var reach: Size = peak.period_ms
  for stretch in gaps.stretches(rows.map(row => F64(row))) {
    if rows[stretch.start] <= peak.period_ms { reach = rows[stretch.start] }
  }

  reach
}

// Returns the row that's nearest a period, which may be the bad one. A tie goes toward that.
pub fn Survey.row_nearest(self, period_ms: Int, bad_ms: Int) -> Int {
  rows = @rows_ms.map(row => Int(row)) + [bad_ms]
  rows.min_by(row => ((row - period_ms).abs(), (row - bad_ms).abs())) else panic("there's a row")
}

// Returns whether no good row lies between these two.
pub fn Survey.are_neighbors(self, a_ms: Int, b_ms: Int) -> Bool {
  not @rows_ms.any(row => min(a_ms, b_ms) < row < max(a_ms, b_ms))
}

// A peak, with the band and the direction of each of its cells, from the longest period down.
type Hill { peak: Peak, cells: List<(Int, Int)> }

// Returns the hills that could be swells, highest first. None reaches across a gap.
fn separate(sea: Spectrum) -> List<Hill> {
  var hills = List<Hill>(), first_band = 0
  for stretch in sea.stretches() {
    grid = Grid { bands: stretch.bands.size, directions: stretch.directions.size }
    var cells_by_label = Map<Size, List<(Int, Int)>>()
    for cell, label in label_hills(grid, smoothed_levels(grid, stretch)) {
      cells_by_label.get_or_insert(label, [])
        .push((first_band + grid.band(cell), grid.direction(cell)))
    }

    for _, cells in cells_by_label {
      var sums = HillSums {}
      for (band, direction) in cells { sums.add(sea, band, direction) }
      if sums.peak() is some(peak) { hills.push(Hill { peak, cells }) }
    }

    first_band += grid.bands
  }

  hills.sorted_by(hill => -hill.peak.height_mm)
}

// Returns none unless the hill has a flank on each side of a bad row.
fn Hill.flanks(self, sea: Spectrum, rows_ms: [Size]) -> List<Flank>? {
  bad_frequency = try sea.bad_row_frequency
  split = @cells.partition_point(cell => sea.bands[cell.0].frequency < bad_frequency)
  longer = flanks_of(@cells[..split], sea, rows_ms)
  shorter = flanks_of(@cells[split..].reversed(), sea, rows_ms)
  if longer.is_empty() or shorter.is_empty() { none } else { longer + shorter }
}

// Takes the cells on one side of a bad row, the furthest first. Leaves out flanks that are too low.
fn flanks_of(cells: [(Int, Int)], sea: Spectrum, rows_ms: [Size]) -> List<Flank> {
  var sums = HillSums {}, flanks = List<Flank>()
  for row in cells.chunks_by(cell => cell.0) {
    for (band, direction) in row { sums.add(sea, band, direction) }
    height_mm = sums.height_mm() else continue
    flanks.push(Flank { row_ms: rows_ms[row[0].0], direction: sums.direction(), height_mm })
  }

  flanks
}

// Numbers a spectrum's cells, one band after another.
type Grid { bands: Size, directions: Size }

fn Grid.band(self, cell: Int) -> Int { cell / @directions }
fn Grid.direction(self, cell: Int) -> Int { cell % @directions }

// Returns a cell and those that touch it. Directions wrap around at north, and bands don't.
fn Grid.around(self, cell: Int) -> List<Size> {
  var cells = List<Size>()
  for band in max(@band(cell) - 1, 0)..min(@band(cell) + 2, @bands) {
    for turn in -1..=1 {
      cells.push(band * @directions + (@direction(cell) + turn).floor_mod(@directions))
    }
  }

  cells
}

// Evens out a buoy's sampling noise.
fn smoothed_levels(grid: Grid, sea: Spectrum) -> List<F64> {
  // Columns that are far apart hold different swells, so they count for less. At 15°, it's 0.25.
  column_weight = (-0.5 * (360.0 / F64(grid.directions) / smoothing_degrees).powi(2)).exp()
  List.filled_by(grid.bands * grid.directions, cell => {
    var sum = 0.0, total_weight = 0.0
    for near in grid.around(cell) {
      band = grid.band(near)
      direction = grid.direction(near)
      weight = (if band == grid.band(cell) { 1.0 } else { row_weight })
        * (if direction == grid.direction(cell) { 1.0 } else { column_weight })
      sum += weight * sea.bands[band].densities[direction]
      total_weight += weight
    }

    own_density = sea.bands[grid.band(cell)].densities[grid.direction(cell)]
    min(sum / total_weight, most_raised * own_density)
  })
}

// Returns a label for each cell, which is the same for all the cells of one hill. It works from the
// highest cell down. Each joins the hill of its highest neighbor, and if it touches another hill
// too, then it's the dip between them.
fn label_hills(grid: Grid, levels: [F64]) -> List<Size> {
  // A set's root is its lowest number. These are ranks by level, so a hill's root is its top.
  var hills = UnionFind.new()
  cells_by_rank = List.filled_by(levels.size, cell => cell).sorted_by(cell => -levels[cell])
  var ranks = List<Size>.filled(levels.size, 0)
  for rank, cell in cells_by_rank { ranks[cell] = rank }

  for rank, cell in cells_by_rank {
    higher = grid.around(cell).map(near => ranks[near]).filter(near => near < rank).sorted()
    _ = hills.union(rank, higher.first() else continue)
    for neighbor in higher[1..] {
      lower_top = cells_by_rank[max(hills.find(rank), hills.find(neighbor))]
      if levels[cell] >= dip_share * levels[lower_top] { _ = hills.union(rank, neighbor) }
    }
  }

  ranks.map(rank => hills.find(rank))
}

// A peak's period and direction are averages over its hill, so they move smoothly between a table's
// rows and columns. A cell's weight grows with the square of its density, to favor the top.
type HillSums {
  energy: F64 = 0.0,
  weight: F64 = 0.0,
  frequency: F64 = 0.0,
  east: F64 = 0.0,
  north: F64 = 0.0,
  top_density: F64 = 0.0,
  is_cut_off: Bool = false,
}

fn HillSums.add(edit self, sea: Spectrum, band: Int, direction: Int) {
  energy = sea.energy(band, direction)
  density = sea.bands[band].densities[direction]
  weight = energy * density
  angle = sea.directions[direction].to_radians()
  @energy += energy
  @weight += weight
  @frequency += weight * sea.bands[band].frequency
  @east += weight * angle.sin()
  @north += weight * angle.cos()
  if density > @top_density {
    @top_density = density
    @is_cut_off = false
  }

  // A top may be flat, and it's cut off if any part of it is at an edge.
  if density == @top_density and sea.bands[band].is_at_edge { @is_cut_off = true }
}

// Returns none if the hill is too low to be a swell, or its period isn't a swell's.
fn HillSums.peak(self) -> Peak? {
  height_mm = try @height_mm()
  period_ms = try PeriodMs.of(nearest(1000.0 * @weight / @frequency))
  Peak { period_ms, direction: @direction(), height_mm, is_cut_off: @is_cut_off }
}

fn HillSums.height_mm(self) -> HeightMm? {
  HeightMm.of(nearest(1000.0 * spectrum.height_of(@energy)))
}

fn HillSums.direction(self) -> Bearing { nearest(@east.atan2(@north).to_degrees()).floor_mod(360) }

fn nearest(x: F64) -> Int { x.round().to_int() else panic("a table's energy is bounded") }
