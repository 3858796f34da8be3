// Separates a spectrum into its peaks, as a map is divided into hills.
import graph { UnionFind }
import ./compass { Bearing }
import ./spectrum { Spectrum }

// Shorter waves are local chop, and longer ones aren't raised by wind.
pub const shortest_period_ms = 6_000
const longest_period_ms = 30_000
const lowest_height_mm = 100

// Two hills are separate peaks only if the dip between them is below this share of the lower one.
const dip_share = 0.65

// Smoothing is light, and raises a cell only so much. Noise doesn't make deep dips, so filling one
// in would hide a real peak beside a larger one.
const row_weight = 0.25
const smoothing_degrees = 9.0
const most_raised = 1.5

pub type PeriodMs = Int where shortest_period_ms <= it <= longest_period_ms
pub type HeightMm = Int where lowest_height_mm <= it <= 100_000

pub data Peak {
  period_ms: PeriodMs,
  direction: Bearing,
  height_mm: HeightMm,
  // Its top is at the end of the table or beside lost or bad rows, so its true period may lie
  // beyond. The tracker also sets this if a bad row may have joined two swells in it.
  is_cut_off: Bool = false,
}

// Returns the frequency in Hz.
pub fn Peak.frequency(self) -> F64 { 1000.0 / F64(@period_ms) }

// A peak, with the band and the direction of each of its cells, from the longest period down.
pub data Hill { peak: Peak, cells: List<(Int, Int)> }

// Returns the hills that could be swells, highest first. None reaches across a gap.
pub fn separate(sea: Spectrum) -> List<Hill> {
  var hills = List<Hill>(), first_band = 0
  for stretch in sea.stretches() {
    grid = Grid { bands: stretch.bands.size, directions: stretch.directions.size }
    var cells_by_label = Map<Size, List<(Int, Int)>>()
    for cell, label in label_hills(grid, smoothed_levels(grid, stretch)) {
      cells_by_label.get_or_insert(label, [])
        .push((first_band + grid.band(cell), grid.direction(cell)))
    }

    for _, cells in cells_by_label {
      var sums = HillSums.new()
      for (band, direction) in cells { sums.add(sea, band, direction) }
      if sums.peak() is some(peak) { hills.push(Hill { peak, cells }) }
    }

    first_band += grid.bands
  }

  hills.sorted_by(hill => -hill.peak.height_mm)
}

// Numbers a spectrum's cells, one band after another.
type Grid { bands: Size, directions: Size }

fn Grid.band(self, cell: Int) -> Int { cell / @directions }
fn Grid.direction(self, cell: Int) -> Int { cell % @directions }

// Returns a cell and those that touch it. Directions wrap around at north, and bands don't.
fn Grid.around(self, cell: Int) -> List<Size> {
  var cells = List<Size>()
  for band in max(@band(cell) - 1, 0)..min(@band(cell) + 2, @bands) {
    for turn in -1..=1 {
      cells.push(band * @directions + (@direction(cell) + turn).floor_mod(@directions))
    }
  }

  cells
}

// Evens out a buoy's sampling noise.
fn smoothed_levels(grid: Grid, sea: Spectrum) -> List<F64> {
  // Columns that are far apart hold different swells, so they count for less. At 15°, it's 0.25.
  column_weight = (-0.5 * (360.0 / F64(grid.directions) / smoothing_degrees).powi(2)).exp()
  List.filled_by(grid.bands * grid.directions, cell => {
    var sum = 0.0, total_weight = 0.0
    for near in grid.around(cell) {
      band = grid.band(near)
      direction = grid.direction(near)
      weight = (if band == grid.band(cell) { 1.0 } else { row_weight })
        * (if direction == grid.direction(cell) { 1.0 } else { column_weight })
      sum += weight * sea.bands[band].densities[direction]
      total_weight += weight
    }

    own_density = sea.bands[grid.band(cell)].densities[grid.direction(cell)]
    min(sum / total_weight, most_raised * own_density)
  })
}

// Returns a label for each cell, which is the same for all the cells of one hill. It works from the
// highest cell down. Each joins the hill of its highest neighbor, and if it touches another hill
// too, then it's the dip between them.
fn label_hills(grid: Grid, levels: [F64]) -> List<Size> {
  // A set's root is its lowest number. These are ranks by level, so a hill's root is its top.
  var hills = UnionFind.new()
  cells_by_rank = List.filled_by(levels.size, cell => cell).sorted_by(cell => -levels[cell])
  var ranks = List<Size>.filled(levels.size, 0)
  for rank, cell in cells_by_rank { ranks[cell] = rank }

  for rank, cell in cells_by_rank {
    higher = grid.around(cell).map(near => ranks[near]).filter(near => near < rank).sorted()
    _ = hills.union(rank, higher.first() else continue)
    for neighbor in higher[1..] {
      lower_top = cells_by_rank[max(hills.find(rank), hills.find(neighbor))]
      if levels[cell] >= dip_share * levels[lower_top] { _ = hills.union(rank, neighbor) }
    }
  }

  ranks.map(rank => hills.find(rank))
}

// A peak's period and direction are averages over its hill, so they move smoothly between a table's
// rows and columns. A cell's weight grows with the square of its density, to favor the top.
pub type HillSums {
  energy: F64 = 0.0,
  weight: F64 = 0.0,
  frequency: F64 = 0.0,
  east: F64 = 0.0,
  north: F64 = 0.0,
  top_density: F64 = 0.0,
  is_cut_off: Bool = false,
}

pub fn HillSums.new() -> HillSums { HillSums {} }

pub fn HillSums.add(edit self, sea: Spectrum, band: Int, direction: Int) {
  energy = sea.energy(band, direction)
  density = sea.bands[band].densities[direction]
  weight = energy * density
  angle = sea.directions[direction].to_radians()
  @energy += energy
  @weight += weight
  @frequency += weight * sea.bands[band].frequency
  @east += weight * angle.sin()
  @north += weight * angle.cos()
  if density > @top_density {
    @top_density = density
    @is_cut_off = false
  }

  // A top may be flat, and it's cut off if any part of it is at an edge.
  if density == @top_density and sea.bands[band].is_at_edge { @is_cut_off = true }
}

// Returns none if the hill is too low to be a swell, or its period isn't a swell's.
fn HillSums.peak(self) -> Peak? {
  height_mm = try @height_mm()
  period_ms = try PeriodMs.of(nearest(1000.0 * @weight / @frequency))
  Peak { period_ms, direction: @direction(), height_mm, is_cut_off: @is_cut_off }
}

pub fn HillSums.height_mm(self) -> HeightMm? {
  HeightMm.of(nearest(1000.0 * spectrum.height_of(@energy)))
}

pub fn HillSums.direction(self) -> Bearing {
  nearest(@east.atan2(@north).to_degrees()).floor_mod(360)
}

fn nearest(x: F64) -> Int { x.round().to_int() else panic("a table's energy is bounded") }
