// Measures the two sides of each peak that reaches across a bad row. joins.stet judges from these
// whether such a peak may be two swells.
import ./compass { Bearing }
import ./peaks { HeightMm, Hill, HillSums }
import ./spectrum { Spectrum }

// A peak that's high enough to be a swell on each side of the bad row.
pub data Straddle { rank: Size, flanks: List<Flank> }

// The part of a peak that's in one row and those beyond it, going away from the bad row.
pub data Flank { row_ms: Size, direction: Bearing, height_mm: HeightMm }

// Takes the hills in order of rank, and the period of each of the spectrum's bands.
pub fn find_straddles(sea: Spectrum, hills: [Hill], rows_ms: [Size]) -> List<Straddle> {
  bad_frequency = sea.bad_row_frequency else return []
  var straddles = List<Straddle>()
  for rank, hill in hills {
    split = hill.cells.partition_point(cell => sea.bands[cell.0].frequency < bad_frequency)
    longer = flanks_of(hill.cells[..split], sea, rows_ms)
    shorter = flanks_of(hill.cells[split..].reversed(), sea, rows_ms)
    if longer.is_empty() or shorter.is_empty() { continue }
    straddles.push(Straddle { rank, flanks: longer + shorter })
  }

  straddles
}

// Takes the cells on one side of a bad row, the furthest first. Leaves out flanks that are too low.
fn flanks_of(cells: [(Int, Int)], sea: Spectrum, rows_ms: [Size]) -> List<Flank> {
  var sums = HillSums.new(), flanks = List<Flank>()
  for row in cells.chunks_by(cell => cell.0) {
    for (band, direction) in row { sums.add(sea, band, direction) }
    height_mm = sums.height_mm() else continue
    flanks.push(Flank { row_ms: rows_ms[row[0].0], direction: sums.direction(), height_mm })
  }

  flanks
}
