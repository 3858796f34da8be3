// Works out how much of the spectrum each of a table's rows stands for, from their spacing alone.
import ./gaps

// A step that's more than this many times the usual one has lost rows. One lost row makes it twice
// as wide, and rounding periods to whole seconds makes it up to 1.7 times.
const widest_whole_step = 1.8

// A step counts for at most this many times the usual one, or the rows beside lost ones would be
// taken to fill their place.
const widest_counted_step = 2.0

pub data Extent {
  width: F64,        // Hz
  is_at_edge: Bool,  // whether the table ends beside the row, or has lost rows there
}

// Takes the rows' frequencies in rising order, and returns an extent for each.
pub fn extents(frequencies: [F64]) -> List<Extent> {
  var found = List<Extent>()
  for stretch in gaps.stretches(frequencies) {
    rows = frequencies[stretch.start..stretch.end]
    for index, frequency in rows {
      // A row that has no neighbor is as fine as the table's finest.
      width = if rows.size == 1 {
        frequency * gaps.finest_log_step(frequencies)
      } else {
        width_of(rows, index)
      }

      found.push(Extent { width, is_at_edge: is_at_edge(rows, index) })
    }
  }

  found
}

// A row reaches halfway to each neighbor. The first and the last reach as far out as they do in.
fn width_of(rows: [F64], index: Int) -> F64 {
  sides = [max(index, 1), min(index + 1, rows.size - 1)]
  sides.sum(side => min(hz_step_to(rows, side), widest_counted_step * usual_hz_step_to(rows, side)))
    / 2.0
}

fn is_at_edge(rows: [F64], index: Int) -> Bool {
  index == 0
    or index == rows.size - 1
    or [index, index + 1].any(
      side => hz_step_to(rows, side) > widest_whole_step * usual_hz_step_to(rows, side)
    )
}

fn hz_step_to(rows: [F64], index: Int) -> F64 { rows[index] - rows[index - 1] }

// Returns the wider of the steps on either side of this one. A step that's much wider than both has
// lost rows, even if they're too few to make a gap.
fn usual_hz_step_to(rows: [F64], index: Int) -> F64 {
  if index == 1 or index == rows.size - 1 { return hz_step_to(rows, index) }
  max(hz_step_to(rows, index - 1), hz_step_to(rows, index + 1))
}
