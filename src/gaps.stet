// Tells where a table has lost rows. A buoy's own spacing may be wide, but it changes gradually.

// Two rows have a gap between them if their ratio is more than this, and the step from one to the
// other is more than this many times a step beside it.
const widest_ratio = 1.25
const most_widening = 3.0

// The rows from `start` up to `end`, which have no gap among them.
pub data Stretch { start: Size, end: Size }

// Takes the rows' periods or their frequencies, in rising order.
pub fn stretches(rows: [F64]) -> List<Stretch> {
  var found = List<Stretch>(), start: Size = 0
  for end in 1..=rows.size {
    if end == rows.size or has_gap_before(rows, end) {
      found.push(Stretch { start, end })
      start = end
    }
  }

  found
}

// Returns the smallest step between two rows, as a share of their frequency.
pub fn finest_log_step(rows: [F64]) -> F64 {
  require rows.size >= 2

  var finest = log_step_to(rows, 1)
  for index in 2..rows.size { finest = min(finest, log_step_to(rows, index)) }
  finest
}

fn has_gap_before(rows: [F64], index: Int) -> Bool {
  nearby = rows[max(index - 2, 0)..min(index + 2, rows.size)]
  rows[index] > widest_ratio * rows[index - 1]
    and log_step_to(rows, index) > most_widening * finest_log_step(nearby)
}

// Steps are logarithmic, so they're the same in period as in frequency.
fn log_step_to(rows: [F64], index: Int) -> F64 { (rows[index] / rows[index - 1]).ln() }
