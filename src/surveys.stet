// What a working buoy found in one reading, and what its rows could have shown.
import ./flanks { Straddle }
import ./gaps
import ./peaks { Peak }
import ./periods
import ./spectrum { Spectrum }

pub data Survey {
  peaks: List<Peak>,               // highest first, and a peak's position here is its rank
  rows_ms: List<Size>,             // the periods of the good rows
  bad_row_ms: Int? = none,         // the period of the row that was set aside
  straddles: List<Straddle> = [],  // the peaks that reach across that row
}

pub fn of(sea: Spectrum) -> Survey {
  // The first and last rows are rounded outward, so that every peak lies between them.
  rows_ms = List<Size>.filled_by(sea.bands.size, band => {
    periods.ms_of(
      sea.bands[band].frequency,
      if band == 0 { :up } else if band == sea.bands.size - 1 { :down } else { :nearest },
    )
  })

  hills = peaks.separate(sea)
  Survey {
    peaks: hills.map(hill => hill.peak),
    rows_ms,
    bad_row_ms: sea.bad_row_frequency.map(frequency => periods.ms_of(frequency)),
    straddles: flanks.find_straddles(sea, hills, rows_ms),
  }
}

// Returns how far apart the rows on either side of a peak's period are, or none if the table
// doesn't reach that period.
pub fn Survey.spacing_at(self, peak: Peak) -> Size? {
  claim result is none or any shorter in @rows_ms {
    any longer in @rows_ms {
      shorter <= peak.period_ms <= longer and result == longer - shorter
    }
  }

  claim every shorter in @rows_ms {
    every longer in @rows_ms {
      if shorter <= peak.period_ms <= longer { result is some(ms) and ms <= longer - shorter }
    }
  }

  below = try @rows_ms.filter(row => row <= peak.period_ms).max()
  above = try @rows_ms.filter(row => row >= peak.period_ms).min()
  above - below
}

// Returns the shortest period that the rows go down to from a peak's, before they end or have a
// gap. A bad row could show no swell, so it may leave a gap, as it does in `Spectrum.stretches`.
pub fn Survey.reach_from(self, peak: Peak) -> Size {
  claim result <= peak.period_ms
  claim result == peak.period_ms or @rows_ms.has(result)

  rows = @rows_ms.sorted()
  var reach: Size = peak.period_ms
  for stretch in gaps.stretches(rows.map(row => F64(row))) {
    if rows[stretch.start] <= peak.period_ms { reach = rows[stretch.start] }
  }

  reach
}

// A row that was set aside, among its table's good rows.
pub type BadRow { pub readonly period_ms: Int, good_rows_ms: [Size] }

pub fn Survey.bad_row(self) -> BadRow? {
  BadRow { period_ms: try @bad_row_ms, good_rows_ms: @rows_ms }
}

// Returns the row that's nearest a period, which may be this one. A tie goes toward this one.
pub fn BadRow.row_nearest(self, period_ms: Int) -> Int {
  rows = @good_rows_ms.map(row => Int(row)) + [@period_ms]
  rows.min_by(row => ((row - period_ms).abs(), (row - @period_ms).abs()))
    else panic("there's a row")
}

// Returns whether a row is this one or the next on either side.
pub fn BadRow.touches(self, row_ms: Int) -> Bool {
  not @good_rows_ms.any(row => min(row_ms, @period_ms) < row < max(row_ms, @period_ms))
}

// Returns whether some period in this range lies between the good rows on either side.
pub fn BadRow.may_hold(self, shortest_ms: Int, longest_ms: Int) -> Bool {
  shortest_ms <= longest_ms
    and not @good_rows_ms.any(
      row => @period_ms < row <= shortest_ms or longest_ms <= row < @period_ms
    )
}
