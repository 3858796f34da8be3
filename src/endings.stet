// Decides whether a table that gives a swell no peak counts toward that swell's end. It counts only
// if it would have shown the swell, so that lost or bad rows alone never end one.
import ./drifts { Drift }
import ./peaks
import ./periods
import ./storms
import ./surveys { Survey }
import ./swells { Swell }

// A swell can hide between two rows that are further apart than this share of its period.
const widest_spacing_percent = 25

// `is_joined` says whether a bad row may have put the swell's waves in another swell's peak.
pub fn table_counts(swell: Swell, time: Moment, survey: Survey, is_joined: Bool) -> Bool {
  not is_joined and has_rows_for(swell, time, survey) and not may_be_hidden(swell, time, survey)
}

// Returns false if the table has lost the rows that would show this swell. A buoy's rows may always
// be far apart or stop early, so it's enough that a table is as good as those that showed it.
fn has_rows_for(swell: Swell, time: Moment, survey: Survey) -> Bool {
  claim result
    == (has_rows_around(survey, swell)
      and has_rows_below(survey, swell, drifts.fallen_period_ms(swell, time)))

  peak = swell.latest.peak
  spacing_ms = survey.spacing_at(peak) else return false
  spacing_ms <= max(peak.period_ms * widest_spacing_percent / 100, swell.spacing_ms)
    and survey.reach_from(peak) <= max(drifts.fallen_period_ms(swell, time), swell.reach_ms)
}

// The rule as NOTES.md gives it, apart from the code and its constants.
pub spec fn has_rows_around(survey: Survey, swell: Swell) -> Bool {
  period_ms = swell.latest.peak.period_ms
  any shorter in survey.rows_ms {
    any longer in survey.rows_ms {
      shorter <= period_ms <= longer
        and (4 * (longer - shorter) <= period_ms or longer - shorter <= swell.spacing_ms)
    }
  }
}

// The rows go on down to `fallen_ms`, or as far as they ever did when the swell was seen.
pub spec fn has_rows_below(survey: Survey, swell: Swell, fallen_ms: Int) -> Bool {
  reach_ms = survey.reach_from(swell.latest.peak)
  reach_ms <= fallen_ms or reach_ms <= swell.reach_ms
}

// Returns whether a table's bad row may be why it doesn't show this swell.
pub fn may_be_hidden(swell: Swell, time: Moment, survey: Survey) -> Bool {
  bad_row = survey.bad_row() else return false

  // With no storm to say which way it's going, it may have moved there from either side.
  last_row_ms = bad_row.row_nearest(swell.latest.peak.period_ms)
  if bad_row.touches(last_row_ms) and storms.estimate(swell) is none { return true }

  // Once a table has missed it, only the likeliest period counts. The others keep spreading, so a
  // band that stays dead would soon keep any swell above it from ending.
  Drift { least, likeliest, most } = drifts.of(swell, time)
  (lowest, highest) = if swell.missed_seconds == 0 { (least, most) } else { (likeliest, likeliest) }
  shortest_ms = max(periods.ms_of(highest), peaks.shortest_period_ms)
  bad_row.may_hold(shortest_ms, longest_ms: periods.ms_of(lowest))
}
