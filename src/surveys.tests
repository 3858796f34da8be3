fn survey_of(text: Str) -> Survey {
  of(spectrum.parse(text).spectrum else panic("the buoy was working"))
}

test "a survey reaches the periods that its table lists, and no others" {
  edge = "time,2024-01-09T06:00:00Z\nperiod,0,90,180,270\n16,0,0,0,0\n14,0,0,0,0\n12,0,0,0,0.1\n"
  found = survey_of(edge)
  expect found.peaks is [peak] and found.spacing_at(peak) == 0
  expect found.spacing_at(Peak { ..found.peaks[0], period_ms: each(12_001, 15_999) }) == 2000
  expect found.spacing_at(Peak { ..found.peaks[0], period_ms: each(11_900, 16_100) }) is none
}

test "a peak on a table's first or last row is within its reach, however that row is rounded" {
  for step in 0..200 {
    period = (12.0005 + F64(step) / 1000.0).to_fixed(4)
    text = "time,2024-01-09T06:00:00Z\nperiod,0,90,180,270\n{period},0,0,0,0.1\n"
    for others in ["14,0,0,0,0\n16,0,0,0,0\n", "10,0,0,0,0\n8,0,0,0,0\n"] {
      found = survey_of(text + others)
      expect found.peaks is [peak] and found.spacing_at(peak) is not none
    }
  }
}
