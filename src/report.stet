// Writes what the forecaster reads.
import ./peaks { Peak }
import ./wording

pub fn describe(peak: Peak) -> Text {
  height = wording.meters(peak.height_mm)
  "{height} at {wording.seconds(peak.period_ms)} from {wording.direction(peak.direction)}"
}
