// Writes what the forecaster reads.
import ./peaks { Peak }
import ./swells { Swell }
import ./tracker { Tracker }
import ./wording

pub fn latest_reading(memory: Tracker) -> Text {
  read_at = memory.read_at else return "No readings yet.\n"
  var text = "Reading of {wording.moment(read_at)}\n"
  if memory.swells.is_empty() { text += "No swells.\n" }
  for swell in memory.swells { text += "\n{paragraph(swell)}" }
  text
}

fn paragraph(swell: Swell) -> Text {
  news = if swell.is_new() { "is new" } else { "goes on" }
  "{swells.name(swell.number)} {news}: {measurements(swell.latest.peak)}\n"
}

fn measurements(peak: Peak) -> Text {
  height = wording.meters(peak.height_mm)
  "{height} at {wording.seconds(peak.period_ms)} from {wording.direction(peak.direction)}"
}
