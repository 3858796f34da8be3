// Writes what the forecaster reads.
import printf
import time
import ./beaches { Beach }
import ./outlook { Fade, Trend }
import ./peaks { Peak }
import ./storms
import ./swells { Swell }
import ./tracker { Outcome, Tracker }
import ./wording

// Says what came of the table for this time, which `memory` has just observed.
pub fn outcome(memory: Tracker, taken_at: Moment, result: Outcome, coast: [Beach]) -> Text {
  when = wording.moment(taken_at)
  match result {
    :followed => latest_reading(memory, coast)
    :outage => "The buoy was down at {when}, so nothing has changed.\n"
    :too_old => "Skipped the table of {when}, which is no newer than the latest reading.\n"
  }
}

pub fn latest_reading(memory: Tracker, coast: [Beach]) -> Text {
  read_at = memory.read_at else return "No readings yet.\n"
  var text = "Reading of {wording.moment(read_at)}\n"
  if memory.swells.is_empty() { text += "No swells.\n" }
  for swell in memory.swells { text += "\n{paragraph(swell, read_at, coast)}" }
  text
}

fn paragraph(swell: Swell, read_at: Moment, coast: [Beach]) -> Text {
  name = swells.name(swell.number)
  if swell.latest.time < read_at {
    news = if swell.has_ended() { "has ended" } else { "is missing" }
    return "{name} {news}: last seen {wording.moment(swell.latest.time)}\n"
  }

  trend = outlook.trend(swell)
  "{name} is {trend.name}: {measurements(swell.latest.peak)}\n"
    + storm_lines(swell, trend)
    + beach_line(swell.latest.peak, coast)
}

fn beach_line(peak: Peak, coast: [Beach]) -> Text {
  if coast.is_empty() { return "" }

  names =
    beaches.facing(coast, peak.direction).map(beach => printf.replace_control_chars(beach.name))
  if names.is_empty() { "  Beaches: none face it\n" } else { "  Beaches: {names.join(", ")}\n" }
}

fn storm_lines(swell: Swell, trend: Trend) -> Text {
  storm = storms.estimate(swell)
    else return "  Storm:   unknown until enough readings show the period falling\n"
  "  Storm:   about {wording.distance(storm.distance_km)} away, on {time.date(storm.time)}\n"
    + "  Fades:   {forecast(outlook.fade(swell, storm), trend, swell.latest.time)}\n"
}

fn forecast(fade: Fade, trend: Trend, now: Moment) -> Text {
  if fade.time <= now { return "any time now" }

  // The next whole hour is always still to come.
  when = wording.moment(fade.time.round_up(1h))
  how_sure = if trend is :building { "not before" } else { "around" }
  "{how_sure} {when}, when the period is down to {wording.seconds(fade.period_ms)}"
}

fn measurements(peak: Peak) -> Text {
  height = wording.meters(peak.height_mm)
  "{height} at {wording.seconds(peak.period_ms)} from {wording.direction(peak.direction)}"
}

test "a forecast is hedged while the swell builds, and is never in the past" {
  fade = Fade { time: Moment.epoch() + 90m, period_ms: 10_000 }
  rest = "1970-01-01 02:00 UTC, when the period is down to 10.0 s"
  expect forecast(fade, :building, Moment.epoch()) == "not before {rest}"
  expect forecast(fade, :fading, Moment.epoch()) == "around {rest}"
  expect forecast(fade, :fading, fade.time) == "any time now"
}
