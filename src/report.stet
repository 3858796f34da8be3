// Writes what the forecaster reads.
import printf
import time
import ./beaches { Beach }
import ./outlook { Fade, Trend }
import ./peaks { Peak }
import ./storms
import ./swells { Swell }
import ./tracker { Outcome, Tracker }
import ./wording

// Says what came of the table for this time, which `memory` has just observed.
pub fn outcome(memory: Tracker, taken_at: Moment, status: Outcome, coast: [Beach]) -> Text {
  // A table that wasn't followed gets a line that says nothing of any swell.
  claim result == match status {
    :followed => latest_reading(memory, coast)
    :outage => "The buoy was down at {wording.moment(taken_at)}, so nothing has changed.\n"
    :too_old => "Skipped the table of {wording.moment(taken_at)}, which is no newer than the latest reading.\n"
  }

  when = wording.moment(taken_at)
  match status {
    :followed => latest_reading(memory, coast)
    :outage => "The buoy was down at {when}, so nothing has changed.\n"
    :too_old => "Skipped the table of {when}, which is no newer than the latest reading.\n"
  }
}

pub fn latest_reading(memory: Tracker, coast: [Beach]) -> Text {
  // Below the heading there's one paragraph for each swell, and nothing else.
  claim if memory.read_at is some(read_at) {
    result
      == "Reading of {wording.moment(read_at)}\n".bytes
        + if memory.swells.is_empty() {
          "No swells.\n".bytes
        } else {
          memory.swells.flat_map(swell => "\n{paragraph(swell, read_at, coast)}".bytes)
        }
  } else {
    result == "No readings yet.\n"
  }

  read_at = memory.read_at else return "No readings yet.\n"
  var text = "Reading of {wording.moment(read_at)}\n"
  if memory.swells.is_empty() { text += "No swells.\n" }
  for swell in memory.swells { text += "\n{paragraph(swell, read_at, coast)}" }
  text
}

fn paragraph(swell: Swell, read_at: Moment, coast: [Beach]) -> Text {
  proved require swell.latest.time <= read_at
  proved require swell.missed_seconds <= (read_at - swell.latest.time).seconds()

  // A swell is said to have ended exactly when a working buoy has missed it for nine hours.
  claim result.starts_with("{swells.name(swell.number)} has ended")
    == (swell.missed_seconds >= 9 * 3600)

  // A swell whose peak is cut off is never called building, steady or fading.
  claim if swell.latest.time == read_at and swell.latest.peak.is_cut_off {
    result.starts_with("{swells.name(swell.number)} is new: at least ")
      or result.starts_with("{swells.name(swell.number)} is partly measured: at least ")
  }

  // Only storm_lines is given the swell's history, so no other part can tell of its storm.
  claim if swell.latest.time == read_at {
    result
      == "{swells.name(swell.number)} is {outlook.trend(swell).words}: {measurements(swell.latest.peak)}\n"
        + storm_lines(swell, outlook.trend(swell))
        + beach_line(swell.latest.peak, coast)
  } else {
    ["has ended", "is missing"].any(
      news => result
        == "{swells.name(swell.number)} {news}: last seen {wording.moment(swell.latest.time)}\n"
    )
  }

  name = swells.name(swell.number)
  if swell.latest.time < read_at {
    news = if swell.has_ended() { "has ended" } else { "is missing" }
    return "{name} {news}: last seen {wording.moment(swell.latest.time)}\n"
  }

  trend = outlook.trend(swell)
  "{name} is {trend.words}: {measurements(swell.latest.peak)}\n"
    + storm_lines(swell, trend)
    + beach_line(swell.latest.peak, coast)
}

fn beach_line(peak: Peak, coast: [Beach]) -> Text {
  // It lists the beaches whose window the peak's own direction is in, and no others.
  claim result
    == if coast.is_empty() {
      ""
    } else if any beach in coast { beaches.is_open_to(beach, peak.direction) } {
      "  Beaches: {names_of(beaches.facing(coast, peak.direction))}\n"
    } else {
      "  Beaches: none face it\n"
    }

  if coast.is_empty() { return "" }

  open = beaches.facing(coast, peak.direction)
  if open.is_empty() { "  Beaches: none face it\n" } else { "  Beaches: {names_of(open)}\n" }
}

fn names_of(coast: [Beach]) -> Text {
  coast.map(beach => printf.replace_control_chars(beach.name)).join(", ")
}

fn storm_lines(swell: Swell, trend: Trend) -> Text {
  // A distance is printed exactly when there's an estimate, and it's that estimate's.
  claim if storms.estimate(swell) is some(storm) {
    result
      == "  Storm:   about {wording.distance(storm.distance_km)} away, on {time.date(storm.time)}\n"
        + "  Fades:   {fading_time(outlook.fade(swell, storm), trend, swell.latest.time)}\n"
  } else {
    result == "  Storm:   unknown until enough readings show the period falling\n"
  }

  storm = storms.estimate(swell)
    else return "  Storm:   unknown until enough readings show the period falling\n"
  "  Storm:   about {wording.distance(storm.distance_km)} away, on {time.date(storm.time)}\n"
    + "  Fades:   {fading_time(outlook.fade(swell, storm), trend, swell.latest.time)}\n"
}

fn fading_time(fade: Fade, trend: Trend, now: Moment) -> Text {
  if fade.time <= now { return "any time now" }

  // The next whole hour is always still to come.
  when = wording.moment(fade.time.round_up(1h))
  how_sure = if trend is :building | :partly_measured { "not before" } else { "around" }
  "{how_sure} {when}, when the period is down to {wording.seconds(fade.period_ms)}"
}

fn measurements(peak: Peak) -> Text {
  "{wording.height_and_period(peak)} from {wording.direction(peak.direction)}"
}

test "a fading time is hedged while the swell may be building, and is never in the past" {
  fade = Fade { time: Moment.epoch() + 90m, period_ms: 10_000 }
  rest = "1970-01-01 02:00 UTC, when the period is down to 10.0 s"
  expect fading_time(fade, each(:building, :partly_measured), Moment.epoch()) == "not before {rest}"
  expect fading_time(fade, each(:steady, :fading), Moment.epoch()) == "around {rest}"
  expect fading_time(fade, each(Trend.all), fade.time) == "any time now"
}
