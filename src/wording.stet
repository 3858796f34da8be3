// How measurements and times are written for the forecaster.
import time
import ./compass { Bearing }
import ./peaks { Peak }

pub fn tenths(amount: F64) -> Text { amount.to_fixed(1) }

pub fn meters(height_mm: Int) -> Text { "{tenths(F64(height_mm) / 1000.0)} m" }

pub fn seconds(period_ms: Int) -> Text { "{tenths(F64(period_ms) / 1000.0)} s" }

pub fn height_and_period(peak: Peak) -> Text {
  height = (if peak.is_cut_off { "at least " } else { "" }) + meters(peak.height_mm)
  "{height} at {seconds(peak.period_ms)}"
}

pub fn direction(bearing: Bearing) -> Text { "{compass.point(bearing)} ({bearing}°)" }

// An estimate isn't good to better than a hundred kilometers.
pub fn distance(kilometers: Int) -> Text {
  "{(max((kilometers + 50) / 100, 1) * 100).with_commas()} km"
}

pub fn moment(at: Moment) -> Text {
  clock = time.time_of_day(at)
  "{time.date(at)} {clock.hour.zero_pad(2)}:{clock.minute.zero_pad(2)} UTC"
}

expect meters(1_960) == "2.0 m" and seconds(15_340) == "15.3 s" and direction(290) == "WNW (290°)"
expect distance(7_950) == "8,000 km" and distance(7_949) == "7,900 km"
expect distance(1) == "100 km" and distance(20_000) == "20,000 km"
expect moment(Moment.from_seconds(3_959)) == "1970-01-01 01:05 UTC"
