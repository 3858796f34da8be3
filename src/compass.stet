// Directions, in whole degrees clockwise from true north.

pub type Bearing = Int where 0 <= it < 360

const points: [Str; 16] = [
  "N", "NNE", "NE", "ENE", "E", "ESE", "SE", "SSE", "S", "SSW", "SW", "WSW", "W", "WNW", "NW",
  "NNW",
]

// Returns the smaller of the two angles between these bearings.
pub fn angle_between(a: Bearing, b: Bearing) -> Int {
  claim 0 <= result <= 180
  claim (a + result) % 360 == b or (b + result) % 360 == a

  apart = (a - b).abs()
  min(apart, 360 - apart)
}

// Returns the nearest of the sixteen points of the compass, such as WNW.
pub fn point(bearing: Bearing) -> Str { points[(bearing * 16 + 180) / 360 % 16] }

expect angle_between(350, 10) == 20 and angle_between(90, 270) == 180
expect point(11) == "N" and point(12) == "NNE" and point(292) == "WNW" and point(349) == "N"
