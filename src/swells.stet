// One swell, and what the buoy has seen of it.
import ./peaks { Peak }

// A swell crosses the widest ocean in less, and a trade wind's would otherwise pile up for months.
const history_kept = 336h

const words: [Str; 26] = [
  "Ada", "Bruno", "Cleo", "Dario", "Edie", "Finn", "Greta", "Hugo", "Ines", "Jonas", "Kaia", "Leo",
  "Mona", "Nico", "Olga", "Pablo", "Quinn", "Rosa", "Sami", "Tess", "Uma", "Vito", "Wren", "Xena",
  "Yuri", "Zoe",
]

pub type Number = Int where it >= 1

// A time and a rank identify a peak. The rank is its position among its reading's peaks.
pub data Sighting { time: Moment, rank: Size, peak: Peak }

pub data Swell {
  number: Number,
  latest: Sighting,
  earlier: List<Sighting> = [],  // oldest first
}

// The words come round again, but the number makes each name different.
pub fn name(number: Number) -> Text { "{words[(number - 1) % words.size]}-{number}" }

pub fn Swell.is_new(self) -> Bool { @earlier.is_empty() }

pub fn Swell.see(edit self, sighting: Sighting) {
  @earlier.retain(past => @latest.time - past.time <= history_kept)
  @earlier.push(@latest)
  @latest = sighting
}

expect name(1) == "Ada-1" and name(26) == "Zoe-26" and name(27) == "Ada-27"
