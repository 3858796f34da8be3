// One swell, and what the buoy has seen of it.
import ./peaks { Peak }

// A swell crosses the widest ocean in less, and a trade wind's would otherwise pile up for months.
const history_kept = 336h

// A swell ends once a working buoy has gone this long without seeing it. However long it's been
// since the reading before, one reading counts for only a third of that, so an outage can't end
// one.
const seconds_to_end = 9 * 3600
const most_seconds_per_miss = 3 * 3600

const words: [Str; 26] = [
  "Ada", "Bruno", "Cleo", "Dario", "Edie", "Finn", "Greta", "Hugo", "Ines", "Jonas", "Kaia", "Leo",
  "Mona", "Nico", "Olga", "Pablo", "Quinn", "Rosa", "Sami", "Tess", "Uma", "Vito", "Wren", "Xena",
  "Yuri", "Zoe",
]

pub type Number = Int where it >= 1

// A time and a rank identify a peak. The rank is its position among its reading's peaks.
pub data Sighting { time: Moment, rank: Size, peak: Peak }

pub fn Sighting.is_same_peak(self, other: Sighting) -> Bool {
  @time == other.time and @rank == other.rank
}

pub data Swell {
  number: Number,
  latest: Sighting,
  earlier: List<Sighting> = [],  // oldest first
  missed_seconds: Int = 0,       // how long a working buoy has looked for it since it was last seen
}

// The words come round again, but the number makes each name different.
pub fn name(number: Number) -> Text { "{words[(number - 1) % words.size]}-{number}" }

pub proof fn names_differ(a: Number, b: Number) {
  require a != b
  claim name(a) != name(b)
}

pub fn Swell.sightings(self) -> List<Sighting> { @earlier + [@latest] }

pub fn Swell.is_new(self) -> Bool { @earlier.is_empty() }

pub fn Swell.has_ended(self) -> Bool {
  claim result == (@missed_seconds >= 9 * 3600)

  @missed_seconds >= seconds_to_end
}

// Notes that a reading didn't show this swell. `gap` is the time since the reading before.
pub fn Swell.miss(edit self, gap: Duration) {
  @missed_seconds += min(gap.seconds(), most_seconds_per_miss)
}

pub fn Swell.see(edit self, sighting: Sighting) {
  @earlier.retain(past => @latest.time - past.time <= history_kept)
  @earlier.push(@latest)
  @latest = sighting
  @missed_seconds = 0
}

expect name(1) == "Ada-1" and name(26) == "Zoe-26" and name(27) == "Ada-27"
