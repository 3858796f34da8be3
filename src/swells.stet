// One swell, and what the buoy has seen of it.
import ./peaks { Peak }

// A swell crosses the widest ocean in less, and a trade wind's would otherwise pile up for months.
const history_kept = 336h

// A swell ends once a working buoy has gone this long without seeing it. However long it's been
// since the reading before, one reading counts for only a third of that, so an outage can't end
// one.
const seconds_to_end = 9 * 3600
const most_seconds_per_miss = 3 * 3600

const words: [Str; 26] = [
  "Ada", "Bruno", "Cleo", "Dario", "Edie", "Finn", "Greta", "Hugo", "Ines", "Jonas", "Kaia", "Leo",
  "Mona", "Nico", "Olga", "Pablo", "Quinn", "Rosa", "Sami", "Tess", "Uma", "Vito", "Wren", "Xena",
  "Yuri", "Zoe",
]

pub type Number = Int where it >= 1

// A time and a rank identify a peak. The rank is its position among its reading's peaks.
pub data Sighting { time: Moment, rank: Size, peak: Peak }

pub fn Sighting.is_same_peak(self, other: Sighting) -> Bool {
  @time == other.time and @rank == other.rank
}

// A sighting, with all that its swell remembers of that reading's table.
pub data Appearance {
  sighting: Sighting,
  spacing_ms: Size,      // how far apart the rows around the peak are, or 0 if there are none
  reach_ms: Size,        // the shortest period that the rows go down to from the peak
  joined: List<Number>,  // the swells that a bad row may have joined to the peak
}

pub data Swell {
  number: Number,
  latest: Sighting,
  earlier: List<Sighting> = [],  // oldest first
  missed_seconds: Int = 0,       // how long a working buoy has looked for it since it was last seen
  spacing_ms: Size = 0,          // how far apart the rows around it were, when it was last seen
  reach_ms: Size = 30_000,       // the furthest that the rows went below it, whenever it was seen

  // The newest whole sighting that cut-off ones have pushed out of `earlier`. Weeks of lost rows
  // would otherwise leave no whole height for the trend to start from.
  displaced: Sighting? = none,

  // The swells that a bad row may have joined to its latest peak (joins.stet).
  joined: List<Number> = [],
}

pub fn Swell.new(number: Number, take first: Appearance) -> Swell {
  Appearance { sighting, spacing_ms, reach_ms, joined } = take first
  Swell { number, latest: sighting, spacing_ms, reach_ms, joined }
}

// The words come round again, but the number makes each name different.
pub fn name(number: Number) -> Text { "{words[(number - 1) % words.size]}-{number}" }

pub proof fn names_differ(a: Number, b: Number) {
  require a != b
  claim name(a) != name(b)
}

pub fn Swell.sightings(self) -> List<Sighting> {
  // A storm's evidence is counted in these, so none may be repeated or made up.
  claim result.size == @earlier.size + 1 and result[..@earlier.size] == @earlier
  claim result.last() == @latest

  @earlier + [@latest]
}

// Returns its sightings as if those that were cut off had never been made, oldest first.
pub fn Swell.whole_sightings(self) -> List<Sighting> {
  kept = @sightings().filter(sighting => not sighting.peak.is_cut_off)
  if @displaced is some(oldest) { [oldest] + kept } else { kept }
}

pub fn Swell.last_whole_sighting(self) -> Sighting? {
  if not @latest.peak.is_cut_off { return @latest }
  @earlier.last_where(past => not past.peak.is_cut_off) else @displaced
}

// Each sighting is later than the one before, so no reading is counted twice.
pub spec fn Swell.is_in_order(self) -> Bool {
  (every past in @earlier { past.time < @latest.time })
    and (every i in 1..@earlier.size { @earlier[i - 1].time < @earlier[i].time })
    and if @displaced is some(oldest) { oldest.time < @latest.time }
}

// The proofs need the order of every two sightings, which would be slow to test as a file is read.
proof fn all_in_order(run: [Sighting]) {
  claim if every i in 1..run.size { run[i - 1].time < run[i].time } {
    every i in 0..run.size {
      every j in 0..i { run[j].time < run[i].time }
    }
  }

  if run.size > 0 { all_in_order(run[..run.size - 1]) }
}

pub spec fn Swell.has_peak(self, sighting: Sighting) -> Bool {
  (@latest.time == sighting.time and @latest.rank == sighting.rank)
    or any past in @earlier { past.time == sighting.time and past.rank == sighting.rank }
}

pub spec fn Swell.is_apart_from(self, other: Swell) -> Bool {
  not other.has_peak(@latest) and every past in @earlier { not other.has_peak(past) }
}

// This runs on every two swells as the state file is read, so it uses a binary search.
pub fn Swell.shares_a_peak_with(self, other: Swell) -> Bool {
  claim if other.is_in_order() { result == not @is_apart_from(other) }

  other.finds_peak(@latest) or @earlier.any(past => other.finds_peak(past))
}

fn Swell.finds_peak(self, sighting: Sighting) -> Bool {
  claim if @is_in_order() { result == @has_peak(sighting) }

  index = @earlier.partition_point(past => past.time < sighting.time)
  (if index < @earlier.size { @earlier[index] } else { @latest }).is_same_peak(sighting)
}

pub fn Swell.is_new(self) -> Bool { @earlier.is_empty() }

pub fn Swell.has_ended(self) -> Bool {
  claim result == (@missed_seconds >= 9 * 3600)

  @missed_seconds >= seconds_to_end
}

// Notes that a table counts toward this swell's end, as endings.stet decides. `gap` is the time
// since the reading before.
pub fn Swell.miss(edit self, gap: Duration) {
  @missed_seconds += min(gap.seconds(), most_seconds_per_miss)
}

pub fn Swell.see(edit self, take appearance: Appearance) {
  claim if (old self).is_in_order() and old @latest.time < old appearance.sighting.time {
    @is_in_order()
  }

  proof all_in_order(@earlier)
  kept_from = @latest.time - history_kept
  @displaced = if @latest.peak.is_cut_off {
    @earlier.last_where(past => past.time < kept_from and not past.peak.is_cut_off) else @displaced
  } else {
    none
  }

  @earlier.retain(past => past.time >= kept_from)
  @earlier.push(@latest)
  @latest = appearance.sighting
  @missed_seconds = 0
  @spacing_ms = appearance.spacing_ms
  @reach_ms = min(@reach_ms, appearance.reach_ms)
  @joined = take appearance.joined
}

expect name(1) == "Ada-1" and name(26) == "Zoe-26" and name(27) == "Ada-27"
