// A bad row may have been the dip between two swells, which are then measured as one peak.
import ./compass
import ./drifts
import ./flanks { Flank }
import ./linking { Candidate }
import ./peaks { Peak }
import ./surveys { Survey }
import ./swells { Appearance, Number, Sighting, Swell }

// A swell's own rows have gone quiet once they have less than this share of its height.
const quiet_share = 1.0 / 3.0

pub data Pairing {
  links: List<Size?>,  // the rank of each swell's peak, as `linking.link` gives them
  joins: List<Join>,
}

// This swell has no peak of its own, and its waves may be in the one of this rank.
pub data Join { number: Number, rank: Size }

// Gives each swell its peak, and finds those that have none because they're joined to another.
pub fn pair(known: [Swell], time: Moment, survey: Survey) -> Pairing {
  claim if survey.bad_row_ms is none { result.joins.is_empty() }

  parts = find_parts(known, time, survey)
  candidates = List.filled_by(known.size, index => {
    Candidate(known[index], time, common_rank(parts, index).map(rank => survey.peaks[rank]))
  })

  links = linking.link(candidates, survey.peaks)
  bad_row = survey.bad_row() else return Pairing { links, joins: [] }
  var joins = List<Join>()
  for part in parts {
    swell = known[part.index]
    if links[part.index] is not none { continue }
    if links.find(part.rank) is some(owner) {
      // A bad row can only join swells that are on opposite sides of it.
      is_owner_longer = drifts.likeliest_period_ms(known[owner], time) > bad_row.period_ms
      if is_owner_longer == part.is_longer and common_rank(parts, part.index) is none { continue }

      // Otherwise a swell that's long gone would be found in the flank of each one that passes.
      if known[owner].whole_sightings().count(seen => seen.time > swell.latest.time) >= 2 {
        continue
      }
    }

    joins.push_unique(Join { number: swell.number, rank: part.rank })
  }

  Pairing { links, joins }
}

// Returns what the peak of this rank shows of whichever swell gets it.
pub fn Pairing.appearance(self, rank: Size, time: Moment, survey: Survey) -> Appearance {
  joined = @joins.filter(join => join.rank == rank).map(join => join.number)
  found = survey.peaks[rank]

  // It's only partly that swell's if another may be in it.
  peak = Peak { ..found, is_cut_off: found.is_cut_off or not joined.is_empty() }
  Appearance {
    sighting: Sighting { time, rank, peak },
    spacing_ms: survey.spacing_at(peak) else 0,
    reach_ms: survey.reach_from(peak),
    joined,
  }
}

pub fn Pairing.has_joined(self, swell: Swell) -> Bool {
  @joins.any(join => join.number == swell.number)
}

// The swell at this position may be the longer or the shorter side of the peak of this rank.
type Part { index: Size, rank: Size, is_longer: Bool }

fn Part.is_across_from(self, other: Part) -> Bool {
  @rank == other.rank and @index != other.index and @is_longer != other.is_longer
}

// Returns the rank of the peak that this swell may have in common with one across the bad row.
fn common_rank(parts: [Part], index: Int) -> Size? {
  parts.last_where(
    part => part.index == index and parts.any(other => part.is_across_from(other))
  )?.rank
}

fn find_parts(known: [Swell], time: Moment, survey: Survey) -> List<Part> {
  bad_row = survey.bad_row() else return []
  var parts = List<Part>()
  for index, swell in known {
    // A joined peak has neither swell's period or height.
    last = (swell.last_whole_sighting() else swell.latest).peak
    own_ms = bad_row.row_nearest(drifts.likeliest_period_ms(swell, time))
    for straddle in survey.straddles {
      for flank in straddle.flanks {
        // The rows nearer the bad one are left out, since they have the other swell's flank.
        is_own =
          flank.row_ms == own_ms or (own_ms == bad_row.period_ms and bad_row.touches(flank.row_ms))
        if is_own and may_be_waves_of(flank, last) {
          parts.push(Part {
            index,
            rank: straddle.rank,
            is_longer: flank.row_ms > bad_row.period_ms,
          })
        }
      }
    }
  }

  parts
}

fn may_be_waves_of(flank: Flank, peak: Peak) -> Bool {
  F64(flank.height_mm) >= quiet_share * F64(peak.height_mm)
    and F64(compass.angle_between(flank.direction, peak.direction)) <= linking.direction_tolerance
}
