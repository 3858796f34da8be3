// A bad row may have been the dip between two swells, which are then measured as one peak. That's
// followed in three stages:
// - Before peaks are linked to swells, a Part says that a swell may be one side of a peak. If two
//   swells are its opposite sides, it's their common peak, and can be linked to either.
// - After that, a Join says that a swell with a Part got no peak, and is taken to be in that one.
// - `Swell.joined` remembers a peak's Joins until its swell is next seen, so that linking.stet can
//   tell when they've parted. Only this is saved.
import ./compass
import ./drifts
import ./flanks { Flank }
import ./linking
import ./peaks { Peak }
import ./surveys { Survey }
import ./swells { Number, Swell }

// A swell's own rows have gone quiet once they have less than this share of its height.
const quiet_share = 1.0 / 3.0

// The swell at this position may be the longer or the shorter side of the peak of this rank.
pub type Part { index: Size, rank: Size, is_longer: Bool }

// This swell has no peak of its own, and its waves may be in the one of this rank.
pub data Join { number: Number, rank: Size }

pub fn find_parts(known: [Swell], time: Moment, survey: Survey) -> List<Part> {
  bad_row = survey.bad_row() else return []
  var parts = List<Part>()
  for index, swell in known {
    // A joined peak has neither swell's period or height.
    last = (swell.last_whole_sighting() else swell.latest).peak
    own_ms = bad_row.row_nearest(drifts.likeliest_period_ms(swell, time))
    for straddle in survey.straddles {
      for flank in straddle.flanks {
        // The rows nearer the bad one are left out, since they have the other swell's flank.
        is_own =
          flank.row_ms == own_ms or (own_ms == bad_row.period_ms and bad_row.touches(flank.row_ms))
        if is_own and may_be_waves_of(flank, last) {
          is_longer = flank.row_ms > bad_row.period_ms
          parts.push(Part { index, rank: straddle.rank, is_longer })
        }
      }
    }
  }

  parts
}

fn may_be_waves_of(flank: Flank, peak: Peak) -> Bool {
  F64(flank.height_mm) >= quiet_share * F64(peak.height_mm)
    and F64(compass.angle_between(flank.direction, peak.direction)) <= linking.direction_tolerance
}

// Returns the rank of the peak that this swell may have in common with one across the bad row.
pub fn common_rank(parts: [Part], index: Int) -> Size? {
  common = parts.last_where(part => {
    part.index == index and parts.any(other => part.is_across_from(other))
  })

  common?.rank
}

fn Part.is_across_from(self, other: Part) -> Bool {
  @rank == other.rank and @index != other.index and @is_longer != other.is_longer
}

// Takes the rank of each swell's peak, and finds the swells that have none because they're joined.
pub fn find_joins(
  parts: [Part],
  links: [Size?],
  known: [Swell],
  time: Moment,
  survey: Survey,
) -> List<Join> {
  bad_ms = survey.bad_row_ms else return []
  var joins = List<Join>()
  for part in parts {
    swell = known[part.index]
    if links[part.index] is not none { continue }
    if links.find(part.rank) is some(owner) {
      // A bad row can only join swells that are on opposite sides of it.
      is_owner_longer = drifts.likeliest_period_ms(known[owner], time) > bad_ms
      if is_owner_longer == part.is_longer and common_rank(parts, part.index) is none { continue }

      // Otherwise a swell that's long gone would be found in the flank of each one that passes.
      if known[owner].whole_sightings().count(seen => seen.time > swell.latest.time) >= 2 {
        continue
      }
    }

    joins.push_unique(Join { number: swell.number, rank: part.rank })
  }

  joins
}
