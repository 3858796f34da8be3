// Pairs a reading's peaks with the remembered swells. linking.stet chooses each swell's peak, and
// if the table has a bad row, joins.stet finds the swells that it may have joined.
import ./joins { Join }
import ./linking { Candidate }
import ./peaks { Peak }
import ./surveys { Survey }
import ./swells { Appearance, Sighting, Swell }

pub data Pairing {
  links: List<Size?>,  // the rank of each swell's peak, or none if it has no peak
  joins: List<Join>,
}

pub fn pair(known: [Swell], time: Moment, survey: Survey) -> Pairing {
  claim if survey.bad_row_ms is none { result.joins.is_empty() }

  parts = joins.find_parts(known, time, survey)
  candidates = List.filled_by(known.size, index => {
    Candidate(known[index], time, joins.common_rank(parts, index).map(rank => survey.peaks[rank]))
  })

  links = linking.link(candidates, survey.peaks)
  Pairing { links, joins: joins.find_joins(parts, links, known, time, survey) }
}

// What a reading holds for one remembered swell.
pub type Fate = seen(Appearance) | unseen(is_joined: Bool)

// Takes the swells that were paired, and returns the fate of each.
pub fn Pairing.fates(self, known: [Swell], time: Moment, survey: Survey) -> List<Fate> {
  claim result.size == known.size
  claim every index, fate in result {
    match fate {
      :seen(appearance) =>
        @links[index] is some(rank) and appearance == @appearance(rank, time, survey)
      :unseen(is_joined) => @links[index] is none
        and is_joined == any join in @joins { join.number == known[index].number }
    }
  }

  List<Fate>.filled_by(known.size, index => match @links[index] {
    some(rank) => :seen(@appearance(rank, time, survey))
    none => :unseen(@joins.any(join => join.number == known[index].number))
  })
}

// Returns what the peak of this rank shows of whichever swell gets it.
pub fn Pairing.appearance(self, rank: Size, time: Moment, survey: Survey) -> Appearance {
  joined = @joins.filter(join => join.rank == rank).map(join => join.number)
  found = survey.peaks[rank]

  // It's only partly that swell's if another may be in it.
  peak = Peak { ..found, is_cut_off: found.is_cut_off or not joined.is_empty() }
  Appearance {
    sighting: Sighting { time, rank, peak },
    spacing_ms: survey.spacing_at(peak) else 0,
    reach_ms: survey.reach_from(peak),
    joined,
  }
}
