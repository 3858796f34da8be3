// Follows swells from one reading to the next. This is everything that's remembered.
import json { Json }
import ./linking
import ./peaks { Survey }
import ./swells { Sighting, Swell }

pub data Reading {
  time: Moment,
  survey: Survey?,  // This is none if the buoy was down.
}

pub type Outcome = followed | outage | too_old

pub type Tracker {
  // The time of the latest reading from a working buoy.
  pub readonly read_at: Moment?,
  pub readonly names_given: Int,
  // Oldest first. A swell that has ended stays until the next reading, so that it can be reported.
  pub readonly swells: List<Swell>,
}

pub Tracker is Json { is_saved = true }

pub fn Tracker.new() -> Tracker { Tracker { read_at: none, names_given: 0, swells: [] } }

pub fn Tracker.observe(edit self, reading: Reading) -> Outcome {
  if @read_at is some(read_at) and reading.time <= read_at { return :too_old }
  survey = reading.survey else return :outage
  @advance(reading.time, survey)
  :followed
}

fn Tracker.advance(edit self, time: Moment, survey: Survey) {
  gap = time - (@read_at else time)
  @read_at = time
  @swells.retain(swell => not swell.has_ended())

  links = linking.link(@swells, time, survey.peaks)
  for index, link in links {
    edit swell = @swells[index]
    if link is some(rank) {
      swell.see(Sighting { time, rank, peak: survey.peaks[rank] })
    } else if survey.covers(swell.latest.peak) {
      swell.miss(gap)
    }
  }

  for rank, peak in survey.peaks {
    if links.has(rank) { continue }
    @names_given += 1
    @swells.push(Swell { number: @names_given, latest: Sighting { time, rank, peak } })
  }
}
