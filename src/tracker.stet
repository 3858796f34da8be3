// Follows swells from one reading to the next. This is everything that's remembered.
import ./linking
import ./peaks { Peak }
import ./swells { Sighting, Swell }

pub data Reading { time: Moment, peaks: List<Peak> }

pub type Tracker {
  pub readonly read_at: Moment? = none,  // the time of the latest reading
  pub readonly names_given: Int = 0,
  pub readonly swells: List<Swell> = [],  // oldest first
}

pub fn Tracker.new() -> Tracker { Tracker {} }

pub fn Tracker.is_behind(self, time: Moment) -> Bool {
  if @read_at is some(read_at) { read_at < time } else { true }
}

pub fn Tracker.advance(edit self, reading: Reading) {
  require @is_behind(reading.time)

  links = linking.link(@swells, reading.time, reading.peaks)
  for index, link in links {
    if link is some(rank) { @swells[index].see(reading.sighting(rank)) }
  }

  for rank in 0..reading.peaks.size {
    if links.has(rank) { continue }
    @names_given += 1
    @swells.push(Swell { number: @names_given, latest: reading.sighting(rank) })
  }

  @read_at = reading.time
}

fn Reading.sighting(self, rank: Size) -> Sighting {
  Sighting { time: @time, rank, peak: @peaks[rank] }
}
