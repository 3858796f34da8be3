// Carries the remembered swells forward, to say what a beach gets in the next few days.
import ./beaches { Beach }
import ./outlook
import ./storms { Storm }
import ./swells { Sighting, Swell }
import ./tracker { Tracker }

const line_spacing = 6h
const lines_per_day = 4

// A swell is on a line while it's at least this high and this long.
const lowest_height = 0.1    // meters
const shortest_period = 6.0  // seconds

// This leaves about a third of the height at two thirds of the period, as fading does.
const height_exponent = 2.7

pub type Days = Int where 1 <= it <= 10

// Returns the swells that a beach gets, oldest first. With no beach, it's those at the buoy.
pub fn swells_at(memory: Tracker, beach: Beach?) -> List<Swell> {
  claim every swell in result { memory.swells.has(swell) and is_due_at(swell, beach) }
  claim every swell in memory.swells { result.has(swell) == is_due_at(swell, beach) }
  claim is_oldest_first(result)

  memory.swells.filter(swell => {
    not swell.has_ended() and (beach?.is_facing(swell.latest.peak.direction) else true)
  })
}

// The rule as NOTES.md gives it, apart from the code and its constants.
spec fn is_due_at(swell: Swell, beach: Beach?) -> Bool {
  swell.missed_seconds < 9 * 3600
    and if beach is some(shore) { beaches.is_open_to(shore, swell.latest.peak.direction) }
}

pub spec fn is_oldest_first(due: [Swell]) -> Bool {
  every i in 0..due.size {
    every j in 0..i { due[j].number < due[i].number }
  }
}

// Why a beach may get more of a swell than its lines show.
pub type Note = left_out | may_be_higher

pub fn note_on(swell: Swell) -> Note? {
  claim (result == :left_out) == (storms.estimate(swell) is none)
  claim (result is not none) == is_in_doubt(swell)

  if storms.estimate(swell) is none { return :left_out }
  if outlook.trend(swell) is :building | :partly_measured { :may_be_higher } else { none }
}

pub spec fn is_in_doubt(swell: Swell) -> Bool {
  storms.estimate(swell) is none
    or swell.latest.peak.is_cut_off
    or outlook.trend(swell) is :building
}

// What one swell brings at one time. Nothing is rounded until it's printed.
pub data Waves {
  number: swells.Number,
  height: F64,  // meters
  period: F64,  // seconds
}

pub data Line {
  time: Moment,
  waves: List<Waves>,  // highest first
}

// Swells that cross add their energies, which go by the square of the height.
pub fn Line.total(self) -> F64 { @waves.sum(waves => waves.height * waves.height).sqrt() }

// Takes the swells oldest first. A line that has none of them is the last, since they only shrink.
pub fn lines(due: [Swell], read_at: Moment, days: Days) -> List<Line> {
  proved require is_oldest_first(due)

  // Only these swells are forecast, and only if their storms are known.
  claim every line in result {
    every waves in line.waves {
      any swell in due {
        swell.number == waves.number and storms.estimate(swell) is not none
      }
    }
  }

  claim every line in result { has_no_repeats(line.waves) }

  // The lines go on for all the days that were asked for, unless one has no swell.
  claim 1 <= result.size <= 4 * days
  claim result.size == 4 * days or result[result.size - 1].waves.is_empty()
  claim every i in 0..result.size - 1 { not result[i].waves.is_empty() }

  courses = due.filter_map(swell => course_of(swell))
  var found = List<Line>()
  for step in 1..=lines_per_day * days {
    time = read_at.round_down(line_spacing) + line_spacing * step
    waves = waves_on(courses, time)
    found.push(Line { time, waves })
    if waves.is_empty() { break }
  }

  found
}

spec fn has_no_repeats(all: [Waves]) -> Bool {
  every i in 0..all.size {
    every j in 0..i { all[j].number != all[i].number }
  }
}

fn waves_on(courses: [Course], time: Moment) -> List<Waves> {
  proved require every i in 0..courses.size {
    every j in 0..i { courses[j].number < courses[i].number }
  }

  claim has_no_repeats(result)
  claim every waves in result {
    any course in courses { course.number == waves.number }
  }

  courses
    .map(course => course.waves_at(time))
    .filter(waves => waves.height >= lowest_height and waves.period >= shortest_period)
    .sorted_by(waves => -waves.height)
}

// What a swell's waves are worked out from.
type Course { number: swells.Number, start: Sighting, storm: Storm }

// Returns none if the swell's storm isn't known.
fn course_of(swell: Swell) -> Course? {
  claim (result is none) == (storms.estimate(swell) is none)
  claim if result is some(course) {
    course.number == swell.number and not course.start.peak.is_cut_off
  }

  storm = try storms.estimate(swell)
  start = swell.last_whole_sighting()
    else panic("a storm is worked out from sightings that weren't cut off")
  Course { number: swell.number, start, storm }
}

fn Course.waves_at(self, time: Moment) -> Waves {
  rise = @storm.frequency_rise() * (time - @start.time).float_seconds()
  period = 1.0 / (@start.peak.frequency() + rise)
  share_left = (period * @start.peak.frequency()).pow(height_exponent)
  Waves { number: @number, height: F64(@start.peak.height_mm) / 1000.0 * share_left, period }
}
