// Carries the remembered swells forward, to say what a beach gets in the next few days.
import ./beaches { Beach }
import ./outlook
import ./storms { Storm }
import ./swells { Sighting, Swell }
import ./tracker { Tracker }

const line_spacing = 6h
const lines_per_day = 4

// A swell is on a line while it's at least this high and this long.
const lowest_height = 0.1    // meters
const shortest_period = 6.0  // seconds

// This leaves about a third of the height at two thirds of the period, as fading does.
const height_exponent = 2.7

pub type Days = Int where 1 <= it <= 10

// Returns the swells that a beach gets, oldest first. With no beach, it's those at the buoy.
pub fn swells_at(memory: Tracker, beach: Beach?) -> List<Swell> {
  memory.swells.filter(swell => {
    not swell.has_ended() and (beach?.is_facing(swell.latest.peak.direction) else true)
  })
}

// Why a beach may get more of a swell than its lines show.
pub type Note = left_out | may_be_higher

pub fn note_on(swell: Swell) -> Note? {
  if storms.estimate(swell) is none { return :left_out }
  if outlook.trend(swell) is :building | :partly_measured { :may_be_higher } else { none }
}

// What one swell brings at one time. Nothing is rounded until it's printed.
pub data Waves {
  number: swells.Number,
  height: F64,  // meters
  period: F64,  // seconds
}

pub data Line {
  time: Moment,
  waves: List<Waves>,  // highest first
}

// Swells that cross add their energies, which go by the square of the height.
pub fn Line.total(self) -> F64 { @waves.sum(waves => waves.height * waves.height).sqrt() }

// Takes the swells oldest first. A line that has none of them is the last, since they only shrink.
pub fn lines(due: [Swell], read_at: Moment, days: Days) -> List<Line> {
  courses = due.filter_map(swell => course_of(swell))
  var found = List<Line>()
  for step in 1..=lines_per_day * days {
    time = read_at.round_down(line_spacing) + line_spacing * step
    waves = waves_on(courses, time)
    found.push(Line { time, waves })
    if waves.is_empty() { break }
  }

  found
}

fn waves_on(courses: [Course], time: Moment) -> List<Waves> {
  courses
    .map(course => course.waves_at(time))
    .filter(waves => waves.height >= lowest_height and waves.period >= shortest_period)
    .sorted_by(waves => -waves.height)
}

// What a swell's waves are worked out from.
type Course { number: swells.Number, start: Sighting, storm: Storm }

// Returns none if the swell's storm isn't known.
fn course_of(swell: Swell) -> Course? {
  claim (result is none) == (storms.estimate(swell) is none)
  claim if result is some(course) {
    course.number == swell.number and not course.start.peak.is_cut_off
  }

  storm = try storms.estimate(swell)
  start = swell.sightings().last_where(sighting => not sighting.peak.is_cut_off)
    else panic("a storm is worked out from sightings that weren't cut off")
  Course { number: swell.number, start, storm }
}

fn Course.waves_at(self, time: Moment) -> Waves {
  rise = @storm.frequency_rise() * (time - @start.time).float_seconds()
  period = 1.0 / (@start.peak.frequency() + rise)
  share_left = (period * @start.peak.frequency()).pow(height_exponent)
  Waves { number: @number, height: F64(@start.peak.height_mm) / 1000.0 * share_left, period }
}
