import math { pi }
import ./compass { Bearing }
import ./ocean { hour }
import ./outlook
import ./peaks { Peak }
import ./states
import ./storms
import ./swells { Sighting }

// The forecast as the forecaster works it out by hand. It takes each swell's storm and trend from
// the report's code, and shares nothing else with the program but how names and times are written.
fn by_hand(read_at: Moment, known: [Swell], coast: [Beach], days: Int) -> Text {
  current = known.filter(swell => swell.missed_seconds < 9 * 3600)
  var rows: List<Text> = ["Forecast from the reading of {wording.moment(read_at)}"]
  if coast.is_empty() {
    rows += ["", "At the buoy"] + paragraph_by_hand(read_at, current, days)
  }

  for beach in coast {
    window = beach.window else 60
    open = List.filled_by(2 * window + 1, turn => (beach.faces - window + turn).floor_mod(360))
    due = current.filter(swell => open.has(swell.latest.peak.direction))
    rows += ["", beach.name] + paragraph_by_hand(read_at, due, days)
  }

  rows.join("\n") + "\n"
}

fn paragraph_by_hand(read_at: Moment, due: [Swell], days: Int) -> List<Text> {
  var rows = List<Text>()
  for swell in due {
    peak = swell.latest.peak
    if storms.estimate(swell) is none {
      rows.push(
        "  {swells.name(swell.number)} is left out until its storm is known: last seen as "
          + (if peak.is_cut_off { "at least " } else { "" })
          + size_by_hand(F64(peak.height_mm) / 1000.0, F64(peak.period_ms) / 1000.0)
      )
    } else if peak.is_cut_off or outlook.trend(swell) is :building {
      rows.push("  {swells.name(swell.number)} may be higher than shown")
    }
  }

  hedge = if rows.is_empty() { "" } else { "at least " }
  for minutes in 1..=days * 24 * 60 {
    time = read_at + 1m * minutes
    if time.seconds() % (6 * 3600) != 0 { continue }

    parts = due.filter_map(swell => part_by_hand(swell, time)).sorted_by(part => (-part.0, part.1))
    if parts.is_empty() {
      return rows + ["  {wording.moment(time)}  nothing forecast from here on"]
    }

    total = parts.sum(part => part.0.powi(2)).sqrt().to_fixed(1)
    rows.push("  {wording.moment(time)}  {hedge}{total} m: {parts.map(part => part.2).join(", ")}")
  }

  rows
}

// Returns a swell's height, its number and its part of the line.
fn part_by_hand(swell: Swell, time: Moment) -> (F64, Int, Text)? {
  meters = 1000.0 * F64((try storms.estimate(swell)).distance_km)
  var start = swell.earlier[0]
  for sighting in swell.earlier + [swell.latest] {
    if not sighting.peak.is_cut_off { start = sighting }
  }

  start_period = F64(start.peak.period_ms) / 1000.0
  seconds = F64(time.seconds() - start.time.seconds())
  period = 1.0 / (1.0 / start_period + seconds * 9.81 / (4.0 * pi * meters))
  height = F64(start.peak.height_mm) / 1000.0 * (period / start_period).pow(2.7)
  if height < 0.1 or period < 6.0 { return none }
  (height, swell.number, "{swells.name(swell.number)} {size_by_hand(height, period)}")
}

fn size_by_hand(height: F64, period: F64) -> Text {
  "{height.to_fixed(1)} m at {period.to_fixed(1)} s"
}

// Its waves of 18 s arrive after `travel_hours`.
table Distance | kilometers: F64 | travel_hours: Int {
  near         | 1234.0          | 24
  middling     | 4567.0          | 90
  far          | 12_345.0        | 244
}

// Five sightings give no storm, and a gap of over three days withdraws one.
table History | whole: Int | partial: Int | gap_hours: Int {
  enough      | 7          | 0            | 0
  cut_off     | 6          | 2            | 0
  too_short   | 5          | 0            | 0
  withdrawn   | 7          | 1            | 80
}

table Growth | percent: Int {
  fading     | -6
  steady     | 0
  building   | 6
}

table Absence | hours: Int {
  seen        | 0
  missing     | 8
  ended       | 9
}

type Height = Int where 200 <= it <= 5000

data Plan {
  distance: Distance,
  history: History,
  growth: Growth,
  absence: Absence,
  height_mm: Height,
  direction: Bearing,
}

// Its direction turns in the last sighting, so the ones before it face other beaches.
fn Plan.swell(self, number: Int, read_at: Moment) -> Swell {
  count = @history.whole + @history.partial
  var earlier = List.filled_by(count, index => {
    is_last = index == count - 1
    hours_ago = @absence.hours
      + 3 * (count - 1 - index)
      + if is_last { 0 } else { @history.gap_hours }
    period = ocean.arriving_period(@distance.kilometers, F64(@distance.travel_hours + 3 * index))
    peak = Peak {
      period_ms: (1000.0 * period).to_int() else panic("a period is bounded"),
      direction: if is_last { @direction } else { (@direction + 30) % 360 },
      height_mm: @height_mm * (100 + @growth.percent * index) / 100,
      is_cut_off: index >= @history.whole,
    }

    Sighting { time: read_at - 1h * hours_ago, rank: number, peak }
  })

  latest = earlier.pop() else panic("a swell has a sighting")
  Swell { number, latest, earlier, missed_seconds: 3600 * @absence.hours }
}

type Plans = List<Plan> where it.size <= 6
type Window = Int where 0 <= it <= 180
type Shores = List<(Bearing, Window?)> where it.size <= 4
type Minutes = Int where 0 <= it <= 1440

test "the forecast is the one that's worked out by hand" (
  plans: Plans,
  shores: Shores,
  minutes: Minutes,
  days: Days,
) {
  read_at = hour(0) + 1m * minutes
  known = List.filled_by(plans.size, index => plans[index].swell(index + 1, read_at))
  coast = shores.map(((faces, window)) => Beach { name: "Beach {faces}", faces, window })
  expect write(states.memory(read_at, known), coast, days) == by_hand(read_at, known, coast, days)
}

test "the swells that are drawn for that have the storms and trends that were planned" (
  plan: Plan,
) {
  swell = plan.swell(1, hour(0))
  expect (storms.estimate(swell) is not none) == (plan.history is :enough | :cut_off)
  if plan.history is :enough { expect outlook.trend(swell).words == plan.growth.name }
}

test "a beach's name can't add a line to the forecast" {
  name = "Cove" + each("\n", "\r", "\u{1b}[1E") + "  Ada-1 may be higher than shown"
  text = write(states.memory(hour(0), []), [Beach { name, faces: 270, window: none }], 1)
  expect text.chars.filter(char => char.is_unsafe_to_print() or char == '\n')
    == List.filled(4, '\n')
}
