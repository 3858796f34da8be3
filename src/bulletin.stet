// Writes the forecast for each beach.
import printf
import ./beaches { Beach }
import ./forecast { Days, Line, Waves }
import ./swells { Swell }
import ./tracker { Tracker }
import ./wording

pub fn write(memory: Tracker, coast: [Beach], days: Days) -> Text {
  read_at = memory.read_at else return "No readings yet.\n"
  var text = "Forecast from the reading of {wording.moment(read_at)}\n"
  if coast.is_empty() {
    text += "\nAt the buoy\n" + paragraph(forecast.swells_at(memory, none), read_at, days)
  }

  for beach in coast {
    text += "\n{printf.replace_control_chars(beach.name)}\n"
      + paragraph(forecast.swells_at(memory, beach), read_at, days)
  }

  text
}

fn paragraph(due: [Swell], read_at: Moment, days: Days) -> Text {
  notes = due.filter_map(swell => note_text(swell))
  lines = forecast.lines(due, read_at, days).map(line => line_text(line, not notes.is_empty()))
  notes.join("") + lines.join("")
}

fn note_text(swell: Swell) -> Text? {
  name = swells.name(swell.number)
  match try forecast.note_on(swell) {
    :left_out => "  {name} is left out until its storm is known: last seen as {wording.height_and_period(swell.latest.peak)}\n"
    :may_be_higher => "  {name} may be higher than shown\n"
  }
}

fn line_text(line: Line, has_note: Bool) -> Text {
  when = wording.moment(line.time)
  if line.waves.is_empty() { return "  {when}  nothing forecast from here on\n" }

  hedge = if has_note { "at least " } else { "" }
  "  {when}  {hedge}{wording.tenths(line.total())} m: {listing(line.waves)}\n"
}

fn listing(all: [Waves]) -> Text {
  all
    .map(waves => {
      "{swells.name(waves.number)} {wording.tenths(waves.height)} m at {wording.tenths(waves.period)} s"
    })
    .join(", ")
}
