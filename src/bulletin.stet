// Writes the forecast for each beach.
import printf
import ./beaches { Beach }
import ./forecast { Days, Line, Waves }
import ./storms
import ./swells { Swell }
import ./tracker { Tracker }
import ./wording

pub fn write(memory: Tracker, coast: [Beach], days: Days) -> Text {
  // Below the heading there's one paragraph for each beach, from its own swells, and nothing else.
  claim if memory.read_at is some(read_at) {
    result
      == "Forecast from the reading of {wording.moment(read_at)}\n".bytes
        + if coast.is_empty() {
          "\nAt the buoy\n{paragraph(memory, none, read_at, days)}".bytes
        } else {
          coast.flat_map(
            beach => "\n{printf.replace_control_chars(beach.name)}\n{paragraph(memory, beach, read_at, days)}".bytes
          )
        }
  } else {
    result == "No readings yet.\n"
  }

  read_at = memory.read_at else return "No readings yet.\n"
  var text = "Forecast from the reading of {wording.moment(read_at)}\n"
  if coast.is_empty() {
    text += "\nAt the buoy\n{paragraph(memory, none, read_at, days)}"
  }

  for beach in coast {
    text += "\n{printf.replace_control_chars(beach.name)}\n{paragraph(memory, beach, read_at, days)}"
  }

  text
}

fn paragraph(memory: Tracker, beach: Beach?, read_at: Moment, days: Days) -> Text {
  // The totals are hedged exactly when one of this beach's swells is left out or may be higher.
  spec own = forecast.swells_at(memory, beach)
  spec is_in_doubt = any swell in own { forecast.is_in_doubt(swell) }
  claim result == notes_text(own) + lines_text(forecast.lines(own, read_at, days), is_in_doubt)

  due = forecast.swells_at(memory, beach)
  has_note = due.any(swell => forecast.note_on(swell) is not none)
  notes_text(due) + lines_text(forecast.lines(due, read_at, days), has_note)
}

fn notes_text(due: [Swell]) -> Text {
  claim result == due.flat_map(swell => note_text(swell).bytes)

  var text = ""
  for swell in due { text += note_text(swell) }
  text
}

fn lines_text(lines: [Line], has_note: Bool) -> Text {
  claim result == lines.flat_map(line => line_text(line, has_note).bytes)

  var text = ""
  for line in lines { text += line_text(line, has_note) }
  text
}

fn note_text(swell: Swell) -> Text {
  claim result.is_empty() == not forecast.is_in_doubt(swell)
  claim result.starts_with("  {swells.name(swell.number)} is left out")
    == (storms.estimate(swell) is none)

  note = forecast.note_on(swell) else return ""
  name = swells.name(swell.number)
  match note {
    :left_out => "  {name} is left out until its storm is known: last seen as {wording.height_and_period(swell.latest.peak)}\n"
    :may_be_higher => "  {name} may be higher than shown\n"
  }
}

fn line_text(line: Line, has_note: Bool) -> Text {
  claim result
    == "  {wording.moment(line.time)}  "
      + if line.waves.is_empty() {
        "nothing forecast from here on\n"
      } else if has_note {
        "at least {wording.tenths(line.total())} m: {listing(line.waves)}\n"
      } else {
        "{wording.tenths(line.total())} m: {listing(line.waves)}\n"
      }

  when = wording.moment(line.time)
  if line.waves.is_empty() { return "  {when}  nothing forecast from here on\n" }

  hedge = if has_note { "at least " } else { "" }
  "  {when}  {hedge}{wording.tenths(line.total())} m: {listing(line.waves)}\n"
}

fn listing(all: [Waves]) -> Text {
  all
    .map(waves => {
      "{swells.name(waves.number)} {wording.tenths(waves.height)} m at {wording.tenths(waves.period)} s"
    })
    .join(", ")
}
