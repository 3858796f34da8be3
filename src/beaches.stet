// The forecaster's beaches, and which of them face a swell.
import csv
import ./compass { Bearing }

const usual_window = 60

type Name = Text where not it.is_empty(), "can't be blank"
type Degrees = Int where 0 <= it <= 360
type Window = Int where 0 <= it <= 180

pub data Beach {
  name: Name,
  faces: Degrees,   // the direction that you look in when you look out to sea
  window: Window?,  // how many degrees to either side a swell can come from
}

Beach is csv.Csv

pub fn parse(text: Str) -> List<Beach> fails csv.ParseError | csv.RecordError {
  options = csv.RecordOptions { allow_missing: ["window"], trim_cells: true }
  csv.decode<Beach>(with_lower_case_headings(text), ',', options)
}

// Unknown columns are skipped, so windows that are headed "Window" would be ignored.
fn with_lower_case_headings(text: Str) -> Text {
  blank_size = text.size - text.trim_start().size
  end = blank_size + text.trim_start().find_or_end('\n')
  text[..end].lower_ascii() + text[end..]
}

// Returns the beaches that are open to a swell from this direction, the most direct first.
pub fn facing(coast: [Beach], direction: Bearing) -> List<Beach> {
  claim every beach in result { coast.has(beach) }
  claim every beach in coast { result.has(beach) == is_open_to(beach, direction) }

  coast
    .filter(beach => beach.angle_to(direction) <= (beach.window else usual_window))
    .sorted_by(beach => beach.angle_to(direction))
}

// The swell is within the window, turning either way from where the beach faces.
spec fn is_open_to(beach: Beach, direction: Int) -> Bool {
  window = beach.window else 60
  (direction - beach.faces).floor_mod(360) <= window
    or (beach.faces - direction).floor_mod(360) <= window
}

fn Beach.angle_to(self, direction: Bearing) -> Int {
  compass.angle_between(@faces % 360, direction)
}
