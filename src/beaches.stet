// The forecaster's beaches, and which of them face a swell.
import csv
import ./compass { Bearing }

const usual_window = 60

type Name = Text where not it.is_empty(), "can't be blank"
type Degrees = Int where 0 <= it <= 360
type Window = Int where 0 <= it <= 180

pub data Beach {
  name: Name,
  faces: Degrees,   // the direction that you look in when you look out to sea
  window: Window?,  // how many degrees to either side a swell can come from
}

Beach is csv.Csv

pub fn parse(text: Str) -> List<Beach> fails csv.ParseError | csv.RecordError {
  csv.decode<Beach>(text, ',', csv.RecordOptions { allow_missing: ["window"], trim_cells: true })
}

// Returns the beaches that are open to a swell from this direction, the most direct first.
pub fn facing(coast: [Beach], direction: Bearing) -> List<Beach> {
  coast
    .filter(beach => beach.angle_to(direction) <= (beach.window else usual_window))
    .sorted_by(beach => beach.angle_to(direction))
}

fn Beach.angle_to(self, direction: Bearing) -> Int {
  compass.angle_between(@faces % 360, direction)
}
