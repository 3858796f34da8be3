// The forecaster's beaches, and which of them face a swell.
import csv
import ./compass { Bearing }

const usual_window = 60

// What csv.decode trims from a cell. A heading with a line break left on it is another column's.
const padding = ascii_set(" \t")

type Name = Text where not it.is_empty(), "can't be blank"
type Degrees = Int where 0 <= it <= 360
type Window = Int where 0 <= it <= 180

pub data Beach {
  name: Name,
  faces: Degrees,   // the direction that you look in when you look out to sea
  window: Window?,  // how many degrees to either side a swell can come from
}

Beach is csv.Csv

pub fn parse(file: Str) -> List<Beach> fails csv.ParseError | csv.RecordError {
  text = without_blank_rows(file)
  var header = csv.reader(text, ',')
  _ = header.next()
  check_window_heading(header)

  options = csv.RecordOptions { allow_missing: ["window"], trim_cells: true }
  csv.decode<Beach>(with_lower_case_headings(text, header), ',', options)
}

// A spreadsheet saves a blank row as a line of commas. This leaves an empty line in its place,
// which is skipped but still counted.
fn without_blank_rows(text: Str) -> Text fails csv.ParseError {
  var lines = text.split('\n').list(), reader = csv.reader(text, ',')
  while reader.next() {
    if reader.row.all(cell => cell.trim_chars(padding) == "") { lines[reader.line - 1] = "" }
  }

  lines.join("\n")
}

// Unknown columns are skipped, so windows that are headed "windows" would be ignored.
fn check_window_heading(header: csv.Reader) fails csv.RecordError {
  similar = header.row
    .map(cell => copy cell.trim_chars(padding))
    .filter(name => name.lower_ascii().contains("window"))
  if similar.is_empty() or similar.any(name => name.equals_no_case_ascii("window")) { return }

  fail csv.RecordError {
    column: similar.join(", "),
    line: header.line,
    message: "the column of windows has to be headed \"window\"",
  }
}

// The headings may come after blank lines, and one that's in quotes may have line breaks.
fn with_lower_case_headings(text: Str, header: csv.Reader) -> Text {
  last_line = header.line + header.row.sum(cell => cell.count("\n"))
  start = text.split('\n').list().first_items(last_line).join("\n")
  start.lower_ascii() + text[start.size..]
}

pub data NotListed { names: List<Text> }

// Returns the beaches that have these names, in the list's order, or all of them if there are none.
pub fn choose(coast: [Beach], names: [Text]) -> List<Beach> fails NotListed {
  unknown = names.filter(name => not coast.any(beach => beach.is_called(name)))
  if not unknown.is_empty() { fail NotListed { names: unknown } }

  coast.filter(beach => names.is_empty() or names.any(name => beach.is_called(name)))
}

fn Beach.is_called(self, name: Str) -> Bool { @name.equals_no_case_ascii(name) }

// Returns the beaches that are open to a swell from this direction, the most direct first.
pub fn facing(coast: [Beach], direction: Bearing) -> List<Beach> {
  claim every beach in result { coast.has(beach) }
  claim every beach in coast { result.has(beach) == is_open_to(beach, direction) }

  coast.filter(beach => beach.is_facing(direction)).sorted_by(beach => beach.angle_to(direction))
}

pub fn Beach.is_facing(self, direction: Bearing) -> Bool {
  claim result == is_open_to(self, direction)

  @angle_to(direction) <= (@window else usual_window)
}

// The swell is within the window, turning either way from where the beach faces.
pub spec fn is_open_to(beach: Beach, direction: Int) -> Bool {
  window = beach.window else 60
  (direction - beach.faces).floor_mod(360) <= window
    or (beach.faces - direction).floor_mod(360) <= window
}

fn Beach.angle_to(self, direction: Bearing) -> Int {
  compass.angle_between(@faces % 360, direction)
}
