// Makes state files for the tests, with swells that no tables had to be read for.
import json { Json }
import ./swells { Swell }
import ./tracker { Tracker }

data State { read_at: Moment, names_given: Int, swells: List<Swell> }

State is Json

pub fn text(read_at: Moment, known: [Swell]) -> Text {
  json.encode(State { read_at, names_given: known.last()?.number else 0, swells: known })
}

pub fn memory(read_at: Moment, known: [Swell]) -> Tracker {
  json.decode_saved<Tracker>(text(read_at, known))
}
