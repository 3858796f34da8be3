// These tests judge the rules from the printed words alone, as a forecaster would.
import json
import ./ocean { hour }
import ./readings { all_rows }
import ./surveys { Survey }
import ./tracker { Reading }

// Two swells lie in one direction, and their periods fall steadily. The third's stays level.
data Sea { west: Bool, behind_it: Bool, south: Bool }
type Buoy = working(Sea) | lost_rows | down | repeated(Sea)

table Wait | hours: Int {
  short    | 1
  usual    | 3
  long     | 100
}

fn Sea.peaks(self, hours: Int) -> List<Peak> {
  var found = List<Peak>()
  for (is_there, period_ms, direction) in [
    (@west, 17_000 - 100 * (hours % 80), 290),
    (@behind_it, 19_000 - 100 * (hours % 80), 285),
    (@south, 14_000, 190),
  ] {
    if is_there { found.push(Peak { period_ms, direction, height_mm: 1000 }) }
  }

  found
}

// What the reports so far have said of one name.
type Story {
  seen_at: List<Int> = [],  // hours
  misses: Int = 0,          // whole tables since it was last seen
  has_ended: Bool = false,
}

type Forecaster { stories: Map<Text, Story> = Map(), distances: Int = 0 }

fn Forecaster.read(edit self, text: Str, hours: Int, found: [Peak], is_whole: Bool) {
  var awaited = Set.of(@stories.keys().filter(name => not @stories[name].has_ended))
  var unclaimed = found.map(peak => measurements(peak))
  for part in text.split_text("\n\n").list()[1..] {
    (name, some(news)) = part.cut(' ') else panic("a paragraph begins with a name")
    expect awaited.has(name) != news.starts_with("is new")
    expect awaited.has(name) or not @stories.has(name)
    _ = awaited.swap_remove(name)

    edit story = @stories.get_or_insert(name, Story {})
    if unclaimed.find_where(peak => news.contains(": {peak}\n")) is some(index) {
      unclaimed.remove(index)
      story.seen_at.push(hours)
      story.misses = 0
    } else {
      expect news.starts_with("is missing") or news.starts_with("has ended")
      if is_whole { story.misses += 1 }
    }

    if news.contains("has ended") {
      expect is_whole and story.misses >= 3 and hours - story.seen_at[story.seen_at.size - 1] >= 9
      story.has_ended = true
    }

    expect story.has_ended or story.misses < 9
    if news.contains(" km") {
      expect story.seen_at.size >= 6 and hours - story.seen_at[0] >= 12
      expect not news.contains("(190°)")
      @distances += 1
    }
  }

  expect unclaimed.is_empty() and awaited.is_empty()
}

// Saves and reloads the state after each step, as separate runs would.
fn read_reports(steps: [(Wait, Buoy)]) -> Forecaster {
  var memory = Tracker.new(), forecaster = Forecaster {}, hours = 0
  for (wait, buoy) in steps {
    hours += wait.hours
    survey: Survey? = match buoy {
      :working(sea) | :repeated(sea) => Survey { peaks: sea.peaks(hours), rows_ms: all_rows }
      :lost_rows => Survey { peaks: [], rows_ms: [20_000, 19_500, 7000, 6000, 5000] }
      :down => none
    }

    taken_at = if buoy is :repeated(_) { memory.read_at else continue } else { hour(hours) }
    status = memory.observe(Reading { time: taken_at, survey })
    text = outcome(memory, taken_at, status, [])
    match buoy {
      :working(sea) => forecaster.read(text, hours, sea.peaks(hours), true)
      :lost_rows => forecaster.read(text, hours, [], false)
      :down | :repeated(_) => expect text.lines().size == 1 and not text.contains("ended")
    }

    reloaded = json.decode_saved<Tracker>(json.encode(memory))
    expect reloaded == memory
  }

  forecaster
}

test "the reports keep the rules, whatever the sea and the buoy do" (
  lead_in: Sea,
  steps: List<(Wait, Buoy)>,
) {
  // Five readings bring a swell to the brink of having a storm.
  _ = read_reports(List<(Wait, Buoy)>.filled(5, (:usual, :working(lead_in))) + steps)
}

test "a falling swell is given a distance, and ends only once the buoy is whole again" {
  rough = Buoy.working(Sea { west: true, behind_it: false, south: true })
  calm = Buoy.working(Sea { west: false, behind_it: false, south: false })
  buoys = List.filled(7, rough) + [calm, :down, :lost_rows, :lost_rows, :lost_rows, calm, calm]
  forecaster = read_reports(buoys.map(buoy => (Wait.usual, buoy)))
  expect forecaster.distances == 2
  expect forecaster.stories.values().map(story => story.has_ended) == [true, true]
}

test "a beach's name can't add a line to the report" {
  name = "Cove" + each("\n", "\r", "\u{1b}[1E") + "Ada-1 has ended"
  line = beach_line(Peak { period_ms: 14_000, direction: 270, height_mm: 1000 }, [
    Beach { name, faces: 270, window: none },
  ])
  expect line.chars.filter(char => char.is_unsafe_to_print() or char == '\n') == ['\n']
}
