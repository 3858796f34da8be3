import ./ocean { BlankRow }

const heading = "time,2024-01-09T06:00:00Z\nperiod,0,90,180,270\n"
const rows = "20,0,0,0,0\n10,0,0,0,0.25\n5,0,0,0,0\n"

fn spectrum_of(text: Str) -> Spectrum { parse(text).spectrum else panic("the buoy was working") }

test "the height counts each cell by its width in frequency and direction" {
  // The 10 s band runs from 0.075 to 0.15 Hz, and a direction is 90 degrees wide.
  expect spectrum_of(heading + rows).height().is_near(4.0 * (0.25 * 0.075 * 90.0).sqrt(), 1e-9)
  expect parse(heading + rows).time == time.parse("2024-01-09T06:00:00Z")
}

test "rows and columns may come in any order, as a spreadsheet saves them" {
  shuffled = "\u{feff}Time,2024-01-08T22:00:00-08:00,,,\r\nPeriod, 270,180,90,360\r\n"
    + "5,0,0,0,0\r\n\r\n20,0,0,0,0\r\n10, 2.5e-1,0,0,0\r\n"
  expect parse(shuffled) == parse(heading + rows)
}

test "a table with only two good rows, only zeros or no rows is an outage" {
  cell = each("", "MM", "NaN")
  expect parse(heading + rows.replace("20,0", "20,{cell}")).spectrum is none
  expect parse(heading + rows.replace("0.25", "0")).spectrum is none
  expect parse(heading).spectrum is none
}

test "one bad row is set aside, whatever else is in it" {
  cells = each("MM,0,0,0", "0,0,0,nan", "0.5,,0.5,0", "MM,5000,9999,1e308", ",,,")
  period = each(4, 8, 15, 25)
  expect parse(heading + rows + "{period},{cells}\n").spectrum?.height()
    == spectrum_of(heading + rows + "{period},0,0,0,0\n").height()
}

// A row is this many quarters of a second longer than the one before, so some tables have gaps.
data DrawnRow { step: Step, hundredths: [Hundredths; 4] }
type Step = Int where 1 <= it <= 24
type Hundredths = Int where 1 <= it <= 20  // This keeps the sea under 30 m.
type DrawnRows = List<DrawnRow> where 4 <= it.size <= 12

fn table_of(drawn: [DrawnRow], bad_row: Int? = none) -> Text {
  var text = copy heading, period = 4.0
  for index, row in drawn {
    period += F64(row.step) / 4.0
    var cells = row.hundredths.map(hundredths => "{F64(hundredths) / 100.0}")
    if bad_row == index { cells[0] = "MM" }
    text += "{period},{cells.join(",")}\n"
  }

  text
}

test "a bad row takes its own energy from the whole table, and changes no other row's" (
  drawn: DrawnRows,
) {
  whole = spectrum_of(table_of(drawn))
  for bad_row in 0..drawn.size {
    sea = spectrum_of(table_of(drawn, bad_row))
    expect sea.height() < whole.height()

    // The bands run the other way, from the longest period.
    kept = List.filled_by(drawn.size, band => band).filter(band => band != drawn.size - 1 - bad_row)
    expect sea.bands.size == kept.size
    for band, same in kept {
      for direction in 0..4 {
        expect sea.energy(band, direction) == whole.energy(same, direction)
      }
    }
  }
}

test "a table with two bad rows, or one and only zeros, is an outage" {
  expect parse(heading + rows + "8,MM,0,0,0\n4,0,{each("", "MM", "NaN", "99")},0,0\n").spectrum
    is none
  expect parse(heading + rows.replace("0.25", "0") + "8,MM,0.25,0,0\n").spectrum is none
}

test "a bad row is still checked" {
  row = each(
    "8,MM,-0.5,0,0",
    "8,-0.5,MM,0,0",
    "8,MM,0,0,high",
    "8,MM,0,0",
    "8,MM,0,0,0,0",
    "10,MM,0,0,0",
    "0,MM,0,0,0",
  )
  expect parse(heading + rows + "{row}\n") fails BadTable { line: 6, .. }
}

test "the 30 m limit goes by the rows that remain, at their widths in the whole table" {
  // The 10 s band reaches halfway to 7.5 s, so these densities make seas of 29.9 and 30.1 m.
  expect parse(heading + rows.replace("0.25", "14.9") + "7.5,MM,5000,0,0\n").spectrum is not none
  expect parse(heading + rows.replace("0.25", "15.1") + "7.5,MM,0,0,0\n") fails BadTable {
    line: none,
    ..,
  }
}

test "no other number is taken for a filler" {
  cell = each("9", "9.99", "98", "98.999", "99.001", "99.9", "100", "999.9", "9998", "99999")
  text = heading + "1000,0,0,0,0\n999.99,0,0,0,{cell}\n999.98,0,0,0,0\n"
  expect spectrum_of(text).bands[1].densities[3] == cell.to_float()
  expect parse(text.replace(",{cell}\n", ",-{cell}\n")) fails BadTable { line: 4, .. }
}

test "a period or a direction may be 99" {
  sea = spectrum_of(heading.replace("0,90,180,270", "9,99,189,279") + rows + "99,0,0,0,0\n")
  expect sea.directions[1] == 99.0 and sea.bands.size == 4
}

test "a bad cell is refused with its line" {
  (good, bad, line) = each(
    ("06:00:00Z", "06:00:00", 1),
    ("period", "frequency", 2),
    (",270", "", 2),
    (",270", ",200", 2),
    (",270", ",360", 2),
    (",270", ",630", 2),
    ("20,0,", "20,", 3),
    ("20,0,", "0,0,", 3),
    ("0.25", "-0.25", 4),
    ("0.25", "inf", 4),
    ("0.25", "high", 4),
    ("0.25", "0\"", 4),
    ("\n5,", "\n10.0,", 5),
  )
  _ = parse((heading + rows).replace(good, bad)) catch e {
    expect e.line == line
    return
  }

  panic("the table was accepted")
}

test "a table that's empty, too short or impossibly rough is refused" {
  expect parse("") fails BadTable { line: none, .. }
  expect parse(heading + "10,0,0,0,1\n") fails BadTable { line: none, .. }
  expect parse(heading + "10,0,0,0,1\n8,MM,0,0,0\n") fails BadTable { line: none, .. }
  expect parse(heading + rows.replace("0.25", each("998", "1e308"))) fails BadTable {
    line: none,
    ..,
  }
}

test "a sea may be up to 30 m high, and a period from 0.1 to 1,000 s" {
  // These densities make seas of 29.9 and 30.1 m.
  expect parse(heading + rows.replace("0.25", "8.3")) succeeds
  expect parse(heading + rows.replace("0.25", "8.4")) fails BadTable { line: none, .. }

  expect parse(heading + rows + "0.1,0,0,0,0\n1000,0,0,0,0\n") succeeds
  expect parse(heading + rows + "{each("0.099", "1001")},0,0,0,0\n") fails BadTable { line: 6, .. }
}

test "a damaged table is read or refused, and never crashes" (position: u8, new_byte: u8?) {
  var input = copy (heading + rows).bytes
  index = Int(position) % input.size
  if new_byte is some(byte) { input[index] = byte } else { input.truncate(index) }
  _ = parse(input.utf8_lossy()) catch _ {}
}

test "a row beside a gap is no wider than it would be at the end of the table" {
  near = "20,0,0,0,0\n19,0,0,0,0.25\n"
  sea = spectrum_of(heading + near + each("7,0,0,0,0\n", "7,0,0,0,0\n6,0,0,0,0\n"))
  expect sea.bands[1].width.is_near(1.0 / 19.0 - 1.0 / 20.0, 1e-9)
}

test "a row with a gap on each side is as fine as the finest rows" {
  sea = spectrum_of(heading + [20, 19, 12, 6, 5].map(period => "{period},0,0,0,0.1\n").join(""))
  expect sea.bands[2].width.is_near(1.0 / 12.0 * (20.0 / 19.0).ln(), 1e-9)
}

test "periods that were rounded to whole seconds haven't lost rows" {
  periods = [29, 25, 22, 20, 18, 17, 15, 14, 13, 12, 11, 10, 9, 8, 7, 6]
  sea = spectrum_of(heading + periods.map(period => "{period},0,0,0,0.1\n").join(""))
  expect sea.bands.count(band => band.is_at_edge) == 2
}

test "blank rows change nothing but the line numbers, wherever they are" (blanks: List<BlankRow>) {
  text = ocean.with_blank_rows(heading + rows, blanks)
  expect parse(text) == parse(heading + rows)
  expect parse(text.replace("0,0,0,0.25", ",,,")).spectrum is none

  for part in ["time", "period", "10,", "0.25"] {
    expect parse(text.replace(part, "x")) fails BadTable { line, .. }
      and line == ocean.line_with(text, part)
  }
}

test "a row that has energies but no period isn't blank" {
  expect parse(heading + rows + each(",0,0,0,0", ",,,,MM")) fails BadTable { line: 6, .. }
}
