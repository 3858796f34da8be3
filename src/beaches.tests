import ./ocean { BlankRow }

fn names_facing(text: Str, direction: Bearing) -> Text {
  facing(parse(text), direction).map(beach => beach.name).join(" ")
}

test "a beach faces what's inside its window, even across north, and the most direct is first" {
  coast = "name,faces,window\nCove,270,20\nPoint,360,\nStrand, 300, 90\n"
  expect names_facing(coast, 280) == "Cove Strand"
  expect names_facing(coast, 290) == "Strand Cove"
  expect names_facing(coast, 291) == "Strand"
  expect names_facing(coast, 30) == "Point Strand"
  expect names_facing(coast, 60) == "Point"
  expect names_facing(coast, 61) == ""
}

test "the window's column may be left out" {
  expect names_facing("name,faces\nCove,270\n", 210) == "Cove"
}

test "a beach with no name or a bad angle is refused" {
  row = each(",270,20", "Cove,west,20", "Cove,361,20", "Cove,-1,20", "Cove,270,181")
  expect parse("name,faces,window\n{row}\n") fails csv.RecordError { line: 2, .. }
}

test "the headings may be in any case" {
  heading = each("name,faces,Window", "Name, FACES, Window ", "\r\nname,faces,WINDOW\r")
  expect names_facing("{heading}\nCove,320,10\nStrand,270,10\n", 270) == "Strand"
}

table Padding | text: Str {
  nothing     | ""
  space       | " "
  tab         | "\t"
  line_break  | "\n"
  fixed_space | "\u{a0}"
  letter      | "s"
  word        | "Swell_"
  unit        | " (°)"
}

table Opening     | text: Str {
  plain           | ""
  blank_line      | "\r\n"
  mark            | "\u{feff}"
  mark_blank_line | "\u{feff}\n"
}

table Neighbor | heading: Str {
  wind         | "wind"
  unnamed      | ""
  two_lines    | "\"Local\nnotes\""
}

test "a heading that mentions a window is used or refused by name, and never ignored" (
  opening: Opening,
  neighbor: Neighbor,
  before: Padding,
  capitals: [Bool; 6],
  after: Padding,
) {
  var heading = copy before.text
  for index, is_capital in capitals {
    heading += (if is_capital { "WINDOW" } else { "window" })[index..index + 1]
  }

  heading += after.text
  text = "{opening.text}name,{neighbor.heading},\"{heading}\",faces\nCove,,10,325\n"
  name = heading.trim_chars(ascii_set(" \t"))
  if name.size == "window".size {
    expect parse(text) == [Beach { name: "Cove", faces: 325, window: 10 }]
  } else {
    expect parse(text) fails csv.RecordError { column, .. } and column == name
  }
}

test "other headings are skipped, even one that mentions a window if there's a window column" {
  expect names_facing("name,faces,wind\nCove,325,10\n", 270) == "Cove"
  expect names_facing("name,window notes,faces,Window\nCove,90,325,10\n", 270) == ""
}

test "blank rows change nothing but the line numbers, wherever they are" (blanks: List<BlankRow>) {
  coast = "name,faces,Window\nCove,325,10\nStrand,270,\n"
  text = ocean.with_blank_rows(coast, blanks)
  expect parse(text) == parse(coast)

  for (good, bad) in [("Window", "Windows"), ("Cove", ""), ("270", "west")] {
    expect parse(text.replace(good, bad)) fails csv.RecordError { line, .. }
      and line == ocean.line_with(text, good)
  }
}

test "a name chooses every beach that has all of it, ignoring the case of A to Z only" {
  coast = parse("name,faces\nCove,1\nÉtang,2\nCOVE,3\nCove End,4\n")
  expect choose(coast, []) == coast
  expect choose(coast, ["cove", "ÉTANG", "Cove"]).map(beach => beach.faces) == [1, 2, 3]
  expect choose(coast, ["étang", "Cove", "End", ""]) fails NotListed { names }
    and names == ["étang", "End", ""]
}
