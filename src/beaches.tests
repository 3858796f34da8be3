fn names_facing(text: Str, direction: Bearing) -> Text {
  facing(parse(text), direction).map(beach => beach.name).join(" ")
}

test "a beach faces what's inside its window, even across north, and the most direct is first" {
  coast = "name,faces,window\nCove,270,20\nPoint,360,\nStrand, 300, 90\n"
  expect names_facing(coast, 280) == "Cove Strand"
  expect names_facing(coast, 290) == "Strand Cove"
  expect names_facing(coast, 291) == "Strand"
  expect names_facing(coast, 30) == "Point Strand"
  expect names_facing(coast, 60) == "Point"
  expect names_facing(coast, 61) == ""
}

test "the window's column may be left out" {
  expect names_facing("name,faces\nCove,270\n", 210) == "Cove"
}

test "a beach with no name or a bad angle is refused" {
  row = each(",270,20", "Cove,west,20", "Cove,361,20", "Cove,-1,20", "Cove,270,181")
  expect parse("name,faces,window\n{row}\n") fails csv.RecordError { line: 2, .. }
}

test "the headings may be in any case" {
  heading = each("name,faces,Window", "Name, FACES, Window ", "\r\nname,faces,WINDOW\r")
  expect names_facing("{heading}\nCove,320,10\nStrand,270,10\n", 270) == "Strand"
}
