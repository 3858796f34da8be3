#!/bin/sh
# Runs the built program, $PROGRAM, on far more than a buoy sends. It runs in an empty folder.
set -eu

# Four tables of 500 periods by 360 directions, all noise, which has thousands of peaks.
awk 'BEGIN {
  srand(1)
  for (table = 0; table < 4; table++) {
    file = "noise-" table ".csv"
    printf "time,2024-01-01T%02d:00:00Z\nperiod", 3 * table > file
    for (direction = 0; direction < 360; direction++) printf ",%d", direction > file
    for (band = 0; band < 500; band++) {
      printf "\n%.5f", 1 / (0.03 + band * 0.0003) > file
      for (direction = 0; direction < 360; direction++) printf ",%.4f", rand() ^ 3 / 5 > file
    }
    close(file)
  }
}'
"$PROGRAM" read --state noise.json noise-*.csv > out
test "$(grep -c '^Reading of' out)" = 4
test -z "$(grep ' is new' out | cut -d ' ' -f 1 | sort | uniq -d)"
"$PROGRAM" show --state noise.json > out

# With a dead band, they have the same swells whatever else is in that row.
for table in noise-*.csv; do
  sed '250s/,[^,]*$/,MM/' "$table" > "dead-$table"
  sed '250s/,[^,]*/,MM/g' "$table" > "blank-$table"
done
"$PROGRAM" read --state dead.json dead-*.csv > dead
"$PROGRAM" read --state blank.json blank-*.csv > blank
test "$(grep -c '^Reading of' dead)" = 4
cmp dead blank

# Ten days for a thousand beaches, with those swells and then with 200 that have two weeks of hourly
# sightings and a storm.
awk 'BEGIN { print "name,faces"; for (beach = 0; beach < 1000; beach++) print "Beach " beach "," beach % 360 }' > coast.csv
"$PROGRAM" forecast --days 10 --state noise.json --beaches coast.csv > out
test "$(grep -c 'nothing forecast from here on$' out)" = 1000

awk 'BEGIN {
  printf "{\"read_at\":\"2024-01-14T23:00:00Z\",\"names_given\":200,\"swells\":["
  for (swell = 1; swell <= 200; swell++) {
    printf "%s{\"number\":%d,\"earlier\":[", (swell > 1 ? "," : ""), swell
    for (hour = 0; hour < 336; hour++) {
      printf "%s", (hour == 335 ? "],\"latest\":" : hour > 0 ? "," : "")
      printf "{\"time\":\"2024-01-%02dT%02d:00:00Z\",\"rank\":%d,", 1 + hour / 24, hour % 24, swell
      printf "\"peak\":{\"period_ms\":%d,\"direction\":%d,\"height_mm\":2000}}", 7e6 / (250 + hour), swell * 7 % 360
    }
    printf "}"
  }
  print "]}"
}' > storms.json
"$PROGRAM" forecast --days 10 --state storms.json --beaches coast.csv > out
test "$(grep -c '^  2024-01-.* m: ' out)" = 40000

# Most of a year of hourly tables, with one swell that never changes.
awk 'BEGIN {
  for (month = 1; month <= 12; month++) for (day = 1; day <= 28; day++) for (hour = 0; hour < 24; hour++) {
    time = sprintf("2023-%02d-%02dT%02d", month, day, hour)
    file = "year-" time ".csv"
    printf "time,%s:00:00Z\nperiod,0,90,180,270\n9,0,0,0,0\n8,0,0.1,0,0\n7,0,0,0,0\n", time > file
    close(file)
  }
}'
"$PROGRAM" read --state year.json year-*.csv > out
test "$(grep -c '^Ada-1 is steady' out)" = 8063
test "$(wc -c < year.json)" -lt 50000
