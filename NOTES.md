# Notes

## Rules that must always hold
1. No peak is counted in two swells, and none is left out.
2. A swell keeps its name for as long as I follow it.
3. A name that has been retired never comes back.
4. Lost rows or an outage alone never end a swell.
5. I'm not given a storm distance until enough readings show the period falling.
6. A bad table, a repeated table or a crash never spoils what's remembered.
7. No cell of a bad row, filler or not, ever makes a swell or adds to one's height, and a bad row
   never makes the sea higher than the whole table would.
8. A swell is never called building, steady or fading in a reading where its peak is cut off. A peak
   is cut off if it's joined, or if any part of its top, flat or not, is:
   - on a table's first or last row,
   - beside a gap, or a step over 1.8 times as wide as those around it, or
   - in the row next to a bad one, by period and on either side, however close the rows are.
9. A forecast never changes what's remembered, and creates no file.
10. No swell is forecast without a storm distance, after it has ended, at a beach that doesn't face
    it, or twice on one line.
11. A total is never lower than a swell on its line, and always says "at least" when a swell that
    faces that beach is left out or may be higher.
12. A missing swell never takes a peak that could continue one that's been seen in two or more
    readings since, cut off or not, unless that one gets another peak. It may still get some other
    peak itself. There are two exceptions, in which lost rows alone would end it, against rule 4:
    - The other swell has never been seen whole, so it may be the missing one's flank, and no table
      has counted toward the missing one's end.
    - A bad row had joined the two, and no longer does.

## Other rules

### Tables
- Tables are taken in order of time. One that's no newer than the latest reading is skipped, with a
  line that says so. An outage isn't remembered, so a mended table for that time is still taken. A
  table with a row set aside is remembered, so a mended copy of it is skipped.
- A table is refused if it's dated over a day ahead of the clock, lists a period outside 0.1 to
  1,000 s, or adds up to a sea of over 30 m.
- A bad row is checked like any other. A negative energy, a word, the wrong number of cells or a
  repeated period gets the table refused. So does having only one or two rows, bad or not.
- Only an energy can be a filler. A period or a direction of 99 is read as it's written.
- A row whose cells are all empty is skipped wherever it is, in a table or a list of beaches. Line
  numbers in messages still count it. A period with empty cells is a bad row.
- Lost rows are judged by the spacing, and don't make an outage. A table has a gap where one row's
  period is over a quarter longer than the next, if that step is also over three times one beside
  it. No energy is counted in a gap. Any other step counts as at most twice the wider of the two
  beside it.
- Each good row counts for the width that it has in the whole table, and a bad row for nothing. That
  goes for every height, period and direction, and for the limit of 30 m.

### Peaks
- A peak is a swell only if its period is 6 to 30 s and it's at least 0.1 m high.
- Two peaks count as one unless the energy between them dips below 65% of the lower one. That's
  after smoothing, so a dip of a single row has to be to about a third.
- No peak reaches across a gap, including one that's left by setting a bad row aside. A swell's
  flank beside lost rows can show as a new swell.

### Which swell a peak continues
- A peak can continue a swell if it's within 30° and 15% in frequency of where that's expected. One
  close match is chosen over two poor ones, even if that leaves a swell missing and makes another
  peak new.
- A swell keeps its name through an outage if its frequency has risen half to one and a half times
  as fast as its storm predicts. The 15% is on top of that. Until its storm is known, it may stay
  level or rise as fast as if that were 1,000 km away, up to double. No outage is too long, so a
  similar peak can get its name even weeks later.
- A peak that's cut off continues its swell, which is then also looked for where it would be by its
  last peak that wasn't.

### Joined swells
- A swell with no peak is joined to one that reaches across a bad row, if that peak has at least a
  third of its last whole height from its own row outward, from within 30° of its direction. Outward
  is away from the bad row, and any part under 0.1 m counts as nothing. It isn't joined to a swell
  on its own side, or to one that has been measured whole twice since it was last seen.
- Its own row goes by its last sighting that wasn't cut off, moved along its storm's line if it has
  one. If that's the bad row, either row next to it will do.
- If two swells on opposite sides of a bad row are both in a peak, it can continue either of them
  whatever its period, and if a third swell gets it, that one's side doesn't matter.
- Once two joined swells part, a peak that could continue either goes to the one that's expected
  nearer its period.

### Endings
- A swell is "new" in its first reading only, and is reported as ended just once. It's "missing" if
  a reading didn't show it but it hasn't ended yet.
- A table counts toward a swell's end only if it has rows on both sides of the swell's last period,
  or one right on it. They can be at most a quarter of that period apart, or else as far apart as in
  the table that last showed it. The good rows also have to go on without a gap to the shortest
  period that the swell may have fallen to, or else as far as in any table that showed it. If a buoy
  loses such rows for good, the swell stays "missing". A swell from a state file that doesn't record
  its rows needs just the two that are within a quarter, until it's seen.
- A table with a bad row doesn't count toward the end of a swell that:
  - is joined to another.
  - may be in that row, which is anywhere between the rows on either side. That goes by all the
    periods, down to 6 s, that the swell may have by then, without the 15%. Once a table has counted
    toward its end, it goes by just the likeliest: the one that its storm predicts, or its last if
    it has no storm.
  - has no storm, and was last seen in that row or the next on either side. A swell's row is the one
    nearest its period, or in a tie the one nearer the bad row.

### Trends, storms and fading
- A swell is building or fading if its three-hour mean height differs by a tenth from one in the
  last day, or after an outage from its last one. The most recent such difference decides. If
  there's none, it's "steady". This is worked out as if the sightings that were cut off had never
  been made, however long they went on, unless all the earlier ones were cut off.
- A storm's line is fitted to the readings that README.md says count toward a distance. It has to
  explain 70% of the variance, fit better than a single drop between two level periods, give at most
  20,000 km, and date the storm no later than the first of them. So an estimate can be withdrawn.
- A swell has faded when its period has fallen to two thirds of what it was when the swell was
  highest. In a typical storm's spectrum, that's a third of the height. A fading time is given only
  with a storm, and the highest is taken from the sightings within 15% of that storm's line.

### The forecast
- A beach's forecast has the swells that haven't ended, missing ones included, whose last direction
  is in its window, even if that sighting was cut off.
- A forecast has a line for each 00:00, 06:00, 12:00 and 18:00 UTC after the latest reading, four
  for each day. The clock plays no part. The first line with no swell says "nothing forecast from
  here on", and ends its paragraph.
- A swell with a storm is forecast from its last sighting that wasn't cut off. Each second, its
  frequency rises by 9.81 / (4π × its storm's distance in meters), with the distance to the nearest
  kilometer. Its height is that sighting's, times (period / that sighting's period) to the power
  2.7.
- A swell stays on the lines even past its fading time. The highest is first, and the older in a
  tie. The total is the square root of the sum of their squared heights. All of that, and when a
  swell drops out, goes by the heights and periods before they're rounded to be printed.
- A beach's notes come oldest swell first, whether or not the swell is on any line. One whose storm
  is unknown or withdrawn is "left out". Any other "may be higher than shown" if it was building or
  partly measured when it was last seen.
- A name on the command line chooses every beach that has it, ignoring the case of A to Z only. With
  no list, any name is refused. Names are checked before the state file is read, so a wrong one is
  refused even if there are no readings yet.

### The state file
- It's refused if it has a repeated name, a name that it doesn't count as given, a peak that's
  anywhere in two swells' histories, a history that runs backward or repeats a reading, a sighting
  after the latest reading, or a missing time that's negative or longer than the swell has been
  unseen. A peak is known by its reading's time and its rank there, so an edit that gives a copy
  another rank isn't noticed.
