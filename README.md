# swells

Recognizes the same ocean swells in successive buoy readings. Each swell keeps its name, and its
falling period shows how far away its storm was, when it blew, and when the swell will fade. From
that, it forecasts each beach for the next few days.

## Running it
Build it with `stet build -o tmp/swells`. Then run it on each new table, or on several to catch up.
The ones in examples/ are made up, and cover two days:

    tmp/swells read --beaches examples/beaches.csv examples/buoy/*.csv
    tmp/swells show --beaches examples/beaches.csv

`read` prints a report for each table, and `show` prints the latest one again:

    Reading of 2024-01-10 18:00 UTC

    Ada-1 has ended: last seen 2024-01-09 18:00 UTC

    Bruno-2 is fading: 1.6 m at 11.8 s from WNW (298°)
      Storm:   about 4,200 km away, on 2024-01-05
      Fades:   around 2024-01-11 22:00 UTC, when the period is down to 9.7 s
      Beaches: North Cove, Long Strand

    Cleo-3 is building: 1.1 m at 16.8 s from SSW (208°)
      Storm:   about 9,900 km away, on 2024-01-02
      Fades:   not before 2024-01-15 03:00 UTC, when the period is down to 11.2 s
      Beaches: Harbor Wall, Long Strand

    Dario-4 is new: 0.4 m at 20.2 s from W (273°)
      Storm:   unknown until enough readings show the period falling
      Beaches: Long Strand

If a table ends, has lost rows or has a bad row right beside a swell's peak, the buoy saw only part
of that swell. Its height is then "at least" so much, even when it's new, it has no trend, and a
fading time that's still to come says "not before":

    Ada-1 is partly measured: at least 0.4 m at 15.0 s from W (270°)

Swells are remembered in swells.json, or in the file that `--state` names. Keep one for each buoy.
Without it, the names start again from Ada-1.

The exit code is 1 if the state file can't be read or saved, and 2 for a bad table, beach list or
argument. It's 3 if the report or the forecast couldn't be written, and any readings are still
saved.

A missing swell doesn't take a peak that could continue one that's been seen twice since, unless
that one gets another peak. NOTES.md has two exceptions, which keep lost rows from ending a swell.

Following swells has these limits:
- A swell that has only been seen in short tables can be ended by equally short ones, since rows
  that were lost can't be told from rows that the buoy never had.
- Rows that are lost next to a table's first or last row may go unnoticed.
- Two swells 50° apart can be joined as their periods cross.
- Rows 2 s apart can give a storm far too near after a long outage.

## The forecast
`swells forecast [--days N] [BEACH...]` carries the remembered swells forward from the latest
reading, for 1 to 10 days, or 3 if that's left out. It takes `--state` and `--beaches` as `show`
does, and changes nothing. Names choose beaches from the list, and without them it does every beach.
If there's no list or an empty one, it does all the swells together, "At the buoy".

    tmp/swells forecast --beaches examples/beaches.csv --days 1 "long strand" "north cove"

Each line gives the total height, and then each swell that's still at least 0.1 m and 6 s:

    Forecast from the reading of 2024-01-10 18:00 UTC

    Long Strand
      Cleo-3 may be higher than shown
      Dario-4 is left out until its storm is known: last seen as 0.4 m at 20.2 s
      2024-01-11 00:00 UTC  at least 1.7 m: Bruno-2 1.4 m at 11.3 s, Cleo-3 1.0 m at 16.3 s
      2024-01-11 06:00 UTC  at least 1.6 m: Bruno-2 1.3 m at 10.8 s, Cleo-3 0.9 m at 15.9 s
      2024-01-11 12:00 UTC  at least 1.4 m: Bruno-2 1.1 m at 10.4 s, Cleo-3 0.9 m at 15.5 s
      2024-01-11 18:00 UTC  at least 1.3 m: Bruno-2 1.0 m at 9.9 s, Cleo-3 0.8 m at 15.1 s

    North Cove
      2024-01-11 00:00 UTC  1.4 m: Bruno-2 1.4 m at 11.3 s
      2024-01-11 06:00 UTC  1.3 m: Bruno-2 1.3 m at 10.8 s
      2024-01-11 12:00 UTC  1.1 m: Bruno-2 1.1 m at 10.4 s
      2024-01-11 18:00 UTC  1.0 m: Bruno-2 1.0 m at 9.9 s

It has these limits:
- Heights are offshore, as the buoy would measure them, and not those of the surf on the beach.
- Swells that haven't arrived at the buoy aren't in it, and nor are those whose storm isn't known.
  So "nothing forecast from here on" doesn't mean a flat sea.
- It doesn't say how high a building swell will get. Every swell is shown shrinking from its last
  whole sighting, and one that was building or partly measured "may be higher than shown".

## A buoy table
A table is a CSV file with the reading's time, the directions that waves come from, and then a row
for each period in seconds:

    time,2024-01-09T06:00:00Z
    period,0,90,180,270
    16,0,0,0,0
    14,0,0,0,0.25
    12,0,0,0,0

A cell is spectral density, in m²/Hz/degree. There have to be three or more periods, and four or
more directions that are evenly spaced around the compass, each in any order. A swell tells of its
storm only while the table has rows on both sides of its peak.

A cell is missing if it's empty, `MM`, `NaN` or a filler, and that makes its row a bad row. If a
table has just one, that whole row is set aside and the rest is an ordinary reading:
- Each remaining row counts for the width that it has in the whole table, and the bad row for
  nothing. That goes for every height, period and direction, and for the limit of 30 m.
- A peak whose top is in the next row, by period and on either side, is cut off.
- Swells are new, missing and ended as usual, except that the table doesn't count toward the end of
  one that the bad row may be hiding. That includes one with no storm that was last seen in the next
  row, on either side. While a band stays dead, such a swell can stay "missing". When tables are
  many hours apart, a dead band several rows away can keep one missing, since its period may have
  fallen that far.
- A peak that reaches across the bad row may be two swells. One of them gets it and is partly
  measured. The other is missing, and the table doesn't count toward its end. The rule is below.
- The reading is remembered, so a mended copy of the table is skipped.
- The row is still checked. A negative energy, a word, the wrong number of cells or a repeated
  period gets the table refused.

A table counts as an outage if it has no rows, only zeros, or two or more bad rows. It's also one if
setting a row aside leaves fewer than three, or only zeros.

A swell with no peak is taken to be joined to one that reaches across the bad row, if that peak has
at least a third of its last whole height from its own row outward, from within 30° of its
direction. Outward is away from the bad row. It isn't joined to a swell on its own side, or to one
that has been measured whole twice since it was last seen.

A table can't always settle this, so the rule can be wrong both ways:
- A swell that has gone stays missing, and its neighbor partly measured, while that neighbor's flank
  is high enough to pass for it.
- One that fades to under a third while it's joined is taken to have gone. So is one that's almost
  all in the bad row. Its neighbor may then be "building", as it may if the two were never seen
  apart.
- A joined peak's "at least" is the height of both swells, and can move a fading time.
- Two swells that aren't joined can still pass a row from one to the other, and that can change
  their trends.

The fillers are 99, 999 and 9999, however they're written, and with or without a minus sign. Any
other number is taken for a measurement, so a buoy that writes 99.9 or 999.9 for a missing one can
still show a false swell.

## Beaches
These come from beaches.csv if there is one, or from the file that `--beaches` names:

    name,faces,window
    North Cove,325,35
    Harbor Wall,190,

`faces` is the direction out to sea, and `window` is how many degrees to either side a swell can
come from, or 60 if it's left out. The beach that faces a swell most directly is listed first. The
headings may be in any case, and other columns are ignored. But a list that has no `window` column
is refused if a heading contains that word, as `windows` does.

## What's proved
The proofs take five judgments as given, and those are only tested: what a table's peaks are, which
of them are cut off, which swells each could continue, whether lost or bad rows may be hiding a
swell, and whether a bad row has joined two. So it isn't proved that a name stays with the same
waves, that lost or bad rows never end a swell, or that a swell next to a bad row gets no trend.

Of a table, once its bad rows have been found:
- Nothing is measured if two or more rows are bad, or fewer than three are good. Otherwise each row
  that's measured is a good row, with only its own energies.

Of following the swells:
- Every peak goes to a swell, and every new sighting is one of that reading's peaks. No two swells
  have the same peak, now or earlier, and a swell has at most one sighting from each reading.
- When peaks are paired with swells, none is left without a peak while one that could continue it
  goes to a swell last seen before its own last two sightings. That leaves out the two exceptions in
  NOTES.md, and telling when they apply is only tested. The pairing is done again until this holds.
- A sighting is marked as cut off exactly if its peak was found so, or is judged to be joined.
- A swell stays in the list, under the same name, until it has ended.
- A new swell gets a name that was never given before, and an ended one never comes back.
- An outage changes nothing, and nor does a table that's no newer than the latest reading.
- A swell ends exactly when it has been missed for nine hours. A table that gives it no peak counts
  for the time since the reading before, up to three hours, so that takes at least three readings.
- A table doesn't count toward a swell's end if it has no rows close around the swell's last period
  (see NOTES.md), or if it's judged that lost rows or a bad row may be hiding the swell, or that a
  bad row has joined it to another. Every other table that misses it does count.
- Lost rows are judged against the table that went furthest toward short periods, of all those that
  showed the swell.
- A storm is worked out only from the swell's latest run of readings, which goes back at most two
  weeks and has no gap of over three days. Peaks that are marked as cut off are left out. The rest
  are six or more readings over twelve hours or more, in which the period fell at least four times,
  however slightly, and by at least half a second in all. The storm is dated no later than the first
  of them.
- The beaches found for a swell are exactly those whose window it's in.

Of what's printed and saved:
- A report has one paragraph for each swell. It begins with the name and "has ended" exactly when
  the swell has ended by the rules above. For a swell in that reading, the storm's line gives a
  distance exactly when there's an estimate, and otherwise says that it's unknown.
- A swell whose peak in that reading is marked as cut off is "new" or "partly measured", with a
  height of "at least" so much. It's never called building, steady or fading.
- A swell's line of beaches is made from exactly those whose window its direction is in, and says
  that none face it if there are none. Writing out their names is only tested.
- Apart from help and forecasts, nothing else goes to standard output but a line for each outage or
  skipped table.
- Reports on new tables are printed only after the state file has been updated. It's never updated
  once a table or the beach list has been refused.
- The text that's saved for a state passes the next run's checks, and is read back as that state.

Of a forecast:
- It changes no file and creates none.
- It has one paragraph for each beach that it's given, or one for the buoy if there are none. That's
  made from exactly the swells that haven't ended and whose last direction is in the beach's window.
- A line has only those swells, none without a storm distance, and none twice. Which of them are
  still high and long enough to be on it is only tested, as is writing them out.
- There are four lines for each day, unless one has no swell, which is then the last.
- Each of those swells has a note exactly when it has no storm, its last peak is marked as cut off
  or its trend is building. It's "left out" exactly when it has no storm. The totals say "at least"
  exactly when there's a note.

The claims about results are for calls that return. It isn't proved that the program never panics,
or that the pairing always settles.

## What's checked on each run
The state file is refused if it has a repeated name, a name that it doesn't count as given, a peak
that's anywhere in two swells' histories, a history that runs backward or repeats a reading, a
sighting after the latest reading, or a missing time that's negative or longer than the swell has
been unseen. A peak is known by its reading's time and its rank there, so an edit that gives a copy
another rank isn't noticed. Nor is an older state file that's put back.

## What's only tested
- Reading a table or a list of beaches, with their blank rows and misnamed columns. Finding a
  table's missing cells and fillers, and telling that one with only zeros is an outage.
- That a bad row leaves the other rows' widths alone, and so never makes the sea higher. That the
  peaks next to it are marked as cut off, and which swells it may be hiding or have joined.
- Separating the peaks, and choosing the right swell for each, so that it keeps its name through an
  outage.
- Finding the rows that a table has lost, the peaks that it has cut off, flat tops included, and how
  far a swell's period may have fallen unseen.
- The line that's fitted to a run, so the storm's distance and date, and whether a run with enough
  readings gives a storm at all, which a single drop in the period mustn't. In a simulated sea with
  noise and an outage, a swell past its peak gives its storm to within 10% and 18 hours. Swells that
  overlap can be much further out. Nothing has been compared with a real buoy's data.
- Which way a trend goes, and that cut-off sightings have no say in it. The time of fading, the
  order of the beaches, and how names, numbers and times are rounded and written.
- That every command starts from the saved state. That `read` takes the tables in order and saves
  the state that it last reported on, and that a report is given the whole list of beaches.
- A forecast's times, heights and periods, the order of a line's swells, and that a total is never
  lower than one of them. Drawn forecasts are compared with a plain working of the rules in
  NOTES.md, but none has been compared with a real sea.
- Choosing beaches by name, and that the forecast is given those beaches and the days that were
  asked for.
- That a crash, a failing disk or two runs at once can't spoil the state file.
