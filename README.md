# swells

This command is for a surf forecaster. It reads a buoy's tables of wave energy, and recognizes the
same ocean swells from one reading to the next, so that each keeps its name.

Waves from a distant storm arrive with the longest periods first, a period being the time between
crests. So a swell's falling period shows how far away its storm was, when it blew, and when the
swell will fade. The command reports on each swell, and forecasts each beach for the next few days.

## Running it
Build it, and then run `read` on each new table, or on several to catch up. The tables in examples/
are made up, and cover two days:

    stet build -o tmp/swells
    tmp/swells read --beaches examples/beaches.csv examples/buoy/*.csv
    tmp/swells show --beaches examples/beaches.csv

`read` prints a report for each table, and `show` prints the latest one again:

    Reading of 2024-01-10 18:00 UTC

    Ada-1 has ended: last seen 2024-01-09 18:00 UTC

    Bruno-2 is fading: 1.6 m at 11.8 s from WNW (298°)
      Storm:   about 4,200 km away, on 2024-01-05
      Fades:   around 2024-01-11 22:00 UTC, when the period is down to 9.7 s
      Beaches: North Cove, Long Strand

    Cleo-3 is building: 1.1 m at 16.8 s from SSW (208°)
      Storm:   about 9,900 km away, on 2024-01-02
      Fades:   not before 2024-01-15 03:00 UTC, when the period is down to 11.2 s
      Beaches: Harbor Wall, Long Strand

    Dario-4 is new: 0.4 m at 20.2 s from W (273°)
      Storm:   unknown until enough readings show the period falling
      Beaches: Long Strand

A swell shows in a table as a peak of energy. If the table ends, has lost rows or has a bad row
right beside that peak, the peak is cut off, and the buoy saw only part of the swell. Its height is
then "at least" so much, even when it's new, it has no trend, and a fading time that's still to come
says "not before":

    Ada-1 is partly measured: at least 0.4 m at 15.0 s from W (270°)

Swells are remembered in swells.json, or in the file that `--state` names. Keep one for each buoy.

The exit code is 1 if the state file can't be read or saved, and 2 for a bad table, beach list or
argument. It's 3 if the report or the forecast couldn't be written, and any readings are still
saved.

## The forecast
`swells forecast [--days N] [BEACH...]` carries the remembered swells forward from the latest
reading, for 1 to 10 days, or 3 if that's left out. It takes `--state` and `--beaches` as `show`
does. Names choose beaches from the list, and without them it does every beach. If there's no list,
or it has only its headings, it does all the swells together, "At the buoy".

    tmp/swells forecast --beaches examples/beaches.csv --days 1 "long strand" "north cove"

Each line gives the total height, and then each swell that's still at least 0.1 m and 6 s:

    Forecast from the reading of 2024-01-10 18:00 UTC

    Long Strand
      Cleo-3 may be higher than shown
      Dario-4 is left out until its storm is known: last seen as 0.4 m at 20.2 s
      2024-01-11 00:00 UTC  at least 1.7 m: Bruno-2 1.4 m at 11.3 s, Cleo-3 1.0 m at 16.3 s
      2024-01-11 06:00 UTC  at least 1.6 m: Bruno-2 1.3 m at 10.8 s, Cleo-3 0.9 m at 15.9 s
      2024-01-11 12:00 UTC  at least 1.4 m: Bruno-2 1.1 m at 10.4 s, Cleo-3 0.9 m at 15.5 s
      2024-01-11 18:00 UTC  at least 1.3 m: Bruno-2 1.0 m at 9.9 s, Cleo-3 0.8 m at 15.1 s

    North Cove
      2024-01-11 00:00 UTC  1.4 m: Bruno-2 1.4 m at 11.3 s
      2024-01-11 06:00 UTC  1.3 m: Bruno-2 1.3 m at 10.8 s
      2024-01-11 12:00 UTC  1.1 m: Bruno-2 1.1 m at 10.4 s
      2024-01-11 18:00 UTC  1.0 m: Bruno-2 1.0 m at 9.9 s

## A buoy table
A table is a CSV file with the reading's time, the directions that waves come from, and then a row
for each period in seconds:

    time,2024-01-09T06:00:00Z
    period,0,90,180,270
    16,0,0,0,0
    14,0,0,0,0.25
    12,0,0,0,0

A cell is spectral density, in m²/Hz/degree. There have to be three or more periods, and four or
more directions that are evenly spaced around the compass, each in any order.

A cell is missing if it's empty, `MM`, `NaN` or a filler. The fillers are 99, 999 and 9999, however
they're written, and with or without a minus sign. A row with a missing cell is a bad row. If a
table has just one, that whole row is set aside, and the rest is an ordinary reading. The row may
hide a swell, or join the two on either side of it into one peak. A hidden swell is reported as
missing, and so is one of a joined pair, while the other is partly measured.

A table counts as an outage if it has no rows, only zeros, or two or more bad rows. It's also one if
setting a row aside leaves fewer than three, or only zeros.

## Beaches
These come from beaches.csv if there is one, or from the file that `--beaches` names:

    name,faces,window
    North Cove,325,35
    Harbor Wall,190,

`faces` is the direction out to sea, and `window` is how many degrees to either side a swell can
come from, or 60 if it's left out. The beach that faces a swell most directly is listed first. A
list needs its headings even if it has no beaches. They may be in any case, and other columns are
ignored. But a list that has no `window` column is refused if a heading contains that word, as
`windows` does.

## Limits
Some damage to a table can't be seen:
- A table that's cut off at the end of a line is taken as whole, and a full copy is then skipped.
- Rows that are lost next to a table's first or last row may go unnoticed.
- Lost rows can't be told from rows that the buoy never had. So a swell that has only been seen in
  short tables can be ended by equally short ones.
- Any number but the three fillers is a measurement, so a buoy that writes 99.9 or 999.9 for a
  missing one can show a false swell.

A name or a storm can be wrong:
- Swells with much the same period and direction are followed as one, with a blended storm. Even two
  that are 50° apart can be taken for one as their periods cross.
- After days of outage, the later of two swells with no storm can get the earlier one's name.
- Rows 2 s apart can give a storm far too near after a long outage.
- A fading time is too late if the swell had peaked before it was first seen.
- If the state file is lost, the names start again from Ada-1. If an older one is put back, the
  names that were given since are given again. Neither is noticed.

A row that stays bad leaves more in doubt:
- A swell that has gone can stay "missing" for as long as that row may be hiding it. When tables are
  many hours apart, the row can be several away, since the period may have fallen that far.
- A swell that has gone stays missing, and its neighbor partly measured, while that neighbor's flank
  is high enough to pass for it.
- A swell that fades a long way while it's joined to another is taken to have gone. So is one that's
  almost all in the bad row. Its neighbor may then be "building", as it may if the two were never
  seen apart.
- A joined peak's "at least" is the height of both swells, and can move a fading time.
- Two swells that aren't joined can still pass a row from one to the other, and that can change
  their trends.

The forecast leaves some things out:
- Its heights are offshore, as the buoy would measure them, and not those of the surf on the beach.
- Swells that haven't arrived at the buoy aren't in it, and nor are those whose storm isn't known.
  So "nothing forecast from here on" doesn't mean a flat sea.
- It doesn't say how high a building swell will get. Every swell is shown shrinking from when it was
  last measured whole, and one that was building or partly measured "may be higher than shown".

## What's proved
These hold for any tables, in every run that finishes. It isn't proved that a run never crashes or
hangs. They also rest on the judgments that are listed under "What's only tested".
- Each peak that's found goes to exactly one swell.
- A swell keeps its name until it has ended, and a state file never gives that name again.
- An outage changes nothing, and nor does a table that's no newer than the latest reading.
- A swell "has ended" exactly when it has been missed for nine hours, by tables that are judged able
  to show it. Each counts for the time since the reading before, up to three hours.
- When peaks are paired with swells, a missing swell doesn't take one that could continue a swell
  that's been seen twice since, unless that swell gets another. NOTES.md gives two exceptions, and
  telling when they apply is only tested.
- No storm distance is given without six readings over twelve hours, in which the period fell at
  least four times, and by half a second in all. They have to be from the swell's last two weeks,
  since any gap of over three days, and those that were cut off don't count.
- A swell whose peak is found to be cut off or joined is never called building, steady or fading.
- Nothing is measured from a row that's found to be bad.
- A swell's beaches are exactly those whose window it's in.
- `read` prints its reports only once the state is saved, in a form that reads back the same. It
  saves nothing if a table or the beach list is refused.
- A forecast changes no file. A beach's lines have only swells that are in its window, haven't ended
  and have a storm distance, and none twice. Its totals say "at least" exactly when one of its
  swells has no storm, or was building or partly measured.

Each run also checks the state file, and refuses one that contradicts itself, such as by having a
name twice or a history that runs backward.

## What's only tested
- Reading the tables and the beach list is only tested, and that includes finding bad rows, lost
  rows and outages.
- So is finding the peaks, measuring them and telling which are cut off. It isn't proved that a
  swell next to a bad row gets no trend, or that a bad row never makes the sea higher.
- So is judging which swell a peak continues, and whether lost or bad rows may be hiding a swell or
  have joined two. It isn't proved that a name stays with the same waves, or that lost or bad rows
  never end a swell.
- Trends, fading times and each storm's distance and date are only tested. In a simulated sea with
  noise and an outage, a swell past its highest gives its storm to within 10% and 18 hours. Swells
  that overlap can be much further out.
- A forecast's times, heights and periods, and which swells are large enough to list, are tested
  against a plain working of the rules in NOTES.md.
- Only tests show that each command is given the right beaches, days and saved state, and that
  `read` takes the tables in order and saves the state that it last reported on.
- The same goes for the order of beaches and swells, for how names and numbers are written, and for
  the state file surviving a crash, a failing disk or two runs at once.

Nothing has been compared with a real buoy's data.

## Working on it
NOTES.md has the rules that this page doesn't give. In src/, a table goes through spectrum.stet,
peaks.stet and surveys.stet. Then tracker.stet follows the swells, by pairings.stet and
endings.stet, and report.stet or bulletin.stet writes them up. A module's tests are beside it, and
those that run the whole command are in main.tests and end_to_end/. To check a change, run
`stet prove --thorough` and `stet test --thorough --scripts`.
