# swells

Follows ocean swells from one buoy reading to the next.

## A buoy table
A table is a CSV file with the reading's time, the directions that waves come from, and then a row
for each period in seconds:

    time,2024-01-09T06:00:00Z
    period,0,90,180,270
    16,0,0,0,0
    14,0,0,0,0.25
    12,0,0,0,0

A cell is spectral density, in m²/Hz/degree. There have to be three or more periods, and four or
more directions that are evenly spaced around the compass, each in any order. A table counts as an
outage if it has no rows, only zeros, or any cell that's empty, `MM` or `NaN`.
