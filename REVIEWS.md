# Reviews

Bugs 1 to 5 below have since been mended. Bug 6 stays, as a limit that README.md gives.

## 2027-01-09, of commit 7dc123f

There are three bugs, and each needs a dead band. This shell function writes the tables for them,
with rows of 22 to 4 s and energy from 270° only. A dead row of 0 means that there's none. Run each
case in an empty folder.

    table() {  # DAY-AND-HOUR DEAD-ROW PERIOD:DENSITY...
      t=$1 dead=$2; shift 2
      { echo "time,2024-01-$t:00:00Z"; echo period,0,90,180,270
        for row in $(seq 22 -1 4); do
          e=0; for c; do [ "${c%:*}" = $row ] && e=${c#*:}; done
          [ $row = $dead ] && e=MM
          echo "$row,0,0,0,$e"
        done; } > $t.csv
    }

### Bug 1. A swell that's in every reading loses its name and its storm to one that vanished days ago

    table 01T00 0 14:0.25; table 01T06 0 14:0.25
    for t in 01T12 01T18 02T00; do table $t 14 4:0.01; done
    set -- 21 20 19 18 17 16 15 13 12 11 10 9
    for day in 05 06 07; do for hour in 00 06 12 18; do
      table ${day}T$hour 14 $1:0.25; shift
    done; done
    swells read *.csv; swells forecast --days 1

Ada-1 vanishes on the 1st, as the 14 s band dies. On the 5th Bruno-2 arrives, and its period falls
through twelve readings, each of which has just that one peak.

**Right:** all twelve are Bruno-2, since a swell keeps its name for as long as it's followed
(NOTES.md, rule 2). That's what happens if the three tables on the second line have no dead row, and
the forecast then begins "at least 1.9 m: Bruno-2 1.9 m at 8.6 s".

**Got:** Bruno-2 is followed for seven readings, and has a storm. From the 6th at 18:00 it "is
missing", and its peak is called Ada-1, with no storm. The forecast has the one swell under both
names, and at a quarter of its height:

      Ada-1 is left out until its storm is known: last seen as 2.1 m at 9.0 s
      Bruno-2 may be higher than shown
      2024-01-08 00:00 UTC  at least 0.5 m: Bruno-2 0.5 m at 12.0 s

NOTES.md allows Ada-1 to stay "missing", but not to take over a swell that's being followed. It
isn't rare. In 300 simulated seas with smooth peaks, a swell vanished at a dead band and another
came from within 10° of it some days later. The second changed its name in 59 of them, in some back
and forth three times, and in none of them with whole tables. In one, Bruno-2 "has ended" while its
waves were 2.8 m high and building.

### Bug 2. A dead band alone ends a swell that hasn't changed

    sea='17:0.5 16:0.4 15:0.2 14:0.05 13:0.2 12:0.22 11:0.25'
    for t in 01T00 01T03 01T15; do table $t 0 $sea; done
    for t in 01T06 01T09 01T12; do table $t 14 $sea; done
    swells read *.csv

The sea is the same in all six: Ada-1 is 2.6 m at 11.7 s, and Bruno-2 is 2.5 m at 16.4 s. In three
of the tables, the row between them is dead.

**Right:** neither ends, and at 15:00 each has its own name. Lost rows alone never end a swell
(NOTES.md, rule 4), and README.md says that a table doesn't count toward the end of one that its bad
row may be hiding. The ticket's "ended as in any other reading" could be taken to allow this, which
is the open question in NOTES.md. But the rule as it stands there doesn't.

**Got:** at 12:00, "Ada-1 has ended". At 15:00 its waves are "Bruno-2 is fading: 2.6 m at 11.7 s",
and Bruno-2's are "Cleo-3 is new: 2.5 m at 16.4 s". In 6 of 600 simulated pairs of smooth,
unchanging swells, a dead row near them ended one.

### Bug 3. A swell whose top is next to the dead row is called building

    sea='16:0.27 15:0.29 14:0.02 13:0.25 12:0.3'
    for t in 01T00 01T03 01T15; do table $t 0 $sea; done
    for t in 01T06 01T09 01T12; do table $t 14 $sea; done
    swells read *.csv

Again the sea never changes. Bruno-2 is 1.9 m at 15.4 s, and its top is in the 15 s row.

**Right:** from 06:00 to 12:00, Bruno-2 has no trend. The ticket's must-hold, which is rule 8 in
NOTES.md, is that a swell whose top is next to the row that's set aside is never called building,
steady or fading in that reading. At 15:00 it's steady. The ticket does ask for the 3.2 m below, by
measuring as if the row weren't there, and the top of that joined peak is at 12 s. But the report
gives it as Bruno-2's own growth.

**Got:** "Bruno-2 is building: 3.2 m at 13.5 s" three times, with no "at least", while Ada-1 "is
missing". At 15:00, "Bruno-2 is fading: 1.9 m at 15.4 s".

### For the owner to decide
README.md or NOTES.md allows each of these, or can be read to. Each was tried, and could mislead.
- **A dead band far from a swell can keep it "missing" for good, with no outage.** With a table every
  12 hours, a 16 s swell with no storm that vanishes never ends while any one row from 16 to 10 s is
  dead. With one every 6 hours that's 16 to 12 s, and with one a day, 16 to 8 s. NOTES.md's question
  says "at or just above", and the ticket says that swells end as in any other reading. Meanwhile the
  forecast says "at least" at its beaches, and bug 1 can follow.
- **A dead band ends a narrow swell whose period rises into it.** An 8 s swell that moves into a dead
  9 s row ends after nine hours, and is new when the row comes back.
- **"At least" can be too high, and can then turn a trend around.** `table 01T00 13 14:0.25` gives
  "at least 1.7 m" for a swell of 1.4 m. After `table 01T03 0 14:0.3` it has grown, but "is fading:
  1.5 m".
- **A table that's cut off at the end of a line is taken as a whole reading,** with no warning. The
  full copy is then skipped, and a swell in its last rows goes unreported for that reading.
- **A filler of 99.9 is a measurement.** One such cell gave a new swell of 27.2 m.
- **A beach's window is ignored if its column is headed `width`.** It gets 60°, with no warning.
- **A beaches.csv with nothing in it, not even headings, stops a run** with exit code 2. README.md
  says that an empty list gives "At the buoy", which it does only if it has headings.

The owner has already accepted two more that were seen: an older state file that's put back gives a
name again, and after weeks of outage a different swell can get an old one's name.

### What else was tried, and held
- Tables: words, infinities, negative numbers, a repeated period and too few cells in a bad row; a
  byte order mark and CR LF; leap seconds, time zones and fractions of a second; a table twice.
- Beach lists: blank rows, quoted line breaks, repeated headings and two lists joined together.
- The state file: empty, cut short, some other file, behind a symbolic link, and with 16 runs at once.
  A full disk under standard output gives exit code 3, and the readings are saved.
- One storm's swell kept its name, while it was 0.5 m or more, in 200 simulated outages, and in 300
  seas with a dead band and no earlier swell. Those had four spacings of rows, and readings every 1
  to 6 hours.
- 500 random runs of up to 60 tables, with lost rows, dead rows, odd periods and gaps of a second to
  nearly a year, gave no panic in `read` or `forecast`.
- A year of hourly tables with 120 storms and a dead band took 1.4 s.

## 2027-01-09, a second review, of commit aea8863

The code is the same as above. This review looked at tables with no dead band, and found three more
bugs. They use the `table` function above, and are numbered on from there.

### Bug 4. A day's outage ends a swell that's right on its storm's line, and triples its distance

This writes whole tables, three hours apart. Ada-1 is a level 12 s swell that's gone after noon on
the 2nd, and Bruno-2 comes from a storm 3,100 km away. Then it removes eight tables, as an outage.

    for h in $(seq 0 3 96); do
      awk -v h=$h 'BEGIN {
        printf "time,2024-01-%02dT%02d:00:00Z\nperiod,0,90,180,270\n", 1 + h / 24, h % 24
        for (row = 22; row >= 4; row--) {
          ada = (h <= 36) * 0.05 * exp(-(row - 12) ^ 2)
          bruno = (h >= 24) * 0.3 * exp(-(row - 3100 / 2.81 / (h + 31)) ^ 2)
          printf "%d,0,0,0,%.3f\n", row, ada + bruno
        } }' > $h.csv
    done
    rm 45.csv 48.csv 51.csv 54.csv 57.csv 60.csv 63.csv 66.csv
    swells read *.csv; swells forecast --days 1

Before the outage, Ada-1 has been missing for two readings, and Bruno-2's storm is "about 3,100 km
away". After it there's one peak, at the very period that this storm predicts.

**Right:** that peak is Bruno-2, and its storm stays at 3,100 km, as it does without the `rm`. An
outage alone never ends a swell (SPEC.md), and a swell keeps its name through one if its frequency
has risen half to one and a half times as fast as its storm predicts (NOTES.md).

**Got:** the peak is called Ada-1, and on the 4th at 03:00 "Bruno-2 has ended", while its waves are
2.7 m high. Until the 5th the forecast leaves them out. Then the two swells' readings are fitted as
one, with no warning, and the fading time is a week late:

    Ada-1 is building: 3.2 m at 8.6 s from W (270°)
      Storm:   about 9,100 km away, on 2023-12-21
      Fades:   not before 2024-01-14 00:00 UTC, when the period is down to 5.7 s

It happens with no outage too, against rule 2, if the tables are six hours apart:

    for t in 01T00 01T06 01T12 01T18 02T00 02T06; do table $t 0 14:0.1; done
    table 02T12 0 14:0.1 20:0.2; table 02T18 0 18:0.5; table 03T00 0 16:1
    table 03T06 0 14:1; table 03T12 0 13:0.8; table 03T18 0 12:0.5
    swells read *.csv

Bruno-2 falls through 20, 18 and 16 s, while Ada-1 goes missing. At 14 s it's called Ada-1, and at
12 s "Bruno-2 has ended". This is like bug 1, but a cure that's only for dead bands won't mend it.

In simulated seas, a level swell stopped as a storm's arrived from the same direction. The storm's
swell changed its name in 5 of 60 with a table every 6 hours, and in 13 with one every 12. With an
outage of 24 to 60 hours, that was 15 and 18.

### Bug 5. A peak with a flat top on a table's shortest period isn't cut off

    for t in 01T00 01T03 01T06; do table $t 0 15:0.1 14:0.3 13:0.3 12:0.25 11:0.1; done
    sed -i '/^12,/,$d' 01T03.csv
    swells read *.csv

The sea never changes, and the table of 03:00 stops at 13 s, which is part of the swell's top.

**Right:** "partly measured: at least 2.3 m", and then "steady". A peak whose top is on a table's
first or last row is cut off (NOTES.md), and then has no trend (rule 8). That's what happens if the
table stops at the other end of the same top, by `sed -i '3,10d'`. NOTES.md speaks of flat tops only
beside a bad row, but nothing there tells one end of a table from the other. It takes an exact tie,
which is likeliest for a low swell in a table with few decimals.

**Got:** "Ada-1 is fading: 2.3 m", with no "at least", and at 06:00 "Ada-1 is building: 3.0 m".

### Bug 6. Rows that are lost next to a table's first row aren't noticed

    for t in 01T00 01T03 01T06; do table $t 0 14:0.25; sed -i '3,7d' $t.csv; done
    sed -i '/^1[56],/d' 01T03.csv
    swells read *.csv

The sea never changes, and the rows begin at 17 s. The table of 03:00 has lost those of 16 and 15 s.

**Right:** "partly measured", and then "steady". In frequency, the step from 17 to 14 s is 2.3 times
the one beside it, and a peak beside a step 1.8 times as wide as those around it is cut off
(NOTES.md). That's what happens if the rows begin at 18 s, by `sed -i '3,6d'`. NOTES.md doesn't say
that a step with only one beside it is left out of that rule.

**Got:** "Ada-1 is building: 1.8 m", with no "at least", and at 06:00 "Ada-1 is fading: 1.4 m".

### For the owner to decide
These are further to the list above. Each is allowed, or can be read to be, and could mislead.
- **A bad row can move a fading time by over a day, and it stays moved.** The rows beside it count
  as wider, so a later sighting can pass for the swell's highest. In 22 of 800 simulated swells, an
  "around" time was over 12 hours from the one with whole tables, and at worst 39. "Not before" can
  be a day too late as well. Lost rows do the same.
- **Rows 2 s apart, as in README.md's sample, can give a storm a third of its distance.** After an
  outage of over three days, the fit starts afresh on one step from 12 to 10 s. A storm 8,700 km away
  was put at 2,800 km, and later withdrawn. README.md's "within 10%" is for finer rows.
- **Two swells 50° apart are joined as their periods cross.** One with a known storm "has ended" at
  1.3 m. The other is then called "building", from a direction between the two.
- **An outage of three or four days can end the later of two swells from the same direction,** if
  neither has a storm yet. The later one's waves get the name of the earlier, which has gone.

### What else was tried, and held
- One storm's swell kept its name in 2,400 simulated seas, on three spacings of rows, with tables
  every 1 to 24 hours, with and without noise and an outage. With rows 2 s apart and noise, it lost
  it in 8 of 400.
- Two months of noisy tables, ten minutes apart, took 4.4 s, and a level swell got no storm.
- Beach lists with a byte order mark, bare CRs, Latin-1, short and long rows, quotes and fractions
  were each read rightly or refused with a reason.
- Tables from a pipe, a table dated in the year 1, and a folder or a table as the state file.
