# Reviews

## 2027-01-09, of commit 7dc123f

There are three bugs, and each needs a dead band. This shell function writes the tables for them,
with rows of 22 to 4 s and energy from 270° only. A dead row of 0 means that there's none. Run each
case in an empty folder.

    table() {  # DAY-AND-HOUR DEAD-ROW PERIOD:DENSITY...
      t=$1 dead=$2; shift 2
      { echo "time,2024-01-$t:00:00Z"; echo period,0,90,180,270
        for row in $(seq 22 -1 4); do
          e=0; for c; do [ "${c%:*}" = $row ] && e=${c#*:}; done
          [ $row = $dead ] && e=MM
          echo "$row,0,0,0,$e"
        done; } > $t.csv
    }

### Bug 1. A swell that's in every reading loses its name and its storm to one that vanished days ago

    table 01T00 0 14:0.25; table 01T06 0 14:0.25
    for t in 01T12 01T18 02T00; do table $t 14 4:0.01; done
    set -- 21 20 19 18 17 16 15 13 12 11 10 9
    for day in 05 06 07; do for hour in 00 06 12 18; do
      table ${day}T$hour 14 $1:0.25; shift
    done; done
    swells read *.csv; swells forecast --days 1

Ada-1 vanishes on the 1st, as the 14 s band dies. On the 5th Bruno-2 arrives, and its period falls
through twelve readings, each of which has just that one peak.

**Right:** all twelve are Bruno-2, since a swell keeps its name for as long as it's followed
(NOTES.md, rule 2). That's what happens if the three tables on the second line have no dead row, and
the forecast then begins "at least 1.9 m: Bruno-2 1.9 m at 8.6 s".

**Got:** Bruno-2 is followed for seven readings, and has a storm. From the 6th at 18:00 it "is
missing", and its peak is called Ada-1, with no storm. The forecast has the one swell under both
names, and at a quarter of its height:

      Ada-1 is left out until its storm is known: last seen as 2.1 m at 9.0 s
      Bruno-2 may be higher than shown
      2024-01-08 00:00 UTC  at least 0.5 m: Bruno-2 0.5 m at 12.0 s

NOTES.md allows Ada-1 to stay "missing", but not to take over a swell that's being followed. It
isn't rare. In 300 simulated seas with smooth peaks, a swell vanished at a dead band and another
came from within 10° of it some days later. The second changed its name in 59 of them, in some back
and forth three times, and in none of them with whole tables. In one, Bruno-2 "has ended" while its
waves were 2.8 m high and building.

### Bug 2. A dead band alone ends a swell that hasn't changed

    sea='17:0.5 16:0.4 15:0.2 14:0.05 13:0.2 12:0.22 11:0.25'
    for t in 01T00 01T03 01T15; do table $t 0 $sea; done
    for t in 01T06 01T09 01T12; do table $t 14 $sea; done
    swells read *.csv

The sea is the same in all six: Ada-1 is 2.6 m at 11.7 s, and Bruno-2 is 2.5 m at 16.4 s. In three
of the tables, the row between them is dead.

**Right:** neither ends, and at 15:00 each has its own name. Lost rows alone never end a swell
(NOTES.md, rule 4), and README.md says that a table doesn't count toward the end of one that its bad
row may be hiding. The ticket's "ended as in any other reading" could be taken to allow this, which
is the open question in NOTES.md. But the rule as it stands there doesn't.

**Got:** at 12:00, "Ada-1 has ended". At 15:00 its waves are "Bruno-2 is fading: 2.6 m at 11.7 s",
and Bruno-2's are "Cleo-3 is new: 2.5 m at 16.4 s". In 6 of 600 simulated pairs of smooth,
unchanging swells, a dead row near them ended one.

### Bug 3. A swell whose top is next to the dead row is called building

    sea='16:0.27 15:0.29 14:0.02 13:0.25 12:0.3'
    for t in 01T00 01T03 01T15; do table $t 0 $sea; done
    for t in 01T06 01T09 01T12; do table $t 14 $sea; done
    swells read *.csv

Again the sea never changes. Bruno-2 is 1.9 m at 15.4 s, and its top is in the 15 s row.

**Right:** from 06:00 to 12:00, Bruno-2 has no trend. The ticket's must-hold, which is rule 8 in
NOTES.md, is that a swell whose top is next to the row that's set aside is never called building,
steady or fading in that reading. At 15:00 it's steady. The ticket does ask for the 3.2 m below, by
measuring as if the row weren't there, and the top of that joined peak is at 12 s. But the report
gives it as Bruno-2's own growth.

**Got:** "Bruno-2 is building: 3.2 m at 13.5 s" three times, with no "at least", while Ada-1 "is
missing". At 15:00, "Bruno-2 is fading: 1.9 m at 15.4 s".

### For the owner to decide
README.md or NOTES.md allows each of these, or can be read to. Each was tried, and could mislead.
- **A dead band far from a swell can keep it "missing" for good, with no outage.** With a table every
  12 hours, a 16 s swell with no storm that vanishes never ends while any one row from 16 to 10 s is
  dead. With one every 6 hours that's 16 to 12 s, and with one a day, 16 to 8 s. NOTES.md's question
  says "at or just above", and the ticket says that swells end as in any other reading. Meanwhile the
  forecast says "at least" at its beaches, and bug 1 can follow.
- **A dead band ends a narrow swell whose period rises into it.** An 8 s swell that moves into a dead
  9 s row ends after nine hours, and is new when the row comes back.
- **"At least" can be too high, and can then turn a trend around.** `table 01T00 13 14:0.25` gives
  "at least 1.7 m" for a swell of 1.4 m. After `table 01T03 0 14:0.3` it has grown, but "is fading:
  1.5 m".
- **A table that's cut off at the end of a line is taken as a whole reading,** with no warning. The
  full copy is then skipped, and a swell in its last rows goes unreported for that reading.
- **A filler of 99.9 is a measurement.** One such cell gave a new swell of 27.2 m.
- **A beach's window is ignored if its column is headed `width`.** It gets 60°, with no warning.
- **A beaches.csv with nothing in it, not even headings, stops a run** with exit code 2. README.md
  says that an empty list gives "At the buoy", which it does only if it has headings.

The owner has already accepted two more that were seen: an older state file that's put back gives a
name again, and after weeks of outage a different swell can get an old one's name.

### What else was tried, and held
- Tables: words, infinities, negative numbers, a repeated period and too few cells in a bad row; a
  byte order mark and CR LF; leap seconds, time zones and fractions of a second; a table twice.
- Beach lists: blank rows, quoted line breaks, repeated headings and two lists joined together.
- The state file: empty, cut short, some other file, behind a symbolic link, and with 16 runs at once.
  A full disk under standard output gives exit code 3, and the readings are saved.
- One storm's swell kept its name, while it was 0.5 m or more, in 200 simulated outages, and in 300
  seas with a dead band and no earlier swell. Those had four spacings of rows, and readings every 1
  to 6 hours.
- 500 random runs of up to 60 tables, with lost rows, dead rows, odd periods and gaps of a second to
  nearly a year, gave no panic in `read` or `forecast`.
- A year of hourly tables with 120 storms and a dead band took 1.4 s.
