# Notes

## Open questions about the spec
- **What does a buoy table look like?** The spec gives no format. We read a CSV grid of spectral
  density, with the reading's time in its first line.
- **When has a swell faded?** We take it to be when its period has fallen to two thirds of what it
  was when the swell was highest. In a typical storm's spectrum, that's a third of the height.
- **How many readings are enough for a storm distance?** We ask for six over twelve hours, of which
  four show a shorter period than the one before.
- **Is every swell new, building or fading?** We say "steady" of one whose height isn't changing,
  and "missing" of one that a reading didn't show but that hasn't ended yet.

## Rules that must always hold
1. No peak is counted in two swells, and none is left out.
2. A swell keeps its name for as long as I follow it.
3. A name that has been retired never comes back.
4. A swell doesn't end just because the buoy was down.
5. I'm not given a storm distance until enough readings show the period falling.
6. A bad table, a repeated table or a crash never spoils what's remembered.
