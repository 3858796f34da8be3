// Follows swells from one reading to the next. This is everything that's remembered.
import json { Json }
import ./drifts
import ./endings
import ./pairings { Fate, Pairing }
import ./peaks { Peak }
import ./surveys { Survey }
import ./swells { Sighting, Swell }

pub data Reading {
  time: Moment,
  survey: Survey?,  // This is none if the buoy was down.
}

pub type Outcome = followed | outage | too_old

pub type Tracker {
  // The time of the latest reading from a working buoy.
  pub readonly read_at: Moment?,
  pub readonly names_given: Int,
  // Oldest first. A swell that has ended stays until the next reading, so that it can be reported.
  pub readonly swells: List<Swell>,
}
  claim @names_given >= 0
  claim every swell in @swells { swell.number <= @names_given }
  claim every swell in @swells { @read_at is some(read_at) and swell.latest.time <= read_at }

  // A swell is never held to have been missing for longer than it has really been unseen.
  claim every swell in @swells {
    @read_at is some(read_at) and swell.missed_seconds <= (read_at - swell.latest.time).seconds()
  }

  claim every swell in @swells { swell.missed_seconds >= 0 }
  claim every swell in @swells { swell.is_in_order() }

  // No two swells have the same name.
  // allow(slow-guard): a sea has only a few swells at once.
  claim every i in 0..@swells.size {
    every j in 0..i { @swells[j].number < @swells[i].number }
  }

  // No two swells have the same peak, now or anywhere in their histories.
  // allow(slow-guard): a sea has only a few swells at once.
  claim every i in 0..@swells.size {
    every j in 0..i { not @swells[i].shares_a_peak_with(@swells[j]) }
  }

  // No method, including one that's added later, takes back a name or brings a retired one back.
  claim every method {
    @names_given >= old @names_given and every after in @swells {
      after.number > old @names_given or any before in old @swells {
        before.number == after.number and (not before.has_ended() or after == before)
      }
    }
  }

pub Tracker is Json { is_saved = true }

pub fn Tracker.new() -> Tracker { Tracker { read_at: none, names_given: 0, swells: [] } }

pub fn Tracker.observe(edit self, reading: Reading) -> Outcome {
  // An outage or an old table changes nothing, and any other is followed.
  claim if result is not :followed { self == old self }
  claim (result is :followed)
    == (reading.survey is not none
      and not (old @read_at is some(read_at) and reading.time <= read_at))

  // Every peak is given to a swell.
  claim if result is :followed and reading.survey is some(survey) {
    every rank in 0..survey.peaks.size {
      any swell in @swells {
        swell.latest.time == reading.time and swell.latest.rank == rank
      }
    }
  }

  // Whatever a swell is said to have shown in this reading is one of its peaks, under that peak's
  // own rank. So no second swell can hold a copy of a peak. It's marked as cut off exactly if it
  // was found so, or a bad row may have joined another swell to it.
  claim if result is :followed and reading.survey is some(survey) {
    @read_at == reading.time and every swell in @swells {
      if swell.latest.time == reading.time {
        is_one_of(swell.latest, survey, pairing_of(old @swells, reading.time, survey))
      }
    }
  }

  // A swell keeps its name until it has ended.
  claim every before in old @swells {
    before.has_ended() or any after in @swells { continues(before, after, reading.time) }
  }

  // A name that was given before is only ever found on the same swell, which hadn't ended.
  claim @names_given >= old @names_given
  claim if result is :followed {
    every after in @swells {
      if after.number > old @names_given {
        after.is_new() and after.latest.time == reading.time and after.missed_seconds == 0
      } else {
        any before in old @swells {
          not before.has_ended() and continues(before, after, reading.time)
        }
      }
    }
  }

  // A swell that isn't seen comes nearer its end only if the table has rows around its last period,
  // and on down to where that may have fallen, and no bad row may be hiding it or have joined it
  // to another. It then does so by the time since the reading before, or by three hours if that was
  // longer.
  claim if result is :followed
      and reading.survey is some(survey)
      and old @read_at is some(read_at) {
    every before in old @swells {
      every after in @swells {
        if after.number == before.number and after.latest.time != reading.time {
          is_missed(
            before,
            after,
            reading.time,
            reading.time - read_at,
            survey,
            has_join(pairing_of(old @swells, reading.time, survey), before),
          )
        }
      }
    }
  }

  // The spacing that a swell remembers is the one that it was seen with.
  claim if result is :followed and reading.survey is some(survey) {
    every swell in @swells {
      if swell.latest.time == reading.time { has_spacing_of(swell, survey) }
    }
  }

  // A swell remembers the furthest that the rows went below it, in any table that showed it.
  claim if result is :followed and reading.survey is some(survey) {
    every after in @swells {
      if after.number > old @names_given {
        after.reach_ms == survey.reach_from(after.latest.peak)
      } else {
        after.latest.time != reading.time or any before in old @swells {
          before.number == after.number and has_furthest_reach(before, after, survey)
        }
      }
    }
  }

  if @read_at is some(read_at) and reading.time <= read_at { return :too_old }
  survey = reading.survey else return :outage
  @advance(reading.time, survey)
  :followed
}

fn pairing_of(all: [Swell], time: Moment, survey: Survey) -> Pairing {
  pairings.pair(all.filter(swell => not swell.has_ended()), time, survey)
}

spec fn is_one_of(sighting: Sighting, survey: Survey, pairing: Pairing) -> Bool {
  sighting.rank < survey.peaks.size
    and sighting.peak
      == if any join in pairing.joins { join.rank == sighting.rank } {
        Peak { ..survey.peaks[sighting.rank], is_cut_off: true }
      } else {
        survey.peaks[sighting.rank]
      }
}

spec fn has_join(pairing: Pairing, swell: Swell) -> Bool {
  any join in pairing.joins { join.number == swell.number }
}

spec fn is_missed(
  before: Swell,
  after: Swell,
  time: Moment,
  gap: Duration,
  survey: Survey,
  is_joined: Bool,
) -> Bool {
  if endings.has_rows_around(survey, before)
      and endings.has_rows_below(survey, before, drifts.fallen_period_ms(before, time))
      and (survey.bad_row_ms is none or not endings.may_be_hidden(before, time, survey))
      and not is_joined {
    after.missed_seconds == before.missed_seconds + min(gap.seconds(), 3 * 3600)
      and after.spacing_ms == before.spacing_ms
      and after.reach_ms == before.reach_ms
  } else {
    after == before
  }
}

spec fn has_spacing_of(swell: Swell, survey: Survey) -> Bool {
  swell.spacing_ms == (survey.spacing_at(swell.latest.peak) else 0)
}

spec fn has_furthest_reach(before: Swell, after: Swell, survey: Survey) -> Bool {
  after.reach_ms == min(before.reach_ms, survey.reach_from(after.latest.peak))
}

// Either the swell was seen again, or it's at most three hours closer to its end.
spec fn continues(before: Swell, after: Swell, time: Moment) -> Bool {
  after.number == before.number
    and if after.latest == before.latest {
      after.earlier == before.earlier
        and before.missed_seconds <= after.missed_seconds <= before.missed_seconds + 3 * 3600
    } else {
      after.latest.time == time
        and after.earlier.last() == before.latest
        and after.earlier.size <= before.earlier.size + 1
        and after.earlier.all(past => past == before.latest or before.earlier.has(past))
        and after.missed_seconds == 0
    }
}

fn Tracker.advance(edit self, time: Moment, survey: Survey) {
  require if @read_at is some(read_at) { read_at < time }

  gap = time - (@read_at else time)
  known = @swells.filter(swell => not swell.has_ended())
  pairing = pairings.pair(known, time, survey)
  fates = pairing.fates(known, time, survey)
  carried = List.filled_by(known.size, i => carry(known[i], fates[i], time, gap, survey))
  fresh = newcomers(pairing, time, survey, @names_given)

  // A swell that was seen has one of this reading's peaks.
  prove every swell in carried {
    if swell.latest.time == time { is_one_of(swell.latest, survey, pairing) }
  }

  // No two share a peak, whether both were carried over, one is new or both are.
  prove every i in 0..known.size {
    every j in 0..i { known[i].is_apart_from(known[j]) }
  }

  prove every i in 0..known.size {
    every j in 0..i { carried[i].is_apart_from(carried[j]) }
  } by {
    stay_apart(known[i], known[j], carried[i], carried[j], time)
  }

  prove every i in 0..known.size {
    every swell in fresh { swell.is_apart_from(carried[i]) }
  }

  prove every i in 0..fresh.size {
    every j in 0..i { fresh[i].is_apart_from(fresh[j]) }
  }

  prove every swell in carried { swell.is_in_order() }
  prove every swell in fresh { swell.is_in_order() }
  spec all = carried + fresh
  prove every swell in all { swell.is_in_order() }
  prove every i in 0..all.size {
    every j in 0..i { all[i].is_apart_from(all[j]) }
  }

  self = Tracker { read_at: time, names_given: @names_given + fresh.size, swells: carried + fresh }
}

// Two swells can come to share a peak only by being given the same one in this reading.
proof fn stay_apart(a: Swell, b: Swell, next_a: Swell, next_b: Swell, time: Moment) {
  require a.is_apart_from(b), a.is_in_order(), b.is_in_order()
  require a.latest.time < time, b.latest.time < time
  require continues(a, next_a, time), continues(b, next_b, time)
  require not next_a.latest.is_same_peak(next_b.latest)
  claim next_a.is_apart_from(next_b)
}

// Returns a swell as it is after a reading.
fn carry(take swell: Swell, fate: Fate, time: Moment, gap: Duration, survey: Survey) -> Swell {
  require swell.latest.time < time
  require gap >= 0s
  proved require if fate is :seen(appearance) { appearance.sighting.time == time }
  claim continues(old swell, result, time)
  claim if (old swell).is_in_order() { result.is_in_order() }
  claim match fate {
    :seen(appearance) => result.latest == appearance.sighting
      and result.missed_seconds == 0
      and result.spacing_ms == appearance.spacing_ms
      and result.reach_ms == min(old swell.reach_ms, appearance.reach_ms)
    :unseen(is_joined) => result.latest == old swell.latest
      and result.missed_seconds <= old swell.missed_seconds + gap.seconds()
      and is_missed(old swell, result, time, gap, survey, is_joined)
  }

  match fate {
    :seen(appearance) => swell.see(appearance)
    :unseen(is_joined) => if endings.table_counts(swell, time, survey, is_joined) {
      swell.miss(gap)
    }
  }

  swell
}

// Makes a swell of each peak that isn't linked to one.
fn newcomers(pairing: Pairing, time: Moment, survey: Survey, names_given: Int) -> List<Swell> {
  require names_given >= 0
  claim every i, swell in result {
    swell.number == names_given + i + 1
      and swell.is_new()
      and swell.missed_seconds == 0
      and swell.latest.time == time
      and is_one_of(swell.latest, survey, pairing)
      and has_spacing_of(swell, survey)
      and swell.reach_ms == survey.reach_from(swell.latest.peak)
      and not pairing.links.has(swell.latest.rank)
  }

  claim every i in 0..result.size {
    every j in 0..i { result[j].latest.rank < result[i].latest.rank }
  }

  claim every rank in 0..survey.peaks.size {
    pairing.links.has(rank) or any swell in result { swell.latest.rank == rank }
  }

  var fresh = List<Swell>()
  for rank in 0..survey.peaks.size {
    if pairing.links.has(rank) { continue }
    fresh.push(Swell(names_given + fresh.size + 1, pairing.appearance(rank, time, survey)))
  }

  fresh
}
