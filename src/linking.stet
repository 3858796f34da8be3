// Decides which of a reading's peaks is which remembered swell.
import graph
import ./compass
import ./drifts { Drift }
import ./peaks { Peak }
import ./swells { Swell }

// How far a peak may be from where its swell is expected.
pub const direction_tolerance = 30.0  // degrees
const frequency_tolerance = 0.15      // as a share of the frequency

// Noise can split a peak for a reading or two, and the splinter shouldn't then inherit the swell.
// So a link's misfit is this much more, divided by the number of its swell's sightings. It stays
// a newcomer until it's seen whole, since a flank beside lost rows can be such a splinter too.
const newcomer_doubt = 0.5

// The solver takes whole numbers. Leaving a swell unlinked costs more than any one link does.
const unlinked_cost: u32 = 1_000_000

// A swell that's looking for its peak in a reading.
pub type Candidate { swell: read Swell, expected: Expectation, has_common_peak: Bool }

// `common_peak` is the one that it may have in common with a swell across a bad row (joins.stet).
pub fn Candidate.new(swell: Swell, time: Moment, common_peak: Peak? = none) -> Candidate {
  Candidate {
    swell,
    expected: expectation(swell, time, common_peak),
    has_common_peak: common_peak is not none,
  }
}

// Returns whether a bad row had joined the other swell to this one's last peak, and no longer does.
fn Candidate.has_parted_from(self, other: Candidate) -> Bool {
  @swell.joined.has(other.swell.number) and not other.has_common_peak
}

// Returns the rank of each swell's peak, or none if it has no peak in this reading.
pub fn link(candidates: [Candidate], found: [Peak]) -> List<Size?> {
  claim result.size == candidates.size
  claim every link in result {
    if link is some(rank) { rank < found.size }
  }

  claim every i in 0..result.size {
    every j in 0..i { result[i] is none or result[i] != result[j] }
  }

  // A swell is never left without a peak that could continue it, by one that was missing in the
  // last two readings that showed it, unless those may have shown that one's own waves.
  claim every index, candidate in candidates {
    result[index] is not none or not has_lost_peak(candidate, candidates, found, result)
  }

  var costs = Costs(candidates, found)
  favor_nearer_of_parted(edit costs, candidates, found)
  loop {
    owners = costs.choose_owners()
    links = List<Size?>.filled_by(candidates.size, index => owners.find(index))
    var is_settled = true
    for loser, candidate in candidates {
      if links[loser] is not none { continue }
      taken = lost_peak(candidate, candidates, found, links) else continue

      // Making every missing swell give way from the start would upset pairings that are right.
      costs.give_way(taken.rank, second: taken.index, first: loser)
      is_settled = false
    }

    if is_settled { return links }
  }
}

// By the time two joined swells part, the longer one may be expected almost anywhere. So a peak
// that could continue either is for the nearer.
fn favor_nearer_of_parted(edit costs: Costs, candidates: [Candidate], found: [Peak]) {
  for holder, candidate in candidates {
    for number in candidate.swell.joined {
      other = candidates.find_where(rival => rival.swell.number == number) else continue
      if not candidate.has_parted_from(candidates[other]) { continue }
      for rank, peak in found {
        if not (costs.can_link(rank, holder) and costs.can_link(rank, other)) { continue }
        if candidate.expected.offset(peak).abs() <= candidates[other].expected.offset(peak).abs() {
          costs.give_way(rank, second: other, first: holder)
        } else {
          costs.give_way(rank, second: holder, first: other)
        }
      }
    }
  }
}

spec fn has_lost_peak(
  loser: Candidate,
  candidates: [Candidate],
  found: [Peak],
  links: [Size?],
) -> Bool {
  any taker, link in links {
    link is some(rank)
      and loser.expected.cost(found[rank]) is not none
      and loser.swell.earlier.last() is some(before)
      and candidates[taker].swell.latest.time < min(before.time, loser.swell.latest.time)
      and not loser.may_have_stood_in_for(candidates[taker])
  }
}

// Returns whether lost or bad rows may have let this swell be followed in a missing one's waves. If
// the missing one then had to give way, those rows alone would end it.
fn Candidate.may_have_stood_in_for(self, missing: Candidate) -> Bool {
  may_be_flank = missing.swell.missed_seconds == 0 and @swell.last_whole_sighting() is none
  (may_be_flank and not missing.has_common_peak) or @has_parted_from(missing)
}

// Returns the best fit for a swell that has no peak, among those that went to swells which were
// missing in the last two readings that showed it.
fn lost_peak(loser: Candidate, candidates: [Candidate], found: [Peak], links: [Size?]) -> Link? {
  proved require links.size == candidates.size
  proved require every link in links {
    if link is some(rank) { rank < found.size }
  }

  claim if result is none { not has_lost_peak(loser, candidates, found, links) }

  second_last = try loser.swell.earlier.last()
  var lost = List<(u32, Link)>()
  for index, link in links {
    if link is some(rank)
        and candidates[index].swell.latest.time < second_last.time
        and loser.expected.cost(found[rank]) is some(cost)
        and not loser.may_have_stood_in_for(candidates[index]) {
      lost.push((cost, Link { index, rank }))
    }
  }

  lost.min_by(choice => choice.0)?.1
}

data Link { index: Size, rank: Size }

// How badly each peak fits each swell. A peak goes by its rank, and a swell by its position. The
// solver takes them as one list, with a peak's costs together.
type Costs { peak_count: Size, swell_count: Size, cells: List<u32> }

fn Costs.new(candidates: [Candidate], found: [Peak]) -> Costs {
  var cells = List<u32>()
  for peak in found {
    for candidate in candidates { cells.push(candidate.expected.cost(peak) else unlinked_cost) }
  }

  Costs { peak_count: found.size, swell_count: candidates.size, cells }
}

fn Costs.cell(self, rank: Int, index: Int) -> Int { rank * @swell_count + index }

fn Costs.can_link(self, rank: Int, index: Int) -> Bool {
  @cells[@cell(rank, index)] < unlinked_cost
}

// Makes one swell fit a peak worse than another does, so that the second can have that peak only if
// the first gets a different one.
fn Costs.give_way(edit self, rank: Int, second: Int, first: Int) {
  cell = @cell(rank, second)
  @cells[cell] = max(@cells[cell], @cells[@cell(rank, first)] + 1)
}

// Returns the position of each peak's swell. It finds the best pairing overall, since taking the
// nearest pair first would swap two swells that have both moved on during an outage.
fn Costs.choose_owners(self) -> List<Int?> {
  claim result.size == @peak_count

  columns = graph.min_cost_assignment(@peak_count, @swell_count, @cells)
  List.filled_by(@peak_count, rank => {
    index = Int(try columns[rank])
    if @can_link(rank, index) { index } else { none }
  })
}

// Where a swell should be by now. The frequencies are in Hz.
type Expectation {
  direction: compass.Bearing,
  lowest: F64,
  likeliest: F64,
  highest: F64,
  doubt: F64,
}

fn expectation(swell: Swell, time: Moment, common_peak: Peak?) -> Expectation {
  Drift { least, likeliest, most } = drifts.of(swell, time)
  margin = frequency_tolerance * swell.latest.peak.frequency()
  seen_before = if swell.last_whole_sighting() is none { 0 } else { swell.earlier.size }

  // Two swells' joined peak may be far from both, and would otherwise get a name of its own.
  joined = common_peak?.frequency() else likeliest
  Expectation {
    direction: swell.latest.peak.direction,
    lowest: min(least - margin, joined),
    likeliest,
    highest: max(most + margin, joined),
    doubt: newcomer_doubt / F64(seen_before + 1),
  }
}

fn Expectation.offset(self, peak: Peak) -> F64 { peak.frequency() - @likeliest }

// Returns how badly a peak fits, or none if it can't be this swell's.
fn Expectation.cost(self, peak: Peak) -> u32? {
  turn = F64(compass.angle_between(@direction, peak.direction)) / direction_tolerance
  if turn > 1.0 or not @lowest <= peak.frequency() <= @highest { return none }

  offset = @offset(peak)
  shift = offset / if offset < 0.0 { @likeliest - @lowest } else { @highest - @likeliest }
  misfit = turn * turn + shift * shift + @doubt

  // What a link saves falls off as a bell curve does, so one close link beats two poor ones.
  likelihood = (-2.0 * misfit).exp()
  cost = (F64(unlinked_cost) * (1.0 - likelihood)).to_int() else panic("each term is at most 1")
  u32(cost)
}
