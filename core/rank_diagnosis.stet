// Names the faults that an ensemble's rank histogram shows.
import math { sum }
import ./diagnosis { Bias, Confidence, Diagnosis, bias_of_halves }
import ./policy { Frequency, Policy }
import ./ranks { RankCount }
import ./spread { Tolerated, quarter_width }
import ./tails { Fill, Spread, Tails }

// `bins` is the histogram of the counts. They leave out the cases in which every member ties.
pub fn diagnose_ranks(counts: [RankCount], bins: [F64], policy: Policy) -> Diagnosis {
  halves = Halves.of(bins)
  bias: Bias = match bias_of_halves(halves.lower, halves.upper, policy) {
    :unbiased if has_many_wide_ties(counts, bins.size - 1) => :unclear
    found => found
  }

  Diagnosis { bias, confidence: confidence_of(bins, halves, bias, policy) }
}

// The first rule that applies wins.
fn confidence_of(bins: [F64], halves: Halves, bias: Bias, policy: Policy) -> Confidence {
  if is_lopsided(halves) { return :unclear }

  ends = Ends.of(bins, policy)
  if has_large_misses(ends) { return :overconfident }

  // Each of these needs a different spread, so their order doesn't matter.
  spread = ends.spread()
  if is_too_narrow(spread, ends) { return :overconfident }
  if is_too_wide(spread, ends) and not is_missed_too_often(bins, policy) { return :underconfident }
  if earns_all_clear(spread, ends, bias) { return :about_right }
  :unclear
}

// The rules, in the order that they're asked.

// The all-clear allows one wide tie in this many cases, which is 5%.
const cases_per_wide_tie = 20

// A tie is wide if it's with at least half of the members. Such ties are shared out so widely that
// they can even out any fault of the other cases.
fn has_many_wide_ties(counts: [RankCount], member_count: Int) -> Bool {
  wide = counts.sum(count => if 2 * count.tied >= member_count { count.cases } else { 0 })
  wide > counts.sum(count => count.cases) / cases_per_wide_tie
}

const lopsided_share = 0.8

// With so many of the observations on one side of the ensemble, what its ranks seem to say about
// its spread may come from the bias alone.
fn is_lopsided(halves: Halves) -> Bool {
  max(halves.lower, halves.upper) > lopsided_share * (halves.lower + halves.upper)
}

// Large misses crowd both outermost ranks, and the quarters can look right in spite of them.
fn has_large_misses(ends: Ends) -> Bool { ends.outermost_fills.all(fill => fill is :too_full) }

// With wide ties or skewed weather, such as wind, a bias changes the spread that the quarters
// measure. So a wrong spread also has to show at both ends, as a bias never does.
fn is_too_narrow(spread: Spread, ends: Ends) -> Bool {
  spread is :too_narrow and ends.are_both(:too_full)
}

fn is_too_wide(spread: Spread, ends: Ends) -> Bool {
  spread is :too_wide and ends.are_both(:too_empty)
}

// Whether the two outermost ranks together clearly hold more than a sound ensemble's would. Nobody
// should be told to narrow an ensemble that the weather already escapes too often.
fn is_missed_too_often(bins: [F64], policy: Policy) -> Bool {
  (outside, inside) = (bins[0] + bins[bins.size - 1], sum(bins[1..bins.size - 1]))
  chance = 2.0 / F64(bins.size)
  policy.against_chance(Frequency { hits: outside, misses: inside, chance }) is :over
}

// A bias can hide a wrong spread, and so can the quarters if an outermost rank is off.
fn earns_all_clear(spread: Spread, ends: Ends, bias: Bias) -> Bool {
  spread is :tolerable and bias is :unbiased and ends.outermost_fills.all(fill => fill is :neither)
}

// What the rules look at.

type Halves { lower: F64, upper: F64 }

// If there's a middle rank, half of it is on each side.
fn Halves.of(bins: [F64]) -> Halves {
  half = bins.size / 2
  middle = sum(bins[half..bins.size - half]) / 2.0
  Halves { lower: sum(bins[..half]) + middle, upper: sum(bins[bins.size - half..]) + middle }
}

type Ends {
  outermost: Tails,
  quarters: Tails,
  tolerated: Tolerated,

  // How each outermost rank compares with what a tolerated spread would give it.
  outermost_fills: [Fill; 2],
}

fn Ends.of(bins: [F64], policy: Policy) -> Ends {
  member_count = bins.size - 1
  outermost = Tails.of(bins, 1, policy)
  quarters = Tails.of(bins, quarter_width(member_count), policy)
  tolerated = tolerated_by(policy, member_count)
  outermost_fills = outermost.against_tolerance(tolerated.outermost)
  Ends { outermost, quarters, tolerated, outermost_fills }
}

fn Ends.spread(self) -> Spread { @quarters.spread(@tolerated.relative_spread) }

// A bias leaves too few cases at one end and too many at the other, however many ranks are taken.
// So each end may have the fill in its quarter or in its outermost rank.
fn Ends.are_both(self, fill: Fill) -> Bool {
  (@quarters.bottom_fill() == fill or @outermost.bottom_fill() == fill)
    and (@quarters.top_fill() == fill or @outermost.top_fill() == fill)
}

// Working these out takes ten times as long as the rest of a report, so the build does it for the
// default tolerance and the usual ensembles, from 2 members up.
const usually_tolerated: List<Tolerated> =
  List.filled_by(100, index => Tolerated.of(index + 2, Policy {}.spread_tolerance))

fn tolerated_by(policy: Policy, member_count: Size) -> Tolerated {
  is_default = policy.spread_tolerance == Policy {}.spread_tolerance
  if is_default and usually_tolerated.get(member_count - 2) is some(known) { return known }

  Tolerated.of(member_count, policy.spread_tolerance)
}
