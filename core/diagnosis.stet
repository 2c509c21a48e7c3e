// Names an ensemble's faults. It reads only whole counts, so the order of the members or of the
// cases can't change a diagnosis.
import math
import ./events { Outcomes }
import ./evidence { Finding, Interval, normal_quantile, rough_normal_quantile }
import ./ranks { RankCount }
import ./spread { Tolerated, quarter_width }

// Whether the forecasts are higher or lower than what's observed. For an event it's about the
// probabilities, so `too_low` means that the event is forecast too seldom.
pub type Bias = too_low | unbiased | too_high | unclear

// An overconfident ensemble's members agree with each other more than they do with the weather.
pub type Confidence = overconfident | about_right | underconfident | unclear

// A part is `unclear` if the cases can neither show a fault nor rule one out.
pub data Diagnosis { bias: Bias, confidence: Confidence }

pub type Factor = F64 where it >= 1.0 and it.is_finite()

// How much evidence a diagnosis needs, and how large a flaw is tolerated.
pub data Policy {
  // How many independent times a group has to observe an event, or have its amounts compared, to
  // get a diagnosis of them. Each takes `cases_per_sample` cases.
  min_events: Int = 30,

  // How far past a tolerance, or inside it, a share has to be.
  standard_errors: F64 = 2.5,

  // How many cases are worth one that's independent. Raise it if stations are close enough, or
  // times near enough, to have the same errors.
  cases_per_sample: Factor = 1.0,

  // How far from a half the share of observations in the ensemble's lower half may be.
  bias_tolerance: F64 = 0.05,

  // The factor by which the spread may be too small or too large, if the errors are normal.
  spread_tolerance: Factor = 1.15,

  // The factor by which an event's overall odds may be off.
  event_bias_tolerance: Factor = 1.1,

  // The factor by which the odds that most or all members are wrong about an event may be off.
  event_confidence_tolerance: Factor = 1.25,
}
  where min_events >= 1
    and 0.0 <= bias_tolerance <= 0.5
    and standard_errors > 0.0
    and standard_errors.is_finite()

// Whether an event that was observed this many times gets a diagnosis. The first test only matters
// past 2^53, where two counts can round to the same float.
internal fn Policy.has_enough_events(self, happened: Int) -> Bool {
  // So there are `min_events` independent ones, but for rounding.
  claim if result {
    F64(happened) / @cases_per_sample >= F64(@min_events) * (1.0 - 1e-14)
  }

  happened >= @min_events and F64(happened) >= F64(@min_events) * @cases_per_sample
}

fn Policy.share(self, hits: F64, misses: F64) -> Interval {
  evidence.share(hits / @cases_per_sample, misses / @cases_per_sample, @standard_errors)
}

fn Policy.against_chance(self, hits: F64, misses: F64, chance: F64) -> Finding {
  (sample_hits, sample_misses) = (hits / @cases_per_sample, misses / @cases_per_sample)
  evidence.against_chance(sample_hits, sample_misses, chance, @standard_errors)
}

// Working these out takes ten times as long as the rest of a report, so the build does it for the
// default tolerance and the usual ensembles, from 2 members up.
const usually_tolerated: List<Tolerated> =
  List.filled_by(100, index => Tolerated.of(index + 2, Policy {}.spread_tolerance))

fn Policy.tolerated(self, member_count: Size) -> Tolerated {
  is_default = @spread_tolerance == Policy {}.spread_tolerance
  if is_default and usually_tolerated.get(member_count - 2) is some(known) { return known }

  Tolerated.of(member_count, @spread_tolerance)
}

// With more of the observations than this on one side of the ensemble, what its ranks seem to say
// about its spread may come from the bias alone.
const lopsided_share = 0.8

// `bins` is the histogram of the counts. They leave out the cases in which every member ties.
pub fn of_ranks(counts: [RankCount], bins: [F64], policy: Policy) -> Diagnosis {
  member_count = bins.size - 1

  // If there's a middle rank, half of it is on each side.
  half = bins.size / 2
  middle = math.sum(bins[half..bins.size - half]) / 2.0
  lower = math.sum(bins[..half]) + middle
  upper = math.sum(bins[bins.size - half..]) + middle
  cases = lower + upper

  bias: Bias = match policy.share(upper, lower).against(around_half(policy.bias_tolerance)) {
    :within if has_many_wide_ties(counts, member_count) => :unclear
    finding => bias_from(finding)
  }

  if max(lower, upper) > lopsided_share * cases { return Diagnosis { bias, confidence: :unclear } }

  tolerated = policy.tolerated(member_count)

  // Large misses crowd the outermost ranks, and the quarters can look right in spite of them.
  outermost = Tails.of(bins, 1, policy)
  ends = outermost.against(tolerated.outermost)
  if ends.all(end => end is :over) { return Diagnosis { bias, confidence: :overconfident } }

  quarters = Tails.of(bins, quarter_width(member_count), policy)
  spread = quarters.rough_finding(tolerated.relative_spread)
    else quarters.relative_spread().against(tolerated.relative_spread)

  // With wide ties or skewed weather, such as wind, a bias changes the relative spread too. So a
  // fault has to show at both ends, as a bias never does, and an all-clear needs a bias ruled out.
  confidence: Confidence = match spread {
    :under if shows_at_both_ends([quarters, outermost], :over) => :overconfident
    :over if are_too_many_outside(bins, policy) => :unclear
    :over if shows_at_both_ends([quarters, outermost], :under) => :underconfident
    :within if ends.any(end => end is :under | :over) => :unclear
    :within if bias is :unbiased => :about_right
    else => :unclear
  }

  Diagnosis { bias, confidence }
}

// `lower` and `upper` are the totals in each half. Returns none if too few cases were compared.
pub fn of_amounts(compared: Int, lower: F64, upper: F64, policy: Policy) -> Bias? {
  claim (result is not none) == policy.has_enough_events(compared)

  if not policy.has_enough_events(compared) { return none }

  bias_from(policy.share(upper, lower).against(around_half(policy.bias_tolerance)))
}

fn around_half(reach: F64) -> Interval { Interval { low: 0.5 - reach, high: 0.5 + reach } }

// Whether the observation ties with at least half of the members in over 5% of the cases. Such ties
// are shared out so widely that they can even out any fault of the other cases.
fn has_many_wide_ties(counts: [RankCount], member_count: Int) -> Bool {
  wide = counts.sum(count => if 2 * count.tied >= member_count { count.cases } else { 0 })
  wide > counts.sum(count => count.cases) / 20
}

// The finding is about how often the observation is in the upper half, or how often an event
// happens.
table bias_from(finding: Finding) -> Bias {
  :under   => :too_high
  :within  => :unbiased
  :over    => :too_low
  :unclear => :unclear
}

// The shares of the cases in some ranks at each end of a histogram, what each would be if it were
// flat, and whether each is over or under that.
type Tails { bottom: Interval, top: Interval, flat: F64, at_bottom: Finding, at_top: Finding }

fn Tails.of(bins: [F64], width: Size, policy: Policy) -> Tails {
  (bottom, above) = (math.sum(bins[..width]), math.sum(bins[width..]))
  (top, below) = (math.sum(bins[bins.size - width..]), math.sum(bins[..bins.size - width]))
  flat = F64(width) / F64(bins.size)
  Tails {
    bottom: policy.share(bottom, above),
    top: policy.share(top, below),
    flat,
    at_bottom: policy.against_chance(bottom, above, flat),
    at_top: policy.against_chance(top, below, flat),
  }
}

// Compares each end with the shares that are tolerated, and keeps only what chance can't explain.
fn Tails.against(self, tolerated: Interval) -> [Finding; 2] {
  [
    if @bottom.against(tolerated) == @at_bottom { @at_bottom } else { :unclear },
    if @top.against(tolerated) == @at_top { @at_top } else { :unclear },
  ]
}

// Whether the two outermost ranks together clearly hold more than a sound ensemble's would.
fn are_too_many_outside(bins: [F64], policy: Policy) -> Bool {
  (outside, inside) = (bins[0] + bins[bins.size - 1], math.sum(bins[1..bins.size - 1]))
  policy.against_chance(outside, inside, 2.0 / F64(bins.size)) is :over
}

// A bias leaves too few cases at one end and too many at the other, however many ranks are taken.
// So each end may show the finding in any of the tails.
fn shows_at_both_ends(all: [Tails], finding: Finding) -> Bool {
  all.any(tails => tails.at_bottom == finding) and all.any(tails => tails.at_top == finding)
}

// Measures the ensemble's spread against the spread that it should have, which gives 1. A bias
// alone puts more cases in the two tails together. But if the errors are normal, it moves one as
// far up as the other down on that distribution's scale, so it drops out of their sum.
fn Tails.relative_spread(self) -> Interval {
  // This is negative, so the high ends of the shares give the low end of the result.
  flat = 2.0 * normal_quantile(@flat)
  Interval {
    low: (normal_quantile(@bottom.high) + normal_quantile(@top.high)) / flat,
    high: (normal_quantile(@bottom.low) + normal_quantile(@top.low)) / flat,
  }
}

// Compares the relative spread with what's tolerated, by rough quantiles. Returns none if the exact
// ones could give another finding.
fn Tails.rough_finding(self, tolerated: Interval) -> Finding? {
  low = try @rough_spread(@bottom.high, @top.high)
  high = try @rough_spread(@bottom.low, @top.low)
  widest = Interval { low: low.low, high: high.high }.against(tolerated)
  narrowest = Interval { low: low.high, high: high.low }.against(tolerated)
  if widest == narrowest { widest } else { none }
}

// Returns an interval that holds one end of the relative spread.
fn Tails.rough_spread(self, bottom_share: F64, top_share: F64) -> Interval? {
  bottom = try rough_normal_quantile(bottom_share)
  top = try rough_normal_quantile(top_share)
  flat = try rough_normal_quantile(@flat)
  (least, most) = (bottom.low + top.low, bottom.high + top.high)
  Interval {
    low: min(most / (2.0 * flat.low), most / (2.0 * flat.high)),
    high: max(least / (2.0 * flat.low), least / (2.0 * flat.high)),
  }
}

// Returns none if the event was observed too few times.
pub fn of_event(outcomes: [Outcomes], policy: Policy) -> Diagnosis? {
  claim (result is not none) == policy.has_enough_events(outcomes.sum(row => row.happened))

  if not policy.has_enough_events(outcomes.sum(row => row.happened)) { return none }

  var all = Trials {}
  for voters, row in outcomes {
    all.add(row.happened, row.did_not_happen(), F64(voters) / F64(outcomes.size - 1))
  }

  // What's expected comes from a few members, so chance affects it as well as what's observed.
  bias = split_cases(outcomes).confirm(all.against(policy.event_bias_tolerance, policy), policy)

  // A bias brings more surprises of one kind and fewer of the other, so the two have to agree.
  // Timid forecasts can make up for certain ones that fail, so those are judged by themselves too.
  overall = surprises(outcomes, policy, largest_minority: (outcomes.size - 1) / 2)
  certain = surprises(outcomes, policy, largest_minority: 1)
  confidence: Confidence = match overall {
    _ if certain is (:over, :over) => :overconfident
    (:over, :over) => :overconfident
    _ if certain is (:over, _) | (_, :over) => :unclear
    (:within, :within) => :about_right
    (:under, :under) => :underconfident
    else => :unclear
  }

  Diagnosis { bias: bias_from(bias), confidence }
}

// Takes the observation as one more member, and looks at the cases where only some of them all had
// the event. If j of n did, a sound ensemble gives the observation a chance of exactly j/n to be
// one of them.
fn split_cases(outcomes: [Outcomes]) -> Trials {
  var trials = Trials {}
  for with_event in 1..outcomes.size {
    chance = F64(with_event) / F64(outcomes.size)
    trials.add(outcomes[with_event - 1].happened, outcomes[with_event].did_not_happen(), chance)
  }

  trials
}

// Finds how often the observation had the event, in the split cases where a minority did. The
// forecast's own probability would blame a small ensemble just for being small. If it's a minority
// of one, then no member had the event, and a certain forecast failed.
//
// The second result is the same for the cases where a minority didn't have the event.
fn surprises(outcomes: [Outcomes], policy: Policy, largest_minority: Int) -> (Finding, Finding) {
  var with_event = Trials {}, without_event = Trials {}
  for minority in 1..=largest_minority {
    chance = F64(minority) / F64(outcomes.size)
    with_event.add(outcomes[minority - 1].happened, outcomes[minority].did_not_happen(), chance)

    majority = outcomes.size - minority
    without_event.add(outcomes[majority].did_not_happen(), outcomes[majority - 1].happened, chance)
  }

  tolerance = policy.event_confidence_tolerance
  (
    with_event.confirm(with_event.against(tolerance, policy), policy),
    without_event.confirm(without_event.against(tolerance, policy), policy),
  )
}

// How often something happened and didn't, and how often each was expected.
type Trials { hits: Int = 0, misses: Int = 0, expected_hits: F64 = 0.0, expected_misses: F64 = 0.0 }

fn Trials.add(edit self, hits: Int, misses: Int, chance: F64) {
  @hits += hits
  @misses += misses
  @expected_hits += F64(hits + misses) * chance
  @expected_misses += F64(hits + misses) * (1.0 - chance)
}

// Finds whether there were more hits or fewer than were expected.
fn Trials.against(self, odds_tolerance: Factor, policy: Policy) -> Finding {
  if @hits + @misses == 0 { return :unclear }

  tolerated = Interval {
    low: @expected_hits / (@expected_hits + @expected_misses * odds_tolerance),
    high: @expected_hits / (@expected_hits + @expected_misses / odds_tolerance),
  }

  policy.share(F64(@hits), F64(@misses)).against(tolerated)
}

// Keeps a fault only if chance can't explain these trials, whose own chances have to be exact.
fn Trials.confirm(self, finding: Finding, policy: Policy) -> Finding {
  if finding is :within | :unclear { return finding }

  chance = @expected_hits / (@expected_hits + @expected_misses)
  if policy.against_chance(F64(@hits), F64(@misses), chance) == finding {
    finding
  } else {
    :unclear
  }
}
