# ensemble

A Stet package that checks whether an ensemble of weather forecasts is as uncertain as it should be.
Give it forecasts and station observations. For coastal, valley and mountain stations separately, it
returns a rank histogram, spread and error, Brier scores for events such as frost, and a diagnosis of
bias and overconfidence. It can clean raw data for you, and judge the amount of rain.

## Using it
Add it to your project with `stet add PATH_TO_THIS_FOLDER weather/ensemble`.

```stet
import weather/ensemble { Verifier }

fn main() {
  var verifier = Verifier.new(3, [ensemble.frost])
  verifier.add(
    [:coastal, :valley, :valley],  // The terrain of each case's station.
    [4.0, -3.0, 0.5],  // What was observed.
    [
      [3.5, -1.0, 0.5],  // The first member's forecast for each case.
      [4.2, 0.5, 1.0],
      [5.0, -2.0, 2.0],
    ],
  )

  report = verifier.report(:valley)
  Console.print("{report.histogram}")  // [1.5, 0.5, 0, 0]
  Console.print("{report}")
}
```

A *case* is one observation, with each member's forecast of it. Make a verifier for each quantity and
lead time, and add as many batches as you like. It keeps tallies, and not the cases. If a model gives
you one flat list, a member at a time, pass `values.chunks(case_count).list()`, which copies no values
but needs at least one case.

| Call | What it does |
|-|-|
| `Verifier.new(member_count, events, description)` | Needs at least 2 members, and the rest is optional. An event is like `Event { name: "wet", when: :at_or_above, threshold: 0.1 }`, and `ensemble.frost` is below 0 °C. |
| `add(terrains, observed, members)` | Adds a batch, or fails with `BadBatch` if its sizes disagree or a value is missing, which means NaN, infinite or out of range. |
| `add_skipping_missing(…)` | Leaves out each case that has such a value, and counts it as `skipped`. |
| `merge(other)` | Adds all that another verifier has tallied, or fails with `BadMerge` (see Merging). |
| `report(terrain, policy)` | Returns a `Report`, which you can print. core/report.stet describes its fields. The policy is optional. |

**Ties.** An observation that equals t members gives 1/(t + 1) to each of the t + 1 ranks that it could
have. `rank_counts` has the whole numbers behind the histogram. Only equal values tie, so give rain a
`step` (see Raw data), or a model's traces of drizzle will look like a wet bias.

**Fill values.** Give a range that leaves out those such as -999, or they're taken for weather. A -999
in one case of a thousand can make the RMSE dozens of times too large, without a warning.

demo/main.stet verifies a year of made-up forecasts. Run it with
`stet build demo/main.stet -o tmp/demo && tmp/demo`. This is part of what it prints:

```text
valley: 36,153 cases, and 347 skipped
  ranks  █▇▆▅▅▅▄▄▄▄▃▃▃▃▃▃▃▃▃▂▂▂▂▂▂▂▂▂▂▁▁
    bias 0.88, RMSE 1.76, spread 1.50, spread/error 0.87
    forecasts too high, confidence unclear
  frost: observed 14,702 times, Brier score 0.048, skill 0.80
    probabilities too low, confidence unclear
  severe cold: observed 23 times, Brier score 0.00049, skill 0.23
    too few events for a diagnosis
mountain: 36,108 cases, and 392 skipped
  ranks  █▃▂▂▂▂▂▁▁▁▁▁▁▁▁▁▁▁▁▁▁▁▁▁▂▂▂▂▂▃█
    bias 0.01, RMSE 1.50, spread 0.75, spread/error 0.51
    unbiased, overconfident
  frost: observed 23,106 times, Brier score 0.045, skill 0.81
    unbiased, overconfident
  severe cold: observed 820 times, Brier score 0.011, skill 0.51
    probabilities too low, overconfident
```

Bias, RMSE and spread are printed with the fewest decimal places, and at least two, that show two
significant digits of the larger of RMSE and spread. A Brier score gets the fewest that show two of its
own, and at least three. If the number that decides is zero, there are no extra places. Spread/error and
skill always get two. No number has an exponent, and one that prints as zero has no minus sign. The
report's fields have every digit.

## Raw data
Describe the quantity, and the verifier cleans each value as it reads it. Your lists aren't changed.

```stet
import weather/ensemble { Description, Verifier }

fn main() {
  rain = Description { step: 0.1, lowest: 0.0, highest: 500.0, dry_limit: 0.0 }
  var verifier = Verifier.new(3, [], rain)
  verifier.add_skipping_missing(
    [:valley, :valley, :valley, :valley],
    [0.0, 2.0, 5.0, -999.0],  // The last gauge sent a fill value.
    [
      [-0.0001, 0.0002, 0.0007, 1.0],  // The model's traces round to zero.
      [0.0004, 3.04, 0.98, 2.0],
      [0.04, 3.96, 6.01, 3.0],
    ],
  )

  Console.print("{verifier.report(:valley)}")
}
```

```text
valley: 3 cases, and 1 skipped (1 out of range)
  ranks  ▂██▂
    bias -0.78, RMSE 1.55, spread 2.21, spread/error 1.65
    bias unclear, confidence unclear
  amounts: compared in 2 cases
    too few cases for a diagnosis
```

| `Description` field | Meaning |
|-|-|
| `step` | The instrument's resolution, from 1e-12 to 1e12. Each finite observation and forecast is first rounded to it, with halves away from zero, as `F32((F64(value) / step).round() * step)`. Everything uses the rounded values. Thresholds and limits aren't rounded. |
| `lowest`, `highest` | A finite value that's under the lowest or over the highest, once rounded, is out of range and counts as missing. `add` gives it a reason of its own. A report's `out_of_range` says how many skipped cases had one, so that you notice a range that's too tight. |
| `dry_limit` | A value above it is wet. With one, a report also has `amounts`, and nothing else in it changes. |

Each field is optional. A description can't be made with a step outside its bounds, a limit that isn't
finite, or a lowest value over the highest. Trying to is a panic, as with a bad policy. So if the numbers
come from outside, check them with `Step.of`, `Limit.of` and `lowest <= highest`.

**Amounts** are about how much falls when it does rain. A counted case is *compared* if its observation
is wet, and at least one wet member differs from it. The observation is ranked among the wet members
alone, with ties shared as usual, and a middle rank is half in each half. `amounts` has the number
`compared`, and the totals `lower_half` and `upper_half`. From `min_events` × `cases_per_sample` compared
cases on, it also has a `bias`, which comes from the upper half's share by the interval and the policy
that the ranks' bias uses. To judge how often it rains, add an event.

## Merging
A rare event may need a whole season to get a diagnosis. Merge the months' verifiers, and you don't need
their forecasts again.

```stet
import weather/ensemble { Verifier }

fn main() {
  var january = Verifier.new(3, [ensemble.frost])
  january.add([:valley], [-3.0], [[-1.0], [0.5], [-2.0]])

  var february = Verifier.new(3, [ensemble.frost])
  february.add([:valley, :coastal], [0.5, 4.0], [[0.5, 3.5], [1.0, 4.2], [2.0, 5.0]])

  var winter = Verifier.new(3, [ensemble.frost])
  winter.merge(january)
  winter.merge(february)
  Console.print("{winter.report(:valley)}")
}
```

```text
valley: 2 cases
  ranks  █▃__
    bias 1.42, RMSE 1.60, spread 1.04, spread/error 0.75
    bias unclear, confidence unclear
  frost: observed 1 time, Brier score 0.056, skill 0.78
    too few events for a diagnosis
```

The receiver keeps its own settings, and its reports are those of one verifier that was given every
batch, apart from the rounding of bias, RMSE, spread and spread/error. The other isn't changed, and both
can go on taking batches and being merged. A verifier can't tell which cases it already has, so a month
that's merged twice is counted twice.

A refused merge changes nothing, and gives the first of these reasons that applies:

| `BadMerge` | Prints as | When |
|-|-|-|
| `member_count(expected, found)` | expected 3 members, but got 4 | The member counts differ. The receiver's is first. |
| `events_differ` | the events differ | They differ in number, order, name, comparison or threshold. |
| `descriptions_differ` | the descriptions differ | The step, range or dry limit differs, and the other has counted or skipped a case. Its tallies can't be read again in the receiver's way, so **give the season the months' description.** |

## Diagnoses
The ranks and each event get a `bias` (`too_low`, `unbiased` or `too_high`) and a `confidence`
(`overconfident`, `about_right` or `underconfident`). Either is `unclear` if the cases can neither show
a fault nor rule one out, and ruling one out takes thousands of them. The ranks' bias comes from the
histogram's halves, and their confidence from its two ends. They only call the confidence
`about_right` if they also call the ensemble `unbiased`.

**Large misses.** Each outermost rank is held against the shares that it would have with unbiased normal
errors and a spread within `spread_tolerance`. For 30 members, that's 1.9% to 5.0% by default. "Clearly"
means by more than chance explains, under your policy.
- If both clearly hold more, the ranks are `overconfident`, unless over 80% of the cases are in one half.
- If either clearly holds more or fewer, they aren't `about_right`.
- If the two together clearly hold more than a sound ensemble's would, they aren't `underconfident`.

**Rain, and other wide ties.** Leave out the cases in which every member equals the observation. If it
ties with at least half of the members in over 5% of the rest, the ranks say `unclear` in place of
`unbiased` or `about_right`. They still name faults. So **sound rain will seldom get the ranks'
all-clear.** Give it a dry limit and look at `amounts`, and add events for how often it rains and for
heavy rain. The rule goes for any quantity, such as a temperature whose step is coarser than its errors.

**Certain forecasts.** An event has two kinds: no member has it, or all do. Each is also judged by itself,
with the observation taken as one more member. If both are wrong clearly more often than
`event_confidence_tolerance` allows, the event is `overconfident`. If just one is, it's neither
`about_right` nor `underconfident`. One surprise is never enough.

Ranks can't show everything:
- Opposite flaws in one group can still cancel out, such as a spread that's too wide at some stations and
  too narrow at others.
- Opposite biases at a group's stations look like overconfidence, and so does noise in the observations.
- A bias can hide a wrong spread, above all if it's strong, the members are few or the weather is
  skewed, as wind and rain are. The confidence is then `unclear`, so take the bias out and verify again.

Cases are taken as independent unless your policy says otherwise. If 20 stations share their errors, a
sound ensemble is blamed about one time in six until you raise `cases_per_sample`. The tolerances are
yours to set too, and their defaults were only tried on simulated weather.

| `Policy` field | Default | Meaning |
|-|-|-|
| `min_events` | 30 | An event that a group observed fewer than `min_events` × `cases_per_sample` times gets no diagnosis. Its counts and scores are still given, unscaled. The same goes for amounts, and their compared cases. |
| `standard_errors` | 2.5 | How far past a tolerance, or inside it, the evidence has to be. |
| `cases_per_sample` | 1 | How many cases are worth one independent case. **Raise it if nearby stations or times share their errors,** or verdicts will come too soon. |
| `bias_tolerance` | 0.05 | 45% to 55% of the observations may be in the ensemble's lower half, or for amounts, in its wet members'. |
| `spread_tolerance` | 1.15 | The factor by which the spread may be off, however few the members. It supposes that the errors are normal and unbiased. |
| `event_bias_tolerance` | 1.1 | The factor by which an event's overall odds may be off. |
| `event_confidence_tolerance` | 1.25 | The same, for the odds that most members are wrong about it, or all of them. |

## Speed
bench/year.stet times a year of 700 stations at 60 lead times, for temperature (30 members, three
events) and rain (51 members, five events), with monthly reports. That's 31 million cases. On a shared
Xeon, where times vary by a fifth:

| | AVX-512 | AVX2 |
|-|-|-|
| Four cores | 0.75 s | 1.1 s |
| One core | 1.3 s | 1.9 s |

Its 120 verifiers hold under 1 MB in all. To measure yours, run
`stet build bench/year.stet -o tmp/year && tmp/year`. bench/main.stet times other sizes, beside the
plain version.

`tmp/year 5 241 described` gives both quantities a step and a range, and rain a dry limit. These times
are from another machine, a shared EPYC, and each is the median of seven runs:

| | AVX-512 | AVX2 |
|-|-|-|
| Four cores, with descriptions | 0.75 s | 1.05 s |
| Four cores, without | 0.45 s | 0.55 s |
| One core, with descriptions | 1.4 s | 2.15 s |
| One core, without | 0.57 s | 0.95 s |

One of those reports takes about 4 microseconds. It takes at least 50 more if you change
`spread_tolerance`, or have over 101 members.

A described verifier still keeps only tallies. While it adds a batch, each core rounds a copy of at most
240 cases at a time.

A batch of about 12,000 forecasts or more is usually shared among the cores, which changes no digit of
a report. That takes over twice the CPU time, and gains little if the batch was only just written, so
set `STET_CORES=1` if other programs need the cores. If you have many verifiers, giving each core whole
ones with `verifiers.parallel_each(…)` is twice as fast again.

## What's proved
These hold for any batches, merges, ensemble, events and description. The claims are in ensemble.stet
and proved.stet. A report's `errors` are its bias, RMSE, spread and spread/error.

- **Refusals.** `add` accepts a batch exactly when its sizes agree and no value is missing, and
  `add_skipping_missing` exactly when its sizes agree. A batch that's refused changes nothing.
- **Ranks.** A report's rank counts are those of a plain count, member by member. Each case is counted
  once, in its own group, or is counted as skipped there if it has a missing value.
- **Ties.** The histogram gives the same share of a tie to each rank that it could have, and none to
  any other.
- **Events.** For each of the four comparisons, a case is counted under exactly the number of members
  that forecast the event, and as happened exactly if its observation meets the comparison.
- **Rare events.** An event has a diagnosis exactly when the group really observed it at least
  `min_events` × `cases_per_sample` times, not counting skipped cases. That's a floating-point product,
  and one that's too large to reach means no diagnosis.
- **The all-clear.** The ranks' confidence is never `about_right` unless their bias is `unbiased`. They're
  neither if the observation ties with at least half of the members in over 5% of the group's counted
  cases, leaving out those in which it ties with them all.
- **Steps and ranges.** A report is, to its last digit, the one that you'd get by rounding each value by
  the formula above and putting NaN for those out of range. Only `out_of_range` differs. It's exactly
  the number of the group's cases that had such a value, and is never more than `skipped`.
- **Amounts.** A report has them exactly when there's a dry limit, which changes nothing else in it. Their
  count and totals are those of a plain count, rank by rank (core/proofs/amounts.stet), and only the
  group's compared cases affect them. There's a verdict exactly when those reach `min_events` ×
  `cases_per_sample`.
- **Missing values.** A case that has one changes nothing in a report but `skipped` and `out_of_range`.
  It's in no count, score or diagnosis, and adds nothing to bias, RMSE or spread.
- **Order.** Reordering the members, the cases or the months that are merged changes nothing in a report
  but its `errors`.
- **Batches.** A report is the same to its last digit however the cases were cut into batches.
- **Refused merges.** `merge` is accepted exactly when the member counts and events are equal, and either
  the descriptions are too or the other verifier is empty. A merge that's refused changes nothing.
- **Merging.** Apart from `errors`, the receiver's reports are those of one verifier that was given every
  case. It keeps its settings, and the other verifier isn't changed.
- **Empty verifiers** have neither counted nor skipped a case. Merging one in changes no digit of a
  report. Merging into one that has the same settings gives the other's reports to the last digit.

**Where the proofs stop.**
- No proof says that a diagnosis is right: neither that a sound ensemble gets the all-clear, nor that a
  flawed one doesn't. Apart from the rules under "The all-clear", that's only tested.
- `errors` are sums of floats, so they're only the same to the last digit if the order and the merges
  are the same too. No proof says how far rounding can move them otherwise. If rounding is the only
  error, spread/error can be huge in one order and absent in another.
- It's only tested that no call panics. Indexes and overflows are checked at run time wherever the
  compiler can't rule them out, so a bug there would panic, and not miscount.
- The proofs are about the source, and not about the instructions or the threads that it's compiled to.

## What's only tested
- That the real vector instructions give those answers, with and without AVX-512. test/paths.sh
  compares them with the plain version in tests/plain.stet for 0 to 8 and 13 events, on each size of
  block, with missing values in each lane, with refused batches, with merges, and for each part of a
  description. test/vectors.sh does so for large batches, and test/year.sh checks a year's reports to the
  last digit on 1, 2 and 4 cores, with and without descriptions.
- That rounding to a step never makes a finite value infinite, and so missing.
- That the formulas for bias, RMSE, spread and the Brier scores are the right ones, and that rounding
  doesn't spoil them or make a variance negative. The proofs only say which cases go into them. They're
  compared with the plain version, and with examples worked by hand.
- Which reason a refusal gives.
- How a report is printed, including that small scores don't print as zero. The tests read its numbers
  back, in units from the smallest to the largest.
- Which diagnosis is given, apart from the rules about the all-clear. That's tested on simulated
  temperature, rain and wind with known flaws, and hasn't been tried on real forecasts. In those tests,
  whose cases are independent, chance blames a sound ensemble in under 1% of diagnoses. That goes for
  amounts too, with gauges that read in steps of 0.1, 1 and 5.
- The rules on large misses, certain forecasts and `spread_tolerance`. They're tested on drawn histograms
  and outcomes of 2 to 51 members, with the shares for normal errors worked out in a second, plain way.
