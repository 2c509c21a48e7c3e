# ensemble

This Stet package checks whether an ensemble of weather forecasts is as uncertain as it should be. You
give it forecasts and station observations. It tells you whether the forecasts are biased or too sure of
themselves, separately for coastal, valley and mountain stations.

An **ensemble** is a bundle of slightly different forecasts of the same weather, and each of them is a
*member*. The members should disagree by just as much as the weather is uncertain. If they do, the real
weather behaves like one more member, and we call the ensemble *sound*.

A **rank histogram** shows whether that's so. A *case* is one observation, together with each member's
forecast of it, and its *rank* is the number of members that are below the observation. The histogram
counts the cases at each rank. For a sound ensemble it's flat, since every rank is equally likely. It
slopes if the forecasts are biased. It's shaped like a U if the members are too close together, and like
a dome if they're too far apart.

## Verifying an ensemble
Make a program, and add this package to it:

```sh
stet new verify tool empty
cd verify
stet add PATH_TO_THIS_FOLDER weather/ensemble
```

Put this in src/main.stet. It makes up temperatures for three stations, with flaws in the forecasts for
two of them, and gives a verifier one *batch* of cases for each day.

```stet
import random
import weather/ensemble { Terrain, Verifier }

fn draw(edit rng: random.Rng, mean: F64, spread: F64) -> F32 { F32(mean + spread * rng.normal()) }

fn main() {
  stations: [Terrain] = [:coastal, :valley, :mountain]
  var verifier = Verifier.new(10, [ensemble.frost])  // The ensemble has ten members.
  var rng = random.new(1)

  for _day in 0..20_000 {
    outlook = 3.0 * rng.normal()
    observed = stations.map(_ => draw(edit rng, outlook, 1.0))

    // Each member has a forecast for each station.
    members = List.filled_by(10, _ => [
      draw(edit rng, outlook, 1.0),  // The coast's forecasts are sound.
      draw(edit rng, outlook + 0.7, 1.0),  // The valley's are too warm.
      draw(edit rng, outlook, 0.5),  // The mountain's are too close together.
    ])

    verifier.add(stations, observed, members.map(member => member[..]))
  }

  for terrain in Terrain.all { Console.print("{verifier.report(terrain)}") }
}
```

Then `stet run` prints a report for each terrain:

```text
coastal: 20,000 cases
  ranks  ███████████
    bias 0.01, RMSE 1.04, spread 1.00, spread/error 1.01
    unbiased, confidence about right
  frost: observed 10,016 times, Brier score 0.080, skill 0.68
    unbiased, confidence about right
valley: 20,000 cases
  ranks  █▆▅▄▄▃▃▂▂▂▁
    bias 0.69, RMSE 1.25, spread 1.00, spread/error 0.84
    forecasts too high, confidence unclear
  frost: observed 10,045 times, Brier score 0.097, skill 0.61
    probabilities too low, confidence unclear
mountain: 20,000 cases
  ranks  █▃▃▂▂▂▂▂▃▃█
    bias 0.01, RMSE 1.01, spread 0.50, spread/error 0.52
    unbiased, overconfident
  frost: observed 10,011 times, Brier score 0.082, skill 0.67
    unbiased, overconfident
```

With real data, make a verifier for each quantity and lead time, and add as many batches as you like. It
keeps tallies, and not the cases. demo/main.stet is a larger example, with 300 stations and gaps in their
observations.

## Reading a report
A report is about one *group*, which is all the stations in one terrain. The valley's says this, line by
line:

1. The group had 20,000 cases.
2. The rank histogram runs from observations under all the members, on the left, to those over all of
   them. This one leans left, so the weather was often colder than most members said.
3. The members' mean was 0.69 degrees too high on average, which is the **bias**. The **RMSE** is that
   mean's typical error (its root mean square), and the **spread** is the members' standard deviation.
   **Spread/error** is adjusted for the number of members, so that it's near 1 for a sound ensemble.
4. The ranks' **diagnosis** has one verdict on bias and one on confidence.
5. Frost is an *event*, and its probability is the share of the members that forecast it. The **Brier
   score** is the mean squared error of those probabilities, so 0 is perfect. **Skill** is 1 at best, and 0
   if always forecasting the observed rate of frost would have done as well.
6. The event has a diagnosis of its own. These warm members forecast frost too seldom.

| Verdict | What it means |
|-|-|
| `too_high`, `too_low` | The forecasts, or an event's probabilities, are biased in that direction. |
| `overconfident` | The members agree with each other more than they do with the weather. |
| `underconfident` | The members disagree more than they need to. |
| `unbiased`, `about_right` | Any flaw of that kind is small enough to tolerate. This is the *all-clear*. |
| `unclear` | The cases can neither show a fault nor rule one out. Ruling one out usually takes thousands. |

All of this is in a `Report`'s fields too, and core/report.stet describes them.

## The limits of a diagnosis
- **Cases are taken as independent,** so stations that share their errors bring verdicts too soon. With 20
  identical stations for 30 days, the ranks of a sound ensemble of 30 members were blamed in 120 of 400
  runs. Raise the policy's `cases_per_sample` if nearby stations or times share their errors.
- **Opposite biases look like overconfidence,** whether they're at different stations of a group or in
  different months that you merge. A month that's `too_high` and one that's `too_low` can make a season
  that's `unbiased` and `overconfident`.
- **Noise in the observations looks like overconfidence too.**
- **Opposite flaws can cancel out,** such as a spread that's too wide at some stations and too narrow at
  others.
- **A bias can hide a wrong spread,** above all if it's strong, the members are few or the weather is
  skewed, as wind and rain are. The confidence is then `unclear`, so take the bias out and verify again.
- **The ranks' bias is about the median,** while the printed number is about the mean. So skewed wind with
  the right mean and a wrong spread can be called biased.
- **Sound rain seldom gets the ranks' all-clear,** because dry days tie with so many members. Give it a dry
  limit and look at its amounts, and add events for how often it rains and for heavy rain.
- **Raw values are taken for weather unless you describe them.** Without a step, a model's traces of drizzle
  look like a wet bias. Without a range, a fill value of -999 in one case of a thousand can make the RMSE
  dozens of times too large, with no warning.
- **A step counts from zero, which doesn't suit kelvins.** With a step of 0.1, an observation of 273.15 is
  rounded down, and counts as "below 273.15". Convert such values to degrees Celsius first.
- **The default tolerances have only been tried on simulated weather.**

## The finer rules

### Calls
| Call | What it does |
|-|-|
| `Verifier.new(member_count, events, description)` | This makes a verifier for at least 2 members. The events and the description are optional. |
| `add(terrains, observed, members)` | This adds a batch, or fails with `BadBatch`. Case i is `observed[i]`, at a station in `terrains[i]`, and member m forecast `members[m][i]` for it. |
| `add_skipping_missing(…)` | This does the same, but leaves out each case that has a missing value, and counts it as `skipped`. |
| `merge(other)` | This adds all that another verifier has tallied, or fails with `BadMerge`. |
| `report(terrain, policy)` | This returns a `Report`. The policy is optional. |

An event is written like `Event { name: "wet", when: :at_or_above, threshold: 0.1 }`, and `ensemble.frost`
is below 0 °C. If a model gives you one flat list, a member at a time, pass
`values.chunks(case_count).list()` as the members. That copies no values, but needs at least one case.

A value is *missing* if it's NaN, infinite or out of range. A batch with several faults is refused for the
first of these: the number of members, the number of terrains, a member's number of values, a missing
observation, and a missing forecast.

### Ties
An observation that equals t members gives 1/(t + 1) to each of the t + 1 ranks that it could have. Only
equal values tie. A report's `rank_counts` has the whole numbers behind its histogram.

### Raw data
Describe the quantity, and the verifier cleans each value as it reads it. Your lists aren't changed.

```stet
import weather/ensemble { Description, Verifier }

fn main() {
  rain = Description { step: 0.1, lowest: 0.0, highest: 500.0, dry_limit: 0.0 }
  var verifier = Verifier.new(3, [], rain)
  verifier.add_skipping_missing(
    [:valley, :valley, :valley, :valley],
    [0.0, 2.0, 5.0, -999.0],  // The last gauge sent a fill value.
    [
      [-0.0001, 0.0002, 0.0007, 1.0],  // The model's traces round to zero.
      [0.0004, 3.04, 0.98, 2.0],
      [0.04, 3.96, 6.01, 3.0],
    ],
  )

  Console.print("{verifier.report(:valley)}")
}
```

```text
valley: 3 cases, and 1 skipped (1 out of range)
  ranks  ▂██▂
    bias -0.78, RMSE 1.55, spread 2.21, spread/error 1.65
    bias unclear, confidence unclear
  amounts: compared in 2 cases
    too few cases for a diagnosis
```

| `Description` field | Meaning |
|-|-|
| `step` | This is the instrument's resolution, from 1e-12 to 1e12. Each finite observation and forecast is first rounded to it, with halves away from zero, as `F32((F64(value) / step).round() * step)`. Everything uses the rounded values. Thresholds and limits aren't rounded. |
| `lowest`, `highest` | A finite value that's under the lowest or over the highest, once rounded, is out of range and counts as missing. `add` gives it a reason of its own. A report's `out_of_range` says how many skipped cases had one, so that you notice a range that's too tight. |
| `dry_limit` | A value above it is wet. With one, a report also has `amounts`. |

Each field is optional. A description can't be made with a step outside its bounds, a limit that isn't
finite, or a lowest value over the highest. Trying to is a panic, as with a bad policy. So if the numbers
come from outside, check them with `Step.of`, `Limit.of` and `lowest <= highest`.

### Amounts of rain
Amounts are about how much falls when it does rain. A counted case is *compared* if its observation is
wet, and at least one wet member differs from it. The observation is ranked among the wet members alone,
with ties shared as usual, and a middle rank is half in each half. `amounts` has the number `compared`,
and the totals `lower_half` and `upper_half`. Its `bias` holds those halves to the policy's
`bias_tolerance`.

### Merging
A rare event may need a whole season to get a diagnosis. Merge the months' verifiers, and you don't need
their forecasts again.

```stet
import weather/ensemble { Verifier }

fn main() {
  var january = Verifier.new(3, [ensemble.frost])
  january.add([:valley], [-3.0], [[-1.0], [0.5], [-2.0]])

  var february = Verifier.new(3, [ensemble.frost])
  february.add([:valley, :coastal], [0.5, 4.0], [[0.5, 3.5], [1.0, 4.2], [2.0, 5.0]])

  var winter = Verifier.new(3, [ensemble.frost])
  winter.merge(january)
  winter.merge(february)
  Console.print("{winter.report(:valley)}")
}
```

```text
valley: 2 cases
  ranks  █▃__
    bias 1.42, RMSE 1.60, spread 1.04, spread/error 0.75
    bias unclear, confidence unclear
  frost: observed 1 time, Brier score 0.056, skill 0.78
    too few events for a diagnosis
```

The receiver keeps its own settings, and its reports are those of one verifier that was given every
batch, apart from the rounding of bias, RMSE, spread and spread/error. The other isn't changed, and both
can go on taking batches and being merged. A verifier can't tell which cases it already has, so a month
that's merged twice is counted twice.

A refused merge gives the first of these reasons that applies:

| `BadMerge` | Prints as | When |
|-|-|-|
| `member_count(expected, found)` | expected 3 members, but got 4 | The member counts differ. The receiver's is first. |
| `events_differ` | the events differ | They differ in number, order, name, comparison or threshold. |
| `descriptions_differ` | the descriptions differ | The step, range or dry limit differs, and the other has counted or skipped a case. Its tallies can't be read again in the receiver's way, so **give the season the months' description.** |

### The policy
A `Policy` says how much evidence a verdict needs, and how large a flaw is tolerated. Pass one to a report,
as in `verifier.report(:valley, Policy { cases_per_sample: 20.0 })`.

| `Policy` field | Default | Meaning |
|-|-|-|
| `min_events` | 30 | An event that a group observed fewer than `min_events` × `cases_per_sample` times gets no diagnosis. Its counts and scores are still given, unscaled. The same goes for amounts, and their compared cases. |
| `standard_errors` | 2.5 | The evidence has to be this far past a tolerance, or inside it. |
| `cases_per_sample` | 1 | This many cases are worth one independent case. |
| `bias_tolerance` | 0.05 | From 45% to 55% of the observations may be in the ensemble's lower half, or for amounts, in its wet members'. |
| `spread_tolerance` | 1.15 | The spread may be off by this factor, however few the members. Given enough cases with unbiased normal errors, a spread past it is named, and one inside it is cleared. |
| `event_bias_tolerance` | 1.1 | An event's overall odds may be off by this factor. |
| `event_confidence_tolerance` | 1.25 | The odds that most or all of the members are wrong about an event may be off by this factor. |

### How verdicts are reached
The ranks' bias comes from the histogram's halves, and their confidence from its two ends. A case in which
every member equals the observation is in the histogram, but isn't evidence for either. Below, "clearly"
means by more than chance explains, under your policy.

- **Bias comes first.** The ranks' confidence is only `about_right` if they're also `unbiased`. It's always
  `unclear` if over 80% of the cases are in one half.
- **Wide ties withhold the all-clear.** If the observation ties with at least half of the members in over 5%
  of the cases that are evidence, the ranks say `unclear` in place of `unbiased` or `about_right`. They
  still name faults. This goes for any quantity, such as a temperature whose step is coarser than its errors.
- **Large misses count by themselves.** Each outermost rank is held against the shares that it would have
  with unbiased normal errors and a spread within `spread_tolerance`. For 30 members, that's 1.9% to 5.0%
  by default.
  - If both clearly hold more, the ranks are `overconfident`.
  - If either clearly holds more or fewer, they aren't `about_right`.
  - If the two together clearly hold more than a sound ensemble's would, they aren't `underconfident`.
- **So do an event's certain forecasts.** There are two kinds: no member has the event, or all do. If both
  are wrong clearly more often than `event_confidence_tolerance` allows, the event is `overconfident`. If
  just one is, it's neither `about_right` nor `underconfident`.

### Printed numbers
Bias, RMSE and spread are printed with the fewest decimal places, and at least two, that show two
significant digits of the larger of RMSE and spread. A Brier score gets the fewest that show two of its
own, and at least three. If the number that decides is zero, there are no extra places. Spread/error and
skill always get two. No number has an exponent, and one that prints as zero has no minus sign. The
report's fields have every digit.

## Speed
A year of temperature and rain for 700 stations at 60 lead times is 31 million cases. On shared servers,
that takes from half a second to two seconds, depending on the cores and the vector instructions.
Descriptions make it take about twice as long. To measure your own machine, run
`stet build bench/year.stet -o tmp/year && tmp/year`. A report takes a few microseconds, or at least 50 if
you change `spread_tolerance` or have over 101 members.

A batch of about 12,000 forecasts or more is usually shared among the cores. That takes over twice the CPU
time, so set `STET_CORES=1` if other programs need them. If you have many verifiers, it's faster to give
each core whole ones, with `verifiers.parallel_each(…)`.

## What's proved
The compiler proves these for any batches, merges, ensemble, events and description. The claims are in
ensemble.stet and proved.stet. A report's `errors` are its bias, RMSE, spread and spread/error.

- **Refusals.** `add` accepts a batch exactly when its sizes agree and no value is missing, and
  `add_skipping_missing` exactly when its sizes agree. A batch that's refused changes nothing.
- **Ranks.** A report's rank counts are those of a plain count, member by member. Each case is counted
  once, in its own group, or is counted as skipped there if it has a missing value.
- **Ties.** The histogram gives the same share of a tie to each rank that it could have, and none to
  any other.
- **Events.** For each of the four comparisons, a case is counted under exactly the number of members
  that forecast the event, and as happened exactly if its observation meets the comparison.
- **Rare events.** An event has a diagnosis exactly when the group really observed it at least
  `min_events` × `cases_per_sample` times, not counting skipped cases. That's a floating-point product,
  and one that's too large to reach means no diagnosis.
- **The all-clear.** The ranks' confidence is never `about_right` unless their bias is `unbiased`. They're
  neither if the observation ties with at least half of the members in over 5% of the group's counted
  cases, leaving out those in which it ties with them all.
- **Steps and ranges.** A report is, to its last digit, the one that you'd get by rounding each value by
  the formula above and putting NaN for those out of range. Only `out_of_range` differs. It's exactly
  the number of the group's cases that had such a value, and is never more than `skipped`.
- **Amounts.** A report has them exactly when there's a dry limit, which changes nothing else in it. Their
  count and totals are those of a plain count, rank by rank (core/proofs/amounts.stet), and only the
  group's compared cases affect them. There's a verdict exactly when those reach `min_events` ×
  `cases_per_sample`.
- **Missing values.** A case that has one changes nothing in a report but `skipped` and `out_of_range`.
  It's in no count, score or diagnosis, and adds nothing to bias, RMSE or spread.
- **Order.** Reordering the members, the cases or the months that are merged changes nothing in a report
  but its `errors`.
- **Batches.** A report is the same to its last digit however the cases were cut into batches.
- **Refused merges.** `merge` is accepted exactly when the member counts and events are equal, and either
  the descriptions are too or the other verifier is empty. A merge that's refused changes nothing.
- **Merging.** Apart from `errors`, the receiver's reports are those of one verifier that was given every
  case. It keeps its settings, and the other verifier isn't changed.
- **Empty verifiers** have neither counted nor skipped a case. Merging one in changes no digit of a
  report. Merging into one that has the same settings gives the other's reports to the last digit.

**Where the proofs stop.**
- No proof says that a diagnosis is right: neither that a sound ensemble gets the all-clear, nor that a
  flawed one doesn't. Apart from the rules under "The all-clear", that's only tested.
- `errors` are sums of floats, so they're only the same to the last digit if the order and the merges
  are the same too. No proof says how far rounding can move them otherwise. If rounding is the only
  error, spread/error can be huge in one order and absent in another.
- It's only tested that no call panics. Indexes and overflows are checked at run time wherever the
  compiler can't rule them out, so a bug there would panic, and not miscount.
- The proofs are about the source, and not about the instructions or the threads that it's compiled to.

## What's only tested
- **Diagnoses** are tested on simulated temperature, rain and wind with known flaws, and haven't been tried
  on real forecasts. In those tests, whose cases are independent, chance blames a sound ensemble in under
  1% of diagnoses. That goes for amounts too, with gauges that read in steps of 0.1, 1 and 5.
- **The rules on large misses, certain forecasts and `spread_tolerance`** are tested on drawn histograms and
  outcomes of 2 to 51 members, with the shares for normal errors worked out in a second, plain way.
- **The formulas** for bias, RMSE, spread and the Brier scores are compared with the plain version in
  tests/plain.stet, and with examples worked by hand. The proofs only say which cases go into them. Tests
  also check that rounding doesn't spoil them or make a variance negative.
- **The real vector instructions** are compared with the plain version, with and without AVX-512.
  test/paths.sh does that for 0 to 8 and 13 events, on each size of block, with missing values in each lane,
  with refused batches, with merges, and for each part of a description. test/vectors.sh does it for large
  batches, and test/year.sh checks a year's reports to the last digit on 1, 2 and 4 cores.
- **Printed reports** have their numbers read back, in units from the smallest to the largest, to check that
  small scores don't print as zero.
- **The reason that a refusal gives** is only tested, and so is the rule that rounding to a step never makes
  a finite value infinite.

## Working on the package
Run `stet prove --thorough` and then `stet test --thorough --scripts` before you commit a change. NOTES.md
has the rules that must always hold.

ensemble.stet is all that a user imports. The rest is in core/, and can be read in this order, since no
file imports one from a later row.

| Files | Their job |
|-|-|
| terrain, cases, batch, moments | These are the basic definitions, and the terms that the claims use. |
| description, readings | They round raw values, and mark those that are out of range. |
| evidence, policy, diagnosis | They say what a verdict is, and how much evidence one needs. |
| counts, ranks, events, errors, amounts | Each keeps one kind of tally. |
| block, lanes, part, plan | This is the vector code that measures a batch. |
| group, and the files in group/ | They hold a verifier's tallies, add batches to them and merge them. |
| spread, tails, rank_diagnosis, event_diagnosis | They turn counts into verdicts. |
| report, printing | They make a report, and write it out. |

The longer proofs are in core/proofs/. The tests in tests/ call the package as a user would, and share
tests/helpers.stet. Keep the spec functions, tests/plain.stet and the tests' `normal_ranks` apart from the
code that they check, however alike they look, or one slip could change both.
