# Reviews

## 2027-01-07, at 33bb662
I found two bugs, both false all-clears for rain, and none in counting, scoring or merging.

Below, "2 with 0, 3, 4" is an observation of 2 whose members forecast 0, 3 and 4. Cases are in the
valley, under the default policy. A rain verifier has a step of 0.1, a range of 0 to 500 and a dry
limit of 0.

### Bug 1: dry days get overconfident rain "confidence about right"
**Input.** A rain verifier of four members, with:
- 9,000 wet cases, all with 2, 4, 6, 8. The observations are 1 and 9, 3,600 times each, and 3, 5 and 7,
  600 times each.
- 90,000 nearly dry cases that are exactly sound: 72,000 of 0 with 0, 0, 0, 0.1, and 18,000 of 0.1 with
  0, 0, 0, 0.

**Right answer.** `overconfident`, or at least `unclear`. In the wet cases, 80% of the observations are
outside the ensemble, where 40% should be, and those cases alone get "unbiased, overconfident". The
nearly dry ones say nothing about the spread of real rain. README.md promises `unclear` unless the cases
rule a fault out.

**What it did.** "unbiased, confidence about right", and the amounts are "unbiased".

Random weather does it too. I gave 30 members 85,000 cases. In 15% it rained 10 to 15 mm, with errors of
2 mm and a spread of 1 mm, which is **half the right spread**. In the rest, each member and the
observation had a 5% chance of 0.1 to 1 mm. It printed "spread/error 0.52" and "unbiased, confidence
about right", though `spread_tolerance` is 1.15. A spread of 0.7 of the right one, with rain in 30% of
the cases, was cleared as well.

### Bug 2: false drizzle gets rain that's too low "unbiased"
**Input.** A verifier of four members, for rain or with no description, with:
- 8,000 wet cases, all with 2, 4, 6, 8. The observations are 1, 3, 5 and 7, 1,000 times each, and 9,
  4,000 times.
- 12,000 of 0 with 0, 0, 0, 0.1.

**Right answer.** Not `unbiased`, and so not `about_right`. An observation ties with 45% of the members
on average. So NOTES.md says that `unbiased` needs `bias_tolerance` to be met in just the cases where
most members are wet. In those, 68.75% of the observations are in the upper half, and the limit is 55%.
They alone get "forecasts too low, confidence unclear".

**What it did.** "unbiased, confidence about right". With a dry limit it also says "amounts too low",
but without one no diagnosis warns. A like input with 30 members does the same.

### For the owner to decide
These are documented or follow from a ticket, but could hurt a user.
- **An empty season refuses a described month.** `Verifier.new(3)` refuses a rain verifier that has 2
  with 0, 3, 4, saying "the descriptions differ". The ticket names no such refusal, and says that merging
  into an empty verifier gives the other's reports. This is the open question in NOTES.md.
- **A month that's merged twice can earn a diagnosis.** Fifteen of -1 with -2, 0, 1, merged twice, give
  30 frosts and "probabilities too low".
- **Fill values pass without a range.** Ten observations of -999 among 10,000 took the RMSE from 1.53 to
  31.72, still with "unbiased, confidence about right".
- **Opposite biases look like overconfidence.** With the right spread of 1.5, half of the cases 1.5 too
  warm and half 1.5 too cold got "unbiased, overconfident".
- **A step is counted from zero, which doesn't suit kelvins.** With a step of 0.1, an observation of
  273.15 (0.0 °C) counts as frost "below 273.15". With no step it doesn't. Likewise 0.35 rounds down, as
  its 32-bit value is just under the half. Both follow the ticket's formula.

### What I tried
All of it ran through a caller outside the project.
- 400 random runs of batches and merges, with and without AVX-512, against a plain version written
  afresh in Python. All 4,800 reports agreed in their counts, errors, Brier scores, amounts and whether
  they had a diagnosis, and so did the text of 213 refusals. The runs had 2 to 16,384 members, 0 to 9
  events, batches of 0 to 7,681 cases, many ties, units from 1e-44 to 3e37, missing values, each part of
  a description, merges of a verifier with itself, and counts of up to 1e14. Nothing panicked.
- Each refusal of a merge, README.md's three examples, the demo and the year's benchmark.
- 200,000 members, and 500 events. Each run took under a second.
- Diagnoses of rain with planted flaws, which found the bugs above.
