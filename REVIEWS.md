# Reviews
Each review describes the commit that it names. Bugs 1 to 5 have since been fixed, and their inputs are
in tests/all_clear.tests.

## 2027-01-07, at 33bb662
I found two bugs, both false all-clears for rain, and none in counting, scoring or merging.

Below, "2 with 0, 3, 4" is an observation of 2 whose members forecast 0, 3 and 4. Cases are in the
valley, under the default policy. A rain verifier has a step of 0.1, a range of 0 to 500 and a dry
limit of 0.

### Bug 1: dry days get overconfident rain "confidence about right"
**Input.** A rain verifier of four members, with:
- 9,000 wet cases, all with 2, 4, 6, 8. The observations are 1 and 9, 3,600 times each, and 3, 5 and 7,
  600 times each.
- 90,000 nearly dry cases that are exactly sound: 72,000 of 0 with 0, 0, 0, 0.1, and 18,000 of 0.1 with
  0, 0, 0, 0.

**Right answer.** `overconfident`, or at least `unclear`. In the wet cases, 80% of the observations are
outside the ensemble, where 40% should be, and those cases alone get "unbiased, overconfident". The
nearly dry ones say nothing about the spread of real rain. README.md promises `unclear` unless the cases
rule a fault out.

**What it did.** "unbiased, confidence about right", and the amounts are "unbiased".

Random weather does it too. I gave 30 members 85,000 cases. In 15% it rained 10 to 15 mm, with errors of
2 mm and a spread of 1 mm, which is **half the right spread**. In the rest, each member and the
observation had a 5% chance of 0.1 to 1 mm. It printed "spread/error 0.52" and "unbiased, confidence
about right", though `spread_tolerance` is 1.15. A spread of 0.7 of the right one, with rain in 30% of
the cases, was cleared as well.

### Bug 2: false drizzle gets rain that's too low "unbiased"
**Input.** A verifier of four members, for rain or with no description, with:
- 8,000 wet cases, all with 2, 4, 6, 8. The observations are 1, 3, 5 and 7, 1,000 times each, and 9,
  4,000 times.
- 12,000 of 0 with 0, 0, 0, 0.1.

**Right answer.** Not `unbiased`, and so not `about_right`. An observation ties with 45% of the members
on average. So NOTES.md says that `unbiased` needs `bias_tolerance` to be met in just the cases where
most members are wet. In those, 68.75% of the observations are in the upper half, and the limit is 55%.
They alone get "forecasts too low, confidence unclear".

**What it did.** "unbiased, confidence about right". With a dry limit it also says "amounts too low",
but without one no diagnosis warns. A like input with 30 members does the same.

### For the owner to decide
These are documented or follow from a ticket, but could hurt a user.
- **An empty season refuses a described month.** `Verifier.new(3)` refuses a rain verifier that has 2
  with 0, 3, 4, saying "the descriptions differ". The ticket names no such refusal, and says that merging
  into an empty verifier gives the other's reports. This is the open question in NOTES.md.
- **A month that's merged twice can earn a diagnosis.** Fifteen of -1 with -2, 0, 1, merged twice, give
  30 frosts and "probabilities too low".
- **Fill values pass without a range.** Ten observations of -999 among 10,000 took the RMSE from 1.53 to
  31.72, still with "unbiased, confidence about right".
- **Opposite biases look like overconfidence.** With the right spread of 1.5, half of the cases 1.5 too
  warm and half 1.5 too cold got "unbiased, overconfident".
- **A step is counted from zero, which doesn't suit kelvins.** With a step of 0.1, an observation of
  273.15 (0.0 °C) counts as frost "below 273.15". With no step it doesn't. Likewise 0.35 rounds down, as
  its 32-bit value is just under the half. Both follow the ticket's formula.

### What I tried
All of it ran through a caller outside the project.
- 400 random runs of batches and merges, with and without AVX-512, against a plain version written
  afresh in Python. All 4,800 reports agreed in their counts, errors, Brier scores, amounts and whether
  they had a diagnosis, and so did the text of 213 refusals. The runs had 2 to 16,384 members, 0 to 9
  events, batches of 0 to 7,681 cases, many ties, units from 1e-44 to 3e37, missing values, each part of
  a description, merges of a verifier with itself, and counts of up to 1e14. Nothing panicked.
- Each refusal of a merge, README.md's three examples, the demo and the year's benchmark.
- 200,000 members, and 500 events. Each run took under a second.
- Diagnoses of rain with planted flaws, which found the bugs above.

## 2027-01-07, second review, at e578b58
I found three more bugs, all wrong diagnoses of confidence, and none needs rain or a description. They're
numbered on from the review above, and cases are written in the same way. Random errors are normal, and
their size is their standard deviation.

### Bug 3: weather that's often far outside the ensemble gets "confidence about right"
**Input.** 31 members always forecast 1, 2, … 31. The observations are -20 and 52, 8,000 times each, and
8.5, 9.5, … 23.5, 1,000 times each. Nothing ties.

**Right answer.** `overconfident`, or at least `unclear`. Half of the observations are outside the whole
ensemble, where one in 16 should be, so the weather isn't "like one more member", as SPEC.md wants.
README.md promises `unclear` unless the cases rule a fault out.

**What it did.**
```text
  ranks  █_______▁▁▁▁▁▁▁▁▁▁▁▁▁▁▁▁_______█
    bias 0.00, RMSE 25.66, spread 9.09, spread/error 0.36
    unbiased, confidence about right
```

It can even name the opposite fault. With the same members, -20 and 52 observed 1,500 times each, and 16
observed 7,000 times, it prints "spread/error 0.47" and "unbiased, **underconfident**".

Random temperatures with occasional large misses do it too. Each row is 36,000 cases of 30 members whose
spread is 1 °C, so 6.5% of the observations should be outside.

| Errors | Outside | Spread/error | The ranks say |
|-|-|-|-|
| 1 °C, but 5 °C in a tenth of the cases | 13% | 0.55 | unbiased, confidence about right |
| 0.85 °C, but 5 °C in a fifth | 16% | 0.43 | unbiased, confidence about right |
| 0.4 °C, but 5 °C in a fifth | 13% | 0.45 | unbiased, underconfident |

### Bug 4: frost gets "confidence about right" though every certain forecast of it is wrong
**Input.** Four members and the event frost, with:
- 1,000 of -1 with 1, 2, 3, 4, and 1,000 of 1 with -4, -3, -2, -1.
- 4,000 cases with -3, -2, 2, 3, half observed as -1 and half as 1.

**Right answer.** Frost is `overconfident`, or at least `unclear`. All 2,000 forecasts of 0% or 100% were
wrong, and they alone get "overconfident". The rest said 50%, and frost came in just half of those.

**What it did.** "frost: observed 3,000 times, Brier score 0.500, skill -1.00", and under it "unbiased,
confidence about right". The ranks name no fault either.

**Random weather gets bugs 3 and 4 at once.** I gave 30 members 36,000 cases, centered on 2 ± 5 °C. Half
had a spread of 0.5 and errors of 2, and half a spread of 2 and errors of 0.5, so the ensemble is surest
when it's most wrong. Frost came 560 times when no member forecast it, against 43 with errors to match
the spreads. Both the ranks and frost got "unbiased, confidence about right", with a spread/error of 1.00.

### Bug 5: a small ensemble is cleared though its spread is far past `spread_tolerance`
**Input.** Five members, `Policy { spread_tolerance: 2.0 }`, and 100,000 random cases around 0, with errors
of 1 and a spread of 100.

**Right answer.** `underconfident`. README.md says that the tolerance is "the factor by which the spread
may be off", and this one is off by 100.

**What it did.** "spread/error 2.44" and "unbiased, confidence about right". It also cleared ten members
that were 3 times too wide at a tolerance of 2, and two members that were at 1.5. The default of 1.15 is
only a little off: it cleared five members that were 1.2 times too wide, and two that were 1.25.

### For the owner to decide
The first three aren't in README.md. Each is 36,000 random cases of 30 members.
- **One broken member gets the all-clear.** With one member left in kelvins, the ranks say "unbiased,
  confidence about right" beside "bias 9.09" and "spread/error 5.54".
- **So do missed cold nights.** If 5% of the observations are 10 °C colder than an otherwise sound forecast,
  the ranks say the same beside "bias 0.50" and "spread/error 0.41". Frost does get "probabilities too low".
- **A wrong spread can look like a bias.** Skewed wind with the right mean and 0.3 of the right spread gets
  "bias 0.03" and "forecasts too high". With twice the right spread it's "bias 0.00" and "forecasts too low".
- **Shared errors can be worse than README.md's "one time in six".** With 20 identical stations, 30 days
  and ten members, a sound ensemble's ranks were blamed in 100 of 400 runs. With `cases_per_sample` 20, it
  was 1.
- **Three other limits are as README.md says.** Observations with noise of 0.8 make a sound spread of 1
  "overconfident". A bias of 1.5 leaves half the right spread "unclear". Traces of drizzle with no step make
  sound rain "too high".

### What I tried
All of it ran through callers outside the project, which added the package by `stet add`.
- Planted flaws in temperature, wind and cloud cover, with 2 to 51 members, which found the bugs above.
- 2,000 sound ensembles of cloud cover, humidity that stops at 100, yes-or-no values and heavy tails. None
  was blamed in its ranks, its amounts or its event.
- 600 random inputs under ordinary and extreme policies. Negating the values, or taking an event's opposite,
  always mirrored the diagnoses. Giving each case 16 times with `cases_per_sample` 16 changed none, except
  from `unclear` to an all-clear at an event's tolerance of 1e308, which is harmless. The printed scores
  followed README.md's rules, the Brier score's parts added up, and nothing panicked.
- 300 bad batches of 1 to 9,000 cases, most with several faults. Each gave the right reason, and left the
  report as it was.
- A batch of 5 million cases, rain with up to 16,383 members, flat lists by `chunks`, and verifiers inside
  `parallel_each`. Each report equaled that of adding a case at a time, and no batch took over 0.2 s.
- `stet release` on a copy of the package, which passed.
