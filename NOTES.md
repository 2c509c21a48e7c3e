# Notes

## Open questions
None.

## Rules that must always hold
1. My rank counts are exactly those of a plain count, member by member.
2. A tie, such as zero rainfall, is shared in the same way every time, and favors no rank.
3. Reordering the members never changes a count.
4. A group gets no diagnosis for an event until it has observed enough independent ones, as my policy
   counts them.
5. Each case is counted once, in its own station group, and a batch that's refused changes nothing.
6. A missing value never gets into a score, and is never dropped unless I ask for that. A finite value
   that's out of my range, once it's rounded to my step, is missing too.
7. A sound ensemble is blamed only by rare chance, and a biased one isn't called overconfident for
   its bias. This supposes that the cases are as independent as my policy says, that the observations
   are exact, and that the bias is in one direction.
8. The ranks never call my ensemble's confidence about right unless they also call it unbiased.
9. In any unit, a printed report never shows a Brier score as zero, or both RMSE and spread as zero,
   unless they are.
10. With a step and a range, I get exactly the counts, scores and diagnoses that I'd get by rounding
    every value myself, and marking those out of range as missing.
11. Only compared cases affect the amounts, and a group with too few of them gets no verdict. The order
    of members or cases, and the cut into batches, change no digit of the amounts.
12. A dry limit changes nothing in a report but its amounts.
13. A sound ensemble's amounts are blamed only by rare chance, however coarse the gauge, if my cases are
    as independent as my policy says.
14. Merging never changes the verifier that's merged in, and a merge that's refused changes nothing.
15. The order in which I merge months into a season changes nothing in its reports but the rounding of
    bias, RMSE, spread and spread/error.
16. Ranks whose two outermost are both clearly too full are never called about right or underconfident.
    "Clearly" means by more than chance explains, as my policy judges evidence.
17. The ranks give no all-clear, for bias or confidence, when the observation ties with at least half of
    the members in over 5% of the cases. Those in which it ties with them all are left out.
18. An event with a kind of certain forecast that clearly fails too often is never called about right or
    underconfident.

## Other rules
- A case in which every member equals the observation is in the histogram, but isn't evidence for a
  diagnosis.
- If over 80% of the observations fall in one half of the ensemble, its confidence is `unclear`.
- A fault of confidence has to show at both ends of the histogram, in each one's outer quarter or its
  outermost rank.
- Given enough cases with unbiased normal errors, a spread past `spread_tolerance` is named, and one
  inside it is cleared.
- An outermost rank's cases, and those "outside the whole ensemble", include their shares of ties.
- An event's fault of confidence has to show both in its misses and in its false alarms, either among
  all its forecasts or, for overconfidence, among the certain ones.
- An event gets a fault only if chance can't explain it, with the observation taken as one more
  member. So one surprise is never enough, even for an event that nearly always happens.
- A range and a dry limit are 32-bit, as values and thresholds are. So a reading of 0.1 is dry at a dry
  limit of 0.1, and in range at a highest value of 0.1.
- A dry limit may lie outside the range.
- A verifier is empty if it has neither counted nor skipped a case.
- For a merge, a threshold or a limit of -0 is the same as one of 0.
