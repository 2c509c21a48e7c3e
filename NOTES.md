# Notes

## Open questions
None.

## Rules that must always hold
1. Each case is counted once, in its own station group, at exactly the rank that a plain count of its
   members gives.
2. A tie, such as zero rainfall, is shared in the same way every time, and favors no rank.
3. The order of my members, my cases or the months that I merge changes nothing in a report but the
   rounding of bias, RMSE, spread and spread/error. The cut into batches changes no digit at all.
4. A batch or a merge is taken whole or not at all, and only changes the verifier that receives it.
5. A missing value never gets into a score, and is never dropped unless I ask for that.
6. With a step and a range, I get exactly the counts, scores and diagnoses that I'd get by rounding
   every value myself, and marking those that are then out of range as missing.
7. A dry limit affects only the amounts, and they come from the compared cases alone.
8. A group gets no diagnosis for an event, or for its amounts, until it has enough independent observed
   events or compared cases, as my policy counts them.
9. A sound ensemble is blamed only by rare chance, and a biased one isn't called overconfident for its
   bias. This supposes that the cases are as independent as my policy says, that the bias is in one
   direction, and that the observations are exact, though for amounts the gauge may be ever so coarse.
10. The ranks never call my ensemble's confidence about right unless they also call it unbiased. They say
    neither when the observation ties with at least half of the members in over 5% of the cases, leaving
    out those in which it ties with them all.
11. Confidence is never called about right or underconfident for ranks whose two outermost are both clearly
    too full, or for an event with a kind of certain forecast that clearly fails too often. "Clearly"
    means by more than chance explains, as my policy judges evidence.
12. In any unit, a printed report never shows a Brier score as zero, or both RMSE and spread as zero,
    unless they are.

## Other rules
- The ranks' fault of confidence has to show at both ends of the histogram, in each one's outer quarter
  or its outermost rank. Those include their shares of ties.
- An event's fault of confidence has to show both in its misses and in its false alarms.
- An event gets a fault only if chance can't explain it, with the observation taken as one more
  member. So one surprise is never enough, even for an event that nearly always happens.
- A range and a dry limit are 32-bit, as values and thresholds are. So a reading of 0.1 is dry at a dry
  limit of 0.1, and in range at a highest value of 0.1.
- A dry limit may lie outside the range.
- For a merge, a threshold or a limit of -0 is the same as one of 0.
