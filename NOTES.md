# Notes

## Open questions
None.

## Rules that must always hold
1. My rank counts are exactly those of a plain count, member by member.
2. A tie, such as zero rainfall, is shared in the same way every time, and favors no rank.
3. Reordering the members never changes a count.
4. A group gets no diagnosis for an event until it has observed enough independent ones, as my policy
   counts them.
5. Each case is counted once, in its own station group, and a batch that's refused changes nothing.
6. A missing value never gets into a score, and is never dropped unless I ask for that.
7. A sound ensemble is blamed only by rare chance, and a biased one isn't called overconfident for
   its bias. This supposes that the cases are as independent as my policy says, that the observations
   are exact, and that the bias is in one direction.
8. The ranks never call my ensemble's confidence about right unless they also call it unbiased.
9. In any unit, a printed report never shows a Brier score as zero, or both RMSE and spread as zero,
   unless they are.

## Other rules
- A case in which every member equals the observation is in the histogram, but isn't evidence for a
  diagnosis.
- If over 80% of the observations fall in one half of the ensemble, its confidence is `unclear`.
- A fault of confidence has to show at both ends of the histogram, in each one's outer quarter or its
  outermost rank.
- If an observation ties with over 5% of the members on average, as with rain, an ensemble is
  only called `unbiased` if it meets `bias_tolerance` in just the cases that could have fallen wholly
  in either half, which for rain are those where most members are wet. So rain that most members
  seldom forecast stays `unclear`, even if it's sound.
- An event's fault of confidence has to show both in its misses and in its false alarms.
- An event gets a fault only if chance can't explain it, with the observation taken as one more
  member. So one surprise is never enough, even for an event that nearly always happens.
