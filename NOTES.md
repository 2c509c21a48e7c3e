# Notes

## Open questions
SPEC.md leaves these open. Each has the answer that the package uses.

- **Which rule shares a tie?** An observation that equals t members could have any of t + 1 ranks,
  and each of them gets 1/(t + 1) of it. Nothing is drawn at random.
- **How few events are too few?** Fewer than 30, unless the caller chooses another number.
- **How large a fault is worth a diagnosis?** The caller's policy says, and README.md lists its
  defaults. They were tried on simulated weather only, so a forecaster should look them over.
- **Should cases be taken as independent by default?** They are. If 20 stations share their errors, a
  sound ensemble is blamed about one time in six until `cases_per_sample` is raised.
- **Should opposite biases in one group be told apart from overconfidence?** They aren't, despite rule
  7. Stations that are too warm and others that are too cold give the same ranks as too little spread,
  and so do noisy observations. It would take tallies for each station, and a known observation error.
- **Should the amount of rain have a diagnosis of its own?** It has none. Where most members are
  seldom wet, the ranks' bias is `unclear` even for four times too much, and only `errors.bias` and
  the events show it.
- **Should fill values and drizzle be left to the caller?** They are. A -999 in one case of a thousand
  takes an RMSE from 1 to 26 without a warning. The alternative is a valid range and a resolution.

## Rules that must always hold
1. My rank counts are exactly those of a plain count, member by member.
2. A tie, such as zero rainfall, is shared in the same way every time, and favors no rank.
3. Reordering the members never changes a count.
4. A group gets no diagnosis for an event until it has observed enough independent ones, as my policy
   counts them.
5. Each case is counted once, in its own station group, and a batch that's refused changes nothing.
6. A missing value never gets into a score, and is never dropped unless I ask for that.
7. A sound ensemble is blamed only by rare chance, and a biased one isn't called overconfident for
   its bias.
8. The ranks never call my ensemble's confidence about right unless they also call it unbiased.
9. In any unit, a printed report never shows a Brier score as zero, or both RMSE and spread as zero,
   unless they are.

## Other rules
- A case in which every member equals the observation is in the histogram, but isn't evidence for a
  diagnosis.
- If over 80% of the observations fall in one half of the ensemble, its confidence is `unclear`.
- A fault of confidence has to show at both ends of the histogram, in each one's outer quarter or its
  outermost rank.
- If an observation ties with over 5% of the members on average, as with rain, an ensemble is
  only called `unbiased` if it meets `bias_tolerance` in just the cases that could have fallen wholly
  in either half, which for rain are those where most members are wet. So rain that most members
  seldom forecast stays `unclear`, even if it's sound.
- An event's fault of confidence has to show both in its misses and in its false alarms.
- An event gets a fault only if chance can't explain it, with the observation taken as one more
  member. So one surprise is never enough, even for an event that nearly always happens.
