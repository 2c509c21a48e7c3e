import random

// Some cases that are alike in how many values had the event, of the members and the observation
// together. In a sound ensemble, the observation is as likely to be one of those as any member is.
type Spell { cases: SpellLength, with_event: u8 }
type SpellLength = Int where 0 <= it <= 20

// Adds the spell's cases, with the event observed in `happened` of them. Returns the chance of
// that.
fn Spell.add_to(self, edit outcomes: [Outcomes], happened: Int) -> F64 {
  with_event = 1 + Int(@with_event) % (outcomes.size - 1)
  outcomes[with_event - 1].cases += happened
  outcomes[with_event - 1].happened += happened
  outcomes[with_event].cases += @cases - happened

  share = F64(with_event) / F64(outcomes.size)
  var chance = share.pow(F64(happened)) * (1.0 - share).pow(F64(@cases - happened))
  for i in 0..happened { chance *= F64(@cases - i) / F64(i + 1) }
  chance
}

// This goes through every way that two spells could turn out, so the chances are exact.
test "a sound ensemble's chance of each fault in an event is at most what the policy allows" (
  first: Spell,
  second: Spell,
  never_count: u8,
  always_count: u8,
) {
  member_count = each(2, 3, 10, 51)
  var too_low = 0.0, too_high = 0.0, overconfident = 0.0, underconfident = 0.0
  for in_first in 0..=first.cases {
    for in_second in 0..=second.cases {
      var outcomes = List.filled(member_count + 1, Outcomes {})
      outcomes[0] = Outcomes { cases: never_count }
      outcomes[member_count] = Outcomes { cases: always_count, happened: always_count }
      chance = first.add_to(edit outcomes, in_first) * second.add_to(edit outcomes, in_second)
      found = diagnose_event(outcomes, Policy { min_events: 1 }) else continue
      if found.bias is :too_low { too_low += chance }
      if found.bias is :too_high { too_high += chance }
      if found.confidence is :overconfident { overconfident += chance }
      if found.confidence is :underconfident { underconfident += chance }
    }
  }

  // This much of the normal distribution is past the policy's 2.5 standard errors.
  for chance in [too_low, too_high, overconfident, underconfident] { expect chance <= 0.00621 }
}

// Returns a million cases for each number of values that could have had the event, of the members
// and the observation together. The odds that the observation is in the minority are multiplied by
// `missed` where no other value has the event, by `false_alarm` where all the others do, and
// otherwise by `rest`.
fn with_odds(member_count: Size, missed: F64, false_alarm: F64, rest: F64) -> List<Outcomes> {
  var outcomes = List.filled(member_count + 1, Outcomes {})
  for with_event in 1..=member_count {
    without = member_count + 1 - with_event
    factor = if with_event == 1 {
      missed
    } else if without == 1 {
      1.0 / false_alarm
    } else {
      rest.powi((without - with_event).sign())
    }

    odds = factor * F64(with_event) / F64(without)
    happened = (1e6 * odds / (1.0 + odds)).round().to_int() else panic("it's at most a million")
    outcomes[with_event - 1].cases += happened
    outcomes[with_event - 1].happened += happened
    outcomes[with_event].cases += 1_000_000 - happened
  }

  outcomes
}

test "no verdict goes against an event's certain forecasts, whatever the others say" (seed: u32) {
  var rng = random.new(seed)
  for _ in 0..20 {
    (member_count, tolerance) = (2 + rng.below(50), [1.25, 2.0][rng.below(2)])
    factors = List.filled_by(2, _ => tolerance * [0.2, 0.95, 1.05, 3.0][rng.below(4)])
    rest = [0.3, 0.9, 1.0, 4.0][rng.below(4)]
    outcomes = with_odds(member_count, factors[0], factors[1], rest)
    confidence =
      diagnose_event(outcomes, Policy { event_confidence_tolerance: tolerance })?.confidence

    failing = factors.count(factor => factor > tolerance)
    if failing == 2 { expect confidence == :overconfident }
    if failing == 1 { expect confidence is some(:overconfident | :unclear) }
    if failing == 1 and rest <= 1.0 { expect confidence == :unclear }
    if failing == 0 and rest == 1.0 and factors.all(factor => factor > 1.0) {
      expect confidence == :about_right
    }
  }
}
