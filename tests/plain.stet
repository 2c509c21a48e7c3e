// The plain version, which the tests and the benchmark compare the package with. It takes one case
// at a time, straight from the definitions, and calls none of the package's code.
import ensemble { Description, Event, Outcomes, RankCount, Terrain }

pub data Case { terrain: Terrain, observed: F32, members: List<F32> }

fn Case.is_complete(self) -> Bool {
  @observed.is_finite() and @members.all(value => value.is_finite())
}

pub data Summary {
  cases: Int = 0,
  skipped: Int = 0,
  ranks: Map<(Int, Int), Int> = Map(),
  histogram: List<F64>,
  error_sum: F64 = 0.0,
  squared_error_sum: F64 = 0.0,
  variance_sum: F64 = 0.0,
  outcomes: List<List<Outcomes>>,
  brier_sums: List<F64>,
}

pub fn summarize(cases: [Case], terrain: Terrain, member_count: Size, events: [Event]) -> Summary {
  var summary = Summary {
    histogram: List.filled(member_count + 1, 0.0),
    outcomes: events.map(_ => List.filled(member_count + 1, Outcomes {})),
    brier_sums: events.map(_ => 0.0),
  }

  for case in cases {
    if case.terrain != terrain { continue }
    if case.is_complete() { summary.add(case, events) } else { summary.skipped += 1 }
  }

  summary
}

pub fn Summary.rank_counts(self) -> List<RankCount> {
  counts = @ranks.map(((below, tied), cases) => RankCount { below, tied, cases })
  counts.sorted_by(count => (count.tied, count.below))
}

fn Summary.add(edit self, case: Case, events: [Event]) {
  @cases += 1
  lowest = case.members.count(value => value < case.observed)
  highest = case.members.count(value => value <= case.observed)
  @ranks.increment((lowest, highest - lowest))
  for rank in lowest..=highest { @histogram[rank] += 1.0 / F64(highest - lowest + 1) }

  size = F64(case.members.size)
  var total = 0.0, squares = 0.0
  for value in case.members { total += F64(value) }
  mean = total / size
  for value in case.members { squares += (F64(value) - mean).powi(2) }
  @error_sum += mean - F64(case.observed)
  @squared_error_sum += (mean - F64(case.observed)).powi(2)
  @variance_sum += squares / (size - 1.0)

  for index, event in events {
    voters = case.members.count(value => happens(event, value))
    happened = if happens(event, case.observed) { 1 } else { 0 }
    @outcomes[index][voters].cases += 1
    @outcomes[index][voters].happened += happened
    @brier_sums[index] += (F64(voters) / size - F64(happened)).powi(2)
  }
}

fn happens(event: Event, value: F32) -> Bool {
  if value == event.threshold { return event.when is :at_or_below | :at_or_above }
  (value < event.threshold) == (event.when is :below | :at_or_below)
}

pub data Amounts { compared: Int = 0, lower_half: F64 = 0.0, upper_half: F64 = 0.0 }

pub fn amounts(cases: [Case], terrain: Terrain, dry_limit: F32) -> Amounts {
  var total = Amounts {}
  for case in cases {
    if case.terrain != terrain or not case.is_complete() { continue }

    wet = case.members.filter(value => value > dry_limit)
    if case.observed <= dry_limit or wet.all(value => value == case.observed) { continue }

    total.compared += 1
    lowest = wet.count(value => value < case.observed)
    highest = wet.count(value => value <= case.observed)
    for rank in lowest..=highest {
      upper = if 2 * rank == wet.size { 0.5 } else if 2 * rank > wet.size { 1.0 } else { 0.0 }
      total.upper_half += upper / F64(highest - lowest + 1)
      total.lower_half += (1.0 - upper) / F64(highest - lowest + 1)
    }
  }

  total
}

pub fn Amounts.agrees_with(self, found: ensemble.Amounts) -> Bool {
  // The two versions add their shares in different orders.
  tolerance = 1e-12 * F64(@compared)
  found.compared == @compared
    and (found.lower_half - @lower_half).abs() <= tolerance
    and (found.upper_half - @upper_half).abs() <= tolerance
}

// Does by hand what a description asks for.
pub fn cleaned(cases: [Case], description: Description) -> List<Case> {
  cases.map(case => Case {
    terrain: case.terrain,
    observed: reading(case.observed, description),
    members: case.members.map(value => reading(value, description)),
  })
}

pub fn count_out_of_range(cases: [Case], terrain: Terrain, description: Description) -> Int {
  cases.count(case => {
    case.terrain == terrain
      and (is_out_of_range(case.observed, description)
        or case.members.any(value => is_out_of_range(value, description)))
  })
}

pub fn is_out_of_range(value: F32, description: Description) -> Bool {
  if not value.is_finite() { return false }
  if description.lowest is some(lowest) and rounded(value, description) < lowest { return true }
  description.highest is some(highest) and rounded(value, description) > highest
}

fn reading(value: F32, description: Description) -> F32 {
  if is_out_of_range(value, description) { F32.nan() } else { rounded(value, description) }
}

fn rounded(value: F32, description: Description) -> F32 {
  step = description.step else return value
  if not value.is_finite() { return value }

  steps = (F64(value) / step).abs()
  whole = if steps - steps.floor() < 0.5 { steps.floor() } else { steps.ceil() }
  F32(whole * step).copysign(value)
}

// Gives the package the same cases, in the layout that it takes.
pub data Batch { terrains: List<Terrain>, observed: List<F32>, values: List<List<F32>> }

pub fn Batch.of(cases: [Case], member_count: Size) -> Batch {
  Batch {
    terrains: cases.map(case => case.terrain),
    observed: cases.map(case => case.observed),
    values: List.filled_by(member_count, member => cases.map(case => case.members[member])),
  }
}

pub fn Batch.members(self) -> List<[F32]> { @values.map(row => row[..]) }
