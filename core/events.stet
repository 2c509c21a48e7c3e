// Events such as frost, and the scores of the probabilities that an ensemble gives them. The
// probability of an event is the share of the members that forecast it.
import ./batch { FewMembers, MemberCount }
import ./cases { Case }
import ./counts { Counts }
import ./terrain { Terrain, TerrainIndex, terrain_count }

pub type Comparison = below | at_or_below | above | at_or_above
pub type Threshold = F32 where it.is_finite()

// The event happens when a value is `when` the threshold, as in "below 0".
pub data Event { name: Text, when: Comparison, threshold: Threshold }

pub spec fn Event.happens(self, value: F32) -> Bool {
  match @when {
    :below => value < @threshold
    :at_or_below => value <= @threshold
    :above => value > @threshold
    :at_or_above => value >= @threshold
  }
}

// The number of members that forecast the event.
pub spec fn Event.votes(self, case: Case) -> Int { case.members.count(value => @happens(value)) }

// Returns the number that divides the values for which the event happens from the rest, so that the
// vector code needs only one kind of comparison.
pub fn Event.limit(self) -> F32 {
  claim @is_divided_by(result)

  threshold: F32 = @threshold
  match @when {
    :below | :at_or_above => threshold
    :at_or_below | :above => threshold.nextafter(F32.infinity())
  }
}

// Whether it's the values under the limit for which the event happens, or all the others.
pub fn Event.happens_under_limit(self) -> Bool { @when is :below | :at_or_below }

internal spec fn Event.is_divided_by(self, limit: F32) -> Bool {
  every value: F32 {
    if value.is_finite() {
      @happens(value) == ((value < limit) == @happens_under_limit())
    }
  }
}

// For each of the four comparisons, the members under the limit give an event's votes.
pub proof fn limit_gives_votes(event: Event, limit: F32, case: Case) {
  require event.is_divided_by(limit)
  require every value in case.members { value.is_finite() }

  spec under = case.members_under(limit)

  claim event.votes(case)
    == if event.happens_under_limit() { under } else { case.members.size - under }
}

// The cases in which some number of members forecast an event, and how many of them it happened in.
// A list of these is indexed by that number, from 0 to all the members.
pub data Outcomes { cases: Int = 0, happened: Int = 0 }

// Whether these are the outcomes that a plain count of a group's cases gives, member by member.
pub spec fn are_outcomes(
  outcomes: [Outcomes],
  event: Event,
  cases: [Case],
  terrain: Terrain,
) -> Bool {
  every voters, row in outcomes {
    row.cases == count_with_votes(event, cases, terrain, voters)
      and row.happened == count_observed_with_votes(event, cases, terrain, voters)
  }
}

pub spec fn count_with_votes(event: Event, cases: [Case], terrain: Terrain, voters: Int) -> Int {
  cases.count(case => case.is_counted_in(terrain) and event.votes(case) == voters)
}

pub spec fn count_observed_with_votes(
  event: Event,
  cases: [Case],
  terrain: Terrain,
  voters: Int,
) -> Int {
  cases.count(
    case => case.is_counted_in(terrain)
      and event.votes(case) == voters
      and event.happens(case.observed)
  )
}

// How many times a group observed the event, in the cases that have no missing value.
pub spec fn count_observed(event: Event, cases: [Case], terrain: Terrain) -> Int {
  cases.count(case => case.is_counted_in(terrain) and event.happens(case.observed))
}

internal fn Outcomes.did_not_happen(self) -> Int { @cases - @happened }

// Counts cases by how many members were under each event's limit, and whether the observation was.
pub type EventTally {
  pub readonly member_count: MemberCount,
  pub readonly limits: List<F32>,

  // Indexed by the event, the terrain, the members under the limit, and then the observation.
  table: Counts,
}
  claim @table.size() == cells_before(@member_count, @limits.size)

// What a tally tells cases apart by. A case is in one slot for each event.
pub data Slot { index: Size, terrain: Terrain, under: Size, is_observed_under: Bool }

pub spec fn Slot.fits(self, member_count: Int, event_count: Int) -> Bool {
  @index < event_count and @under <= member_count
}

// `limit` is that of the slot's event.
pub spec fn Slot.has(self, case: Case, limit: F32) -> Bool {
  case.is_counted_in(@terrain)
    and case.members_under(limit) == @under
    and (case.observed < limit) == @is_observed_under
}

pub spec fn Slot.count_in(self, cases: [Case], limit: F32) -> Int {
  cases.count(case => @has(case, limit))
}

pub spec fn EventTally.has(self, slot: Slot) -> Bool { slot.fits(@member_count, @limits.size) }
pub spec fn EventTally.cases_at(self, slot: Slot) -> Int { @table.at(slot.cell(@member_count)) }

pub fn EventTally.new(member_count: MemberCount, events: [Event]) -> EventTally {
  claim result.member_count == member_count and result.is_for(events)
  claim every slot: Slot {
    if result.has(slot) { result.cases_at(slot) == 0 }
  }

  EventTally {
    member_count,
    limits: events.map(event => event.limit()),
    table: Counts.new(events.size * terrain_count * 2 * (member_count + 1)),
  }
}

pub spec fn EventTally.is_for(self, events: [Event]) -> Bool {
  @limits.size == events.size and every i, event in events { event.is_divided_by(@limits[i]) }
}

pub inline fn EventTally.add(edit self, index: Int, terrain: Terrain, under: u32, observed: F32) {
  require under <= @member_count

  // The case is counted once, and nowhere else.
  claim @member_count == old @member_count and identical(@limits, old @limits)
  claim every slot: Slot {
    if @has(slot) {
      @cases_at(slot)
        == (old self).cases_at(slot) + Int(
          slot.index == index
            and slot.terrain == terrain
            and slot.under == under
            and slot.is_observed_under == (observed < @limits[index])
        )
    }
  }

  @table.increment(@line_start(index, terrain) + 2 * Int(under) + Int(observed < @limits[index]))
}

// Adds a number of cases to each cell.
pub fn EventTally.add_counts(edit self, counts: [u8]) {
  claim @member_count == old @member_count and identical(@limits, old @limits)
  claim every slot: Slot {
    if @has(slot) {
      @cases_at(slot) == (old self).cases_at(slot) + (counts.get(slot.cell(@member_count)) else 0)
    }
  }

  @table.add_each(counts)
}

// Whether each event's limit has the same values under it in both tallies.
pub spec fn EventTally.divides_like(self, other: EventTally) -> Bool {
  other.limits.size == @limits.size and every i, limit in @limits {
    every value: F32 {
      if value.is_finite() { (value < limit) == (value < other.limits[i]) }
    }
  }
}

// The other tally has to be for the same events.
pub fn EventTally.merge(edit self, other: EventTally) {
  proved require other.member_count == @member_count and other.limits.size == @limits.size

  claim @member_count == old @member_count and identical(@limits, old @limits)
  claim every slot: Slot {
    if @has(slot) {
      @cases_at(slot) == (old self).cases_at(slot) + other.cases_at(slot)
    }
  }

  @table.merge(other.table)
}

// Leaves room in 32 bits for the cells that follow it.
pub type FirstCell = u32 where it < 1 << 31

pub fn cells_per_event(member_count: FewMembers) -> Size { terrain_count * 2 * (member_count + 1) }

// Returns the cell that `add` would choose for each of n cases, if the event's cells start at
// `first`.
pub inline fn cells<n>(
  member_count: FewMembers,
  first: FirstCell,
  terrain_indexes: [TerrainIndex; n],
  under: [u32; n],
  observed: [F32; n],
  limit: F32,
) -> [u32; n] {
  claim every k in 0..n {
    if under[k] <= member_count {
      result[k] == first + own_cell(member_count, terrain_indexes[k], under[k], observed[k] < limit)
    }
  }

  var cells = [u32(0); n]
  for k in 0..n {
    pair = terrain_indexes[k] * u32(member_count + 1) + u32(u16(under[k]))
    cells[k] = first + pair + pair + u32(observed[k] < limit)
  }

  cells
}

fn EventTally.line_size(self) -> Size { 2 * (@member_count + 1) }

fn EventTally.line_start(self, index: Int, terrain: Terrain) -> Int {
  (index * terrain_count + Int(terrain)) * @line_size()
}

// `event` is the one that was at `index` when the tally was made.
pub fn EventTally.outcomes(self, index: Int, event: Event, terrain: Terrain) -> List<Outcomes> {
  claim result.size == @member_count + 1
  claim if 0 <= index < @limits.size {
    every voters, row in result { @gives(row, index, event, terrain, voters) }
  }

  line = @table.range(@line_start(index, terrain), @line_size())
  happens_under = event.happens_under_limit()
  List.filled_by(@member_count + 1, voters => {
    under = if happens_under { voters } else { @member_count - voters }
    (seen_over, seen_under) = (line[2 * under], line[2 * under + 1])
    Outcomes {
      cases: seen_over + seen_under,
      happened: if happens_under { seen_under } else { seen_over },
    }
  })
}

// Whether `row` has the cases of the two slots in which that many members forecast the event.
pub spec fn EventTally.gives(
  self,
  row: Outcomes,
  index: Size,
  event: Event,
  terrain: Terrain,
  voters: Int,
) -> Bool {
  require 0 <= voters <= @member_count

  happens_under = event.happens_under_limit()
  under = if happens_under { voters } else { @member_count - voters }
  row.happened == @cases_at(Slot { index, terrain, under, is_observed_under: happens_under })
    and row.cases - row.happened
      == @cases_at(Slot { index, terrain, under, is_observed_under: not happens_under })
}

// The table's layout, as the claims describe it.

pub spec fn Slot.cell(self, member_count: Int) -> Int {
  cells_before(member_count, @index)
    + own_cell(member_count, Int(@terrain), @under, @is_observed_under)
}

pub spec fn cells_before(member_count: Int, index: Int) -> Int {
  index * (terrain_count * 2 * (member_count + 1))
}

// A slot's place among its event's cells.
pub spec fn own_cell(
  member_count: Int,
  terrain_index: Int,
  under: Int,
  is_observed_under: Bool,
) -> Int {
  2 * (terrain_index * (member_count + 1) + under) + Int(is_observed_under)
}

pub spec fn own_cell_of(member_count: Int, case: Case, limit: F32) -> Int {
  own_cell(member_count, Int(case.terrain), case.members_under(limit), case.observed < limit)
}

// No two slots share a cell.
pub proof fn cells_differ(member_count: Int, a: Slot, b: Slot) {
  require a.under <= member_count, b.under <= member_count

  about a.cell(member_count), b.cell(member_count)

  claim (a.cell(member_count) == b.cell(member_count)) == (a == b)
}

pub proof fn cell_is_in_event(member_count: Int, slot: Slot, index: Int) {
  require slot.under <= member_count

  about slot.cell(member_count), cells_before(member_count, index)

  claim slot.cell(member_count) >= 0
  claim (slot.cell(member_count) < cells_before(member_count, index)) == (slot.index < index)
}

// A complete case is in the cell of its own slot, and of no other.
pub proof fn case_has_cell(member_count: MemberCount, case: Case, index: Size, limit: F32) {
  require case.members.size == member_count

  spec cell = cells_before(member_count, index) + own_cell_of(member_count, case, limit)

  claim cell >= 0
  claim every slot: Slot {
    if slot.under <= member_count and case.is_counted_in(case.terrain) {
      (cell == slot.cell(member_count)) == (slot.index == index and slot.has(case, limit))
    }
  }
}

pub data Scores {
  // How often the event happened, and its mean probability.
  observed_rate: F64,
  forecast_rate: F64,

  // The mean squared error of the probabilities, which is 0 at best and 1 at worst. It equals
  // reliability - resolution + uncertainty.
  brier: F64,
  reliability: F64,
  resolution: F64,
  uncertainty: F64,

  // This is 1 at best, and 0 if always forecasting the observed rate would have done as well. It's
  // none if the event always or never happened.
  skill: F64?,
}

// Returns none if there are no cases.
pub fn scores(outcomes: [Outcomes]) -> Scores? {
  cases = F64(outcomes.sum(row => row.cases))
  if cases == 0.0 { return none }

  observed_rate = F64(outcomes.sum(row => row.happened)) / cases
  var forecast = 0.0, squared_error = 0.0, reliability = 0.0, resolution = 0.0
  for voters, row in outcomes {
    if row.cases == 0 { continue }

    probability = F64(voters) / F64(outcomes.size - 1)
    rate = F64(row.happened) / F64(row.cases)
    forecast += F64(row.cases) * probability
    squared_error += F64(row.happened) * (1.0 - probability).powi(2)
    squared_error += F64(row.cases - row.happened) * probability.powi(2)
    reliability += F64(row.cases) * (probability - rate).powi(2)
    resolution += F64(row.cases) * (rate - observed_rate).powi(2)
  }

  brier = squared_error / cases
  uncertainty = observed_rate * (1.0 - observed_rate)
  Scores {
    observed_rate,
    forecast_rate: forecast / cases,
    brier,
    reliability: reliability / cases,
    resolution: resolution / cases,
    uncertainty,
    skill: if uncertainty > 0.0 { 1.0 - brier / uncertainty } else { none },
  }
}
