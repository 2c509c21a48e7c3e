// Times a forecast center's year: 700 stations at 60 lead times, for temperature and for rain, with
// a batch for each verifier each day, and all the reports after each month.
//
//     year [YEARS [BATCHES [described]]]
//
// Making up the weather takes far longer than verifying it, so the days take turns with BATCHES
// batches of each quantity. One stays in the processor's cache, and the default doesn't. The times
// go to standard error, and a digest of every report goes to standard output, to compare builds by.
// With `described`, both quantities have a step and a range, and rain has a dry limit.
import ensemble { Description, Event, Report, Terrain, Verifier }
import random
import ../tests/weather { Model, Quantity }

const station_count = 700
const lead_count = 60
const month_lengths = [31, 28, 31, 30, 31, 30, 31, 31, 30, 31, 30, 31]

const temperature_model = Model { quantity: :temperature, member_count: 30 }

const temperature_description = Description { step: 0.1, lowest: -60.0, highest: 50.0 }

const temperature_events: List<Event> = [
  ensemble.frost,
  Event { name: "severe cold", when: :at_or_below, threshold: -6.0 },
  Event { name: "warm", when: :above, threshold: 5.0 },
]

const rain_model = Model { quantity: :rain, member_count: 51 }

const rain_description = Description { step: 0.1, lowest: 0.0, highest: 500.0, dry_limit: 0.0 }

const rain_events: List<Event> = [F32(0.1), 1.0, 5.0, 10.0, 25.0].map(threshold => {
  Event { name: "{threshold} mm", when: :at_or_above, threshold }
})

// The forecasts are in one flat list, a member at a time, as a model writes them.
type Batch { observed: List<F32>, forecasts: List<F32> }

type Weather { terrains: List<Terrain>, temperatures: List<Batch>, rains: List<Batch> }

type Totals {
  temperature: Duration = 0s,
  rain: Duration = 0s,
  reports: Duration = 0s,
  digest: u64 = 0,
}

fn main() -> u8 {
  args = Env.args()
  years = if args.get(0) is some(arg) { arg.to_int() else 0 } else { 5 }
  batch_count = if args.get(1) is some(arg) { arg.to_int() else 0 } else { 241 }
  is_described = args.get(2) is some(arg) and arg == "described"
  if args.size > 2 + Int(is_described) or years < 1 or batch_count < 1 {
    Log.line("usage: year [YEARS [BATCHES [described]]], with at least 1 of each")
    return 2
  }

  weather = Weather.new(batch_count)
  var totals = Totals {}
  for _ in 0..years { verify_year(weather, is_described, edit totals) }

  Console.print("digest {totals.digest}")
  whole = totals.temperature + totals.rain + totals.reports
  Log.line("a year takes {whole.ms() / years} ms")
  Log.line("  temperature {totals.temperature.ms() / years} ms")
  Log.line("  rain {totals.rain.ms() / years} ms")
  Log.line("  reports {totals.reports.ms() / years} ms")
  0
}

fn verify_year(weather: Weather, is_described: Bool, edit totals: Totals) {
  temperature = if is_described { temperature_description } else { Description {} }
  rain = if is_described { rain_description } else { Description {} }
  var temperatures = List.filled(
    lead_count,
    Verifier.new(temperature_model.member_count, temperature_events, temperature),
  )
  var rains = List.filled(lead_count, Verifier.new(rain_model.member_count, rain_events, rain))
  var day = 0
  for length in month_lengths {
    for _ in 0..length {
      start = Clock.monotonic()
      for lead, edit verifier in temperatures {
        batch = weather.temperatures[(day * lead_count + lead) % weather.temperatures.size]
        verifier.add(weather.terrains, batch.observed, batch.members())
      }

      middle = Clock.monotonic()
      for lead, edit verifier in rains {
        batch = weather.rains[(day * lead_count + lead) % weather.rains.size]
        verifier.add_skipping_missing(weather.terrains, batch.observed, batch.members())
      }

      totals.temperature += middle - start
      totals.rain += Clock.monotonic() - middle
      day += 1
    }

    for verifier in temperatures { totals.add_reports(verifier) }
    for verifier in rains { totals.add_reports(verifier) }
  }
}

fn Totals.add_reports(edit self, verifier: Verifier) {
  start = Clock.monotonic()
  reports = Terrain.all.map(terrain => verifier.report(terrain))
  @reports += Clock.monotonic() - start
  for report in reports { @digest_report(report) }
}

// The scores follow from the outcomes, so the Brier score stands for them all.
fn Totals.digest_report(edit self, report: Report) {
  @mix(report.cases, report.skipped)
  @mix(Int(report.diagnosis.bias), Int(report.diagnosis.confidence))
  for count in report.rank_counts { @mix(count.below + 1000 * count.tied, count.cases) }
  for bin in report.histogram { @mix_float(bin) }
  if report.errors is some(errors) {
    for value in [errors.bias, errors.rmse, errors.spread] { @mix_float(value) }
  }

  if report.amounts is some(amounts) {
    for total in [amounts.lower_half, amounts.upper_half] { @mix_float(total) }
    if amounts.bias is some(bias) { @mix(amounts.compared, Int(bias)) }
  }

  for event in report.events {
    for row in event.outcomes { @mix(row.cases, row.happened) }
    if event.scores is some(scores) { @mix_float(scores.brier) }
    if event.diagnosis is some(found) { @mix(Int(found.bias), Int(found.confidence)) }
  }
}

fn Totals.mix(edit self, first: Int, second: Int) { @mix_bits(u64(first << 32) ^ u64(second)) }
fn Totals.mix_float(edit self, value: F64) { @mix_bits(value.bits()) }

fn Totals.mix_bits(edit self, bits: u64) {
  @digest = (@digest.rotate_left(5) ^ bits) *% 0x517c_c1b7_2722_0a95
}

fn Weather.new(batch_count: Size) -> Weather {
  var rng = random.new(1)
  terrains = List.filled_by(station_count, _ => terrain_of(rng.below(6)))
  Weather {
    temperatures: List.filled_by(batch_count, _ => Batch.new(temperature_model, 0.0, edit rng)),
    rains: List.filled_by(batch_count, _ => Batch.new(rain_model, 0.01, edit rng)),
    terrains,
  }
}

table terrain_of(sixth: Int) -> Terrain {
  0..=2 => :coastal
  3..=4 => :valley
  else  => :mountain
}

fn Batch.new(model: Model, missing_share: F64, edit rng: random.Rng) -> Batch {
  cases = List.filled_by(station_count, _ => model.case(:coastal, edit rng))
  Batch {
    observed: cases.map(case => if rng.chance(missing_share) { F32.nan() } else { case.observed }),
    forecasts: List.filled_by(model.member_count * station_count, index => {
      cases[index % station_count].members[index / station_count]
    }),
  }
}

fn Batch.members(self) -> List<[F32]> { @forecasts.chunks(station_count).list() }
