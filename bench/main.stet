// Times the package beside the plain version, and fails if any of their counts differ.
//
//     bench [CASES [MEMBERS]]
import ensemble { Event, MemberCount, Report, Terrain, Verifier }
import random
import ../tests/plain { Batch, Case }
import ../tests/weather { Model, Quantity }

const stations_per_run = 1000

const events: List<Event> = [
  Event { name: "zero or less", when: :at_or_below, threshold: 0.0 },
  Event { name: "over five", when: :above, threshold: 5.0 },
]

fn main() -> u8 {
  args = Env.args()
  count = if args.get(0) is some(arg) { arg.to_int() else 0 } else { 1_000_000 }
  members = if args.get(1) is some(arg) { arg.to_int() else 0 } else { 30 }
  if args.size > 2 or count < 1 or MemberCount.of(members) is none {
    Log.line("usage: bench [CASES [MEMBERS]], with at least 1 case and 2 members")
    return 2
  }

  for quantity in Quantity.all {
    Console.print("{quantity.name}: {count.with_commas()} cases of {members} members")
    model = Model { quantity, member_count: members }
    var rng = random.new(1)
    cases = List.filled_by(count, _ => model.case(Terrain.all[rng.below(3)], edit rng))
    if not agrees_with_plain(cases, members) {
      Log.line("the counts differ from the plain version's")
      return 1
    }
  }

  0
}

fn agrees_with_plain(cases: [Case], member_count: MemberCount) -> Bool {
  start = Clock.monotonic()
  summaries = Terrain.all.map(terrain => plain.summarize(cases, terrain, member_count, events))
  print_time("plain version", Clock.monotonic() - start, cases.size)

  in_one = timed("one batch", [Batch.of(cases, member_count)], member_count)
  runs = cases.chunks(stations_per_run).map(run => Batch.of(run, member_count))
  in_runs = timed("batches of {stations_per_run}", runs, member_count)
  for index, summary in summaries {
    if in_one[index].rank_counts != summary.rank_counts() { return false }
    if in_one[index].events.map(event => event.outcomes) != summary.outcomes { return false }
  }

  in_one == in_runs
}

fn timed(name: Str, batches: [Batch], member_count: MemberCount) -> List<Report> {
  start = Clock.monotonic()
  var verifier = Verifier.new(member_count, events)
  for batch in batches {
    verifier.add_skipping_missing(batch.terrains, batch.observed, batch.members())
  }

  reports = Terrain.all.map(terrain => verifier.report(terrain))
  middle = Clock.monotonic()

  var strict = Verifier.new(member_count, events)
  for batch in batches { strict.add(batch.terrains, batch.observed, batch.members()) }
  strict_reports = Terrain.all.map(terrain => strict.report(terrain))
  end = Clock.monotonic()
  if strict_reports != reports { panic("the two ways to add a batch differ") }

  count = reports.sum(report => report.cases)
  print_time("{name}, add_skipping_missing", middle - start, count)
  print_time("{name}, add", end - middle, count)
  reports
}

fn print_time(name: Str, time: Duration, count: Int) {
  nanoseconds = time.float_seconds() * 1e9 / F64(count)
  Console.print("  {name.pad_end(38)}{nanoseconds.to_fixed(1).pad_start(9)} ns a case")
}
