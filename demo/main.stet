// Verifies a year of made-up temperature forecasts for 300 stations. The ensemble is sound on the
// coast, misses the cold air that pools in valleys, and is too sure of itself in the mountains.
import ensemble { Event, Terrain, Verifier }
import math { tau }
import random

const member_count = 30
const station_count = 300

// The climate, and the flaws that the verifier should find.
data Site { mean: F64, bias: F64, spread: F64 }

table site(terrain: Terrain) -> Site {
  :coastal  => Site { mean: 7.0, bias: 0.0, spread: 1.0 }
  :valley   => Site { mean: 2.0, bias: 0.9, spread: 1.0 }
  :mountain => Site { mean: -3.0, bias: 0.0, spread: 0.5 }
}

const typical_error = 1.5

fn main() {
  severe_cold = Event { name: "severe cold", when: :at_or_below, threshold: -15.0 }
  var verifier = Verifier.new(member_count, [ensemble.frost, severe_cold])

  terrains = List.filled_by(station_count, station => Terrain.all[station % 3])
  var rng = random.new(2027)
  for day in 0..365 {
    season = -8.0 * (tau * F64(day) / 365.0).cos()
    outlooks = terrains.map(terrain => site(terrain).mean + season + 3.0 * rng.normal())

    // Now and then a station doesn't report.
    observed = outlooks.map(outlook => {
      if rng.chance(0.01) { F32.nan() } else { F32(outlook + typical_error * rng.normal()) }
    })

    // A model writes one member at a time: all of the first one's stations, and then the next
    // one's.
    var forecasts = List<F32>()
    for _ in 0..member_count {
      for station, outlook in outlooks {
        flaws = site(terrains[station])
        forecasts.push(F32(outlook + flaws.bias + flaws.spread * typical_error * rng.normal()))
      }
    }

    verifier.add_skipping_missing(terrains, observed, forecasts.chunks(station_count).list())
  }

  for terrain in Terrain.all { Console.print("{verifier.report(terrain)}") }
}
