// Cases that are full of ties, missing values and extremes.
import ensemble { Terrain }
import random
import ./plain { Case }

pub type Weather = temperature | rain | gaps | extremes

fn draw(weather: Weather, edit rng: random.Rng) -> F32 {
  (normal, _) = rng.normal32_pair()
  odd: [F32] = match weather {
    :temperature => return 5.0 * normal
    :rain => return if normal < 0.3 { 0.0 } else { (3.0 * normal).round() }
    :gaps => [F32.nan(), F32.infinity(), -F32.infinity()]
    :extremes => [F32.max_value(), F32.min_value(), 1e-45, -1e-45, 0.0, -0.0]
  }

  chance = if weather is :gaps { 0.02 } else { 0.7 }
  if rng.chance(chance) { odd[rng.below(odd.size)] } else { normal }
}

pub fn cases_of(weather: Weather, count: Size, member_count: Size, seed: u32) -> List<Case> {
  var rng = random.new(seed)
  List.filled_by(count, _ => Case {
    terrain: Terrain.all[rng.below(3)],
    observed: draw(weather, edit rng),
    members: List.filled_by(member_count, _ => draw(weather, edit rng)),
  })
}
