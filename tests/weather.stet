// Simulated weather, and an ensemble with known flaws that forecasts it.
import ensemble { Terrain }
import random
import ./plain { Case }

pub type Quantity = temperature | rain

pub data Model {
  quantity: Quantity = :temperature,
  member_count: Size = 30,

  // The bias is in units of a typical day's error, and a spread of 1 is right.
  bias: F32 = 0.0,
  spread: F32 = 1.0,
}

pub fn Model.cases(self, count: Size, seed: Int) -> List<Case> {
  var rng = random.new(seed)
  List.filled_by(count, _ => @case(:valley, edit rng))
}

// Some days are much harder to forecast than others, and a sound ensemble knows which.
pub fn Model.case(self, terrain: Terrain, edit rng: random.Rng) -> Case {
  (season, luck) = rng.normal32_pair()
  outlook = 3.0 * season
  difficulty = F32(0.5 + rng.float())
  Case {
    terrain,
    observed: @reading(outlook + difficulty * luck),
    members: List.filled_by(@member_count, _ => {
      @reading(outlook + @bias + @spread * difficulty * rng.normal32_pair().0)
    }),
  }
}

// Rain is zero on most days, is skewed on the rest, and is measured in tenths of a millimeter.
fn Model.reading(self, value: F32) -> F32 {
  match @quantity {
    :temperature => value
    :rain => if value < 1.0 { 0.0 } else { (value - 1.0).powi(2).round_to(1) }
  }
}

// Temperatures with normal errors. `errors` is the standard deviation of the observation's, and
// `spread` that of each member's.
pub data Drawn { member_count: Size = 30, errors: F64 = 1.0, spread: F64 = 1.0, bias: F64 = 0.0 }

pub fn Drawn.cases(self, count: Size, seed: Int = 1) -> List<Case> {
  var rng = random.new(seed)
  List.filled_by(count, _ => {
    center = 2.0 + 5.0 * rng.normal()
    Case {
      terrain: :valley,
      observed: F32(center + @errors * rng.normal()),
      members: List.filled_by(@member_count, _ => F32(center + @bias + @spread * rng.normal())),
    }
  })
}
