// What the player is told of a hatch that refuses.
import ./advice { Advice }
import ./game { Game }

// `strain` is the difference in pressure across the hatch. Other modules can't make one of these,
// so all that the page says of a refusal keeps to the claims here.
pub type Refusal {
  pub readonly hatch: Size,
  pub readonly strain: Int,
  pub readonly advice: Advice?,
}

pub fn Refusal.at(game: Game, hatch: Size) -> Refusal {
  // Restore stops pumps early and any step would call it off, so there's no advice while it's on.
  claim (result.advice is none) == game.is_restoring

  air = game.station.air
  Refusal {
    hatch,
    strain: air.strain(hatch),
    advice: if game.is_restoring { none } else { Advice.of(air, hatch) },
  }
}
