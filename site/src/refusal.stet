// What the player is told of a hatch that refuses.
import ./advice { Advice }
import ./game { Event, Game }
import ./route

// `strain` is the difference in pressure across the hatch. If it was Restore or Seal that asked,
// `stayed_shut` has every hatch that refused it. Other modules can't make one of these, so all that
// the page says of a refusal keeps to the claim here.
pub type Refusal {
  pub readonly hatch: Size,
  pub readonly strain: Int,
  pub readonly advice: Advice?,
  pub readonly stayed_shut: List<Size>,
}

pub fn Refusal.at(game: Game, hatch: Size, take stayed_shut: List<Size> = []) -> Refusal {
  // Restore stops pumps early and any step would call it off, so there's no advice while it's on.
  claim (result.advice is none) == game.is_restoring

  air = game.station.air
  Refusal {
    hatch,
    strain: air.strain(hatch),
    advice: if game.is_restoring { none } else { Advice.of(air, hatch) },
    stayed_shut,
  }
}

pub fn Refusal.of(game: Game, event: Event) -> Refusal? {
  match event {
    :refused(hatch) => Refusal.at(game, hatch)
    :stayed_shut(hatches) => Refusal.at(game, nearest(game, hatches), stayed_shut: hatches)
    else => none
  }
}

// The same hatch's refusal, as things are now.
pub fn Refusal.renewed(self, game: Game) -> Refusal {
  still_shut = @stayed_shut.filter(hatch => not game.station.air.hatches[hatch].is_open)
  Refusal.at(game, @hatch, stayed_shut: still_shut)
}

// The one that's fewest hatches from the caretaker.
fn nearest(game: Game, hatches: [Size]) -> Size {
  air = game.station.air
  counts = route.hatch_counts(air, game.caretaker.room)
  hatches.min_by(k => min(counts[air.hatches[k].near], counts[air.hatches[k].far]))
    else panic("some hatch stayed shut")
}
