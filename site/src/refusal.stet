// What the player is told of a hatch that refuses.
import ./advice { Advice }
import ./game { Event, Game }
import ./route

// A touch or an errand asks just one hatch to open. Restore and Seal ask a group, and `stayed_shut`
// has each of those that refused.
pub type Asked = alone | in_a_group(stayed_shut: List<Size>)

// What can be done about it.
pub type Remedy = follow(Advice) | await_restore

// `strain` is the difference in pressure across the hatch. Other modules can't make one of these,
// so all that the page says of a refusal keeps to the claim here.
pub type Refusal {
  pub readonly hatch: Size,
  pub readonly strain: Int,
  pub readonly asked: Asked,
  pub readonly remedy: Remedy,
}

pub fn Refusal.at(game: Game, hatch: Size, take asked: Asked = :alone) -> Refusal {
  // Restore stops pumps early and any step would call it off, so there's no advice while it's on.
  claim (result.remedy is :await_restore) == game.is_restoring

  air = game.station.air
  Refusal {
    hatch,
    strain: air.strain(hatch),
    asked,
    remedy: if game.is_restoring { :await_restore } else { :follow(Advice.of(air, hatch)) },
  }
}

pub fn Refusal.of(game: Game, event: Event) -> Refusal? {
  match event {
    :refused(hatch) => Refusal.at(game, hatch)
    :stayed_shut(hatches) => Refusal.at(game, nearest(game, hatches), asked: :in_a_group(hatches))
    else => none
  }
}

// The same hatch's refusal, as things are now.
pub fn Refusal.renewed(self, game: Game) -> Refusal {
  asked: Asked = match @asked {
    :alone => :alone
    :in_a_group(hatches) =>
      :in_a_group(hatches.filter(k => not game.station.air.hatches[k].is_open))
  }

  Refusal.at(game, @hatch, asked: asked)
}

// The one that's fewest hatches from the caretaker.
fn nearest(game: Game, hatches: [Size]) -> Size {
  air = game.station.air
  counts = route.hatch_counts(air, game.caretaker.room)
  hatches.min_by(k => min(counts[air.hatches[k].near], counts[air.hatches[k].far]))
    else panic("some hatch stayed shut")
}
