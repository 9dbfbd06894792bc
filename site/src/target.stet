// What a person means by pointing at a place.
import shading { Vec2 }
import ./deck { Deck }
import ./plan { Bay }
import ./tiles { Tile }

// A place on the floor is one where the caretaker fits, and one on the hull is on its inner face.
pub type Target =
  | hatch(number: Size)
  | pump(room: Size)
  | floor(room: Size, at: Vec2)
  | hull(room: Size, at: Vec2)

pub const pump_radius: F32 = 1.15

pub fn Target.room(self) -> Size? {
  match self {
    :hatch(_) => none
    :pump(room) | :floor(room, _) | :hull(room, _) => room
  }
}

pub fn under(deck: Deck, at: Vec2) -> Target? {
  for k in 0..deck.plan.links.size {
    if (deck.hatch_center(k) - at).length() < 2 { return :hatch(k) }
  }

  room = try deck.plan.module_in(Bay.of(Tile.under(at)))
  module = deck.plan.modules[room]
  outside = module.distance(at)
  if (deck.pump_tile(room).center() - at).length() < pump_radius { return :pump(room) }
  if outside < -0.9 { return :floor(room, at) }
  if outside < 1.6 { return :hull(room, at - module.outward(at) * outside) }
  none
}
