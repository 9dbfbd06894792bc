// The grid that a station is laid out on. x runs east and y runs south, and a tile is 1.0 across.
import shading { Vec2, floor, vec2 }

pub table Side | dx: Int | dy: Int {
  east         | 1       | 0
  south        | 0       | 1
  west         | -1      | 0
  north        | 0       | -1
}

pub fn Side.opposite(self) -> Side { Side.all[(Int(self) + 2) % 4] }

pub fn Side.direction(self) -> Vec2 { vec2(F32(@dx), F32(@dy)) }

pub data Tile { x: Int, y: Int }

pub fn Tile.under(at: Vec2) -> Tile {
  Tile { x: floor(at.x).to_int_clamped(-999, 999), y: floor(at.y).to_int_clamped(-999, 999) }
}

pub fn Tile.center(self) -> Vec2 { vec2(F32(@x) + 0.5, F32(@y) + 0.5) }

pub fn Tile.toward(self, side: Side, steps: Int = 1) -> Tile {
  Tile { x: @x + side.dx * steps, y: @y + side.dy * steps }
}

// A rectangle whose corners are rounded to the radius `corner`.
pub data Slab { center: Vec2, half: Vec2, corner: F32 = 0.0 }

pub fn Slab.between(top_left: Vec2, bottom_right: Vec2, corner: F32 = 0.0) -> Slab {
  Slab { center: top_left.mix(bottom_right, 0.5), half: (bottom_right - top_left) / 2.0, corner }
}

// How far a point is outside it. Inside, that's negative.
pub fn Slab.distance(self, at: Vec2) -> F32 { box_distance(at - @center, @half, @corner) }

// The way in which that distance grows. It's 1.0 long.
pub fn Slab.outward(self, at: Vec2) -> Vec2 {
  beyond = (at - @center).abs() - @half + @corner
  on_a_side = if beyond.x > beyond.y { vec2(1, 0) } else { vec2(0, 1) }
  unsigned = if min(beyond.x, beyond.y) > 0 { beyond.normalize_or_zero() } else { on_a_side }
  unsigned * (at - @center).map(offset => if offset < 0 { -1 } else { 1 })
}

pub fn box_distance(offset: Vec2, half: Vec2, corner: F32) -> F32 {
  beyond = offset.abs() - half + corner
  beyond.max(Vec2.zero()).length() + min(max(beyond.x, beyond.y), 0.0) - corner
}

expect Tile.under(vec2(-0.2, 3.9)) == Tile { x: -1, y: 3 }
expect Side.all.map(side => side.opposite()) == [:west, :north, :east, :south]
expect box_distance(vec2(5.0, 0.0), vec2(2.0, 2.0), 1.0) == 3.0
