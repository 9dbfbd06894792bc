// What each room is furnished with. It's all fixed flat to the floor, and the air flows over it.
import math { tau }
import random
import shading {
  Quad, Rgb, Rgba, Vec2, black, exp, floor, fract, noise, rgb, sin, smoothstep, vec2,
}
import ../plan { Kind, Module, Plan }
import ../tiles { box_distance }
import ./light { Light, clouds, repeated }

pub type Model = planter | bunk | table | bench | crates | core | porthole | console | lockers

// One piece for each quarter of a room.
table models_for(kind: Kind) -> [Model; 4] {
  :hub        => [:console, :lockers, :planter, :console]
  :greenhouse => [:planter, :planter, :planter, :planter]
  :quarters   => [:bunk, :bunk, :lockers, :bunk]
  :galley     => [:table, :lockers, :planter, :table]
  :laboratory => [:bench, :console, :bench, :bench]
  :stores     => [:crates, :crates, :crates, :crates]
  :reactor    => [:core, :core, :core, :core]
  :cupola     => [:porthole, :porthole, :porthole, :porthole]
  :workshop   => [:bench, :crates, :lockers, :bench]
  :bridge     => [:console, :console, :porthole, :console]
}

// `quarter` says which quarter of its room it's in, with 1.0 or -1.0 for each axis.
pub data Piece { model: Model, at: Vec2, half: Vec2, quarter: Vec2 }

pub fn pieces(layout: Plan) -> List<Piece> {
  quarters = [vec2(-1, -1), vec2(1, -1), vec2(-1, 1), vec2(1, 1)]
  layout.modules.flat_map(
    module => List.filled_by(4, k => fitted(models_for(module.kind)[k], module, quarters[k]))
  )
}

// A piece is as large as there's room for, between the walkways and the hull.
fn fitted(model: Model, module: Module, quarter: Vec2) -> Piece {
  inner = module.bay.middle().center() + quarter * 1.55
  var outer = module.body.center + (module.body.half - 0.75) * quarter
  while module.body.distance(outer) > -0.4 {
    size = (outer - inner).abs()
    outer -= quarter * (if size.x > size.y { vec2(0.05, 0) } else { vec2(0, 0.05) })
  }

  half = ((outer - inner).abs() / 2.0).min(vec2(1.7, 1.35))
  Piece { model, at: inner.mix(outer, 0.5), half, quarter }
}

pub fn Piece.quad(self) -> Quad { Quad.rectangle(@at, (@half + 0.7) * 2.0, 0) }

// Each piece is drawn as if it were in the south east quarter, and is mirrored for the others.
pub fn Piece.color_at(self, at: Vec2, light: Light) -> Rgba {
  p = (at - @at) * @quarter
  radius = min(@half.x, @half.y) * 1.12
  is_round = @model is :table | :core | :porthole
  outside = if is_round { p.length() - radius } else { box_distance(p, @half, 0.22) }
  color = match @model {
    :planter => planter(at, outside, light)
    :bunk => bunk(p, @half, at, light)
    :table => dining_table(p / radius, light)
    :bench => bench(p, @half, at, light)
    :crates => crates(p, @half, @at, light)
    :core => core(p / radius, light)
    :porthole => porthole(p / radius, at, light)
    :console => console(p, @half, at, light)
    :lockers => lockers(p, @half, light)
  }

  // It's all kept dim, so that it doesn't hide the mist.
  bevel = 0.36 + 0.2 * smoothstep(0, -0.12, outside)
  shadow = black.with_alpha(smoothstep(0.55, -0.1, outside) * 0.7)
  shadow.mix((color * bevel).opaque(), light.cover(outside))
}

const steel = rgb(0.13, 0.15, 0.19)
const dark = rgb(0.015, 0.02, 0.03)

// A random number from 0.0 to 1.0 for each square of a grid.
fn pick(square: Vec2) -> F32 { fract(noise(square.map(floor) * 3.0) * 37) }

fn planter(at: Vec2, outside: F32, light: Light) -> Rgb {
  sway = vec2(sin(light.time * 0.8 + at.y), sin(light.time * 0.6 + at.x)) * 0.03
  leaves = noise((at + sway) * 4.5) * 0.6 + noise(at.rotate(vec2(7, 6))) * 0.4
  lit = noise((at + sway) * 4.5 - 0.3) - noise((at + sway) * 4.5 + 0.3)
  green = rgb(0.03, 0.17, 0.03).mix(rgb(0.15, 0.3, 0.03), noise(at * 0.9)) * (0.9 + lit)
  is_fruit = light.cover(((at * 1.7).map(fract) - 0.5).length() / 1.7 - 0.085)
    * shading.step(0.72, pick(at * 1.7))
  plants = rgb(0.02, 0.012, 0.008)
    .mix(green, smoothstep(0.3, 0.45, leaves))
    .mix(rgb(0.8, 0.14, 0.05), is_fruit)
  steel.mix(plants, light.cover(outside + 0.16))
}

fn bunk(p: Vec2, half: Vec2, at: Vec2, light: Light) -> Rgb {
  folds = 0.7 + noise(at * vec2(1.5, 3.5)) * 0.5
  blanket = rgb(0.07, 0.13, 0.28) * (folds * (1 - light.line(repeated(p.x, 1.1), 0.12) * 0.6))
  pillow = box_distance(p - vec2(half.x - 0.55, 0), vec2(0.28, half.y * 0.55), 0.2)
  steel
    .mix(rgb(0.26, 0.25, 0.25), light.cover(box_distance(p, half - 0.14, 0.15)))
    .mix(blanket, light.cover(box_distance(p + vec2(0.5, 0), half - vec2(0.62, 0.12), 0.12)))
    .mix(rgb(0.45, 0.44, 0.42), light.cover(pillow))
}

// Here and below, a round piece has a radius of 1.0.
fn dining_table(p: Vec2, light: Light) -> Rgb {
  from_plate = (p.abs() - 0.42).length()
  wood = rgb(0.24, 0.12, 0.05) * (0.75 + noise(p * vec2(2, 14)) * 0.4)
  wood
    .mix(rgb(0.42, 0.42, 0.4), light.cover(from_plate - 0.2))
    .mix(rgb(0.25, 0.26, 0.25), light.cover(from_plate - 0.1))
    .mix(rgb(0.5, 0.2, 0.03), light.cover(p.length() - 0.15))
}

fn core(p: Vec2, light: Light) -> Rgb {
  pulse = 0.75 + 0.25 * sin(light.time * 1.7)
  plasma = rgb(0.45, 0.16, 1.2)
    * (pulse * exp(-p.length() * 2.4) * (0.6 + noise(p * 4.0 + light.time * 0.7)) * 1.6)
  bolts = light.line(repeated(p.y.atan2(p.x + 0.0001), tau / 8) * p.length(), 0.1)
  (steel * (1 - bolts * 0.7)).mix(dark + plasma, light.cover(p.length() - 0.68))
}

// The planet's clouds go by underneath.
fn porthole(p: Vec2, at: Vec2, light: Light) -> Rgb {
  cloud = smoothstep(0.5, 0.8, clouds(at * 0.35 + light.time * 0.04))
  below = rgb(0.015, 0.09, 0.3).mix(rgb(0.35, 0.4, 0.48), cloud) * (light.sunlight() * 0.8 + 0.1)
  steel.mix(dark, light.cover(p.length() - 0.85)).mix(below, light.cover(p.length() - 0.78))
}

fn bench(p: Vec2, half: Vec2, at: Vec2, light: Light) -> Rgb {
  shelf = p.y - (half.y - 0.5)
  from_jar = vec2(repeated(p.x, 0.62), shelf).length() + max(p.x.abs() - half.x + 0.3, 0)
  potion = rgb(0.05, 0.55, 0.6)
    .mix(rgb(0.8, 0.25, 0.35), shading.step(0.55, pick(vec2(p.x / 0.62 + 0.5, half.x * 9))))
  mat = box_distance(p - vec2(-0.3, -0.4), half * vec2(0.5, 0.36), 0.06)
  ruled = light.line(min(repeated(p.x, 0.3).abs(), repeated(p.y, 0.3).abs()), 0.03)
  (rgb(0.17, 0.19, 0.21) * (0.85 + noise(at * 2.0) * 0.3))
    .mix(rgb(0.025, 0.08, 0.09) * (1 + ruled * 2), light.cover(mat))
    .mix(dark, light.cover(from_jar - 0.24))
    .mix(potion, light.cover(from_jar - 0.16))
}

fn crates(p: Vec2, half: Vec2, seed: Vec2, light: Light) -> Rgb {
  count = (half * 1.7).map(shading.round).max(vec2(1, 1))
  size = half * 2.0 / count
  within = (((p + half) / size).map(fract) - 0.5) * size
  choice = pick((p + half) / size + seed.map(floor))
  paint = if choice < 0.4 {
    rgb(0.25, 0.14, 0.05)
  } else if choice < 0.7 {
    rgb(0.07, 0.13, 0.18)
  } else {
    rgb(0.22, 0.21, 0.18)
  }

  edge = box_distance(within, size / 2.0 - 0.05, 0.08)
  brace = max(light.line(within.x.abs() - within.y.abs(), 0.1), light.cover(-0.12 - edge))
  dark.mix(paint * (0.65 + brace * 0.45), light.cover(edge))
}

fn console(p: Vec2, half: Vec2, at: Vec2, light: Light) -> Rgb {
  on_screen = p - vec2(0, half.y * 0.3)
  trace = light.line(
    on_screen.y - (noise(vec2(at.x * 2.5 + light.time, floor(half.x * 50))) - 0.5) * half.y * 0.7,
    0.07,
  )
  screen = rgb(0.005, 0.06, 0.08) + rgb(0.08, 0.7, 0.7) * trace
  from_key =
    vec2(repeated(p.x, 0.4), p.y + half.y * 0.6).length() + max(p.x.abs() - half.x + 0.3, 0)
  blink = shading.step(0.6, pick(vec2(at.x * 0.7 + p.x * 2.5, light.time * 0.8 + at.x * 0.01)))
  (steel * 0.7)
    .mix(screen, light.cover(box_distance(on_screen, half * vec2(0.84, 0.5), 0.1)))
    .mix(dark.mix(rgb(0.9, 0.5, 0.1), blink), light.cover(from_key - 0.1))
}

fn lockers(p: Vec2, half: Vec2, light: Light) -> Rgb {
  width = half.x * 2 / 3
  x = repeated(p.x, width)
  vents = light.line(repeated(p.y, 0.18), 0.06)
    * light.cover(box_distance(vec2(x, p.y - half.y * 0.45), vec2(width * 0.28, 0.28), 0))
  handle = light.cover(box_distance(vec2(x, p.y + half.y * 0.45), vec2(width * 0.2, 0.05), 0.03))
  rgb(0.09, 0.14, 0.17)
    .mix(dark, max(light.line(x.abs() - width / 2, 0.09), vents))
    .mix(rgb(0.4, 0.3, 0.12), handle)
}

test "every piece is inside its room, and is large enough to make out" (number: u32) {
  var rng = random.new(number)
  layout = Plan.generate(edit rng)
  for k, piece in pieces(layout) {
    expect layout.modules[k / 4].body.distance(piece.at + piece.half * piece.quarter) < -0.35
    expect min(piece.half.x, piece.half.y) > 0.5
  }
}
