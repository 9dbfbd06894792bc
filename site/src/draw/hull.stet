// The modules, seen from above with their roofs cut away: their floors, their lighting and their
// walls.
import math { pi }
import shading {
  Quad, Rgb, Rgba, Vec2, exp, floor, fract, noise, rgb, saturate, sin, smoothstep, vec2, white,
}
import ../plan { Kind, Module }
import ../station { Station }
import ./figure { Figure }
import ./light { Light, repeated }

pub const thickness: F32 = 0.85

// The floors are dark, so that the mist shows against them.
table paint(kind: Kind) -> Rgb {
  :hub        => rgb(0.04, 0.07, 0.115)
  :greenhouse => rgb(0.025, 0.075, 0.06)
  :quarters   => rgb(0.085, 0.05, 0.075)
  :galley     => rgb(0.1, 0.06, 0.05)
  :laboratory => rgb(0.03, 0.08, 0.105)
  :stores     => rgb(0.055, 0.065, 0.08)
  :reactor    => rgb(0.05, 0.045, 0.11)
  :cupola     => rgb(0.03, 0.05, 0.115)
  :workshop   => rgb(0.075, 0.062, 0.062)
  :bridge     => rgb(0.03, 0.06, 0.1)
}

// `fullness` is the room's pressure, where 1.0 is 100 kPa.
pub data Shell { module: Module, paint: Rgb, fullness: F32 }

pub fn shells(station: Station) -> List<Shell> {
  List.filled_by(plan.module_count, k => {
    module = station.deck.plan.modules[k]
    Shell { module, paint: paint(module.kind), fullness: station.fullness(k) }
  })
}

pub fn Shell.quad(self) -> Quad {
  bounds = @module.bay.bounds()
  Quad.rectangle(bounds.center, bounds.half * 2.0, 0)
}

// The floor is worn plates, with a grating along the way from the pump to each tube.
pub fn Shell.floor_at(self, at: Vec2, light: Light) -> Rgba? {
  if @module.distance(at) > 0.2 { return none }
  offset = at - @module.bay.bounds().center
  wear = noise((offset / 2.0).map(floor) * 7.3 + @module.body.center) * 0.3 + noise(at * 1.7) * 0.2
  seam = light.line(min(repeated(offset.x, 2).abs(), repeated(offset.y, 2).abs()), 0.06)
  plates = @paint * (0.75 + wear) * (1 - seam * 0.5)

  (across, down) = (@module.across.distance(at), @module.down.distance(at))
  path = min(across, down) + 0.45
  slat = light.line(repeated(if across < down { offset.x } else { offset.y }, 0.4), 0.12)
  grating = @paint.mix(rgb(0.04, 0.052, 0.075), 0.75) * (0.8 - slat * 0.35)
  plates
    .mix(grating, light.cover(path))
    .mix(rgb(0.4, 0.27, 0.07), light.line(path, 0.07) * 0.55)
    .opaque()
}

// The light on the floor and on all that stands on it. As the air thins, the lamps turn cold and
// dim, and a red beacon sweeps the room.
pub fn Shell.lighting_at(self, at: Vec2, caretaker: Figure, light: Light) -> Rgba? {
  outside = @module.distance(at)
  if outside > 0.2 { return none }
  offset = (at - @module.body.center) / @module.body.half
  pools = exp(-(offset.abs() - 0.5).length_squared() * 4.5)
  lamps = rgb(0.16, 0.26, 0.55).mix(rgb(1.15, 1.05, 0.92), smoothstep(0.15, 1, @fullness))
  sweep =
    saturate(offset.normalize_or_zero().dot(shading.direction(light.time * 1.6)).abs()).powi(10)
  beacon = rgb(2.2, 0.14, 0.06)
    * (smoothstep(0.6, 0.45, @fullness) * (0.06 + sweep * exp(-offset.length())))
  shadow = 0.4 + 0.6 * smoothstep(0, -1.1, outside)
  ((lamps * (0.5 + pools * 0.75) + beacon + caretaker.lamplight(at)) * shadow).opaque()
}

// From the inside out, a wall is a dark lining with strip lights, gold foil, and a white skin.
pub fn Shell.wall_at(self, at: Vec2, light: Light) -> Rgba? {
  depth = @module.distance(at)
  is_tube = @module.body.distance(at) > thickness
  skin_end = if is_tube { thickness * 0.72 } else { thickness }
  if depth < -light.pixel or depth > skin_end + light.pixel { return none }
  normal = @module.outward(at)
  along = @along_wall(at, normal)

  strip = light.cover(repeated(along, 3).abs() - 0.5) * light.line(depth - 0.09, 0.1)
  lining = rgb(0.012, 0.015, 0.022)
    + @strip_color(light) * (if @module.tube_distance(at) < 0.6 { 0 } else { strip })
  foil = rgb(0.5, 0.27, 0.05) * (0.35 + noise(at * 5.0) * 0.6)
  joint = if is_tube {
    0.3 + 0.3 * sin(along * 12.6)
  } else {
    light.line(repeated(along + 1.5, 3), 0.1) * 0.6
  }

  grime = 0.75 + noise(at * 0.9) * 0.25
  skin = rgb(0.55, 0.56, 0.58) * light.outside(normal * smoothstep(0.1, skin_end, depth))
    * (grime * (1 - joint))
  color = lining.mix(foil, light.cover(0.2 - depth)).mix(skin, light.cover(0.31 - depth))
  color.with_alpha(light.cover(-depth) * light.cover(depth - skin_end))
}

fn Shell.strip_color(self, light: Light) -> Rgb {
  alarm = rgb(2.2, 0.15, 0.08) * (0.6 + 0.4 * sin(light.time * 3.2))
  alarm.mix(rgb(1.7, 1.4, 0.95), smoothstep(0.45, 0.6, @fullness))
}

// A measure that runs along a wall. Around a corner, it runs from the middle of the curve.
fn Shell.along_wall(self, at: Vec2, normal: Vec2) -> F32 {
  offset = at - @module.body.center
  if normal.y.abs() < 0.02 { return offset.y }
  if normal.x.abs() < 0.02 { return offset.x }
  (normal.y.abs().atan2(normal.x.abs()) - pi / 4) * min(@module.body.corner, 2)
}
