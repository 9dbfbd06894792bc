// The frost that grows around a hole as air rushes out of it, and the patch that ends it.
import math { pi }
import shading { Quad, Rgba, Vec2, exp, noise, rgb, saturate, sin, smoothstep, sqrt, vec2 }
import ../room { kilogram }
import ../station { Leak, Station }
import ../tiles { box_distance }
import ./figure { Figure }
import ./light { Light, repeated }

const widest: F32 = 2.6

// An ordinary station's breach had been leaking for a while before the game began.
const head_start: F32 = 45

// `lost` is how many kilograms have gone through the hole, and `mended` is how many seconds it has
// been patched for.
pub data Scar { at: Vec2, inward: Vec2, lost: F32 = 0, mended: F32 = 0 }

pub fn Scar.of(station: Station, leak: Leak) -> Scar {
  at = leak.wall.center()
  Scar { at, inward: station.deck.plan.modules[leak.room].outward(at) * -1.0 }
}

pub fn Scar.follow(edit self, station: Station, leak: Leak, seconds: F32) {
  hole = station.hole(leak)
  @lost = F32(hole.lost) / F32(kilogram) + (if leak.origin == :breach { head_start } else { 0 })
  if hole.is_patched { @mended += seconds }
}

pub fn Scar.quad(self) -> Quad { Quad.square(@at, widest + 1.5) }

// x runs along the wall, and y from the hole into the room.
fn Scar.offset(self, at: Vec2) -> Vec2 { vec2((at - @at).cross(@inward), (at - @at).dot(@inward)) }

// Young frost only shows in the caretaker's lamp. It melts once the hole is patched.
pub fn Scar.frost_at(self, at: Vec2, caretaker: Figure, light: Light) -> Rgba? {
  offset = @offset(at)
  radius = widest * sqrt(1 - exp(-@lost / 130)) * smoothstep(6, 0.5, @mended)
  if offset.y < -0.5 or offset.length() >= radius * 1.25 { return none }

  lamp = saturate(caretaker.lamplight(at).g)
  showing = max(smoothstep(12, 80, @lost), lamp)
  crystals = ferns(offset * vec2(0.8, 1), radius, @at.x + @at.y * 3)
  glint = noise(at * 11.0).powi(8) * saturate(sin(light.time * 2.5 + noise(at * 4.0) * 30)) * 7
  color = rgb(0.16, 0.4, 0.85).mix(rgb(0.55, 0.75, 1), crystals) * (0.75 + lamp * 0.4 + glint)
  pinhole = light.cover(box_distance(offset + vec2(0, 0.3), vec2(0.07, 0.4), 0.07))
  (color * (1 - pinhole)).with_alpha(
    saturate(crystals) * showing * smoothstep(-0.5, -0.2, offset.y)
  )
}

// Spines spread from the hole, each to its own length, with barbs that slant away from them.
fn ferns(offset: Vec2, radius: F32, seed: F32) -> F32 {
  distance = offset.length()
  angle = offset.x.atan2(offset.y + 0.0001) + (noise(offset * 1.2 + seed) - 0.5) * 0.3
  spine = shading.round(angle / (pi / 8))
  length = radius * (0.6 + 0.6 * noise(vec2(spine * 1.7, seed)))
  aside = (angle - spine * (pi / 8)).abs() * distance
  left = saturate(1 - distance / length)
  stem = smoothstep(0.06, 0.01, aside)
  barbs = smoothstep(0.065, 0.02, repeated(distance - aside * 1.2, 0.22).abs())
    * smoothstep(left * 0.7 + 0.01, 0, aside)
  crust = smoothstep(0.75, 0, distance / radius) * (0.45 + noise(offset * 9.0) * 0.6)
  max(stem, barbs * 0.8) * smoothstep(0, 0.3, left) * 0.85 + crust
}

// A riveted plate, whose weld cools from white heat. A ring spreads from it as it's finished.
// The color is premultiplied.
pub fn Scar.patch_at(self, at: Vec2, light: Light) -> Rgba? {
  if @mended == 0 { return none }
  offset = @offset(at) + vec2(0, 0.25)
  edge = box_distance(offset, vec2(0.85, 0.55), 0.14)
  rivet = light.cover((offset.abs() - vec2(0.6, 0.3)).length() - 0.08)
  weld = (rgb(0.05, 0.04, 0.03) + rgb(5, 1.8, 0.5) * exp(-@mended * 0.6))
  plate = rgb(0.75, 0.3, 0.05)
    .mix(rgb(0.08, 0.04, 0.02), rivet)
    .mix(rgb(0.2, 2, 0.8), light.cover(offset.length() - 0.15))
    .mix(weld, light.cover(-0.09 - edge))
  ring = exp(-((offset.length() - sqrt(@mended) * 3) * 6).powi(2)) * smoothstep(1.2, 0, @mended)
  plate.opaque() * light.cover(edge) + (rgb(0.3, 1.6, 0.9) * ring).with_alpha(0)
}
