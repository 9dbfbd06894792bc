// The caretaker, who floats face down, and the light from the helmet's lamp.
import shading {
  Quad, Rgb, Rgba, Vec2, exp, rgb, saturate, sin, smoothstep, sqrt, transparent, vec2,
}
import ../game { Game }
import ../tiles { box_distance }
import ./light { Light }

const suit = rgb(0.8, 0.2, 0.02)
const trim = rgb(0.72, 0.74, 0.8)
const size: F32 = 1.3

// `speed` runs from 0.0 to 1.0, and `work` is 1.0 while a patch is being welded on.
pub data Figure { at: Vec2, facing: Vec2, speed: F32, work: F32 }

pub fn Figure.of(game: Game) -> Figure {
  (caretaker, time) = (game.caretaker, game.seconds())
  is_working = game.errand is some(errand) and errand.ticks > 0
  Figure {
    at: caretaker.at + vec2(sin(time * 0.9), sin(time * 1.3)) * 0.07,
    facing: caretaker.facing.rotate(shading.direction(sin(time * 0.7) * 0.1)),
    speed: saturate(caretaker.velocity.length() / 8),
    work: if is_working { 1 } else { 0 },
  }
}

// The lamp's light at a place: a beam ahead, and a little all around.
pub fn Figure.lamplight(self, at: Vec2) -> Rgb {
  offset = at - @at
  beam = smoothstep(0.7, 0.97, offset.normalize_or_zero().dot(@facing))
    * smoothstep(7.5, 0, offset.length())
  rgb(1, 0.92, 0.75) * (beam * 2.6 + exp(-offset.length_squared() * 0.12) * 0.7)
}

pub fn Figure.quad(self) -> Quad { Quad.square(@at, 2.6) }

// The color is premultiplied. Here x runs from the boots to the helmet, and y from side to side.
pub fn Figure.color_at(self, at: Vec2, light: Light) -> Rgba {
  p = vec2((at - @at).dot(@facing), @facing.cross(at - @at)) / size
  fine = Light { ..light, pixel: light.pixel / size }
  shadow = smoothstep(0.9, 0.2, ((p - vec2(-0.15, 0.2)) * vec2(0.6, 1)).length()) * 0.55
  var color = transparent.mix(shading.black.opaque(), shadow)
  for side in [F32(-1), F32(1)] { color = @with_limbs(color, p, side, fine) }
  color = layer(color, suit, box_distance(p - vec2(0.02, 0), vec2(0.42, 0.33), 0.25), fine)
  color = layer(color, trim * 0.8, box_distance(p + vec2(0.02, 0), vec2(0.28, 0.22), 0.08), fine)
  color =
    layer(color, rgb(0.1, 1.6, 2), box_distance(p + vec2(0.1, 0), vec2(0.05, 0.12), 0.03), fine)
  color = layer(color, rgb(1.1, 0.65, 0.1), (p - vec2(0.67, 0)).length() - 0.24, fine)
  color = layer(color, trim, (p - vec2(0.56, 0)).length() - 0.27, fine)
  color + @sparks(p, light.time).with_alpha(0)
}

// Arms trail at speed, paddle at rest, and reach forward to work.
fn Figure.with_limbs(self, under: Rgba, p: Vec2, side: F32, light: Light) -> Rgba {
  paddle = sin(light.time * (1.4 + @work * 9) + side * 1.3) * 0.09
  q = vec2(p.x, p.y * side)
  (knee, boot) = (vec2(-0.62, 0.26 - @speed * 0.09), vec2(-1.02 + paddle, 0.3 - @speed * 0.17))
  elbow = vec2(0.12, 0.56).mix(vec2(-0.05, 0.46), @speed).mix(vec2(0.55, 0.45), @work)
  glove =
    vec2(0.45, 0.66).mix(vec2(-0.36, 0.47), @speed).mix(vec2(0.98, 0.2), @work) + vec2(paddle, 0)
  leg = min(from_line(q, vec2(-0.25, 0.16), knee), from_line(q, knee, boot)) - 0.145
  arm = min(from_line(q, vec2(0.26, 0.28), elbow), from_line(q, elbow, glove)) - 0.115
  ends = min((q - boot).length() - 0.15, (q - glove).length() - 0.12)
  layer(layer(under, suit, min(leg, arm), light), trim * 0.7, ends, light)
}

// The pack's two jets, and the flare of the welder.
fn Figure.sparks(self, p: Vec2, time: F32) -> Rgb {
  behind = -0.3 - p.x
  jet = exp(-((p.y.abs() - 0.14) / (0.05 + max(behind, 0) * 0.13)).powi(2))
    * smoothstep(0, 0.1, behind) * smoothstep(1.8, 0, behind)
  from_torch = p - vec2(1.12, 0)
  rays = shading.noise(vec2(from_torch.y.atan2(from_torch.x + 0.0001) * 5, time * 25)).powi(4)
  flare = exp(-from_torch.length() * 9) * 9 + rays * smoothstep(1, 0, from_torch.length()) * 2.5
  rgb(0.3, 0.7, 1.3) * (jet * @speed * (0.8 + 0.2 * sin(time * 50)))
    + rgb(1, 0.8, 0.5) * (flare * @work)
}

// Paints a part over what's there, and shades it toward its edge so that it looks round.
fn layer(under: Rgba, color: Rgb, outside: F32, light: Light) -> Rgba {
  roundness = 0.3 + 0.7 * sqrt(saturate(-outside / 0.14))
  under.mix((color * roundness).opaque(), light.cover(outside))
}

fn from_line(at: Vec2, start: Vec2, end: Vec2) -> F32 {
  along = saturate((at - start).dot(end - start) / (end - start).length_squared())
  (at - start.mix(end, along)).length()
}
