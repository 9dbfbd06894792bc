// The hatches: two leaves that slide apart, in a collar with a lamp at each end.
import shading { Quad, Rgb, Rgba, Vec2, exp, rgb, sin, vec2 }
import ../route
import ../station { Station }
import ../tiles { box_distance }
import ./light { Light, repeated }

const clear_lamp = rgb(0.15, 2.2, 0.9)
const shut_lamp = rgb(3, 1.35, 0.1)
const barred_lamp = rgb(3.6, 0.12, 0.08)

// `forward` runs along the tube. `opening` goes from 0.0 to 1.0 as the leaves part, and `rattle`
// fades from 1.0 after the hatch has refused.
pub data Door { at: Vec2, forward: Vec2, lamp: Rgb = clear_lamp, opening: F32, rattle: F32 = 0 }

pub fn doors(station: Station) -> List<Door> {
  List.filled_by(station.air.hatches.size, k => Door {
    at: station.deck.hatch_center(k),
    forward: station.deck.plan.links[k].side.direction(),
    opening: if station.air.hatches[k].is_open { 1 } else { 0 },
  })
}

pub fn Door.follow(edit self, station: Station, hatch: Size, seconds: F32) {
  is_open = station.air.hatches[hatch].is_open
  @opening = shading.saturate(@opening + seconds * (if is_open { 5 } else { -5 }))
  @rattle = max(@rattle - seconds * 1.4, 0)
  @lamp = if is_open {
    clear_lamp
  } else if route.can_pass(station.air, hatch) {
    shut_lamp
  } else {
    barred_lamp
  }
}

pub fn Door.quad(self) -> Quad { Quad.square(@at, 3) }

// The color is premultiplied, so that the lamps can glow on what's around them.
pub fn Door.color_at(self, at: Vec2, light: Light) -> Rgba {
  shake = sin(light.time * 45) * @rattle * 0.12
  offset = vec2((at - @at).dot(@forward), (at - @at).cross(@forward).abs())

  on_leaf = offset - vec2(shake, @opening * 1.42)
  stripe = light.cover(repeated(on_leaf.y + on_leaf.x, 0.62).abs() - 0.155)
  paint = rgb(0.02, 0.02, 0.025).mix(rgb(0.85, 0.52, 0.04), stripe)
  leaf = rgb(0.4, 0.43, 0.48).mix(paint, light.cover(on_leaf.x.abs() - 0.24))
  leaf_edge = max(box_distance(on_leaf - vec2(0, 0.78), vec2(0.34, 0.75), 0.06), offset.y - 1.6)

  on_collar = offset - vec2(0, 2)
  collar_edge = box_distance(on_collar, vec2(0.62, 0.52), 0.16)
  collar = rgb(0.2, 0.22, 0.26) * (light.outside(Vec2.zero()) + 0.15)
    * (0.55 + 0.45 * light.cover(collar_edge + 0.1))
  lamp_edge = box_distance(on_collar, vec2(0.3, 0.16), 0.14)
  lamp = @lamp * (1 + @rattle * 2)
  halo = (
    lamp * (exp(-max(lamp_edge, 0) * 4.5) * 0.1 * shading.smoothstep(3, 2.6, offset.y))
  ).with_alpha(0)
  (leaf.opaque() * light.cover(leaf_edge))
      .mix(collar.opaque(), light.cover(collar_edge))
      .mix(lamp.opaque(), light.cover(lamp_edge))
    + halo
}
