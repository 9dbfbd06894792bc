// Each room's pump: a fan in the floor, inside a ring that shows the room's pressure.
import math { pi, tau }
import shading { Quad, Rgb, Rgba, Vec2, fract, rgb, saturate, sin, smoothstep }
import ../air { Setting }
import ../station { Station }
import ../target { pump_radius }
import ./light { Light }

table ring_color(setting: Setting) -> Rgb {
  :off      => rgb(0.1, 0.5, 0.75)
  :emptying => rgb(2.6, 1.1, 0.1)
  :filling  => rgb(0.2, 2, 1.3)
}

// `spin` is in radians a second, and is positive while the pump draws air in.
pub data Fan { at: Vec2, angle: F32 = 0, spin: F32 = 0, fullness: F32 = 1, setting: Setting = :off }

pub fn fans(station: Station) -> List<Fan> {
  List.filled_by(station.air.pumps.size, k => Fan {
    at: station.deck.pump_tile(k).center(),
    angle: F32(k),
  })
}

pub fn Fan.follow(edit self, station: Station, room: Size, seconds: F32) {
  (@setting, @fullness) = (station.air.pumps[room].setting, station.fullness(room))
  wanted: F32 = match @setting {
    :off => 0
    :emptying => 11
    :filling => -11
  }

  @spin = shading.mix(@spin, wanted, saturate(seconds * 2))
  @angle = shading.modulo(@angle + @spin * seconds, tau)
}

pub fn Fan.quad(self) -> Quad { Quad.square(@at, 3) }

// The color is premultiplied. While the pump runs, ripples of light show which way the air goes.
pub fn Fan.color_at(self, at: Vec2, light: Light) -> Rgba {
  offset = at - @at
  (radius, bearing) = (offset.length(), offset.x.atan2(0.0001 - offset.y))
  blades = smoothstep(-0.3, 0.5, sin((bearing - @angle) * 5 + radius * 4))
  fan = rgb(0.006, 0.008, 0.012)
    .mix(rgb(0.13, 0.15, 0.19), max(blades * radius * 1.3, light.cover(radius - 0.16)))
  housing =
    rgb(0.018, 0.022, 0.032) + rgb(0.1, 0.115, 0.15) * light.line(radius - pump_radius + 0.05, 0.08)
  gauge =
    light.line(radius - 0.88, 0.14) * (if fract(bearing / tau) <= @fullness { 1 } else { 0.04 })
  color = housing.mix(fan, light.cover(radius - 0.68)) + ring_color(@setting) * gauge

  ripple = sin(radius * 2 * pi + light.time * 9 * shading.sign(@spin)).powi(16)
  glow = ripple * smoothstep(2.9, 1.2, radius) * @spin.abs() * 0.012
  (ring_color(@setting) * glow).with_alpha(0).mix(color.opaque(), light.cover(radius - pump_radius))
}
