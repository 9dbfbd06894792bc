// The stars and the planet, which wheel slowly behind the station as it drifts.
// Places here are measured from the middle of the window, whose shorter side is 1.0 long.
import shading {
  Rgb, Vec2, Vec3, black, direction, exp, floor, noise, random, rgb, saturate, smoothstep, sqrt,
  vec2,
}
import ./light { Light, clouds }

const planet_center = vec2(0.8, 1.38)
const planet_radius: F32 = 1.3
const atmosphere = rgb(0.1, 0.32, 0.9)

// `pixel` is the size of a pixel in the sky's own units.
pub fn color_at(in_window: Vec2, pixel: F32, light: Light) -> Rgb {
  at = in_window.rotate(direction(light.time * 0.006))
  offset = (at - planet_center) / planet_radius
  altitude = (offset.length() - 1) * planet_radius
  limb = glow(Vec3.of(offset.normalize_or_zero(), 0).dot(light.sun()), light)
  space = if altitude < -pixel { black } else { stars(at + vec2(light.time * 0.002, 0), pixel) }
  ground = if altitude > pixel { black } else { planet(offset, light) }
  haze = if altitude > 0 {
    exp(-altitude * 90) * 0.7 + exp(-altitude * 12) * 0.07
  } else {
    exp(altitude * 40) * 0.6 + exp(altitude * 6) * 0.17
  }

  ground.mix(space, smoothstep(-pixel, pixel, altitude)) + limb * haze
}

// The air at the planet's edge is blue by day, and orange where the sun is setting.
fn glow(sun_height: F32, light: Light) -> Rgb {
  behind = smoothstep(0.1, -0.4, light.sun().z)
  sunset = rgb(1, 0.3, 0.08) * (exp(-(sun_height * 4).powi(2)) * (0.25 + behind * 0.6))
  atmosphere * (0.1 + smoothstep(-0.35, 0.5, sun_height)) + sunset
}

fn stars(at: Vec2, pixel: F32) -> Rgb {
  band = exp(-(at.dot(vec2(1.5, 2.6)) + 0.7).powi(2))
  dust = clouds(at * 4.0)
  nebula = rgb(0.012, 0.014, 0.04).mix(rgb(0.04, 0.016, 0.04), noise(at * 2.5))
    * (band * dust * dust * 2.5)
  rgb(0.0015, 0.002, 0.006)
    + nebula
    + star_layer(at, 19, pixel) * 1.6
    + star_layer(at, 61, pixel) * (0.12 + band * 0.4)
}

// There's one star in each square of a grid, and most are faint.
fn star_layer(at: Vec2, squares: F32, pixel: F32) -> Rgb {
  square = (at * squares).map(floor)
  seed = (square.x + square.y * 523).to_int_clamped(-999_999, 999_999) * 4
  star = (square + vec2(random(seed), random(seed + 1)) * 0.7 + 0.15) / squares
  shine = exp(-((at - star).length() / max(pixel * 0.8, 0.001)).powi(2))
  rgb(0.6, 0.75, 1).mix(rgb(1, 0.8, 0.6), random(seed + 2)) * (shine * random(seed + 3).powi(7))
}

fn planet(offset: Vec2, light: Light) -> Rgb {
  normal = Vec3.of(offset, sqrt(saturate(1 - offset.length_squared())))
  on_map = offset * (9 / (1 + normal.z)) + vec2(0.022, 0.012) * light.time
  height = clouds(on_map)
  land = smoothstep(0.53, 0.545, height)
  sea = rgb(0.004, 0.025, 0.085).mix(rgb(0.01, 0.09, 0.14), smoothstep(0.46, 0.54, height))
  soil = rgb(0.03, 0.07, 0.03).mix(rgb(0.17, 0.12, 0.06), smoothstep(0.55, 0.7, height))
  swirl = vec2(height, noise(on_map * 1.3)) * 1.6
  cloud = smoothstep(0.48, 0.8, clouds(on_map * vec2(1.2, 2.1) + swirl + light.time * 0.012))
  sun_height = normal.dot(light.sun())
  daylight = rgb(1, 0.42, 0.2).mix(rgb(0.9, 0.95, 1), smoothstep(0, 0.3, sun_height))
    * smoothstep(-0.12, 0.6, sun_height)
  towns = smoothstep(0.55, 0.9, noise(on_map * 6.0)) * noise(on_map * 60.0).powi(6)
  town_light =
    rgb(1.2, 0.6, 0.2) * (towns * land * (1 - cloud) * smoothstep(0.05, -0.15, sun_height))
  sea.mix(soil, land).mix(rgb(0.42, 0.45, 0.5), cloud) * (daylight + rgb(0.03, 0.05, 0.1))
    + town_light
}
