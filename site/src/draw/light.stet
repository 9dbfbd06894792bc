// What every shader needs to know about this moment, and the helpers that they share.
import math { tau }
import shading { Rgb, Vec2, Vec3, direction, fract, noise, rgb, saturate, smoothstep, vec2, vec3 }

const orbit_seconds: F32 = 200

// `pixel` is the size of one of the picture's pixels, in tiles.
pub data Light { time: F32, pixel: F32 }

// The way to the sun, where z is toward the viewer. It goes behind the planet once in each orbit.
pub fn Light.sun(self) -> Vec3 {
  angle = @time / orbit_seconds * tau
  around = direction(angle * 0.5 - 2.3) * 0.9
  vec3(around.x, around.y, (angle + 0.3).cos() * 0.62 + 0.05).normalize_or_zero()
}

// Sunlight reddens as it skims the planet, and then gives way to a little blue from the night side.
pub fn Light.sunlight(self) -> Rgb {
  height = @sun().z
  day = rgb(1.7, 0.72, 0.2).mix(rgb(1.12, 1.1, 1.06), smoothstep(-0.28, -0.08, height))
  rgb(0.1, 0.16, 0.3).mix(day, smoothstep(-0.44, -0.3, height))
}

// The light on a surface outside the station. `slope` is the way that it leans, and is up to 1.0
// long.
pub fn Light.outside(self, slope: Vec2) -> Rgb {
  facing = slope.dot(@sun().xy().normalize_or_zero())
  @sunlight() * saturate(0.42 + facing * 0.6) + rgb(0.035, 0.055, 0.1)
}

// How much of a pixel a shape covers, if the pixel's middle is this far outside the shape.
pub fn Light.cover(self, distance: F32) -> F32 { saturate(0.5 - distance / @pixel) }

// How much of a pixel is covered by a line of this width, whose middle is this far away.
pub fn Light.line(self, distance: F32, width: F32) -> F32 {
  @cover(distance.abs() - max(width, @pixel) / 2) * min(width / @pixel, 1)
}

// The offset from the nearest of a row of marks, which are `spacing` apart.
pub fn repeated(x: F32, spacing: F32) -> F32 { (fract(x / spacing + 0.5) - 0.5) * spacing }

// Noise at four scales. Rotating by a long vector also scales, and hides the noise's grid.
pub fn clouds(at: Vec2) -> F32 {
  noise(at) * 0.52
    + noise(at.rotate(vec2(1.7, 1.2))) * 0.26
    + noise(at.rotate(vec2(1.4, 4.3))) * 0.14
    + noise(at.rotate(vec2(-5.1, 8.4))) * 0.08
}
