// The last touches on a picture: a glow around its lights, and the curve from light to color.
import graphics { Frame, Texture }
import shading { Rgb, Vec2, black, exp, smoothstep, transparent, vec2 }

// The picture's bright parts, blurred first one way and then the other.
pub fn bloom(edit frame: Frame, picture: Texture) -> Texture {
  (width, height) = (picture.width.ceil_div(4), picture.height.ceil_div(4))
  texel = vec2(1 / F32(width), 1 / F32(height))
  bright = frame.render_to_texture(width, height, transparent, (edit pass) => pass.fill(pixel => {
    var sum = black
    for corner in [vec2(-1, -1), vec2(1, -1), vec2(-1, 1), vec2(1, 1)] {
      sum += pixel.sample(picture, pixel.uv + corner * texel * 0.25).rgb() * 0.25
    }

    sum * smoothstep(0.25, 1.6, sum.r + sum.g + sum.b) * 0.55
  }))

  stride = max(F32(height) / 200, 1) * 1.3
  wide = blurred(edit frame, bright, vec2(texel.x * stride, 0))
  blurred(edit frame, wide, vec2(0, texel.y * stride))
}

fn blurred(edit frame: Frame, source: Texture, stride: Vec2) -> Texture {
  frame.render_to_texture(
    source.width,
    source.height,
    transparent,
    (edit pass) => pass.fill(pixel => {
      var sum = black
      for k in -5..=5 {
        sum += pixel.sample(source, pixel.uv + stride * F32(k)).rgb() * exp(-F32(k * k) * 0.13)
      }

      sum / 4.9
    }),
  )
}

// Deepens the shadows, and lets bright colors fade gently to white.
pub fn develop(color: Rgb) -> Rgb {
  color.map(amount => (1 - exp(-max(amount, 0) * 1.7)).pow(1.4))
}
