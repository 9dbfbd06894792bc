// Draws one frame, from the sky at the back to the glow in front.
import browser
import gpu
import graphics { Fragment, Frame, RenderPass, Texture }
import shading { Rgb, Vec2, black, exp, smoothstep, transparent, vec2 }
import ../draft
import ../station { Station }
import ../viewport { Viewport }
import ./hull
import ./light { Light }
import ./mist { Mist }
import ./sky

// What's kept on the GPU from one frame to the next.
pub type Scene { mist: Mist }

pub fn Scene.new(station: Station) -> Scene { Scene { mist: Mist(station.deck) } }

pub fn Scene.step(edit self, station: Station, time: F32, seconds: F32) {
  currents = gpu.Buffer.of(draft.currents(station))
  @mist.step(currents, time, seconds)
}

pub fn Scene.draw(
  self,
  canvas: HTMLCanvasElement,
  station: Station,
  viewport: Viewport,
  time: F32,
) {
  var frame = Frame.new(canvas)
  is_upright = viewport.is_upright()
  (width, height) = if is_upright {
    (frame.height, frame.width)
  } else {
    (frame.width, frame.height)
  }

  camera = viewport.camera()
  light = Light { time, pixel: camera.size.y / F32(height) }
  picture = frame.render_to_texture(width, height, transparent, (edit pass) => {
    pass.camera = camera
    draw_sky(edit pass, vec2(F32(width), F32(height)), light)
    @draw_station(edit pass, station, light)
  })

  glow = bloom(edit frame, picture)
  frame.render_to_screen(black, (edit pass) => pass.fill(pixel => {
    uv = if is_upright { vec2(pixel.uv.y, pixel.uv.x) } else { pixel.uv }
    develop(pixel.sample(picture, uv).rgb() + pixel.sample(glow, uv).rgb())
  }))
}

fn draw_sky(edit pass: RenderPass, size: Vec2, light: Light) {
  pass.fill(pixel => sky.color_at((pixel.uv - 0.5) * size / size.y, 1 / size.y, light))
}

fn Scene.draw_station(self, edit pass: RenderPass, station: Station, light: Light) {
  shells = gpu.Buffer.of(hull.shells(station))
  pass.draw_quads(
    shells,
    :alpha,
    shell => shell.quad(),
    (pixel, shell) => shell.floor_at(pixel.position_2d(), light),
  )
  pass.draw_quads(
    shells,
    :multiply,
    shell => shell.quad(),
    (pixel, shell) => shell.lighting_at(pixel.position_2d(), light),
  )
  @mist.draw(edit pass, light)
  pass.draw_quads(
    shells,
    :alpha,
    shell => shell.quad(),
    (pixel, shell) => shell.wall_at(pixel.position_2d(), light),
  )
}

// The picture's bright parts, blurred first one way and then the other.
fn bloom(edit frame: Frame, picture: Texture) -> Texture {
  (width, height) = (picture.width.ceil_div(4), picture.height.ceil_div(4))
  texel = vec2(1 / F32(width), 1 / F32(height))
  bright = frame.render_to_texture(width, height, transparent, (edit pass) => pass.fill(pixel => {
    var sum = black
    for corner in [vec2(-1, -1), vec2(1, -1), vec2(-1, 1), vec2(1, 1)] {
      sum += pixel.sample(picture, pixel.uv + corner * texel * 0.25).rgb() * 0.25
    }

    sum * smoothstep(0.25, 1.6, sum.r + sum.g + sum.b) * 0.55
  }))

  stride = max(F32(height) / 200, 1) * 1.3
  wide = blurred(edit frame, bright, vec2(texel.x * stride, 0))
  blurred(edit frame, wide, vec2(0, texel.y * stride))
}

fn blurred(edit frame: Frame, source: Texture, stride: Vec2) -> Texture {
  frame.render_to_texture(
    source.width,
    source.height,
    transparent,
    (edit pass) => pass.fill(pixel => {
      var sum = black
      for k in -5..=5 {
        sum += pixel.sample(source, pixel.uv + stride * F32(k)).rgb() * exp(-F32(k * k) * 0.13)
      }

      sum / 4.9
    }),
  )
}

// Deepens the shadows, and lets bright colors fade gently to white.
fn develop(color: Rgb) -> Rgb {
  color.map(amount => (1 - exp(-max(amount, 0) * 1.7)).pow(1.4))
}
