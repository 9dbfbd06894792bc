// Puffs of glowing tracer. Unlike the mist, it follows the draft right up to a hole, and out of it.
import gpu { Buffer }
import graphics { RenderPass }
import math { tau }
import shading {
  Quad, Rgba, Vec2, direction, exp, floor, random, rgb, saturate, smoothstep, sqrt, vec2,
}
import ../draft { Current, current_at, slide, velocity_at }
import ./light { Light }
import ./mist

// A new puff takes the place of the oldest.
const puff_count = 8
const motes_per_puff = 900
const life_seconds: F32 = 24
const escape_seconds: F32 = 0.55

// `burst` is a mote's own velocity, apart from the air's. `life` fades from 1.0 to 0.0, and `seed`
// is a random number from 0.0 to 1.0 that sets its size and its color.
pub data Mote {
  at: Vec2 = Vec2.zero(),
  burst: Vec2 = Vec2.zero(),
  velocity: Vec2 = Vec2.zero(),
  life: F32 = 0,
  seed: F32 = 0,
  has_escaped: Bool = false,
}

pub type Tracer { motes: Buffer<Mote>, released: Int = 0 }

pub fn Tracer.new() -> Tracer {
  Tracer { motes: Buffer.of(List.filled(puff_count * motes_per_puff, Mote {})) }
}

pub fn Tracer.release(edit self, at: Vec2) {
  slot = @released % puff_count
  @released += 1
  @motes.each((k, edit mote) => {
    if k / motes_per_puff == slot {
      angle = random(k * 3) * tau
      billow = 1 + 0.25 * (angle * 5 + F32(slot)).sin()
      burst = direction(angle) * (sqrt(random(k * 3 + 1)) * billow * 6)
      mote = Mote { at, burst, life: 1, seed: random(k * 3 + 2) }
    }
  })
}

pub fn Tracer.step(edit self, currents: Buffer<Current>, time: F32, seconds: F32) {
  @motes.each((_, edit mote) => {
    if mote.life <= 0 { return }
    if mote.has_escaped {
      mote.at += mote.velocity * seconds
      mote.life -= seconds / escape_seconds
    } else {
      mote.drift(currents.items(), time, seconds)
    }
  })
}

fn Mote.drift(edit self, all: [Current], time: F32, seconds: F32) {
  here = current_at(all, @at)
  draft = velocity_at(all, @at)
  @life = if here.is_at_intake { 0 } else { @life - seconds / life_seconds }
  if here.outlet != Vec2.zero() and here.density > 0.005 {
    @approach_hole(here.outlet, max(draft.length(), 1.5) * seconds)
    return
  }

  // Thin air does little to slow a mote, so a puff in a vacuum just scatters.
  @burst = @burst * exp(-seconds * (0.2 + here.density * 3.2))

  // Heavy motes lag behind light ones, which draws a puff out into a streak.
  carried = draft.mix(mist.swirled(draft, @at, time), 0.55) * (1.15 - @seed * 0.6)
  @velocity = @burst + carried
  @at = slide(all, @at, @velocity * seconds)
}

// A hole is far smaller than its tile, so the last of the way to it is a straight line.
fn Mote.approach_hole(edit self, outlet: Vec2, stride: F32) {
  to_hole = @at.map(floor) + 0.5 + outlet * 0.5 - @at
  if to_hole.length() > stride {
    @velocity = to_hole.normalize_or_zero() * 3.0
    @at += to_hole.normalize_or_zero() * stride
    return
  }

  fan = direction((shading.fract(@seed * 97) + shading.fract(@seed * 571) - 1) * 0.4)
  (@at, @velocity) = (@at + to_hole + outlet * 0.6, outlet.rotate(fan) * (2 + @seed * 3.5))
  (@life, @has_escaped) = (1, true)
}

pub fn Tracer.draw(self, edit pass: RenderPass, light: Light) {
  pass.draw_quads(@motes, :add, mote => mote.quad(light), (pixel, mote) => mote.color_at(pixel.uv))
}

// One mote in eight is a soft haze, and the rest are sparks that streak as they move.
fn Mote.is_haze(self) -> Bool { shading.fract(@seed * 31) < 0.125 and not @has_escaped }

fn Mote.quad(self, light: Light) -> Quad {
  if @life <= 0 { return Quad.square(@at, 0) }
  if @is_haze() { return Quad.square(@at, 0.55) }
  Quad.stroke(@at - @velocity * 0.07 - vec2(0.001, 0), @at, max(0.05, light.pixel))
}

fn Mote.color_at(self, uv: Vec2) -> Rgba {
  softness = smoothstep(0.5, 0, (uv - 0.5).length())
  fade = saturate(@life * 2) * (if @has_escaped { 0.9 } else if @is_haze() { 0.06 } else { 0.5 })
  rgb(0.75, 1.2, 0.06).mix(rgb(0.12, 1.1, 0.3), @seed).with_alpha(softness * fade)
}
