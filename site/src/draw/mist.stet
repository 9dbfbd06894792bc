// Ribbons of mist. Each is a chain of knots that the draft carries along, on the GPU.
import gpu
import graphics { RenderPass }
import math { pi }
import shading { Rgba, Vec2, exp, fract, noise, random, rgb, saturate, sin, smoothstep, sqrt, vec2 }
import ../deck { Deck }
import ../draft { Current, current_at, slide, smooth_velocity_at }
import ../plan { Module }
import ./light { Light }

const ribbon_count = 280
const knots_per_ribbon = 40
const knot_spacing: F32 = 0.15
const life_seconds: F32 = 7

// A ribbon forms somewhere new for each of its lives. `strength` is how well the knot shows.
pub data Knot { at: Vec2 = Vec2.zero(), life: i32 = -1, strength: F32 = 0, speed: F32 = 0 }

pub type Mist { knots: gpu.Buffer<Knot>, sources: gpu.Buffer<Vec2>, modules: gpu.Buffer<Module> }

pub fn Mist.new(deck: Deck) -> Mist {
  Mist {
    knots: gpu.Buffer.of(List.filled(ribbon_count * knots_per_ribbon, Knot {})),
    sources: gpu.Buffer.of(deck.floors.flat_map(floor => floor.map(tile => tile.center()))),
    modules: gpu.Buffer.of(deck.plan.modules),
  }
}

// A ribbon's age, in lives. Each began at a different time.
fn age(ribbon: Int, time: F32) -> F32 { time / life_seconds + random(ribbon) }

pub fn Mist.step(edit self, currents: gpu.Buffer<Current>, time: F32, seconds: F32) {
  @knots.each((k, edit knot) => {
    (all, ribbon) = (currents.items(), k / knots_per_ribbon)
    life = age(ribbon, time).to_int_clamped(0, 999_999)
    if knot.life != life {
      source = @sources.items()[
        (random(life * ribbon_count + ribbon + 999) * 99_999).to_int_clamped(0, 99_999)
          % @sources.size
      ]
      knot = Knot {
        at: laid_out(all, source, k % knots_per_ribbon, time),
        life: i32(life),
        strength: -1,
      }
    }

    knot.drift(all, @modules.items(), time, seconds)
  })
}

// A new ribbon lies along the way that the air is moving.
fn laid_out(all: [Current], source: Vec2, knot: Int, time: F32) -> Vec2 {
  var at = source
  for _ in 0..knot {
    at = slide(
      all,
      at,
      swirled(smooth_velocity_at(all, at), at, time).normalize_or_zero() * knot_spacing,
    )
  }

  at
}

fn Knot.drift(edit self, all: [Current], modules: [Module], time: F32, seconds: F32) {
  velocity = smooth_velocity_at(all, @at)
  @at = slide(all, @at, swirled(velocity, @at, time) * seconds)
  @speed = velocity.length()
  here = current_at(all, @at)
  module = modules.get(here.room) else return

  // The hull is heated, so mist clears before it gets there. That keeps it from giving a hole away.
  in_tube = smoothstep(-0.1, -0.9, module.tube_distance(@at))
  in_body = smoothstep(-0.5, -2.2, module.body.distance(@at))
  from_intake = if here.is_at_intake { 0 } else { 1 }
  wanted = max(in_tube, in_body) * sqrt(saturate(here.density)) * F32(from_intake)
  @strength = if @strength < 0 {
    wanted
  } else {
    shading.mix(@strength, wanted, saturate(seconds * 14))
  }
}

// Adds eddies to a draft. They follow the contours of a noise, so they lead nowhere.
pub fn swirled(velocity: Vec2, at: Vec2, time: F32) -> Vec2 {
  here = swirl_height(at, time)
  slope = vec2(swirl_height(at + vec2(0.1, 0), time), swirl_height(at + vec2(0, 0.1), time)) - here
  velocity + slope.perpendicular() * (3.5 + min(velocity.length(), 2) * 7)
}

fn swirl_height(at: Vec2, time: F32) -> F32 {
  noise(at.rotate(vec2(0.3, 0.2)) + vec2(time * 0.11, 0))
    + noise(at.rotate(vec2(0.3, -0.65)) - time * 0.09) * 0.4
}

// A point on a ribbon. `across` runs from -1.0 to 1.0 between its edges, and `along` from 0.0 to
// 1.0.
data Thread { across: F32, along: F32, opacity: F32, speed: F32 }

pub fn Mist.draw(self, edit pass: RenderPass, light: Light) {
  camera = pass.camera
  pass.draw(
    :triangle_strip,
    knots_per_ribbon * 2,
    ribbon_count,
    :add,
    (corner, ribbon) => {
      (at, thread) = edge(@knots.items(), ribbon, corner, light)
      (camera.project(at), thread)
    },
    (_, thread, ribbon) => thread.color(ribbon),
  )
}

// A ribbon is a thin sheet that twists, so it's narrow and bright wherever it's seen edge on.
fn edge(knots: [Knot], ribbon: Size, corner: Size, light: Light) -> (Vec2, Thread) {
  (first, k) = (ribbon * knots_per_ribbon, corner / 2)
  knot = knots[first + k]
  run = knots[first + min(k + 1, knots_per_ribbon - 1)].at - knots[first + max(k - 1, 0)].at
  (along, across) = (F32(k) / F32(knots_per_ribbon - 1), F32(corner % 2) * 2 - 1)
  (lived, seed) = (fract(age(ribbon, light.time)), random(ribbon + 500))
  twist = sin(along * (4 + seed * 5) + seed * 40 + light.time * 0.7).abs()
  width =
    (0.1 + twist * (0.2 + seed * 0.3)) * (0.5 + lived) * sqrt(max(sin(along * pi), 0)) + light.pixel

  // Where it has been stretched very thin or bunched up tight, it fades.
  spacing = run.length() / (2 * knot_spacing)
  evenness = smoothstep(0.05, 0.6, spacing) * smoothstep(9, 3, spacing)
  opacity = knot.strength * evenness * sin(lived * pi) * sin(along * pi) * 0.16 / (width + 0.12)
  at = knot.at + run.normalize_or_zero().perpendicular() * (width * across)
  (at, Thread { across, along, opacity, speed: knot.speed })
}

// Mist is faint in still air, and brightens with the draft.
fn Thread.color(self, ribbon: Size) -> Rgba {
  streaks = noise(vec2(@across * 2.6 + F32(ribbon) * 7, @along * 3))
  body = (1 - @across * @across) * (0.25 + streaks * streaks * 1.4)
  crest = exp(-((@across - 0.45) * 4).powi(2)) * 0.5
  rush = smoothstep(0.05, 1.2, @speed)
  color = rgb(0.3, 0.42, 0.7).mix(rgb(0.5, 0.8, 1), rush)
  color.with_alpha(saturate((body + crest) * @opacity * (0.52 + rush * 0.26)))
}
