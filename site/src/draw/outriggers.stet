// What's fixed to the outside of the station: its tanks, its solar wings, a dish and a capsule.
import random
import shading {
  Quad, Rgb, Rgba, Vec2, exp, floor, fract, noise, rgb, saturate, sin, smoothstep, sqrt,
  transparent, vec2,
}
import ../air { Air }
import ../plan { Bay, Module, Plan }
import ../tiles { Side, box_distance }
import ./light { Light, repeated }

pub type Build = tanks | wing | dish | capsule

// It's fixed to the hull at `root`, and reaches `outward` from there.
pub data Outrigger { build: Build, root: Vec2, outward: Vec2 }

// `fullness` runs from 0.0 to 1.0. `flow` is 1.0 while air goes in, and -1.0 while it comes out.
pub data Tanks { fullness: F32, flow: F32 }

pub fn Tanks.of(air: Air) -> Tanks {
  Tanks {
    fullness: F32(air.tanks) / F32(air.capacity),
    flow: shading.sign(F32(air.pumps.sum(pump => pump.flow))),
  }
}

// The tanks go in the first empty bay beside a module, and each end of the station gets its wings.
pub fn outriggers(layout: Plan) -> List<Outrigger> {
  var all = List<Outrigger>(), waiting: List<Build> = [:dish, :capsule, :tanks]
  for bay in Bay.all().filter(bay => layout.module_in(bay) is none) {
    side =
      Side.all.first_where(side => layout.module_in(bay.toward(side)) is not none) else continue
    neighbor = layout.module_in(bay.toward(side)) else continue
    all.push(mounted(waiting.pop() else break, layout.modules[neighbor], side.opposite()))
  }

  for module in layout.modules {
    for side in [Side.east, Side.west] {
      if not Bay.all().has(module.bay.toward(side)) { all.push(mounted(:wing, module, side)) }
    }
  }

  all
}

fn mounted(build: Build, module: Module, side: Side) -> Outrigger {
  var root = module.bay.middle().center()
  while module.body.distance(root) < 0 { root += side.direction() * 0.25 }
  Outrigger { build, root, outward: side.direction() }
}

pub fn Outrigger.quad(self) -> Quad {
  length: F32 = if @build == :wing { 19 } else { 14 }
  Quad {
    center: @root + @outward * (length / 2),
    across: @outward * (length / 2),
    down: @outward.perpendicular() * 6.0,
  }
}

// The color is premultiplied. Here x runs out from the hull, and y across.
pub fn Outrigger.color_at(self, at: Vec2, tanks: Tanks, light: Light) -> Rgba {
  p = vec2((at - @root).dot(@outward), @outward.cross(at - @root))
  match @build {
    :tanks => @tank_farm(p, tanks, light)
    :wing => @wing(p, light)
    :dish => @dish(p, light)
    :capsule => @capsule(p, light)
  }
}

const metal = rgb(0.5, 0.51, 0.54)

// The light on a surface that leans this way, in the outrigger's own directions.
fn Outrigger.lit(self, slope: Vec2, light: Light) -> Rgb { light.outside(slope.rotate(@outward)) }

fn Outrigger.truss(self, p: Vec2, length: F32, light: Light) -> Rgba {
  zigzag = (repeated(p.x, 2).abs() - 0.5 - p.y) * 0.7
  bars =
    max(light.line(p.y.abs() - 0.5, 0.16), light.line(zigzag, 0.1) * light.cover(p.y.abs() - 0.5))
  (metal * 0.8 * @lit(vec2(0, p.y), light)).opaque() * (bars * light.cover(p.x - length))
}

// A lamp that flashes every few seconds, to add to what's there.
fn Outrigger.beacon(self, offset: Vec2, color: Rgb, light: Light) -> Rgba {
  flash = 0.12 + exp(-fract(light.time * 0.4 + @root.x * 0.13 + @root.y * 0.07) * 9)
  (color * (flash * exp(-offset.length() * 6) * 9)).with_alpha(0)
}

// Four spheres, which fill one after another. Each has a round window that shows its level.
fn Outrigger.tank_farm(self, p: Vec2, tanks: Tanks, light: Light) -> Rgba {
  (rank, file) = (shading.step(7.1, p.x), shading.step(0, p.y))
  offset = p - vec2(4.7 + rank * 4.8, file * 5.4 - 2.7)
  level = saturate(tanks.fullness * 4 - rank * 2 - file)
  straps = light.line(min(offset.x.abs(), offset.y.abs()), 0.16)
  shell = metal * 1.15 * @lit(offset / 2.1, light)
    * ((1 - straps * 0.55) * (0.55 + 0.45 * sqrt(saturate(1 - offset.length_squared() / 4.6))))
  charge = rgb(1.3, 0.62, 0.07) * (0.55 + noise(p * 1.8 + light.time * 0.4) * 0.6)
  window = rgb(0.012, 0.014, 0.022)
    .mix(charge, light.cover(offset.length() - sqrt(level) * 1.15) * saturate(level * 50))
  sphere = shell
    .mix(rgb(0.04, 0.045, 0.06), light.cover(offset.length() - 1.35))
    .mix(window, light.cover(offset.length() - 1.17))

  pulse = tanks.flow.abs() * saturate(sin(p.x * 3 - light.time * 10 * tanks.flow)).powi(3)
  pipe = min(max(p.y.abs(), p.x - 9.4), max(offset.x.abs(), p.y.abs() - 2)) - 0.13
  @truss(p, 11, light)
      .mix((rgb(0.3, 0.16, 0.03) + rgb(3, 1.5, 0.2) * pulse).opaque(), light.cover(pipe))
      .mix(sphere.opaque(), light.cover(offset.length() - 2.1))
    + @beacon(p - vec2(11, 0), rgb(1, 0.6, 0.1), light)
}

fn Outrigger.wing(self, p: Vec2, light: Light) -> Rgba {
  on_panel = vec2(repeated(p.x - 4.6, 3.7), p.y.abs() - 2.75)
  edge = max(box_distance(on_panel, vec2(1.72, 1.85), 0.05), (p.x - 10.15).abs() - 7.4)
  wires = light.line(min(repeated(on_panel.x, 0.57).abs(), repeated(on_panel.y, 0.92).abs()), 0.05)
  sheen = exp(-(repeated(p.x + p.y * 0.6 + light.sun().x * 26, 34) * 0.22).powi(2))
  cell = 0.75 + noise(vec2(floor(p.x / 0.57), floor(p.y / 0.92)) * 5.0) * 0.5
  glass = rgb(0.012, 0.03, 0.12).mix(rgb(0.08, 0.19, 0.45), sheen) * cell
  panel = glass
    .mix(rgb(0.16, 0.2, 0.3), wires * 0.7)
    .mix(rgb(0.45, 0.27, 0.07), light.cover(-0.09 - edge))
  strut = light.line(on_panel.x, 0.14) * light.cover(max(p.y.abs() - 1, (p.x - 10.15).abs() - 7.4))
  lamp = if @outward.x > 0 { rgb(0.1, 1, 0.35) } else { rgb(1, 0.08, 0.05) }
  @truss(p, 17.6, light)
      .mix((metal * @lit(Vec2.zero(), light)).opaque(), strut)
      .mix((panel * (light.sunlight().g * 0.75 + 0.22)).opaque(), light.cover(edge))
    + @beacon(p - vec2(17.7, 0), lamp, light)
}

// The dish is hollow, so its far side is the one that's lit.
fn Outrigger.dish(self, p: Vec2, light: Light) -> Rgba {
  offset = p - vec2(7.6, 0)
  bearing = offset.y.atan2(offset.x + 0.0001) + light.time * 0.03
  ribs = max(
    light.line(repeated(bearing, 0.5236) * offset.length(), 0.06),
    light.line(repeated(offset.length(), 1.1), 0.05),
  )
  is_rim = offset.length() > 3.05
  bowl = metal * @lit(offset / (if is_rim { 3.3 } else { -4.5 }), light) * (1 - ribs * 0.35)
  legs = max(
    light.line(repeated(bearing, 2.0944) * offset.length(), 0.14),
    light.cover(offset.length() - 0.42),
  )
  @truss(p, 6, light)
      .mix(bowl.mix(rgb(0.03, 0.035, 0.05), legs).opaque(), light.cover(offset.length() - 3.3))
    + @beacon(offset, rgb(1, 0.1, 0.05), light)
}

// A docking collar, a cone with two windows, a drum wrapped in foil, and an engine's bell.
fn Outrigger.capsule(self, p: Vec2, light: Light) -> Rgba {
  radius = if p.x < 1.9 {
    0.8
  } else if p.x < 9 {
    min(1 + (p.x - 1.9) * 0.45, 2.3)
  } else {
    0.5 + sqrt(p.x - 9) * 0.6
  }

  paint = if p.x < 1.9 or p.x > 9 {
    metal * 0.35
  } else if p.x < 5.4 {
    metal * 1.2
  } else {
    rgb(0.55, 0.3, 0.06) * (0.6 + noise(p * vec2(3, 1.6)) * 0.6)
  }

  seams = light.line(repeated(p.x - 5.4, 1.8), 0.1)
  body = paint * @lit(vec2(0, p.y / radius), light)
    * ((1 - seams * 0.55) * (1 - (p.y / radius).powi(4) * 0.5))
  window = light.cover(vec2(p.x - 4.3, p.y.abs() - 0.8).length() - 0.3)
  transparent.mix(
    body.mix(rgb(0.2, 0.7, 1.1), window).opaque(),
    light.cover(max(p.y.abs() - radius, p.x - 10.6)),
  ) + @beacon(vec2(p.x - 8.6, p.y.abs() - 2.3), rgb(0.7, 0.8, 1), light)
}

test "every station has its tanks, and a wing" (number: u32) {
  var rng = random.new(number)
  builds = outriggers(Plan.generate(edit rng)).map(outrigger => outrigger.build)
  expect builds.count(build => build == :tanks) == 1 and builds.has(:wing)
}
