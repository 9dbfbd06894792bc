// A storm's warning stripes, and the debris that streaks past at each strike.
import shading { Quad, Rgba, Vec2, direction, random, rgb, sin, smoothstep, vec2 }
import ../clock { ticks_a_second }
import ../game { Game }
import ../plan { Module }
import ./hull
import ./light { Light, repeated }

// A band of stripes around a marked room. It's outside the hull, so that it hides no frost.
pub data Hazard { module: Module }

pub fn hazards(game: Game) -> List<Hazard> {
  var all = List<Hazard>()
  for room, module in game.station.deck.plan.modules {
    if game.is_marked(room) { all.push(Hazard { module }) }
  }

  all
}

pub fn Hazard.quad(self) -> Quad {
  bounds = @module.bay.bounds()
  Quad.rectangle(bounds.center, bounds.half * 2.0, 0)
}

pub fn Hazard.color_at(self, at: Vec2, light: Light) -> Rgba? {
  band = light.line(@module.body.distance(at) - hull.thickness - 0.5, 0.8)
  if band == 0 or @module.tube_distance(at) < hull.thickness { return none }
  stripe = light.line(repeated((at.x + at.y) * 0.707 - light.time * 0.5, 1.5), 0.8)
  yellow = rgb(1.1, 0.8, 0.02) * (0.85 + 0.15 * sin(light.time * 4))
  rgb(0.005, 0.005, 0.005).mix(yellow, stripe).with_alpha(band)
}

const streak_count = 90
const shower_seconds: F32 = 2

// `tail` runs from the head of a streak to its far end, and `brightness` is from 0.0 to 1.0.
pub data Streak { at: Vec2, tail: Vec2, brightness: F32 }

// The streaks know nothing of the holes, so they can't give one away.
pub fn streaks(game: Game) -> List<Streak> {
  storm = game.storm else return []
  age = F32(storm.ticks) / F32(ticks_a_second)
  if storm.is_warning or age >= shower_seconds or game.is_lost() { return [] }

  ahead = direction(0.5 + F32(storm.wave) * 2.4)
  middle = vec2(F32(plan.width), F32(plan.height)) / 2.0
  List.filled_by(streak_count, k => {
    seed = (storm.wave * streak_count + k) * 3
    (speed, aside) = (55 + random(seed) * 60, (random(seed + 1) - 0.5) * 100)
    along = 40 - random(seed + 2) * 170 + speed * age
    Streak {
      at: middle + ahead * along + ahead.perpendicular() * aside,
      tail: ahead * (speed * -0.13),
      brightness: smoothstep(shower_seconds, shower_seconds - 0.5, age),
    }
  })
}

pub fn Streak.quad(self) -> Quad { Quad.stroke(@at, @at + @tail, 0.5) }

// It's white hot at its head, and cools to orange behind.
pub fn Streak.color_at(self, at: Vec2, light: Light) -> Rgba {
  behind = (at - @at).dot(@tail) / @tail.length_squared()
  aside = (at - @at).cross(@tail.normalize_or_zero())
  heat = smoothstep(1, 0, behind) * smoothstep(-0.03, 0, behind)
  color = rgb(2, 0.6, 0.15).mix(rgb(3, 2.8, 2.4), heat * heat)
  color.with_alpha(light.line(aside, 0.06 + 0.2 * heat) * heat * @brightness)
}
