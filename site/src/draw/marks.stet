// Marks that show what's aimed at, and where the caretaker is going.
import math { tau }
import shading { Quad, Rgb, Rgba, Vec2, fract, rgb, sin }
import ../game { Game }
import ../station { patch_reach }
import ../target
import ./light { Light }

const tracer_green = rgb(0.5, 1.3, 0.2)
const patch_orange = rgb(1.8, 0.8, 0.15)
const plain = rgb(0.7, 0.85, 1)

// A dashed ring, which turns solid as `progress` goes from 0.0 to 1.0.
pub data Mark { at: Vec2, radius: F32, color: Rgb, progress: F32 = 0 }

pub fn marks(game: Game, aim: Vec2?) -> List<Mark> {
  var all = List<Mark>()
  if aim is some(at) { all.push(mark_for(game, at)) }
  if game.errand is some(errand) {
    all.push(match errand.job {
      :puff => Mark { at: errand.at, radius: 0.6, color: tracer_green, progress: 1 }
      :patch => Mark {
        at: errand.at,
        radius: patch_reach,
        color: patch_orange,
        progress: errand.progress(),
      }
    })
  }

  all
}

// The keys have no pointer of their own, so an aim gets a ring even if there's nothing to touch.
fn mark_for(game: Game, aim: Vec2) -> Mark {
  found = target.under(game.station.deck, aim)
    else return Mark { at: aim, radius: 0.6, color: plain }
  match found {
    :hatch(number) => Mark { at: game.station.deck.hatch_center(number), radius: 2.8, color: plain }
    :pump(room) => Mark {
      at: game.station.deck.pump_tile(room).center(),
      radius: 1.5,
      color: plain,
    }
    :floor(_, at) => Mark { at, radius: 0.6, color: tracer_green * 0.6 }
    :hull(_, at) => Mark { at, radius: patch_reach, color: patch_orange * 0.7 }
  }
}

pub fn Mark.quad(self) -> Quad { Quad.square(@at, @radius + 0.4) }

pub fn Mark.color_at(self, at: Vec2, light: Light) -> Rgba {
  offset = at - @at
  bearing = offset.x.atan2(0.0001 - offset.y)
  is_done = fract(bearing / tau) < @progress
  dash = if is_done or sin(bearing * 10 - light.time * 3) > -0.2 { 1 } else { 0 }
  @color.with_alpha(
    light.line(offset.length() - @radius, if is_done { 0.14 } else { 0.09 }) * F32(dash)
  )
}
