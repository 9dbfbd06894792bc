// How the air is moving in each tile, worked out from what its cells last passed to each other.
// Both the CPU and the GPU read these currents.
import shading { Vec2, floor, fract, smoothstep, sqrt, vec2 }
import ./deck { index_of }
import ./plan
import ./room { Gap, full_pressure, kilogram }
import ./station { Station }
import ./tiles { Tile }

pub data Current {
  // Kilograms a second, going east through the west side and south through the north side.
  west_and_north: Vec2 = Vec2.zero(),
  // The same for the other two sides.
  east_and_south: Vec2 = Vec2.zero(),
  // The pressure, where 1.0 is 100 kPa.
  density: F32 = 0,
  // The room that the tile is in, or -1 if it has no floor.
  room: i32 = -1,
  // The way out through an open hole in this tile's wall, if it has one.
  outlet: Vec2 = Vec2.zero(),
  is_at_open_hatch: Bool = false,
  is_at_intake: Bool = false,
}

// The current in every tile, row by row.
pub fn currents(station: Station) -> List<Current> {
  var all = List.filled(plan.width * plan.height, Current {})
  for k in 0..plan.module_count { add_room(edit all, station, k) }
  for hatch in station.air.hatches.filter(hatch => hatch.is_open) {
    for gap in hatch.gaps {
      (from, to) =
        (station.deck.floors[hatch.near][gap.from], station.deck.floors[hatch.far][gap.to])
      add_flow(edit all, from, to, gap.flow)
      for tile in [from, to] { all[index_of(tile)].is_at_open_hatch = true }
    }
  }

  for leak in station.leaks.filter(leak => not station.hole(leak).is_patched) {
    (tile, side) = (leak.wall.tile, leak.wall.side)
    all[index_of(tile)].outlet = side.direction()
    all[index_of(tile)].add_outflow(side.direction(), station.hole(leak).flow)
  }

  all
}

fn add_room(edit all: List<Current>, station: Station, number: Size) {
  (room, tiles) = (station.air.rooms[number], station.deck.floors[number])
  for cell, tile in tiles {
    edit current = all[index_of(tile)]
    (current.room, current.density) = (i32(number), F32(room.cells[cell]) / F32(full_pressure))
  }

  for gap in room.gaps { add_flow(edit all, tiles[gap.from], tiles[gap.to], gap.flow) }
  all[index_of(station.deck.pump_tile(number))].is_at_intake = station.air.pumps[number].flow > 0
}

fn add_flow(edit all: List<Current>, from: Tile, to: Tile, flow: Int) {
  all[index_of(from)].add_outflow(to.center() - from.center(), flow)
  all[index_of(to)].add_outflow(from.center() - to.center(), -flow)
}

fn Current.add_outflow(edit self, outward: Vec2, flow: Int) {
  through = outward * kilograms_a_second(flow)
  if outward.x + outward.y > 0 { @east_and_south += through } else { @west_and_north += through }
}

pub fn kilograms_a_second(flow: Int) -> F32 { F32(flow * station.steps_a_second) / F32(kilogram) }

pub fn current_at(all: [Current], at: Vec2) -> Current {
  (x, y) = (at.x.to_int_clamped(0, plan.width - 1), at.y.to_int_clamped(0, plan.height - 1))
  all[y * plan.width + x]
}

// The velocity at a point, in tiles a second. It's blended between the sides of one tile, so it
// never leads into a wall, and following it always ends where air is leaving.
pub fn velocity_at(all: [Current], at: Vec2) -> Vec2 {
  here = current_at(all, at)
  as_seen(
    here.west_and_north + (here.east_and_south - here.west_and_north) * at.map(fract),
    here.density,
  )
}

// The same, blended from the four nearest tiles. It has no kinks, but is less true beside a wall.
pub fn smooth_velocity_at(all: [Current], at: Vec2) -> Vec2 {
  (first, share) = ((at - 0.5).map(floor) + 0.5, (at - 0.5).map(fract))
  above = flow_in(all, first).mix(flow_in(all, first + vec2(1, 0)), share.x)
  below = flow_in(all, first + vec2(0, 1)).mix(flow_in(all, first + vec2(1, 1)), share.x)
  as_seen(above.mix(below, share.y), current_at(all, at).density)
}

fn flow_in(all: [Current], at: Vec2) -> Vec2 {
  here = current_at(all, at)
  here.west_and_north.mix(here.east_and_south, 0.5)
}

// The draft across a room is a hundred times slower than the rush through a hatch. So that both can
// be seen, things drift in the true direction, at the square root of the true speed.
fn as_seen(flow: Vec2, density: F32) -> Vec2 {
  flow.normalize_or_zero() * min(sqrt(flow.length() / max(density, 0.02)) * 3.4, 9)
}

// Where something that floats in the air ends up after a short move. It slides along walls and
// shut hatches, and never passes through them.
pub fn slide(all: [Current], at: Vec2, move: Vec2) -> Vec2 {
  short = move / max(move.length() * 1.1, 1)
  across = step_if_clear(all, at, at + vec2(short.x, 0))
  step_if_clear(all, across, across + vec2(0, short.y))
}

fn step_if_clear(all: [Current], from: Vec2, to: Vec2) -> Vec2 {
  (here, there) = (current_at(all, from), current_at(all, to))
  if here.room == there.room or (here.is_at_open_hatch and there.is_at_open_hatch) {
    to
  } else {
    from
  }
}
