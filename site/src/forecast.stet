// A quick estimate of where the air is heading. Each room is a single body of air here, since
// following every cell would take too long for something that's asked on each frame.
import ./air { Air, Setting, pump_stroke }
import ./game { pump_tolerance }
import ./room { full_pressure }
import ./station { steps_a_second }

// One stride of a forecast stands for this many of the air's steps.
const stride = 8

// Air has to cross a room to reach a pump or a hatch. In one step, each of them passes about this
// share of the difference in pressure that drives it. Both were fitted to generated stations.
const pump_share = 0.67
const hatch_share = 0.15

// Amounts are in the air's own units. `bore` is the share of one cell's air that leaks in a step.
data Body { cells: F64, pressure: F64, bore: F64, pump: Setting }

fn Body.add(edit self, amount: F64) { @pressure += amount / @cells }

// `doorways` has the two rooms of each open hatch.
pub type Forecast { rooms: List<Body>, doorways: List<(Size, Size)>, tanks: F64, capacity: F64 }

pub fn Forecast.of(air: Air) -> Forecast {
  Forecast {
    rooms: List.filled_by(air.rooms.size, k => Body {
      cells: F64(air.rooms[k].cells.size),
      pressure: F64(air.rooms[k].pressure()),
      bore: F64(air.rooms[k].holes.sum(hole => if hole.is_patched { 0 } else { hole.bore })) / 1e6,
      pump: air.pumps[k].setting,
    }),
    doorways: air.hatches.filter(hatch => hatch.is_open).map(hatch => (hatch.near, hatch.far)),
    tanks: F64(air.tanks),
    capacity: F64(air.capacity),
  }
}

pub fn Forecast.pressure(self, room: Size) -> F64 { @rooms[room].pressure }

pub fn Forecast.seal(edit self, room: Size) {
  @doorways.retain(((near, far)) => near != room and far != room)
}

pub fn Forecast.set_pump(edit self, room: Size, setting: Setting) { @rooms[room].pump = setting }

pub fn Forecast.run(edit self, seconds: Int) {
  for _ in 0..seconds * steps_a_second / stride {
    for (near, far) in @doorways {
      flow = (@rooms[near].pressure - @rooms[far].pressure) * hatch_share * F64(stride)
      @rooms[near].add(-flow)
      @rooms[far].add(flow)
    }

    for edit body in @rooms {
      body.add(-body.pressure * body.bore * F64(stride))
      @tanks += body.run_pump(@tanks, @capacity - @tanks)
    }

    // The game only looks at the tanks once every pump has run, so one pump can keep another going.
    for edit body in @rooms {
      if body.pump == :emptying and @capacity - @tanks < 1.0 { body.pump = :off }
      if body.pump == :filling and @tanks < 1.0 { body.pump = :off }
    }
  }
}

// Returns how much went to the tanks. As in the game, a pump stops by itself once its room is done.
fn Body.run_pump(edit self, stored: F64, space: F64) -> F64 {
  (direction, to_go, allowed) = match @pump {
    :off => return 0.0
    :emptying => (1.0, @pressure, space)
    :filling => (-1.0, F64(full_pressure) - @pressure, stored)
  }

  moved = min(min(to_go * pump_share, F64(pump_stroke)) * F64(stride), allowed)
  @add(-direction * moved)
  if to_go < F64(pump_tolerance) { @pump = :off }
  direction * moved
}
