// How to get through a hatch that refuses.
import ./air { Air, Setting, hatch_limit }
import ./forecast { Forecast }
import ./room { kilogram, kilopascal }
import ./route

// The hatch opens this long after the last step is taken.
pub const seconds_to_wait = 15

// A forecast is only an estimate, so it has to come this far under the hatch's limit.
const margin = 2 * kilopascal

// A way that has that margin when it's taken at once usually needs only this one at a slower pace.
// A forecast is seldom out by more, and the full margin would turn down many ways that save air.
const slow_margin = kilopascal / 4

// How many seconds someone takes to get to the first step, and from each step to the next.
data Pace { first: Int, next: Int }

const at_once = [Pace { first: 0, next: 0 }]

// Each may be anything up to 3 seconds, and trying the extremes is enough in practice.
const any_pace = [
  Pace { first: 0, next: 0 },
  Pace { first: 0, next: 3 },
  Pace { first: 3, next: 0 },
  Pace { first: 3, next: 3 },
]

// What's to be done in one room. Its pump is left as it is unless `pump` has a setting.
pub data Step { room: Size, should_seal: Bool, pump: Setting? }

pub data Advice { hatch: Size, steps: List<Step> }

// A way through that's forecast to work at any pace. Only other pumps can spoil all of them, since
// the tanks are larger than any two rooms, and so can always either empty both or fill both.
pub fn Advice.of(air: Air, hatch: Size) -> Advice {
  // It never says to pump into tanks that are full, or to refill from tanks that are empty.
  claim every step in result.steps {
    (step.pump != some(:emptying) or air.tanks < air.capacity)
      and (step.pump != some(:filling) or air.tanks > 0)
  }

  // It's about this hatch, and only names the rooms on its two sides.
  claim result.hatch == hatch and every step in result.steps {
    step.room == air.hatches[hatch].near or step.room == air.hatches[hatch].far
  }

  ways = ways_through(air, hatch).filter(way => way.suits_tanks(air))
  best = best_of(ways, air, at_once)
  to_spare = if is_pumping_an_open_room(air) { margin } else { slow_margin }
  if best.worst_strain(air, any_pace) <= F64(hatch_limit - to_spare) { return best }
  best_of(ways, air, any_pace)
}

// That keeps up a strong draft until the room is sealed, which a forecast follows less closely.
fn is_pumping_an_open_room(air: Air) -> Bool {
  any room, pump in air.pumps { pump.setting != :off and not route.is_shut(air, room) }
}

// The first way that's forecast to work at these paces, or else the one that comes closest.
fn best_of(ways: [Advice], air: Air, paces: [Pace]) -> Advice {
  ways.first_where(way => way.worst_strain(air, paces) <= F64(hatch_limit - margin))
    else ways.min_by(way => way.worst_strain(air, paces))
    else panic("the tanks can't be both full and empty")
}

// Pumping out comes before refilling, since it saves air, and one room comes before two.
fn ways_through(air: Air, hatch: Size) -> List<Advice> {
  (near, far) = (air.hatches[hatch].near, air.hatches[hatch].far)
  (high, low) = if air.rooms[near].pressure() > air.rooms[far].pressure() {
    (near, far)
  } else {
    (far, near)
  }

  (empty_high, fill_low) = (step_for(air, high, :emptying), step_for(air, low, :filling))
  [
    Advice { hatch, steps: [empty_high] },
    Advice { hatch, steps: [empty_high, step_for(air, low, none)] },
    Advice { hatch, steps: [empty_high, step_for(air, low, :emptying)] },
    Advice { hatch, steps: [fill_low] },
    Advice { hatch, steps: [fill_low, step_for(air, high, :filling)] },
  ]
}

// Seals a room and sets its pump. It leaves out whatever has been done already, because a second
// press of a room's button would undo it.
fn step_for(air: Air, room: Size, pump: Setting?) -> Step {
  Step {
    room,
    should_seal: not route.is_shut(air, room),
    pump: if pump == some(air.pumps[room].setting) { none } else { pump },
  }
}

// The ledger counts whole kilograms, so less than one is as good as none.
pub fn Advice.suits_tanks(self, air: Air) -> Bool {
  @steps.all(step => match step.pump {
    some(:emptying) => air.capacity - air.tanks >= kilogram
    some(:filling) => air.tanks >= kilogram
    else => true
  })
}

fn Advice.worst_strain(self, air: Air, paces: [Pace]) -> F64 {
  paces.map(pace => @strain_after(air, pace)).max() else panic("there's a pace to try")
}

// The difference across the hatch that's forecast for the end of the wait.
fn Advice.strain_after(self, air: Air, pace: Pace) -> F64 {
  var outlook = Forecast.of(air)

  // A step with nothing left to do isn't mentioned, and so takes no time.
  for k, step in @steps.filter(step => step.should_seal or step.pump is not none) {
    outlook.run(if k == 0 { pace.first } else { pace.next })
    if step.should_seal { outlook.seal(step.room) }
    if step.pump is some(setting) { outlook.set_pump(step.room, setting) }
  }

  outlook.run(seconds_to_wait)
  (outlook.pressure(air.hatches[@hatch].near) - outlook.pressure(air.hatches[@hatch].far)).abs()
}
