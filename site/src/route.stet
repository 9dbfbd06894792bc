// Finding a way through the station.
import shading { Vec2 }
import ./air { Air, hatch_limit, is_shut_in }
import ./plan { Module }

pub fn can_pass(air: Air, hatch: Size) -> Bool {
  air.hatches[hatch].is_open or air.strain(hatch) <= hatch_limit
}

// The room on the other side of a hatch, if it's one of this room's.
pub fn beyond(air: Air, hatch: Size, room: Size) -> Size? {
  (near, far) = (air.hatches[hatch].near, air.hatches[hatch].far)
  if room == near { far } else if room == far { near } else { none }
}

pub fn hatches_of(air: Air, room: Size) -> List<Size> {
  claim every hatch in result { hatch < air.hatches.size }
  claim every k, hatch in air.hatches { result.has(k) == (hatch.near == room or hatch.far == room) }

  List
    .filled_by(air.hatches.size, k => Size(k))
    .filter(hatch => beyond(air, hatch, room) is not none)
}

// Whether all of a room's hatches are shut.
pub fn is_shut(air: Air, room: Size) -> Bool {
  claim result == is_shut_in(room, air.hatches)

  hatches_of(air, room).all(hatch => not air.hatches[hatch].is_open)
}

// Any way around is better than a hatch that would refuse to open.
fn toll(air: Air, hatch: Size) -> Int {
  if can_pass(air, hatch) { 1 } else { 100 }
}

// The tolls on the best way between this room and each of the others.
pub fn distances(air: Air, room: Size) -> List<Int> {
  cheapest(air, room, hatch => toll(air, hatch))
}

// The fewest hatches between this room and each of the others, whether or not they'd open.
pub fn hatch_counts(air: Air, room: Size) -> List<Int> { cheapest(air, room, _ => 1) }

fn cheapest(air: Air, room: Size, price: fn(Size) -> Int) -> List<Int> {
  var best = List.filled(air.rooms.size, 100 * air.rooms.size)
  best[room] = 0
  for _ in 0..air.rooms.size {
    for k, hatch in air.hatches {
      best[hatch.near] = min(best[hatch.near], best[hatch.far] + price(k))
      best[hatch.far] = min(best[hatch.far], best[hatch.near] + price(k))
    }
  }

  best
}

// The first hatch on the way from one room to another, and the room that it leads to.
pub fn first_hatch(air: Air, from: Size, to: Size) -> (Size, Size)? {
  if from == to { return none }
  to_go = distances(air, to)
  exits = hatches_of(air, from).filter_map(hatch => (hatch, try beyond(air, hatch, from)))
  exits.min_by(((hatch, next)) => toll(air, hatch) + to_go[next])
}

// Where to head for, to cross a module without brushing a corner. All of a module can be seen from
// its middle, so some point on the line from there to the goal is always in sight.
pub fn aim(module: Module, from: Vec2, goal: Vec2) -> Vec2 {
  middle = module.bay.middle().center()
  for k in reverse 1..=8 {
    point = middle.mix(goal, F32(k) / 8)
    if is_in_sight(module, from, point) { return point }
  }

  middle
}

fn is_in_sight(module: Module, from: Vec2, to: Vec2) -> Bool {
  for k in 1..=16 {
    if module.distance(from.mix(to, F32(k) / 16)) > -0.6 { return false }
  }

  true
}
